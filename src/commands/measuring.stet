// The command `cover`.
import io
import system { Setting }
import ../cover/beds { Bed }
import ../cover/cover { Measurement }
import ../pgm
import ../png
import ../raw { Range }
import ../cover/relief { Dimension, Face }
import ../stack { Scan }
import ./failure { Failure }
import ./inputs { Inputs, Opened, reading_scan }
import ./options { CoverOptions }
import ./outputs { save_picture, saving }
import ./warnings

pub fn measure_cover(inputs: Inputs, options: CoverOptions, out: Setting) {
  CoverOptions { rock, bed, spacing, band, .. } = options
  folder: Path = "{out}"
  names = Face.all.map(map_name).sorted()
  (Opened { lookup, scan }, _) = outputs.open_for_folder(inputs, out, names)
  check_bed(bed, scan.format.height)
  check_numbering(scan)
  measured = reading_scan(() => {
    cover.measure(scan, lookup, rock, bed, spacing, band) catch cover.Refusal(refusal) {
      fail Failure.bad_input(message_for(refusal, bed))
    }
  })

  // A read can get the run refused, so this one comes before anything is saved.
  hidden: Range? = if measured.has_bone() { none } else { reading_scan(() => scan.density_range()) }
  saving(() => {
    io.make_folders(folder)
    for face in Face.all {
      save_picture("{folder}/{map_name(face)}", inputs, add => add(png.still(measured.map(face))))
    }

    io.write_stdout(measured.report())
  })

  warn_of_doubts(measured)
  if hidden is some(densities) { warnings.all_hidden(densities) }
}

fn map_name(face: Face) -> Text { "{face.name}.png" }

fn check_bed(bed: Bed, height: pgm.Side) {
  if bed.rows >= height {
    fail Failure.bad_input("--bed has to be less than the slices' height, which is {height}")
  }
}

fn check_numbering(scan: Scan) {
  some([a, b, c]) = scan.uneven_names() else return

  // A scan that `draw` would refuse gets the same message here.
  reading_scan(() => scan.check())
  fail Failure.bad_input(
    "{a}, {b} and {c} aren't evenly numbered, and a lost slice would make the lengths wrong"
  )
}

fn message_for(refusal: cover.Refusal, bed: Bed) -> Text {
  match refusal {
    :all_air => "the scan is all air: it has no bone, and nothing as dense as --rock"
      + if bed.rows > 0 { ", above the bed" } else { "" }
    :bone_in_bed(boneless_rows) =>
      "--bed would leave out bone. With this table, it can be at most {boneless_rows}"
    :scan_changed => "the scan changed while it was being measured"
  }
}

// These are signs that what was measured isn't just the block, or isn't all of it.
fn warn_of_doubts(measured: Measurement) {
  at_edge = Face.all.filter(face => measured.reaches_edge(face))
  if not at_edge.is_empty() { warnings.at_edge(at_edge) }

  splits = Dimension.all.filter(dimension => measured.is_in_pieces(dimension))
  if not splits.is_empty() { warnings.in_pieces(splits) }
}
