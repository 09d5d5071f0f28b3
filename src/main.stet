// The four commands.
import cli
import cores
import io
import system { Setting }
import ./beds { Bed }
import ./commands/failure { Failure }
import ./commands/inputs { Inputs, read_table, reading_scan }
import ./commands/options { Command, Width }
import ./commands/outputs {
  check_folder, check_for_linked_table, check_output, check_way_to, save_picture, saving,
}
import ./cover
import ./lengths { Band, Spacing }
import ./pgm
import ./png { Frame }
import ./raw { Range }
import ./relief { Face }
import ./render { FrameCount }
import ./sample { Specimen }
import ./stack { Scan }
import ./transfer
import ./view { Tilt, Turn }

// Draws the block from evenly spaced angles around a full turn.
fn draw_frames(scan: Scan, turn: Turn, tilt: Tilt, count: FrameCount) -> List<Frame> {
  drawing = reading_scan(() => render.turntable(scan, turn, tilt, count))
  if scan.uneven_names() is some([a, b, c]) {
    Log.line(
      "fossil: {a}, {b} and {c} aren't evenly numbered, so a slice may be missing or misplaced"
    )
  }

  if drawing.is_all_hidden { warn_all_hidden(reading_scan(() => scan.density_range())) }
  take drawing.frames
}

fn warn_all_hidden(densities: Range) {
  Range { low, high } = densities
  Log.line("fossil: the table hides every sample. This scan's densities are from {low} to {high}")
}

fn draw_one(inputs: Inputs, turn: Turn, tilt: Tilt, out: Setting) {
  scan = inputs.open()
  check_way_to(out)
  check_output("{out}", inputs)
  frames = draw_frames(scan, turn, tilt, 1)
  saving(() => save_picture("{out}", inputs, add => add(png.still(frames[0]))))
}

fn draw_turntable(inputs: Inputs, turn: Turn, tilt: Tilt, count: FrameCount, out: Setting) {
  folder: Path = "{out}"
  names = turntable_names(count)
  check_for_linked_table(folder, names, inputs)
  scan = inputs.open()
  check_way_to(out)
  present = check_folder(folder, names, inputs)
  check_for_old_frames(present, names)
  frames = draw_frames(scan, turn, tilt, count)
  saving(() => {
    io.make_folders(folder)

    // The animation goes first, since it takes the longest.
    _ = cores.map(List.filled_by(count + 1, n => n - 1), n => {
      if n < 0 {
        save_picture("{folder}/{animation_name}", inputs, add => png.animation(frames, add))
      } else {
        save_picture("{folder}/{names[n]}", inputs, add => add(png.still(frames[n])))
      }
    })
  })
}

const animation_name = "turntable.png"

// The frames and then the animation, which is also their order by name.
fn turntable_names(count: FrameCount) -> List<Text> {
  digits = max(3, "{count - 1}".size)
  List.filled_by(count, i => "frame-{i.zero_pad(digits)}.png") + [animation_name]
}

fn measure_cover(inputs: Inputs, rock: u16, bed: Bed, spacing: Spacing, band: Band, out: Setting) {
  folder: Path = "{out}"
  names = Face.all.map(map_name).sorted()
  check_for_linked_table(folder, names, inputs)
  lookup = read_table(inputs.table)
  scan = inputs.open_scan(lookup)
  check_way_to(out)
  _ = check_folder(folder, names, inputs)
  check_bed(bed, scan.format.height)
  check_numbering(scan)
  measured = reading_scan(() => cover.measure(scan, lookup, rock, bed, spacing, band))
    else fail Failure.bad_input(
      "the scan is all air: it has no bone, and nothing as dense as --rock"
        + if bed.rows > 0 { ", above the bed" } else { "" }
    )

  // A read can get the run refused, so this one comes before anything is saved.
  hidden: Range? = if measured.has_bone() { none } else { reading_scan(() => scan.density_range()) }
  saving(() => {
    io.make_folders(folder)
    for face in Face.all {
      save_picture("{folder}/{map_name(face)}", inputs, add => add(png.still(measured.map(face))))
    }

    io.write_stdout(measured.report())
  })

  warn_of_doubts(measured)
  if hidden is some(densities) { warn_all_hidden(densities) }
}

const opposite_faces: List<(Face, Face)> = [(:front, :back), (:left, :right), (:top, :bottom)]

// These are signs that what was measured isn't just the block, or isn't all of it.
fn warn_of_doubts(measured: cover.Measurement) {
  at_edge = Face.all.filter(face => measured.reaches_edge(face))
  if not at_edge.is_empty() {
    warn(
      "the block reaches the scan's edge: {at_edge.map(face => face.name).join(", ")}. Check that "
        + "--rock is above the air's noise, that --bed covers the bed and that the scan is whole"
    )
  }

  splits = opposite_faces.filter(((near, _)) => measured.is_in_pieces(near))
  if not splits.is_empty() {
    directions = splits.map(((near, far)) => "{near.name} to {far.name}").join(", ")
    warn(
      "the block is in pieces: {directions}. "
        + "Check for crumbs, packing, a bed or blank slices, which can make a trim run through bone"
    )
  }
}

fn warn(message: Str) { Log.line("fossil: {system.unquoted_line(message)}") }

fn map_name(face: Face) -> Text { "{face.name}.png" }

fn check_bed(bed: Bed, height: pgm.Side) {
  if bed.rows >= height {
    fail Failure.bad_input("--bed has to be less than the slices' height, which is {height}")
  }
}

fn check_numbering(scan: Scan) {
  some([a, b, c]) = scan.uneven_names() else return

  // A scan that `draw` would refuse gets the same message here.
  reading_scan(() => scan.check())
  fail Failure.bad_input(
    "{a}, {b} and {c} aren't evenly numbered, and a lost slice would make the lengths wrong"
  )
}

// Frames that were left from a longer turntable would pass for part of this one.
fn check_for_old_frames(present: [Text], names: [Text]) {
  replaced = Set.of(names)
  for name in present {
    if name.starts_with("frame-") and name.ends_with(".png") and not replaced.has(name) {
      fail Failure.bad_usage(
        "--out has frames that this turntable wouldn't replace, such as {name}"
      )
    }
  }
}

fn write_sample(width: Width, folder: Path) {
  io.make_folders(folder)
  if not io.list_names(folder).is_empty() { fail io.error(folder, :not_empty) }
  io.make_folders("{folder}/scan")
  specimen = Specimen(width)
  _ = cores.map(List.filled_by(specimen.depth, z => z), z => {
    io.save("{folder}/scan/slice-{z}.pgm", specimen.slice_file(z), durable: false)
  })

  io.save("{folder}/bone.txt", sample.bone_table)
  io.save("{folder}/ghost.txt", sample.ghost_table)
}

spec fn is_apart_from_inputs(path: Path, command: Command) -> Bool {
  match command {
    :draw(scan, table, _) | :turntable(scan, table, _) | :cover(scan, table, _) => {
      io.is_within(path, scan.path()) returned false
        and io.is_same_file(path, table.path()) returned false
        and (io.stat(path) returned some(_) or io.exists(path) returned false)
    }
    :sample(_) => false
  }
}

fn run(command: Command) {
  // No picture is saved until its path has been checked against the inputs.
  claim before io.save_with(saved, _, _) { check_output(path: saved) returned _ }

  // That is, the system has said that it's neither in the command's scan nor its table, and that it
  // isn't a broken link.
  claim before io.save_with(saved, _, _) { is_apart_from_inputs(saved, command) }
  claim before io.make_folders(made, _) {
    command is :sample(_) or is_apart_from_inputs(made, command)
  }

  // Drawing and measuring change files in no other way.
  claim before io.save(_, _, _) { command is :sample(_) }
  claim never uses files except [files.read, io.save_with, io.make_folders, io.save]

  // Nothing is saved from a scan or a table that was refused.
  claim before io.save_with(_, _, _) {
    transfer.parse returned _ and (render.turntable returned _ or cover.measure returned some(_))
  }

  // A report is only printed for evenly numbered slices, and after six saves that all succeeded.
  claim before io.write_stdout(_) {
    Scan.uneven_names returned none and io.save_with.calls.size == 6 and not (io.save_with failed _)
  }

  // `cover` only warns once its maps and its report are out, and then it can't fail.
  claim before Log.line(_) { command is not :cover(_, _, _) or io.write_stdout returned _ }
  claim if command is :cover(_, _, _) and fails { Log.line never called }

  // A run that's refused, for whatever reason, hasn't even tried to change a file.
  claim if fails :bad_input(_) | :bad_usage(_) {
    io.make_folders never called and io.save_with never called and io.save never called
  }

  // An output is only compared with inputs that have opened, so it isn't blamed for their faults.
  claim before check_output(_, _) { transfer.parse returned _ and Scan.open returned _ }

  match command {
    :draw(scan, table, options) => {
      inputs = Inputs { scan: scan.path(), table: table.path(), is_lit: options.light }
      draw_one(inputs, options.turn, options.tilt, options.out.setting())
    }
    :turntable(scan, table, options) => {
      inputs = Inputs { scan: scan.path(), table: table.path(), is_lit: options.light }
      draw_turntable(inputs, options.turn, options.tilt, options.frames, options.out.setting())
    }
    :cover(scan, table, options) => {
      inputs = Inputs { scan: scan.path(), table: table.path(), is_lit: false }
      measure_cover(
        inputs,
        options.rock,
        options.bed,
        options.spacing,
        options.band,
        options.out.setting(),
      )
    }
    :sample(options) => {
      check_way_to(options.out.setting())
      write_sample(options.width, options.out.path()) catch e {
        fail Failure.write_failed(e.unquoted())
      }
    }
  }
}

fn main() -> u8 {
  command = cli.read<Command>("fossil") catch e { return cli.report(e) }
  run(command) catch failure { return failure.report() }
  0
}
