// Reads a scan, which is a folder with a PGM file for each slice. Each slice is turned into runs as
// it's read, so the whole scan is never in memory.
import cores
import io
import ./block { Block }
import ./light { Surroundings }
import ./pgm { Format, Slice }
import ./runs { Sheet }
import ./transfer { Table }

pub type Problem = no_slices | damaged(name: Text, pgm.Problem) | unlike(name: Text, first: Text)

// A core reads this many slices in a row, and the one at either end for their lighting.
const batch_size = 16

pub fn load(folder: Path, lookup: Table, is_lit: Bool) -> Block {
  names = slice_names(io.list_names(folder))
  first = names.first() else fail Problem.no_slices
  format = read_slice(folder, first).format
  materials = lookup.materials(format.max_density)
  is_visible = block.visibility(materials)
  starts = List.filled_by(names.size.ceil_div(batch_size), n => n * batch_size)
  batches = cores.map(starts, start => {
    var sheets = List<Sheet>()
    var before = slice_at(start - 1, folder, names, format)
    var slice = slice_at(start, folder, names, format)
    for z in start..min(start + batch_size, names.size) {
      after = slice_at(z + 1, folder, names, format)
      var sheet = Sheet.of(slice, is_visible)
      if is_lit { sheet.add_facings(Surroundings { before, slice, after }) }
      sheets.push(sheet)
      before = replace(edit slice, after)
    }

    sheets
  })

  var sheets = List<Sheet>()
  for batch in take batches { sheets.append(batch) }
  Block(format, materials, sheets)
}

// Beyond the ends of the stack, a slice is empty.
fn slice_at(z: Int, folder: Path, names: [Text], format: Format) -> Slice {
  name = names.get(z) else return Slice.empty(format)
  slice = read_slice(folder, name)
  if slice.format != format { fail Problem.unlike(name, names[0]) }
  slice
}

fn read_slice(folder: Path, name: Str) -> Slice {
  file = io.read("{folder}/{name}")
  pgm.decode(file) catch problem { fail Problem.damaged(name, problem) }
}

// Picks out the slices, and puts them in order. Hidden files are left out, since a Mac leaves one
// beside each file that it copies to a memory stick.
fn slice_names(names: [Text]) -> List<Text> {
  longest = names.map(name => name.size).max() else 0
  names
    .filter(name => name.lower_ascii().ends_with(".pgm") and not name.starts_with("."))
    .sorted_by(name => with_padded_numbers(name.lower_ascii(), longest))
}

const digits = ascii_set("0123456789")

// Makes numbers sort by their value, so that slice-9 comes before slice-10.
fn with_padded_numbers(name: Str, width: Size) -> Text {
  var padded = "", rest = name
  while rest.find_in(digits) is some(start) {
    end = rest.skip(start, digits)
    padded.add(rest[..start])
    padded.add(rest[start..end].pad_start(width, '0'))
    rest = rest[end..]
  }

  padded + rest
}

expect slice_names(["._s1.pgm", "S3.PGM", "notes.txt", "s010.pgm", "s100.pgm", "s2.pgm", "s9.pgm"])
  == ["s2.pgm", "S3.PGM", "s9.pgm", "s010.pgm", "s100.pgm"]

expect slice_names(["é10-1.pgm", "é9-10.pgm", "é9-2.pgm"]) == ["é9-2.pgm", "é9-10.pgm", "é10-1.pgm"]
