// Reads a scan, which is a folder with a PGM file for each slice.
import cores
import io
import ./block { Block }
import ./legend { Legend }
import ./light { Neighbors }
import ./pgm { Format, Slice }
import ./runs { Sheet }
import ./transfer { Table }

pub type Problem = no_slices | damaged(name: Text, pgm.Problem) | unlike(name: Text, first: Text)

pub type Scan {
  folder: Path,
  names: List<Text>,
  pub readonly format: Format,
  pub readonly legend: Legend,
  pub readonly is_lit: Bool,
}

// This only reads the first slice.
pub fn Scan.open(folder: Path, lookup: Table, is_lit: Bool) -> Scan {
  names = slice_names(io.list_names(folder))
  first = names.first() else fail Problem.no_slices
  format = read_slice(folder, first, []).format
  Scan { folder, names, format, legend: Legend(lookup.materials(format.max_density)), is_lit }
}

// Reads a slice into the memory of one that's finished with, if there is one.
pub fn Scan.slice(self, z: Int, take spare: Slice? = none) -> Slice {
  memory = if take spare is some(finished) { finished.into_file() } else { List<u8>() }
  slice = read_slice(@folder, @names[z], memory)
  if slice.format != @format { fail Problem.unlike(@names[z], @names[0]) }
  slice
}

fn read_slice(folder: Path, name: Str, take file: List<u8>) -> Slice {
  path: Path = "{folder}/{name}"

  // If anything is amiss, the ordinary read tries again, or says what's wrong.
  refill(edit file, path) catch _ { file = io.read(path) }
  pgm.decode(file) catch problem { fail Problem.damaged(name, problem) }
}

fn refill(edit bytes: List<u8>, path: Path) {
  file = io.open(path)
  before = file.stat()
  if before.kind != :file { fail file.error(:not_file) }

  // The extra byte would show a file that's longer than it says.
  bytes.grow_to(before.size + 1, 0)
  count = file.read_at(0, edit bytes)
  if count != before.size or file.stat() != before { fail file.error(:changed) }
  bytes.truncate(count)
}

// A core reads up to this many slices in a row, and the one at either end for their lighting.
const max_batch_size = 40

// Each slice is turned into runs as it's read, so the whole scan is never in memory.
pub fn Scan.block(self) -> Block {
  depth = @names.size
  count = min(depth.ceil_div(max_batch_size).round_up(cores.count()), depth.ceil_div(4))
  batches = cores.map(List.filled_by(count, n => n), n => {
    @sheets(n * depth / count, (n + 1) * depth / count)
  })

  var sheets = List<Sheet>()
  for batch in take batches { sheets.append(batch) }
  Block(@format, @legend, sheets)
}

fn Scan.sheets(self, from: Int, to: Int) -> List<Sheet> {
  var sheets = List<Sheet>(), spare: Slice? = none
  if not @is_lit {
    for z in from..to {
      slice = @slice(z, spare.take())
      sheets.push(Sheet.of(slice, @legend, none))
      spare = slice
    }

    return sheets
  }

  var before: Slice? = if from > 0 { @slice(from - 1) } else { none }
  var slice = @slice(from)
  for z in from..to {
    after: Slice? = if z + 1 < @names.size { @slice(z + 1, spare.take()) } else { none }
    around = Neighbors { before: before?.body() else [], after: after?.body() else [] }
    sheets.push(Sheet.of(slice, @legend, around))
    if take after is some(next) { spare = replace(edit before, replace(edit slice, next)) }
  }

  sheets
}

// Picks out the slices, and puts them in order. Hidden files are left out, since a Mac leaves one
// beside each file that it copies to a memory stick.
fn slice_names(names: [Text]) -> List<Text> {
  longest = names.map(name => name.size).max() else 0
  names
    .filter(name => name.lower_ascii().ends_with(".pgm") and not name.starts_with("."))
    .sorted_by(name => with_padded_numbers(name.lower_ascii(), longest))
}

const digits = ascii_set("0123456789")

// Makes numbers sort by their value, so that slice-9 comes before slice-10.
fn with_padded_numbers(name: Str, width: Size) -> Text {
  var padded = "", rest = name
  while rest.find_in(digits) is some(start) {
    end = rest.skip(start, digits)
    padded.add(rest[..start])
    padded.add(rest[start..end].pad_start(width, '0'))
    rest = rest[end..]
  }

  padded + rest
}

expect slice_names(["._s1.pgm", "S3.PGM", "notes.txt", "s010.pgm", "s100.pgm", "s2.pgm", "s9.pgm"])
  == ["s2.pgm", "S3.PGM", "s9.pgm", "s010.pgm", "s100.pgm"]

expect slice_names(["é10-1.pgm", "é9-10.pgm", "é9-2.pgm"]) == ["é9-2.pgm", "é9-10.pgm", "é10-1.pgm"]
