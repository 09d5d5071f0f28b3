// Reads a scan, which is a folder with a PGM file for each slice.
import big { Integer, Nat }
import cores
import io
import random
import ./raw
import ./legend { Legend }
import ./links
import ./pgm { Format, Slice }
import ./transfer { Material }
import ./transpose
import ./view { Extent }

pub type Problem =
  | no_slices
  | damaged(name: Text, pgm.Problem)
  | unlike(name: Text, first: Text)
  | link_out(name: Text)

pub type Scan {
  folder: Path,
  names: List<Text>,
  pub readonly format: Format,
  pub readonly legend: Legend,
  pub readonly is_lit: Bool,
}

// Reads just the first slice, and asks for the material of each density up to its maximum.
pub fn Scan.open(folder: Path, is_lit: Bool, materials: fn(u16) -> List<Material>) -> Scan {
  names = slice_names(io.list_names(folder))
  first = names.first() else fail Problem.no_slices
  format = read_slice(folder, first, []).format
  Scan { folder, names, format, legend: Legend(materials(format.max_density)), is_lit }
}

pub fn Scan.extent(self) -> Extent { [@format.width, @format.height, @names.size] }

// Reads a slice into the memory of one that's finished with, if there is one.
pub fn Scan.slice(self, z: Int, take spare: Slice? = none) -> Slice {
  claim if succeeds { result.format == @format }

  slice = read_slice(@folder, @names[z], memory_of(spare))
  if slice.format != @format { fail Problem.unlike(@names[z], @names[0]) }
  slice
}

// Reads the slices in order, and fails at the first that can't be used.
pub fn Scan.check(self) {
  var spare: Slice? = none
  for z in 0..@names.size { spare = @slice(z, spare.take()) }
}

// Reads every slice, to find the lowest and the highest density.
pub fn Scan.density_range(self) -> raw.Range {
  ranges = cores.map(List.filled_by(@names.size, z => z), z => {
    raw.range_in(@slice(z).body(), @format.is_wide())
  })

  var whole = ranges[0]
  for range in ranges { whole = whole.union(range) }
  whole
}

const surveyed_slices = 8
const surveyed_per_slice = 2000

// Returns the densities at some places all through the block, to guess at what it holds.
pub fn Scan.survey(self) -> List<u16> {
  (count, area) = (min(surveyed_slices, @names.size), @format.width * @format.height)
  cores
    .map(List.filled_by(count, n => n), n => {
      slice = @slice((2 * n + 1) * @names.size / (2 * count))
      var places = random.stream(0, n)
      List.filled_by(min(surveyed_per_slice, area), _ => {
        raw.density(slice.body(), @format.is_wide(), places.below(area))
      })
    })
    .flatten()
}

fn memory_of(take spare: Slice?) -> List<u8> {
  if take spare is some(finished) { finished.into_memory() } else { [] }
}

// One core's part of a stretch of slices, and the memory for it to reuse.
type Share { from: Int, to: Int, spares: List<Slice> }

// Reads a stretch of slices on all cores, and transposes them if they're wanted by columns.
pub fn Scan.slices(
  self,
  from: Int,
  to: Int,
  by_columns: Bool,
  edit spares: List<Slice>,
) -> List<Slice> {
  if from == to { return [] }
  count = min(cores.count(), to - from)
  var shares = List.filled_by(count, n => {
    (first, end) = (from + (to - from) * n / count, from + (to - from) * (n + 1) / count)
    needed = min(end - first + Int(by_columns), spares.size)
    Share { from: first, to: end, spares: spares.split_off(spares.size - needed) }
  })

  shares.reverse()
  ((slices, left_over), _) = cores.fold_stream(
    shares,
    (edit waiting) => waiting.pop(),
    :in_order,
    (List<Slice>(), List<Slice>()),
    (take share) => @read_share(share, by_columns),
    (edit total, take part) => {
      total.0.append(take part.0)
      total.1.append(take part.1)
    },
  )

  spares.append(left_over)
  slices
}

// Also returns the spares that are left.
fn Scan.read_share(self, take share: Share, by_columns: Bool) -> (List<Slice>, List<Slice>) {
  var slices = List<Slice>()
  for z in share.from..share.to {
    slice = @slice(z, share.spares.pop())
    if by_columns {
      slices.push(transpose.transposed(slice, memory_of(share.spares.pop())))
      share.spares.push(slice)
    } else {
      slices.push(slice)
    }
  }

  (slices, take share.spares)
}

fn read_slice(folder: Path, name: Str, take file: List<u8>) -> Slice {
  // If the name can't even be looked up, the read says why.
  if (links.leads_out(folder, name) catch _ { false }) { fail Problem.link_out(name) }
  path: Path = "{folder}/{name}"

  // If anything is amiss, the ordinary read tries again, or says what's wrong.
  refill(edit file, path) catch _ { file = io.read(path) }
  pgm.decode(file) catch problem { fail Problem.damaged(name, problem) }
}

fn refill(edit bytes: List<u8>, path: Path) {
  file = io.open(path)
  before = file.stat()
  if before.kind != :file or before.size == 0 { fail file.error(:not_file) }

  bytes.grow_to(before.size, 0)
  bytes.truncate(before.size)
  count = file.read_at(0, edit bytes)
  if count != before.size or file.stat() != before { fail file.error(:changed) }
}

// Picks out the slices, and puts them in order. Hidden files are left out, since a Mac leaves one
// beside each file that it copies to a memory stick.
fn slice_names(names: [Text]) -> List<Text> {
  longest = names.map(name => name.size).max() else 0
  names
    .filter(name => name.lower_ascii().ends_with(".pgm") and not name.starts_with("."))
    .sorted_by(name => with_padded_numbers(name.lower_ascii(), longest))
}

const digits = ascii_set("0123456789")

// Makes numbers sort by their value, so that slice-9 comes before slice-10.
fn with_padded_numbers(name: Str, width: Size) -> Text {
  var padded = "", rest = name
  while rest.find_in(digits) is some(start) {
    end = rest.skip(start, digits)
    padded.add(rest[..start])
    padded.add(rest[start..end].pad_start(width, '0'))
    rest = rest[end..]
  }

  padded + rest
}

expect slice_names(["._s1.pgm", "S3.PGM", "notes.txt", "s010.pgm", "s100.pgm", "s2.pgm", "s9.pgm"])
  == ["s2.pgm", "S3.PGM", "s9.pgm", "s010.pgm", "s100.pgm"]

expect slice_names(["é10-1.pgm", "é9-10.pgm", "é9-2.pgm"]) == ["é9-2.pgm", "é9-10.pgm", "é10-1.pgm"]

// Returns the first three names in a row that aren't evenly numbered.
pub fn Scan.uneven_names(self) -> [Text]? {
  for z in 2..@names.size {
    if not are_evenly_numbered(@names[z - 2], @names[z - 1], @names[z]) {
      return @names[z - 2..z + 1]
    }
  }

  none
}

// They should differ only in their numbers, and by the same step each time.
fn are_evenly_numbered(a: Str, b: Str, c: Str) -> Bool {
  steps_between(a, b) is some(steps) and steps_between(b, c) == steps
}

fn steps_between(name: Str, next: Str) -> List<Integer>? {
  (from, to) = (numbers_in(name), numbers_in(next))
  if without_numbers(name) != without_numbers(next) or from.size != to.size { return none }
  List.filled_by(from.size, i => to[i].sub(from[i]))
}

// A number may be far too long for an Int, as DICOM's are.
fn numbers_in(name: Str) -> List<Integer> {
  name.bytes
    .chunks_by(byte => byte.is_digit())
    .filter_map(part => Nat.parse_decimal(part.utf8_lossy(), part.size)?.to_integer())
}

fn without_numbers(name: Str) -> Text { name.lower_ascii().split_in(digits).join("") }

expect are_evenly_numbered("é9.pgm", "é010.PGM", "é11.pgm")
expect not are_evenly_numbered("dark0.pgm", "s1.pgm", "s2.pgm")

expect numbers_in("1.2.99999999999999999999-7.pgm").map(number => number.decimal())
  == ["1", "2", "99999999999999999999", "7"]
