// Slices, and the binary PGM files (P5) that hold them.
must not panic

// A PNG's sides have to be below 2^31, and a picture can be as wide as the block's diagonal.
pub const max_side = 1 << 30

pub type Side = Int where 1 <= it <= max_side
pub type MaxDensity = u16 where it >= 1

// What a PGM's header says. All the slices of a scan have the same one.
pub data Format { width: Side, height: Side, max_density: MaxDensity }

pub fn Format.is_wide(self) -> Bool { @max_density > 255 }

pub fn Format.sample_bytes(self) -> Size {
  if @is_wide() { 2 } else { 1 }
}

pub fn Format.row_bytes(self) -> Size { @width * @sample_bytes() }

// A slice stays in the form of its file, since most of its samples are only ever glanced at.
pub type Slice { pub readonly format: Format, bytes: List<u8>, body_start: Size }
  where body_start <= bytes.size
  // It holds exactly width times height samples.
  claim @bytes.size - @body_start == @format.width * @format.height * @format.sample_bytes()

pub fn Slice.of_body(format: Format, take body: List<u8>) -> Slice {
  proved require body.size == format.width * format.height * format.sample_bytes()

  Slice { format, bytes: body, body_start: 0 }
}

// The densities are in rows, from the top left. One that has two bytes has the high one first.
pub fn Slice.body(self) -> [u8] { @bytes[@body_start..] }

pub spec fn sample_count(bytes: [u8], is_wide: Bool) -> Int {
  if is_wide { bytes.size / 2 } else { bytes.size }
}

// A density in a body, or in one of its rows. It's 0 beyond either end.
pub spec fn density_at(bytes: [u8], is_wide: Bool, at: Int) -> Int {
  if not (0 <= at < sample_count(bytes, is_wide)) { return 0 }
  if is_wide { 256 * bytes[2 * at] + bytes[2 * at + 1] } else { bytes[at] }
}

// Gives up the memory, to read another file into.
pub fn Slice.into_memory(take self) -> List<u8> { take @bytes }

pub table Problem | message: Str {
  not_pgm         | "it isn't a binary PGM file, which starts with P5"
  bad_header      | "its header should have a width, a height and a maximum density"
  bad_size        | "its width and height should be from 1 to 2^30"
  bad_maximum     | "its maximum density should be from 1 to 65535"
  cut_short       | "it ends before its last sample"
  too_long        | "it goes on after its last sample"
  too_dense       | "it has a sample above its own maximum density"
}

const whitespace = ascii_set(" \t\r\n")
const digits = ascii_set("0123456789")

pub fn decode(take file: List<u8>) -> Slice {
  // The samples are the file's last bytes, and none is above the header's maximum.
  claim if succeeds { file.ends_with(result.body()) }
  claim if succeeds {
    every i in 0..result.format.width * result.format.height {
      density_at(result.body(), result.format.is_wide(), i) <= result.format.max_density
    }
  }

  if not file.starts_with("P5") { fail Problem.not_pgm }
  var at: Size = 2
  width = Side.of(read_number(file, edit at)) else fail Problem.bad_size
  height = Side.of(read_number(file, edit at)) else fail Problem.bad_size
  max_density = MaxDensity.of(read_number(file, edit at)) else fail Problem.bad_maximum

  // Only one byte ends the header, since the first sample may look like whitespace too.
  separator = file.get(at) else fail Problem.cut_short
  if not whitespace.has(separator) { fail Problem.bad_header }
  body = file[at + 1..]

  format = Format { width, height, max_density }
  count = width * height
  expected_size = if format.is_wide() { 2 * count } else { count }
  if body.size < expected_size { fail Problem.cut_short }
  if body.size > expected_size { fail Problem.too_long }

  // No sample can be above the usual maximums.
  if max_density != 255 and max_density != 65_535 {
    highest = if format.is_wide() { highest_wide(body) } else { highest_narrow(body) }
    if highest > max_density { fail Problem.too_dense }
  }

  Slice { format, bytes: file, body_start: at + 1 }
}

// Reads a number of the header, after the whitespace and comments that come before it.
fn read_number(file: [u8], edit at: Size) -> Int {
  require at <= file.size
  claim at <= file.size

  at = file.skip(at, whitespace)
  while at < file.size and file[at] == '#' {
    while at < file.size and file[at] != '\n' and file[at] != '\r' { at += 1 }
    at = file.skip(at, whitespace)
  }

  start = at
  at = file.skip(start, digits)
  file[start..at].to_int() else fail Problem.bad_header
}

simd fn highest_narrow(body: [u8]) -> u16 {
  claim every i in 0..body.size { density_at(body, false, i) <= result }

  var highest: u8 = 0
  for density in body { highest = max(highest, density) }
  highest
}

simd fn highest_wide(body: [u8]) -> u16 {
  claim every i in 0..body.size / 2 { density_at(body, true, i) <= result }

  var highest: u16 = 0
  for i in 0..body.size / 2 { highest = max(highest, body.load_be16(2 * i)) }
  highest
}

pub fn encode(format: Format, densities: [u16]) -> List<u8> {
  var file = copy "P5\n{format.width} {format.height}\n{format.max_density}\n".bytes
  for density in densities {
    if format.is_wide() { file.push(u8(density >> 8)) }
    file.push(u8(density & 0xff))
  }

  file
}
