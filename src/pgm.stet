// Slices, and the binary PGM files (P5) that hold them.
must not panic

// A PNG's sides have to be below 2^31, and a picture can be as wide as the block's diagonal.
pub const max_side = 1 << 30

pub type Side = Int where 1 <= it <= max_side
pub type MaxDensity = u16 where it >= 1

// What a PGM's header says. All the slices of a scan have the same one.
pub data Format { width: Side, height: Side, max_density: MaxDensity }

// The densities are in rows, from the top left.
pub data Slice { format: Format, densities: List<u16> }
  where densities.size == format.width * format.height

pub fn Slice.empty(format: Format) -> Slice {
  Slice { format, densities: List.filled(format.width * format.height, u16(0)) }
}

pub table Problem | message: Str {
  not_pgm         | "it isn't a binary PGM file, which starts with P5"
  bad_header      | "its header should have a width, a height and a maximum density"
  bad_size        | "its width and height should be from 1 to 2^30"
  bad_maximum     | "its maximum density should be from 1 to 65535"
  cut_short       | "it ends before its last sample"
  too_long        | "it goes on after its last sample"
  too_dense       | "it has a sample above its own maximum density"
}

const whitespace = ascii_set(" \t\r\n")
const digits = ascii_set("0123456789")

pub fn decode(file: [u8]) -> Slice {
  if not file.starts_with("P5") { fail Problem.not_pgm }
  var at: Size = 2
  width = Side.of(read_number(file, edit at)) else fail Problem.bad_size
  height = Side.of(read_number(file, edit at)) else fail Problem.bad_size
  max_density = MaxDensity.of(read_number(file, edit at)) else fail Problem.bad_maximum

  // Only one byte ends the header, since the first sample may look like whitespace too.
  separator = file.get(at) else fail Problem.cut_short
  if not whitespace.has(separator) { fail Problem.bad_header }
  body = file[at + 1..]

  count = width * height
  is_wide = max_density > 255
  expected_size = if is_wide { 2 * count } else { count }
  if body.size < expected_size { fail Problem.cut_short }
  if body.size > expected_size { fail Problem.too_long }

  var densities = List.filled(count, u16(0))
  highest = if is_wide {
    read_wide(body, edit densities)
  } else {
    read_narrow(body, edit densities)
  }

  if highest > max_density { fail Problem.too_dense }

  Slice { format: Format { width, height, max_density }, densities }
}

// Reads a number of the header, after the whitespace and comments that come before it.
fn read_number(file: [u8], edit at: Size) -> Int {
  require at <= file.size
  claim at <= file.size

  at = file.skip(at, whitespace)
  while at < file.size and file[at] == '#' {
    while at < file.size and file[at] != '\n' and file[at] != '\r' { at += 1 }
    at = file.skip(at, whitespace)
  }

  start = at
  at = file.skip(start, digits)
  file[start..at].to_int() else fail Problem.bad_header
}

// Reads samples of one byte each, and returns the highest.
simd fn read_narrow(body: [u8], edit densities: [u16]) -> u16 {
  require body.size == densities.size

  var highest: u16 = 0
  for i in 0..densities.size {
    densities[i] = body[i]
    highest = max(highest, densities[i])
  }

  highest
}

// Reads samples of two bytes each, and returns the highest.
simd fn read_wide(body: [u8], edit densities: [u16]) -> u16 {
  require body.size == 2 * densities.size

  var highest: u16 = 0
  for i in 0..densities.size {
    densities[i] = body.load_be16(2 * i)
    highest = max(highest, densities[i])
  }

  highest
}

pub fn Slice.encode(self) -> List<u8> {
  var file = copy "P5\n{@format.width} {@format.height}\n{@format.max_density}\n".bytes
  for density in @densities {
    if @format.max_density > 255 { file.push(u8(density >> 8)) }
    file.push(u8(density & 0xff))
  }

  file
}
