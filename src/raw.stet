// Densities as a file has them, in one byte each, or if they're wide, in two with the high one
// first.
import masks
import ./pgm { density_at, sample_count }

pub const lanes = 16

// One number for each of several samples in a row, which makes a vector.
pub type Words = [u32; lanes]

// 16-bit numbers, in a word each.
pub type Widened = [Short; lanes]
pub type Short = u32 where it <= 0xffff

// A line is taken in segments of this many samples, whose 16-bit numbers fill a vector.
pub const segment_size = 2 * lanes

// A table of this size has room for any u16, so that an index needs no check.
pub const table_size = 1 << 16

pub inline fn density(bytes: [u8], is_wide: Bool, at: Int) -> u16 {
  claim result == density_at(bytes, is_wide, at)

  if is_wide { bytes.load_be16(2 * at) } else { bytes[at] }
}

// Returns the densities from `at` on, which all have to be there.
pub inline fn densities(bytes: [u8], is_wide: Bool, at: Size) -> Widened {
  claim every k in 0..lanes { result[k] == density_at(bytes, is_wide, at + k) }

  var words: Widened = [0; lanes]
  if is_wide {
    part = bytes[2 * at..2 * at + 2 * lanes]
    for k in 0..lanes { words[k] = part.load_be16(2 * k) }
  } else {
    part = bytes[at..at + lanes]
    for k in 0..lanes { words[k] = part[k] }
  }

  words
}

// Returns the densities from `at` on, with 0 for those beyond either end.
pub inline fn padded_densities(bytes: [u8], is_wide: Bool, at: Int) -> Widened {
  claim every k in 0..lanes { result[k] == density_at(bytes, is_wide, at + k) }

  count = if is_wide { bytes.size / 2 } else { bytes.size }
  if 0 <= at <= count - lanes { return densities(bytes, is_wide, at) }
  var words: Widened = [0; lanes]
  for i in max(at, 0)..min(at + lanes, count) { words[i - at] = density(bytes, is_wide, i) }
  words
}

// Fills `out` with the densities from `at` on.
pub inline fn unpack(bytes: [u8], is_wide: Bool, at: Size, edit out: [u16]) {
  claim every i in 0..out.size { out[i] == density_at(bytes, is_wide, at + i) }

  if is_wide {
    part = bytes[2 * at..2 * (at + out.size)]
    for i in 0..out.size { out[i] = part.load_be16(2 * i) }
  } else {
    for i, byte in bytes[at..at + out.size] { out[i] = byte }
  }
}

pub inline fn prefetch(bytes: [u8]) {
  for at in 0..bytes.size by 64 { bytes.prefetch(at) }
}

pub inline fn store(words: Widened, edit out: [u16]) {
  require out.size == lanes

  for k in 0..lanes { out[k] = u16(words[k]) }
}

pub spec fn row_at(rows: [u8], number: Int, zeros: [u8]) -> [u8] {
  claim result.size == zeros.size

  start = number * zeros.size
  if 0 <= start <= rows.size - zeros.size { rows[start..start + zeros.size] } else { zeros }
}

// Returns a row that's as long as `zeros`, or `zeros` itself if there's no such row.
pub inline fn row_of(rows: [u8], number: Int, zeros: [u8]) -> [u8] {
  claim result == row_at(rows, number, zeros)

  rows.slice(number * zeros.size, (number + 1) * zeros.size) else zeros
}

// The densities from `low` to `high`, including both. There are none if `low` is the higher.
pub data Range { low: u16, high: u16 }

pub spec fn Range.has(self, density: Int) -> Bool { @low <= density <= @high }

// Returns the smallest range that has all of these densities.
pub simd fn range_in(bytes: [u8], is_wide: Bool) -> Range {
  var low = u16.max_value(), high: u16 = 0
  for at in 0..bytes.size >> Int(is_wide) {
    found = density(bytes, is_wide, at)
    (low, high) = (min(low, found), max(high, found))
  }

  Range { low, high }
}

pub fn Range.union(self, other: Range) -> Range {
  Range { low: min(@low, other.low), high: max(@high, other.high) }
}

// Returns a bit for each density of a segment, which is set if it's in the range.
pub inline fn Range.mask(self, segment: [u16]) -> u32 {
  require segment.size == segment_size
  claim every k in 0..segment_size { has_bit(result, k) == @has(segment[k]) }

  masks.bitmask_x32(k => (segment[k] >= @low) & (segment[k] <= @high))
}

// Returns the first sample from `from` on that may be in the range, or else the number of samples.
// Only the high byte of a wide one is looked at.
pub inline fn find_near(bytes: [u8], is_wide: Bool, from: Size, range: Range) -> Size {
  proved require from <= sample_count(bytes, is_wide), not is_wide or bytes.size % 2 == 0
  claim from <= result <= sample_count(bytes, is_wide)
  claim every i in from..result { not range.has(density_at(bytes, is_wide, i)) }

  shift = Int(is_wide)
  (low, high) = (u8(range.low >> (8 * shift)), u8(range.high >> (8 * shift)))
  high_bytes: u64 = if is_wide { 0x5555_5555_5555_5555 } else { u64.max_value() }
  var at: Size = from << shift
  while at + 64 <= bytes.size {
    invariant from <= at >> shift and at <= bytes.size and (not is_wide or at % 2 == 0)
    invariant every i in from..at >> shift { not range.has(density_at(bytes, is_wide, i)) }

    part = bytes[at..at + 64]
    found = masks.bitmask_x64(k => (part[k] >= low) & (part[k] <= high)) & high_bytes
    if found != 0 { return (at + masks.first_set_bit(found)) >> shift }
    at += 64
  }

  while at < bytes.size and not (low <= bytes[at] <= high) {
    invariant from <= at >> shift and at <= bytes.size and (not is_wide or at % 2 == 0)

    at += 1 + shift
  }

  at >> shift
}
