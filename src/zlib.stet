// A quick zlib compressor (RFC 1950 and 1951). It only looks for repeats of one byte, and uses the
// fixed Huffman codes, which is enough to squeeze out a picture's background.
import masks

const end_of_block = 256
const min_repeat = 3
const max_repeat = 258

// Bits in the order that they're written, lowest first.
data Code { bits: u32, size: u32 where it <= 18 }

const symbol_codes: List<Code> = List.filled_by(286, symbol => fixed_code(symbol))
const repeat_codes: List<Code> = List.filled_by(max_repeat - min_repeat + 1, n => repeat_code(n))

// Each byte's code, and then as many empty ones, so that a byte can be left out without a branch.
data Literal { bits: u16, size: u16 where it <= 9 }

const literal_codes: List<Literal> = symbol_codes[..256].map(code => {
  Literal { bits: u16(code.bits), size: u16(code.size) }
}) + List.filled(256, Literal { bits: 0, size: 0 })

fn fixed_code(symbol: Int) -> Code {
  (code, size) = match symbol {
    0..=143 => (0b0011_0000 + symbol, 8)
    144..=255 => (0b1_1001_0000 + symbol - 144, 9)
    256..=279 => (symbol - 256, 7)
    else => (0b1100_0000 + symbol - 280, 8)
  }

  Code { bits: u32(code).reverse_bits() >> (32 - size), size: u32(size) }
}

// The code for `min_repeat + n` more of the last byte: a length's symbol, its extra bits, and five
// zeros for a distance of 1.
fn repeat_code(n: Int) -> Code {
  (symbol, extra_size) = if n < 8 {
    (257 + n, 0)
  } else if min_repeat + n == max_repeat {
    (285, 0)
  } else {
    dropped = u32(n).bit_width() - 3
    (257 + 4 * dropped + (n >> dropped), dropped)
  }

  length = fixed_code(symbol)
  extra = u32(n % (1 << extra_size))
  Code { bits: length.bits | (extra << length.size), size: length.size + u32(extra_size) + 5 }
}

// Takes the bytes a piece at a time. Where they're cut makes no difference to the stream.
pub type Compressor {
  out: List<u8>,
  writer: Writer,
  last: u8?,
  repeats: Size,  // How many more of the last byte have been added, but not yet written.
  checksum: Adler,
}

pub fn Compressor.new() -> Compressor {
  // The first three bits say that this is the last block, and that it has the fixed codes.
  writer = Writer { at: 2, bits: 0b01_1, count: 3 }
  Compressor { out: [0x78, 0x01], writer, last: none, repeats: 0, checksum: Adler {} }
}

pub fn Compressor.add(edit self, bytes: [u8]) {
  @checksum.add(bytes)
  @make_room(bytes.size)
  var at: Size = 0
  while at < bytes.size {
    @push(bytes[at])
    at += 1
    if @repeats == 0 and at + window <= bytes.size {
      (at, @repeats) = write_windows(bytes, at, edit @writer, edit @out)
      @last = bytes[at - 1]
    }
  }
}

pub fn Compressor.add_zeros(edit self, count: Size) {
  if count == 0 { return }
  @checksum.add_zeros(count)
  @make_room(1)
  @push(0)
  @repeats += count - 1
}

pub fn Compressor.finish(take self) -> List<u8> {
  @make_room(0)
  if @last is some(byte) { @writer.put_repeats(edit @out, byte, @repeats) }
  @writer.put_code(edit @out, symbol_codes[end_of_block])
  @out.truncate(@writer.at + Int(@writer.count > 0))
  @out.put_be32(@checksum.value())
  copy @out[..]  // This leaves the spare room behind.
}

// A byte takes at most 9 bits, and repeats less than a bit each, apart from the last few.
fn Compressor.make_room(edit self, count: Size) {
  @out.grow_to(@writer.at + count + (count + @repeats) / 8 + 32, 0)
}

inline fn Compressor.push(edit self, byte: u8) {
  if @last == byte {
    @repeats += 1
    return
  }

  if @last is some(last) { @writer.put_repeats(edit @out, last, @repeats) }
  @writer.put_code(edit @out, symbol_codes[byte])
  (@last, @repeats) = (byte, 0)
}

const window = 64
const literals_per_put = 6
const literals_per_window = 60

// Looks for repeats a window at a time, until less than a window is left. Returns where it stopped,
// and how many repeats are left to write because they reach the end of the bytes.
simd fn write_windows(bytes: [u8], from: Size, edit saved: Writer, edit out: [u8]) -> (Size, Size) {
  require from > 0

  var at = from, writer = saved, unwritten: Size = 0
  while at + window <= bytes.size {
    (before, here) = (bytes[at - 1..at - 1 + window], bytes[at..at + window])
    same = masks.bitmask_x64(k => here[k] == before[k])
    count = min(masks.first_set_bit(same & (same >> 1) & (same >> 2)), literals_per_window)
    for start in 0..count by literals_per_put {
      var bits: u64 = 0, size = 0
      for k in 0..literals_per_put {
        code = literal_codes[Int(here[start + k]) + 256 * Int(start + k >= count)]
        bits |= u64(code.bits) << size
        size += code.size
      }

      writer.put(edit out, bits, size)
    }

    at += count
    if count == literals_per_window { continue }
    var repeats = masks.first_set_bit(~(same >> count))
    if count + repeats == window { repeats = count_leading(bytes[at..], here[count]) }
    at += repeats
    if at == bytes.size {
      unwritten = repeats
    } else {
      writer.put_repeats(edit out, here[count], repeats)
    }
  }

  saved = writer
  (at, unwritten)
}

inline fn count_leading(bytes: [u8], byte: u8) -> Size {
  var at: Size = 0
  while at + window <= bytes.size {
    here = bytes[at..at + window]
    others = masks.bitmask_x64(k => here[k] != byte)
    if others != 0 { return at + masks.first_set_bit(others) }
    at += window
  }

  at + (bytes[at..].find_where(other => other != byte) else (bytes.size - at))
}

// The output is finished up to `at`, and its next byte has `count` bits so far.
data Writer { at: Size, bits: u64, count: Int where 0 <= it < 8 }

inline fn Writer.put(edit self, edit out: [u8], bits: u64, size: Int) {
  require 0 <= size <= 56

  (all, count) = (@bits | (bits << @count), @count + size)
  out.store_le64(@at, all)
  self = Writer { at: @at + (count >> 3), bits: all >> (count & 56), count: count & 7 }
}

inline fn Writer.put_code(edit self, edit out: [u8], code: Code) {
  @put(edit out, code.bits, code.size)
}

inline fn Writer.put_repeats(edit self, edit out: [u8], byte: u8, count: Size) {
  var left = count
  while left >= min_repeat {
    taken = min(left, max_repeat)
    @put_code(edit out, repeat_codes[taken - min_repeat])
    left -= taken
  }

  for _ in 0..left { @put_code(edit out, symbol_codes[byte]) }
}

// The Adler-32 checksum: a running sum of the bytes, and a sum of those sums.
data Adler { low: Int = 1, high: Int = 0 }

const adler_modulus = 65_521

fn Adler.value(self) -> u32 { u32((@high << 16) | @low) }

fn Adler.add_zeros(edit self, count: Size) {
  @high = (@high + count % adler_modulus * @low) % adler_modulus
}

// Each lane keeps both sums for every 32nd byte. A chunk is short enough for them to fit.
simd fn Adler.add(edit self, bytes: [u8]) {
  for chunk in bytes.chunks(4096) {
    var sums = [u32(0); 32], earlier = [u32(0); 32]
    rows = chunk.size / 32
    for number in 0..rows {
      row = chunk.chunk(number, 32)
      for k in 0..32 { earlier[k] = earlier[k] + sums[k] }
      for k in 0..32 { sums[k] = sums[k] + u32(row[k]) }
    }

    var sum = 0, weighted = 0
    for k in 0..32 { sum += sums[k] }
    for k in 0..32 { weighted += Int(earlier[k]) * 32 + Int(sums[k]) * (32 - k) }

    var low = @low + sum, high = @high + @low * 32 * rows + weighted
    for byte in chunk[32 * rows..] {
      low += byte
      high += low
    }

    (@low, @high) = (low % adler_modulus, high % adler_modulus)
  }
}
