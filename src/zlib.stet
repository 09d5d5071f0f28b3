// A quick zlib compressor (RFC 1950 and 1951). It only looks for repeats of one byte, and uses the
// fixed Huffman codes, which is enough to squeeze out a picture's background.
import cursor/low_bits

const end_of_block = 256
const min_repeat = 3
const max_repeat = 258

// Bits in the order that they're written, lowest first.
data Code { bits: u32, size: Int } where 0 <= size <= 32

const symbol_codes: List<Code> = List.filled_by(286, symbol => fixed_code(symbol))
const repeat_codes: List<Code> = List.filled_by(max_repeat - min_repeat + 1, n => repeat_code(n))

fn fixed_code(symbol: Int) -> Code {
  (code, size) = match symbol {
    0..=143 => (0b0011_0000 + symbol, 8)
    144..=255 => (0b1_1001_0000 + symbol - 144, 9)
    256..=279 => (symbol - 256, 7)
    else => (0b1100_0000 + symbol - 280, 8)
  }

  Code { bits: u32(code).reverse_bits() >> (32 - size), size }
}

// The code for `min_repeat + n` more of the last byte: a length's symbol, its extra bits, and five
// zeros for a distance of 1.
fn repeat_code(n: Int) -> Code {
  (symbol, extra_size) = if n < 8 {
    (257 + n, 0)
  } else if min_repeat + n == max_repeat {
    (285, 0)
  } else {
    dropped = u32(n).bit_width() - 3
    (257 + 4 * dropped + (n >> dropped), dropped)
  }

  length = fixed_code(symbol)
  extra = u32(n % (1 << extra_size))
  Code { bits: length.bits | (extra << length.size), size: length.size + extra_size + 5 }
}

pub fn compress(bytes: [u8]) -> List<u8> {
  var out = low_bits.Writer.append_to([0x78, 0x01])
  out.put(0b01_1, 3)  // This is the last block, and it has the fixed codes.
  var at: Size = 0
  while at < bytes.size {
    byte = bytes[at]
    put(edit out, symbol_codes[byte])
    at += 1
    if at < bytes.size and bytes[at] == byte {
      var repeats = count_leading(bytes[at..], byte)
      while repeats >= min_repeat {
        taken = min(repeats, max_repeat)
        put(edit out, repeat_codes[taken - min_repeat])
        at += taken
        repeats -= taken
      }
    }
  }

  put(edit out, symbol_codes[end_of_block])
  var stream = out.finish()
  stream.put_be32(adler32(bytes))
  stream
}

inline fn put(edit out: low_bits.Writer, code: Code) { out.put(code.bits, code.size) }

fn count_leading(bytes: [u8], byte: u8) -> Size {
  bytes.find_where(other => other != byte) else bytes.size
}

// In a chunk, each byte adds to the second sum once for each place from its own to the end.
simd fn adler32(bytes: [u8]) -> u32 {
  var low = 1, high = 0
  for chunk in bytes.chunks(4096) {
    var sum: u32 = 0, weighted: u32 = 0
    size = u16(chunk.size)
    for i, byte in chunk {
      sum += byte
      weighted += u32(byte) * u32(size - u16(i))
    }

    high = (high + low * size + weighted) % 65_521
    low = (low + sum) % 65_521
  }

  u32((high << 16) | low)
}
