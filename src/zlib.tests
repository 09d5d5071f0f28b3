// The first length of each symbol from 257 on, from RFC 1951.
const first_lengths = [
  3, 4, 5, 6, 7, 8, 9, 10, 11, 13, 15, 17, 19, 23, 27, 31, 35, 43, 51, 59, 67, 83, 99, 115, 131,
  163, 195, 227, 258,
]

fn read_symbol(edit input: low_bits.Reader) -> Int {
  var code = 0
  for _ in 0..7 { code = 2 * code + input.unsigned(1) }
  if code < 24 { return 256 + code }
  code = 2 * code + input.unsigned(1)
  if code < 192 { return code - 48 }
  if code < 200 { return 280 + code - 192 }
  144 + 2 * code + input.unsigned(1) - 400
}

fn expand(stream: [u8]) -> List<u8> {
  var input = low_bits.reader(stream[2..stream.size - 4]), bytes = List<u8>()
  expect input.unsigned(3) == 3
  loop {
    symbol = read_symbol(edit input)
    if symbol == 256 { break }
    if symbol < 256 {
      bytes.push(u8(symbol))
      continue
    }

    extra = input.unsigned(if 265 <= symbol < 285 { (symbol - 261) / 4 } else { 0 })
    expect input.unsigned(5) == 0
    bytes.grow_by(first_lengths[symbol - 257] + extra, bytes[bytes.size - 1])
  }

  expect input.remaining() < 8
  bytes
}

test "compressed bytes expand to what they were" (stretches: List<(u8, u8)>) {
  bytes = stretches.flat_map(((byte, count)) => List.filled(count, byte))
  expect expand(compress(bytes)) == bytes
}

test "every byte and every length of repeat has the right code" {
  for count in 0..530 {
    bytes = List.filled(count, u8(count % 256))
    expect expand(compress(bytes)) == bytes
  }
}

test "the checksum is Adler-32" {
  expect compress("") == [0x78, 0x01, 0x03, 0x00, 0, 0, 0, 1]
  expect adler32("Wikipedia") == 0x11e6_0398
  expect adler32(List.filled(10_000, u8(255))) == 0xb623_eb2b
}
