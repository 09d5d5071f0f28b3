// Reads back what the program compresses.
import cursor/low_bits
import ./blend { Color }
import ./fixtures { Picture }
import ./png { Frame }

pub fn picture_in(frame: Frame) -> Picture {
  // The signature and the header take 33 bytes, and then the pixels are in one chunk.
  file = png.still(frame)
  var pixels = List<Color>()
  for row in expand(file[41..41 + file.load_be32(33)]).chunks(1 + 3 * frame.width) {
    expect row[0] == 1
    var color = fixtures.black
    for step in row[1..].chunks(3) {
      for k in 0..3 { color[k] = color[k] +% step[k] }
      pixels.push(color)
    }
  }

  Picture { width: frame.width, height: frame.height, pixels }
}

// The first length of each symbol from 257 on, from RFC 1951.
const first_lengths = [
  3, 4, 5, 6, 7, 8, 9, 10, 11, 13, 15, 17, 19, 23, 27, 31, 35, 43, 51, 59, 67, 83, 99, 115, 131,
  163, 195, 227, 258,
]

fn read_symbol(edit input: low_bits.Reader) -> Int {
  var code = 0
  for _ in 0..7 { code = 2 * code + input.unsigned(1) }
  if code < 24 { return 256 + code }
  code = 2 * code + input.unsigned(1)
  if code < 192 { return code - 48 }
  if code < 200 { return 280 + code - 192 }
  144 + 2 * code + input.unsigned(1) - 400
}

pub fn expand(stream: [u8]) -> List<u8> {
  var input = low_bits.reader(stream[2..stream.size - 4]), bytes = List<u8>()
  expect input.unsigned(3) == 3
  loop {
    symbol = read_symbol(edit input)
    if symbol == 256 { break }
    if symbol < 256 {
      bytes.push(u8(symbol))
      continue
    }

    extra = input.unsigned(if 265 <= symbol < 285 { (symbol - 261) / 4 } else { 0 })
    expect input.unsigned(5) == 0
    bytes.grow_by(first_lengths[symbol - 257] + extra, bytes[bytes.size - 1])
  }

  expect input.remaining() < 8
  bytes
}
