// Turns a slice's columns into rows, since slices across x are made of columns.
import ./pgm { Format, Slice }
import ./raw { Words, lanes }
import ./shuffle

// Reuses the memory that it's given.
pub fn transposed(slice: Slice, take memory: List<u8>) -> Slice {
  (format, body) = (slice.format, slice.body())
  memory.grow_to(body.size, 0)
  memory.truncate(body.size)
  transpose_body(body, format, edit memory)
  Slice.of_body(Format { ..format, width: format.height, height: format.width }, memory)
}

pub fn transpose_body(body: [u8], format: Format, edit out: [u8]) {
  if min(format.width, format.height) < tile_bytes {
    transpose_singly(body, format, edit out)
  } else {
    transpose_tiles(body, format, edit out)
  }
}

fn transpose_singly(body: [u8], format: Format, edit out: [u8]) {
  size = format.sample_bytes()
  for y in 0..format.height {
    for x in 0..format.width {
      for k in 0..size {
        out[(x * format.height + y) * size + k] = body[(y * format.width + x) * size + k]
      }
    }
  }
}

// A tile is a square whose rows each fill a vector. The last ones overlap their neighbors.
const tile_bytes = 4 * lanes

simd fn transpose_tiles(body: [u8], format: Format, edit out: [u8]) {
  size = format.sample_bytes()
  (side, width, height) = (tile_bytes / size, format.width, format.height)
  for left in 0..width by side {
    for top in 0..height by side {
      (x, y) = (min(left, width - side), min(top, height - side))
      from = body[(y * width + x) * size..]
      edit to = out[(x * height + y) * size..]
      if format.is_wide() {
        transpose_tile<2>(from, 2 * width, edit to, 2 * height)
      } else {
        transpose_tile<4>(from, width, edit to, height)
      }
    }
  }
}

// A word has n samples. Each n rows trade those, so that a word has a piece of one column, and then
// the words are transposed.
inline fn transpose_tile<n>(from: [u8], from_stride: Size, edit to: [u8], to_stride: Size) {
  bits = 32 / n
  for column in 0..n {
    var pieces = [[u32(0); lanes]; lanes]
    for i in 0..lanes {
      for j in 0..n {
        at = (n * i + j) * from_stride
        row = words_of(from[at..at + tile_bytes])
        for k in 0..lanes {
          pieces[i][k] |= ((row[k] >> (bits * column)) & u32((1 << bits) - 1)) << (bits * j)
        }
      }
    }

    columns = shuffle.transposed(pieces)
    for i in 0..lanes {
      at = (n * i + column) * to_stride
      edit row = to[at..at + tile_bytes]
      for k in 0..lanes { row.store_le32(4 * k, columns[i][k]) }
    }
  }
}

inline fn words_of(bytes: [u8]) -> Words {
  var words = [u32(0); lanes]
  for k in 0..lanes { words[k] = bytes.load_le32(4 * k) }
  words
}
