// Writes pictures as PNG files, in 8-bit RGB.
import crc
import ./blend { Color }
import ./picture { Picture }
import ./zlib

const signature: [u8; 8] = [0x89, 'P', 'N', 'G', '\r', '\n', 0x1a, '\n']
const max_chunk_bytes = 1 << 30  // PNG's chunks have to be below 2 GiB.
const frames_per_second = 12

// A compressed picture.
pub type Frame { pub readonly width: Size, pub readonly height: Size, stream: List<u8> }

pub fn Frame.of(image: Picture) -> Frame {
  row_bytes = 1 + 3 * image.width
  var filtered = List.filled(image.height * row_bytes, u8(0))
  for y in 0..image.height {
    row = image.pixels[y * image.width..(y + 1) * image.width]
    filter(row, edit filtered[y * row_bytes..(y + 1) * row_bytes])
  }

  Frame { width: image.width, height: image.height, stream: zlib.compress(filtered) }
}

// PNG's filter 1 stores each pixel's difference from the last, so that any flat color is zeros.
fn filter(row: [Color], edit out: [u8]) {
  require out.size == 1 + 3 * row.size

  out[0] = 1
  var previous = picture.black
  for x, color in row {
    for k in 0..3 { out[1 + 3 * x + k] = color[k] -% previous[k] }
    previous = color
  }
}

pub fn still(frame: Frame) -> List<u8> {
  var file = start_file(frame)
  for part in frame.stream.chunks(max_chunk_bytes) { add_chunk(edit file, "IDAT", part) }
  add_chunk(edit file, "IEND", [])
  file
}

// Passes on the pieces of an animated PNG, which loops for ever. A viewer that can't animate it
// shows the first frame.
pub fn animation<E>(frames: [Frame], add: fn([u8]) fails E) {
  require frames.size > 0

  var piece = start_file(frames[0]), sequence: u32 = 0
  add_chunk(edit piece, "acTL", concat([u32(frames.size).be_bytes(), u32(0).be_bytes()]))
  for number, frame in frames {
    add_chunk(edit piece, "fcTL", frame_control(frame, sequence))
    sequence += 1
    for part in frame.stream.chunks(max_chunk_bytes) {
      if number == 0 {
        add_chunk(edit piece, "IDAT", part)
      } else {
        add_chunk(edit piece, "fdAT", concat([sequence.be_bytes(), part]))
        sequence += 1
      }
    }

    add(piece)
    piece.clear()
  }

  add_chunk(edit piece, "IEND", [])
  add(piece)
}

fn frame_control(frame: Frame, sequence: u32) -> List<u8> {
  var control = List<u8>()
  for field in [sequence, u32(frame.width), u32(frame.height), 0, 0] { control.put_be32(field) }
  control.put_be16(1)
  control.put_be16(frames_per_second)
  control.extend([0, 0])  // Each frame just replaces the last.
  control
}

fn start_file(frame: Frame) -> List<u8> {
  var header = List<u8>()
  header.put_be32(u32(frame.width))
  header.put_be32(u32(frame.height))
  header.extend([8, 2, 0, 0, 0])  // 8 bits of RGB, the standard methods, and no interlacing.

  var file = copy signature[..]
  add_chunk(edit file, "IHDR", header)
  file
}

fn add_chunk(edit file: List<u8>, kind: Str, contents: [u8]) {
  file.put_be32(u32(contents.size))
  start = file.size
  file.extend(kind)
  file.extend(contents)
  file.put_be32(crc.crc32(0, file[start..]))
}
