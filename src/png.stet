// Writes pictures as PNG files, in 8-bit RGB.
import crc
import ./picture { Rgb }
import ./zlib

const signature: [u8; 8] = [0x89, 'P', 'N', 'G', '\r', '\n', 0x1a, '\n']
const max_chunk_bytes = 1 << 30  // PNG's chunks have to be below 2 GiB.
const frames_per_second = 12

// A compressed picture.
pub type Frame { pub readonly width: Size, pub readonly height: Size, stream: List<u8> }

// Compresses a picture a row at a time, from the top.
pub type Encoder { width: Size, height: Size, filtered: List<u8>, compressor: zlib.Compressor }

pub fn Encoder.new(width: Size) -> Encoder {
  Encoder {
    width,
    height: 0,
    filtered: List.filled(3 * width + 16, u8(0)),
    compressor: zlib.Compressor(),
  }
}

// Adds a row that has these pixels from `start` on, and is black elsewhere.
pub fn Encoder.add_row(edit self, start: Size, pixels: [Rgb]) {
  require start + pixels.size <= @width

  // The first black pixel afterward differs from the one before it too.
  count = min(pixels.size + 1, @width - start)
  filter(pixels, edit @filtered)
  @compressor.add([1])
  @compressor.add_zeros(3 * start)
  @compressor.add(@filtered[..3 * count])
  @compressor.add_zeros(3 * (@width - start - count))
  @height += 1
}

pub fn Encoder.finish(take self) -> Frame {
  Frame { width: @width, height: @height, stream: (take @compressor).finish() }
}

// PNG's filter 1 stores each pixel's difference from the last, so that any flat color is zeros.
// This takes the pixels to lie between two black ones, and may write a few bytes too many.
simd fn filter(pixels: [Rgb], edit out: [u8]) {
  require out.size >= 3 * pixels.size + 4

  var x: Size = 0
  while x <= pixels.size {
    if x > 0 and x + 4 <= pixels.size {
      (here, before) = (bytes_of(pixels[x..x + 4]), bytes_of(pixels[x - 1..x + 3]))
      var steps = [u8(0); 16], packed = [u8(0); 16]
      for k in 0..16 { steps[k] = here[k] -% before[k] }
      for k in 0..16 { packed[k] = steps[(k + k / 3) % 16] }
      out[3 * x..3 * x + 16].copy_from(packed)
      x += 4
    } else {
      (here, before) = (pixels.get(x) else 0, pixels.get(x - 1) else 0)
      for k in 0..3 { out[3 * x + k] = here.le_bytes()[k] -% before.le_bytes()[k] }
      x += 1
    }
  }
}

inline fn bytes_of(pixels: [Rgb]) -> [u8; 16] {
  require pixels.size == 4

  var words = [u32(0); 4], bytes = [u8(0); 16]
  for k in 0..4 { words[k] = pixels[k] }
  for k in 0..16 { bytes[k] = u8.wrap(words[k / 4] >> (k % 4 * 8)) }
  bytes
}

pub fn still(frame: Frame) -> List<u8> {
  var file = start_file(frame)
  for part in frame.stream.chunks(max_chunk_bytes) { add_chunk(edit file, "IDAT", part) }
  add_chunk(edit file, "IEND", [])
  file
}

// Passes on the pieces of an animated PNG, which loops for ever. A viewer that can't animate it
// shows the first frame.
pub fn animation<E>(frames: [Frame], add: fn([u8]) fails E) {
  require frames.size > 0

  var piece = start_file(frames[0]), sequence: u32 = 0
  add_chunk(edit piece, "acTL", concat([u32(frames.size).be_bytes(), u32(0).be_bytes()]))
  for number, frame in frames {
    add_chunk(edit piece, "fcTL", frame_control(frame, sequence))
    sequence += 1
    for part in frame.stream.chunks(max_chunk_bytes) {
      if number == 0 {
        add_chunk(edit piece, "IDAT", part)
      } else {
        add_chunk(edit piece, "fdAT", concat([sequence.be_bytes(), part]))
        sequence += 1
      }
    }

    add(piece)
    piece.clear()
  }

  add_chunk(edit piece, "IEND", [])
  add(piece)
}

fn frame_control(frame: Frame, sequence: u32) -> List<u8> {
  var control = List<u8>()
  for field in [sequence, u32(frame.width), u32(frame.height), 0, 0] { control.put_be32(field) }
  control.put_be16(1)
  control.put_be16(frames_per_second)
  control.extend([0, 0])  // Each frame just replaces the last.
  control
}

fn start_file(frame: Frame) -> List<u8> {
  var header = List<u8>()
  header.put_be32(u32(frame.width))
  header.put_be32(u32(frame.height))
  header.extend([8, 2, 0, 0, 0])  // 8 bits of RGB, the standard methods, and no interlacing.

  var file = copy signature[..]
  add_chunk(edit file, "IHDR", header)
  file
}

fn add_chunk(edit file: List<u8>, kind: Str, contents: [u8]) {
  file.put_be32(u32(contents.size))
  start = file.size
  file.extend(kind)
  file.extend(contents)
  file.put_be32(crc.crc32(0, file[start..]))
}
