// Straightens the sheared image into the finished picture.
import ./blend { Color }
import ./picture { Picture }
import ./view { Canvas, View, Warp }

// Positions in the sheared image have this many bits after the point. The top 8 weigh its pixels.
const fraction_bits = 24
const band_rows = 16

type Weight = Int where 0 <= it < 256

pub fn straighten(sheared: Picture, view: View, canvas: Canvas) -> Picture {
  along = view.warp(view.axis.along)
  stacked = view.warp(view.axis.stacked)
  (u_step, v_step) = (to_fixed(along.per_column), to_fixed(stacked.per_column))
  (width, height) = (canvas.width(), canvas.height())
  var pixels = List.filled(width * height, picture.black)
  pixels.parallel_chunks(width * band_rows, (start, edit band) => {
    for row in 0..band.size / width {
      y = canvas.top + start / width + row
      var u = position(along, canvas.left, y), v = position(stacked, canvas.left, y)
      for edit pixel in band[row * width..(row + 1) * width] {
        pixel = interpolate(sheared, u, v)
        u += u_step
        v += v_step
      }
    }
  })

  Picture { width, height, pixels }
}

fn to_fixed(number: F64) -> Int {
  (number * F64(1 << fraction_bits)).round().to_int() else panic("a warp's numbers are finite")
}

// This counts whole steps from the pivot, so that a pixel doesn't depend on the canvas's edges.
fn position(warp: Warp, x: Int, y: Int) -> Int {
  to_fixed(warp.at_pivot) + x * to_fixed(warp.per_column) + y * to_fixed(warp.per_row)
}

inline fn interpolate(image: Picture, u: Int, v: Int) -> Color {
  (x, y) = (u >> fraction_bits, v >> fraction_bits)
  if not (-1 <= x < image.width and -1 <= y < image.height) { return picture.black }

  corners = [at(image, x, y), at(image, x + 1, y), at(image, x, y + 1), at(image, x + 1, y + 1)]
  if corners.all(corner => corner == picture.black) { return picture.black }
  mix(corners, (u >> (fraction_bits - 8)) & 255, (v >> (fraction_bits - 8)) & 255)
}

// All is black outside the image.
inline fn at(image: Picture, x: Int, y: Int) -> Color {
  if 0 <= x < image.width and 0 <= y < image.height {
    image.pixels[y * image.width + x]
  } else {
    picture.black
  }
}

// Mixes two rows of two colors. The weights are those of the right column and the lower row.
inline fn mix(corners: [Color; 4], right: Weight, lower: Weight) -> Color {
  // A pixel that lands exactly on another is copied, as in a view along an axis.
  claim if right == 0 and lower == 0 { result == corners[0] }

  var color = picture.black
  for k in 0..3 {
    above = corners[0][k] * (256 - right) + corners[1][k] * right
    below = corners[2][k] * (256 - right) + corners[3][k] * right
    color[k] = u8((above * (256 - lower) + below * lower + (1 << 15)) >> 16)
  }

  color
}
