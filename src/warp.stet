// Straightens the sheared image into the finished picture.
import ./picture { Patch, Rgb }
import ./view { Canvas, View, Warp }

// Positions in the sheared image have this many bits after the point. The top 8 weigh its pixels.
const fraction_bits = 24

// Pixels are drawn this many at a time, and black is skipped in longer stretches first.
const lanes = 16
const stretch = 8 * lanes

// A position in the sheared image, or the step from one to another.
data Point { u: Int, v: Int }

inline fn Point.after(self, steps: Int, step: Point) -> Point {
  Point { u: @u + steps * step.u, v: @v + steps * step.v }
}

// Passes on each row from the top, as where its pixels start and what they are. The rest is black.
pub fn straighten(sheared: Patch, view: View, canvas: Canvas, add_row: fn(Size, [Rgb])) {
  var along = view.warp(view.axis.along), stacked = view.warp(view.axis.stacked)
  if sheared.is_transposed { swap(edit along, edit stacked) }
  step = Point { u: to_fixed(along.per_column), v: to_fixed(stacked.per_column) }
  colored = ColorMap(sheared)
  var row = List.filled(canvas.width().round_up(lanes), picture.black)
  for y in canvas.top..=canvas.bottom {
    first = Point { u: position(along, canvas.left, y), v: position(stacked, canvas.left, y) }
    (start, end) = draw_row(edit row, sheared, colored, first, step)
    add_row(start, row[start..min(end, canvas.width())])
    row[start..end].fill(picture.black)
  }
}

fn to_fixed(number: F64) -> Int {
  (number * F64(1 << fraction_bits)).round().to_int() else panic("a warp's numbers are finite")
}

// This counts whole steps from the pivot, so that a pixel doesn't depend on the canvas's edges.
fn position(warp: Warp, x: Int, y: Int) -> Int {
  to_fixed(warp.at_pivot) + x * to_fixed(warp.per_column) + y * to_fixed(warp.per_row)
}

// Draws into a black row, and returns the range that it has changed.
simd fn draw_row(
  edit row: [Rgb],
  sheared: Patch,
  colored: ColorMap,
  first: Point,
  step: Point,
) -> (Size, Size) {
  var start = row.size, end: Size = 0
  for from in 0..row.size by stretch {
    if colored.is_black(first.after(from, step), first.after(from + stretch - 1, step)) { continue }
    for x in from..min(from + stretch, row.size) by lanes {
      point = first.after(x, step)
      if colored.is_black(point, point.after(lanes - 1, step)) { continue }
      row[x..x + lanes].copy_from(interpolate(sheared, point, step))
      (start, end) = (min(start, x), x + lanes)
    }
  }

  (min(start, end), end)
}

// The pixels that are mixed on the way between two points, counted from a corner. All four edges
// are inside it.
data Area { left: Int, right: Int, top: Int, bottom: Int }

inline fn area_between(a: Point, b: Point, left: Int, top: Int) -> Area {
  Area {
    left: (min(a.u, b.u) >> fraction_bits) - left,
    right: (max(a.u, b.u) >> fraction_bits) + 1 - left,
    top: (min(a.v, b.v) >> fraction_bits) - top,
    bottom: (max(a.v, b.v) >> fraction_bits) + 1 - top,
  }
}

inline fn interpolate(image: Patch, first: Point, step: Point) -> [Rgb; lanes] {
  area = area_between(first, first.after(lanes - 1, step), image.left, image.top)
  var upper = [picture.black; 2 * lanes], lower = [picture.black; 2 * lanes], point = first
  if area.left >= 0 and area.right < image.width and area.top >= 0 and area.bottom < image.height {
    width = image.width
    below = image.pixels[width..]
    above = image.pixels[..below.size]
    point = Point {
      u: first.u - (image.left << fraction_bits),
      v: first.v - (image.top << fraction_bits),
    }

    for k in 0..lanes {
      at: Size = (point.v >> fraction_bits) * width + (point.u >> fraction_bits)
      (top, bottom) = (above[at..at + 2], below[at..at + 2])
      for side in 0..2 { upper[2 * k + side] = top[side] }
      for side in 0..2 { lower[2 * k + side] = bottom[side] }
      point = point.after(1, step)
    }
  } else {
    fill_near_edge(image, first, step, edit upper)
    fill_near_edge(image, Point { ..first, v: first.v + (1 << fraction_bits) }, step, edit lower)
  }

  // The weights only depend on the low bits of a position.
  var colors = [picture.black; lanes]
  for k in 0..lanes {
    u = u32.wrap(first.u) +% u32(k) *% u32.wrap(step.u)
    v = u32.wrap(first.v) +% u32(k) *% u32.wrap(step.v)
    (right, down) = ((u >> (fraction_bits - 8)) & 255, (v >> (fraction_bits - 8)) & 255)
    colors[k] =
      mix_colors(upper[2 * k], upper[2 * k + 1], lower[2 * k], lower[2 * k + 1], right, down)
  }

  colors
}

simd fn fill_near_edge(image: Patch, first: Point, step: Point, edit pairs: [Rgb]) {
  var point = first, at: Size = 0
  while at < pairs.size {
    (x, y) = (point.u >> fraction_bits, point.v >> fraction_bits)
    (pairs[at], pairs[at + 1]) = (image.at(x, y), image.at(x + 1, y))
    (point, at) = (point.after(1, step), at + 2)
  }
}

type Byte = u32 where it < 256

// Mixes the row a b with the row c d below it. The weights are those of b and d, and of c and d.
inline fn mix_colors(a: Rgb, b: Rgb, c: Rgb, d: Rgb, right: Byte, lower: Byte) -> Rgb {
  red = mix(a & 255, b & 255, c & 255, d & 255, right, lower)
  green = mix((a >> 8) & 255, (b >> 8) & 255, (c >> 8) & 255, (d >> 8) & 255, right, lower)
  blue = mix((a >> 16) & 255, (b >> 16) & 255, (c >> 16) & 255, (d >> 16) & 255, right, lower)
  red | (green << 8) | (blue << 16)
}

inline fn mix(a: Byte, b: Byte, c: Byte, d: Byte, right: Byte, lower: Byte) -> u32 {
  claim result < 256

  // A pixel that lands exactly on another is copied, as in a view along an axis.
  claim if right == 0 and lower == 0 { result == a }

  (between(between(a, b, right, 255), between(c, d, right, 255), lower, 255 * 256) + (1 << 15))
    >> 16
}

// The claim takes the checks for overflow out of the vector code.
inline fn between(from: u32, to: u32, weight: Byte, limit: u16) -> u32 {
  require from <= limit, to <= limit
  claim result <= 256 * Int(limit)

  from * (256 - weight) + to * weight
}

const cell_bits = 3
const cell_side = 1 << cell_bits

// Says quickly whether an area of a patch is all black. The patch is cut into square cells, and
// each corner of a cell has the number of cells above it and to its left that have any color.
type ColorMap { left: Int, top: Int, columns: Size, rows: Size, counts: List<Size> }

simd fn ColorMap.new(image: Patch) -> ColorMap {
  (columns, rows) = (image.width.ceil_div(cell_side), image.height.ceil_div(cell_side))
  var counts = List<Size>.filled((columns + 1) * (rows + 1), 0)
  var merged = List.filled(columns * cell_side, picture.black)
  for row in 0..rows {
    for y in row * cell_side..min((row + 1) * cell_side, image.height) {
      merge(edit merged[..image.width], image.pixels.chunk(y, image.width))
    }

    var in_row: Size = 0
    for column in 0..columns {
      var any = picture.black
      for pixel in merged.chunk(column, cell_side) { any |= pixel }
      in_row += Int(any != picture.black)
      above = row * (columns + 1) + column + 1
      counts[above + columns + 1] = counts[above] + in_row
    }

    merged.fill(picture.black)
  }

  ColorMap { left: image.left, top: image.top, columns, rows, counts }
}

inline fn merge(edit merged: [Rgb], row: [Rgb]) {
  require merged.size == row.size

  for x, pixel in row { merged[x] |= pixel }
}

inline fn ColorMap.is_black(self, from: Point, to: Point) -> Bool {
  area = area_between(from, to, @left, @top)
  left = (area.left >> cell_bits).clamp(0, @columns)
  right = ((area.right >> cell_bits) + 1).clamp(0, @columns)
  top = (area.top >> cell_bits).clamp(0, @rows) * (@columns + 1)
  bottom = ((area.bottom >> cell_bits) + 1).clamp(0, @rows) * (@columns + 1)
  @counts[bottom + right] - @counts[bottom + left] == @counts[top + right] - @counts[top + left]
}
