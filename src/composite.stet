// Slides the slices sideways and blends them from front to back, into the sheared image.
//
// A slice slides by a fraction of a pixel too, so each pixel mixes four of its samples: two from a
// line, and two from the line above. Work is only done where one of those is in a visible run, and
// the pixel isn't opaque yet.
import ./blend { Level, Paint, Pixel, unit }
import ./block { Block, Line }
import ./palette { Palette }
import ./picture { Patch }
import ./runs { Run }
import ./view { Axis, Placement, View, Weight, subpixels }

// Cores take bands of this many rows, which stay in the cache while all the slices pass over them.
const band_rows = 8

pub fn sheared_image(block: Block, view: View, palette: Palette) -> Patch {
  require block.is_ready_for(view.axis)

  along = view.shear(view.axis.along)
  stacked = view.shear(view.axis.stacked)
  front_to_back = view.placements()
  (width, height) = (along.size(), stacked.size())
  var pixels = List.filled(width * height, picture.black)
  pixels.parallel_chunks(width * band_rows, (start, edit band) => {
    var rows = List.filled(band.size / width, Row(width))
    blend_band(edit rows, start / width, block, view.axis, front_to_back, palette)
    for y, row in rows {
      for x, pixel in row.pixels { band[y * width + x] = picture.rgb_of(blend.color_of(pixel)) }
    }
  })

  Patch { width, height, pixels }
}

// A row of the sheared image, with a bit for each pixel that's opaque.
type Row { pixels: List<Pixel>, opaque: List<u64> }

fn Row.new(width: Size) -> Row {
  Row { pixels: List.filled(width, blend.empty), opaque: List.filled(width.ceil_div(64), u64(0)) }
}

// Returns the first pixel in `from..to` that is or isn't opaque, or else `to`.
inline fn Row.find(self, is_opaque: Bool, from: Size, to: Size) -> Size {
  var at = from
  while at < to {
    word = if is_opaque { @opaque[at >> 6] } else { ~@opaque[at >> 6] }
    rest = word >> (at & 63)
    if rest != 0 { return min(at + rest.trailing_zeros(), to) }
    at = (at | 63) + 1
  }

  to
}

// Scratch space, for the paints of two lines over a stretch of pixels.
type Paints { upper: List<Paint>, lower: List<Paint> }

simd fn blend_band(
  edit rows: [Row],
  top: Size,
  block: Block,
  axis: Axis,
  front_to_back: [Placement],
  palette: Palette,
) {
  room = List.filled(block.extent[axis.along] + 2, blend.clear)
  var paints = Paints { upper: room, lower: room }
  for placement in front_to_back {
    first = top - placement.stacked.whole
    var upper = block.line(axis, placement.slice, first - 1)
    for y in 0..rows.size {
      lower = block.line(axis, placement.slice, first + y)
      if placement.stacked.spill == 0 { upper.runs = [] }
      blend_lines(edit rows[y], upper, lower, placement, palette, edit paints)
      upper = lower
    }
  }
}

// Blends two lines into a row.
inline fn blend_lines(
  edit row: Row,
  take upper: Line,
  take lower: Line,
  placement: Placement,
  palette: Palette,
  edit paints: Paints,
) {
  shift = placement.along.whole
  var done: Size = 0  // The row is finished up to here.
  while not (upper.runs.is_empty() and lower.runs.is_empty()) {
    // Skip transparent samples, and then opaque pixels.
    (start, end) = first_span(upper.runs, lower.runs)
    done = max(done, start + shift)
    limit = end + shift + 1
    loop {
      from = row.find(false, done, limit)
      if from == limit { break }
      done = row.find(true, from, limit)

      // A pixel also needs the sample before its own.
      count = done - from + 1
      look_up(edit paints.upper[..count], from - shift - 1, edit upper, palette)
      look_up(edit paints.lower[..count], from - shift - 1, edit lower, palette)
      row.blend_squares(from, paints.upper[..count], paints.lower[..count], placement)
    }

    drop_runs_before(edit upper, end)
    drop_runs_before(edit lower, end)
  }
}

// Returns where the first run of either line starts, and where the runs that join up with it end.
inline fn first_span(upper: [Run], lower: [Run]) -> (Size, Size) {
  start = if upper.is_empty() {
    lower[0].start
  } else if lower.is_empty() {
    upper[0].start
  } else {
    min(upper[0].start, lower[0].start)
  }

  var end = start, i = 0, j = 0
  loop {
    if i < upper.size and upper[i].start <= end {
      end = max(end, upper[i].end)
      i += 1
    } else if j < lower.size and lower[j].start <= end {
      end = max(end, lower[j].end)
      j += 1
    } else {
      return (start, end)
    }
  }
}

inline fn drop_runs_before(edit line: Line, place: Int) {
  while not line.runs.is_empty() and line.runs[0].end <= place { line.runs = line.runs[1..] }
}

// Fills `paints` with those of the line's samples from `start` on.
inline fn look_up(edit paints: [Paint], start: Int, edit line: Line, palette: Palette) {
  drop_runs_before(edit line, start)
  end = start + paints.size
  var filled: Size = 0
  for run in line.runs {
    if run.start >= end { break }
    (from, to) = (max(Int(run.start), start), min(Int(run.end), end))
    paints[filled..from - start].fill(blend.clear)
    filled = to - start
    edit targets = paints[from - start..filled]
    first = run.first + (from - run.start)
    for i, sample in line.samples[first..first + targets.size] {
      targets[i] = palette.paint(sample)
    }
  }

  paints[filled..].fill(blend.clear)
}

// Blends each square of four paints into a pixel, starting at `from`.
inline fn Row.blend_squares(
  edit self,
  from: Size,
  upper: [Paint],
  lower: [Paint],
  placement: Placement,
) {
  require upper.size == lower.size, upper.size > 0

  (upper_weight, left_weight) = (placement.stacked.spill, placement.along.spill)
  edit pixels = @pixels[from..from + upper.size - 1]
  for i in 0..upper.size - 1 {
    (upper_left, upper_right) = (upper[i], upper[i + 1])
    (lower_left, lower_right) = (lower[i], lower[i + 1])
    var paint = blend.clear
    for k in 0..4 {
      left = pair_of(upper_left[k], lower_left[k], upper_weight)
      right = pair_of(upper_right[k], lower_right[k], upper_weight)
      paint[k] = mix(left, right, left_weight)
    }

    pixel = blend.add_behind(pixels[i], paint)
    pixels[i] = pixel
    if blend.is_opaque(pixel) { @opaque[(from + i) >> 6] |= u64(1) << ((from + i) & 63) }
  }
}

// The sum of two levels, whose weights add up to `subpixels`.
type Pair = u32 where it <= unit * subpixels

// This claim and the next take the range checks out of the loop above, so that it's vectorized.
inline fn pair_of(upper: Level, lower: Level, upper_weight: Weight) -> u32 {
  claim result <= unit * subpixels

  upper * upper_weight + lower * (subpixels - upper_weight)
}

inline fn mix(left: Pair, right: Pair, left_weight: Weight) -> u32 {
  claim result <= unit

  (left * left_weight + right * (subpixels - left_weight)) / (subpixels * subpixels)
}
