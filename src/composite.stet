// Slides the slices sideways and blends them from front to back, into the sheared image.
//
// A slice slides by a fraction of a pixel too, so each pixel mixes four of its samples: two from a
// line, and two from the line above. Work is only done where one of those is in a visible run, and
// the pixel isn't opaque yet.
import ./blend { Paint, Pixel, unit }
import ./block { Block, Line }
import ./palette { Palette }
import ./picture { Picture }
import ./runs { Run }
import ./view { Axis, View, subpixels }

// Cores take bands of this many rows, which stay in the cache while all the slices pass over them.
const band_rows = 8

type Weight = u32 where it <= subpixels

// A slice's sample n lands on pixel `whole + n`, apart from `spill` subpixels that go on the next.
data Shift { whole: Size, spill: Weight }
data Placement { slice: Size, along: Shift, stacked: Shift }

fn shift_of(offset: Size) -> Shift {
  Shift { whole: offset / subpixels, spill: u32(offset % subpixels) }
}

pub fn sheared_image(block: Block, view: View, palette: Palette) -> Picture {
  require block.is_ready_for(view.axis)

  along = view.shear(view.axis.along)
  stacked = view.shear(view.axis.stacked)
  front_to_back = List.filled_by(view.slice_count(), rank => {
    slice = view.slice_from_front(rank)
    Placement {
      slice,
      along: shift_of(along.offset(slice)),
      stacked: shift_of(stacked.offset(slice)),
    }
  })

  (width, height) = (along.size(), stacked.size())
  var pixels = List.filled(width * height, picture.black)
  pixels.parallel_chunks(width * band_rows, (start, edit band) => {
    var rows = List.filled(band.size / width, Row(width))
    blend_band(edit rows, start / width, block, view.axis, front_to_back, palette)
    for y, row in rows {
      for x, pixel in row.pixels { band[y * width + x] = blend.color_of(pixel) }
    }
  })

  Picture { width, height, pixels }
}

// A row of the sheared image, with a bit for each pixel that's opaque.
type Row { pixels: List<Pixel>, opaque: List<u64> }

fn Row.new(width: Size) -> Row {
  Row { pixels: List.filled(width, blend.empty), opaque: List.filled(width.ceil_div(64), u64(0)) }
}

// Returns the first pixel in `from..to` that is or isn't opaque, or else `to`.
inline fn Row.find(self, is_opaque: Bool, from: Size, to: Size) -> Size {
  var at = from
  while at < to {
    word = if is_opaque { @opaque[at >> 6] } else { ~@opaque[at >> 6] }
    rest = word >> (at & 63)
    if rest != 0 { return min(at + rest.trailing_zeros(), to) }
    at = (at | 63) + 1
  }

  to
}

// The sum of two paints, one above the other, whose weights add up to `subpixels`.
type Pair = [PairLevel; 4]
type PairLevel = u32 where it <= unit * subpixels

simd fn blend_band(
  edit rows: [Row],
  top: Size,
  block: Block,
  axis: Axis,
  front_to_back: [Placement],
  palette: Palette,
) {
  var pairs: List<Pair> = List.filled(block.extent[axis.along] + 2, [0; 4])
  for placement in front_to_back {
    first = top - placement.stacked.whole
    var upper = block.line(axis, placement.slice, first - 1)
    for y in 0..rows.size {
      lower = block.line(axis, placement.slice, first + y)
      if placement.stacked.spill == 0 { upper.runs = [] }
      blend_lines(edit rows[y], upper, lower, placement, palette, edit pairs)
      upper = lower
    }
  }
}

// Blends two lines into a row. `pairs` is scratch space.
inline fn blend_lines(
  edit row: Row,
  take upper: Line,
  take lower: Line,
  placement: Placement,
  palette: Palette,
  edit pairs: [Pair],
) {
  shift = placement.along.whole
  upper_weight = placement.stacked.spill
  var done: Size = 0  // The row is finished up to here.
  while not (upper.runs.is_empty() and lower.runs.is_empty()) {
    // Skip transparent samples, and then opaque pixels.
    (start, end) = first_span(upper.runs, lower.runs)
    done = max(done, start + shift)
    limit = end + shift + 1
    loop {
      from = row.find(false, done, limit)
      if from == limit { break }
      done = row.find(true, from, limit)

      // A pixel also needs the sample before its own.
      edit needed = pairs[..done - from + 1]
      needed.fill([0; 4])
      add_line(edit needed, from - shift - 1, edit upper, upper_weight, palette)
      add_line(edit needed, from - shift - 1, edit lower, subpixels - upper_weight, palette)
      row.blend_pairs(from, needed, placement.along.spill)
    }

    drop_runs_before(edit upper, end)
    drop_runs_before(edit lower, end)
  }
}

// Returns where the first run of either line starts, and where the runs that join up with it end.
inline fn first_span(upper: [Run], lower: [Run]) -> (Size, Size) {
  start = if upper.is_empty() {
    lower[0].start
  } else if lower.is_empty() {
    upper[0].start
  } else {
    min(upper[0].start, lower[0].start)
  }

  var end = start, i = 0, j = 0
  loop {
    if i < upper.size and upper[i].start <= end {
      end = max(end, upper[i].end)
      i += 1
    } else if j < lower.size and lower[j].start <= end {
      end = max(end, lower[j].end)
      j += 1
    } else {
      return (start, end)
    }
  }
}

inline fn drop_runs_before(edit line: Line, place: Int) {
  while not line.runs.is_empty() and line.runs[0].end <= place { line.runs = line.runs[1..] }
}

// Adds the line's samples from `start` on to `pairs`, for as far as those go.
inline fn add_line(
  edit pairs: [Pair],
  start: Int,
  edit line: Line,
  weight: Weight,
  palette: Palette,
) {
  drop_runs_before(edit line, start)
  end = start + pairs.size
  for run in line.runs {
    if run.start >= end { break }
    (from, to) = (max(Int(run.start), start), min(Int(run.end), end))
    first = run.first + (from - run.start)
    edit targets = pairs[from - start..to - start]
    for i, sample in line.samples[first..first + targets.size] {
      paint = palette.paint(sample)
      var pair = targets[i]
      for k in 0..4 { pair[k] += paint[k] * weight }
      targets[i] = pair
    }
  }
}

// Mixes each two neighboring pairs, and blends the result into a pixel, starting at `from`.
inline fn Row.blend_pairs(edit self, from: Size, pairs: [Pair], spill: Weight) {
  for i in 1..pairs.size {
    (left, right) = (pairs[i - 1], pairs[i])
    var paint: Paint = blend.clear
    for k in 0..4 {
      paint[k] = (left[k] * spill + right[k] * (subpixels - spill)) / (subpixels * subpixels)
    }

    x = from + i - 1
    pixel = blend.add_behind(@pixels[x], paint)
    @pixels[x] = pixel
    @opaque[x >> 6] |= u64(Int(blend.is_opaque(pixel))) << (x & 63)
  }
}
