// The `haze` way, for a group of views of a scan that's mostly a faint haze. Faint samples are
// blended 32 pixels at a time, in 16-bit lanes, and the few squares that have a strong one are
// blended singly. Transparent segments and opaque pixels are skipped.
part haze_terms

import masks
import parallel
import ../blend { Pixel, opacity }
import ./faint { FaintLine }
import ./group { Group, Lanes, Member, max_faint }
import ../picture { Patch }
import ../mixing
import ../model { Channel }
import ../raw { Words, segment_size, lanes }
import ../shuffle { shifted }
import ./sums { Row, Rows, Sums, sum_at, sum_in }
import ../view { Placement, subpixels }
import ./volume { Volume }

// This many rows of each view stay in the cache while all the slices pass over them.
const band_rows = 28

// A group's sheared images. Each part has some of the rows of each of them.
pub type Images { parts: List<List<List<Row>>>, is_transposed: Bool }

pub fn Images.patch(self, n: Int) -> Patch {
  var parts = List<[Row]>()
  for part in @parts { parts.push(part[n]) }
  sums.patch_of(parts, @is_transposed)
}

// Each part can go to a core. The lines near where two parts meet are looked up by both.
pub fn sheared_images(volume: Volume, group: Group, part_count: Size) -> Images {
  require volume.is_ready_for(group.axis)

  parts = parallel.filled_by(part_count, part => {
    var finished = List.filled(group.members.size, List<Row>())
    blend_part(volume, group, part, part_count, (n, row) => finished[n].push(Row.of(row)))
    finished
  })

  Images { parts, is_transposed: group.axis == :x }
}

// Passes on each view's number with each of its rows in this part, from the top.
fn blend_part(volume: Volume, group: Group, part: Int, count: Int, finish: fn(Int, [Sums])) {
  (length, lines) = volume.slice_size(group.axis)
  lags = lags_of(group)
  (first, last) = (lags[0], lags[lags.size - 1])
  var top = Int.max_value(), bottom = Int.min_value()
  var images = List<Rows>()
  for n, member in group.members {
    invariant every image in images { image.are_proper() }

    Member { width, height, .. } = member
    (from, to) = (first_row(part, count, height, lines), first_row(part + 1, count, height, lines))
    (top, bottom) = (min(top, from + first[n]), max(bottom, to + last[n]))
    images.push(Rows(width, from, to, band_rows + last[n] - first[n]))
  }

  var scratch = Scratch {
    upper: FaintLine(length),
    lower: FaintLine(length),
    zeros: volume.zeros(),
  }

  for band in top..bottom by band_rows {
    invariant is_in_order(scratch, images, group)

    for rank, lag in lags {
      blend_slice(volume, group, rank, n => band - lag[n], edit images, edit scratch)
    }

    for n, edit image in images {
      image.finish_above(band + band_rows - last[n], row => finish(n, row))
    }
  }
}

// The parts share out the lines of the middle slice evenly.
fn first_row(part: Int, count: Int, height: Size, lines: Size) -> Int {
  if part == 0 {
    0
  } else if part == count {
    height
  } else {
    (height - lines) / 2 + lines * part / count
  }
}

// The views slide by different amounts, so to need the same lines, their bands have to slide too.
// At each slice, a view's band starts this many rows above the leading view's. A lag never falls,
// so a row can only move on to a later band, and still meets its slices from front to back.
fn lags_of(group: Group) -> List<List<Int>> {
  tops = group.members.map(member => member.placements.map(placement => placement.stacked.whole))
  leader = tops.max_by(top => top[top.size - 1] - top[0]) else panic("a group has a view")
  var lags = List.filled(tops.size, Int.min_value())
  List.filled_by(leader.size, rank => {
    for n, top in tops { lags[n] = max(lags[n], leader[rank] - top[rank]) }
    lags
  })
}

type Scratch {
  upper: FaintLine,
  lower: FaintLine,
  zeros: List<u8>,
  wanted: List<(Int, Int)> = [],       // The range of lines that each view blends.
  stretches: List<(Size, Size)> = [],  // The ranges of segments that are visible in either line.
  strong: List<Size> = [],             // The squares that have a strong sample.
  pixels: List<(Size, Pixel)> = [],    // What those make of their pixels in one view.
}

fn blend_slice(
  volume: Volume,
  group: Group,
  rank: Size,
  band_top: fn(Int) -> Int,
  edit images: [Rows],
  edit scratch: Scratch,
) {
  proved require is_in_order(scratch, images, group)
  claim is_in_order(scratch, images, group)

  (slice, (_, lines)) = (group.members[0].placements[rank].slice, volume.slice_size(group.axis))
  var first = lines + 1, end = 0
  scratch.wanted.clear()
  for n, image in images {
    whole = group.members[n].placements[rank].stacked.whole
    from = max(max(band_top(n), image.top) - whole, 0)
    to = min(min(band_top(n) + band_rows, image.bottom) - whole, lines + 1)
    scratch.wanted.push((from, to))
    if from < to { (first, end) = (min(first, from), max(end, to)) }
  }

  later = group.members[0].placements.get(rank + 2)?.slice else slice
  for number in first - 1..end {
    invariant is_in_order(scratch, images, group)

    swap(edit scratch.upper, edit scratch.lower)
    if 0 <= number < lines {
      scratch.lower.read(volume.surroundings(group.axis, slice, number, scratch.zeros), group)
    } else {
      scratch.lower.clear()
    }

    // Each line is far from the last in memory, so ask for a later slice's early.
    raw.prefetch(volume.line(group.axis, later, number, scratch.zeros))
    faint.list_visible(scratch.upper, scratch.lower, edit scratch.stretches)
    faint.list_strong(scratch.upper, scratch.lower, edit scratch.strong)
    for n, member in group.members {
      if not (scratch.wanted[n].0 <= number < scratch.wanted[n].1) { continue }
      placement = member.placements[rank]
      blend_line(
        edit images[n].row(number + placement.stacked.whole),
        group,
        member,
        placement,
        edit scratch,
      )
    }
  }
}

fn blend_line(
  edit row: [Sums],
  group: Group,
  member: Member,
  placement: Placement,
  edit scratch: Scratch,
) {
  proved require sums.are_proper(row), group.has(member)
  proved require scratch.is_tidy(), scratch.is_sound(group), scratch.is_listed()

  // Skipping never changes a pixel: the whole row gets the plain blend of the two lines.
  claim every x in 0..row.size * segment_size {
    every c in 0..4 {
      sum_of(row, x, c) == (old scratch).blended(old row, group, member, placement, x, c)
    }
  }

  claim sums.are_proper(row)

  // The vectors get a strong square wrong, so its pixel is worked out first, and stored afterward.
  scratch.pixels.clear()
  if not scratch.strong.is_empty() { blend_strong(row, group, member, placement, edit scratch) }
  proof lines_are_faint(scratch, group, member)
  blend_stretches(edit row, scratch, member, placement)
  prove every x in 0..row.size * segment_size {
    every c in 0..4 {
      is_among(scratch.pixels, x)
        or sum_of(row, x, c) == scratch.blended(old row, group, member, placement, x, c)
    }
  } by {
    lanes_give_the_square(scratch, group, member, placement, place_of(placement, x), c)
  }

  store(scratch.pixels, edit row)

  proof a_blended_row_is_proper(row, old row, scratch, group, member, placement)
}

inline fn store(pixels: [(Size, Pixel)], edit row: [Sums]) {
  claim has_stored(row, old row, pixels)

  for (x, pixel) in pixels { store_pixel(pixel, x, edit row) }
}

inline fn store_pixel(pixel: Pixel, at: Size, edit row: [Sums]) {
  claim every x in 0..row.size * segment_size {
    every c in 0..4 {
      sum_of(row, x, c) == if x == at { pixel[c] } else { sum_of(old row, x, c) }
    }
  }

  for c in 0..4 { sum_at(edit row, at, c) = pixel[c] }
}

inline fn blend_stretches(
  edit row: [Sums],
  scratch: Scratch,
  member: Member,
  placement: Placement,
) {
  proved require sums.are_proper(row), scratch.is_tidy(), scratch.is_listed()
  proved require scratch.upper.is_faint_for(member), scratch.lower.is_faint_for(member)
  claim every x in 0..row.size * segment_size {
    has_faint(row, old row, scratch, member, placement, x, place_of(placement, x), 0)
  }

  proof skipped_segments_are_clear(scratch, member)
  for n, (from, to) in scratch.stretches {
    invariant sums.are_proper(row)
    invariant has_faint_before(
      row,
      old row,
      scratch,
      member,
      placement,
      placement.along.whole / segment_size + faint.end_of(scratch.stretches, n),
    )

    // Pixels are taken in whole segments, so their samples start in the clear segment before the
    // stretch.
    start = placement.along.whole / segment_size + from - 1
    first = from * segment_size - placement.along.whole % segment_size
    end = start + to - from + 1
    prove has_faint_before(row, old row, scratch, member, placement, start)
    spec before = row
    blend_faint(edit row[start..end], scratch, first, member, placement)
    proof a_stretch_extends_the_row(row, before, old row, scratch, member, placement, start, end)
  }
}

simd fn blend_strong(
  row: [Sums],
  group: Group,
  member: Member,
  placement: Placement,
  edit scratch: Scratch,
) {
  proved require scratch.is_sound(group), group.has(member), scratch.pixels.is_empty()
  claim has_singles(scratch.pixels, scratch.strong, row, old scratch, group, member, placement)

  paints = group.strong_paints[member.slant][..]
  for i, place in scratch.strong {
    invariant has_singles(
      scratch.pixels,
      scratch.strong[..i],
      row,
      old scratch,
      group,
      member,
      placement,
    )

    x = place - segment_size + placement.along.whole
    if sum_at(row, x, opacity) > blend.nearly_opaque { continue }
    paint = mixing.square(placement, corner => {
      at = place - 1 + corner / 2
      if corner % 2 == 0 {
        scratch.upper.paint(at, group, paints, member)
      } else {
        scratch.lower.paint(at, group, paints, member)
      }
    })

    var pixel = blend.empty
    for c in 0..4 { pixel[c] = sum_at(row, x, c) }
    scratch.pixels.push((x, blend.add_behind(pixel, paint)))
  }
}

// Blends the two lines' samples from `first` on into segments of pixels.
simd fn blend_faint(
  edit row: [Sums],
  scratch: Scratch,
  first: Size,
  member: Member,
  placement: Placement,
) {
  proved require sums.are_proper(row)
  proved require first + row.size * segment_size <= min(scratch.upper.size(), scratch.lower.size())
  proved require scratch.upper.is_faint_for(member), scratch.lower.is_faint_for(member)

  // These are the plain blend's exact sums, so nothing has wrapped.
  claim every x in 0..row.size * segment_size {
    has_faint(row, old row, scratch, member, placement, x, first + x, first)
  }

  claim sums.are_proper(row)

  size = row.size * segment_size
  upper = Paints(scratch.upper, member, first, size)
  lower = Paints(scratch.lower, member, first, size)
  weights = Weights(placement)
  var upper_before = [[u16(0); segment_size]; 4], lower_before = [[u16(0); segment_size]; 4]
  for s in 0..row.size {
    invariant sums.are_proper(row)
    invariant every later in s..row.size { row[later] == (old row)[later] }
    invariant every x in 0..s * segment_size {
      has_faint(row, old row, scratch, member, placement, x, first + x, first)
    }

    invariant every c in 0..4 {
      upper_before[c][segment_size - 1]
          == level_from(scratch.upper, member, first, first + s * segment_size - 1, c)
        and lower_before[c][segment_size - 1]
          == level_from(scratch.lower, member, first, first + s * segment_size - 1, c)
    }

    (above, below) = (upper.shaded(s), lower.shaded(s))
    prove every c in 0..4 {
      every k in 0..segment_size {
        above[c][k] == scratch.upper.faint_level(member, first + s * segment_size + k, c)
          and below[c][k] == scratch.lower.faint_level(member, first + s * segment_size + k, c)
      }
    }

    add_segment(edit row[s], Squares { upper_before, above, lower_before, below }, weights)
    (upper_before, lower_before) = (above, below)
  }
}

// The weights of a square's left and right samples, side by side in each word.
type Weights { upper: Lanes, lower: Lanes, placement: ProofOnly<Placement> }
  claim every k in 0..segment_size {
    @upper[k] == @placement.weights()[k % 2 * 2]
      and @lower[k] == @placement.weights()[k % 2 * 2 + 1]
  }

inline fn Weights.new(placement: Placement) -> Weights {
  [upper_left, lower_left, upper_right, lower_right] = placement.weights()
  Weights {
    upper: faint.halves_of([upper_left | (upper_right << 16); lanes]),
    lower: faint.halves_of([lower_left | (lower_right << 16); lanes]),
    placement: proof_only(placement),
  }
}

// The levels of a segment of samples in each of two lines, and of the segments before those.
data Squares {
  upper_before: [Lanes; 4],
  above: [Lanes; 4],
  lower_before: [Lanes; 4],
  below: [Lanes; 4],
}

inline fn add_segment(edit segment: Sums, squares: Squares, weights: Weights) {
  proved require sums.is_proper(segment), squares.are_faint()
  claim sums.is_proper(segment)
  claim every x in 0..segment_size {
    every c in 0..4 {
      sum_in(segment, x, c)
        == sum_in(old segment, x, c)
          + model.gain(sum_in(old segment, x, opacity), squares.level(weights.placement, x, c))
    }
  }

  var lights = [[u32(0); lanes]; 2]
  for side in 0..2 {
    for k in 0..lanes {
      lights[side][k] = blend.light_behind(segment[opacity][side][k])
    }
  }

  if masks.bitmask_x16(k => (lights[0][k] | lights[1][k]) != 0) == 0 { return }
  for c in 0..4 {
    for side in 0..2 {
      paint = squares.mixed(weights, c, side)
      segment[c][side] = add_lit(segment[c][side], paint, lights[side])
    }
  }

  prove every side in 0..2 {
    every k in 0..lanes {
      every c in 0..4 {
        segment[c][side][k]
          == (old segment)[c][side][k] + model.gain(
            (old segment)[opacity][side][k],
            squares.level(weights.placement, 2 * k + side, c),
          )
      }
    }
  }

  prove every side in 0..2 {
    every k in 0..lanes {
      every c in 0..4 {
        segment[c][side][k] <= segment[opacity][side][k] <= blend.full
      }
    }
  } by {
    model.sums_stay_in_range(
      (old segment)[c][side][k],
      (old segment)[opacity][side][k],
      squares.level(weights.placement, 2 * k + side, c),
      squares.level(weights.placement, 2 * k + side, opacity),
    )
  }
}

// Returns one channel of the even or the odd pixels' paints.
inline fn Squares.mixed(self, weights: Weights, c: Channel, side: Int) -> Words {
  proved require @are_faint(), 0 <= side < 2
  claim every k in 0..lanes { result[k] == @level(weights.placement, 2 * k + side, c) }

  // A word already has an odd pixel's two samples. An even pixel's are one place earlier.
  top = if side == 0 { shifted(@upper_before[c], @above[c]) } else { @above[c] }
  bottom = if side == 0 { shifted(@lower_before[c], @below[c]) } else { @below[c] }

  // So each word now has its pixel's left and right samples.
  prove every k in 0..lanes {
    top[2 * k] == left_of(@upper_before[c], @above[c], 2 * k + side)
      and top[2 * k + 1] == @above[c][2 * k + side]
      and bottom[2 * k] == left_of(@lower_before[c], @below[c], 2 * k + side)
      and bottom[2 * k + 1] == @below[c][2 * k + side]
  }

  var paint = add_products(add_products([0; lanes], top, weights.upper), bottom, weights.lower)
  prove every k in 0..lanes {
    paint[k] / (subpixels * subpixels) == @level(weights.placement, 2 * k + side, c)
  } by {
    weights_give_the_square(weights, top, bottom, k)
  }

  for k in 0..lanes { paint[k] /= subpixels * subpixels }
  paint
}

inline fn add_lit(words: Words, paint: Words, lights: Words) -> Words {
  proved require every k in 0..lanes {
    words[k] <= blend.full and paint[k] <= max_faint and lights[k] < 1 << 15
  }

  claim every k in 0..lanes { result[k] == words[k] + lights[k] * paint[k] }

  add_products(words, faint.halves_of(paint), faint.halves_of(lights))
}

// The lanes of a line that one view needs.
data Paints { red: [u16], green: [u16], blue: [u16], opacities: [u16], shades: [u16] }

inline fn Paints.new(line: FaintLine, member: Member, first: Size, size: Size) -> Paints {
  proved require first + size <= line.size()
  claim result.are_of(line, member, first, size)

  Paints {
    red: line.lane(4 * member.slant, first, size),
    green: line.lane(4 * member.slant + 1, first, size),
    blue: line.lane(4 * member.slant + 2, first, size),
    opacities: line.lane(4 * member.slant + opacity, first, size),
    shades: line.lane(member.shade_lane, first, size),
  }
}

inline fn Paints.shaded(self, s: Size) -> [Lanes; 4] {
  claim every c in 0..4 {
    every k in 0..segment_size { result[c][k] == @level(s * segment_size + k, c) }
  }

  shades = segment_of(@shades, s)
  [
    high_products(segment_of(@red, s), shades),
    high_products(segment_of(@green, s), shades),
    high_products(segment_of(@blue, s), shades),
    segment_of(@opacities, s),
  ]
}

inline fn segment_of(lane: [u16], s: Size) -> Lanes {
  part = lane.chunk(s, segment_size)
  var segment = [u16(0); segment_size]
  for k in 0..segment_size { segment[k] = part[k] }
  segment
}

inline fn high_products(a: Lanes, b: Lanes) -> Lanes {
  var products = a
  for k in 0..segment_size { products[k] = u16((u32(a[k]) * u32(b[k])) >> 16) }
  products
}

// Adds the products of each word's two halves to it. This is exactly what one instruction does,
// which takes the halves as signed, so each has to fit in 15 bits.
inline fn add_products(take words: Words, a: Lanes, b: Lanes) -> Words {
  proved require every k in 0..segment_size { a[k] < 1 << 15 and b[k] < 1 << 15 }
  proved require every k in 0..lanes { words[k] <= blend.full }
  claim every k in 0..lanes {
    result[k] == (old words)[k] + a[2 * k] * b[2 * k] + a[2 * k + 1] * b[2 * k + 1]
  }

  var x = [i16(0); segment_size], y = [i16(0); segment_size]
  for k in 0..segment_size { (x[k], y[k]) = (i16.wrap(a[k]), i16.wrap(b[k])) }
  for k in 0..lanes {
    (low, high) = (i32(x[2 * k]) * i32(y[2 * k]), i32(x[2 * k + 1]) * i32(y[2 * k + 1]))
    words[k] = words[k] +% u32.wrap(low +% high)
  }

  words
}
