// Blends a group of views of a scan that's mostly a faint haze. Faint samples are blended 32 pixels
// at a time, in 16-bit lanes, and the few squares that have a strong one are blended singly.
// Transparent blocks and opaque pixels are skipped.
import masks
import parallel
import ./blend { Pixel, opacity }
import ./faint { Line }
import ./group { Group, Lanes, Member }
import ./picture { Patch }
import ./mixing
import ./raw { Words, block_size, lanes }
import ./sums { Row, Rows, Sums, sum_at }
import ./view { Placement, subpixels }
import ./volume { Volume }

// This many rows of each view stay in the cache while all the slices pass over them.
const band_rows = 28

// A group's sheared images. Each part has some of the rows of each of them.
pub type Images { parts: List<List<List<Row>>>, is_transposed: Bool }

pub fn Images.patch(self, n: Int) -> Patch {
  var parts = List<[Row]>()
  for part in @parts { parts.push(part[n]) }
  sums.patch_of(parts, @is_transposed)
}

// Each part can go to a core. The lines near where two parts meet are looked up by both.
pub fn sheared_images(volume: Volume, group: Group, part_count: Size) -> Images {
  require volume.is_ready_for(group.axis)

  parts = parallel.filled_by(part_count, part => {
    var finished = List.filled(group.members.size, List<Row>())
    blend_part(volume, group, part, part_count, (n, row) => finished[n].push(Row.of(row)))
    finished
  })

  Images { parts, is_transposed: group.axis == :x }
}

// Passes on each view's number with each of its rows in this part, from the top.
fn blend_part(volume: Volume, group: Group, part: Int, count: Int, finish: fn(Int, [Sums])) {
  (length, lines) = volume.slice_size(group.axis)
  lags = lags_of(group)
  (first, last) = (lags[0], lags[lags.size - 1])
  var top = Int.max_value(), bottom = Int.min_value()
  var images = List.filled_by(group.members.size, n => {
    Member { width, height, .. } = group.members[n]
    (from, to) = (first_row(part, count, height, lines), first_row(part + 1, count, height, lines))
    (top, bottom) = (min(top, from + first[n]), max(bottom, to + last[n]))
    Rows(width, from, to, band_rows + last[n] - first[n])
  })

  var scratch = Scratch { upper: Line(length), lower: Line(length), zeros: volume.zeros() }
  for band in top..bottom by band_rows {
    invariant scratch.is_tidy()

    for rank, lag in lags {
      invariant scratch.is_tidy()

      blend_slice(volume, group, rank, n => band - lag[n], edit images, edit scratch)
    }

    for n, edit image in images {
      image.finish_above(band + band_rows - last[n], row => finish(n, row))
    }
  }
}

// The parts share out the lines of the middle slice evenly.
fn first_row(part: Int, count: Int, height: Size, lines: Size) -> Int {
  if part == 0 {
    0
  } else if part == count {
    height
  } else {
    (height - lines) / 2 + lines * part / count
  }
}

// The views slide by different amounts, so to need the same lines, their bands have to slide too.
// At each slice, a view's band starts this many rows above the leading view's. A lag never falls,
// so a row can only move on to a later band, and still meets its slices from front to back.
fn lags_of(group: Group) -> List<List<Int>> {
  tops = group.members.map(member => member.placements.map(placement => placement.stacked.whole))
  leader = tops.max_by(top => top[top.size - 1] - top[0]) else panic("a group has a view")
  var lags = List.filled(tops.size, Int.min_value())
  List.filled_by(leader.size, rank => {
    for n, top in tops { lags[n] = max(lags[n], leader[rank] - top[rank]) }
    lags
  })
}

type Scratch {
  upper: Line,
  lower: Line,
  zeros: List<u8>,
  wanted: List<(Int, Int)> = [],       // The range of lines that each view blends.
  stretches: List<(Size, Size)> = [],  // The ranges of blocks that are visible in either line.
  strong: List<Size> = [],             // The squares that have a strong sample.
  pixels: List<(Size, Pixel)> = [],    // What those make of their pixels in one view.
}

spec fn Scratch.is_tidy(self) -> Bool { @upper.is_tidy() and @lower.is_tidy() }

fn blend_slice(
  volume: Volume,
  group: Group,
  rank: Size,
  band_top: fn(Int) -> Int,
  edit images: [Rows],
  edit scratch: Scratch,
) {
  proved require scratch.is_tidy()
  claim scratch.is_tidy()

  (slice, (_, lines)) = (group.members[0].placements[rank].slice, volume.slice_size(group.axis))
  var first = lines + 1, end = 0
  scratch.wanted.clear()
  for n, image in images {
    whole = group.members[n].placements[rank].stacked.whole
    from = max(max(band_top(n), image.top) - whole, 0)
    to = min(min(band_top(n) + band_rows, image.bottom) - whole, lines + 1)
    scratch.wanted.push((from, to))
    if from < to { (first, end) = (min(first, from), max(end, to)) }
  }

  later = group.members[0].placements.get(rank + 2)?.slice else slice
  for number in first - 1..end {
    invariant scratch.is_tidy()

    swap(edit scratch.upper, edit scratch.lower)
    if 0 <= number < lines {
      scratch.lower.read(volume.surroundings(group.axis, slice, number, scratch.zeros), group)
    } else {
      scratch.lower.clear()
    }

    // Each line is far from the last in memory, so ask for a later slice's early.
    raw.prefetch(volume.line(group.axis, later, number, scratch.zeros))
    faint.list_visible(scratch.upper, scratch.lower, edit scratch.stretches)
    faint.list_strong(scratch.upper, scratch.lower, edit scratch.strong)
    for n, member in group.members {
      if not (scratch.wanted[n].0 <= number < scratch.wanted[n].1) { continue }
      placement = member.placements[rank]
      blend_line(
        edit images[n].row(number + placement.stacked.whole),
        group,
        member,
        placement,
        edit scratch,
      )
    }
  }
}

fn blend_line(
  edit row: [Sums],
  group: Group,
  member: Member,
  placement: Placement,
  edit scratch: Scratch,
) {
  // The vectors get a strong square wrong, so its pixel is worked out first, and stored afterward.
  scratch.pixels.clear()
  if not scratch.strong.is_empty() { blend_strong(row, group, member, placement, edit scratch) }
  for (from, to) in scratch.stretches {
    // Pixels are taken in whole blocks, so their samples start in the clear block before the
    // stretch.
    start = placement.along.whole / block_size + from - 1
    first = from * block_size - placement.along.whole % block_size
    blend_faint(edit row[start..start + to - from + 1], scratch, first, member, placement)
  }

  for (x, pixel) in scratch.pixels {
    for c in 0..4 { sum_at(edit row, x, c) = pixel[c] }
  }
}

simd fn blend_strong(
  row: [Sums],
  group: Group,
  member: Member,
  placement: Placement,
  edit scratch: Scratch,
) {
  paints = group.strong_paints[member.slant][..]
  for place in scratch.strong {
    x = place - block_size + placement.along.whole
    if sum_at(row, x, opacity) > blend.nearly_opaque { continue }
    paint = mixing.square(placement, corner => {
      at = place - 1 + corner / 2
      if corner % 2 == 0 {
        scratch.upper.paint(at, group, paints, member.shade_lane)
      } else {
        scratch.lower.paint(at, group, paints, member.shade_lane)
      }
    })

    var pixel = blend.empty
    for c in 0..4 { pixel[c] = sum_at(row, x, c) }
    scratch.pixels.push((x, blend.add_behind(pixel, paint)))
  }
}

// Blends the two lines' samples from `first` on into blocks of pixels.
simd fn blend_faint(
  edit row: [Sums],
  scratch: Scratch,
  first: Size,
  member: Member,
  placement: Placement,
) {
  size = row.size * block_size
  upper = Paints(scratch.upper, member, first, size)
  lower = Paints(scratch.lower, member, first, size)
  [upper_left, lower_left, upper_right, lower_right] = placement.weights()
  upper_weights = faint.halves_of([upper_left | (upper_right << 16); lanes])
  lower_weights = faint.halves_of([lower_left | (lower_right << 16); lanes])

  var upper_before = [[u16(0); block_size]; 4], lower_before = [[u16(0); block_size]; 4]
  var highest = [u32(0); lanes]
  for b in 0..row.size {
    var lights = [[u32(0); lanes]; 2]
    for side in 0..2 {
      for k in 0..lanes {
        lights[side][k] = blend.light_behind(row[b][opacity][side][k])
      }
    }

    (above, below) = (upper.shaded(b), lower.shaded(b))
    if masks.bitmask_x16(k => (lights[0][k] | lights[1][k]) != 0) != 0 {
      for c in 0..4 {
        // A word already has an odd pixel's two samples. An even pixel's are one place earlier.
        tops = [shifted(upper_before[c], above[c]), above[c]]
        bottoms = [shifted(lower_before[c], below[c]), below[c]]
        for side in 0..2 {
          on_top = add_products([0; lanes], tops[side], upper_weights)
          var paint = add_products(on_top, bottoms[side], lower_weights)
          for k in 0..lanes { paint[k] /= subpixels * subpixels }
          sum = add_products(row[b][c][side], faint.halves_of(paint), faint.halves_of(lights[side]))
          for k in 0..lanes { highest[k] = max(highest[k], sum[k]) }
          row[b][c][side] = sum
        }
      }
    }

    (upper_before, lower_before) = (above, below)
  }

  // A sum grows by less than 2^25 at a time, so this would stop it long before it could wrap.
  if masks.bitmask_x16(k => highest[k] > blend.full) != 0 { panic("no sum is more than full") }
}

// The lanes of a line that one view needs.
data Paints { red: [u16], green: [u16], blue: [u16], opacities: [u16], shades: [u16] }

inline fn Paints.new(line: Line, member: Member, first: Size, size: Size) -> Paints {
  Paints {
    red: line.lane(4 * member.slant, first, size),
    green: line.lane(4 * member.slant + 1, first, size),
    blue: line.lane(4 * member.slant + 2, first, size),
    opacities: line.lane(4 * member.slant + opacity, first, size),
    shades: line.lane(member.shade_lane, first, size),
  }
}

inline fn Paints.shaded(self, b: Size) -> [Lanes; 4] {
  shades = block_of(@shades, b)
  [
    high_products(block_of(@red, b), shades),
    high_products(block_of(@green, b), shades),
    high_products(block_of(@blue, b), shades),
    block_of(@opacities, b),
  ]
}

inline fn block_of(lane: [u16], b: Size) -> Lanes {
  part = lane.chunk(b, block_size)
  var block = [u16(0); block_size]
  for k in 0..block_size { block[k] = part[k] }
  block
}

inline fn high_products(a: Lanes, b: Lanes) -> Lanes {
  var products = a
  for k in 0..block_size { products[k] = u16((u32(a[k]) * u32(b[k])) >> 16) }
  products
}

// Returns the lanes that are one place to the left of `own`'s.
inline fn shifted(before: Lanes, own: Lanes) -> Lanes {
  var moved = own
  for k in 0..block_size {
    moved[k] = if k == 0 { before[block_size - 1] } else { own[k - 1] }
  }

  moved
}

// Adds the products of each word's two halves to it. This is exactly what one instruction does,
// which takes the halves as signed, so each has to fit in 15 bits.
inline fn add_products(take words: Words, a: Lanes, b: Lanes) -> Words {
  var x = [i16(0); block_size], y = [i16(0); block_size]
  for k in 0..block_size { (x[k], y[k]) = (i16.wrap(a[k]), i16.wrap(b[k])) }
  for k in 0..lanes {
    (low, high) = (i32(x[2 * k]) * i32(y[2 * k]), i32(x[2 * k + 1]) * i32(y[2 * k + 1]))
    words[k] = words[k] +% u32.wrap(low +% high)
  }

  words
}
