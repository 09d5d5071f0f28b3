// A line of samples, looked up for all of a group's views at once.
part faint_terms

import masks
import ./group {
  Group, Lanes, Member, ShadeLanes, lane_count, max_faint, packed, shade_lanes, shade_scale,
}
import ../light { Surroundings }
import ../mixing
import ../model { Channel }
import ../pgm
import ../raw { Words, lanes, segment_size, table_size }
import ../shuffle
import ../blend

// Segment n has samples from `(n - 1) * segment_size` on, so there's a clear one beyond each end.
// Each segment has a mask of the samples that may be visible, and one of those that may be strong.
pub type FaintLine {
  levels: List<u16>,  // A row for each of the group's lanes, with its value in each sample.
  stride: Size,
  visible: List<u32>,
  strong: List<u32>,
  densities: List<u16>,
  facings: List<u16>,
  length: Size,
  is_inside: ProofOnly<Bool> = proof_only(false),  // Whether it's one of the scan's lines.
}
  claim @visible.size == @length.ceil_div(segment_size) + 2 and @strong.size == @visible.size
  claim @densities.size == @visible.size * segment_size and @facings.size == @densities.size
  claim @stride >= @densities.size and @levels.size == lane_count * @stride

pub fn FaintLine.new(length: Size) -> FaintLine {
  claim result.is_blank() and result.sample_count() == length

  segments = length.ceil_div(segment_size) + 2

  // With an odd number of segments, the rows don't all land in the same part of the cache.
  stride = (segments | 1) * segment_size
  (no_bits, zeros) = (List.filled(segments, u32(0)), List.filled(segments * segment_size, u16(0)))
  FaintLine {
    levels: List.filled(lane_count * stride, u16(0)),
    stride,
    visible: no_bits,
    strong: no_bits,
    densities: zeros,
    facings: zeros,
    length,
  }
}

// Returns `size` values of a lane, from any sample on.
pub inline fn FaintLine.lane(self, lane: Size, from: Size, size: Size) -> [u16] {
  proved require from + size <= @size()
  claim result.size == size
  claim every i in 0..size { result[i] == @value(lane, from + i) }

  @levels[lane * @stride + from..][..size]
}

// Makes this a line that's outside the scan.
pub fn FaintLine.clear(edit self) {
  proved require @is_tidy()
  claim @is_blank() and @sample_count() == old @sample_count()

  for s, bits in @visible {
    invariant every i in 0..@size() {
      every lane in 0..lane_count {
        (i >= s * segment_size and @visible[i / segment_size] != 0)
          or value_in(@levels, @stride, lane, i) == 0
      }
    }

    if bits != 0 { keep_only(0, s, @stride, edit @levels) }
  }

  @visible.fill(0)
  @strong.fill(0)
  @is_inside = proof_only(false)
}

pub fn FaintLine.read(edit self, around: Surroundings, group: Group) {
  proved require @is_tidy()
  claim @is_tidy() and @is_sound(group) and @sample_count() == old @sample_count()
  claim @has_samples_of(around, group)

  @classify(around, group)
  edit facings = @facings[..]
  edit levels = @levels[..]
  var done: Size = 0
  while done < @visible.size {
    invariant is_looked_up(levels, @stride, @visible, @densities, facings, around, group, done)

    (from, to) = next_stretch(done, @visible.size, s => @visible[s] != 0)
    prove is_looked_up(levels, @stride, @visible, @densities, facings, around, group, from)
    done = to
    if from == to { break }
    (start, end) = (from * segment_size, to * segment_size)
    if group.is_lit { around.fill(start - segment_size, edit facings[start..end]) }
    spec before = levels
    look_up(@densities[start..end], facings[start..end], group, @stride, edit levels[start..])
    prove every i in 0..@densities.size {
      every lane in 0..lane_count {
        value_in(levels, @stride, lane, i)
          == if start <= i < end {
            lane_of(group, @densities[i], facings[i], lane)
          } else {
            value_in(before, @stride, lane, i)
          }
      }
    }
  }

  prove is_looked_up(@levels, @stride, @visible, @densities, @facings, around, group, @visible.size)
  last = @visible.size - 2
  if @visible[last] != 0 { keep_only(@visible[last], last, @stride, edit @levels) }
}

// Returns the first stretch of segments in `start..count` that pass the test, or an empty one.
inline fn next_stretch(start: Size, count: Size, passes: fn(Size) -> Bool) -> (Size, Size) {
  var from = start
  while from < count and not passes(from) { from += 1 }
  var to = from
  while to < count and passes(to) { to += 1 }
  (from, to)
}

simd fn FaintLine.classify(edit self, around: Surroundings, group: Group) {
  proved require @is_tidy()
  claim @is_tidy() and @is_inside and @has_masks(group)
  claim every x in 0..@length {
    @densities[segment_size + x] == pgm.density_at(around.line, around.is_wide, x)
  }

  @is_inside = proof_only(true)
  raw.unpack(around.line, around.is_wide, 0, edit @densities[segment_size..segment_size + @length])
  (visible, strong) = (group.visible, group.strong)
  for s in 1..@visible.size - 1 {
    invariant every i in 0..s * segment_size { @has_bits(group, i) }

    segment = @densities.chunk(s, segment_size)
    inside = u32.max_value() >> max(s * segment_size - @length, 0)
    bits = visible.mask(segment) & inside
    if bits == 0 and @visible[s] != 0 { keep_only(0, s, @stride, edit @levels) }
    (@visible[s], @strong[s]) = (bits, strong.mask(segment) & inside)
  }
}

// Clears the samples of segment s whose bits aren't set.
simd fn keep_only(bits: u32, s: Size, stride: Size, edit levels: [u16]) {
  proved require (s + 1) * segment_size <= stride
  claim keeps_only(levels, old levels, stride, bits, s, lane_count)

  for row in 0..lane_count {
    edit lane = levels[row * stride..].chunk(s, segment_size)
    for k in 0..segment_size {
      lane[k] = if ((bits >> k) & 1) == 1 { lane[k] } else { 0 }
    }
  }
}

// Loads each sample's lanes, and transposes them.
simd fn look_up(densities: [u16], facings: [u16], group: Group, stride: Size, edit levels: [u16]) {
  require facings.size == densities.size, levels.size >= (lane_count - 1) * stride + densities.size
  proved require densities.size % segment_size == 0, densities.size <= stride
  claim has_lanes(levels, old levels, stride, densities, facings, group, densities.size)

  numbers = group.numbers[..table_size]
  (paints, shades) = (group.paints[..table_size], group.shades[..table_size])
  for s in 0..densities.size / segment_size {
    invariant has_lanes(levels, old levels, stride, densities, facings, group, s * segment_size)

    // Each word gets a lane of two samples side by side.
    var pairs = [[[u32(0); lanes]; lanes]; 2]
    for pair in 0..lanes {
      invariant every done in 0..pair {
        has_pair(
          pairs[0][done],
          pairs[1][done],
          densities,
          facings,
          group,
          s * segment_size + 2 * done,
        )
      }

      i = s * segment_size + 2 * pair
      left = with_shades(paints[numbers[densities[i]]], shades[facings[i]])
      right = with_shades(paints[numbers[densities[i + 1]]], shades[facings[i + 1]])
      for half in 0..2 { pairs[half][pair] = zip(left, right, half) }
    }

    store_half(pairs[0], 0, stride, s * segment_size, edit levels)
    store_half(pairs[1], 1, stride, s * segment_size, edit levels)
  }
}

// Stores half of the lanes of the segment of samples from `start` on.
inline fn store_half(
  pairs: [Words; lanes],
  half: Int,
  stride: Size,
  start: Size,
  edit levels: [u16],
) {
  proved require 0 <= half < 2, start + segment_size <= stride
  claim has_half(levels, old levels, stride, start, pairs, half, lanes)

  rows = shuffle.transposed(pairs)
  for word in 0..lanes {
    store_row(halves_of(rows[word]), word / 4 * 8 + 4 * half + word % 4, stride, start, edit levels)
  }
}

inline fn store_row(row: Lanes, lane: Size, stride: Size, start: Size, edit levels: [u16]) {
  proved require start + segment_size <= stride
  claim every i in start + segment_size - stride..stride {
    every other in 0..lane_count {
      value_in(levels, stride, other, i)
        == if other == lane and 0 <= i - start < segment_size {
          row[i - start]
        } else {
          value_in(old levels, stride, other, i)
        }
    }
  }

  at = lane * stride + start
  for k in 0..segment_size { levels[at + k] = row[k] }
}

inline fn with_shades(paints: Lanes, shades: ShadeLanes) -> Lanes {
  claim every lane in 0..lane_count { result[lane] == joined(paints, shades, lane) }

  var twice = [u16(0); lane_count], all = paints
  for k in 0..lane_count { twice[k] = shades[k % shade_lanes] }
  for k in 0..lane_count {
    all[k] |= twice[k] & if k < shade_lanes { 0 } else { 0xffff }
  }

  all
}

// Pairs up the first or the last four of each eight lanes.
inline fn zip(left: Lanes, right: Lanes, half: Int) -> Words {
  claim every lane in 0..lane_count {
    if half_of(lane) == half {
      zipped(result, lane, 0) == left[lane] and zipped(result, lane, 1) == right[lane]
    }
  }

  var pairs = [u16(0); lane_count], words = [u32(0); lanes]
  for k in 0..lane_count {
    from = k / 8 * 8 + 4 * half + k % 8 / 2
    pairs[k] = if k % 2 == 0 { left[from] } else { right[from] }
  }

  for k in 0..lanes { words[k] = u32(pairs[2 * k]) | (u32(pairs[2 * k + 1]) << 16) }
  words
}

pub inline fn halves_of(words: Words) -> Lanes {
  claim every k in 0..lane_count { result[k] == side_of(words[k / 2], k % 2) }

  var halves = [u16(0); lane_count]
  for k in 0..lanes {
    halves[2 * k] = u16.wrap(words[k])
    halves[2 * k + 1] = u16.wrap(words[k] >> 16)
  }

  halves
}

// Returns any sample's shaded paint in one view. `at` counts from the start of the first segment.
pub inline fn FaintLine.paint(
  self,
  at: Size,
  group: Group,
  paints: [blend.Paint],
  member: Member,
) -> blend.Paint {
  proved require @is_sound(group), group.has(member), paints == group.strong_paints[member.slant]
  claim every c in 0..4 { result[c] == @level(group, member, at, c) }

  proof lanes_are_apart(group, member, @densities.get(at) else 0, @facings.get(at) else 0)
  (s, k) = (at / segment_size, at % segment_size)
  is_visible = (@visible[s] >> k) & 1
  brightness = u32(@levels[member.shade_lane * @stride + at]) / shade_scale * is_visible
  shade: [light.Brightness; 4] = [
    brightness,
    brightness,
    brightness,
    light.full_brightness * is_visible,
  ]
  paint = paints[group.numbers[@densities[at]]]
  var shaded = blend.clear
  for c in 0..4 { shaded[c] = mixing.shaded(paint[c], shade[c]) }
  shaded
}

// Lists the ranges of segments that are visible in either of two lines.
pub fn list_visible(upper: FaintLine, lower: FaintLine, edit stretches: List<(Size, Size)>) {
  proved require upper.is_tidy(), lower.is_tidy(), upper.size() == lower.size()
  claim has_visible(stretches, upper, lower, lower.size() / segment_size)

  stretches.clear()
  var done: Size = 0
  loop {
    invariant done == end_of(stretches, stretches.size) and done < lower.visible.size
    invariant has_visible(stretches, upper, lower, done) and is_skipped(upper, lower, done)

    (from, to) =
      next_stretch(done, lower.visible.size, s => (upper.visible[s] | lower.visible[s]) != 0)
    prove every s in done..from { is_skipped(upper, lower, s) }
    if from == to { return }
    stretches.push((from, to))
    done = to
  }
}

// Lists where each square of two lines that has a strong sample ends.
pub fn list_strong(upper: FaintLine, lower: FaintLine, edit places: List<Size>) {
  proved require upper.size() == lower.size()
  claim has_strong(places, upper, lower, lower.size())

  places.clear()
  var before: u32 = 0
  for s, bits in lower.strong {
    invariant has_strong(places, upper, lower, s * segment_size)
    invariant has_bit(before, 31)
      == (upper.is_strong(s * segment_size - 1) or lower.is_strong(s * segment_size - 1))

    own = bits | upper.strong[s]
    var squares: u64 = own | (own <<% 1) | (before >> 31)
    prove every k in 0..segment_size {
      has_bit(squares, k)
        == (has_bit(own, k) or if k == 0 { has_bit(before, 31) } else { has_bit(own, k - 1) })
    }

    while squares != 0 {
      invariant every at in 0..(s + 1) * segment_size {
        not is_strong_square(upper, lower, at)
          or places.has(at)
          or has_bit(squares, at - s * segment_size)
      }

      places.push(s * segment_size + masks.first_set_bit(squares))
      squares = masks.clear_first_set_bit(squares)
    }

    before = own
  }
}
