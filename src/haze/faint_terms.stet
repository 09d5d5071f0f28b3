// The terms in which faint.stet makes its claims. None of this is compiled.
part of faint

pub spec fn FaintLine.sample_count(self) -> Int { @length }

// This counts the clear segments at either end too, as do the places that the terms below take.
pub spec fn FaintLine.size(self) -> Int { @densities.size }

spec fn FaintLine.has(self, at: Int) -> Bool { @is_inside and 0 <= at - segment_size < @length }

// A sample's level in one view, as the plain blend takes it.
pub spec fn FaintLine.level(self, group: Group, member: Member, at: Int, c: Channel) -> Int {
  if not @has(at) { return 0 }
  model.lit(group.paint(member.slant, @densities[at]), group.brightness(member, @facings[at]), c)
}

// It has each density of a line of the scan, and the facing of each that may be visible.
pub spec fn FaintLine.has_samples_of(self, around: Surroundings, group: Group) -> Bool {
  @is_inside and every x in 0..@length {
    density = @densities[segment_size + x]
    density == pgm.density_at(around.line, around.is_wide, x)
      and (not (group.is_lit and group.visible.has(density))
        or @facings[segment_size + x] == around.facing_at(x))
  }
}

spec fn value_in(levels: [u16], stride: Int, lane: Int, at: Int) -> Int {
  levels.get(lane * stride + at) else 0
}

pub spec fn FaintLine.value(self, lane: Int, at: Int) -> Int {
  value_in(@levels, @stride, lane, at)
}

spec fn is_set(masks_by_segment: [u32], at: Int) -> Bool {
  0 <= at < masks_by_segment.size * segment_size
    and has_bit(masks_by_segment[at / segment_size], at % segment_size)
}

pub spec fn FaintLine.is_strong(self, at: Int) -> Bool { is_set(@strong, at) }

// Nothing is left over from an earlier line in a segment that's skipped.
pub spec fn FaintLine.is_tidy(self) -> Bool {
  last = @visible.size - 1
  @visible[0] == 0
    and @visible[last] == 0
    and @strong[0] == 0
    and @strong[last] == 0
    and every i in 0..@size() {
      every lane in 0..lane_count { @visible[i / segment_size] != 0 or @value(lane, i) == 0 }
    }
}

pub spec fn FaintLine.is_blank(self) -> Bool {
  not @is_inside
    and @is_tidy()
    and every s in 0..@visible.size { @visible[s] == 0 and @strong[s] == 0 }
}

spec fn FaintLine.has_bits(self, group: Group, at: Int) -> Bool {
  is_set(@visible, at) == (@has(at) and group.visible.has(@densities[at]))
    and is_set(@strong, at) == (@has(at) and group.strong.has(@densities[at]))
}

spec fn FaintLine.has_masks(self, group: Group) -> Bool {
  every i in 0..@size() { @has_bits(group, i) }
}

// The masks are right, and each sample has its own lanes, or has none and isn't visible.
pub spec fn FaintLine.is_sound(self, group: Group) -> Bool {
  @has_masks(group) and every i in 0..@size() {
    every lane in 0..lane_count {
      (@has(i) and @value(lane, i) == lane_of(group, @densities[i], @facings[i], lane))
        or (not is_set(@visible, i) and @value(lane, i) == 0)
    }
  }
}

type Lane = Int where 0 <= it < lane_count

spec fn joined(paints: Lanes, shades: ShadeLanes, lane: Lane) -> Int {
  if lane < shade_lanes { paints[lane] } else { paints[lane] | shades[lane - shade_lanes] }
}

spec fn lane_of(group: Group, density: u16, facing: u16, lane: Lane) -> Int {
  joined(group.paints[group.numbers[density]], group.shades[facing], lane)
}

// The first `rows` lanes have lost the samples of segment s whose bits aren't set, and no others.
spec fn keeps_only(
  levels: [u16],
  before: [u16],
  stride: Int,
  bits: u32,
  s: Int,
  rows: Int,
) -> Bool {
  every i in 0..stride {
    every lane in 0..lane_count {
      is_cleared = lane < rows and i / segment_size == s and not has_bit(bits, i % segment_size)
      value_in(levels, stride, lane, i)
        == if is_cleared { 0 } else { value_in(before, stride, lane, i) }
    }
  }
}

// The first `count` samples have their lanes, and those on either side are as they were.
spec fn has_lanes(
  levels: [u16],
  before: [u16],
  stride: Int,
  densities: [u16],
  facings: [u16],
  group: Group,
  count: Int,
) -> Bool {
  require count <= densities.size and facings.size == densities.size

  every i in densities.size - stride..stride {
    every lane in 0..lane_count {
      value_in(levels, stride, lane, i)
        == if 0 <= i < count {
          lane_of(group, densities[i], facings[i], lane)
        } else {
          value_in(before, stride, lane, i)
        }
    }
  }
}

// The visible segments before `end` have their facings and lanes, and the skipped ones have
// nothing.
spec fn is_looked_up(
  levels: [u16],
  stride: Int,
  visible: [u32],
  densities: [u16],
  facings: [u16],
  around: Surroundings,
  group: Group,
  end: Int,
) -> Bool {
  require densities.size == visible.size * segment_size and facings.size == densities.size

  every i in 0..densities.size {
    every lane in 0..lane_count {
      if visible[i / segment_size] == 0 {
        value_in(levels, stride, lane, i) == 0
      } else {
        i >= end * segment_size
          or (value_in(levels, stride, lane, i) == lane_of(group, densities[i], facings[i], lane)
            and (not group.is_lit or facings[i] == around.facing_at(i - segment_size)))
      }
    }
  }
}

// The low or the high 16 bits.
pub spec fn side_of(word: u32, side: Int) -> Int {
  if side == 0 { word % (1 << 16) } else { word >> 16 }
}

// Which of its two results `zip` puts a lane in, and in which word.
spec fn half_of(lane: Lane) -> Int { lane % 8 / 4 }
spec fn word_of(lane: Lane) -> Int { lane / 8 * 4 + lane % 4 }
spec fn zipped(words: Words, lane: Lane, side: Int) -> Int { side_of(words[word_of(lane)], side) }

// Two zipped vectors have all the lanes of sample `at` and the next.
spec fn has_pair(
  first: Words,
  second: Words,
  densities: [u16],
  facings: [u16],
  group: Group,
  at: Int,
) -> Bool {
  require 0 <= at < densities.size - 1 and facings.size == densities.size

  every lane in 0..lane_count {
    words = if half_of(lane) == 0 { first } else { second }
    zipped(words, lane, 0) == lane_of(group, densities[at], facings[at], lane)
      and zipped(words, lane, 1) == lane_of(group, densities[at + 1], facings[at + 1], lane)
  }
}

// The lanes in the first `words` of each pair are stored, and nothing else has changed.
spec fn has_half(
  levels: [u16],
  before: [u16],
  stride: Int,
  start: Int,
  pairs: [Words; lanes],
  half: Int,
  words: Int,
) -> Bool {
  every i in start + segment_size - stride..stride {
    every lane in 0..lane_count {
      k = i - start
      value_in(levels, stride, lane, i)
        == if 0 <= k < segment_size and half_of(lane) == half and word_of(lane) < words {
          zipped(pairs[k / 2], lane, k % 2)
        } else {
          value_in(before, stride, lane, i)
        }
    }
  }
}

// A sample's level as the vectors work it out from its lanes.
pub spec fn FaintLine.faint_level(self, member: Member, at: Int, c: Channel) -> Int {
  opaque

  if not (0 <= at < @size()) { return 0 }
  level = @value(4 * member.slant + c, at)
  if c == blend.opacity { level } else { level * @value(member.shade_lane, at) / (1 << 16) }
}

// Each of those fits in 15 bits, and no color is more than its opacity.
pub spec fn FaintLine.is_faint_for(self, member: Member) -> Bool {
  every at in 0..@size() {
    every c in 0..4 {
      0 <= @faint_level(member, at, c) <= @faint_level(member, at, blend.opacity) <= max_faint
    }
  }
}

// The lanes give the plain level of every sample that isn't marked as strong.
pub proof fn lanes_give_the_level(
  line: FaintLine,
  group: Group,
  member: Member,
  at: Int,
  c: Channel,
) {
  require line.is_sound(group), group.has(member)
  claim line.is_strong(at) or line.faint_level(member, at, c) == line.level(group, member, at, c)
  claim 0
    <= line.faint_level(member, at, c)
    <= line.faint_level(member, at, blend.opacity)
    <= max_faint

  if line.has(at) {
    lanes_are_apart(group, member, line.densities[at], line.facings[at])
  }
}

proof fn lanes_are_apart(group: Group, member: Member, density: u16, facing: u16) {
  require group.has(member)
  claim every c in 0..4 {
    lane_of(group, density, facing, 4 * member.slant + c)
      == packed(group.paint(member.slant, density), c)
  }

  claim lane_of(group, density, facing, member.shade_lane)
    == group.brightness(member, facing) * shade_scale
  claim 0 <= group.brightness(member, facing) <= light.full_brightness
}

pub spec fn is_skipped(upper: FaintLine, lower: FaintLine, s: Int) -> Bool {
  not (0 <= s < min(upper.visible.size, lower.visible.size))
    or (upper.visible[s] | lower.visible[s]) == 0
}

// Where the first `count` stretches end.
pub spec fn end_of(stretches: [(Size, Size)], count: Int) -> Int {
  if 0 < count <= stretches.size { stretches[count - 1].1 } else { 0 }
}

// The stretches are in order, with gaps between them, and miss no visible segment before `end`.
pub spec fn has_visible(
  stretches: [(Size, Size)],
  upper: FaintLine,
  lower: FaintLine,
  end: Int,
) -> Bool {
  (every s in end_of(stretches, stretches.size)..end { is_skipped(upper, lower, s) })
    and every n, stretch in stretches {
      end_of(stretches, n) < stretch.0 < stretch.1 < lower.size() / segment_size
        and is_skipped(upper, lower, stretch.1)
        and every s in end_of(stretches, n)..stretch.0 { is_skipped(upper, lower, s) }
    }
}

pub spec fn is_strong_square(upper: FaintLine, lower: FaintLine, at: Int) -> Bool {
  upper.is_strong(at - 1) or upper.is_strong(at) or lower.is_strong(at - 1) or lower.is_strong(at)
}

pub spec fn has_strong(places: [Size], upper: FaintLine, lower: FaintLine, end: Size) -> Bool {
  every at in 0..end { not is_strong_square(upper, lower, at) or places.has(at) }
}

pub proof fn a_sound_line_is_faint(line: FaintLine, group: Group, member: Member) {
  require line.is_sound(group), group.has(member)
  claim line.is_faint_for(member)

  prove every at in 0..line.size() {
    every c in 0..4 {
      0
        <= line.faint_level(member, at, c)
        <= line.faint_level(member, at, blend.opacity)
        <= max_faint
    }
  } by {
    lanes_give_the_level(line, group, member, at, c)
  }
}

pub proof fn a_level_is_proper(line: FaintLine, group: Group, member: Member, at: Int, c: Channel) {
  require group.has(member)
  claim 0
    <= line.level(group, member, at, c)
    <= line.level(group, member, at, blend.opacity)
    <= blend.unit
}
