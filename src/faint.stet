// A line of samples, looked up for all of a group's views at once.
import masks
import ./group { Group, Lanes, Shades, lane_count, shade_lanes, shade_scale, table_size }
import ./light { Surroundings }
import ./mixing
import ./raw { Words, block_size, lanes }
import ./shuffle
import ./blend

// Block n has samples from `(n - 1) * block_size` on, so there's a clear one beyond each end. Each
// block has a mask of the samples that may be visible, and one of those that may be strong.
pub type Line {
  levels: List<u16>,  // A row for each of the group's lanes, with its value in each sample.
  stride: Size,
  visible: List<u32>,
  strong: List<u32>,
  densities: List<u16>,
  facings: List<u16>,
  length: Size,
}

pub fn Line.new(length: Size) -> Line {
  blocks = length.ceil_div(block_size) + 2

  // With an odd number of blocks, the rows don't all land in the same part of the cache.
  stride = (blocks | 1) * block_size
  (no_bits, zeros) = (List.filled(blocks, u32(0)), List.filled(blocks * block_size, u16(0)))
  Line {
    levels: List.filled(lane_count * stride, u16(0)),
    stride,
    visible: no_bits,
    strong: no_bits,
    densities: zeros,
    facings: zeros,
    length,
  }
}

// Returns `size` values of a lane, from any sample on.
pub inline fn Line.lane(self, lane: Size, from: Size, size: Size) -> [u16] {
  @levels[lane * @stride + from..][..size]
}

// Makes this a line that's outside the block.
pub fn Line.clear(edit self) {
  for b, bits in @visible {
    if bits != 0 { keep_only(0, b, @stride, edit @levels) }
  }

  @visible.fill(0)
  @strong.fill(0)
}

pub fn Line.read(edit self, around: Surroundings, group: Group) {
  @classify(around, group)
  edit facings = @facings[..]
  edit levels = @levels[..]
  each_stretch(
    @visible.size,
    b => @visible[b] != 0,
    (from, to) => {
      (start, end) = (from * block_size, to * block_size)
      if group.is_lit { around.fill(start - block_size, edit facings[start..end]) }
      look_up(@densities[start..end], facings[start..end], group, @stride, edit levels[start..])
    },
  )

  last = @visible.size - 2
  if @visible[last] != 0 { keep_only(@visible[last], last, @stride, edit @levels) }
}

// Visits each stretch of blocks that pass the test.
inline fn each_stretch(count: Size, passes: fn(Size) -> Bool, visit: fn(Size, Size)) {
  var b: Size = 0
  loop {
    while b < count and not passes(b) { b += 1 }
    if b == count { return }
    from = b
    while b < count and passes(b) { b += 1 }
    visit(from, b)
  }
}

simd fn Line.classify(edit self, around: Surroundings, group: Group) {
  raw.unpack(around.line, around.is_wide, 0, edit @densities[block_size..block_size + @length])
  (visible, strong) = (group.visible, group.strong)
  for b in 1..@visible.size - 1 {
    block = @densities.chunk(b, block_size)
    inside = u32.max_value() >> max(b * block_size - @length, 0)
    bits = visible.mask(block) & inside
    if bits == 0 and @visible[b] != 0 { keep_only(0, b, @stride, edit @levels) }
    (@visible[b], @strong[b]) = (bits, strong.mask(block) & inside)
  }
}

// Clears the samples of block b whose bits aren't set.
simd fn keep_only(bits: u32, b: Size, stride: Size, edit levels: [u16]) {
  for row in 0..lane_count {
    edit lane = levels[row * stride..].chunk(b, block_size)
    for k in 0..block_size {
      lane[k] = if ((bits >> k) & 1) == 1 { lane[k] } else { 0 }
    }
  }
}

// Loads each sample's lanes, and transposes them.
simd fn look_up(densities: [u16], facings: [u16], group: Group, stride: Size, edit levels: [u16]) {
  require facings.size == densities.size, levels.size >= (lane_count - 1) * stride + densities.size

  numbers = group.numbers[..table_size]
  (paints, shades) = (group.paints[..table_size], group.shades[..table_size])
  for b in 0..densities.size / block_size {
    // Each word gets a lane of two samples side by side.
    var pairs = [[[u32(0); lanes]; lanes]; 2]
    for pair in 0..lanes {
      i = b * block_size + 2 * pair
      left = with_shades(paints[numbers[densities[i]]], shades[facings[i]])
      right = with_shades(paints[numbers[densities[i + 1]]], shades[facings[i + 1]])
      for half in 0..2 { pairs[half][pair] = zip(left, right, half) }
    }

    for half in 0..2 {
      rows = shuffle.transposed(pairs[half])
      for word in 0..lanes {
        at = (word / 4 * 8 + 4 * half + word % 4) * stride + b * block_size
        row = halves_of(rows[word])
        for k in 0..block_size { levels[at + k] = row[k] }
      }
    }
  }
}

inline fn with_shades(paints: Lanes, shades: Shades) -> Lanes {
  var twice = [u16(0); lane_count], all = paints
  for k in 0..lane_count { twice[k] = shades[k % shade_lanes] }
  for k in 0..lane_count {
    all[k] |= twice[k] & if k < shade_lanes { 0 } else { 0xffff }
  }

  all
}

// Pairs up the first or the last four of each eight lanes.
inline fn zip(left: Lanes, right: Lanes, half: Int) -> Words {
  var pairs = [u16(0); lane_count], words = [u32(0); lanes]
  for k in 0..lane_count {
    from = k / 8 * 8 + 4 * half + k % 8 / 2
    pairs[k] = if k % 2 == 0 { left[from] } else { right[from] }
  }

  for k in 0..lanes { words[k] = u32(pairs[2 * k]) | (u32(pairs[2 * k + 1]) << 16) }
  words
}

pub inline fn halves_of(words: Words) -> Lanes {
  var halves = [u16(0); lane_count]
  for k in 0..lanes {
    halves[2 * k] = u16.wrap(words[k])
    halves[2 * k + 1] = u16.wrap(words[k] >> 16)
  }

  halves
}

// Returns any sample's shaded paint in one view. `at` counts from the start of the first block.
pub inline fn Line.paint(
  self,
  at: Size,
  group: Group,
  paints: [blend.Paint],
  shade_lane: Size,
) -> blend.Paint {
  (b, k) = (at / block_size, at % block_size)
  is_visible = (@visible[b] >> k) & 1
  brightness = u32(@levels[shade_lane * @stride + at]) / shade_scale * is_visible
  shade: [light.Brightness; 4] = [
    brightness,
    brightness,
    brightness,
    light.full_brightness * is_visible,
  ]
  paint = paints[group.numbers[@densities[at]]]
  var shaded = blend.clear
  for c in 0..4 { shaded[c] = mixing.shaded(paint[c], shade[c]) }
  shaded
}

// Lists the ranges of blocks that are visible in either of two lines.
pub fn list_visible(upper: Line, lower: Line, edit stretches: List<(Size, Size)>) {
  stretches.clear()
  each_stretch(
    lower.visible.size,
    b => (upper.visible[b] | lower.visible[b]) != 0,
    (from, to) => stretches.push((from, to)),
  )
}

// Lists where each square of two lines that has a strong sample ends.
pub fn list_strong(upper: Line, lower: Line, edit places: List<Size>) {
  places.clear()
  var before: u32 = 0
  for b, bits in lower.strong {
    own = bits | upper.strong[b]
    var squares: u64 = own | (own <<% 1) | (before >> 31)
    while squares != 0 {
      places.push(b * block_size + masks.first_set_bit(squares))
      squares = masks.clear_first_set_bit(squares)
    }

    before = own
  }
}
