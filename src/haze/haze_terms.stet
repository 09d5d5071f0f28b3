// The terms in which haze.stet makes its claims. None of this is compiled.
part of haze

spec fn Scratch.is_tidy(self) -> Bool {
  @upper.is_tidy() and @lower.is_tidy() and @upper.size() == @lower.size()
}

spec fn Scratch.is_sound(self, group: Group) -> Bool {
  @upper.is_sound(group) and @lower.is_sound(group)
}

spec fn Scratch.is_listed(self) -> Bool {
  faint.has_visible(@stretches, @upper, @lower, @lower.size() / segment_size)
    and faint.has_strong(@strong, @upper, @lower, @lower.size())
}

// What's true between one line and the next.
spec fn is_in_order(scratch: Scratch, images: [Rows], group: Group) -> Bool {
  scratch.is_tidy() and scratch.is_sound(group) and every image in images { image.are_proper() }
}

type Place = Int where 0 <= it < segment_size

spec fn left_of(before: Lanes, own: Lanes, k: Place) -> Int {
  if k == 0 { before[segment_size - 1] } else { own[k - 1] }
}

spec fn are_faint(levels: [Lanes; 4]) -> Bool {
  every k in 0..segment_size {
    every c in 0..4 { levels[c][k] <= levels[opacity][k] <= max_faint }
  }
}

spec fn Squares.are_faint(self) -> Bool {
  are_faint(@upper_before) and are_faint(@above) and are_faint(@lower_before) and are_faint(@below)
}

spec fn Squares.level(self, placement: Placement, x: Place, c: Channel) -> Int {
  model.square(
    placement,
    model.pair(placement, left_of(@upper_before[c], @above[c], x), @above[c][x]),
    model.pair(placement, left_of(@lower_before[c], @below[c], x), @below[c][x]),
  )
}

proof fn a_mix_stays_faint(squares: Squares, placement: Placement, x: Place, c: Channel) {
  require squares.are_faint()

  about squares.level(placement, x, c)
  claim 0 <= squares.level(placement, x, c) <= squares.level(placement, x, opacity) <= max_faint
}

// Weighing the four samples in word k at once is the same as mixing them sideways and then down.
proof fn weights_give_the_square(weights: Weights, top: Lanes, bottom: Lanes, k: Int) {
  require 0 <= k < lanes

  spec left = 2 * k
  spec right = 2 * k + 1
  spec sum = top[left] * weights.upper[left]
    + top[right] * weights.upper[right]
    + bottom[left] * weights.lower[left]
    + bottom[right] * weights.lower[right]
  claim sum / (subpixels * subpixels) == model.square(
    weights.placement,
    model.pair(weights.placement, top[left], top[right]),
    model.pair(weights.placement, bottom[left], bottom[right]),
  )
}

spec fn Paints.level(self, at: Int, c: Channel) -> Int {
  lane = match c {
    0 => @red
    1 => @green
    2 => @blue
    else => @opacities
  }

  level: Int = lane.get(at) else 0
  if c == opacity { level } else { level * (@shades.get(at) else 0) / (1 << 16) }
}

spec fn Paints.are_of(self, line: FaintLine, member: Member, first: Int, size: Int) -> Bool {
  every i in 0..size {
    every c in 0..4 { @level(i, c) == line.faint_level(member, first + i, c) }
  }
}

// A sample's level in the lanes, if those before `first` are left out.
spec fn level_from(line: FaintLine, member: Member, first: Int, at: Int, c: Channel) -> Int {
  if at < first { 0 } else { line.faint_level(member, at, c) }
}

spec fn Scratch.faint_square(
  self,
  member: Member,
  placement: Placement,
  first: Int,
  at: Int,
  c: Channel,
) -> Int {
  model.square(
    placement,
    model.pair(
      placement,
      level_from(@upper, member, first, at - 1, c),
      level_from(@upper, member, first, at, c),
    ),
    model.pair(
      placement,
      level_from(@lower, member, first, at - 1, c),
      level_from(@lower, member, first, at, c),
    ),
  )
}

spec fn sum_of(row: [Sums], x: Int, c: Channel) -> Int {
  if 0 <= x < row.size * segment_size {
    sum_in(row[x / segment_size], x % segment_size, c)
  } else {
    0
  }
}

// Pixel x has had the square of the lanes that ends at `at`.
spec fn has_faint(
  row: [Sums],
  before: [Sums],
  scratch: Scratch,
  member: Member,
  placement: Placement,
  x: Int,
  at: Int,
  first: Int,
) -> Bool {
  every c in 0..4 {
    sum_of(row, x, c)
      == sum_of(before, x, c) + model.gain(
        sum_of(before, x, opacity),
        scratch.faint_square(member, placement, first, at, c),
      )
  }
}

// Where the square that lands on pixel x ends, in the lines.
spec fn place_of(placement: Placement, x: Int) -> Int { x + segment_size - placement.along.whole }

// The segments before `end` have had the lanes' squares, and the rest are as they were.
spec fn has_faint_before(
  row: [Sums],
  before: [Sums],
  scratch: Scratch,
  member: Member,
  placement: Placement,
  end: Int,
) -> Bool {
  row.size == before.size
    and (every s in max(end, 0)..row.size { row[s] == before[s] })
    and every x in 0..min(end, row.size) * segment_size {
      has_faint(row, before, scratch, member, placement, x, place_of(placement, x), 0)
    }
}

spec fn Scratch.square(
  self,
  group: Group,
  member: Member,
  placement: Placement,
  at: Int,
  c: Channel,
) -> Int {
  model.square(
    placement,
    model.pair(
      placement,
      @upper.level(group, member, at - 1, c),
      @upper.level(group, member, at, c),
    ),
    model.pair(
      placement,
      @lower.level(group, member, at - 1, c),
      @lower.level(group, member, at, c),
    ),
  )
}

// What the plain blend of the two lines makes of one of a row's sums.
spec fn Scratch.blended(
  self,
  row: [Sums],
  group: Group,
  member: Member,
  placement: Placement,
  x: Int,
  c: Channel,
) -> Int {
  level = @square(group, member, placement, place_of(placement, x), c)
  sum_of(row, x, c) + model.gain(sum_of(row, x, opacity), level)
}

spec fn is_among(pixels: [(Size, Pixel)], x: Int) -> Bool {
  any entry in pixels { entry.0 == x }
}

// Each of the pixels is the plain blend's, and each place has one unless it's hidden.
spec fn has_singles(
  pixels: [(Size, Pixel)],
  places: [Size],
  row: [Sums],
  scratch: Scratch,
  group: Group,
  member: Member,
  placement: Placement,
) -> Bool {
  (every entry in pixels {
    every c in 0..4 {
      entry.1[c] == scratch.blended(row, group, member, placement, entry.0, c)
    }
  })
    and every place in places {
      x = place - segment_size + placement.along.whole
      sum_of(row, x, opacity) > blend.nearly_opaque or is_among(pixels, x)
    }
}

spec fn has_stored(row: [Sums], before: [Sums], pixels: [(Size, Pixel)]) -> Bool {
  every x in 0..row.size * segment_size {
    every c in 0..4 {
      (any entry in pixels { entry.0 == x and entry.1[c] == sum_of(row, x, c) })
        or (not is_among(pixels, x) and sum_of(row, x, c) == sum_of(before, x, c))
    }
  }
}

proof fn lines_are_faint(scratch: Scratch, group: Group, member: Member) {
  require scratch.is_sound(group), group.has(member)
  claim scratch.upper.is_faint_for(member) and scratch.lower.is_faint_for(member)

  // The same holds of each line.
  faint.a_sound_line_is_faint(scratch.upper, group, member)
  faint.a_sound_line_is_faint(scratch.lower, group, member)
}

proof fn lanes_give_the_square(
  scratch: Scratch,
  group: Group,
  member: Member,
  placement: Placement,
  at: Int,
  c: Channel,
) {
  require scratch.is_sound(group), scratch.is_listed(), scratch.is_tidy(), group.has(member)
  claim (0 <= at < scratch.lower.size() and scratch.strong.has(at))
    or scratch.faint_square(member, placement, 0, at, c)
      == scratch.square(group, member, placement, at, c)

  faint.lanes_give_the_level(scratch.upper, group, member, at - 1, c)
  faint.lanes_give_the_level(scratch.upper, group, member, at, c)
  faint.lanes_give_the_level(scratch.lower, group, member, at - 1, c)
  faint.lanes_give_the_level(scratch.lower, group, member, at, c)
}

proof fn skipped_segments_are_clear(scratch: Scratch, member: Member) {
  require scratch.is_tidy()
  claim every at in 0..scratch.lower.size() {
    every c in 0..4 {
      if faint.is_skipped(scratch.upper, scratch.lower, at / segment_size) {
        scratch.upper.faint_level(member, at, c) == 0
          and scratch.lower.faint_level(member, at, c) == 0
      }
    }
  }
}

proof fn a_stretch_extends_the_row(
  row: [Sums],
  before: [Sums],
  original: [Sums],
  scratch: Scratch,
  member: Member,
  placement: Placement,
  start: Int,
  end: Int,
) {
  require 0 <= start <= end <= row.size, row.size == before.size
  require has_faint_before(before, original, scratch, member, placement, start)
  require every s in 0..row.size { start <= s < end or row[s] == before[s] }

  spec first = place_of(placement, start * segment_size)

  require first > 0,
    every c in 0..4 {
      scratch.upper.faint_level(member, first - 1, c) == 0
        and scratch.lower.faint_level(member, first - 1, c) == 0
    }

  require every x in 0..(end - start) * segment_size {
    has_faint(row[start..end], before[start..end], scratch, member, placement, x, first + x, first)
  }

  claim has_faint_before(row, original, scratch, member, placement, end)

  prove every x in start * segment_size..end * segment_size {
    has_faint(row, original, scratch, member, placement, x, place_of(placement, x), 0)
  } by {
    prove has_faint(
      row[start..end],
      before[start..end],
      scratch,
      member,
      placement,
      x - start * segment_size,
      place_of(placement, x),
      first,
    )
  }
}

proof fn a_blended_row_is_proper(
  row: [Sums],
  before: [Sums],
  scratch: Scratch,
  group: Group,
  member: Member,
  placement: Placement,
) {
  require sums.are_proper(before), row.size == before.size, group.has(member)
  require every x in 0..row.size * segment_size {
    every c in 0..4 {
      sum_of(row, x, c) == scratch.blended(before, group, member, placement, x, c)
    }
  }

  claim sums.are_proper(row)

  prove every x in 0..row.size * segment_size {
    every c in 0..4 { sum_of(row, x, c) <= sum_of(row, x, opacity) <= blend.full }
  } by {
    at = place_of(placement, x)
    a_square_is_proper(scratch, group, member, placement, at, c)

    // This is why no sum can outgrow `full`.
    model.sums_stay_in_range(
      sum_of(before, x, c),
      sum_of(before, x, opacity),
      scratch.square(group, member, placement, at, c),
      scratch.square(group, member, placement, at, opacity),
    )
  }

  prove every s in 0..row.size {
    every side in 0..2 {
      every k in 0..lanes {
        every c in 0..4 { row[s][c][side][k] <= row[s][opacity][side][k] <= blend.full }
      }
    }
  } by {
    x = s * segment_size + 2 * k + side
    prove sum_of(row, x, c) <= sum_of(row, x, opacity) <= blend.full
  }
}

proof fn a_square_is_proper(
  scratch: Scratch,
  group: Group,
  member: Member,
  placement: Placement,
  at: Int,
  c: Channel,
) {
  require group.has(member)
  claim 0
    <= scratch.square(group, member, placement, at, c)
    <= scratch.square(group, member, placement, at, opacity)
    <= blend.unit

  faint.a_level_is_proper(scratch.upper, group, member, at - 1, c)
  faint.a_level_is_proper(scratch.upper, group, member, at, c)
  faint.a_level_is_proper(scratch.lower, group, member, at - 1, c)
  faint.a_level_is_proper(scratch.lower, group, member, at, c)
}
