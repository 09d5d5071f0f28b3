// The terms in which streamed.stet makes its claims. None of this is compiled.
part of streamed

// One of the sums of the pixel whose red is at `at`.
spec fn sum_of(band: [u32], stride: Int, at: Int, c: Channel) -> Int {
  band.get(at + c * stride) else 0
}

// Whether only the pixels whose reds are in `from..to` have changed.
spec fn differs_only_in(band: [u32], before: [u32], stride: Int, from: Int, to: Int) -> Bool {
  band.size == before.size and every i in 0..band.size {
    band[i] == before[i]
      or from <= i < to
      or from <= i - stride < to
      or from <= i - 2 * stride < to
      or from <= i - 3 * stride < to
  }
}

// The level of a sample in the scratch line, if only those in `from..length` are there.
spec fn Scratch.level(self, paints: [Paint], from: Int, length: Int, x: Int, c: Channel) -> Int {
  if not (from <= x < length) { return 0 }
  model.lit(paints.get(@densities.get(x) else 0) else blend.clear, @shades.get(x) else 0, c)
}

spec fn Scratch.pair(
  self,
  paints: [Paint],
  from: Int,
  length: Int,
  placement: Placement,
  x: Int,
  c: Channel,
) -> Int {
  model.pair(placement, @level(paints, from, length, x - 1, c), @level(paints, from, length, x, c))
}

spec fn Scratch.square(
  self,
  paints: [Paint],
  from: Int,
  length: Int,
  placement: Placement,
  x: Int,
  c: Channel,
) -> Int {
  model.square(placement, pair_in(@upper, x, c), @pair(paints, from, length, placement, x, c))
}

spec fn pair_in(upper: [MixedPairs], x: Int, c: Channel) -> Int {
  if 0 <= x < upper.size * lanes { upper[x / lanes][c][x % lanes] } else { 0 }
}

// The vectors in `start..end` are kept for the next line, if it needs them.
spec fn has_upper(
  upper: [MixedPairs],
  was: Scratch,
  paints: [Paint],
  length: Int,
  placement: Placement,
  start: Int,
  end: Int,
) -> Bool {
  every x in 0..upper.size * lanes {
    every c in 0..4 {
      if start * lanes <= x < end * lanes {
        placement.stacked.spill == 0
          or pair_in(upper, x, c) == was.pair(paints, start * lanes, length, placement, x, c)
      } else {
        pair_in(upper, x, c) == pair_in(was.upper, x, c)
      }
    }
  }
}

// The vectors in `start..end` are blended into the band, and nothing else is.
spec fn has_stretch(
  band: [u32],
  before: [u32],
  target: Target,
  was: Scratch,
  paints: [Paint],
  length: Int,
  placement: Placement,
  start: Int,
  end: Int,
) -> Bool {
  if not target.is_blended { return band == before }
  differs_only_in(band, before, target.stride, target.at + start * lanes, target.at + end * lanes)
    and every x in start * lanes..end * lanes {
      every c in 0..4 {
        sum_of(band, target.stride, target.at + x, c)
          == sum_of(before, target.stride, target.at + x, c) + model.gain(
            sum_of(before, target.stride, target.at + x, opacity),
            was.square(paints, start * lanes, length, placement, x, c),
          )
      }
    }
}

spec fn Tables.is_clear_outside(self, visible: Range) -> Bool {
  every density, paint in @paints { visible.has(density) or paint == blend.clear }
}

// The level of one of the scan's samples, straight from its bytes.
spec fn Source.level(self, tables: Tables, x: Int, c: Channel) -> Int {
  if not (0 <= x < @length) { return 0 }
  brightness = if @is_lit { Int(tables.shades[@around.facing_at(x)]) } else { full_brightness }
  model.lit(tables.paints[pgm.density_at(@around.line, @around.is_wide, x)], brightness, c)
}

spec fn Source.pair(self, tables: Tables, placement: Placement, x: Int, c: Channel) -> Int {
  model.pair(placement, @level(tables, x - 1, c), @level(tables, x, c))
}

// What the plain blend of two lines adds to one of the target's pixels.
spec fn gain_of(
  band: [u32],
  target: Target,
  above: Source,
  source: Source,
  tables: Tables,
  placement: Placement,
  x: Int,
  c: Channel,
) -> Int {
  model.gain(
    sum_of(band, target.stride, target.at + x, opacity),
    model.square(
      placement,
      above.pair(tables, placement, x, c),
      source.pair(tables, placement, x, c),
    ),
  )
}

// The target's first `count` pixels have had the plain blend, and nothing else has changed.
spec fn has_line(
  band: [u32],
  before: [u32],
  target: Target,
  above: Source,
  source: Source,
  tables: Tables,
  placement: Placement,
  count: Int,
) -> Bool {
  if not target.is_blended { return band == before }
  differs_only_in(band, before, target.stride, target.at, target.at + count)
    and every x in 0..count {
      every c in 0..4 {
        sum_of(band, target.stride, target.at + x, c)
          == sum_of(before, target.stride, target.at + x, c)
            + gain_of(before, target, above, source, tables, placement, x, c)
      }
    }
}

// A pixel is opaque, and so is the one that its line spills into.
spec fn Target.is_hidden(self, band: [u32], x: Int) -> Bool {
  sum_of(band, @stride, @at + x, opacity) > nearly_opaque
    and sum_of(band, @stride, @next_at + x, opacity) > nearly_opaque
}

// The first `count` pairs are this line's, wherever they could be seen, and the rest are as before.
spec fn has_pairs(
  upper: [MixedPairs],
  before: [MixedPairs],
  band: [u32],
  target: Target,
  source: Source,
  tables: Tables,
  placement: Placement,
  count: Int,
) -> Bool {
  every x in 0..upper.size * lanes {
    every c in 0..4 {
      if x < count {
        placement.stacked.spill == 0
          or target.is_hidden(band, x)
          or pair_in(upper, x, c) == source.pair(tables, placement, x, c)
      } else {
        pair_in(upper, x, c) == pair_in(before, x, c)
      }
    }
  }
}

// Nothing is left over from an earlier line: no pairs in a skipped segment, and no shade if unlit.
spec fn Scratch.is_tidy(self, is_lit: Bool) -> Bool {
  (is_lit or every shade in @shades { shade == full_brightness })
    and every x in 0..@densities.size {
      every c in 0..4 { @is_needed[x / segment_size] or pair_in(@upper, x, c) == 0 }
    }
}

// It has all that a line spills into the pixels from `at` on, apart from the opaque ones.
spec fn Scratch.remembers(
  self,
  line: Source,
  tables: Tables,
  placement: Placement,
  band: [u32],
  stride: Int,
  at: Int,
) -> Bool {
  placement.stacked.spill == 0 or every x in 0..@densities.size {
    every c in 0..4 {
      sum_of(band, stride, at + x, opacity) > nearly_opaque
        or (pair_in(@upper, x, c) == line.pair(tables, placement, x, c)
          and (@spills[x / segment_size] or pair_in(@upper, x, c) == 0))
    }
  }
}

spec fn Scratch.may_show(self, source: Source, x: Int) -> Bool {
  0 <= x < min(source.length, @densities.size) and source.visible.has(@densities[x])
}

// The segment of pixel x is needed if this line or the last could give it any paint.
spec fn Scratch.is_marked(
  self,
  was: Scratch,
  band: [u32],
  target: Target,
  source: Source,
  placement: Placement,
  x: Int,
) -> Bool {
  require 0 <= x < @densities.size and was.densities.size == @densities.size

  s = x / segment_size
  is_reached = @may_show(source, x) or (placement.along.spill > 0 and @may_show(source, x - 1))
  (@spills[s] or not is_reached or target.is_hidden(band, x))
    and (@spills[s] or not @may_show(source, x) or target.is_hidden(band, x + 1))
    and @is_needed[s] == (@spills[s] or (was.spills[s] and placement.stacked.spill > 0))
    and (not @is_needed[s] or every c in 0..4 { pair_in(@upper, x, c) == pair_in(was.upper, x, c) })
}

spec fn Window.line_at(self, axis: Axis, slice: Int, number: Int, zeros: [u8]) -> [u8] {
  claim result.size == zeros.size

  (z, row) = if axis == :z { (slice, number) } else { (number, slice) }
  if 0 <= z - @first < @slices.size {
    raw.row_at(@slices[z - @first].body(), row, zeros)
  } else {
    zeros
  }
}

spec fn Round.source_at(self, slice: Int, number: Int) -> Source {
  opaque

  claim result.is_lit == @is_lit and result.visible == @tables.visible
  claim result.length <= @extent[@axis.along]
  claim result.length <= pgm.sample_count(result.around.line, result.around.is_wide)

  across = Neighbors {
    before: @window.line_at(@axis, slice - 1, number, @zeros),
    after: @window.line_at(@axis, slice + 1, number, @zeros),
  }

  beside = Neighbors {
    before: @window.line_at(@axis, slice, number - 1, @zeros),
    after: @window.line_at(@axis, slice, number + 1, @zeros),
  }

  (first, second) = if @axis == :z { (beside, across) } else { (across, beside) }
  line = @window.line_at(@axis, slice, number, @zeros)
  Source {
    around: Surroundings { is_wide: @is_wide, along: @axis.along, line, first, second },
    length: if 0 <= number < @extent[@axis.stacked] { @extent[@axis.along] } else { 0 },
    visible: @tables.visible,
    is_lit: @is_lit,
  }
}

spec fn Scratch.suits(self, round: Round) -> Bool {
  @is_tidy(round.is_lit) and @densities.size > round.extent[round.axis.along]
}

// Where the red of a band's pixel is.
spec fn place_of(stride: Int, x: Int, y: Int) -> Int { y * 4 * stride + x }

spec fn pixel_in(band: [u32], stride: Int, x: Int, y: Int, c: Channel) -> model.Tone {
  at = place_of(stride, x, y)
  model.Tone { level: sum_of(band, stride, at, c), opacity: sum_of(band, stride, at, opacity) }
}

// The mix of the four samples of a slice that land on a pixel of the sheared image.
spec fn Round.level(self, placement: Placement, x: Int, y: Int, c: Channel) -> Int {
  (place, number) = (x - placement.along.whole, y - placement.stacked.whole)
  model.square(
    placement,
    @source_at(placement.slice, number - 1).pair(@tables, placement, place, c),
    @source_at(placement.slice, number).pair(@tables, placement, place, c),
  )
}

// What a strip's lines before `end` give a pixel.
spec fn Round.paint(self, strip: Strip, end: Int, x: Int, y: Int, c: Channel) -> model.Tone {
  if not (strip.from <= y - strip.placement.stacked.whole < end) {
    return model.Tone { level: 0, opacity: 0 }
  }

  model.Tone {
    level: @level(strip.placement, x, y, c),
    opacity: @level(strip.placement, x, y, opacity),
  }
}

spec fn has_strip(
  band: [u32],
  before: [u32],
  top: Int,
  stride: Int,
  round: Round,
  strip: Strip,
  end: Int,
) -> Bool {
  every x in 0..stride {
    every y in 0..band.size / (4 * stride) {
      every c in 0..4 {
        pixel_in(band, stride, x, y, c)
          == model.behind(pixel_in(before, stride, x, y, c), round.paint(strip, end, x, top + y, c))
      }
    }
  }
}

proof fn only_one_row_changes(
  band: [u32],
  before: [u32],
  stride: Int,
  row: Int,
  from: Int,
  to: Int,
) {
  require 0 <= from <= to <= stride
  require differs_only_in(
    band,
    before,
    stride,
    place_of(stride, from, row),
    place_of(stride, to, row),
  )
  claim every x in 0..stride {
    every y in 0..band.size / (4 * stride) {
      every c in 0..4 {
        (y == row and from <= x < to)
          or sum_of(band, stride, place_of(stride, x, y), c)
            == sum_of(before, stride, place_of(stride, x, y), c)
      }
    }
  }
}

// No slice slides, and each has line y.
spec fn are_still_over(strips: [Strip], y: Int) -> Bool {
  every strip in strips { strip.placement.is_still() and strip.from <= y < strip.to }
}

// The paints that a pixel's ray meets.
spec fn Round.ray(self, strips: [Strip], x: Int, y: Int, c: Channel) -> [model.Tone] {
  claim if are_still_over(strips, y) { result == @column(strips, x, y, c) }

  strips.map(strip => @paint(strip, strip.to, x, y, c))
}

// Sample x of line y in each slice.
spec fn Round.column(self, strips: [Strip], x: Int, y: Int, c: Channel) -> [model.Tone] {
  strips.map(strip => {
    line = @source_at(strip.placement.slice, y)
    model.Tone { level: line.level(@tables, x, c), opacity: line.level(@tables, x, opacity) }
  })
}

spec fn has_strips(
  band: [u32],
  before: [u32],
  top: Int,
  stride: Int,
  round: Round,
  strips: [Strip],
) -> Bool {
  every x in 0..stride {
    every y in 0..band.size / (4 * stride) {
      every c in 0..4 {
        pixel_in(band, stride, x, y, c) == model.front_to_back(
          pixel_in(before, stride, x, y, c),
          round.ray(strips, x, top + y, c),
        )
      }
    }
  }
}
