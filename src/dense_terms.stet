// The terms in which dense.stet makes its claims. None of this is compiled.
part of dense

// One of the sums of the pixel whose red is at `at`.
spec fn sum_of(band: [u32], stride: Int, at: Int, c: Channel) -> Int {
  band.get(at + c * stride) else 0
}

// Whether only the pixels whose reds are in `from..to` have changed.
spec fn differs_only_in(band: [u32], before: [u32], stride: Int, from: Int, to: Int) -> Bool {
  band.size == before.size and every i in 0..band.size {
    band[i] == before[i]
      or from <= i < to
      or from <= i - stride < to
      or from <= i - 2 * stride < to
      or from <= i - 3 * stride < to
  }
}

// The level of a sample in the scratch line, if only those in `from..length` are there.
spec fn Scratch.level(self, paints: [Paint], from: Int, length: Int, x: Int, c: Channel) -> Int {
  if not (from <= x < length) { return 0 }
  model.lit(paints.get(@densities.get(x) else 0) else blend.clear, @shades.get(x) else 0, c)
}

spec fn Scratch.pair(
  self,
  paints: [Paint],
  from: Int,
  length: Int,
  placement: Placement,
  x: Int,
  c: Channel,
) -> Int {
  model.pair(placement, @level(paints, from, length, x - 1, c), @level(paints, from, length, x, c))
}

spec fn Scratch.square(
  self,
  paints: [Paint],
  from: Int,
  length: Int,
  placement: Placement,
  x: Int,
  c: Channel,
) -> Int {
  model.square(placement, pair_in(@upper, x, c), @pair(paints, from, length, placement, x, c))
}

spec fn pair_in(upper: [Pairs], x: Int, c: Channel) -> Int {
  if 0 <= x < upper.size * lanes { upper[x / lanes][c][x % lanes] } else { 0 }
}

// The vectors in `start..end` are kept for the next line, if it needs them.
spec fn has_upper(
  upper: [Pairs],
  was: Scratch,
  paints: [Paint],
  length: Int,
  placement: Placement,
  start: Int,
  end: Int,
) -> Bool {
  every x in 0..upper.size * lanes {
    every c in 0..4 {
      if start * lanes <= x < end * lanes {
        placement.stacked.spill == 0
          or pair_in(upper, x, c) == was.pair(paints, start * lanes, length, placement, x, c)
      } else {
        pair_in(upper, x, c) == pair_in(was.upper, x, c)
      }
    }
  }
}

// The vectors in `start..end` are blended into the band, and nothing else is.
spec fn has_stretch(
  band: [u32],
  before: [u32],
  target: Target,
  was: Scratch,
  paints: [Paint],
  length: Int,
  placement: Placement,
  start: Int,
  end: Int,
) -> Bool {
  if not target.is_blended { return band == before }
  differs_only_in(band, before, target.stride, target.at + start * lanes, target.at + end * lanes)
    and every x in start * lanes..end * lanes {
      every c in 0..4 {
        sum_of(band, target.stride, target.at + x, c)
          == sum_of(before, target.stride, target.at + x, c) + model.gain(
            sum_of(before, target.stride, target.at + x, opacity),
            was.square(paints, start * lanes, length, placement, x, c),
          )
      }
    }
}
