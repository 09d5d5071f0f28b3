// Shades paints, and mixes the four of a square. The claims take the checks for overflow out of
// vector code.
import ./blend { Level, Paint, unit }
import ./light { Brightness, full_brightness }
import ./model
import ./view { Placement, Weight, subpixels }

pub inline fn shaded(level: Level, brightness: Brightness) -> u32 {
  claim result <= level

  level * brightness / full_brightness
}

// The sum of two levels, whose weights add up to `subpixels`.
pub type MixedPair = u32 where it <= unit * subpixels

pub inline fn pair_of(left: Level, right: Level, left_weight: Weight) -> u32 {
  claim result <= unit * subpixels

  left * left_weight + right * (subpixels - left_weight)
}

pub inline fn level_of(upper: MixedPair, lower: MixedPair, upper_weight: Weight) -> u32 {
  claim result <= unit

  (upper * upper_weight + lower * (subpixels - upper_weight)) / (subpixels * subpixels)
}

// The corners are in the order of `Placement.weights`.
pub inline fn square(placement: Placement, paint_at: fn(Int) -> Paint) -> Paint {
  mix(placement, paint_at(0), paint_at(1), paint_at(2), paint_at(3))
}

inline fn mix(
  placement: Placement,
  upper_left: Paint,
  lower_left: Paint,
  upper_right: Paint,
  lower_right: Paint,
) -> Paint {
  claim every c in 0..4 {
    result[c] == model.square(
      placement,
      model.pair(placement, upper_left[c], upper_right[c]),
      model.pair(placement, lower_left[c], lower_right[c]),
    )
  }

  var paint = blend.clear
  for k in 0..4 {
    upper = pair_of(upper_left[k], upper_right[k], placement.along.spill)
    lower = pair_of(lower_left[k], lower_right[k], placement.along.spill)
    paint[k] = level_of(upper, lower, placement.stacked.spill)
  }

  paint
}
