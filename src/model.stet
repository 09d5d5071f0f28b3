// The plain blend, which skips nothing. The three ways of blending make their claims in its terms.
// It's never compiled, and its arithmetic is exact, so a sum that matches it hasn't wrapped.
import ./blend { Paint, full, nearly_opaque, opacity, unit }
import ./light { full_brightness }
import ./view { Placement, subpixels }

pub type Channel = Int where 0 <= it < 4

// Shade darkens a paint, but leaves its opacity alone.
pub spec fn lit(paint: Paint, brightness: Int, c: Channel) -> Int {
  if c == opacity { paint[c] } else { paint[c] * brightness / full_brightness }
}

// A sample's level, mixed with the one on its left.
pub spec fn pair(placement: Placement, left: Int, own: Int) -> Int {
  left * placement.along.spill + own * (subpixels - placement.along.spill)
}

// A pair, mixed with the one in the line above.
pub spec fn square(placement: Placement, upper: Int, lower: Int) -> Int {
  (upper * placement.stacked.spill + lower * (subpixels - placement.stacked.spill))
    / (subpixels * subpixels)
}

// What a level adds to one of a pixel's sums, if that's the pixel's sum of opacities so far.
pub spec fn gain(opacity_sum: Int, level: Int) -> Int {
  claim if level == 0 or opacity_sum > nearly_opaque { result == 0 }

  max(full - opacity_sum, 0) / unit * level
}

// If no color is more than its opacity, that stays so, and the opacity never passes `full`.
pub proof fn sums_stay_in_range(sum: Int, opacity_sum: Int, level: Int, coverage: Int) {
  require sum <= opacity_sum <= full, 0 <= level <= coverage <= unit
  claim sum + gain(opacity_sum, level) <= opacity_sum + gain(opacity_sum, coverage) <= full
}

// One channel of a paint or of a pixel, along with its opacity.
pub spec data Tone { level: Int, opacity: Int }

pub spec fn behind(pixel: Tone, paint: Tone) -> Tone {
  Tone {
    level: pixel.level + gain(pixel.opacity, paint.level),
    opacity: pixel.opacity + gain(pixel.opacity, paint.opacity),
  }
}

pub spec fn front_to_back(pixel: Tone, paints: [Tone]) -> Tone {
  last = paints.last() else return pixel
  behind(front_to_back(pixel, paints[..paints.size - 1]), last)
}
