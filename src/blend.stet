// The front-to-back blend. It's all in integers, so that "clear" and "opaque" are exact, and a
// skipped sample is one that would have added nothing at all.
import ./model

const level_bits = 21
pub const unit = 1 << level_bits

// A fraction, where `unit` stands for 1.
pub type Level = u32 where it <= unit

// Red, green and blue, each already multiplied by the opacity, and then the opacity.
pub type Paint = [Level; 4]
pub const opacity = 3
pub const clear: Paint = [0; 4]

pub type Color = [u8; 3]

// Light is counted in 1,024ths, which is a quarter of the smallest step in a picture's colors.
const all_light = 1 << 10
pub const full = all_light * unit

// The sum of each lane of the paints so far, each weighted by the light that reached it. The sums
// aren't rounded, so errors don't build up over thousands of faint samples.
pub type Pixel = [u32; 4]
pub const empty: Pixel = [0; 4]

pub fn level_of(fraction: F64) -> Level {
  u32((fraction * F64(unit)).round().to_int(0, unit) else panic("a fraction is from 0 to 1"))
}

// No color is more than the opacity that it was multiplied by.
pub spec fn is_proper(paint: Paint) -> Bool {
  every c in 0..4 { paint[c] <= paint[opacity] }
}

pub fn paint_of(color: Color, coverage: Level) -> Paint {
  claim is_proper(result)
  claim result[opacity] == coverage
  claim if coverage == 0 { result == clear }

  [scale(color[0], coverage), scale(color[1], coverage), scale(color[2], coverage), coverage]
}

fn scale(channel: u8, coverage: Level) -> Level { (u32(channel) * coverage + 127) / 255 }

pub type Light = u32 where it <= all_light

pub inline fn light_behind(opacity_sum: u32) -> Light { (full - opacity_sum) >> level_bits }

inline fn light_through(pixel: Pixel) -> u32 { light_behind(pixel[opacity]) }

// The highest sum of opacities that lets any light through.
pub const nearly_opaque = full - unit

pub inline fn is_opaque(pixel: Pixel) -> Bool {
  claim result == (pixel[opacity] > nearly_opaque)

  light_through(pixel) == 0
}

// Returns the pixel with one more sample behind all those that it has.
pub inline fn add_behind(pixel: Pixel, paint: Paint) -> Pixel {
  claim every k in 0..4 { result[k] == pixel[k] + light_through(pixel) * paint[k] }
  claim every k in 0..4 { result[k] == pixel[k] + model.gain(pixel[opacity], paint[k]) }
  claim result[opacity] <= full

  // These two are why runs can be skipped.
  claim if paint == clear { result == pixel }
  claim if is_opaque(pixel) { result == pixel }

  // Nothing shows through solid bone, and what's behind never takes from what's in front.
  claim if paint[opacity] == unit { is_opaque(result) }
  claim every k in 0..4 { result[k] >= pixel[k] }

  light = light_through(pixel)
  var sums = pixel
  for k in 0..4 { sums[k] += light * paint[k] }
  sums
}

// Returns how the pixel looks against black.
pub inline fn color_of(pixel: Pixel) -> Color {
  [channel_of(pixel[0]), channel_of(pixel[1]), channel_of(pixel[2])]
}

inline fn channel_of(sum: u32) -> u8 { u8((Int(sum) * 255 + full / 2) / full) }

// The same in 32 bits, for vector code.
pub inline fn narrow_channel_of(sum: u32) -> u32 {
  claim if sum <= full { result == channel_of(sum) }

  ((sum >> 8) * 255 + (((sum & 255) * 255) >> 8) + (1 << 22)) >> 23
}

pub proof fn solid_paint_keeps_its_color(color: Color) {
  claim if add_behind(empty, paint_of(color, unit)) returns pixel { color_of(pixel) == color }
}
