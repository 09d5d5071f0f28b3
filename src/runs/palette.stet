// The paint of each material, and the shade of each facing, in one view.
import ../blend { Paint }
import ../light { Brightness, full_brightness }
import ../mixing
import ../model
import ../painting { is_paint_of, paints_of }
import ./sheet { Sample }
import ../transfer { Material }
import ../view { View }

// A factor for each lane of a paint.
type ShadeFactors = [Brightness; 4]

pub type Palette { paints: List<Paint>, shades: List<ShadeFactors> }
  where shades.size > light.absent

pub fn Palette.new(materials: [Material], view: View) -> Palette {
  claim result.paints.size == materials.size
  claim every n, material in materials { is_paint_of(material, view.ray_step(), result.paints[n]) }

  // A transparent sample has no paint, and nor has the gap that's left in its place.
  claim every sample: Sample {
    every c in 0..4 {
      if sample.facing == light.absent or materials.get(sample.material)?.opacity == 0 {
        result.level(sample, c) == 0
      }
    }
  }

  // Shade darkens a paint, but leaves its opacity alone.
  var shades = List<ShadeFactors>.filled(light.absent + 1, [0; 4])
  for facing, b in light.brightnesses(view) { shades[facing] = [b, b, b, full_brightness] }
  Palette { paints: paints_of(materials, view.ray_step()), shades }
}

pub spec fn Palette.level(self, sample: Sample, c: model.Channel) -> Int {
  if sample.material >= @paints.size { return 0 }
  @paints[sample.material][c] * @shades[sample.facing][c] / full_brightness
}

pub inline fn Palette.paint(self, sample: Sample) -> Paint {
  claim every c in 0..4 { result[c] == @level(sample, c) }

  (paint, shade) = (@paints[sample.material], @shades[sample.facing])
  var shaded = blend.clear
  for k in 0..4 { shaded[k] = mixing.shaded(paint[k], shade[k]) }
  shaded
}
