// The paint of each material, and the shade of each facing, in one view.
import ./blend { Level, Paint, unit }
import ./light { Brightness, full_brightness }
import ./mixing
import ./model
import ./runs/sheet { Sample }
import ./transfer { Material }
import ./view { View }

// A factor for each lane of a paint.
type ShadeFactors = [Brightness; 4]

pub type Palette { paints: List<Paint>, shades: List<ShadeFactors> }
  where shades.size > light.absent

pub fn Palette.new(materials: [Material], view: View) -> Palette {
  claim result.paints.size == materials.size
  claim every n, material in materials { is_paint_of(material, view.ray_step(), result.paints[n]) }

  // A transparent sample has no paint, and nor has the gap that's left in its place.
  claim every sample: Sample {
    every c in 0..4 {
      if sample.facing == light.absent or materials.get(sample.material)?.opacity == 0 {
        result.level(sample, c) == 0
      }
    }
  }

  // Shade darkens a paint, but leaves its opacity alone.
  var shades = List<ShadeFactors>.filled(light.absent + 1, [0; 4])
  for facing, b in light.brightnesses(view) { shades[facing] = [b, b, b, full_brightness] }
  Palette { paints: paints_of(materials, view.ray_step()), shades }
}

// Transparent rock has no paint, and along an axis, a paint is just what the table says.
pub spec fn is_paint_of(material: Material, ray_step: F64, paint: Paint) -> Bool {
  blend.is_proper(paint)
    and (material.opacity != 0 or paint == blend.clear)
    and (ray_step != 1.0 or paint == blend.paint_of(material.color, material.opacity))
}

pub fn paints_of(materials: [Material], ray_step: F64) -> List<Paint> {
  claim result.size == materials.size
  claim every n, material in materials { is_paint_of(material, ray_step, result[n]) }

  materials.map(
    material => blend.paint_of(material.color, opacity_over(material.opacity, ray_step))
  )
}

pub spec fn Palette.level(self, sample: Sample, c: model.Channel) -> Int {
  if sample.material >= @paints.size { return 0 }
  @paints[sample.material][c] * @shades[sample.facing][c] / full_brightness
}

pub inline fn Palette.paint(self, sample: Sample) -> Paint {
  claim every c in 0..4 { result[c] == @level(sample, c) }

  (paint, shade) = (@paints[sample.material], @shades[sample.facing])
  var shaded = blend.clear
  for k in 0..4 { shaded[k] = mixing.shaded(paint[k], shade[k]) }
  shaded
}

// The table gives the opacity of one sample's thickness. A slanting ray crosses fewer slices for
// the same distance, so without this, faint rock would fade and thicken as the block turned.
fn opacity_over(opacity: Level, thickness: F64) -> Level {
  // Transparent rock stays transparent at every angle, and solid bone stays solid.
  claim if opacity == 0 or opacity == unit { result == opacity }
  claim if thickness == 1.0 { result == opacity }

  if opacity == 0 or opacity == unit or thickness == 1.0 { return opacity }
  blend.level_of(1.0 - (1.0 - F64(opacity) / F64(unit)).pow(thickness))
}

expect opacity_over(unit / 2, 2.0) == unit / 4 * 3
expect opacity_over(12_345, 1.0) == 12_345
