// The paint of each material, which depends on a view's slant.
import ./blend { Level, Paint, unit }
import ./transfer { Material }

// Transparent rock has no paint, and along an axis, a paint is just what the table says.
pub spec fn is_paint_of(material: Material, ray_step: F64, paint: Paint) -> Bool {
  blend.is_proper(paint)
    and (material.opacity != 0 or paint == blend.clear)
    and (ray_step != 1.0 or paint == blend.paint_of(material.color, material.opacity))
}

pub fn paints_of(materials: [Material], ray_step: F64) -> List<Paint> {
  claim result.size == materials.size
  claim every n, material in materials { is_paint_of(material, ray_step, result[n]) }

  materials.map(
    material => blend.paint_of(material.color, opacity_over(material.opacity, ray_step))
  )
}

// The table gives the opacity of one sample's thickness. A slanting ray crosses fewer slices for
// the same distance, so without this, faint rock would fade and thicken as the block turned.
fn opacity_over(opacity: Level, thickness: F64) -> Level {
  // Transparent rock stays transparent at every angle, and solid bone stays solid.
  claim if opacity == 0 or opacity == unit { result == opacity }
  claim if thickness == 1.0 { result == opacity }

  if opacity == 0 or opacity == unit or thickness == 1.0 { return opacity }
  blend.level_of(1.0 - (1.0 - F64(opacity) / F64(unit)).pow(thickness))
}

expect opacity_over(unit / 2, 2.0) == unit / 4 * 3
expect opacity_over(12_345, 1.0) == 12_345
