// The paint of each density, in one view.
import ./blend { Level, Paint, unit }
import ./transfer { Material }
import ./view { View }

pub data Palette { paints: List<Paint> }

pub fn Palette.new(materials: [Material], view: View) -> Palette {
  ray_step = view.ray_step()
  paints = materials.map(material => {
    blend.paint_of(material.color, opacity_over(material.opacity, ray_step))
  })

  Palette { paints }
}

pub inline fn Palette.paint(self, density: u16) -> Paint { @paints[density] }

// The table gives the opacity of one sample's thickness. A slanting ray crosses fewer slices for
// the same distance, so without this, faint rock would fade and thicken as the block turned.
fn opacity_over(opacity: Level, thickness: F64) -> Level {
  // Transparent rock stays transparent at every angle, and solid bone stays solid.
  claim if opacity == 0 or opacity == unit { result == opacity }

  if opacity == 0 or opacity == unit or thickness == 1.0 { return opacity }
  blend.level_of(1.0 - (1.0 - F64(opacity) / F64(unit)).pow(thickness))
}

expect opacity_over(unit / 2, 2.0) == unit / 4 * 3
expect opacity_over(12_345, 1.0) == 12_345
