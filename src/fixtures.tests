// Small blocks for the tests, with every sample in one plain list.
import sim
import ./blend { Color, Level, unit }
import ./block { Block }
import ./light { Surroundings }
import ./pgm { Format, Side, Slice }
import ./runs { Sample, Sheet }
import ./transfer { Material }
import ./view { Canvas, Extent, View }
import ./picture { Patch, Rgb }
import ./png { Frame }
import ./warp

pub data Grid {
  extent: Extent,
  densities: List<u16>,
  materials: List<Material>,
  is_lit: Bool = false,
}

pub fn Grid.filled_by(extent: Extent, materials: [Material], f: fn([Int; 3]) -> u16) -> Grid {
  var densities = List<u16>()
  for z in 0..extent[2] {
    for y in 0..extent[1] {
      for x in 0..extent[0] { densities.push(f([x, y, z])) }
    }
  }

  Grid { extent, densities, materials: copy materials }
}

// Returns none outside the block.
pub fn Grid.density(self, at: [Int; 3]) -> u16? {
  for k in 0..3 {
    if not (0 <= at[k] < @extent[k]) { return none }
  }

  @densities[(at[2] * @extent[1] + at[1]) * @extent[0] + at[0]]
}

pub fn Grid.sample(self, at: [Int; 3]) -> Sample? {
  density = try @density(at)
  if not @is_lit { return Sample { density } }
  var change = [0; 3]
  for k in 0..3 {
    var before = at, after = at
    before[k] -= 1
    after[k] += 1
    change[k] = Int(@density(after) else 0) - (@density(before) else 0)
  }

  Sample { density, facing: light.facing_of(change) }
}

pub fn Grid.slices(self) -> List<Slice> {
  format = Format { width: @extent[0], height: @extent[1], max_density: u16(@materials.size - 1) }
  @densities.chunks(format.width * format.height)
    .map(part => Slice { format, densities: copy part })
}

pub fn Grid.block(self) -> Block {
  slices = @slices()
  is_visible = block.visibility(@materials)
  outside = Slice.empty(slices[0].format)
  padded = [outside] + slices + [outside]
  sheets = List.filled_by(slices.size, z => {
    var sheet = Sheet.of(slices[z], is_visible)
    if @is_lit {
      sheet.add_facings(Surroundings {
        before: padded[z],
        slice: padded[z + 1],
        after: padded[z + 2],
      })
    }

    sheet
  })

  Block(slices[0].format, @materials, sheets)
}

pub const rock = Material { color: [90, 80, 70], opacity: 0 }

// Makes a block of streaks and specks, in which materials are often transparent or solid. One side
// is sometimes long, to reach beyond a band of rows or a word of pixels.
pub fn any_grid() -> Grid {
  var extent: Extent = [any_side(5), any_side(5), any_side(5)]
  if Sim.below(4) == 0 { extent[Sim.below(3)] = 60 + any_side(80) }

  opacities: [Level] = [0, 0, unit, unit, unit - 1, unit / 2, unit / 50, 1]
  materials = List.filled_by(4, _ => Material {
    color: [u8(Sim.below(256)), u8(Sim.below(256)), sim.one_of([u8(0), 255])],
    opacity: sim.one_of(opacities),
  })

  streak = sim.one_of([1, 4, 100])
  var density: u16 = 0
  Grid.filled_by(extent, materials, _ => {
    if Sim.below(streak) == 0 { density = u16(Sim.below(4)) }
    density
  })
}

fn any_side(longest: Int) -> Side { 1 + Sim.below(longest) }

// A finished picture, which the program never holds whole. The pixels are in rows, from the top
// left.
pub data Picture { width: Size, height: Size, pixels: List<Color> }
  where pixels.size == width * height

pub const black: Color = [0; 3]

pub fn color_of(rgb: Rgb) -> Color { [u8(rgb & 255), u8((rgb >> 8) & 255), u8(rgb >> 16)] }

pub fn frame_of(image: Picture) -> Frame {
  var encoder = png.Encoder(image.width)
  for row in image.pixels.chunks(image.width) {
    encoder.add_row(0, row.map(color => picture.rgb_of(color)))
  }

  encoder.finish()
}

pub fn straightened(sheared: Patch, angle: View, canvas: Canvas) -> Picture {
  var pixels = List<Color>()
  warp.straighten(sheared, angle, canvas, (start, row) => {
    pixels.grow_by(start, black)
    for rgb in row { pixels.push(color_of(rgb)) }
    pixels.grow_by(canvas.width() - start - row.size, black)
  })

  Picture { width: canvas.width(), height: canvas.height(), pixels }
}
