// Blocks for the tests, with every sample in one plain list.
import io
import random
import sim
import ./stack { Scan }
import ./blend { Color, Level, unit }
import ./runs/encoded { EncodedScan }
import ./legend { Legend }
import ./light { Neighbors }
import ./pgm { Format, Side, Slice }
import ./runs/sheet { Sheet }
import ./transfer { Material }
import ./view { Canvas, Extent, Tilt, View }
import ./picture { Patch, Rgb }
import ./png { Frame }
import ./warp

pub data Grid {
  extent: Extent,
  densities: List<u16>,
  materials: List<Material>,
  is_lit: Bool = false,
}

pub fn Grid.filled_by(extent: Extent, materials: [Material], f: fn([Int; 3]) -> u16) -> Grid {
  var densities = List<u16>()
  for z in 0..extent[2] {
    for y in 0..extent[1] {
      for x in 0..extent[0] { densities.push(f([x, y, z])) }
    }
  }

  Grid { extent, densities, materials: copy materials }
}

// Both return none outside the block.
pub fn Grid.density(self, at: [Int; 3]) -> u16? { @densities[try @index(at)] }

pub fn Grid.index(self, at: [Int; 3]) -> Int? {
  for k in 0..3 {
    if not (0 <= at[k] < @extent[k]) { return none }
  }

  (at[2] * @extent[1] + at[1]) * @extent[0] + at[0]
}

pub fn Grid.facing(self, at: [Int; 3]) -> light.Facing {
  if @is_lit { facing_of(@change(at)) } else { light.unlit }
}

// How much the density changes across a sample, along each axis.
pub fn Grid.change(self, at: [Int; 3]) -> [Int; 3] {
  var change = [0; 3]
  for k in 0..3 {
    var before = at, after = at
    before[k] -= 1
    after[k] += 1
    change[k] = Int(@density(after) else 0) - (@density(before) else 0)
  }

  change
}

pub fn Grid.format(self) -> Format {
  Format { width: @extent[0], height: @extent[1], max_density: u16(@materials.size - 1) }
}

pub fn Grid.files(self) -> List<List<u8>> {
  @densities.chunks(@extent[0] * @extent[1]).map(part => pgm.encode(@format(), part))
}

pub fn Grid.slices(self) -> List<Slice> { @files().map(file => pgm.decode(file)) }

pub fn Grid.encoded(self) -> EncodedScan {
  (slices, key) = (@slices(), Legend(@materials))
  sheets = List.filled_by(slices.size, z => {
    around = Neighbors {
      before: slices.get(z - 1)?.body() else [],
      after: slices.get(z + 1)?.body() else [],
    }

    Sheet.of(slices[z], key, if @is_lit { around } else { none })
  })

  EncodedScan(@format(), key, sheets)
}

pub const rock = Material { color: [90, 80, 70], opacity: 0 }

// Makes a block of streaks and specks, in which materials are often transparent or solid. One side
// is sometimes long, to reach beyond a band of rows or a word of pixels.
pub fn any_grid() -> Grid {
  var extent: Extent = [any_side(5), any_side(5), any_side(5)]
  if Sim.below(4) == 0 { extent[Sim.below(3)] = 60 + any_side(80) }

  by_density = any_materials()
  streak = sim.one_of([1, 4, 100])
  var density: u16 = 0
  Grid.filled_by(extent, by_density, _ => {
    if Sim.below(streak) == 0 { density = u16(Sim.below(by_density.size)) }
    density
  })
}

// Makes a block that's large enough for the program to stream it or group its views. It's made of
// boxes, so that whole segments of a line are transparent or hidden, and has a few specks.
pub fn any_large_grid() -> Grid {
  var extent: Extent = [31 + any_side(4), 31 + any_side(4), 31 + any_side(4)]
  extent[Sim.below(3)] += sim.one_of([0, 31, 50])
  by_density = any_materials()

  // Each axis is cut in three, often right beside the edge of a segment.
  cuts = List.filled_by(6, n => sim.one_of([31, 32, 33, Sim.below(extent[n / 2])]))
  boxes = List.filled_by(27, _ => u16(Sim.below(by_density.size)))
  rarity = sim.one_of([5, 300, 10_000])
  var specks = random.new(Sim.below(1000))
  Grid.filled_by(extent, by_density, at => {
    if specks.below(rarity) == 0 { return u16(specks.below(by_density.size)) }
    var box = 0
    for k in 0..3 {
      box = 3 * box + Int(at[k] >= cuts[2 * k]) + Int(at[k] >= cuts[2 * k + 1])
    }

    boxes[box]
  })
}

// Returns the material of each density.
fn any_materials() -> List<Material> {
  opacities: [Level] = [0, 0, unit, unit, unit - 1, unit / 2, unit / 50, unit / 80, 9000, 1]
  materials = List.filled_by(4, _ => Material {
    color: [u8(Sim.below(256)), u8(Sim.below(256)), sim.one_of([u8(0), 255])],
    opacity: sim.one_of(opacities),
  })

  // Some grids have enough densities to need two bytes.
  shades = sim.one_of([1, 1, 50, 200])
  materials.flat_map(material => List.filled(shades, material))
}

fn any_side(longest: Int) -> Side { 1 + Sim.below(longest) }

// Spreads a generated number evenly over the tilts.
pub fn tilt_of(drawn: i8) -> Tilt { F64(drawn) * 90.0 / 128.0 }

// A finished picture, which the program never holds whole. The pixels are in rows, from the top
// left.
pub data Picture { width: Size, height: Size, pixels: List<Color> }
  where pixels.size == width * height

pub const black: Color = [0; 3]

pub fn color_of(rgb: Rgb) -> Color { [u8(rgb & 255), u8((rgb >> 8) & 255), u8(rgb >> 16)] }

pub fn frame_of(image: Picture) -> Frame {
  var encoder = png.Encoder(image.width)
  for row in image.pixels.chunks(image.width) {
    encoder.add_row(0, row.map(color => picture.rgb_of(color)))
  }

  encoder.finish()
}

pub fn straightened(sheared: Patch, angle: View, canvas: Canvas) -> Picture {
  var pixels = List<Color>()
  warp.straighten(sheared, angle, canvas, (start, row) => {
    pixels.grow_by(start, black)
    for rgb in row { pixels.push(color_of(rgb)) }
    pixels.grow_by(canvas.width() - start - row.size, black)
  })

  Picture { width: canvas.width(), height: canvas.height(), pixels }
}

const steps = 16
const leans = 2 * steps + 1

// The plain version of a facing, in whole numbers.
pub fn facing_of(change: [Int; 3]) -> light.Facing {
  [x, y, z] = change
  (axis, main, first, second) = if x.abs() >= max(y.abs(), z.abs()) {
    (0, x, y, z)
  } else if y.abs() >= z.abs() {
    (1, y, z, x)
  } else {
    (2, z, x, y)
  }

  if main == 0 { return light.unlit }
  u16(1 + (axis * leans + lean(first, main)) * leans + lean(second, main))
}

// Rounds `steps * sideways / main`, and adds `steps` so that it isn't negative.
fn lean(sideways: Int, main: Int) -> Int { (2 * steps * sideways + leans * main) / (2 * main) }

// Saves the slices on the test's disk, in place of any earlier ones.
pub fn Grid.scan(self) -> Scan {
  io.remove_tree("scan")
  io.make_folders("scan")
  for z, file in @files() { io.save("scan/{z}.pgm", file, durable: false) }
  Scan.open("scan", @is_lit, _ => @materials)
}
