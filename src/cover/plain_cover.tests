// The plain version of `cover`. It holds the whole block, and walks each column of each face along
// the directions of `draw`'s own view.
import sim
import vectors { Vec3 }
import ./beds { Bed }
import ../blend { Color }
import ../fixtures { Grid, Picture }
import ./lengths { CoverBand, Spacing }
import ./probe { Reading }
import ./relief { Face }
import ../transfer
import ../view { Axis, Extent, Tilt, Turn, View }

// A block, with the text of its table, the density of its rock and the rows to leave out.
pub data Find { grid: Grid, lookup: Text, rock: u16, bed: Bed = beds.no_bed }

// Makes a ragged lump with air around it. Its bone may be less dense than its rock, or missing.
pub fn any_find() -> Find {
  var extent: Extent = [1 + Sim.below(6), 1 + Sim.below(6), 1 + Sim.below(6)]
  if Sim.below(8) == 0 {
    for k in 0..2 { extent[k] += sim.one_of([0, 63, 70]) }
  }

  scale = sim.one_of([1, 300])
  bone = scale * (1 + Sim.below(3))
  lookup = "{bone - 1} 0\n{bone} {sim.one_of(["1", "0.01"])}\n{bone + 1} 0\n"
  gaps = List.filled_by(6, n => Sim.below(1 + extent[n / 2] / 3))
  rarity = sim.one_of([2, 10, 50])
  grid = Grid.filled_by(extent, transfer.parse(lookup).materials(u16(4 * scale)), at => {
    for k in 0..3 {
      if not (gaps[2 * k] <= at[k] < extent[k] - gaps[2 * k + 1]) { return 0 }
    }

    u16(if Sim.below(rarity) == 0 { bone } else { scale * sim.one_of([0, 2, 4, 4]) })
  })

  Find { grid, lookup, rock: u16(scale * sim.one_of([2, 2, 3, 4, 0, 5])) }
}

// The bed may reach any way up into the block, short of its top row. It often just misses the bone.
pub fn Find.with_any_bed(self) -> Find {
  height = @grid.extent[1]
  rows = sim.one_of([Sim.below(height), min(@rows_below_bone(), height - 1)])
  Find { ..self, bed: Bed { rows } }
}

// Blanks up to one layer across each axis, which may split the block.
pub fn Find.with_any_blank_layers(self) -> Find {
  blanks = @grid.extent.map(side => Sim.below(side + 2))
  grid = Grid.filled_by(@grid.extent, @grid.materials, at => {
    for k in 0..3 {
      if at[k] == blanks[k] { return 0 }
    }

    @grid.density(at) else panic("the grids have one extent")
  })

  Find { ..self, grid }
}

// Gives one sample the lowest or the highest density, and often makes it the only one.
pub fn Find.with_any_speck(self) -> Find {
  var find = copy self
  densest: u16 = @grid.format().max_density
  if Sim.below(2) == 0 {
    for edit density in find.grid.densities { density = density.clamp(1, densest - 1) }
  }

  find.grid.densities[Sim.below(@grid.densities.size)] = sim.one_of([0, densest])
  find
}

// It's the whole height if there's no bone.
pub fn Find.rows_below_bone(self) -> Int {
  from_below = Find { ..self, bed: beds.no_bed }.columns(:bottom)
  from_below.filter_map(column => column.bone).min() else @grid.extent[1]
}

pub fn Find.is_bone(self, density: u16) -> Bool { @grid.materials[density].opacity > 0 }
pub fn Find.is_block(self, density: u16) -> Bool { @is_bone(density) or density >= @rock }

table angles(face: Face) -> (Turn, Tilt) {
  :front  => (0.0, 0.0)
  :right  => (90.0, 0.0)
  :back   => (180.0, 0.0)
  :left   => (270.0, 0.0)
  :top    => (0.0, 90.0)
  :bottom => (0.0, -90.0)
}

fn Find.view(self, face: Face) -> View { View(@grid.extent, angles(face).0, angles(face).1) }

// A pixel of a face, and the depths of the first block sample and the first bone behind it.
pub data Column { x: Int, y: Int, block: Int?, bone: Int? }

pub fn Column.reading(self) -> Reading {
  block = @block else return :all_air
  bone = @bone else return :boneless
  :cover(bone - block)
}

// Lists a face's columns in rows, from the top left.
pub fn Find.columns(self, face: Face) -> List<Column> {
  angle = @view(face)
  canvas = angle.canvas()
  List.filled_by(canvas.width() * canvas.height(), n => {
    (x, y) = (n % canvas.width(), n / canvas.width())
    densities: List<u16?> = List.filled_by(angle.slice_count(), depth => {
      var at = [0; 3]
      for k in 0..3 {
        at[k] = @grid.extent[k] / 2
          + (canvas.left + x) * angle.right.component(k).to_int_clamped(-1, 1)
          + (canvas.top + y) * angle.down.component(k).to_int_clamped(-1, 1)
      }

      at[angle.axis.index] = angle.slice_from_front(depth)
      density = @grid.density(at) else panic("a view along an axis has no margin")
      if at[1] < @grid.extent[1] - @bed.rows { some(density) } else { none }
    })

    block = densities.find_where(sample => sample is some(density) and @is_block(density))
    bone = densities.find_where(sample => sample is some(density) and @is_bone(density))
    Column { x, y, block, bone }
  })
}

// A sample's length in a direction, in nanometers.
fn step_toward(direction: Vec3<F64>, spacing: Spacing) -> Int {
  if direction.z == 0.0 { spacing.sample } else { spacing.slice }
}

fn in_millimeters(half_samples: Int, step: Int) -> Text {
  hundredths = half_samples * step / 20_000
  "{hundredths / 100}.{(hundredths % 100).zero_pad(2)}"
}

// Returns none if it's all air.
pub fn Find.report(self, spacing: Spacing) -> Text? {
  var sizes = List<Text>(), lines = ""
  for face in Face.all {
    angle = @view(face)
    columns = @columns(face).filter(column => column.block is not none)
    (xs, ys) = (columns.map(column => column.x), columns.map(column => column.y))
    (left, top) = (try xs.min(), try ys.min())
    (across, down) = (step_toward(angle.right, spacing), step_toward(angle.down, spacing))
    sizes.push(in_millimeters(2 * ((try xs.max()) + 1 - left), across))
    sizes.push(in_millimeters(2 * ((try ys.max()) + 1 - top), down))

    spots = columns.filter_map(
      column => some(((try column.bone) - (try column.block), column.y, column.x))
    )
    (cover, y, x) = spots.min() else continue
    to_bone = try columns.filter_map(column => column.bone).min()
    to_block = try columns.filter_map(column => column.block).min()
    inward = step_toward(angle.forward, spacing)
    lines.add("{face.name} cover {in_millimeters(2 * cover, inward)}")
    lines.add(" across {in_millimeters(2 * (x - left) + 1, across)}")
    lines.add(" down {in_millimeters(2 * (y - top) + 1, down)}")
    lines.add(" trim {in_millimeters(2 * (to_bone - to_block), inward)}\n")
  }

  // The front's width and height are followed by the right's width.
  "block {sizes[..3].join(" x ")} mm\n" + if lines == "" { "no bone\n" } else { lines }
}

pub fn Find.map(self, face: Face, spacing: Spacing, band: CoverBand) -> Picture {
  angle = @view(face)
  pixels: List<Color> = @columns(face).map(column => match column.reading() {
    :all_air => fixtures.black
    :boneless => [90, 90, 90]
    :cover(cover) => color_at(cover * step_toward(angle.forward, spacing) / band.width)
  })

  Picture { width: angle.canvas().width(), height: angle.canvas().height(), pixels }
}

table color_at(whole_bands: Int) -> Color {
  0      => [255, 0, 0]
  1      => [255, 160, 0]
  2..=3  => [255, 255, 120]
  4..=7  => [160, 230, 255]
  8..=15 => [60, 150, 255]
  else   => [0, 40, 200]
}

// Where the block's samples lie along an axis. The bed's rows have none.
fn Find.layers_with_block(self, axis: Axis) -> Set<Int> {
  [width, height, depth] = @grid.extent
  var layers = Set<Int>()
  for n in 0..width * height * depth {
    at = [n % width, n / width % height, n / width / height]
    if at[1] < height - @bed.rows and @is_block(@grid.densities[n]) { layers.add(at[axis.index]) }
  }

  layers
}

pub fn Find.faces_at_edge(self) -> Text {
  [width, height, depth] = @grid.extent
  outermost: [(Text, Axis, Int)] = [
    ("front", :z, 0),
    ("right", :x, width - 1),
    ("back", :z, depth - 1),
    ("left", :x, 0),
    ("top", :y, 0),
    ("bottom", :y, height - @bed.rows - 1),
  ]

  reached = outermost.filter(((_, axis, layer)) => @layers_with_block(axis).has(layer))
  reached.map(face => face.0).join(", ")
}

pub fn Find.splits(self) -> Text {
  directions: [(Text, Axis)] = [("front to back", :z), ("left to right", :x), ("top to bottom", :y)]
  split = directions.filter(((_, axis)) => {
    layers = @layers_with_block(axis)
    layers.count(layer => not layers.has(layer - 1)) > 1
  })

  split.map(direction => direction.0).join(", ")
}
