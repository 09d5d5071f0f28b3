import io
import sim
import system { FakeDisk }
import ./blend { Color, unit }
import ./decoding
import ./fixtures { Grid, Picture, rock }
import ./plain
import ./transfer { Material }
import ./view { Tilt, Turn }
import ./pgm

with Fs, Disk, FileInfo, FileControl = FakeDisk.new()

// Draws in all three ways, so that each test of a picture is a test of them all.
fn picture_on(grid: Grid, view: View, canvas: Canvas) -> Picture {
  scan = grid.scan()
  frames = Way.all.flat_map(way => draw(scan, [view], canvas, way).frames)
  for way in Way.all { expect frames[Int(way)] == frames[0] }
  decoding.picture_in(frames[0])
}

fn picture_of(grid: Grid, turn: Turn, tilt: Tilt) -> Picture {
  view = View(grid.extent, turn, tilt)
  picture_on(grid, view, view.canvas())
}

// What someone who walks around the block sees. A direction is 1, 2 or 3 for x, y or z, and is
// negative if it runs backward.
table Face         | turn: F64 | tilt: F64 | right: Int | down: Int | away: Int {
  front            | 0.0       | 0.0       | 1          | 2         | 3
  right_side       | 90.0      | 0.0       | 3          | 2         | -1
  back             | 180.0     | 0.0       | -1         | 2         | -3
  left_side        | -90.0     | 0.0       | -3         | 2         | 1
  top              | 0.0       | 90.0      | 1          | -3        | 2
  top_from_right   | 450.0     | 90.0      | 3          | 1         | 2
  bottom           | 0.0       | -90.0     | 1          | 3         | -2
  bottom_from_back | 180.0     | -90.0     | -1         | -3        | -2
}

fn Grid.size_toward(self, direction: Int) -> Int { @extent[direction.abs() - 1] }

// The places of the samples behind a pixel, from front to back.
fn Grid.column(self, face: Face, x: Int, y: Int) -> List<[Int; 3]> {
  List.filled_by(@size_toward(face.away), depth => {
    var at = [0; 3]
    for (direction, steps) in [(face.right, x), (face.down, y), (face.away, depth)] {
      at[direction.abs() - 1] = if direction > 0 {
        steps
      } else {
        @size_toward(direction) - 1 - steps
      }
    }

    at
  })
}

fn step_toward(direction: Int) -> [F64; 3] {
  var step = [0.0; 3]
  step[direction.abs() - 1] = F64(direction.sign())
  step
}

fn expect_blend_of_columns(grid: Grid, face: Face) {
  drawn = picture_of(grid, face.turn, face.tilt)
  expect (drawn.width, drawn.height) == (grid.size_toward(face.right), grid.size_toward(face.down))
  lamp = plain.lamp_of(step_toward(face.right), step_toward(face.down), step_toward(face.away))
  for i, color in drawn.pixels {
    var pixel = [u32(0); 4], exact = [0.0; 3], light = 1.0
    for at in grid.column(face, i % drawn.width, i / drawn.width) {
      material = grid.materials[grid.density(at) else panic("it's inside the block")]
      brightness = plain.brightness_at(grid, at, lamp)
      pixel = plain.add_behind(pixel, plain.paint_of(material, 1.0, brightness))
      (opacity, shade) = (F64(material.opacity) / F64(unit), F64(brightness) / 256.0)
      for k in 0..3 { exact[k] += light * opacity * shade * F64(material.color[k]) }
      light *= 1.0 - opacity
    }

    expect color == plain.color_of(pixel)
    for k in 0..3 { expect (F64(color[k]) - exact[k]).abs() < 1.0 }
  }
}

test "a view along an axis is the plain blend of each column" (face: Face, is_lit: Bool) {
  expect_blend_of_columns(Grid { ..fixtures.any_grid(), is_lit }, face)
}

test "a large block's view along an axis is the blend of each column" (face: Face, is_lit: Bool) {
  set_time_limit(120s)
  expect_blend_of_columns(Grid { ..fixtures.any_large_grid(), is_lit }, face)
}

test "a large block's turntable is the plain one, in each way" (turn: i8, tilt: i8, is_lit: Bool) {
  set_time_limit(120s)
  (around, above) = (F64(turn) * 7.5, fixtures.tilt_of(tilt))
  grid = Grid { ..fixtures.any_large_grid(), is_lit }
  (scan, views) = (grid.scan(), views_around(grid.extent, around, above, 12))
  var canvas = views[0].canvas()
  for view in views { canvas = canvas.union(view.canvas()) }

  frames = turntable(scan, around, above, 12).frames
  for way in Way.all { expect draw(scan, views, canvas, way).frames == frames }
  n = Sim.below(12)
  expect decoding.picture_in(frames[n])
    == fixtures.straightened(plain.sheared_image(grid, views[n]), views[n], canvas)
}

test "a block is drawn in each way, however many of its densities look different" {
  set_time_limit(120s)
  count = each(2, 256, 257, 65_535, 65_536)
  materials = List.filled_by(count, n => {
    Material { color: [u8(n % 256), u8(n / 256), 255], opacity: u32(20_000 + n) }
  })

  grid = Grid.filled_by([3, 3, 3], materials, at => u16(at.sum() * (count - 1) / 6))
  expect_blend_of_columns(Grid { ..grid, is_lit: each(false, true) }, :right_side)
}

test "transparent rock looks like nothing, whatever its color" (
  turn: Turn,
  tilt: Tilt,
  dye: Color,
  is_lit: Bool,
) {
  grid = Grid { ..fixtures.any_grid(), is_lit }
  dyed = grid.materials.map(material => {
    if material.opacity == 0 { Material { color: dye, opacity: 0 } } else { material }
  })

  expect picture_of(Grid { ..grid, materials: dyed }, turn, tilt) == picture_of(grid, turn, tilt)
  all_rock = Grid {
    ..grid,
    materials: List.filled(grid.materials.size, Material { color: dye, opacity: 0 }),
  }

  expect picture_of(all_rock, turn, tilt).pixels.all(color => color == fixtures.black)
}

// Turns a point as the turntable does, and returns how far right, down and away it ends up.
fn rotate(point: [F64; 3], turn: F64, tilt: F64) -> [F64; 3] {
  (a, b) = (turn.to_radians(), tilt.to_radians())
  x = point[0] * a.cos() + point[2] * a.sin()
  z = point[2] * a.cos() - point[0] * a.sin()
  [x, point[1] * b.cos() - z * b.sin(), z * b.cos() + point[1] * b.sin()]
}

const red = Material { color: [255, 0, 0], opacity: unit }
const green = Material { color: [0, 255, 0], opacity: unit }
const mist = Material { color: [90, 150, 230], opacity: unit / 500 }

type Place = Int where 0 <= it < 7

test "a speck of bone is drawn where it lies, even in a corner" (
  speck: [Place; 3],
  turn: i16,
  tilt: i8,
) {
  (around, above) = (F64(turn) * 7.3, fixtures.tilt_of(tilt))
  at = [speck[0], speck[1] * 2, speck[2] * 3]
  grid = Grid.filled_by([7, 13, 19], [rock, red], place => u16(Int(place == at)))
  drawn = picture_of(grid, around, above)
  canvas = View(grid.extent, around, above).canvas()
  [x, y, _] = rotate([F64(at[0] - 3), F64(at[1] - 6), F64(at[2] - 9)], around, above)

  // The pixel nearest to it is lit, and its blur is centered there.
  nearest = (y.round() - F64(canvas.top)) * F64(drawn.width) + x.round() - F64(canvas.left)
  expect drawn.pixels[nearest.to_int() else panic("it's finite")][0] > 0
  var total = 0.0, x_sum = 0.0, y_sum = 0.0
  for i, color in drawn.pixels {
    total += F64(color[0])
    x_sum += F64(color[0]) * F64(canvas.left + i % drawn.width)
    y_sum += F64(color[0]) * F64(canvas.top + i / drawn.width)
  }

  expect (x_sum / total - x).hypot(y_sum / total - y) < 0.5
}

// A larger canvas should only add black.
fn expect_nothing_cut_off(grid: Grid, turn: Turn, tilt: Tilt) {
  view = View(grid.extent, turn, tilt)
  Canvas { left, right, top, bottom } = view.canvas()
  roomy = Canvas { left: left - 3, right: right + 3, top: top - 3, bottom: bottom + 3 }
  expect picture_on(grid, view, roomy).pixels.filter(color => color != fixtures.black)
    == picture_on(grid, view, view.canvas()).pixels.filter(color => color != fixtures.black)
}

test "no edge of the block is cut off" (turn: i16, tilt: i8) {
  expect_nothing_cut_off(fixtures.any_grid(), F64(turn) * 7.5, fixtures.tilt_of(tilt))
}

test "the blur of a speck in a corner isn't cut off" {
  grid = Grid.filled_by([7, 13, 19], [rock, red], at => u16(Int(at == [0, 0, 0])))
  expect_nothing_cut_off(grid, 80.3, -28.125)
}

fn color_at_pivot(grid: Grid, turn: Turn, tilt: Tilt) -> Color {
  drawn = picture_of(grid, turn, tilt)
  canvas = View(grid.extent, turn, tilt).canvas()
  drawn.pixels[-canvas.top * drawn.width - canvas.left]
}

test "nearer bone covers farther bone" (turn: i16, tilt: i8) {
  (around, above) = (F64(turn) * 7.3, fixtures.tilt_of(tilt))
  grid = Grid.filled_by([9, 9, 9], [red, green], at => {
    [_, _, away] = rotate([F64(at[0] - 4), F64(at[1] - 4), F64(at[2] - 4)], around, above)
    if away < 0.0 { 0 } else { 1 }
  })

  expect color_at_pivot(grid, around, above) == red.color
}

test "a faint ball is as bright from every side" {
  fog = Material { color: [255; 3], opacity: unit / 30 }
  grid = Grid.filled_by([23, 23, 23], [rock, fog], at => {
    u16(Int(at.sum(place => (place - 11) * (place - 11)) <= 110))
  })

  // Its 21 samples cover 51% of the black behind them. A ray toward a corner only meets 12.
  brightness = color_at_pivot(grid, each(0.0, 25.0, 45.0), each(0.0, 35.0))[0]
  expect 122 <= brightness <= 138
}

test "a turntable's frames are its views in order, on one canvas" (tilt: Tilt, way: Way) {
  grid = fixtures.any_grid()
  frames = turntable(grid.scan(), -350.0, tilt, 3).frames

  views = [10.0, 130.0, 250.0].map(turn => View(grid.extent, turn, tilt))
  canvas = views[0].canvas().union(views[1].canvas()).union(views[2].canvas())
  expect frames.size == 3
  expect draw(grid.scan(), views, canvas, way).frames == frames
  for i, view in views {
    expect frames[i] == fixtures.frame_of(picture_on(grid, view, canvas))
  }
}

test "a scan is blended in the way that suits what's visible in it" {
  set_time_limit(120s)
  cases: [(Material, Int, Way)] = [
    (rock, 1, :runs),
    (rock, 36, :runs),
    (mist, 1, :streamed),
    (mist, 36, :haze),
    (green, 36, :streamed),
  ]

  for (around, count, way) in cases {
    grid = Grid.filled_by([32, 32, 32], [around, red], ([x, y, _]) => u16(Int(x < 3 and y < 3)))
    expect quickest_way(grid.scan(), views_around(grid.extent, 0.0, 20.0, count)) == way
  }
}

// What can be wrong with one slice of a scan whose maximum density is 1.
type Damage = cut_short | too_long | too_dense | emptied | other_maximum

// Damages a slice on the test's disk, and returns the problem that should be reported.
fn spoil(grid: Grid, z: Int, damage: Damage) -> stack.Problem {
  (format, name) = (grid.format(), "{z}.pgm")
  densities = grid.densities.chunk(z, format.width * format.height)
  file = pgm.encode(format, densities)
  (spoiled, problem): (List<u8>, stack.Problem) = match damage {
    :cut_short => (copy file[..file.size - 1], :damaged(name, :cut_short))
    :too_long => (file + [0], :damaged(name, :too_long))
    :too_dense => (file[..file.size - 1] + [2], :damaged(name, :too_dense))
    :emptied => ([], :damaged(name, :not_pgm))
    :other_maximum =>
      (pgm.encode(pgm.Format { ..format, max_density: 2 }, densities), :unlike(name, "0.pgm"))
  }

  io.save("scan/{name}", spoiled, durable: false)
  problem
}

test "each way refuses any damaged slice, even one that solid bone hides" (
  damage: Damage,
  face: Face,
  is_lit: Bool,
) {
  grid = Grid { ..Grid.filled_by([2, 3, 50], [rock, red], _ => 1), is_lit }
  (scan, view) = (grid.scan(), View(grid.extent, face.turn, face.tilt))
  problem = spoil(grid, 49 - Sim.below(49), damage)
  for way in Way.all {
    expect draw(scan, [view], view.canvas(), way) fails stack.Problem(found) and found == problem
  }
}

test "the first bad slice is named in each way, though the survey saw none of them" {
  set_time_limit(120s)
  (around, count, way): (Material, Int, Way) =
    each((rock, 1, Way.runs), (mist, 1, Way.streamed), (mist, 36, Way.haze))
  turn = each(0.0, 90.0, 180.0)
  grid = Grid.filled_by([32, 32, 40], [around, red], ([x, y, _]) => u16(Int(x < 3 and y < 3)))
  scan = grid.scan()
  first = spoil(grid, 3, :cut_short)
  for z in [14, 20, 39] { _ = spoil(grid, z, :too_dense) }

  expect quickest_way(scan, views_around(grid.extent, turn, 20.0, count)) == way
  expect turntable(scan, turn, 20.0, count) fails stack.Problem(found) and found == first
}

test "each way refuses a scan that has lost a slice since it was listed" {
  grid = Grid.filled_by([2, 3, 50], [rock, red], _ => 1)
  (scan, view) = (grid.scan(), View(grid.extent, 0.0, 0.0))
  io.remove("scan/40.pgm")
  expect draw(scan, [view], view.canvas(), each(Way.all)) fails io.Error { reason: :missing, .. }
}
