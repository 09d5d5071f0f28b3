import math { pi }
import ./fixtures

fn axis_at(turn: Turn, tilt: Tilt) -> Axis { View([4, 5, 6], turn, tilt).axis }

test "the axis changes where another becomes closer" {
  expect axis_at(44.999, 0.0) == :z and axis_at(45.001, 0.0) == :x
  expect axis_at(-134.999, 0.0) == :x and axis_at(-135.001, 0.0) == :z
  expect axis_at(0.0, -44.999) == :z and axis_at(0.0, -45.001) == :y

  // Toward a corner, it changes at a tilt of 35.26 degrees and not 45.
  expect axis_at(45.0, 35.2) != :y and axis_at(45.0, 35.3) == :y
}

test "of two equally close axes, z comes before y, and y before x" {
  tilt = each(45.0, -45.0)
  for turn in [45.0, 135.0, 225.0, -45.0] { expect axis_at(turn, 0.0) == :z }
  for turn in [0.0, 180.0] { expect axis_at(turn, tilt) == :z }
  for turn in [90.0, -90.0] { expect axis_at(turn, tilt) == :y }
}

test "toward a corner, where all three axes are equally close, z comes first" {
  tilt = F64(0.5).sqrt().atan().to_degrees()
  expect axis_at(each(45.0, 135.0, 225.0, -45.0), each(tilt, -tilt)) == :z
}

test "the axis is the closest one, by plain trigonometry" (turn: i16, tilt: i8) {
  (around, above) = (F64(turn) / 16.0, fixtures.tilt_of(tilt))
  (a, b) = (around * pi / 180.0, above * pi / 180.0)
  closeness = [(a.sin() * b.cos()).abs(), b.sin().abs(), (a.cos() * b.cos()).abs()]
  chosen = closeness[axis_at(around, above).index]
  expect closeness.all(other => other <= chosen + 1e-7)
}

test "right, down and forward are at right angles, and aren't mirrored" (turn: Turn, tilt: Tilt) {
  view = View([4, 5, 6], turn, tilt)
  expect (view.right.cross(view.down) - view.forward).length() < 1e-12
  expect (view.down.cross(view.forward) - view.right).length() < 1e-12
  expect view.forward.length().is_near(1.0, 1e-12)
}

test "along an axis, nothing slides and the canvas is the block's face" {
  turn = each(0, 90, 180, 270, -90, 720)
  view = View([4, 5, 7], F64(turn), 0.0)
  canvas = view.canvas()
  expect (canvas.width(), canvas.height()) == (if turn % 180 == 0 { 4 } else { 7 }, 5)
  expect view.ray_step() == 1.0
  for slice in 0..view.slice_count() {
    expect view.shear(view.axis.along).offset(slice) == 0
    expect view.shear(view.axis.stacked).offset(slice) == 0
  }
}

test "every slice fits in the sheared image" (extent: Extent, turn: Turn, tilt: Tilt, n: Size) {
  view = View(extent, turn, tilt)
  for along in [view.axis.along, view.axis.stacked] {
    shear = view.shear(along)
    expect shear.offset(n % view.slice_count()) / subpixels + extent[along] < shear.size()
  }
}
