// Factors a viewing angle into a shear of the slices and a warp of their blend.
//
// In the block, x runs along a row of a scanned slice, y down it, and z through the stack. The
// block turns about its pivot, a sample near its middle that always lands on the center of a pixel.
// That keeps a turntable steady, and a view along an axis sharp.
import vectors { Vec3, vec3 }
import ./pgm { Side }

// The number of samples along x, y and z.
pub type Extent = [Side; 3]

// Slices across an axis are made of lines. A line runs `along` one of the other axes, and the lines
// are stacked along the last. Each column is an index into an Extent.
pub table Axis | index: vectors.Axis | along: vectors.Axis | stacked: vectors.Axis {
  x            | 0                   | 1                   | 2
  y            | 1                   | 0                   | 2
  z            | 2                   | 0                   | 1
}

// In degrees. With no turn or tilt, the viewer faces the first slice as it's stored. A turn takes
// them around to its right, and a tilt takes them above it.
pub type Turn = F64 where it.is_finite(), "has to be a finite number"
pub type Tilt = F64 where -90.0 <= it <= 90.0, "has to be from -90 to 90"

// Which way the viewer looks, as a vector of about this length.
const direction_scale = 1 << 24
type Component = Int where -direction_scale <= it <= direction_scale
type Direction = [Component; 3]

pub type View {
  pub readonly extent: Extent,
  pub readonly axis: Axis,  // Slices are taken across this.
  direction: Direction,
  pub readonly right: Vec3<F64>,
  pub readonly down: Vec3<F64>,
  pub readonly forward: Vec3<F64>,
}
  // No axis is closer to the viewing direction.
  claim every other in 0..3 { @direction[other].abs() <= @direction[@axis.index].abs() }
  // If two are equally close, z comes before y, and y before x.
  claim every later in @axis.index + 1..3 {
    @direction[later].abs() < @direction[@axis.index].abs()
  }

pub fn View.new(extent: Extent, turn: Turn, tilt: Tilt) -> View {
  (sin_turn, cos_turn) = sin_cos(turn)
  (sin_tilt, cos_tilt) = sin_cos(tilt)
  right = vec3(cos_turn, 0.0, sin_turn)
  down = vec3(sin_turn * sin_tilt, cos_tilt, -cos_turn * sin_tilt)
  forward = vec3(-sin_turn * cos_tilt, sin_tilt, cos_turn * cos_tilt)
  direction: Direction = [to_component(forward.x), to_component(forward.y), to_component(forward.z)]
  View { extent, axis: closest_axis(direction), direction, right, down, forward }
}

// This is exact at every multiple of 90 degrees, which it wouldn't be in radians.
fn sin_cos(degrees: F64) -> (F64, F64) {
  angle = degrees.floor_mod(360.0)
  quarters = (angle / 90.0).round()
  rest = (angle - 90.0 * quarters).to_radians()
  (sin, cos) = (rest.sin(), rest.cos())
  match nearest_int(quarters) % 4 {
    0 => (sin, cos)
    1 => (cos, -sin)
    2 => (-sin, -cos)
    else => (-cos, sin)
  }
}

fn nearest_int(number: F64) -> Int {
  number.round().to_int() else panic("a view's numbers are finite")
}

fn to_component(fraction: F64) -> Component { nearest_int(fraction * F64(direction_scale)) }

fn closest_axis(direction: Direction) -> Axis {
  (x, y, z) = (direction[0].abs(), direction[1].abs(), direction[2].abs())
  if z >= x and z >= y { :z } else if y >= x { :y } else { :x }
}

fn pivot(size: Side) -> Int { size / 2 }

pub fn View.slice_count(self) -> Side { @extent[@axis.index] }

// Returns the slice that has `rank` others in front of it.
pub fn View.slice_from_front(self, rank: Int) -> Size {
  require 0 <= rank < @slice_count()

  if @direction[@axis.index] > 0 { rank } else { @slice_count() - 1 - rank }
}

// How far a ray travels from one slice to the next, which is 1 along an axis.
pub fn View.ray_step(self) -> F64 { 1.0 / @forward.component(@axis.index).abs() }

// Slices slide by 32nds of a pixel.
pub const subpixels = 32

// How the slices slide along one axis, so that each ray passes through one pixel of them all. A ray
// moves `sideways` for each `ahead` that it goes up the slices' numbers.
pub type Shear { sideways: Component, ahead: Component, slices: Side, samples: Side }
  where ahead > 0
  claim @sideways.abs() <= @ahead

pub fn View.shear(self, along: vectors.Axis) -> Shear {
  ahead = @direction[@axis.index]
  sideways = if ahead > 0 { @direction[along] } else { -@direction[along] }
  Shear { sideways, ahead: ahead.abs(), slices: @slice_count(), samples: @extent[along] }
}

// Returns how many subpixels a slice slides from the pivot's slice, to the nearest one.
fn Shear.slide(self, slice: Int) -> Int {
  require 0 <= slice < @slices

  exact = (pivot(@slices) - slice) * subpixels * @sideways
  (exact + @ahead / 2).floor_div(@ahead)
}

// The harm of a wrong axis is that rays slip between the samples of neighboring slices.
pub proof fn neighbors_slide_at_most_a_pixel_apart(shear: Shear, slice: Int) {
  require 0 <= slice and slice + 1 < shear.slices
  claim (shear.slide(slice + 1) - shear.slide(slice)).abs() <= subpixels
}

// Returns the pixel of the sheared image where the pivot's slice starts.
fn Shear.origin(self) -> Int { -min(@slide(0), @slide(@slices - 1)).floor_div(subpixels) }

// Returns where a slice starts in the sheared image, in subpixels.
pub fn Shear.offset(self, slice: Int) -> Size {
  require 0 <= slice < @slices

  @origin() * subpixels + @slide(slice)
}

// Returns the sheared image's size. The last sample of a slice can spill into one more pixel.
pub fn Shear.size(self) -> Size {
  max(@offset(0), @offset(@slices - 1)) / subpixels + @samples + 1
}

pub type Weight = u32 where it < subpixels

// A slice's sample n lands on pixel `whole + n`, apart from `spill` subpixels that go on the next.
pub data Shift { whole: Size, spill: Weight }
pub data Placement { slice: Size, along: Shift, stacked: Shift }

pub spec fn Placement.is_still(self) -> Bool {
  @along.whole == 0 and @along.spill == 0 and @stacked.whole == 0 and @stacked.spill == 0
}

// The weights of the four samples that a pixel mixes: the upper left, the lower left, and the two
// on their right.
pub inline fn Placement.weights(self) -> [u32; 4] {
  (left, upper) = (@along.spill, @stacked.spill)
  (right, lower) = (subpixels - left, subpixels - upper)
  [left * upper, left * lower, right * upper, right * lower]
}

fn Shear.shift(self, slice: Int) -> Shift {
  offset = @offset(slice)
  Shift { whole: offset / subpixels, spill: u32(offset % subpixels) }
}

// Says where each slice lands, from front to back.
pub fn View.placements(self) -> List<Placement> {
  // Nothing slides in a view straight along an axis.
  claim if @direction[@axis.along] == 0 and @direction[@axis.stacked] == 0 {
    every placement in result { placement.is_still() }
  }

  @placements_by(@axis.along, @axis.stacked)
}

// The same, for lines that run along the first axis and are stacked along the second.
pub fn View.placements_by(self, first: vectors.Axis, second: vectors.Axis) -> List<Placement> {
  // Each slice is there once, and the one that a ray meets first comes first.
  claim result.size == @slice_count()
  claim every rank, placement in result {
    placement.slice == if @runs_down(@axis.index) { result.size - 1 - rank } else { rank }
  }

  // Nothing slides along an axis, whichever way the lines run.
  claim if @direction[first] == 0 and @direction[second] == 0 {
    every placement in result { placement.is_still() }
  }

  (along, stacked) = (@shear(first), @shear(second))
  List.filled_by(@slice_count(), rank => {
    slice = @slice_from_front(rank)
    Placement { slice, along: along.shift(slice), stacked: stacked.shift(slice) }
  })
}

// Whether rays go toward the lower numbers on an axis.
pub fn View.runs_down(self, axis: vectors.Axis) -> Bool { @direction[axis] < 0 }

// The warp, for one coordinate: the pixel (x, y) from the pivot in the finished picture shows
// `at_pivot + x * per_column + y * per_row` in the sheared image.
pub data Warp { at_pivot: F64, per_column: F64, per_row: F64 }

pub fn View.warp(self, along: vectors.Axis) -> Warp {
  shear = @shear(along)
  slope = F64(shear.sideways) / F64(shear.ahead)
  Warp {
    at_pivot: F64(shear.origin() + pivot(shear.samples)),
    per_column: @right.component(along) - slope * @right.component(@axis.index),
    per_row: @down.component(along) - slope * @down.component(@axis.index),
  }
}

// A picture's edges, in pixels from the pivot. All four are inside the picture.
pub data Canvas { left: Int, right: Int, top: Int, bottom: Int } where left <= right, top <= bottom

pub fn Canvas.width(self) -> Size { @right - @left + 1 }
pub fn Canvas.height(self) -> Size { @bottom - @top + 1 }

pub fn Canvas.union(self, other: Canvas) -> Canvas {
  Canvas {
    left: min(@left, other.left),
    right: max(@right, other.right),
    top: min(@top, other.top),
    bottom: max(@bottom, other.bottom),
  }
}

// Returns a canvas that just holds the whole block.
pub fn View.canvas(self) -> Canvas {
  (left, right) = @reach(@right)
  (top, bottom) = @reach(@down)
  Canvas { left, right, top, bottom }
}

// Returns the first and last pixels that any sample can color, in a direction.
fn View.reach(self, toward: Vec3<F64>) -> (Int, Int) {
  var low = 0.0, high = 0.0
  for index, size in @extent {
    near = (F64(-pivot(size)) - @blur(index)) * toward.component(index)
    far = (F64(size - 1 - pivot(size)) + @blur(index)) * toward.component(index)
    low += min(near, far)
    high += max(near, far)
  }

  // The blur has faded to nothing at its very edge.
  (nearest_int(low.floor()) + 1, nearest_int(high.ceil()) - 1)
}

// How far a sample spreads along an axis: by one pixel in the warp, and one more if its slice
// slides.
fn View.blur(self, along: vectors.Axis) -> F64 {
  if along == @axis.index { 0.0 } else if @direction[along] == 0 { 1.0 } else { 2.0 }
}
