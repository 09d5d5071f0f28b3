// What each way of blending the slices is compared with. It takes the view's geometry from the
// program, but has its own paints, shades and blend, so that a slip in those isn't in both.
import ./blend { Color, Paint, Pixel }
import ./fixtures { Grid }
import ./picture { Patch }
import ./transfer { Material }
import ./view { Axis, View, subpixels }

const solid = 1 << 21

// The plain version has no runs and skips nothing: it blends every slice into every pixel.
pub fn sums(grid: Grid, view: View) -> List<Pixel> {
  paints = paints_in(grid, view)
  along = view.shear(view.axis.along)
  stacked = view.shear(view.axis.stacked)
  (width, height) = (along.size(), stacked.size())
  var pixels = List<Pixel>.filled(width * height, [0; 4])
  for rank in 0..view.slice_count() {
    slice = view.slice_from_front(rank)
    (left, top) = (along.offset(slice), stacked.offset(slice))
    for i, edit pixel in pixels {
      (u, v) = (i % width * subpixels - left, i / width * subpixels - top)
      pixel = add_behind(pixel, paint_at(grid, view.axis, slice, u, v, paints))
    }
  }

  pixels
}

pub fn add_behind(take pixel: Pixel, paint: Paint) -> Pixel {
  light = (1024 * solid - Int(pixel[3])) / solid
  for k in 0..4 { pixel[k] = u32(pixel[k] + light * paint[k]) }
  pixel
}

pub fn color_of(pixel: Pixel) -> Color {
  var color = fixtures.black
  for k in 0..3 {
    color[k] = u8(nearest(255.0 * F64(pixel[k]) / F64(1024 * solid)))
  }

  color
}

// Halves go up.
fn nearest(number: F64) -> Int { (number + 0.5).floor().to_int() else panic("it's finite") }

pub fn sheared_image(grid: Grid, view: View) -> Patch {
  Patch {
    width: view.shear(view.axis.along).size(),
    height: view.shear(view.axis.stacked).size(),
    pixels: sums(grid, view).map(pixel => picture.rgb_of(color_of(pixel))),
  }
}

// Returns the paint of each of the grid's samples.
fn paints_in(grid: Grid, view: View) -> List<Paint> {
  var right = [0.0; 3], down = [0.0; 3], away = [0.0; 3]
  for k in 0..3 {
    right[k] = view.right.component(k)
    down[k] = view.down.component(k)
    away[k] = view.forward.component(k)
  }

  (lamp, thickness) = (lamp_of(right, down, away), 1.0 / away[view.axis.index].abs())
  [width, height, _] = grid.extent
  List.filled_by(grid.densities.size, i => {
    at = [i % width, i / width % height, i / (width * height)]
    paint_of(grid.materials[grid.densities[i]], thickness, brightness_at(grid, at, lamp))
  })
}

// The brightness is in 256ths.
pub fn paint_of(material: Material, thickness: F64, brightness: Int) -> Paint {
  let_through = (1.0 - F64(material.opacity) / F64(solid)).pow(thickness)
  opacity = nearest((1.0 - let_through) * F64(solid))
  var paint: Paint = [u32(opacity); 4]
  for k, channel in material.color {
    paint[k] = u32(nearest(F64(opacity * channel) / 255.0) * brightness / 256)
  }

  paint
}

// The lamp is over the viewer's left shoulder. Returns the way that it shines.
pub fn lamp_of(right: [F64; 3], down: [F64; 3], away: [F64; 3]) -> [F64; 3] {
  var lamp = away
  for k in 0..3 { lamp[k] += 0.4 * right[k] + 0.6 * down[k] }
  lamp
}

// A sample faces the way that its density changes, in 16ths of the largest change.
pub fn brightness_at(grid: Grid, at: [Int; 3], lamp: [F64; 3]) -> Int {
  if not grid.is_lit { return 256 }
  change = grid.change(at)
  var largest = 0, facing = [0.0; 3]
  for part in change {
    if part.abs() > largest.abs() { largest = part }
  }

  if largest == 0 { return 256 }
  for k in 0..3 { facing[k] = F64(nearest(F64(16 * change[k]) / F64(largest))) }
  cosine = dot(facing, lamp) / (dot(facing, facing) * dot(lamp, lamp)).sqrt()
  nearest(256.0 * (0.35 + 0.65 * cosine.abs()))
}

fn dot(a: [F64; 3], b: [F64; 3]) -> F64 { a[0] * b[0] + a[1] * b[1] + a[2] * b[2] }

// Interpolates a slice at a point that's given in subpixels.
fn paint_at(grid: Grid, axis: Axis, slice: Int, u: Int, v: Int, paints: [Paint]) -> Paint {
  var sums = [0; 4], at = [slice; 3]
  for corner in 0..4 {
    at[axis.along] = u.floor_div(subpixels) + corner % 2
    at[axis.stacked] = v.floor_div(subpixels) + corner / 2
    index = grid.index(at) else continue
    weight = (subpixels - (at[axis.along] * subpixels - u).abs())
      * (subpixels - (at[axis.stacked] * subpixels - v).abs())
    for k, level in paints[index] { sums[k] += weight * level }
  }

  var paint: Paint = [0; 4]
  for k in 0..4 { paint[k] = u32(sums[k] / (subpixels * subpixels)) }
  paint
}

// Adds the black that a patch leaves out of a sheared image.
pub fn whole(patch: Patch, view: View) -> Patch {
  (width, height) = (view.shear(view.axis.along).size(), view.shear(view.axis.stacked).size())
  pixels = List.filled_by(width * height, i => {
    if patch.is_transposed {
      patch.at(i / width, i % width)
    } else {
      patch.at(i % width, i / width)
    }
  })

  expect pixels.count(rgb => rgb != 0) == patch.pixels.count(rgb => rgb != 0)
  Patch { width, height, pixels }
}
