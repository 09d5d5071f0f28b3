// What each way of blending the slices is compared with.
import ./blend { Paint }
import ./fixtures { Grid }
import ./light { Brightness, full_brightness }
import ./palette
import ./picture { Patch }
import ./view { Axis, View, subpixels }

// The plain version has no runs and skips nothing: it blends every slice into every pixel.
pub fn sums(grid: Grid, view: View) -> List<blend.Pixel> {
  (paints, shades) = (palette.paints_of(grid.materials, view.ray_step()), light.brightnesses(view))
  along = view.shear(view.axis.along)
  stacked = view.shear(view.axis.stacked)
  (width, height) = (along.size(), stacked.size())
  var pixels = List.filled(width * height, blend.empty)
  for rank in 0..view.slice_count() {
    slice = view.slice_from_front(rank)
    (left, top) = (along.offset(slice), stacked.offset(slice))
    for i, edit pixel in pixels {
      (u, v) = (i % width * subpixels - left, i / width * subpixels - top)
      pixel = blend.add_behind(pixel, paint_at(grid, view.axis, slice, u, v, paints, shades))
    }
  }

  pixels
}

pub fn sheared_image(grid: Grid, view: View) -> Patch {
  Patch {
    width: view.shear(view.axis.along).size(),
    height: view.shear(view.axis.stacked).size(),
    pixels: sums(grid, view).map(pixel => picture.rgb_of(blend.color_of(pixel))),
  }
}

// Interpolates a slice at a point that's given in subpixels.
fn paint_at(
  grid: Grid,
  axis: Axis,
  slice: Int,
  u: Int,
  v: Int,
  paints: [Paint],
  shades: [Brightness],
) -> Paint {
  var sums = [0; 4], at = [slice; 3]
  for corner in 0..4 {
    at[axis.along] = u.floor_div(subpixels) + corner % 2
    at[axis.stacked] = v.floor_div(subpixels) + corner / 2
    sample = grid.sample(at) else continue
    weight = (subpixels - (at[axis.along] * subpixels - u).abs())
      * (subpixels - (at[axis.stacked] * subpixels - v).abs())
    for k, level in paints[sample.material] {
      shade = if k == blend.opacity { full_brightness } else { shades[sample.facing] }
      sums[k] += weight * (level * shade / full_brightness)
    }
  }

  var paint = blend.clear
  for k in 0..4 { paint[k] = u32(sums[k] / (subpixels * subpixels)) }
  paint
}

// Adds the black that a patch leaves out of a sheared image.
pub fn whole(patch: Patch, view: View) -> Patch {
  (width, height) = (view.shear(view.axis.along).size(), view.shear(view.axis.stacked).size())
  pixels = List.filled_by(width * height, i => {
    if patch.is_transposed {
      patch.at(i / width, i % width)
    } else {
      patch.at(i % width, i / width)
    }
  })

  expect pixels.count(rgb => rgb != 0) == patch.pixels.count(rgb => rgb != 0)
  Patch { width, height, pixels }
}
