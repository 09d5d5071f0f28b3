import ./legend
import ./fixtures { Grid }
import ./transfer { Material }
import ./view { Tilt, Turn }

// The plain version has no runs and skips nothing: it blends every slice into every pixel.
fn plain_sheared_image(grid: Grid, view: View, palette: Palette) -> Patch {
  along = view.shear(view.axis.along)
  stacked = view.shear(view.axis.stacked)
  (width, height) = (along.size(), stacked.size())
  var pixels = List.filled(width * height, blend.empty)
  for rank in 0..view.slice_count() {
    slice = view.slice_from_front(rank)
    (left, top) = (along.offset(slice), stacked.offset(slice))
    for i, edit pixel in pixels {
      (u, v) = (i % width * subpixels - left, i / width * subpixels - top)
      pixel = blend.add_behind(pixel, paint_at(grid, view.axis, slice, u, v, palette))
    }
  }

  Patch { width, height, pixels: pixels.map(pixel => picture.rgb_of(blend.color_of(pixel))) }
}

// Interpolates a slice at a point that's given in subpixels.
fn paint_at(grid: Grid, axis: Axis, slice: Int, u: Int, v: Int, palette: Palette) -> Paint {
  var sums = [0; 4], at = [slice; 3]
  for corner in 0..4 {
    at[axis.along] = u.floor_div(subpixels) + corner % 2
    at[axis.stacked] = v.floor_div(subpixels) + corner / 2
    sample = grid.sample(at) else continue
    weight = (subpixels - (at[axis.along] * subpixels - u).abs())
      * (subpixels - (at[axis.stacked] * subpixels - v).abs())
    for k in 0..4 { sums[k] += weight * palette.paint(sample)[k] }
  }

  var paint = blend.clear
  for k in 0..4 { paint[k] = u32(sums[k] / (subpixels * subpixels)) }
  paint
}

fn fast_sheared_image(grid: Grid, view: View, palette: Palette) -> Patch {
  var scanned = grid.block()
  scanned.prepare_for(view.axis)
  sheared_image(scanned, view, palette)
}

fn expect_same_as_plain(grid: Grid, turn: Turn, tilt: Tilt) {
  view = View(grid.extent, turn, tilt)
  expect fast_sheared_image(grid, view, Palette(legend.Legend(grid.materials).materials, view))
    == plain_sheared_image(grid, view, Palette(grid.materials, view))
}

test "skipping runs never changes a pixel" (turn: i16, tilt: i8, is_lit: Bool) {
  grid = Grid { ..fixtures.any_grid(), is_lit }
  expect_same_as_plain(grid, F64(turn) * 7.3, F64(tilt) * 90.0 / 128.0)
}

const solid = Material { color: [250, 240, 200], opacity: unit }
const faint = Material { color: [10, 200, 90], opacity: unit / 3 }

test "skipping changes no pixel where opaque stretches cross words and bands" {
  set_time_limit(120s)
  grid = Grid.filled_by([200, 11, 4], [fixtures.rock, solid, faint], ([x, y, z]) => {
    u16((x / [70, 9, 2, 1][z] + y / 4 + z) % 3)
  })

  expect_same_as_plain(grid, each(0.0, 21.0, 45.0, 200.0), each(0.0, 33.0, -70.0))
}

test "samples that are transparent, or behind opaque pixels, are never looked at" {
  // A shell of bone, in rock, around a core. Looking up the rock's paint or the core's would panic.
  grid = Grid.filled_by([14, 14, 14], [solid, fixtures.rock, faint], at => {
    match at.map(place => min(place, 13 - place)).min() else 0 {
      0 => 1
      1..=5 => 0
      else => 2
    }
  })

  view = View(grid.extent, each(0.0, 30.0, 100.0), each(0.0, 20.0, -80.0))
  expect fast_sheared_image(grid, view, Palette([solid], view))
    == plain_sheared_image(grid, view, Palette(grid.materials, view))
}
