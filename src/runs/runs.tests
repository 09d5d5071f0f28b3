import ../plain
import ../legend
import ../fixtures { Grid }
import ../transfer { Material }
import ../view { Tilt, Turn }

fn fast_sheared_image(grid: Grid, view: View, palette: Palette) -> Patch {
  var scanned = grid.encoded()
  scanned.prepare_for(view.axis)
  plain.whole(sheared_image(layer.all_across(scanned, view.axis), view, palette), view)
}

fn expect_same_as_plain(grid: Grid, turn: Turn, tilt: Tilt) {
  view = View(grid.extent, turn, tilt)
  expect fast_sheared_image(grid, view, Palette(legend.Legend(grid.materials).materials, view))
    == plain.sheared_image(grid, view)
}

test "skipping runs never changes a pixel" (turn: i16, tilt: i8, is_lit: Bool) {
  grid = Grid { ..fixtures.any_grid(), is_lit }
  expect_same_as_plain(grid, F64(turn) * 7.3, fixtures.tilt_of(tilt))
}

const solid = Material { color: [250, 240, 200], opacity: blend.unit }
const faint = Material { color: [10, 200, 90], opacity: blend.unit / 3 }

test "skipping changes no pixel where opaque stretches cross words and bands" {
  set_time_limit(120s)
  grid = Grid.filled_by([200, 11, 4], [fixtures.rock, solid, faint], ([x, y, z]) => {
    u16((x / [70, 9, 2, 1][z] + y / 4 + z) % 3)
  })

  expect_same_as_plain(grid, each(0.0, 21.0, 45.0, 200.0), each(0.0, 33.0, -70.0))
}

test "samples that are transparent, or behind opaque pixels, are never looked at" {
  // A shell of bone, in rock, around a core. Looking up the rock's paint or the core's would panic.
  grid = Grid.filled_by([14, 14, 14], [solid, fixtures.rock, faint], at => {
    match at.map(place => min(place, 13 - place)).min() else 0 {
      0 => 1
      1..=5 => 0
      else => 2
    }
  })

  view = View(grid.extent, each(0.0, 30.0, 100.0), each(0.0, 20.0, -80.0))
  expect fast_sheared_image(grid, view, Palette([solid], view)) == plain.sheared_image(grid, view)
}
