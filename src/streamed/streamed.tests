import system { FakeDisk }
import ../blend { unit }
import ../fixtures { Grid }
import ../plain
import ../transfer { Material }
import ../view { Tilt, Turn }

with Fs, Disk, FileInfo, FileControl = FakeDisk.new()

fn expect_same_as_plain(grid: Grid, turn: Turn, tilt: Tilt) {
  view = View(grid.extent, turn, tilt)
  expect sheared_images(grid.scan(), [view]) == [plain.sheared_image(grid, view)]
}

test "streaming the slices never changes a pixel" (turn: i16, tilt: i8, is_lit: Bool) {
  grid = Grid { ..fixtures.any_grid(), is_lit }
  expect_same_as_plain(grid, F64(turn) * 7.5, fixtures.tilt_of(tilt))
}

test "skipping changes no pixel where whole vectors are transparent or hidden" {
  set_time_limit(120s)
  solid = Material { color: [250, 240, 200], opacity: unit }
  faint = Material { color: [10, 200, 90], opacity: unit / 3 }
  grid = Grid.filled_by([150, 19, 4], [fixtures.rock, solid, faint], ([x, y, z]) => {
    u16((x / [50, 37, 2, 41][z] + y / 4 + z) % 3)
  })

  expect_same_as_plain(grid, each(0.0, 21.0, 200.0), each(0.0, 33.0))
}
