import sim
import system { FakeDisk }
import ../blend { Level, unit }
import ../fixtures { Grid }
import ../plain
import ../transfer { Material }
import ../view { View }

with Fs, Disk, FileInfo, FileControl = FakeDisk.new()

// Draws those of the turns that can be in a group with the first.
fn expect_same_as_plain(grid: Grid, turns: [F64], tilt: F64, part_count: Size) {
  var views = List<View>()
  for turn in turns {
    view = View(grid.extent, turn, tilt)
    if views.is_empty() or group.can_join(views, view) { views.push(view) }
  }

  scan = grid.scan()
  var whole = Volume.read(scan)
  whole.prepare_for(views[0].axis)
  together = Group(views, scan.legend, grid.is_lit)
  images = sheared_images(whole, together, part_count)

  // A slip in a faint sample seldom changes a color, so the sums are compared too.
  var rows = List.filled(views.size, List<List<Sums>>())
  for part in 0..part_count {
    blend_part(whole, together, part, part_count, (n, row) => rows[n].push(copy row))
  }

  for n, view in views {
    drawn = plain.whole(images.patch(n), view)
    for i, pixel in plain.sums(grid, view) {
      expect drawn.pixels[i] == picture.rgb_of(plain.color_of(pixel))
      var x = i % drawn.width, y = i / drawn.width
      if images.is_transposed { swap(edit x, edit y) }
      for c in 0..4 { expect sum_at(rows[n][y], x, c) == pixel[c] }
    }
  }
}

test "blending views together never changes a pixel" (turn: i16, tilt: i8, is_lit: Bool) {
  first = F64(turn) * 7.5
  turns = [first, -first, 180.0 - first, first + F64(Sim.below(90) - 45)]
  grid = Grid { ..fixtures.any_grid(), is_lit }
  expect_same_as_plain(grid, turns, fixtures.tilt_of(tilt), 1 + Sim.below(3))
}

test "a full group changes no pixel across the edges of its segments and bands" {
  set_time_limit(120s)

  // The fourth opacity is faint in some of the views, and not in the others.
  opacities: [Level] = [0, 300, group.max_faint / 2, group.max_faint, unit]
  materials = opacities.map(level => Material { color: [255, u8(level % 251), 3], opacity: level })
  extent: view.Extent = each([150, 4, 6], [2, 3 * band_rows, 20])
  grid = Grid.filled_by(extent, materials, ([x, y, z]) => {
    match (x / 45 + y / 9 + z / 3) % 4 {
      0 => 0
      1 => u16((x * x + y + z * x) % 29 / 7)
      else => u16(1 + (x * y + x / 3 + z) % 2)
    }
  })

  turns = List.filled_by(9, n => F64(10 * n - 40))
  expect_same_as_plain(Grid { ..grid, is_lit: true }, turns, each(20.0, -33.0), 2)
}

test "nothing is left over from a line that started farther left" {
  haze = Material { color: [90, 150, 230], opacity: 5000 }
  grid = Grid.filled_by([40, 8, 3], [fixtures.rock, haze], ([x, y, _]) => u16(Int(y < 3 or x > 35)))
  expect_same_as_plain(grid, [-20.0, 20.0], 0.0, 1)
}

test "a group whose slants and shades fill every lane changes no pixel" {
  haze = Material { color: [255, 150, 230], opacity: 20_000 }
  grid = Grid.filled_by([5, 4, 3], [fixtures.rock, haze, haze], ([x, y, z]) => u16((x * y + z) % 3))

  // The first eight have six slants, so the last has no room.
  turns = [5.0, -5.0, 10.0, -10.0, 15.0, 20.0, 25.0, 30.0, -30.0]
  expect_same_as_plain(Grid { ..grid, is_lit: true }, turns, 20.0, 1)
}
