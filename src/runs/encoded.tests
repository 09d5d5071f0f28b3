import ../fixtures { Grid }
import ../transfer { Material }

test "a slice across any axis has the visible samples that lie there" (
  axes: [Axis; 3],
  is_lit: Bool,
) {
  grid = Grid { ..fixtures.any_grid(), is_lit }
  var scanned = grid.encoded()
  for axis in axes {
    scanned.prepare_for(axis)
    for slice in 0..grid.extent[axis.index] {
      for number in -1..=grid.extent[axis.stacked] {
        var at = [0; 3], expected = List<(Int, Material, u16)>()
        at[axis.index] = slice
        at[axis.stacked] = number
        for place in 0..grid.extent[axis.along] {
          at[axis.along] = place
          density = grid.density(at) else continue
          if grid.materials[density].opacity > 0 {
            expected.push((place, grid.materials[density], grid.facing(at)))
          }
        }

        expect places_in(scanned.line(axis, slice, number), scanned.legend) == expected
      }
    }
  }
}

fn places_in(line: RunLine, key: Legend) -> List<(Int, Material, u16)> {
  line.runs.flat_map(run => {
    List.filled_by(run.end - run.start, i => {
      sample = line.samples[run.first + i]
      (run.start + i, key.materials[sample.material], sample.facing)
    })
  })
}
