import ./fixtures

test "a slice across any axis has the visible samples that lie there" (axes: [Axis; 3]) {
  grid = fixtures.any_grid()
  var scanned = grid.block()
  for axis in axes {
    scanned.prepare_for(axis)
    for slice in 0..grid.extent[axis.index] {
      for number in -1..=grid.extent[axis.stacked] {
        var at = [0; 3], expected = List<(Int, u16)>()
        at[axis.index] = slice
        at[axis.stacked] = number
        for place in 0..grid.extent[axis.along] {
          at[axis.along] = place
          density = grid.density(at) else continue
          if grid.materials[density].opacity > 0 { expected.push((place, density)) }
        }

        expect places_in(scanned.line(axis, slice, number)) == expected
      }
    }
  }
}

fn places_in(line: Line) -> List<(Int, u16)> {
  line.runs.flat_map(run => {
    List.filled_by(run.end - run.start, i => (run.start + i, line.samples[run.first + i].density))
  })
}
