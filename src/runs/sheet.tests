import sim
import ../fixtures { rock }
import ../transfer { Material }
import ../pgm { Format }

// Densities 0 and 2 are transparent, so not everything above the faintest one is visible.
fn sheet_of(width: Side, densities: List<u16>) -> Sheet {
  bone = Material { color: [255; 3], opacity: 1 }
  format = Format { width, height: densities.size / width, max_density: 3 }
  Sheet.of(pgm.decode(pgm.encode(format, densities)), Legend([rock, bone, rock, bone]), none)
}

test "only the visible runs are kept" {
  sheet = sheet_of(4, [1, 3, 2, 1, 0, 2, 0, 0, 0, 3, 3, 3])
  expect sheet.samples.map(sample => sample.material) == [1, 3, 1, 3, 3, 3]
  expect sheet.line(0) == [Run { start: 0, end: 2, first: 0 }, Run { start: 3, end: 4, first: 2 }]
  expect sheet.line(1).is_empty()
  expect sheet.line(2) == [Run { start: 1, end: 4, first: 3 }]
}

test "a table may hide every density" {
  format = Format { width: 2, height: 1, max_density: 65535 }
  sheet =
    Sheet.of(pgm.decode(pgm.encode(format, [0, 65535])), Legend(List.filled(65536, rock)), none)
  expect sheet.line(0).is_empty() and sheet.transposed().line(1).is_empty()
}

type SmallSide = Int where 1 <= it <= 40

test "transposing a sheet is the same as encoding the transposed slice" (
  width: SmallSide,
  height: SmallSide,
) {
  rows = List.filled_by(width * height, _ => u16(Sim.below(4)))
  columns = List.filled_by(width * height, i => rows[i % height * width + i / height])
  sheet = sheet_of(width, rows)
  expect sheet.transposed() == sheet_of(height, columns)
  expect sheet.transposed().transposed() == sheet
}
