import sim
import ./pgm { Format }

// Densities 0 and 2 are transparent, so not everything above the faintest one is visible.
const is_visible = [false, true, false, true]

fn slice_of(width: Side, densities: List<u16>) -> Slice {
  Slice { format: Format { width, height: densities.size / width, max_density: 3 }, densities }
}

test "only the visible runs are kept" {
  sheet = Sheet.of(slice_of(4, [1, 3, 2, 1, 0, 2, 0, 0, 0, 3, 3, 3]), is_visible)
  expect sheet.samples.map(sample => sample.density) == [1, 3, 1, 3, 3, 3]
  expect sheet.line(0) == [Run { start: 0, end: 2, first: 0 }, Run { start: 3, end: 4, first: 2 }]
  expect sheet.line(1).is_empty()
  expect sheet.line(2) == [Run { start: 1, end: 4, first: 3 }]
}

test "a table may hide every density" {
  format = Format { width: 2, height: 1, max_density: 65535 }
  sheet = Sheet.of(Slice { format, densities: [0, 65535] }, List.filled(65536, false))
  expect sheet.line(0).is_empty() and sheet.transposed().line(1).is_empty()
}

type SmallSide = Int where 1 <= it <= 40

test "transposing a sheet is the same as encoding the transposed slice" (
  width: SmallSide,
  height: SmallSide,
) {
  rows = List.filled_by(width * height, _ => u16(Sim.below(4)))
  columns = List.filled_by(width * height, i => rows[i % height * width + i / height])
  sheet = Sheet.of(slice_of(width, rows), is_visible)
  expect sheet.transposed() == Sheet.of(slice_of(height, columns), is_visible)
  expect sheet.transposed().transposed() == sheet
}
