import sim

test "a transposed slice has the columns as its rows" (is_wide: Bool) {
  (width, height) = (sim.one_of([1, 7, 64, 97]), sim.one_of([1, 63, 64, 70]))
  format = Format { width, height, max_density: if is_wide { 65_535 } else { 255 } }
  seed = Sim.below(1000)
  rows =
    List.filled_by(width * height, i => u16((seed + i * i / 7) % (Int(format.max_density) + 1)))
  columns = List.filled_by(width * height, i => rows[i % height * width + i / height])

  turned = transposed(pgm.decode(pgm.encode(format, rows)), List.filled(5000, u8(9)))
  expected = pgm.decode(pgm.encode(Format { ..format, width: height, height: width }, columns))
  expect turned.format == expected.format and turned.body() == expected.body()
}
