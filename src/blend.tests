test "half-clear red in front of solid blue" {
  front = add_behind(empty, paint_of([200, 0, 0], unit / 2))
  expect not is_opaque(front)
  both = add_behind(front, paint_of([0, 0, 100], unit))
  expect is_opaque(both)
  expect color_of(both) == [100, 0, 50]
}

// Checks a column against the same blend in real numbers.
fn expect_near_exact(column: [(Color, Level)]) {
  var pixel = empty, exact = [0.0; 3], light = 1.0
  for (color, coverage) in column {
    pixel = add_behind(pixel, paint_of(color, coverage))
    fraction = F64(coverage) / F64(unit)
    for k in 0..3 { exact[k] += light * fraction * F64(color[k]) }
    light *= 1.0 - fraction
  }

  for k in 0..3 { expect (F64(color_of(pixel)[k]) - exact[k]).abs() < 1.0 }
}

test "a blend is within one level of the exact one" (column: List<(Color, Level)>) {
  expect_near_exact(column)
}

test "rounding doesn't build up over thousands of faint samples" {
  faint: (Color, Level) = ([250, 130, 7], each(1, 50, 500, 5000))
  expect_near_exact(List.filled(4000, faint))
}
