import ./pgm { Format }

test "a facing is within 3 degrees of the change in density" (x: i16, y: i16, z: i16) {
  facing = facing_of([x, y, z])
  expect facing == facing_of([-Int(x), -Int(y), -Int(z)])
  if vec3(F64(x), F64(y), F64(z)).normalize() is some(exact) {
    expect direction_of(facing).dot(exact).abs() > F64(3).to_radians().cos()
  } else {
    expect facing == unlit
  }
}

test "a sample faces across its six neighbors" {
  format = Format { width: 3, height: 3, max_density: 255 }
  before = Slice { format, densities: List.filled(9, u16(10)) }
  slice = Slice { format, densities: [0, 1, 0, 2, 50, 6, 0, 9, 0] }
  after = Slice { format, densities: List.filled(9, u16(26)) }
  around = Surroundings { before, slice, after }
  expect around.facing(1, 1) == facing_of([4, 8, 16])
  expect around.facing(2, 1) == facing_of([-50, 0, 16])
}

test "the lamp turns with the viewer, and leaves nothing black" {
  (along_x, along_z) = (facing_of([1, 0, 0]), facing_of([0, 0, 1]))
  front = brightnesses(View([1, 1, 1], 0.0, 0.0))
  side = brightnesses(View([1, 1, 1], 90.0, 0.0))
  expect front[along_z] > front[along_x] and side[along_x] == front[along_z]
  expect front[unlit] == full_brightness and front.all(brightness => brightness >= 90)
}
