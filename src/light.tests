import ./fixtures

fn facing_of(change: [Int; 3]) -> Facing {
  [x, y, z] = change
  u16(facings_of([F32(x); lanes], [F32(y); lanes], [F32(z); lanes])[0])
}

type Change = Int where -65_535 <= it <= 65_535

test "floats give the same facing as whole numbers" (x: Change, y: Change, z: Change, limit: u8) {
  changes: [[Int; 3]] = [[x, y, z], [x % (Int(limit) + 1), y % 4, z % 33]]
  for change in changes { expect facing_of(change) == fixtures.facing_of(change) }
}

test "a lean is rounded exactly on either side of each half" {
  set_time_limit(120s)
  for main in List.filled_by(1000, n => 65_535 - n) + List.filled_by(2047, n => 32 * n + 32) {
    for change in 0..4 {
      (sign, nearer) = (1 - change / 2 * 2, change % 2)
      sideways = List.filled_by(lanes, k => (main * (2 * k + 1)).ceil_div(32) - nearer)
      var ys = [F32(0); lanes], zs = [F32(0); lanes]
      for k, side in sideways { (ys[k], zs[k]) = (F32(side), F32(-side)) }
      for k, facing in facings_of([F32(sign * main); lanes], ys, zs) {
        expect facing == fixtures.facing_of([sign * main, sideways[k], -sideways[k]])
      }
    }
  }
}

test "a facing is within 3 degrees of the change in density" (x: i16, y: i16, z: i16) {
  facing = facing_of([x, y, z])
  expect facing == facing_of([-Int(x), -Int(y), -Int(z)])
  if vec3(F64(x), F64(y), F64(z)).normalize() is some(exact) {
    expect direction_of(facing).dot(exact).abs() > F64(3).to_radians().cos()
  } else {
    expect facing == unlit
  }
}

test "a sample faces across its six neighbors" {
  around = Surroundings {
    is_wide: false,
    along: 0,
    line: [2, 50, 6],
    first: Neighbors { before: [0, 1, 0], after: [0, 9, 0] },
    second: Neighbors { before: [10, 10, 10], after: [26, 26, 26] },
  }

  expect around.facings(1)[0] == facing_of([4, 8, 16])
  expect around.facings(1)[1] == facing_of([-50, 0, 16])
}

test "the lamp turns with the viewer, and leaves nothing black" {
  (along_x, along_z) = (facing_of([1, 0, 0]), facing_of([0, 0, 1]))
  front = brightnesses(View([1, 1, 1], 0.0, 0.0))
  side = brightnesses(View([1, 1, 1], 90.0, 0.0))
  expect front[along_z] > front[along_x] and side[along_x] == front[along_z]
  expect front[unlit] == full_brightness and front.all(brightness => brightness >= 90)
}
