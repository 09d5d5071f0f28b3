// Lighting, which shows a bone's shape. A sample faces the way in which the density changes
// fastest. That's worked out once, and stored as a small code, so a view only has to light each
// code.
import vectors { vec3 }
import ./pgm { density_at }
import ./raw { Widened, lanes }
import ./view { Axis, View }

// Opposite directions are lit alike, and share a code. It says which axis is nearest, and how far
// the direction leans toward each of the other two, in this many steps either way.
const steps = 16
const leans = 2 * steps + 1
const facing_count = 1 + 3 * leans * leans

pub type Facing = u16 where it <= facing_count

// A sample that faces no way keeps the table's color.
pub const unlit: Facing = 0

// This marks a place that has no sample, and so no paint at all.
pub const absent: Facing = facing_count

// A line of samples, and the four lines beside it. There's nothing outside the scan, so a line
// there is all zeros, and a bone that's cut off by the scan's edge has a flat end.
pub data Surroundings {
  is_wide: Bool,
  along: vectors.Axis,
  line: [u8],
  first: Neighbors,  // These are across the other two axes, in the order x, y, z.
  second: Neighbors,
}

pub data Neighbors { before: [u8], after: [u8] }

// Gathers a line of a slice across the axis, and those beside it. `line_at` takes a slice and the
// number of a line in it.
pub inline fn Surroundings.gather(
  axis: Axis,
  along: vectors.Axis,
  is_wide: Bool,
  slice: Int,
  number: Int,
  line_at: fn(Int, Int) -> [u8],
) -> Surroundings {
  across = Neighbors { before: line_at(slice - 1, number), after: line_at(slice + 1, number) }
  beside = Neighbors { before: line_at(slice, number - 1), after: line_at(slice, number + 1) }
  Surroundings {
    is_wide,
    along,
    line: line_at(slice, number),
    first: if axis == :z { beside } else { across },
    second: if axis == :z { across } else { beside },
  }
}

// A sample's facing depends only on its six neighbors, and not on what was skipped around it.
pub spec fn Surroundings.facing_at(self, at: Int) -> raw.Short {
  opaque

  ahead = change_at(@line, at - 1, @line, at + 1, @is_wide)
  first = change_at(@first.before, at, @first.after, at, @is_wide)
  second = change_at(@second.before, at, @second.after, at, @is_wide)
  match @along {
    0 => facing_toward(ahead, first, second)
    1 => facing_toward(first, ahead, second)
    else => facing_toward(first, second, ahead)
  }
}

spec fn change_at(before: [u8], from: Int, after: [u8], to: Int, is_wide: Bool) -> F32 {
  F32(i32(density_at(after, is_wide, to) - density_at(before, is_wide, from)))
}

// Returns the facings of the samples from `at` on.
pub inline fn Surroundings.facings(self, at: Size) -> Widened {
  claim every k in 0..lanes { result[k] == @facing_at(at + k) }

  ahead = change_between(@line, at - 1, @line, at + 1, @is_wide)
  first = change_between(@first.before, at, @first.after, at, @is_wide)
  second = change_between(@second.before, at, @second.after, at, @is_wide)
  (x, y, z) = in_axis_order(@along, ahead, first, second)
  facings_of(x, y, z)
}

// Fills `out` with the facings of the samples from `at` on. It has to hold whole vectors.
pub simd fn Surroundings.fill(self, at: Size, edit out: [u16]) {
  require out.size % lanes == 0
  claim every i in 0..out.size { out[i] == @facing_at(at + i) }

  // Most vectors have a neighbor at each end, and need no padding.
  size = 1 + Int(@is_wide)
  from = min(if at == 0 { lanes } else { 0 }, out.size)
  to = ((@line.size / size - 1 - at) / lanes * lanes).clamp(from, out.size)
  if from < to {
    (start, end) = ((at + from) * size, (at + to) * size)
    ahead = Neighbors {
      before: @line[start - size..end - size],
      after: @line[start + size..end + size],
    }

    (x, y, z) = in_axis_order(@along, ahead, @first.part(start, end), @second.part(start, end))
    if @is_wide {
      fill_between(x, y, z, true, edit out[from..to])
    } else {
      fill_between(x, y, z, false, edit out[from..to])
    }
  }

  var i = if from > 0 { 0 } else { to }
  prove every j in from..to { out[j] == @facing_at(at + j) }
  while i < out.size {
    invariant every j in 0..out.size {
      if j < i or from <= j < to { out[j] == @facing_at(at + j) }
    }

    raw.store(@facings(at + i), edit out[i..i + lanes])
    i = max(i + lanes, to)
  }
}

inline fn Neighbors.part(self, start: Int, end: Int) -> Neighbors {
  Neighbors { before: @before[start..end], after: @after[start..end] }
}

inline fn in_axis_order<T: Any>(
  along: vectors.Axis,
  take ahead: T,
  take first: T,
  take second: T,
) -> (T, T, T) {
  match along {
    0 => (ahead, first, second)
    1 => (first, ahead, second)
    else => (first, second, ahead)
  }
}

spec fn facing_between(x: Neighbors, y: Neighbors, z: Neighbors, is_wide: Bool, at: Int) -> Int {
  facing_toward(
    change_at(x.before, at, x.after, at, is_wide),
    change_at(y.before, at, y.after, at, is_wide),
    change_at(z.before, at, z.after, at, is_wide),
  )
}

inline fn fill_between(x: Neighbors, y: Neighbors, z: Neighbors, is_wide: Bool, edit out: [u16]) {
  proved require out.size % lanes == 0
  claim every i in 0..out.size { out[i] == facing_between(x, y, z, is_wide, i) }

  size = if is_wide { 2 * out.size } else { out.size }
  (xs, ys, zs) = (x.part(0, size), y.part(0, size), z.part(0, size))
  for n in 0..out.size / lanes {
    at = n * lanes
    facings = facings_of(xs.change(at, is_wide), ys.change(at, is_wide), zs.change(at, is_wide))
    raw.store(facings, edit out[at..at + lanes])
  }
}

inline fn Neighbors.change(self, at: Size, is_wide: Bool) -> Changes {
  claim every k in 0..lanes {
    identical(result[k], change_at(@before, at + k, @after, at + k, is_wide))
  }

  change_of(raw.densities(@before, is_wide, at), raw.densities(@after, is_wide, at))
}

pub type Changes = [F32; lanes]

inline fn change_between(before: [u8], from: Int, after: [u8], to: Int, is_wide: Bool) -> Changes {
  claim every k in 0..lanes {
    identical(result[k], change_at(before, from + k, after, to + k, is_wide))
  }

  change_of(raw.padded_densities(before, is_wide, from), raw.padded_densities(after, is_wide, to))
}

pub inline fn change_of(before: Widened, after: Widened) -> Changes {
  var changes = [F32(0); lanes]
  for k in 0..lanes { changes[k] = F32(i32(after[k]) - i32(before[k])) }
  changes
}

// A lean is `steps * sideways / main`, rounded with halves going up. Floats give exactly that: a
// ratio of 16-bit changes that isn't on a half is at least 2^-17 from one, its error is below
// 2^-18, and this nudge is between the two.
const nudge: F32 = 1.0 / 262_144.0

// Adding this rounds a small float to a whole number, which is then in the low bits of the sum.
const rounder: F32 = 12_582_912.0

pub inline fn facings_of(x: Changes, y: Changes, z: Changes) -> Widened {
  claim every k in 0..lanes { result[k] == facing_toward(x[k], y[k], z[k]) }

  var facings: Widened = [0; lanes]
  for k in 0..lanes { facings[k] = facing_toward(x[k], y[k], z[k]) }
  facings
}

inline fn facing_toward(x: F32, y: F32, z: F32) -> raw.Short {
  is_y = y.abs() >= z.abs()
  other = if is_y { y } else { z }
  is_x = x.abs() >= other.abs()
  main = if is_x { x } else { other }
  first = if is_x { y } else if is_y { z } else { x }
  second = if is_x { z } else if is_y { x } else { y }
  upright = if is_x {
    upright_facing(0)
  } else if is_y {
    upright_facing(1)
  } else {
    upright_facing(2)
  }

  scale = F32(steps) / main
  first_lean = (first.mul_add(scale, nudge) + rounder) - rounder
  code = (second.mul_add(scale, nudge) + rounder) + first_lean.mul_add(F32(leans), upright)
  if main == 0.0 { u32(unlit) } else { code.bits() & 0xffff }
}

inline fn upright_facing(axis: Int) -> F32 { F32(1 + (axis * leans + steps) * leans + steps) }

fn direction_of(facing: Facing) -> vectors.Vec3<F64> {
  require facing != unlit

  code = Int(facing) - 1
  (main, first, second) = (F64(steps), F64(code / leans % leans - steps), F64(code % leans - steps))
  direction = match code / (leans * leans) {
    0 => vec3(main, first, second)
    1 => vec3(second, main, first)
    else => vec3(first, second, main)
  }

  direction.normalize_or_zero()
}

pub const full_brightness = 256
pub type Brightness = u32 where it <= full_brightness
const ambient = 0.35

// Returns the brightness of each facing, under a lamp over the viewer's left shoulder.
pub fn brightnesses(view: View) -> List<Brightness> {
  lamp = (view.forward + view.right.scale(0.4) + view.down.scale(0.6)).normalize_or_zero()
  List.filled_by(facing_count, facing => {
    if facing == unlit { return full_brightness }
    share = ambient + (1.0 - ambient) * direction_of(u16(facing)).dot(lamp).abs()
    u32((share * F64(full_brightness)).round().to_int() else panic("a direction is finite"))
  })
}
