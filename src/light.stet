// Lighting, which shows a bone's shape. A sample faces the way in which the density changes
// fastest. That's worked out once, and stored as a small code, so a view only has to light each
// code.
import vectors { vec3 }
import ./pgm { Slice }
import ./view { View }

// Opposite directions are lit alike, and share a code. It says which axis is nearest, and how far
// the direction leans toward each of the other two, in this many steps either way.
const steps = 16
const leans = 2 * steps + 1
const facing_count = 1 + 3 * leans * leans

pub type Facing = u16 where it < facing_count

// A sample that faces no way keeps the table's color.
pub const unlit: Facing = 0

// A slice, and its neighbors in the stack.
pub data Surroundings { before: read Slice, slice: read Slice, after: read Slice }

pub fn Surroundings.facing(self, x: Int, y: Int) -> Facing {
  facing_of([
    density(@slice, x + 1, y) - density(@slice, x - 1, y),
    density(@slice, x, y + 1) - density(@slice, x, y - 1),
    density(@after, x, y) - density(@before, x, y),
  ])
}

// There's nothing outside the scan, so a bone that's cut off by its edge has a flat end.
inline fn density(slice: Slice, x: Int, y: Int) -> Int {
  (width, height) = (slice.format.width, slice.format.height)
  if 0 <= x < width and 0 <= y < height { slice.densities[y * width + x] } else { 0 }
}

pub inline fn facing_of(change: [Int; 3]) -> Facing {
  [x, y, z] = change
  (axis, main, first, second) = if x.abs() >= max(y.abs(), z.abs()) {
    (0, x, y, z)
  } else if y.abs() >= z.abs() {
    (1, y, z, x)
  } else {
    (2, z, x, y)
  }

  if main == 0 { return unlit }
  u16(1 + (axis * leans + lean(first, main)) * leans + lean(second, main))
}

// Rounds `steps * sideways / main`, and adds `steps` so that it isn't negative.
inline fn lean(sideways: Int, main: Int) -> Int {
  (2 * steps * sideways + leans * main) / (2 * main)
}

fn direction_of(facing: Facing) -> vectors.Vec3<F64> {
  require facing != unlit

  code = Int(facing) - 1
  (main, first, second) = (F64(steps), F64(code / leans % leans - steps), F64(code % leans - steps))
  direction = match code / (leans * leans) {
    0 => vec3(main, first, second)
    1 => vec3(second, main, first)
    else => vec3(first, second, main)
  }

  direction.normalize_or_zero()
}

pub const full_brightness = 256
pub type Brightness = u32 where it <= full_brightness
const ambient = 0.35

// Returns the brightness of each facing, under a lamp over the viewer's left shoulder.
pub fn brightnesses(view: View) -> List<Brightness> {
  lamp = (view.forward + view.right.scale(0.4) + view.down.scale(0.6)).normalize_or_zero()
  List.filled_by(facing_count, facing => {
    if facing == unlit { return full_brightness }
    share = ambient + (1.0 - ambient) * direction_of(u16(facing)).dot(lamp).abs()
    u32((share * F64(full_brightness)).round().to_int() else panic("a direction is finite"))
  })
}
