// A made-up scan to try the program on: a small marine reptile in a lump of layered rock. Lengths
// here are in block widths, from the block's middle.
import random
import vectors { vec3 }
import ./pgm { Format, Side }

pub const bone_table = """
  # DENSITY OPACITY RED GREEN BLUE
  # Air is about 10 and rock is about 90, so both are transparent.
  125  0  235 195 140
  145  1  255 230 190
  190  1  255 240 215
  # Teeth are denser than bone.
  230  1  255 255 255

  """

pub const ghost_table = """
  # DENSITY OPACITY RED GREEN BLUE
  # This leaves a haze of the rock, to show how deep the bone lies.
   40  0       90 150 230
   70  0.001   90 150 230
  125  0.003  130 180 240
  126  0.003  235 195 140
  145  1      255 230 190
  190  1      255 240 215
  230  1      255 255 255

  """

const air = 10.0
const rock = 90.0
const bone = 185.0
const tooth = 240.0

type Point = vectors.Vec3<F64>

// A tapering rod with round ends.
data Rod { from: Point, to: Point, from_radius: F64, to_radius: F64, density: F64 = bone }

// The spine runs from the neck at 0 to the tail's tip at 1.
fn spine(t: F64) -> Point {
  vec3(-0.22 + 0.64 * t, -0.07 - 0.06 * (t * 5.0).sin(), 0.11 * (t * 5.5 - 1.2).sin() * t)
}

fn skeleton() -> List<Rod> {
  var rods = List<Rod>()
  for n in 0..34 {
    t = F64(n) / 34.0
    (at, radius) = (spine(t), 0.014 - 0.009 * t)
    rods.push(Rod { from: at, to: spine(t + 0.01), from_radius: radius, to_radius: 0.8 * radius })
    crest = at + vec3(0.01, -3.0 * radius, 0.0)
    rods.push(Rod { from: at, to: crest, from_radius: 0.005, to_radius: 0.003 })
    for side in [-1.0, 1.0] {
      if 3 <= n < 17 {
        add_rib(edit rods, at, side, 0.04 + 0.05 * (F64(n - 2) * 0.21).sin())
      }

      if n == 2 or n == 18 { add_paddle(edit rods, at, side) }
    }
  }

  add_skull(edit rods, spine(0.0))
  rods
}

// Joins points of a curve, which runs from 0 to 1.
fn add_curve(edit rods: List<Rod>, radius: F64, curve: fn(F64) -> Point) {
  for n in 0..12 {
    (from, to) = (curve(F64(n) / 12.0), curve(F64(n + 1) / 12.0))
    rods.push(Rod { from, to, from_radius: radius, to_radius: radius })
  }
}

fn add_rib(edit rods: List<Rod>, root: Point, side: F64, size: F64) {
  add_curve(edit rods, 0.004, t => {
    root + vec3(0.3 * t, 1.0 - (2.6 * t).cos(), side * (2.6 * t).sin()).scale(size)
  })
}

fn add_paddle(edit rods: List<Rod>, root: Point, side: F64) {
  shoulder = root + vec3(0.0, 0.09, side * 0.05)
  wrist = shoulder + vec3(0.01, 0.06, side * 0.05)
  rods.push(Rod { from: root, to: shoulder, from_radius: 0.005, to_radius: 0.012 })
  rods.push(Rod { from: shoulder, to: wrist, from_radius: 0.007, to_radius: 0.012 })
  for finger in 0..4 {
    step = vec3(0.007 * F64(finger) - 0.004, 0.017 - 0.001 * F64(finger), side * 0.012)
    for joint in 1..6 {
      from = wrist + step.scale(F64(joint))
      rods.push(Rod { from, to: from + step.scale(0.45), from_radius: 0.005, to_radius: 0.004 })
    }
  }
}

fn add_skull(edit rods: List<Rod>, neck: Point) {
  (brow, snout) = (neck + vec3(-0.04, -0.01, 0.0), neck + vec3(-0.2, 0.01, 0.0))
  chin = neck + vec3(-0.18, 0.085, 0.0)
  rods.push(Rod { from: neck, to: brow, from_radius: 0.014, to_radius: 0.024 })
  rods.push(Rod { from: brow, to: snout, from_radius: 0.018, to_radius: 0.007 })
  for side in [-1.0, 1.0] {
    hinge = neck + vec3(-0.025, 0.035, side * 0.03)
    rods.push(Rod { from: brow, to: hinge, from_radius: 0.01, to_radius: 0.008 })
    add_curve(edit rods, 0.005, t => {
      brow + vec3(0.02 * (6.3 * t).cos() - 0.025, 0.02 * (6.3 * t).sin() + 0.01, side * 0.026)
    })

    for (tip, bite) in [(snout, 0.02), (chin, -0.02)] {
      rods.push(Rod { from: hinge, to: tip, from_radius: 0.008, to_radius: 0.005 })
      for n in 4..10 {
        from = hinge.mix(tip, F64(n) / 9.0)
        to = from + vec3(0.0, bite, 0.0)
        rods.push(Rod { from, to, from_radius: 0.0045, to_radius: 0.001, density: tooth })
      }
    }
  }
}

// Returns how far outside the rod a point is.
fn Rod.distance(self, point: Point) -> F64 {
  span = @to - @from
  t = ((point - @from).dot(span) / span.length_squared()).clamp(0.0, 1.0)
  (point - @from.mix(@to, t)).length() - (@from_radius + t * (@to_radius - @from_radius))
}

pub type Specimen { pub readonly format: Format, pub readonly depth: Side, rods: List<Rod> }

pub fn Specimen.new(width: Side) -> Specimen {
  side = (width * 3).ceil_div(5)
  Specimen {
    format: Format { width, height: side, max_density: 255 },
    depth: side,
    rods: skeleton(),
  }
}

// A scanner blurs an edge over about two samples.
fn Specimen.share_inside(self, distance: F64) -> F64 {
  (0.5 - 0.5 * distance * F64(@format.width)).clamp(0.0, 1.0)
}

fn Specimen.rock_density(self, point: Point) -> F64 {
  lumps = 0.012 * (point.x * 17.0 + point.z * 9.0).sin() * (point.y * 21.0 + 1.0).sin()
  corner = (point.abs() - vec3(0.39, 0.19, 0.19)).max(vec3(0.0, 0.0, 0.0))
  layers = 8.0 * (point.y * 70.0 + point.x * 12.0).sin()
  air + (rock + layers - air) * @share_inside(corner.length() - 0.09 + lumps)
}

pub fn Specimen.slice_file(self, z: Int) -> List<u8> {
  (width, height) = (@format.width, @format.height)
  step = 1.0 / F64(width)
  var noise = random.stream(1, z), densities = List<u16>()
  for y in 0..height {
    start = vec3(F64(-width / 2), F64(y - height / 2), F64(z - @depth / 2)).scale(step)
    nearby = @rods.filter(rod => {
      reach = max(rod.from_radius, rod.to_radius) + step
      (low, high) = (rod.from.min(rod.to), rod.from.max(rod.to))
      low.y - reach < start.y < high.y + reach and low.z - reach < start.z < high.z + reach
    })

    for x in 0..width {
      point = start + vec3(F64(x) * step, 0.0, 0.0)
      around = @rock_density(point)
      var density = around
      for rod in nearby {
        density = max(density, around + (rod.density - around) * @share_inside(rod.distance(point)))
      }

      densities.push(u16((density + 10.0 * noise.float() - 5.0).to_int_clamped(0, 255)))
    }
  }

  pgm.encode(@format, densities)
}
