// The table that gives each density its opacity and color. Each line of its file is a point, and
// the densities between two points fade evenly from one to the other.
import ./blend { Color, Level }

pub data Material { color: Color, opacity: Level }

// A material's opacity is rounded, so `is_clear` says whether the table really gave it as 0.
data Point { density: u16, material: Material, is_clear: Bool }

pub type Table { points: List<Point> }
  claim @points.size > 0
  claim every i in 0..@points.size {
    every j in i + 1..@points.size { @points[i].density < @points[j].density }
  }

pub table Mistake | message: Str {
  bad_fields      | "expected DENSITY OPACITY, or DENSITY OPACITY RED GREEN BLUE"
  bad_density     | "a density should be a whole number from 0 to 65535"
  bad_opacity     | "an opacity should be a number from 0 to 1"
  bad_color       | "red, green and blue should be whole numbers from 0 to 255"
  out_of_order    | "each density should be higher than the one before it"
}

pub type Problem = no_points | at_line(Int, Mistake)

const white: Color = [255; 3]

pub fn parse(text: Str) -> Table {
  var points = List<Point>()
  for index, line in text.replace("\r\n", "\n").replace("\r", "\n").lines() {
    (content, _) = line.cut('#')
    if content.is_blank() { continue }
    point = parse_point(content.words().list()) catch mistake {
      fail Problem.at_line(index + 1, mistake)
    }

    if points.last() is some(previous) and previous.density >= point.density {
      fail Problem.at_line(index + 1, :out_of_order)
    }

    points.push(point)
  }

  if points.is_empty() { fail Problem.no_points }
  Table { points }
}

fn parse_point(fields: [Str]) -> Point {
  color = match fields {
    [_, _] => white
    [_, _, red, green, blue] => [parse_channel(red), parse_channel(green), parse_channel(blue)]
    else => fail Mistake.bad_fields
  }

  number = fields[0].to_int() else fail Mistake.bad_density
  density = u16.of(number) else fail Mistake.bad_density
  material = Material { color, opacity: parse_opacity(fields[1]) }
  Point { density, material, is_clear: spells_zero(fields[1]) }
}

// This goes by the digits, since even a float rounds a small enough number to 0.
fn spells_zero(number: Str) -> Bool {
  not number.lower_ascii().cut('e').0.bytes.any(byte => byte is '1'..='9')
}

fn parse_channel(field: Str) -> u8 {
  number = field.to_int() else fail Mistake.bad_color
  u8.of(number) else fail Mistake.bad_color
}

fn parse_opacity(field: Str) -> Level {
  fraction = field.to_float() else fail Mistake.bad_opacity
  if not (0.0 <= fraction <= 1.0) { fail Mistake.bad_opacity }
  blend.level_of(fraction)
}

// Densities beyond the first or the last point look like that point.
pub fn Table.material(self, density: u16) -> Material {
  claim every point in @points {
    if point.density == density { result == point.material }
  }

  // Rock stays transparent: between two transparent points, and beyond one at either end.
  claim every i in 1..@points.size {
    if @points[i - 1].density <= density <= @points[i].density
        and @points[i - 1].material.opacity == 0
        and @points[i].material.opacity == 0 {
      result.opacity == 0
    }
  }

  claim if density <= @points[0].density { result == @points[0].material }
  claim if density >= @points[@points.size - 1].density {
    result == @points[@points.size - 1].material
  }

  next = @points.partition_point(point => point.density <= density)
  if next == 0 { return @points[0].material }
  below = @points[next - 1]
  if next == @points.size or below.density == density { return below.material }
  fade(below, @points[next], density)
}

fn fade(below: Point, above: Point, density: u16) -> Material {
  require below.density < density < above.density

  (from, to) = (below.material, above.material)
  (done, whole) = (Int(density - below.density), Int(above.density - below.density))
  var color = white
  for k in 0..3 {
    color[k] = u8(between(from.color[k], to.color[k], done, whole))
  }

  Material { color, opacity: u32(between(from.opacity, to.opacity, done, whole)) }
}

fn between(from: Int, to: Int, done: Int, whole: Int) -> Int {
  (from * (whole - done) + to * done + whole / 2) / whole
}

// Whether the table makes a density wholly transparent, and not just too faint to draw.
pub fn Table.is_clear(self, density: u16) -> Bool {
  // Each line reaches as far as its neighbors, and no line that has any opacity reaches this
  // density.
  claim result == every i, point in @points { point.is_clear or not @reaches(i, density) }

  next = @points.partition_point(point => point.density <= density)
  if next == 0 { return @points[0].is_clear }
  below = @points[next - 1]
  below.is_clear and (next == @points.size or below.density == density or @points[next].is_clear)
}

spec fn Table.reaches(self, i: Int, density: Int) -> Bool {
  (if @points.get(i - 1) is some(below) { below.density < density } else { true })
    and (if @points.get(i + 1) is some(above) { density < above.density } else { true })
}

// Lists the material of every density that a scan can have.
pub fn Table.materials(self, max_density: u16) -> List<Material> {
  claim result.size == max_density + 1
  claim every density in 0..result.size { result[density] == @material(u16(density)) }

  List.filled_by(Int(max_density) + 1, density => @material(u16(density)))
}
