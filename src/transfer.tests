import ./blend { unit }

test "a table fades between its points, and holds beyond its ends" {
  bone = parse("# Rock\n10 0\n\n100 0 0 0 0  # Bone begins\r\n200\t1 200 100 50\n")
  expect bone.material(0) == Material { color: [255, 255, 255], opacity: 0 }
  expect bone.material(100).opacity == 0
  expect bone.material(101).opacity > 0
  expect bone.material(125) == Material { color: [50, 25, 13], opacity: unit / 4 }
  expect bone.material(200) == Material { color: [200, 100, 50], opacity: unit }
  expect bone.material(65535) == bone.material(200)
}

test "one point covers every density, and a byte-order mark is ignored" {
  expect parse("\u{feff}7 0.5").materials(9).all(material => material.opacity == unit / 2)
}

test "a mistake is refused, with its line" {
  expect parse("# Nothing\n\n") fails :no_points
  expect parse("\n5") fails :at_line(2, :bad_fields)
  expect parse("5 1 2 3") fails :at_line(1, :bad_fields)
  expect parse("{each("-1", "65536", "1.5", "rock")} 1") fails :at_line(1, :bad_density)
  expect parse("5 1\n5 0") fails :at_line(2, :out_of_order)
  expect parse("5 1\n6 1\n4 0") fails :at_line(3, :out_of_order)
}

test "opacities and colors have to be in range" {
  expect parse("5 {each("1.01", "-0.1", "nan", "inf", "half")}") fails :at_line(1, :bad_opacity)
  expect parse("5 1 0 0 {each("256", "-1", "red")}") fails :at_line(1, :bad_color)
}

test "a comment ends with its line, even if that's just a carriage return" {
  expect parse("97 0.1  # Rock\r120 1  # Bone\r").material(120).opacity == unit
}

table Ending | text: Str {
  lf         | "\n"
  cr_lf      | "\r\n"
  cr         | "\r"
}

data WrittenLine { material: Material, has_comment: Bool, ending: Ending }

test "every line of a table is read and counted" (first: WrittenLine, rest: List<WrittenLine>) {
  var text = "", points = List<Point>()
  for density, line in [first] + rest {
    [red, green, blue] = line.material.color
    text.add("{density} {F64(line.material.opacity) / F64(unit)} {red} {green} {blue}")
    if line.has_comment { text.add("  # A note") }
    text.add(line.ending.text)
    is_clear = line.material.opacity == 0
    points.push(Point { density: u16(density), material: line.material, is_clear })
  }

  expect parse(text).points == points
  expect parse(text + "bone") fails :at_line(number, :bad_fields) and number == points.size + 1
}

test "only a density with no opacity at all is clear" {
  lookup = parse("10 0.5\n20 0\n30 0.0e5\n40 1\n50 -0\n")
  density = u16(each(0..60))
  expect lookup.is_clear(density) == (20 <= density <= 30 or density >= 50)
}

test "a density that's too faint to draw isn't clear" {
  lookup = parse(each("0 0\n1 0.0000001", "0 0\n65535 0.001", "0 0\n1 1E-400"))
  expect lookup.material(1).opacity == 0
  expect lookup.is_clear(0) and not lookup.is_clear(1)
}
