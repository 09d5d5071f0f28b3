// The warning about uneven numbers is tested in numbering.tests.
import server/scenarios { read_file_bytes, run_command, write_file }
import ../cover/lengths { Spacing }
import ../cover/plain_cover { Find }
import ../cover/relief { Face }
import ../fixtures
import ../png
import ./harness { report_of, row_of, run_cover, success_with, with_block, with_tool }
import ./messages

test "says so if the table hides everything" with scenarios {
  with_tool(() => {
    write_file("table", "1000 0\n2000 1\n")
    expect run_command("draw scan table -o a.png") == success_with(messages.all_hidden(97, 120))
  })
}

test "the picture that comes with that warning is black" with scenarios {
  with_block("2 1", [".R"], () => {
    expect run_command("draw block table -o a.png") == success_with(messages.all_hidden(46, 82))
    expect read_file_bytes("a.png") == row_of([fixtures.black, fixtures.black])
  })
}

test "that warning gives any scan's lowest and highest densities" (is_lit: Bool) with scenarios {
  grid = fixtures.any_grid()
  densities = grid.densities.sorted()
  warning = messages.all_hidden(densities[0], densities[densities.size - 1])
  with_tool(() => {
    write_file("table", "0 0\n")
    for z, file in grid.files() { write_file("any/{z}.pgm", file) }
    flag = if is_lit { "--light" } else { "" }
    expect run_command("draw any table -o a.png {flag}") == success_with(warning)
  })
}

test "no bone comes with the scan's densities, bed included" with scenarios {
  with_block("3 4", [".........HHH", "....R....H#H", ".........HHz"], () => {
    write_file("table", "32000 0\n37000 1\n")
    expect run_cover("--rock 60 --spacing 1 --bed 1")
      == report_of([messages.all_hidden(35, 122)], ["block 1.00 x 1.00 x 1.00 mm", "no bone"])
  })
}

test "cover warns of a block at the scan's edge, or right on its bed" with scenarios {
  with_block("3 4", [".........HHH", "....xR.R.HHH", ".........HHH"], () => {
    warnings = [messages.at_edge("right, bottom")]
    expect run_cover("--rock 60 --spacing 1 --bed 1") == report_of(warnings, [
      "block 2.00 x 2.00 x 1.00 mm",
      "front cover 0.00 across 0.50 down 0.50 trim 0.00",
      "right cover 1.00 across 0.50 down 0.50 trim 1.00",
      "back cover 0.00 across 1.50 down 0.50 trim 0.00",
      "left cover 0.00 across 0.50 down 0.50 trim 0.00",
      "top cover 0.00 across 0.50 down 0.50 trim 0.00",
      "bottom cover 1.00 across 0.50 down 0.50 trim 1.00",
    ])
  })
}

test "cover warns of a block that's in pieces" with scenarios {
  air = ".".repeat(15)
  slices: [Str] = [air, "....R..........", air, "..........R....", "..........x....", air]
  with_block("3 5", slices, () => {
    warnings = [messages.in_pieces("front to back, top to bottom")]
    expect run_cover("--rock 60 --spacing 1") == report_of(warnings, [
      "block 1.00 x 3.00 x 4.00 mm",
      "front cover 1.00 across 0.50 down 2.50 trim 3.00",
      "right cover 0.00 across 3.50 down 2.50 trim 0.00",
      "back cover 0.00 across 0.50 down 2.50 trim 0.00",
      "left cover 0.00 across 0.50 down 2.50 trim 0.00",
      "top cover 0.00 across 0.50 down 0.50 trim 2.00",
      "bottom cover 0.00 across 0.50 down 3.50 trim 0.00",
    ])
  })
}

fn warnings_of(find: Find, report: Str) -> List<Text> {
  var warnings = List<Text>()
  if find.faces_at_edge() != "" { warnings.push(messages.at_edge(find.faces_at_edge())) }
  if find.splits() != "" { warnings.push(messages.in_pieces(find.splits())) }
  if report.ends_with("no bone\n") {
    densities = find.grid.densities.sorted()
    warnings.push(messages.all_hidden(densities[0], densities[densities.size - 1]))
  }

  warnings
}

test "a report has just the warnings that apply, and a refusal has none" (has_bed: Bool)
    with scenarios {
  whole = plain_cover.any_find().with_any_blank_layers().with_any_speck()
  find = if has_bed { whole.with_any_bed() } else { whole }
  spacing = Spacing { sample: 2_000_000, slice: 3_000_000 }
  with_tool(() => {
    write_file("table", find.lookup)
    for z, file in find.grid.files() { write_file("block/{z}.pgm", file) }
    outcome = run_cover("--rock {find.rock} --spacing {spacing} --bed {find.bed}")
    if find.report(spacing) is some(report) and find.bed.rows <= find.rows_below_bone() {
      expect outcome == report_of(warnings_of(find, report), report.lines())
      for face in Face.all {
        map = fixtures.frame_of(find.map(face, spacing, lengths.default_band))
        expect read_file_bytes("maps/{face.name}.png") == png.still(map)
      }
    } else {
      expect outcome.exit_code == 1 and outcome.stderr.lines().size == 1
    }
  })
}
