// These tests run the real main on a simulated machine.
import big { Nat }
import file_details
import sim
import server/scenarios { CommandResult, read_file, read_file_bytes, run_command, write_file }
import ./cover/lengths { Spacing }
import ./commands/harness {
  all_files, lookup, make_link, map_names, names_in, on_machine, refusal, report_of, row_of,
  run_cover, run_harmlessly, success_with, with_block, with_tool,
}
import ./commands/messages
import ./plain
import ./png
import ./cover/relief { Face }
import ./cover/plain_cover { Find }
import ./view { View }
import ./blend { Color }
import ./fixtures { Grid, Picture }

test "draws a block from the front, the back and the side" with scenarios {
  with_tool(() => {
    expect run_command("draw scan table -o a.png") == CommandResult {}
    expect read_file_bytes("a.png") == row_of([[0, 0, 0], [100, 0, 50], [0, 0, 100]])
    expect run_command("draw scan table -o a.png --turn -180") == CommandResult {}
    expect read_file_bytes("a.png") == row_of([[100, 0, 50], [0, 0, 100], [0, 0, 0]])
    expect run_command("draw scan table -o a.png --turn 90") == CommandResult {}
    expect read_file_bytes("a.png") == row_of([[0, 0, 100], [100, 0, 50]])
  })
}

test "says so if the table hides everything" with scenarios {
  with_tool(() => {
    write_file("table", "1000 0\n2000 1\n")
    expect run_command("draw scan table -o a.png") == success_with(messages.all_hidden(97, 120))
  })
}

test "that warning gives any scan's lowest and highest densities" (is_lit: Bool) with scenarios {
  grid = fixtures.any_grid()
  densities = grid.densities.sorted()
  warning = messages.all_hidden(densities[0], densities[densities.size - 1])
  with_tool(() => {
    write_file("table", "0 0\n")
    for z, file in grid.files() { write_file("any/{z}.pgm", file) }
    flag = if is_lit { "--light" } else { "" }
    expect run_command("draw any table -o a.png {flag}") == success_with(warning)
  })
}

test "a damaged scan or table is refused, and nothing is drawn" with scenarios {
  with_tool(() => {
    command = "draw scan table -o a.png"
    write_file("scan/s10.pgm", "P5 3 1 255 ax")
    expect run_command(command) == refusal(1, "s10.pgm: {messages.cut_short}")
    for unlike in ["P5 1 3 255 axh", "P5 3 1 254 axh"] {
      write_file("scan/s10.pgm", unlike)
      expect run_command(command)
        == refusal(1, "s10.pgm: its size or maximum density differs from s9.pgm's")
    }

    write_file("empty/notes.txt", "")
    expect run_command("draw empty table -o a.png") == refusal(1, messages.no_slices)
    expect run_command("draw lost table -o a.png") == refusal(1, "lost: no such file or folder")
    expect run_command("draw scan lost -o a.png") == refusal(1, "lost: no such file or folder")
    write_file("table", "0 0\n5 2\n")
    expect run_command(command)
      == refusal(1, "line 2 of the table: an opacity should be a number from 0 to 1")
    expect read_file_bytes("a.png") is none
  })
}

test "warns if a slice is missing from the middle of the stack" with scenarios {
  with_tool(() => {
    write_file("scan/s12.pgm", "P5 3 1 255 aaa")
    expect run_command("draw scan table -o a.png")
      == success_with(messages.uneven_warning(["s9.pgm", "s10.pgm", "s12.pgm"]))

    expect read_file_bytes("a.png") == row_of([[0, 0, 0], [100, 0, 50], [0, 0, 100]])
  })
}

test "a scan in another format is refused" with scenarios {
  with_tool(() => {
    write_file("tiff/s1.tif", "II*")
    expect run_command("draw tiff table -o a.png") == refusal(1, messages.no_slices)
  })
}

// What can make a folder's names differ from the block's slices in order.
type Mishap = lost | copied | stray | signed | fractional

test "warns of any mishap to the slices' names, and only then" (first: u16, mishap: Mishap?)
    with scenarios {
  (count, step, digits) = (4 + Sim.below(9), 1 + Sim.below(20), Sim.below(8))
  var names = List.filled_by(count, z => match mishap {
    some(:signed) => "z{(z - count / 2) * step}"
    some(:fractional) => "z{F64(first + z) / 4.0}"
    else => "block7-{(first + z * step).zero_pad(digits)}-16bit"
  })

  middle = 1 + Sim.below(count - 2)
  match mishap {
    some(:lost) => _ = names.remove(middle)
    some(:copied) => names.push("{names[Sim.below(count)]} (copy)")
    some(:stray) => names.push("preview")
    else => {}
  }

  command = sim.one_of(["draw any table -o a.png", "turntable any table -o spin -n 1"])
  with_tool(() => {
    for name in names { write_file("any/{name}.pgm", "P5 1 1 255 x") }
    drawn = run_command(command)
    expect drawn.exit_code == 0
    if mishap is none {
      expect drawn.stderr == ""
    } else {
      expect drawn.stderr.ends_with("so a slice may be missing or misplaced\n")
    }
  })
}

test "the first bad slice is named, whichever way the scan is read" with scenarios {
  with_tool(() => {
    for z in 0..40 {
      write_file("long/{z}.pgm", if z < 3 { "P5 1 1 255 h" } else { "P5 1 1 255 " })
    }

    expect run_command("draw long table -o a.png --turn 180")
      == refusal(1, "3.pgm: {messages.cut_short}")
  })
}

test "a folder of links to another scan's slices is refused in one line" with scenarios {
  with_tool(() => {
    write_file("links/notes.txt", "")
    for name in ["s9.pgm", "s10.pgm"] { make_link("../scan/{name}", "links/{name}") }
    expect run_command("draw links table -o a.png")
      == refusal(1, "s9.pgm: it's a link out of the folder, so copy the slices or use hard links")
    expect read_file_bytes("a.png") is none
  })
}

// These slices are large enough to be streamed for a picture, and grouped for a turntable.
test "a large hazy scan with a damaged slice is refused too, and nothing is drawn" with scenarios {
  with_tool(() => {
    write_file("table", "0 0.002\n")
    for z in 0..40 {
      write_file(
        "long/{z}.pgm",
        "P5 32 32 255 " + "h".repeat(if z is 3 | 39 { 1023 } else { 1024 }),
      )
    }

    refused = refusal(1, "3.pgm: {messages.cut_short}")
    expect run_command("draw long table -o a.png --turn 180") == refused
    expect run_command("turntable long table -o spin") == refused
    expect read_file_bytes("a.png") is none and read_file_bytes("spin/frame-000.png") is none
  })
}

test "a hazy 16-bit turntable is drawn with a table that fades over every density" with scenarios {
  set_time_limit(120s)
  with_tool(() => {
    write_file("table", "0 0\n65535 0.04\n")
    for z in 0..32 {
      write_file("wide/{z}.pgm", "P5 32 32 65535 " + "#(".repeat(1024))
    }

    expect run_command("turntable wide table -o spin -n 12") == CommandResult {}
    expect read_file_bytes("spin/frame-011.png") is not none
  })
}

test "a picture never replaces an input" with scenarios {
  with_tool(() => {
    for out in ["table", "./table", "scan/s9.pgm", "scan/s11.pgm"] {
      expect run_command("draw scan table -o {out}") == refusal(2, messages.out_is_input)
    }

    expect read_file("table") == lookup and read_file("scan/s9.pgm") == "P5 3 1 255 ahx"
  })
}

test "an angle out of range is refused" with scenarios {
  with_tool(() => {
    for angle in ["--tilt 90.5", "--tilt -91", "--tilt nan", "--turn inf", "--turn 1e999"] {
      expect run_command("draw scan table -o a.png {angle}").exit_code == 2
    }
  })
}

test "a turntable has a file for each frame, and an animation of them" with scenarios {
  with_tool(() => {
    expect run_command("turntable scan table -o spin/a -n 4") == CommandResult {}

    // The pivot is the middle sample of the second slice, and stays in the middle of each frame.
    (dark, mixed, blue): (Color, Color, Color) = ([0, 0, 0], [100, 0, 50], [0, 0, 100])
    expect read_file_bytes("spin/a/frame-000.png") == row_of([dark, mixed, blue])
    expect read_file_bytes("spin/a/frame-001.png") == row_of([blue, mixed, dark])
    expect read_file_bytes("spin/a/frame-002.png") == row_of([mixed, blue, dark])
    expect read_file_bytes("spin/a/frame-003.png") == row_of([dark, blue, mixed])
    expect read_file_bytes("spin/a/frame-004.png") is none
    expect (read_file_bytes("spin/a/turntable.png") else []).contains("acTL\u{0}\u{0}\u{0}\u{4}")
  })
}

test "a turntable isn't mixed up with an earlier one, or with its inputs" with scenarios {
  with_tool(() => {
    expect run_command("turntable scan table -o spin -n 3") == CommandResult {}
    expect run_command("turntable scan table -o spin -n 3 --tilt 5") == CommandResult {}
    expect run_command("turntable scan table -o spin -n 2")
      == refusal(2, "--out has frames that this turntable wouldn't replace, such as frame-002.png")
    expect run_command("turntable scan table -o spin -n 0").exit_code == 2
    expect run_command("turntable scan table -o spin -n 9000000000000000000").exit_code == 2

    is_input = refusal(2, messages.out_is_input)
    expect run_command("turntable scan table -o scan/spin") == is_input
    write_file("spin/turntable.png", lookup)
    expect run_command("turntable scan spin/turntable.png -o spin")
      == refusal(2, "spin/turntable.png: {messages.is_table}")
    expect read_file("spin/turntable.png") == lookup
  })
}

test "a turntable that would replace its table saves nothing" with scenarios {
  (name, count) = each(("frame-002.png", 4), ("turntable.png", 2))
  with_tool(() => {
    write_file("spin/{name}", "0 1\n")
    refused = run_command("turntable scan spin/{name} -n {count} -o spin")
    expect names_in("spin") == [name] and read_file("spin/{name}") == "0 1\n"
    expect refused == refusal(2, "spin/{name}: {messages.is_table}")

    // With another table, it's just an old picture.
    expect run_command("turntable scan table -n 3 -o spin") == CommandResult {}
  })
}

test "a turntable that would write to a link saves nothing" with scenarios {
  target = each("gone.png", "../gone.png", "frame-000.png", "../scan/notes.txt")
  with_tool(() => {
    write_file("spin/frame-000.png", "old")
    make_link(target, "spin/frame-002.png")
    refused = run_command("turntable scan table -n 4 -o spin")
    expect names_in("spin") == ["frame-000.png", "frame-002.png"]
    expect read_file("spin/frame-000.png") == "old"
    expect refused == refusal(2, "spin/frame-002.png: {messages.is_link}")
  })
}

test "a turntable that would replace the scan's folder saves nothing" with scenarios {
  with_tool(() => {
    write_file("spin/frame-002.png/1.pgm", "P5 1 1 255 x")
    expect run_command("turntable spin/frame-002.png table -n 4 -o spin") == refusal(
      2,
      "spin/frame-002.png: it's the scan's folder, so move it or choose another --out",
    )
    expect names_in("spin") == ["frame-002.png"]
  })
}

// What may already have the name of one of a turntable's files.
type Occupant = nothing | old_picture | symbolic_link | the_table

test "a turntable saves all of its files, or else none and names the first that's in the way" (
  occupants: [Occupant; 4],
) with scenarios {
  names: [Str] = ["frame-000.png", "frame-001.png", "frame-002.png", "turntable.png"]
  with_tool(() => {
    write_file("spin/notes.txt", "")
    make_link("../gone", "spin/a.png")
    var faults = List<Text>()
    for n, name in names {
      path = "spin/{name}"
      match occupants[n] {
        :nothing => {}
        :old_picture => write_file(path, "old")
        :symbolic_link => {
          outside = sim.one_of(["../gone", "/gone", "../table", "../scan", "../scan/s11.pgm"])
          make_link(sim.one_of([outside, sim.one_of(names), "notes.txt", "gone", "."]), path)
          faults.push("{path}: {messages.is_link}")
        }
        :the_table => {
          on_machine(() => file_details.make_hard_link("table", "spin/{name}"))
          faults.push("{path}: {messages.is_table}")
        }
      }
    }

    before = all_files()
    outcome = run_command("turntable scan table -n 3 -o spin")
    if faults.first() is some(fault) {
      expect all_files() == before
      expect outcome == refusal(2, fault)
    } else {
      expect outcome == CommandResult {}
      expect names.all(name => (read_file_bytes("spin/{name}") else []).contains("IHDR"))
    }
  })
}

test "the table and links may be among a turntable's other files" with scenarios {
  with_tool(() => {
    write_file("spin/t.txt", "0 1\n")
    make_link("../gone.png", "spin/latest.png")
    expect run_command("turntable scan spin/t.txt -n 2 -o spin") == CommandResult {}
    expect read_file("spin/t.txt") == "0 1\n"
  })
}

test "the sample shows bone with both of its tables, and never replaces a scan" with scenarios {
  with_tool(() => {
    expect run_command("sample -o demo --width 24") == CommandResult {}
    expect run_command("draw demo/scan demo/bone.txt -o a.png") == CommandResult {}
    expect run_command("draw demo/scan demo/ghost.txt -o b.png") == CommandResult {}
    expect read_file_bytes("a.png") != read_file_bytes("b.png")
    expect run_command("sample -o demo") == refusal(3, "demo: the folder isn't empty")
  })
}

test "a stack of several batches is read in order, with or without light" with scenarios {
  is_lit = each(false, true)
  materials = transfer.parse(lookup).materials(255)
  unlit =
    Grid.filled_by([3, 2, 95], materials, ([x, y, z]) => u16(90 + (z * z + 7 * x + 11 * y) % 31))
  grid = Grid { ..unlit, is_lit }
  angle = View(grid.extent, 80.0, 10.0)
  image = fixtures.straightened(plain.sheared_image(grid, angle), angle, angle.canvas())
  expected = png.still(fixtures.frame_of(image))

  with_tool(() => {
    for z, file in grid.files() { write_file("long/{z}.pgm", file) }
    flag = if is_lit { "--light" } else { "" }
    expect run_command("draw long table -o a.png --turn 80 --tilt 10 {flag}") == CommandResult {}
    expect read_file_bytes("a.png") == expected
  })
}

test "cover counts a hollow, and its lengths are exact" with scenarios {
  with_block("1 1", [".", "R", ".", "R", "b", "R"], () => {
    warnings = [
      messages.at_edge("right, back, left, top, bottom"),
      messages.in_pieces("front to back"),
    ]
    expect run_cover("--rock 82 --spacing 0.7") == report_of(warnings, [
      "block 0.70 x 0.70 x 3.50 mm",
      "front cover 2.10 across 0.35 down 0.35 trim 2.10",
      "right cover 0.00 across 2.45 down 0.35 trim 0.00",
      "back cover 0.70 across 0.35 down 0.35 trim 0.70",
      "left cover 0.00 across 1.05 down 0.35 trim 0.00",
      "top cover 0.00 across 0.35 down 1.05 trim 0.00",
      "bottom cover 0.00 across 0.35 down 2.45 trim 0.00",
    ])
  })
}

test "cover measures a ragged block with thick slices" with scenarios {
  slices: [Str] = [
    ".......RR...RRR..RR.",
    "......RRRR.RRxR.RRRR",
    "......RRRR.RxxR.RRRx",
    "......RRRR.RRRR.RRRR",
    "............R.......",
  ]

  with_block("5 4", slices, () => {
    warnings = [messages.at_edge("front, right, back, bottom")]
    expect run_cover("--rock 60 --spacing 0.333,1.25 --band 0.5") == report_of(warnings, [
      "block 1.33 x 0.99 x 6.25 mm",
      "front cover 1.25 across 0.83 down 0.49 trim 1.25",
      "right cover 0.00 across 3.12 down 0.83 trim 0.00",
      "back cover 1.25 across 0.49 down 0.49 trim 2.50",
      "left cover 0.33 across 3.12 down 0.49 trim 0.33",
      "top cover 0.33 across 0.49 down 3.12 trim 0.33",
      "bottom cover 0.00 across 1.16 down 3.12 trim 0.00",
    ])
  })
}

test "a block with no bone still gets its maps, and frames beside them don't matter"
    with scenarios {
  with_block("2 2", [".R.a", ".R.."], () => {
    write_file("maps/frame-000.png", "old")
    warnings = [messages.at_edge("front, right, back, top, bottom"), messages.all_hidden(46, 97)]
    expect run_cover("--rock 60 --spacing 2,3")
      == report_of(warnings, ["block 2.00 x 4.00 x 6.00 mm", "no bone"])
    (black, gray): (Color, Color) = ([0, 0, 0], [90, 90, 90])
    front = Picture { width: 2, height: 2, pixels: [black, gray, black, gray] }
    expect read_file_bytes("maps/front.png") == png.still(fixtures.frame_of(front))
    expect names_in("maps").filter(name => name != "frame-000.png") == map_names
    expect read_file("maps/frame-000.png") == "old"
  })
}

test "a band is 5 mm unless it's given, and colors go by the exact cover" with scenarios {
  with_block("1 1", ["R", "x"], () => {
    (red, orange) = (row_of([[255, 0, 0]]), row_of([[255, 160, 0]]))
    for (options, map) in [("4.999999", red), ("5", orange), ("0.005 --band 0.005", orange)] {
      expect run_cover("--rock 60 --spacing {options}").exit_code == 0
      expect read_file_bytes("maps/front.png") == map and read_file_bytes("maps/back.png") == red
    }
  })
}

test "cover refuses a scan that's all air" with scenarios {
  with_block("2 1", [".R", "R."], () => {
    expect run_harmlessly("cover block table --rock 83 --spacing 1 -o maps")
      == refusal(1, messages.all_air)
  })
}

test "cover refuses a scan that has lost a slice" with scenarios {
  with_block("1 1", ["R", "x"], () => {
    write_file("block/s4.pgm", "P5 1 1 255 R")
    expect run_harmlessly("cover block table --rock 60 --spacing 1 -o maps")
      == refusal(1, messages.uneven_refusal(["s1.pgm", "s2.pgm", "s4.pgm"]))
  })
}

// Returns the names of three slices, of which the last is bone.
fn write_numbered(numbers: [Str]) -> List<Text> {
  names = numbers.map(number => "s{number}.pgm")
  for z, name in names { write_file("block/{name}", "P5 1 1 255 {"RRx"[z..z + 1]}") }
  names
}

test "uneven numbers are noticed even if they're too long for an Int" with scenarios {
  with_block("1 1", [], () => {
    zeros = "0".repeat(39)
    names = if each(false, true) {
      write_numbered(["1{zeros}0", "2{zeros}0", "3{zeros}1"])
    } else {
      write_numbered(["30000000000000000001", "30000000000000000002", "30000000000000000004"])
    }

    expect run_harmlessly("cover block table --rock 60 --spacing 1 -o maps")
      == refusal(1, messages.uneven_refusal(names))
    expect run_command("draw block table -o a.png") == success_with(messages.uneven_warning(names))
  })
}

test "evenly numbered slices are measured, however long their step" with scenarios {
  with_block("1 1", [], () => {
    _ = write_numbered(["9".repeat(40), "2{"0".repeat(40)}", "3{"0".repeat(39)}1"])
    warnings = [messages.at_edge(messages.every_face)]
    expect run_cover("--rock 60 --spacing 1") == report_of(warnings, [
      "block 1.00 x 1.00 x 3.00 mm",
      "front cover 2.00 across 0.50 down 0.50 trim 2.00",
      "right cover 0.00 across 2.50 down 0.50 trim 0.00",
      "back cover 0.00 across 0.50 down 0.50 trim 0.00",
      "left cover 0.00 across 0.50 down 0.50 trim 0.00",
      "top cover 0.00 across 0.50 down 0.50 trim 0.00",
      "bottom cover 0.00 across 0.50 down 2.50 trim 0.00",
    ])
  })
}

// It's at least 1, and is often a power of 2 or of 10, or is just short of one.
fn any_count() -> Nat {
  (base, power) = sim.one_of([(2, sim.one_of([32, 63, 64, 127, 128])), (10, Sim.below(200))])
  round = Nat.from_u64(u64(base)).pow(power)
  round.checked_sub(Nat.from_u64(sim.one_of([u64(0), 2, 3]))) else round
}

test "slices are measured just if they're evenly numbered, with numbers of any length" (
  has_gap: Bool,
) with scenarios {
  (count, step) = (3 + Sim.below(4), sim.one_of([Nat.from_u64(1), any_count()]))
  (after_gap, prefix) = (1 + Sim.below(count - 1), sim.one_of(["", "1.3.12.2.1107."]))
  var number = any_count(), names = List<Text>()
  for z in 0..count {
    if has_gap and z == after_gap { number = number.add(sim.one_of([step, any_count()])) }
    names.push("{prefix}{"0".repeat(Sim.below(3))}{number}.pgm")
    number = number.add(step)
  }

  command = sim.one_of(["draw block table -o a.png", "turntable block table -o spin -n 1"])
  with_tool(() => {
    for name in names { write_file("block/{name}", "P5 1 1 255 x") }
    (drawn, measured) = (run_command(command), run_cover("--rock 60 --spacing 1"))
    if has_gap {
      uneven = names[max(after_gap - 2, 0)..]
      expect measured == refusal(1, messages.uneven_refusal(uneven))

      // A warning puts a long name in quotes.
      quoted = uneven.map(name => if name.size > 63 { "\"{name}\"" } else { name })
      expect drawn == success_with(messages.uneven_warning(quoted))
    } else {
      expect measured.exit_code == 0 and drawn == CommandResult {}
      expect measured.stdout.starts_with("block 1.00 x 1.00 x {count}.00 mm\n")
    }
  })
}

test "cover refuses a scan or a table just as draw does" with scenarios {
  with_block("1 1", ["x", "", "x", ""], () => {
    write_file("bad", "5 2\n")
    write_file("scan/stray.pgm", "P5 1 1 255 x")
    for inputs in ["block table", "scan table", "lost table", "block lost", "block bad"] {
      refused = run_harmlessly("cover {inputs} --rock 60 --spacing 1 -o maps")
      expect refused.exit_code == 1 and refused == run_command("draw {inputs} -o a.png")
    }

    expect run_cover("--rock 60 --spacing 1") == refusal(1, "s2.pgm: {messages.cut_short}")
  })
}

// In these blocks H is the scanner's bed, which is as dense as --rock.
test "the bed is left out of the report, and is black on maps of the same size" with scenarios {
  with_block("3 5", [".R..x..R....HHH"], () => {
    warnings = [messages.at_edge("front, back, top, bottom")]
    expect run_cover("--rock 60 --spacing 2 --bed 2") == report_of(warnings, [
      "block 2.00 x 6.00 x 2.00 mm",
      "front cover 0.00 across 1.00 down 3.00 trim 0.00",
      "right cover 0.00 across 1.00 down 3.00 trim 0.00",
      "back cover 0.00 across 1.00 down 3.00 trim 0.00",
      "left cover 0.00 across 1.00 down 3.00 trim 0.00",
      "top cover 2.00 across 1.00 down 1.00 trim 2.00",
      "bottom cover 2.00 across 1.00 down 1.00 trim 2.00",
    ])

    (black, gray, red): (Color, Color, Color) = ([0, 0, 0], [90, 90, 90], [255, 0, 0])
    middle = [gray, red, gray, black, black]
    pixels = List.filled_by(15, n => if n % 3 == 1 { middle[n / 3] } else { black })
    front = Picture { width: 3, height: 5, pixels }
    expect read_file_bytes("maps/front.png") == png.still(fixtures.frame_of(front))
    expect read_file_bytes("maps/bottom.png") == row_of([black, red, black])
  })
}

test "without --bed, or with 0, the bed counts as block" with scenarios {
  with_block("3 5", [".R..x..R....HHH"], () => {
    warnings = [messages.at_edge(messages.every_face), messages.in_pieces("top to bottom")]
    expect run_cover("--rock 60 --spacing 2 --bed 0") == report_of(warnings, [
      "block 6.00 x 10.00 x 2.00 mm",
      "front cover 0.00 across 3.00 down 3.00 trim 0.00",
      "right cover 0.00 across 1.00 down 3.00 trim 2.00",
      "back cover 0.00 across 3.00 down 3.00 trim 0.00",
      "left cover 0.00 across 1.00 down 3.00 trim 2.00",
      "top cover 2.00 across 3.00 down 1.00 trim 2.00",
      "bottom cover 6.00 across 3.00 down 1.00 trim 6.00",
    ])

    expect run_cover("--rock 60 --spacing 2") == run_cover("--rock 60 --spacing 2 --bed 0")
  })
}

test "a curved bed is left out from under a ragged block" with scenarios {
  slices: [Str] = [
    ".....RR..RR..RR.H..HHHHH",
    ".RR.RRxRRxRR.RR.H..HHHHH",
    ".....RRR.RR.....H..HHHHH",
  ]

  with_block("4 6", slices, () => {
    warnings = [messages.at_edge(messages.every_face)]
    expect run_cover("--rock 60 --spacing 0.7,1.25 --band 1 --bed 2") == report_of(warnings, [
      "block 2.80 x 2.80 x 3.75 mm",
      "front cover 1.25 across 1.75 down 1.05 trim 1.25",
      "right cover 0.70 across 1.87 down 1.05 trim 0.70",
      "back cover 1.25 across 1.05 down 1.05 trim 1.25",
      "left cover 0.70 across 1.87 down 1.75 trim 0.70",
      "top cover 0.70 across 1.75 down 1.87 trim 0.70",
      "bottom cover 0.70 across 1.05 down 1.87 trim 0.70",
    ])
  })
}

test "rock that --bed reaches is left out too" with scenarios {
  with_block("2 6", ["RRRxRRRRRRHH", "RRRxRRRRRRHH"], () => {
    warnings = [messages.at_edge(messages.every_face)]
    expect run_cover("--rock 60 --spacing 1 --bed 3") == report_of(warnings, [
      "block 2.00 x 3.00 x 2.00 mm",
      "front cover 0.00 across 1.50 down 1.50 trim 0.00",
      "right cover 0.00 across 0.50 down 1.50 trim 0.00",
      "back cover 0.00 across 0.50 down 1.50 trim 0.00",
      "left cover 1.00 across 0.50 down 1.50 trim 1.00",
      "top cover 1.00 across 1.50 down 0.50 trim 1.00",
      "bottom cover 1.00 across 1.50 down 0.50 trim 1.00",
    ])
  })
}

test "a --bed that reaches bone is refused, however faint the bone is" with scenarios {
  opacity = each("1", "0.0000001")
  with_block("2 5", ["RxRRRRRRHH", "RRRRxRRRHH", "RRRxRRRRHH"], () => {
    write_file("table", "97 0\n120 {opacity}\n")
    for rows in [3, 4] {
      expect run_harmlessly("cover block table --rock 60 --spacing 1 --bed {rows} -o maps")
        == refusal(1, "--bed would leave out bone. With this table, it can be at most 2")
    }

    expect run_cover("--rock 60 --spacing 1 --bed 2").stdout
      .ends_with("bottom cover 0.00 across 0.50 down 1.50 trim 0.00\n")
  })
}

test "a scan with no block above its bed is all air" with scenarios {
  slice = each("....HH", "....Hx")
  with_block("2 3", [slice, slice], () => {
    expect run_harmlessly("cover block table --rock 60 --spacing 1 --bed 1 -o maps")
      == refusal(1, "{messages.all_air}, above the bed")
  })
}

test "a --bed as high as the slices is refused, and their height is given" with scenarios {
  rows = each("2", "3", "99999999999999999999")
  with_block("3 2", ["RRRHHH"], () => {
    expect run_harmlessly("cover block table --rock 60 --spacing 1 --bed {rows} -o maps")
      == refusal(1, "--bed has to be less than the slices' height, which is 2")
  })
}

test "a slice that's damaged is named, even in the bed or after bone there" with scenarios {
  with_block("1 2", ["Rx", "R"], () => {
    expect run_harmlessly("cover block table --rock 60 --spacing 1 --bed 1 -o maps")
      == refusal(1, "s2.pgm: {messages.cut_short}")
  })
}

test "cover warns of a block at the scan's edge, or right on its bed" with scenarios {
  with_block("3 4", [".........HHH", "....xR.R.HHH", ".........HHH"], () => {
    warnings = [messages.at_edge("right, bottom")]
    expect run_cover("--rock 60 --spacing 1 --bed 1") == report_of(warnings, [
      "block 2.00 x 2.00 x 1.00 mm",
      "front cover 0.00 across 0.50 down 0.50 trim 0.00",
      "right cover 1.00 across 0.50 down 0.50 trim 1.00",
      "back cover 0.00 across 1.50 down 0.50 trim 0.00",
      "left cover 0.00 across 0.50 down 0.50 trim 0.00",
      "top cover 0.00 across 0.50 down 0.50 trim 0.00",
      "bottom cover 1.00 across 0.50 down 0.50 trim 1.00",
    ])
  })
}

test "cover warns of a block that's in pieces" with scenarios {
  air = ".".repeat(15)
  slices: [Str] = [air, "....R..........", air, "..........R....", "..........x....", air]
  with_block("3 5", slices, () => {
    warnings = [messages.in_pieces("front to back, top to bottom")]
    expect run_cover("--rock 60 --spacing 1") == report_of(warnings, [
      "block 1.00 x 3.00 x 4.00 mm",
      "front cover 1.00 across 0.50 down 2.50 trim 3.00",
      "right cover 0.00 across 3.50 down 2.50 trim 0.00",
      "back cover 0.00 across 0.50 down 2.50 trim 0.00",
      "left cover 0.00 across 0.50 down 2.50 trim 0.00",
      "top cover 0.00 across 0.50 down 0.50 trim 2.00",
      "bottom cover 0.00 across 0.50 down 3.50 trim 0.00",
    ])
  })
}

test "no bone comes with the scan's densities, bed included" with scenarios {
  with_block("3 4", [".........HHH", "....R....H#H", ".........HHz"], () => {
    write_file("table", "32000 0\n37000 1\n")
    expect run_cover("--rock 60 --spacing 1 --bed 1")
      == report_of([messages.all_hidden(35, 122)], ["block 1.00 x 1.00 x 1.00 mm", "no bone"])
  })
}

fn warnings_of(find: Find, report: Str) -> List<Text> {
  var warnings = List<Text>()
  if find.faces_at_edge() != "" { warnings.push(messages.at_edge(find.faces_at_edge())) }
  if find.splits() != "" { warnings.push(messages.in_pieces(find.splits())) }
  if report.ends_with("no bone\n") {
    densities = find.grid.densities.sorted()
    warnings.push(messages.all_hidden(densities[0], densities[densities.size - 1]))
  }

  warnings
}

test "a report has just the warnings that apply, and a refusal has none" (has_bed: Bool)
    with scenarios {
  whole = plain_cover.any_find().with_any_blank_layers().with_any_speck()
  find = if has_bed { whole.with_any_bed() } else { whole }
  spacing = Spacing { sample: 2_000_000, slice: 3_000_000 }
  with_tool(() => {
    write_file("table", find.lookup)
    for z, file in find.grid.files() { write_file("block/{z}.pgm", file) }
    outcome = run_cover("--rock {find.rock} --spacing {spacing} --bed {find.bed}")
    if find.report(spacing) is some(report) and find.bed.rows <= find.rows_below_bone() {
      expect outcome == report_of(warnings_of(find, report), report.lines())
      for face in Face.all {
        map = fixtures.frame_of(find.map(face, spacing, lengths.default_band))
        expect read_file_bytes("maps/{face.name}.png") == png.still(map)
      }
    } else {
      expect outcome.exit_code == 1 and outcome.stderr.lines().size == 1
    }
  })
}

test "only cover takes --bed" with scenarios {
  with_tool(() => {
    refused = run_harmlessly("{each("draw", "turntable")} scan table --bed 0 -o out")
    expect refused.exit_code == 2 and refused.stderr.contains("--bed")
  })
}

test "cover names an option that's bad or missing" with scenarios {
  cases: [(Str, Str)] = [
    ("--rock 60 --spacing 0.5,0", "--spacing"),
    ("--rock 60", "--spacing"),
    ("--spacing 1", "--rock"),
    ("--spacing 1 --rock 65536", "--rock"),
    ("--spacing 1 --rock -1", "--rock"),
    ("--spacing 1 --rock 1.5", "--rock"),
    ("--spacing 1 --rock 60 --band 0", "--band"),
    ("--spacing 1 --rock 60 --bed 1.5", "--bed"),
    ("--spacing 1 --rock 60 --bed -1", "--bed"),
    ("--spacing 1 --rock 60 --bed 2mm", "--bed"),
    ("--spacing 1 --rock 60 --bed=", "--bed"),
    ("--spacing 1 --rock 60 --bed", "--bed"),
  ]

  with_block("1 1", ["R", "x", "R"], () => {
    for (options, name) in cases {
      refused = run_harmlessly("cover block table -o maps {options}")
      expect refused.exit_code == 2 and refused.stdout == "" and refused.stderr.contains(name)
    }
  })
}

test "no map replaces a link or the table, or goes in the scan's folder" with scenarios {
  name = map_names[each(0..6)]
  with_block("1 1", ["R", "x", "R"], () => {
    command = "cover --rock 60 --spacing 1 block"
    write_file("maps/{name}", "97 0\n120 1\n")
    expect run_harmlessly("{command} maps/{name} -o maps")
      == refusal(2, "maps/{name}: {messages.is_table}")
    make_link("block/s1.pgm", name)
    expect run_harmlessly("{command} table -o .") == refusal(2, "./{name}: {messages.is_link}")
    for out in ["block", "block/maps"] {
      expect run_harmlessly("{command} table -o {out}") == refusal(2, messages.out_is_input)
    }
  })
}

test "an output with .. after a missing folder is refused, until the folder is made"
    with scenarios {
  command = each(
    "cover block table --rock 60 --spacing 1 -o new/../maps",
    "draw block table -o new/../a.png",
    "turntable block table -n 1 -o new/../spins/first",
    "sample --width 4 -o new/../demo",
  )

  with_block("1 1", ["R", "x", "R"], () => {
    expect run_harmlessly(command) == refusal(2, "--out has .. after a folder that doesn't exist")
    write_file("new/notes.txt", "")
    expect run_command(command).exit_code == 0
  })
}

test "there's no report unless every map is saved" with scenarios {
  name = map_names[each(0..6)]
  with_block("1 1", ["R", "x", "R"], () => {
    write_file("maps/{name}/notes.txt", "")
    outcome = run_cover("--rock 60 --spacing 1")
    expect outcome.exit_code == 3 and outcome.stdout == "" and outcome.stderr.contains(name)
    expect outcome.stderr.lines().size == 1
  })
}

test "the help has the maps' key" with scenarios {
  with_tool(() => {
    help = run_command(each("--help", "cover --help")).stdout.words().list().join(" ")
    expect help.contains("under 1 band 255 0 0") and help.contains("under 2 bands 255 160 0")
    expect help.contains("under 4 bands 255 255 120") and help.contains("under 8 bands 160 230 255")
    expect help.contains("under 16 bands 60 150 255") and help.contains("deeper 0 40 200")
  })
}
