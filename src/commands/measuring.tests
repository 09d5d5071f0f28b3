// The report and the maps of `cover`, first without a bed and then with one.
import server/scenarios { read_file, read_file_bytes, write_file }
import ../blend { Color }
import ../fixtures { Picture }
import ../png
import ./harness {
  map_names, names_in, refusal, report_of, row_of, run_cover, run_harmlessly, with_block, with_tool,
}
import ./messages

test "cover counts a hollow, and its lengths are exact" with scenarios {
  with_block("1 1", [".", "R", ".", "R", "b", "R"], () => {
    warnings = [
      messages.at_edge("right, back, left, top, bottom"),
      messages.in_pieces("front to back"),
    ]
    expect run_cover("--rock 82 --spacing 0.7") == report_of(warnings, [
      "block 0.70 x 0.70 x 3.50 mm",
      "front cover 2.10 across 0.35 down 0.35 trim 2.10",
      "right cover 0.00 across 2.45 down 0.35 trim 0.00",
      "back cover 0.70 across 0.35 down 0.35 trim 0.70",
      "left cover 0.00 across 1.05 down 0.35 trim 0.00",
      "top cover 0.00 across 0.35 down 1.05 trim 0.00",
      "bottom cover 0.00 across 0.35 down 2.45 trim 0.00",
    ])
  })
}

test "cover measures a ragged block with thick slices" with scenarios {
  slices: [Str] = [
    ".......RR...RRR..RR.",
    "......RRRR.RRxR.RRRR",
    "......RRRR.RxxR.RRRx",
    "......RRRR.RRRR.RRRR",
    "............R.......",
  ]

  with_block("5 4", slices, () => {
    warnings = [messages.at_edge("front, right, back, bottom")]
    expect run_cover("--rock 60 --spacing 0.333,1.25 --band 0.5") == report_of(warnings, [
      "block 1.33 x 0.99 x 6.25 mm",
      "front cover 1.25 across 0.83 down 0.49 trim 1.25",
      "right cover 0.00 across 3.12 down 0.83 trim 0.00",
      "back cover 1.25 across 0.49 down 0.49 trim 2.50",
      "left cover 0.33 across 3.12 down 0.49 trim 0.33",
      "top cover 0.33 across 0.49 down 3.12 trim 0.33",
      "bottom cover 0.00 across 1.16 down 3.12 trim 0.00",
    ])
  })
}

test "cover measures a 16-bit scan among other files, and 1,5 is two lengths" with scenarios {
  with_tool(() => {
    for (z, body) in [(9, "Rx"), (10, "Rx"), (11, "xR")] {
      write_file("block/s{z}.pgm", "P5 1 1 65535 {body}")
    }

    write_file("block/._s9.pgm", "junk")
    write_file("block/notes.txt", "east trench")
    write_file("table", "# 16 bits\r25000 0\r30000 1\r")
    warnings = [messages.at_edge(messages.every_face)]
    expect run_cover("--rock 20000 --spacing 1,5") == report_of(warnings, [
      "block 1.00 x 1.00 x 15.00 mm",
      "front cover 10.00 across 0.50 down 0.50 trim 10.00",
      "right cover 0.00 across 12.50 down 0.50 trim 0.00",
      "back cover 0.00 across 0.50 down 0.50 trim 0.00",
      "left cover 0.00 across 2.50 down 0.50 trim 0.00",
      "top cover 0.00 across 0.50 down 2.50 trim 0.00",
      "bottom cover 0.00 across 0.50 down 12.50 trim 0.00",
    ])

    expect names_in("maps") == map_names
  })
}

test "a block with no bone still gets its maps, and frames beside them don't matter"
    with scenarios {
  with_block("2 2", [".R.a", ".R.."], () => {
    write_file("maps/frame-000.png", "old")
    warnings = [messages.at_edge("front, right, back, top, bottom"), messages.all_hidden(46, 97)]
    expect run_cover("--rock 60 --spacing 2,3")
      == report_of(warnings, ["block 2.00 x 4.00 x 6.00 mm", "no bone"])
    (black, gray): (Color, Color) = ([0, 0, 0], [90, 90, 90])
    front = Picture { width: 2, height: 2, pixels: [black, gray, black, gray] }
    expect read_file_bytes("maps/front.png") == png.still(fixtures.frame_of(front))
    expect names_in("maps").filter(name => name != "frame-000.png") == map_names
    expect read_file("maps/frame-000.png") == "old"
  })
}

test "a band is 5 mm unless it's given, and colors go by the exact cover" with scenarios {
  with_block("1 1", ["R", "x"], () => {
    (red, orange) = (row_of([[255, 0, 0]]), row_of([[255, 160, 0]]))
    for (options, map) in [("4.999999", red), ("5", orange), ("0.005 --band 0.005", orange)] {
      expect run_cover("--rock 60 --spacing {options}").exit_code == 0
      expect read_file_bytes("maps/front.png") == map and read_file_bytes("maps/back.png") == red
    }
  })
}

test "cover refuses a scan that's all air" with scenarios {
  with_block("2 1", [".R", "R."], () => {
    expect run_harmlessly("cover block table --rock 83 --spacing 1 -o maps")
      == refusal(1, messages.all_air)
  })
}

// In these blocks H is the scanner's bed, which is as dense as --rock.
test "the bed is left out of the report, and is black on maps of the same size" with scenarios {
  with_block("3 5", [".R..x..R....HHH"], () => {
    warnings = [messages.at_edge("front, back, top, bottom")]
    expect run_cover("--rock 60 --spacing 2 --bed 2") == report_of(warnings, [
      "block 2.00 x 6.00 x 2.00 mm",
      "front cover 0.00 across 1.00 down 3.00 trim 0.00",
      "right cover 0.00 across 1.00 down 3.00 trim 0.00",
      "back cover 0.00 across 1.00 down 3.00 trim 0.00",
      "left cover 0.00 across 1.00 down 3.00 trim 0.00",
      "top cover 2.00 across 1.00 down 1.00 trim 2.00",
      "bottom cover 2.00 across 1.00 down 1.00 trim 2.00",
    ])

    (black, gray, red): (Color, Color, Color) = ([0, 0, 0], [90, 90, 90], [255, 0, 0])
    middle = [gray, red, gray, black, black]
    pixels = List.filled_by(15, n => if n % 3 == 1 { middle[n / 3] } else { black })
    front = Picture { width: 3, height: 5, pixels }
    expect read_file_bytes("maps/front.png") == png.still(fixtures.frame_of(front))
    expect read_file_bytes("maps/bottom.png") == row_of([black, red, black])
  })
}

test "without --bed, or with 0, the bed counts as block" with scenarios {
  with_block("3 5", [".R..x..R....HHH"], () => {
    warnings = [messages.at_edge(messages.every_face), messages.in_pieces("top to bottom")]
    expect run_cover("--rock 60 --spacing 2 --bed 0") == report_of(warnings, [
      "block 6.00 x 10.00 x 2.00 mm",
      "front cover 0.00 across 3.00 down 3.00 trim 0.00",
      "right cover 0.00 across 1.00 down 3.00 trim 2.00",
      "back cover 0.00 across 3.00 down 3.00 trim 0.00",
      "left cover 0.00 across 1.00 down 3.00 trim 2.00",
      "top cover 2.00 across 3.00 down 1.00 trim 2.00",
      "bottom cover 6.00 across 3.00 down 1.00 trim 6.00",
    ])

    expect run_cover("--rock 60 --spacing 2") == run_cover("--rock 60 --spacing 2 --bed 0")
  })
}

test "a curved bed is left out from under a ragged block" with scenarios {
  slices: [Str] = [
    ".....RR..RR..RR.H..HHHHH",
    ".RR.RRxRRxRR.RR.H..HHHHH",
    ".....RRR.RR.....H..HHHHH",
  ]

  with_block("4 6", slices, () => {
    warnings = [messages.at_edge(messages.every_face)]
    expect run_cover("--rock 60 --spacing 0.7,1.25 --band 1 --bed 2") == report_of(warnings, [
      "block 2.80 x 2.80 x 3.75 mm",
      "front cover 1.25 across 1.75 down 1.05 trim 1.25",
      "right cover 0.70 across 1.87 down 1.05 trim 0.70",
      "back cover 1.25 across 1.05 down 1.05 trim 1.25",
      "left cover 0.70 across 1.87 down 1.75 trim 0.70",
      "top cover 0.70 across 1.75 down 1.87 trim 0.70",
      "bottom cover 0.70 across 1.05 down 1.87 trim 0.70",
    ])
  })
}

test "rock that --bed reaches is left out too" with scenarios {
  with_block("2 6", ["RRRxRRRRRRHH", "RRRxRRRRRRHH"], () => {
    warnings = [messages.at_edge(messages.every_face)]
    expect run_cover("--rock 60 --spacing 1 --bed 3") == report_of(warnings, [
      "block 2.00 x 3.00 x 2.00 mm",
      "front cover 0.00 across 1.50 down 1.50 trim 0.00",
      "right cover 0.00 across 0.50 down 1.50 trim 0.00",
      "back cover 0.00 across 0.50 down 1.50 trim 0.00",
      "left cover 1.00 across 0.50 down 1.50 trim 1.00",
      "top cover 1.00 across 1.50 down 0.50 trim 1.00",
      "bottom cover 1.00 across 1.50 down 0.50 trim 1.00",
    ])
  })
}

test "a --bed that reaches bone is refused, however faint the bone is" with scenarios {
  opacity = each("1", "0.0000001")
  with_block("2 5", ["RxRRRRRRHH", "RRRRxRRRHH", "RRRxRRRRHH"], () => {
    write_file("table", "97 0\n120 {opacity}\n")
    for rows in [3, 4] {
      expect run_harmlessly("cover block table --rock 60 --spacing 1 --bed {rows} -o maps")
        == refusal(1, "--bed would leave out bone. With this table, it can be at most 2")
    }

    expect run_cover("--rock 60 --spacing 1 --bed 2").stdout
      .ends_with("bottom cover 0.00 across 0.50 down 1.50 trim 0.00\n")
  })
}

test "a scan with no block above its bed is all air" with scenarios {
  slice = each("....HH", "....Hx")
  with_block("2 3", [slice, slice], () => {
    expect run_harmlessly("cover block table --rock 60 --spacing 1 --bed 1 -o maps")
      == refusal(1, "{messages.all_air}, above the bed")
  })
}

test "a --bed as high as the slices is refused, and their height is given" with scenarios {
  rows = each("2", "3", "99999999999999999999")
  with_block("3 2", ["RRRHHH"], () => {
    expect run_harmlessly("cover block table --rock 60 --spacing 1 --bed {rows} -o maps")
      == refusal(1, "--bed has to be less than the slices' height, which is 2")
  })
}
