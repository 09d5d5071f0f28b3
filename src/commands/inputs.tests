// Scans and tables that are refused.
import server/scenarios { read_file_bytes, run_command, write_file }
import ./harness { make_link, refusal, run_cover, run_harmlessly, with_block, with_tool }
import ./messages

test "a damaged scan or table is refused, and nothing is drawn" with scenarios {
  with_tool(() => {
    command = "draw scan table -o a.png"
    write_file("scan/s10.pgm", "P5 3 1 255 ax")
    expect run_command(command) == refusal(1, "s10.pgm: {messages.cut_short}")
    for unlike in ["P5 1 3 255 axh", "P5 3 1 254 axh"] {
      write_file("scan/s10.pgm", unlike)
      expect run_command(command)
        == refusal(1, "s10.pgm: its size or maximum density differs from s9.pgm's")
    }

    write_file("empty/notes.txt", "")
    expect run_command("draw empty table -o a.png") == refusal(1, messages.no_slices)
    expect run_command("draw lost table -o a.png") == refusal(1, "lost: no such file or folder")
    expect run_command("draw scan lost -o a.png") == refusal(1, "lost: no such file or folder")
    write_file("table", "0 0\n5 2\n")
    expect run_command(command)
      == refusal(1, "line 2 of the table: an opacity should be a number from 0 to 1")
    expect read_file_bytes("a.png") is none
  })
}

test "a table whose densities fall is refused, and the line is named" with scenarios {
  with_block("2 1", ["Rx"], () => {
    write_file("table", "120 1\n97 0\n")
    expect run_harmlessly("draw block table -o a.png")
      == refusal(1, "line 2 of the table: each density should be higher than the one before it")
  })
}

test "a scan in another format is refused" with scenarios {
  with_tool(() => {
    write_file("tiff/s1.tif", "II*")
    expect run_command("draw tiff table -o a.png") == refusal(1, messages.no_slices)
  })
}

test "a folder of links to another scan's slices is refused in one line" with scenarios {
  with_tool(() => {
    write_file("links/notes.txt", "")
    for name in ["s9.pgm", "s10.pgm"] { make_link("../scan/{name}", "links/{name}") }
    expect run_command("draw links table -o a.png")
      == refusal(1, "s9.pgm: it's a link out of the folder, so copy the slices or use hard links")
    expect read_file_bytes("a.png") is none
  })
}

test "the first bad slice is named, whichever way the scan is read" with scenarios {
  with_tool(() => {
    for z in 0..40 {
      write_file("long/{z}.pgm", if z < 3 { "P5 1 1 255 h" } else { "P5 1 1 255 " })
    }

    expect run_command("draw long table -o a.png --turn 180")
      == refusal(1, "3.pgm: {messages.cut_short}")
  })
}

// These slices are large enough to be streamed for a picture, and grouped for a turntable.
test "a large hazy scan with a damaged slice is refused too, and nothing is drawn" with scenarios {
  with_tool(() => {
    write_file("table", "0 0.002\n")
    for z in 0..40 {
      write_file(
        "long/{z}.pgm",
        "P5 32 32 255 " + "h".repeat(if z is 3 | 39 { 1023 } else { 1024 }),
      )
    }

    refused = refusal(1, "3.pgm: {messages.cut_short}")
    expect run_command("draw long table -o a.png --turn 180") == refused
    expect run_command("turntable long table -o spin") == refused
    expect read_file_bytes("a.png") is none and read_file_bytes("spin/frame-000.png") is none
  })
}

test "cover refuses a scan or a table just as draw does" with scenarios {
  with_block("1 1", ["x", "", "x", ""], () => {
    write_file("bad", "5 2\n")
    write_file("scan/stray.pgm", "P5 1 1 255 x")
    for inputs in ["block table", "scan table", "lost table", "block lost", "block bad"] {
      refused = run_harmlessly("cover {inputs} --rock 60 --spacing 1 -o maps")
      expect refused.exit_code == 1 and refused == run_command("draw {inputs} -o a.png")
    }

    expect run_cover("--rock 60 --spacing 1") == refusal(1, "s2.pgm: {messages.cut_short}")
  })
}

test "a slice that's damaged is named, even in the bed or after bone there" with scenarios {
  with_block("1 2", ["Rx", "R"], () => {
    expect run_harmlessly("cover block table --rock 60 --spacing 1 --bed 1 -o maps")
      == refusal(1, "s2.pgm: {messages.cut_short}")
  })
}
