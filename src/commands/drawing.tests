// What `draw` and `turntable` save.
import server/scenarios { CommandResult, read_file_bytes, run_command, write_file }
import ../blend { Color }
import ../fixtures { Grid }
import ../plain
import ../png
import ../transfer
import ../view { View }
import ./harness { lookup, row_of, with_tool }

test "draws a block from the front, the back and the side" with scenarios {
  with_tool(() => {
    expect run_command("draw scan table -o a.png") == CommandResult {}
    expect read_file_bytes("a.png") == row_of([[0, 0, 0], [100, 0, 50], [0, 0, 100]])
    expect run_command("draw scan table -o a.png --turn -180") == CommandResult {}
    expect read_file_bytes("a.png") == row_of([[100, 0, 50], [0, 0, 100], [0, 0, 0]])
    expect run_command("draw scan table -o a.png --turn 90") == CommandResult {}
    expect read_file_bytes("a.png") == row_of([[0, 0, 100], [100, 0, 50]])
  })
}

test "a stack of several batches is read in order, with or without light" with scenarios {
  is_lit = each(false, true)
  materials = transfer.parse(lookup).materials(255)
  unlit =
    Grid.filled_by([3, 2, 95], materials, ([x, y, z]) => u16(90 + (z * z + 7 * x + 11 * y) % 31))
  grid = Grid { ..unlit, is_lit }
  angle = View(grid.extent, 80.0, 10.0)
  image = fixtures.straightened(plain.sheared_image(grid, angle), angle, angle.canvas())
  expected = png.still(fixtures.frame_of(image))

  with_tool(() => {
    for z, file in grid.files() { write_file("long/{z}.pgm", file) }
    flag = if is_lit { "--light" } else { "" }
    expect run_command("draw long table -o a.png --turn 80 --tilt 10 {flag}") == CommandResult {}
    expect read_file_bytes("a.png") == expected
  })
}

test "a turntable has a file for each frame, and an animation of them" with scenarios {
  with_tool(() => {
    expect run_command("turntable scan table -o spin/a -n 4") == CommandResult {}

    // The pivot is the middle sample of the second slice, and stays in the middle of each frame.
    (dark, mixed, blue): (Color, Color, Color) = ([0, 0, 0], [100, 0, 50], [0, 0, 100])
    expect read_file_bytes("spin/a/frame-000.png") == row_of([dark, mixed, blue])
    expect read_file_bytes("spin/a/frame-001.png") == row_of([blue, mixed, dark])
    expect read_file_bytes("spin/a/frame-002.png") == row_of([mixed, blue, dark])
    expect read_file_bytes("spin/a/frame-003.png") == row_of([dark, blue, mixed])
    expect read_file_bytes("spin/a/frame-004.png") is none
    expect (read_file_bytes("spin/a/turntable.png") else []).contains("acTL\u{0}\u{0}\u{0}\u{4}")
  })
}

test "a hazy 16-bit turntable is drawn with a table that fades over every density" with scenarios {
  set_time_limit(120s)
  with_tool(() => {
    write_file("table", "0 0\n65535 0.04\n")
    for z in 0..32 {
      write_file("wide/{z}.pgm", "P5 32 32 65535 " + "#(".repeat(1024))
    }

    expect run_command("turntable wide table -o spin -n 12") == CommandResult {}
    expect read_file_bytes("spin/frame-011.png") is not none
  })
}
