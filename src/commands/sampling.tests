import server/scenarios { CommandResult, read_file_bytes, run_command }
import ./harness { names_in, refusal, run_harmlessly, with_tool }

test "the sample is a scan of the width that's asked for, and two tables" with scenarios {
  with_tool(() => {
    expect run_command("sample -o demo --width 24") == CommandResult {}
    expect names_in("demo") == ["bone.txt", "ghost.txt", "scan"]
    expect names_in("demo/scan").size == 15
    for z in 0..15 {
      expect (read_file_bytes("demo/scan/slice-{z}.pgm") else []).starts_with("P5\n24 15\n")
    }

    expect run_command("draw demo/scan demo/bone.txt --turn -30 --tilt 20 --light -o bone.png")
      == CommandResult {}
  })
}

test "the sample shows bone with both of its tables, and never replaces a scan" with scenarios {
  with_tool(() => {
    expect run_command("sample -o demo --width 24") == CommandResult {}
    expect run_command("draw demo/scan demo/bone.txt -o a.png") == CommandResult {}
    expect run_command("draw demo/scan demo/ghost.txt -o b.png") == CommandResult {}
    expect read_file_bytes("a.png") != read_file_bytes("b.png")
    expect run_harmlessly("sample -o demo") == refusal(3, "demo: the folder isn't empty")
  })
}
