import server/scenarios { CommandResult, read_file_bytes, run_command }
import ./harness { refusal, with_tool }

test "the sample shows bone with both of its tables, and never replaces a scan" with scenarios {
  with_tool(() => {
    expect run_command("sample -o demo --width 24") == CommandResult {}
    expect run_command("draw demo/scan demo/bone.txt -o a.png") == CommandResult {}
    expect run_command("draw demo/scan demo/ghost.txt -o b.png") == CommandResult {}
    expect read_file_bytes("a.png") != read_file_bytes("b.png")
    expect run_command("sample -o demo") == refusal(3, "demo: the folder isn't empty")
  })
}
