import server/scenarios { run_command }
import ./harness { run_harmlessly, with_block, with_tool }

test "an angle out of range is refused" with scenarios {
  with_tool(() => {
    for angle in ["--tilt 90.5", "--tilt -91", "--tilt nan", "--turn inf", "--turn 1e999"] {
      expect run_command("draw scan table -o a.png {angle}").exit_code == 2
    }
  })
}

test "only cover takes --bed" with scenarios {
  with_tool(() => {
    refused = run_harmlessly("{each("draw", "turntable")} scan table --bed 0 -o out")
    expect refused.exit_code == 2 and refused.stderr.contains("--bed")
  })
}

test "cover names an option that's bad or missing" with scenarios {
  cases: [(Str, Str)] = [
    ("--rock 60 --spacing 0.5,0", "--spacing"),
    ("--rock 60", "--spacing"),
    ("--spacing 1", "--rock"),
    ("--spacing 1 --rock 65536", "--rock"),
    ("--spacing 1 --rock -1", "--rock"),
    ("--spacing 1 --rock 1.5", "--rock"),
    ("--spacing 1 --rock 60 --band 0", "--band"),
    ("--spacing 1 --rock 60 --bed 1.5", "--bed"),
    ("--spacing 1 --rock 60 --bed -1", "--bed"),
    ("--spacing 1 --rock 60 --bed 2mm", "--bed"),
    ("--spacing 1 --rock 60 --bed=", "--bed"),
    ("--spacing 1 --rock 60 --bed", "--bed"),
  ]

  with_block("1 1", ["R", "x", "R"], () => {
    for (options, name) in cases {
      refused = run_harmlessly("cover block table -o maps {options}")
      expect refused.exit_code == 2 and refused.stdout == "" and refused.stderr.contains(name)
    }
  })
}

test "the help has the maps' key" with scenarios {
  with_tool(() => {
    help = run_command(each("--help", "cover --help")).stdout.words().list().join(" ")
    expect help.contains("under 1 band 255 0 0") and help.contains("under 2 bands 255 160 0")
    expect help.contains("under 4 bands 255 255 120") and help.contains("under 8 bands 160 230 255")
    expect help.contains("under 16 bands 60 150 255") and help.contains("deeper 0 40 200")
  })
}
