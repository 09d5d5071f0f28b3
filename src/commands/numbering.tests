// Unevenly numbered slices, which are drawn with a warning and are never measured.
import big { Nat }
import sim
import server/scenarios { CommandResult, read_file_bytes, run_command, write_file }
import ./harness {
  refusal, report_of, row_of, run_cover, run_harmlessly, success_with, with_block, with_tool,
}
import ./messages

test "warns if a slice is missing from the middle of the stack" with scenarios {
  with_tool(() => {
    write_file("scan/s12.pgm", "P5 3 1 255 aaa")
    expect run_command("draw scan table -o a.png")
      == success_with(messages.uneven_warning(["s9.pgm", "s10.pgm", "s12.pgm"]))

    expect read_file_bytes("a.png") == row_of([[0, 0, 0], [100, 0, 50], [0, 0, 100]])
  })
}

// What can make a folder's names differ from the block's slices in order.
type Mishap = lost | copied | stray | signed | fractional

test "warns of any mishap to the slices' names, and only then" (first: u16, mishap: Mishap?)
    with scenarios {
  (count, step, digits) = (4 + Sim.below(9), 1 + Sim.below(20), Sim.below(8))
  var names = List.filled_by(count, z => match mishap {
    some(:signed) => "z{(z - count / 2) * step}"
    some(:fractional) => "z{F64(first + z) / 4.0}"
    else => "block7-{(first + z * step).zero_pad(digits)}-16bit"
  })

  middle = 1 + Sim.below(count - 2)
  match mishap {
    some(:lost) => _ = names.remove(middle)
    some(:copied) => names.push("{names[Sim.below(count)]} (copy)")
    some(:stray) => names.push("preview")
    else => {}
  }

  command = sim.one_of(["draw any table -o a.png", "turntable any table -o spin -n 1"])
  with_tool(() => {
    for name in names { write_file("any/{name}.pgm", "P5 1 1 255 x") }
    drawn = run_command(command)
    expect drawn.exit_code == 0
    if mishap is none {
      expect drawn.stderr == ""
    } else {
      expect drawn.stderr.ends_with("so a slice may be missing or misplaced\n")
    }
  })
}

test "cover refuses a scan that has lost a slice" with scenarios {
  with_block("1 1", ["R", "x"], () => {
    write_file("block/s4.pgm", "P5 1 1 255 R")
    expect run_harmlessly("cover block table --rock 60 --spacing 1 -o maps")
      == refusal(1, messages.uneven_refusal(["s1.pgm", "s2.pgm", "s4.pgm"]))
  })
}

// Returns the names of three slices, of which the last is bone.
fn write_numbered(numbers: [Str]) -> List<Text> {
  names = numbers.map(number => "s{number}.pgm")
  for z, name in names { write_file("block/{name}", "P5 1 1 255 {"RRx"[z..z + 1]}") }
  names
}

test "uneven numbers are noticed even if they're too long for an Int" with scenarios {
  with_block("1 1", [], () => {
    zeros = "0".repeat(39)
    names = if each(false, true) {
      write_numbered(["1{zeros}0", "2{zeros}0", "3{zeros}1"])
    } else {
      write_numbered(["30000000000000000001", "30000000000000000002", "30000000000000000004"])
    }

    expect run_harmlessly("cover block table --rock 60 --spacing 1 -o maps")
      == refusal(1, messages.uneven_refusal(names))
    expect run_command("draw block table -o a.png") == success_with(messages.uneven_warning(names))
  })
}

test "evenly numbered slices are measured, however long their step" with scenarios {
  with_block("1 1", [], () => {
    _ = write_numbered(["9".repeat(40), "2{"0".repeat(40)}", "3{"0".repeat(39)}1"])
    warnings = [messages.at_edge(messages.every_face)]
    expect run_cover("--rock 60 --spacing 1") == report_of(warnings, [
      "block 1.00 x 1.00 x 3.00 mm",
      "front cover 2.00 across 0.50 down 0.50 trim 2.00",
      "right cover 0.00 across 2.50 down 0.50 trim 0.00",
      "back cover 0.00 across 0.50 down 0.50 trim 0.00",
      "left cover 0.00 across 0.50 down 0.50 trim 0.00",
      "top cover 0.00 across 0.50 down 0.50 trim 0.00",
      "bottom cover 0.00 across 0.50 down 2.50 trim 0.00",
    ])
  })
}

// It's at least 1, and is often a power of 2 or of 10, or is just short of one.
fn any_count() -> Nat {
  (base, power) = sim.one_of([(2, sim.one_of([32, 63, 64, 127, 128])), (10, Sim.below(200))])
  round = Nat.from_u64(u64(base)).pow(power)
  round.checked_sub(Nat.from_u64(sim.one_of([u64(0), 2, 3]))) else round
}

test "slices are measured just if they're evenly numbered, with numbers of any length" (
  has_gap: Bool,
) with scenarios {
  (count, step) = (3 + Sim.below(4), sim.one_of([Nat.from_u64(1), any_count()]))
  (after_gap, prefix) = (1 + Sim.below(count - 1), sim.one_of(["", "1.3.12.2.1107."]))
  var number = any_count(), names = List<Text>()
  for z in 0..count {
    if has_gap and z == after_gap { number = number.add(sim.one_of([step, any_count()])) }
    names.push("{prefix}{"0".repeat(Sim.below(3))}{number}.pgm")
    number = number.add(step)
  }

  command = sim.one_of(["draw block table -o a.png", "turntable block table -o spin -n 1"])
  with_tool(() => {
    for name in names { write_file("block/{name}", "P5 1 1 255 x") }
    (drawn, measured) = (run_command(command), run_cover("--rock 60 --spacing 1"))
    if has_gap {
      uneven = names[max(after_gap - 2, 0)..]
      expect measured == refusal(1, messages.uneven_refusal(uneven))

      // A warning puts a long name in quotes.
      quoted = uneven.map(name => if name.size > 63 { "\"{name}\"" } else { name })
      expect drawn == success_with(messages.uneven_warning(quoted))
    } else {
      expect measured.exit_code == 0 and drawn == CommandResult {}
      expect measured.stdout.starts_with("block 1.00 x 1.00 x {count}.00 mm\n")
    }
  })
}
