// Outputs that are refused, or can't be written.
import file_details
import sim
import server/scenarios { CommandResult, read_file, read_file_bytes, run_command, write_file }
import ./harness {
  all_files, lookup, make_link, map_names, names_in, on_machine, refusal, run_cover, run_harmlessly,
  with_block, with_tool,
}
import ./messages

test "a picture never replaces an input" with scenarios {
  with_tool(() => {
    for out in ["table", "./table", "scan/s9.pgm", "scan/s11.pgm"] {
      expect run_command("draw scan table -o {out}") == refusal(2, messages.out_is_input)
    }

    expect read_file("table") == lookup and read_file("scan/s9.pgm") == "P5 3 1 255 ahx"
  })
}

test "a picture isn't added to the scan's folder" with scenarios {
  with_block("2 1", ["Rx"], () => {
    expect run_harmlessly("draw block table -o block/a.png") == refusal(2, messages.out_is_input)
  })
}

test "an output with .. after a missing folder is refused, until the folder is made"
    with scenarios {
  command = each(
    "cover block table --rock 60 --spacing 1 -o new/../maps",
    "draw block table -o new/../a.png",
    "turntable block table -n 1 -o new/../spins/first",
    "sample --width 4 -o new/../demo",
  )

  with_block("1 1", ["R", "x", "R"], () => {
    expect run_harmlessly(command) == refusal(2, "--out has .. after a folder that doesn't exist")
    write_file("new/notes.txt", "")
    expect run_command(command).exit_code == 0
  })
}

test "a turntable isn't mixed up with an earlier one, or with its inputs" with scenarios {
  with_tool(() => {
    expect run_command("turntable scan table -o spin -n 3") == CommandResult {}
    expect run_command("turntable scan table -o spin -n 3 --tilt 5") == CommandResult {}
    expect run_command("turntable scan table -o spin -n 2")
      == refusal(2, messages.old_frame("frame-002.png"))
    expect run_command("turntable scan table -o spin -n 0").exit_code == 2
    expect run_command("turntable scan table -o spin -n 9000000000000000000").exit_code == 2

    is_input = refusal(2, messages.out_is_input)
    expect run_command("turntable scan table -o scan/spin") == is_input
    write_file("spin/turntable.png", lookup)
    expect run_command("turntable scan spin/turntable.png -o spin")
      == refusal(2, "spin/turntable.png: {messages.is_table}")
    expect read_file("spin/turntable.png") == lookup
  })
}

test "a turntable that would leave an old frame saves nothing" with scenarios {
  with_block("2 1", ["Rx"], () => {
    write_file("spin/frame-002.png", "old")
    expect run_harmlessly("turntable block table -n 2 -o spin")
      == refusal(2, messages.old_frame("frame-002.png"))
  })
}

test "a turntable that would replace its table saves nothing" with scenarios {
  (name, count) = each(("frame-002.png", 4), ("turntable.png", 2))
  with_tool(() => {
    write_file("spin/{name}", "0 1\n")
    refused = run_command("turntable scan spin/{name} -n {count} -o spin")
    expect names_in("spin") == [name] and read_file("spin/{name}") == "0 1\n"
    expect refused == refusal(2, "spin/{name}: {messages.is_table}")

    // With another table, it's just an old picture.
    expect run_command("turntable scan table -n 3 -o spin") == CommandResult {}
  })
}

test "a turntable that would write to a link saves nothing" with scenarios {
  target = each("gone.png", "../gone.png", "frame-000.png", "../scan/notes.txt")
  with_tool(() => {
    write_file("spin/frame-000.png", "old")
    make_link(target, "spin/frame-002.png")
    refused = run_command("turntable scan table -n 4 -o spin")
    expect names_in("spin") == ["frame-000.png", "frame-002.png"]
    expect read_file("spin/frame-000.png") == "old"
    expect refused == refusal(2, "spin/frame-002.png: {messages.is_link}")
  })
}

test "a turntable that would replace the scan's folder saves nothing" with scenarios {
  with_tool(() => {
    write_file("spin/frame-002.png/1.pgm", "P5 1 1 255 x")
    expect run_command("turntable spin/frame-002.png table -n 4 -o spin") == refusal(
      2,
      "spin/frame-002.png: it's the scan's folder, so move it or choose another --out",
    )
    expect names_in("spin") == ["frame-002.png"]
  })
}

// What may already have the name of one of a turntable's files.
type Occupant = nothing | old_picture | symbolic_link | the_table

test "a turntable saves all of its files, or else none and names the first that's in the way" (
  occupants: [Occupant; 4],
) with scenarios {
  names: [Str] = ["frame-000.png", "frame-001.png", "frame-002.png", "turntable.png"]
  with_tool(() => {
    write_file("spin/notes.txt", "")
    make_link("../gone", "spin/a.png")
    var faults = List<Text>()
    for n, name in names {
      path = "spin/{name}"
      match occupants[n] {
        :nothing => {}
        :old_picture => write_file(path, "old")
        :symbolic_link => {
          outside = sim.one_of(["../gone", "/gone", "../table", "../scan", "../scan/s11.pgm"])
          make_link(sim.one_of([outside, sim.one_of(names), "notes.txt", "gone", "."]), path)
          faults.push("{path}: {messages.is_link}")
        }
        :the_table => {
          on_machine(() => file_details.make_hard_link("table", "spin/{name}"))
          faults.push("{path}: {messages.is_table}")
        }
      }
    }

    before = all_files()
    outcome = run_command("turntable scan table -n 3 -o spin")
    if faults.first() is some(fault) {
      expect all_files() == before
      expect outcome == refusal(2, fault)
    } else {
      expect outcome == CommandResult {}
      expect names.all(name => (read_file_bytes("spin/{name}") else []).contains("IHDR"))
    }
  })
}

test "the table and links may be among a turntable's other files" with scenarios {
  with_tool(() => {
    write_file("spin/t.txt", "0 1\n")
    make_link("../gone.png", "spin/latest.png")
    expect run_command("turntable scan spin/t.txt -n 2 -o spin") == CommandResult {}
    expect read_file("spin/t.txt") == "0 1\n"
  })
}

test "no map replaces a link or the table, or goes in the scan's folder" with scenarios {
  name = map_names[each(0..6)]
  with_block("1 1", ["R", "x", "R"], () => {
    command = "cover --rock 60 --spacing 1 block"
    write_file("maps/{name}", "97 0\n120 1\n")
    expect run_harmlessly("{command} maps/{name} -o maps")
      == refusal(2, "maps/{name}: {messages.is_table}")
    make_link("block/s1.pgm", name)
    expect run_harmlessly("{command} table -o .") == refusal(2, "./{name}: {messages.is_link}")
    for out in ["block", "block/maps"] {
      expect run_harmlessly("{command} table -o {out}") == refusal(2, messages.out_is_input)
    }
  })
}

test "there's no report unless every map is saved" with scenarios {
  name = map_names[each(0..6)]
  with_block("1 1", ["R", "x", "R"], () => {
    write_file("maps/{name}/notes.txt", "")
    outcome = run_cover("--rock 60 --spacing 1")
    expect outcome.exit_code == 3 and outcome.stdout == "" and outcome.stderr.contains(name)
    expect outcome.stderr.lines().size == 1
  })
}
