// Each text is a layer, with . for air, R for rock and B for bone.
fn probe_of(layers: [Str]) -> Probe {
  kinds = layers.join("").bytes.map(letter => u8(".RB".find(letter) else panic("it isn't a kind")))
  Probe.through(kinds, layers[0].size)
}

test "cover runs from a column's first block sample to its first bone, hollows included" {
  probe = probe_of([
    ".....",
    "...RR",
    ".RB.B",
    "..RRR",
    ".RBBB",
  ])

  expect List.filled_by(5, i => probe.reading(i))
    == [:all_air, :boneless, :cover(0), :cover(3), :cover(1)]
  expect (probe.to_block, probe.to_bone) == (1, 2)
}

test "a probe that meets nothing has gone through every layer" {
  probe = probe_of(["..", "..", ".."])
  expect (probe.to_block, probe.to_bone) == (3, 3)
}

test "a column holds the deepest cover that a scan can have" {
  last = i32(max_side - 1)
  expect past(0, bone, last) == -1 - last
  expect past(in_air, rock, last) == last and past(in_air, bone, last) == -1
}
