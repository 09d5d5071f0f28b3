import sim
import system { FakeDisk }
import ../fixtures { Grid }
import ./plain_cover { Find }

with Fs, Disk, FileInfo, FileControl = FakeDisk.new()

// Several of these are multiples of others, so a cover often falls just on a band's edge.
fn any_step() -> Step {
  sim.one_of([1, 9999, 87_500, 333_333, 350_000, 700_000, 1_000_000_000])
}

// Returns none if it's all air, as the plain version does.
fn measure_find(find: Find, spacing: Spacing, band: CoverBand) -> Measurement? {
  (scan, lookup) = (find.grid.scan(), transfer.parse(find.lookup))
  measure(scan, lookup, find.rock, find.bed, spacing, band) catch :all_air { return none }
}

test "the report and the maps are the plain version's" (is_cubic: Bool, has_bed: Bool) {
  whole = plain_cover.any_find()
  find = if has_bed { whole.with_any_bed() } else { whole }
  sample = any_step()
  spacing = Spacing { sample, slice: if is_cubic { sample } else { any_step() } }
  band = CoverBand { width: any_step() }
  boneless_rows = find.rows_below_bone()
  if boneless_rows < find.bed.rows and find.report(spacing) is not none {
    _ = measure_find(find, spacing, band) catch :bone_in_bed(found) {
      expect found == boneless_rows
      return
    }

    panic("a bed that reaches bone wasn't refused")
  }

  measured = measure_find(find, spacing, band)
  expect measured?.report() == find.report(spacing)
  block = measured else return
  for face in Face.all {
    expect png.still(block.map(face)) == png.still(fixtures.frame_of(find.map(face, spacing, band)))
  }
}

test "a block on a bed that's left out has the same report as the block alone" (spacing: Spacing) {
  alone = plain_cover.any_find()
  [width, height, depth] = alone.grid.extent
  bed = Bed { rows: 1 + Sim.below(4) }
  densest: u16 = alone.grid.format().max_density
  grid = Grid.filled_by([width, height + bed.rows, depth], alone.grid.materials, at => {
    alone.grid.density(at) else sim.one_of([0, densest, densest])
  })

  expect measure_find(Find { ..alone, grid, bed }, spacing, lengths.default_band)?.report()
    == measure_find(alone, spacing, lengths.default_band)?.report()
}

test "no bed hides a face's bone, or adds to its cover or its trim" (spacing: Spacing) {
  find = plain_cover.any_find()
  whole = measure_find(find, spacing, lengths.default_band) else return
  measured = measure_find(
    find.with_any_bed(),
    spacing,
    lengths.default_band,
  ) catch :bone_in_bed(_) {
    return
  }

  without_bed = measured else return
  for n, before in whole.findings {
    spot = before.thinnest else continue
    after = without_bed.findings[n]
    expect after.thinnest is some(thinnest) and thinnest.cover <= spot.cover
    expect after.margin.trim <= before.margin.trim
  }
}

// Measures one row of samples, in which . is air, R is rock and x is bone.
fn measure_row(row: Str) -> Measurement {
  lookup = "97 0\n120 1\n"
  grid = Grid.filled_by([row.size, 1, 1], transfer.parse(lookup).materials(255), at => row[at[0]])
  find = Find { grid, lookup, rock: 60 }
  measure_find(find, Spacing { sample: 1, slice: 1 }, lengths.default_band)
    else panic("it's all air")
}

test "sweeps of different slices are noticed if they'd give a negative length" {
  (first, second) = each((".x", "x."), ("..R", "R.."), (".xR", "xRR"))
  (near, far) = (measure_row(first), measure_row(second))
  findings = Face.all.map(face => (if face.is_far { far } else { near }).findings[Int(face)])
  expect Measurement { ..near, findings }.shows_changed_scan()
}

test "a color starts exactly at its number of bands" {
  (bands, under, from) = each(
    (1, Tint.red, Tint.orange),
    (2, Tint.orange, Tint.yellow),
    (4, Tint.yellow, Tint.pale_blue),
    (8, Tint.pale_blue, Tint.blue),
    (16, Tint.blue, Tint.dark_blue),
  )

  expect tint_of(bands * 5_000_000 - 1, lengths.default_band) == under
  expect tint_of(bands * 5_000_000, lengths.default_band) == from
}
