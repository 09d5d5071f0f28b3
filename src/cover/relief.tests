import system { FakeDisk }
import ./plain_cover

with Fs, Disk, FileInfo, FileControl = FakeDisk.new()

test "bone is what the table shows, and the block is that and whatever is as dense as rock" {
  lookup = transfer.parse("0 0\n1 0.0000001\n2 0\n4 0\n5 1\n")
  expect kinds_by_density(lookup, 3, 5)
    == [probe.air, probe.bone, probe.air, probe.rock, probe.rock, probe.bone]
}

test "each face has the columns that draw sees from it" (is_far: Bool, has_bed: Bool) {
  whole = plain_cover.any_find()
  find = if has_bed { whole.with_any_bed() } else { whole }
  scan = find.grid.scan()
  by_density = kinds_by_density(transfer.parse(find.lookup), find.rock, scan.format.max_density)
  swept = sweep(scan, by_density, find.bed, is_far)
  expect swept.boneless_rows == min(find.bed.rows, find.rows_below_bone())
  for relief in swept.sides {
    columns = find.columns(relief.face)
    expect relief.face.is_far == is_far and columns.size == relief.width() * relief.height()
    for column in columns { expect relief.at(column.x, column.y) == column.reading() }

    layers = find.grid.extent[relief.face.axis.index]
    air = columns.filter_map(column => column.block).min() else layers
    to_bone = columns.filter_map(column => column.bone).min() else layers
    expect relief.margin() == Margin { air, trim: to_bone - air }
  }
}
