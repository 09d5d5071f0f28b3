// The terms in which sheet.stet makes its claims. None of this is compiled.
part of sheet

spec fn density_in(slice: Slice, x: Int, y: Int) -> Int {
  density_at(slice.body(), slice.format.is_wide(), y * slice.format.width + x)
}

// The samples in `from..to` of row y have been added.
spec fn has_added(
  samples: [Sample],
  before: [Sample],
  slice: Slice,
  legend: Legend,
  y: Int,
  from: Int,
  to: Int,
) -> Bool {
  samples.size == before.size + to - from
    and before.is_prefix_of(samples)
    and every i in before.size..samples.size {
      legend.numbers.get(density_in(slice, from + i - before.size, y)) == samples[i].material
    }
}

spec fn Sheet.start_of(self, line: Int) -> Int {
  min(@line_starts.get(line) else @runs.size, @runs.size)
}

spec fn Sheet.has(self, x: Int, line: Int) -> Bool {
  any n in @start_of(line)..@start_of(line + 1) { @runs[n].start <= x < @runs[n].end }
}

// Of the slice's first `count` samples, each is transparent or is in a run of its line.
spec fn Sheet.has_all_visible(self, slice: Slice, legend: Legend, count: Int) -> Bool {
  every y in 0..slice.format.height {
    every x in 0..slice.format.width {
      y * slice.format.width + x >= count or legend.hides(density_in(slice, x, y)) or @has(x, y)
    }
  }
}

spec fn Sheet.has_materials_of(self, slice: Slice, legend: Legend) -> Bool {
  every y in 0..slice.format.height {
    every n in @start_of(y)..@start_of(y + 1) {
      every x in @runs[n].start..@runs[n].end {
        @samples.get(@runs[n].first + x - @runs[n].start) is some(sample)
          and legend.numbers.get(density_in(slice, x, y)) == sample.material
      }
    }
  }
}
