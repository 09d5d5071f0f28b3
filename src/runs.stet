// A slice with its transparent runs taken out. Memory and time then depend on how much of the
// block is visible, and not on how large it is.
import ./light { Facing, Surroundings }
import ./pgm { Side, Slice }

pub data Sample { density: u16, facing: Facing = light.unlit }

// The visible samples from `start` up to `end` in a line. They begin at `samples[first]`.
pub data Run { start: u32, end: u32, first: Size }

// Line n has the runs from `line_starts[n]` up to `line_starts[n + 1]`. They're in order, and have
// at least one transparent sample between them.
pub type Sheet {
  line_length: Side,
  line_starts: List<Size>,
  runs: List<Run>,
  pub readonly samples: List<Sample>,
}

pub fn Sheet.line(self, number: Int) -> [Run] {
  @runs[@line_starts[number]..@line_starts[number + 1]]
}

// Makes a sheet whose lines are the slice's rows. `is_visible` has an entry for each density.
pub fn Sheet.of(slice: Slice, is_visible: [Bool]) -> Sheet {
  width = slice.format.width
  faintest = u16.of(is_visible.find(true) else is_visible.size) else u16.max_value()
  var sheet = Sheet { line_length: width, line_starts: [0], runs: [], samples: [] }
  for row in slice.densities.chunks(width) {
    var x = next_visible(row, 0, faintest, is_visible)
    while x < row.size {
      start = x
      while x < row.size and is_visible[row[x]] { x += 1 }
      sheet.runs.push(Run { start: u32(start), end: u32(x), first: sheet.samples.size })
      for density in row[start..x] { sheet.samples.push(Sample { density }) }
      x = next_visible(row, x, faintest, is_visible)
    }

    sheet.line_starts.push(sheet.runs.size)
  }

  sheet
}

// Returns the row's size if the rest of it is transparent. Air and rock are usually less dense than
// anything that's visible, so most of a row is passed over by a comparison that can be vectorized.
simd fn next_visible(row: [u16], from: Size, faintest: u16, is_visible: [Bool]) -> Size {
  var x = from
  loop {
    x += row[x..].find_where(density => density >= faintest) else return row.size
    if is_visible[row[x]] { return x }
    x += 1
  }
}

// Works out which way each sample faces. The sheet's lines have to be the slice's rows.
pub fn Sheet.add_facings(edit self, around: Surroundings) {
  for y in 0..@line_starts.size - 1 {
    for run in @runs[@line_starts[y]..@line_starts[y + 1]] {
      for i, edit sample in @samples[run.first..run.first + (run.end - run.start)] {
        sample.facing = around.facing(run.start + i, y)
      }
    }
  }
}

// Returns the same samples, with columns for lines in place of rows, or the other way around.
pub fn Sheet.transposed(self) -> Sheet {
  // The first pass counts what each new line has, so that the second can put it in its place.
  var cursors = List.filled(@line_length, Cursor {})
  @each_sample((number, at, _) => {
    edit cursor = cursors[at]
    if cursor.run_end != number { cursor.run += 1 }
    cursor.sample += 1
    cursor.run_end = number + 1
  })

  var line_starts: List<Size> = [0], total = Cursor {}
  for edit cursor in cursors {
    counts = replace(edit cursor, total)
    total.run += counts.run
    total.sample += counts.sample
    line_starts.push(total.run)
  }

  var runs = List.filled(total.run, Run { start: 0, end: 0, first: 0 })
  var samples = copy @samples
  @each_sample((number, at, sample) => {
    edit cursor = cursors[at]
    if cursor.run_end != number {
      runs[cursor.run] = Run { start: u32(number), end: 0, first: cursor.sample }
      cursor.run += 1
    }

    runs[cursor.run - 1].end = u32(number + 1)
    samples[cursor.sample] = sample
    cursor.sample += 1
    cursor.run_end = number + 1
  })

  Sheet { line_length: @line_starts.size - 1, line_starts, runs, samples }
}

// Where a new line's next run and next sample go, and where its last run ends, if it has one.
data Cursor { run: Size = 0, sample: Size = 0, run_end: Int = -1 }

// Visits each sample with its line's number and its place in that line.
inline fn Sheet.each_sample(self, visit: fn(Int, Int, Sample)) {
  for number in 0..@line_starts.size - 1 {
    for run in @line(number) {
      for i, sample in @samples[run.first..run.first + (run.end - run.start)] {
        visit(number, run.start + i, sample)
      }
    }
  }
}
