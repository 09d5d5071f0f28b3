// A slice with its transparent runs taken out. Memory and time then depend on how much of the
// block is visible, and not on how large it is.
part sheet_terms

import ../legend { Legend }
import ../light { Facing, Neighbors, Surroundings }
import ../pgm { Side, Slice, density_at, sample_count }
import ../raw { lanes, row_of }

pub data Sample { material: u16, facing: Facing = light.unlit }

// The visible samples from `start` up to `end` in a line. They begin at `samples[first]`.
pub data Run { start: u32, end: u32, first: Size }

// Line n has the runs from `line_starts[n]` up to `line_starts[n + 1]`. They're in order, and have
// at least one transparent sample between them.
pub type Sheet {
  line_length: Side,
  line_starts: List<Size>,
  runs: List<Run>,
  pub readonly samples: List<Sample>,
}

pub fn Sheet.line(self, number: Int) -> [Run] {
  @runs[@line_starts[number]..@line_starts[number + 1]]
}

// Makes a sheet whose lines are the slice's rows. To light it, pass the bodies of the slices on
// either side, which are empty beyond the ends of the stack.
pub simd fn Sheet.of(slice: Slice, legend: Legend, lit_by: Neighbors?) -> Sheet {
  // Only transparent samples are left out, and each of the others keeps its material.
  claim result.has_all_visible(slice, legend, slice.format.width * slice.format.height)
  claim result.has_materials_of(slice, legend)

  (format, body) = (slice.format, slice.body())
  (width, is_wide) = (format.width, format.is_wide())
  zeros = List.filled(format.row_bytes(), u8(0))
  var sheet = Sheet { line_length: width, line_starts: [], runs: [], samples: [] }
  sheet.line_starts.reserve_exact(format.height + 1)
  var at = next_visible(body, is_wide, 0, legend)
  while at < width * format.height {
    invariant at <= width * format.height and sheet.line_starts.size <= at / width + 1
    invariant every first in sheet.line_starts { first <= sheet.runs.size }
    invariant sheet.has_all_visible(slice, legend, at)

    (y, start) = (at / width, at % width)
    row = body.chunk(y, zeros.size)
    var end = start + 1
    while end < width and legend.is_visible[raw.density(row, is_wide, end)] { end += 1 }

    spec before = sheet
    sheet.line_starts.grow_to(y + 1, sheet.runs.size)
    sheet.runs.push(Run { start: u32(start), end: u32(end), first: sheet.samples.size })
    var x = start
    while x < end {
      // The run's samples before x have been added.
      invariant start <= x <= end
        and has_added(sheet.samples, before.samples, slice, legend, y, start, x)

      var facings: raw.Widened = [u32(light.unlit); lanes]
      if lit_by is some(slices) {
        facings = Surroundings {
          is_wide,
          along: 0,
          line: row,
          first: Neighbors {
            before: row_of(body, y - 1, zeros),
            after: row_of(body, y + 1, zeros),
          },
          second: Neighbors {
            before: row_of(slices.before, y, zeros),
            after: row_of(slices.after, y, zeros),
          },
        }.facings(x)
      }

      for k in 0..min(lanes, end - x) {
        invariant has_added(sheet.samples, before.samples, slice, legend, y, start, x + k)

        material = legend.numbers[raw.density(row, is_wide, x + k)]
        sheet.samples.push(Sample { material, facing: u16(facings[k]) })
      }

      x = min(x + lanes, end)
    }

    prove sheet.has_all_visible(slice, legend, y * width + end)
    at = next_visible(body, is_wide, y * width + end, legend)
  }

  sheet.line_starts.grow_to(format.height + 1, sheet.runs.size)
  sheet
}

// Returns the number of samples if the rest are all transparent.
inline fn next_visible(body: [u8], is_wide: Bool, from: Size, legend: Legend) -> Size {
  proved require from <= sample_count(body, is_wide), not is_wide or body.size % 2 == 0
  claim from <= result <= sample_count(body, is_wide)
  claim every i in from..result { legend.hides(density_at(body, is_wide, i)) }

  count = if is_wide { body.size / 2 } else { body.size }
  var at = from
  while at < count {
    at = raw.find_near(body, is_wide, at, legend.visible)
    stop = min(at + lanes, count)
    while at < stop {
      if legend.is_visible[raw.density(body, is_wide, at)] { return at }
      at += 1
    }
  }

  count
}

// Returns the same samples, with columns for lines in place of rows, or the other way around.
pub fn Sheet.transposed(self) -> Sheet {
  // The first pass counts what each new line has, so that the second can put it in its place.
  var cursors = List.filled(@line_length, Cursor {})
  @each_sample((number, at, _) => {
    edit cursor = cursors[at]
    if cursor.run_end != number { cursor.run += 1 }
    cursor.sample += 1
    cursor.run_end = number + 1
  })

  var line_starts: List<Size> = [0], total = Cursor {}
  for edit cursor in cursors {
    counts = replace(edit cursor, total)
    total.run += counts.run
    total.sample += counts.sample
    line_starts.push(total.run)
  }

  var runs = List.filled(total.run, Run { start: 0, end: 0, first: 0 })
  var samples = copy @samples
  @each_sample((number, at, sample) => {
    edit cursor = cursors[at]
    if cursor.run_end != number {
      runs[cursor.run] = Run { start: u32(number), end: 0, first: cursor.sample }
      cursor.run += 1
    }

    runs[cursor.run - 1].end = u32(number + 1)
    samples[cursor.sample] = sample
    cursor.sample += 1
    cursor.run_end = number + 1
  })

  Sheet { line_length: @line_starts.size - 1, line_starts, runs, samples }
}

// Where a new line's next run and next sample go, and where its last run ends, if it has one.
data Cursor { run: Size = 0, sample: Size = 0, run_end: Int = -1 }

// Visits each sample with its line's number and its place in that line.
inline fn Sheet.each_sample(self, visit: fn(Int, Int, Sample)) {
  for number in 0..@line_starts.size - 1 {
    for run in @line(number) {
      for i, sample in @samples[run.first..run.first + (run.end - run.start)] {
        visit(number, run.start + i, sample)
      }
    }
  }
}
