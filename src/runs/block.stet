// The scanned block, as one sheet of runs for each scanned slice.
//
// Slices across z or y are made of the scanned rows, and slices across x of the scanned columns. A
// block holds just one of the two at a time, which halves its memory.
import ../pgm { Format }
import ./sheet { Run, Sample, Sheet }
import ../legend { Legend }
import ../view { Axis, Extent }

pub type Block {
  pub readonly extent: Extent,
  pub readonly legend: Legend,
  sheets: List<Sheet>,
  is_by_columns: Bool,
}

// The sheets have to be by rows, and made with this legend.
pub fn Block.new(format: Format, take legend: Legend, take sheets: List<Sheet>) -> Block {
  Block { extent: [format.width, format.height, sheets.size], legend, sheets, is_by_columns: false }
}

pub fn Block.is_empty(self) -> Bool { @sheets.all(sheet => sheet.samples.is_empty()) }

pub fn Block.is_ready_for(self, axis: Axis) -> Bool { @is_by_columns == (axis == :x) }

pub fn Block.prepare_for(edit self, axis: Axis) {
  if @is_ready_for(axis) { return }
  @sheets.parallel_each((_, edit sheet) => { sheet = sheet.transposed() })
  @is_by_columns = not @is_by_columns
}

// A line's runs, and the samples that they refer to.
pub data Line { runs: [Run], samples: [Sample] }

// Returns a line of a slice across the axis. A line outside the slice is empty.
pub inline fn Block.line(self, axis: Axis, slice: Int, number: Int) -> Line {
  require @is_ready_for(axis)

  if not (0 <= number < @extent[axis.stacked]) { return Line { runs: [], samples: [] } }
  (z, in_sheet) = if axis == :z { (slice, number) } else { (number, slice) }
  sheet = @sheets[z]
  Line { runs: sheet.line(in_sheet), samples: sheet.samples }
}
