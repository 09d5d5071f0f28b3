// A scan that's run-length encoded, as one sheet of runs for each scanned slice.
//
// Slices across z or y are made of the scanned rows, and slices across x of the scanned columns. It
// holds just one of the two at a time, which halves its memory.
import cores
import ../legend { Legend }
import ../light { Neighbors }
import ../pgm { Format, Slice }
import ../stack { Scan }
import ../view { Axis, Extent }
import ./sheet { Run, Sample, Sheet }

pub type EncodedScan {
  pub readonly extent: Extent,
  pub readonly legend: Legend,
  sheets: List<Sheet>,
  is_by_columns: Bool,
}

// The sheets have to be by rows, and made with this legend.
pub fn EncodedScan.new(
  format: Format,
  take legend: Legend,
  take sheets: List<Sheet>,
) -> EncodedScan {
  EncodedScan {
    extent: [format.width, format.height, sheets.size],
    legend,
    sheets,
    is_by_columns: false,
  }
}

// A core reads up to this many slices in a row, and the one at either end for their lighting.
const max_batch_size = 40

// Each slice is turned into runs as it's read, so the whole scan is never in memory.
pub fn EncodedScan.read(scan: Scan) -> EncodedScan {
  depth = scan.extent()[2]
  count = min(depth.ceil_div(max_batch_size).round_up(cores.count()), depth.ceil_div(4))
  batches = cores.map(List.filled_by(count, n => n), n => {
    read_sheets(scan, n * depth / count, (n + 1) * depth / count)
  })

  var sheets = List<Sheet>()
  for batch in take batches { sheets.append(batch) }
  EncodedScan(scan.format, scan.legend, sheets)
}

fn read_sheets(scan: Scan, from: Int, to: Int) -> List<Sheet> {
  var sheets = List<Sheet>(), spare: Slice? = none
  if not scan.is_lit {
    for z in from..to {
      slice = scan.slice(z, spare.take())
      sheets.push(Sheet.of(slice, scan.legend, none))
      spare = slice
    }

    return sheets
  }

  var before: Slice? = if from > 0 { scan.slice(from - 1) } else { none }
  var slice = scan.slice(from)
  for z in from..to {
    after: Slice? = if z + 1 < scan.extent()[2] { scan.slice(z + 1, spare.take()) } else { none }
    around = Neighbors { before: before?.body() else [], after: after?.body() else [] }
    sheets.push(Sheet.of(slice, scan.legend, around))
    if take after is some(next) { spare = replace(edit before, replace(edit slice, next)) }
  }

  sheets
}

pub fn EncodedScan.is_empty(self) -> Bool { @sheets.all(sheet => sheet.samples.is_empty()) }

pub fn EncodedScan.is_ready_for(self, axis: Axis) -> Bool { @is_by_columns == (axis == :x) }

pub fn EncodedScan.prepare_for(edit self, axis: Axis) {
  if @is_ready_for(axis) { return }
  @sheets.parallel_each((_, edit sheet) => { sheet = sheet.transposed() })
  @is_by_columns = not @is_by_columns
}

// A line's runs, and the samples that they refer to.
pub data RunLine { runs: [Run], samples: [Sample] }

// Returns a line of a slice across the axis. A line outside the slice is empty.
pub inline fn EncodedScan.line(self, axis: Axis, slice: Int, number: Int) -> RunLine {
  require @is_ready_for(axis)

  if not (0 <= number < @extent[axis.stacked]) { return RunLine { runs: [], samples: [] } }
  (z, in_sheet) = if axis == :z { (slice, number) } else { (number, slice) }
  sheet = @sheets[z]
  RunLine { runs: sheet.line(in_sheet), samples: sheet.samples }
}
