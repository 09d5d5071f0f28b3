// A whole scan in memory, with each density as its file had it.
//
// It's kept as a plane for each y, so that slices across x and across z both have their lines
// stacked down y. A turntable's rays all slope down y by about as much, which keeps its views in
// step.
import vectors
import ../light { Surroundings }
import ../pgm { Format, Slice }
import ../stack { Scan }
import ../transpose
import ../view { Axis, Extent }
import ../raw

// A plane's rows run along x, or along z once it's transposed.
pub type Volume { pub readonly extent: Extent, plane: Format, is_transposed: Bool, bytes: List<u8> }

// Which way the lines of a slice run, and which way they're stacked.
pub table directions(axis: Axis) -> (vectors.Axis, vectors.Axis) {
  :x => (2, 1)
  :y => (0, 2)
  :z => (0, 1)
}

const slices_per_round = 16
const planes_per_batch = 16

pub fn Volume.read(scan: Scan) -> Volume {
  extent = scan.extent()
  [_, height, depth] = extent
  row_bytes = scan.format.row_bytes()
  var bytes = List.filled(height * depth * row_bytes, u8(0)), spares = List<Slice>()
  for from in 0..depth by slices_per_round {
    slices = scan.slices(from, min(from + slices_per_round, depth), false, edit spares)
    bytes.parallel_chunks(depth * row_bytes, (start, edit plane) => {
      for n, slice in slices {
        plane.chunk(from + n, row_bytes)
          .copy_from(slice.body().chunk(start / plane.size, row_bytes))
      }
    })

    spares.append(slices)
  }

  Volume { extent, plane: Format { ..scan.format, height: depth }, is_transposed: false, bytes }
}

pub fn Volume.is_ready_for(self, axis: Axis) -> Bool { @is_transposed == (axis == :x) }

pub fn Volume.prepare_for(edit self, axis: Axis) {
  if @is_ready_for(axis) { return }
  format = @plane
  size = format.row_bytes() * format.height
  @bytes.parallel_chunks(planes_per_batch * size, (_, edit batch) => {
    var original = List.filled(size, u8(0))
    for n in 0..batch.size / size {
      original.copy_from(batch.chunk(n, size))
      transpose.transpose_body(original, format, edit batch.chunk(n, size))
    }
  })

  @plane = Format { ..format, width: format.height, height: format.width }
  @is_transposed = not @is_transposed
}

// Returns a line of a slice across the axis, or `zeros` if it's outside the scan.
pub inline fn Volume.line(self, axis: Axis, slice: Int, number: Int, zeros: [u8]) -> [u8] {
  (y, row) = if axis == :y { (slice, number) } else { (number, slice) }
  if 0 <= row < @plane.height { raw.row_of(@bytes, y * @plane.height + row, zeros) } else { zeros }
}

// Returns the length of a slice's lines, and how many it has.
pub inline fn Volume.slice_size(self, axis: Axis) -> (Size, Size) {
  (@plane.width, @extent[directions(axis).1])
}

pub fn Volume.zeros(self) -> List<u8> { List.filled(@plane.row_bytes(), u8(0)) }

pub inline fn Volume.surroundings(
  self,
  axis: Axis,
  slice: Int,
  number: Int,
  zeros: [u8],
) -> Surroundings {
  Surroundings.gather(axis, directions(axis).0, @plane.is_wide(), slice, number, (in_slice, n) => {
    @line(axis, in_slice, n, zeros)
  })
}
