// What lies under each of the block's six faces.
import cores
import ./beds { Bed }
import ../pgm { Format, Side, Slice, density_at }
import ./probe { Depth, Kind, Probe, Reading }
import ../raw
import ../stack { Scan }
import ../transfer { Table }
import ../transpose
import ../view { Axis, Extent }

// A far face is at the high end of its axis.
pub table Face | axis: Axis | is_far: Bool {
  front        | :z         | false
  right        | :x         | true
  back         | :z         | true
  left         | :x         | false
  top          | :y         | false
  bottom       | :y         | true
}

// Each of the block's dimensions runs between two opposite faces. A warning lists them in this
// order.
pub table Dimension | near: Face | far: Face {
  depth             | :front     | :back
  width             | :left      | :right
  height            | :top       | :bottom
}

// The faces that meet a face's left and top edges, as it's seen.
pub table neighbors(face: Face) -> (Face, Face) {
  :front  => (:left, :top)
  :right  => (:front, :top)
  :back   => (:right, :top)
  :left   => (:back, :top)
  :top    => (:left, :back)
  :bottom => (:left, :front)
}

// Lists the kind of every density that a scan can have.
pub fn kinds_by_density(lookup: Table, rock: u16, max_density: u16) -> List<Kind> {
  // Whatever the table shows is bone, even if it's less dense than rock.
  claim result.size == max_density + 1
  claim every density, kind in result {
    (kind >= probe.bone) == (not lookup.is_clear(u16(density)))
      and (kind >= probe.rock) == (kind >= probe.bone or density >= rock)
  }

  List.filled_by(Int(max_density) + 1, density => {
    if not lookup.is_clear(u16(density)) { return probe.bone }
    if density >= rock { probe.rock } else { probe.air }
  })
}

// The front and the back have one probe, and the other faces have one for each slice.
pub type Relief { pub readonly face: Face, extent: Extent, probes: List<Probe> }
  where every part in probes { part.depth == extent[face.axis.index] }

// Three faces, and how many of the bed's rows lie below all of the scan's bone.
pub data Sweep { sides: List<Relief>, boneless_rows: Size }

// Reads the scan once, a few slices at a time, for its three near faces or its three far ones. The
// far ones are the near faces of a block that's mirrored along every axis.
pub fn sweep(scan: Scan, by_density: [Kind], bed: Bed, is_far: Bool) -> Sweep {
  extent = scan.extent()
  [width, height, depth] = extent
  probes = cores.fold(
    List.filled_by(depth, n => if is_far { depth - 1 - n } else { n }),
    :in_order,
    Probes { along_x: [], along_y: [], along_z: Probe(width * height), boneless_rows: bed.rows },
    z => probe_slice(kinds_in(scan.slice(z), by_density), scan.format, bed, is_far),
    (edit so_far, take slice) => {
      so_far.along_z.add(slice.kinds)
      so_far.along_x.push(take slice.along_x)
      so_far.along_y.push(take slice.along_y)
      so_far.boneless_rows = min(so_far.boneless_rows, slice.boneless_rows)
    },
  )

  sides: List<Relief> = [
    Relief { face: if is_far { :right } else { :left }, extent, probes: take probes.along_x },
    Relief { face: if is_far { :bottom } else { :top }, extent, probes: take probes.along_y },
    Relief { face: if is_far { :back } else { :front }, extent, probes: [take probes.along_z] },
  ]

  Sweep { sides, boneless_rows: probes.boneless_rows }
}

type Probes { along_x: List<Probe>, along_y: List<Probe>, along_z: Probe, boneless_rows: Size }
type ProbedSlice { along_x: Probe, along_y: Probe, kinds: List<Kind>, boneless_rows: Size }

fn kinds_in(slice: Slice, by_density: [Kind]) -> List<Kind> {
  claim result.size == slice.format.width * slice.format.height
  claim every i, kind in result {
    by_density.get(density_at(slice.body(), slice.format.is_wide(), i)) == kind
  }

  (format, body) = (slice.format, slice.body())
  List.filled_by(format.width * format.height, i => {
    by_density[raw.density(body, format.is_wide(), i)]
  })
}

fn probe_slice(take kinds: List<Kind>, format: Format, bed: Bed, is_far: Bool) -> ProbedSlice {
  boneless_rows = bed.rows_below_bone(kinds, format.width)
  bed.leave_out(edit kinds, format.width)
  if is_far { kinds.reverse() }
  var by_columns = List.filled(kinds.size, probe.air)
  transpose.transpose_body(kinds, Format { ..format, max_density: probe.bone }, edit by_columns)
  along_x = Probe.through(by_columns, format.height)
  along_y = Probe.through(kinds, format.width)
  ProbedSlice { along_x, along_y, kinds, boneless_rows }
}

pub fn Relief.width(self) -> Side { @extent[neighbors(@face).0.axis.index] }
pub fn Relief.height(self) -> Side { @extent[neighbors(@face).1.axis.index] }

// Returns the column behind a pixel of the face's picture.
pub inline fn Relief.at(self, x: Depth, y: Depth) -> Reading {
  claim @cover_at(x, y) == if result is :cover(cover) { some(cover) } else { none }

  (part, column) = place_of(@face, @extent, x, y)
  @probes[part].reading(column)
}

// It's none if the column has no bone.
pub spec fn Relief.cover_at(self, x: Depth, y: Depth) -> Int? {
  opaque
  (part, column) = place_of(@face, @extent, x, y)
  probe.cover_in((try @probes.get(part)).layers, column)
}

// Returns a pixel's probe, and its column in that probe.
inline fn place_of(face: Face, extent: Extent, x: Depth, y: Depth) -> (Int, Int) {
  // Pixels are counted from the left and top faces, and a probe's columns from its own sweep's.
  (left, top) = neighbors(face)
  var at = [0; 3]
  at[left.axis.index] = if left.is_far == face.is_far { x } else { extent[left.axis.index] - 1 - x }
  at[top.axis.index] = if top.is_far == face.is_far { y } else { extent[top.axis.index] - 1 - y }
  match face.axis {
    :x => (at[2], at[1])
    :y => (at[2], at[0])
    :z => (0, at[1] * extent[0] + at[0])
  }
}

// How many layers of air lie between the scan's edge and the block, and then how many more layers
// have no bone.
pub data Margin { air: Depth, trim: Depth }

pub fn Relief.margin(self) -> Margin {
  // The block's outermost point is just past the air, and the trim ends at the first bone.
  claim @is_first_layer_with(probe.rock, result.air)
  claim @is_first_layer_with(probe.bone, result.air + result.trim)

  // Sawing off the trim touches no bone.
  claim every part in @probes {
    every depth in 0..result.air + result.trim {
      every i in 0..part.size() { probe.kind_at(part.layers, depth, i) < probe.bone }
    }
  }

  var to_block = @probes[0].to_block, to_bone = @probes[0].to_bone
  for part in @probes {
    to_block = min(to_block, part.to_block)
    to_bone = min(to_bone, part.to_bone)
  }

  Margin { air: to_block, trim: to_bone - to_block }
}

spec fn Relief.is_first_layer_with(self, least: Kind, first: Int) -> Bool {
  (every part in @probes {
    probe.has_none_before(least, part.layers, part.size(), first)
  })
    and any part in @probes {
      probe.is_first_layer_with(least, part.layers, part.size(), first)
    }
}

// Whether a layer that's parallel to the face has any block sample in it.
spec fn Relief.has_block_in(self, depth: Int) -> Bool {
  any part in @probes { probe.has_block_in(part.layers, part.size(), depth) }
}

fn Relief.has_block(self, depth: Depth) -> Bool {
  require depth < @extent[@face.axis.index]
  claim result == @has_block_in(depth)

  @probes.any(part => part.has_block[depth])
}

// Whether the block is in the outermost layer that's kept.
pub fn Relief.reaches_edge(self, bed: Bed) -> Bool {
  @has_block(if @face == :bottom { bed.rows } else { 0 })
}

pub fn Relief.is_in_pieces(self) -> Bool {
  // A whole layer of air has block on both sides.
  spec end = @extent[@face.axis.index]
  claim result == any gap in 0..end {
    not @has_block_in(gap)
      and (any depth in 0..gap { @has_block_in(depth) })
      and any depth in gap + 1..end { @has_block_in(depth) }
  }

  layers = List.filled_by(@extent[@face.axis.index], depth => @has_block(depth))
  start = layers.find(true) else return false
  gap = start + (layers[start..].find(false) else return false)
  layers[gap..].has(true)
}
