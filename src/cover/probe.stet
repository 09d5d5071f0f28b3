// Follows columns of samples straight in, a layer at a time, to find how deep their bone lies.
part probe_terms

import ../pgm { max_side }

// What a sample is. The block is whatever is at least `rock`. It's a byte so that a slice of them
// can be transposed like any other.
pub type Kind = u8
pub const air: Kind = 0
pub const rock: Kind = 1
pub const bone: Kind = 2

// What a column has in it. Its cover is in samples.
pub type Reading = all_air | boneless | cover(Depth)

pub type Depth = Int where 0 <= it <= max_side

// What's known of a column so far, in one word, since a face may have a billion. It's `in_air`,
// then the depth at which it met the block, and then, once it has met bone, -1 minus its cover.
type Column = i32 where -max_side <= it <= in_air
const in_air: i32 = max_side

pub type Probe {
  columns: List<Column>,
  pub readonly depth: Depth,
  pub readonly to_block: Depth,  // How many layers come before the first that touches the block.
  pub readonly to_bone: Depth,  // The same, for bone.
  pub readonly has_block: List<Bool>,  // Whether each layer touches the block.
  pub readonly layers: ProofOnly<List<List<Kind>>>,
}
  claim @depth == @layers.size
  claim every i, column in @columns { column == column_for(@layers, i) }
  claim is_first_layer_with(rock, @layers, @columns.size, @to_block)
  claim is_first_layer_with(bone, @layers, @columns.size, @to_bone)
  claim @has_block.size == @depth
  claim every depth, found in @has_block { found == has_block_in(@layers, @columns.size, depth) }

pub fn Probe.new(size: Size) -> Probe {
  claim result.size() == size and result.layers.size == 0

  columns = List<Column>.filled(size, in_air)
  Probe { columns, depth: 0, to_block: 0, to_bone: 0, has_block: [], layers: proof_only([]) }
}

pub fn Probe.size(self) -> Size { @columns.size }

// Goes one layer deeper. The layer has a sample for each column.
pub fn Probe.add(edit self, layer: [Kind]) {
  require layer.size == @size(), @depth < max_side
  claim @size() == old @size() and @layers == old @layers + [layer]

  highest = advance(edit @columns, layer, i32(@depth))
  if @to_block == @depth and highest < rock { @to_block += 1 }
  if @to_bone == @depth and highest < bone { @to_bone += 1 }
  @has_block.push(highest >= rock)
  @depth += 1
  @layers = proof_only(@layers + [layer])
}

// Returns the layer's highest kind.
simd fn advance(edit columns: [Column], layer: [Kind], depth: i32) -> Kind {
  require layer.size == columns.size, 0 <= depth < max_side
  claim every i, column in columns { column == past((old columns)[i], layer[i], depth) }
  claim (every kind in layer { kind <= result }) and (result == air or layer.has(result))

  for i, kind in layer { columns[i] = past(columns[i], kind, depth) }

  var highest = air
  for kind in layer { highest = max(highest, kind) }
  highest
}

inline fn past(column: Column, kind: Kind, depth: i32) -> Column {
  require 0 <= depth < max_side

  entry = if kind >= rock { min(column, depth) } else { column }
  if kind >= bone and entry >= 0 { -1 - (depth - entry) } else { entry }
}

// Probes a rectangle whose rows are the layers.
pub fn Probe.through(kinds: [Kind], size: Size) -> Probe {
  require size > 0
  claim result.size() == size and result.layers.size == kinds.size / size
  claim every depth, layer in result.layers { layer == kinds.chunk(depth, size) }

  var probe = Probe(size)
  probe.has_block.reserve(kinds.size / size)
  for depth in 0..kinds.size / size { probe.add(kinds.chunk(depth, size)) }
  probe
}

pub inline fn Probe.reading(self, i: Int) -> Reading {
  require 0 <= i < @size()

  // Cover runs from the column's first block sample to its first bone, whatever lies between.
  spec entry = depth_to(rock, @layers, i)
  spec first_bone = depth_to(bone, @layers, i)
  claim match result {
    :all_air => entry == @layers.size
    :boneless => entry < first_bone and first_bone == @layers.size
    :cover(cover) => cover == first_bone - entry and first_bone < @layers.size
  }

  // No bone is overlooked, and chipping off the cover, from where the block starts, touches none.
  claim every depth in 0..@layers.size {
    if kind_at(@layers, depth, i) >= bone { result is :cover(cover) and entry + cover <= depth }
  }

  column = @columns[i]
  if column == in_air { :all_air } else if column >= 0 { :boneless } else { :cover(-1 - column) }
}
