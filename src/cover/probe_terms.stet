// The terms that probe.stet's claims use.
part of probe

pub spec fn kind_at(layers: [List<Kind>], depth: Int, i: Int) -> Int {
  if 0 <= depth < layers.size and 0 <= i < layers[depth].size { layers[depth][i] } else { air }
}

// The depth of column i's first sample of at least this kind, or else the number of layers.
pub spec fn depth_to(least: Kind, layers: [List<Kind>], i: Int) -> Int {
  claim 0 <= result <= layers.size
  claim every depth in 0..result { kind_at(layers, depth, i) < least }
  claim result == layers.size or kind_at(layers, result, i) >= least

  if layers.size == 0 { return 0 }
  last = layers.size - 1
  so_far = depth_to(least, layers[..last], i)
  if so_far == last and kind_at(layers, last, i) < least { layers.size } else { so_far }
}

pub spec fn cover_in(layers: [List<Kind>], i: Int) -> Int? {
  first_bone = depth_to(bone, layers, i)
  if first_bone < layers.size { first_bone - depth_to(rock, layers, i) } else { none }
}

spec fn column_for(layers: [List<Kind>], i: Int) -> Int {
  (entry, first_bone) = (depth_to(rock, layers, i), depth_to(bone, layers, i))
  if entry == layers.size { return in_air }
  if first_bone == layers.size { entry } else { -1 - (first_bone - entry) }
}

// Whether the layers before `end` have no sample of at least this kind.
pub spec fn has_none_before(least: Kind, layers: [List<Kind>], size: Int, end: Int) -> Bool {
  every depth in 0..end {
    every i in 0..size { kind_at(layers, depth, i) < least }
  }
}

// Whether that's the first layer with a sample of at least this kind, or else the number of layers.
pub spec fn is_first_layer_with(least: Kind, layers: [List<Kind>], size: Int, first: Int) -> Bool {
  0 <= first <= layers.size
    and has_none_before(least, layers, size, first)
    and (first == layers.size or any i in 0..size { kind_at(layers, first, i) >= least })
}

pub spec fn has_block_in(layers: [List<Kind>], size: Int, depth: Int) -> Bool {
  any i in 0..size { kind_at(layers, depth, i) >= rock }
}

// Leaving out any of a column's rock, as --bed does, neither hides its bone nor adds to its cover.
pub proof fn less_rock_is_never_more_cover(whole: [List<Kind>], less: [List<Kind>], i: Int) {
  require less.size == whole.size
  require every depth in 0..whole.size {
    kind_at(less, depth, i) == kind_at(whole, depth, i)
      or (kind_at(less, depth, i) == air and kind_at(whole, depth, i) < bone)
  }

  claim if cover_in(whole, i) is some(cover) { cover_in(less, i) is some(left) and left <= cover }
}
