// The `streamed` way, for a scan that's too full to be worth keeping as runs. Its slices pass
// through memory a few at a time, in the order that the rays meet them, and are blended straight
// from their bytes.
//
// A line is taken in segments of 32 samples, and one is skipped if it's all transparent, or if the
// pixels that it would reach are all opaque.
part streamed_terms

import masks
import ../blend { Level, Light, Paint, nearly_opaque, opacity }
import ../legend { Legend }
import ../light { Neighbors, Surroundings, full_brightness }
import ../mixing
import ../model { Channel }
import ../painting
import ../pgm { Slice }
import ../picture { Patch, Rgb }
import ../raw { Range, lanes, segment_size, table_size }
import ../shuffle
import ../stack { Scan }
import ../view { Axis, Extent, Placement, View }

// How many scanned slices are blended at once. They should all fit in the largest cache.
const round_size = 16

const segment_vectors = segment_size / lanes

// Cores take bands of at most this many rows.
const max_band_rows = 16

// Each view that's being blended takes 16 bytes for each of its pixels.
const max_group_size = 10

// A group's views need the scanned slices in the same order, and the same way around.
pub fn can_join(group: [View], view: View) -> Bool {
  group.size < max_group_size
    and group[0].runs_down(2) == view.runs_down(2)
    and (group[0].axis == :x) == (view.axis == :x)
}

// Reads the scan once for a whole group.
pub fn sheared_images(scan: Scan, views: [View]) -> List<Patch> {
  require views.size > 0

  var images = views.map(view => Image(scan, view))
  var window = Window { first: 0, slices: [], spares: [] }
  depth = scan.extent()[2]
  var rounds = List.filled_by(depth.ceil_div(round_size), n => n * round_size)
  if views[0].runs_down(2) { rounds.reverse() }
  for from in rounds {
    // A pixel also mixes in the line before its own, and lighting needs one more on either side.
    to = min(from + round_size, depth)
    window.move_to(scan, max(from - 2, 0), min(to + 1, depth), views[0].axis == :x)
    for edit image in images { image.blend_round(scan, window, from, to) }
  }

  window.slices.clear()
  window.spares.clear()
  var patches = List<Patch>()
  for image in take images { patches.push(image.patch()) }
  patches
}

// The scanned slices that are in memory, from `first` on.
type Window { first: Int, slices: List<Slice>, spares: List<Slice> }

fn Window.move_to(edit self, scan: Scan, from: Int, to: Int, by_columns: Bool) {
  if @slices.is_empty() { @first = from }
  for _ in @first..from { @spares.push(@slices.remove(0)) }
  @first = max(@first, from)
  @spares.append(@slices.split_off(min(to - @first, @slices.size)))

  var slices = scan.slices(from, @first, by_columns, edit @spares)
  slices.append(@slices.take())
  slices.append(scan.slices(from + slices.size, to, by_columns, edit @spares))
  (@first, @slices) = (from, slices)
}

// Returns a line of a slice across the axis, or `zeros` if it's outside the scan.
inline fn Window.line(self, axis: Axis, slice: Int, number: Int, zeros: [u8]) -> [u8] {
  claim result == @line_at(axis, slice, number, zeros)

  (z, row) = if axis == :z { (slice, number) } else { (number, slice) }
  scanned = @slices.get(z - @first) else return zeros
  raw.row_of(scanned.body(), row, zeros)
}

type Shade = u16 where it <= full_brightness

type Tables { paints: List<Paint>, shades: List<Shade>, visible: Range }
  claim @paints.size == table_size and @shades.size == table_size
  // A density that's skipped has no paint.
  claim @is_clear_outside(@visible)

fn Tables.new(legend: Legend, view: View) -> Tables {
  claim every density, number in legend.numbers {
    painting.is_paint_of(legend.materials[number], view.ray_step(), result.paints[density])
  }

  by_material = painting.paints_of(legend.materials, view.ray_step())
  var paints = List.filled(table_size, blend.clear), shades = List<Shade>.filled(table_size, 0)
  for density, number in legend.numbers { paints[density] = by_material[number] }
  for facing, brightness in light.brightnesses(view) { shades[facing] = u16(brightness) }
  Tables { paints, shades, visible: legend.visible }
}

// A sheared image as it's being blended. Each row has all its red sums, and then the green, the
// blue and the opacity. Each of those takes up `stride`, which leaves room for a last segment to
// overhang.
type Image {
  view: View,
  placements: List<Placement>,
  tables: Tables,
  stride: Size,
  sums: List<u32>,
}

fn Image.new(scan: Scan, view: View) -> Image {
  stride = view.shear(view.axis.along).size().round_up(lanes) + segment_size + lanes
  sums = List.filled(4 * stride * view.shear(view.axis.stacked).size(), u32(0))
  Image { view, placements: view.placements(), tables: Tables(scan.legend, view), stride, sums }
}

// A slice, and which of its lines to blend.
data Strip { placement: Placement, from: Int, to: Int }

// Blends the scanned slices from `from` up to `to`.
fn Image.blend_round(edit self, scan: Scan, window: Window, from: Int, to: Int) {
  // One more row than there are lines gets the last line's spill.
  (axis, stride) = (@view.axis, @stride)
  lines = @view.extent[axis.stacked]
  strips = @placements.filter_map(placement => {
    if axis != :z {
      return some(Strip { placement, from, to: to + Int(to == lines) })
    }

    if from <= placement.slice < to {
      some(Strip { placement, from: 0, to: lines + 1 })
    } else {
      none
    }
  })

  (front, back) = (strips[0], strips[strips.size - 1])
  top = front.from + min(front.placement.stacked.whole, back.placement.stacked.whole)
  bottom = front.to + max(front.placement.stacked.whole, back.placement.stacked.whole)
  band_rows = ((bottom - top) / 8).clamp(4, max_band_rows)
  (extent, is_wide) = (scan.extent(), scan.format.is_wide())
  zeros = List.filled(extent[axis.along] << Int(is_wide), u8(0))
  round = Round { extent, is_wide, is_lit: scan.is_lit, window, tables: @tables, axis, zeros }
  @sums[4 * stride * top..4 * stride * bottom].parallel_chunks(
    4 * stride * band_rows,
    (start, edit band) => {
      blend_band(edit band, top + start / (4 * stride), stride, round, strips)
    },
  )
}

// Red, green, blue and opacity, for a vector of samples or pixels.
type Levels = [Level; lanes]
type Channels = [Levels; 4]
const nothing: Channels = [[0; lanes]; 4]

// The same, once each sample is mixed with the one on its left.
type MixedPairs = [[mixing.MixedPair; lanes]; 4]
const no_pairs: MixedPairs = [[0; lanes]; 4]

// A line as it's being looked up, which is done in several short loops because that's much faster
// than one long one. Each list has room for a last segment to overhang.
type Scratch {
  densities: List<u16>,
  facings: List<u16>,
  shades: List<Shade>,
  spills: List<Bool>,       // Whether each segment of the line above has any paint.
  is_needed: List<Bool>,    // Whether each segment of pixels gets any paint.
  upper: List<MixedPairs>,  // The line above, already mixed sideways.
}
  claim @densities.size == segment_size * @is_needed.size and @spills.size == @is_needed.size
  claim @facings.size == @densities.size and @shades.size == @densities.size
  claim @upper.size * lanes == @densities.size

fn Scratch.new(length: Size) -> Scratch {
  count = (length + 1).ceil_div(segment_size)
  Scratch {
    densities: List.filled(count * segment_size, u16(0)),
    facings: List.filled(count * segment_size, u16(0)),
    shades: List<Shade>.filled(count * segment_size, full_brightness),
    spills: List.filled(count, false),
    is_needed: List.filled(count, false),
    upper: List.filled(count * segment_vectors, no_pairs),
  }
}

// What all the bands of a round are blended from.
data Round {
  extent: Extent,
  is_wide: Bool,
  is_lit: Bool,
  window: read Window,
  tables: read Tables,
  axis: Axis,
  zeros: [u8],
} where zeros.size == extent[axis.along] << Int(is_wide)

inline fn Round.source(self, slice: Int, number: Int) -> Source {
  claim identical(result, @source_at(slice, number))

  (window, axis, zeros) = (@window, @axis, @zeros)
  around = Surroundings.gather(axis, axis.along, @is_wide, slice, number, (in_slice, n) => {
    window.line(axis, in_slice, n, zeros)
  })

  Source {
    around,
    length: if 0 <= number < @extent[axis.stacked] { @extent[axis.along] } else { 0 },
    visible: @tables.visible,
    is_lit: @is_lit,
  }
}

fn blend_band(edit band: [u32], top: Size, stride: Size, round: Round, strips: [Strip]) {
  // Skipping never changes a pixel: each is the plain blend of every slice, from front to back.
  claim has_strips(band, old band, top, stride, round, strips)

  // Along an axis, that's the plain blend of its column of samples.
  claim every x in 0..stride {
    every y in 0..band.size / (4 * stride) {
      every c in 0..4 {
        if are_still_over(strips, top + y) {
          pixel_in(band, stride, x, y, c) == model.front_to_back(
            pixel_in(old band, stride, x, y, c),
            round.column(strips, x, top + y, c),
          )
        }
      }
    }
  }

  var scratch = Scratch(round.extent[round.axis.along])
  onward = (strips[strips.size - 1].placement.slice - strips[0].placement.slice).sign()
  for rank, strip in strips {
    invariant scratch.suits(round)
    invariant has_strips(band, old band, top, stride, round, strips[..rank])

    blend_strip(edit band, top, stride, round, strip, onward, edit scratch)
  }
}

// The next strip's slice is `onward` from this one's.
inline fn blend_strip(
  edit band: [u32],
  top: Size,
  stride: Size,
  round: Round,
  strip: Strip,
  onward: Int,
  edit scratch: Scratch,
) {
  require strip.placement.along.whole + scratch.densities.size <= stride
  proved require scratch.suits(round)
  claim scratch.suits(round)
  claim has_strip(band, old band, top, stride, round, strip, strip.to)

  Placement { slice, along, stacked } = strip.placement
  first = max(strip.from, top - stacked.whole)
  end = min(strip.to, top + band.size / (4 * stride) - stacked.whole)
  if first >= end { return }
  slices_ahead = onward * (Int(round.axis != :z) + Int(round.is_lit))
  lines_ahead = 2 * Int(round.axis == :z)
  for number in first - Int(stacked.spill > 0)..end {
    invariant scratch.suits(round) and scratch.densities.size == old scratch.densities.size
    invariant has_strip(band, old band, top, stride, round, strip, number)
    invariant not (first <= number < end)
      or scratch.remembers(
        round.source_at(slice, number - 1),
        round.tables,
        strip.placement,
        band,
        stride,
        place_of(stride, along.whole, number + stacked.whole - top),
      )

    // Another core may have read the lines, so ask for them early.
    raw.prefetch(
      round.window.line(round.axis, slice + slices_ahead, number + lines_ahead, round.zeros)
    )

    (row, next_row) =
      (max(number, first) + stacked.whole - top, min(number + 1, end - 1) + stacked.whole - top)
    target = Target {
      at: row * 4 * stride + along.whole,
      next_at: next_row * 4 * stride + along.whole,
      stride,
      is_blended: number >= first,
    }

    source = round.source(slice, number)
    spec before = band
    blend_line(
      edit band,
      target,
      source,
      strip.placement,
      round.tables,
      edit scratch,
      proof_only(round.source_at(slice, number - 1)),
    )
    proof only_one_row_changes(
      band,
      before,
      stride,
      row,
      along.whole,
      along.whole + scratch.densities.size,
    )
  }
}

data Source { around: Surroundings, length: Size, visible: Range, is_lit: Bool }

// Where a line's pixels start in the band, and those that it spills into. The line before a band's
// first isn't blended, and is only there to spill.
data Target { at: Size, next_at: Size, stride: Size, is_blended: Bool }

// `above` is the line before this one, which the code only has as the pairs in the scratch space.
fn blend_line(
  edit band: [u32],
  target: Target,
  source: Source,
  placement: Placement,
  tables: Tables,
  edit scratch: Scratch,
  above: ProofOnly<Source>,
) {
  proved require tables.is_clear_outside(source.visible)
  proved require source.length <= pgm.sample_count(source.around.line, source.around.is_wide)
  proved require scratch.is_tidy(source.is_lit), scratch.densities.size <= target.stride
  proved require not target.is_blended
    or scratch.remembers(above, tables, placement, band, target.stride, target.at)
  spec size = old scratch.densities.size

  // Skipping segments changes no pixel of this row, and none that this line spills into.
  claim has_line(band, old band, target, above, source, tables, placement, size)
  claim scratch.remembers(source, tables, placement, old band, target.stride, target.next_at)
  claim scratch.is_tidy(source.is_lit) and scratch.densities.size == size

  unpack(source.around.line, source.around.is_wide, edit scratch.densities)
  mark_needed(band, target, source, placement, edit scratch)

  // The plain blend would add nothing to a segment that isn't needed.
  spec marked = scratch
  prove every x in 0..size {
    every c in 0..4 {
      scratch.may_show(source, x) or source.level(tables, x, c) == 0
    }
  }

  prove every x in 0..size {
    every c in 0..4 {
      scratch.spills[x / segment_size]
        or target.is_hidden(band, x)
        or source.pair(tables, placement, x, c) == 0
    }
  }

  prove every x in 0..size {
    every c in 0..4 {
      scratch.is_needed[x / segment_size]
        or not target.is_blended
        or gain_of(band, target, above, source, tables, placement, x, c) == 0
    }
  }

  var end: Size = 0
  while scratch.is_needed[end..].find(true) is some(skipped) {
    invariant end <= scratch.is_needed.size and scratch.is_tidy(source.is_lit)
    invariant end == 0 or end == scratch.is_needed.size or not scratch.is_needed[end]
    invariant has_line(band, old band, target, above, source, tables, placement, end * segment_size)
    invariant has_pairs(
      scratch.upper,
      marked.upper,
      old band,
      target,
      source,
      tables,
      placement,
      end * segment_size,
    )

    start = end + skipped

    // A stretch starts with nothing on its left, since the sample there is clear or hidden.
    prove every c in 0..4 {
      source.level(tables, start * segment_size - 1, c) == 0
        or target.is_hidden(old band, start * segment_size)
    }

    prove has_line(band, old band, target, above, source, tables, placement, start * segment_size)
    prove has_pairs(
      scratch.upper,
      marked.upper,
      old band,
      target,
      source,
      tables,
      placement,
      start * segment_size,
    )
    end = start + (scratch.is_needed[start..].find(false) else (scratch.is_needed.size - start))
    if source.is_lit {
      (from, to) = (start * segment_size, end * segment_size)
      source.around.fill(from, edit scratch.facings[from..to])
      light_up(scratch.facings[from..to], tables.shades, edit scratch.shades[from..to])
    }

    // The stretch's levels are those of the scan's own samples.
    prove every x in start * segment_size..end * segment_size {
      every c in 0..4 {
        scratch.level(tables.paints, start * segment_size, source.length, x, c)
          == source.level(tables, x, c)
      }
    }

    prove every x in start * segment_size..end * segment_size {
      every c in 0..4 {
        target.is_hidden(old band, x)
          or scratch.pair(tables.paints, start * segment_size, source.length, placement, x, c)
            == source.pair(tables, placement, x, c)
      }
    }

    blend_stretch(
      edit band,
      target,
      start * segment_vectors,
      end * segment_vectors,
      source.length,
      placement,
      tables.paints,
      edit scratch,
    )
  }
}

simd fn unpack(line: [u8], is_wide: Bool, edit densities: [u16]) {
  claim pgm.sample_count(line, is_wide) <= densities.size
  claim every x in 0..pgm.sample_count(line, is_wide) {
    densities[x] == pgm.density_at(line, is_wide, x)
  }

  raw.unpack(line, is_wide, 0, edit densities[..line.size >> Int(is_wide)])
}

simd fn mark_needed(
  band: [u32],
  target: Target,
  source: Source,
  placement: Placement,
  edit scratch: Scratch,
) {
  proved require scratch.is_tidy(source.is_lit)
  claim scratch.is_tidy(source.is_lit)
  claim every x in 0..scratch.densities.size {
    scratch.is_marked(old scratch, band, target, source, placement, x)
  }

  (visible, length) = (source.visible, source.length)
  (spills_right, spills_down) = (placement.along.spill > 0, placement.stacked.spill > 0)
  edit is_needed = scratch.is_needed[..]
  edit spills = scratch.spills[..is_needed.size]
  densities = scratch.densities[..segment_size * is_needed.size]
  own = band[target.at + opacity * target.stride..][..densities.size + 1]
  next = band[target.next_at + opacity * target.stride..][..densities.size + 1]
  var is_left_seen = false
  for s in 0..is_needed.size {
    // The segments so far are marked, and the last of them spills nothing unless it was seen.
    invariant every done in 0..s * segment_size {
      scratch.is_marked(old scratch, band, target, source, placement, done)
    }

    invariant is_left_seen
      or not scratch.may_show(source, s * segment_size - 1)
      or target.is_hidden(band, s * segment_size)
    invariant every n in s * segment_vectors..scratch.upper.size {
      scratch.upper[n] == (old scratch).upper[n]
    }

    x = s * segment_size
    is_seen = x < length
      and visible.mask(densities[x..x + segment_size]) != 0
      and not (is_opaque(own, x) and is_opaque(next, x))
    has_paint = is_seen | (is_left_seen & spills_right)
    was_needed = is_needed[s]
    is_needed[s] = has_paint | (spills[s] & spills_down)
    if was_needed and not is_needed[s] {
      for n in 0..segment_vectors { scratch.upper[s * segment_vectors + n] = no_pairs }
    }

    (spills[s], is_left_seen) = (has_paint, is_seen)
  }
}

simd fn light_up(facings: [u16], table: [Shade], edit shades: [Shade]) {
  require table.size == table_size, shades.size == facings.size
  proved require facings.size % lanes == 0
  claim every i, facing in facings { shades[i] == table[facing] }

  for n in 0..facings.size / lanes {
    for k in 0..lanes { shades[n * lanes + k] = table[facings[n * lanes + k]] }
  }
}

simd fn blend_stretch(
  edit band: [u32],
  target: Target,
  start: Size,
  end: Size,
  length: Size,
  placement: Placement,
  paints: [Paint],
  edit scratch: Scratch,
) {
  require paints.size == table_size
  proved require start <= end, end * lanes <= target.stride
  spec was = old scratch
  claim has_upper(scratch.upper, was, paints, length, placement, start, end)
  claim has_stretch(band, old band, target, was, paints, length, placement, start, end)

  (left_weight, upper_weight) = (placement.along.spill, placement.stacked.spill)
  (densities, shades) = (scratch.densities[..end * lanes], scratch.shades[..end * lanes])
  edit upper = scratch.upper[..end]
  Target { at, stride, is_blended, .. } = target
  var left = nothing
  for vector in start..end {
    invariant has_upper(upper, was, paints, length, placement, start, vector)
    invariant has_stretch(band, old band, target, was, paints, length, placement, start, vector)
    invariant left_weight == 0 or every c in 0..4 {
      left[c][lanes - 1] == was.level(paints, start * lanes, length, vector * lanes - 1, c)
    }

    x = vector * lanes
    var paint = look_up(densities[x..x + lanes], shades[x..x + lanes], paints, length - x)
    if left_weight > 0 or upper_weight > 0 {
      mix(edit paint, edit left, edit upper[vector], placement)
    }

    prove every c in 0..4 {
      every k in 0..lanes {
        paint[c][k] == was.square(paints, start * lanes, length, placement, x + k, c)
      }
    }

    if is_blended { add_behind(edit band, at + x, stride, paint) }
  }
}

// Mixes a vector with the one on its left and the one above, and then takes their places.
inline fn mix(
  edit paint: Channels,
  edit left: Channels,
  edit upper: MixedPairs,
  placement: Placement,
) {
  claim left == old paint
  claim every c in 0..4 {
    every k in 0..lanes {
      upper[c][k] == model.pair(
        placement,
        if k == 0 { (old left)[c][lanes - 1] } else { left[c][k - 1] },
        left[c][k],
      ) and paint[c][k] == model.square(placement, (old upper)[c][k], upper[c][k])
    }
  }

  for c in 0..4 {
    (own, on_left, above) = (paint[c], shuffle.shifted(left[c], paint[c]), upper[c])
    var pairs = no_pairs[c]
    for k in 0..lanes {
      pairs[k] = mixing.pair_of(on_left[k], own[k], placement.along.spill)
    }

    for k in 0..lanes {
      paint[c][k] = mixing.level_of(above[k], pairs[k], placement.stacked.spill)
    }

    (left[c], upper[c]) = (own, pairs)
  }
}

// A segment reaches one more pixel than it has samples.
inline fn is_opaque(opacities: [u32], at: Size) -> Bool {
  claim if result {
    every x in at..at + segment_size + 1 { opacities[x] > nearly_opaque }
  }

  sums = opacities[at..at + segment_size + 1]
  sums[segment_size] > nearly_opaque and masks.bitmask_x32(k => sums[k] <= nearly_opaque) == 0
}

// Only the first `count` samples are inside the scan.
inline fn look_up(densities: [u16], shades: [Shade], paints: [Paint], count: Int) -> Channels {
  proved require densities.size == lanes, shades.size == lanes, paints.size == table_size
  claim every c in 0..4 {
    every k in 0..lanes {
      result[c][k] == if k < count { model.lit(paints[densities[k]], shades[k], c) } else { 0 }
    }
  }

  var own = shuffle.split_quads(k => paints[densities[k]])
  for c in 0..opacity {
    for k in 0..lanes { own[c][k] = mixing.shaded(own[c][k], u32(shades[k])) }
  }

  if count < lanes {
    inside = u32(max(count, 0))
    for c in 0..4 {
      for k in 0..lanes {
        own[c][k] = if u32(k) < inside { own[c][k] } else { 0 }
      }
    }
  }

  own
}

inline fn add_behind(edit band: [u32], at: Size, stride: Size, paint: Channels) {
  proved require stride >= lanes
  claim differs_only_in(band, old band, stride, at, at + lanes)
  claim every c in 0..4 {
    every k in 0..lanes {
      sum_of(band, stride, at + k, c)
        == sum_of(old band, stride, at + k, c)
          + model.gain(sum_of(old band, stride, at + k, opacity), paint[c][k])
    }
  }

  opacities = sums_at(band, at + opacity * stride)
  var lights: [Light; lanes] = [0; lanes]
  for k in 0..lanes { lights[k] = blend.light_behind(opacities[k]) }
  for c in 0..4 {
    var sums = sums_at(band, at + c * stride)
    for k in 0..lanes { sums[k] += lights[k] * paint[c][k] }
    band[at + c * stride..at + c * stride + lanes].copy_from(sums)
  }
}

inline fn sums_at(band: [u32], at: Size) -> raw.Words {
  part = band[at..at + lanes]
  var sums = [u32(0); lanes]
  for k in 0..lanes { sums[k] = part[k] }
  sums
}

fn Image.patch(self) -> Patch {
  (width, height) = (@view.shear(@view.axis.along).size(), @sums.size / (4 * @stride))
  var pixels = List.filled(width * height, picture.black)
  pixels.parallel_chunks(width, (start, edit row) => {
    sums = @sums.chunk(start / width, 4 * @stride)
    color_row(edit row, sums[..width], sums[@stride..][..width], sums[2 * @stride..][..width])
  })

  Patch { width, height, pixels }
}

simd fn color_row(edit row: [Rgb], red: [u32], green: [u32], blue: [u32]) {
  require red.size == row.size, green.size == row.size, blue.size == row.size

  for x in 0..row.size { row[x] = picture.rgb_of_sums(red[x], green[x], blue[x]) }
}
