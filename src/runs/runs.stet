// The `runs` way, for a scan of which little is visible. It slides the slices sideways and blends
// them from front to back, into the sheared image.
//
// A slice slides by a fraction of a pixel too, so each pixel mixes four of its samples: two from a
// line, and two from the line above. Work is only done where one of those is in a visible run, and
// the pixel isn't opaque yet.
part runs_terms

import masks
import ../blend { Pixel, opacity }
import ./layer { Layer, SamplePair, Span, max_span }
import ./palette { Palette }
import ../picture { Patch, Rgb }
import ../mixing
import ../model { Channel, Tone }
import ../raw { lanes }
import ../shuffle
import ../view { Placement, View }

// Cores take bands of this many rows, which stay in the cache while all the slices pass over them.
const band_rows = 48

// The layers have to be those across the view's axis.
pub fn sheared_image(layers: [Layer], view: View, palette: Palette) -> Patch {
  front_to_back = view.placements().filter(placement => not layers[placement.slice].is_empty())
  var patch = black_patch(layers, front_to_back)
  if patch.pixels.is_empty() { return patch }
  (left, top, width) = (patch.left, patch.top, patch.width)
  patch.pixels.parallel_chunks(width * band_rows, (start, edit colors) => {
    var band = RowBand(colors.size)
    for rank, placement in front_to_back {
      if front_to_back.get(rank + 2) is some(later) {
        line = top + start / width - later.stacked.whole
        layers[later.slice].prefetch(line, line + colors.size / width)
      }

      slice = layers[placement.slice]
      first_line = top + start / width - placement.stacked.whole
      spans = slice.spans_in(first_line, first_line + colors.size / width)
      if spans.is_empty() { continue }
      origin = placement.along.whole - left - first_line * width
      band.blend_spans(spans, slice.pairs, width, origin, placement, palette)
    }

    color(band.pixels, edit colors)
  })

  patch
}

// Covers all that the layers can reach, with rows of whole vectors.
fn black_patch(layers: [Layer], placements: [Placement]) -> Patch {
  left = placements.map(at => layers[at.slice].left + at.along.whole).min() else 0
  right = placements.map(at => layers[at.slice].right + at.along.whole).max() else 0
  top = placements.map(at => layers[at.slice].top + at.stacked.whole).min() else 0
  bottom = placements.map(at => layers[at.slice].bottom() + at.stacked.whole).max() else 0
  (width, height) = ((right - left).round_up(lanes), bottom - top)
  Patch { left, top, width, height, pixels: List.filled(width * height, picture.black) }
}

// Rows of the sheared image. A slice's squares are listed first and blended afterward, so that
// neither loop has a branch that's hard to predict.
type RowBand {
  pixels: List<Pixel>,
  is_opaque: List<Bool>,
  sources: List<Int>,  // Each listed square's first pair.
  targets: List<Int>,  // And its pixel.
}
  // A pixel is only skipped if it really is opaque.
  claim are_opaque(@is_opaque, @pixels)

fn RowBand.new(size: Size) -> RowBand {
  RowBand {
    pixels: List.filled(size, blend.empty),
    is_opaque: List.filled(size + max_span, false),
    sources: [],
    targets: [],
  }
}

inline fn RowBand.blend_spans(
  edit self,
  spans: [Span],
  pairs: [SamplePair],
  width: Size,
  origin: Int,
  placement: Placement,
  palette: Palette,
) {
  // Skipping opaque pixels changes none: each is as if every square on it had been blended.
  claim @pixels.size == old @pixels.size
  claim every at in 0..@pixels.size {
    has_squares(
      @pixels[at],
      (old @pixels)[at],
      squares_on(at, spans, width, origin),
      pairs,
      placement,
      palette,
    )
  }

  count = @list_squares(spans, pairs, width, origin)
  @blend_squares(count, pairs, placement, palette)
}

// The places of the bits that are set in each byte.
const set_bits: List<[u8; 8]> = List.filled_by(256, byte => {
  var places = [u8(0); 8]
  for i, bit in List.filled_by(8, n => u8(n)).filter(n => ((byte >> n) & 1) == 1) {
    places[i] = bit
  }

  places
})

// Lists the squares whose pixels aren't opaque yet, and returns how many there are.
simd fn RowBand.list_squares(
  edit self,
  spans: [Span],
  pairs: [SamplePair],
  width: Size,
  origin: Int,
) -> Size {
  claim is_listing(@sources, @targets, result, @is_opaque, spans, width, origin)

  @sources.grow_to(spans.size * max_span, 0)
  @targets.grow_to(spans.size * max_span, 0)
  edit sources = @sources[..]
  edit targets = @targets[..sources.size]
  var count: Size = 0
  for n, span in spans {
    invariant is_listing(sources, targets, count, @is_opaque, spans[..n], width, origin)

    start = origin + span.line * width + span.start
    is_opaque = @is_opaque[start..start + max_span]
    open = span.bits & ~masks.bitmask_x16(k => is_opaque[k])
    pairs.prefetch(span.first + masks.first_set_bit(open))
    pairs.prefetch(span.first + open.bit_width())
    (low, high) = (u8.wrap(open), u8(open >> 8))
    prove every k in 0..max_span {
      (has_bit(low, k) or has_bit(high, k - 8)) == (has_bit(span.bits, k) and not is_opaque[k])
    }

    list_byte(low, span.first, start, edit sources, edit targets, edit count)
    list_byte(high, span.first + 8, start + 8, edit sources, edit targets, edit count)
  }

  count
}

// Lists a square for each bit that's set. The lowest stands for pair `first` and pixel `start`.
inline fn list_byte(
  byte: u8,
  first: Size,
  start: Size,
  edit sources: [Int],
  edit targets: [Int],
  edit count: Size,
) {
  claim count <= min(sources.size, targets.size)
  claim every at: Int {
    listed_on(at, sources[..count], targets[..count])
      == listed_on(at, (old sources)[..old count], (old targets)[..old count])
        + square_on(at, byte, first, start)
  }

  places = set_bits[byte]
  add_to_each(places, first, edit sources[count..count + 8])
  add_to_each(places, start, edit targets[count..count + 8])
  prove every at: Int {
    listed_on(at, sources[..count + byte.count_ones()], targets[..count + byte.count_ones()])
      == listed_on(at, sources[..count], targets[..count]) + square_on(at, byte, first, start)
  } by {
    a_byte_is_listed(at, sources, targets, count, byte, first, start)
  }

  count += byte.count_ones()
}

inline fn add_to_each(places: [u8; 8], offset: Size, edit out: [Int]) {
  var sums = [0; 8]
  for k in 0..8 { sums[k] = offset + places[k] }
  out.copy_from(sums)
}

simd fn RowBand.blend_squares(
  edit self,
  count: Size,
  pairs: [SamplePair],
  placement: Placement,
  palette: Palette,
) {
  claim @pixels.size == old @pixels.size and count <= min(@sources.size, @targets.size)
  claim every at in 0..@pixels.size {
    has_squares(
      @pixels[at],
      (old @pixels)[at],
      listed_on(at, @sources[..count], @targets[..count]),
      pairs,
      placement,
      palette,
    )
  }

  edit pixels = @pixels[..]
  edit is_opaque = @is_opaque[..pixels.size]
  (sources, targets) = (@sources[..count], @targets[..count])
  for i, target in targets {
    invariant are_opaque(is_opaque, pixels)
    invariant every at in 0..pixels.size {
      has_squares(
        pixels[at],
        (old @pixels)[at],
        listed_on(at, sources[..i], targets[..i]),
        pairs,
        placement,
        palette,
      )
    }

    square = pairs[sources[i]..sources[i] + 2]
    paint = mixing.square(placement, corner => palette.paint(square[corner / 2][corner % 2]))
    prove every c in 0..4 {
      paint[c] == level_of(sources[i], pairs, placement, palette, c)
    }

    pixel = blend.add_behind(pixels[target], paint)
    pixels[target] = pixel
    is_opaque[target] = pixel[opacity] > blend.nearly_opaque
  }
}

simd fn color(pixels: [Pixel], edit colors: [Rgb]) {
  require pixels.size == colors.size

  for n in 0..colors.size / lanes {
    part = pixels.chunk(n, lanes)
    [red, green, blue, _] = shuffle.split_quads(k => part[k])
    edit out = colors.chunk(n, lanes)
    for k in 0..lanes { out[k] = picture.rgb_of_sums(red[k], green[k], blue[k]) }
  }
}
