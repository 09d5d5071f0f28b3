// The terms in which runs.stet makes its claims. None of this is compiled. A square is named
// by its first pair.
part of runs

spec fn are_opaque(flags: [Bool], pixels: [Pixel]) -> Bool {
  flags.size >= pixels.size
    and every at, pixel in pixels { not flags[at] or pixel[opacity] > blend.nearly_opaque }
}

spec fn level_of(
  first: Int,
  pairs: [SamplePair],
  placement: Placement,
  palette: Palette,
  c: Channel,
) -> Int {
  opaque

  if not (0 <= first < pairs.size - 1) { return 0 }
  (left, right) = (pairs[first], pairs[first + 1])
  model.square(
    placement,
    model.pair(placement, palette.level(left[0], c), palette.level(right[0], c)),
    model.pair(placement, palette.level(left[1], c), palette.level(right[1], c)),
  )
}

spec fn tone_of(pixel: Pixel, c: Channel) -> Tone {
  Tone { level: pixel[c], opacity: pixel[opacity] }
}

spec fn blended(
  pixel: Pixel,
  squares: [Int],
  pairs: [SamplePair],
  placement: Placement,
  palette: Palette,
  c: Channel,
) -> Tone {
  claim if pixel[opacity] > blend.nearly_opaque { result == tone_of(pixel, c) }

  last = squares.last() else return tone_of(pixel, c)
  model.behind(blended(pixel, squares[..squares.size - 1], pairs, placement, palette, c), Tone {
    level: level_of(last, pairs, placement, palette, c),
    opacity: level_of(last, pairs, placement, palette, opacity),
  })
}

spec fn has_squares(
  pixel: Pixel,
  before: Pixel,
  squares: [Int],
  pairs: [SamplePair],
  placement: Placement,
  palette: Palette,
) -> Bool {
  every c in 0..4 {
    tone_of(pixel, c) == blended(before, squares, pairs, placement, palette, c)
  }
}

// The one square of a row of them that lands on a pixel, if there is one.
spec fn square_on(at: Int, bits: u16, first: Int, start: Int) -> [Int] {
  if has_bit(bits, at - start) { [first + at - start] } else { [] }
}

// All the spans' squares that land on a pixel.
spec fn squares_on(at: Int, spans: [Span], width: Int, origin: Int) -> [Int] {
  span = spans.last() else return []
  squares_on(at, spans[..spans.size - 1], width, origin)
    + square_on(at, span.bits, span.first, origin + span.line * width + span.start)
}

// The squares that are listed for a pixel.
spec fn listed_on(at: Int, sources: [Int], targets: [Int]) -> [Int] {
  if sources.is_empty() or targets.size != sources.size { return [] }
  last = sources.size - 1
  listed_on(at, sources[..last], targets[..last])
    + if targets[last] == at { [sources[last]] } else { [] }
}

spec fn is_listing(
  sources: [Int],
  targets: [Int],
  count: Size,
  is_opaque: [Bool],
  spans: [Span],
  width: Int,
  origin: Int,
) -> Bool {
  count <= min(sources.size, targets.size) and every at in 0..is_opaque.size {
    is_opaque[at]
      or listed_on(at, sources[..count], targets[..count]) == squares_on(at, spans, width, origin)
  }
}

// The build checks that each set bit is in the table, after all the lower ones.
const has_each_bit: Bool = every byte in 0..256 { has_bits_of(u8(byte)) }

fn has_bits_of(byte: u8) -> Bool {
  every k in 0..8 {
    ((byte >> k) & 1) == 0 or set_bits[byte].get(count_below(byte, k)) == u8(k)
  }
}

fn count_below(byte: u8, k: Int) -> Int { (byte & u8((1 << k) - 1)).count_ones() }

proof fn a_byte_is_listed(
  at: Int,
  sources: [Int],
  targets: [Int],
  count: Size,
  byte: u8,
  first: Int,
  start: Int,
) {
  require count + 8 <= min(sources.size, targets.size)
  require every k in 0..8 {
    sources[count + k] == first + set_bits[byte][k]
      and targets[count + k] == start + set_bits[byte][k]
  }

  claim listed_on(at, sources[..count + byte.count_ones()], targets[..count + byte.count_ones()])
    == listed_on(at, sources[..count], targets[..count]) + square_on(at, byte, first, start)

  low_bits_are_listed(at, sources, targets, count, byte, first, start, 8)
}

proof fn low_bits_are_listed(
  at: Int,
  sources: [Int],
  targets: [Int],
  count: Size,
  byte: u8,
  first: Int,
  start: Int,
  bits: Int,
) {
  require 0 <= bits <= 8, count + 8 <= min(sources.size, targets.size)
  require every k in 0..8 {
    sources[count + k] == first + set_bits[byte][k]
      and targets[count + k] == start + set_bits[byte][k]
  }

  spec end = count + count_below(byte, bits)
  claim listed_on(at, sources[..end], targets[..end])
    == listed_on(at, sources[..count], targets[..count])
      + if at - start < bits { square_on(at, byte, first, start) } else { [] }

  if bits > 0 {
    low_bits_are_listed(at, sources, targets, count, byte, first, start, bits - 1)
    a_bit_is_in_the_table(byte, bits - 1)
  }
}

proof fn a_bit_is_in_the_table(byte: u8, k: Int) {
  require 0 <= k < 8
  claim count_below(byte, k + 1) == count_below(byte, k) + Int(has_bit(byte, k))
  claim not has_bit(byte, k) or set_bits[byte].get(count_below(byte, k)) == u8(k)

  prove has_each_bit
  prove has_bits_of(byte)
}
