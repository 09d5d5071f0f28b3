// A slice across an axis, laid out for blending. A view then passes over its transparent runs and
// empty lines without looking at them. All the views across that axis share it.
part layer_terms

import ./encoded { EncodedScan, RunLine }
import ../light
import ./sheet { Run, Sample }
import ../view { Axis }

// A sample, and the one in the line above it. Two pairs in a row make the square that a pixel
// mixes.
pub type SamplePair = [Sample; 2]
const gap: SamplePair = [Sample { material: 0, facing: light.absent }; 2]

pub const max_span = 16

// Squares in a row that each have a visible sample. There's a bit for each. The first ends at
// sample `start` of the line, and is made of pair `first` and the next.
pub data Span { first: Size, line: u32, start: u32, bits: u16 }

// Line `top + n` has the spans from `line_starts[n]` on. All their squares end in `left..right`.
pub type Layer {
  pub readonly top: Size = 0,
  pub readonly left: Size,
  pub readonly right: Size = 0,
  line_starts: List<Size> = [],
  spans: List<Span> = [],
  pub readonly pairs: List<SamplePair> = [],
}

pub fn Layer.is_empty(self) -> Bool { @spans.is_empty() }
pub fn Layer.bottom(self) -> Size { @top + @line_starts.size }

// Returns the spans of the lines in `from..to`.
pub inline fn Layer.spans_in(self, from: Int, to: Int) -> [Span] {
  @spans[@start_of(from)..@start_of(to)]
}

// Asks for those spans ahead of time, since each layer's are far from the last one's in memory.
pub inline fn Layer.prefetch(self, from: Int, to: Int) {
  for at in @start_of(from)..@start_of(to) by 3 { @spans.prefetch(at) }
}

inline fn Layer.start_of(self, line: Int) -> Size {
  @line_starts.get(max(line - @top, 0)) else @spans.size
}

// Layers are made this many at a time, since their lines are side by side in each sheet.
const batch_size = 8

pub fn all_across(scan: EncodedScan, axis: Axis) -> List<Layer> {
  require scan.is_ready_for(axis)

  var layers = List.filled(scan.extent[axis.index], Layer { left: scan.extent[axis.along] })
  layers.parallel_chunks(batch_size, (first, edit batch) => {
    // One list grows, and each layer gets a copy of just the right size.
    var pairs = List<SamplePair>()
    for n, edit layer in batch {
      pairs.clear()
      pairs.push(gap)
      var upper = scan.line(axis, first + n, -1)
      for number in 0..=scan.extent[axis.stacked] {
        lower = scan.line(axis, first + n, number)
        if upper.runs.size + lower.runs.size > 0 {
          layer.add_line(number, upper, lower, edit pairs)
        }

        upper = lower
      }

      layer.pairs = copy pairs[..]
    }
  })

  layers
}

fn Layer.add_line(
  edit self,
  number: Size,
  take upper: RunLine,
  take lower: RunLine,
  edit pairs: List<SamplePair>,
) {
  spec lines = RunLines { upper: old upper, lower: old lower }
  spec is_valid =
    are_apart(old upper.runs) and are_apart(old lower.runs) and (old pairs).last() == gap

  // A square is only left out if it has no visible sample. Each of the others is in one span.
  claim if is_valid {
    every x: Int { lines.is_placed_once(x, @spans[old @spans.size..]) }
  }

  claim if is_valid {
    lines.are_added(number, @spans, old @spans, pairs, old pairs)
  }

  if @is_empty() { @top = number }
  @line_starts.grow_to(number + 1 - @top, @spans.size)
  spec var done = 0
  while upper.runs.size + lower.runs.size > 0 {
    invariant if is_valid {
      is_rest_of(upper, lines.upper, done) and is_rest_of(lower, lines.lower, done)
    }

    invariant if is_valid {
      lines.are_added(number, @spans, old @spans, pairs, old pairs)
    }

    invariant if is_valid {
      every x: Int {
        if x < done {
          lines.is_placed_once(x, @spans[old @spans.size..])
        } else {
          times_in(@spans[old @spans.size..], x) == 0
        }
      }
    }

    // There's a gap before these pairs already, and they end with another.
    (start, end) = first_stretch(upper.runs, lower.runs)
    prove if is_valid {
      every x in done - 1..start { lines.pair_at(x) == gap }
    }

    first = pairs.size
    pairs.grow_by(end - start + 1, gap)
    move_runs(edit upper, 0, start, edit pairs[first..])
    move_runs(edit lower, 1, start, edit pairs[first..])
    prove if is_valid {
      every x in start - 1..end + 1 { pairs[first + x - start] == lines.pair_at(x) }
    }

    add_spans(edit @spans, number, first - 1, start, end + 1)
    (@left, @right) = (min(@left, start), max(@right, end + 1))
    spec done = end + 1
  }
}

// Adds the squares in `from..to` of a line, whose pairs are those from `first` on.
inline fn add_spans(edit spans: List<Span>, number: Size, first: Int, from: Size, to: Size) {
  claim has_spans(spans, old spans, number, first, from, to)

  var at = from
  while at < to {
    invariant at >= from and has_spans(spans, old spans, number, first, from, min(at, to))

    bits = low_bits(min(to - at, max_span))
    spans.push(Span { first: first + at - from, line: u32(number), start: u32(at), bits })
    at += max_span
  }
}

inline fn low_bits(count: Size) -> u16 {
  claim every k in 0..64 { has_bit(result, k) == (k < count) }

  u16((1 << count) - 1)
}

// Returns where the first run of either line starts, and where the runs that join up with it end.
inline fn first_stretch(upper: [Run], lower: [Run]) -> (Size, Size) {
  claim result.0 <= result.1
  claim if are_apart(upper) and are_apart(lower) {
    starts_with(upper, result.0, result.1) and starts_with(lower, result.0, result.1)
  }

  claim upper.first()?.start == u32(result.0) or lower.first()?.start == u32(result.0)

  start = if upper.is_empty() {
    lower[0].start
  } else if lower.is_empty() {
    upper[0].start
  } else {
    min(upper[0].start, lower[0].start)
  }

  var end = start, i = 0, j = 0
  loop {
    if i < upper.size and upper[i].start <= end {
      end = max(end, upper[i].end)
      i += 1
    } else if j < lower.size and lower[j].start <= end {
      end = max(end, lower[j].end)
      j += 1
    } else {
      return (start, end)
    }
  }
}

// Takes the runs that lie in the pairs off the line, and puts their samples in one side of each
// pair.
inline fn move_runs(edit line: RunLine, side: Int, start: Size, edit pairs: [SamplePair]) {
  proved require 0 <= side < 2
  spec is_valid = are_apart(old line.runs)
    and starts_with(old line.runs, start, start + pairs.size - 1)
    and every pair in old pairs { pair[side] == gap[side] }
  claim if is_valid { is_rest_of(line, old line, start + pairs.size) }
  claim if is_valid {
    every i, pair in pairs { pair[side] == sample_at(old line, start + i) }
  }

  claim every i, pair in pairs { pair[1 - side] == (old pairs)[i][1 - side] }

  spec var done: Int = start
  while line.runs.first() is some(run) and run.end < start + pairs.size {
    invariant if is_valid {
      done <= start + pairs.size and is_rest_of(line, old line, done)
    }

    invariant if is_valid {
      every i, pair in pairs {
        pair[side] == if start + i < done { sample_at(old line, start + i) } else { gap[side] }
      }
    }

    spec done = run.end + 1
    edit targets = pairs[run.start - start..run.end - start]
    for i, sample in line.samples[run.first..run.first + targets.size] { targets[i][side] = sample }
    line.runs = line.runs[1..]
  }
}
