// A slice across an axis, laid out for blending. A view then passes over its transparent runs and
// empty lines without looking at them. All the views across that axis share it.
import ./block { Block, Line }
import ./light
import ./runs { Run, Sample }
import ./view { Axis }

// A sample, and the one in the line above it. Two pairs in a row make the square that a pixel
// mixes.
pub type Pair = [Sample; 2]
const gap: Pair = [Sample { material: 0, facing: light.absent }; 2]

pub const max_span = 16

// Squares in a row that each have a visible sample. There's a bit for each. The first ends at
// sample `start` of the line, and is made of pair `first` and the next.
pub data Span { first: Size, line: u32, start: u32, bits: u16 }

// Line `top + n` has the spans from `line_starts[n]` on. All their squares end in `left..right`.
pub type Layer {
  pub readonly top: Size = 0,
  pub readonly left: Size,
  pub readonly right: Size = 0,
  line_starts: List<Size> = [],
  spans: List<Span> = [],
  pub readonly pairs: List<Pair> = [],
}

pub fn Layer.is_empty(self) -> Bool { @spans.is_empty() }
pub fn Layer.bottom(self) -> Size { @top + @line_starts.size }

// Returns the spans of the lines in `from..to`.
pub inline fn Layer.spans_in(self, from: Int, to: Int) -> [Span] {
  @spans[@start_of(from)..@start_of(to)]
}

// Asks for those spans ahead of time, since each layer's are far from the last one's in memory.
pub inline fn Layer.prefetch(self, from: Int, to: Int) {
  for at in @start_of(from)..@start_of(to) by 3 { @spans.prefetch(at) }
}

inline fn Layer.start_of(self, line: Int) -> Size {
  @line_starts.get(max(line - @top, 0)) else @spans.size
}

// Layers are made this many at a time, since their lines are side by side in each sheet.
const batch_size = 8

pub fn all_across(block: Block, axis: Axis) -> List<Layer> {
  require block.is_ready_for(axis)

  var layers = List.filled(block.extent[axis.index], Layer { left: block.extent[axis.along] })
  layers.parallel_chunks(batch_size, (first, edit batch) => {
    // One list grows, and each layer gets a copy of just the right size.
    var pairs = List<Pair>()
    for n, edit layer in batch {
      pairs.clear()
      pairs.push(gap)
      var upper = block.line(axis, first + n, -1)
      for number in 0..=block.extent[axis.stacked] {
        lower = block.line(axis, first + n, number)
        if upper.runs.size + lower.runs.size > 0 {
          layer.add_line(number, upper, lower, edit pairs)
        }

        upper = lower
      }

      layer.pairs = copy pairs[..]
    }
  })

  layers
}

fn Layer.add_line(
  edit self,
  number: Size,
  take upper: Line,
  take lower: Line,
  edit pairs: List<Pair>,
) {
  if @is_empty() { @top = number }
  @line_starts.grow_to(number + 1 - @top, @spans.size)
  while upper.runs.size + lower.runs.size > 0 {
    // There's a gap before these pairs already, and they end with another.
    (start, end) = first_stretch(upper.runs, lower.runs)
    first = pairs.size
    pairs.grow_by(end - start + 1, gap)
    move_runs(edit upper, 0, start, edit pairs[first..])
    move_runs(edit lower, 1, start, edit pairs[first..])
    for at in start..end + 1 by max_span {
      bits = u16((1 << min(end + 1 - at, max_span)) - 1)
      @spans.push(Span { first: first - 1 + at - start, line: u32(number), start: u32(at), bits })
    }

    (@left, @right) = (min(@left, start), max(@right, end + 1))
  }
}

// Returns where the first run of either line starts, and where the runs that join up with it end.
inline fn first_stretch(upper: [Run], lower: [Run]) -> (Size, Size) {
  start = if upper.is_empty() {
    lower[0].start
  } else if lower.is_empty() {
    upper[0].start
  } else {
    min(upper[0].start, lower[0].start)
  }

  var end = start, i = 0, j = 0
  loop {
    if i < upper.size and upper[i].start <= end {
      end = max(end, upper[i].end)
      i += 1
    } else if j < lower.size and lower[j].start <= end {
      end = max(end, lower[j].end)
      j += 1
    } else {
      return (start, end)
    }
  }
}

// Takes the runs that lie in the pairs off the line, and puts their samples in one side of each
// pair.
inline fn move_runs(edit line: Line, side: Int, start: Size, edit pairs: [Pair]) {
  while line.runs.first() is some(run) and run.end < start + pairs.size {
    edit targets = pairs[run.start - start..run.end - start]
    for i, sample in line.samples[run.first..run.first + targets.size] { targets[i][side] = sample }
    line.runs = line.runs[1..]
  }
}
