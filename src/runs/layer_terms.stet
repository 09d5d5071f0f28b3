// The terms in which layer.stet makes its claims. None of this is compiled.
part of layer

// The runs are in order, with a transparent sample between each two.
spec fn are_apart(runs: [Run]) -> Bool {
  every j, run in runs {
    run.start < run.end and every i in 0..j { runs[i].end < run.start }
  }
}

spec fn sample_in(runs: [Run], samples: [Sample], x: Int) -> Sample {
  claim if every run in runs { x < run.start } { result == gap[0] }

  first = runs.first() else return gap[0]
  if not (first.start <= x < first.end) { return sample_in(runs[1..], samples, x) }
  samples.get(first.first + x - first.start) else gap[0]
}

spec fn sample_at(line: RunLine, x: Int) -> Sample { sample_in(line.runs, line.samples, x) }

// No run is before `start`, and none has sample `end`, or starts there.
spec fn starts_with(runs: [Run], start: Int, end: Int) -> Bool {
  every run in runs { start <= run.start and (run.end <= end or run.start > end) }
}

// It's what a whole line has from `from` on, and the sample before that is transparent.
spec fn is_rest_of(rest: RunLine, whole: RunLine, from: Int) -> Bool {
  are_apart(rest.runs)
    and (every run in rest.runs { run.start >= from })
    and every x: Int { x < from - 1 or sample_at(rest, x) == sample_at(whole, x) }
}

spec data RunLines { upper: RunLine, lower: RunLine }

spec fn RunLines.pair_at(self, x: Int) -> SamplePair {
  [sample_at(@upper, x), sample_at(@lower, x)]
}

// How many of the spans have the square that ends at sample x.
spec fn times_in(spans: [Span], x: Int) -> Int {
  spans.count(span => has_bit(span.bits, x - span.start))
}

spec fn RunLines.is_placed_once(self, x: Int, spans: [Span]) -> Bool {
  times_in(spans, x) == 1
    or (times_in(spans, x) == 0 and @pair_at(x - 1) == gap and @pair_at(x) == gap)
}

// Each new span's squares have the lines' own samples, and the old spans and pairs are unchanged.
spec fn RunLines.are_added(
  self,
  number: Int,
  spans: [Span],
  old_spans: [Span],
  pairs: [SamplePair],
  old_pairs: [SamplePair],
) -> Bool {
  old_spans.is_prefix_of(spans)
    and old_pairs.is_prefix_of(pairs)
    and pairs.last() == gap
    and every n in old_spans.size..spans.size {
      span = spans[n]
      span.line == number and every k in 0..max_span {
        not has_bit(span.bits, k)
          or (pairs.get(span.first + k) == @pair_at(span.start + k - 1)
            and pairs.get(span.first + k + 1) == @pair_at(span.start + k))
      }
    }
}

spec fn has_spans(
  spans: [Span],
  before: [Span],
  number: Int,
  first: Int,
  from: Int,
  to: Int,
) -> Bool {
  before.is_prefix_of(spans)
    and (every x: Int { times_in(spans[before.size..], x) == Int(from <= x < to) })
    and every n in before.size..spans.size {
      span = spans[n]
      span.line == number
        and span.first == first + span.start - from
        and every k in 0..max_span { not has_bit(span.bits, k) or from <= span.start + k < to }
    }
}
