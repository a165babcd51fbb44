// Lengths along one bank, and what a heap of overlapping ones leaves out.

// The metres `from..to`, counted upstream.
pub data Span { from: Int, to: Int } where 0 <= from < to

pub fn Span.metres(self) -> Int { @to - @from }

pub spec fn covers(spans: [Span], metre: Int) -> Bool {
  any span in spans { span.from <= metre < span.to }
}

spec fn count_uncovered(spans: [Span], length: Int) -> Int {
  range_list(0, length).count(metre => not covers(spans, metre))
}

// Returns the parts of `0..length` that no span covers, in order.
pub fn gaps(spans: [Span], length: Int) -> List<Span> {
  require length >= 0, every span in spans { span.to <= length }
  claim every metre: Int {
    covers(result, metre) == (0 <= metre < length and not covers(spans, metre))
  }

  // A gap is never cut in two, which would make it look shorter than it is.
  claim every at, gap in result {
    every lower in result[..at] { lower.to < gap.from }
  }

  claim result.sum(gap => gap.to - gap.from) == count_uncovered(spans, length)

  sorted = spans.sorted_by(span => span.from)
  var found = List<Span>(), reached = 0
  for at, span in sorted {
    invariant every done in sorted[..at] { done.to <= reached }
    invariant every gap in found { gap.to < reached }
    invariant every metre: Int {
      covers(found, metre) == (0 <= metre < reached and not covers(spans, metre))
    }

    invariant found.sum(gap => gap.to - gap.from) == count_uncovered(spans, reached)

    if span.from > reached {
      proof count_across(spans, reached, span.from, is_gap: true)
      found.push(Span { from: reached, to: span.from })
      reached = span.from
    }

    proof count_across(spans, reached, max(reached, span.to), is_gap: false)
    reached = max(reached, span.to)
  }

  proof count_across(spans, reached, length, is_gap: true)
  if reached < length { found.push(Span { from: reached, to: length }) }
  found
}

// A run of metres that's all gap adds its length to the count, and one that's all covered adds
// none.
proof fn count_across(spans: [Span], from: Int, to: Int, is_gap: Bool) {
  require 0 <= from <= to, every metre in from..to { covers(spans, metre) != is_gap }
  claim count_uncovered(spans, to)
    == count_uncovered(spans, from) + if is_gap { to - from } else { 0 }
  decreases to - from

  if from < to { count_across(spans, from, to - 1, is_gap) }
}

pub fn covered_metres(spans: [Span], length: Int) -> Int {
  require length >= 0, every span in spans { span.to <= length }

  // Each metre counts once, however many spans cover it.
  claim result == range_list(0, length).count(metre => covers(spans, metre))

  length - gaps(spans, length).sum(gap => gap.to - gap.from)
}
