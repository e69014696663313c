// Works on sets of minutes that are given as lists of spans.
import ./clock { Span }

pub spec fn is_covered(spans: [Span], minute: Int) -> Bool {
  any span in spans { span.start <= minute < span.end }
}

// The unbroken runs of minutes in these spans, in order.
pub fn unite(spans: [Span]) -> List<Span> {
  var runs = List<Span>()
  for span in spans.sorted_by(each_one => each_one.start) {
    if edit runs.last() is some(run) and span.start <= run.end {
      run.end = max(run.end, span.end)
    } else {
      runs.push(span)
    }
  }

  runs
}

// The parts of a span that are in none of the gaps.
pub fn without(whole: Span, gaps: [Span]) -> List<Span> {
  var parts = List<Span>(), start = whole.start
  for gap in gaps.sorted_by(each_one => each_one.start) {
    end = min(gap.start, whole.end)
    if start < end { parts.push(Span { start, end }) }
    start = max(start, gap.end)
  }

  if start < whole.end { parts.push(Span { start, end: whole.end }) }
  parts
}
