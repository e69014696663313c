// Works on sets of minutes that are given as lists of spans.
import ./clock { Span }

pub spec fn is_covered(spans: [Span], minute: Int) -> Bool {
  any span in spans { span.start <= minute < span.end }
}

// Whether spans are in order, with a minute or more between each two.
pub spec fn are_apart(spans: [Span]) -> Bool {
  every later in 0..spans.size {
    every earlier in 0..later { spans[earlier].end < spans[later].start }
  }
}

pub spec fn are_in_one_run(spans: [Span], one: Int, other: Int) -> Bool {
  every between in min(one, other)..max(one, other) + 1 { is_covered(spans, between) }
}

pub proof fn run_is_whole(runs: [Span], run: Span, minute: Int) {
  require are_apart(runs), runs.has(run), run.start <= minute < run.end
  claim every other: Int {
    if are_in_one_run(runs, minute, other) { run.start <= other < run.end }
  }

  prove not is_covered(runs, run.start - 1) and not is_covered(runs, run.end)
}

// The unbroken runs of minutes in these spans, in order.
pub fn unite(spans: [Span]) -> List<Span> {
  claim every minute: Int { is_covered(result, minute) == is_covered(spans, minute) }
  claim are_apart(result)

  in_order = spans.sorted_by(span => span.start)
  var runs = List<Span>()
  for done, span in in_order {
    invariant every minute: Int {
      is_covered(runs, minute) == is_covered(in_order[..done], minute)
    }

    invariant every run in runs { done > 0 and run.start <= in_order[done - 1].start }

    if edit runs.last() is some(run) and span.start <= run.end {
      run.end = max(run.end, span.end)
    } else {
      runs.push(span)
    }
  }

  runs
}

// The parts of a span that are in none of the gaps.
pub fn without(whole: Span, gaps: [Span]) -> List<Span> {
  require gaps.all(gap => gap.start <= gap.end)
  claim every minute: Int {
    is_covered(result, minute)
      == (whole.start <= minute < whole.end and not is_covered(gaps, minute))
  }

  in_order = gaps.sorted_by(gap => gap.start)
  var parts = List<Span>(), start = whole.start
  for done, gap in in_order {
    invariant start >= whole.start and every earlier in in_order[..done] { earlier.end <= start }
    invariant every minute: Int {
      is_covered(parts, minute)
        == (whole.start <= minute < min(start, whole.end) and not is_covered(in_order, minute))
    }

    end = min(gap.start, whole.end)
    if start < end { parts.push(Span { start, end }) }
    start = max(start, gap.end)
  }

  if start < whole.end { parts.push(Span { start, end: whole.end }) }
  parts
}
