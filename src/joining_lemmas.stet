// Steps in the proofs about joining.
part of joining

spec fn are_events_of(events: [Entry], lines: [Line]) -> Bool {
  is_in_order(events) and every entry: Entry {
    events.has(entry) == (entry.word != :until and is_noted(lines, entry))
  }
}

proof fn stating_is_saying(lines: [Line], events: [Entry], report: Report, minute: Int) {
  require is_stated(lines, events, report), covers(report, minute)
  claim notes_say(lines, events, minute, report.is_asleep)
  claim if is_contradicted(report, events, minute) {
    notes_say(lines, events, minute, not report.is_asleep)
  }
}

proof fn entry_is_heard(lines: [Line], events: [Entry], line: Line, index: Int, report: Report) {
  require lines.has(line), entry_states(line.entries, index, events, report)
  claim is_stated(lines, events, report)
}

proof fn one_line_is_heard(lines: [Line], events: [Entry], minute: Int, is_asleep: Bool) {
  claim if one_line_says(lines, minute, is_asleep) { notes_say(lines, events, minute, is_asleep) }

  prove every line in lines {
    every index in 1..line.entries.size {
      if pair_says(line.entries[index - 1], line.entries[index], minute, is_asleep) {
        notes_say(lines, events, minute, is_asleep)
      }
    }
  } by {
    report = Report {
      span: Span { start: line.entries[index - 1].at, end: line.entries[index].at },
      is_asleep,
    }

    entry_is_heard(lines, events, line, index - 1, report)
    stating_is_saying(lines, events, report, minute)
  }
}

spec fn has_source(lines: [Line], events: [Entry], report: Report, minute: Int) -> Bool {
  (any event in events { event.at == report.span.start })
    and (one_line_says(lines, minute, report.is_asleep)
      or (report.is_asleep and is_in_noted_sleep(lines, minute)))
}

proof fn report_has_a_source(lines: [Line], events: [Entry], report: Report, minute: Int) {
  require are_events_of(events, lines), is_stated(lines, events, report), covers(report, minute)
  claim has_source(lines, events, report, minute)

  prove every line in lines {
    every index in 0..line.entries.size {
      if entry_states(line.entries, index, events, report) {
        has_source(lines, events, report, minute)
      }
    }
  }
}

spec fn latest_event_agrees(events: [Entry], minute: Int, is_asleep: Bool) -> Bool {
  any event in events {
    is_latest(event, events, minute) and (event.word == :asleep) == is_asleep
  }
}

proof fn undisputed_follows_its_event(report: Report, events: [Entry], minute: Int) {
  require is_in_order(events), any event in events { event.at == report.span.start }
  require covers(report, minute), not is_contradicted(report, events, minute)
  claim latest_event_agrees(events, minute, report.is_asleep)
}

proof fn known_only_if_noted(lines: [Line], events: [Entry], minute: Int, is_asleep: Bool) {
  require are_events_of(events, lines)
  require notes_say(lines, events, minute, is_asleep),
    not notes_say(lines, events, minute, not is_asleep)
  claim one_line_says(lines, minute, is_asleep) or (is_asleep and is_in_noted_sleep(lines, minute))
  claim not one_line_says(lines, minute, not is_asleep)
  claim latest_event_agrees(events, minute, is_asleep)

  one_line_is_heard(lines, events, minute, not is_asleep)
  prove every report: Report {
    if is_stated(lines, events, report) and covers(report, minute) {
      report.is_asleep == is_asleep
        and has_source(lines, events, report, minute)
        and latest_event_agrees(events, minute, is_asleep)
    }
  } by {
    report_has_a_source(lines, events, report, minute)
    undisputed_follows_its_event(report, events, minute)
  }
}

proof fn waking_ends_a_sleep(
  lines: [Line],
  events: [Entry],
  falling: Entry,
  waking: Entry,
  minute: Int,
) {
  require are_events_of(events, lines), are_in_time_order(lines)
  require is_noted_sleep(lines, falling, waking), is_quiet(lines, falling.at, waking.at)
  require falling.at <= minute < waking.at
  claim notes_say(lines, events, minute, true)

  prove every line in lines {
    every index in 0..line.entries.size {
      if line.entries[index] == waking { notes_say(lines, events, minute, true) }
    }
  } by {
    is_paired = index > 0 and line.entries[index - 1].word == :asleep
    start = if is_paired { line.entries[index - 1].at } else { falling.at }
    report = Report { span: Span { start, end: waking.at }, is_asleep: true }
    if is_paired {
      prove is_noted(lines, line.entries[index - 1])
      entry_is_heard(lines, events, line, index - 1, report)
    } else {
      prove events.has(falling)
      prove joins_back(waking, events, report.span)
      entry_is_heard(lines, events, line, index, report)
    }

    stating_is_saying(lines, events, report, minute)
  }
}

proof fn quiet_sleep_is_undisputed(
  lines: [Line],
  events: [Entry],
  falling: Entry,
  waking: Entry,
  minute: Int,
) {
  require are_events_of(events, lines)
  require is_noted_sleep(lines, falling, waking), is_quiet(lines, falling.at, waking.at)
  require falling.at <= minute < waking.at, not one_line_says(lines, minute, false)
  claim not notes_say(lines, events, minute, false)
}
