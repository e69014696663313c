// Steps in the proofs about joining.
part of joining

proof fn only_neighbors_object(report: Report, events: [Entry], index: Int, minute: Int) {
  require is_in_order(events), 0 <= index <= events.size
  require index == 0 or events[index - 1].at <= minute
  require index == events.size or events[index].at > minute
  claim is_contradicted(report, events, minute)
    == ((index > 0
        and covers(report, events[index - 1].at)
        and (events[index - 1].word == :asleep) != report.is_asleep)
      or (index < events.size
        and covers(report, events[index].at)
        and events[index].word == if report.is_asleep { Word.asleep } else { Word.woke }))

  prove every at in 0..events.size { is_latest(events[at], events, minute) == (at == index - 1) }
  prove every at in 0..events.size { is_next(events[at], events, minute) == (at == index) }
}

spec fn are_events_of(events: [Entry], lines: [Line]) -> Bool {
  is_in_order(events) and every entry: Entry {
    events.has(entry) == (entry.word != :until and is_noted(lines, entry))
  }
}

proof fn noted_sleep_covers(lines: [Line], falling: Entry, waking: Entry, minute: Int) {
  require is_noted_sleep(lines, falling, waking), falling.at <= minute < waking.at
  claim is_in_noted_sleep(lines, minute)
}

proof fn stating_is_saying(lines: [Line], events: [Entry], report: Report, minute: Int) {
  require is_stated(lines, events, report), covers(report, minute)
  claim notes_say(lines, events, minute, report.is_asleep)
  claim if is_contradicted(report, events, minute) {
    notes_say(lines, events, minute, not report.is_asleep)
  }

  prove supports(report, events, minute, report.is_asleep)
  prove if is_contradicted(report, events, minute) {
    supports(report, events, minute, not report.is_asleep)
  }
}

proof fn entry_is_heard(lines: [Line], events: [Entry], line: Line, index: Int, report: Report) {
  require lines.has(line), entry_states(line.entries, index, events, report)
  claim is_stated(lines, events, report)

  prove line_states(line.entries, events, report)
}

proof fn one_line_is_heard(lines: [Line], events: [Entry], minute: Int, is_asleep: Bool) {
  claim if one_line_says(lines, minute, is_asleep) { notes_say(lines, events, minute, is_asleep) }

  prove every line in lines {
    every index in 1..line.entries.size {
      if pair_says(line.entries[index - 1], line.entries[index], minute, is_asleep) {
        notes_say(lines, events, minute, is_asleep)
      }
    }
  } by {
    report = Report {
      span: Span { start: line.entries[index - 1].at, end: line.entries[index].at },
      is_asleep,
    }

    entry_is_heard(lines, events, line, index - 1, report)
    stating_is_saying(lines, events, report, minute)
  }
}

spec fn has_source(lines: [Line], events: [Entry], report: Report, minute: Int) -> Bool {
  (any event in events { event.at == report.span.start })
    and (one_line_says(lines, minute, report.is_asleep)
      or (report.is_asleep and is_in_noted_sleep(lines, minute)))
}

proof fn entry_is_a_source(
  lines: [Line],
  events: [Entry],
  line: Line,
  index: Int,
  report: Report,
  minute: Int,
) {
  require are_events_of(events, lines), lines.has(line), covers(report, minute)
  require entry_states(line.entries, index, events, report)
  claim has_source(lines, events, report, minute)

  entry = line.entries[index]
  prove is_noted(lines, entry)
  prove events.has(entry)
  if index + 1 < line.entries.size and vouches(entry, line.entries[index + 1], report) {
    pair_is_on_a_line(lines, line, index + 1, minute, report.is_asleep)
  } else if entry.word == :asleep {
    waking = Entry { word: :woke, at: report.span.end }
    prove events.has(waking)
    noted_sleep_covers(lines, entry, waking, minute)
  } else {
    falling = Entry { word: :asleep, at: report.span.start }
    prove events.has(falling)
    noted_sleep_covers(lines, falling, entry, minute)
  }
}

proof fn pair_is_on_a_line(lines: [Line], line: Line, index: Int, minute: Int, is_asleep: Bool) {
  require lines.has(line), 1 <= index < line.entries.size
  require pair_says(line.entries[index - 1], line.entries[index], minute, is_asleep)
  claim one_line_says(lines, minute, is_asleep)
}

proof fn report_has_a_source(lines: [Line], events: [Entry], report: Report, minute: Int) {
  require are_events_of(events, lines), is_stated(lines, events, report), covers(report, minute)
  claim has_source(lines, events, report, minute)

  prove every line in lines {
    every index in 0..line.entries.size {
      if entry_states(line.entries, index, events, report) {
        has_source(lines, events, report, minute)
      }
    }
  } by {
    entry_is_a_source(lines, events, line, index, report, minute)
  }
}

spec fn latest_event_agrees(events: [Entry], minute: Int, is_asleep: Bool) -> Bool {
  any event in events {
    is_latest(event, events, minute) and (event.word == :asleep) == is_asleep
  }
}

proof fn undisputed_follows_its_event(report: Report, events: [Entry], minute: Int) {
  require is_in_order(events), any event in events { event.at == report.span.start }
  require covers(report, minute), not is_contradicted(report, events, minute)
  claim latest_event_agrees(events, minute, report.is_asleep)

  if events.find_last_where(event => event.at <= minute) is some(index) {
    prove is_latest(events[index], events, minute)
    prove covers(report, events[index].at)
    prove not objects(events[index], report, events, minute)
  }
}

proof fn known_only_if_noted(lines: [Line], events: [Entry], minute: Int, is_asleep: Bool) {
  require are_events_of(events, lines)
  require notes_say(lines, events, minute, is_asleep),
    not notes_say(lines, events, minute, not is_asleep)
  claim one_line_says(lines, minute, is_asleep) or (is_asleep and is_in_noted_sleep(lines, minute))
  claim not one_line_says(lines, minute, not is_asleep)
  claim latest_event_agrees(events, minute, is_asleep)

  one_line_is_heard(lines, events, minute, not is_asleep)
  prove every report: Report {
    if is_stated(lines, events, report) and covers(report, minute) {
      report.is_asleep == is_asleep
        and has_source(lines, events, report, minute)
        and latest_event_agrees(events, minute, is_asleep)
    }
  } by {
    stating_is_saying(lines, events, report, minute)
    report_has_a_source(lines, events, report, minute)
    undisputed_follows_its_event(report, events, minute)
  }
}

proof fn waking_ends_a_sleep(
  lines: [Line],
  events: [Entry],
  falling: Entry,
  waking: Entry,
  minute: Int,
) {
  require are_events_of(events, lines), are_in_time_order(lines)
  require is_noted_sleep(lines, falling, waking), is_quiet(lines, falling.at, waking.at)
  require falling.at <= minute < waking.at
  claim notes_say(lines, events, minute, true)

  prove every line in lines {
    every index in 0..line.entries.size {
      if line.entries[index] == waking { notes_say(lines, events, minute, true) }
    }
  } by {
    is_paired = index > 0 and line.entries[index - 1].word == :asleep
    start = if is_paired { line.entries[index - 1].at } else { falling.at }
    report = Report { span: Span { start, end: waking.at }, is_asleep: true }
    if is_paired {
      prove is_noted(lines, line.entries[index - 1])
      entry_is_heard(lines, events, line, index - 1, report)
    } else {
      prove events.has(falling)
      prove joins_back(waking, events, report.span)
      entry_is_heard(lines, events, line, index, report)
    }

    stating_is_saying(lines, events, report, minute)
  }
}

proof fn quiet_sleep_is_undisputed(
  lines: [Line],
  events: [Entry],
  falling: Entry,
  waking: Entry,
  minute: Int,
) {
  require are_events_of(events, lines)
  require is_noted_sleep(lines, falling, waking), is_quiet(lines, falling.at, waking.at)
  require falling.at <= minute < waking.at, not one_line_says(lines, minute, false)
  claim not notes_say(lines, events, minute, false)

  prove events.has(falling) and events.has(waking)
  prove every event in events { not (falling.at < event.at < waking.at) }
  prove every event in events {
    if is_latest(event, events, minute) { event.word == :asleep }
  }

  prove every event in events {
    if is_next(event, events, minute) { event.word == :woke }
  }

  prove every report: Report {
    if is_stated(lines, events, report) and covers(report, minute) {
      report.is_asleep and not is_contradicted(report, events, minute)
    }
  } by {
    report_has_a_source(lines, events, report, minute)
  }
}
