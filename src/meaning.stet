// What the lines say of each minute, in the words of README.md and NOTES.md, and with their own
// numbers. None of this runs.
part of joining

pub spec fn is_noted(lines: [Line], entry: Entry) -> Bool {
  any line in lines { line.entries.has(entry) }
}

// In a tie, a waking comes first and a falling asleep last.
spec fn comes_before(first: Entry, second: Entry) -> Bool {
  first.at < second.at
    or (first.at == second.at
      and first.word != second.word
      and (first.word == :woke or second.word == :asleep))
}

spec fn is_in_order(events: [Entry]) -> Bool {
  (every event in events { event.word != :until }) and every later in 0..events.size {
    every earlier in 0..later { comes_before(events[earlier], events[later]) }
  }
}

// A line vouches for the time between two of its entries, unless an event is missing there.
spec fn vouches(first: Entry, second: Entry, report: Report) -> Bool {
  report.span.start == first.at
    and report.span.end == second.at
    and if report.is_asleep {
      first.word == :asleep and second.word != :asleep
    } else {
      first.word is :woke | :awake and second.word != :woke
    }
}

// That's four hours after a falling asleep from 07:00 to 17:59, and 14 after any other.
spec fn latest_waking(falling: Int) -> Int {
  falling + if 420 <= falling.floor_mod(1440) < 1080 { 240 } else { 840 }
}

// A falling asleep is joined to a waking that's soon enough, with only duplicates between them.
spec fn joins_forward(falling: Entry, events: [Entry], sleep: Span) -> Bool {
  sleep.start == falling.at
    and sleep.start < sleep.end <= latest_waking(sleep.start)
    and (any event in events { event.word == :woke and event.at == sleep.end })
    and every event in events {
      if sleep.start < event.at < sleep.end {
        event.word == :asleep and event.at <= sleep.start + 30
      }
    }
}

spec fn joins_back(waking: Entry, events: [Entry], sleep: Span) -> Bool {
  sleep.end == waking.at
    and sleep.start < sleep.end <= latest_waking(sleep.start)
    and (any event in events { event.word == :asleep and event.at == sleep.start })
    and every event in events {
      if sleep.start < event.at < sleep.end { event.word != :asleep and event.at >= sleep.end - 30 }
    }
}

spec fn entry_states(entries: [Entry], index: Int, events: [Entry], report: Report) -> Bool {
  entry = entries.get(index) else return false
  if entries.get(index + 1) is some(next) and vouches(entry, next, report) { return true }
  report.is_asleep and match entry.word {
    :asleep => (index + 1 == entries.size or entries[index + 1].word == :asleep)
      and joins_forward(entry, events, report.span)
    :woke =>
      (index == 0 or entries[index - 1].word != :asleep) and joins_back(entry, events, report.span)
    :awake | :until => false
  }
}

spec fn line_states(entries: [Entry], events: [Entry], report: Report) -> Bool {
  any index in 0..entries.size { entry_states(entries, index, events, report) }
}

spec fn is_stated(lines: [Line], events: [Entry], report: Report) -> Bool {
  any line in lines { line_states(line.entries, events, report) }
}

spec fn covers(report: Report, minute: Int) -> Bool {
  report.span.start <= minute < report.span.end
}

spec fn is_latest(event: Entry, events: [Entry], minute: Int) -> Bool {
  event.at <= minute
    and every other in events { not (other.at <= minute and comes_before(event, other)) }
}

spec fn is_next(event: Entry, events: [Entry], minute: Int) -> Bool {
  event.at > minute
    and every other in events { not (other.at > minute and comes_before(other, event)) }
}

// Whether the event just before a minute, or the one just after, says that a report is wrong there.
spec fn objects(event: Entry, report: Report, events: [Entry], minute: Int) -> Bool {
  covers(report, event.at)
    and ((is_latest(event, events, minute) and (event.word == :asleep) != report.is_asleep)
      or (is_next(event, events, minute)
        and event.word == if report.is_asleep { Word.asleep } else { Word.woke }))
}

spec fn is_contradicted(report: Report, events: [Entry], minute: Int) -> Bool {
  any event in events { objects(event, report, events, minute) }
}

spec fn supports(report: Report, events: [Entry], minute: Int, is_asleep: Bool) -> Bool {
  covers(report, minute)
    and (report.is_asleep == is_asleep or is_contradicted(report, events, minute))
}

spec fn notes_say(lines: [Line], events: [Entry], minute: Int, is_asleep: Bool) -> Bool {
  any report: Report {
    is_stated(lines, events, report) and supports(report, events, minute, is_asleep)
  }
}
