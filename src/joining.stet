// Turns everybody's lines into reports. One person often notes a bedtime and another the waking,
// and two people often note the same event, so the lines can't be read one at a time.
// meaning.stet has the rules that `join` is proved to follow, and promises.stet what follows from
// them.
part meaning, promises, joining_lemmas

import ./clock { Span, hour }
import ./day_parts { morning_and_afternoon }
import ./entries { Entry, Line, Word, are_in_time_order, is_by_time }
import ./place { Place }
import ./stretches { is_covered }
import ./timeline { Report, State, is_reported }

// Two notes of falling asleep, or of waking, that are this close are about the same event.
const duplicate_window = 30

// A bedtime and a waking on different lines that are further apart are taken for different sleeps.
pub const longest_joined_sleep = 14 * hour

// A sleep that starts in the morning or afternoon is most likely a nap, so a waking that's later
// than this is another sleep's.
const longest_joined_nap = 4 * hour

// A falling asleep with no waking, or a waking with no falling asleep.
pub data LooseEnd { place: Place, entry: Entry }

// What the lines of entries say, before usual hours and `no naps` are applied.
pub data Joined {
  reports: List<Report>,
  loose_ends: List<LooseEnd>,
  events: List<Entry>,  // when anybody saw the child wake, fall asleep or be awake, in order
  sleeps: List<Span>,   // what anybody reports asleep, whether or not it's disputed
}

// What each line says, with its open ends joined to other lines where they can be. No event has yet
// disputed a report, and somebody else's note may still tie up an unpaired end.
data Stated { reports: List<Report> = [], unpaired: List<LooseEnd> = [] }

pub fn join(lines: [Line]) -> Joined {
  claim every minute: Int {
    every is_asleep: Bool {
      is_reported(result.reports, minute, is_asleep)
        == notes_say(lines, events_in(lines), minute, is_asleep)
    }
  }

  claim is_by_time(result.events)
  claim every entry: Entry {
    result.events.has(entry) == (entry.word != :until and is_noted(lines, entry))
  }

  claim every minute: Int {
    if is_covered(result.sleeps, minute) { is_reported(result.reports, minute, true) }
  }

  events = events_in(lines)
  Stated { reports, unpaired } = stated_in(lines, events)
  sleeps = reports.filter(report => report.is_asleep).map(report => report.span)
  Joined {
    reports: with_objections(reports, events),
    loose_ends: untied(unpaired, sleeps),
    events,
    sleeps,
  }
}

fn stated_in(lines: [Line], events: [Entry]) -> Stated {
  proved require is_in_order(events)
  claim every report: Report {
    result.reports.has(report) == is_stated(lines, events, report)
  }

  var stated = Stated {}
  for line in lines { stated.add_line(line, events) }

  stated
}

fn Stated.add_line(edit self, line: Line, events: [Entry]) {
  proved require is_in_order(events)
  claim every report: Report {
    @reports.has(report)
      == ((old @reports).has(report) or line_states(line.entries, events, report))
  }

  for index, entry in line.entries {
    invariant every report: Report {
      @reports.has(report)
        == ((old @reports).has(report)
          or any done in 0..index { entry_states(line.entries, done, events, report) })
    }

    next = line.entries.get(index + 1)
    if next is some(following) and report_between(entry, following) is some(report) {
      @reports.push(report)
    }

    if not is_open(line.entries, index) { continue }
    if sleep_at(entry, events) is some(span) {
      @reports.push(Report { span, is_asleep: true })
    } else {
      @unpaired.push(LooseEnd { place: line.place, entry })
    }
  }
}

fn with_objections(stated: [Report], events: [Entry]) -> List<Report> {
  proved require is_in_order(events)
  claim every minute: Int {
    every is_asleep: Bool {
      is_reported(result, minute, is_asleep)
        == any report in stated { supports(report, events, minute, is_asleep) }
    }
  }

  var reports = List<Report>()
  for report in stated {
    reports.push(report)
    reports.append(objections(report, events))
  }

  reports
}

// An end isn't loose if somebody else's note has tied up the same event. A sleep that was over
// before a falling asleep, or began after a waking, is another one however near it is.
fn untied(unpaired: [LooseEnd], sleeps: [Span]) -> List<LooseEnd> {
  by_start = sleeps.group_by(sleep => sleep.start)
  by_end = sleeps.group_by(sleep => sleep.end)
  unpaired.filter(end => {
    Entry { word, at } = end.entry
    if word == :asleep {
      not sleeps_near(at, by_start).any(sleep => at < sleep.end)
    } else {
      not sleeps_near(at, by_end).any(sleep => sleep.start < at)
    }
  })
}

fn sleeps_near(minute: Int, by_minute: Map<Int, List<Span>>) -> List<Span> {
  var found = List<Span>()
  for other in minute - duplicate_window..=minute + duplicate_window {
    if by_minute.get(other) is some(sleeps) { found.extend(sleeps) }
  }

  found
}

// Whether the child was asleep between two neighbors on a line, or none if an event is missing.
table sleeps_between(first: Word, second: Word) -> Bool? {
  :until  | _       => none
  :asleep | :asleep => none
  :asleep | _       => true
  _       | :woke   => none
  _       | _       => false
}

fn report_between(first: Entry, second: Entry) -> Report? {
  is_asleep = try sleeps_between(first.word, second.word)
  Report { span: Span { start: first.at, end: second.at }, is_asleep }
}

// Whether an entry begins or ends a sleep whose other end isn't on its line.
fn is_open(entries: [Entry], index: Int) -> Bool {
  match entries[index].word {
    :asleep => entries.get(index + 1)?.word is none | some(:asleep)
    :woke => entries.get(index - 1)?.word is not some(:asleep)
    :awake | :until => false
  }
}

// Everything that anybody saw, in order and once each. In a tie, waking comes first.
fn events_in(lines: [Line]) -> List<Entry> {
  claim is_in_order(result)
  claim every entry: Entry {
    result.has(entry) == (entry.word != :until and is_noted(lines, entry))
  }

  var events = List<Entry>()
  for line in lines {
    events.append(line.entries.filter(entry => entry.word != :until))
  }

  events.sort_by(event => (event.at, event.word == :asleep, event.word == :awake))
  events.dedup()
  events
}

// Finds the other end of an open entry's sleep, which has to be the nearest event that isn't a
// duplicate. Anything else in between means that an event was missed.
fn sleep_at(open: Entry, events: [Entry]) -> Span? {
  proved require is_in_order(events)
  claim every span: Span {
    (result == span)
      == if open.word == :asleep {
        joins_forward(open, events, span)
      } else {
        joins_back(open, events, span)
      }
  }

  span = if open.word == :asleep {
    later = events[events.partition_point(event => event.at <= open.at)..]
    waking = try later.first_where(event => event.word != :asleep or not is_close(open, event))
    if waking.word != :woke { return none }
    Span { start: open.at, end: waking.at }
  } else {
    earlier = events[..events.partition_point(event => event.at < open.at)]
    falling = try earlier.last_where(event => event.word == :asleep or not is_close(open, event))
    if falling.word != :asleep { return none }
    Span { start: falling.at, end: open.at }
  }

  is_nap = morning_and_afternoon.has(span.start)
  longest = if is_nap { longest_joined_nap } else { longest_joined_sleep }
  if span.length() <= longest { span } else { none }
}

fn is_close(first: Entry, second: Entry) -> Bool {
  (first.at - second.at).abs() <= duplicate_window
}

// An event in the middle of a report contradicts it, back to the event before or on to the next.
// Reporting the opposite for those parts makes them disputed.
fn objections(report: Report, events: [Entry]) -> List<Report> {
  proved require is_in_order(events)
  claim every objection in result { objection.is_asleep != report.is_asleep }
  claim every minute: Int {
    is_reported(result, minute, not report.is_asleep)
      == (covers(report, minute) and is_contradicted(report, events, minute))
  }

  Report { span, is_asleep } = report
  first = events.partition_point(event => event.at < span.start)
  last = events.partition_point(event => event.at < span.end)
  beginning: Word = if is_asleep { :asleep } else { :woke }
  var found = List<Report>(), start = span.start
  for index in first..last + 1 {
    invariant start
      == if index == first {
        span.start
      } else if index <= last {
        events[index - 1].at
      } else {
        span.end
      }

    invariant every minute: Int {
      is_reported(found, minute, not is_asleep)
        == (span.start <= minute < start and is_contradicted(report, events, minute))
    }

    end = if index < last { events[index].at } else { span.end }
    has_ended = index > first and (events[index - 1].word == :asleep) != is_asleep
    is_yet_to_begin = index < last and events[index].word == beginning

    if has_ended or is_yet_to_begin {
      found.push(Report { span: Span { start, end }, is_asleep: not is_asleep })
    }

    start = end
  }

  found
}
