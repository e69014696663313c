// Turns everybody's lines into reports. One person often notes a bedtime and another the waking,
// and two people often note the same event, so the lines can't be read one at a time.
import ./clock { Span, hour }
import ./notes { Entry, Line, Word }
import ./timeline { Report }

// Two notes of falling asleep, or of waking, that are this close are about the same event.
const duplicate_window = 30

// A bedtime and a waking on different lines that are further apart are taken for different sleeps.
const longest_joined_sleep = 14 * hour

// A falling asleep with no waking, or a waking with no falling asleep.
pub data LooseEnd { file: Text, line_number: Int, entry: Entry }

pub data Joined { reports: List<Report>, loose_ends: List<LooseEnd> }

pub fn join(lines: [Line]) -> Joined {
  events = events_in(lines)
  var reports = List<Report>(), unpaired = List<LooseEnd>()
  for line in lines {
    for index, entry in line.entries {
      next = line.entries.get(index + 1)
      if next is some(following) and report_between(entry, following) is some(report) {
        reports.push(report)
      }

      if not is_open(line.entries, index) { continue }
      if sleep_at(entry, events) is some(span) {
        reports.push(Report { span, is_asleep: true })
      } else {
        unpaired.push(LooseEnd { file: line.file, line_number: line.number, entry })
      }
    }
  }

  sleeps = Set.of(reports.filter(report => report.is_asleep).map(report => report.span))
  for report in Set.of(reports) { reports.append(objections(report, events)) }

  // An end isn't loose if somebody else's note has tied up the same event.
  starts = Set.of(sleeps.map(sleep => sleep.start))
  ends = Set.of(sleeps.map(sleep => sleep.end))
  unpaired.retain(
    end => not is_near(end.entry.at, if end.entry.word == :asleep { starts } else { ends })
  )
  Joined { reports, loose_ends: unpaired }
}

fn is_near(minute: Int, others: Set<Int>) -> Bool {
  for other in minute - duplicate_window..=minute + duplicate_window {
    if others.has(other) { return true }
  }

  false
}

// Whether the child was asleep between two neighbors on a line, or none if an event is missing.
table sleeps_between(first: Word, second: Word) -> Bool? {
  :until  | _       => none
  :asleep | :asleep => none
  :asleep | _       => true
  _       | :woke   => none
  _       | _       => false
}

fn report_between(first: Entry, second: Entry) -> Report? {
  is_asleep = try sleeps_between(first.word, second.word)
  Report { span: Span { start: first.at, end: second.at }, is_asleep }
}

// Whether an entry begins or ends a sleep whose other end isn't on its line.
fn is_open(entries: [Entry], index: Int) -> Bool {
  match entries[index].word {
    :asleep => entries.get(index + 1)?.word is none | some(:asleep)
    :woke => entries.get(index - 1)?.word is not some(:asleep)
    :awake | :until => false
  }
}

// Everything that anybody saw, in order and once each. In a tie, waking comes first.
fn events_in(lines: [Line]) -> List<Entry> {
  var events = List<Entry>()
  for line in lines {
    events.append(line.entries.filter(entry => entry.word != :until))
  }

  events.sort_by(event => (event.at, event.word == :asleep, event.word == :awake))
  events.dedup()
  events
}

// Finds the other end of an open entry's sleep, which has to be the nearest event that isn't a
// duplicate. Anything else in between means that an event was missed.
fn sleep_at(open: Entry, events: [Entry]) -> Span? {
  span = if open.word == :asleep {
    later = events[events.partition_point(event => event.at <= open.at)..]
    waking = try later.first_where(event => event.word != :asleep or not is_close(open, event))
    if waking.word != :woke { return none }
    Span { start: open.at, end: waking.at }
  } else {
    earlier = events[..events.partition_point(event => event.at < open.at)]
    falling = try earlier.last_where(event => event.word == :asleep or not is_close(open, event))
    if falling.word != :asleep { return none }
    Span { start: falling.at, end: open.at }
  }

  if span.length() <= longest_joined_sleep { span } else { none }
}

fn is_close(first: Entry, second: Entry) -> Bool {
  (first.at - second.at).abs() <= duplicate_window
}

// Whether the child was asleep just before an event, if it says.
table sleeps_before(word: Word) -> Bool? {
  :asleep => false
  :woke   => true
  _       => none
}

// An event in the middle of a report contradicts it, back to the event before or on to the next.
// Reporting the opposite for those parts makes them disputed.
fn objections(report: Report, events: [Entry]) -> List<Report> {
  Report { span, is_asleep } = report
  first = events.partition_point(event => event.at < span.start)
  last = events.partition_point(event => event.at < span.end)
  var found = List<Report>()
  for index in first..last {
    event = events[index]
    if sleeps_before(event.word) == (not is_asleep) {
      start = if index > first { events[index - 1].at } else { span.start }
      found.push(Report { span: Span { start, end: event.at }, is_asleep: not is_asleep })
    }

    if (event.word == :asleep) != is_asleep {
      end = if index + 1 < last { events[index + 1].at } else { span.end }
      found.push(Report { span: Span { start: event.at, end }, is_asleep: not is_asleep })
    }
  }

  found
}
