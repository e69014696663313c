// Decides what each person's usual hours add to everybody's notes.
part filling_promises

import ./clock { Span }
import ./day_parts { daytime }
import ./entries { Entry, Line, Word, is_by_time }
import ./hours { Hours }
import ./joining { Joined, LooseEnd, longest_joined_sleep }
import ./notes { File, Notes }
import ./stretches { is_covered }
import ./timeline { Report, State, Timeline, is_reported }

// What everybody's notes say, once usual hours and `no naps` have been applied to the joined lines.
pub data WithHours {
  reports: List<Report>,  // the lines' own, and those by which `no naps` disputes a sleep
  to_fill: List<Span>,    // usual hours that count as awake wherever there's no report
  loose_ends: List<LooseEnd>,
  events: List<Entry>,
}

pub fn WithHours.merged(self) -> Timeline { timeline.merge(@reports, @to_fill) }

// Joins the lines, and then applies each file's hours and its days with no naps.
pub fn apply_hours(written: Notes) -> WithHours {
  claim every entry: Entry {
    result.events.has(entry) == (entry.word != :until and joining.is_noted(written.lines(), entry))
  }

  claim every minute: Int {
    if is_covered(result.to_fill, minute) {
      not may_be_asleep(result.events, minute)
        and any file in written.files { may_fill(file, minute) }
    }
  }

  claim every minute: Int {
    only_denies(result.reports, joining.join(written.lines()), written.files, minute)
  }

  Joined { reports, loose_ends, events, sleeps } = joining.join(written.lines())
  runs = stretches.unite(sleeps)
  var applied = WithHours { reports, to_fill: [], loose_ends, events }
  for file in written.files {
    if file.hours.is_empty() { continue }
    applied.reports.append(denials(file, runs))
    applied.to_fill.append(hours_to_fill(file, applied.events))
  }

  applied
}

fn is_inside(sleep: Span, usual: [Hours]) -> Bool {
  claim if result {
    lies_inside(sleep.start, sleep.end, usual, sleep.start.floor_div(1440))
  }

  daytime.contains(sleep)
    and hours.stretches_on(usual, clock.day_of(sleep.start)).any(stretch => stretch.contains(sleep))
}

// Reporting a run of sleep as awake makes it disputed.
fn denials(file: File, runs: [Span]) -> List<Report> {
  proved require stretches.are_apart(runs)
  claim every report in result { not report.is_asleep }
  claim every minute: Int {
    if is_reported(result, minute, false) {
      is_covered(runs, minute) and may_deny(file, runs, minute)
    }
  }

  days = Set.of(file.no_nap_days)
  own = entries_of(file)
  var found = List<Report>()
  for run in runs {
    if not (days.has(clock.day_of(run.start)) and is_inside(run, file.hours)) { continue }
    if not was_there_for(run, file, own) { continue }
    prove every minute in run.start..run.end { may_deny(file, runs, minute) } by {
      stretches.run_is_whole(runs, run, minute)
    }

    found.push(Report { span: run, is_asleep: false })
  }

  found
}

// Whether the writer was there for all of a sleep that's inside their hours.
fn was_there_for(sleep: Span, file: File, own: [Entry]) -> Bool {
  proved require are_entries_of(own, file)
  claim if result {
    every minute in sleep.start..sleep.end {
      not was_away(file, sleep.start.floor_div(1440), minute)
    }
  }

  day = clock.day_of(sleep.start)
  all_stretches = hours.stretches_on(file.hours, day)
  stretch = all_stretches.first_where(span => span.contains(sleep)) else return false
  absences = away(stretch, own)

  // An entry that shows the writer away during the sleep is in this stretch, so `away` sees it.
  prove every minute in sleep.start..sleep.end {
    every entry: Entry {
      if shows_away(entry, file, minute) and are_in_one_stretch(file.hours, day, minute, entry.at) {
        is_covered(absences, minute)
      }
    }
  } by {
    stretches.run_is_whole(all_stretches, stretch, minute)
    prove stretches.are_in_one_run(all_stretches, minute, entry.at)
    prove hours.include(file.hours, day, minute) and hours.include(file.hours, day, entry.at)
    prove if entry.word == :until {
      follows(entry, own, 1440, minute)
    } else {
      precedes(entry, own, 1440, minute)
    }
  }

  not absences.any(gap => gap.overlaps(sleep))
}

spec fn are_entries_of(own: [Entry], file: File) -> Bool {
  is_by_time(own) and every entry: Entry { own.has(entry) == joining.is_noted(file.lines, entry) }
}

fn entries_of(file: File) -> List<Entry> {
  claim are_entries_of(result, file)

  file.lines.flat_map(line => line.entries).sorted_by(entry => entry.at)
}

fn hours_to_fill(file: File, events: [Entry]) -> List<Span> {
  proved require is_by_time(events)
  claim every minute: Int {
    if is_covered(result, minute) { may_fill(file, minute) and not may_be_asleep(events, minute) }
  }

  own = entries_of(file)
  var found = List<Span>()
  for day in days_that_count(file) {
    for stretch in hours.stretches_on(file.hours, day) {
      found.append(stretches.without(stretch, maybe_asleep(stretch, events) + away(stretch, own)))
    }
  }

  found
}

// On any other day the child may have been elsewhere, or the writer forgot to write.
fn days_that_count(file: File) -> Set<Int> {
  claim every day: Int {
    if result.has(day) { wrote_of_naps(file, day) }
  }

  var days = Set.of(file.no_nap_days)
  for line in file.lines {
    for index in 1..line.entries.size {
      (first, second) = (line.entries[index - 1], line.entries[index])
      sleep = Span { start: first.at, end: second.at }
      if first.word == :asleep and second.word == :woke and is_inside(sleep, file.hours) {
        days.add(clock.day_of(sleep.start))
      }
    }
  }

  days
}

// The times near a stretch that may be part of a sleep, going by anybody's events.
fn maybe_asleep(stretch: Span, events: [Entry]) -> List<Span> {
  proved require is_by_time(events)
  claim every minute in stretch.start..stretch.end {
    is_covered(result, minute) == may_be_asleep(events, minute)
  }

  near = Span {
    start: stretch.start - longest_joined_sleep,
    end: stretch.end + longest_joined_sleep,
  }

  gaps(entries_in(near, events), after: :asleep, before: :woke, reach: longest_joined_sleep)
}

// The times when the writer had left early, or hadn't yet come. A day's reach gets to either end of
// any stretch.
fn away(stretch: Span, own: [Entry]) -> List<Span> {
  proved require is_by_time(own)
  claim every minute in stretch.start..stretch.end {
    every entry in own {
      if stretch.start <= entry.at < stretch.end
          and ((entry.word == :until and follows(entry, own, 1440, minute))
            or (entry.word == :awake and precedes(entry, own, 1440, minute))) {
        is_covered(result, minute)
      }
    }
  }

  gaps(entries_in(stretch, own), after: :until, before: :awake, reach: clock.minutes_per_day)
}

// The time from each `after` on to the next entry, and from each `before` back to the previous one,
// for at most `reach`. An entry at the same minute is neither next nor previous.
fn gaps(entries: [Entry], after: Word, before: Word, reach: Int) -> List<Span> {
  proved require is_by_time(entries), after != before
  claim every minute: Int {
    is_covered(result, minute) == any entry in entries {
      (entry.word == after and follows(entry, entries, reach, minute))
        or (entry.word == before and precedes(entry, entries, reach, minute))
    }
  }

  var found = List<Span>()
  for entry in entries {
    Entry { word, at } = entry
    if word == after {
      next = entries_in(Span { start: at + 1, end: at + reach }, entries).first()
      found.push(Span { start: at, end: next?.at else (at + reach) })
    } else if word == before {
      previous = entries_in(Span { start: at - reach, end: at }, entries).last()
      found.push(Span { start: previous?.at else (at - reach), end: at })
    }
  }

  found
}

fn entries_in(span: Span, entries: [Entry]) -> [Entry] {
  proved require is_by_time(entries)
  claim is_by_time(result)
  claim every entry: Entry {
    result.has(entry) == (entries.has(entry) and span.start <= entry.at < span.end)
  }

  first = entries.partition_point(entry => entry.at < span.start)
  last = entries.partition_point(entry => entry.at < span.end)
  entries[first..last]
}
