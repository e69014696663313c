// What a parent can rely on about usual hours and `no naps`, with the rules' own numbers.
// promises.stet covers the state that the entries alone give a minute.
part of filling

fn state_at(written: Notes, minute: Int) -> State { apply_hours(written).merged().at(minute) }

// Whether all of a sleep is within a file's hours on a day, and within 07:00-19:00.
spec fn lies_inside(start: Int, end: Int, usual: [Hours], day: Int) -> Bool {
  day * 1440 + 420 <= start
    and end <= day * 1440 + 1140
    and every minute in start..end { hours.include(usual, day, minute) }
}

spec fn has_nap(line: Line, usual: [Hours], day: Int) -> Bool {
  any index in 1..line.entries.size {
    line.entries[index - 1].word == :asleep
      and line.entries[index].word == :woke
      and lies_inside(line.entries[index - 1].at, line.entries[index].at, usual, day)
  }
}

spec fn wrote_of_naps(file: File, day: Int) -> Bool {
  file.no_nap_days.has(day) or any line in file.lines { has_nap(line, file.hours, day) }
}

spec fn may_fill(file: File, minute: Int) -> Bool {
  day = minute.floor_div(1440)
  hours.include(file.hours, day, minute) and wrote_of_naps(file, day)
}

spec fn wrote_nothing_between(file: File, after: Int, before: Int) -> Bool {
  every entry: Entry {
    if after < entry.at < before { not joining.is_noted(file.lines, entry) }
  }
}

// Whether one of a writer's entries says that they had left by a minute, or had yet to come.
spec fn shows_away(entry: Entry, file: File, minute: Int) -> Bool {
  joining.is_noted(file.lines, entry) and match entry.word {
    :until => entry.at <= minute and wrote_nothing_between(file, entry.at, minute + 1)
    :awake => minute < entry.at and wrote_nothing_between(file, minute, entry.at)
    :asleep | :woke => false
  }
}

spec fn are_in_one_stretch(usual: [Hours], day: Int, one: Int, other: Int) -> Bool {
  every between in min(one, other)..max(one, other) + 1 { hours.include(usual, day, between) }
}

spec fn was_away(file: File, day: Int, minute: Int) -> Bool {
  any entry: Entry {
    shows_away(entry, file, minute) and are_in_one_stretch(file.hours, day, minute, entry.at)
  }
}

// `reported` has everybody's sleeps. The writer can't have been away for any minute of this one.
spec fn may_deny(file: File, reported: [Span], minute: Int) -> Bool {
  day = minute.floor_div(1440)
  file.no_nap_days.has(day)
    and hours.include(file.hours, day, minute)
    and 420 <= minute.floor_mod(1440) < 1140
    and every other: Int {
      if stretches.are_in_one_run(reported, minute, other) { not was_away(file, day, other) }
    }
}

// Whether reports say what the earlier ones did of a minute, but for a `no naps` against its sleep.
spec fn only_denies(reports: [Report], earlier: Joined, files: [File], minute: Int) -> Bool {
  is_reported(reports, minute, true) == is_reported(earlier.reports, minute, true)
    and (is_reported(reports, minute, false) == is_reported(earlier.reports, minute, false)
      or (is_reported(reports, minute, false)
        and is_reported(earlier.reports, minute, true)
        and any file in files { may_deny(file, earlier.sleeps, minute) }))
}

// Whether a minute is within reach after an entry, with no other entry between them.
spec fn follows(entry: Entry, entries: [Entry], reach: Int, minute: Int) -> Bool {
  entry.at <= minute < entry.at + reach
    and every other in entries { not (entry.at < other.at <= minute) }
}

spec fn precedes(entry: Entry, entries: [Entry], reach: Int, minute: Int) -> Bool {
  entry.at - reach <= minute < entry.at
    and every other in entries { not (minute < other.at < entry.at) }
}

spec fn may_be_asleep(events: [Entry], minute: Int) -> Bool {
  any event in events {
    (event.word == :asleep and follows(event, events, 840, minute))
      or (event.word == :woke and precedes(event, events, 840, minute))
  }
}

pub proof fn hours_only_fill_and_no_naps_only_disputes(
  written: Notes,
  minute: Int,
  alone: State,
  shown: State,
) {
  require joining.state_at(written.lines(), minute) == alone, state_at(written, minute) == shown
  claim shown == alone
    or (alone == :unrecorded and shown == :filled)
    or (alone == :asleep and shown == :disputed and any file in written.files {
      may_deny(file, joining.join(written.lines()).sleeps, minute)
    })
}

pub proof fn silent_days_are_never_filled(written: Notes, minute: Int) {
  require state_at(written, minute) == :filled
  claim any file in written.files { may_fill(file, minute) }
}

pub proof fn half_noted_sleep_is_never_filled(written: Notes, noted: Entry, minute: Int) {
  require state_at(written, minute) == :filled, joining.is_noted(written.lines(), noted)

  claim if noted.word == :asleep and noted.at <= minute < noted.at + 840 {
    any event: Entry {
      joining.is_noted(written.lines(), event)
        and event.word != :until
        and noted.at < event.at <= minute
    }
  }

  claim if noted.word == :woke and noted.at - 840 <= minute < noted.at {
    any event: Entry {
      joining.is_noted(written.lines(), event)
        and event.word != :until
        and minute < event.at < noted.at
    }
  }

  events = apply_hours(written).events
  prove if noted.word != :until { events.has(noted) }
  prove every event in events {
    joining.is_noted(written.lines(), event) and event.word != :until
  }
}
