// What a parent can rely on, from the lines to the state of a minute. These don't use the rules for
// joining and disputing, so they would show a fault in those too.
part of joining

// This goes by the entries alone. filling_promises.stet says what usual hours can then change.
pub fn state_at(lines: [Line], minute: Int) -> State {
  timeline.merge(join(lines).reports).at(minute)
}

// Whether two entries have the minute between them, and agree on the child's state.
spec fn pair_says(first: Entry, second: Entry, minute: Int, is_asleep: Bool) -> Bool {
  first.at <= minute < second.at
    and if is_asleep {
      first.word == :asleep and second.word != :asleep
    } else {
      first.word is :woke | :awake and second.word != :woke
    }
}

spec fn one_line_says(lines: [Line], minute: Int, is_asleep: Bool) -> Bool {
  any line in lines {
    any index in 1..line.entries.size {
      pair_says(line.entries[index - 1], line.entries[index], minute, is_asleep)
    }
  }
}

spec fn are_on_one_line(lines: [Line], first: Entry, second: Entry) -> Bool {
  any line in lines {
    any index in 1..line.entries.size {
      line.entries[index - 1] == first and line.entries[index] == second
    }
  }
}

// Whether somebody noted a falling asleep and somebody a waking, at most 14 hours later. From 07:00
// to 17:59 that's four hours, unless the waking comes straight after it on one line.
spec fn is_noted_sleep(lines: [Line], falling: Entry, waking: Entry) -> Bool {
  is_noted(lines, falling)
    and falling.word == :asleep
    and is_noted(lines, waking)
    and waking.word == :woke
    and waking.at - falling.at <= 840
    and (waking.at - falling.at <= 240
      or not (420 <= falling.at.floor_mod(1440) < 1080)
      or are_on_one_line(lines, falling, waking))
}

spec fn is_in_noted_sleep(lines: [Line], minute: Int) -> Bool {
  any falling: Entry {
    any waking: Entry {
      is_noted_sleep(lines, falling, waking) and falling.at <= minute < waking.at
    }
  }
}

// Whether nobody noted anything between two times, except that they left.
spec fn is_quiet(lines: [Line], after: Int, before: Int) -> Bool {
  every entry: Entry {
    if is_noted(lines, entry) and after < entry.at < before { entry.word == :until }
  }
}

pub proof fn sleep_is_never_invented(lines: [Line], minute: Int) {
  require state_at(lines, minute) == :asleep

  // The sleep was noted on both sides of the minute, and no line says otherwise.
  claim one_line_says(lines, minute, true) or is_in_noted_sleep(lines, minute)
  claim not one_line_says(lines, minute, false)

  // Nobody has seen the child awake since the last falling asleep.
  claim every seen: Entry {
    if is_noted(lines, seen) and seen.word is :woke | :awake and seen.at <= minute {
      any falling: Entry {
        is_noted(lines, falling) and falling.word == :asleep and seen.at <= falling.at <= minute
      }
    }
  }

  known_only_if_noted(lines, events_in(lines), minute, true)
}

pub proof fn waking_time_is_never_invented(lines: [Line], minute: Int) {
  require state_at(lines, minute) == :awake

  // Somebody was there, and no line says otherwise.
  claim one_line_says(lines, minute, false)
  claim not one_line_says(lines, minute, true)

  // The child has been seen awake since anybody noted a falling asleep.
  claim every falling: Entry {
    if is_noted(lines, falling) and falling.word == :asleep and falling.at <= minute {
      any seen: Entry {
        is_noted(lines, seen) and seen.word is :woke | :awake and falling.at < seen.at <= minute
      }
    }
  }

  known_only_if_noted(lines, events_in(lines), minute, false)
}

// The two ends may be on different lines, or in different files.
pub proof fn agreed_sleep_is_never_lost(lines: [Line], falling: Entry, waking: Entry, minute: Int) {
  require are_in_time_order(lines)
  require is_noted_sleep(lines, falling, waking), is_quiet(lines, falling.at, waking.at)
  require falling.at <= minute < waking.at, not one_line_says(lines, minute, false)

  claim state_at(lines, minute) == :asleep

  waking_ends_a_sleep(lines, events_in(lines), falling, waking, minute)
  quiet_sleep_is_undisputed(lines, events_in(lines), falling, waking, minute)
}

pub proof fn order_and_repeats_of_lines_are_ignored(lines: [Line], others: [Line], minute: Int) {
  require every line in lines { others.any(other => other.entries == line.entries) }
  require every other in others { lines.any(line => line.entries == other.entries) }

  claim state_at(lines, minute) == state_at(others, minute)

  prove every entry: Entry { is_noted(lines, entry) == is_noted(others, entry) }

  same_members_sorted(
    events_in(lines),
    events_in(others),
    (first, second) => comes_before(first, second),
  )
  prove every report: Report {
    is_stated(lines, events_in(lines), report) == is_stated(others, events_in(lines), report)
  }
}
