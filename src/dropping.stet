// Decides when a nap has been dropped. Only a day that would have shown the nap counts against it.
import ./clock { Span, hour }
import ./days { Day }
import ./habit { Habit, OtherNaps }

// How many well-recorded days without a nap it takes. They have to fit in a habit's lifetime.
pub type Several = Int where 3 <= it <= 30

const daytime = Span { start: 7 * hour, end: 19 * hour }
const least_known_daytime = 8 * hour

// The nap's usual time is watched from this long before to this long after.
const watch_margin = hour
const most_unknown_in_watch = 10

fn known_minutes(day: Day, start: Int, end: Int) -> Int {
  claim result == known(day, start, end)

  day.states[start..end].count(state => state.is_known)
}

spec fn known(day: Day, start: Int, end: Int) -> Int {
  if not (0 <= start <= end <= day.states.size) { return 0 }
  day.states[start..end].count(state => state is :asleep | :awake | :filled)
}

spec fn shares_a_minute(a: Span, b: Span) -> Bool {
  any minute in a.start..a.end { b.start <= minute < b.end }
}

spec fn would_show(day: Day, usual: Span) -> Bool {
  (every sleep in day.possible_naps { not shares_a_minute(sleep, usual) })
    and known(day, usual.start - 60, usual.end + 60) >= usual.end - usual.start + 110
}

spec fn naps_within_an_hour(day: Day, times: Span) -> Bool {
  any nap in day.naps {
    max(nap.start, times.start - 60) < min(nap.end, times.end + 60)
  }
}

spec fn accounts_for(day: Day, usual: Span) -> Bool {
  would_show(day, usual) or naps_within_an_hour(day, usual)
}

spec fn says_something_of(day: Day, times: Span) -> Bool {
  known(day, times.middle(), times.middle() + 1) == 1 or naps_within_an_hour(day, times)
}

// The rule as README.md gives it, with its own numbers.
pub spec fn shows_absence(day: Day, nap: Habit) -> Bool {
  nap.last_day < day.number <= nap.last_day + 60
    and known(day, 420, 1140) >= 480
    and would_show(day, nap.usual)
    and (nap.turns_lost.has(day.number) or any others in nap.others {
      day.naps.size
        <= others.seen.count(other => says_something_of(day, other))
          + others.unwatched.count(other => accounts_for(day, other))
    })
}

fn watch_around(usual: Span) -> Span {
  Span { start: usual.start - watch_margin, end: usual.end + watch_margin }
}

// Whether a day would have shown a nap at this time. A possible nap there may be the nap itself,
// so such a day can't tell.
pub fn is_watched(day: Day, usual: Span) -> Bool {
  claim result == would_show(day, usual)

  watch = watch_around(usual)
  not day.has_possible_nap(usual)
    and watch.length() - known_minutes(day, watch.start, watch.end) <= most_unknown_in_watch
}

// Whether a day's own count of naps settles what became of one at this time.
fn is_counted(day: Day, usual: Span) -> Bool {
  claim result == accounts_for(day, usual)

  is_watched(day, usual) or has_nap_near(day, usual)
}

// Whether a nap at this time would have left no trace in a day's notes.
fn is_hidden(day: Day, times: Span) -> Bool {
  claim result == not says_something_of(day, times)

  known_minutes(day, times.middle(), times.middle() + 1) == 0 and not has_nap_near(day, times)
}

fn has_nap_near(day: Day, times: Span) -> Bool {
  claim result == naps_within_an_hour(day, times)

  day.naps.any(nap => nap.overlaps(watch_around(times)))
}

// Whether a day is short of a nap, beside an earlier one that had it and these others. One that was
// unwatched then is taken to have gone on. Any that may be going on unseen now is left out.
fn has_fewer_naps(day: Day, others: OtherNaps) -> Bool {
  day.naps.size
    <= others.seen.count(times => not is_hidden(day, times))
      + others.unwatched.count(usual => is_counted(day, usual))
}

// Whether a day after the last sighting is well recorded and lacks the nap. It has to be short of
// a nap too, or have just the naps that take turns with it, since otherwise it may only have moved.
pub fn is_missed(day: Day, nap: Habit) -> Bool {
  claim result == shows_absence(day, nap)

  nap.last_day < day.number <= nap.last_day + habit.lifetime
    and (nap.turns_lost.has(day.number) or nap.others.any(others => has_fewer_naps(day, others)))
    and known_minutes(day, daytime.start, daytime.end) >= least_known_daytime
    and is_watched(day, nap.usual)
}

// Whether a day shows the nap absent, and is the nth to do so.
pub spec fn is_nth_absence(calendar: [Day], nap: Habit, number: Int, nth: Int) -> Bool {
  (any day in calendar { day.number == number and shows_absence(day, nap) })
    and calendar.count(day => day.number <= number and shows_absence(day, nap)) == nth
}

pub fn missed_days(calendar: [Day], nap: Habit) -> List<Int> {
  claim result.size == calendar.count(day => shows_absence(day, nap))
  claim if days.are_in_order(calendar) {
    every earlier, number in result {
      is_nth_absence(calendar, nap, number, earlier + 1) and nap.last_day + earlier < number
    }
  }

  var missed = List<Int>()
  for done, day in calendar {
    invariant missed.size == calendar[..done].count(past => shows_absence(past, nap))
    invariant if days.are_in_order(calendar) {
      every earlier, number in missed {
        is_nth_absence(calendar, nap, number, earlier + 1) and nap.last_day + earlier < number
      }
    }

    invariant if days.are_in_order(calendar) and missed.size > 0 {
      done > 0 and nap.last_day + missed.size <= calendar[done - 1].number
    }

    if is_missed(day, nap) { missed.push(day.number) }
  }

  missed
}

// The day on which the nap can first be called dropped, if it can.
pub fn drop_day(calendar: [Day], nap: Habit, needed: Several) -> Int? {
  claim (result is not none) == (calendar.count(day => shows_absence(day, nap)) >= needed)
  claim if result is some(on) and days.are_in_order(calendar) {
    is_nth_absence(calendar, nap, on, needed)
  }

  claim if result is some(on) and days.are_in_order(calendar) { nap.last_day + needed <= on }

  // No nap is dropped on days that nobody recorded, or while the child naps as often as before and
  // any of those naps may be this one.
  claim if result is not none {
    any day in calendar {
      day.number > nap.last_day
        and (nap.turns_lost.has(day.number)
          or any others in nap.others { day.naps.size <= others.seen.size + others.unwatched.size })
        and day.states.any(state => state.is_known)
    }
  }

  missed_days(calendar, nap).get(needed - 1)
}
