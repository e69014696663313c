// Decides when a nap has been dropped. Only a day that would have shown the nap counts against it.
import ./clock { hour }
import ./day_parts { daytime }
import ./days { Day }
import ./gone_or_moved
import ./habit { Habit }
import ./watching

// How many well-recorded days without a nap it takes. They have to fit in a habit's lifetime.
pub type Several = Int where 3 <= it <= 30

const least_known_daytime = 8 * hour

// The rule as README.md gives it, with its own numbers.
pub spec fn shows_absence(day: Day, nap: Habit) -> Bool {
  nap.last_day < day.number <= nap.last_day + 60
    and watching.known(day, 420, 1140) >= 480
    and watching.would_show(day, nap.usual)
    and any others in nap.others {
      others.turns.has(day.number)
        or day.naps.size
          <= others.seen.count(other => watching.says_something_of(day, other))
            + others.unwatched.count(other => watching.accounts_for(day, other))
    }
}

// Whether a day after the last sighting is well recorded, and shows that the nap wasn't taken at
// its usual time or at any other.
pub fn is_missed(day: Day, nap: Habit) -> Bool {
  claim result == shows_absence(day, nap)

  nap.last_day < day.number <= nap.last_day + habit.lifetime
    and gone_or_moved.rules_out_a_move(day, nap.others)
    and watching.known_minutes(day, daytime.start, daytime.end) >= least_known_daytime
    and watching.is_watched(day, nap.usual)
}

// Whether a day shows the nap absent, and is the nth to do so.
pub spec fn is_nth_absence(calendar: [Day], nap: Habit, number: Int, nth: Int) -> Bool {
  (any day in calendar { day.number == number and shows_absence(day, nap) })
    and calendar.count(day => day.number <= number and shows_absence(day, nap)) == nth
}

pub fn missed_days(calendar: [Day], nap: Habit) -> List<Int> {
  claim result.size == calendar.count(day => shows_absence(day, nap))
  claim if days.are_in_order(calendar) {
    every earlier, number in result {
      is_nth_absence(calendar, nap, number, earlier + 1) and nap.last_day + earlier < number
    }
  }

  var missed = List<Int>()
  for done, day in calendar {
    invariant missed.size == calendar[..done].count(past => shows_absence(past, nap))
    invariant if days.are_in_order(calendar) {
      every earlier, number in missed {
        is_nth_absence(calendar, nap, number, earlier + 1) and nap.last_day + earlier < number
      }
    }

    invariant if days.are_in_order(calendar) and missed.size > 0 {
      done > 0 and nap.last_day + missed.size <= calendar[done - 1].number
    }

    if is_missed(day, nap) { missed.push(day.number) }
  }

  missed
}

// The day on which the nap can first be called dropped, if it can.
pub fn drop_day(calendar: [Day], nap: Habit, needed: Several) -> Int? {
  claim (result is not none) == (calendar.count(day => shows_absence(day, nap)) >= needed)
  claim if result is some(on) and days.are_in_order(calendar) {
    is_nth_absence(calendar, nap, on, needed)
  }

  claim if result is some(on) and days.are_in_order(calendar) { nap.last_day + needed <= on }

  // No nap is dropped on days that nobody recorded, or while the child naps as often as before and
  // any of those naps may be this one.
  claim if result is not none {
    any day in calendar {
      day.number > nap.last_day
        and (any others in nap.others {
          others.turns.has(day.number) or day.naps.size <= others.seen.size + others.unwatched.size
        })
        and day.states.any(state => state.is_known)
    }
  }

  missed_days(calendar, nap).get(needed - 1)
}
