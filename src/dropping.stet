// Decides when a nap has been dropped. Only a day that would have shown the nap counts against it.
import ./clock { Span, hour }
import ./days { Day }
import ./habit { Habit }

// How many well-recorded days without a nap it takes. They have to fit in a habit's lifetime.
pub type Several = Int where 3 <= it <= 30

const daytime = Span { start: 7 * hour, end: 19 * hour }
const least_known_daytime = 8 * hour

// The nap's usual time is watched from this long before to this long after.
const watch_margin = hour
const most_unknown_in_watch = 10

fn known_minutes(day: Day, start: Int, end: Int) -> Int {
  claim result == known(day, start, end)

  day.states[start..end].count(state => state.is_known)
}

spec fn known(day: Day, start: Int, end: Int) -> Int {
  if not (0 <= start <= end <= day.states.size) { return 0 }
  day.states[start..end].count(state => state == :asleep or state == :awake)
}

spec fn shares_a_minute(a: Span, b: Span) -> Bool {
  any minute in a.start..a.end { b.start <= minute < b.end }
}

// The rule as README.md gives it, with its own numbers.
pub spec fn shows_absence(day: Day, nap: Habit) -> Bool {
  nap.last_day < day.number <= nap.last_day + 60
    and day.naps.size < nap.naps_a_day
    and (every sleep in day.possible_naps { not shares_a_minute(sleep, nap.usual) })
    and known(day, 420, 1140) >= 480
    and known(day, nap.usual.start - 60, nap.usual.end + 60)
      >= nap.usual.end - nap.usual.start + 110
}

// Whether a day after the last sighting is well recorded and lacks the nap. It has to be short of
// a nap too, since otherwise this one may only have moved. A possible nap at its usual time may be
// the nap itself, so such a day can't tell.
pub fn is_missed(day: Day, nap: Habit) -> Bool {
  claim result == shows_absence(day, nap)

  if not (nap.last_day < day.number <= nap.last_day + habit.lifetime) { return false }
  if day.has_possible_nap(nap.usual) { return false }
  watch = Span { start: nap.usual.start - watch_margin, end: nap.usual.end + watch_margin }
  day.naps.size < nap.naps_a_day
    and known_minutes(day, daytime.start, daytime.end) >= least_known_daytime
    and watch.length() - known_minutes(day, watch.start, watch.end) <= most_unknown_in_watch
}

pub fn missed_days(calendar: [Day], nap: Habit) -> List<Int> {
  claim result.size == calendar.count(day => shows_absence(day, nap))

  var missed = List<Int>()
  for day in calendar {
    if is_missed(day, nap) { missed.push(day.number) }
  }

  missed
}

// The day on which the nap can first be called dropped, if it can.
pub fn drop_day(calendar: [Day], nap: Habit, needed: Several) -> Int? {
  claim (result is not none) == (calendar.count(day => shows_absence(day, nap)) >= needed)

  // No nap is dropped on days that nobody recorded, or while the child naps as often as before.
  claim if result is not none {
    any day in calendar {
      day.number > nap.last_day
        and day.naps.size < nap.naps_a_day
        and day.states.any(state => state.is_known)
    }
  }

  missed_days(calendar, nap).get(needed - 1)
}
