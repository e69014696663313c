// What one day's notes would have shown of a nap at some time.
import ./clock { Span, hour }
import ./days { Day }

// The nap's usual time is watched from this long before to this long after.
const watch_margin = hour
const most_unknown_in_watch = 10

pub fn known_minutes(day: Day, start: Int, end: Int) -> Int {
  claim result == known(day, start, end)

  day.states[start..end].count(state => state.is_known)
}

// Whether a day would have shown a nap at this time. A possible nap there may be the nap itself,
// so such a day can't tell.
pub fn is_watched(day: Day, usual: Span) -> Bool {
  claim result == would_show(day, usual)

  watch = watch_around(usual)
  not day.has_possible_nap(usual)
    and watch.length() - known_minutes(day, watch.start, watch.end) <= most_unknown_in_watch
}

// Whether a day's own count of naps settles what became of one at this time.
pub fn is_counted(day: Day, usual: Span) -> Bool {
  claim result == accounts_for(day, usual)

  is_watched(day, usual) or has_nap_near(day, usual)
}

// Whether a nap at this time would have left no trace in a day's notes.
pub fn is_hidden(day: Day, times: Span) -> Bool {
  claim result == not says_something_of(day, times)

  known_minutes(day, times.middle(), times.middle() + 1) == 0 and not has_nap_near(day, times)
}

fn has_nap_near(day: Day, times: Span) -> Bool {
  claim result == naps_within_an_hour(day, times)

  day.naps.any(nap => nap.overlaps(watch_around(times)))
}

fn watch_around(usual: Span) -> Span {
  Span { start: usual.start - watch_margin, end: usual.end + watch_margin }
}

// The rest is for the claims, and has its own numbers.
pub spec fn known(day: Day, start: Int, end: Int) -> Int {
  if not (0 <= start <= end <= day.states.size) { return 0 }
  day.states[start..end].count(state => state is :asleep | :awake | :filled)
}

spec fn shares_a_minute(a: Span, b: Span) -> Bool {
  any minute in a.start..a.end { b.start <= minute < b.end }
}

pub spec fn would_show(day: Day, usual: Span) -> Bool {
  (every sleep in day.possible_naps { not shares_a_minute(sleep, usual) })
    and known(day, usual.start - 60, usual.end + 60) >= usual.end - usual.start + 110
}

spec fn naps_within_an_hour(day: Day, times: Span) -> Bool {
  any nap in day.naps {
    max(nap.start, times.start - 60) < min(nap.end, times.end + 60)
  }
}

pub spec fn accounts_for(day: Day, usual: Span) -> Bool {
  would_show(day, usual) or naps_within_an_hour(day, usual)
}

pub spec fn says_something_of(day: Day, times: Span) -> Bool {
  known(day, times.middle(), times.middle() + 1) == 1 or naps_within_an_hour(day, times)
}
