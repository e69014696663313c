// Says what became of each regular nap.
import ./clock { Span }
import ./days { Day }
import ./dropping { Several }
import ./habit { Habit }
import ./tracks { Track }

const week = 7

// A nap is fading if it was missed on this many of the last seven days that could tell.
const absences_to_be_fading = 3

// A neighbor has taken in a dropped nap if it has moved this far toward it, and grown by this much.
const merging_move = 45
const merging_growth = 15

pub type Fate =
  | continuing
  | fading(missed: Int, out_of: Int)
  | dropped(on: Int, merged_into: Int?)  // merged_into is a position among the regular naps
  | out_of_sight                         // not seen lately, but the notes don't show that it's gone

// A well-recorded day without the nap, and when it would have been.
pub data Absence { day: Int, usual: Span }

pub data Story { track: Track, absences: List<Absence>, fate: Fate }

// Tells the story of each of the regular tracks.
pub fn tell(regular: [Track], calendar: [Day], needed: Several) -> List<Story> {
  proved require days.are_in_order(calendar)
  claim result.map(story => story.track) == regular
  claim every story in result { is_dropped_on_time(story, calendar, needed) }

  // A drop is never dated before the nap's last sighting, or too soon after it.
  claim every story in result {
    if story.fate is :dropped(on, _) and tracks.is_daily(story.track) {
      every seen in story.track.sightings { seen.day + needed <= on }
    }
  }

  // No nap is said to merge across one that came between them on any of its last five days.
  claim every story in result {
    if story.fate is :dropped(_, some(other)) {
      0 <= other < regular.size and were_side_by_side(story.track, regular[other], regular)
    }
  }

  var stories = List<Story>()
  for track in regular {
    absences = absences_of(track, calendar, needed)
    fate: Fate = if dropping.drop_day(calendar, track.habit(), needed) is some(on) {
      :dropped(on, absorber(track, absences.last_items(needed), regular, calendar))
    } else {
      fate_so_far(track, absences, calendar[calendar.size - 1].number)
    }

    stories.push(Story { track, absences, fate })
  }

  stories
}

// A nap is called dropped when enough days since its last sighting show it absent, and only then.
// The date is that of the day which made them enough.
pub spec fn is_dropped_on_time(story: Story, calendar: [Day], needed: Int) -> Bool {
  nap = story.track.habit()
  if story.fate is :dropped(on, _) {
    dropping.is_nth_absence(calendar, nap, on, needed)
  } else {
    calendar.count(day => dropping.shows_absence(day, nap)) < needed
  }
}

// Whether no regular nap was seen between two, on those of the first one's last five days that had
// both of them.
spec fn were_side_by_side(dropped: Track, other: Track, regular: [Track]) -> Bool {
  every own in dropped.sightings.last_items(5) {
    if other.sightings.first_where(seen => seen.day == own.day) is some(beside) {
      every third in regular {
        if third.sightings.first_where(seen => seen.day == own.day) is some(seen) {
          not (own.nap.middle() < seen.nap.middle() < beside.nap.middle())
            and not (beside.nap.middle() < seen.nap.middle() < own.nap.middle())
        }
      }
    }
  }
}

// The days on which a nap was missed, from when it became regular until it was dropped.
fn absences_of(track: Track, calendar: [Day], needed: Several) -> List<Absence> {
  var absences = List<Absence>()
  for seen in tracks.sightings_to_be_regular..=track.sightings.size {
    nap = track.habit_after(seen)
    next_seen = track.sightings.get(seen)?.day else nap.last_day + habit.lifetime + 1
    first = calendar.partition_point(day => day.number <= nap.last_day)
    last = calendar.partition_point(day => day.number < next_seen)
    for day in dropping.missed_days(calendar[first..last], nap).first_items(needed) {
      absences.push(Absence { day, usual: nap.usual })
    }
  }

  absences
}

fn fate_so_far(track: Track, absences: [Absence], today: Int) -> Fate {
  evidence = track.sightings.map(seen => (seen.day, false)) + absences.map(gap => (gap.day, true))
  in_order = evidence.sorted()
  latest = in_order.last_items(week)
  missed = latest.count(((_, is_absent)) => is_absent)
  if missed >= absences_to_be_fading and latest.any(((day, _)) => today - day <= week) {
    :fading(missed, latest.size)
  } else if today - track.habit().last_day <= week {
    :continuing
  } else {
    :out_of_sight
  }
}

// The neighbor that moved furthest to fill the place of a dropped one, if any did.
fn absorber(dropped: Track, final_absences: [Absence], regular: [Track], calendar: [Day]) -> Int? {
  claim if result is some(other) {
    0 <= other < regular.size and were_side_by_side(dropped, regular[other], regular)
  }

  days_with = dropped.sightings.last_items(habit.memory).map(sighting => sighting.day)
  days_without = final_absences.map(absence => absence.day)
  confirmed = days_without[days_without.size - 1]
  gone = dropped.habit().usual
  var best: Int? = none, furthest = merging_move - 1
  for index, other in regular {
    before = usual_on(other, days_with) else continue
    after = usual_on(other, days_without) else continue
    move = if before.middle() > gone.middle() {
      before.start - after.start
    } else {
      after.end - before.end
    }

    has_grown = after.length() - before.length() >= merging_growth
    if move > furthest
        and has_grown
        and are_neighbors(dropped, other, confirmed, regular, calendar) {
      best = index
      furthest = move
    }
  }

  best
}

// Two naps are neighbors unless a third lay between them on one of the dropped one's last days, or
// on a later one until the drop was confirmed. The picture draws a merge over those later days.
fn are_neighbors(
  dropped: Track,
  other: Track,
  confirmed: Int,
  regular: [Track],
  calendar: [Day],
) -> Bool {
  claim if result { were_side_by_side(dropped, other, regular) }

  Habit { last_day, usual, .. } = dropped.habit()
  last_times = dropped.sightings.last_items(habit.memory).map(seen => (seen.day, seen.nap))
  times_since = List.filled_by(confirmed - last_day, nth => (last_day + 1 + nth, usual))
  (last_times + times_since).all(((day, own)) => {
    (one, two) = (own.middle(), other.time_on(day).middle())
    not regular.any(third => {
      third.is_current(day, calendar)
        and min(one, two) < third.time_on(day).middle() < max(one, two)
    })
  })
}

// A nap's usual time over these days, if it was seen on at least half of them.
fn usual_on(track: Track, chosen_days: [Int]) -> Span? {
  seen = track.sightings.filter(sighting => chosen_days.has(sighting.day))
  if seen.size * 2 >= chosen_days.size { habit.typical(seen) } else { none }
}
