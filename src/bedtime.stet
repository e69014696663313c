// Finds each night's bedtime, and follows it as it drifts.
import ./clock { hour }
import ./day_parts { evening_start }
import ./habit
import ./sleeps { Sleep }
import ./timeline { Timeline }

const earliest_bedtime = 16 * hour
const latest_bedtime = 25 * hour

// If more of the evening than this is disputed, the night may have begun well before it's agreed.
const most_disputed_in_evening = 30

// The trend is the median of the bedtimes within this many days each side.
pub const smoothing = 3

// `at` is counted from the midnight that began the day.
pub data Bedtime { day: Int, at: Int }

// How many minutes are disputed from 18:00 up to a bedtime. A timeline has only those that fit in
// an Int.
pub spec fn evening_in_dispute(night: Bedtime, timeline: Timeline) -> Int {
  range_list(night.day * 1440 + 1080, night.day * 1440 + max(night.at, 1080)).count(
    minute => Int.min_value() <= minute <= Int.max_value() and timeline.at(minute) == :disputed
  )
}

// Returns the bedtimes in order. `loose_ends` has the times of events that belong to a sleep which
// isn't on the timeline.
pub fn find(timeline: Timeline, all_sleeps: [Sleep], loose_ends: [Int]) -> List<Bedtime> {
  claim every night in result { evening_in_dispute(night, timeline) <= 30 }

  var by_day = Map<Int, Int>()
  for sleep in all_sleeps {
    if sleep.kind == :nap { continue }
    day = clock.day_of(sleep.span.start - earliest_bedtime)
    _ = by_day.get_or_insert(day, sleep.span.start - clock.midnight(day))
  }

  // After a loose end in the evening, the first sleep on record may be the night's second.
  for at in loose_ends {
    day = clock.day_of(at - evening_start)
    if by_day.get(day) is some(bedtime) and at < clock.midnight(day) + bedtime {
      _ = by_day.swap_remove(day)
    }
  }

  by_day.retain((_, at) => at < latest_bedtime)
  nights = by_day.map((day, at) => Bedtime { day, at }).sorted_by(night => night.day)
  nights.filter(night => disputed_before(night, timeline) <= most_disputed_in_evening)
}

fn disputed_before(night: Bedtime, timeline: Timeline) -> Int {
  claim result == evening_in_dispute(night, timeline)

  midnight = clock.midnight(night.day)
  var disputed = 0
  for minute in midnight + evening_start..midnight + night.at {
    if timeline.at(minute) == :disputed { disputed += 1 }
  }

  disputed
}

pub fn trend(noted: [Bedtime]) -> List<Bedtime> {
  noted.map(night => {
    first = noted.partition_point(other => other.day < night.day - smoothing)
    last = noted.partition_point(other => other.day <= night.day + smoothing)
    Bedtime { day: night.day, at: habit.median(noted[first..last].map(other => other.at)) }
  })
}
