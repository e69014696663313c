// Finds each calendar day's naps and bedtime. This doesn't look at the rows, so the hour at which
// they start can't change a finding.
import ./clock { Span, hour }
import ./sleeps { Sleep }
import ./timeline { State, Timeline }

const earliest_bedtime = 16 * hour
const latest_bedtime = 25 * hour

// Times are counted from the day's own midnight, and the naps are in order.
pub data Day {
  number: Int,
  states: List<State>,
  naps: List<Span>,
  possible_naps: List<Span>,  // sleeps that are night only because they're near the night's
  bedtime: Int?,
}

pub fn Day.has_possible_nap(self, during: Span) -> Bool {
  @possible_naps.any(sleep => sleep.overlaps(during))
}

pub spec fn are_in_order(calendar: [Day]) -> Bool {
  every later in 0..calendar.size {
    every earlier in 0..later { calendar[earlier].number < calendar[later].number }
  }
}

// Returns the days that have notes, in order. `loose_ends` has the times of events that belong to
// a sleep which isn't on the timeline.
pub fn find(timeline: Timeline, all_sleeps: [Sleep], loose_ends: [Int]) -> List<Day> {
  claim are_in_order(result)
  claim result.map(day => day.number) == timeline.recorded_days()
  claim every day in result { day.states == timeline.day_from(clock.midnight(day.number)) }

  var naps = Map<Int, List<Span>>(), possible_naps = Map<Int, List<Span>>()
  var bedtimes = Map<Int, Int>()
  for sleep in all_sleeps {
    if sleep.kind == :nap {
      add_to_its_day(edit naps, sleep.span)
    } else {
      if sleep.kind == :possible_nap { add_to_its_day(edit possible_naps, sleep.span) }
      day = clock.day_of(sleep.span.start - earliest_bedtime)
      _ = bedtimes.get_or_insert(day, sleep.span.start - clock.midnight(day))
    }
  }

  // After a loose end in the evening, the first sleep on record may be the night's second.
  for at in loose_ends {
    day = clock.day_of(at - sleeps.evening)
    if bedtimes.get(day) is some(bedtime) and at < clock.midnight(day) + bedtime {
      _ = bedtimes.swap_remove(day)
    }
  }

  bedtimes.retain((_, bedtime) => bedtime < latest_bedtime)
  timeline.recorded_days().map(number => Day {
    number,
    states: timeline.day_from(clock.midnight(number)),
    naps: naps.get(number) else [],
    possible_naps: possible_naps.get(number) else [],
    bedtime: bedtimes.get(number),
  })
}

fn add_to_its_day(edit by_day: Map<Int, List<Span>>, sleep: Span) {
  day = clock.day_of(sleep.start)
  by_day.get_or_insert(day, []).push(sleep.shifted(-clock.midnight(day)))
}
