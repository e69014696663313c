// Finds each calendar day's naps. This doesn't look at the rows, so the hour at which they start
// can't change a finding.
import ./clock { Span }
import ./sleeps { Sleep }
import ./timeline { State, Timeline }

// Times are counted from the day's own midnight, and the naps are in order.
pub data Day {
  number: Int,
  states: List<State>,
  naps: List<Span>,
  possible_naps: List<Span>,  // sleeps that are night, though they can't be told from naps
}

pub fn Day.has_possible_nap(self, during: Span) -> Bool {
  @possible_naps.any(sleep => sleep.overlaps(during))
}

pub spec fn are_in_order(calendar: [Day]) -> Bool {
  every later in 0..calendar.size {
    every earlier in 0..later { calendar[earlier].number < calendar[later].number }
  }
}

// Returns the days that have notes, in order.
pub fn find(timeline: Timeline, all_sleeps: [Sleep]) -> List<Day> {
  claim are_in_order(result)
  claim result.map(day => day.number) == timeline.recorded_days()
  claim every day in result { day.states == timeline.day_from(clock.midnight(day.number)) }

  var naps = Map<Int, List<Span>>(), possible_naps = Map<Int, List<Span>>()
  for sleep in all_sleeps {
    match sleep.kind {
      :nap => add_to_its_day(edit naps, sleep.span)
      :possible_nap => add_to_its_day(edit possible_naps, sleep.span)
      :night => {}
    }
  }

  timeline.recorded_days().map(number => Day {
    number,
    states: timeline.day_from(clock.midnight(number)),
    naps: naps.get(number) else [],
    possible_naps: possible_naps.get(number) else [],
  })
}

fn add_to_its_day(edit by_day: Map<Int, List<Span>>, sleep: Span) {
  day = clock.day_of(sleep.start)
  by_day.get_or_insert(day, []).push(sleep.shifted(-clock.midnight(day)))
}
