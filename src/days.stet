// Finds each calendar day's naps and bedtime. This doesn't look at the rows, so the hour at which
// they start can't change a finding.
import ./clock { Span, hour }
import ./timeline { State, Timeline }

// A break of no more than this doesn't end a sleep.
const longest_stir = 15

const earliest_nap_start = 6 * hour
const latest_nap_end = 21 * hour
const evening = 18 * hour
const longest_evening_nap = 90

// A sleep within these hours is a nap, however near the night's it is.
const always_a_nap = Span { start: 7 * hour, end: 19 * hour }

// Any other that's nearer than this to the night's is taken for a false start or a lie-in.
const shortest_break_from_night = hour

const earliest_bedtime = 16 * hour
const latest_bedtime = 25 * hour

// Times are counted from the day's own midnight, and the naps are in order.
pub data Day {
  number: Int,
  states: List<State>,
  naps: List<Span>,
  possible_naps: List<Span>,  // sleeps that are night only because they're near the night's
  bedtime: Int?,
}

pub fn Day.has_possible_nap(self, during: Span) -> Bool {
  @possible_naps.any(sleep => sleep.overlaps(during))
}

pub spec fn are_in_order(calendar: [Day]) -> Bool {
  every later in 0..calendar.size {
    every earlier in 0..later { calendar[earlier].number < calendar[later].number }
  }
}

// Returns the days that have notes, in order. `loose_ends` has the times of events that belong to
// a sleep which isn't on the timeline.
pub fn find(timeline: Timeline, loose_ends: [Int]) -> List<Day> {
  claim are_in_order(result)
  claim result.map(day => day.number) == timeline.recorded_days()
  claim every day in result { day.states == timeline.day_from(clock.midnight(day.number)) }

  var naps = Map<Int, List<Span>>(), possible_naps = Map<Int, List<Span>>()
  var bedtimes = Map<Int, Int>()
  all_sleeps = sleeps(timeline)
  for index, sleep in all_sleeps {
    if is_nap(all_sleeps, index) {
      add_to_its_day(edit naps, sleep)
    } else {
      if is_by_day(sleep) { add_to_its_day(edit possible_naps, sleep) }
      day = clock.day_of(sleep.start - earliest_bedtime)
      _ = bedtimes.get_or_insert(day, sleep.start - clock.midnight(day))
    }
  }

  // After a loose end in the evening, the first sleep on record may be the night's second.
  for at in loose_ends {
    day = clock.day_of(at - evening)
    if bedtimes.get(day) is some(bedtime) and at < clock.midnight(day) + bedtime {
      _ = bedtimes.swap_remove(day)
    }
  }

  bedtimes.retain((_, bedtime) => bedtime < latest_bedtime)
  timeline.recorded_days().map(number => Day {
    number,
    states: timeline.day_from(clock.midnight(number)),
    naps: naps.get(number) else [],
    possible_naps: possible_naps.get(number) else [],
    bedtime: bedtimes.get(number),
  })
}

fn add_to_its_day(edit by_day: Map<Int, List<Span>>, sleep: Span) {
  day = clock.day_of(sleep.start)
  by_day.get_or_insert(day, []).push(sleep.shifted(-clock.midnight(day)))
}

// Each sleep runs from one agreed minute to another. A dispute in its middle doesn't split it,
// since that would make two naps of one.
fn sleeps(timeline: Timeline) -> List<Span> {
  var found = List<Span>(), disputed_since_last = 0
  for day in timeline.recorded_days() {
    for offset, state in timeline.day_from(clock.midnight(day)) {
      if state == :disputed { disputed_since_last += 1 }
      if state != :asleep { continue }
      minute = clock.midnight(day) + offset
      if edit found.last() is some(last)
          and minute - last.end - disputed_since_last <= longest_stir {
        last.end = minute + 1
      } else {
        found.push(Span { start: minute, end: minute + 1 })
      }

      disputed_since_last = 0
    }
  }

  found
}

fn is_nap(all_sleeps: [Span], index: Int) -> Bool {
  sleep = all_sleeps[index]
  start = clock.time_of_day(sleep.start)
  if start >= always_a_nap.start and start + sleep.length() <= always_a_nap.end { return true }
  follows_night = all_sleeps.get(index - 1) is some(before)
    and not is_by_day(before)
    and sleep.start - before.end < shortest_break_from_night
  leads_into_night = all_sleeps.get(index + 1) is some(after)
    and not is_by_day(after)
    and after.start - sleep.end < shortest_break_from_night
  is_by_day(sleep) and not follows_night and not leads_into_night
}

fn is_by_day(sleep: Span) -> Bool {
  start = clock.time_of_day(sleep.start)
  start >= earliest_nap_start
    and start + sleep.length() <= latest_nap_end
    and (start < evening or sleep.length() <= longest_evening_nap)
}
