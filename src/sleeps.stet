// Finds each sleep, and tells the naps from the nights.
import ./clock { Span, hour }
import ./timeline { Timeline }

// A break of no more than this doesn't end a sleep.
const longest_stir = 15

const earliest_nap_start = 6 * hour
const latest_nap_end = 21 * hour
pub const evening = 18 * hour
const longest_evening_nap = 90

// A sleep within these hours is a nap, however near the night's it is.
const always_a_nap = Span { start: 7 * hour, end: 19 * hour }

// Any other that's nearer than this to the night's is taken for a false start or a lie-in.
const shortest_break_from_night = hour

// A sleep outside a nap's hours may still be one, if it's no longer than this and stands alone.
const longest_possible_nap = 3 * hour
const shortest_break_when_alone = hour

pub type Kind =
  | nap
  | possible_nap  // night, though the notes can't tell it from a nap
  | night

pub data Sleep { span: Span, kind: Kind }

// Returns the sleeps in order. `events` has the time of everything that anybody saw, in order, and
// `loose_ends` the times of those that belong to a sleep which isn't on the timeline.
pub fn find(timeline: Timeline, events: [Int], loose_ends: [Int]) -> List<Sleep> {
  agreed = spans(timeline, with_disputes: false)

  // The notes may show a night only in part: by its start, by one end, or as disputed.
  nights = [
    agreed.filter(sleep => not is_by_day(sleep) or is_left_in_evening(sleep, events)),
    spans(timeline, with_disputes: true).filter(sleep => not is_by_day(sleep)),
    loose_ends.filter(at => not is_daytime(at)).sorted().map(at => Span { start: at, end: at }),
  ]

  List.filled_by(agreed.size, index => {
    span = agreed[index]
    is_nap = not is_left_in_evening(span, events)
      and (is_always_a_nap(span) or not nights.any(some_nights => is_near(span, some_nights)))
    may_be_nap = is_by_day(span) or is_short_and_alone(agreed, index)
    Sleep { span, kind: if is_nap { :nap } else if may_be_nap { :possible_nap } else { :night } }
  })
}

fn is_short_and_alone(in_order: [Span], index: Int) -> Bool {
  sleep = in_order[index]
  sleep.length() <= longest_possible_nap
    and not (in_order.get(index - 1) is some(before)
      and sleep.start - before.end < shortest_break_when_alone)
    and not (in_order.get(index + 1) is some(after)
      and after.start - sleep.end < shortest_break_when_alone)
}

// Each sleep runs from one agreed minute to another, unless disputed minutes count as sleep too. A
// dispute in its middle never splits it, since that would make two naps of one.
fn spans(timeline: Timeline, with_disputes: Bool) -> List<Span> {
  var found = List<Span>(), disputed_since_last = 0
  for day in timeline.recorded_days() {
    for offset, state in timeline.day_from(clock.midnight(day)) {
      if state == :disputed and not with_disputes {
        disputed_since_last += 1
        continue
      }

      if state is :awake | :filled | :unrecorded { continue }
      minute = clock.midnight(day) + offset
      if edit found.last() is some(last)
          and minute - last.end - disputed_since_last <= longest_stir {
        last.end = minute + 1
      } else {
        found.push(Span { start: minute, end: minute + 1 })
      }

      disputed_since_last = 0
    }
  }

  found
}

// Whether a sleep in the evening may have gone on into the night, after whoever noted it had left.
fn is_left_in_evening(sleep: Span, events: [Int]) -> Bool {
  start = clock.time_of_day(sleep.start)
  if start < evening and start + sleep.length() <= always_a_nap.end { return false }
  next_event = events.get(events.partition_point(at => at < sleep.end)) else return true
  not is_by_day(Span { start: sleep.start, end: next_event })
}

// The nights have to be in order, and mustn't overlap.
fn is_near(sleep: Span, nights: [Span]) -> Bool {
  too_early = nights.partition_point(night => sleep.start - night.end >= shortest_break_from_night)
  nights.get(too_early) is some(night) and night.start - sleep.end < shortest_break_from_night
}

fn is_daytime(minute: Int) -> Bool { always_a_nap.start <= clock.time_of_day(minute) < evening }

pub fn is_always_a_nap(sleep: Span) -> Bool {
  start = clock.time_of_day(sleep.start)
  start >= always_a_nap.start and start + sleep.length() <= always_a_nap.end
}

fn is_by_day(sleep: Span) -> Bool {
  start = clock.time_of_day(sleep.start)
  start >= earliest_nap_start
    and start + sleep.length() <= latest_nap_end
    and (start < evening or sleep.length() <= longest_evening_nap)
}
