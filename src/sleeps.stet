// Finds each sleep, and tells the naps from the nights.
import ./clock { Span, hour }
import ./day_parts { daytime, evening_start, morning_and_afternoon, nap_hours }
import ./timeline { Timeline }

// A break of no more than this doesn't end a sleep.
const longest_stir = 15

const longest_evening_nap = 90

// Outside the daytime, a sleep that's nearer than this to the night may be a false start or a
// lie-in.
const shortest_break_from_night = hour

// A sleep outside a nap's hours may still be one, if it's no longer than this and stands alone.
const longest_possible_nap = 3 * hour
const shortest_break_when_alone = hour

pub type Kind =
  | nap
  | possible_nap  // night, though the notes can't tell it from a nap
  | night

pub data Sleep { span: Span, kind: Kind }

// All that the notes show of the nights, which may be only a part of each. The lists can overlap
// one another, so they're kept apart, and each is in order.
data Nights {
  agreed: List<Span>,         // sleeps that don't fit a nap, or that were left in the evening
  with_disputes: List<Span>,  // those that don't fit one once disputed minutes count as sleep
  loose_ends: List<Span>,     // the moments of events in the evening or night with no other end
}

// Returns the sleeps in order. `events` has the time of everything that anybody saw, in order, and
// `loose_ends` the times of those that belong to a sleep which isn't on the timeline.
pub fn find(timeline: Timeline, events: [Int], loose_ends: [Int]) -> List<Sleep> {
  agreed = spans(timeline, with_disputes: false)
  ends_at_night = loose_ends.filter(at => not morning_and_afternoon.has(at)).sorted()
  nights = Nights {
    agreed: agreed.filter(sleep => not fits_a_nap(sleep) or is_left_in_evening(sleep, events)),
    with_disputes: spans(timeline, with_disputes: true).filter(sleep => not fits_a_nap(sleep)),
    loose_ends: ends_at_night.map(at => Span { start: at, end: at }),
  }

  List.filled_by(agreed.size, index => Sleep {
    span: agreed[index],
    kind: kind_of(agreed, index, nights, events),
  })
}

fn kind_of(in_order: [Span], index: Int, nights: Nights, events: [Int]) -> Kind {
  sleep = in_order[index]
  if not fits_a_nap(sleep) {
    return if is_short_and_alone(in_order, index) { :possible_nap } else { :night }
  }

  if is_left_in_evening(sleep, events) { return :possible_nap }
  if daytime.contains(sleep) { return :nap }
  if nights.are_near(sleep) { :possible_nap } else { :nap }
}

// Whether a sleep has a nap's hours and length.
fn fits_a_nap(sleep: Span) -> Bool {
  nap_hours.contains(sleep)
    and (not starts_in_evening(sleep) or sleep.length() <= longest_evening_nap)
}

fn starts_in_evening(sleep: Span) -> Bool { clock.time_of_day(sleep.start) >= evening_start }

fn is_short_and_alone(in_order: [Span], index: Int) -> Bool {
  sleep = in_order[index]
  sleep.length() <= longest_possible_nap
    and not (in_order.get(index - 1) is some(before)
      and sleep.start - before.end < shortest_break_when_alone)
    and not (in_order.get(index + 1) is some(after)
      and after.start - sleep.end < shortest_break_when_alone)
}

// Each sleep runs from one agreed minute to another, unless disputed minutes count as sleep too. A
// dispute in its middle never splits it, since that would make two naps of one.
fn spans(timeline: Timeline, with_disputes: Bool) -> List<Span> {
  var found = List<Span>(), disputed_since_last = 0
  for day in timeline.recorded_days() {
    for offset, state in timeline.day_from(clock.midnight(day)) {
      if state == :disputed and not with_disputes {
        disputed_since_last += 1
        continue
      }

      if state is :awake | :filled | :unrecorded { continue }
      minute = clock.midnight(day) + offset
      if edit found.last() is some(last)
          and minute - last.end - disputed_since_last <= longest_stir {
        last.end = minute + 1
      } else {
        found.push(Span { start: minute, end: minute + 1 })
      }

      disputed_since_last = 0
    }
  }

  found
}

// Whether a sleep in the evening may have gone on into the night, after whoever noted it had left.
fn is_left_in_evening(sleep: Span, events: [Int]) -> Bool {
  ends_after_daytime = clock.time_of_day(sleep.start) + sleep.length() > daytime.end
  if not (starts_in_evening(sleep) or ends_after_daytime) { return false }
  next_event = events.get(events.partition_point(at => at < sleep.end)) else return true
  not fits_a_nap(Span { start: sleep.start, end: next_event })
}

fn Nights.are_near(self, sleep: Span) -> Bool {
  is_near(sleep, @agreed) or is_near(sleep, @with_disputes) or is_near(sleep, @loose_ends)
}

// The nights have to be in order, and mustn't overlap.
fn is_near(sleep: Span, nights: [Span]) -> Bool {
  too_early = nights.partition_point(night => sleep.start - night.end >= shortest_break_from_night)
  nights.get(too_early) is some(night) and night.start - sleep.end < shortest_break_from_night
}
