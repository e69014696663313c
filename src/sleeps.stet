// Finds each sleep, and tells the naps from the nights.
import ./clock { Span, hour }
import ./timeline { Timeline }

// A break of no more than this doesn't end a sleep.
const longest_stir = 15

const earliest_nap_start = 6 * hour
const latest_nap_end = 21 * hour
pub const evening = 18 * hour
const longest_evening_nap = 90

// A sleep within these hours is a nap, however near the night's it is.
const always_a_nap = Span { start: 7 * hour, end: 19 * hour }

// Any other that's nearer than this to the night's is taken for a false start or a lie-in.
const shortest_break_from_night = hour

pub type Kind =
  | nap
  | possible_nap  // night, but only because it's near the night's sleep
  | night

pub data Sleep { span: Span, kind: Kind }

// Returns the sleeps in order.
pub fn find(timeline: Timeline) -> List<Sleep> {
  spans = agreed_spans(timeline)
  List.filled_by(spans.size, index => Sleep {
    span: spans[index],
    kind: if is_nap(spans, index) {
      :nap
    } else if is_by_day(spans[index]) {
      :possible_nap
    } else {
      :night
    },
  })
}

// Each sleep runs from one agreed minute to another. A dispute in its middle doesn't split it,
// since that would make two naps of one.
fn agreed_spans(timeline: Timeline) -> List<Span> {
  var found = List<Span>(), disputed_since_last = 0
  for day in timeline.recorded_days() {
    for offset, state in timeline.day_from(clock.midnight(day)) {
      if state == :disputed { disputed_since_last += 1 }
      if state != :asleep { continue }
      minute = clock.midnight(day) + offset
      if edit found.last() is some(last)
          and minute - last.end - disputed_since_last <= longest_stir {
        last.end = minute + 1
      } else {
        found.push(Span { start: minute, end: minute + 1 })
      }

      disputed_since_last = 0
    }
  }

  found
}

fn is_nap(all_sleeps: [Span], index: Int) -> Bool {
  sleep = all_sleeps[index]
  start = clock.time_of_day(sleep.start)
  if start >= always_a_nap.start and start + sleep.length() <= always_a_nap.end { return true }
  follows_night = all_sleeps.get(index - 1) is some(before)
    and not is_by_day(before)
    and sleep.start - before.end < shortest_break_from_night
  leads_into_night = all_sleeps.get(index + 1) is some(after)
    and not is_by_day(after)
    and after.start - sleep.end < shortest_break_from_night
  is_by_day(sleep) and not follows_night and not leads_into_night
}

fn is_by_day(sleep: Span) -> Bool {
  start = clock.time_of_day(sleep.start)
  start >= earliest_nap_start
    and start + sleep.length() <= latest_nap_end
    and (start < evening or sleep.length() <= longest_evening_nap)
}
