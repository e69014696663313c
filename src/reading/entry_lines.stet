// Reads what somebody saw, from the words after a line's date.
import time
import ../clock { hour, minutes_per_day }
import ../entries { Entry, Word, is_rising }
import ./mistakes { Mistake }
import ./splitting { Words }
import ./times { Doubt, check_year, parse_time, times_in }

// A time that's earlier than the one before it is on the next day. But if that would put it this
// much later, the two are more likely out of order.
const implausible_step = 18 * hour

pub fn parse_entries(date: time.Date, edit words: Words) -> List<Entry> {
  claim if succeeds { is_rising(result) }

  spelled_out = without_slept(edit words)
  clock_texts = spelled_out.chunks(2).filter_map(pair => pair.get(1))
  doubt = Doubt(clock_texts.map(text => text[..]))
  var entries = List<Entry>()
  for pair in spelled_out.chunks(2) {
    if pair[0] == "no" { fail Mistake.bad_no_naps }
    word = Word.from_name(pair[0]) else fail Mistake.bad_word(pair[0])
    clock_text = pair.get(1) else fail Mistake.no_time(pair[0])
    time_of_day = parse_time(clock_text)
    if word == :until and entries.last()?.word is none | some(:until) {
      fail Mistake.nothing_before_until
    }

    at = if entries.last() is some(previous) {
      earlier = clock_texts[entries.size - 1]
      next = next_time(previous.at, time_of_day)
        else fail order_mistake(clock_text, doubt.suspect(earlier, clock_text))
      doubt.check_step(earlier, clock_text, next - previous.at)
      next
    } else {
      clock.midnight(date.day_number()) + time_of_day
    }

    check_year(clock.date(clock.day_of(at)))
    entries.push(Entry { word, at })
  }

  entries
}

// Rewrites each `slept A-B` as `asleep A woke B`, so that it follows all the same rules.
fn without_slept(edit words: Words) -> List<Text> {
  var spelled_out = List<Text>()
  while words.next() is some(word) {
    is_time_due = spelled_out.size % 2 == 1
    if word == "slept" and not is_time_due {
      (start, end) = times_in(words.next_range())
      spelled_out.append(["asleep", start, "woke", end])
    } else {
      spelled_out.push(word)
    }
  }

  spelled_out
}

fn next_time(previous: Int, time_of_day: Int) -> Int? {
  step = (time_of_day - previous).floor_mod(minutes_per_day)
  crosses_midnight = time_of_day < clock.time_of_day(previous)
  if step == 0 or (crosses_midnight and step >= implausible_step) { none } else { previous + step }
}

fn order_mistake(clock_text: Str, doubted: Str?) -> Mistake {
  text = doubted else return :out_of_order(clock_text)
  :out_of_order_or_needs_am_or_pm(clock_text, text)
}
