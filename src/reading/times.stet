// Reads times of day, on the 24-hour clock or with am or pm, and checks years.
import time
import ../clock { hour }
import ./mistakes { Mistake }

// A time that could have lost its am or pm is refused if it's this far from its neighbor.
const doubtful_step = 12 * hour

// Reads 19:30, 7:30pm or 7pm, as minutes since midnight.
pub fn parse_time(text: Str) -> Int {
  if without_am_or_pm(text) is some(digits) {
    (hours, minutes) = hours_and_minutes(digits) else fail Mistake.bad_time(text)
    if not (1 <= hours <= 12) { fail Mistake.bad_time(text) }
    return (hours % 12 + if text.ends_with("pm") { 12 } else { 0 }) * hour + minutes
  }

  (hours, minutes) = hours_and_minutes(text) else fail Mistake.bad_time(text)
  if hours > 23 or not text.has(':') { fail Mistake.bad_time(text) }
  if hours > 0 and text.find(':') == 1 { fail Mistake.ambiguous_time(text) }
  hours * hour + minutes
}

// Splits 12:30-14:00 into its two times.
pub fn times_in(range: Str) -> (Text, Text) {
  [start, end] = range.split('-').list() else fail Mistake.bad_range(range)
  if start.is_empty() or end.is_empty() { fail Mistake.bad_range(range) }
  (start, end)
}

// A chart's rows reach a day past the notes, and those days need dates too.
pub fn check_year(date: time.Date) {
  if not (1 <= date.year <= 9998) { fail Mistake.out_of_calendar }
}

// The doubt about a bare time from 10:00 to 12:59. It looks the same on both clocks, so on a line
// that uses am or pm, it may have lost its own.
pub type Doubt { line_uses_am_or_pm: Bool }

pub fn Doubt.new(times_on_line: [Str]) -> Doubt {
  Doubt { line_uses_am_or_pm: times_on_line.any(text => without_am_or_pm(text) is not none) }
}

// The first of two neighboring times that may have lost its am or pm.
pub fn Doubt.suspect(self, earlier: Str, later: Str) -> Text? {
  if not @line_uses_am_or_pm { return none }
  if fits_both_clocks(earlier) { earlier } else if fits_both_clocks(later) { later } else { none }
}

// Fails if two neighboring times may be as far apart as they are only for want of an am or pm.
pub fn Doubt.check_step(self, earlier: Str, later: Str, minutes_apart: Int) {
  if minutes_apart >= doubtful_step and @suspect(earlier, later) is some(bare) {
    fail Mistake.needs_am_or_pm(bare)
  }
}

fn fits_both_clocks(text: Str) -> Bool { hours_and_minutes(text) is some((10..=12, _)) }

fn without_am_or_pm(text: Str) -> Str? { text.strip_suffix("am") else text.strip_suffix("pm") }

fn hours_and_minutes(text: Str) -> (Int, Int)? {
  (before, after) = text.cut(':')
  minute_digits = after else "00"
  if before.size > 2 or minute_digits.size != 2 { return none }
  minutes = try minute_digits.parse_digits(10)
  if minutes >= hour { return none }
  (try before.parse_digits(10), minutes)
}
