// Everything that can be wrong with a line, and what its writer is told.
import ../clock

// In characters as a reader sees them, so that every language has the same room.
pub const longest_remark = 40

pub type Mistake =
  | bad_date(Text)
  | no_entries
  | bad_word(Text)
  | no_time(Text)
  | bad_time(Text)
  | bad_range(Text)
  | ambiguous_time(Text)
  | needs_am_or_pm(Text)
  | out_of_order(Text)
  | out_of_order_or_needs_am_or_pm(Text, doubted: Text)
  | nothing_before_until
  | out_of_calendar
  | bad_days(Text)
  | backward_hours(Text)
  | backward_dates
  | bad_end_of_hours(Text)
  | bad_no_naps
  | no_hours(day: Int)
  | bad_remark(length: Int)

pub fn Mistake.message(self) -> Text {
  match self {
    :bad_date(text) => "expected a date such as 2026-03-02, but found {shown(text)}"
    :no_entries => "the date has nothing after it"
    :bad_word(text) => "expected slept, asleep, woke, awake or until, but found '{text}'"
    :no_time(word) => "'{word}' needs a time after it"
    :bad_time(text) => "expected a time such as 19:30 or 7:30pm, but found '{text}'"
    :bad_range(text) => "expected a range of times such as 12:30-14:00, but found {shown(text)}"
    :ambiguous_time(text) => "{text} could be morning or evening: write 0{text} or {text}pm"
    :needs_am_or_pm(text) => "{text} could be morning or evening: add am or pm"
    :out_of_order(text) => "{text} isn't later than the time before it"
    :out_of_order_or_needs_am_or_pm(text, doubted) =>
      "{text} isn't later than the time before it: mend the order, or add am or pm to {doubted}"
    :nothing_before_until => "'until' has to follow asleep, woke or awake"
    :out_of_calendar => "the year has to be from 0001 to 9998"
    :bad_days(text) => "expected days such as mon or mon-fri, but found {shown(text)}"
    :backward_hours(text) => "expected hours that end later on the same day, but found '{text}'"
    :backward_dates => "expected the 'to' date to be on or after the 'from' date"
    :bad_end_of_hours(text) =>
      "expected only 'from DATE' and then 'to DATE' after the times, but found '{text}'"
    :bad_no_naps => "expected 'no naps' straight after the date, and nothing else on the line"
    :no_hours(day) =>
      "'no naps' needs usual hours: expected an 'hours' line for {clock.date(day)} in this file"
    :bad_remark(length) =>
      "expected a remark of 1 to {longest_remark} characters after 'note', but found {length}"
  }
}

fn shown(found: Str) -> Text {
  if found.is_empty() { "nothing" } else { "'{found}'" }
}
