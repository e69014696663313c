// Reads somebody's usual hours, from the words after `hours`.
import time
import ../clock { Span }
import ../hours { Hours, Weekday, weekdays_between }
import ./mistakes { Mistake }
import ./splitting { Words }
import ./times { Doubt, check_year, parse_time, times_in }

pub fn parse_hours(edit words: Words) -> Hours {
  var weekdays = parse_weekdays(words.next_range())
  while words.peek() is some(word) and not word[0].is_digit() and word is not ("from" | "to") {
    weekdays.append(parse_weekdays(words.next_range()))
  }

  times = parse_times_of_hours(words.next_range())
  first_day = take_day_after("from", edit words)
  last_day = take_day_after("to", edit words)
  if words.next() is some(extra) { fail Mistake.bad_end_of_hours(extra) }
  if (first_day, last_day) is (some(first), some(last)) and last < first {
    fail Mistake.backward_dates
  }

  Hours { weekdays, times, first_day, last_day }
}

// Reads mon or fri-mon.
fn parse_weekdays(range: Str) -> List<Weekday> {
  (start, end) = range.cut('-')
  first = Weekday.from_name(start) else fail Mistake.bad_days(range)
  last = Weekday.from_name(end else start) else fail Mistake.bad_days(range)
  weekdays_between(first, last)
}

fn parse_times_of_hours(range: Str) -> Span {
  (start, end) = times_in(range)
  times = Span { start: parse_time(start), end: parse_time(end) }
  if times.length() <= 0 { fail Mistake.backward_hours(range) }
  Doubt([start, end]).check_step(start, end, times.length())
  times
}

// Takes a keyword and the date after it, if that keyword is next.
fn take_day_after(keyword: Str, edit words: Words) -> Int? {
  if words.peek() != keyword { return none }
  _ = words.next()
  text = words.next() else fail Mistake.bad_date("")
  date = time.Date.parse(text) else fail Mistake.bad_date(text)
  check_year(date)
  date.day_number()
}
