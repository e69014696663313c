// Reads one person's notes. A line is a date and what they saw, in the order that they saw it:
//
//     2026-03-02 woke 06:30, until 08:30, awake 17:00, asleep 7:30pm  # a comment
//
// Or it gives their usual hours, says that those had no nap on some date, or remarks on a day:
//
//     hours mon-fri 08:00-16:30 from 2026-03-02
//     2026-03-03 no naps
//     2026-03-03 note fever
import time
import unicode
import ./clock { Span, hour, minutes_per_day }
import ./entries { Entry, Line, Word, are_in_time_order, is_rising }
import ./hours { Hours, Weekday, weekdays_between }
import ./place { Place }
import ./reading/mistakes { Mistake, longest_remark }
import ./reading/splitting { Words, lines_of }
import ./reading/times { Doubt, parse_time }
import ./remarks { Remark }

// A time that's earlier than the one before it is on the next day. But if that would put it this
// much later, the two are more likely out of order.
const implausible_step = 18 * hour

// What one person wrote.
pub data File {
  lines: List<Line> = [],
  hours: List<Hours> = [],
  no_nap_days: List<Int> = [],
  remarks: List<Remark> = [],
}

type Statement =
  | entries(List<Entry>)
  | hours(Hours)
  | no_naps(day: Int)
  | remark(day: Int, text: Text)

pub data BadLine { place: Place, mistake: Mistake }

pub type Notes { pub readonly files: List<File> = [], pub readonly bad_lines: List<BadLine> = [] }
  claim every file in @files { are_in_time_order(file.lines) }

pub fn Notes.new() -> Notes { Notes {} }

// Everybody's lines of entries.
pub fn Notes.lines(self) -> List<Line> {
  claim every line: Line {
    result.has(line) == any file in @files { file.lines.has(line) }
  }

  claim are_in_time_order(result)

  @files.flat_map(file => file.lines)
}

// Everybody's remarks.
pub fn Notes.remarks(self) -> List<Remark> {
  claim every remark: Remark {
    result.has(remark) == any file in @files { file.remarks.has(remark) }
  }

  @files.flat_map(file => file.remarks)
}

spec fn line_count(file: File) -> Int {
  file.lines.size + file.hours.size + file.no_nap_days.size + file.remarks.size
}

// Adds a file's lines. It reads on past a bad one, so that they can all be mended at once.
pub fn Notes.read(edit self, file: Str, text: Str) {
  // No line is skipped: each that has something on it is either kept or pointed out.
  claim (old @files).is_prefix_of(@files) and (old @bad_lines).is_prefix_of(@bad_lines)
  claim @files.size == old @files.size + 1
    and line_count(@files[old @files.size]) + @bad_lines.size
      == old @bad_lines.size + lines_of(text).count(line => not line.is_empty())

  all_lines = lines_of(text)
  var kept = File {}, bad = List<BadLine>(), no_naps = List<(Place, Int)>()
  for index, written in all_lines {
    invariant line_count(kept) + bad.size + no_naps.size
      == all_lines[..index].count(line => not line.is_empty())

    if written.is_empty() { continue }
    place = Place { file, line_number: index + 1 }
    statement = parse_line(written) catch mistake {
      bad.push(BadLine { place, mistake })
      continue
    }

    match take statement {
      :entries(entries) => kept.lines.push(Line { place, entries })
      :hours(usual) => kept.hours.push(usual)
      :no_naps(day) => no_naps.push((place, day))
      :remark(day, words) => kept.remarks.push(Remark { place, day, text: words })
    }
  }

  // These wait until the end, since the hours that they need may come later in the file.
  for done, (place, day) in no_naps {
    invariant line_count(kept) + bad.size + no_naps.size - done
      == all_lines.count(line => not line.is_empty())

    if hours.stretches_on(kept.hours, day).is_empty() {
      bad.push(BadLine { place, mistake: :no_hours(day) })
    } else {
      kept.no_nap_days.push(day)
    }
  }

  @bad_lines.append(bad.sorted_by(line => line.place.line_number))
  @files.push(kept)
}

fn parse_line(written: Str) -> Statement {
  claim if succeeds and result is :entries(entries) { is_rising(entries) }

  var words = Words(written)
  first = words.next() else fail Mistake.bad_date(written)
  if first == "hours" { return :hours(parse_hours(edit words)) }
  date = time.Date.parse(first) else fail Mistake.bad_date(first)
  if words.is_empty() { fail Mistake.no_entries }
  if words.typed_after("note") is some(text) {
    check_year(date)
    length = unicode.grapheme_count(text)
    if not (1 <= length <= longest_remark) { fail Mistake.bad_remark(length) }
    return :remark(date.day_number(), text)
  }

  if words.are_just(["no", "naps"]) {
    check_year(date)
    return :no_naps(date.day_number())
  }

  :entries(parse_entries(date, edit words))
}

fn parse_entries(date: time.Date, edit words: Words) -> List<Entry> {
  claim if succeeds { is_rising(result) }

  spelled_out = without_slept(edit words)
  clock_texts = spelled_out.chunks(2).filter_map(pair => pair.get(1))
  doubt = Doubt(clock_texts.map(text => text[..]))
  var entries = List<Entry>()
  for pair in spelled_out.chunks(2) {
    if pair[0] == "no" { fail Mistake.bad_no_naps }
    word = Word.from_name(pair[0]) else fail Mistake.bad_word(pair[0])
    clock_text = pair.get(1) else fail Mistake.no_time(pair[0])
    time_of_day = parse_time(clock_text)
    if word == :until and entries.last()?.word is none | some(:until) {
      fail Mistake.nothing_before_until
    }

    at = if entries.last() is some(previous) {
      earlier = clock_texts[entries.size - 1]
      next = next_time(previous.at, time_of_day)
        else fail order_mistake(clock_text, doubt.suspect(earlier, clock_text))
      doubt.check_step(earlier, clock_text, next - previous.at)
      next
    } else {
      clock.midnight(date.day_number()) + time_of_day
    }

    check_year(clock.date(clock.day_of(at)))
    entries.push(Entry { word, at })
  }

  entries
}

// A chart's rows reach a day past the notes, and those days need dates too.
fn check_year(date: time.Date) {
  if not (1 <= date.year <= 9998) { fail Mistake.out_of_calendar }
}

// Reads what follows the word `hours`.
fn parse_hours(edit words: Words) -> Hours {
  var weekdays = parse_weekdays(words.next_range())
  while words.peek() is some(word) and not word[0].is_digit() and word is not ("from" | "to") {
    weekdays.append(parse_weekdays(words.next_range()))
  }

  times = parse_times_of_hours(words.next_range())
  first_day = take_day_after("from", edit words)
  last_day = take_day_after("to", edit words)
  if words.next() is some(extra) { fail Mistake.bad_end_of_hours(extra) }
  if (first_day, last_day) is (some(first), some(last)) and last < first {
    fail Mistake.backward_dates
  }

  Hours { weekdays, times, first_day, last_day }
}

// Reads mon or fri-mon.
fn parse_weekdays(range: Str) -> List<Weekday> {
  (start, end) = range.cut('-')
  first = Weekday.from_name(start) else fail Mistake.bad_days(range)
  last = Weekday.from_name(end else start) else fail Mistake.bad_days(range)
  weekdays_between(first, last)
}

fn parse_times_of_hours(range: Str) -> Span {
  (start, end) = times_in(range)
  times = Span { start: parse_time(start), end: parse_time(end) }
  if times.length() <= 0 { fail Mistake.backward_hours(range) }
  Doubt([start, end]).check_step(start, end, times.length())
  times
}

// Takes a keyword and the date after it, if that keyword is next.
fn take_day_after(keyword: Str, edit words: Words) -> Int? {
  if words.peek() != keyword { return none }
  _ = words.next()
  text = words.next() else fail Mistake.bad_date("")
  date = time.Date.parse(text) else fail Mistake.bad_date(text)
  check_year(date)
  date.day_number()
}

// Rewrites each `slept A-B` as `asleep A woke B`, so that it follows all the same rules.
fn without_slept(edit words: Words) -> List<Text> {
  var spelled_out = List<Text>()
  while words.next() is some(word) {
    is_time_due = spelled_out.size % 2 == 1
    if word == "slept" and not is_time_due {
      (start, end) = times_in(words.next_range())
      spelled_out.append(["asleep", start, "woke", end])
    } else {
      spelled_out.push(word)
    }
  }

  spelled_out
}

fn times_in(range: Str) -> (Text, Text) {
  [start, end] = range.split('-').list() else fail Mistake.bad_range(range)
  if start.is_empty() or end.is_empty() { fail Mistake.bad_range(range) }
  (start, end)
}

fn next_time(previous: Int, time_of_day: Int) -> Int? {
  step = (time_of_day - previous).floor_mod(minutes_per_day)
  crosses_midnight = time_of_day < clock.time_of_day(previous)
  if step == 0 or (crosses_midnight and step >= implausible_step) { none } else { previous + step }
}

fn order_mistake(clock_text: Str, doubted: Str?) -> Mistake {
  text = doubted else return :out_of_order(clock_text)
  :out_of_order_or_needs_am_or_pm(clock_text, text)
}
