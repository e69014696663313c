// Reads one person's notes. A line is a date and what they saw, in the order that they saw it:
//
//     2026-03-02 woke 06:30, until 08:30, awake 17:00, asleep 7:30pm  # a comment
import time
import unicode
import ./clock { hour, minutes_per_day }

// A time that's earlier than the one before it is on the next day. But if that would put it this
// much later, the two are more likely out of order.
const implausible_step = 18 * hour

// On a line that uses am or pm, a time that could have lost its own is doubted if it's this far
// from the entry before or after it.
const doubtful_step = 12 * hour

pub type Word =
  | asleep  // fell asleep
  | woke    // woke up
  | awake   // was awake, though the writer didn't see the waking
  | until   // the writer left, and nothing had changed

pub data Entry { word: Word, at: Int }
pub data Line { file: Text, number: Int, entries: List<Entry> }

pub type Mistake =
  | bad_date(Text)
  | no_entries
  | bad_word(Text)
  | no_time(Text)
  | bad_time(Text)
  | bad_range(Text)
  | ambiguous_time(Text)
  | needs_am_or_pm(Text)
  | out_of_order(Text)
  | out_of_order_or_needs_am_or_pm(Text, doubted: Text)
  | nothing_before_until
  | out_of_calendar

pub fn Mistake.message(self) -> Text {
  match self {
    :bad_date(text) => "expected a date such as 2026-03-02, but found '{text}'"
    :no_entries => "the date has nothing after it"
    :bad_word(text) => "expected slept, asleep, woke, awake or until, but found '{text}'"
    :no_time(word) => "'{word}' needs a time after it"
    :bad_time(text) => "expected a time such as 19:30 or 7:30pm, but found '{text}'"
    :bad_range(text) => "expected a range of times such as 12:30-14:00, but found {shown(text)}"
    :ambiguous_time(text) => "{text} could be morning or evening: write 0{text} or {text}pm"
    :needs_am_or_pm(text) => "{text} could be morning or evening: add am or pm"
    :out_of_order(text) => "{text} isn't later than the time before it"
    :out_of_order_or_needs_am_or_pm(text, doubted) =>
      "{text} isn't later than the time before it: mend the order, or add am or pm to {doubted}"
    :nothing_before_until => "'until' has to follow asleep, woke or awake"
    :out_of_calendar => "the year has to be from 0001 to 9998"
  }
}

fn shown(found: Str) -> Text {
  if found.is_empty() { "nothing" } else { "'{found}'" }
}

pub data BadLine { file: Text, number: Int, mistake: Mistake }

pub type Notes { pub readonly lines: List<Line> = [], pub readonly bad_lines: List<BadLine> = [] }
  claim are_in_time_order(@lines)

pub fn Notes.new() -> Notes { Notes {} }

pub spec fn are_in_time_order(lines: [Line]) -> Bool {
  every line in lines { is_rising(line.entries) }
}

spec fn is_rising(entries: [Entry]) -> Bool {
  every index in 1..entries.size { entries[index - 1].at < entries[index].at }
}

// Adds a file's lines. It reads on past a bad one, so that they can all be mended at once.
pub fn Notes.read(edit self, file: Str, text: Str) {
  // No line is skipped: each that has something on it is either kept or pointed out.
  claim (old @lines).is_prefix_of(@lines) and (old @bad_lines).is_prefix_of(@bad_lines)
  claim @lines.size + @bad_lines.size
    == old @lines.size + old @bad_lines.size + lines_of(text).count(line => not line.is_empty())

  for index, written in lines_of(text) {
    number = index + 1
    if written.is_empty() { continue }
    entries = parse_line(written) catch mistake {
      @bad_lines.push(BadLine { file, number, mistake })
      continue
    }

    @lines.push(Line { file, number, entries })
  }
}

// Unicode's line breaks, other than LF.
const line_breaks: List<Text> = ["\r\n", "\r", "\u{b}", "\u{c}", "\u{85}", "\u{2028}", "\u{2029}"]

// A file's lines, without their comments or the space around them.
fn lines_of(text: Str) -> List<Text> {
  var plain: Text = text.trim_prefix("\u{feff}")
  for line_break in line_breaks { plain = plain.replace(line_break, "\n") }
  plain.lines().map(line => "{unicode.trim(line.cut('#').0)}")
}

fn parse_line(written: Str) -> List<Entry> {
  claim if succeeds { is_rising(result) }

  plain = written.lower_ascii().replace(",", " ").replace(" am", "am").replace(" pm", "pm")
  words = plain.words().list()
  first = words.first() else fail Mistake.bad_date(written)
  date = time.Date.parse(first) else fail Mistake.bad_date(first)
  if words.size == 1 { fail Mistake.no_entries }

  spelled_out = without_slept(words[1..])
  clock_texts = spelled_out.chunks(2).filter_map(pair => pair.get(1))
  uses_am_or_pm = clock_texts.any(text => without_am_or_pm(text) is not none)
  var entries = List<Entry>()
  for pair in spelled_out.chunks(2) {
    word = Word.from_name(pair[0]) else fail Mistake.bad_word(pair[0])
    clock_text = pair.get(1) else fail Mistake.no_time(pair[0])
    time_of_day = parse_time(clock_text)
    if word == :until and entries.last()?.word is none | some(:until) {
      fail Mistake.nothing_before_until
    }

    at = if entries.last() is some(previous) {
      both = [clock_texts[entries.size - 1], clock_text]
      doubted = both.first_where(text => uses_am_or_pm and fits_both_clocks(text))
      next = next_time(previous.at, time_of_day) else fail order_mistake(clock_text, doubted)
      if doubted is some(text) and next - previous.at >= doubtful_step {
        fail Mistake.needs_am_or_pm(text)
      }

      next
    } else {
      clock.midnight(date.day_number()) + time_of_day
    }

    // A chart's rows reach a day past the notes, and those days need dates too.
    if not (1 <= clock.date(clock.day_of(at)).year <= 9998) { fail Mistake.out_of_calendar }
    entries.push(Entry { word, at })
  }

  entries
}

// Rewrites each `slept A-B` as `asleep A woke B`, so that it follows all the same rules.
fn without_slept(words: [Str]) -> List<Text> {
  var spelled_out = List<Text>(), next = 0
  while words.get(next) is some(word) {
    next += 1
    is_time_due = spelled_out.size % 2 == 1
    if word == "slept" and not is_time_due {
      (start, end) = times_in(take_range(words, edit next))
      spelled_out.append(["asleep", start, "woke", end])
    } else {
      spelled_out.push(word)
    }
  }

  spelled_out
}

// Takes the next word and any that a dash ties to it, and returns them as one, with plain dashes.
// It's empty at the end of the line.
fn take_range(words: [Str], edit next: Int) -> Text {
  var range = ""
  while words.get(next) is some(word) {
    plain = word.replace("–", "-")
    if not (range.is_empty() or range.ends_with("-") or plain.starts_with("-")) { break }
    range.add(plain)
    next += 1
  }

  range
}

fn times_in(range: Str) -> (Text, Text) {
  [start, end] = range.split('-').list() else fail Mistake.bad_range(range)
  if start.is_empty() or end.is_empty() { fail Mistake.bad_range(range) }
  (start, end)
}

fn next_time(previous: Int, time_of_day: Int) -> Int? {
  step = (time_of_day - previous).floor_mod(minutes_per_day)
  crosses_midnight = time_of_day < clock.time_of_day(previous)
  if step == 0 or (crosses_midnight and step >= implausible_step) { none } else { previous + step }
}

fn order_mistake(clock_text: Str, doubted: Str?) -> Mistake {
  text = doubted else return :out_of_order(clock_text)
  :out_of_order_or_needs_am_or_pm(clock_text, text)
}

fn without_am_or_pm(text: Str) -> Str? { text.strip_suffix("am") else text.strip_suffix("pm") }

// Whether a time is written the same on the 24-hour clock as on the 12-hour one without am or pm.
fn fits_both_clocks(text: Str) -> Bool { hours_and_minutes(text) is some((10..=12, _)) }

// Reads 19:30, 7:30pm or 7pm, as minutes since midnight.
fn parse_time(text: Str) -> Int {
  if without_am_or_pm(text) is some(digits) {
    (hours, minutes) = hours_and_minutes(digits) else fail Mistake.bad_time(text)
    if not (1 <= hours <= 12) { fail Mistake.bad_time(text) }
    return (hours % 12 + if text.ends_with("pm") { 12 } else { 0 }) * hour + minutes
  }

  (hours, minutes) = hours_and_minutes(text) else fail Mistake.bad_time(text)
  if hours > 23 or not text.has(':') { fail Mistake.bad_time(text) }
  if hours > 0 and text.find(':') == 1 { fail Mistake.ambiguous_time(text) }
  hours * hour + minutes
}

fn hours_and_minutes(text: Str) -> (Int, Int)? {
  (before, after) = text.cut(':')
  minute_digits = after else "00"
  if before.size > 2 or minute_digits.size != 2 { return none }
  minutes = try minute_digits.parse_digits(10)
  if minutes >= hour { return none }
  (try before.parse_digits(10), minutes)
}
