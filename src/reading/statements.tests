import ../clock { Span }
import ./times { parse_time }

fn minutes_in(written: Str) -> List<Int> {
  :entries(entries) = parse_line(written) else panic("it has no entries")
  entries.map(entry => entry.at)
}

fn complaint(written: Str) -> Text {
  _ = parse_line(written) catch mistake { return mistake.message() }
  ""
}

expect parse_line("1970-01-02 Woke 06:30, asleep 7:30 PM")
  == :entries([Entry { word: :woke, at: 1830 }, Entry { word: :asleep, at: 2610 }])

expect minutes_in("1970-01-01 asleep 19:30 woke 2am asleep 02:20 woke 6:30am")
  == [1170, 1560, 1580, 1830]

expect minutes_in("1970-01-01 woke 04:00, asleep 23:00") == [240, 1380]
expect minutes_in("1970-01-01 woke 0:05") == [5]

test "every time of day reads back, on both clocks" {
  for minute in 0..1440 {
    expect parse_time(clock.time_text(minute)) == minute
    expect parse_time(with_am_or_pm(minute)) == minute
  }
}

test "a time that isn't one is refused" {
  text = each("24:00", "12:60", "13pm", "0am", "19", "19:5", ":30", "pm", "-1:30", "1930", "é:00")
  expect parse_time(text) fails :bad_time(_)
}

expect parse_line("2026-02-30 woke 06:30") fails :bad_date("2026-02-30")
expect parse_line(",") fails :bad_date(",")
expect parse_line("2026-03-02") fails :no_entries
expect parse_line("2026-03-02 nap 13:00") fails :bad_word("nap")
expect parse_line("2026-03-02 asleep") fails :no_time("asleep")
expect parse_line("2026-03-02 asleep 7:30") fails :ambiguous_time("7:30")
expect parse_line("2026-03-02 asleep 13:30, woke 13:10") fails :out_of_order("13:10")
expect parse_line("2026-03-02 asleep 13:30, woke 13:30") fails :out_of_order("13:30")

expect parse_line("2026-03-02 asleep 11:30, woke 6am") fails :out_of_order_or_needs_am_or_pm(
  "6am",
  "11:30",
)

expect parse_line("2026-03-02 asleep 11:30, woke 11:10") fails :out_of_order("11:10")
expect parse_line("2026-03-02 until 13:30") fails :nothing_before_until
expect parse_line("2026-03-02 woke 7am, until 8am, until 9am") fails :nothing_before_until
expect parse_line("0000-01-01 woke 7am") fails :out_of_calendar
expect parse_line("9999-12-31 asleep 7pm, woke 7am") fails :out_of_calendar

type Minute = Int where 0 <= it < 1440
type Step = Int where 0 < it < 18 * 60
type Steps = List<(Step, Bool)> where it.size <= 5

fn twelve_hour_digits(at: Int) -> Text { "{(at / 60 + 11) % 12 + 1}:{(at % 60).zero_pad(2)}" }

fn with_am_or_pm(at: Int) -> Text {
  twelve_hour_digits(at) + if at % 1440 < 720 { "am" } else { "pm" }
}

fn line_of(clock_times: [Text]) -> Text { "1970-01-01 awake {clock_times.join(", awake ")}" }

test "a time that has lost its pm or am is never read as 12 hours from what was meant" {
  for meant in 22 * 60..25 * 60 {
    for gap in [1, 59, 240, 359, 360, 719] {
      (before, bare) = (meant - gap, twelve_hour_digits(meant))
      expect parse_line(line_of([with_am_or_pm(before), bare])) fails _
      expect parse_line(line_of([bare, with_am_or_pm(meant + gap)])) fails _
    }
  }
}

test "a line on both clocks reads as written, unless a bare 10:00-12:59 is far from a neighbor" (
  first: Minute,
  is_first_marked: Bool,
  steps: Steps,
) {
  var meant: List<Int> = [first], marked: List<Bool> = [is_first_marked]
  for (step, is_marked) in steps {
    meant.push(meant[meant.size - 1] + step)
    marked.push(is_marked)
  }

  var written = List<Text>(), doubtful = List<Text>()
  for index, at in meant {
    written.push(if marked[index] { with_am_or_pm(at) } else { clock.time_text(at) })
    is_far = [index - 1, index + 1].any(other => ((meant.get(other) else at) - at).abs() >= 720)
    if marked.has(true) and not marked[index] and 600 <= at % 1440 <= 779 and is_far {
      doubtful.push(written[index])
    }
  }

  if doubtful.first() is some(bare) {
    expect complaint(line_of(written)) == "{bare} could be morning or evening: add am or pm"
  } else {
    expect minutes_in(line_of(written)) == meant
  }
}

test "a bare time is doubted just from 10:00 to 12:59, and from 12 hours away" {
  for line in ["awake 9pm, awake 10:00", "awake 9pm, awake 12:59", "awake 10:30, awake 10:30 PM"] {
    expect complaint("2026-03-02 {line}").ends_with("add am or pm")
  }

  for line in ["awake 9pm, awake 09:59", "awake 9pm, awake 13:00", "awake 10:31, awake 10:30pm"] {
    expect complaint("2026-03-02 {line}") == ""
  }

  // The am or pm may be anywhere on the line.
  expect complaint("2026-03-02 asleep 19:30, woke 11:30, until 1pm").ends_with("add am or pm")
}

test "a range may have either dash, with or without spaces" {
  dash = "{each("", " ", "  ")}{each("-", "–")}{each("", " ", "\t")}"
  expect parse_line("1970-01-01 Slept 12:30 PM{dash}2 pm")
    == parse_line("1970-01-01 asleep 12:30, woke 14:00")
}

test "a range is read or refused just as its two entries would be" {
  some_times = ["06:30", "10:30", "11:30pm", "12:30", "2pm", "7:30", "1"]
  (start, end) = (some_times[each(0..7)], some_times[each(0..7)])
  for before in ["", "awake 8am", "asleep 09:00", "slept 09:00-10:00, until 10:15"] {
    for after in ["", "until 5pm", "woke 15:00", "slept 19:30-06:30"] {
      short = "2026-03-02 {before} slept {start}-{end} {after}"
      long = "2026-03-02 {before} asleep {start}, woke {end} {after}"
      expect complaint(short) == complaint(long)
      if complaint(long) == "" { expect parse_line(short) == parse_line(long) }
    }
  }
}

test "a range needs two times and one dash" {
  text = each("12:30", "12:30-", "-14:00", "-", "12:30--14:00", "1pm-2pm-3pm", "12:30—14:00")
  expect complaint("2026-03-02 slept {text}")
    == "expected a range of times such as 12:30-14:00, but found '{text}'"
}

expect complaint("2026-03-02 slept").ends_with("but found nothing")
expect parse_line("2026-03-02 slept 1-2pm") fails :bad_time("1")
expect parse_line("2026-03-02 slept 12:30 14:00") fails :bad_range("12:30")
expect parse_line("2026-03-02 asleep 12:30-14:00") fails :bad_time("12:30-14:00")
expect parse_line("2026-03-02 awake slept 1pm-2pm") fails :bad_time("slept")
expect parse_line("2026–03–02 slept 1pm-2pm") fails :bad_date(_)
expect parse_line("2026 - 03 - 02 slept 1pm-2pm") fails :bad_date(_)

expect parse_line("HOURS Wed, sat – Mon, 8 AM - 16:30, From 1970-01-02, to 1970-01-02")
  == :hours(Hours {
    weekdays: [:wed, :sat, :sun, :mon],
    times: Span { start: 480, end: 990 },
    first_day: 1,
    last_day: 1,
  })

expect parse_line("hours mon-mon 10:00-22:00") == :hours(Hours {
  weekdays: [:mon],
  times: Span { start: 600, end: 1320 },
  first_day: none,
  last_day: none,
})

test "malformed hours are told what was expected" {
  days = "expected days such as mon or mon-fri, but found"
  range = "expected a range of times such as 12:30-14:00, but found"
  order = "expected hours that end later on the same day, but found"
  date = "expected a date such as 2026-03-02, but found"
  ending = "expected only 'from DATE' and then 'to DATE' after the times, but found"
  expect complaint("hours") == "{days} nothing"
  expect complaint("hours 08:00-16:30") == "{days} '08:00-16:30'"
  expect complaint("hours mon tues 8am-4pm") == "{days} 'tues'"
  expect complaint("hours mon-wed-fri 8am-4pm") == "{days} 'mon-wed-fri'"
  expect complaint("hours mon - 8am-4pm") == "{days} 'mon-8am-4pm'"
  expect complaint("hours mon") == "{range} nothing"
  expect complaint("hours mon 8am to 4pm") == "{range} '8am'"
  expect complaint("hours mon from 2026-03-02") == "{range} 'from'"
  expect complaint("hours mon 19:00-07:00") == "{order} '19:00-07:00'"
  expect complaint("hours mon 8am-08:00") == "{order} '8am-08:00'"
  expect complaint("hours mon 8am-12am") == "{order} '8am-12am'"
  expect complaint("hours mon 8am-4pm from") == "{date} nothing"
  expect complaint("hours mon 8am-4pm to 2026-02-30") == "{date} '2026-02-30'"
  expect complaint("hours mon 8am-12pm 1pm-4pm") == "{ending} '1pm-4pm'"
  expect complaint("hours mon 8am-4pm to 2026-03-09 from 2026-03-02") == "{ending} 'from'"
  expect complaint("hours mon 8am-4pm from 2026-03-10 to 2026-03-09")
    == "expected the 'to' date to be on or after the 'from' date"
}

expect parse_line("hours mon 8-4pm") fails :bad_time("8")
expect parse_line("hours mon 8:00-16:30") fails :ambiguous_time("8:00")
expect parse_line("hours mon 10:00-10pm") fails :needs_am_or_pm("10:00")
expect complaint("hours mon 10:01-10pm") == ""
expect parse_line("hours mon 8am-4pm to 9999-12-31") fails :out_of_calendar

expect parse_line("1970-01-02, No Naps") == :no_naps(1)
expect parse_line("9999-12-31 no naps") fails :out_of_calendar
expect parse_line("no naps") fails :bad_date("no")

test "'no naps' is a whole line" {
  text = each("no", "no nap", "no naps, until 12:00", "awake 08:00, no naps")
  expect parse_line("2026-03-03 {text}") fails :bad_no_naps
}

test "a remark is kept as typed, without the spaces and commas at its ends" {
  text = each("x", "At Gran's,  2 PM", "amazing", "pm nap", "note", "no naps", "woke 7am", "発熱")
  gap = each(" ", ",", " ,\t, ", "\u{3000}")
  expect parse_line("1970-01-02, {each("note", "NoTe")}{gap}{text}{gap}") == :remark(1, text)
}

test "a remark has 1 to 40 characters, however they're encoded" {
  letter = each("x", "é", "e\u{301}", "熱", "\u{1f468}\u{200d}\u{1f467}")
  for length in [1, 40] {
    expect parse_line("1970-01-01 note {letter.repeat(length)},")
      == :remark(0, letter.repeat(length))
  }

  for length in [0, 41] {
    expect complaint("1970-01-01 note {letter.repeat(length)},")
      == "expected a remark of 1 to 40 characters after 'note', but found {length}"
  }
}

expect parse_line("2026-03-02 woke 7am, note fever") fails :bad_word("note")
expect parse_line("2026-03-02 notes fever") fails :bad_word("notes")
expect parse_line("2026-03-02 no naps, note fever") fails :bad_no_naps
expect parse_line("hours note fever") fails :bad_days("note")
expect parse_line("2026-02-30 note fever") fails :bad_date("2026-02-30")
expect parse_line("9999-12-31 note fever") fails :out_of_calendar
