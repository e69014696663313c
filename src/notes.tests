fn times(written: Str) -> List<Int> { parse_line(written).map(entry => entry.at) }

expect parse_line("1970-01-02 Woke 06:30, asleep 7:30 PM")
  == [Entry { word: :woke, at: 1830 }, Entry { word: :asleep, at: 2610 }]

expect times("1970-01-01 asleep 19:30 woke 2am asleep 02:20 woke 6:30am")
  == [1170, 1560, 1580, 1830]

expect times("1970-01-01 woke 04:00, asleep 23:00") == [240, 1380]
expect times("1970-01-01 woke 0:05") == [5]

test "every time of day reads back, on both clocks" {
  for minute in 0..1440 {
    expect parse_time(clock.time_text(minute)) == minute
    twelve_hour = "{(minute / 60 + 11) % 12 + 1}:{(minute % 60).zero_pad(2)}"
    expect parse_time(twelve_hour + if minute < 720 { "am" } else { "pm" }) == minute
  }
}

test "a time that isn't one is refused" {
  text = each("24:00", "12:60", "13pm", "0am", "19", "19:5", ":30", "pm", "-1:30", "1930", "é:00")
  expect parse_time(text) fails :bad_time(_)
}

expect parse_line("2026-02-30 woke 06:30") fails :bad_date("2026-02-30")
expect parse_line(",") fails :bad_date(",")
expect parse_line("2026-03-02") fails :no_entries
expect parse_line("2026-03-02 nap 13:00") fails :bad_word("nap")
expect parse_line("2026-03-02 asleep") fails :no_time("asleep")
expect parse_line("2026-03-02 asleep 7:30") fails :ambiguous_time("7:30")
expect parse_line("2026-03-02 asleep 13:30, woke 13:10") fails :out_of_order("13:10")
expect parse_line("2026-03-02 asleep 13:30, woke 13:30") fails :out_of_order("13:30")
expect parse_line("2026-03-02 until 13:30") fails :nothing_before_until
expect parse_line("2026-03-02 woke 7am, until 8am, until 9am") fails :nothing_before_until
expect parse_line("0000-01-01 woke 7am") fails :out_of_calendar
expect parse_line("9999-12-31 asleep 7pm, woke 7am") fails :out_of_calendar

test "comments and blank lines are passed over, and every bad line is kept" {
  var notes = Notes()
  notes.read("dad", "\u{feff}# March\r\n\r\noops\n2026-03-02 woke 7am # teething\n2026-03-03")
  expect notes.lines.map(line => line.number) == [4]
  expect notes.bad_lines.map(line => line.number) == [3, 5]
}

test "a damaged line is read or refused, and never lost" (position: u8, typed: Char) {
  var letters = "2026-03-02 woke 06:30, until 8am, awake 17:00, asleep 7:30pm".char_list()
  letters[1 + Int(position) % (letters.size - 1)] = typed
  var notes = Notes()
  notes.read("dad", letters.map(letter => "{letter}").join(""))
  expect notes.lines.size + notes.bad_lines.size >= 1
}

test "a comment ends with its line, in a file whose lines end in CR" {
  var notes = Notes()
  notes.read(
    "dad",
    "2026-03-02 asleep 1pm, woke 2pm # in the car\r2026-03-03 asleep 1pm, woke 2pm\r",
  )
  expect notes.lines.map(line => line.number) == [1, 2]
}

table Ending          | characters: Str {
  lf                  | "\n"
  cr_lf               | "\r\n"
  cr                  | "\r"
  vertical_tab        | "\u{b}"
  form_feed           | "\u{c}"
  next_line           | "\u{85}"
  line_separator      | "\u{2028}"
  paragraph_separator | "\u{2029}"
}

table Written | words: Str {
  good        | "2026-03-02 woke 7am"
  commented   | "2026-03-02 woke 7am # café"
  bad         | "oops # 2026-03-02 woke 7am"
  comment     | "# March"
  blank       | " "
}

test "every line is kept or pointed out by its number, however it ends" (
  lines: List<(Written, Ending)>,
) {
  var text = "", good = List<Int>(), bad = List<Int>()
  for index, (line, ending) in lines {
    text.add("{line.words}{ending.characters}")
    if line is :good | :commented { good.push(index + 1) }
    if line == :bad { bad.push(index + 1) }
  }

  var notes = Notes()
  notes.read("dad", text)
  expect (notes.lines.map(line => line.number), notes.bad_lines.map(line => line.number))
    == (good, bad)
}
