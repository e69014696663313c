import ./clock

test "comments and blank lines are passed over, and every bad line is kept" {
  var notes = Notes()
  notes.read("dad", "\u{feff}# March\r\n\r\noops\n2026-03-02 woke 7am # teething\n2026-03-03")
  expect notes.lines().map(line => line.place.line_number) == [4]
  expect notes.bad_lines.map(line => line.place.line_number) == [3, 5]
}

test "a damaged line is read or refused, and never lost" (position: u8, typed: Char) {
  var letters = "2026-03-02 woke 06:30, until 8am, awake 17:00, asleep 7:30pm".char_list()
  letters[1 + Int(position) % (letters.size - 1)] = typed
  var notes = Notes()
  notes.read("dad", letters.map(letter => "{letter}").join(""))
  expect notes.lines().size + notes.bad_lines.size >= 1
}

test "a comment ends with its line, in a file whose lines end in CR" {
  var notes = Notes()
  notes.read(
    "dad",
    "2026-03-02 asleep 1pm, woke 2pm # in the car\r2026-03-03 asleep 1pm, woke 2pm\r",
  )
  expect notes.lines().map(line => line.place.line_number) == [1, 2]
}

table Ending          | characters: Str {
  lf                  | "\n"
  cr_lf               | "\r\n"
  cr                  | "\r"
  vertical_tab        | "\u{b}"
  form_feed           | "\u{c}"
  next_line           | "\u{85}"
  line_separator      | "\u{2028}"
  paragraph_separator | "\u{2029}"
}

table Written | words: Str {
  good        | "2026-03-02 woke 7am"
  commented   | "2026-03-02 woke 7am # café"
  bad         | "oops # 2026-03-02 woke 7am"
  comment     | "# March"
  blank       | " "
}

test "every line is kept or pointed out by its number, however it ends" (
  lines: List<(Written, Ending)>,
) {
  var text = "", good = List<Int>(), bad = List<Int>()
  for index, (line, ending) in lines {
    text.add("{line.words}{ending.characters}")
    if line is :good | :commented { good.push(index + 1) }
    if line == :bad { bad.push(index + 1) }
  }

  var notes = Notes()
  notes.read("dad", text)
  expect (
    notes.lines().map(line => line.place.line_number),
    notes.bad_lines.map(line => line.place.line_number),
  ) == (good, bad)
}

test "'no naps' needs hours on its date, anywhere in its own file" {
  var notes = Notes()
  notes.read("mum", "hours mon-sun 8am-4pm")
  notes.read("dad", "2026-03-02 no naps\n2026-03-03 no naps\noops\nhours mon 8am-4pm")
  expect notes.bad_lines.map(line => line.place.line_number) == [2, 3]
  expect notes.files[1].no_nap_days.map(day => "{clock.date(day)}") == ["2026-03-02"]
}

test "a remark ends at a comment, and knows its file and line" {
  var notes = Notes()
  notes.read("dad", "\n1970-01-03 note fever # 39, and rising")
  expect notes.remarks()
    == [Remark { place: Place { file: "dad", line_number: 2 }, day: 2, text: "fever" }]
}
