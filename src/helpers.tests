import ./chart { Chart }
import ./clock
import ./days { Day }
import ./joining { Joined }
import ./notes { Notes }
import ./timeline { Timeline }

pub fn joined(text: Str) -> Joined {
  var written = Notes {}
  written.read("notes", text)
  expect written.bad_lines == []
  joining.join(written.lines)
}

pub fn merged(text: Str) -> Timeline { timeline.merge(joined(text).reports) }

pub fn charted(text: Str) -> Chart { chart.make(joined(text), 7) else panic("nothing to chart") }

pub fn days_in(text: Str) -> List<Day> { charted(text).days }

// Notes in which every line is about the first day of 1970, which is day 0.
pub fn on_day_zero(lines: [Str]) -> Text { lines.map(line => "1970-01-01 {line}\n").join("") }

// Notes with one line for each day, from day 0. An empty one is a day without notes.
pub fn diary(lines: [Text]) -> Text {
  var text = ""
  for day, line in lines {
    if not line.is_empty() { text.add("{clock.date(day)} {line}\n") }
  }

  text
}
