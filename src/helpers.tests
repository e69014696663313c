import ./chart { Chart }
import ./clock { Hour, Span }
import ./days { Day }
import ./dropping { Several }
import ./fates { Fate }
import ./filling { WithHours }
import ./notes { Notes }
import ./remarks { Remark }
import ./timeline { Timeline }

pub fn notes_in(files: [Str]) -> Notes {
  var written = Notes()
  for text in files { written.read("notes", text) }
  expect written.bad_lines == []
  written
}

pub fn with_hours(text: Str) -> WithHours { filling.apply_hours(notes_in([text])) }

pub fn merged(text: Str) -> Timeline { with_hours(text).merged() }

pub fn chart_of(
  notes: WithHours,
  start: Hour? = 7,
  drop_after: Several = 7,
  remarks: [Remark] = [],
) -> Chart {
  chart.make(notes, start, drop_after, remarks) else panic("nothing to chart")
}

pub fn charted(text: Str, start: Hour? = 7, drop_after: Several = 7) -> Chart {
  written = notes_in([text])
  chart_of(filling.apply_hours(written), start, drop_after, written.remarks())
}

pub fn days_in(text: Str) -> List<Day> { charted(text).days }

pub fn fates_in(lines: [Text], drop_after: Several = 7) -> List<Fate> {
  charted(diary(lines), drop_after: drop_after).stories.map(story => story.fate)
}

// Notes in which every line is about the first day of 1970, which is day 0.
pub fn on_day_zero(lines: [Str]) -> Text { lines.map(line => "1970-01-01 {line}\n").join("") }

// Notes with one line for each day, from day 0. An empty one is a day without notes.
pub fn diary(lines: [Text]) -> Text {
  var text = ""
  for day, line in lines {
    if not line.is_empty() { text.add("{clock.date(day)} {line}\n") }
  }

  text
}

// Notes from 2 March 2026 onward, in which each line is repeated for its number of days.
pub fn in_march(stretches: [(Int, Str)]) -> Text {
  var text = "", date = 2
  for (count, line) in stretches {
    for _ in 0..count {
      text.add("2026-03-{date.zero_pad(2)} {line}\n")
      date += 1
    }
  }

  text
}

// A line for a day on which somebody was with the child from 06:00 to 21:00. Each nap is a start
// and a length, in minutes.
pub fn watched_day(naps: [(Int, Int)]) -> Text {
  entries = naps.map(((start, length)) => {
    "asleep {clock.time_text(start)}, woke {clock.time_text(start + length)}, "
  })

  "awake 06:00, {entries.join("")}until 21:00"
}

pub fn watched_days(count: Size, naps: [(Int, Int)]) -> List<Text> {
  List.filled(count, watched_day(naps))
}

pub const morning = (9 * 60 + 30, 60)
pub const midday = (12 * 60, 130)
pub const afternoon = (14 * 60, 90)
pub const late = (17 * 60, 30)

pub fn two_naps() -> List<Text> { watched_days(10, [morning, afternoon]) }

// A generated day: whether it has notes, which naps it has, and how late they all are.
pub data Plan { is_noted: Bool, naps: [Bool; 3], delay: u8 }

pub fn Plan.line(self) -> Text {
  if not @is_noted { return "" }
  var taken = List<(Int, Int)>()
  for index, (start, length) in [morning, afternoon, late] {
    if @naps[index] { taken.push((start + Int(@delay) / 2, length)) }
  }

  watched_day(taken)
}

// How many days in a row are alike.
pub type Stay = Int where 1 <= it <= 9

// How long the child is awake between two sleeps. It's always long enough to keep them apart.
pub type Break = Int where 16 <= it <= 90

// A line for a day with one sleep between its two nights, which are these breaks away from it.
pub fn between_nights(sleep: Span, before: Break, after: Break) -> Text {
  "asleep 01:00, woke {clock.time_text(sleep.start - before)}, "
    + "asleep {clock.time_text(sleep.start)}, woke {clock.time_text(sleep.end)}, "
    + "asleep {clock.time_text(sleep.end + after)}, woke 23:59"
}

// A minute that a nap can include, and how far a sleep reaches to one side of it.
pub type NapMinute = Int where 6 * 60 <= it < 21 * 60
pub type Reach = Int where 0 <= it <= 80

// A sleep that includes the minute, and fits a nap's hours and length.
pub fn nap_like(minute: NapMinute, back: Reach, on: Reach) -> Span {
  start = max(minute - back, 6 * 60)
  end = min(minute + 1 + on, 21 * 60)
  Span { start, end: if start >= 18 * 60 { min(end, start + 90) } else { end } }
}

// A generated child starts with three naps, and then goes through some phases.
pub type Childhood = List<Phase> where it.size <= 5
pub data Phase { routine: Routine, notes: Coverage, length: PhaseLength, delay: Delay }
pub type PhaseLength = Int where 1 <= it <= 6
pub type Delay = Int where 0 <= it <= 40

pub type Routine =
  | one_at_midday
  | one_early
  | two_naps
  | long_afternoon
  | three_naps
  | with_doze
  | no_naps

pub type Coverage =
  | whole_days
  | handed_over
  | disagreeing
  | mornings
  | no_notes
  | long_silence
  | only_sleeps

fn Routine.naps(self) -> List<(Int, Int)> {
  match self {
    :one_at_midday => [(735, 135)]
    :one_early => [(630, 120)]
    :two_naps => [morning, afternoon]
    :long_afternoon => [morning, (870, 130)]
    :three_naps => [morning, afternoon, late]
    :with_doze => [(700, 20), afternoon, (1130, 25)]
    :no_naps => []
  }
}

pub fn notes_of(child: Childhood) -> Text {
  var text = diary(watched_days(3, [morning, afternoon, late])), day = 3
  for phase in child {
    if phase.notes == :long_silence { day += 35 }
    for _ in 0..phase.length + 2 {
      for line in phase.lines(day) { text.add("{clock.date(day)} {line}\n") }
      if phase.notes == :only_sleeps {
        text.add("hours mon-sun 06:00-21:00 from {clock.date(day)} to {clock.date(day)}\n")
      }

      day += 1
    }
  }

  text
}

// Times vary a little from day to day, so that a nap's middle falls on both sides of an hour.
fn Phase.lines(self, day: Int) -> List<Text> {
  naps = @routine.naps().map(((start, length)) => (start + @delay - day % 3 * 4, length))
  bedtime = clock.time_text(20 * 60 + @delay - day % 4 * 7)
  whole = watched_day(naps).replace("until 21:00", "asleep {bedtime}")
  match @notes {
    :whole_days | :long_silence => ["{whole}, woke 06:00"]
    :handed_over => ["woke 05:55", whole]
    :disagreeing => ["{whole}, woke 06:00", "woke 02:00, asleep 02:20", "woke 14:50, asleep 14:58"]
    :mornings => [
      watched_day(naps.filter(((start, length)) => start + length < 720)).replace("21:00", "12:00"),
    ]
    :only_sleeps if naps.is_empty() => ["no naps"]
    :only_sleeps =>
      naps.map(((start, length)) => "slept {Span { start, end: start + length }.text()}")
    :no_notes => []
  }
}
