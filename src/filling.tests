import random
import ./chart
import ./helpers { Childhood, Phase, chart_of, notes_in, notes_of, on_day_zero }
import ./summary
import ./timeline { State, Timeline, merge }

// The stretches of the first two days that are in a state.
fn times_in(state: State, files: [Str]) -> Text {
  timeline = apply_hours(notes_in(files)).merged()
  minutes = List.filled_by(2880, start => Span { start, end: start + 1 })
  runs = stretches.unite(minutes.filter(minute => timeline.at(minute.start) == state))
  runs.map(run => run.text()).join(" ")
}

fn filled(files: [Str]) -> Text { times_in(:filled, files) }
fn daycare(lines: [Str]) -> Text { on_day_zero(lines) + "hours mon-fri 08:00-16:30\n" }
fn all_day(lines: [Str]) -> Text { on_day_zero(lines) + "hours mon-fri 06:00-22:00\n" }

test "hours count only with both ends of a sleep inside them, on one of their file's lines" {
  expect filled([daycare(["slept 08:00-09:00"])]) == "09:00-16:30"
  expect filled([daycare(["slept 15:00-16:30"])]) == "08:00-15:00"
  expect filled([daycare(["slept 07:59-09:00", "slept 15:00-16:31"])]) == ""
  expect filled([daycare(["asleep 12:00", "woke 13:00"])]) == ""
  expect filled([daycare(["asleep 12:00, awake 13:00"])]) == ""
  expect filled([daycare(["asleep 12:00, until 12:30, woke 13:00"])]) == ""
  expect filled([daycare([]), on_day_zero(["slept 12:00-13:00"])]) == ""
}

test "a sleep makes hours count only within 07:00-19:00, though the hours may go beyond" {
  expect filled([all_day(["slept 07:00-19:00"])]) == "06:00-07:00 19:00-22:00"
  expect filled([all_day(["slept 06:59-08:00", "slept 18:00-19:01"])]) == ""
}

test "a sleep counts for its own day, and for all of that day's stretches" {
  text = "hours fri 8am-12pm\nhours fri 2pm-3pm\n1970-01-01 slept 19:30-06:30, slept 09:00-10:00"
  expect filled([text]) == "10:00-12:00 14:00-15:00"
}

test "nothing is filled for 14 hours after a falling asleep, or before a waking" {
  nap = daycare(["slept 12:00-13:00"])
  expect filled([nap, "1969-12-31 asleep 19:30\n1970-01-02 woke 05:00"])
    == "09:30-12:00 13:00-15:00"
  expect filled([nap, on_day_zero(["asleep 14:00, until 14:10", "awake 16:00"])])
    == "08:00-12:00 13:00-14:00 16:00-16:30"
}

test "an entry at the same minute is neither next nor previous" {
  expect filled([daycare(["slept 12:00-13:00"]), on_day_zero(["woke 12:00", "asleep 13:00"])]) == ""
  expect filled([daycare(["slept 09:00-10:00, until 11:00", "awake 11:00"])]) == "08:00-09:00"
}

test "leaving early or coming late matters only in its own stretch, and its own file" {
  early = "awake 07:00, until 07:59"
  expect filled([daycare([early, "slept 12:00-13:00", "awake 16:30"])]) == "08:00-12:00 13:00-16:30"
  expect filled([daycare(["awake 07:00, until 08:00", "slept 12:00-13:00", "awake 16:29"])])
    == "16:29-16:30"
  expect filled([daycare(["slept 12:00-13:00"]), on_day_zero(["awake 14:00, until 15:00"])])
    == "08:00-12:00 13:00-14:00 15:00-16:30"
}

fn denied(lines: [Str]) -> Text {
  times_in(:disputed, [all_day(["no naps"]), on_day_zero(lines)])
}

test "'no naps' disputes a whole run of sleep that's inside the hours, and no part of another" {
  expect denied(["slept 07:00-08:00", "asleep 18:00", "woke 19:00"]) == "07:00-08:00 18:00-19:00"
  expect denied(["slept 06:59-08:00", "slept 18:00-19:01"]) == ""
  expect denied(["slept 17:00-18:00", "slept 18:00-20:00"]) == ""
  expect denied(["slept 17:00-17:59", "slept 18:00-20:00"]) == "17:00-17:59"
  expect denied(["slept 18:00-18:55", "slept 18:00-19:05"]) == "18:55-19:05"
  expect denied(["asleep 13:00, until 13:30"]) == "13:00-13:30"
  expect times_in(:disputed, [daycare(["no naps", "slept 1pm-2pm"])]) == "13:00-14:00"
}

test "'no naps' spares a whole run if its writer was away for a minute of it" {
  nap = on_day_zero(["slept 13:00-13:30", "slept 13:30-14:00"])
  for (own, expected) in [
    ("awake 08:00, until 12:00", ""),
    ("awake 08:00, until 12:00, awake 13:00", "13:00-14:00"),
    ("awake 15:00", ""),
    ("asleep 13:00, until 13:59", ""),
    ("asleep 13:00, until 14:00", "13:00-14:00"),
    ("awake 07:00, until 07:59", "13:00-14:00"),
  ] {
    expect (own, times_in(:disputed, [daycare(["no naps", own]), nap])) == (own, expected)
  }

  // Somebody else who was there still disputes it.
  left = daycare(["no naps", "awake 08:00, until 12:00"])
  expect times_in(:disputed, [left, all_day(["no naps"]), nap]) == "13:00-14:00"
}

test "time that only a stray event disputes doesn't lengthen a run" {
  expect denied(["slept 13:00-14:00, until 21:00", "woke 20:00"]) == "13:00-20:00"
}

test "'no naps' ends no sleep" {
  expect filled([daycare(["no naps"])]) == "08:00-16:30"
  expect filled([daycare(["no naps"]), "1969-12-31 asleep 19:30"]) == "09:30-16:30"
  expect times_in(:asleep, [daycare(["asleep 06:59", "no naps", "woke 17:00"])]) == "06:59-17:00"
}

// Drawn notes keep to a grid, so that their times often tie, touch or are just 14 hours apart.
const step = 30

fn drawn_file(edit rng: random.Rng) -> Text {
  var text = ""
  for _ in 0..rng.below(4) {
    days = ["thu", "fri", "thu-sat", "fri-thu"][rng.below(4)]
    start = rng.below(36)
    times = Span { start: start * step, end: min(start + 1 + rng.below(36), 47) * step }
    dates = ["", "", "from 1970-01-02", "to 1970-01-01"][rng.below(4)]
    text.add("hours {days} {times.text()} {dates}\n")
  }

  for day in 0..2 {
    has_hours = notes_in([text]).files[0].hours.any(line => plainly_applies(line, day))
    if has_hours and rng.below(3) == 0 { text.add("{clock.date(day)} no naps\n") }
  }

  shapes = [
    "asleep woke", "asleep woke", "asleep woke until", "awake asleep woke", "asleep", "woke",
    "awake", "awake until", "asleep until woke", "asleep awake", "woke asleep",
  ]
  for _ in 0..rng.below(6) {
    var at = (rng.below(108) - 12) * step
    text.add("{clock.date(clock.day_of(at))}")
    for word in shapes[rng.below(shapes.size)].words() {
      text.add(" {word} {clock.time_text(at)}")
      at += (1 + rng.below(4)) * step
    }

    text.add("\n")
  }

  text
}

fn drawn_family(seed: u32) -> List<Text> {
  var rng = random.new(seed)
  [drawn_file(edit rng), drawn_file(edit rng), drawn_file(edit rng)]
}

fn read_all(texts: [Text]) -> Notes { notes_in(texts.map(text => text[..])) }

// A slow model follows. It's written from the owner's words, and asks about one minute at a time.
fn plainly_applies(line: Hours, day: Int) -> Bool {
  line.weekdays.any(weekday => Int(weekday) + 1 == clock.date(day).weekday())
    and not (line.first_day is some(first) and day < first)
    and not (line.last_day is some(last) and day > last)
}

fn run_around(minute: Int, holds: fn(Int) -> Bool) -> Span? {
  if not holds(minute) { return none }
  var start = minute.floor_div(step) * step
  while holds(start - step) { start -= step }
  var end = start
  while holds(end) { end += step }
  Span { start, end }
}

fn stretch_around(minute: Int, file: File) -> Span? {
  run_around(minute, at => file.hours.any(line => {
    line.times.start <= at.floor_mod(1440) < line.times.end
      and plainly_applies(line, at.floor_div(1440))
  }))
}

fn is_plainly_inside(start: Int, end: Int, file: File, day: Int) -> Bool {
  day * 1440 + 420 <= start
    and end <= day * 1440 + 1140
    and stretch_around(start, file) is some(stretch)
    and end <= stretch.end
}

fn plainly_counts(file: File, day: Int) -> Bool {
  file.no_nap_days.has(day) or file.lines.any(line => line.entries.any(first => {
    first.word == :asleep
      and line.entries.first_where(entry => entry.at > first.at) is some(second)
      and second.word == :woke
      and is_plainly_inside(first.at, second.at, file, day)
  }))
}

fn is_just_after(word: Word, entries: [Entry], minute: Int, most: Int) -> Bool {
  entries.any(entry => {
    entry.word == word
      and entry.at <= minute < entry.at + most
      and not entries.any(other => entry.at < other.at <= minute)
  })
}

fn is_just_before(word: Word, entries: [Entry], minute: Int, most: Int) -> Bool {
  entries.any(entry => {
    entry.word == word
      and entry.at - most <= minute < entry.at
      and not entries.any(other => minute < other.at < entry.at)
  })
}

// Whether a minute is in the writer's hours, and they hadn't left early or yet to come.
fn is_plainly_there(file: File, minute: Int) -> Bool {
  stretch = stretch_around(minute, file) else return false
  own = file.lines
    .flat_map(line => line.entries)
    .filter(entry => stretch.start <= entry.at < stretch.end)
  not is_just_after(:until, own, minute, 9999) and not is_just_before(:awake, own, minute, 9999)
}

fn plainly_fills(file: File, minute: Int) -> Bool {
  is_plainly_there(file, minute) and plainly_counts(file, minute.floor_div(1440))
}

// `alone` is the timeline of just the entries, and `reported` has the sleeps in them.
fn modeled_state(written: Notes, alone: Timeline, reported: [Span], minute: Int) -> State {
  if run_around(minute, at => reported.any(sleep => sleep.start <= at < sleep.end)) is some(run)
      and written.files.any(file => {
        file.no_nap_days.any(day => is_plainly_inside(run.start, run.end, file, day))
          and List
            .filled_by(run.length() / step, nth => run.start + nth * step)
            .all(at => is_plainly_there(file, at))
      }) {
    return :disputed
  }

  if alone.at(minute) != :unrecorded { return alone.at(minute) }
  if not written.files.any(file => plainly_fills(file, minute)) { return :unrecorded }
  events = written.lines().flat_map(line => line.entries).filter(entry => entry.word != :until)
  may_sleep =
    is_just_after(:asleep, events, minute, 840) or is_just_before(:woke, events, minute, 840)
  if may_sleep { :unrecorded } else { :filled }
}

test "each minute of any family's notes is as the slow model has it" (seed: u32) {
  written = read_all(drawn_family(seed))
  entries_alone = joining.join(written.lines())
  (alone, timeline) = (merge(entries_alone.reports), apply_hours(written).merged())
  for edge in 0..3 * 1440 by step {
    for minute in [edge - 1, edge] {
      expect (minute, timeline.at(minute))
        == (minute, modeled_state(written, alone, entries_alone.sleeps, minute))
    }
  }
}

test "hours fill the same in any order of files and lines, or if they're given twice" (seed: u32) {
  texts = drawn_family(seed)
  jumbled = texts.reversed().map(text => (text + text).lines().reversed().join("\n")) + texts[..1]
  expect apply_hours(read_all(jumbled)).merged() == apply_hours(read_all(texts)).merged()
}

fn bedtimes_and_naps(noted: WithHours) -> (List<Int>, List<Span>) {
  made = chart.make(noted, none, 3) else return ([], [])
  (
    made.bedtimes.map(night => clock.midnight(night.day) + night.at),
    made.days.flat_map(day => day.naps.map(nap => nap.shifted(clock.midnight(day.number)))),
  )
}

test "hours alone change no bedtime, nap or warning" (seed: u32) {
  written = read_all(drawn_family(seed).map(text => {
    text.lines().filter(line => not line.ends_with("no naps")).join("\n")
  }))

  Joined { reports, loose_ends, events, .. } = joining.join(written.lines())
  (alone, with_hours) =
    (WithHours { reports, to_fill: [], loose_ends, events }, apply_hours(written))
  expect bedtimes_and_naps(with_hours) == bedtimes_and_naps(alone)
  expect with_hours.loose_ends == alone.loose_ends
}

test "filled minutes give the same findings and totals as minutes that are noted awake" (
  child: Childhood,
) {
  text = notes_of(child.map(phase => Phase { ..phase, notes: :only_sleeps }))
  by_hours = apply_hours(notes_in([text]))
  awake = by_hours.to_fill.map(span => Report { span, is_asleep: false })
  by_hand = WithHours { ..by_hours, reports: by_hours.reports + awake, to_fill: [] }
  charts = [by_hours, by_hand].map(noted => chart_of(noted, start: none, drop_after: 3))
  expect charts[0].stories == charts[1].stories
  expect summary.text(charts[0]) == summary.text(charts[1])
}
