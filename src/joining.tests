import ./helpers { merged, notes_in, on_day_zero }
import ./timeline { State, merge }

fn joined(text: Str) -> Joined { join(notes_in([text]).lines()) }

// Lists each change of state in the first two days.
fn changes(text: Str) -> Text {
  timeline = merged(text)
  var found = List<Text>(), state = State.unrecorded
  for minute in 0..2880 {
    if timeline.at(minute) == state { continue }
    state = timeline.at(minute)
    found.push("{clock.time_text(minute)} {state.name}")
  }

  found.join(", ")
}

fn day(lines: [Str]) -> Text { changes(on_day_zero(lines)) }

test "a line vouches for the time between its entries, and no more" {
  expect day(["awake 08:30, asleep 12:30, woke 14:00, until 17:00, awake 18:00, until 19:00"])
    == "08:30 awake, 12:30 asleep, 14:00 awake, 17:00 unrecorded, 18:00 awake, 19:00 unrecorded"
  expect day(["asleep 09:00, woke 10:00", "asleep 13:00, woke 14:00"])
    == "09:00 asleep, 10:00 unrecorded, 13:00 asleep, 14:00 unrecorded"
}

test "one parent's bedtime is joined to the other's waking" {
  text = "1970-01-01 asleep 19:30\n1970-01-02 woke 06:30"
  expect changes(text) == "19:30 asleep, 06:30 unrecorded"
  expect joined(text).loose_ends == []
}

test "a child who is handed over asleep sleeps on until somebody notes the waking" {
  expect day(["asleep 16:30, until 17:00", "woke 17:20"]) == "16:30 asleep, 17:20 unrecorded"
}

test "duplicate reports are one sleep, which is disputed where their times differ" {
  expected = "13:00 disputed, 13:10 asleep, 14:00 disputed, 14:05 unrecorded"
  expect day(["asleep 13:00, woke 14:00", "asleep 13:10, woke 14:05"]) == expected
  expect day(["asleep 13:00", "asleep 13:10", "woke 14:00", "woke 14:05"]) == expected
}

test "a waking that the other parent slept through is disputed" {
  expect changes("1970-01-01 asleep 19:30, woke 06:30\n1970-01-02 woke 02:00, asleep 02:20")
    == "19:30 asleep, 02:00 disputed, 02:20 asleep, 06:30 unrecorded"
}

test "an event with no other end disputes a line that says the child was awake" {
  all_day = "awake 08:00, until 17:00"
  expect day([all_day, "asleep 13:00"]) == "08:00 awake, 13:00 disputed, 17:00 unrecorded"
  expect day([all_day, "woke 14:00"]) == "08:00 disputed, 14:00 awake, 17:00 unrecorded"
  expect day([all_day, "asleep 13:00", "awake 15:00"])
    == "08:00 awake, 13:00 disputed, 15:00 awake, 17:00 unrecorded"
}

test "an event at the minute that somebody leaves disputes nothing" {
  expect day(["awake 08:00, until 17:00", "woke 17:00"]) == "08:00 awake, 17:00 unrecorded"
  expect day(["asleep 13:00, until 14:00", "asleep 14:00"]) == "13:00 asleep, 14:00 unrecorded"
}

test "a forgotten event doesn't invent sleep or waking" {
  expect day(["asleep 13:00, asleep 19:30, woke 06:30"]) == "19:30 asleep, 06:30 unrecorded"
  expect day(["asleep 13:00", "awake 17:00, until 18:00"]) == "17:00 awake, 18:00 unrecorded"
  expect day(["woke 06:30, woke 10:20"]) == ""
  expect changes("1970-01-01 asleep 18:29\n1970-01-02 woke 08:30") == ""
  expect changes("1970-01-01 asleep 18:30\n1970-01-02 woke 08:30") != ""
}

test "an end is loose unless some note ties up the same event" {
  loose = joined(on_day_zero(["woke 06:30", "asleep 13:00, woke 14:00", "asleep 19:00"])).loose_ends
  expect loose.map(end => end.place.line_number) == [1, 3]
  expect joined(on_day_zero(["asleep 13:00", "awake 13:55", "woke 14:00"])).loose_ends == []
}

// Times are on a coarse grid, so that events often tie or fall within the duplicate window.
type Slot = Int where 0 <= it < 12
data Jotting { first: Word, slot: Slot, rest: List<(Word, Bool)> }

fn Jotting.line(self) -> Line {
  var entries: List<Entry> = [Entry { word: @first, at: @slot * 20 }]
  var at = @slot * 20
  for (word, is_long) in @rest.first_items(3) {
    at += if is_long { 60 } else { 20 }
    entries.push(Entry { word, at })
  }

  Line { place: Place { file: "notes", line_number: 1 }, entries }
}

test "the order of lines, and lines that are given twice, make no difference" (
  jottings: List<Jotting>,
) {
  lines = jottings.map(jotting => jotting.line())
  expect merge(join(lines).reports).day_from(0)
    == merge(join(lines.reversed() + lines).reports).day_from(0)
}

test "a minute is known only if the events around it agree" (jottings: List<Jotting>) {
  lines = jottings.map(jotting => jotting.line())
  entries = lines.flat_map(line => line.entries)
  merged_lines = merge(join(lines).reports)
  for minute in 0..420 by 20 {
    if merged_lines.at(minute) == :asleep {
      fell = entries
          .filter(entry => entry.word == :asleep and entry.at <= minute)
          .map(entry => entry.at)
          .max()
        else panic("nobody saw this sleep begin")
      expect not entries.any(entry => entry.word is :woke | :awake and fell < entry.at <= minute)
    } else if merged_lines.at(minute) == :awake {
      expect lines.any(line => {
        line.entries.last_where(entry => entry.at <= minute)?.word is some(:woke | :awake)
          and line.entries.any(entry => entry.at > minute)
      })
    }
  }
}

// How an event gets written down, and how long the state before it lasted.
type Writing = same_line | new_line | after_leaving | twice
type Lasted = Int where 2 <= it <= 14 * 60
type Events = List<(Lasted, Writing)> where it.size <= 10

test "true notes give all the sleep and invent nothing, however they're shared out" (
  events: Events,
) {
  var text = "1970-01-01 woke 00:00", truth = List<State>()
  for index, (lasted, writing) in events {
    was_asleep = index % 2 == 1
    is_long_by_day = 7 * 60 <= truth.size % 1440 < 18 * 60 and lasted > 4 * 60
    is_joined = was_asleep and not is_long_by_day
    state: State = if was_asleep { :asleep } else { :awake }
    truth.grow_by(lasted, if writing == :new_line and not is_joined { :unrecorded } else { state })
    if writing == :after_leaving and not is_joined { truth[truth.size - 1] = :unrecorded }
    entry = "{if was_asleep { "woke" } else { "asleep" }} {clock.time_text(truth.size)}"
    new_line = "\n{clock.date(clock.day_of(truth.size))} {entry}"
    text.add(match writing {
      :same_line => ", {entry}"
      :new_line => new_line
      :after_leaving => ", until {clock.time_text(truth.size - 1)}{new_line}"
      :twice => ", {entry}{new_line}"
    })
  }

  timeline = merged(text)
  for minute in -60..truth.size + 60 {
    expect (minute, timeline.at(minute)) == (minute, truth.get(minute) else :unrecorded)
  }
}

test "an end is loose though a short sleep begins or ends near it" {
  for line in ["asleep 21:00, woke 21:10, asleep 21:25", "woke 22:30, asleep 22:35, woke 22:55"] {
    expect joined(on_day_zero([line])).loose_ends.size == 1
  }
}

type Gap = Int where 1 <= it <= 45
type ShortEvents = List<(Gap, Bool)> where it.size <= 6

test "in true notes, the warnings are for a first waking and a last falling asleep, and no more" (
  starts_asleep: Bool,
  later: ShortEvents,
) {
  var entries: List<Entry> = [Entry { word: if starts_asleep { :woke } else { :asleep }, at: 0 }]
  var text = "1970-01-01 {entries[0].word.name} 00:00"
  for (gap, is_on_new_line) in later {
    previous = entries[entries.size - 1]
    word: Word = if previous.word == :asleep { :woke } else { :asleep }
    text.add(if is_on_new_line { "\n1970-01-01 " } else { ", " })
    text.add("{word.name} {clock.time_text(previous.at + gap)}")
    entries.push(Entry { word, at: previous.at + gap })
  }

  expect joined(text).loose_ends.map(end => end.entry)
    == entries.first_items(1).filter(entry => entry.word == :woke)
      + entries.last_items(1).filter(entry => entry.word == :asleep)
}

// How the two ends of a sleep are noted, when the waking isn't straight after the falling asleep.
type Apart = two_lines | left_then_new_line | left_on_one_line
type TimeOfDay = Int where 0 <= it < 24 * 60
type SleepLength = Int where 2 <= it <= 15 * 60

test "ends that are noted apart are one sleep only if it's short enough for its time of day" (
  start: TimeOfDay,
  length: SleepLength,
  apart: Apart,
) {
  (asleep, until, woke) =
    (clock.time_text(start), clock.time_text(start + 1), clock.time_text(start + length))
  new_line = "\n{clock.date(clock.day_of(start + length))} woke {woke}"
  made = joined(
    "1970-01-01 asleep {asleep}" + match apart {
      :two_lines => new_line
      :left_then_new_line => ", until {until}{new_line}"
      :left_on_one_line => ", until {until}, woke {woke}"
    }
  )

  timeline = merge(made.reports)
  known = List.filled_by(2880, minute => timeline.at(minute)).count(state => state == :asleep)
  (known_apart, ends) = if apart == :two_lines { (0, 2) } else { (1, 1) }
  longest = if 7 * 60 <= start < 18 * 60 { 4 * 60 } else { 14 * 60 }
  expect (known, made.loose_ends.size)
    == if length <= longest { (length, 0) } else { (known_apart, ends) }
}
