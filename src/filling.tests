import ./helpers { notes_in, on_day_zero }
import ./timeline { State }

// The stretches of the first two days that are in a state.
fn times_in(state: State, files: [Str]) -> Text {
  timeline = join(notes_in(files)).merged()
  minutes = List.filled_by(2880, start => Span { start, end: start + 1 })
  runs = stretches.unite(minutes.filter(minute => timeline.at(minute.start) == state))
  runs.map(run => run.text()).join(" ")
}

fn filled(files: [Str]) -> Text { times_in(:filled, files) }
fn daycare(lines: [Str]) -> Text { on_day_zero(lines) + "hours mon-fri 08:00-16:30\n" }
fn all_day(lines: [Str]) -> Text { on_day_zero(lines) + "hours mon-fri 06:00-22:00\n" }

test "hours count only with both ends of a sleep inside them, on one of their file's lines" {
  expect filled([daycare(["slept 08:00-09:00"])]) == "09:00-16:30"
  expect filled([daycare(["slept 15:00-16:30"])]) == "08:00-15:00"
  expect filled([daycare(["slept 07:59-09:00", "slept 15:00-16:31"])]) == ""
  expect filled([daycare(["asleep 12:00", "woke 13:00"])]) == ""
  expect filled([daycare(["asleep 12:00, awake 13:00"])]) == ""
  expect filled([daycare(["asleep 12:00, until 12:30, woke 13:00"])]) == ""
  expect filled([daycare([]), on_day_zero(["slept 12:00-13:00"])]) == ""
}

test "the sleep has to be within 07:00-19:00, though the hours needn't" {
  expect filled([all_day(["slept 07:00-19:00"])]) == "06:00-07:00 19:00-22:00"
  expect filled([all_day(["slept 06:59-08:00", "slept 18:00-19:01"])]) == ""
}

test "a sleep counts for its own day, and for all of that day's stretches" {
  text = "hours fri 8am-12pm\nhours fri 2pm-3pm\n1970-01-01 slept 19:30-06:30, slept 09:00-10:00"
  expect filled([text]) == "10:00-12:00 14:00-15:00"
}

test "nothing is filled for 14 hours after a falling asleep, or before a waking" {
  nap = daycare(["slept 12:00-13:00"])
  expect filled([nap, "1969-12-31 asleep 19:30\n1970-01-02 woke 05:00"])
    == "09:30-12:00 13:00-15:00"
  expect filled([nap, on_day_zero(["asleep 14:00, until 14:10", "awake 16:00"])])
    == "08:00-12:00 13:00-14:00 16:00-16:30"
}

test "an entry at the same minute is neither next nor previous" {
  expect filled([daycare(["slept 12:00-13:00"]), on_day_zero(["woke 12:00", "asleep 13:00"])]) == ""
  expect filled([daycare(["slept 09:00-10:00, until 11:00", "awake 11:00"])]) == "08:00-09:00"
}

test "leaving early or coming late matters only in its own stretch, and its own file" {
  early = "awake 07:00, until 07:59"
  expect filled([daycare([early, "slept 12:00-13:00", "awake 16:30"])]) == "08:00-12:00 13:00-16:30"
  expect filled([daycare(["awake 07:00, until 08:00", "slept 12:00-13:00", "awake 16:29"])])
    == "16:29-16:30"
  expect filled([daycare(["slept 12:00-13:00"]), on_day_zero(["awake 14:00, until 15:00"])])
    == "08:00-12:00 13:00-14:00 15:00-16:30"
}

fn denied(lines: [Str]) -> Text {
  times_in(:disputed, [all_day(["no naps"]), on_day_zero(lines)])
}

test "'no naps' disputes a whole run of sleep that's inside the hours, and no part of another" {
  expect denied(["slept 07:00-08:00", "asleep 18:00", "woke 19:00"]) == "07:00-08:00 18:00-19:00"
  expect denied(["slept 06:59-08:00", "slept 18:00-19:01"]) == ""
  expect denied(["slept 17:00-18:00", "slept 18:00-20:00"]) == ""
  expect denied(["slept 17:00-17:59", "slept 18:00-20:00"]) == "17:00-17:59"
  expect denied(["slept 18:00-18:55", "slept 18:00-19:05"]) == "18:55-19:05"
  expect denied(["asleep 13:00, until 13:30"]) == "13:00-13:30"
  expect times_in(:disputed, [daycare(["no naps", "slept 1pm-2pm"])]) == "13:00-14:00"
}

test "time that only a stray event disputes doesn't lengthen a run" {
  expect denied(["slept 13:00-14:00, until 21:00", "woke 20:00"]) == "13:00-20:00"
}

test "'no naps' ends no sleep" {
  expect filled([daycare(["no naps"])]) == "08:00-16:30"
  expect filled([daycare(["no naps"]), "1969-12-31 asleep 19:30"]) == "09:30-16:30"
  expect times_in(:asleep, [daycare(["asleep 07:00", "no naps", "woke 17:00"])]) == "07:00-17:00"
}
