import ./helpers {
  Break, NapMinute, Reach, between_nights, charted, days_in, nap_like, on_day_zero,
}

fn naps(lines: [Str]) -> List<Text> { days_in(on_day_zero(lines))[0].naps.map(nap => nap.text()) }

fn bedtime(lines: [Str]) -> Text? {
  charted(on_day_zero(lines)).bedtimes
    .first_where(night => night.day == 0)
    .map(night => clock.time_text(night.at))
}

test "a short stir doesn't end a nap" {
  expect naps(["asleep 13:00, woke 13:30, asleep 13:45, woke 14:30"]) == ["13:00-14:30"]
  expect naps(["asleep 13:00, woke 13:30, asleep 13:46, woke 14:30"])
    == ["13:00-13:30", "13:46-14:30"]
}

test "a dispute doesn't split a nap, and a nap that's all disputed isn't one" {
  expect naps(["asleep 13:00, woke 15:00", "woke 13:30, asleep 14:15"]) == ["13:00-15:00"]
  expect naps(["asleep 13:00, woke 14:00", "awake 12:00, until 15:00"]) == []
}

test "a lie-in and a false start belong to the night" {
  lines = [
    "asleep 01:00, woke 06:00, asleep 06:40, woke 07:30, asleep 7pm, woke 7:40pm, asleep 8:20pm, woke 6am",
  ]
  expect naps(lines) == []
  expect bedtime(lines) == "19:00"
}

test "an evening nap isn't bedtime" {
  lines = ["asleep 19:00, woke 19:30, asleep 22:00, woke 07:00"]
  expect naps(lines) == ["19:00-19:30"]
  expect bedtime(lines) == "22:00"
}

test "bedtime may be a little after midnight" {
  expect bedtime(["awake 20:00, asleep 00:30, woke 08:00"]) == "00:30"
  expect bedtime(["awake 20:00, asleep 01:00, woke 08:00"]) == none
}

test "settling again in the night isn't taken for a bedtime that nobody noted" {
  expect bedtime(["woke 22:30, asleep 22:45, woke 06:00"]) == none
  expect bedtime(["asleep 19:00", "asleep 22:45, woke 06:00"]) == none
}

test "a near night only takes in a sleep that goes outside 07:00-19:00" (
  minute: NapMinute,
  back: Reach,
  on: Reach,
  before: Break,
  after: Break,
) {
  sleep = nap_like(minute, back, on)
  line = between_nights(sleep, before, after)
  day = days_in(on_day_zero([line]))[0]
  if (sleep.start >= 7 * 60 and sleep.end <= 19 * 60) or min(before, after) >= 60 {
    night = sleep.end + after
    expect day.naps == [sleep]
    expect bedtime([line]) == if night >= 16 * 60 { clock.time_text(night) } else { none }
  } else {
    expect day.naps == []
  }
}

test "the first of two false starts is night, if the night is within an hour" {
  lines = ["asleep 19:20, woke 19:40, asleep 19:56, woke 20:10, asleep 20:30, woke 06:30"]
  expect naps(lines) == []
  expect bedtime(lines) == "19:20"
}

test "a night isn't a nap because whoever noted it left" {
  expect naps(["asleep 19:30, until 20:30"]) == []
  expect bedtime(["asleep 19:30, until 20:30"]) == "19:30"
}

test "a night isn't a nap because most of it is disputed" {
  expect naps(["asleep 19:30, woke 06:30", "woke 20:30"]) == []
  expect naps(["asleep 01:00, woke 07:30", "asleep 06:10"]) == []
}

test "a false start or a lie-in isn't a nap because the night lacks its other end" {
  expect naps(["asleep 19:10, woke 19:40, asleep 20:00"]) == []
  expect naps(["woke 05:50, asleep 06:20, woke 07:00"]) == []
}

// How a night is written down. The last two say how far into it the dispute or the leaving comes.
type NightNotes = whole | one_end | disputed(Reach) | left(Reach)
type Dozes = List<(Break, Reach)> where it.size <= 3
type Lateness = Int where 0 <= it < 4 * 60

fn written(sleep: Span) -> Text {
  "asleep {clock.time_text(sleep.start)}, woke {clock.time_text(sleep.end)}"
}

// README.md's rule, for a sleep that's this far from the night.
fn should_be_nap(sleep: Span, from_night: Int) -> Bool {
  (sleep.start >= 7 * 60 and sleep.end <= 19 * 60) or from_night >= 60
}

test "the evening's naps are the same, however little is known of the night" (
  lateness: Lateness,
  dozes: Dozes,
  notes: NightNotes,
) {
  night = 18 * 60 + lateness
  begun = "asleep {clock.time_text(night)}"
  var lines: List<Text> = match notes {
    :whole => ["{begun}, woke 05:00"]
    :one_end => ["awake 05:00, until 05:01", begun]
    :disputed(after) => [
      "{begun}, woke 05:00",
      "woke {clock.time_text(max(night + after, 19 * 60) + 1)}",
    ]
    :left(after) => ["{begun}, until {clock.time_text(night + after + 1)}"]
  }

  var next = night, expected = List<Text>()
  for (gap, length) in dozes {
    end = min(next - gap, 21 * 60)
    doze = Span { start: end - length - 1, end }
    lines.push(written(doze))
    if should_be_nap(doze, night - doze.end) { expected.insert(0, doze.text()) }
    next = doze.start
  }

  expect naps(lines.map(line => line[..])) == expected
}

test "the morning's naps are the same, however little is known of the night" (
  lateness: Lateness,
  dozes: Dozes,
  notes: NightNotes,
) {
  night = 4 * 60 + lateness
  ended = "woke {clock.time_text(night)}"
  var lines: List<Text> = match notes {
    :whole => ["asleep 01:00, {ended}"]
    :one_end => [ended, "awake 23:00, until 23:01"]
    :disputed(before) => [
      "asleep 01:00, {ended}",
      "asleep {clock.time_text(min(night - before, 7 * 60) - 1)}",
    ]
    :left(after) => ["asleep 01:00, until {clock.time_text(61 + after)}", ended]
  }

  var previous = night, expected = List<Text>()
  for (gap, length) in dozes {
    start = max(previous + gap, 6 * 60)
    doze = Span { start, end: start + length + 1 }
    lines.push(written(doze))
    if should_be_nap(doze, doze.start - night) { expected.push(doze.text()) }
    previous = doze.end
  }

  expect naps(lines.map(line => line[..])) == expected
}

test "a sleep that was left is a nap if it's in the day, or is known to have ended in time" {
  expect naps(["asleep 17:59, until 19:00"]) == ["17:59-19:00"]
  expect naps(["asleep 17:59, until 19:01"]) == []
  expect naps(["asleep 18:30, until 18:45", "awake 20:00"]) == ["18:30-18:45"]
  expect naps(["asleep 18:30, until 18:45", "awake 20:01"]) == []
}

test "a loose end in the day isn't taken for the night" {
  expect naps(["woke 17:59", "asleep 18:30, woke 19:10"]) == ["18:30-19:10"]
  expect naps(["asleep 06:10, woke 06:40, asleep 07:00"]) == ["06:10-06:40"]
}

test "nights that have only one end count in whatever order they were written" {
  lines = List.filled_by(4, day => "{clock.date(3 - day)} asleep 19:10, woke 19:40, asleep 20:00\n")
  expect days_in(lines.join("")).all(day => day.naps == [])
}
