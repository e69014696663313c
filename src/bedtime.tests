import ./clock
import ./helpers { charted, diary }
import ./summary

fn trend_of(times: [Str]) -> List<Text> {
  lines = times.map(at => if at.is_empty() { "" } else { "awake 18:00, asleep {at}, woke 06:00" })
  trend(charted(diary(lines)).bedtimes).map(night => clock.time_text(night.at))
}

expect trend_of(["19:00", "19:00", "23:00", "19:00"]) == ["19:00", "19:00", "19:00", "19:00"]
expect trend_of(["23:50", "00:10"]) == ["00:00", "00:00"]
expect trend_of(["19:00", "", "", "", "20:00"]) == ["19:00", "20:00"]

test "a bedtime after midnight counts, though the day before has no notes" {
  expect summary.bedtime_finding(charted("2026-03-02 asleep 00:30, woke 08:00"))
    == "Bedtime: usually 00:30."
}

// From 16:00 until 01:00.
type BedMinute = Int where 16 * 60 <= it < 25 * 60
type Nights = List<BedMinute?> where it.size <= 8

test "each night that's noted has its bedtime, whatever else has notes" (nights: Nights) {
  var text = "1969-01-01 asleep 13:00, woke 14:00\n", expected = List<Bedtime>()
  for day, night in nights {
    at = night else continue
    text.add("{clock.date(day + at / 1440)} asleep {clock.time_text(at)}, woke 08:00\n")
    expected.push(Bedtime { day, at })
  }

  expect charted(text).bedtimes == expected
}

test "bedtimes stay in order when a loose end takes one away" {
  night = "asleep 19:00, woke 06:00"
  made = charted(diary(["woke 22:30, asleep 22:45, woke 06:00", night, night, night]))
  expect made.bedtimes.map(bedtime => bedtime.day) == [1, 2, 3]
}

// Each is a time awake and then a doze, which one of two people saw and the other says didn't
// happen.
type Short = Int where 1 <= it <= 30
type Dozes = List<(Short, Short)> where it.size <= 4

test "a night keeps its bedtime exactly if at most 30 minutes of its evening are disputed" (
  at: BedMinute,
  dozes: Dozes,
  lag: Short?,
) {
  // The two may also differ on when the night began, and both see it begin again at 03:00.
  rest = "woke 02:00, asleep 03:00, woke 08:00"
  var start = at - (lag else 0), disputed = max(at - max(start, 18 * 60), 0)
  var seen = "asleep {clock.time_text(start)}, {rest}"
  for (gap, length) in dozes {
    end = start - gap
    start = end - length
    seen = "asleep {clock.time_text(start)}, woke {clock.time_text(end)}, {seen}"
    disputed += max(end - max(start, 18 * 60), 0)
  }

  made = charted("""
    1970-01-01 awake 11:00, {seen}
    1970-01-01 awake 11:00, asleep {clock.time_text(at)}, {rest}
    1970-01-02 asleep 19:00, woke 06:00
    """)
  next_night = Bedtime { day: 1, at: 19 * 60 }
  expect made.bedtimes
    == if disputed <= 30 { [Bedtime { day: 0, at }, next_night] } else { [next_night] }
}

test "no later sleep stands in for a bedtime that's disputed" {
  night = "woke 21:00, asleep 22:00, woke 06:00"
  lines = ["asleep 19:00, {night}", "awake 18:00, asleep 19:31, {night}"]
  expect charted(lines.map(line => "1970-01-01 {line}\n").join("")).bedtimes == []
}

test "a dispute after bedtime leaves it alone" {
  expect charted(
    "1970-01-01 asleep 19:00, woke 06:00\n1970-01-01 woke 21:00, asleep 23:00"
  ).bedtimes == [Bedtime { day: 0, at: 19 * 60 }]
}
