import ./clock
import ./helpers { charted, diary }
import ./summary

fn trend_of(times: [Str]) -> List<Text> {
  lines = times.map(at => if at.is_empty() { "" } else { "awake 18:00, asleep {at}, woke 06:00" })
  trend(charted(diary(lines)).bedtimes).map(night => clock.time_text(night.at))
}

expect trend_of(["19:00", "19:00", "23:00", "19:00"]) == ["19:00", "19:00", "19:00", "19:00"]
expect trend_of(["23:50", "00:10"]) == ["00:00", "00:00"]
expect trend_of(["19:00", "", "", "", "20:00"]) == ["19:00", "20:00"]

test "a bedtime after midnight counts, though the day before has no notes" {
  expect summary.bedtime_finding(charted("2026-03-02 asleep 00:30, woke 08:00"))
    == "Bedtime: usually 00:30."
}

// From 16:00 until 01:00.
type BedMinute = Int where 16 * 60 <= it < 25 * 60
type Nights = List<BedMinute?> where it.size <= 8

test "each night that's noted has its bedtime, whatever else has notes" (nights: Nights) {
  var text = "1969-01-01 asleep 13:00, woke 14:00\n", expected = List<Bedtime>()
  for day, night in nights {
    at = night else continue
    text.add("{clock.date(day + at / 1440)} asleep {clock.time_text(at)}, woke 08:00\n")
    expected.push(Bedtime { day, at })
  }

  expect charted(text).bedtimes == expected
}

test "bedtimes stay in order when a loose end takes one away" {
  night = "asleep 19:00, woke 06:00"
  made = charted(diary(["woke 22:30, asleep 22:45, woke 06:00", night, night, night]))
  expect made.bedtimes.map(bedtime => bedtime.day) == [1, 2, 3]
}
