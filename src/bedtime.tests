import ./clock
import ./helpers { charted, days_in, diary }
import ./summary

fn trend_of(times: [Str]) -> List<Text> {
  lines = times.map(at => if at.is_empty() { "" } else { "awake 18:00, asleep {at}, woke 06:00" })
  trend(days_in(diary(lines))).map(night => clock.time_text(night.at))
}

expect trend_of(["19:00", "19:00", "23:00", "19:00"]) == ["19:00", "19:00", "19:00", "19:00"]
expect trend_of(["23:50", "00:10"]) == ["00:00", "00:00"]
expect trend_of(["19:00", "", "", "", "20:00"]) == ["19:00", "20:00"]

test "a bedtime after midnight counts, though the day before has no notes" {
  expect summary.bedtime_finding(charted("2026-03-02 asleep 00:30, woke 08:00"))
    == "Bedtime: usually 00:30."
}
