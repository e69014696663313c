import ./clock
import ./helpers { days_in, diary }

fn trend_of(times: [Str]) -> List<Text> {
  lines = times.map(at => if at.is_empty() { "" } else { "awake 18:00, asleep {at}, woke 06:00" })
  trend(days_in(diary(lines))).map(night => clock.time_text(night.at))
}

expect trend_of(["19:00", "19:00", "23:00", "19:00"]) == ["19:00", "19:00", "19:00", "19:00"]
expect trend_of(["23:50", "00:10"]) == ["00:00", "00:00"]
expect trend_of(["19:00", "", "", "", "20:00"]) == ["19:00", "20:00"]
