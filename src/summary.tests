import ./helpers { afternoon, charted, diary, midday, morning, watched_days }

fn findings(after_two_naps: [Text]) -> List<Text> {
  lines = watched_days(10, [morning, afternoon]) + after_two_naps
  text(charted(diary(lines))).lines().first_items(3).map(line => "{line}")
}

expect findings(watched_days(9, [midday])) == [
  "Nap A: usually 09:30-10:30. Dropped, merging into Nap B: last seen 10 Jan 1970, confirmed 17 Jan 1970.",
  "Nap B: moved from 14:00-15:30 to 12:00-14:10. Still taken.",
  "Bedtime: not recorded.",
]

expect findings(watched_days(4, [afternoon]))[0]
  == "Nap A: usually 09:30-10:30. Fading: missed on 4 of the last 7 days that could tell."

expect findings(List.filled_by(9, _ => "asleep 14:00, woke 15:30"))[0]
  == "Nap A: usually 09:30-10:30. Last seen 10 Jan 1970, but the notes don't show that it was dropped."

expect findings(List.filled_by(20, day => "asleep 19:{10 + 2 * day}, woke 06:00"))[2]
  == "Bedtime: 19:13 at first and 19:45 lately, drifting between 19:13 and 19:45."

expect [0, 25, 26].map(index => nap_name(index)) == ["Nap A", "Nap Z", "Nap A2"]
