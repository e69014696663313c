import ./clock { Span }
import ./gone_or_moved { OtherNaps }
import ./helpers { afternoon, days_in, diary, late, on_day_zero, watched_day, watched_days }

// A morning nap, from 09:30 to 10:30, that was one of two until yesterday.
const morning_nap = Habit {
  last_day: -1,
  usual: Span { start: 570, end: 630 },
  others: [OtherNaps { seen: [Span { start: 840, end: 930 }] }],
}

fn counts(lines: [Str]) -> Bool { is_missed(days_in(on_day_zero(lines))[0], morning_nap) }

test "the nap's usual time, and an hour each side, has to be watched" {
  expect counts(["awake 08:40, until 19:00"])
  expect not counts(["awake 08:41, until 19:00"])
  expect not counts(["awake 06:00, until 11:19", "awake 11:30, until 19:00"])
}

test "a day counts against a nap only if most of its daytime is known" {
  expect counts(["awake 08:00, until 16:00"])
  expect not counts(["awake 08:00, until 15:59"])
}

test "a nap that one person reports and another denies isn't missed" {
  expect not counts(["awake 06:00, until 19:00", "asleep 09:30, woke 10:00"])
}

test "a day with as many naps as before doesn't count" {
  expect counts([watched_day([afternoon])])
  expect not counts([watched_day([afternoon, late])])
}

test "days without notes neither count nor start the count again" {
  without = watched_days(2, [afternoon])
  calendar = days_in(diary(without + List.filled(10, "") + without))
  expect missed_days(calendar, morning_nap) == [0, 1, 12, 13]
  expect drop_day(calendar, morning_nap, 3) == 12
  expect drop_day(calendar, morning_nap, 5) == none
}
