import ./helpers { diary, merged }

test "rows start at the first hour of the morning that's clear of sleep" {
  timeline = merged(diary(["asleep 19:00, woke 07:10", "asleep 07:50, woke 08:30"]))
  expect [3, 7, 8, 9].map(start => cuts(timeline, start)) == [1, 1, 1, 0]
  expect best_start(timeline) == 9
}

test "a sleep that ends on the hour isn't cut by it" {
  expect best_start(merged(diary(["asleep 19:00, woke 07:00"]))) == 7
}

test "a child who sleeps by day gets rows that start in the evening" {
  expect best_start(merged(diary(["asleep 04:00, woke 18:30"]))) == 19
}

test "a row is named for the day that holds most of it" {
  timeline = merged(diary(["", "asleep 19:00, woke 07:00"]))
  expect cut(timeline, 12).map(row => row.day()) == [1]
  expect cut(timeline, 13).map(row => row.day()) == [2]
  expect cut(timeline, 0).map(row => row.minutes_asleep()) == [300, 420]
}

test "days without notes get rows, unless there are more than a month of them" {
  nap = "asleep 13:00, woke 14:00"
  expect cut(merged("1970-01-01 {nap}\n1970-02-02 {nap}"), 7).size == 33
  expect cut(merged("1970-01-01 {nap}\n1970-02-03 {nap}"), 7).map(row => row.day()) == [0, 33]
  expect cut(merged(""), 7) == []
}

type Small = Int where -30 <= it <= 30

test "the rows hold every agreed minute of sleep, once" (
  samples: List<(Small, u8, Bool)>,
  start: Hour,
) {
  reports = samples.first_items(8).map(((at, length, is_asleep)) => {
    Report { span: Span { start: at * 170, end: at * 170 + Int(length) * 3 }, is_asleep }
  })

  var asleep = Set<Int>(), awake = Set<Int>()
  for report in reports {
    edit minutes = if report.is_asleep { asleep } else { awake }
    for minute in report.span.start..report.span.end { minutes.add(minute) }
  }

  rows = cut(timeline.merge(reports), start)
  expect rows.sum(row => row.minutes_asleep()) == asleep.difference(awake).size
  for index in 1..rows.size { expect rows[index].day() == rows[index - 1].day() + 1 }
}
