import ./helpers { days_in, diary, watched_day, watched_days }

// How many naps each track got.
fn sizes(lines: [Text]) -> List<Int> {
  tracks.follow(days_in(diary(lines)), 7).map(track => track.sightings.size)
}

const at_ten = (10 * 60, 45)

// Three days with a nap at 10:00 and a later one, and then days with the first, second or both.
fn close_naps(apart: Int, taken: Str) -> List<Text> {
  later = (10 * 60 + apart, 45)
  "bbb{taken}".bytes.map(which => match which {
    '1' => watched_day([at_ten])
    '2' => watched_day([later])
    else => watched_day([at_ten, later])
  })
}

test "two naps within three hours become the one that had most of seven days without the other" {
  expect sizes(close_naps(180, "1212121" + "2")) == [8, 6]
  expect sizes(close_naps(180, "2222111" + "1")) == [6, 8]
  expect sizes(close_naps(181, "1212121" + "2")) == [7, 7]
  expect sizes(close_naps(180, "112121" + "2")) == [7, 6]
}

test "two naps that became one are two again after a day with both" {
  expect sizes(close_naps(180, "1212121" + "b2")) == [8, 8]
}

test "a nap isn't taken over across another, or by one that nobody watched that day" {
  expect sizes(close_naps(180, "1212121") + ["slept 13:00-13:45"]) == [7, 7]
  between = (690, 30)
  last = (780, 45)
  one_or_other = List.filled_by(10, day => {
    watched_day(if day % 2 == 0 { [at_ten, between] } else { [between, last] })
  })

  expect sizes(watched_days(3, [at_ten, between, last]) + one_or_other) == [8, 13, 8]
}
