import ./helpers {
  Stay, afternoon, charted, days_in, diary, fates_in, morning, watched_day, watched_days,
}

// How many naps each track got.
fn sizes(lines: [Text]) -> List<Int> {
  tracks.follow(days_in(diary(lines)), 7).map(track => track.sightings.size)
}

const at_ten = (10 * 60, 45)

// Three days with a nap at 10:00 and a later one, and then days with the first, second or both.
fn close_naps(apart: Int, taken: Str) -> List<Text> {
  later = (10 * 60 + apart, 45)
  "bbb{taken}".bytes.map(which => match which {
    '1' => watched_day([at_ten])
    '2' => watched_day([later])
    else => watched_day([at_ten, later])
  })
}

test "two naps within three hours become the one that had most of seven days without the other" {
  expect sizes(close_naps(180, "1212121" + "2")) == [8, 6]
  expect sizes(close_naps(180, "2222111" + "1")) == [6, 8]
  expect sizes(close_naps(181, "1212121" + "2")) == [7, 7]
  expect sizes(close_naps(180, "112121" + "2")) == [7, 6]
}

test "two naps that became one are two again after a day with both" {
  expect sizes(close_naps(180, "1212121" + "b2")) == [8, 8]
}

test "a nap isn't taken over across another, or by one that nobody watched that day" {
  expect sizes(close_naps(180, "1212121") + ["slept 13:00-13:45"]) == [7, 7]
  between = (690, 30)
  last = (780, 45)
  one_or_other = List.filled_by(10, day => {
    watched_day(if day % 2 == 0 { [at_ten, between] } else { [between, last] })
  })

  expect sizes(watched_days(3, [at_ten, between, last]) + one_or_other) == [8, 13, 8]
}

// How much later than 11:00 a nap starts, on each day of the week.
type Lateness = Int where 0 <= it <= 170
type NapWeek = [Lateness; 7]

// What the child had before: two naps, one that was briefly broken in two, or one far from another.
type Past = two_naps | broken_nap | moved_nap

test "a child with one nap a day has just one still taken, however its time varies" (
  past: Past,
  starts: NapWeek,
  has_late_nap: Bool,
) {
  also: List<(Int, Int)> = if has_late_nap { [(1110, 30)] } else { [] }
  before = match past {
    :two_naps => watched_days(7, [morning, afternoon] + also)
    :broken_nap =>
      watched_days(7, [(750, 120)] + also) + watched_days(3, [(750, 45), (825, 45)] + also)
    :moved_nap => watched_days(4, [(600, 90)] + also) + watched_days(4, [(840, 90)] + also)
  }

  told =
    fates_in(before + List.filled_by(49, day => watched_day([(660 + starts[day % 7], 90)] + also)))
  expect told.count(fate => fate == :continuing) == 1 + also.size
  expect told.size == 2 + also.size

  // Two naps that never shared a day may be one that moved, so neither is dropped.
  expect told.any(fate => if past == :moved_nap {
    fate == :out_of_sight
  } else {
    fate is :dropped(_, _)
  })
}

// Which of two close naps were written about on a day when both were taken.
type Noted = both | first_only | second_only
type NotedDays = List<(Noted, Stay)> where it.size <= 8

test "two close naps aren't taken for one just because they're noted on different days" (
  later: NotedDays,
) {
  both = watched_day([(600, 45), (750, 45)])
  lines: List<Text> = later.flat_map(((noted, count)) => {
    List.filled(count, match noted {
      :both => both
      :first_only => "awake 06:00, slept 10:00-10:45, until 12:30, awake 13:15, until 21:00"
      :second_only => "awake 06:00, until 10:00, awake 10:45, slept 12:30-13:15, until 21:00"
    })
  })

  stories = charted(diary(List.filled(3, both) + lines)).stories
  expect stories.size == 2
  for story in stories {
    expect story.absences == []
    expect story.track.sightings.all(seen => seen.nap == story.track.sightings[0].nap)
  }
}
