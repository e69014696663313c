import ./helpers {
  Plan, afternoon, days_in, diary, late, midday, morning, watched_day, watched_days,
}

fn tracks_in(lines: [Text]) -> List<Track> { follow(days_in(diary(lines)), 7) }
fn sizes(lines: [Text]) -> List<Int> { tracks_in(lines).map(track => track.sightings.size) }

test "naps keep their tracks as they drift, even into each other's old times" {
  lines = List.filled_by(50, day => watched_day([(540 + day * 5, 60), (780 + day * 5, 90)]))
  found = tracks_in(lines)
  expect found.map(track => track.sightings.size) == [50, 50]
  expect found[0].sightings.all(sighting => sighting.nap.length() == 60)
}

test "a day that lacks its first nap doesn't shift the others" {
  three = watched_days(4, [morning, afternoon, late])
  expect sizes(three + watched_days(1, [afternoon, late]) + three) == [8, 9, 9]
}

test "a doze in the car is a one-off" {
  usual = watched_days(4, [afternoon])
  found = tracks_in(usual + watched_days(1, [(12 * 60, 20), afternoon]) + usual)
  expect found.map(track => track.is_regular()) == [true, false]
  expect found[0].sightings.size == 9
}

test "a distant nap only continues a track if the child is known to have missed the usual time" {
  usual = watched_days(4, [midday])
  expect sizes(usual + watched_days(1, [(930, 35)])) == [5]
  expect sizes(usual + ["asleep 15:30, woke 16:05"]) == [4, 1]
}

test "a one-off doesn't take a nap from a regular track" {
  lines = watched_days(4, [afternoon]) + watched_days(1, [(12 * 60, 60), afternoon])
  expect sizes(lines + watched_days(3, [midday])) == [8, 1]
}

test "a track carries on over days without notes, for two months" {
  usual = watched_days(3, [afternoon])
  expect sizes(usual + List.filled(59, "") + usual) == [6]
  expect sizes(usual + List.filled(60, "") + usual) == [3, 3]
}

test "a track ends once its nap is dropped, and not before" {
  usual = watched_days(3, [afternoon])
  expect sizes(usual + watched_days(6, []) + usual) == [6]
  expect sizes(usual + watched_days(7, []) + usual) == [3, 3]
}

test "every nap is on one track, and no track has two in a day" (plans: List<Plan>) {
  calendar = days_in(diary([watched_day([morning])] + plans.map(plan => plan.line())))
  found = follow(calendar, 3)
  tracked = found.flat_map(track => track.sightings.map(seen => (seen.day, seen.nap.start)))
  expect tracked.sorted() == calendar.flat_map(day => day.naps.map(nap => (day.number, nap.start)))
  for track in found {
    for index in 1..track.sightings.size {
      expect track.sightings[index - 1].day < track.sightings[index].day
    }
  }
}

test "a nap that moves keeps its track, though a false start takes its old time" {
  usual = watched_days(3, [(18 * 60 + 30, 40)])
  moved =
    "awake 06:00, asleep 17:20, woke 18:00, asleep 19:00, woke 19:30, asleep 20:00, woke 23:59"
  expect sizes(usual + [moved]) == [4]
}

test "a nap that nobody watches stays current for two months" {
  calendar = days_in(diary(watched_days(3, [afternoon])))
  [track] = follow(calendar, 7) else panic("there's one nap")
  expect [-1, 0, 62, 63].map(day => track.is_current(day, calendar)) == [false, true, true, false]
}

test "a day without a nap has its usual time as of then, and not a later one" {
  lines = [""] + watched_days(3, [afternoon]) + [""] + watched_days(5, [midday])
  [track] = tracks_in(lines) else panic("there's one nap")
  expect [0, 4, 5, 10].map(day => track.time_on(day).start) == [840, 840, 720, 720]
}

test "a one-off is forgotten after a week, or after as many missed days as drop a nap" {
  once = watched_days(1, [afternoon])
  expect sizes(once + List.filled(6, "") + once) == [2]
  expect sizes(once + List.filled(7, "") + once) == [1, 1]
  expect follow(days_in(diary(once + watched_days(2, []) + once)), 3).size == 1
  expect follow(days_in(diary(once + watched_days(3, []) + once)), 3).size == 2
}
