import ./helpers { Plan, afternoon, charted, diary, late, midday, morning, watched_days }

fn fates(lines: [Text]) -> List<Fate> { charted(diary(lines)).stories.map(story => story.fate) }
fn two_naps() -> List<Text> { watched_days(10, [morning, afternoon]) }

test "a nap fades, and is dropped on the seventh day without it" {
  expect fates(two_naps() + watched_days(2, [afternoon])) == [:continuing, :continuing]
  expect fates(two_naps() + watched_days(3, [afternoon])) == [:fading(3, 7), :continuing]
  expect fates(two_naps() + watched_days(6, [afternoon])) == [:fading(6, 7), :continuing]
  expect fates(two_naps() + watched_days(7, [afternoon])) == [:dropped(16, none), :continuing]
}

test "two naps merge into one, whichever of them is nearer to it" {
  expect fates(two_naps() + watched_days(9, [midday])) == [:dropped(16, 1), :continuing]
  expect fates(two_naps() + watched_days(9, [(630, 120)])) == [:continuing, :dropped(16, 0)]
}

test "a nap that only moves into the gap hasn't merged" {
  expect fates(two_naps() + watched_days(9, [(750, 90)])) == [:dropped(16, none), :continuing]
}

test "the last nap can be dropped too" {
  expect fates(watched_days(5, [afternoon]) + watched_days(7, [])) == [:dropped(11, none)]
}

test "a nap that nobody is there to see is never dropped" {
  afternoons: List<Text> = List.filled(30, "awake 11:00, asleep 14:00, woke 15:30, until 21:00")
  expect fates(two_naps() + afternoons) == [:out_of_sight, :continuing]
  naps_alone: List<Text> = List.filled(30, "asleep 14:00, woke 15:30")
  expect fates(two_naps() + naps_alone) == [:out_of_sight, :continuing]
}

test "a nap that jumps to another time isn't dropped" {
  expect fates(watched_days(5, [morning]) + watched_days(20, [late]))
    == [:out_of_sight, :continuing]
}

test "a nap that's only taken at weekends isn't dropped" {
  one_week = watched_days(5, [afternoon]) + watched_days(2, [morning, afternoon])
  expect fates(two_naps() + one_week + one_week) == [:fading(5, 7), :continuing]
}

test "losing some of the notes never drops a nap that's taken every day" (plans: List<Plan>) {
  // Here a plan's naps say which parts of the day anybody wrote about.
  parts = [
    "awake 06:00, asleep 09:30, woke 10:30, until 11:59",
    "awake 12:00, asleep 14:00, woke 15:30, until 16:14",
    "awake 16:15, asleep 17:00, woke 17:30, until 21:00",
  ]
  lines = plans.flat_map(plan => {
    var written = List<Text>()
    for index, part in parts {
      if plan.naps[index] { written.push(part) }
    }

    List.filled(4, written.join(", "))
  })

  told = fates(watched_days(3, [morning, afternoon, late]) + lines)
  expect told.all(fate => fate is :continuing | :out_of_sight)
}

test "a dropped nap had seven noted days without it, after its last sighting" (plans: List<Plan>) {
  lines = watched_days(3, [morning, afternoon, late])
    + plans.flat_map(plan => List.filled(3, plan.line()))
  for story in charted(diary(lines)).stories {
    :dropped(on, _) = story.fate else continue
    last_seen = story.track.sightings.map(sighting => sighting.day).max() else panic("it was seen")
    since = lines[last_seen + 1..on + 1]
    expect since.count(line => not line.is_empty() and line.count("asleep") < 3) >= 7
  }
}
