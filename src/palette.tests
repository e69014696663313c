import ./helpers { afternoon, charted, diary, morning, watched_days }

fn chosen_for(days: [(Int, Int)]) -> List<Int> {
  choose(days.map(((first, last)) => Period { first, last }))
}

test "a color is free from the day after its nap's last" {
  lasting = List.filled(7, (0, 99))
  expect chosen_for(lasting + [(0, 5), (6, 9), (10, 10)]) == [0, 1, 2, 3, 4, 5, 6, 7, 7, 7]
}

test "of the free colors, a nap takes the one that's been free for longest" {
  expect chosen_for(List.filled_by(8, nth => (0, 8 - nth)) + [(20, 30), (20, 30)])[8..] == [7, 6]
}

test "a ninth nap at once shares the color that's free soonest" {
  expect chosen_for(List.filled_by(8, nth => (0, 20 - nth)) + [(5, 30), (15, 30)])[8..] == [7, 6]
}

test "a period ends at the last sighting or the last outline, whichever is later" {
  both = watched_days(3, [morning, afternoon])
  lines = both + watched_days(2, [morning]) + both + watched_days(9, [afternoon])
  expect charted(diary(lines)).stories.map(story => period_of(story))
    == [Period { first: 0, last: 14 }, Period { first: 0, last: 16 }]
}
