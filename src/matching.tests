test "the best single pair gives way to two that are better together" {
  expect best_pairs([[5, 0], [6, 4]], 2)
    == [Pair { expected: 0, actual: 0 }, Pair { expected: 1, actual: 1 }]
}

expect best_pairs([[0, -3]], 2) == []
expect best_pairs([], 2) == []

// Tries every way of giving each expected nap a later nap than the last one got, or none.
fn most_by_search(gains: [List<Int>], first_free: Int) -> Int {
  row = gains.first() else return 0
  var most = most_by_search(gains[1..], first_free)
  for actual in first_free..row.size {
    most = max(most, row[actual] + most_by_search(gains[1..], actual + 1))
  }

  most
}

type Gain = Int where -3 <= it <= 9
type Count = Int where 0 <= it <= 4

test "no other matching gains more" (grid: [[Gain; 4]; 4], expected: Count, actual: Count) {
  gains = List.filled_by(expected, row => List.filled_by(actual, column => Int(grid[row][column])))
  gained = best_pairs(gains, actual).map(pair => gains[pair.expected][pair.actual])
  expect gained.all(gain => gain > 0)
  expect gained.sum() == most_by_search(gains, 0)
}
