// Matches one day's naps to the naps that were expected, without changing their order.

pub data Pair { expected: Int, actual: Int }

// `gains[e][a]` is what it's worth to match expected nap e with actual nap a. Returns the pairs
// that gain the most together. A pair that gains nothing is never made.
pub fn best_pairs(gains: [List<Int>], actual_count: Size) -> List<Pair> {
  // No nap is in two pairs, and pairs don't cross.
  claim is_in_order(result)
  claim every pair in result {
    0 <= pair.expected < gains.size and 0 <= pair.actual < actual_count
  }

  best = best_totals(gains, actual_count)
  var pairs = List<Pair>(), expected = 0, actual = 0
  while expected < gains.size and actual < actual_count {
    if best[expected][actual] == best[expected + 1][actual] {
      expected += 1
    } else if best[expected][actual] == best[expected][actual + 1] {
      actual += 1
    } else {
      pairs.push(Pair { expected, actual })
      expected += 1
      actual += 1
    }
  }

  pairs
}

spec fn is_in_order(pairs: [Pair]) -> Bool {
  every later in 0..pairs.size {
    every earlier in 0..later {
      pairs[earlier].expected < pairs[later].expected
        and pairs[earlier].actual < pairs[later].actual
    }
  }
}

// Entry [e][a] is the most that can be gained from expected nap e and actual nap a onward.
fn best_totals(gains: [List<Int>], actual_count: Size) -> List<List<Int>> {
  var best = List.filled(gains.size + 1, List.filled(actual_count + 1, 0))
  for expected in reverse 0..gains.size {
    for actual in reverse 0..actual_count {
      skipping = max(best[expected + 1][actual], best[expected][actual + 1])
      best[expected][actual] =
        max(skipping, gains[expected][actual] + best[expected + 1][actual + 1])
    }
  }

  best
}
