// Chooses each regular nap's color, so that naps of the same period can be told apart.
import ./fates { Story }

const nap_colors: List<Text> = [
  "#e2703a", "#1f9e89", "#c05c9e", "#3d9ad6", "#9a8514", "#8a63d2", "#a3121f", "#1c6b1c",
]

// The days from a nap's first sighting to its last sighting or outline, including both.
pub data Period { first: Int, last: Int } where first <= last

// The stories have to be in the order that they began.
pub fn colors_of(stories: [Story]) -> List<Text> {
  choose(stories.map(story => period_of(story))).map(color => nap_colors[color])
}

fn period_of(story: Story) -> Period {
  last_seen = story.track.habit().last_day
  last_missed = story.absences.last()?.day else last_seen
  Period { first: story.track.sightings[0].day, last: max(last_seen, last_missed) }
}

spec fn is_current(periods: [Period], nap: Int, day: Int) -> Bool {
  0 <= nap < periods.size and periods[nap].first <= day <= periods[nap].last
}

// How many periods a day is in.
spec fn crowd(periods: [Period], day: Int) -> Int {
  range_list(0, periods.size).count(nap => is_current(periods, nap, day))
}

// Returns positions among the colors. Each nap takes a new color while there is one, and after that
// the one that has been free for longest.
fn choose(periods: [Period]) -> List<Int> {
  require periods.map(period => period.first).is_sorted()
  claim result.size == periods.size
  claim every index, color in result { 0 <= color < 8 and (index >= 8 or color == index) }

  // Two naps that share a day differ, unless the later one began on a day with over eight.
  claim every later in 0..periods.size {
    every earlier in 0..later {
      if periods[later].first <= periods[earlier].last and result[earlier] == result[later] {
        crowd(periods, periods[later].first) > 8
      }
    }
  }

  // For each color in use, `holders` has the nap that keeps it longest.
  var chosen = List<Int>(), holders = List<Int>()
  for index, period in periods {
    invariant chosen.size == index and holders.size == min(index, 8)
    invariant every color, holder in holders { 0 <= holder < index and chosen[holder] == color }
    invariant every nap, color in chosen { periods[nap].last <= periods[holders[color]].last }

    if holders.size < nap_colors.size {
      chosen.push(holders.size)
      holders.push(index)
      continue
    }

    color = holders.find_min_by(holder => periods[holder].last) else panic("there are colors")
    prove if period.first <= periods[holders[color]].last { crowd(periods, period.first) > 8 } by {
      all_are_counted(periods, holders + [index], period.first)
    }

    if period.last > periods[holders[color]].last { holders[color] = index }
    chosen.push(color)
  }

  chosen
}

proof fn all_are_counted(periods: [Period], naps: [Int], day: Int) {
  require naps.all_distinct(nap => nap)
  require every nap in naps { is_current(periods, nap, day) }
  claim crowd(periods, day) >= naps.size

  all_naps = range_list(0, periods.size)
  current = all_naps.filter(nap => is_current(periods, nap, day))
  prove every nap in naps { current.has(nap) } by { prove all_naps[nap] == nap }

  pigeonhole(naps, nap => nap, current)
}
