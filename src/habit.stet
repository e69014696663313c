// What's usual for a nap.
import ./clock { Span }

// A habit is judged by this many of the latest sightings, so that one odd day doesn't move it.
pub const memory = 5

// After this many days, a habit says nothing about what the child should be doing.
pub const lifetime = 60

// The other naps on a day that had this one. A patchy day shows too few, so `unwatched` has the
// usual times of the regular naps that may have been taken with nobody to see.
pub data OtherNaps { seen: List<Span>, unwatched: List<Span> = [] }

// A nap on one day, with its times counted from that day's midnight.
pub data Sighting { day: Int, nap: Span, others: OtherNaps }

pub data Habit {
  last_day: Int,
  usual: Span,
  others: List<OtherNaps>,     // one for each of the latest sightings
  turns_lost: List<Int> = [],  // later days whose naps are all known to be other ones
}

pub fn Habit.new(sightings: [Sighting], turns_lost: [Int] = []) -> Habit {
  require sightings.size > 0
  claim result.last_day == sightings[sightings.size - 1].day
  claim result.others == sightings.last_items(5).map(sighting => sighting.others)

  recent = sightings.last_items(memory)
  Habit {
    last_day: sightings[sightings.size - 1].day,
    usual: typical(recent),
    others: recent.map(sighting => sighting.others),
    turns_lost,
  }
}

pub fn typical(sightings: [Sighting]) -> Span {
  Span {
    start: median(sightings.map(sighting => sighting.nap.start)),
    end: median(sightings.map(sighting => sighting.nap.end)),
  }
}

pub fn median(minutes: [Int]) -> Int {
  require minutes.size > 0

  in_order = minutes.sorted()
  (in_order[(minutes.size - 1) / 2] + in_order[minutes.size / 2]) / 2
}

expect median([9, 1, 4]) == 4
expect median([9, 1, 4, 2]) == 3
