// What's usual for a nap.
import ./clock { Span }
import ./gone_or_moved { OtherNaps }

// A habit is judged by this many of the latest sightings, so that one odd day doesn't move it.
pub const memory = 5

// After this many days, a habit says nothing about what the child should be doing.
pub const lifetime = 60

// A nap on one day, with its times counted from that day's midnight.
pub data Sighting { day: Int, nap: Span, others: OtherNaps }

pub data Habit {
  last_day: Int,
  usual: Span,
  others: List<OtherNaps>,  // one for each of the latest sightings
}

pub fn Habit.new(sightings: [Sighting]) -> Habit {
  require sightings.size > 0
  claim result.last_day == sightings[sightings.size - 1].day
  claim result.others == sightings.last_items(5).map(sighting => sighting.others)

  Habit {
    last_day: sightings[sightings.size - 1].day,
    usual: usual_time(sightings),
    others: sightings.last_items(memory).map(sighting => sighting.others),
  }
}

pub fn usual_time(sightings: [Sighting]) -> Span { typical(sightings.last_items(memory)) }

pub fn typical(sightings: [Sighting]) -> Span {
  Span {
    start: median(sightings.map(sighting => sighting.nap.start)),
    end: median(sightings.map(sighting => sighting.nap.end)),
  }
}

pub fn median(minutes: [Int]) -> Int {
  require minutes.size > 0

  in_order = minutes.sorted()
  (in_order[(minutes.size - 1) / 2] + in_order[minutes.size / 2]) / 2
}

expect median([9, 1, 4]) == 4
expect median([9, 1, 4, 2]) == 3
