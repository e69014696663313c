// Decides which of the open tracks each of a day's naps goes on, in two steps. Each nap is first
// matched to a track by its time and length. That alone would keep two tracks going for ever on one
// nap whose time varies, so where two naps have become one, the survivor then takes the other's.
import ./clock { Span }
import ./days { Day }
import ./matching
import ./tracks { Track }
import ./watching

// How far a nap can be from the usual one and still be the same nap: see `distance`.
const regular_reach = 200
const one_off_reach = 150

// If nobody was watching at the usual time, the nap may have been taken then, so a distant one is
// no match.
const unwatched_reach = 120

// A regular nap has the first call on anything within its reach.
const regular_weight = 8

// A nap that's cut short or runs long is still the same nap, so its length says much less than its
// time does. This many minutes of length count as one minute of time.
const length_per_minute = 4

// Between two tracks that fit alike, the one seen lately wins. The cost is small, and stops growing
// after a week, so that a long break in the notes doesn't put a nap out of reach.
const minutes_per_day_unseen = 2
const most_days_unseen = 7

// Two regular naps that are this close have become one, once this many days had just one of them.
const furthest_to_become_one = 3 * clock.hour
const days_to_become_one = 7

// For each of a day's naps, its track's position among the open ones, or none if it begins a track.
pub type Placement { pub readonly track_of_nap: List<Int?> }
  // No track gets two of the naps.
  claim every later in 0..@track_of_nap.size {
    every earlier in 0..later {
      @track_of_nap[later] is none or @track_of_nap[earlier] != @track_of_nap[later]
    }
  }

pub spec fn Placement.fits(self, day: Day, open: [Track]) -> Bool {
  @track_of_nap.size == day.naps.size and every own in @track_of_nap {
    if own is some(index) { 0 <= index < open.size }
  }
}

// The open tracks have to be in the order of their usual times. `lately` has the days before this.
pub fn place(day: Day, open: [Track], lately: [Day]) -> Placement {
  claim result.fits(day, open)

  var placement = best_matches(day, open)
  placement.give_naps_to_survivors(day, open, lately)
  placement
}

fn best_matches(day: Day, open: [Track]) -> Placement {
  claim result.fits(day, open)

  usual_times = open.filter_map(track => if track.is_regular() { track.usual() } else { none })
  at_stake = usual_times.filter(usual => not day.has_possible_nap(usual))
  gains = open.map(track => day.naps.map(nap => gain(track, day, nap, at_stake)))
  var track_of_nap: List<Int?> = List.filled(day.naps.size, none)
  pairs = matching.best_pairs(gains, day.naps.size)
  for done, pair in pairs {
    invariant every own in track_of_nap {
      if own is some(index) {
        any earlier in pairs[..done] { index == earlier.expected }
      }
    }

    track_of_nap[pair.actual] = pair.expected
  }

  Placement { track_of_nap }
}

// How good a match a nap is for a track. `at_stake` has the usual times of the regular naps that no
// possible nap can stand for.
fn gain(track: Track, day: Day, nap: Span, at_stake: [Span]) -> Int {
  usual = track.usual()

  // A track that may have had its own nap mustn't take another's, which would then look missed.
  if day.has_possible_nap(usual) and at_stake.any(other => nap.overlaps(other)) { return 0 }
  away = distance(nap, usual, days_unseen: day.number - track.last_day())
  if not day.states[usual.middle()].is_known and away > unwatched_reach { return 0 }
  if track.is_regular() { (regular_reach - away) * regular_weight } else { one_off_reach - away }
}

// How far a nap is from a track's usual one, roughly in minutes.
fn distance(nap: Span, usual: Span, days_unseen: Int) -> Int {
  (nap.middle() - usual.middle()).abs()
    + (nap.length() - usual.length()).abs() / length_per_minute
    + minutes_per_day_unseen * min(days_unseen, most_days_unseen)
}

// A survivor takes a nap only if it has none of its own. If two could, the earlier in the day does.
fn Placement.give_naps_to_survivors(edit self, day: Day, open: [Track], lately: [Day]) {
  proved require @fits(day, open)
  claim @fits(day, open)

  for position, nap in day.naps {
    matched = @track_of_nap[position] else continue
    for index, track in open {
      if not @track_of_nap.has(index) and takes_over(track, open[matched], nap, day, lately) {
        @track_of_nap[position] = index
        break
      }
    }
  }
}

// Whether a track takes a nap that was matched to another, because the two have become one.
fn takes_over(track: Track, matched: Track, nap: Span, day: Day, lately: [Day]) -> Bool {
  if not (track.is_regular() and matched.is_regular()) { return false }
  usual = track.usual()
  (one, two) = (usual.middle(), nap.middle())
  (one - matched.usual().middle()).abs() <= furthest_to_become_one
    and not day.naps.any(third => min(one, two) < third.middle() < max(one, two))
    and watching.is_watched(day, usual)
    and is_survivor(track, matched, lately)
}

// Whether the last days that could tell each had just one of two naps, and mostly this one.
fn is_survivor(track: Track, other: Track, lately: [Day]) -> Bool {
  (usual, other_usual) = (track.usual(), other.usual())
  var own_days = 0, other_days = 0
  for day in reverse lately {
    match (track.was_seen_on(day.number), other.was_seen_on(day.number)) {
      (true, true) => return false
      (true, false) if watching.is_watched(day, other_usual) => own_days += 1
      (false, true) if watching.is_watched(day, usual) => other_days += 1
      else => {}
    }

    if own_days + other_days == days_to_become_one { return own_days > other_days }
  }

  false
}
