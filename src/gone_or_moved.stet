// Tells a nap that has gone from one that has only moved.
//
// A day with nothing at a nap's usual time doesn't settle that, since one of the day's other naps
// may be the same nap, moved. A move is ruled out in either of two ways:
//
// 1. The day is short of a nap, beside one of the last five days that had this one.
// 2. The day was the other naps' turn, which means that each of its naps is known to be a different
//    one. When two naps are taken by turns, every day has just one, so the first way never applies.
//
// `add_day` gathers the evidence for both while the naps are followed, and keeps it in the
// `OtherNaps` of each sighting. `rules_out_a_move` weighs it.
import ./clock { Span }
import ./days { Day }
import ./tracks { Track }
import ./watching

// What the child's other naps did on a day that had this one, and until this one was next seen.
pub data OtherNaps {
  seen: List<Span>,
  unwatched: List<Span> = [],  // the usual times of regular naps that may have gone unseen that day
  turns: List<Int> = [],       // the later days that were their turn
}

// `by_sighting` has one item for each of the nap's latest sightings.
pub fn rules_out_a_move(day: Day, by_sighting: [OtherNaps]) -> Bool {
  by_sighting.any(others => others.turns.has(day.number) or is_short_of_a_nap(day, others))
}

// A nap that was unwatched on the earlier day is taken to have gone on, so that patchy notes don't
// lower the count. Any that may be going on unseen now is left out, so that they don't lower this
// day's either.
fn is_short_of_a_nap(day: Day, others: OtherNaps) -> Bool {
  day.naps.size
    <= others.seen.count(times => not watching.is_hidden(day, times))
      + others.unwatched.count(usual => watching.is_counted(day, usual))
}

// Gathers a day's evidence, once its naps have been put on the open tracks.
pub fn add_day(edit open: List<Track>, day: Day) {
  claim open.size == old open.size
  claim every index in 0..open.size { tracks.have_the_same_naps(open[index], (old open)[index]) }

  for index in 0..open.size {
    if open[index].last_day() == day.number {
      unwatched = unwatched_companions(open[index], open, day)
      latest_others(edit open[index]).unwatched = unwatched
    } else if is_others_turn(open[index], open, day) {
      latest_others(edit open[index]).turns.push(day.number)
    }
  }

  taken =
    open.filter_map(track => if track.last_day() == day.number { track.began() } else { none })
  for edit track in open {
    if track.last_day() == day.number { track.companions.extend(taken) }
  }
}

fn latest_others(edit track: Track) -> edit OtherNaps {
  track.sightings[track.sightings.size - 1].others
}

// The usual times of the regular naps that may have been taken beside this one, with nobody to see.
fn unwatched_companions(track: Track, open: [Track], day: Day) -> List<Span> {
  var found = List<Span>()
  for other in open {
    if other.last_day() == day.number or not other.is_regular() { continue }
    if are_known_to_differ(track, other) and not watching.is_watched(day, other.usual()) {
      found.push(other.usual())
    }
  }

  found
}

// Whether none of a day's naps can be this regular one, moved. Each has to be known to differ from
// it, and to have been more than a one-off while this one was still taken. There have to be fewer
// than on some day that had it, too, or the naps may only have changed places.
fn is_others_turn(absent: Track, open: [Track], day: Day) -> Bool {
  absent.is_regular()
    and open.all(other => {
      other.last_day() != day.number
        or (are_known_to_differ(absent, other) and other.was_regular_by(absent.last_day()))
    })
    and absent.sightings.any(sighting => day.naps.size <= sighting.others.seen.size)
}

// Two naps that were never seen on the same day may be one nap that moved.
fn are_known_to_differ(track: Track, other: Track) -> Bool { track.companions.has(other.began()) }
