// Follows each nap from day to day. A track is the naps from different days that are taken for the
// same one, and it's open while that nap may come again. placing.stet says which open track each of
// a day's naps goes on, and gone_or_moved.stet what the day shows about those that got none.
import ./clock { Span }
import ./days { Day }
import ./dropping { Several }
import ./gone_or_moved { OtherNaps }
import ./habit { Habit, Sighting }
import ./placing { Placement }

// A nap is regular once it's been seen this often. Until then it's a one-off, which is forgotten
// after a week.
pub const sightings_to_be_regular = 3
const one_off_lifetime = 7

pub data Track {
  sightings: List<Sighting>,
  companions: Set<Int> = Set(),  // the tracks that have had a nap on one of its days, by `began`
} where sightings.size > 0

// The minute at which its first nap began. No two tracks share that, so it serves as their name.
pub fn Track.began(self) -> Int { clock.midnight(@sightings[0].day) + @sightings[0].nap.start }

pub fn Track.last_day(self) -> Int { @sightings[@sightings.size - 1].day }
pub fn Track.usual(self) -> Span { habit.usual_time(@sightings) }
pub fn Track.habit(self) -> Habit { @habit_after(@sightings.size) }

// The habit as of one of its sightings, counting from 1.
pub fn Track.habit_after(self, nth: Int) -> Habit { Habit(@sightings[..nth]) }

pub fn Track.is_regular(self) -> Bool { @sightings.size >= sightings_to_be_regular }

pub fn Track.was_seen_on(self, day: Int) -> Bool {
  @sightings.get(@sightings.partition_point(seen => seen.day < day))?.day == day
}

pub fn Track.was_regular_by(self, day: Int) -> Bool {
  @is_regular() and @sightings[sightings_to_be_regular - 1].day <= day
}

// When the nap was taken on a day, or else its usual time as of then. That's the time of its first
// sighting if it hadn't begun.
pub fn Track.time_on(self, day: Int) -> Span {
  if @sightings.first_where(seen => seen.day == day) is some(seen) { return seen.nap }
  so_far = @sightings.partition_point(seen => seen.day <= day)
  habit.usual_time(@sightings[..max(so_far, 1)])
}

// Whether the nap may be part of the child's routine on a day. It is from its first sighting to its
// last, and after that while nobody has watched its usual time.
pub fn Track.is_current(self, day: Int, calendar: [Day]) -> Bool {
  if @sightings.all(seen => seen.day > day) { return false }
  if @sightings.any(seen => seen.day >= day) { return true }
  last_day = @last_day()
  if day - last_day > habit.lifetime { return false }
  middle = @usual().middle()
  not calendar.any(since => last_day < since.number <= day and since.states[middle].is_known)
}

// Whether a track has at most one nap a day, in order.
pub spec fn is_daily(track: Track) -> Bool {
  every later in 0..track.sightings.size {
    every earlier in 0..later { track.sightings[earlier].day < track.sightings[later].day }
  }
}

pub spec fn have_the_same_naps(one: Track, other: Track) -> Bool {
  one.sightings.map(seen => (seen.day, seen.nap))
    == other.sightings.map(seen => (seen.day, seen.nap))
}

// A nap on one day, as the claims count it.
pub data Dated { day: Int, nap: Span }

spec fn times_on(track: Track, dated: Dated) -> Int {
  track.sightings.count(seen => seen.day == dated.day and seen.nap == dated.nap)
}

spec fn times_tracked(tracks: [Track], dated: Dated) -> Int {
  tracks.sum(track => times_on(track, dated))
}

spec fn times_taken(calendar: [Day], dated: Dated) -> Int {
  calendar.sum(day => if day.number == dated.day { day.naps.count_of(dated.nap) } else { 0 })
}

// Returns the tracks in the order that they began.
pub fn follow(calendar: [Day], needed: Several) -> List<Track> {
  proved require days.are_in_order(calendar)

  // Every nap is on exactly one track, and nothing else is on any.
  claim every dated: Dated { times_tracked(result, dated) == times_taken(calendar, dated) }
  claim every track in result { is_daily(track) }

  var open = List<Track>(), ended = List<Track>()
  for today, day in calendar {
    // The tracks have just the naps of the days so far.
    invariant every dated: Dated {
      times_tracked(open, dated) + times_tracked(ended, dated)
        == times_taken(calendar[..today], dated)
    }

    invariant every track in ended { is_daily(track) }
    invariant every track in open {
      is_daily(track) and today > 0 and ends_by(track, calendar[today - 1].number)
    }

    lately = calendar[..today].last_items(habit.lifetime)
    ended.append(remove_ended(edit open, day, lately, needed))
    open.sort_by(track => track.usual().middle())
    placement = placing.place(day, open, lately)
    add_naps(edit open, day, placement)
    gone_or_moved.add_day(edit open, day)
  }

  ended.append(open)
  ended.sort_by(track => track.began())
  ended
}

// Takes out the tracks that can't have a nap on this day or any later one, and returns them.
fn remove_ended(edit open: List<Track>, day: Day, lately: [Day], needed: Several) -> List<Track> {
  claim every dated: Dated {
    times_tracked(open, dated) + times_tracked(result, dated) == times_tracked(old open, dated)
  }

  claim every track in open + result { (old open).has(track) }

  var ended = List<Track>()
  for done, track in replace(edit open, []) {
    invariant every dated: Dated {
      times_tracked(open, dated) + times_tracked(ended, dated)
        == times_tracked((old open)[..done], dated)
    }

    if is_expected(track, day, lately, needed) { open.push(track) } else { ended.push(track) }
  }

  ended
}

// A track ends when its nap is dropped, so that an odd nap weeks later doesn't undo that.
fn is_expected(track: Track, day: Day, lately: [Day], needed: Several) -> Bool {
  lifetime = if track.is_regular() { habit.lifetime } else { one_off_lifetime }
  nap = track.habit()
  day.number - nap.last_day <= lifetime and dropping.drop_day(lately, nap, needed) is none
}

spec fn ends_by(track: Track, number: Int) -> Bool {
  every seen in track.sightings { seen.day <= number }
}

// Puts each of a day's naps on the track that it continues, or else on a new one.
fn add_naps(edit tracks: List<Track>, day: Day, placement: Placement) {
  proved require placement.fits(day, tracks)
  proved require every track in tracks { is_daily(track) and ends_by(track, day.number - 1) }
  claim every track in tracks { is_daily(track) and ends_by(track, day.number) }
  claim every dated: Dated {
    times_tracked(tracks, dated)
      == times_tracked(old tracks, dated)
        + if day.number == dated.day { day.naps.count_of(dated.nap) } else { 0 }
  }

  for position, nap in day.naps {
    invariant every own in placement.track_of_nap[position..] {
      if own is some(index) { ends_by(tracks[index], day.number - 1) }
    }

    others = OtherNaps { seen: day.naps[..position] + day.naps[position + 1..] }
    sighting = Sighting { day: day.number, nap, others }
    add_sighting(edit tracks, placement.track_of_nap[position], sighting)
  }
}

fn add_sighting(edit tracks: List<Track>, own: Int?, take sighting: Sighting) {
  claim every dated: Dated {
    times_tracked(tracks, dated)
      == times_tracked(old tracks, dated)
        + if (old sighting).day == dated.day and (old sighting).nap == dated.nap { 1 } else { 0 }
  }

  if own is some(index) {
    tracks[index].sightings.push(sighting)
  } else {
    tracks.push(Track { sightings: [sighting] })
  }
}
