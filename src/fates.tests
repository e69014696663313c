import ./clock
import ./helpers {
  Break, NapMinute, Plan, Reach, afternoon, between_nights, charted, diary, fates_in, late, midday,
  morning, nap_like, two_naps, watched_days,
}

test "a nap fades, and is dropped on the seventh day without it" {
  expect fates_in(two_naps() + watched_days(2, [afternoon])) == [:continuing, :continuing]
  expect fates_in(two_naps() + watched_days(3, [afternoon])) == [:fading(3, 7), :continuing]
  expect fates_in(two_naps() + watched_days(6, [afternoon])) == [:fading(6, 7), :continuing]
  expect fates_in(two_naps() + watched_days(7, [afternoon])) == [:dropped(16, none), :continuing]
}

test "a nap stops being called fading a week after the last day that could tell" {
  faded = two_naps() + watched_days(3, [afternoon])
  unwatched = "asleep 14:00, woke 15:30"
  expect fates_in(faded + List.filled(7, unwatched)) == [:fading(3, 7), :continuing]
  expect fates_in(faded + List.filled(8, unwatched)) == [:out_of_sight, :continuing]
}

test "the last nap can be dropped too" {
  expect fates_in(watched_days(5, [afternoon]) + watched_days(7, [])) == [:dropped(11, none)]
}

test "a nap that nobody is there to see is never dropped" {
  afternoons: List<Text> = List.filled(30, "awake 11:00, asleep 14:00, woke 15:30, until 21:00")
  expect fates_in(two_naps() + afternoons) == [:out_of_sight, :continuing]
  naps_alone: List<Text> = List.filled(30, "asleep 14:00, woke 15:30")
  expect fates_in(two_naps() + naps_alone) == [:out_of_sight, :continuing]
}

test "a nap isn't dropped while somebody notes its start, even if nobody notes its end" {
  without = diary(watched_days(3, [afternoon]) + watched_days(7, []))
  starts = diary(List.filled(3, "") + List.filled(7, "asleep 14:00"))
  expect charted(without + starts).stories.map(story => story.absences) == [[]]
}

test "a nap that's only taken at weekends isn't dropped" {
  one_week = watched_days(5, [afternoon]) + watched_days(2, [morning, afternoon])
  expect fates_in(two_naps() + one_week + one_week) == [:fading(5, 7), :continuing]
}

test "a dropped nap had seven noted days without it, after its last sighting" (plans: List<Plan>) {
  lines = watched_days(3, [morning, afternoon, late])
    + plans.flat_map(plan => List.filled(3, plan.line()))
  for story in charted(diary(lines)).stories {
    :dropped(on, _) = story.fate else continue
    last_seen = story.track.sightings.map(sighting => sighting.day).max() else panic("it was seen")
    since = lines[last_seen + 1..on + 1]
    expect since.count(line => not line.is_empty() and line.count("asleep") < 3) >= 7
  }
}

// A generated day with a nap-like sleep around some minute, and a night each side of it.
data Doze { back: Reach, on: Reach, before: Break, after: Break }

test "a nap-like sleep at the usual time never counts against a nap, however near the night" (
  minute: NapMinute,
  back: Reach,
  on: Reach,
  dozes: List<Doze>,
) {
  usual = List.filled(3, between_nights(nap_like(minute, back, on), 60, 60))
  later = dozes.flat_map(doze => {
    List.filled(3, between_nights(nap_like(minute, doze.back, doze.on), doze.before, doze.after))
  })

  stories = charted(diary(usual + later)).stories
  expect not stories.is_empty()
  for story in stories {
    expect story.absences == []
    expect story.fate is :continuing | :out_of_sight
  }
}

// A sleep of any length that includes some minute, and how long the child is awake on each side.
type SleepLength = Int where 1 <= it <= 200
type Awake = Int where 50 <= it <= 70
data Lone { length: SleepLength, back: SleepLength, before: Awake, after: Awake }
type LoneSleeps = List<Lone> where it.size <= 6

test "a sleep at a nap's time counts against it only if it's long, or near another" (
  is_morning: Bool,
  later: LoneSleeps,
) {
  // Each later sleep includes this minute and the next, and so crosses the edge of a nap's hours.
  (usual, edge) = if is_morning {
    (Span { start: 6 * 60, end: 7 * 60 }, 6 * 60 - 1)
  } else {
    (Span { start: 20 * 60, end: 21 * 60 }, 21 * 60 - 1)
  }

  var lines = List.filled(3, between_nights(usual, 60, 60)), without = List<Int>()
  for sleep in later {
    start = edge - sleep.back % sleep.length
    end = start + sleep.length + 1
    is_nap_like = end - start <= 180 and min(sleep.before, sleep.after) >= 60
    if not is_nap_like { without.push(lines.size + 1) }
    sleeps = [
      Span { start: 60, end: start - sleep.before },
      Span { start, end },
      Span { start: end + sleep.after, end: if is_morning { 23 * 60 } else { 27 * 60 } },
    ]
    lines.append(["", sleeps.map(span => "slept {span.text()}").join(", ")])
  }

  [story] = charted(diary(lines)).stories else panic("there's one regular nap")
  expect story.absences.map(absence => absence.day) == without
}

type UnderAnHour = Int where 0 <= it < 60

// What a day has in the hour from 06:00, or from 19:00. A doze is too near the night to be a nap.
type EdgeHour = awake | night | doze(start: UnderAnHour, extra_length: UnderAnHour)
type EdgeHours = List<EdgeHour> where it.size <= 30

test "each watched day with no possible nap counts, so a nap that has gone is dropped" (
  is_morning: Bool,
  later: EdgeHours,
) {
  edge = if is_morning { 6 * 60 } else { 19 * 60 }
  usual = Span { start: edge + 20, end: edge + 40 }
  var lines = List.filled(3, between_nights(usual, 60, 60)), without = List<Int>()
  for what in later {
    var is_covered = false
    line = match what {
      :awake => "asleep 01:00, woke 05:00, asleep 22:00, woke 23:59"
      :night => "asleep 01:00, woke 07:00, asleep 19:00, woke 23:59"
      :doze(start, extra_length) => {
        is_covered = start < 40 and start + extra_length >= 20
        between_nights(Span { start: edge + start, end: edge + start + extra_length + 1 }, 30, 30)
      }
    }

    if not is_covered { without.push(lines.size) }
    lines.push(line)
  }

  [story] = charted(diary(lines)).stories else panic("there's one regular nap")
  expect story.absences.map(absence => absence.day) == without.first_items(7)
  if without.get(6) is some(seventh) {
    expect story.fate == :dropped(seventh, none)
  } else {
    expect story.fate is not :dropped(_, _)
    expect if story.fate is :fading(missed, _) { missed == without.size }
  }
}

test "a false start doesn't keep a nap at another time from being dropped" {
  false_start = "awake 06:00, asleep 19:00, woke 19:40, asleep 20:10, woke 23:59"
  expect fates_in(watched_days(3, [afternoon]) + List.filled(7, false_start)) == [:dropped(9, none)]
}

test "a nap that drifts toward a possible nap isn't lost to it" {
  usual =
    "awake 07:00, asleep 16:00, woke 17:30, asleep 18:40, woke 19:10, asleep 20:30, woke 06:30"
  later =
    "awake 07:00, asleep 17:25, woke 18:15, asleep 18:40, woke 19:10, asleep 20:00, woke 06:30"
  expect fates_in(List.filled(5, usual) + List.filled(10, later)) == [:continuing, :out_of_sight]
}

// A line for a day with two naps. The outer one is 06:40-07:10 or 18:40-19:10, and `night` away
// from the night. The inner one lies from `near` to `far` minutes from it, toward midday.
fn two_close_naps(is_morning: Bool, near: Int, far: Int, night: Break) -> Text {
  times = if is_morning {
    [400 - night, 400, 430, 430 + near, 430 + far, 1260]
  } else {
    [300, 1120 - far, 1120 - near, 1120, 1150, 1150 + night]
  }

  breaks = [0, 2, 4].map(at => {
    "woke {clock.time_text(times[at])}, asleep {clock.time_text(times[at + 1])}"
  })

  "asleep 01:00, {breaks.join(", ")}, woke 23:59"
}

test "of two naps that are taken at their usual times, neither is missed when the night is near" {
  is_morning = each(true, false)
  shared = each(60, 100, 140)  // The inner nap always includes the minute this far from the outer.
  usual = two_close_naps(is_morning, shared - each(1, 40), shared + each(1, 40, 100), 60)
  later = two_close_naps(is_morning, max(shared - each(1, 40, 120), 20), shared + each(1, 40), 30)
  stories = charted(diary(List.filled(3, usual) + List.filled(3, later))).stories
  expect stories.map(story => story.absences.size) == [0, 0]
}

test "two naps merge into one, whichever of them is nearer to it" {
  expect fates_in(two_naps() + watched_days(9, [midday])) == [:dropped(16, 1), :continuing]
  expect fates_in(two_naps() + watched_days(9, [(630, 120)])) == [:continuing, :dropped(16, 0)]
}

test "a nap that only moves into the gap hasn't merged" {
  expect fates_in(two_naps() + watched_days(9, [(750, 90)])) == [:dropped(16, none), :continuing]
}

test "a nap doesn't merge across one that nobody was there to see" {
  three_naps = watched_days(5, [(510, 60), (735, 90), (990, 30)])
  with_catnap = "awake 06:00, asleep 08:30, woke 09:30, until 11:30, awake 14:30, asleep 16:30, woke 17:00, until 21:00"
  without = "awake 06:00, asleep 09:30, woke 11:00, until 11:30, awake 14:30, until 21:00"
  expect fates_in(three_naps + List.filled(5, with_catnap) + List.filled(7, without))
    == [:continuing, :out_of_sight, :dropped(16, none)]
}

test "a nap doesn't merge across one that begins as it goes" {
  three_naps = watched_days(5, [(510, 60), (990, 30), (1110, 30)])
  expect fates_in(three_naps + watched_days(7, [(570, 90), (750, 30)]))
    == [:continuing, :dropped(11, none), :dropped(11, none), :continuing]
}

// A made-up child has three slots for naps, too far apart for one to be taken for another. Its naps
// change on day 10, so one that goes then has days 5 to 9 as its last five, and is dropped on 16.
type Role =
  | empty
  | one_off
  | goes(last_seen: Int)
  | begins(on: Int)
  | pauses  // taken except on days 5 to 9
  | unwatched(from: Int)  // last seen on day 4, and then nobody is there from this day on
  | stays(earlier: Int, later: Int)  // how far its start and its end move outward

const all_roles: List<Role> = [
  :empty,
  :one_off,
  :goes(4),
  :goes(5),
  :goes(9),
  :begins(10),
  :begins(16),
  :begins(17),
  :pauses,
  :unwatched(5),
  :unwatched(6),
  :stays(44, 44),
  :stays(45, -30),
  :stays(-30, 45),
  :stays(60, -46),
  :stays(-46, 60),
  :stays(60, 60),
]

fn slot_start(slot: Int) -> Int { 9 * 60 + 210 * slot }

// The naps that stay are all skipped on one of the last five days. Two evening dozes on day 6 leave
// the later days short of a nap, even if others begin.
fn line_for(roles: [Role], day: Int, skipped: Int) -> Text {
  var line = "awake 06:00, "
  for slot, role in roles {
    is_taken = match role {
      :empty => false
      :one_off => day == 7
      :goes(last_seen) => day <= last_seen
      :begins(on) => day >= on
      :pauses => day is not 5..=9
      :unwatched(_) => day <= 4
      :stays(_, _) => day != skipped
    }

    stretch = if day >= 10 and role is :stays(earlier, later) { (earlier, later) } else { (0, 0) }
    start = clock.time_text(slot_start(slot) - stretch.0)
    end = clock.time_text(slot_start(slot) + 45 + stretch.1)
    if is_taken { line.add("asleep {start}, woke {end}, ") }
    if role is :unwatched(from) and day >= from { line.add("until {start}, awake {end}, ") }
  }

  if day == 6 {
    line.add("asleep 20:00, woke 20:10, asleep 20:40, woke 20:50, ")
  }

  line + "until 21:00"
}

// How far the neighbor on one side moved toward a slot, and its own slot, if it qualifies.
fn offer(roles: [Role], from: Int, step: Int) -> (Int, Int)? {
  slot = from + step
  match try roles.get(slot) {
    :empty | :one_off | :goes(4) | :begins(17) | :unwatched(6) => offer(roles, slot, step)
    :goes(_) | :begins(_) | :pauses | :unwatched(_) => none
    :stays(earlier, later) => {
      move = if step > 0 { earlier } else { later }
      if move >= 45 and earlier + later >= 15 { (move, slot) } else { none }
    }
  }
}

test "a dropped nap merges into the neighbor that moved furthest, and never across a nap" {
  gone = each(0..3)
  var roles: List<Role> = [each(all_roles), each(all_roles)]
  roles.insert(gone, :goes(9))
  skipped = each(5, 9)
  stories = charted(diary(List.filled_by(20, day => line_for(roles, day, skipped)))).stories
  slots = stories.map(story => (story.track.sightings[0].nap.start - slot_start(0)) / 210)
  story = stories[slots.find(gone) else panic("it has a letter")]
  :dropped(16, merged_into) = story.fate else panic("its slot was always watched")
  offers = [-1, 1].filter_map(step => offer(roles, gone, step))
  expect merged_into.map(other => slots[other]) == offers.min_by(((move, slot)) => (-move, slot))?.1
}
