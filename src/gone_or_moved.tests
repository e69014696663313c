// First come naps that only moved, then days that patchy notes hide in part, and then turns.
import ./clock
import ./dropping { Several }
import ./fates { Fate }
import ./helpers {
  Stay, afternoon, charted, diary, fates_in, late, morning, two_naps, watched_day, watched_days,
}

test "a nap that jumps to another time isn't dropped" {
  expect fates_in(watched_days(5, [morning]) + watched_days(20, [late]))
    == [:out_of_sight, :continuing]
}

// A nap's start, and how many days in a row have it.
type NapStart = Int where 7 * 60 <= it <= 18 * 60
type Moves = List<(NapStart, Stay)> where it.size <= 8

fn one_nap_a_day(moves: Moves) -> List<Text> {
  moves.flat_map(((start, stay)) => watched_days(stay, [(start, 60)]))
}

test "a child's only nap is never dropped, however it moves" (moves: Moves, needed: Several) {
  told = fates_in(watched_days(3, [morning]) + one_nap_a_day(moves), needed)
  expect told.all(fate => fate is not :dropped(_, _))
}

test "the nap that's left once another was dropped isn't dropped for moving" (moves: Moves) {
  told = fates_in(two_naps() + watched_days(7, [morning]) + one_nap_a_day(moves))
  expect told.count(fate => fate is :dropped(_, _)) == 1
}

test "a nap isn't dropped for moving to the time of an old doze, or away from one that's going" {
  with_doze = watched_days(5, [morning]) + watched_days(1, [morning, afternoon])
  expect fates_in(with_doze + watched_days(5, [morning]) + watched_days(9, [afternoon]))
    == [:out_of_sight, :continuing]
  expect fates_in(two_naps() + watched_days(5, [morning]) + watched_days(9, [(1110, 30)]))
    == [:out_of_sight, :dropped(16, none), :continuing]
}

const morning_only = "awake 06:30, asleep 09:30, woke 10:30, until 12:00"

test "a nap is dropped though its last days showed only part of the day" {
  lines = watched_days(10, [morning, (14 * 60, 80)])
    + List.filled(5, morning_only)
    + watched_days(40, [(13 * 60, 120)])
  expect fates_in(lines) == [:dropped(21, none), :continuing]
}

// A line for a day with three naps, of which only some parts were written about.
fn parts_of_a_day(is_kept: [Bool; 3]) -> Text {
  parts = [
    "awake 06:00, asleep 09:30, woke 10:30, until 11:59",
    "awake 12:00, asleep 14:00, woke 15:30, until 16:14",
    "awake 16:15, asleep 17:00, woke 17:30, until 21:00",
  ]
  var written = List<Text>()
  for index, part in parts {
    if is_kept[index] { written.push(part) }
  }

  written.join(", ")
}

test "losing some of the notes never drops a nap that's taken every day" (kept: List<[Bool; 3]>) {
  lines = kept.flat_map(parts => List.filled(4, parts_of_a_day(parts)))
  told = fates_in(watched_days(3, [morning, afternoon, late]) + lines)
  expect told.all(fate => fate is :continuing | :out_of_sight)
}

type PatchyDays = List<[Bool; 3]> where it.size <= 12

test "a nap that has gone is dropped on the seventh day, whatever notes were lost before" (
  kept: PatchyDays,
) {
  gone = each(0..3)
  lines = watched_days(3, [morning, afternoon, late])
    + kept.flat_map(parts => List.filled(4, parts_of_a_day(parts)))
  var others: List<(Int, Int)> = [morning, afternoon, late]
  others.remove(gone)
  var expected = List.filled(3, Fate.continuing)
  expected[gone] = :dropped(lines.size + 6, none)
  expect fates_in(lines + watched_days(7, others)) == expected
}

test "a nap is dropped though the other was hidden on its last days in another way" {
  evening = (18 * 60 + 30, 40)
  hidden = each(
    "awake 06:00, asleep 09:30, woke 10:30, until 18:55",
    "awake 06:00, asleep 09:30, woke 10:30, asleep 18:30, woke 19:10, asleep 20:00, woke 23:59",
  )
  skipped = watched_days(each(0, 1), [morning])
  lines = watched_days(5, [morning, evening]) + skipped + List.filled(5, hidden)
  after = each(watched_day([evening]), "awake 06:00, asleep 18:30, woke 19:10")
  expect fates_in(lines + List.filled(7, after)) == [:dropped(lines.size + 6, none), :continuing]
}

test "a nap that jumps isn't dropped on account of one that nobody watched" {
  // The late nap is still unwatched, so the child may have two as before.
  until_three = "awake 06:00, asleep 13:15, woke 14:15, until 15:00"
  before = watched_days(5, [morning, late]) + List.filled(5, morning_only)
  expect fates_in(before + List.filled(9, until_three))
    == [:out_of_sight, :out_of_sight, :continuing]

  // The late nap had been dropped.
  one_left = watched_days(5, [morning, late]) + watched_days(7, [morning])
  expect fates_in(one_left + List.filled(5, morning_only) + watched_days(9, [afternoon]))
    == [:out_of_sight, :dropped(11, none), :continuing]

  // The two were never seen on the same day, so they may be one nap.
  expect fates_in(watched_days(5, [late]) + List.filled(5, morning_only) + watched_days(9, [late]))
    == [:continuing, :out_of_sight]
}

test "a nap that jumps isn't dropped because the notes stop before the other nap" {
  until_three = "awake 06:00, asleep 13:15, woke 14:15, until 15:00"
  expect fates_in(watched_days(5, [morning, late]) + List.filled(9, until_three))
    == [:out_of_sight, :out_of_sight, :continuing]
}

// What became of the notes of a nap that was taken, and of this much time on each side.
type Margin = Int where 0 <= it <= 30
type NapNotes = kept | lost(Margin) | denied
type PatchyWeek = [[NapNotes; 2]; 7]

// The lines for a day with naps of 45 minutes, which start at these times.
fn with_patchy_naps(day: Int, naps: [(Int, NapNotes)]) -> Text {
  var text = "{clock.date(day)} awake 06:00", denials = ""
  for (start, notes) in naps.sorted_by(nap => nap.0) {
    if notes is :lost(margin) {
      text.add(
        ", until {clock.time_text(start - margin)}, awake {clock.time_text(start + 45 + margin)}"
      )
      continue
    }

    (from, to) = (clock.time_text(start), clock.time_text(start + 45))
    text.add(", asleep {from}, woke {to}")
    if notes == :denied { denials.add("{clock.date(day)} awake {from}, until {to}\n") }
  }

  "{text}, until 21:00\n{denials}"
}

test "lost notes of the other naps neither drop one that jumps, nor save one that has gone" (
  is_first: Bool,
  has_gone: Bool,
  later: PatchyWeek,
) {
  (own, moved, others) = if is_first { (480, 720, [930, 1065]) } else { (1065, 825, [480, 615]) }
  var text = diary(watched_days(5, [own, others[0], others[1]].sorted().map(start => (start, 45))))
  for nth, notes in later {
    var naps: List<(Int, NapNotes)> = [(others[0], notes[0]), (others[1], notes[1])]
    if not has_gone { naps.push((moved, :kept)) }
    text.add(with_patchy_naps(5 + nth, naps))
  }

  expect charted(text).stories[if is_first { 0 } else { 2 }].fate
    == if has_gone { Fate.dropped(11, none) } else { Fate.continuing }
}

// These are too far apart for one to be taken for another, even after a Shift.
const distant_naps: List<(Int, Int)> = [(470, 45), (750, 60), (1050, 45)]
type NapIndex = Int where 0 <= it < 3

type Turns = List<(NapIndex, Several)> where it.size <= 8
type Shift = Int where -100 <= it <= 100

test "a nap that's given up is dropped on time, whatever turns the naps took before" (
  has_three: Bool,
  turns: Turns,
  first_skipped: NapIndex,
  shift: Shift,
  needed: Several,
) {
  naps = distant_naps[..if has_three { 3 } else { 2 }]

  // Each turn skips another nap than the one before, and ends before that would be dropped.
  var lines = watched_days(3, naps), skipped = first_skipped % naps.size
  for (step, length) in turns {
    lines.append(watched_days(1 + length % (needed - 1), naps[..skipped] + naps[skipped + 1..]))
    skipped = (skipped + 1 + step % (naps.size - 1)) % naps.size
  }

  gone = skipped
  left = (naps[..gone] + naps[gone + 1..]).map(((start, length)) => (start + shift, length))
  told = fates_in(lines + watched_days(needed, left), needed)
  expect told.size == naps.size
  for index, fate in told {
    expect (fate is :dropped(_, _)) == (index == gone)
    expect if fate is :dropped(on, _) { on == lines.size - 1 + needed }
  }
}

test "a nap is dropped after turns that went on for months" {
  turns = List.filled_by(150, day => watched_day([if day % 2 == 0 { afternoon } else { morning }]))
  expect fates_in(two_naps() + turns + watched_days(7, [afternoon]))
    == [:dropped(166, none), :continuing]
}

test "naps that only change places don't take turns, since the child has as many as ever" {
  [first, second, third] = distant_naps else panic("there are three")
  before = [[first, second], [first, third]].flat_map(naps => watched_days(5, naps))
  expect fates_in(before + watched_days(1, [first, second]) + watched_days(9, [second, third]))
    == [:out_of_sight, :continuing, :continuing]

  // Here the naps that are two hours late leave a fourth track.
  lines = watched_days(3, [morning, afternoon, late])
    + watched_days(3, [(961, 90), (1141, 30)])
    + watched_days(3, [])
    + watched_days(3, [(609, 60), (879, 90), (1059, 30)])
    + watched_days(3, [])
  expect fates_in(lines).all(fate => fate is not :dropped(_, _))
}
