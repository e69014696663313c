import colors
import random
import ./bedtime
import ./clock { Hour, Span }
import ./dropping
import ./fates
import ./helpers {
  Childhood, PhaseLength, watched_day, afternoon, chart_of, charted, diary, merged, morning,
  notes_of, on_day_zero, watched_days, with_hours,
}
import ./viewer { Finding, Picture }

test "each stretch is drawn at its time, and unknown time is hatched" {
  image = svg(charted(on_day_zero(["asleep 08:00, woke 10:00", "awake 09:00, until 11:00"])), "")
  for (x, width, fill) in [
    ("112.0", "36.0", "url(#unrecorded)"),
    ("148.0", "36.0", "#8d97bd"),
    ("184.0", "36.0", "url(#disputed)"),
    ("220.0", "36.0", "#fdf5df"),
    ("256.0", "720.0", "url(#unrecorded)"),
  ] {
    expect image.lines().any(line => {
      line.starts_with("<rect x=\"{x}\"")
        and line.contains("width=\"{width}\" height=\"11\" fill=\"{fill}\"")
    })
  }

  expect image.contains(">1h00<") and image.contains(">22h00<")
}

test "a long silence is one band" {
  image = svg(charted("2026-03-01 asleep 1pm, woke 2pm\n2062-03-01 asleep 1pm, woke 2pm"), "")
  expect image.contains("no notes for 13,148 days") and image.contains(">Mar 2062<")
}

test "the title can't add markup" {
  expect svg(charted(on_day_zero(["asleep 1pm, woke 2pm"])), "<b>&").contains("&lt;b&gt;&amp;")
}

// The made-up family that README.md points to.
const mum: [u8] = embed "../examples/mum.txt"
const dad: [u8] = embed "../examples/dad.txt"
const daycare: [u8] = embed "../examples/daycare.txt"

// Each minute has the color that the legend gives for its state, or for the nap that it's in.
fn expect_true_colors(notes: Str, made: Chart, picture: Picture) {
  var painted = Map<Int, Int>()
  bars = picture.bars()
  for index, (span, bar) in bars {
    if bar.get("fill") == "none" { continue }
    for minute in span.start..span.end { painted[minute] = index }
  }

  var naps = List<(Span, Text)>()
  one_off = picture.key("one-off nap")
  for day in made.days {
    for nap in day.naps { naps.push((nap.shifted(day.number * 1440), one_off)) }
  }

  for index, finding in summary.text(made).lines().first_items(made.stories.size) {
    color = picture.key(finding)
    for seen in made.stories[index].track.sightings {
      naps.push((seen.nap.shifted(seen.day * 1440), color))
    }
  }

  // These are in the order of State's cases.
  var keys = ["unknown: no notes", "night sleep", "awake", "unknown: notes disagree"].map(
    caption => picture.key(caption)
  )
  timeline = merged(notes)
  is_filled = picture.rows.any(row => timeline.day_from(row.start).has(:filled))
  expect picture.elements.any(text => text.words() == "awake: usual hours") == is_filled
  if is_filled { keys.push(picture.key("awake: usual hours")) }
  expect Set.of(keys).size == keys.size and not naps.any(((_, color)) => keys.has(color))

  fills = bars.map(((_, bar)) => bar.color("fill"))
  for row in picture.rows {
    near = naps.filter(((nap, _)) => nap.overlaps(Span { start: row.start, end: row.start + 1440 }))
    for minute in row.start..row.start + 1440 {
      state = timeline.at(minute)
      if state == :asleep
          and near.last_where(((nap, _)) => nap.start <= minute < nap.end) is some((_, color)) {
        expect (minute, fills[painted[minute]][..]) == (minute, color[..])
      } else {
        expect (minute, fills[painted[minute]][..]) == (minute, keys[Int(state)][..])
      }
    }
  }

  expect painted.size == picture.rows.size * 1440
  for report in with_hours(notes).reports {
    expect report.span.length() == 0
      or (painted.has(report.span.start) and painted.has(report.span.end - 1))
  }
}

// Each row's totals are those of its own minutes, in the margin and in the text.
fn expect_true_totals(notes: Str, made: Chart, picture: Picture) {
  timeline = merged(notes)
  listed =
    summary.text(made).lines().last_items(picture.rows.size + 1).map(line => line.words().list())
  expect listed[0] == ["day", "asleep", "unknown"]
  bars = picture.tagged("rect")
    .filter(bar => bar.get("x") is not none and bar.number("x") > picture.right)
  for index, row in picture.rows {
    states = timeline.day_from(row.start)
    asleep = states.count(state => state == :asleep)
    unknown = states.count(state => state is :unrecorded | :disputed)
    (asleep_text, unknown_text) = (length_text(asleep), length_text(unknown))
    expect listed[index + 1].join(" ")
      == "{clock.date(clock.day_of(row.start + 719))} {asleep_text} {unknown_text}"
    expect row.labels == [asleep_text, if unknown == 0 { "" } else { unknown_text }]

    // A day is 96 pixels wide here, and widths are rounded to a tenth of one.
    for nth, minutes in [asleep, unknown] {
      bar = bars[2 * index + nth]
      expect bar.number("y") == row.top
        and (bar.number("width") - F64(minutes) / 15.0).abs() <= 0.05
    }
  }
}

// The minutes that are painted in a color, or else outlined in it.
fn minutes_in(picture: Picture, attribute: Str, color: Str) -> List<Int> {
  spans = picture.bars().filter(((_, bar)) => bar.get(attribute) == color).map(((span, _)) => span)
  spans.flat_map(span => span_minutes(span)).sorted()
}

fn span_minutes(span: Span) -> List<Int> { List.filled_by(span.length(), nth => span.start + nth) }

// There's an outline for each absence. After a dropped nap's last bar there are as many as it takes
// to drop it, at its usual time, and the last is on the date in the text.
fn expect_true_outlines(made: Chart, picture: Picture, findings: [Finding], drop_after: Int) {
  for finding in findings {
    // Colors are used again after the eighth nap.
    var absent = List<Int>()
    for index, story in made.stories {
      if findings[index].color != finding.color { continue }
      for gap in story.absences {
        absent.append(span_minutes(gap.usual.shifted(gap.day * 1440)))
      }
    }

    outlined = minutes_in(picture, "stroke", finding.color)
    expect outlined == absent.sorted()
    if findings.count(other => other.color == finding.color) > 1 { continue }

    taken = minutes_in(picture, "fill", finding.color).map(minute => clock.day_of(minute))
    expect not Set.of(outlined.map(minute => clock.day_of(minute))).has_any(Set.of(taken))
    last_seen = taken[taken.size - 1]
    since = outlined.filter(minute => clock.day_of(minute) > last_seen)
    days = Set.of(since.map(minute => clock.day_of(minute))).keys()
    expect since == days.flat_map(day => span_minutes(finding.usual.shifted(day * 1440)))
    if finding.drop is some(drop) {
      expect (last_seen, days.size, days[days.size - 1])
        == (drop.last_seen, drop_after, drop.confirmed)
    } else {
      expect days.size < drop_after
    }
  }
}

// Each merge in the text has one line, from the nap's last bar to the other's. It passes the times
// of day between the two, and so never the night.
fn expect_true_merge_lines(made: Chart, picture: Picture, findings: [Finding]) {
  (paths, dots) = (picture.tagged("path"), picture.tagged("circle"))
  var drawn = 0
  for index, finding in findings {
    drop = finding.drop else continue
    name = drop.merged_into else continue
    other = findings.find_where(each_one => each_one.name == name) else panic("it has a finding")
    path = paths.get(drawn) else panic("a merge has no line")
    pieces = path.pieces()
    (first, last) = (pieces[0].0, pieces[pieces.size - 1].1)
    (from, to) = (picture.minute_at(first.0, first.1), picture.minute_at(last.0, last.1))
    expect path.color("stroke") == finding.color
    expect (dots[drawn].number("cx"), dots[drawn].number("cy")) == last
    expect clock.day_of(from) == drop.last_seen
      and drop.last_seen < clock.day_of(to) <= drop.confirmed
    expect middles(made.stories[index]).has(from) and middles(made.stories[other]).has(to)
    expect pieces.sum(((start, end)) => picture.offset(end.0) - picture.offset(start.0))
      == clock.time_of_day(to) - clock.time_of_day(from)

    // It's broken only where it goes out at one edge and comes in at the other.
    for nth in 1..pieces.size {
      (out, back) = (pieces[nth - 1].1, pieces[nth].0)
      expect (min(out.0, back.0), max(out.0, back.0), out.1)
        == (picture.left, picture.right, back.1)
    }

    drawn += 1
  }

  expect paths.size == drawn and dots.size == drawn
}

fn middles(story: fates.Story) -> List<Int> {
  story.track.sightings.map(seen => seen.day * 1440 + (seen.nap.start + seen.nap.end) / 2)
}

// Each drop in the text has a note beside its last outline, or as near below as there's room.
fn expect_true_margin_notes(picture: Picture, findings: [Finding]) {
  var expected = List<(F64, Int, Text)>()
  for index, finding in findings {
    drop = finding.drop else continue
    minute = drop.confirmed * 1440 + finding.usual.middle()
    row = picture.rows.last_where(each_one => each_one.start <= minute) else panic("it has a row")
    outcome = if drop.merged_into is some(name) { "merged into {name}" } else { "dropped" }
    expected.push((row.top + 9.0, index, "{finding.name} {outcome}"))
  }

  expected.sort_by(((y, index, _)) => (y, index))
  notes = picture.tagged("text")
    .filter(text => text.number("x") > picture.right and text.words().starts_with("Nap"))
  expect notes.map(note => note.words()) == expected.map(note => note.2)
  for nth, note in notes {
    (y, index, _) = expected[nth]
    expect note.color("fill") == findings[index].color
    expect note.number("y") == max(y, (notes.get(nth - 1)?.number("y") else 0.0) + 12.0)
    expect note.number("y") + 3.0 <= picture.tagged("svg")[0].number("height")
  }
}

// Lines join each sighting to the next, and follow bedtime's trend, except across the rows' edge.
fn expect_true_trend_lines(made: Chart, picture: Picture) {
  bedtime_key = picture.key(summary.bedtime_finding(made))
  var links = List<(Int, Int)>(), bedtimes = List<(Int, Int)>()
  for line in picture.tagged("line") {
    if picture.row_at(line.number("y1")) is none { continue }
    from = picture.minute_at(line.number("x1"), line.number("y1"))
    to = picture.minute_at(line.number("x2"), line.number("y2"))
    if line.color("stroke") == bedtime_key {
      bedtimes.push((from, to))
    } else {
      links.push((from, to))
      expect (line.get("stroke-dasharray") == "none")
        == (clock.day_of(to) == clock.day_of(from) + 1)
    }
  }

  expect links == made.stories.flat_map(story => steps_within_rows(middles(story), made.start))
  trend = bedtime.trend(made.bedtimes).map(night => night.day * 1440 + night.at)
  expect bedtimes
    == steps_within_rows(trend, made.start).filter(((from, to)) => to - from < 3 * 1440 + 720)
}

fn steps_within_rows(times: [Int], start: Hour) -> List<(Int, Int)> {
  List
    .filled_by(max(times.size - 1, 0), nth => (times[nth], times[nth + 1]))
    .filter(((from, to)) => {
      ((to - start * 60).floor_mod(1440) - (from - start * 60).floor_mod(1440)).abs() < 720
    })
}

// Each nap's letter is at its first bar and its last, with no other sleep behind it. Returns how
// many letters have minutes in different states behind them.
fn letters_across_a_change(notes: Str, made: Chart, picture: Picture, findings: [Finding]) -> Int {
  (timeline, drawn) = (merged(notes), picture.letters())
  expect drawn.size == 2 * findings.size
  var across = 0
  for index, finding in findings {
    own = drawn.filter(letter => "Nap {letter.text}" == finding.name)
    sightings = made.stories[index].track.sightings
    expect own.size == 2
    for nth, seen in [sightings[0], sightings[sightings.size - 1]] {
      (nap, span) = (seen.nap.shifted(seen.day * 1440), own[nth].span)
      expect span.overlaps(Span { start: nap.start - 22, end: nap.end + 22 })
      expect drawn.count(other => other.span.overlaps(span)) == 1
      minutes = span_minutes(span)
      expect minutes.all(minute => timeline.at(minute) != :asleep or nap.start <= minute < nap.end)
      if minutes.any(minute => timeline.at(minute) != timeline.at(span.start)) { across += 1 }
    }
  }

  across
}

fn expect_true_picture(notes: Str, start: Hour, drop_after: dropping.Several) {
  made = charted(notes, start, drop_after)
  picture = Picture(svg(made, ""))
  expect picture.rows.all(row => row.start.floor_mod(1440) == start * 60)
  expect_true_colors(notes, made, picture)
  expect_true_totals(notes, made, picture)
  findings = picture.findings(summary.text(made))
  expect findings.size == made.stories.size
  expect_true_outlines(made, picture, findings, drop_after)
  expect_true_merge_lines(made, picture, findings)
  expect_true_margin_notes(picture, findings)
  expect_true_trend_lines(made, picture)
  expect letters_across_a_change(notes, made, picture, findings) == 0
}

test "the picture of any child's notes is true, whatever hour it starts at" (
  child: Childhood,
  start: Hour,
) {
  expect_true_picture(notes_of(child), start, 3)
}

test "the picture of the examples is true" {
  expect_true_picture(concat([mum, dad, daycare]).utf8_lossy(), each(0, 8, 13, 20), 7)
}

test "a merge has its line whatever hour the rows start at" {
  // The last two naps are over 12 hours apart, so the shorter way round is through the night.
  two_naps = [morning, afternoon]
  (before, after) =
    each((two_naps, (735, 135)), (two_naps, (630, 120)), ([(420, 20), (1200, 40)], (1150, 85)))
  notes = diary(watched_days(10, before) + watched_days(9, [after]))
  expect summary.text(charted(notes)).contains("merging into")
  expect_true_picture(notes, each(0..24), 7)
}

test "the notes of many naps that are dropped on the last day stay on the page" {
  six_naps = List.filled_by(6, nth => (480 + nth * 105, 30))
  expect_true_picture(diary(watched_days(3, six_naps) + watched_days(3, [])), 7, 3)
}

test "the order of the lines, and lines that are given twice, don't change the picture" (
  child: Childhood,
  seed: u8,
) {
  notes = notes_of(child)
  var lines = notes.lines()
  var rng = random.new(seed)
  lines.append(notes.lines().filter(_ => rng.below(3) == 0))
  rng.shuffle(edit lines)
  shuffled = charted(lines.join("\n"), start: none, drop_after: 3)
  in_order = charted(notes, start: none, drop_after: 3)
  expect svg(shuffled, "") == svg(in_order, "")
}

fn short_naps(count: Int) -> List<(Int, Int)> { List.filled_by(count, nth => (450 + nth * 75, 30)) }

fn colors_in(made: Chart) -> List<Text> {
  Picture(svg(made, "")).findings(summary.text(made)).map(finding => finding.color)
}

test "seven or eight naps that are all still taken have a color each" {
  count = each(7, 8)
  expect Set.of(colors_in(charted(diary(watched_days(3, short_naps(count)))))).size == count
}

// A young baby, who takes some of nine naps for a few days at a time.
data Spell { naps: [Bool; 9], length: PhaseLength, is_watched: Bool }
type Infancy = List<Spell> where it.size <= 8

fn notes_of_baby(spells: Infancy) -> Text {
  var lines = watched_days(3, short_naps(6))
  for spell in spells {
    var naps = List<(Int, Int)>()
    for nth, nap in short_naps(9) {
      if spell.naps[nth] { naps.push(nap) }
    }

    line = if spell.is_watched { watched_day(naps) } else { "" }
    lines.append(List.filled(spell.length + 2, line))
  }

  diary(lines)
}

// The days from a nap's first bar to its last bar or outline.
fn days_of(story: fates.Story) -> Set<Int> {
  drawn =
    (story.track.sightings.map(seen => seen.day) + story.absences.map(gap => gap.day)).sorted()
  Set.of(List.filled_by(drawn[drawn.size - 1] - drawn[0] + 1, nth => drawn[0] + nth))
}

test "naps that share a day never share a color, unless that day or an earlier has over eight" (
  spells: Infancy,
) {
  made = charted(notes_of_baby(spells), drop_after: 3)
  (periods, drawn_in) = (made.stories.map(story => days_of(story)), colors_in(made))
  for day in made.days {
    var current = List<Text>()
    for index, period in periods {
      if period.has(day.number) { current.push(drawn_in[index]) }
    }

    if current.size > 8 { break }
    expect Set.of(current).size == current.size
  }
}

test "a nap keeps its color to itself while any number of others come and go" {
  comes_and_goes = watched_days(3, [morning, afternoon]) + watched_days(3, [afternoon])
  made = charted(diary(List.filled(30, comes_and_goes).flat_map(days => days)), drop_after: 3)
  drawn_in = colors_in(made)
  expect drawn_in.size == 31 and drawn_in.count(color => color == drawn_in[1]) == 1
}

test "up to six letters have the same six colors, whether or not they share a day" {
  six_colors: List<Text> = ["#e2703a", "#1f9e89", "#c05c9e", "#3d9ad6", "#9a8514", "#8a63d2"]
  apart = short_naps(6).flat_map(nap => watched_days(3, [nap]) + watched_days(7, []))
  expect colors_in(charted(diary(each(apart, watched_days(3, short_naps(6)))))) == six_colors
}

fn oklab(color: Str) -> (F64, F64, F64) { (colors.parse(color) else panic("no color")).to_oklab() }

// A difference of about 0.02 can just be noticed.
fn difference(one: Str, other: Str) -> F64 {
  ((l1, a1, b1), (l2, a2, b2)) = (oklab(one), oklab(other))
  ((l1 - l2).powi(2) + (a1 - a2).powi(2) + (b1 - b2).powi(2)).sqrt()
}

test "each nap's color is easy to tell from every other in the picture" {
  made = charted(diary(watched_days(3, short_naps(8))))
  captions = ["night sleep", "one-off nap", "awake", summary.bedtime_finding(made)]
  palette = colors_in(made) + captions.map(caption => Picture(svg(made, "")).key(caption))
  for later in 0..palette.size {
    for earlier in 0..later { expect difference(palette[earlier], palette[later]) >= 0.08 }
  }
}

fn letters_in(notes: Str, start: Hour) -> (Int, Picture) {
  made = charted(notes, start, drop_after: 3)
  picture = Picture(svg(made, ""))
  (letters_across_a_change(notes, made, picture, picture.findings(summary.text(made))), picture)
}

// Each is a time awake, a nap, and how long before it a second person says that it began.
type Brief = Int where 1 <= it <= 30
type Catnaps = List<(Brief, Brief, Brief?)> where it.size <= 6

test "letters hide no change of state and no other letter, however short and close the naps" (
  catnaps: Catnaps,
) {
  var ours = List<(Int, Int)>(), theirs = List<(Int, Int)>(), end = 8 * 60
  for (gap, length, early) in catnaps {
    start = end + 15 + gap + (early else 0)
    ours.push((start, length))
    theirs.push((start - (early else 0), length + (early else 0)))
    end = start + length
  }

  expect letters_in(diary(watched_days(3, ours)) + diary(watched_days(3, theirs)), 7).0 == 0
}

test "the letter of a short nap at the start of a row comes after it" {
  (across, picture) = letters_in(diary(watched_days(3, [(420, 5)])), 7)
  expect across == 0 and picture.letters()[0].span == Span { start: 426, end: 440 }
}

test "a letter that has no room on or beside its nap goes across it" {
  (across, picture) = letters_in(diary(watched_days(3, [(420, 10), (446, 5)])), 7)
  expect across == 2 and picture.letters()[0].span == Span { start: 415, end: 429 }
}

test "letters after Z have room for their numbers" {
  comes_and_goes = watched_days(3, [(570, 20), afternoon]) + watched_days(3, [afternoon])
  (across, picture) = letters_in(diary(List.filled(27, comes_and_goes).flat_map(days => days)), 7)
  expect across == 0 and picture.letters().last()?.text == "B2"
}

test "usual hours have a plain shade near awake's, which the legend has only if it's used" {
  var notes = with_hours(on_day_zero(["awake 08:00, until 12:00"]))
  notes.to_fill.push(Span { start: 480, end: 720 })
  expect not svg(chart_of(notes), "").contains("usual hours")

  notes.to_fill.push(Span { start: 720, end: 721 })
  picture = Picture(svg(chart_of(notes), ""))
  shade = picture.key("awake: usual hours")
  expect minutes_in(picture, "fill", shade) == [720]
  expect 0.04 <= difference(shade, picture.key("awake")) < 0.08
}

// A nap's note takes under 6 pixels a character, and these remarks take under 7.
fn expect_true_remarks(plain: Str, written: Str, start: Hour) {
  made = charted("{plain}{written}", start, drop_after: 3)
  picture = Picture(svg(made, ""))
  drawn = picture.elements.filter(element => element.is_remark())
  listed = summary.text(made).lines().last_items(picture.rows.size)
  var expected = List<(F64, Text)>()
  for index, row in picture.rows {
    if listed[index].size > 27 { expected.push((row.top + 9.0, listed[index][29..])) }
  }

  expect drawn.map(remark => (remark.number("y"), remark.words())) == expected
  others =
    picture.tagged("text").filter(text => text.number("x") > picture.right and not text.is_remark())
  for remark in drawn {
    (x, y) = (remark.number("x"), remark.number("y"))
    level = others.filter(text => (text.number("y") - y).abs() < 12.0)
    taken = level.map(text => {
      width = if text.get("text-anchor") == "end" { 0 } else { 6 * text.words().size }
      text.number("x") + F64(width)
    })

    // It's clear of them, yet near enough for the eye to keep to the row.
    expect taken.all(right => x >= right + 6.0) and taken.any(right => x <= right + 60.0)
    expect remark.number("font-size") == 10.0
    expect x + 7.0 * F64(remark.words().size) <= picture.elements[0].number("width")
  }

  // Nothing else changes but the first line, which has the width.
  without = Picture(svg(charted(plain, start, drop_after: 3), ""))
  expect picture.elements[1..].filter(element => not element.is_remark()) == without.elements[1..]
  if drawn.is_empty() { expect picture.elements[0] == without.elements[0] }
}

type RemarkDay = Int where -2 <= it <= 40
type RemarkLength = Int where 1 <= it <= 40

test "the picture has the text's remarks on their rows, clear of the rest of the margin" (
  child: Childhood,
  start: Hour,
  remarks: List<(RemarkDay, RemarkLength)>,
) {
  written = remarks.map(((day, length)) => "{clock.date(day)} note {"z".repeat(length)}\n")
  expect_true_remarks(notes_of(child), written.join(""), start)
}

test "remarks are clear of a merge's note, and of notes that are stacked" {
  after = each<List<(Int, Int)>>([(735, 135)], [])
  plain = diary(watched_days(5, [morning, afternoon]) + watched_days(5, after))
  expect summary.text(charted(plain, drop_after: 3)).contains("Dropped")
  expect_true_remarks(plain, diary(List.filled(10, "note 12:30")), 7)
}

test "a remark is clear of stacked notes that reach past a silence, and so lie between rows" {
  days =
    watched_days(3, short_naps(6)) + watched_days(3, []) + List.filled(40, "") + watched_days(6, [])
  expect_true_remarks(diary(days), diary(List.filled(days.size, "note fever")), 7)
}

test "a remark can't add markup" {
  image = svg(charted(on_day_zero(["slept 1pm-2pm", "note <b>  & é"])), "")
  expect image.contains(">&lt;b&gt;  &amp; é</text>")
}

test "the page grows for wide letters" {
  // These are about their widths at size 10, in a wide font.
  (letter, width) =
    each(("W", 9.9), ("@", 10.2), ("m", 9.7), ("Щ", 10.9), ("熱", 10.0), ("😴", 16.0))
  picture = Picture(svg(charted(on_day_zero(["slept 1pm-2pm", "note {letter.repeat(40)}"])), ""))
  remark = picture.elements.first_where(element => element.is_remark()) else panic("it's drawn")
  expect remark.number("x") + 40.0 * width <= picture.elements[0].number("width")
}
