import ./clock { Hour, Span }
import ./dropping
import ./helpers { Childhood, charted, joined, merged, notes_of, on_day_zero }
import ./viewer { Picture }

test "each stretch is drawn at its time, and unknown time is hatched" {
  image = svg(charted(on_day_zero(["asleep 08:00, woke 10:00", "awake 09:00, until 11:00"])), "")
  for (x, width, fill) in [
    ("112.0", "36.0", "url(#unrecorded)"),
    ("148.0", "36.0", "#8d97bd"),
    ("184.0", "36.0", "url(#disputed)"),
    ("220.0", "36.0", "#fdf5df"),
    ("256.0", "720.0", "url(#unrecorded)"),
  ] {
    expect image.lines().any(line => {
      line.starts_with("<rect x=\"{x}\"")
        and line.contains("width=\"{width}\" height=\"11\" fill=\"{fill}\"")
    })
  }

  expect image.contains(">1h00<") and image.contains(">22h00<")
}

test "a long silence is one band" {
  image = svg(charted("2026-03-01 asleep 1pm, woke 2pm\n2062-03-01 asleep 1pm, woke 2pm"), "")
  expect image.contains("no notes for 13,148 days") and image.contains(">Mar 2062<")
}

test "the title can't add markup" {
  expect svg(charted(on_day_zero(["asleep 1pm, woke 2pm"])), "<b>&").contains("&lt;b&gt;&amp;")
}

// The made-up family that README.md points to.
const mum: [u8] = embed "../examples/mum.txt"
const dad: [u8] = embed "../examples/dad.txt"
const daycare: [u8] = embed "../examples/daycare.txt"

// Each minute has the color that the legend gives for its state, or for the nap that it's in.
fn expect_true_colors(notes: Str, made: Chart, picture: Picture) {
  var painted = Map<Int, Int>()
  bars = picture.bars()
  for index, (span, bar) in bars {
    if bar.get("fill") == "none" { continue }
    for minute in span.start..span.end { painted[minute] = index }
  }

  var naps = List<(Span, Text)>()
  one_off = picture.key("one-off nap")
  for day in made.days {
    for nap in day.naps { naps.push((nap.shifted(day.number * 1440), one_off)) }
  }

  for index, finding in summary.text(made).lines().first_items(made.stories.size) {
    color = picture.key(finding)
    for seen in made.stories[index].track.sightings {
      naps.push((seen.nap.shifted(seen.day * 1440), color))
    }
  }

  // These are in the order of State's cases.
  keys = ["unknown: no notes", "night sleep", "awake", "unknown: notes disagree"].map(
    caption => picture.key(caption)
  )
  expect Set.of(keys).size == 4 and not naps.any(((_, color)) => keys.has(color))

  fills = bars.map(((_, bar)) => bar.color("fill"))
  timeline = merged(notes)
  for row in picture.rows {
    near = naps.filter(((nap, _)) => nap.overlaps(Span { start: row.start, end: row.start + 1440 }))
    for minute in row.start..row.start + 1440 {
      state = timeline.at(minute)
      if state == :asleep
          and near.last_where(((nap, _)) => nap.start <= minute < nap.end) is some((_, color)) {
        expect (minute, fills[painted[minute]][..]) == (minute, color[..])
      } else {
        expect (minute, fills[painted[minute]][..]) == (minute, keys[Int(state)][..])
      }
    }
  }

  expect painted.size == picture.rows.size * 1440
  for report in joined(notes).reports {
    expect report.span.length() == 0
      or (painted.has(report.span.start) and painted.has(report.span.end - 1))
  }
}

// Each row's totals are those of its own minutes, in the margin and in the text.
fn expect_true_totals(notes: Str, made: Chart, picture: Picture) {
  timeline = merged(notes)
  listed =
    summary.text(made).lines().last_items(picture.rows.size + 1).map(line => line.words().list())
  expect listed[0] == ["day", "asleep", "unknown"]
  bars = picture.tagged("rect")
    .filter(bar => bar.get("x") is not none and bar.number("x") > picture.right)
  for index, row in picture.rows {
    states = timeline.day_from(row.start)
    asleep = states.count(state => state == :asleep)
    unknown = states.count(state => state is :unrecorded | :disputed)
    (asleep_text, unknown_text) = (length_text(asleep), length_text(unknown))
    expect listed[index + 1].join(" ")
      == "{clock.date(clock.day_of(row.start + 719))} {asleep_text} {unknown_text}"
    expect row.labels == [asleep_text, if unknown == 0 { "" } else { unknown_text }]

    // A day is 96 pixels wide here, and widths are rounded to a tenth of one.
    for nth, minutes in [asleep, unknown] {
      bar = bars[2 * index + nth]
      expect bar.number("y") == row.top
        and (bar.number("width") - F64(minutes) / 15.0).abs() <= 0.05
    }
  }
}

fn expect_true_picture(notes: Str, start: Hour, drop_after: dropping.Several) {
  made = chart.make(joined(notes), start, drop_after) else panic("there are notes")
  picture = Picture(svg(made, ""))
  expect picture.rows.all(row => row.start.floor_mod(1440) == start * 60)
  expect_true_colors(notes, made, picture)
  expect_true_totals(notes, made, picture)
}

test "the picture of any child's notes is true, whatever hour it starts at" (
  child: Childhood,
  start: Hour,
) {
  expect_true_picture(notes_of(child), start, 3)
}

test "the picture of the examples is true" {
  expect_true_picture(concat([mum, dad, daycare]).utf8_lossy(), each(0, 8, 13, 20), 7)
}
