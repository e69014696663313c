// Draws what was found on top of the rows: nap tracks, missed naps and the trend of bedtime.
import markup
import ./bedtime
import ./chart { Chart }
import ./clock { Span }
import ./fates { Story }
import ./habit { Sighting }
import ./layout { Layout, Point, bar_height }
import ./palette
import ./shapes { Font }
import ./summary

pub const one_off_color = "#8d97bd"
pub const bedtime_color = "#f5a800"

pub fn draw(chart: Chart, page: Layout) -> Html {
  colors = palette.colors_of(chart.stories)
  var parts = List<Html>()
  for day in chart.days {
    for nap in day.naps {
      parts.push(tint(chart, page, on_day(day.number, nap), one_off_color))
    }
  }

  // All the bars come first, so that none of them hides another track's line.
  for index, story in chart.stories { parts.push(track_bars(chart, page, story, colors[index])) }
  for index, story in chart.stories { parts.push(track_lines(chart, page, story, colors[index])) }

  parts.push(bedtime_trend(chart, page))
  for note in margin_notes(chart, page) {
    font = Font { size: 10, color: colors[note.nap], is_bold: true }
    parts.push(shapes.label(F64(layout.notes_left), note.baseline, note.text, font))
  }

  Html.join(parts)
}

fn on_day(day: Int, times: Span) -> Span { times.shifted(clock.midnight(day)) }
fn middle_of(sighting: Sighting) -> Int { on_day(sighting.day, sighting.nap).middle() }

// Colors just the agreed sleep in a span, so that its unknown minutes still show.
fn tint(chart: Chart, page: Layout, span: Span, color: Str) -> Html {
  var parts = List<Html>()
  for (index, piece) in layout.pieces(chart.rows, span) {
    for run in chart.rows[index].runs() {
      if run.state != :asleep or not (piece.start <= run.span.start < piece.end) { continue }
      width = layout.width(run.span.length())
      parts.push(
        shapes.bar(layout.x(run.span.start), page.row_tops[index], width, bar_height, color)
      )
    }
  }

  Html.join(parts)
}

fn track_bars(chart: Chart, page: Layout, story: Story, color: Str) -> Html {
  var parts = List<Html>()
  for sighting in story.track.sightings {
    parts.push(tint(chart, page, on_day(sighting.day, sighting.nap), color))
  }

  for absence in story.absences {
    for (index, piece) in layout.pieces(chart.rows, on_day(absence.day, absence.usual)) {
      parts.push(
        shapes.outline(
          layout.x(piece.start),
          page.row_tops[index],
          layout.width(piece.length()),
          bar_height,
          color,
        )
      )
    }
  }

  Html.join(parts)
}

fn track_lines(chart: Chart, page: Layout, story: Story, color: Str) -> Html {
  var parts = List<Html>()
  sightings = story.track.sightings
  for index in 1..sightings.size {
    (before, after) = (sightings[index - 1], sightings[index])
    if segment(chart, page, middle_of(before), middle_of(after)) is some((from, to)) {
      parts.push(shapes.link(from, to, is_dotted: after.day > before.day + 1))
    }
  }

  if story.fate is :dropped(on, some(other)) {
    later = chart.stories[other].track.sightings
    joined = later.last_where(sighting => sighting.day <= on) else panic("it took the nap in")
    parts.push(merge_line(chart, page, sightings[sightings.size - 1], joined, color))
  }

  Html.join(parts)
}

// The line passes the times of day between the two naps, even if the rows' edge is among them. The
// other way round would take it through the night, and across any other naps.
fn merge_line(chart: Chart, page: Layout, last: Sighting, joined: Sighting, color: Str) -> Html {
  from = page.locate(chart.rows, middle_of(last)) else panic("a nap has a row")
  to = page.locate(chart.rows, middle_of(joined)) else panic("a nap has a row")
  is_later = joined.nap.middle() > last.nap.middle()
  curve = if is_later == (to.x > from.x) {
    shapes.curve(from, to)
  } else if is_later {
    shapes.wrapped_curve(from, to, out: layout.plot_right, back: layout.plot_left)
  } else {
    shapes.wrapped_curve(from, to, out: layout.plot_left, back: layout.plot_right)
  }

  shapes.merging(curve, to, color)
}

// The ends of a line between two times, or none if the shorter way round leaves the rows' edge.
fn segment(chart: Chart, page: Layout, first: Int, second: Int) -> (Point, Point)? {
  from = try page.locate(chart.rows, first)
  to = try page.locate(chart.rows, second)
  if (to.x - from.x).abs() < F64(layout.plot_width / 2) { (from, to) } else { none }
}

fn bedtime_trend(chart: Chart, page: Layout) -> Html {
  var parts = List<Html>()
  trend = bedtime.trend(chart.bedtimes)
  for index in 1..trend.size {
    (before, after) = (trend[index - 1], trend[index])
    if after.day - before.day > bedtime.smoothing { continue }
    first = clock.midnight(before.day) + before.at
    if segment(chart, page, first, clock.midnight(after.day) + after.at) is some((from, to)) {
      parts.push(shapes.stroke(from, to, bedtime_color))
    }
  }

  Html.join(parts)
}

// Stacked margin notes can reach below the last row.
pub fn bottom(chart: Chart, page: Layout) -> Int {
  margin_notes(chart, page).last()?.baseline else page.bottom
}

// Where other words may start in the margin, to be clear of any note that's level with them.
pub fn clear_of(notes: [MarginNote], baseline: Int) -> Int {
  level = notes.filter(note => (note.baseline - baseline).abs() < layout.row_height)
  layout.notes_left + (level.map(note => layout.room_for(note.text) + 8).max() else 0)
}

pub data MarginNote { nap: Int, baseline: Int, text: Text }

// Names each drop beside the row that confirmed it.
pub fn margin_notes(chart: Chart, page: Layout) -> List<MarginNote> {
  var notes = List<(Int, Int, Text)>()
  for index, story in chart.stories {
    :dropped(on, merged_into) = story.fate else continue
    place = page.locate(chart.rows, on_day(on, story.track.habit().usual).middle())
      else panic("a well-recorded day has a row")
    outcome = if merged_into is some(other) {
      "merged into {summary.nap_name(other)}"
    } else {
      "dropped"
    }

    notes.push((place.y, index, "{summary.nap_name(index)} {outcome}"))
  }

  // Notes on the same row are stacked.
  var placed = List<MarginNote>(), free = 0
  for (y, nap, text) in notes.sorted() {
    baseline = max(y + 3, free)
    placed.push(MarginNote { nap, baseline, text })
    free = baseline + layout.row_height
  }

  placed
}
