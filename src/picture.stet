// Draws the chart as an SVG image.
import markup
import zone
import ./chart { Chart }
import ./clock { date_text, hour, length_text, minutes_per_day, time_text }
import ./layout { Layout, Point, bar_height, margin, plot_left, totals_left }
import ./letters
import ./overlay
import ./palette
import ./rows { Row }
import ./shapes { Font, bar, ink, label, state_bar }
import ./summary

const findings_top = 76
const finding_height = 18
const swatch_width = 20.0

pub fn svg(chart: Chart, title: Str) -> Text {
  legend_top = findings_top + (chart.stories.size + 1) * finding_height + 14
  page = Layout(chart.rows, legend_top + 42)
  nap_notes = overlay.margin_notes(chart, page)
  var page_width = layout.least_page_width
  var parts: List<Html> = [heading(chart, title), findings(chart), legend(chart, legend_top)]
  for index, row in chart.rows {
    top = page.row_tops[index]
    skipped = layout.days_skipped_before(chart.rows, index)
    if skipped > 0 { parts.push(silence(skipped, top)) }
    parts.push(date_label(row, top, is_first: index == 0 or skipped > 0))
    parts.push(row_bars(row, top))
    parts.push(totals(row, top))
    words = chart.remarks_text(index)
    if not words.is_empty() {
      left = overlay.clear_of(nap_notes, top + 9)
      parts.push(shapes.remark(left, top + 9, words))
      page_width = max(page_width, left + layout.room_for(words) + margin)
    }
  }

  parts.push(axes(chart, page))
  parts.push(overlay.draw(chart, page))
  parts.push(letters.draw(chart, page))
  height = max(page.bottom + 16, overlay.bottom(chart, page)) + margin
  image: Html = """
    <svg xmlns="http://www.w3.org/2000/svg" width="{page_width}" height="{height}" viewBox="0 0 {page_width} {height}" font-family="Helvetica, Arial, sans-serif">
    <rect width="100%" height="100%" fill="#ffffff"/>
    {shapes.hatching}{parts}</svg>

    """
  image.xml()
}

fn heading(chart: Chart, title: Str) -> Html {
  dates = "{date_text(chart.first_day())} to {date_text(chart.last_day())}"
  subtitle = "{dates}. Each row is 24 hours, from {time_text(chart.start * hour)}."
  Html.join([
    label(F64(margin), 40, title, Font { size: 22, color: ink, is_bold: true }),
    label(F64(margin), 60, subtitle, Font { size: 12 }),
  ])
}

// One line for each regular nap and one for bedtime, each beside its color.
fn findings(chart: Chart) -> Html {
  var parts = List<Html>(), top = findings_top
  left = F64(margin)
  font = Font { size: 12, color: ink }
  colors = palette.colors_of(chart.stories)
  for index, story in chart.stories {
    parts.push(bar(left, top, swatch_width, bar_height, colors[index]))
    parts.push(label(left + 28.0, top + 10, summary.nap_finding(index, story), font))
    top += finding_height
  }

  line_start = Point { x: left + 1.0, y: top + 6 }
  line_end = Point { ..line_start, x: left + swatch_width - 1.0 }
  parts.push(shapes.stroke(line_start, line_end, overlay.bedtime_color))
  parts.push(label(left + 28.0, top + 10, summary.bedtime_finding(chart), font))
  Html.join(parts)
}

table LegendItem | caption: Str {
  night          | "night sleep"
  one_off        | "one-off nap"
  awake          | "awake"
  filled         | "awake: usual hours"
  unrecorded     | "unknown: no notes"
  disputed       | "unknown: notes disagree"
  missed         | "nap missed on a well-recorded day"
}

fn legend(chart: Chart, top: Int) -> Html {
  var parts = List<Html>(), x = F64(plot_left)
  for item in LegendItem.all {
    if item == :filled and not chart.rows.any(row => row.states.has(:filled)) { continue }
    parts.push(match item {
      :night => state_bar(x, top, swatch_width, bar_height, :asleep)
      :one_off => bar(x, top, swatch_width, bar_height, overlay.one_off_color)
      :awake => state_bar(x, top, swatch_width, bar_height, :awake)
      :filled => state_bar(x, top, swatch_width, bar_height, :filled)
      :unrecorded => state_bar(x, top, swatch_width, bar_height, :unrecorded)
      :disputed => state_bar(x, top, swatch_width, bar_height, :disputed)
      :missed => shapes.outline(x, top, swatch_width, bar_height, shapes.faint_ink)
    })

    parts.push(label(x + 25.0, top + 9, item.caption, Font { size: 10 }))
    x += 48.0 + 5.0 * F64(item.caption.size)
  }

  Html.join(parts)
}

fn silence(days: Int, next_top: Int) -> Html {
  text = "no notes for {days.with_commas()} days"
  label(layout.x(minutes_per_day / 2), next_top - 10, text, Font { size: 10, anchor: :middle })
}

fn date_label(row: Row, top: Int, is_first: Bool) -> Html {
  date = clock.date(row.day())
  font = Font { anchor: :end, is_bold: date.weekday() >= 6 }
  day = label(F64(plot_left - 6), top + 9, zone.format("%a %d", date.start_of_day()), font)
  if not is_first and date.day != 1 { return day }
  month = zone.format("%b %Y", date.start_of_day())
  Html.join([label(F64(margin), top + 9, month, Font { color: ink, is_bold: true }), day])
}

fn row_bars(row: Row, top: Int) -> Html {
  Html.join(row.runs().map(run => {
    state_bar(layout.x(run.span.start), top, layout.width(run.span.length()), bar_height, run.state)
  }))
}

// The bar shows the sleep that's certain, and then how much more there could have been.
fn totals(row: Row, top: Int) -> Html {
  asleep = row.minutes_asleep()
  unknown = row.minutes_unknown()
  scale = F64(layout.totals_width) / F64(minutes_per_day)
  left = F64(totals_left)
  unknown_text = if unknown == 0 { "" } else { length_text(unknown) }
  Html.join([
    state_bar(left, top, F64(asleep) * scale, bar_height, :asleep),
    state_bar(left + F64(asleep) * scale, top, F64(unknown) * scale, bar_height, :unrecorded),
    label(F64(layout.asleep_column), top + 9, length_text(asleep), Font {
      color: ink,
      anchor: :end,
    }),
    label(F64(layout.unknown_column), top + 9, unknown_text, Font { anchor: :end }),
  ])
}

fn axes(chart: Chart, page: Layout) -> Html {
  var parts = List<Html>()
  centered = Font { size: 10, anchor: :middle }
  for hours in 0..=24 by 2 {
    x = layout.x(hours * hour)
    text = time_text((chart.start + hours) * hour)
    parts.push(bar(x - 0.5, page.top - 3, 1.0, page.bottom - page.top + 5, "#8890a830"))
    parts.push(label(x, page.top - 7, text, centered))
    parts.push(label(x, page.bottom + 13, text, centered))
  }

  half_day = F64(totals_left + layout.totals_width / 2)
  parts.push(bar(half_day - 0.5, page.top - 3, 1.0, page.bottom - page.top + 5, "#aab0c4"))
  parts.push(label(half_day, page.top - 7, "12h", centered))
  column = Font { size: 10, anchor: :end }
  parts.push(label(F64(layout.asleep_column), page.top - 7, "asleep", column))
  parts.push(label(F64(layout.unknown_column), page.top - 7, "unknown", column))
  Html.join(parts)
}
