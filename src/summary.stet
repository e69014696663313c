// The chart in words.
import ./chart { Chart }
import ./clock { hour, length_text, time_text }

pub fn text(chart: Chart) -> Text {
  var out = "Each day starts at {time_text(chart.start * hour)}.\n\n"
  out.add("day         asleep  unknown\n")
  for row in chart.rows {
    asleep = length_text(row.minutes_asleep()).pad_start(6)
    unknown = length_text(row.minutes_unknown()).pad_start(7)
    out.add("{clock.date(row.day())}  {asleep}  {unknown}\n")
  }

  out
}
