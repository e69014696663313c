// The chart in words.
import ./bedtime
import ./chart { Chart }
import ./clock { date_text, hour, length_text, time_text }
import ./fates { Story }
import ./habit

// A change that's smaller than this isn't called a drift.
const least_drift = 15

pub fn text(chart: Chart) -> Text {
  var out = ""
  for index, story in chart.stories { out.add("{nap_finding(index, story)}\n") }
  out.add("{bedtime_finding(chart)}\n")
  out.add("Each day starts at {time_text(chart.start * hour)}.\n\n")
  out.add("day         asleep  unknown\n")
  for index, row in chart.rows {
    asleep = length_text(row.minutes_asleep()).pad_start(6)
    unknown = length_text(row.minutes_unknown()).pad_start(7)
    out.add("{clock.date(row.day())}  {asleep}  {unknown}")
    words = chart.remarks_text(index)
    out.add(if words.is_empty() { "\n" } else { "  {words}\n" })
  }

  out
}

// Naps are lettered in the order that they first appear, since "the second nap" changes its
// meaning.
pub fn nap_letter(index: Int) -> Text {
  letter = Char(u8('A' + index % 26))
  if index < 26 { "{letter}" } else { "{letter}{index / 26 + 1}" }
}

pub fn nap_name(index: Int) -> Text { "Nap {nap_letter(index)}" }

pub fn nap_finding(index: Int, story: Story) -> Text {
  first = habit.typical(story.track.sightings.first_items(habit.memory))
  nap = story.track.habit()
  has_drifted =
    max((nap.usual.start - first.start).abs(), (nap.usual.end - first.end).abs()) >= least_drift
  times = if has_drifted {
    "moved from {first.text()} to {nap.usual.text()}"
  } else {
    "usually {nap.usual.text()}"
  }

  last_seen = date_text(nap.last_day)
  outcome = match story.fate {
    :continuing => "Still taken."
    :fading(missed, out_of) =>
      "Fading: missed on {missed} of the last {out_of} days that could tell."
    :dropped(on, merged_into) => {
      how = if merged_into is some(other) { ", merging into {nap_name(other)}" } else { "" }
      "Dropped{how}: last seen {last_seen}, confirmed {date_text(on)}."
    }
    :out_of_sight => "Last seen {last_seen}, but the notes don't show that it was dropped."
  }

  "{nap_name(index)}: {times}. {outcome}"
}

pub fn bedtime_finding(chart: Chart) -> Text {
  trend = bedtime.trend(chart.bedtimes)
  first = trend.first() else return "Bedtime: not recorded."
  last = trend[trend.size - 1]
  times = trend.map(night => night.at)
  earliest = times.min() else panic("there's a first")
  latest = times.max() else panic("there's a first")
  if latest - earliest < least_drift { return "Bedtime: usually {time_text(habit.median(times))}." }
  "Bedtime: {time_text(first.at)} at first and {time_text(last.at)} lately, "
    + "drifting between {time_text(earliest)} and {time_text(latest)}."
}
