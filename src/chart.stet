// Everything that's worked out from the notes, ready to be drawn or printed.
import ./bedtime { Bedtime }
import ./clock { Hour }
import ./days { Day }
import ./dropping { Several }
import ./fates { Story }
import ./filling { WithHours }
import ./remarks { Remark }
import ./rows { Row }
import ./sleeps
import ./timeline
import ./tracks

pub data Chart {
  start: Hour,
  rows: List<Row>,
  remarks: List<List<Text>>,  // for each row
  days: List<Day>,
  bedtimes: List<Bedtime>,
  stories: List<Story>,
}

// Returns none if the notes don't say what the child was doing at any time.
pub fn make(
  noted: WithHours,
  chosen_start: Hour?,
  drop_after: Several,
  all_remarks: [Remark] = [],
) -> Chart? {
  // The rows show what the reports and the usual hours say, and hold each such minute exactly once.
  claim if result is some(chart) {
    rows.are_apart(chart.rows) and every row in chart.rows { rows.is_true_to(row, noted.merged()) }
  }

  claim every minute: Int {
    if timeline.verdict(noted.reports, noted.to_fill, minute) != :unrecorded {
      result is some(chart) and rows.is_in_a_row(chart.rows, minute)
    }
  }

  claim if result is some(chart) {
    chart.start == (chosen_start else rows.best_start(noted.merged()))
      and every row in chart.rows { row.start.floor_mod(1440) == chart.start * 60 }
  }

  // The findings are about the same minutes, whatever hour the rows start at.
  claim if result is some(chart) {
    chart.days.map(day => day.number) == noted.merged().recorded_days()
      and every day in chart.days {
        day.states == noted.merged().day_from(clock.midnight(day.number))
      }
  }

  claim if result is some(chart) {
    every story in chart.stories {
      tracks.is_daily(story.track) and fates.is_dropped_on_time(story, chart.days, drop_after)
    }
  }

  // No bedtime comes after more than half an hour of evening that the reports disagree about.
  claim if result is some(chart) {
    every night in chart.bedtimes { bedtime.evening_in_dispute(night, noted.merged()) <= 30 }
  }

  claim if result is some(chart) {
    remarks.are_on_their_rows(all_remarks, chart.rows, chart.remarks)
  }

  merged = noted.merged()
  start = chosen_start else rows.best_start(merged)
  day_rows = rows.cut(merged, start)
  if day_rows.is_empty() { return none }
  loose_ends = noted.loose_ends.map(end => end.entry.at)
  all_sleeps = sleeps.find(merged, noted.events.map(event => event.at), loose_ends)
  calendar = days.find(merged, all_sleeps)
  regular = tracks.follow(calendar, drop_after).filter(track => track.is_regular())
  Chart {
    start,
    remarks: remarks.by_row(all_remarks, day_rows),
    rows: day_rows,
    days: calendar,
    bedtimes: bedtime.find(merged, all_sleeps, loose_ends),
    stories: fates.tell(regular, calendar, drop_after),
  }
}

// Remarks change no row and no finding, and never decide whether there's a chart.
pub proof fn remarks_change_nothing_else(
  noted: WithHours,
  start: Hour?,
  drop_after: Several,
  all_remarks: [Remark],
) {
  claim if make(noted, start, drop_after, all_remarks) returns remarked
      and make(noted, start, drop_after) returns plain {
    identical(
      remarked.map(chart => Chart { ..chart, remarks: [] }),
      plain.map(chart => Chart { ..chart, remarks: [] }),
    )
  }
}

// It's empty for a row that has none.
pub fn Chart.remarks_text(self, row: Int) -> Text { @remarks[row].join(remarks.separator) }

pub fn Chart.first_day(self) -> Int { @rows[0].day() }
pub fn Chart.last_day(self) -> Int { @rows[@rows.size - 1].day() }
