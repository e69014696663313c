// Cuts the timeline into the chart's rows, of 24 hours each.
import ./clock { Hour, Span, hour, minutes_per_day }
import ./stretches { is_covered }
import ./timeline { Report, State, Timeline, is_reported }

// Of the hours that are equally good, the first from this one is chosen, so that a row reads as a
// day and then its night.
const earliest_preferred_start = 5

// More days than this without any notes are drawn as one band, and not as a row each.
const longest_drawn_silence = 31

// How many sleeps would be cut in two by rows that began at this hour.
pub fn cuts(timeline: Timeline, start: Hour) -> Int {
  timeline.recorded_days().count(day => {
    edge = clock.midnight(day) + start * hour
    timeline.at(edge - 1) is :asleep | :disputed and timeline.at(edge) is :asleep | :disputed
  })
}

// Whether somebody says that the child was asleep on each side of an hour on some day.
spec fn is_cut(reports: [Report], day: Int, start: Int) -> Bool {
  edge = day * 1440 + start * 60
  is_reported(reports, edge - 1, true) and is_reported(reports, edge, true)
}

// Over any run of days that holds the reports, no cut is missed, and none is counted twice.
pub proof fn every_cut_is_counted(
  reports: [Report],
  to_fill: [Span],
  start: Hour,
  first_day: Int,
  end_day: Int,
) {
  require first_day <= end_day
  require every report in reports {
    first_day * 1440 <= report.span.start and report.span.end <= end_day * 1440
  }

  claim cuts(timeline.merge(reports, to_fill), start)
    == range_list(first_day, end_day).count(day => is_cut(reports, day, start))

  merged = timeline.merge(reports, to_fill)
  recorded = merged.recorded_days()
  prove cuts(merged, start) == recorded.count(day => is_cut(reports, day, start))

  all_days = range_list(first_day, end_day)
  prove every day in recorded {
    if is_cut(reports, day, start) { all_days.has(day) }
  } by {
    prove all_days[day - first_day] == day
  }

  counts_agree(recorded, all_days, day => is_cut(reports, day, start))
}

proof fn counts_agree(days: [Int], others: [Int], is_kept: fn(Int) -> Bool) {
  require days.strictly_sorted((one, other) => one < other),
    others.strictly_sorted((one, other) => one < other)
  require every day in days {
    if is_kept(day) { others.has(day) }
  }

  require every day in others {
    if is_kept(day) { days.has(day) }
  }

  claim days.count(is_kept) == others.count(is_kept)

  filter_keeps_order(days, is_kept)
  filter_keeps_order(others, is_kept)
  filter_is(days, is_kept)
  filter_is(others, is_kept)
  same_members_sorted(days.filter(is_kept), others.filter(is_kept), (one, other) => one < other)
}

proof fn filter_keeps_order(days: [Int], is_kept: fn(Int) -> Bool) {
  require days.strictly_sorted((one, other) => one < other)
  claim days.filter(is_kept).strictly_sorted((one, other) => one < other)
}

pub fn best_start(timeline: Timeline) -> Hour {
  claim every other: Hour { cuts(timeline, result) <= cuts(timeline, other) }

  counts = List.filled_by(24, start => cuts(timeline, start))
  fewest = counts.min() else panic("a day has hours")
  for start in earliest_preferred_start..24 {
    if counts[start] == fewest { return start }
  }

  counts.find(fewest) else panic("the fewest is one of the counts")
}

pub data Row { start: Int, states: List<State> }

fn row_from(timeline: Timeline, start: Int) -> Row {
  claim result.start == start and is_true_to(result, timeline)

  Row { start, states: timeline.day_from(start) }
}

pub fn Row.span(self) -> Span { Span { start: @start, end: @start + minutes_per_day } }

// A row is named for the day that holds most of it.
pub fn Row.day(self) -> Int { clock.day_of(@start + minutes_per_day / 2 - 1) }

pub fn Row.minutes_asleep(self) -> Int { @states.count(state => state == :asleep) }
pub fn Row.minutes_unknown(self) -> Int { @states.count(state => not state.is_known) }

// A stretch of a row that's all in one state. Its span is counted from the row's start.
pub data Run { span: Span, state: State }

pub fn Row.runs(self) -> List<Run> {
  // The runs lie end to end across the whole row, and each minute is in a run of its own state.
  claim tiles(result, @states, @states.size)

  var runs = List<Run>()
  for offset, state in @states {
    if edit runs.last() is some(run) and run.state == state {
      run.span.end = offset + 1
    } else {
      runs.push(Run { span: Span { start: offset, end: offset + 1 }, state })
    }
  }

  runs
}

spec fn tiles(runs: [Run], states: [State], end: Int) -> Bool {
  if runs.size == 0 { return end == 0 }
  runs[0].span.start == 0
    and runs[runs.size - 1].span.end == end
    and (every index in 1..runs.size { runs[index].span.start == runs[index - 1].span.end })
    and every run in runs {
      0 <= run.span.start < run.span.end <= states.size
        and every offset in run.span.start..run.span.end { states[offset] == run.state }
    }
}

// A row's totals count minutes, however many reports there are of each.
pub proof fn totals_count_each_minute_once(reports: [Report], to_fill: [Span], start: Int) {
  claim row_from(timeline.merge(reports, to_fill), start).minutes_asleep()
    == range_list(0, minutes_per_day).count(offset => {
      is_reported(reports, start + offset, true) and not is_reported(reports, start + offset, false)
    })

  claim row_from(timeline.merge(reports, to_fill), start).minutes_unknown()
    == range_list(0, minutes_per_day).count(offset => {
      is_reported(reports, start + offset, true) == is_reported(reports, start + offset, false)
        and (is_reported(reports, start + offset, true) or not is_covered(to_fill, start + offset))
    })
}

pub spec fn is_true_to(row: Row, timeline: Timeline) -> Bool {
  row.states.size == 1440 and every minute: Int {
    if row.start <= minute < row.start + 1440 {
      row.states[minute - row.start] == timeline.at(minute)
    }
  }
}

pub spec fn are_apart(rows: [Row]) -> Bool {
  every later in 0..rows.size {
    every earlier in 0..later { rows[earlier].start + 1440 <= rows[later].start }
  }
}

pub spec fn is_in_a_row(rows: [Row], minute: Int) -> Bool {
  any row in rows { row.start <= minute < row.start + 1440 }
}

// The rows from the first that has a note to the last.
pub fn cut(timeline: Timeline, start: Hour) -> List<Row> {
  claim every row in result {
    row.start.floor_mod(1440) == start * 60 and is_true_to(row, timeline)
  }

  // Each minute that has a note is in one row, and only one.
  claim are_apart(result)
  claim every minute: Int {
    if timeline.at(minute) != :unrecorded { is_in_a_row(result, minute) }
  }

  days = days_with_rows(timeline)
  var rows = List<Row>()
  for done, day in days {
    invariant every row in rows {
      row.start.floor_mod(1440) == start * 60 and is_true_to(row, timeline)
    }

    invariant every row in rows { done > 0 and row.start <= days[done - 1] * 1440 + start * 60 }
    invariant every minute: Int {
      if timeline.at(minute) != :unrecorded
          and days[..done].has((minute - start * 60).floor_div(1440)) {
        is_in_a_row(rows, minute)
      }
    }

    row = row_from(timeline, clock.midnight(day) + start * hour)
    if row.states.any(state => state != :unrecorded) { add_row(edit rows, row, timeline) }
  }

  rows
}

// The days on which a row with notes may start.
fn days_with_rows(timeline: Timeline) -> List<Int> {
  claim result.strictly_sorted((one, other) => one < other)
  claim every day in timeline.recorded_days() { result.has(day - 1) and result.has(day) }

  // A day's minutes are in the row that starts on it, and in the one before.
  recorded = timeline.recorded_days()
  var days = recorded + recorded.map(day => day - 1)
  days.sort()
  days.dedup()
  days
}

// Adds a row, after an empty one for each day since the last, unless there are too many.
fn add_row(edit rows: List<Row>, take row: Row, timeline: Timeline) {
  proved require are_apart(rows), is_true_to(row, timeline)
  proved require every earlier in rows {
    earlier.start < row.start and earlier.start.floor_mod(1440) == row.start.floor_mod(1440)
  }

  claim are_apart(rows) and (old rows).is_prefix_of(rows) and rows.last()?.start == (old row).start
  claim every added in rows[(old rows).size..] {
    added.start.floor_mod(1440) == (old row).start.floor_mod(1440) and is_true_to(added, timeline)
  }

  var next = rows.last()?.span().end else row.start
  if row.start - next <= longest_drawn_silence * minutes_per_day {
    while next < row.start {
      invariant every earlier in rows { earlier.start + 1440 <= next }

      rows.push(row_from(timeline, next))
      next += minutes_per_day
    }
  }

  rows.push(row)
}
