// Cuts the timeline into the chart's rows, of 24 hours each.
import ./clock { Hour, Span, hour, minutes_per_day }
import ./timeline { Report, State, Timeline, is_reported }

// Of the hours that are equally good, the first from this one is chosen, so that a row reads as a
// day and then its night.
const earliest_preferred_start = 5

// More days than this without any notes are drawn as one band, and not as a row each.
const longest_drawn_silence = 31

// How many sleeps would be cut in two by rows that began at this hour.
pub fn cuts(timeline: Timeline, start: Hour) -> Int {
  timeline.recorded_days().count(day => {
    edge = clock.midnight(day) + start * hour
    timeline.at(edge - 1) is :asleep | :disputed and timeline.at(edge) is :asleep | :disputed
  })
}

pub fn best_start(timeline: Timeline) -> Hour {
  claim every other: Hour { cuts(timeline, result) <= cuts(timeline, other) }

  counts = List.filled_by(24, start => cuts(timeline, start))
  fewest = counts.min() else panic("a day has hours")
  for start in earliest_preferred_start..24 {
    if counts[start] == fewest { return start }
  }

  counts.find(fewest) else panic("the fewest is one of the counts")
}

pub data Row { start: Int, states: List<State> }

fn row_from(timeline: Timeline, start: Int) -> Row {
  Row { start, states: timeline.day_from(start) }
}

pub fn Row.span(self) -> Span { Span { start: @start, end: @start + minutes_per_day } }

// A row is named for the day that holds most of it.
pub fn Row.day(self) -> Int { clock.day_of(@start + minutes_per_day / 2 - 1) }

pub fn Row.minutes_asleep(self) -> Int { @states.count(state => state == :asleep) }
pub fn Row.minutes_unknown(self) -> Int { @states.count(state => not state.is_known) }

// A stretch of a row that's all in one state. Its span is counted from the row's start.
pub data Run { span: Span, state: State }

pub fn Row.runs(self) -> List<Run> {
  // The runs lie end to end across the whole row, and each minute is in a run of its own state.
  claim tiles(result, @states, @states.size)

  var runs = List<Run>()
  for offset, state in @states {
    if edit runs.last() is some(run) and run.state == state {
      run.span.end = offset + 1
    } else {
      runs.push(Run { span: Span { start: offset, end: offset + 1 }, state })
    }
  }

  runs
}

spec fn tiles(runs: [Run], states: [State], end: Int) -> Bool {
  if runs.size == 0 { return end == 0 }
  runs[0].span.start == 0
    and runs[runs.size - 1].span.end == end
    and (every index in 1..runs.size { runs[index].span.start == runs[index - 1].span.end })
    and every run in runs {
      0 <= run.span.start < run.span.end <= states.size
        and every offset in run.span.start..run.span.end { states[offset] == run.state }
    }
}

// A row's totals count minutes, however many reports there are of each.
pub proof fn totals_count_each_minute_once(reports: [Report], start: Int) {
  claim row_from(timeline.merge(reports), start).minutes_asleep()
    == range_list(0, minutes_per_day).count(offset => {
      is_reported(reports, start + offset, true) and not is_reported(reports, start + offset, false)
    })

  claim row_from(timeline.merge(reports), start).minutes_unknown()
    == range_list(0, minutes_per_day).count(offset => {
      is_reported(reports, start + offset, true) == is_reported(reports, start + offset, false)
    })
}

// The rows from the first that has a note to the last.
pub fn cut(timeline: Timeline, start: Hour) -> List<Row> {
  // A day's minutes are in the row that starts on it, and in the one before.
  var days = timeline.recorded_days().flat_map(day => [day - 1, day])
  days.dedup()

  var rows = List<Row>()
  for day in days {
    row = row_from(timeline, clock.midnight(day) + start * hour)
    if row.states.all(state => state == :unrecorded) { continue }
    silence = Span { start: rows.last()?.span().end else row.start, end: row.start }
    if silence.length() <= longest_drawn_silence * minutes_per_day {
      for empty in silence.start..silence.end by minutes_per_day {
        rows.push(row_from(timeline, empty))
      }
    }

    rows.push(row)
  }

  rows
}
