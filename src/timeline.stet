// Merges everybody's reports into one state for each minute.
import ./clock { Span, minutes_per_day }
import ./stretches { is_covered }

// Somebody says that the child was asleep, or else awake, for all of a span.
pub data Report { span: Span, is_asleep: Bool }

pub table State | is_known: Bool {
  unrecorded    | false
  asleep        | true
  awake         | true
  disputed      | false
  filled        | true  // awake by somebody's usual hours, with no notes
}

pub spec fn is_reported(reports: [Report], minute: Int, is_asleep: Bool) -> Bool {
  any report in reports {
    report.is_asleep == is_asleep and report.span.start <= minute < report.span.end
  }
}

// What the reports say of one minute, in the words of the spec.
pub spec fn verdict(reports: [Report], to_fill: [Span], minute: Int) -> State {
  if is_reported(reports, minute, true) {
    if is_reported(reports, minute, false) { :disputed } else { :asleep }
  } else if is_reported(reports, minute, false) {
    :awake
  } else {
    if is_covered(to_fill, minute) { :filled } else { :unrecorded }
  }
}

table with_report(state: State, is_asleep: Bool) -> State {
  :unrecorded or :filled or :asleep | true  => :asleep
  :unrecorded or :filled or :awake  | false => :awake
  _                                 | _     => :disputed
}

// Only days with a report take up room, so a mistyped year costs nothing.
pub type Timeline { days: Map<Int, [State; minutes_per_day]> }

pub fn Timeline.at(self, minute: Int) -> State {
  states = @days.get(clock.day_of(minute)) else return :unrecorded
  states[clock.time_of_day(minute)]
}

// The 24 hours that begin at `start`.
pub fn Timeline.day_from(self, start: Int) -> List<State> {
  claim result.size == minutes_per_day
  claim every offset, state in result { state == @at(start + offset) }

  List.filled_by(minutes_per_day, offset => @at(start + offset))
}

pub fn Timeline.recorded_days(self) -> List<Int> {
  claim every later in 0..result.size {
    every earlier in 0..later { result[earlier] < result[later] }
  }

  claim every minute: Int {
    if @at(minute) != :unrecorded { result.has(minute.floor_div(1440)) }
  }

  @days.keys().sorted()
}

fn Timeline.record(edit self, minute: Int, is_asleep: Bool) {
  claim @at(minute) == with_report((old self).at(minute), is_asleep)
  claim every other: Int {
    if other != minute { @at(other) == (old self).at(other) }
  }

  day = clock.day_of(minute)
  edit states = @days.get_or_insert_by(day, () => [State.unrecorded; minutes_per_day])
  edit state = states[clock.time_of_day(minute)]
  state = with_report(state, is_asleep)
}

fn Timeline.add(edit self, report: Report) {
  claim every minute: Int {
    @at(minute)
      == if report.span.start <= minute < report.span.end {
        with_report((old self).at(minute), report.is_asleep)
      } else {
        (old self).at(minute)
      }
  }

  for next in report.span.start..report.span.end { @record(next, report.is_asleep) }
}

fn Timeline.fill(edit self, span: Span) {
  claim every minute: Int {
    @at(minute)
      == if span.start <= minute < span.end { State.filled } else { (old self).at(minute) }
  }

  for next in span.start..span.end { @fill_minute(next) }
}

fn Timeline.fill_minute(edit self, minute: Int) {
  claim every other: Int {
    @at(other) == if other == minute { State.filled } else { (old self).at(other) }
  }

  day = clock.day_of(minute)
  edit states = @days.get_or_insert_by(day, () => [State.unrecorded; minutes_per_day])
  states[clock.time_of_day(minute)] = :filled
}

// `to_fill` has the usual hours that count as awake wherever there's no report.
pub fn merge(reports: [Report], to_fill: [Span] = []) -> Timeline {
  claim every minute: Int { result.at(minute) == verdict(reports, to_fill, minute) }

  var timeline = Timeline { days: Map() }
  for span in to_fill { timeline.fill(span) }

  for report in reports { timeline.add(report) }

  timeline
}

// Hearing the same reports again, or in another order, changes nothing.
pub proof fn repeats_and_order_are_ignored(some_reports: [Report], others: [Report], minute: Int) {
  require every report in some_reports { others.has(report) }
  require every report in others { some_reports.has(report) }
  claim merge(some_reports).at(minute) == merge(others).at(minute)
}
