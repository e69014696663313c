// The parts of a day that the rules go by. Each of the three lies within the one before.
import ./clock { Span, hour }

// The same hours on every day, counted from midnight.
pub data DayPart { start: Int, end: Int }

pub const evening_start = 18 * hour

// No nap goes outside these hours.
pub const nap_hours = DayPart { start: 6 * hour, end: 21 * hour }

// A sleep within these is a nap however near the night is, and a well-recorded day has most of
// them.
pub const daytime = DayPart { start: 7 * hour, end: 19 * hour }

// A falling asleep or a waking in these most likely belongs to a nap, and not to the night.
pub const morning_and_afternoon = DayPart { start: daytime.start, end: evening_start }

pub fn DayPart.has(self, minute: Int) -> Bool { @start <= clock.time_of_day(minute) < @end }

// Whether all of a span is within these hours, on one day.
pub fn DayPart.contains(self, span: Span) -> Bool {
  start = clock.time_of_day(span.start)
  @start <= start and start + span.length() <= @end
}
