// When one person usually has the child.
import ./clock { Span }
import ./stretches

pub type Weekday = mon | tue | wed | thu | fri | sat | sun

// One `hours` line. Its times are counted from midnight, and it applies on both its first day and
// its last.
pub data Hours { weekdays: List<Weekday>, times: Span, first_day: Int?, last_day: Int? }
  where 0 <= times.start < times.end < clock.minutes_per_day

pub fn weekday_of(day: Int) -> Weekday { Weekday.all[(day + Int(Weekday.thu)).floor_mod(7)] }

// These include both ends, and may wrap past Sunday.
pub fn weekdays_between(first: Weekday, last: Weekday) -> List<Weekday> {
  count = (Int(last) - Int(first)).floor_mod(7) + 1
  List.filled_by(count, nth => Weekday.all[(Int(first) + nth) % 7])
}

fn Hours.apply_on(self, day: Int) -> Bool {
  (@first_day else day) <= day <= (@last_day else day) and @weekdays.has(weekday_of(day))
}

// A file's hours on one day, in order. Those that touch or overlap are one stretch.
pub fn stretches_on(usual: [Hours], day: Int) -> List<Span> {
  var spans = List<Span>()
  for line in usual {
    if line.apply_on(day) { spans.push(line.times.shifted(clock.midnight(day))) }
  }

  stretches.unite(spans)
}
