// When one person usually has the child.
import ./clock { Span }
import ./stretches { is_covered }

pub type Weekday = mon | tue | wed | thu | fri | sat | sun

// One `hours` line. Its times are counted from midnight, and it applies on both its first day and
// its last.
pub data Hours { weekdays: List<Weekday>, times: Span, first_day: Int?, last_day: Int? }
  where 0 <= times.start < times.end < clock.minutes_per_day

pub fn weekday_of(day: Int) -> Weekday { Weekday.all[(day + Int(Weekday.thu)).floor_mod(7)] }

// These include both ends, and may wrap past Sunday.
pub fn weekdays_between(first: Weekday, last: Weekday) -> List<Weekday> {
  count = (Int(last) - Int(first)).floor_mod(7) + 1
  List.filled_by(count, nth => Weekday.all[(Int(first) + nth) % 7])
}

fn Hours.apply_on(self, day: Int) -> Bool {
  (@first_day else day) <= day <= (@last_day else day) and @weekdays.has(weekday_of(day))
}

// Whether a minute is within a file's hours on a day. Day 0 was a Thursday.
pub spec fn include(usual: [Hours], day: Int, minute: Int) -> Bool {
  any line in usual {
    line.times.start <= minute - day * 1440 < line.times.end
      and (any weekday in line.weekdays { Int(weekday) == (day + 3).floor_mod(7) })
      and not (line.first_day is some(first) and day < first)
      and not (line.last_day is some(last) and day > last)
  }
}

// A file's hours on one day, in order. Those that touch or overlap are one stretch.
pub fn stretches_on(usual: [Hours], day: Int) -> List<Span> {
  claim every minute: Int { is_covered(result, minute) == include(usual, day, minute) }
  claim stretches.are_apart(result)

  var spans = List<Span>()
  for line in usual {
    if line.apply_on(day) { spans.push(line.times.shifted(clock.midnight(day))) }
  }

  stretches.unite(spans)
}
