// Follows bedtime as it drifts.
import ./days { Day }
import ./habit

// The trend is the median of the bedtimes within this many days each side.
pub const smoothing = 3

// `at` is counted from the midnight that began the day.
pub data Bedtime { day: Int, at: Int }

pub fn trend(calendar: [Day]) -> List<Bedtime> {
  noted = calendar.filter_map(day => day.bedtime.map(at => Bedtime { day: day.number, at }))
  noted.map(night => {
    first = noted.partition_point(other => other.day < night.day - smoothing)
    last = noted.partition_point(other => other.day <= night.day + smoothing)
    Bedtime { day: night.day, at: habit.median(noted[first..last].map(other => other.at)) }
  })
}
