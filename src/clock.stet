// Times are whole minutes on the wall clock, counted from the midnight that began 1970. Days are
// counted from that midnight too.
import time
import zone

pub const hour = 60
pub const minutes_per_day = 1440

pub type Hour = Int where 0 <= it < 24

// The minutes from `start` up to, but not including, `end`.
pub data Span { start: Int, end: Int }

pub fn Span.length(self) -> Int { @end - @start }
pub fn Span.middle(self) -> Int { @start + @length() / 2 }

pub fn Span.overlaps(self, other: Span) -> Bool { max(@start, other.start) < min(@end, other.end) }

pub fn Span.contains(self, other: Span) -> Bool { @start <= other.start and other.end <= @end }

pub fn Span.text(self) -> Text { "{time_text(@start)}-{time_text(@end)}" }

pub fn Span.shifted(self, minutes: Int) -> Span {
  Span { start: @start + minutes, end: @end + minutes }
}

pub fn day_of(minute: Int) -> Int { minute.floor_div(minutes_per_day) }
pub fn midnight(day: Int) -> Int { day * minutes_per_day }
pub fn time_of_day(minute: Int) -> Int { minute.floor_mod(minutes_per_day) }

pub fn date(day: Int) -> time.Date { time.Date.from_day_number(day) }

pub fn date_text(day: Int) -> Text { zone.format("%-d %b %Y", date(day).start_of_day()) }

pub fn time_text(minute: Int) -> Text {
  since_midnight = time_of_day(minute)
  "{(since_midnight / hour).zero_pad(2)}:{(since_midnight % hour).zero_pad(2)}"
}

pub fn length_text(minutes: Int) -> Text { "{minutes / hour}h{(minutes % hour).zero_pad(2)}" }

expect time_text(minutes_per_day + 65) == "01:05"
expect time_text(-1) == "23:59"
expect length_text(725) == "12h05"
expect "{date(day_of(-1))}" == "1969-12-31"
expect date_text(31) == "1 Feb 1970"
