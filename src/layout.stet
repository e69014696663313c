// Where things go in the picture. All positions are in pixels.
import ./clock { Span, minutes_per_day }
import ./rows { Row }

pub const margin = 24
pub const plot_left = 112
pub const plot_width = 864
pub const plot_right = plot_left + plot_width
pub const totals_left = plot_right + 16
pub const totals_width = 96
pub const asleep_column = totals_left + totals_width + 42
pub const unknown_column = asleep_column + 50
pub const notes_left = unknown_column + 12
pub const least_page_width = notes_left + 130 + margin

pub const row_height = 12
pub const bar_height = row_height - 1
pub const silence_height = 26

// How wide this many minutes are drawn.
pub fn width(minutes: Int) -> F64 { F64(minutes * plot_width) / F64(minutes_per_day) }

// The position of a time, given as minutes from the start of its row.
pub fn x(offset: Int) -> F64 { F64(plot_left) + width(offset) }

// Enough room for a text of size 10. The reader's fonts aren't known, so this errs on the wide
// side.
pub fn room_for(text: Str) -> Int { text.char_list().sum(letter => room_for_letter(letter)) }

table room_for_letter(letter: Char) -> Int {
  'm' or 'w'                                   => 11
  'a'..='z' or '0'..='9' or ' '                => 7
  '\u{0}'..='\u{17f}' or '\u{370}'..='\u{45f}' => 11   // Latin, Greek and Cyrillic
  '\u{2e3a}' or '\u{2e3b}' or '\u{fdfd}'       => 120  // long dashes, and a whole Arabic phrase
  else                                         => 18
}

pub data Layout { top: Int, row_tops: List<Int>, bottom: Int }

pub fn Layout.new(day_rows: [Row], top: Int) -> Layout {
  var row_tops = List<Int>(), next = top
  for index in 0..day_rows.size {
    if days_skipped_before(day_rows, index) > 0 { next += silence_height }
    row_tops.push(next)
    next += row_height
  }

  Layout { top, row_tops, bottom: next }
}

pub fn days_skipped_before(day_rows: [Row], index: Int) -> Int {
  if index == 0 { 0 } else { day_rows[index].day() - day_rows[index - 1].day() - 1 }
}

// The parts of a span that are in each row, by the row's position, and counted from its start.
pub fn pieces(day_rows: [Row], span: Span) -> List<(Int, Span)> {
  first = day_rows.partition_point(row => row.span().end <= span.start)
  last = day_rows.partition_point(row => row.start < span.end)
  List.filled_by(last - first, nth => {
    row = day_rows[first + nth].span()
    inside = Span { start: max(span.start, row.start), end: min(span.end, row.end) }
    (first + nth, inside.shifted(-row.start))
  })
}

pub data Point { x: F64, y: Int }

// Where a minute is drawn, if it's in a row.
pub fn Layout.locate(self, day_rows: [Row], minute: Int) -> Point? {
  found = pieces(day_rows, Span { start: minute, end: minute + 1 })
  (index, piece) = try found.first()
  Point { x: x(piece.start), y: @row_tops[index] + row_height / 2 }
}
