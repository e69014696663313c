// Tells the four kinds of line apart. Most are a date and what somebody saw, in order:
//
//     2026-03-02 woke 06:30, until 08:30, awake 17:00, asleep 7:30pm  # a comment
//
// The others give usual hours, say that those had no nap on some date, or remark on a day:
//
//     hours mon-fri 08:00-16:30 from 2026-03-02
//     2026-03-03 no naps
//     2026-03-03 note fever
import time
import unicode
import ../entries { Entry, is_rising }
import ../hours { Hours }
import ./entry_lines { parse_entries }
import ./hours_lines { parse_hours }
import ./mistakes { Mistake, longest_remark }
import ./splitting { Words }
import ./times { check_year }

pub type Statement =
  | entries(List<Entry>)
  | hours(Hours)
  | no_naps(day: Int)
  | remark(day: Int, text: Text)

pub fn parse_line(written: Str) -> Statement {
  claim if succeeds and result is :entries(entries) { is_rising(entries) }

  var words = Words(written)
  first = words.next() else fail Mistake.bad_date(written)
  if first == "hours" { return :hours(parse_hours(edit words)) }
  date = time.Date.parse(first) else fail Mistake.bad_date(first)
  if words.is_empty() { fail Mistake.no_entries }
  if words.typed_after("note") is some(text) {
    check_year(date)
    length = unicode.grapheme_count(text)
    if not (1 <= length <= longest_remark) { fail Mistake.bad_remark(length) }
    return :remark(date.day_number(), text)
  }

  if words.are_just(["no", "naps"]) {
    check_year(date)
    return :no_naps(date.day_number())
  }

  :entries(parse_entries(date, edit words))
}
