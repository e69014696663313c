// A few words about a day, such as "fever". They stand beside its row, and affect nothing else.
import ./rows { Row }

pub const separator = "; "

pub data Remark { file: Text, line_number: Int, day: Int, text: Text }

// The words for each row. They're sorted and have no repeats, so that it doesn't matter who wrote
// them, where or how often.
pub fn by_row(all: [Remark], day_rows: [Row]) -> List<List<Text>> {
  by_day = all.group_by(remark => remark.day)
  day_rows.map(row => texts_of(by_day.get(row.day()) else []))
}

fn texts_of(same_day: [Remark]) -> List<Text> {
  var texts = same_day.map(remark => remark.text)
  texts.sort()
  texts.dedup()
  texts
}

pub fn without_a_row(all: [Remark], day_rows: [Row]) -> List<Remark> {
  named = Set.of(day_rows.map(row => row.day()))
  all.filter(remark => not named.has(remark.day))
}
