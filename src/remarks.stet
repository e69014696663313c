// A few words about a day, such as "fever". They stand beside its row, and affect nothing else.
import ./place { Place }
import ./rows { Row }

pub const separator = "; "

pub data Remark { place: Place, day: Int, text: Text }

// Each row has all the remarks of the day that it's named for, and no others.
pub spec fn are_on_their_rows(all: [Remark], day_rows: [Row], shown: [List<Text>]) -> Bool {
  shown.size == day_rows.size and every index, row in day_rows {
    every text: Text {
      shown[index].has(text)
        == any remark in all { remark.day == row.day() and remark.text == text }
    }
  }
}

// The words for each row. They're sorted and have no repeats, so that it doesn't matter who wrote
// them, where or how often.
pub fn by_row(all: [Remark], day_rows: [Row]) -> List<List<Text>> {
  claim are_on_their_rows(all, day_rows, result)

  by_day = all.group_by(remark => remark.day)
  day_rows.map(row => texts_of(by_day.get(row.day()) else []))
}

fn texts_of(same_day: [Remark]) -> List<Text> {
  claim every text: Text {
    result.has(text) == any remark in same_day { remark.text == text }
  }

  var texts = same_day.map(remark => remark.text)
  texts.sort()
  texts.dedup()
  texts
}

pub fn without_a_row(all: [Remark], day_rows: [Row]) -> List<Remark> {
  claim every remark: Remark {
    result.has(remark) == (all.has(remark) and every row in day_rows { row.day() != remark.day })
  }

  named = Set.of(day_rows.map(row => row.day()))
  all.filter(remark => not named.has(remark.day))
}
