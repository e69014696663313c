// Puts each nap's letter at its first bar and its last.
import markup
import ./chart { Chart }
import ./clock { Span }
import ./layout { Layout }
import ./rows { Row }
import ./shapes
import ./summary

// The room that a letter takes, and each digit after it, in minutes.
const letter_room = 16
const digit_room = 9

// How far a letter may be from its nap, in minutes. Any other sleep is further off than this.
const reach = 15

pub fn draw(chart: Chart, page: Layout) -> Html {
  letters = List.filled_by(chart.stories.size, index => summary.nap_letter(index))
  longest = letters.last() else return Html.join([])
  room = letter_room + (longest.size - 1) * digit_room
  var parts = List<Html>()
  for index, story in chart.stories {
    sightings = story.track.sightings
    for seen in [sightings[0], sightings[sightings.size - 1]] {
      spot = find_spot(chart.rows, seen.nap.shifted(clock.midnight(seen.day)), room)
      x = layout.x(spot.start) + layout.width(room) / 2.0
      parts.push(shapes.letter(x, page.row_tops[spot.row] + 9, letters[index]))
    }
  }

  Html.join(parts)
}

// In order of preference.
type Side = on | before | after

// `start` is counted from the start of the row.
data Spot { row: Int, start: Int, side: Side }

// A letter goes where all the minutes behind it are in one state, so that it hides no change. If
// there's no such place it goes across the nap, which still shows above and below it.
fn find_spot(day_rows: [Row], nap: Span, room: Int) -> Spot {
  pieces = layout.pieces(day_rows, nap)
  var spots = List<Spot>()
  for (row, bar) in pieces {
    for run in day_rows[row].runs() {
      Span { start, end } = run.span
      if end - start < room { continue }
      if run.state == :asleep {
        if run.span.overlaps(bar) { spots.push(Spot { row, start, side: :on }) }
      } else if 0 <= bar.start - end <= reach {
        spots.push(Spot { row, start: end - room, side: :before })
      } else if 0 <= start - bar.end <= reach and end - start >= 2 * room {
        // That leaves room for a letter before the next nap.
        spots.push(Spot { row, start, side: :after })
      }
    }
  }

  if spots.min_by(spot => Int(spot.side)) is some(best) { return best }

  // This keeps clear of the next nap's letter, and of the dates to the left of the rows.
  (row, bar) = pieces[0]
  Spot { row, start: max(bar.end - room, -room / 2), side: :on }
}
