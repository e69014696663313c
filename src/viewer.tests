// Reads a saved picture as a person would: colors by the legend, times by the axis and days by
// their labels. It uses nothing from the code that draws.
import time
import ./clock { Span }

pub data Element { source: Text }

pub fn Element.get(self, name: Str) -> Str? {
  rest = try @source.cut_text(" {name}=\"").1
  rest.cut('"').0
}

pub fn Element.number(self, name: Str) -> F64 { @get(name)?.to_float() else panic("no {name}") }
pub fn Element.color(self, name: Str) -> Text { @get(name) else panic("no {name}") }

pub fn Element.words(self) -> Text {
  (@source.cut('>').1 else "").cut('<').0.replace("&#39;", "'")
}

pub fn Element.is_remark(self) -> Bool { @get("xml:space") == "preserve" }

// `start` is the minute at a row's left edge.
pub data DrawnRow { top: F64, start: Int, labels: List<Text> }

pub data Picture { elements: List<Element>, left: F64, right: F64, rows: List<DrawnRow> }

const months: List<Text> = [
  "Jan", "Feb", "Mar", "Apr", "May", "Jun", "Jul", "Aug", "Sep", "Oct", "Nov", "Dec",
]

pub fn day_number(day: Str, month: Str, year: Str) -> Int {
  nth = months.find_where(name => name == month) else panic("no such month")
  date = time.Date.parse("{year}-{(nth + 1).zero_pad(2)}-{day.pad_start(2, '0')}")
    else panic("no such date")
  date.day_number()
}

pub fn minutes_of(clock_time: Str) -> Int {
  (clock_time[..2].to_int() else panic("no hour")) * 60
    + (clock_time[3..5].to_int() else panic("no minute"))
}

pub fn Picture.new(svg: Str) -> Picture {
  elements = svg.lines().map(line => Element { source: line })
  texts =
    elements.filter(element => element.source.starts_with("<text") and not element.is_remark())
  axis = texts.filter(text => text.words().size == 5 and text.words().find(':') == 2)
  (left, right) = (axis[0].number("x"), axis[axis.size - 1].number("x"))
  start = minutes_of(axis[0].words())
  for label in axis {
    expect (start + minutes_across(label.number("x") - left, right - left)) % 1440
      == minutes_of(label.words())
  }

  var rows = List<DrawnRow>(), month = "", year = ""
  for text in texts {
    (x, y) = (text.number("x"), text.number("y"))
    if y <= axis[0].number("y") or y >= axis[1].number("y") { continue }
    if x < left and text.words().cut(' ') is (first, some(second)) {
      if second.size == 4 {
        month = first
        year = second
      } else {
        // A row is named for the date that holds most of it.
        day = day_number(second, month, year) - if start > 720 { 1 } else { 0 }
        rows.push(DrawnRow { top: y - 9.0, start: day * 1440 + start, labels: [] })
      }
    } else if x > right and text.get("text-anchor") == "end" {
      edit row = rows.last() else panic("totals come after a date")
      expect y == row.top + 9.0
      row.labels.push(text.words())
    }
  }

  Picture { elements, left, right, rows }
}

fn minutes_across(pixels: F64, row_width: F64) -> Int {
  (pixels * 1440.0 / row_width).round().to_int() else panic("it's a number")
}

// How far along a row a position is, in minutes.
pub fn Picture.offset(self, x: F64) -> Int { minutes_across(x - @left, @right - @left) }

pub fn Picture.row_at(self, y: F64) -> Int? {
  index = @rows.partition_point(row => row.top <= y) - 1
  if y < (try @rows.get(index)).top + 12.0 { index } else { none }
}

pub fn Picture.minute_at(self, x: F64, y: F64) -> Int {
  @rows[@row_at(y) else panic("it's outside the rows")].start + @offset(x)
}

pub fn Picture.tagged(self, tag: Str) -> List<Element> {
  @elements.filter(element => element.source.starts_with("<{tag} "))
}

// The color of the swatch before a caption.
pub fn Picture.key(self, caption: Str) -> Text {
  index = @elements.find_where(text => text.words() == caption) else panic("no '{caption}'")
  swatch = @elements[index - 1]
  swatch.color(if swatch.get("fill") is none { "stroke" } else { "fill" })
}

// The rectangles on the rows, in the order that they're painted, with the minutes that each covers.
pub fn Picture.bars(self) -> List<(Span, Element)> {
  @tagged("rect").filter_map(bar => {
    _ = try bar.get("x")
    (x, y) = (bar.number("x"), bar.number("y"))
    row = @rows[try @row_at(y)]
    if x > @right { return none }
    (from, to) = (@offset(x), @offset(x + bar.number("width")))
    expect 0 <= from < to <= 1440
    expect bar.number("height") >= 9.0 and y + bar.number("height") <= row.top + 12.0
    (Span { start: row.start + from, end: row.start + to }, bar)
  })
}

// A nap's letter on a row, with the minutes that it takes up.
pub data Letter { text: Text, span: Span }

// The letters, which have to be large enough to read, shorter than a bar and painted last.
pub fn Picture.letters(self) -> List<Letter> {
  found = @elements.filter(element => element.get("paint-order") is not none)
  expect @elements[..@elements.size - 1].last_items(found.size) == found
  found.map(letter => {
    (x, y) = (letter.number("x"), letter.number("y"))
    row = @rows[@row_at(y) else panic("it's outside the rows")]
    expect (letter.number("font-size"), letter.number("stroke-width"), y)
      == (9.0, 2.0, row.top + 9.0)
    half = 4.25 + 2.5 * F64(letter.words().size - 1)
    span = Span { start: @offset(x - half), end: @offset(x + half) }
    Letter { text: letter.words(), span: span.shifted(row.start) }
  })
}

// The first and the last point of each unbroken piece of a path.
pub fn Element.pieces(self) -> List<((F64, F64), (F64, F64))> {
  (@get("d") else panic("it's no path")).split('M')
    .filter(piece => not piece.is_empty())
    .map(piece => {
      numbers = piece.words().filter_map(word => word.to_float())
      last = numbers.last_items(2)
      ((numbers[0], numbers[1]), (last[0], last[1]))
    })
}

// What a line of the text says of a nap.
pub data Finding { name: Text, color: Text, usual: Span, drop: Drop? }
pub data Drop { last_seen: Int, confirmed: Int, merged_into: Text? }

pub fn Picture.findings(self, text: Str) -> List<Finding> {
  text.lines().filter(line => line.starts_with("Nap ")).map(line => {
    times = line.cut('.').0.last_bytes(11)
    Finding {
      name: line.cut(':').0,
      color: @key(line),
      usual: Span { start: minutes_of(times), end: minutes_of(times[6..]) },
      drop: line.cut_text(". Dropped").1.map(rest => Drop {
        last_seen: date_after("last seen ", rest),
        confirmed: date_after("confirmed ", rest),
        merged_into: rest.cut(':').0.strip_prefix(", merging into ").map(name => "{name}"),
      }),
    }
  })
}

fn date_after(words: Str, text: Str) -> Int {
  date = (text.cut_text(words).1 else panic("no '{words}'")).words().list()
  day_number(date[0], date[1], date[2][..4])
}
