// The check for -o: whether a file can be replaced without losing anything but an earlier chart.
//
// A chart is known by its shape. Every line has to fit, so that a chart to which somebody has added
// notes isn't one. Charts that older versions saved have to keep fitting.
import io
import time
import unicode
import ./clock
import ./remarks { Remark }
import ./summary

// These are added to and never replaced, even when the shell has sent them to a file.
const standard_streams: List<Text> = [
  "/dev/stdout", "/dev/stderr", "/dev/fd/1", "/dev/fd/2", "/proc/self/fd/1", "/proc/self/fd/2",
]

// Every chart begins with one of these, so most files can be turned down without reading them.
const openings: List<Text> = [
  "<svg ",                // a picture
  "Nap A: ",              // a text
  "Bedtime: ",            // a text with no lettered nap
  "Each day starts at ",  // a text from the first version, which had no findings
]

// This is longer than any of those, and shorter than any chart.
const opening_size = 32

// A row of a text, with whatever follows its totals.
data SavedRow { day: Int, words: Text }

type SavedChart = picture | text(List<SavedRow>)

// Why the file mustn't be replaced, or none if it may be.
pub fn reason_to_keep(path: Path, all_remarks: [Remark]) -> Text? {
  if standard_streams.has(path.display()) { return none }
  stat = try io.stat(path)
  if stat.kind != :file or stat.size == 0 { return none }
  chart = read_chart(io.open(path)) else return "isn't a chart"
  match chart {
    :picture => none
    :text(rows) => {
      (day, words) = try stray_words(rows, all_remarks)
      "has words that aren't in the notes: add '{clock.date(day)} note {words}' to them, or delete the old chart"
    }
  }
}

fn read_chart(file: io.File) -> SavedChart? {
  if not has_a_known_opening(try file.read_exact(0, opening_size)) { return none }
  parse_chart(file.read_all())
}

fn has_a_known_opening(contents: [u8]) -> Bool {
  openings.any(known => contents.starts_with(known))
}

fn parse_chart(contents: [u8]) -> SavedChart? {
  text = try contents.utf8()
  if is_picture(text) { :picture } else { :text(try rows_of_text(text)) }
}

// The first words beside a row that aren't among that day's remarks, and the day. Somebody may have
// typed them there, and their shape can't show that they didn't.
fn stray_words(rows: [SavedRow], all_remarks: [Remark]) -> (Int, Text)? {
  // A remark may have a separator of its own, so both sides are compared in pieces.
  var noted = Set<(Int, Text)>()
  for remark in all_remarks {
    for piece in remark.text.split_text(remarks.separator) { noted.add((remark.day, piece)) }
  }

  for row in rows {
    if row.words.is_empty() { continue }
    for piece in row.words.split_text(remarks.separator) {
      if not noted.has((row.day, piece)) { return (row.day, piece) }
    }
  }

  none
}

fn is_picture(text: Str) -> Bool {
  // The first text is the title, which may have line breaks of its own.
  (head, some(from_title)) = text.cut_text("<text ") else return false
  (_, some(body)) = from_title.cut_text("</text>\n") else return false
  head.starts_with("<svg ")
    and head.contains(`<pattern id="unrecorded"`)
    and head.contains(`<pattern id="disputed"`)
    and body.cut_text("</svg>\n").1 == ""
    and [head, body].all(part => part.lines().all(line => is_tagged(line)))
}

fn is_tagged(line: Str) -> Bool { line.starts_with("<") and line.ends_with(">") }

// It's none unless the text is the findings, and then the table of totals.
fn rows_of_text(text: Str) -> List<SavedRow>? {
  (findings, some(rest)) = text.cut_text("Each day starts at ") else return none
  (start, some(totals)) = rest.cut_text(":00.\n\nday         asleep  unknown\n") else return none
  if not are_findings(findings.lines()) or start.parse_digits(10) is none { return none }
  var rows = List<SavedRow>()
  for line in totals.lines() { rows.push(try parse_row(line)) }
  rows
}

fn are_findings(lines: [Str]) -> Bool {
  for index, line in lines {
    name = if index == lines.size - 1 { "Bedtime" } else { summary.nap_name(index) }
    if not (line.starts_with("{name}: ") and line.ends_with(".")) { return false }
  }

  true
}

fn parse_row(line: Str) -> SavedRow? {
  (date, after_date) = cut_column(line)
  (asleep, after_asleep) = cut_column(after_date)
  (unknown, rest) = cut_column(after_asleep)
  if not (is_length(asleep) and is_length(unknown)) { return none }
  SavedRow { day: (try time.Date.parse(date)).day_number(), words: rest.trim() }
}

// A row's next column, and the rest of the row.
fn cut_column(text: Str) -> (Str, Str) {
  unicode.split_prefix_where(text.trim(), letter => not letter.is_space())
}

fn is_length(text: Str) -> Bool {
  (hours, some(minutes)) = text.cut('h') else return false
  hours.parse_digits(10) is not none and minutes.parse_digits(10) is not none
}
