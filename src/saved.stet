// Knows a chart that this program saved, by its shape. Every line has to fit, so that a chart to
// which somebody has added notes isn't one. Charts that older versions saved have to keep fitting.
import time
import unicode
import ./remarks { Remark }
import ./summary

// Every chart begins with one of these, so most files can be turned down without reading them.
pub const opening_size = 4
const openings: List<Text> = ["<svg", "Nap ", "Bedt", "Each"]

pub fn may_open_a_chart(opening: [u8]) -> Bool { openings.any(known => known.bytes == opening) }

pub fn is_chart(contents: [u8]) -> Bool {
  text = contents.utf8() else return false
  is_picture(text) or is_summary(text)
}

// The first words beside a row of a text that aren't among that day's remarks, and the day.
// Somebody may have typed them there, and their shape can't show that they didn't.
pub fn stray_words(contents: [u8], all_remarks: [Remark]) -> (Int, Text)? {
  // A remark may have a separator of its own, so both sides are compared in pieces.
  var noted = Set<(Int, Text)>()
  for remark in all_remarks {
    for piece in remark.text.split_text(remarks.separator) { noted.add((remark.day, piece)) }
  }

  text = try contents.utf8()
  if not is_summary(text) { return none }
  for (day, words) in text.lines().filter_map(line => read_row(line)) {
    if words.is_empty() { continue }
    for piece in words.split_text(remarks.separator) {
      if not noted.has((day, piece)) { return (day, piece) }
    }
  }

  none
}

fn is_picture(text: Str) -> Bool {
  // The first text is the title, which may have line breaks of its own.
  (head, some(from_title)) = text.cut_text("<text ") else return false
  (_, some(body)) = from_title.cut_text("</text>\n") else return false
  head.starts_with("<svg ")
    and head.contains(`<pattern id="unrecorded"`)
    and head.contains(`<pattern id="disputed"`)
    and body.cut_text("</svg>\n").1 == ""
    and [head, body].all(part => part.lines().all(line => is_tagged(line)))
}

fn is_tagged(line: Str) -> Bool { line.starts_with("<") and line.ends_with(">") }

fn is_summary(text: Str) -> Bool {
  (findings, some(rest)) = text.cut_text("Each day starts at ") else return false
  (start, some(totals)) = rest.cut_text(":00.\n\nday         asleep  unknown\n") else return false
  are_findings(findings.lines())
    and start.parse_digits(10) is not none
    and totals.lines().all(line => read_row(line) is not none)
}

fn are_findings(lines: [Str]) -> Bool {
  for index, line in lines {
    name = if index == lines.size - 1 { "Bedtime" } else { summary.nap_name(index) }
    if not (line.starts_with("{name}: ") and line.ends_with(".")) { return false }
  }

  true
}

// A row's day, and whatever follows its totals.
fn read_row(line: Str) -> (Int, Str)? {
  (date, after_date) = first_word(line)
  (asleep, after_asleep) = first_word(after_date)
  (unknown, rest) = first_word(after_asleep)
  if not (is_length(asleep) and is_length(unknown)) { return none }
  ((try time.Date.parse(date)).day_number(), rest.trim())
}

fn first_word(text: Str) -> (Str, Str) {
  unicode.split_prefix_where(text.trim(), letter => not letter.is_space())
}

fn is_length(text: Str) -> Bool {
  (hours, some(minutes)) = text.cut('h') else return false
  hours.parse_digits(10) is not none and minutes.parse_digits(10) is not none
}
