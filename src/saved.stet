// Knows a chart that this program saved, by its shape. Every line has to fit, so that a chart to
// which somebody has added notes isn't one. Charts that older versions saved have to keep fitting.
import time
import ./summary

// Every chart begins with one of these, so most files can be turned down without reading them.
pub const opening_size = 4
const openings: List<Text> = ["<svg", "Nap ", "Bedt", "Each"]

pub fn may_open_a_chart(opening: [u8]) -> Bool { openings.any(known => known.bytes == opening) }

pub fn is_chart(contents: [u8]) -> Bool {
  text = contents.utf8() else return false
  is_picture(text) or is_summary(text)
}

fn is_picture(text: Str) -> Bool {
  // The first text is the title, which may have line breaks of its own.
  (head, some(from_title)) = text.cut_text("<text ") else return false
  (_, some(body)) = from_title.cut_text("</text>\n") else return false
  head.starts_with("<svg ")
    and head.contains(`<pattern id="unrecorded"`)
    and head.contains(`<pattern id="disputed"`)
    and body.cut_text("</svg>\n").1 == ""
    and [head, body].all(part => part.lines().all(line => is_tagged(line)))
}

fn is_tagged(line: Str) -> Bool { line.starts_with("<") and line.ends_with(">") }

fn is_summary(text: Str) -> Bool {
  (findings, some(rest)) = text.cut_text("Each day starts at ") else return false
  (start, some(totals)) = rest.cut_text(":00.\n\nday         asleep  unknown\n") else return false
  are_findings(findings.lines())
    and start.parse_digits(10) is not none
    and totals.lines().all(line => is_row(line))
}

fn are_findings(lines: [Str]) -> Bool {
  for index, line in lines {
    name = if index == lines.size - 1 { "Bedtime" } else { summary.nap_name(index) }
    if not (line.starts_with("{name}: ") and line.ends_with(".")) { return false }
  }

  true
}

fn is_row(line: Str) -> Bool {
  [date, asleep, unknown] = line.words().list() else return false
  time.Date.parse(date) is not none and is_length(asleep) and is_length(unknown)
}

fn is_length(text: Str) -> Bool {
  (hours, some(minutes)) = text.cut('h') else return false
  hours.parse_digits(10) is not none and minutes.parse_digits(10) is not none
}
