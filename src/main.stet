// sleepchart NOTES...
//
// This module reads the notes and writes the result. Nothing else uses a port, except that
// saved.stet reads the file that -o would replace.
import cli
import io
import system
import ./chart
import ./clock { Hour }
import ./dropping { Several }
import ./filling
import ./joining { LooseEnd }
import ./notes { Notes }
import ./picture
import ./remarks { Remark }
import ./saved
import ./summary

// Charts a child's sleep from several people's notes. Each line of a file is a date and what one
// person saw, as in: 2026-03-02 awake 08:30, asleep 12:30, woke 14:00, until 17:00
data Options {
  files: Files,
  out: cli.File?,  // save to this file, which has to be new, empty or a chart, in place of printing
  text: Bool,  // write the findings and the totals as text, in place of the SVG
  title: Text = "Sleep chart",  // the picture's heading
  start: Hour?,  // start the rows at this hour, and not the one that cuts the fewest sleeps
  drop_after: Several = 7,  // call a nap dropped after N well-recorded days without it
}

type Files = List<cli.File> where it.size > 0

Options is cli.Cli { files as "NOTES", out as "-o --out", start as "--start HOUR" }

type Failure = bad_notes(Text) | unusable_file(Text) | write_failed(Text)

// No file is changed except by saving the chart, and then only one that was just found safe.
claim never uses files except [files.read, io.save_or_print]

claim before io.save_or_print(out, _) {
  if out is some(path) { last saved.reason_to_keep(path, _) returned none }
}

fn read_notes(options: Options) -> Notes {
  var written = Notes()
  for file in options.files {
    if options.out is some(out) and io.is_same_file(out.path(), file.path()) {
      fail Failure.unusable_file("--out would overwrite the notes in {file.text()}")
    }

    written.read(file.text(), io.read_text(file.path()))
  }

  written
}

fn warn(end: LooseEnd) {
  missing = if end.entry.word == :asleep { "the waking after" } else { "the falling asleep before" }
  event = "'{end.entry.word.name} {clock.time_text(end.entry.at)}'"
  io.print_error("{end.place.text()}: warning: nobody noted {missing} {event}")
}

fn warn_of_no_row(remark: Remark) {
  problem = "the chart has no row for {clock.date(remark.day)}, so this remark is left out"
  io.print_error("{remark.place.text()}: warning: {problem}")
}

fn write(out: Path?, output: Str, all_remarks: [Remark]) {
  if out is some(path) {
    objection = saved.reason_to_keep(path, all_remarks) catch e {
      fail Failure.unusable_file("{e}")
    }

    if objection is some(reason) {
      fail Failure.unusable_file("--out would overwrite {path}, which {reason}")
    }
  }

  io.save_or_print(out, add => add(output)) catch e { fail Failure.write_failed("{e}") }
}

fn run(options: Options) {
  written = read_notes(options) catch io.Error(e) { fail Failure.unusable_file("{e}") }
  for bad in written.bad_lines {
    io.print_error("{bad.place.text()}: {bad.mistake.message()}")
  }

  if not written.bad_lines.is_empty() {
    fail Failure.bad_notes("{written.bad_lines.size.with_noun("line", "lines")} can't be read")
  }

  noted = filling.apply_hours(written)
  for end in noted.loose_ends { warn(end) }
  all_remarks = written.remarks()
  charted = chart.make(noted, options.start, options.drop_after, all_remarks)
  for remark in remarks.without_a_row(all_remarks, charted?.rows else []) { warn_of_no_row(remark) }
  made = charted else fail Failure.bad_notes("the notes don't cover any stretch of time")
  output = if options.text { summary.text(made) } else { picture.svg(made, options.title) }
  write(options.out?.path(), output, all_remarks)
}

fn report_error(exit_code: u8, message: Str) -> u8 {
  io.report(exit_code, "sleepchart: {system.unquoted_line(message)}")
}

fn main() -> u8 {
  options = cli.read<Options>("sleepchart") catch e { return cli.report(e) }
  run(options) catch failure {
    return match failure {
      :bad_notes(message) => report_error(1, message)
      :unusable_file(message) => report_error(2, message)
      :write_failed(message) => report_error(3, message)
    }
  }

  0
}
