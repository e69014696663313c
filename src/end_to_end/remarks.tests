// Where remarks are shown, and when they're refused or warned about.
import server/scenarios { CommandResult, run_command, write_file }
import ../clock
import ../helpers { Childhood, notes_of }
import ../main { expect_bad_notes, expect_output, table_from_five, with_notes }

test "empty, long and misplaced remarks are all pointed out" with scenarios {
  lines = """
    2026-03-02 slept 12:30-14:00
    2026-03-02 note fine
    2026-03-02 note
    2026-03-02 note , # fever
    2026-03-02 note {"x".repeat(41)}
    2026-03-03 slept 12:30-14:00, note fever
    note fever
    """
  expect_bad_notes([("mum", lines)], "--text", [
    "mum:3: expected a remark of 1 to 40 characters after 'note', but found 0",
    "mum:4: expected a remark of 1 to 40 characters after 'note', but found 0",
    "mum:5: expected a remark of 1 to 40 characters after 'note', but found 41",
    "mum:6: expected slept, asleep, woke, awake or until, but found 'note'",
    "mum:7: expected a date such as 2026-03-02, but found 'note'",
    "sleepchart: 5 lines can't be read",
  ])
}

test "a remark follows its day's totals, whoever wrote it" with scenarios {
  expected = """
    {table_from_five}
    2026-03-02    1h30    22h30
    2026-03-03    3h00    21h00  fever

    """
  expect_output(
    [
      ("mum", "2026-03-02 slept 12:30-14:00\n2026-03-03 slept 12:00-15:00\n"),
      ("dad", "2026-03-03 note fever\n"),
    ],
    "--text",
    expected,
  )
}

test "a remark is shown as typed, even on a row with no other notes" with scenarios {
  lines = """
    2026-03-02, NOTE,  At Gran's, in the travel cot ,  # ask about it
    2026-03-02 slept 12:30-14:00
    2026-03-03 note Fièvre à 39°, <mal> dormi & très agitée!
    2026-03-04 slept 13:00-14:00
    """
  expected = """
    {table_from_five}
    2026-03-02    1h30    22h30  At Gran's, in the travel cot
    2026-03-03    0h00    24h00  Fièvre à 39°, <mal> dormi & très agitée!
    2026-03-04    1h00    23h00

    """
  expect_output([("gran", lines)], "--text", expected)
}

test "a remark goes on the row that's named for its date" with scenarios {
  expected = """
    Bedtime: usually 19:30.
    Each day starts at 18:00.

    day         asleep  unknown
    2026-03-03   11h00    13h00  teething

    """
  lines = "2026-03-02 slept 19:30-06:30\n2026-03-03 note teething"
  expect_output([("gran", lines)], "--text --start 18", expected)
}

test "a row's remarks are joined, whatever their order and however often they're given"
    with scenarios {
  with_notes(() => {
    write_file("mum", "2026-03-02 note teething\n2026-03-02 note fever\n")
    write_file("dad", "2026-03-02 note fever\n2026-03-02 note Gran's\n")
    expect run_command("--text daycare {each("mum dad", "dad mum", "mum dad mum")}")
      == CommandResult {
        stdout: "{table_from_five}\n2026-03-02    1h30    15h30  Gran's; fever; teething\n",
      }
  })
}

fn no_row_warning(place: Str, date: Str) -> Text {
  "{place}: warning: the chart has no row for {date}, so this remark is left out"
}

test "a remark with no row is a warning" with scenarios {
  lines = "2026-03-02 slept 12:30-14:00\n2026-03-09 note shots\n"
  expected = "{table_from_five}\n2026-03-02    1h30    22h30\n"
  expect_output([("mum", lines)], "--text", expected, [no_row_warning("mum:2", "2026-03-09")])
}

test "remarks alone make no chart, and are warned about" with scenarios {
  expect_bad_notes([("mum", "2026-03-09 note shots\n")], "", [
    no_row_warning("mum:1", "2026-03-09"),
    "sleepchart: the notes don't cover any stretch of time",
  ])
}

// From before a generated child's notes, through any long silence, to after them.
type NearbyDay = Int where -2 <= it <= 70

test "each remark is on its row or warned about, and nothing else changes" (
  child: Childhood,
  start: clock.Hour,
  days: List<NearbyDay>,
) with scenarios {
  with_notes(() => {
    command = "gran --text --drop-after 3 --start {start}"
    write_file("gran", notes_of(child))
    plain = run_command(command)

    var lines = notes_of(child), rows = plain.stdout.lines().map(line => "{line}")
    var warnings = plain.stderr
    for nth, day in days {
      (date, text) = ("{clock.date(day)}", "no naps {nth.zero_pad(6)}")
      lines.add("{date} note {text}\n")
      if edit rows.first_where(line => line.starts_with(date)) is some(row) {
        row.add(if row.contains("no naps") { "; {text}" } else { "  {text}" })
      } else {
        warnings.add(no_row_warning("gran:{lines.count("\n")}", date) + "\n")
      }
    }

    write_file("gran", lines)
    expect run_command(command) == CommandResult { stdout: "{rows.join("\n")}\n", stderr: warnings }
  })
}
