// These tests run the real main on a simulated machine.
import server/scenarios { CommandResult, read_file, run_command, write_file }
import ./clock
import ./helpers { afternoon, diary, in_march, watched_days }

pub const mum = "2026-03-02 woke 06:30, until 08:30, awake 17:00, asleep 19:30\n"
pub const dad = "2026-03-01 asleep 7:15pm\n2026-03-03 woke 6:40am\n"
pub const daycare = "2026-03-02 awake 08:30, asleep 12:30, woke 14:00, until 17:00\n"

pub const older_chart = """
  Bedtime: not recorded.
  Each day starts at 05:00.

  day         asleep  unknown
  2026-03-01    1h30    15h30

  """

pub fn with_notes(scene: fn()) {
  files = [("mum", mum), ("dad", dad), ("daycare", daycare), ("chart", older_chart)]
  scenarios.run(main, autostart: false, files: files.map(x => (x.0, x.1.bytes)), scene)
}

// Runs the command once on these files, each a name and its notes, in this order.
pub fn run_on(files: [(Str, Str)], options: Str) -> CommandResult {
  names = files.map(file => file.0).join(" ")
  var result = CommandResult {}
  scenarios.run(main, autostart: false, files: files.map(file => (file.0, file.1.bytes)), () => {
    result = run_command("{names} {options}")
  })

  result
}

pub fn expect_output(files: [(Str, Str)], options: Str, expected: Str, warnings: [Str] = []) {
  expect run_on(files, options) == CommandResult { stdout: expected, stderr: as_lines(warnings) }
}

pub fn expect_bad_notes(files: [(Str, Str)], options: Str, errors: [Str]) {
  expect run_on(files, options) == CommandResult { exit_code: 1, stderr: as_lines(errors) }
}

fn as_lines(messages: [Str]) -> Text { messages.map(message => "{message}\n").join("") }

test "three people's notes add up to whole days" with scenarios {
  expected = """
    Bedtime: usually 19:22.
    Each day starts at 07:00.

    day         asleep  unknown
    2026-03-01   11h15    12h15
    2026-03-02   12h40     0h20

    """
  with_notes(() => {
    expect run_command("--text mum dad daycare") == CommandResult { stdout: expected }
    expect run_command("--text daycare dad mum dad") == CommandResult { stdout: expected }
    expect run_command("--text mum dad daycare --start 18").stdout.contains("starts at 18:00")
  })
}

test "the picture is printed, or else saved" with scenarios {
  with_notes(() => {
    printed = run_command("mum dad daycare --title Robin").stdout
    expect printed.starts_with("<svg") and printed.contains(">Robin<")
    expect run_command("mum dad daycare --title Robin -o chart") == CommandResult {}
    expect read_file("chart") == printed
  })
}

test "--drop-after sets how many days it takes to drop a nap" with scenarios {
  with_notes(() => {
    write_file("gran", diary(watched_days(3, [afternoon]) + watched_days(4, [])))
    expect run_command("--text gran").stdout.contains("Fading")
    expect run_command("--text gran --drop-after 4").stdout.contains("confirmed 7 Jan 1970")
    expect run_command("--text gran --drop-after 2").exit_code == 2
  })
}

test "a nap that comes back keeps its letter, unless --drop-after has dropped it" with scenarios {
  with_notes(() => {
    usual = watched_days(3, [afternoon])
    write_file("gran", diary(usual + watched_days(4, []) + usual))
    expect run_command("--text gran --drop-after 5").stdout.count("Nap ") == 1
    expect run_command("--text gran --drop-after 4").stdout.count("Nap ") == 2
  })
}

test "each other failure has its exit code" with scenarios {
  with_notes(() => {
    write_file("empty", "# nothing yet\n")
    expect run_command("empty") == CommandResult {
      exit_code: 1,
      stderr: "sleepchart: the notes don't cover any stretch of time\n",
    }

    expect run_command("gran")
      == CommandResult { exit_code: 2, stderr: "sleepchart: \"gran\": no such file or folder\n" }
    expect run_command("").exit_code == 2
    expect run_command("mum --start 24").exit_code == 2
    expect run_command("daycare -o nowhere/chart").exit_code == 3
  })
}

pub const table_from_five = """
  Bedtime: not recorded.
  Each day starts at 05:00.

  day         asleep  unknown
  """

test "a nap that's given up by turns is dropped" with scenarios {
  both = "awake 06:30, slept 09:30-10:30, slept 13:30-15:00, slept 19:30-06:30"
  early = "awake 06:30, slept 09:30-10:30, slept 19:30-06:30"
  late = "awake 06:30, slept 13:30-15:00, slept 19:30-06:30"
  turns = List.filled_by(10, day => (1, if day % 2 == 0 { late } else { early }))
  lines = in_march([(4, both)] + turns + [(7, late)])
  expected = """
    Nap A: usually 09:30-10:30. Dropped: last seen 15 Mar 2026, confirmed 22 Mar 2026.
    Nap B: usually 13:30-15:00. Still taken.
    Bedtime: usually 19:30.
    Each day starts at 00:00.

    day         asleep  unknown
    2026-03-02    7h00     6h30
    2026-03-03   13h30     0h00
    2026-03-04   13h30     0h00
    2026-03-05   13h30     0h00
    2026-03-06   12h30     0h00
    2026-03-07   12h00     0h00
    2026-03-08   12h30     0h00
    2026-03-09   12h00     0h00
    2026-03-10   12h30     0h00
    2026-03-11   12h00     0h00
    2026-03-12   12h30     0h00
    2026-03-13   12h00     0h00
    2026-03-14   12h30     0h00
    2026-03-15   12h00     0h00
    2026-03-16   12h30     0h00
    2026-03-17   12h30     0h00
    2026-03-18   12h30     0h00
    2026-03-19   12h30     0h00
    2026-03-20   12h30     0h00
    2026-03-21   12h30     0h00
    2026-03-22   12h30     0h00
    2026-03-23    6h30    17h30

    """
  expect_output([("gran", lines)], "--text --start 0", expected)
}

test "so is one of three naps that become two by turns" with scenarios {
  three = "awake 06:30, slept 08:00-08:45, slept 12:00-13:30, slept 16:45-17:30, slept 19:30-06:30"
  early = "awake 06:30, slept 08:00-08:45, slept 12:00-13:30, slept 19:30-06:30"
  late = "awake 06:30, slept 12:00-13:30, slept 16:45-17:30, slept 19:30-06:30"
  turns = List.filled_by(10, day => (1, if day % 2 == 0 { early } else { late }))
  lines = in_march([(4, three)] + turns + [(7, early)])
  expected = """
    Nap A: usually 08:00-08:45. Still taken.
    Nap B: usually 12:00-13:30. Still taken.
    Nap C: usually 16:45-17:30. Dropped: last seen 15 Mar 2026, confirmed 22 Mar 2026.
    Bedtime: usually 19:30.
    Each day starts at 00:00.

    day         asleep  unknown
    2026-03-02    7h30     6h30
    2026-03-03   14h00     0h00
    2026-03-04   14h00     0h00
    2026-03-05   14h00     0h00
    2026-03-06   13h15     0h00
    2026-03-07   13h15     0h00
    2026-03-08   13h15     0h00
    2026-03-09   13h15     0h00
    2026-03-10   13h15     0h00
    2026-03-11   13h15     0h00
    2026-03-12   13h15     0h00
    2026-03-13   13h15     0h00
    2026-03-14   13h15     0h00
    2026-03-15   13h15     0h00
    2026-03-16   13h15     0h00
    2026-03-17   13h15     0h00
    2026-03-18   13h15     0h00
    2026-03-19   13h15     0h00
    2026-03-20   13h15     0h00
    2026-03-21   13h15     0h00
    2026-03-22   13h15     0h00
    2026-03-23    6h30    17h30

    """
  expect_output([("gran", lines)], "--text --start 0", expected)
}

test "a child's only nap isn't dropped for moving" with scenarios {
  lines = in_march([
    (5, "awake 06:30, slept 09:30-10:30, slept 19:30-06:30"),
    (10, "awake 06:30, slept 14:00-15:00, slept 19:30-06:30"),
  ])
  expected = """
    Nap A: usually 09:30-10:30. Last seen 6 Mar 2026, but the notes don't show that it was dropped.
    Nap B: usually 14:00-15:00. Still taken.
    Bedtime: usually 19:30.
    Each day starts at 00:00.

    day         asleep  unknown
    2026-03-02    5h30     6h30
    2026-03-03   12h00     0h00
    2026-03-04   12h00     0h00
    2026-03-05   12h00     0h00
    2026-03-06   12h00     0h00
    2026-03-07   12h00     0h00
    2026-03-08   12h00     0h00
    2026-03-09   12h00     0h00
    2026-03-10   12h00     0h00
    2026-03-11   12h00     0h00
    2026-03-12   12h00     0h00
    2026-03-13   12h00     0h00
    2026-03-14   12h00     0h00
    2026-03-15   12h00     0h00
    2026-03-16   12h00     0h00
    2026-03-17    6h30    17h30

    """
  expect_output([("gran", lines)], "--text --start 0", expected)
}

test "one nap that's later at weekends isn't called two" with scenarios {
  monday = 20514  // 2 March 2026
  lines = List.filled_by(364, day => {
    naps = if day < 7 {
      "slept 09:30-10:30, slept 13:30-15:00"
    } else if day % 7 < 5 {
      "slept 11:00-12:30"
    } else {
      "slept 12:30-14:00"
    }

    "{clock.date(monday + day)} awake 06:30, {naps}, slept 19:30-06:30\n"
  })

  expect run_on([("gran", lines.join(""))], "--text").stdout.lines()[..3] == [
    "Nap A: moved from 09:30-10:30 to 11:00-12:30. Still taken.",
    "Nap B: usually 13:30-15:00. Dropped, merging into Nap A: last seen 15 Mar 2026, confirmed 22 Mar 2026.",
    "Bedtime: usually 19:30.",
  ]
}
