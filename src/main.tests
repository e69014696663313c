// These tests run the real main on a simulated machine.
import server/scenarios { CommandResult, check_all_or_nothing, read_file, run_command, write_file }
import ./helpers { afternoon, diary, watched_days }

const mum = "2026-03-02 woke 06:30, until 08:30, awake 17:00, asleep 19:30\n"
const dad = "2026-03-01 asleep 7:15pm\n2026-03-03 woke 6:40am\n"
const daycare = "2026-03-02 awake 08:30, asleep 12:30, woke 14:00, until 17:00\n"

fn with_notes(scene: fn()) {
  files = [("mum", mum), ("dad", dad), ("daycare", daycare), ("chart", "an older chart")]
  scenarios.run(main, autostart: false, files: files.map(x => (x.0, x.1.bytes)), scene)
}

test "three people's notes add up to whole days" with scenarios {
  expected = """
    Bedtime: usually 19:22.
    Each day starts at 07:00.

    day         asleep  unknown
    2026-03-01   11h15    12h15
    2026-03-02   12h40     0h20

    """
  with_notes(() => {
    expect run_command("--text mum dad daycare") == CommandResult { stdout: expected }
    expect run_command("--text daycare dad mum dad") == CommandResult { stdout: expected }
    expect run_command("--text mum dad daycare --start 18").stdout.contains("starts at 18:00")
  })
}

test "the picture is printed, or else saved" with scenarios {
  with_notes(() => {
    printed = run_command("mum dad daycare --title Robin").stdout
    expect printed.starts_with("<svg") and printed.contains(">Robin<")
    expect run_command("mum dad daycare --title Robin -o chart") == CommandResult {}
    expect read_file("chart") == printed
  })
}

test "--drop-after sets how many days it takes to drop a nap" with scenarios {
  with_notes(() => {
    write_file("gran", diary(watched_days(3, [afternoon]) + watched_days(4, [])))
    expect run_command("--text gran").stdout.contains("Fading")
    expect run_command("--text gran --drop-after 4").stdout.contains("confirmed 7 Jan 1970")
    expect run_command("--text gran --drop-after 2").exit_code == 2
  })
}

test "a loose end is a warning" with scenarios {
  with_notes(() => {
    result = run_command("mum daycare")
    expect result.exit_code == 0
    expect result.stderr.lines() == [
      "mum:1: warning: nobody noted the falling asleep before 'woke 06:30'",
      "mum:1: warning: nobody noted the waking after 'asleep 19:30'",
    ]
  })
}

test "every bad line is pointed out, and nothing is saved" with scenarios {
  with_notes(() => {
    write_file("gran", "2026-03-02 asleep 1:00\n\n2026-03-03 dozed 13:00\n")
    result = run_command("mum gran -o chart")
    expect result.exit_code == 1
    expect result.stderr.lines() == [
      "gran:1: 1:00 could be morning or evening: write 01:00 or 1:00pm",
      "gran:3: expected asleep, woke, awake or until, but found 'dozed'",
      "sleepchart: 2 lines can't be read",
    ]
    expect read_file("chart") == "an older chart"
  })
}

test "each other failure has its exit code" with scenarios {
  with_notes(() => {
    write_file("empty", "# nothing yet\n")
    expect run_command("empty") == CommandResult {
      exit_code: 1,
      stderr: "sleepchart: the notes don't cover any stretch of time\n",
    }

    expect run_command("gran")
      == CommandResult { exit_code: 2, stderr: "sleepchart: \"gran\": no such file or folder\n" }
    expect run_command("").exit_code == 2
    expect run_command("mum --start 24").exit_code == 2
    expect run_command("daycare -o nowhere/chart").exit_code == 3
  })
}

test "the notes are never overwritten" with scenarios {
  with_notes(() => {
    expect run_command("mum dad -o ./dad").exit_code == 2
    expect read_file("dad") == dad
  })
}

test "whatever fails, the saved chart is the old one or the new one" with scenarios {
  with_notes(() => check_all_or_nothing("daycare -o chart"))
}
