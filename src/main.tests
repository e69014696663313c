// These tests run the real main on a simulated machine. So do those in end_to_end/, which has a
// file for each subject and uses the helpers here.
import server/scenarios { CommandResult, read_file, run_command, write_file }

pub const mum = "2026-03-02 woke 06:30, until 08:30, awake 17:00, asleep 19:30\n"
pub const dad = "2026-03-01 asleep 7:15pm\n2026-03-03 woke 6:40am\n"
pub const daycare = "2026-03-02 awake 08:30, asleep 12:30, woke 14:00, until 17:00\n"

pub const older_chart = """
  Bedtime: not recorded.
  Each day starts at 05:00.

  day         asleep  unknown
  2026-03-01    1h30    15h30

  """

pub const table_from_five = """
  Bedtime: not recorded.
  Each day starts at 05:00.

  day         asleep  unknown
  """

// Runs a scene on a machine that has the three people's notes, and an older chart.
pub fn with_notes(scene: fn()) {
  files = [("mum", mum), ("dad", dad), ("daycare", daycare), ("chart", older_chart)]
  scenarios.run(main, autostart: false, files: files.map(x => (x.0, x.1.bytes)), scene)
}

// Runs the command once on these files, each a name and its notes, in this order.
pub fn run_on(files: [(Str, Str)], options: Str) -> CommandResult {
  names = files.map(file => file.0).join(" ")
  var result = CommandResult {}
  scenarios.run(main, autostart: false, files: files.map(file => (file.0, file.1.bytes)), () => {
    result = run_command("{names} {options}")
  })

  result
}

pub fn expect_output(files: [(Str, Str)], options: Str, expected: Str, warnings: [Str] = []) {
  expect run_on(files, options) == CommandResult { stdout: expected, stderr: as_lines(warnings) }
}

pub fn expect_bad_notes(files: [(Str, Str)], options: Str, errors: [Str]) {
  expect run_on(files, options) == CommandResult { exit_code: 1, stderr: as_lines(errors) }
}

fn as_lines(messages: [Str]) -> Text { messages.map(message => "{message}\n").join("") }

const readme: [u8] = embed "../README.md"

test "README.md's first example runs as shown" with scenarios {
  paragraphs = readme.utf8_lossy().split_text("\n\n").map(text => "{text}\n")
  shown = paragraphs
    .filter(text => text.starts_with("    "))
    .map(text => text[4..].replace("\n    ", "\n"))
  [from_mum, from_daycare, command, findings, totals, ..] = shown else panic("it has an example")
  expect command == "tmp/main mum.txt daycare.txt --text\n"
  files = [("mum.txt", from_mum[..]), ("daycare.txt", from_daycare[..])]
  expect_output(files, "--text", "{findings}\n{totals}")
}

test "three people's notes add up to whole days" with scenarios {
  expected = """
    Bedtime: usually 19:22.
    Each day starts at 07:00.

    day         asleep  unknown
    2026-03-01   11h15    12h15
    2026-03-02   12h40     0h20

    """
  with_notes(() => {
    expect run_command("--text mum dad daycare") == CommandResult { stdout: expected }
    expect run_command("--text daycare dad mum dad") == CommandResult { stdout: expected }
    expect run_command("--text mum dad daycare --start 18").stdout.contains("starts at 18:00")
  })
}

test "the picture is printed, or else saved" with scenarios {
  with_notes(() => {
    printed = run_command("mum dad daycare --title Robin").stdout
    expect printed.starts_with("<svg") and printed.contains(">Robin<")
    expect run_command("mum dad daycare --title Robin -o chart") == CommandResult {}
    expect read_file("chart") == printed
  })
}

test "empty notes, a missing file, a bad option and a failed save each have their exit code"
    with scenarios {
  with_notes(() => {
    write_file("empty", "# nothing yet\n")
    expect run_command("empty") == CommandResult {
      exit_code: 1,
      stderr: "sleepchart: the notes don't cover any stretch of time\n",
    }

    expect run_command("gran")
      == CommandResult { exit_code: 2, stderr: "sleepchart: \"gran\": no such file or folder\n" }
    expect run_command("").exit_code == 2
    expect run_command("mum --start 24").exit_code == 2
    expect run_command("daycare -o nowhere/chart").exit_code == 3
  })
}
