// How lines may be written, and what's said of those that can't be read.
import server/scenarios { read_file, run_command, write_file }
import ../main { expect_bad_notes, expect_output, older_chart, with_notes }

test "a sleep can be written as a range" with scenarios {
  from_mum = """
    2026-03-02 awake 8am, slept 09:30-10:15, SLEPT 12:30 – 2pm, until 5pm
    2026-03-02 slept 7:30pm-6:30am
    """
  expected = """
    Bedtime: usually 19:30.
    Each day starts at 07:00.

    day         asleep  unknown
    2026-03-02   13h15     4h00

    """
  expect_output([("mum", from_mum)], "--text", expected)
}

test "every bad line is pointed out, and nothing is saved" with scenarios {
  with_notes(() => {
    write_file("gran", "2026-03-02 asleep 1:00\n\n2026-03-03 dozed 13:00\n")
    result = run_command("mum gran -o chart")
    expect result.exit_code == 1
    expect result.stderr.lines() == [
      "gran:1: 1:00 could be morning or evening: write 01:00 or 1:00pm",
      "gran:3: expected slept, asleep, woke, awake or until, but found 'dozed'",
      "sleepchart: 2 lines can't be read",
    ]
    expect read_file("chart") == older_chart
  })
}

test "a time that may lack its pm is pointed out" with scenarios {
  lines = """
    2026-03-02 asleep 7:30pm, woke 11:30
    2026-03-04 asleep 11:30, woke 2am
    2026-03-06 asleep 11pm, woke 11:00
    2026-03-08 asleep 12:30, woke 2pm
    """
  expect_bad_notes([("gran", lines)], "--text", [
    "gran:1: 11:30 could be morning or evening: add am or pm",
    "gran:2: 11:30 could be morning or evening: add am or pm",
    "gran:3: 11:00 could be morning or evening: add am or pm",
    "sleepchart: 3 lines can't be read",
  ])
}

test "a time needs no am or pm if it's near its neighbors, or only a comment has one"
    with scenarios {
  lines = """
    2026-03-02 awake 8am, asleep 12:30, woke 2pm, asleep 11pm, woke 10:59
    2026-03-03 asleep 23:00, woke 11:30 # slept until nearly 12pm
    """
  expected = """
    Bedtime: usually 23:00.
    Each day starts at 12:00.

    day         asleep  unknown
    2026-03-01    0h00    20h00
    2026-03-02   13h29     1h01
    2026-03-03   12h30    11h30

    """
  expect_output([("gran", lines)], "--text --start 12", expected)
}

test "malformed hours, ranges and 'no naps' are all pointed out" with scenarios {
  lines = """
    hours mon-fri 08:00-16:30
    2026-03-04 no naps
    hours 08:00-16:30
    hours mon 19:00-07:00
    hours tue 08:00-16:30 from 2026-03-10 to 2026-03-09
    2026-03-02 slept 1-2pm
    2026-03-03 slept 10:30-11:30pm
    2026-03-07 no naps
    """
  expect_bad_notes([("daycare", lines)], "--text", [
    "daycare:3: expected days such as mon or mon-fri, but found '08:00-16:30'",
    "daycare:4: expected hours that end later on the same day, but found '19:00-07:00'",
    "daycare:5: expected the 'to' date to be on or after the 'from' date",
    "daycare:6: expected a time such as 19:30 or 7:30pm, but found '1'",
    "daycare:7: 10:30 could be morning or evening: add am or pm",
    "daycare:8: 'no naps' needs usual hours: expected an 'hours' line for 2026-03-07 in this file",
    "sleepchart: 6 lines can't be read",
  ])
}

test "mistakes in times, order and years are all pointed out, on any kind of line" with scenarios {
  lines = """
    2026-03-02 woke 6:40
    2026-03-02 asleep 13:30, woke 13:10
    2026-03-02 until 13:30
    hours mon 10:00-10pm
    hours tue 10:01-10pm
    2026-03-03 awake 10:01, until 10pm
    9999-12-31 note fever
    """
  expect_bad_notes([("mum", lines)], "--text", [
    "mum:1: 6:40 could be morning or evening: write 06:40 or 6:40pm",
    "mum:2: 13:10 isn't later than the time before it",
    "mum:3: 'until' has to follow asleep, woke or awake",
    "mum:4: 10:00 could be morning or evening: add am or pm",
    "mum:7: the year has to be from 0001 to 9998",
    "sleepchart: 5 lines can't be read",
  ])
}
