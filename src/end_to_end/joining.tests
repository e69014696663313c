// Sleeps whose two ends were noted apart, or not at all.
import server/scenarios
import ../main { daycare, expect_output, mum, run_on }

test "a loose end is a warning" with scenarios {
  result = run_on([("mum", mum), ("daycare", daycare)], "")
  expect result.exit_code == 0
  expect result.stderr.lines() == [
    "mum:1: warning: nobody noted the falling asleep before 'woke 06:30'",
    "mum:1: warning: nobody noted the waking after 'asleep 19:30'",
  ]
}

test "two half-noted sleeps aren't joined into one" with scenarios {
  from_daycare = """
    2026-03-02 asleep 16:40, until 17:00
    """
  from_mum = """
    2026-03-03 woke 06:30
    """
  expected = """
    Bedtime: not recorded.
    Each day starts at 05:00.

    day         asleep  unknown
    2026-03-02    0h20    23h40

    """
  warnings = ["mum:1: warning: nobody noted the falling asleep before 'woke 06:30'"]
  expect_output([("daycare", from_daycare), ("mum", from_mum)], "--text", expected, warnings)
}

test "a falling asleep from 07:00 to 17:59 is joined to a waking within four hours" with scenarios {
  from_mum = """
    2026-03-02 asleep 07:00
    2026-03-04 asleep 07:00
    2026-03-06 asleep 06:59
    2026-03-08 asleep 17:59
    2026-03-10 asleep 18:00
    2026-03-12 slept 17:30-06:00
    """
  from_dad = """
    2026-03-02 woke 11:00
    2026-03-04 woke 11:01
    2026-03-06 woke 12:00
    2026-03-09 woke 06:30
    2026-03-11 woke 06:30
    """
  expected = """
    Bedtime: usually 17:45.
    Each day starts at 00:00.

    day         asleep  unknown
    2026-03-02    4h00    20h00
    2026-03-03    0h00    24h00
    2026-03-04    0h00    24h00
    2026-03-05    0h00    24h00
    2026-03-06    5h01    18h59
    2026-03-07    0h00    24h00
    2026-03-08    0h00    24h00
    2026-03-09    0h00    24h00
    2026-03-10    6h00    18h00
    2026-03-11    6h30    17h30
    2026-03-12    6h30    17h30
    2026-03-13    6h00    18h00

    """
  warnings = [
    "mum:2: warning: nobody noted the waking after 'asleep 07:00'",
    "mum:4: warning: nobody noted the waking after 'asleep 17:59'",
    "dad:2: warning: nobody noted the falling asleep before 'woke 11:01'",
    "dad:4: warning: nobody noted the falling asleep before 'woke 06:30'",
  ]
  expect_output([("mum", from_mum), ("dad", from_dad)], "--text --start 0", expected, warnings)
}

test "reports of one sleep count once, even if a file is given twice" with scenarios {
  from_mum = """
    2026-03-02 slept 13:00-14:00
    2026-03-02 slept 19:30-06:30
    """
  from_dad = """
    2026-03-02 slept 13:10-14:05
    2026-03-03 woke 2am, asleep 2:20am, woke 6:30am
    """
  from_daycare = "2026-03-02 slept 1pm-2pm"
  expected = """
    Bedtime: usually 19:30.
    Each day starts at 07:00.

    day         asleep  unknown
    2026-03-02   11h30    12h30

    """
  files = [("mum", from_mum), ("dad", from_dad), ("daycare", from_daycare), ("mum", from_mum)]
  expect_output(files, "--text", expected)
}
