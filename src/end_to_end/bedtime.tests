// Bedtime, on evenings that the notes disagree about.
import server/scenarios
import ../main { expect_output }

test "settling the child again isn't bedtime, though it disputes the evening" with scenarios {
  expected = """
    Bedtime: not recorded.
    Each day starts at 07:00.

    day         asleep  unknown
    2026-03-02    7h00    17h00

    """
  files = [("mum", "2026-03-02 asleep 19:30, woke 06:30\n"), ("dad", "2026-03-02 asleep 23:30\n")]
  expect_output(files, "--text", expected)
}

test "a night has a bedtime after 30 disputed minutes, but not after 31" with scenarios {
  lines = """
    2026-03-02 asleep 19:30, woke 06:30
    2026-03-03 asleep 21:00, woke 06:30
    2026-03-02 awake 19:00, asleep 20:00, woke 06:30
    2026-03-03 awake 19:00, asleep 21:31, woke 06:30
    """
  expected = """
    Bedtime: usually 20:00.
    Each day starts at 07:00.

    day         asleep  unknown
    2026-03-02   10h30    13h00
    2026-03-03    8h59    13h01

    """
  expect_output([("gran", lines)], "--text", expected)
}

test "a sleep just before a night with no waking is bedtime, and so is one that was left"
    with scenarios {
  lines = """
    2026-03-02 slept 18:30-19:10, asleep 20:00
    2026-03-03 slept 18:30-19:10, asleep 20:00
    2026-03-04 slept 18:30-19:10, asleep 20:00
    2026-04-06 asleep 19:30, until 20:30
    """
  expected = """
    Bedtime: 18:30 at first and 19:30 lately, drifting between 18:30 and 19:30.
    Each day starts at 05:00.

    day         asleep  unknown
    2026-03-02    0h40    22h30
    2026-03-03    0h40    22h30
    2026-03-04    0h40    22h30
    2026-04-06    1h00    23h00

    """
  expect_output([("mum", lines)], "--text", expected, [
    "mum:1: warning: nobody noted the waking after 'asleep 20:00'",
    "mum:2: warning: nobody noted the waking after 'asleep 20:00'",
    "mum:3: warning: nobody noted the waking after 'asleep 20:00'",
  ])
}
