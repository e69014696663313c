// What usual hours fill, and what `no naps` disputes.
import server/scenarios
import ../main { expect_output }

test "a file's hours on a date are all its lines that match it" with scenarios {
  from_dad = """
    hours fri-mon 8am-12pm to 2026-03-08
    hours sat, sun 12:00-18:00 from 2026-03-08
    hours tue 06:00-22:00
    2026-03-06 slept 09:00-10:00
    2026-03-07 slept 11:30-12:30
    2026-03-08 slept 11:30-12:30
    2026-03-09 slept 09:00-10:00
    2026-03-10 slept 19:30-21:30
    """
  expected = """
    Bedtime: usually 19:30.
    Each day starts at 00:00.

    day         asleep  unknown
    2026-03-06    1h00    20h00
    2026-03-07    1h00    23h00
    2026-03-08    1h00    14h00
    2026-03-09    1h00    23h00
    2026-03-10    2h00    22h00

    """
  expect_output([("dad", from_dad)], "--text --start 0", expected)
}

test "usual hours count on a day with a nap inside them, or with 'no naps'" with scenarios {
  from_daycare = """
    2026-03-02 slept 12:30-14:00
    2026-03-04 no naps
    2026-03-05 slept 16:00-17:00
    2026-03-07 slept 12:30-14:00
    hours mon-fri 08:00-16:30
    """
  from_mum = """
    2026-03-03 slept 12:00-13:00
    """
  expected = """
    Nap A: usually 12:30-14:00. Still taken.
    Bedtime: not recorded.
    Each day starts at 00:00.

    day         asleep  unknown
    2026-03-02    1h30    15h30
    2026-03-03    1h00    23h00
    2026-03-04    0h00    15h30
    2026-03-05    1h00    23h00
    2026-03-06    0h00    24h00
    2026-03-07    1h30    22h30

    """
  expect_output([("daycare", from_daycare), ("mum", from_mum)], "--text --start 0", expected)
}

test "usual hours leave the time beside a loose end unknown" with scenarios {
  from_daycare = """
    hours mon-fri 08:00-16:30
    2026-03-02 slept 09:30-10:30
    2026-03-02 asleep 14:00
    2026-03-03 woke 10:30
    2026-03-03 slept 14:00-15:00
    2026-03-04 slept 12:30-14:00
    """
  from_mum = """
    2026-03-03 asleep 19:30
    """
  expected = """
    Bedtime: not recorded.
    Each day starts at 00:00.

    day         asleep  unknown
    2026-03-02    1h00    18h00
    2026-03-03    1h00    18h00
    2026-03-04    1h30    17h00

    """
  expect_output([("daycare", from_daycare), ("mum", from_mum)], "--text --start 0", expected, [
    "daycare:3: warning: nobody noted the waking after 'asleep 14:00'",
    "daycare:4: warning: nobody noted the falling asleep before 'woke 10:30'",
    "mum:1: warning: nobody noted the waking after 'asleep 19:30'",
  ])
}

test "usual hours leave out the time after leaving early, or before coming late" with scenarios {
  from_daycare = """
    hours mon-fri 08:00-16:30
    2026-03-02 slept 09:30-10:30, until 12:00
    2026-03-03 awake 11:00, slept 12:30-14:00
    2026-03-04 slept 09:00-10:00, until 11:00
    2026-03-04 awake 13:00
    2026-03-05 slept 09:30-10:30, until 12:00
    """
  from_mum = """
    hours thu 13:00-18:00
    2026-03-05 no naps
    """
  expected = """
    Nap A: usually 09:30-10:30. Still taken.
    Bedtime: not recorded.
    Each day starts at 00:00.

    day         asleep  unknown
    2026-03-02    1h00    20h00
    2026-03-03    1h30    18h30
    2026-03-04    1h00    17h30
    2026-03-05    1h00    15h00

    """
  expect_output([("daycare", from_daycare), ("mum", from_mum)], "--text --start 0", expected)
}

test "a nap is dropped on days that usual hours fill" with scenarios {
  from_daycare = """
    hours mon-fri 08:00-16:30
    2026-03-02 slept 09:30-10:15, slept 13:00-14:30
    2026-03-03 slept 09:30-10:15, slept 13:00-14:30
    2026-03-04 slept 09:30-10:15, slept 13:00-14:30
    2026-03-05 slept 13:00-14:30
    2026-03-09 slept 13:00-14:30
    2026-03-11 slept 13:00-14:30
    """
  expected = """
    Nap A: usually 09:30-10:15. Dropped: last seen 4 Mar 2026, confirmed 11 Mar 2026.
    Nap B: usually 13:00-14:30. Still taken.
    Bedtime: not recorded.
    Each day starts at 05:00.

    day         asleep  unknown
    2026-03-02    2h15    15h30
    2026-03-03    2h15    15h30
    2026-03-04    2h15    15h30
    2026-03-05    1h30    15h30
    2026-03-06    0h00    24h00
    2026-03-07    0h00    24h00
    2026-03-08    0h00    24h00
    2026-03-09    1h30    15h30
    2026-03-10    0h00    24h00
    2026-03-11    1h30    15h30

    """
  expect_output([("daycare", from_daycare)], "--text --drop-after 3", expected)
}

test "'no naps' disputes another's nap, and leaves the nights alone" with scenarios {
  from_mum = """
    hours sat-sun 06:00-20:00
    2026-03-06 slept 19:30-07:20
    2026-03-07 no naps
    2026-03-07 slept 18:45-06:30
    """
  from_dad = """
    2026-03-07 slept 13:00-13:40
    """
  expected = """
    Bedtime: usually 19:07.
    Each day starts at 00:00.

    day         asleep  unknown
    2026-03-06    4h30    19h30
    2026-03-07   12h35     0h40
    2026-03-08    6h30    17h30

    """
  expect_output([("mum", from_mum), ("dad", from_dad)], "--text --start 0", expected)
}

test "'no naps' spares a sleep during which its writer was away" with scenarios {
  from_daycare = """
    hours mon-fri 08:00-16:30
    2026-03-02 no naps
    2026-03-02 awake 08:00, until 12:00
    2026-03-03 no naps
    2026-03-03 awake 11:00
    2026-03-18 no naps
    2026-03-18 awake 08:00, until 12:00
    2026-03-19 no naps
    2026-03-19 awake 11:00
    """
  from_mum = """
    2026-03-02 slept 13:00-14:30
    2026-03-03 slept 09:00-10:00
    2026-03-18 slept 11:50-13:00
    2026-03-19 slept 13:00-14:00
    """
  expected = """
    Bedtime: not recorded.
    Each day starts at 00:00.

    day         asleep  unknown
    2026-03-02    1h30    18h30
    2026-03-03    1h00    17h30
    2026-03-04    0h00    24h00
    2026-03-05    0h00    24h00
    2026-03-06    0h00    24h00
    2026-03-07    0h00    24h00
    2026-03-08    0h00    24h00
    2026-03-09    0h00    24h00
    2026-03-10    0h00    24h00
    2026-03-11    0h00    24h00
    2026-03-12    0h00    24h00
    2026-03-13    0h00    24h00
    2026-03-14    0h00    24h00
    2026-03-15    0h00    24h00
    2026-03-16    0h00    24h00
    2026-03-17    0h00    24h00
    2026-03-18    1h00    19h10
    2026-03-19    0h00    19h30

    """
  expect_output([("daycare", from_daycare), ("mum", from_mum)], "--text --start 0", expected)
}
