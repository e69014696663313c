// Which sleeps near the night are naps, and when a possible nap keeps a nap from being dropped.
import server/scenarios
import ../helpers { in_march }
import ../main { expect_output }

test "a nap is still taken when bedtime comes within an hour of it" with scenarios {
  lines = in_march([
    (
      5,
      "awake 07:00, asleep 13:00, woke 14:30, asleep 17:30, woke 18:15, asleep 19:30, woke 06:30, until 07:00",
    ),
    (
      8,
      "awake 07:00, asleep 13:00, woke 14:30, asleep 17:30, woke 18:15, asleep 19:10, woke 06:30, until 07:00",
    ),
  ])
  expected = """
    Nap A: usually 13:00-14:30. Still taken.
    Nap B: usually 17:30-18:15. Still taken.
    Bedtime: 19:30 at first and 19:10 lately, drifting between 19:10 and 19:30.
    Each day starts at 07:00.

    day         asleep  unknown
    2026-03-02   13h15     0h00
    2026-03-03   13h15     0h00
    2026-03-04   13h15     0h00
    2026-03-05   13h15     0h00
    2026-03-06   13h15     0h00
    2026-03-07   13h35     0h00
    2026-03-08   13h35     0h00
    2026-03-09   13h35     0h00
    2026-03-10   13h35     0h00
    2026-03-11   13h35     0h00
    2026-03-12   13h35     0h00
    2026-03-13   13h35     0h00
    2026-03-14   13h35     0h00

    """
  expect_output([("gran", lines)], "--text", expected)
}

test "a nap is still taken when the morning waking comes within an hour of it" with scenarios {
  lines = in_march([
    (
      3,
      "awake 07:00, asleep 07:40, woke 08:40, asleep 13:00, woke 14:30, asleep 19:30, woke 06:30, until 07:00",
    ),
    (
      5,
      "awake 07:00, asleep 07:40, woke 08:40, asleep 13:00, woke 14:30, asleep 19:30, woke 06:50, until 07:00",
    ),
  ])
  expected = """
    Nap A: usually 07:40-08:40. Still taken.
    Nap B: usually 13:00-14:30. Still taken.
    Bedtime: usually 19:30.
    Each day starts at 07:00.

    day         asleep  unknown
    2026-03-02   13h30     0h00
    2026-03-03   13h30     0h00
    2026-03-04   13h30     0h00
    2026-03-05   13h50     0h00
    2026-03-06   13h50     0h00
    2026-03-07   13h50     0h00
    2026-03-08   13h50     0h00
    2026-03-09   13h50     0h00

    """
  expect_output([("gran", lines)], "--text --drop-after 3", expected)
}

test "a sleep from 07:00, or until 19:00, is a nap however near the night" with scenarios {
  lines = in_march([
    (
      3,
      "asleep 01:00, woke 06:30, asleep 07:00, woke 07:45, asleep 18:15, woke 19:00, asleep 19:30, woke 23:00",
    ),
  ])
  expected = """
    Nap A: usually 07:00-07:45. Still taken.
    Nap B: usually 18:15-19:00. Still taken.
    Bedtime: usually 19:30.
    Each day starts at 00:00.

    day         asleep  unknown
    2026-03-02   10h30     2h00
    2026-03-03   10h30     2h00
    2026-03-04   10h30     2h00

    """
  expect_output([("gran", lines)], "--text --start 0", expected)
}

test "a sleep from 06:59, or until 19:01, is night if the night is near" with scenarios {
  lines = in_march([
    (
      3,
      "asleep 01:00, woke 06:30, asleep 06:59, woke 07:45, asleep 18:15, woke 19:01, asleep 19:30, woke 23:00",
    ),
  ])
  expected = """
    Bedtime: usually 18:15.
    Each day starts at 00:00.

    day         asleep  unknown
    2026-03-02   10h32     2h00
    2026-03-03   10h32     2h00
    2026-03-04   10h32     2h00

    """
  expect_output([("gran", lines)], "--text --start 0", expected)
}

test "a nap isn't dropped while there's a sleep at its time that may be it" with scenarios {
  lines = in_march([
    (
      3,
      "awake 07:00, asleep 13:00, woke 14:30, asleep 18:30, woke 19:10, asleep 20:30, woke 06:30, until 07:00",
    ),
    (
      8,
      "awake 07:00, asleep 13:00, woke 14:30, asleep 18:30, woke 19:10, asleep 20:00, woke 06:30, until 07:00",
    ),
  ])
  expected = """
    Nap A: usually 13:00-14:30. Still taken.
    Nap B: usually 18:30-19:10. Last seen 4 Mar 2026, but the notes don't show that it was dropped.
    Bedtime: 20:30 at first and 18:30 lately, drifting between 18:30 and 20:30.
    Each day starts at 07:00.

    day         asleep  unknown
    2026-03-02   12h10     0h00
    2026-03-03   12h10     0h00
    2026-03-04   12h10     0h00
    2026-03-05   12h40     0h00
    2026-03-06   12h40     0h00
    2026-03-07   12h40     0h00
    2026-03-08   12h40     0h00
    2026-03-09   12h40     0h00
    2026-03-10   12h40     0h00
    2026-03-11   12h40     0h00
    2026-03-12   12h40     0h00

    """
  expect_output([("gran", lines)], "--text", expected)
}

test "a possible nap that shares a minute with a nap neither counts nor restarts the count"
    with scenarios {
  lines = in_march([
    (
      3,
      "awake 07:00, asleep 13:00, woke 14:30, asleep 18:30, woke 19:10, asleep 20:30, woke 06:30, until 07:00",
    ),
    (1, "awake 07:00, asleep 13:00, woke 14:30, asleep 20:00, woke 06:30, until 07:00"),
    (
      1,
      "awake 07:00, asleep 13:00, woke 14:30, asleep 18:30, woke 19:10, asleep 20:00, woke 06:30, until 07:00",
    ),
    (1, "awake 07:00, asleep 13:00, woke 14:30, asleep 20:00, woke 06:30, until 07:00"),
    (
      1,
      "awake 07:00, asleep 13:00, woke 14:30, asleep 19:10, woke 19:40, asleep 20:10, woke 06:30, until 07:00",
    ),
    (1, "awake 07:00, asleep 13:00, woke 14:30, asleep 20:00, woke 06:30, until 07:00"),
  ])
  expected = """
    Nap A: usually 13:00-14:30. Still taken.
    Nap B: usually 18:30-19:10. Dropped: last seen 4 Mar 2026, confirmed 8 Mar 2026.
    Bedtime: 20:30 at first and 19:35 lately, drifting between 19:35 and 20:30.
    Each day starts at 07:00.

    day         asleep  unknown
    2026-03-02   12h10     0h00
    2026-03-03   12h10     0h00
    2026-03-04   12h10     0h00
    2026-03-05   12h00     0h00
    2026-03-06   12h40     0h00
    2026-03-07   12h00     0h00
    2026-03-08   12h20     0h00
    2026-03-09   12h00     0h00

    """
  expect_output([("gran", lines)], "--text --drop-after 3", expected)
}

test "a nap isn't dropped for moving just past a nap's hours" with scenarios {
  lines = in_march([
    (4, "awake 09:00, slept 12:00-13:30, slept 20:15-20:55, slept 22:30-09:00"),
    (8, "awake 09:00, slept 12:00-13:30, slept 20:25-21:05, slept 22:30-09:00"),
  ])
  expected = """
    Nap A: usually 12:00-13:30. Still taken.
    Nap B: usually 20:15-20:55. Last seen 5 Mar 2026, but the notes don't show that it was dropped.
    Bedtime: 22:30 at first and 20:25 lately, drifting between 20:25 and 22:30.
    Each day starts at 00:00.

    day         asleep  unknown
    2026-03-02    3h40     9h00
    2026-03-03   12h40     0h00
    2026-03-04   12h40     0h00
    2026-03-05   12h40     0h00
    2026-03-06   12h40     0h00
    2026-03-07   12h40     0h00
    2026-03-08   12h40     0h00
    2026-03-09   12h40     0h00
    2026-03-10   12h40     0h00
    2026-03-11   12h40     0h00
    2026-03-12   12h40     0h00
    2026-03-13   12h40     0h00
    2026-03-14    9h00    15h00

    """
  expect_output([("gran", lines)], "--text --start 0", expected)
}

test "a night's sleep is a possible nap if it's at most three hours, and an hour from any other"
    with scenarios {
  lines = in_march([
    (3, "awake 07:00, slept 12:00-13:30, slept 18:15-19:00, slept 21:00-07:00"),
    (1, "awake 07:00, slept 12:00-13:30, slept 18:15-21:15, slept 22:15-07:00"),
    (1, "awake 07:00, slept 12:00-13:30, slept 18:15-21:16, slept 22:16-07:00"),
    (1, "awake 07:00, slept 12:00-13:30, slept 18:15-21:15, slept 22:14-07:00"),
    (1, "awake 07:00, slept 12:00-13:30, slept 18:15-07:00"),
  ])
  expected = """
    Nap A: usually 12:00-13:30. Still taken.
    Nap B: usually 18:15-19:00. Dropped: last seen 4 Mar 2026, confirmed 8 Mar 2026.
    Bedtime: 21:00 at first and 18:15 lately, drifting between 18:15 and 21:00.
    Each day starts at 00:00.

    day         asleep  unknown
    2026-03-02    5h15     7h00
    2026-03-03   12h15     0h00
    2026-03-04   12h15     0h00
    2026-03-05   13h15     0h00
    2026-03-06   13h15     0h00
    2026-03-07   13h16     0h00
    2026-03-08   14h15     0h00
    2026-03-09    7h00    17h00

    """
  expect_output([("gran", lines)], "--text --start 0 --drop-after 3", expected)
}

test "a nap is dropped when the night moves over it" with scenarios {
  lines = in_march([
    (
      3,
      "awake 07:00, asleep 13:00, woke 14:30, asleep 17:30, woke 18:15, asleep 19:30, woke 06:30, until 07:00",
    ),
    (3, "awake 07:00, asleep 13:00, woke 14:30, asleep 18:00, woke 06:30, until 07:00"),
  ])
  expected = """
    Nap A: usually 13:00-14:30. Still taken.
    Nap B: usually 17:30-18:15. Dropped: last seen 4 Mar 2026, confirmed 7 Mar 2026.
    Bedtime: 19:30 at first and 18:00 lately, drifting between 18:00 and 19:30.
    Each day starts at 07:00.

    day         asleep  unknown
    2026-03-02   13h15     0h00
    2026-03-03   13h15     0h00
    2026-03-04   13h15     0h00
    2026-03-05   14h00     0h00
    2026-03-06   14h00     0h00
    2026-03-07   14h00     0h00

    """
  expect_output([("gran", lines)], "--text --drop-after 3", expected)
}
