// Which neighbor a dropped nap merges into, if any.
import server/scenarios
import ../helpers { in_march }
import ../main { expect_output }

test "the late nap doesn't merge into the morning nap, across the midday one" with scenarios {
  lines = in_march([
    (
      5,
      "awake 07:00, asleep 08:30, woke 09:30, asleep 12:15, woke 13:45, asleep 16:30, woke 17:00, asleep 19:30, woke 06:30, until 07:00",
    ),
    (
      7,
      "awake 07:00, asleep 09:30, woke 11:00, asleep 14:00, woke 15:30, asleep 19:30, woke 06:30, until 07:00",
    ),
  ])
  expected = """
    Nap A: moved from 08:30-09:30 to 09:30-11:00. Still taken.
    Nap B: moved from 12:15-13:45 to 14:00-15:30. Still taken.
    Nap C: usually 16:30-17:00. Dropped: last seen 6 Mar 2026, confirmed 13 Mar 2026.
    Bedtime: usually 19:30.
    Each day starts at 07:00.

    day         asleep  unknown
    2026-03-02   14h00     0h00
    2026-03-03   14h00     0h00
    2026-03-04   14h00     0h00
    2026-03-05   14h00     0h00
    2026-03-06   14h00     0h00
    2026-03-07   14h00     0h00
    2026-03-08   14h00     0h00
    2026-03-09   14h00     0h00
    2026-03-10   14h00     0h00
    2026-03-11   14h00     0h00
    2026-03-12   14h00     0h00
    2026-03-13   14h00     0h00

    """
  expect_output([("gran", lines)], "--text", expected)
}

test "a nap merges into its neighbor, though a nap beyond that moved further" with scenarios {
  lines = in_march([
    (
      5,
      "awake 07:00, asleep 08:30, woke 09:30, asleep 12:15, woke 13:45, asleep 16:30, woke 17:00, asleep 19:30, woke 06:30, until 07:00",
    ),
    (
      7,
      "awake 07:00, asleep 09:30, woke 11:15, asleep 13:15, woke 15:00, asleep 19:30, woke 06:30, until 07:00",
    ),
  ])
  expected = """
    Nap A: moved from 08:30-09:30 to 09:30-11:15. Still taken.
    Nap B: moved from 12:15-13:45 to 13:15-15:00. Still taken.
    Nap C: usually 16:30-17:00. Dropped, merging into Nap B: last seen 6 Mar 2026, confirmed 13 Mar 2026.
    Bedtime: usually 19:30.
    Each day starts at 07:00.

    day         asleep  unknown
    2026-03-02   14h00     0h00
    2026-03-03   14h00     0h00
    2026-03-04   14h00     0h00
    2026-03-05   14h00     0h00
    2026-03-06   14h00     0h00
    2026-03-07   14h30     0h00
    2026-03-08   14h30     0h00
    2026-03-09   14h30     0h00
    2026-03-10   14h30     0h00
    2026-03-11   14h30     0h00
    2026-03-12   14h30     0h00
    2026-03-13   14h30     0h00

    """
  expect_output([("gran", lines)], "--text", expected)
}

test "the first nap doesn't merge into the last, across the midday one" with scenarios {
  lines = in_march([
    (
      5,
      "awake 07:00, asleep 08:00, woke 08:30, asleep 11:30, woke 13:00, asleep 16:30, woke 17:00, asleep 19:30, woke 06:30, until 07:00",
    ),
    (
      7,
      "awake 07:00, asleep 11:30, woke 13:00, asleep 15:30, woke 16:30, asleep 19:30, woke 06:30, until 07:00",
    ),
  ])
  expected = """
    Nap A: usually 08:00-08:30. Dropped: last seen 6 Mar 2026, confirmed 13 Mar 2026.
    Nap B: usually 11:30-13:00. Still taken.
    Nap C: moved from 16:30-17:00 to 15:30-16:30. Still taken.
    Bedtime: usually 19:30.
    Each day starts at 07:00.

    day         asleep  unknown
    2026-03-02   13h30     0h00
    2026-03-03   13h30     0h00
    2026-03-04   13h30     0h00
    2026-03-05   13h30     0h00
    2026-03-06   13h30     0h00
    2026-03-07   13h30     0h00
    2026-03-08   13h30     0h00
    2026-03-09   13h30     0h00
    2026-03-10   13h30     0h00
    2026-03-11   13h30     0h00
    2026-03-12   13h30     0h00
    2026-03-13   13h30     0h00

    """
  expect_output([("gran", lines)], "--text", expected)
}

test "of two neighbors, a nap merges into the one that moved further" with scenarios {
  lines = in_march([
    (
      5,
      "awake 07:00, asleep 08:30, woke 09:30, asleep 12:15, woke 13:00, asleep 16:00, woke 17:00, asleep 19:30, woke 06:30, until 07:00",
    ),
    (
      7,
      "awake 07:00, asleep 09:15, woke 10:30, asleep 14:45, woke 16:15, asleep 19:30, woke 06:30, until 07:00",
    ),
  ])
  expected = """
    Nap A: moved from 08:30-09:30 to 09:15-10:30. Still taken.
    Nap B: usually 12:15-13:00. Dropped, merging into Nap C: last seen 6 Mar 2026, confirmed 13 Mar 2026.
    Nap C: moved from 16:00-17:00 to 14:45-16:15. Still taken.
    Bedtime: usually 19:30.
    Each day starts at 07:00.

    day         asleep  unknown
    2026-03-02   13h45     0h00
    2026-03-03   13h45     0h00
    2026-03-04   13h45     0h00
    2026-03-05   13h45     0h00
    2026-03-06   13h45     0h00
    2026-03-07   13h45     0h00
    2026-03-08   13h45     0h00
    2026-03-09   13h45     0h00
    2026-03-10   13h45     0h00
    2026-03-11   13h45     0h00
    2026-03-12   13h45     0h00
    2026-03-13   13h45     0h00

    """
  expect_output([("gran", lines)], "--text", expected)
}

test "a nap doesn't merge across one that's dropped too" with scenarios {
  lines = in_march([
    (
      5,
      "awake 07:00, asleep 08:30, woke 09:15, asleep 11:15, woke 11:45, asleep 14:30, woke 15:30, asleep 19:30, woke 06:30, until 07:00",
    ),
    (7, "awake 07:00, asleep 13:15, woke 15:15, asleep 19:30, woke 06:30, until 07:00"),
  ])
  expected = """
    Nap A: usually 08:30-09:15. Dropped: last seen 6 Mar 2026, confirmed 13 Mar 2026.
    Nap B: usually 11:15-11:45. Dropped, merging into Nap C: last seen 6 Mar 2026, confirmed 13 Mar 2026.
    Nap C: moved from 14:30-15:30 to 13:15-15:15. Still taken.
    Bedtime: usually 19:30.
    Each day starts at 07:00.

    day         asleep  unknown
    2026-03-02   13h15     0h00
    2026-03-03   13h15     0h00
    2026-03-04   13h15     0h00
    2026-03-05   13h15     0h00
    2026-03-06   13h15     0h00
    2026-03-07   13h00     0h00
    2026-03-08   13h00     0h00
    2026-03-09   13h00     0h00
    2026-03-10   13h00     0h00
    2026-03-11   13h00     0h00
    2026-03-12   13h00     0h00
    2026-03-13   13h00     0h00

    """
  expect_output([("gran", lines)], "--text", expected)
}

test "a nap merges across a one-off" with scenarios {
  lines = in_march([
    (
      3,
      "awake 07:00, asleep 09:00, woke 10:00, asleep 14:30, woke 15:30, asleep 19:30, woke 06:30, until 07:00",
    ),
    (
      1,
      "awake 07:00, asleep 09:00, woke 10:00, asleep 11:30, woke 11:50, asleep 14:30, woke 15:30, asleep 19:30, woke 06:30, until 07:00",
    ),
    (
      1,
      "awake 07:00, asleep 09:00, woke 10:00, asleep 14:30, woke 15:30, asleep 19:30, woke 06:30, until 07:00",
    ),
    (7, "awake 07:00, asleep 13:00, woke 15:00, asleep 19:30, woke 06:30, until 07:00"),
  ])
  expected = """
    Nap A: usually 09:00-10:00. Dropped, merging into Nap B: last seen 6 Mar 2026, confirmed 13 Mar 2026.
    Nap B: moved from 14:30-15:30 to 13:00-15:00. Still taken.
    Bedtime: usually 19:30.
    Each day starts at 07:00.

    day         asleep  unknown
    2026-03-02   13h00     0h00
    2026-03-03   13h00     0h00
    2026-03-04   13h00     0h00
    2026-03-05   13h20     0h00
    2026-03-06   13h00     0h00
    2026-03-07   13h00     0h00
    2026-03-08   13h00     0h00
    2026-03-09   13h00     0h00
    2026-03-10   13h00     0h00
    2026-03-11   13h00     0h00
    2026-03-12   13h00     0h00
    2026-03-13   13h00     0h00

    """
  expect_output([("gran", lines)], "--text", expected)
}

test "a nap doesn't merge across one that was seen on just one of its last five days"
    with scenarios {
  lines = in_march([
    (
      3,
      "awake 07:00, asleep 08:30, woke 09:30, asleep 12:15, woke 13:45, asleep 16:30, woke 17:00, asleep 19:30, woke 06:30, until 07:00",
    ),
    (
      4,
      "awake 07:00, asleep 08:30, woke 09:30, until 11:30, awake 14:30, asleep 16:30, woke 17:00, asleep 19:30, woke 06:30, until 07:00",
    ),
    (
      7,
      "awake 07:00, asleep 09:30, woke 11:00, asleep 13:30, woke 15:00, asleep 19:30, woke 06:30, until 07:00",
    ),
  ])
  expected = """
    Nap A: moved from 08:30-09:30 to 09:30-11:00. Still taken.
    Nap B: moved from 12:15-13:45 to 13:30-15:00. Still taken.
    Nap C: usually 16:30-17:00. Dropped: last seen 8 Mar 2026, confirmed 15 Mar 2026.
    Bedtime: usually 19:30.
    Each day starts at 07:00.

    day         asleep  unknown
    2026-03-02   14h00     0h00
    2026-03-03   14h00     0h00
    2026-03-04   14h00     0h00
    2026-03-05   12h30     3h00
    2026-03-06   12h30     3h00
    2026-03-07   12h30     3h00
    2026-03-08   12h30     3h00
    2026-03-09   14h00     0h00
    2026-03-10   14h00     0h00
    2026-03-11   14h00     0h00
    2026-03-12   14h00     0h00
    2026-03-13   14h00     0h00
    2026-03-14   14h00     0h00
    2026-03-15   14h00     0h00

    """
  expect_output([("gran", lines)], "--text", expected)
}

test "of two close naps, the one that had fewer of seven days merges into the other"
    with scenarios {
  lines = in_march([
    (7, "awake 06:30, slept 09:30-10:30, slept 13:30-15:00, slept 19:30-06:30"),
    (5, "awake 06:30, slept 11:00-12:30, slept 19:30-06:30"),
    (2, "awake 06:30, slept 12:30-14:00, slept 19:30-06:30"),
    (5, "awake 06:30, slept 11:00-12:30, slept 19:30-06:30"),
    (2, "awake 06:30, slept 12:30-14:00, slept 19:30-06:30"),
  ])
  expected = """
    Nap A: moved from 09:30-10:30 to 11:00-12:30. Still taken.
    Nap B: usually 13:30-15:00. Dropped, merging into Nap A: last seen 15 Mar 2026, confirmed 22 Mar 2026.
    Bedtime: usually 19:30.
    Each day starts at 00:00.

    day         asleep  unknown
    2026-03-02    7h00     6h30
    2026-03-03   13h30     0h00
    2026-03-04   13h30     0h00
    2026-03-05   13h30     0h00
    2026-03-06   13h30     0h00
    2026-03-07   13h30     0h00
    2026-03-08   13h30     0h00
    2026-03-09   12h30     0h00
    2026-03-10   12h30     0h00
    2026-03-11   12h30     0h00
    2026-03-12   12h30     0h00
    2026-03-13   12h30     0h00
    2026-03-14   12h30     0h00
    2026-03-15   12h30     0h00
    2026-03-16   12h30     0h00
    2026-03-17   12h30     0h00
    2026-03-18   12h30     0h00
    2026-03-19   12h30     0h00
    2026-03-20   12h30     0h00
    2026-03-21   12h30     0h00
    2026-03-22   12h30     0h00
    2026-03-23    6h30    17h30

    """
  expect_output([("mum", lines)], "--text --start 0", expected)
}
