// When a nap is called dropped, and when it may only have moved.
import server/scenarios { run_command, write_file }
import ../clock
import ../helpers { afternoon, diary, in_march, watched_days }
import ../main { expect_output, run_on, with_notes }

test "--drop-after sets how many days it takes to drop a nap" with scenarios {
  with_notes(() => {
    write_file("gran", diary(watched_days(3, [afternoon]) + watched_days(4, [])))
    expect run_command("--text gran").stdout.contains("Fading")
    expect run_command("--text gran --drop-after 4").stdout.contains("confirmed 7 Jan 1970")
    expect run_command("--text gran --drop-after 2").exit_code == 2
  })
}

test "a nap that comes back keeps its letter, unless --drop-after has dropped it" with scenarios {
  with_notes(() => {
    usual = watched_days(3, [afternoon])
    write_file("gran", diary(usual + watched_days(4, []) + usual))
    expect run_command("--text gran --drop-after 5").stdout.count("Nap ") == 1
    expect run_command("--text gran --drop-after 4").stdout.count("Nap ") == 2
  })
}

test "a nap that's given up by turns is dropped" with scenarios {
  both = "awake 06:30, slept 09:30-10:30, slept 13:30-15:00, slept 19:30-06:30"
  early = "awake 06:30, slept 09:30-10:30, slept 19:30-06:30"
  late = "awake 06:30, slept 13:30-15:00, slept 19:30-06:30"
  turns = List.filled_by(10, day => (1, if day % 2 == 0 { late } else { early }))
  lines = in_march([(4, both)] + turns + [(7, late)])
  expected = """
    Nap A: usually 09:30-10:30. Dropped: last seen 15 Mar 2026, confirmed 22 Mar 2026.
    Nap B: usually 13:30-15:00. Still taken.
    Bedtime: usually 19:30.
    Each day starts at 00:00.

    day         asleep  unknown
    2026-03-02    7h00     6h30
    2026-03-03   13h30     0h00
    2026-03-04   13h30     0h00
    2026-03-05   13h30     0h00
    2026-03-06   12h30     0h00
    2026-03-07   12h00     0h00
    2026-03-08   12h30     0h00
    2026-03-09   12h00     0h00
    2026-03-10   12h30     0h00
    2026-03-11   12h00     0h00
    2026-03-12   12h30     0h00
    2026-03-13   12h00     0h00
    2026-03-14   12h30     0h00
    2026-03-15   12h00     0h00
    2026-03-16   12h30     0h00
    2026-03-17   12h30     0h00
    2026-03-18   12h30     0h00
    2026-03-19   12h30     0h00
    2026-03-20   12h30     0h00
    2026-03-21   12h30     0h00
    2026-03-22   12h30     0h00
    2026-03-23    6h30    17h30

    """
  expect_output([("gran", lines)], "--text --start 0", expected)
}

test "one of three naps that become two by turns is dropped" with scenarios {
  three = "awake 06:30, slept 08:00-08:45, slept 12:00-13:30, slept 16:45-17:30, slept 19:30-06:30"
  early = "awake 06:30, slept 08:00-08:45, slept 12:00-13:30, slept 19:30-06:30"
  late = "awake 06:30, slept 12:00-13:30, slept 16:45-17:30, slept 19:30-06:30"
  turns = List.filled_by(10, day => (1, if day % 2 == 0 { early } else { late }))
  lines = in_march([(4, three)] + turns + [(7, early)])
  expected = """
    Nap A: usually 08:00-08:45. Still taken.
    Nap B: usually 12:00-13:30. Still taken.
    Nap C: usually 16:45-17:30. Dropped: last seen 15 Mar 2026, confirmed 22 Mar 2026.
    Bedtime: usually 19:30.
    Each day starts at 00:00.

    day         asleep  unknown
    2026-03-02    7h30     6h30
    2026-03-03   14h00     0h00
    2026-03-04   14h00     0h00
    2026-03-05   14h00     0h00
    2026-03-06   13h15     0h00
    2026-03-07   13h15     0h00
    2026-03-08   13h15     0h00
    2026-03-09   13h15     0h00
    2026-03-10   13h15     0h00
    2026-03-11   13h15     0h00
    2026-03-12   13h15     0h00
    2026-03-13   13h15     0h00
    2026-03-14   13h15     0h00
    2026-03-15   13h15     0h00
    2026-03-16   13h15     0h00
    2026-03-17   13h15     0h00
    2026-03-18   13h15     0h00
    2026-03-19   13h15     0h00
    2026-03-20   13h15     0h00
    2026-03-21   13h15     0h00
    2026-03-22   13h15     0h00
    2026-03-23    6h30    17h30

    """
  expect_output([("gran", lines)], "--text --start 0", expected)
}

test "a child's only nap isn't dropped for moving" with scenarios {
  lines = in_march([
    (5, "awake 06:30, slept 09:30-10:30, slept 19:30-06:30"),
    (10, "awake 06:30, slept 14:00-15:00, slept 19:30-06:30"),
  ])
  expected = """
    Nap A: usually 09:30-10:30. Last seen 6 Mar 2026, but the notes don't show that it was dropped.
    Nap B: usually 14:00-15:00. Still taken.
    Bedtime: usually 19:30.
    Each day starts at 00:00.

    day         asleep  unknown
    2026-03-02    5h30     6h30
    2026-03-03   12h00     0h00
    2026-03-04   12h00     0h00
    2026-03-05   12h00     0h00
    2026-03-06   12h00     0h00
    2026-03-07   12h00     0h00
    2026-03-08   12h00     0h00
    2026-03-09   12h00     0h00
    2026-03-10   12h00     0h00
    2026-03-11   12h00     0h00
    2026-03-12   12h00     0h00
    2026-03-13   12h00     0h00
    2026-03-14   12h00     0h00
    2026-03-15   12h00     0h00
    2026-03-16   12h00     0h00
    2026-03-17    6h30    17h30

    """
  expect_output([("gran", lines)], "--text --start 0", expected)
}

test "one nap that's later at weekends isn't called two" with scenarios {
  monday = 20514  // 2 March 2026
  lines = List.filled_by(364, day => {
    naps = if day < 7 {
      "slept 09:30-10:30, slept 13:30-15:00"
    } else if day % 7 < 5 {
      "slept 11:00-12:30"
    } else {
      "slept 12:30-14:00"
    }

    "{clock.date(monday + day)} awake 06:30, {naps}, slept 19:30-06:30\n"
  })

  expect run_on([("gran", lines.join(""))], "--text").stdout.lines()[..3] == [
    "Nap A: moved from 09:30-10:30 to 11:00-12:30. Still taken.",
    "Nap B: usually 13:30-15:00. Dropped, merging into Nap A: last seen 15 Mar 2026, confirmed 22 Mar 2026.",
    "Bedtime: usually 19:30.",
  ]
}

test "a nap that's missed on three days that could tell is fading" with scenarios {
  lines = in_march([
    (5, "awake 06:30, slept 09:30-10:30, slept 13:30-15:00, slept 19:30-06:30"),
    (1, "awake 06:30, slept 13:30-15:00, slept 19:30-06:30"),
    (1, "awake 06:30, slept 09:30-10:30, slept 13:30-15:00, slept 19:30-06:30"),
    (1, "awake 06:30, slept 13:30-15:00, slept 19:30-06:30"),
    (1, "slept 13:30-15:00"),
    (1, "awake 06:30, slept 13:30-15:00, slept 19:30-06:30"),
  ])
  expected = """
    Nap A: usually 09:30-10:30. Fading: missed on 3 of the last 7 days that could tell.
    Nap B: usually 13:30-15:00. Still taken.
    Bedtime: usually 19:30.
    Each day starts at 00:00.

    day         asleep  unknown
    2026-03-02    7h00     6h30
    2026-03-03   13h30     0h00
    2026-03-04   13h30     0h00
    2026-03-05   13h30     0h00
    2026-03-06   13h30     0h00
    2026-03-07   12h30     0h00
    2026-03-08   13h30     0h00
    2026-03-09   12h30     0h00
    2026-03-10    8h00    16h00
    2026-03-11    6h00     6h30
    2026-03-12    6h30    17h30

    """
  expect_output([("mum", lines)], "--text --start 0", expected)
}

test "a turn that's long enough to drop a nap ends the turns" with scenarios {
  lines = in_march([
    (3, "awake 06:30, slept 09:30-10:30, slept 13:30-15:00, slept 19:30-06:30"),
    (7, "awake 06:30, slept 09:30-10:30, slept 19:30-06:30"),
    (8, "awake 06:30, slept 13:30-15:00, slept 19:30-06:30"),
  ])
  expected = """
    Nap A: usually 09:30-10:30. Last seen 11 Mar 2026, but the notes don't show that it was dropped.
    Nap B: usually 13:30-15:00. Dropped: last seen 4 Mar 2026, confirmed 11 Mar 2026.
    Nap C: usually 13:30-15:00. Still taken.
    Bedtime: usually 19:30.
    Each day starts at 00:00.

    day         asleep  unknown
    2026-03-02    7h00     6h30
    2026-03-03   13h30     0h00
    2026-03-04   13h30     0h00
    2026-03-05   12h00     0h00
    2026-03-06   12h00     0h00
    2026-03-07   12h00     0h00
    2026-03-08   12h00     0h00
    2026-03-09   12h00     0h00
    2026-03-10   12h00     0h00
    2026-03-11   12h00     0h00
    2026-03-12   12h30     0h00
    2026-03-13   12h30     0h00
    2026-03-14   12h30     0h00
    2026-03-15   12h30     0h00
    2026-03-16   12h30     0h00
    2026-03-17   12h30     0h00
    2026-03-18   12h30     0h00
    2026-03-19   12h30     0h00
    2026-03-20    6h30    17h30

    """
  expect_output([("mum", lines)], "--text --start 0", expected)
}

test "a nap is dropped though nobody watched the other on its last five days" with scenarios {
  lines = in_march([
    (5, "awake 06:30, slept 09:30-10:30, slept 13:30-15:00, slept 19:30-06:30"),
    (5, "awake 06:30, slept 09:30-10:30, until 12:00"),
    (3, "awake 06:30, slept 13:30-15:00, slept 19:30-06:30"),
  ])
  expected = """
    Nap A: usually 09:30-10:30. Dropped: last seen 11 Mar 2026, confirmed 14 Mar 2026.
    Nap B: usually 13:30-15:00. Still taken.
    Bedtime: usually 19:30.
    Each day starts at 00:00.

    day         asleep  unknown
    2026-03-02    7h00     6h30
    2026-03-03   13h30     0h00
    2026-03-04   13h30     0h00
    2026-03-05   13h30     0h00
    2026-03-06   13h30     0h00
    2026-03-07    7h30    12h00
    2026-03-08    1h00    18h30
    2026-03-09    1h00    18h30
    2026-03-10    1h00    18h30
    2026-03-11    1h00    18h30
    2026-03-12    6h00     6h30
    2026-03-13   12h30     0h00
    2026-03-14   12h30     0h00
    2026-03-15    6h30    17h30

    """
  expect_output([("mum", lines)], "--text --start 0 --drop-after 3", expected)
}
