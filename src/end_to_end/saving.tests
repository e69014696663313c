// Which files -o replaces, and which it leaves alone.
import unicode
import server/scenarios { CommandResult, check_all_or_nothing, read_file, run_command, write_file }
import ../helpers { Childhood, notes_of }
import ../main { dad, daycare, table_from_five, with_notes }

table Form | option: Str {
  picture  | ""
  text     | "--text"
}

// Things that a person might keep in a file, some of which look like part of a chart.
table Jotting | words: Str {
  note        | "2026-03-02 asleep 19:30"
  bad_note    | "2026-03-02 1h30 nap"
  remark      | "2026-03-02 note fever"
  comment     | "# day         asleep  unknown"
  about_naps  | "Nap at gran's: asleep 13:00, woke 14:00."
  about_bed   | "Bedtime: late, after the party"
  dated       | "2026-03-02    1h30    15h30  teething"
  markup      | "<b>Robin</b> woke at 6"
}

fn expect_kept(contents: [u8], form: Form) {
  write_file("kept", contents)
  result = run_command("daycare {form.option} -o kept")
  expect (result.exit_code, result.stdout) == (2, "") and result.stderr.contains("kept")
  expect scenarios.read_file_bytes("kept") == contents
}

test "the notes are never overwritten" with scenarios {
  with_notes(() => {
    expect run_command("mum dad -o ./dad").exit_code == 2
    expect read_file("dad") == dad
  })
}

test "leaving out the chart's name, as in -o *.txt, loses no notes" with scenarios {
  with_notes(() => {
    write_file("dad.txt", "# Robin\n{daycare}")
    write_file("mum.txt", "2026-03-02 awake 17:00, asleep 19:30, woke 06:30\n")
    result = run_command("-o dad.txt mum.txt")
    expect (result.exit_code, result.stdout) == (2, "") and result.stderr.contains("dad.txt")
    expect read_file("dad.txt") == "# Robin\n{daycare}"
    expect run_command("dad.txt --text").stdout.ends_with("2026-03-02    1h30    15h30\n")
  })
}

test "a file of anything but a chart is never replaced" (
  jottings: List<Jotting>,
  rest: List<u8>,
  form: Form,
) with scenarios {
  contents = concat([jottings.map(line => "{line.words}\n").join(""), rest])
  if contents.is_empty() { return }
  with_notes(() => expect_kept(contents, form))
}

test "somebody else's picture is never replaced" with scenarios {
  drawing = "<svg xmlns=\"http://www.w3.org/2000/svg\">\n<text>Robin</text>\n</svg>\n"
  with_notes(() => expect_kept(drawing, each(Form.all)))
}

test "a chart to which somebody has added a line is never replaced" (
  jotting: Jotting,
  position: u8,
  saved: Form,
  form: Form,
) with scenarios {
  with_notes(() => {
    var lines = run_command("mum dad daycare {saved.option}").stdout.lines().map(line => "{line}\n")
    lines.insert(Int(position) % (lines.size + 1), "{jotting.words}\n")
    expect_kept(lines.join(""), form)
  })
}

test "a file that can't be read isn't replaced" with scenarios {
  with_notes(() => {
    scenarios.main_host().edit_disk(disk => { disk.denied = ["dad"] })
    result = run_command("daycare -o dad")
    expect result.exit_code == 2 and result.stderr.contains("dad")
    scenarios.main_host().edit_disk(disk => { disk.denied = [] })
    expect read_file("dad") == dad
  })
}

test "words that somebody typed beside a row are kept, until they're in the notes" with scenarios {
  with_notes(() => {
    write_file(
      "gran",
      "2026-03-02 note fever\n2026-03-03 note teething\n2026-03-03 slept 1pm-2pm\n",
    )
    typed = each("  teething", " teething", "\tteething", "  fever; teething")
    annotated = "{table_from_five}\n2026-03-02    1h30    15h30{typed}\n"
    write_file("chart", annotated)
    command = "daycare gran {each(Form.all).option} -o chart"
    expect run_command(command) == CommandResult {
      exit_code: 2,
      stderr: "sleepchart: --out would overwrite chart, which has words that aren't in the notes: "
        + "add '2026-03-02 note teething' to them, or delete the old chart\n",
    }

    expect read_file("chart") == annotated
    write_file("dad", "2026-03-02 note teething\n")
    expect run_command("dad {command}") == CommandResult {}
  })
}

test "a text with a remark that the notes no longer have is left as it was" with scenarios {
  with_notes(() => {
    saved = "{table_from_five}\n2026-03-02    1h30    22h30  fever; teething\n"
    write_file("mum", "2026-03-02 slept 12:30-14:00\n2026-03-02 note fever\n")
    write_file("chart", saved)
    result = run_command("mum --text -o chart")
    expect (result.exit_code, result.stdout) == (2, "") and result.stderr.contains("teething")
    expect read_file("chart") == saved
  })
}

test "words beside the first row are kept, though a byte order mark comes before it"
    with scenarios {
  annotated = "{table_from_five}\n\u{feff}2026-03-02    1h30    15h30  teething\n"
  with_notes(() => expect_kept(annotated, each(Form.all)))
}

test "any chart is replaced, by either form" (child: Childhood, saved: Form, form: Form)
    with scenarios {
  with_notes(() => {
    write_file("gran", notes_of(child))
    write_file("kept", "")
    expect run_command("gran --drop-after 3 {saved.option} -o kept").exit_code == 0
    expect run_command("daycare {form.option} -o kept") == CommandResult {}
    expect read_file("kept") == run_command("daycare {form.option}").stdout
  })
}

test "an empty file is replaced by a text, and that by a picture" with scenarios {
  with_notes(() => {
    write_file("gran", "2026-03-02 awake 17:00, asleep 19:30, woke 06:30\n")
    write_file("chart", "")
    expect run_command("gran --text -o chart") == CommandResult {}
    expect run_command("gran -o chart") == CommandResult {}
    expect read_file("chart") == run_command("gran").stdout
  })
}

test "a chart with remarks is replaced, week after week and in either form" with scenarios {
  with_notes(() => {
    write_file(
      "mum",
      "2026-03-02 woke 06:30, slept 12:30-14:00, slept 19:30-06:30\n2026-03-02 note fever\n",
    )
    write_file("dad", "2026-03-04 slept 12:30-14:00\n2026-03-04 note better today\n")
    write_file("gran", "2026-03-02 note cough\n2026-03-04 note teething\n")
    for command in ["mum --text", "mum dad", "mum dad --text", "mum dad gran --text"] {
      expect run_command("{command} -o chart").exit_code == 0
      expect read_file("chart") == run_command(command).stdout
    }
  })
}

test "a chart is replaced though its remarks look like parts of one" (typed: Text, saved: Form)
    with scenarios {
  awkward = [
    "</text></svg>",
    "<text x",
    "Each day starts at 05:00.",
    "a; b",
    ";",
    "a;",
    "; a;  b",
    "1h30\t2h00",
    "\u{1b}[0m\u{0}",
    "x" + unicode.first_graphemes(unicode.words(typed).join(" "), 39),
  ]
  with_notes(() => {
    write_file("gran", awkward.map(text => "2026-03-02 note {text}\n").join(""))
    for option in [saved.option, ""] {
      expect run_command("daycare gran {option} -o chart") == CommandResult {}
    }
  })
}

test "two runs can save the same chart at once" with scenarios {
  with_notes(() => scenarios.check_concurrent("daycare -o chart", "daycare --text -o chart"))
}

test "whatever fails, the saved chart is the old one or the new one" with scenarios {
  with_notes(() => check_all_or_nothing("daycare -o chart"))
}
