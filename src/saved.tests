import ./helpers { charted }
import ./picture

fn is_chart(contents: [u8]) -> Bool { parse_chart(contents) is not none }

test "a picture is a chart whatever its title" (title: Text) {
  made = charted("2026-03-02 asleep 1pm, woke 2pm")
  expect is_chart(picture.svg(made, each(title, "", "\nRobin\n\n", "</text>\n</svg>\n")))
}

test "a text is a chart at either end of the calendar" {
  date = each("0001-01-01", "9998-12-31")
  expect is_chart(summary.text(charted("{date} asleep 1am, woke 11pm")))
}

// These were saved by earlier versions, so they aren't to be brought up to date.
const old_picture: [u8] = embed "../test/old/chart.svg"
const old_text: [u8] = embed "../test/old/chart.txt"

test "charts that were saved before there was a check are charts" {
  first_text =
    "Each day starts at 05:00.\n\nday         asleep  unknown\n2026-03-02    1h30    15h30\n"
  for contents in [old_picture, old_text, first_text.bytes] {
    expect has_a_known_opening(contents[..opening_size]) and is_chart(contents)
  }
}

test "two charts with notes between them aren't a chart" {
  chart = each(old_picture, old_text)
  expect not is_chart(concat([chart, "2026-03-02 asleep 19:30\n", chart]))
}
