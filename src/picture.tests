import ./helpers { charted, on_day_zero }

test "each stretch is drawn at its time, and unknown time is hatched" {
  image = svg(charted(on_day_zero(["asleep 08:00, woke 10:00", "awake 09:00, until 11:00"])), "")
  for (x, width, fill) in [
    ("112.0", "36.0", "url(#unrecorded)"),
    ("148.0", "36.0", "#8d97bd"),
    ("184.0", "36.0", "url(#disputed)"),
    ("220.0", "36.0", "#fdf5df"),
    ("256.0", "720.0", "url(#unrecorded)"),
  ] {
    expect image.lines().any(line => {
      line.starts_with("<rect x=\"{x}\"")
        and line.contains("width=\"{width}\" height=\"11\" fill=\"{fill}\"")
    })
  }

  expect image.contains(">1h00<") and image.contains(">22h00<")
}

test "a long silence is one band" {
  image = svg(charted("2026-03-01 asleep 1pm, woke 2pm\n2062-03-01 asleep 1pm, woke 2pm"), "")
  expect image.contains("no notes for 13,148 days") and image.contains(">Mar 2062<")
}

test "the title can't add markup" {
  expect svg(charted(on_day_zero(["asleep 1pm, woke 2pm"])), "<b>&").contains("&lt;b&gt;&amp;")
}
