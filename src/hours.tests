import ./helpers { notes_in }

// The hours on each of the first days of 1970, which began on a Thursday.
fn timetable(text: Str, days: Size) -> List<Text> {
  usual = notes_in([text]).files[0].hours
  List.filled_by(days, day => stretches_on(usual, day).map(stretch => stretch.text()).join(" "))
}

test "weekdays agree with the calendar, also before 1970" {
  for day in -800..800 { expect Int(weekday_of(day)) + 1 == clock.date(day).weekday() }
}

test "hours apply on their own days, from the first date to the last" {
  (on, off) = ("08:00-12:00", "")
  expect timetable("hours fri-mon wed 8am-12pm", 7) == [off, on, on, on, on, off, on]
  expect timetable("hours mon-sun 8am-12pm from 1970-01-02 to 1970-01-03", 4) == [off, on, on, off]
}

test "lines that touch or overlap are one stretch" {
  text = """
    hours thu 13:01-14:00
    hours thu 12:00-13:00
    hours thu fri 09:00-10:00
    hours thu 08:00-12:00
    """
  expect timetable(text, 2) == ["08:00-13:00 13:01-14:00", "09:00-10:00"]
}
