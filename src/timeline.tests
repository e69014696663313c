fn asleep(start: Int, end: Int) -> Report { Report { span: Span { start, end }, is_asleep: true } }
fn awake(start: Int, end: Int) -> Report { Report { span: Span { start, end }, is_asleep: false } }

test "a minute that two people report asleep counts once" {
  states = merge([asleep(600, 660), asleep(630, 690)]).day_from(0)
  expect states.count(state => state == :asleep) == 90
}

test "a disagreement stays unknown, even if it's two against one" {
  timeline = merge([asleep(0, 20), awake(10, 30), asleep(0, 20)])
  expect [9, 10, 19, 20, 30].map(minute => timeline.at(minute))
    == [:asleep, :disputed, :disputed, :awake, :unrecorded]
}

test "a night is on both of its days" {
  timeline = merge([asleep(5000, 5001), asleep(-240, 360)])
  expect timeline.recorded_days() == [-1, 0, 3]
  expect timeline.day_from(-720).count(state => state == :asleep) == 600
}

test "usual hours fill only the minutes that have no report" {
  timeline = merge([asleep(10, 30), awake(20, 40)], [Span { start: 0, end: 50 }])
  expect [-1, 0, 10, 20, 30, 49, 50].map(minute => timeline.at(minute))
    == [:unrecorded, :filled, :asleep, :disputed, :awake, :filled, :unrecorded]
}
