import ./clock { Hour }
import ./helpers { Plan, afternoon, charted, diary, midday, morning, watched_days }

fn drawn(made: Chart) -> Text { draw(made, Layout(made.rows, 0)).into_text() }

const nap_a = "#e2703a"
const nap_b = "#1f9e89"

test "a merged nap has its bars, an outline for each miss, a curve and a note" {
  image = drawn(charted(diary(watched_days(10, [morning, afternoon]) + watched_days(9, [midday]))))
  expect image.count("height=\"11\" fill=\"{nap_a}\"") == 10
  expect image.count("height=\"11\" fill=\"{nap_b}\"") == 19
  expect image.count("rx=\"2\"") == 7
  expect image.count("<path") == 1
  expect image.contains(">Nap A merged into Nap B<")
}

test "a nap that no neighbor took in has no curve, and its note says just that it was dropped" {
  three_naps = watched_days(5, [(510, 60), (735, 90), (990, 30)])
  image = drawn(charted(diary(three_naps + watched_days(7, [(570, 90), (840, 90)]))))
  expect image.count("<path") == 0
  expect image.count("merged") == 0
  expect image.contains(">Nap C dropped<")
}

test "a nap's color doesn't cover its disputed minutes" {
  made = charted("1970-01-01 asleep 13:00, woke 15:00\n1970-01-01 woke 13:30, asleep 14:00")
  expect drawn(made).lines() == [
    `<rect x="328.0" y="0" width="18.0" height="11" fill="#8d97bd"/>`,
    `<rect x="364.0" y="0" width="36.0" height="11" fill="#8d97bd"/>`,
  ]
}

test "bedtime's line is broken where nights weren't recorded" {
  nights: List<Text> = List.filled(3, "asleep 19:00, woke 06:00")
  expect drawn(charted(diary(nights + List.filled(5, "") + nights))).count(bedtime_color) == 4
}

test "the hour at which rows start changes no finding" (plans: List<Plan>, start: Hour) {
  text =
    diary(watched_days(3, [morning, afternoon]) + plans.first_items(20).map(plan => plan.line()))
  made = charted(text, start, drop_after: 3)
  expect made.stories == charted(text, start: none, drop_after: 3).stories
  expect drawn(made).contains(nap_b)
}

test "a possible nap is left in the night's color, with no outline" {
  usual = watched_days(3, [(18 * 60 + 30, 40)])
  near_night = "awake 06:00, asleep 18:30, woke 19:10, asleep 20:00, woke 23:59"
  image = drawn(charted(diary(usual + List.filled(7, near_night))))
  expect image.count("height=\"11\" fill=\"{nap_a}\"") == 3
  expect image.count("height=\"11\" fill=\"{one_off_color}\"") == 3
  expect image.count("rx=\"2\"") == 0
}
