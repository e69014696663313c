# sleepchart

Merges several people's patchy notes of a child's sleep into one SVG chart, with a row for each day. It follows each nap as it drifts, shows naps fading, merging or being dropped, traces bedtime, and puts daily totals in the margin.

Build it with `stet build`, and try it on the made-up notes in examples/:

    tmp/main examples/*.txt --title "Robin's sleep" -o tmp/chart.svg
    tmp/main examples/*.txt --text

The first saves the picture, which is printed if there's no `-o`. The second prints the findings and the totals as text. `--start HOUR` chooses where the rows start, and `--drop-after N` how many days it takes to drop a nap. It exits with 1 for bad notes, 2 for a bad option or file, and 3 if the output can't be written.

`-o` replaces an ordinary file only if it's empty or holds a chart, in either form, and that goes through links too. Otherwise it exits with 2 and leaves the file alone. **A chart is known by the shape of its lines, from first to last.** A picture is one `<svg>` with this program's `unrecorded` and `disputed` patterns, and only tags on each line but the title's. A text is the findings, and then the table of totals. So once you add a line of notes to a chart, it isn't replaced, though words changed within a finding or a tag may go unnoticed.

A text is also left alone if a row has words that aren't among that day's remarks in the notes, since somebody may have typed them there. Adding to your notes never causes that, but if you reword or remove a remark, delete the old text first.

## Writing notes

Each person keeps a file. A line is a date, and then what they saw, in order:

    2026-03-02 woke 06:30, until 08:30, awake 17:00, asleep 19:30   # mum
    2026-03-02 awake 08:30, asleep 12:30, woke 14:00, until 17:00   # daycare
    2026-03-03 woke 2am, asleep 2:20am, woke 6:40am                 # dad

| Word | Means |
|-|-|
| `asleep` | The child fell asleep. |
| `woke` | The child woke up. |
| `awake` | The child was already awake, as when you take over. |
| `until` | You left, and nothing had changed. |
| `slept` | `slept 12:30-14:00` is short for `asleep 12:30, woke 14:00`. |

- **A line says that you were there between its entries.** `woke 06:30, asleep 19:30` says that there was no nap, so write `until` when you leave, or start a new line. Time between lines is unknown, unless usual hours fill it.
- One person can note the falling asleep and another the waking, up to 14 hours later. If nobody noted the other end, you get a warning and the time stays unknown.
- After a falling asleep from 07:00 to 17:59, that's only four hours. So **a night that starts before 18:00 needs one line,** as in `slept 17:30-06:00`.
- The date is that of the line's first entry. A line may run on past midnight.
- On a line that uses am or pm, a time from 10:00 to 12:59 needs one too if it would otherwise be 12 hours or more from the entry before or after it. So `asleep 7:30pm, woke 11:30` is refused, and `asleep 12:30, woke 2pm` is good.
- Each time in a range stands alone, so write `1pm-2pm`, and not `1-2pm`. Any range may have an en dash, or spaces around its dash.

### Usual hours

Give your usual hours once, and then you need note only the sleeps:

    hours mon-fri 08:00-16:30
    hours sat, sun 9am-1pm from 2026-03-07 to 2026-06-28
    2026-03-02 slept 09:30-10:15, slept 12:30-14:00
    2026-03-03 no naps
    2026-03-04 slept 09:30-10:15, until 12:00   # went home early

An `hours` line says that you usually have the child then, and note every sleep. It applies to its own file, wherever it stands. It takes days or ranges of them, which may wrap, as `fri-mon` does, and then one range of times that ends later on the same day. It may end with `from DATE`, `to DATE`, or both in that order, and both dates are included. Your hours on a date are all your lines that match it, and those that touch or overlap are one stretch.

A sleep is *inside* your hours if it lies wholly within one stretch, and within 07:00-19:00. **Your hours count on a date only if you write `no naps`, or one of your lines has both ends of a sleep inside them.** Then each of their minutes that has no notes is awake, except:

- After anybody's `asleep` up to the next event, and before anybody's `woke` back to the previous one, for at most 14 hours. Events are `asleep`, `woke` and `awake`, in any file.
- After your own `until` up to your next entry, and before your own `awake` back to your previous one, since you left early or came late. This looks at one stretch alone, and at your entries from its start to just before its end. Somebody else's hours may still fill those minutes.

"Next" and "previous" mean at a different minute. Filled minutes count as awake in the totals and for every finding. The picture gives them a deeper shade, "awake: usual hours".

`no naps` is a whole line, and needs hours on that date in its own file. It disputes each unbroken run of sleep that anybody reports, if that run is inside those hours. But it spares the whole run if you were away for any minute of it: after your own `until`, or before your own `awake`, as above. It's no event, so it ends no sleep.

### Remarks

To see on the chart why a day went wrong, put a remark on it, in anybody's file:

    2026-03-03 note fever
    2026-03-04 note At Gran's, in the travel cot   # a comment isn't shown

That's a whole line, with `note` straight after the date. The remark is the rest of it, up to any comment, without the spaces and commas at its ends. It has 1 to 40 characters in any language, and is kept as typed.

It goes on the row that's named for its date: after the totals in the text, and in the right margin of the picture, which grows wider if it needs to. Several on one row are sorted and joined by `; `, and repeats are shown once. A remark changes no minute, total or finding, and adds no row. If its date has no row, you get a warning and the chart is made without it.

## Letters and colors

A nap that's been seen three times gets a letter and one of eight colors. Its period runs from its first sighting to its last sighting or dashed outline. Two naps whose periods share a day have different colors, so long as no day is in more than eight periods. Past that, colors may repeat.

The picture shows the letter at the nap's first bar and its last: on the bar if it fits, and otherwise just beside it.

## When a nap is dropped

A nap with a letter is called dropped after seven days that each meet all of these, within 60 days of when it was last seen:

- At least 8 of the hours from 07:00 to 19:00 are known.
- At most 10 minutes are unknown from an hour before its usual time to an hour after.
- The child had fewer naps than the most on its last five days. Patchy notes don't lower that: a lettered nap that nobody watched on one of those days counts as taken then, if the two have ever been seen on the same day. Nor do they make this day look short: another nap is left out of the comparison if its time is unknown now. For naps that are taken by turns, an earlier day of this nap's will do in place of the last five. Then each nap now has to be another that has been seen on the same day as this one, and had its letter by the time this one was last seen.
- No possible nap, as described below, shares a minute with its usual time.

Those days are drawn as dashed outlines. Other days neither count nor start the count again.

### Two naps that become one

Two naps with letters are taken for one if the middles of their usual times are within three hours, and the last seven days that could tell each had just one of them. A day can tell if it has both, or has one and watches the other's time, by the second and fourth conditions above. **The one that had most of those seven days then takes the other's naps,** and the other is dropped or merged in the usual way. It takes a nap only on a day that watches its own time, when it has none itself and no third nap lies between. A day with both naps starts the count again.

The notes can't settle which of the two really went, or when, so the letter and the dates are only this rule's choice. One nap whose time varies by about three hours or more can still be shown as two.

### Sleep near the night

A sleep that starts at or after 07:00 and ends by 19:00 that day is a nap, however near the night's sleep it is. A break of up to 15 minutes, or a dispute, doesn't split a sleep, so a nap that's as close as that is part of the night.

Other sleeps can fit a nap's hours and length too: from 06:00 to 21:00, and at most 90 minutes if they start from 18:00. If one is less than an hour from the night's sleep, **the notes can't tell it from a nap.** Such a *possible nap* is drawn as night, and may be taken for bedtime. If it shares a minute or more with a nap's usual time, that day has no dashed outline for the nap, and is no step toward its fading or being dropped. Nor does it start the count again, so if it happens every day the chart says just when the nap was last seen. The 60 days still run from then.

The night counts for this even if it's disputed, or only one end of it was noted. An evening sleep that you leave with `until` is a possible nap too, unless a later note shows that it ended in time to be a nap.

Any other sleep that's drawn as night is a possible nap as well, if it lasts at most three hours and is at least an hour from every other sleep. So a nap isn't dropped for slipping past 21:00, or to before 06:00.

A nap is still dropped when the night itself moves over its usual time.

## When a nap is called merged

A dropped nap has merged into a neighbor, earlier or later, that moved at least 45 minutes toward it and grew by at least 15. That compares the neighbor's usual time on the dropped nap's last five days with its usual time on the days that counted against it, and it has to be seen on at least half of each. If both neighbors did, it's the one that moved further. If neither did, the nap is just dropped, with no merge in the picture.

Two naps aren't neighbors if a third with a letter came between them on any of the dropped nap's last five days, even if that one is dropped too. Nor are they if one came between them after that, up to the day that confirmed the drop. A one-off between them doesn't matter.

On a day when a nap wasn't seen, its usual time stands in. For the third nap, that holds from its first sighting to its last, and for up to 60 days more while nobody has watched its usual time.

## Bedtime

Bedtime is the first agreed minute of the night's sleep. A night has none if the notes disagree about more than 30 minutes in all from 18:00 up to then. It's then left out of the bedtime line, and no later sleep stands in for it.

## Limits

- With usual hours, a nap that you forget, on a day when you note another, looks like a nap not taken.
- Leaving early doesn't stop a later stretch of hours from being filled.
- After an evening that nobody noted, a later sleep can be taken for bedtime. "Lately" means the last bedtimes noted, however old.
- A line with no am or pm is read on the 24-hour clock, so `asleep 19:30, woke 11:30` is 16 hours of sleep.
- A nap isn't dropped if it was never seen on the same day as the nap that's left, or if the hour on each side of it isn't watched.
- A turn that's long enough to drop a nap ends the turns. If that nap comes back it has a new letter, and the other isn't dropped for it, since it may only have moved.
- Daily disagreement near a nap's time, or a two-month break in the notes, can keep it from being dropped.
- A nap that moved by over three hours can be called dropped when the notes stop early.
- A nap that slips outside a nap's hours is only a possible nap, so it's drawn as night and may be taken for bedtime.
- Clock changes aren't understood. Times are as the wall clock showed them, so that night's total is an hour out.
- A mistyped year can become the end of the notes.

## What's proved, and what's tested

These are proved, for every run that doesn't stop at a run-time check.

**From the lines to each minute,** once the words and times have been read, and before usual hours and `no naps` are applied:

- A minute is asleep only if one line has the child asleep across it, or it lies between a falling asleep and a waking at most 14 hours apart, or four if the falling asleep is from 07:00 to 17:59. No line may have the child awake then, and nobody may have seen the child awake since the last falling asleep.
- A minute is awake only if one line has the child awake across it, no line has the child asleep, and nobody has noted a falling asleep since the child was last seen awake. Every other minute is unknown.
- Sleep that's noted on two lines isn't lost. All the time from a falling asleep to a waking within those limits is asleep, if no other event was noted between them and no line has the child awake.
- Each minute has exactly the state that the rules for joining and disputing in NOTES.md give it. Repeating or reordering lines changes no minute.
- Each line that has more than a comment is either kept or listed as bad. Splitting a file into lines, understanding each, and stopping to point out the bad ones are only tested.

**Usual hours and `no naps`,** once their lines have been read:

- They change a minute in just two ways. One with no notes may become awake. One that's asleep may become disputed, but only from 07:00 to 19:00, in the hours of somebody who wrote `no naps` that day, and who wasn't away for any minute of that run of sleep.
- A minute is filled only if it's in the hours of somebody who that day wrote `no naps`, or both ends of a sleep inside them.
- No minute is filled in the 14 hours after a falling asleep, or before a waking, unless another event comes between.

It's only tested that they fill and dispute all that they should, that `no naps` spares a sleep that's partly outside the hours, that nothing is filled after you leave early or before you come late, that hours change no bedtime, and that the order of these lines doesn't matter.

**The rows:**

- Each minute that's asleep, awake, filled or disputed is in exactly one row, with that state. A row's totals count each minute once, and splitting it into bars changes no minute. That a row is named for the right date is only tested.
- Unless you choose the hour, no other cuts through fewer sleeps. An hour cuts a sleep on each day when the minutes on both sides of it are asleep or disputed.

**The naps,** once each day's naps and possible naps have been found. A *track* is the naps from different days that the chart takes for the same one.

- Every nap is on exactly one track, and no track has two on one day.
- A nap with a letter is called dropped exactly when enough days meet the four conditions above. The date is that of the day which made them enough, and is at least that many days after every sighting. Working out its usual time, which other naps the child had on its last five days, and which days were other naps' turns, is only tested.
- A nap isn't found to merge into another if a third with a letter was seen between them on one of its last five days that had both. The other rules for merging are only tested, and so is that real merges are found.

**It isn't proved that a nap is put on the right track,** and every finding about naps depends on that. The matching is proved only to keep the naps and the tracks in the order that it's given them. It's only tested that two close naps become one, that a nap which is given up by turns is dropped, and that an only nap isn't dropped for moving.

**Colors,** once each nap's period has been found: two naps that share a day get different colors from the list of eight, unless the later one began on a day that's in more than eight periods. The first eight letters take the colors in order. Finding the periods, and that the colors look different, are only tested.

**Bedtime:** none is given after more than 30 disputed minutes since 18:00. Which sleep is bedtime, that the other nights keep theirs, and the line through them are only tested.

**Remarks,** once their lines have been read: each row is given all the remarks of the date that it's named for, and no others. Those with no such row are exactly the ones listed for a warning. Putting them on the chart changes no row, total or finding. It's only tested that joining the notes ignores them, and that they're sorted, printed, drawn and warned about as described. Their room in the picture is a generous estimate, since your fonts aren't known.

**Saving:** no file is changed but by saving the chart, and that only after the file has passed the check for `-o`. The check itself, which tells a chart from notes, is only tested. It can miss words that you add to a finding, or to a picture as a new tag, and those are then lost. Nor can it see a change that another program makes in the instant before the save.

**The picture and the text are only tested.** The tests read the SVG back by its own legend, axis and dates, for generated children at any start hour. They check each minute's color, the totals, the letters and the lines along each track and bedtime, and that the outlines, merge lines and margin notes agree with the text.

Also only tested: the warnings, which days without notes get a row, telling naps from nights, that the matching is the best one, which tracks get a letter, fading, and that the order of the lines changes no finding. Indexes and arithmetic that aren't proved safe are checked at run time. Eighteen years of three people's notes take under a second.
