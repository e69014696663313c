# sleepchart

Parents and carers each jot down when a child sleeps, and nobody's notes are complete. sleepchart merges them into one chart, with a row for each day. It shows how bedtime drifts, and when a nap is being dropped.

To try it, save these lines as `mum.txt` in this folder:

    2026-03-02 awake 17:00, asleep 19:30, woke 06:30, until 08:30
    2026-03-03 awake 17:00, asleep 19:40, woke 06:20, until 08:30

Save these as `daycare.txt`:

    2026-03-02 awake 08:30, slept 12:30-14:00, until 17:00
    2026-03-03 awake 08:30, slept 12:40-14:00, until 17:00
    2026-03-04 slept 12:30-14:10

Build the program once with `stet build`, and then run it:

    tmp/main mum.txt daycare.txt --text

It prints what it found, and each day's totals:

    Nap A: usually 12:30-14:00. Still taken.
    Bedtime: usually 19:35.
    Each day starts at 07:00.

    day         asleep  unknown
    2026-03-02   12h30     1h30
    2026-03-03   12h00     0h00
    2026-03-04    1h40    20h50

Time is unknown if nobody recorded it, or if the notes disagree about it. A minute that two people report asleep counts once.

Without `--text` you get a picture, which any web browser can open. This draws one from the made-up notes in examples/, in which a child goes from three naps to one:

    tmp/main examples/*.txt --title "Robin's sleep" -o tmp/chart.svg

## Writing notes

Each person keeps a file. A line is a date, and then what that person saw, in order. Times can be written as `19:30` or `7:30pm`, and anything after a `#` is a comment.

| Word | Meaning |
|-|-|
| `asleep` | The child fell asleep. |
| `woke` | The child woke up. |
| `awake` | The child was already awake, as when you take over. |
| `until` | You left, and nothing had changed. |
| `slept` | `slept 12:30-14:00` is short for `asleep 12:30, woke 14:00`. |

- **A line says that you were there between its entries.** `woke 06:30, asleep 19:30` says that there was no nap, so write `until` when you leave, or start a new line. Time between lines is unknown, unless usual hours fill it.
- The date is that of the line's first entry. A line may run on past midnight.
- One person can note the falling asleep and another the waking, up to 14 hours later. If nobody noted the other end, you get a warning and the time stays unknown.
- After a falling asleep from 07:00 to 17:59, that limit is only four hours. So **a night that starts before 18:00 needs one line,** as in `slept 17:30-06:00`.
- On a line that uses am or pm, a time from 10:00 to 12:59 needs one too if it would otherwise be 12 hours or more from the entry beside it. So `asleep 7:30pm, woke 11:30` is refused, and `asleep 12:30, woke 2pm` is fine.
- Each time in a range stands alone, so write `1pm-2pm`, and not `1-2pm`. A range may have an en dash, or spaces around its dash.

### Usual hours

If you have the child at the same times each week, give those hours once. Then you need note only the sleeps, and the rest of your hours are filled in as awake.

    hours mon-fri 08:00-16:30
    hours sat, sun 9am-1pm from 2026-03-07 to 2026-06-28
    2026-03-02 slept 09:30-10:15, slept 12:30-14:00
    2026-03-03 no naps
    2026-03-04 slept 09:30-10:15, until 12:00   # went home early

An `hours` line applies to its own file, wherever it stands. It has days or ranges of days, such as `fri-mon`, and then one range of times that ends later on the same day. It may end with `from DATE`, `to DATE`, or both in that order, and those dates are included. Several lines can apply to one date, and hours that touch or overlap make one *stretch*.

**Your hours count only on a day when you note a nap inside them, or write `no naps`.** A nap is *inside* your hours if it lies wholly within one stretch, and within 07:00-19:00. Both of its ends have to be on one of your lines.

On such a day, each minute of your hours that has no notes is awake, with two exceptions:

- **The child may have been asleep.** Nothing is filled from anybody's `asleep` to the next event, or from anybody's `woke` back to the previous one, for up to 14 hours. An *event* is an `asleep`, `woke` or `awake` in any file.
- **You were away.** That's from your `until` to your next entry, and from your `awake` back to your previous one. Each stretch is judged alone, by your entries from its start to just before its end. Somebody else's hours may still fill that time.

An entry at the same minute is neither next nor previous. Filled minutes count as awake in every total and finding, and the picture gives them a deeper shade.

`no naps` has a line to itself, and needs hours on that date in its own file. If anybody reports an unbroken sleep that's inside those hours, the notes disagree about it. But if you were away for any minute of that sleep, all of it stands. `no naps` isn't an event, so it ends no sleep.

### Remarks

To see on the chart why a day went wrong, put a remark in anybody's file:

    2026-03-03 note fever
    2026-03-04 note At Gran's, in the travel cot   # a comment isn't shown

A remark has a line to itself, with `note` straight after the date. It can have 1 to 40 characters in any language. It's shown as you typed it, without any spaces and commas at its ends.

It goes after the totals of its date's row, and the picture grows wider if it needs to. Several remarks on one row are sorted and joined by `; `, and repeats are shown once. A remark changes no minute, total or finding, and adds no row. If its date has no row, you get a warning and the chart is made without it.

## Running it

Give it everybody's files, in any order, and any of these options:

| Option | What it does |
|-|-|
| `--text` | Writes the findings and totals as text, in place of the SVG picture. |
| `-o FILE` | Saves the chart, in place of printing it. |
| `--title TEXT` | Sets the picture's heading. |
| `--start HOUR` | Starts the rows at this hour, and not at the one that cuts through the fewest sleeps. |
| `--drop-after N` | Calls a nap dropped after N days, from 3 to 30, in place of seven. |

It exits with 1 for bad notes, 2 for a bad option or file, and 3 if the output can't be written.

**So that it won't save over your notes, `-o` replaces an ordinary file only if it's empty or holds a chart,** as a picture or as text. That goes for a file that you reach by a link, too. Otherwise it exits with 2 and leaves the file alone.

It knows a chart by the shape of every line, so a chart to which you've added a line of notes is left alone. So is a text that has words beside a row which aren't among that day's remarks. If you reword or remove a remark, delete the old text first.

## Reading the chart

### Letters and colors

A nap that's been seen three times gets a letter and one of eight colors. The letter is on or beside its first bar and its last.

A nap's *period* runs from its first bar to its last bar or dashed outline. Naps whose periods share a day have different colors, so long as no day is in more than eight periods.

### Naps and nights

A break of up to 15 minutes doesn't split a sleep, and nor does time that the notes disagree about. So a nap that's as close as that to the night is part of the night.

A sleep that lies within 07:00-19:00 is a nap, however near the night it is. Any other sleep is a nap if it fits a nap's hours and length, and is at least an hour from the night. It fits if it lies within 06:00-21:00, and lasts at most 90 minutes if it starts from 18:00. The night counts for this even if it's disputed, or only one end of it was noted.

All other sleep is drawn as night, and may be taken for bedtime. But the notes can't tell some of it from a nap. These sleeps are *possible naps*:

- One that fits a nap's hours and length, but is less than an hour from the night.
- One that fits, but that you leave with `until` in the evening. It's a nap only if a later note shows that it ended in time.
- Any other that lasts at most three hours, and is at least an hour from every other sleep.

### When a nap is dropped

A nap with a letter is called dropped once seven days count against it, within 60 days of when it was last seen. A day counts if all four of these hold:

1. At least 8 of the hours from 07:00 to 19:00 are known.
2. At most 10 minutes are unknown from an hour before the nap's usual time to an hour after.
3. The notes show that the nap hasn't just moved to another time.
4. No possible nap shares a minute with its usual time.

Those days are drawn with a dashed outline where the nap would have been. Other days don't count, toward its fading or its being dropped, and don't start the count again. A nap's time is *watched* on a day that meets the second and fourth conditions.

So a nap isn't dropped for slipping past 21:00, or to before 06:00. If there's a possible nap at its time every day, the chart says just when it was last seen. It is dropped if the night itself moves over its usual time.

### Gone, or only moved

The notes can meet the third condition in two ways.

**The child had fewer naps.** The day has fewer than one of the last five days that had this nap. Gaps in the notes don't tip that comparison. A lettered nap that nobody watched on the earlier day counts as taken then, if the two naps have ever been seen on the same day. A nap whose time is unknown on the later day is left out.

**It was the other naps' turn,** as when a child naps in the morning on some days and in the afternoon on others. The day has fewer naps than some earlier day that had this one, and each of them is known to be a different nap. A nap is known to be different if the two have been seen on the same day, and it already had its letter when this one was last seen.

### When a nap is called merged

A dropped nap has merged into the nap before or after it, if that neighbor moved at least 45 minutes toward it and grew by at least 15. If both neighbors did, it's the one that moved further. If neither did, the nap is just dropped.

This compares the neighbor's usual time on the dropped nap's last five days with its usual time on the days that counted against that nap. The neighbor has to be seen on at least half of each set of days.

Two naps aren't neighbors if a third with a letter came between them, even one that's dropped too. That goes for the dropped nap's last five days, and each later day until the drop is confirmed. On a day when a nap wasn't seen, its usual time stands in. For the third nap, that holds from its first sighting to its last, and for up to 60 days more while nobody has watched its usual time.

### Two naps that become one

One nap whose time varies could look like two. So two naps with letters are taken for one if the middles of their usual times are within three hours, and the last seven days that could tell each had just one of them. A day can tell if it has both naps, or has one and watches the other's time. A day with both starts the count again.

**The nap that had most of those seven days then takes the other's naps,** and the other is dropped or merged in the usual way. It takes a nap only on a day when it has none itself, its own time is watched, and no third nap lies between.

### Bedtime

Bedtime is the first minute of the night's sleep that the notes agree on. A night has none if they disagree about more than 30 minutes in all from 18:00 up to then. That night is left out of the bedtime line, and no later sleep stands in for it.

## Limits

- With usual hours, a nap that you forget, on a day when you note another, looks like a nap not taken.
- Leaving early doesn't stop a later stretch of hours from being filled.
- After an evening that nobody noted, a later sleep can be taken for bedtime. "Lately" means the last bedtimes noted, however old.
- A line with no am or pm is read on the 24-hour clock, so `asleep 19:30, woke 11:30` is 16 hours of sleep.
- A nap is only "last seen", and not dropped, if it was never seen on the same day as the nap that's left, or if the hour on each side of it isn't watched.
- A turn that's long enough to drop a nap ends the turns. If that nap comes back it has a new letter, and the other isn't dropped for it, since it may only have moved.
- When two naps become one, the notes can't settle which really went, or when, so the letter and the dates are only the rule's choice. One nap whose time varies by about three hours or more can still be shown as two.
- Daily disagreement near a nap's time, or a two-month break in the notes, can keep it from being dropped.
- A nap that moved by over three hours can be called dropped when the notes stop early.
- A nap that slips outside a nap's hours is only a possible nap, so it's drawn as night and may be taken for bedtime.
- Clock changes aren't understood. Times are as the wall clock showed them, so that night's total is an hour out.
- A mistyped year can become the end of the notes.
- `-o` can miss words that you add to a finding, or to a picture as a tag or within one, and those are then lost. Nor can it see a change that another program makes in the instant before the save.

## What's proved, and what's only tested

A rule that's *proved* has been checked by the compiler for all possible notes. One that's *tested* has been tried on examples, many of them generated. The proofs cover every run that finishes: where an index or a sum isn't proved safe, it's checked as the program runs, and a failure stops it.

### Reading the notes

It's proved that each line with more than a comment on it is either kept or listed as bad. Splitting a file into lines, understanding each line, and stopping to point out the bad ones are only tested. The proofs below start from the lines as they were read.

### Asleep, awake or unknown

These are proved of each minute, before usual hours and `no naps` are applied:

- It's asleep only if one line has the child asleep across it, or it lies between a falling asleep and a waking at most 14 hours apart, or four if the falling asleep is from 07:00 to 17:59. No line may have the child awake then, and nobody may have seen the child awake since the last falling asleep.
- It's awake only if one line has the child awake across it, no line has the child asleep, and nobody has noted a falling asleep since the child was last seen awake. Every other minute is unknown.
- Sleep that's noted on two lines isn't lost. All the time from a falling asleep to a waking within those limits is asleep, if no other event was noted between them and no line has the child awake.
- It has exactly the state that the rules for joining and disputing, here and in NOTES.md, give it. Repeating or reordering lines changes no minute.

The warnings are only tested.

### Usual hours and `no naps`

These are proved:

- They change a minute in just two ways. One with no notes may become awake. One that's asleep may become disputed, but only from 07:00 to 19:00, in the hours of somebody who wrote `no naps` that day and wasn't away for any minute of that sleep.
- A minute is filled only if it's in the hours of somebody who that day wrote `no naps`, or both ends of a sleep inside them.
- No minute is filled in the 14 hours after a falling asleep, or before a waking, unless another event comes between.

It's only tested that they fill and dispute all that they should, and that nothing is filled while you're away. It's also only tested that `no naps` spares a sleep that's partly outside the hours, that hours change no bedtime, and that the order of these lines doesn't matter.

### The rows

It's proved that each minute that's asleep, awake, filled or disputed is in exactly one row, with that state. A row's totals count each minute once, and splitting it into bars changes no minute.

It's also proved that, unless you choose the hour at which rows start, no other hour cuts through fewer sleeps. An hour cuts a sleep on each day when the minutes on both sides of it are asleep or disputed.

The date that a row is named for, and which days without notes get a row, are only tested.

### The naps

A *track* is the naps from different days that the chart takes for the same one. These are proved, once each day's naps and possible naps have been found:

- Every nap is on exactly one track, and no track has two on one day.
- A nap with a letter is called dropped exactly when enough days meet the four conditions. The date is that of the day which made them enough, and is at least that many days after every sighting. Working out its usual time, which other naps the child had on its last five days, and which days were other naps' turns, is only tested.
- A nap isn't found to merge into another if a third with a letter was seen between them on one of its last five days that had both. The other rules for merging are only tested, and so is that real merges are found.

**It isn't proved that a nap is put on the right track,** and every finding about naps depends on that. The matching is proved only to keep the naps and the tracks in the order that it's given them, and it's only tested that it finds the best match.

Telling naps from nights, which tracks get a letter, and fading are only tested. It's also only tested that two close naps become one, that a nap which is given up by turns is dropped, that an only nap isn't dropped for moving, and that the order of the lines changes no finding.

### Colors, bedtime and remarks

It's proved that two naps whose periods share a day get different colors from the list of eight, unless the later one began on a day that's in more than eight periods. The first eight letters take the colors in order. Finding the periods, and that the colors look different, are only tested.

It's proved that no bedtime is given after more than 30 disputed minutes since 18:00. Which sleep is bedtime, that the other nights keep theirs, and the line through them are only tested.

It's proved that each row is given all the remarks of the date that it's named for, and no others. Those with no such row are exactly the ones listed for a warning, and putting remarks on the chart changes no row, total or finding. It's only tested that joining the notes ignores them, and that they're sorted, printed, drawn and warned about as described. Their room in the picture is a generous estimate, since your fonts aren't known.

### Saving, the picture and the text

It's proved that no file is changed except by saving the chart, and that only after the file has passed the check for `-o`. The check itself, which tells a chart from notes, is only tested.

**The picture and the text are only tested.** The tests read the picture back by its own legend, axis and dates, for generated children at any start hour. They check each minute's color, the totals, the letters, and the lines along each track and bedtime. They also check that the outlines, merge lines and margin notes agree with the text.

Other tests chart eighteen years of three people's notes, which takes under a second.

## Working on it

NOTES.md has the rules that must always hold, and the finer ones that this page leaves out. `stet prove` checks the proofs, and `stet test --scripts` runs the tests. A module's tests are beside it, and those of the whole command are in src/end_to_end/, by subject.

The notes pass through these modules in src/, in this order:

| Job | Modules |
|-|-|
| Read the lines. | notes, reading/ |
| Give each minute a state. | joining, filling, timeline |
| Find the rows, naps and bedtimes. | chart, rows, sleeps, days, bedtime |
| Follow each nap from day to day. | tracks, placing, gone_or_moved |
| Say what became of each nap. | dropping, fates |
| Print, draw and save the chart. | summary, picture, saved |
