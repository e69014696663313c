# Notes

## Rules that must always hold
1. A minute that several of us report asleep counts once, and no sleep that we agree on is lost.
2. Time that nobody recorded, or that our notes disagree about, is unknown. It's never shown as asleep or awake. Time that somebody's usual hours fill counts as recorded.
3. A nap is called dropped only after several well-recorded days without it. Time that nobody wrote about never counts against it. Nor does a day with a nap-like sleep at its usual time, just because the night was near or that sleep was outside a nap's hours. A nap that really has gone is still called dropped, even if it was given up by turns. A child's only nap isn't dropped just for moving.
4. The rows start at an hour that cuts through as few sleeps as any other.
5. Every nap is on exactly one track, and no track has two naps on one day.
6. The order of the files and of their lines, and notes that are given twice, make no difference.
7. A line that can't be understood is pointed out. It's never skipped or guessed at.
8. A nap is never said or drawn to merge across another regular nap. Two neighbors that really become one are still called merged.
9. Saving a chart never destroys anybody's notes.
10. A bedtime is never given after more than half an hour of evening that our notes disagree about.
11. Up to eight naps that are taken in the same period never share a color.
12. Usual hours only turn time with no notes into time awake, so they never change a minute that's asleep or disputed, or a bedtime. They add nothing on a day when their writer wrote neither a nap nor `no naps`, so they can't help to drop a nap then. They add nothing in the 14 hours after a falling asleep, or before a waking, unless another event comes between.
13. Unlike usual hours, `no naps` can add a dispute, but never to a sleep during which its writer was away.
14. Every remark is either shown on its day's row, or warned about. It changes no minute, total or finding, and adds no row.
15. A falling asleep from 07:00 to 17:59 is never joined to a separately noted waking over four hours later.

## Other rules
A *regular* nap is one with a letter, and a *one-off* is one without.

Reading:
- A line, and so a comment, ends at any of Unicode's line breaks, such as a CR alone.
- Words may be in any case, and commas are optional. `6:40` is refused, since it could be morning or evening. Years run from 0001 to 9998. A date's dashes can't be en dashes, or have spaces around them.
- A time that's earlier than the one before it on its line is on the next day. It's refused as out of order if that makes it 18 or more hours later, or if the two are equal. So "woke 01:50, asleep 01:10" is refused even as the clocks go back.
- If a line that uses am or pm is out of order beside a time from 10:00 to 12:59 that has neither, as in "asleep 11:30, woke 6am", the message gives both possible causes. An am or pm in a comment doesn't count.
- The rules for times and years hold on an `hours` line too, so `10:00-10pm` and `to 9999-12-31` are refused. `mon-mon` is just Monday.
- One bad line stops the chart. A bad `hours` line gives no hours, so a `no naps` that needed it is pointed out too.

Joining and disputing:
- `awake` straight after `asleep` on a line ends that sleep. Two `asleep`s in a row, or a `woke` with no `asleep` just before it, mean that an event was missed, so the line says nothing of the time between. Leaving a sleep with `until` gets no warning.
- Two notes of the same kind of event within 30 minutes are duplicates, unless the opposite event comes between them. Only duplicates may come between a falling asleep and the waking on another line that it's joined to.
- Rule 15 holds even if the falling asleep has a waking on its own line. So beside `slept 17:30-06:00`, somebody else's `woke 02:00` gets a warning, and disputes that sleep.
- An event in the middle of somebody's reported sleep disputes it: from a waking to the next event, and from the previous event to a falling asleep. Time that's reported awake is disputed in the same way: from a falling asleep to the next event, and from the previous event to a `woke`. An event at the minute that a report ends disputes none of it. A majority doesn't settle a dispute.

Usual hours and `no naps`:
- The sleep that makes hours count is an `asleep` with its `woke` straight after it on the line, and not one with an `until` between them or that ends with `awake`. It makes all the stretches of its own day count, whatever its line's date, and even if it's disputed or so near the night that it's drawn as night.
- The run of sleep that `no naps` disputes has the minutes that a line in any file, even its own, has asleep or that are joined into a sleep, disputed or not. Time that's reported awake, and disputed only by a stray event, isn't part of it, and a break of one minute ends it. These disputes are like any others, so they can cost a night its bedtime.

Remarks:
- A character is one that a reader sees, so a letter with its accents, or an emoji made of several, counts once.
- Any of Unicode's spaces is dropped from a remark's ends, but only the plain comma is.
- A row's remarks are sorted by their Unicode code points, so capitals come first.
- Each line whose remark has no row gets its own warning, even if there's no chart because the notes cover no time.
- In the picture, a row's remarks are on one line, just after its totals, or after any word of a dropped or merged nap that's level with them. A control character that SVG forbids is drawn as U+FFFD.

Saving:
- `--out` may not be one of the notes, even an empty one.
- A picture is known as a chart if it's one `<svg>` with this program's `unrecorded` and `disputed` patterns, and only tags on each line but the title's. A text is known if it's the findings, and then the table of totals. Charts that older versions saved are known too.
- The file that `--out` names is looked at just before it's replaced, so bad notes are reported first. One that can't be read is refused.
- `/dev/stdout` and `/dev/stderr`, also by their numbers, are devices even when the shell has sent them to a file. A link of your own to one is judged by that file.

Rows and the picture:
- Of equally good hours, the rows start at the first from 05:00.
- A row is named for the date that holds most of it, and its totals are for its own 24 hours. Naps and bedtimes go by calendar day, so `--start` changes no finding.
- More than 31 days in a row without notes are drawn as one band, and left out of the text.
- A merge line passes the times of day between its two naps. If the rows start between them, it goes out at one edge and comes in at the other. The lines that link a nap's days and follow bedtime are left out where they would cross that edge.
- A letter after the eighth takes the color that's been free for longest, or if none is free, the one that will be soonest.
- A nap's letter goes where all the minutes behind it are in one state: on its bar, or else just before it, or else just after. If there's no such place it goes across the bar. It's shorter than the bar, so each minute still shows above and below it. The two shades of awake are different states for this alone.

Naps, nights and bedtime:
- The night that a nap outside 07:00-19:00 has to be an hour from is any sleep that doesn't fit a nap's hours and length, with or without its disputed minutes. An event from 18:00 to 07:00 with no other end is night too.
- A sleep that starts from 18:00 or lasts past 19:00, and whose waking nobody saw, is a nap only if it would be short and early enough had it gone on to the next event.
- For a possible nap's three hours, and its hour from every other sleep, each sleep runs from its first agreed minute to its last. A sleep that's all disputed, or has only one end, is no other sleep for this.
- A possible nap isn't a sighting of any nap, or one of the day's naps.
- Bedtime is the first sleep other than a nap that starts from 16:00 and before 01:00. There's none if an event with no other end comes between 18:00 and it. Bedtime's line is the median over three days each side.

Following a nap:
- A nap's usual time is the median of its last five sightings. A nap can continue a regular track up to about three hours from that, or two if the usual time is unknown that day.
- A track with a possible nap at its usual time doesn't take a nap from the usual time of a regular track that has none.
- The seven days that make two close naps one don't depend on `--drop-after`, and are looked for among the last 60 that have notes. If two naps could take over a third's, the earlier in the day does.
- A one-off is forgotten after 7 days and a regular nap after 60, or either one once it's been missed on enough days to drop a nap. If it comes back after that, it gets a new letter.

What became of a nap:
- When a later day is compared with one of a nap's last five, another nap is left out if the later day has no nap within an hour of it and might have hidden it. For one that was seen on the earlier day, that means that its middle minute is unknown now. So the day can count though that nap may have slipped past the end of the notes. For one that nobody watched on the earlier day, it means that nobody watches it now either. An unwatched nap counts only until it's dropped or forgotten, so after 60 days the nap beside it is just "last seen" if it goes.
- While naps are taken by turns, a day on which one is skipped counts against it like any other, so it has a dashed outline and both may be called fading.
- Minutes that are disputed between duplicates count toward the 10 unknown minutes near a nap's time, like any others.
- A nap is fading if it was missed on 3 of the last 7 days that either had it or count against it, and the latest of those is within a week of the end of the notes. Any other that isn't dropped, and hasn't been seen for over a week, is just "last seen". The end of the notes is their latest day, however far off.
- One nap is between two others if its middle is between theirs. A third nap that wasn't seen on the dropped nap's last five days still stops a merge if it's seen again later, or begins before the drop is confirmed.
- A neighbor's move is that of its nearer edge. If both neighbors moved equally far, the merge is into the one with the earlier letter.
