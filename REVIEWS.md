# Reviews

## 9 January 2027, at 2ef00c6

Tried:
- Odd lines, times, ranges and remarks, and the first and last years.
- 2,500 random families. None panicked or gave a malformed SVG. Reordering or repeating notes changed no picture, `--start` changed no finding, and a chart with odd remarks could always be saved over as the notes grew.
- About 5,000 made-up children whose real naps were known, in full notes, split notes and usual hours. These found the bug below.
- `-o` onto the notes, a cut-off chart, an annotated chart and a folder, and printing to a full disk.
- Wide and right-to-left remarks in Chromium, and eighteen years of irregular naps, which took under a second.

### Bug: a child who takes one nap a day is said to be still taking two

**Input.** A week of two naps, and then 51 weeks of just one, at 11:00 on weekdays and 12:30 at weekends. Every minute is noted.

    python3 - > tmp/notes.txt <<'END'
    import datetime
    for n in range(364):
        day = datetime.date(2026, 3, 2) + datetime.timedelta(n)
        if n < 7: naps = "slept 09:30-10:30, slept 13:30-15:00"
        elif day.weekday() < 5: naps = "slept 11:00-12:30"
        else: naps = "slept 12:30-14:00"
        print(f"{day} awake 06:30, {naps}, asleep 19:30, woke 06:30")
    END
    tmp/main tmp/notes.txt --text

**The right answer** is that one nap is still taken, and the other was dropped or merged in March 2026. The child hasn't had two naps on any of the last 357 days. SPEC.md says that the chart shows when a nap is being dropped, and rule 3 in NOTES.md says that a nap that really has gone is still called dropped. None of README.md's limits covers this: the two naps were seen on the same days, and their times are watched. With the weekend nap at 12:00-13:30, the program does say "Dropped, merging into Nap A", confirmed 15 Mar 2026.

**The program** exits with 0, and gives no warning:

    Nap A: moved from 09:30-10:30 to 11:00-12:30. Still taken.
    Nap B: moved from 13:30-15:00 to 12:30-14:00. Still taken.

The same wrong answer comes in other ways:
- **From a nap that was briefly broken.** In the script, give `12:30-14:30` for 7 days, both `12:30-13:15` and `13:45-14:30` for 3, and then `12:15-14:15` on weekdays and `13:00-15:00` at weekends. A year later two naps are "Still taken". Without the first ten days there's one.
- **From ordinary variation, with no weekly pattern.** 450 made-up children went from naps at 09:00, 12:30 and 16:30 to naps at 09:30 and 14:00, each day shifted at random by typically 10 to 30 minutes. Forty days later, 25 had no nap called dropped, and 9 of those had all three "Still taken".

### For the owner to decide

Each of these follows a written rule or a stated limit. I ran each, and none gives a warning.

1. **Saving can erase words that you added to a chart.** Add ` Ask the doctor about this.` to the end of a finding in a text, or a line `<text x="1200" y="200">ear infection all week</text>` before a picture's `</svg>`. The next `-o` exits with 0, and the words are gone. Rule 9 says that saving never destroys anybody's notes. Should it cover these?
2. **`no naps` disputes a nap that was taken at home after leaving early.** The daycare has `hours mon-fri 08:00-16:30`, `2026-03-02 no naps` and `2026-03-02 awake 08:00, until 12:00`. A parent has `2026-03-02 slept 13:00-14:30`. They don't disagree, but the nap is unknown, and the day has 0h00 asleep.
3. **`no naps` doesn't dispute a sleep that runs right across the hours.** With those hours and `no naps`, a parent's `2026-03-02 asleep 07:50` and `2026-03-02 woke 17:10`, from two car rides, are charted as 9h20 of agreed sleep.
4. **Two half-noted sleeps can become one, and give a false bedtime.** The daycare's `2026-03-02 asleep 16:40, until 17:00` and a parent's `2026-03-03 woke 06:30` give 13h50 asleep, and "Bedtime: usually 16:40".
5. **A slip in a time can add half a day.** `slept 12:30-01:45`, `slept 1pm-02:30` and `slept 11am-12am` are each 13 hours or more of sleep. `slept 15:30-16:00, slept 09:00-10:00`, written out of order, has the child awake all night. Should a sleep or a time awake that's so long get a warning?
6. **A child's only nap can be called dropped after three broken days.** Give `12:30-14:30` for 7 days, both `12:30-13:15` and `13:45-14:30` for 3, and then `12:30-13:45` daily. Nap A is "Dropped", and the nap goes on as Nap B.

Rewording a remark stops `-o` from replacing the old text, as the open question in NOTES.md says. That loses nothing, and the message says what to do.

## 9 January 2027, a second review, at 9978509

The code is the same as above, so all of those findings stand. I tried:
- Ways of giving up a nap, naps at the edges of their hours, bedtime in patchy notes, and the limits in README.md and NOTES.md that aren't listed above.
- 3,000 made-up children who kept one to four naps, in five styles of true but patchy notes. None had a nap called dropped or fading.
- Notes from standard input, in UTF-16 and Latin-1, and with odd spaces. Bad options and odd titles.
- `-o` through hard, soft and dangling links, to a pipe, to `/dev/fd/3`, past a limit on file size, and from eight runs at once. No notes were lost, and a failed save left the old chart whole.
- A picture in Chromium with a merge across the rows' edge, a drop, remarks and a long gap.
- 40,000 short sleeps, 200 copies of three years' notes, and an `hours` line for each day of eighteen years. The slowest took two seconds.

### Bug: a nap that's given up by turns is never called dropped

**Input.** A month of two naps. For ten days the child takes just one, the morning's and the afternoon's by turns, and after that only the afternoon's. The times never vary, and every minute is noted.

    python3 - > tmp/notes.txt <<'END'
    import datetime
    for n in range(364):
        day = datetime.date(2026, 3, 2) + datetime.timedelta(n)
        if n < 30: naps = "slept 09:30-10:30, slept 13:30-15:00"
        elif n < 40 and n % 2: naps = "slept 09:30-10:30"
        else: naps = "slept 13:30-15:00"
        print(f"{day} awake 06:30, {naps}, asleep 19:30, woke 06:30")
    END
    tmp/main tmp/notes.txt --text

**The right answer** is that Nap A was dropped: last seen 10 Apr 2026, confirmed 17 Apr 2026. The notes have the child awake at its time on all of the next 324 days. SPEC.md says that the chart shows when a nap is being dropped, and rule 3 in NOTES.md says that a nap that really has gone is still called dropped. With `n < 38` in place of `n < 40`, the program does say "Dropped".

**The program** exits with 0, gives no warning, and says this whether `--drop-after` is 3, 7 or 30:

    Nap A: usually 09:30-10:30. Last seen 10 Apr 2026, but the notes don't show that it was dropped.
    Nap B: usually 13:30-15:00. Still taken.

This isn't the bug above, since every nap here is on the right track. It does follow the third of README.md's four conditions for a drop, so that condition and rule 3 can't both stand. None of README.md's limits warns of it: the two naps were seen together on 30 days, and their times are watched.

It also happens with no turns: after the first month, give `10:30-12:00` alone for five days, and then `13:00-15:00`. Of 500 made-up children whose two-nap days thinned out over three weeks, and who for four weeks took either nap on the other days, 345 never had the morning nap called dropped.

### For the owner to decide

Each of these follows a written rule or a stated limit. I ran each, and none gives a warning.

1. **A nap that moves five minutes can be called dropped, and become bedtime.** A child sleeps 12:00-13:30, 17:55-19:35, and 22:30-09:00. After two weeks the second nap becomes 18:00-19:35. The chart says that it's "Dropped", and that bedtime is "18:00 lately", though the child is awake for three hours after it. A nap is also "Dropped" if it goes from 06:05-07:15 to 05:55-07:15, or from 20:15-20:55 to 20:25-21:05. Should a sleep that's hours from the night spare the nap, as a possible nap does?
2. **Leaving early doesn't stop a later stretch of hours from being filled.** Give `hours mon-fri 08:00-12:00` and `hours mon-fri 12:30-17:00`, and two weeks of `slept 09:30-10:15, slept 14:00-15:00`. Then give two weeks of `slept 09:30-10:15, until 11:30`. The afternoons are shown as awake, and the afternoon nap is "Dropped", though the writer had gone.
3. **Bedtime is given after an evening that nobody noted.** After 20 days with bedtime at 19:30, a week has only `awake 23:00, asleep 23:20, woke 06:30`, from whoever got up in the night. The chart says "23:20 lately". A disputed evening would give no bedtime. Should an unrecorded one?
4. **Two people who differ by 15 minutes can keep a nap from ever being dropped.** A 09:30-10:30 nap ends. One person has every minute of the next 86 days, with a nap at 11:00-13:30, and another has `slept 11:15-13:30`. Both agree that the old nap has gone, but it's only "Last seen". The same comes of a break of 55 days in the notes, however many full months follow.
5. **"Lately" can be long ago.** If bedtime is noted for 20 days, and then only naps for nine months, the chart still says "19:00 lately", with no date.
6. **One mistyped year changes the findings.** Add `2062-03-20 slept 13:00-15:00` to a month of notes from 2026, and the daily nap goes from "Still taken" to "Last seen". Should a line that's years from all the others get a warning?
7. **With usual hours, a nap that stops being written down is "Dropped",** if the day's other nap is still noted. The finding doesn't say that it rests on filled minutes.

The first review's fourth question comes up often. Of 128 made-up children with a nap at about 16:30, when daycare ends, and whose parents noted about half of the evenings, 96 had a time before 20:00 in the bedtime finding. None went to bed before 20:00. The one that I traced was that join.
