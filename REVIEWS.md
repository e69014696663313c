# Reviews

## 9 January 2027, at 2ef00c6

Tried:
- Odd lines, times, ranges and remarks, and the first and last years.
- 2,500 random families. None panicked or gave a malformed SVG. Reordering or repeating notes changed no picture, `--start` changed no finding, and a chart with odd remarks could always be saved over as the notes grew.
- About 5,000 made-up children whose real naps were known, in full notes, split notes and usual hours. These found the bug below.
- `-o` onto the notes, a cut-off chart, an annotated chart and a folder, and printing to a full disk.
- Wide and right-to-left remarks in Chromium, and eighteen years of irregular naps, which took under a second.

### Bug: a child who takes one nap a day is said to be still taking two

**Input.** A week of two naps, and then 51 weeks of just one, at 11:00 on weekdays and 12:30 at weekends. Every minute is noted.

    python3 - > tmp/notes.txt <<'END'
    import datetime
    for n in range(364):
        day = datetime.date(2026, 3, 2) + datetime.timedelta(n)
        if n < 7: naps = "slept 09:30-10:30, slept 13:30-15:00"
        elif day.weekday() < 5: naps = "slept 11:00-12:30"
        else: naps = "slept 12:30-14:00"
        print(f"{day} awake 06:30, {naps}, asleep 19:30, woke 06:30")
    END
    tmp/main tmp/notes.txt --text

**The right answer** is that one nap is still taken, and the other was dropped or merged in March 2026. The child hasn't had two naps on any of the last 357 days. SPEC.md says that the chart shows when a nap is being dropped, and rule 3 in NOTES.md says that a nap that really has gone is still called dropped. None of README.md's limits covers this: the two naps were seen on the same days, and their times are watched. With the weekend nap at 12:00-13:30, the program does say "Dropped, merging into Nap A", confirmed 15 Mar 2026.

**The program** exits with 0, and gives no warning:

    Nap A: moved from 09:30-10:30 to 11:00-12:30. Still taken.
    Nap B: moved from 13:30-15:00 to 12:30-14:00. Still taken.

The same wrong answer comes in other ways:
- **From a nap that was briefly broken.** In the script, give `12:30-14:30` for 7 days, both `12:30-13:15` and `13:45-14:30` for 3, and then `12:15-14:15` on weekdays and `13:00-15:00` at weekends. A year later two naps are "Still taken". Without the first ten days there's one.
- **From ordinary variation, with no weekly pattern.** 450 made-up children went from naps at 09:00, 12:30 and 16:30 to naps at 09:30 and 14:00, each day shifted at random by typically 10 to 30 minutes. Forty days later, 25 had no nap called dropped, and 9 of those had all three "Still taken".

### For the owner to decide

Each of these follows a written rule or a stated limit. I ran each, and none gives a warning.

1. **Saving can erase words that you added to a chart.** Add ` Ask the doctor about this.` to the end of a finding in a text, or a line `<text x="1200" y="200">ear infection all week</text>` before a picture's `</svg>`. The next `-o` exits with 0, and the words are gone. Rule 9 says that saving never destroys anybody's notes. Should it cover these?
2. **`no naps` disputes a nap that was taken at home after leaving early.** The daycare has `hours mon-fri 08:00-16:30`, `2026-03-02 no naps` and `2026-03-02 awake 08:00, until 12:00`. A parent has `2026-03-02 slept 13:00-14:30`. They don't disagree, but the nap is unknown, and the day has 0h00 asleep.
3. **`no naps` doesn't dispute a sleep that runs right across the hours.** With those hours and `no naps`, a parent's `2026-03-02 asleep 07:50` and `2026-03-02 woke 17:10`, from two car rides, are charted as 9h20 of agreed sleep.
4. **Two half-noted sleeps can become one, and give a false bedtime.** The daycare's `2026-03-02 asleep 16:40, until 17:00` and a parent's `2026-03-03 woke 06:30` give 13h50 asleep, and "Bedtime: usually 16:40".
5. **A slip in a time can add half a day.** `slept 12:30-01:45`, `slept 1pm-02:30` and `slept 11am-12am` are each 13 hours or more of sleep. `slept 15:30-16:00, slept 09:00-10:00`, written out of order, has the child awake all night. Should a sleep or a time awake that's so long get a warning?
6. **A child's only nap can be called dropped after three broken days.** Give `12:30-14:30` for 7 days, both `12:30-13:15` and `13:45-14:30` for 3, and then `12:30-13:45` daily. Nap A is "Dropped", and the nap goes on as Nap B.

Rewording a remark stops `-o` from replacing the old text, as the open question in NOTES.md says. That loses nothing, and the message says what to do.
