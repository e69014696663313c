#!/usr/bin/env python3
"""Charts eighteen years of one nap a day, after a month of two, and checks which nap is dropped."""
import datetime
import os
import subprocess

DAYS = 18 * 365
FIRST_DAY = datetime.date(2010, 1, 4)
MORNING, AFTERNOON = "09:30-10:30", "13:30-15:00"


def findings(nap_on):
    with open("notes", "w") as notes:
        for day in range(DAYS):
            naps = [MORNING, AFTERNOON] if day < 28 else [nap_on(day)]
            sleeps = ", ".join(f"slept {times}" for times in [*naps, "19:30-06:30"])
            print(f"{FIRST_DAY + datetime.timedelta(day)} awake 06:30, {sleeps}", file=notes)
    command = [os.environ["PROGRAM"], "notes", "--text"]
    text = subprocess.run(command, check=True, capture_output=True, text=True).stdout
    return [line for line in text.splitlines() if line.startswith("Nap")]


# The two are taken by turns until the last month.
by_turns = findings(lambda day: MORNING if day % 2 and day < DAYS - 30 else AFTERNOON)
assert by_turns == [
    "Nap A: usually 09:30-10:30. Dropped: last seen 30 Nov 2027, confirmed 7 Dec 2027.",
    "Nap B: usually 13:30-15:00. Still taken.",
], by_turns

# The one that's left is later at weekends.
varying = findings(lambda day: "11:00-12:30" if day % 7 < 5 else "12:30-14:00")
assert varying == [
    "Nap A: moved from 09:30-10:30 to 11:00-12:30. Still taken.",
    "Nap B: usually 13:30-15:00. Dropped, merging into Nap A: "
    "last seen 7 Feb 2010, confirmed 14 Feb 2010.",
], varying
