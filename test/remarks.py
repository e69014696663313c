#!/usr/bin/env python3
"""Charts eighteen years with three of the longest remarks on each day, and saves over the chart."""
import datetime
import os
import subprocess
import xml.dom.minidom

DATES = [datetime.date(2010, 1, 1) + datetime.timedelta(day) for day in range(18 * 365)]
OPENINGS = {"mum": "Fièvre <39°>  & ", "dad": "teething; ", "daycare": "発熱 "}  # in sorted order


def remark(person, date):
    return f"{OPENINGS[person]}{date}".ljust(40, "!")


for person in OPENINGS:
    with open(person, "w", encoding="utf-8") as notes:
        for date in DATES:
            print(date, "slept 12:30-14:00", file=notes)
            print(date, "note", remark(person, date), file=notes)


def save(*options):
    command = [os.environ["PROGRAM"], *reversed(OPENINGS), *options, "-o", "chart"]
    assert subprocess.run(command, check=True, capture_output=True).stderr == b""
    return open("chart", encoding="utf-8").read()


expected = ["; ".join(remark(person, date) for person in OPENINGS) for date in DATES]
rows = [f"{date}    1h30    22h30  {words}" for date, words in zip(DATES, expected)]
assert save("--text").splitlines()[-len(DATES):] == rows

texts = xml.dom.minidom.parseString(save()).getElementsByTagName("text")
assert [text.firstChild.data for text in texts if text.hasAttribute("xml:space")] == expected
save("--text")
