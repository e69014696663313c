#!/usr/bin/env python3
"""Charts eighteen years in which only the sleeps were noted, and checks each day's totals."""
import datetime
import os
import subprocess
import xml.dom.minidom

DAYS = 18 * 365
FIRST_DAY = datetime.date(2010, 1, 1)
NAPS = [("09:30-10:30", 60, 400), ("13:30-15:00", 90, 6000)]  # times, length, and the day it stops


def length(minutes):
    return f"{minutes // 60}h{minutes % 60:02}"


# Dad has the weekends, and gives each date's hours on a line of its own.
notes = {"daycare": ["hours mon-fri 08:00-16:30"], "dad": [], "mum": ["hours mon-sun 06:00-20:00"]}
expected = []
for day in range(DAYS):
    date = FIRST_DAY + datetime.timedelta(day)
    carer, hours = ("daycare", 510) if date.weekday() < 5 else ("dad", 600)
    if carer == "dad":
        notes["dad"].append(f"hours sat-sun 8am-6pm from {date} to {date}")
    notes["mum"].append(f"{date} slept 19:30-06:30")
    asleep = known = 660
    if day % 10:  # The carer forgets to write on every tenth day.
        naps = [(times, minutes) for times, minutes, stops in NAPS if day < stops]
        notes[carer] += [f"{date} slept {times}" for times, _ in naps] or [f"{date} no naps"]
        asleep += sum(minutes for _, minutes in naps)
        known += hours
    expected.append([str(date), length(asleep), length(1440 - known)])

for person, lines in notes.items():
    with open(person, "w") as file:
        print(*lines, sep="\n", file=file)


def run(*options):
    command = [os.environ["PROGRAM"], *notes, *options]
    return subprocess.run(command, check=True, capture_output=True, text=True).stdout


findings, table = run("--text").split("\n\n")
assert findings.count("Nap ") == findings.count("Dropped") == 2, findings
assert [row.split() for row in table.splitlines()[1:]] == expected

# A picture with the shade for usual hours is still known as a chart, and so can be replaced.
run("-o", "chart.svg")
assert "awake: usual hours" in xml.dom.minidom.parse("chart.svg").toxml()
run("-o", "chart.svg")
