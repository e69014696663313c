#!/usr/bin/env python3
"""Charts eighteen years of notes from three people, and checks each day's totals independently."""
import datetime
import os
import random
import subprocess
import xml.dom.minidom

DAYS = 18 * 365
FIRST_DAY = datetime.date(2010, 1, 1)
PEOPLE = ["mum", "dad", "daycare"]
NAPS = [(570, 630, 400), (810, 900, 1200), (1020, 1050, 200)]  # start, end, and the day it stops

random.seed(1)
asleep, awake = bytearray(DAYS * 1440), bytearray(DAYS * 1440)


def clock(minute):
    return f"{minute // 60 % 24:02}:{minute % 60:02}"


for person in PEOPLE:
    with open(person, "w") as notes:
        for day in range(DAYS - 1):
            if random.random() < 0.3:
                continue
            sleeps = [(start, end) for start, end, stops in NAPS if day < stops] + [(1170, 1830)]
            entries, previous = ["awake 07:00"], day * 1440 + 420
            for sleep in sleeps:
                start, end = (day * 1440 + at + random.randint(-8, 8) for at in sleep)
                entries += [f"asleep {clock(start)}", f"woke {clock(end)}"]
                awake[previous:start] = b"\1" * (start - previous)
                asleep[start:end] = b"\1" * (end - start)
                previous = end
            print(FIRST_DAY + datetime.timedelta(day), ", ".join(entries), file=notes)


def run(*options):
    command = [os.environ["PROGRAM"], *PEOPLE, *options]
    return subprocess.run(command, check=True, capture_output=True, text=True).stdout


findings, table = run("--text").split("\n\n")
naps = [line for line in findings.splitlines() if line.startswith("Nap")]
assert len(naps) == 3 and all("Dropped" in nap for nap in naps), findings
assert "starts at 07:00" in findings, findings

# One person's waking can differ from another's with nobody's line going on from there. Those
# minutes are disputed too, so the count of agreed sleep stops at the first waking.
wakings = {}
for person in PEOPLE:
    for line in open(person):
        hours, minutes = line.split()[-1].split(":")
        wakings.setdefault(line[:10], []).append(int(hours) * 60 + int(minutes))

rows = table.splitlines()[1:]
assert len(rows) > DAYS - 10
for row in rows:
    date, total, _ = row.split()
    start = (datetime.date.fromisoformat(date) - FIRST_DAY).days * 1440 + 420
    end = start + 1020 + min(wakings.get(date, [0]))
    agreed = sum(asleep[at] and not awake[at] for at in range(start, end))
    assert total == f"{agreed // 60}h{agreed % 60:02}", row

xml.dom.minidom.parseString(run())
