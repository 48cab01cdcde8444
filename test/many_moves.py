#!/usr/bin/env python3
"""Checks that however many meetings need moving, the built program doesn't blame a prompt service."""
import json
import os
import subprocess
import sys
from pathlib import Path

sys.dont_write_bytecode = True
sys.path.insert(0, str(Path(__file__).resolve().parent.parent / "examples"))
from flood import span

COMMAND = [os.environ["PROGRAM"], "campus.json"]


def hourly(days):
    return [span(day, slot, 2) for day in range(days) for slot in range(0, 16, 2)]


def rooms(kind, count, seats=8, times=(), people=4):
    """Each room comes with its meetings. Those of kind "wet" are closed."""
    for name in [f"{kind}{n}" for n in range(count)]:
        meetings = [
            {"id": f"{name}-{n}", "organizer": name, "room": name, "people": people, "when": when}
            for n, when in enumerate(times)
        ]
        yield {"name": name, "seats": seats, "closed": kind == "wet"}, meetings


def save(*groups, **stand_in):
    """Returns how many meetings need moving."""
    pairs = [pair for group in groups for pair in group]
    meetings = [meeting for _, its in pairs for meeting in its]
    campus = {"rooms": [room for room, _ in pairs], "meetings": meetings, "stand_in": stand_in}
    Path("campus.json").write_text(json.dumps(campus))
    return sum(len(its) for room, its in pairs if room["closed"])


def check_all_are_rehoused(count, *options):
    with open("report", "w") as report:
        run = subprocess.run([*COMMAND, *options], stdout=report, timeout=30)
    summary = Path("report").read_text().splitlines()[-1]
    assert run.returncode == 0 and summary.startswith(f"Rehoused {count:,} of {count:,} meetings"), summary


def check_a_year_of_seven_rooms(**stand_in):
    year = hourly(250)
    count = save(rooms("wet", 7, times=year), rooms("spare", 7), rooms("busy", 93, times=year), **stand_in)
    assert count == 14_000
    check_all_are_rehoused(count)


check_a_year_of_seven_rooms()
check_a_year_of_seven_rooms(hold_ms=2000)
