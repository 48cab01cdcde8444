#!/usr/bin/env python3
"""Checks that a large campus doesn't keep the built program from doing the easy part promptly."""
import json
import os
import resource
import subprocess
import sys
from pathlib import Path

sys.dont_write_bytecode = True
sys.path.insert(0, str(Path(__file__).resolve().parent.parent / "examples"))
from flood import span

COMMAND = [os.environ["PROGRAM"], "campus.json"]


def room(name, seats, closed=False):
    return {"name": name, "seats": seats, "closed": closed}


def meeting(name, place, people, when):
    return {"id": name, "organizer": "ann", "room": place, "people": people, "when": when}


def save(rooms, meetings, **stand_in):
    Path("campus.json").write_text(json.dumps({"rooms": rooms, "meetings": meetings, "stand_in": stand_in}))


def save_long_calendars(rooms, days):
    """Eighty flooded meetings have a spare room to go to. The other rooms are booked all day."""
    busy = [room(f"room{n}", 8) for n in range(rooms)]
    meetings = [meeting(f"flooded{day}", "wet", 8, span(day, 0, 2)) for day in range(80)]
    for day in range(days):
        for slot in range(0, 16, 2):
            when = span(day, slot, 2)
            meetings += [meeting(f"{it['name']}-{day}-{slot}", it["name"], 8, when) for it in busy]
    save([room("wet", 8, closed=True), room("spare", 8)] + busy, meetings)


def cpu_seconds(rooms, days):
    save_long_calendars(rooms, days)
    before = resource.getrusage(resource.RUSAGE_CHILDREN)
    run = subprocess.run(COMMAND, capture_output=True, text=True, timeout=40)
    after = resource.getrusage(resource.RUSAGE_CHILDREN)
    assert run.returncode == 0 and run.stdout.endswith("Rehoused 80 of 80 meetings.\n"), run
    return after.ru_utime + after.ru_stime - before.ru_utime - before.ru_stime


def check_growth(small, large):
    """Sixteen times the bookings would take 256 times as long if each were compared with each."""
    ratio = cpu_seconds(**large) / cpu_seconds(**small)
    assert ratio < 80, f"{large} took {ratio:.0f} times as long as {small}"


check_growth(dict(rooms=1, days=500), dict(rooms=1, days=8000))
check_growth(dict(rooms=500, days=1), dict(rooms=8000, days=1))
check_growth(dict(rooms=25, days=62), dict(rooms=100, days=250))
