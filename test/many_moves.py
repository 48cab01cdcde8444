#!/usr/bin/env python3
"""Checks that however many meetings need moving, the built program doesn't blame a prompt service."""
import json
import os
import signal
import subprocess
import sys
import time
from pathlib import Path

sys.dont_write_bytecode = True
sys.path.insert(0, str(Path(__file__).resolve().parent.parent / "examples"))
from flood import span

COMMAND = [os.environ["PROGRAM"], "campus.json"]


def hourly(days):
    return [span(day, slot, 2) for day in range(days) for slot in range(0, 16, 2)]


def rooms(kind, count, seats=8, times=(), people=4):
    """Each room comes with its meetings. Those of kind "wet" are closed."""
    for name in [f"{kind}{n}" for n in range(count)]:
        meetings = [
            {"id": f"{name}-{n}", "organizer": name, "room": name, "people": people, "when": when}
            for n, when in enumerate(times)
        ]
        yield {"name": name, "seats": seats, "closed": kind == "wet"}, meetings


def save(*groups, **stand_in):
    """Returns how many meetings need moving."""
    pairs = [pair for group in groups for pair in group]
    meetings = [meeting for _, its in pairs for meeting in its]
    campus = {"rooms": [room for room, _ in pairs], "meetings": meetings, "stand_in": stand_in}
    Path("campus.json").write_text(json.dumps(campus))
    return sum(len(its) for room, its in pairs if room["closed"])


def check_all_are_rehoused(count, *options, seconds=30, is_slowed=False):
    """A run that's slowed is paused for three quarters of the time, as if the machine were slower."""
    deadline = time.monotonic() + seconds
    with open("report", "w") as report, subprocess.Popen([*COMMAND, *options], stdout=report) as run:
        while run.poll() is None and time.monotonic() < deadline:
            time.sleep(0.01)
            if is_slowed:
                run.send_signal(signal.SIGSTOP)
                time.sleep(0.03)
                run.send_signal(signal.SIGCONT)
        run.kill()
    assert run.returncode >= 0, f"{count:,} meetings took over {seconds} s"
    summary = Path("report").read_text().splitlines()[-1]
    assert run.returncode == 0 and summary.startswith(f"Rehoused {count:,} of {count:,} meetings"), summary


def check_a_year_of_seven_rooms(**stand_in):
    year = hourly(250)
    count = save(rooms("wet", 7, times=year), rooms("spare", 7), rooms("busy", 93, times=year), **stand_in)
    assert count == 14_000
    check_all_are_rehoused(count)


def agreeing(kind, count):
    """They think for longer than a hold lasts, so all of those holds have to be renewed."""
    return {f"{kind}{n}": {"answer": "agree", "after_ms": 1500} for n in range(count)}


def check_free_rooms(wet, days, is_slowed=False):
    count = save(rooms("wet", wet, times=hourly(days)), rooms("spare", wet), hold_ms=1000)
    check_all_are_rehoused(count, seconds=120, is_slowed=is_slowed)


def check_swaps(wet, days):
    times = hourly(days)
    groups = [rooms("wet", wet, times=times, people=8), rooms("busy", wet, times=times), rooms("nook", wet, seats=4)]
    check_all_are_rehoused(save(*groups, hold_ms=1000, organizers=agreeing("busy", wet)), seconds=120)


def check_offers(wet, days):
    mornings = [span(day, 0, 2) for day in range(days)]
    groups = [rooms("wet", wet, times=mornings), rooms("busy", wet, times=mornings)]
    count = save(*groups, hold_ms=1000, organizers=agreeing("wet", wet))
    check_all_are_rehoused(count, "--max-shift", "1h", seconds=120)


check_free_rooms(wet=50, days=250)
check_free_rooms(wet=1, days=2500)
check_free_rooms(wet=7, days=250, is_slowed=True)
check_swaps(wet=7, days=250)
check_offers(wet=14, days=1000)

check_a_year_of_seven_rooms()
check_a_year_of_seven_rooms(hold_ms=2000)
