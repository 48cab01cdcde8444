#!/usr/bin/env python3
"""Checks that however many meetings need moving, the built program doesn't blame a prompt service."""
import signal
import sys
import time
from pathlib import Path

sys.dont_write_bytecode = True
from harness import meeting, room, save, span, start_program


def hourly(days):
    return [span(day, slot, 2) for day in range(days) for slot in range(0, 16, 2)]


def floor(kind, count, seats=8, times=(), people=4):
    """Returns rooms that are all alike, and their meetings. Those of kind "wet" are closed."""
    names = [f"{kind}{n}" for n in range(count)]
    meetings = [
        meeting(f"{name}-{n}", name, people, when, organizer=name) for name in names for n, when in enumerate(times)
    ]
    return [room(name, seats, closed=kind == "wet") for name in names], meetings


def save_floors(*floors, **stand_in):
    """Returns how many meetings need moving."""
    rooms = [it for its_rooms, _ in floors for it in its_rooms]
    meetings = [it for _, its_meetings in floors for it in its_meetings]
    save(rooms, meetings, stand_in)
    closed = {it["name"] for it in rooms if it["closed"]}
    return sum(it["room"] in closed for it in meetings)


def check_all_are_rehoused(count, *options, seconds=30, is_slowed=False):
    """A run that's slowed is paused for three quarters of the time, as if the machine were slower."""
    deadline = time.monotonic() + seconds
    with open("report", "w") as report, start_program(*options, stdout=report) as run:
        while run.poll() is None and time.monotonic() < deadline:
            time.sleep(0.01)
            if is_slowed:
                run.send_signal(signal.SIGSTOP)
                time.sleep(0.03)
                run.send_signal(signal.SIGCONT)
        run.kill()
    assert run.returncode >= 0, f"{count:,} meetings took over {seconds} s"
    summary = Path("report").read_text().splitlines()[-1]
    assert run.returncode == 0 and summary.startswith(f"Rehoused {count:,} of {count:,} meetings"), summary


def check_a_year_of_seven_rooms(**stand_in):
    year = hourly(250)
    count = save_floors(floor("wet", 7, times=year), floor("spare", 7), floor("busy", 93, times=year), **stand_in)
    assert count == 14_000
    check_all_are_rehoused(count)


def agreeing(kind, count):
    """They think for longer than a hold lasts, so all of those holds have to be renewed."""
    return {f"{kind}{n}": {"answer": "agree", "after_ms": 1500} for n in range(count)}


def check_free_rooms(wet, days, is_slowed=False):
    count = save_floors(floor("wet", wet, times=hourly(days)), floor("spare", wet), hold_ms=1000)
    check_all_are_rehoused(count, seconds=120, is_slowed=is_slowed)


def check_swaps(wet, days):
    times = hourly(days)
    floors = [floor("wet", wet, times=times, people=8), floor("busy", wet, times=times), floor("nook", wet, seats=4)]
    check_all_are_rehoused(save_floors(*floors, hold_ms=1000, organizers=agreeing("busy", wet)), seconds=120)


def check_offers(wet, days):
    mornings = [span(day, 0, 2) for day in range(days)]
    floors = [floor("wet", wet, times=mornings), floor("busy", wet, times=mornings)]
    count = save_floors(*floors, hold_ms=1000, organizers=agreeing("wet", wet))
    check_all_are_rehoused(count, "--max-shift", "1h", seconds=120)


check_free_rooms(wet=50, days=250)
check_free_rooms(wet=1, days=2500)
check_free_rooms(wet=7, days=250, is_slowed=True)
check_swaps(wet=7, days=250)
check_offers(wet=14, days=1000)

check_a_year_of_seven_rooms()
check_a_year_of_seven_rooms(hold_ms=2000)
