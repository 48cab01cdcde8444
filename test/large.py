#!/usr/bin/env python3
"""Checks that a large campus doesn't keep the built program from doing the easy part promptly."""
import resource
import signal
import sys
import time

sys.dont_write_bytecode = True
from harness import make_campus, meeting, room, run_program, save, span, start_program


def save_long_calendars(rooms, days):
    """Eighty flooded meetings have a spare room to go to. The other rooms are booked all day."""
    busy = [room(f"room{n}", 8) for n in range(rooms)]
    meetings = [meeting(f"flooded{day}", "wet", 8, span(day, 0, 2)) for day in range(80)]
    for day in range(days):
        for slot in range(0, 16, 2):
            when = span(day, slot, 2)
            meetings += [meeting(f"{it['name']}-{day}-{slot}", it["name"], 8, when) for it in busy]
    save([room("wet", 8, closed=True), room("spare", 8)] + busy, meetings)


def run_timed(*options):
    """Returns the run and the processor time that it took, which leaves out waits for answers."""
    before = resource.getrusage(resource.RUSAGE_CHILDREN)
    run = run_program(*options, timeout=40)
    after = resource.getrusage(resource.RUSAGE_CHILDREN)
    return run, after.ru_utime + after.ru_stime - before.ru_utime - before.ru_stime


def cpu_seconds(rooms, days):
    save_long_calendars(rooms, days)
    run, seconds = run_timed()
    assert run.returncode == 0 and run.stdout.endswith("Rehoused 80 of 80 meetings.\n"), run
    return seconds


def check_growth(small, large):
    """Sixteen times the bookings would take 256 times as long if each were compared with each."""
    ratio = cpu_seconds(**large) / cpu_seconds(**small)
    assert ratio < 80, f"{large} took {ratio:.0f} times as long as {small}"


def knot():
    """Eighty long meetings that each need four swaps. It takes a long search to find that out."""
    rooms = [room(f"sunk{n}", 40, closed=True) for n in range(80)]
    meetings = [meeting(f"long{n}", f"sunk{n}", 40, span(9, 0, 4)) for n in range(80)]
    for n in range(100):
        rooms += [room(f"large{n}", 40), room(f"medium{n}", 30), room(f"small{n}", 1)]
        for slot in [0, 2]:
            meetings.append(meeting(f"large{n}-{slot}", f"large{n}", 30, span(9, slot, 2)))
            meetings.append(meeting(f"medium{n}-{slot}", f"medium{n}", 1, span(9, slot, 2)))
    return rooms, meetings


def report_after(seconds):
    with start_program() as process:
        time.sleep(seconds)
        process.send_signal(signal.SIGTERM)
        return process.communicate()[0]


def check_free_rooms_dont_wait():
    rooms, meetings = knot()
    save(rooms, meetings + [meeting("easy", "sunk0", 2, span(0, 0, 2))])
    report = report_after(3)
    assert report.endswith("Rehoused 1 of 81 meetings.\n"), report[-60:]


def check_search_delays_no_free_room(campus):
    """Every organizer is silent, so a run soon has the very rooms that one without swaps gets."""
    rooms, meetings = knot()
    save(campus["rooms"] + rooms, campus["meetings"] + meetings)
    without_swaps = run_program("--max-swaps", "0", timeout=40)
    new_rooms = without_swaps.stdout.split("\n\n")[0]
    assert new_rooms.startswith("New rooms"), without_swaps
    report = report_after(3)
    assert report.split("\n\n")[0] == new_rooms, report[-60:]


def check_making_way_is_prompt(pairs, stuck):
    """Each pair's short meeting makes way for its long one. After every change, the mover goes back
    to the stuck meetings, which have rooms for only half of them."""
    rooms, meetings = knot()
    rooms += [room(f"hall{n}", 1, equipment=["stage"]) for n in range(stuck // 2)]
    for n in range(pairs):
        rooms += [room(f"elm{n}", 1, equipment=["video"]), room(f"oak{n}", 2, equipment=["video"])]
        meetings.append(meeting(f"sales{n}", f"oak{n}", 2, span(0, 2, 2)))
    flooded = [("stage", 4)] * stuck + [("video", 1)] * pairs + [("video", 4)] * pairs
    for n, (need, slots) in enumerate(flooded):
        rooms.append(room(f"wet{n}", 1, closed=True))
        meetings.append(meeting(f"flooded{n}", f"wet{n}", 1, span(0, 0, slots), needs=[need]))
    save(rooms, meetings)
    report = report_after(3)
    summary = f"Rehoused {2 * pairs + stuck // 2} of {2 * pairs + stuck + 80} meetings.\n"
    assert report.endswith(summary), report[-60:]


def check_second_choices_dont_wait():
    """Others take some of the rooms that were chosen first, but there are plenty more."""
    rooms, meetings = knot()
    rooms += [room(f"spare{n}", 1) for n in range(700)]
    for n in range(400):
        rooms.append(room(f"wet{n}", 1, closed=True))
        meetings.append(meeting(f"easy{n}", f"wet{n}", 1, span(0, 0, 2)))
    save(rooms, meetings, {"delay_ms": 100, "others": {"every_ms": 2}})
    report = report_after(3)
    assert report.endswith("Rehoused 400 of 480 meetings.\n"), report[-60:]


def check_search_delays_no_retry(campus):
    """Every hold expires, so a run soon gives up on the very meetings that one without swaps does.
    Their rooms are handed out again and again on the way."""
    rooms, meetings = knot()
    save(campus["rooms"] + rooms, campus["meetings"] + meetings, {"hold_ms": 1})
    without_swaps = run_program("--max-swaps", "0", timeout=40)
    given_up = {line for line in without_swaps.stdout.splitlines() if line.endswith("kept expiring")}
    missing = given_up - set(report_after(3).splitlines())
    assert given_up and not missing, f"{len(missing)} of {len(given_up)} were still waiting"


def check_finding_times_is_prompt(gaps, answer, expected, **closure):
    """800 meetings want 09:00, and of 300 rooms only `gaps` are ever free, for the day's last hour.
    When an organizer declines, the gap is offered to the next, so few gaps make for many rounds."""
    rooms = [room(f"wet{n}", 8, closed=True, **closure) for n in range(800)]
    rooms += [room(f"room{n}", 8) for n in range(300)]
    meetings = [meeting(f"flooded{n}", f"wet{n}", 8, span(0, 0, 2), organizer=f"p{n}") for n in range(800)]
    for n in range(300):
        slots = range(14 if n < gaps else 16)
        meetings += [meeting(f"room{n}-{slot}", f"room{n}", 8, span(0, slot, 1)) for slot in slots]
    save(rooms, meetings, {"delay_ms": 0, "organizers": {f"p{n}": {"answer": answer} for n in range(800)}})
    run, seconds = run_timed("--max-swaps", "0", "--max-shift", "8h")
    assert expected in run.stdout and seconds < 5, (seconds, run.stdout[-60:])


check_finding_times_is_prompt(gaps=300, answer="agree", expected="Rehoused 300 of 800 meetings, 300 at a new")
check_finding_times_is_prompt(gaps=4, answer="decline", expected="Declined times (800)")
check_finding_times_is_prompt(gaps=4, answer="decline", expected="Declined times (800)", reopens="2027-01-11 16:30")
check_finding_times_is_prompt(gaps=0, answer="agree", expected="800 at a new time", reopens="2027-01-11 09:30")
check_second_choices_dont_wait()
check_making_way_is_prompt(pairs=400, stuck=0)
check_making_way_is_prompt(pairs=150, stuck=500)
check_free_rooms_dont_wait()
for seed, busy in enumerate([0.5, 0.9]):
    check_search_delays_no_free_room(make_campus(seed=seed, busy=busy))
    check_search_delays_no_retry(make_campus(seed=seed, busy=busy))

check_growth(dict(rooms=1, days=500), dict(rooms=1, days=8000))
check_growth(dict(rooms=500, days=1), dict(rooms=8000, days=1))
check_growth(dict(rooms=25, days=62), dict(rooms=100, days=250))
