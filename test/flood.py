#!/usr/bin/env python3
"""Runs the built program on generated campuses, and checks its report against the input."""
import datetime
import functools
import itertools
import re
import sys
from collections import defaultdict

sys.dont_write_bytecode = True
import harness
from harness import make_campus, run_program, save, span

WAIT_MS = 1000
MAX_SWAPS = 3
REFUSALS = {"decline": "said no", "silence": "didn't answer"}


def read_sections(report):
    sections = defaultdict(list)
    for block in report.split("\n\n")[:-1]:
        title, *rows = block.split("\n")
        sections[title.split(" (")[0]] = [re.split(" {2,}", row.strip()) for row in rows]
    return sections


def overlap(a, b):
    return a["start"] < b["end"] and b["start"] < a["end"]


def is_closed(room, meeting):
    return room["closed"] and ("reopens" not in room or meeting["when"]["start"] < room["reopens"])


def suits(room, meeting):
    out_of_order = {it["equipment"] for it in room["outages"] if overlap(it["when"], meeting["when"])}
    has_equipment = set(meeting["needs"]) <= set(room["equipment"]) - out_of_order
    return not is_closed(room, meeting) and room["seats"] >= meeting["people"] and has_equipment


def other_times(meeting):
    """Every time that --max-shift 8h allows in the usual hours."""
    own = {key: datetime.datetime.fromisoformat(it) for key, it in meeting["when"].items()}
    day = meeting["when"]["start"][:10]
    for quarters in range(-32, 33):
        when = {key: f"{it + datetime.timedelta(minutes=15 * quarters):%Y-%m-%d %H:%M}" for key, it in own.items()}
        if quarters and f"{day} 09:00" <= when["start"] and when["end"] <= f"{day} 17:00":
            yield when


class Run:
    """One run's report, and the campus as that report leaves it."""

    def __init__(self, campus, *options):
        save(**campus)
        run = run_program("--wait", f"{WAIT_MS}ms", *options, timeout=120)
        self.report = run.stdout
        self.sections = read_sections(run.stdout)
        self.still_stranded = [row[0] for row in self.sections["Still without a place"]]
        assert (run.returncode, run.stderr) == (1 if self.still_stranded else 0, ""), run
        assert not self.sections["To check by hand"]

        self.rooms = {room["name"]: room for room in campus["rooms"]}
        self.meetings = {meeting["id"]: dict(meeting) for meeting in campus["meetings"]}
        self.scripts = campus["stand_in"]["organizers"]
        self.stranded = self.in_closed_rooms()
        # A time is declined before its meeting has moved, but a swap may be declined at a new time.
        self.check_descriptions(self.sections.keys() - {"Declined swaps"})
        self.check_declined_times()
        self.apply_moves()
        self.apply_new_times()
        self.check_calendars()
        self.check_descriptions(["Declined swaps"])
        self.check_declined_swaps()
        self.check_reasons()

    def in_closed_rooms(self):
        return [name for name, it in self.meetings.items() if is_closed(self.rooms[it["room"]], it)]

    def answer(self, organizer):
        script = self.scripts[organizer]
        return script["answer"] if script["after_ms"] < WAIT_MS else "silence"

    def check_descriptions(self, titles):
        for title in titles:
            for name, when, organizer, *_ in self.sections[title]:
                meeting = self.meetings[name]
                assert when == f"{meeting['when']['start']}-{meeting['when']['end'][-5:]}", name
                assert organizer == meeting["organizer"], name

    def apply_moves(self):
        for title in ["New rooms", "Moved by agreement"]:
            for name, _, organizer, move in self.sections[title]:
                meeting = self.meetings[name]
                old, new = (self.rooms[room] for room in move.split(" -> "))
                assert old["name"] == meeting["room"] and is_closed(old, meeting) == (title == "New rooms"), name
                # A row doesn't show a rehoused meeting's later moves. check_second_moves covers those.
                assert is_closed(old, meeting) or self.answer(organizer) == "agree", name
                assert suits(new, meeting), name
                meeting["room"] = new["name"]

    def as_offered(self, name, move, at):
        meeting = self.meetings[name]
        old, new = move.split(" -> ")
        day = meeting["when"]["start"][:10]
        start, end = at.removeprefix("at ").split("-")
        offered = meeting | {"room": new, "when": {"start": f"{day} {start}", "end": f"{day} {end}"}}
        assert old == meeting["room"] and is_closed(self.rooms[old], meeting), name
        assert offered["when"] in other_times(meeting) and suits(self.rooms[new], offered), name
        return offered

    def others_with_same(self, field, meeting):
        """The other meetings at this one's time that have its room, or its organizer."""
        return [
            it["id"]
            for it in self.meetings.values()
            if it[field] == meeting[field] and it["id"] != meeting["id"] and overlap(it["when"], meeting["when"])
        ]

    def apply_new_times(self):
        for name, _, organizer, move, at in self.sections["New times"]:
            assert self.answer(organizer) == "agree", name
            self.meetings[name] = self.as_offered(name, move, at)
        for name, *_ in self.sections["New times"]:
            assert not self.others_with_same("organizer", self.meetings[name]), name

    def check_declined_times(self):
        rows = self.sections["Declined times"]
        assert len({row[0] for row in rows}) == len(rows), "a meeting got a second offer"
        for name, _, organizer, move, at, reply in rows:
            self.as_offered(name, move, at)
            assert reply == REFUSALS.get(self.answer(organizer)), name

    def check_calendars(self):
        by_room = defaultdict(list)
        for meeting in self.meetings.values():
            assert not any(overlap(meeting["when"], other) for other in by_room[meeting["room"]]), meeting
            by_room[meeting["room"]].append(meeting["when"])

        assert self.still_stranded == self.in_closed_rooms()
        rehoused = len(self.stranded) - len(self.still_stranded)
        retimed = len(self.sections["New times"])
        ending = f", {retimed} at a new time." if retimed else "."
        assert self.report.endswith(f"\nRehoused {rehoused} of {len(self.stranded)} meetings{ending}\n")

    def check_declined_swaps(self):
        rows = self.sections["Declined swaps"]
        assert len({row[0] for row in rows}) == len(rows), "someone was asked again after refusing"
        for name, _, organizer, move, beneficiary, reply in rows:
            old, new = move.split(" -> ")
            assert self.meetings[name]["room"] == old, f"{name} was moved after a refusal"
            assert new != old and suits(self.rooms[new], self.meetings[name]), name
            assert beneficiary in [f"for {other}" for other in self.stranded], name
            assert reply == REFUSALS.get(self.answer(organizer)), name

    def may_be_in_refused_chain(self, meeting):
        """A report doesn't list a refused chain's moves. One may have needed this meeting's room."""
        room = self.rooms[meeting["room"]]
        return self.sections["Declined swaps"] and "reopens" in room and room["reopens"] < meeting["when"]["end"]

    def check_reasons(self):
        refused = {row[4] for row in self.sections["Declined swaps"]}
        for name, _, _, room, reason in self.sections["Still without a place"]:
            meeting = self.meetings[name]
            if any(row[0] == name for row in self.sections["Declined times"]):
                expected = "another time was refused"
            elif not any(suits(other, meeting) for other in self.rooms.values()):
                expected = "no open room has the seats and equipment"
            elif f"for {name}" in refused or ("swaps" in reason and self.may_be_in_refused_chain(meeting)):
                expected = "the swaps that would free a room were refused"
            else:
                expected = "every room that suits it is taken"
            assert (room, reason) == (meeting["room"], expected), (name, room, reason)


class Search:
    """Looks for a chain in the campus that a run leaves. Whoever refused stays put."""

    def __init__(self, run, max_swaps):
        self.max_swaps = max_swaps
        self.meetings = run.meetings
        self.fixed = {row[0] for row in run.sections["Declined swaps"]}
        self.fixed |= {row[0] for row in run.sections["Declined times"]} - set(run.still_stranded)
        by_room = defaultdict(list)
        for meeting in run.meetings.values():
            by_room[meeting["room"]].append(meeting)

        # For each meeting, the other rooms that suit it, and who is in the way in each.
        self.in_the_way = functools.cache(
            lambda name: {
                place: {it["id"] for it in by_room[place] if self.coincide(name, it["id"])}
                for place, room in run.rooms.items()
                if place != run.meetings[name]["room"] and suits(room, run.meetings[name])
            }
        )

    def coincide(self, a, b):
        return overlap(self.meetings[a]["when"], self.meetings[b]["when"])

    def can_place(self, to_place, moves):
        if to_place & self.fixed or len(moves) + len(to_place) > 1 + self.max_swaps:
            return False
        if not to_place:
            return any(map(self.works, itertools.permutations(moves.items())))
        name = min(to_place)
        return any(
            self.can_place((to_place | others) - {name, *moves}, {**moves, name: place})
            for place, others in self.in_the_way(name).items()
        )

    def works(self, order):
        """Says whether each move's room is empty when its turn comes."""
        done = {}
        for name, place in order:
            is_taken = any(to == place and self.coincide(name, other) for other, to in done.items())
            if is_taken or self.in_the_way(name)[place] - done.keys():
                return False
            done[name] = place
        return True


def check(campus, at_least):
    run = Run(campus)
    assert len(run.sections["New rooms"]) >= at_least, run.report
    assert run.sections["Moved by agreement"] and run.sections["Declined swaps"], run.report
    assert not run.sections["New times"] and not run.sections["Declined times"], run.report
    return run


def check_nothing_is_left(campus, at_least):
    """Nobody else books in this run, since the report wouldn't show which rooms they took."""
    del campus["stand_in"]["others"]
    run = check(campus, at_least)
    assert run.still_stranded
    check_no_chain_is_left(run)


def check_no_chain_is_left(run, max_swaps=MAX_SWAPS):
    search = Search(run, max_swaps)
    for name in run.still_stranded:
        assert not search.can_place({name}, {}), f"{name} could have been rehoused"


def check_new_times(campus, at_least):
    """New times take nothing from anyone who could keep their own, and no gap is overlooked. Without
    swaps or other people's bookings, timing can't change who gets a room at their own time."""
    del campus["stand_in"]["others"]
    run = Run(campus, "--max-swaps", "0", "--max-shift", "8h")
    assert run.sections["New rooms"] == Run(campus, "--max-swaps", "0").sections["New rooms"]
    assert len(run.sections["New times"]) >= at_least and run.sections["Declined times"], run.report
    check_no_time_is_left(run)


def check_no_time_is_left(run):
    taken = defaultdict(list)
    for meeting in run.meetings.values():
        taken[meeting["room"]].append(meeting["when"])
    for name in set(run.still_stranded) - {row[0] for row in run.sections["Declined times"]}:
        for when in other_times(run.meetings[name]):
            for place, room in run.rooms.items():
                moved = run.meetings[name] | {"room": place, "when": when}
                if suits(room, moved) and not any(overlap(when, other) for other in taken[place]):
                    assert run.others_with_same("organizer", moved), f"{name} could have had {place} {when}"


def check_reopening(campus, max_swaps=MAX_SWAPS):
    """The closed rooms come back one by one, some of them in the middle of a meeting."""
    del campus["stand_in"]["others"]
    for n, room in enumerate(it for it in campus["rooms"] if it["closed"]):
        room["reopens"] = span(1, 3 * n % 16, 1)["start"]
    run = Run(campus, "--max-shift", "8h", "--max-swaps", str(max_swaps))
    assert run.still_stranded and run.sections["New times"], run.report
    assert any("-> wet" in row[3] for row in run.sections["New rooms"]), run.report
    check_no_chain_is_left(run, max_swaps)
    check_no_time_is_left(run)


def check_second_moves():
    """Each day, a short meeting is rehoused in oak, and then has to go on to elm for a long one."""
    seats = {"wet": 8, "damp": 8, "oak": 8, "elm": 9, "nook": 2}
    rooms = [
        harness.room(name, count, closed=name in ("wet", "damp"), equipment=[], outages=[])
        for name, count in seats.items()
    ]
    scripts = {answer: {"answer": answer, "after_ms": 0} for answer in ["agree", "decline", "silence"]}
    scripts["late"] = {"answer": "agree", "after_ms": 5 * WAIT_MS}
    organizers = list(scripts) * 10
    meetings = [
        harness.meeting(f"{name}{day}", place, people, when, who, needs=[])
        for day, organizer in enumerate(organizers)
        for name, who, place, people, when in [
            ("short", organizer, "wet", 8, span(day, 0, 1)),
            ("long", "silence", "damp", 8, span(day, 0, 2)),
            ("small", "agree", "oak", 2, span(day, 1, 1)),
            ("large", "agree", "elm", 9, span(day, 1, 1)),
        ]
    ]
    run = Run({"rooms": rooms, "meetings": meetings, "stand_in": {"organizers": scripts}})
    declined = {row[0]: row[3:5] for row in run.sections["Declined swaps"]}
    for day, organizer in enumerate(organizers):
        places = [run.meetings[f"{name}{day}"]["room"] for name in ["short", "long", "small"]]
        if organizer == "agree":
            assert places == ["elm", "oak", "nook"], run.report
        else:
            assert places == ["oak", "damp", "oak"], run.report
            assert declined[f"short{day}"] == ["oak -> elm", f"for long{day}"], run.report


check_second_moves()

# Real timing decides who wins each race, so the counts vary a little from run to run.
check(make_campus(), at_least=60)
check(make_campus(busy=0.9, seed=2), at_least=25)
check(make_campus(scale=10, busy=0.8), at_least=710)

# This campus has free rooms for everyone, so it needs swaps only if others take them first.
assert len(Run(make_campus(scale=10)).sections["New rooms"]) >= 750

check_nothing_is_left(make_campus(), at_least=60)
check_nothing_is_left(make_campus(busy=0.9, seed=2), at_least=25)

check_new_times(make_campus(busy=0.8), at_least=5)
check_new_times(make_campus(busy=0.85, seed=4), at_least=10)
assert Run(make_campus(scale=10, busy=0.8), "--max-shift", "8h").sections["New times"]

check_reopening(make_campus(busy=0.85, seed=4))

# This script's own search would take many minutes to rule out longer chains here.
check_reopening(make_campus(scale=10, busy=0.9), max_swaps=1)
