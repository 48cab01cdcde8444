#!/usr/bin/env python3
"""Runs the built program on generated campuses, and checks its report against the input."""
import json
import os
import re
import subprocess
import sys
from collections import defaultdict
from pathlib import Path

sys.dont_write_bytecode = True
sys.path.insert(0, str(Path(__file__).resolve().parent.parent / "examples"))
from flood import make_campus


def read_sections(report):
    sections = defaultdict(list)
    for block in report.split("\n\n")[:-1]:
        title, *rows = block.split("\n")
        sections[title.split(" (")[0]] = [re.split(" {2,}", row.strip()) for row in rows]
    return sections


def overlap(a, b):
    return a["start"] < b["end"] and b["start"] < a["end"]


def check(campus, at_least):
    Path("campus.json").write_text(json.dumps(campus))
    command = [os.environ["PROGRAM"], "campus.json", "--wait", "1s"]
    run = subprocess.run(command, capture_output=True, text=True, timeout=120)
    sections = read_sections(run.stdout)
    homeless = [row[0] for row in sections["Still without a place"]]
    assert (run.returncode, run.stderr) == (1 if homeless else 0, ""), run
    assert not sections["To check by hand"]

    rooms = {room["name"]: room for room in campus["rooms"]}
    meetings = {meeting["id"]: meeting for meeting in campus["meetings"]}
    answers = campus["stand_in"]["organizers"]
    moves = sections["New rooms"] + sections["Moved by agreement"]
    for name, _, organizer, move in moves:
        meeting = meetings[name]
        old, new = (rooms[room] for room in move.split(" -> "))
        assert old["name"] == meeting["room"] and organizer == meeting["organizer"], name
        assert old["closed"] or answers[organizer]["answer"] == "agree", name
        assert not new["closed"] and new["seats"] >= meeting["people"], name
        assert set(meeting["needs"]) <= set(new["equipment"]), name
        for outage in new["outages"]:
            is_needed = outage["equipment"] in meeting["needs"]
            assert not (is_needed and overlap(outage["when"], meeting["when"])), name
        meeting["room"] = new["name"]

    by_room = defaultdict(list)
    for meeting in meetings.values():
        assert not any(overlap(meeting["when"], other) for other in by_room[meeting["room"]]), meeting
        by_room[meeting["room"]].append(meeting["when"])

    assert homeless == [name for name, meeting in meetings.items() if rooms[meeting["room"]]["closed"]]
    assert len(sections["New rooms"]) >= at_least and sections["Moved by agreement"], run.stdout


# Real timing decides who wins each race, so the counts vary a little from run to run.
check(make_campus(), at_least=60)
check(make_campus(busy=0.9, seed=2), at_least=25)
check(make_campus(scale=10), at_least=750)
