"""What the scripts in this folder share: building a campus, saving it, and running the built program on it."""
import json
import os
import subprocess
import sys
from pathlib import Path

sys.path.insert(0, str(Path(__file__).resolve().parent.parent / "examples"))
from flood import make_campus, span  # The scripts import these from here.

CAMPUS_FILE = "campus.json"
COMMAND = [os.environ["PROGRAM"], CAMPUS_FILE]


def room(name, seats, closed=False, **fields):
    return {"name": name, "seats": seats, "closed": closed, **fields}


def meeting(name, place, people, when, organizer="ann", **fields):
    return {"id": name, "organizer": organizer, "room": place, "people": people, "when": when, **fields}


def save(rooms, meetings, stand_in=None):
    """Writes the campus that the next runs read."""
    Path(CAMPUS_FILE).write_text(json.dumps({"rooms": rooms, "meetings": meetings, "stand_in": stand_in or {}}))


def run_program(*options, timeout):
    return subprocess.run([*COMMAND, *options], capture_output=True, text=True, timeout=timeout)


def start_program(*options, stdout=subprocess.PIPE):
    """For a run that's to be sent signals."""
    return subprocess.Popen([*COMMAND, *options], stdout=stdout, text=True)
