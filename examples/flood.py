"""Prints a busy campus whose flooded floor has eighty meetings: python3 flood.py [SCALE [SEED]]"""
import datetime
import json
import random
import sys

MONDAY = datetime.datetime(2027, 1, 11, 9)
EQUIPMENT = ["screen", "video", "whiteboard"]
SLOTS_PER_DAY = 16  # half hours


def span(day, first_slot, slots):
    start = MONDAY + datetime.timedelta(days=day, minutes=30 * first_slot)
    end = start + datetime.timedelta(minutes=30 * slots)
    return {"start": f"{start:%Y-%m-%d %H:%M}", "end": f"{end:%Y-%m-%d %H:%M}"}


def make_room(rng, name, closed):
    equipment = [item for item in EQUIPMENT if rng.random() < 0.7]
    outages = [
        {"equipment": item, "when": span(rng.randrange(2), rng.randrange(SLOTS_PER_DAY), 3)}
        for item in equipment
        if rng.random() < 0.2
    ]
    seats = rng.choice([4, 4, 6, 8, 8, 12, 20])
    return {"name": name, "seats": seats, "equipment": equipment, "outages": outages, "closed": closed}


def fill(rng, room, organizers, busy):
    """Yields two days of meetings for the room."""
    for day in range(2):
        slot = 0
        while slot < SLOTS_PER_DAY:
            slots = min(rng.choice([1, 2, 2, 2, 4]), SLOTS_PER_DAY - slot)
            if rng.random() < busy:
                yield {
                    "id": f"{room['name']}-{day * SLOTS_PER_DAY + slot}",
                    "organizer": rng.choice(organizers),
                    "room": room["name"],
                    "people": rng.randint(2, room["seats"]),
                    "needs": [item for item in room["equipment"] if rng.random() < 0.3],
                    "when": span(day, slot, slots),
                }
            slot += slots


def make_campus(scale=1, seed=1, busy=0.75):
    rng = random.Random(seed)
    organizers = [f"person{n}" for n in range(60 * scale)]
    closed = [make_room(rng, f"wet{n}", True) for n in range(7 * scale)]
    dry = [make_room(rng, f"room{n}", False) for n in range(30 * scale)]
    stranded = [meeting for room in closed for meeting in fill(rng, room, organizers, 1)]
    meetings = rng.sample(stranded, 80 * scale)
    meetings += [meeting for room in dry for meeting in fill(rng, room, organizers, busy)]
    answers = {
        name: {
            "answer": rng.choices(["agree", "decline", "silence"], [8, 1, 1])[0],
            "after_ms": rng.randrange(500),
        }
        for name in sorted({meeting["organizer"] for meeting in meetings})
    }
    stand_in = {"hold_ms": 2000, "organizers": answers, "others": {"every_ms": 20, "seed": seed}}
    return {"rooms": closed + dry, "meetings": meetings, "stand_in": stand_in}


if __name__ == "__main__":
    json.dump(make_campus(*map(int, sys.argv[1:])), sys.stdout, indent=1)
