# Closed Floor Meeting Mover

Rehouses the meetings from closed conference rooms. Each gets a free room if one suits it. If none
does, the mover finds the shortest chain of other meetings that could make way, holds the rooms, and
asks those organizers. All chains run at once, while other people keep booking. The booking service,
the organizers and those other people are stand-ins that the input file describes.

    stet build
    tmp/main examples/small.json --wait 2s

    python3 examples/flood.py > tmp/flood.json    # eighty meetings to move, on a busy campus
    tmp/main tmp/flood.json --wait 1s

The report lists new rooms, meetings moved by agreement, declined swaps, and meetings still without
a place, with the reason. `--wait` is how long an organizer has to answer (30s by default), and
`--max-swaps` is how many other meetings one chain may move (0 to 3, and 3 by default). Ctrl-C
finishes the moves that have begun, releases the holds and prints the report.

| Exit code | Meaning |
|-|-|
| 0 | No meeting is left in a closed room |
| 1 | Some are still without a place |
| 2 | The input or an option is wrong |
| 3 | The service stopped answering, or the report couldn't be written |

## The input
```json
{
  "rooms": [
    {"name": "Atlantis", "seats": 20, "closed": true},
    {"name": "Elm", "seats": 8, "equipment": ["video"],
     "outages": [{"equipment": "video",
                  "when": {"start": "2027-01-11 11:30", "end": "2027-01-11 13:00"}}]}
  ],
  "meetings": [
    {"id": "board", "organizer": "ann", "room": "Atlantis", "people": 6, "needs": ["video"],
     "when": {"start": "2027-01-11 09:00", "end": "2027-01-11 10:00"}}
  ],
  "stand_in": {
    "delay_ms": 20,
    "hold_ms": 30000,
    "organizers": {"ann": {"answer": "agree", "after_ms": 200}},
    "others": {"every_ms": 500, "seed": 1}
  }
}
```
`closed`, `equipment`, `outages`, `needs`, and `stand_in` or any of its four fields may be left out.
- `delay_ms` is how long a call to the service takes, and `hold_ms` is how long a hold lasts unless
  it's renewed. The values above are the defaults.
- An `answer` is `agree`, `decline` or `silence`. An organizer who isn't listed stays silent.
- With `others`, someone tries to book a random open room every `every_ms`.

## What's proved, and what's tested
Proved, whatever the service and the organizers answer:
- The mover never gives up a meeting's room until the service has confirmed the new one.
- It confirms no move in a chain until, for each of the chain's meetings that isn't in a closed room,
  the organizer has said yes to that very move.
- However a chain ends, the mover asks the service to release its hold, unless the program is killed
  or crashes. A hold that isn't released expires, which is only tested.
- The moves that a chain hands to the report are exactly those that the service confirmed. Turning
  them into the report's text is only tested.
- The stand-in service never has two bookings of one room that overlap.

Checked on every move, by a test that's proved to match the rule: the new room is open, seats
everyone, and has each needed item working in every minute of the meeting. A move can't be made
without that test.

Only tested:
- That a chain is found whenever a short one exists, and that it's the shortest. The search is
  compared with one that tries everything.
- That holds keep others out, are renewed while organizers think, and that a late yes is silence.
- Whole runs, with lost and late calls, rival bookings and cancels, where the rules are checked after
  each change to a booking. test/flood.py runs the built program with 80 and 800 meetings to move.
- Reading the input, the report and the exit codes.

## The code
src/planner.stet searches for a chain, src/progress.stet decides which to try next, src/attempt.stet
carries one out, and src/worker.stet runs them all. They reach the outside through two ports,
`Booking` and `Organizers`, which src/stand_in/ provides. NOTES.md has the smaller rules.
