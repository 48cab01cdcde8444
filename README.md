# Closed Floor Meeting Mover

Rehouses the meetings from closed conference rooms. Each gets a free room if one suits it. If none
does, the mover finds the shortest chain of other meetings that could make way, holds the rooms, and
asks those organizers. All chains run at once, while other people keep booking. The booking service,
the organizers and those other people are stand-ins that the input file describes.

    stet build
    tmp/main examples/small.json --wait 2s

    python3 examples/flood.py > tmp/flood.json    # eighty meetings to move, on a busy campus
    tmp/main tmp/flood.json --wait 1s

The report lists new rooms, meetings moved by agreement, declined swaps, and meetings still without
a place, with the reason. `--wait` is how long an organizer has to answer (30s by default), and
`--max-swaps` is how many other meetings one chain may move (0 to 3, and 3 by default). Ctrl-C
finishes the moves that have begun, releases the holds and prints the report, however long that
takes, and so do SIGTERM and SIGHUP. A second Ctrl-C ends the program at once, with no report.

On a campus with hundreds of rooms, the search for three swaps can be slow. `--max-swaps 2` is far
quicker.

| Exit code | Meaning |
|-|-|
| 0 | No meeting is left in a closed room |
| 1 | Some are still without a place |
| 2 | The input or an option is wrong |
| 3 | The service stopped answering, or the report couldn't be written |
| 129, 130, 143 | It was stopped by SIGHUP, Ctrl-C or SIGTERM |

## Who gets which free room
Free rooms are handed out before swaps are planned. Meetings with the fewest suitable rooms go first,
and each takes the smallest, least equipped room that it can. Ties go as in the file.

Then, before any of those rooms is held, a meeting that was left out gets a room if everything in its
way there has only just been chosen for it, and each of those meetings has another free room that
suits it. They make way, however many they are. If even one has nowhere else to go, none of them
changes. The same order applies, and after each change the mover starts again from the first meeting
that's still left out.

Making way isn't a swap: nobody is asked, it happens even with `--max-swaps 0`, and the report shows
only the room that each meeting got. Once a meeting's new room is held or confirmed, moving it again
is a swap. A meeting that makes way never displaces a further one, so a cleverer arrangement may
sometimes house more.

## The input
```json
{
  "rooms": [
    {"name": "Atlantis", "seats": 20, "closed": true},
    {"name": "Elm", "seats": 8, "equipment": ["video"],
     "outages": [{"equipment": "video",
                  "when": {"start": "2027-01-11 11:30", "end": "2027-01-11 13:00"}}]}
  ],
  "meetings": [
    {"id": "board", "organizer": "ann", "room": "Atlantis", "people": 6, "needs": ["video"],
     "when": {"start": "2027-01-11 09:00", "end": "2027-01-11 10:00"}}
  ],
  "stand_in": {
    "delay_ms": 20,
    "hold_ms": 30000,
    "organizers": {"ann": {"answer": "agree", "after_ms": 200}},
    "others": {"every_ms": 500, "seed": 1}
  }
}
```
`closed`, `equipment`, `outages`, `needs`, and `stand_in` or any of its four fields may be left out.
- `delay_ms` is how long a call to the service takes, and `hold_ms` is how long a hold lasts unless
  it's renewed. The values above are the defaults.
- An `answer` is `agree`, `decline` or `silence`. An organizer who isn't listed stays silent.
- With `others`, someone tries to book a random open room every `every_ms`.

## What's proved, and what's tested
The numbers are those of the rules in NOTES.md. What's proved of the mover holds whatever the service
and the organizers answer. What's proved of the service holds for each call that reaches the
stand-in's ledger. No proof covers a whole run, so it's only tested that calls get there, and that
the parts are wired together correctly.

1. **No room is given up early.** Proved: the mover never gives up a meeting's room until the service
   has confirmed the new one. A room that's confirmed is booked, and one that's held and empty is
   always confirmed. Giving up a room removes that one booking and nothing else, and no other call
   removes any. After a move, the mover has the service's word that the old room is given up, or else
   hands that move to the report as in doubt.
2. **The new room suits.** Checked on every move, by a test that's proved to match the rule: the room
   is open, seats everyone, and has each needed item working in every minute of the meeting. A move
   can't be made without that test. Proved: a planned move's meeting and both of its rooms are the
   calendar's own, no two rooms in an accepted file share a name, and the service's rooms never
   change. The service also checks each move against its own records before it holds it, and so is
   proved never to move a meeting to a room that doesn't suit it, going by its own record of both.
3. **Nobody is moved without a yes.** Proved: the mover confirms no move in a chain until, for each of
   its meetings that isn't in a closed room, the organizer has said yes to that very move. As in 2,
   that's the room that the calendar has the meeting in, so a rehoused meeting is asked like any
   other. That a late yes counts as silence is only tested.
4. **No double booking.** Proved: the service never has two bookings of one room that overlap.
5. **No room is left on hold.** Proved: however a chain ends, the mover asks the service to release
   its hold, unless the program is killed or crashes. While a hold lasts, no other hold or booking
   gets its rooms. Once it's released or has expired, it's gone from the calendar, stands in nobody's
   way and can't come back. This assumes that the times of the calls never go backward. It's only
   tested that they're the clock's times, that a release arrives or is reported as in doubt, that each
   chain has its own hold, and that holds are renewed in time, while organizers think and during the
   moves.
6. **The report is true.** Proved: the moves that a chain hands to the report are exactly those that
   the service confirmed. Collecting them and writing the report are only tested.
7. **Nobody is passed over.** Proved: when free rooms are shared out, no meeting is left out of one
   that nobody was given, or that went to meetings which each still have another. Listing the
   meetings that are waiting, and the rooms that are free for each, is only tested, and so is turning
   the choices into moves.
8. **Making way costs no place.** Proved: once a room is chosen for a meeting, making way never leaves
   it without one. It ends up with a room from its list, which is chosen for nobody else at that time.
   That room is checked as in 2. Someone else can still book it before it's held.

Also only tested:
- Which free room each meeting gets. That's compared with a slow model of the rule.
- That a chain is found whenever a short one exists, and that it's the shortest. The search is
  compared with one that tries everything.
- That a finished run leaves no meeting without a place while a free room or a short chain remains,
  apart from chains that would move someone who refused, and meetings whose holds kept expiring.
- The rest of reading the input, the exit codes, and that the report is printed after a signal.

Whole runs are tested in three ways:
- src/worker.tests draws small campuses, with slow, lost and late calls, rival bookings, expiring
  holds and cancels. The rules are checked after each change to a booking, and the printed report is
  compared with the service's records and the questions that were really asked.
- test/flood.py runs the built program with 80 and 800 meetings to move, and checks its report against
  the input. A report shows neither other people's bookings nor the rooms that a meeting passed
  through. So the script looks for unused chains only in runs where nobody else books, and checks
  consent to a rehoused meeting's second move on a campus that's built to need one.
- test/large.py checks that the time for a run grows in step with the calendars, up to 200,000
  bookings, and that a long search for swaps doesn't delay the moves to free rooms, even after a lost
  race or an expired hold. Nor does making way, with 800 meetings to move.

## The code
src/sharing.stet shares out the free rooms, src/planner.stet searches for a chain, src/progress.stet
decides which to try next, src/attempt.stet carries one out, and src/worker.stet runs them all. They
reach the outside through two ports, `Booking` and `Organizers`, which src/stand_in/ provides.
NOTES.md has the smaller rules.
