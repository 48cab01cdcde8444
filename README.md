# Closed Floor Meeting Mover

Rehouses the meetings from closed conference rooms. Each gets a free room if one suits it. If none
does, the mover finds the shortest chain of other meetings that could make way, holds the rooms, and
asks those organizers. Chains run side by side, up to 10,000 at once, while other people keep booking.
With `--max-shift`, a meeting that's still left out is offered another time. The booking service, the
organizers and those other people are stand-ins that the input file describes.

    stet build
    tmp/main examples/small.json --wait 2s

    python3 examples/flood.py > tmp/flood.json    # eighty meetings to move, on a busy campus
    tmp/main tmp/flood.json --wait 1s

The report lists new rooms and times, meetings moved by agreement, declined swaps and times, and
meetings still without a place, with the reason. `--wait` is how long an organizer has to answer (30s
by default), and `--max-swaps` is how many other meetings one chain may move (0 to 3, and 3 by
default). `--max-shift` is the most that a meeting's start may move, either way (0s by default).

Ctrl-C finishes the moves that have begun, releases the holds and prints the report, however long
that takes, and so do SIGTERM and SIGHUP. A second Ctrl-C ends the program at once, with no report.

On a campus with hundreds of rooms, the search for three swaps can be slow. `--max-swaps 2` is far
quicker.

| Exit code | Meaning |
|-|-|
| 0 | No meeting is left in a closed room |
| 1 | Some are still without a place |
| 2 | The input or an option is wrong |
| 3 | The service stopped answering, or the report couldn't be written |
| 129, 130, 143 | It was stopped by SIGHUP, Ctrl-C or SIGTERM |

## Who gets which free room
Free rooms are handed out before swaps are planned. Meetings with the fewest suitable rooms go first,
and each takes the smallest, least equipped room that it can. Ties go as in the file.

Then, before any of those rooms is held, a meeting that was left out gets a room if everything in its
way there has only just been chosen for it, and each of those meetings has another free room that
suits it. They make way, however many they are. If even one has nowhere else to go, none of them
changes. The same order applies, and after each change the mover starts again from the first meeting
that's still left out.

Making way isn't a swap: nobody is asked, it happens even with `--max-swaps 0`, and the report shows
only the room that each meeting got. Once a meeting's new room is held or confirmed, moving it again
is a swap. A meeting that makes way never displaces a further one, so a cleverer arrangement may
sometimes house more.

## Offering another time
    tmp/main examples/full.json --max-shift 2h

    New times (1)
      board  2027-01-11 10:00-11:00  ann  Atlantis -> Elm  at 08:30-09:30

    Declined times (1)
      retro  2027-01-11 14:00-15:00  bo  Atlantis -> Elm  at 13:00-14:00  said no

    Still without a place (2)
      retro  2027-01-11 14:00-15:00  bo  Atlantis  another time was refused
      exam   2027-01-11 16:00-17:00  di  Atlantis  every room that suits it is taken

    Rehoused 1 of 3 meetings, 1 at a new time.

Offers begin once no chain is running, and no free room or allowed chain can house anyone at their own
time. They go only to meetings that are still in closed rooms, and never to one that has
`"fixed_time": true`, like the exam above, or that was given up when three of its holds expired.

- The meeting keeps its length and its starting date, and its start moves by a multiple of 15 minutes.
  It lies wholly within the file's `hours`, which limit only new times.
- The room is free, and suits the meeting for all of the new time, outages included. Nobody is swapped
  or makes way for a new time.
- The new time overlaps none of the organizer's other meetings, even one without a place. While an
  offer is open, both its times count. Back to back is fine, and so is overlapping its own old time in
  another room.
- The nearest time wins, and later beats earlier. Then comes the smallest, least equipped room, and
  then the file's order.
- Meetings with the fewest rooms that suit them at their own time choose first, and ties go as in the
  file. Offers run at once, each avoiding those that are open, except for overrunning meetings (see
  below). Whenever one ends, the meetings that are still waiting are considered again.

The room is held, and then the organizer is asked, with `--wait` to answer. After a yes, the new
booking is confirmed, and then the old one is given up. That meeting is listed only under "New times",
and counts as rehoused. A no, or silence, releases the hold, and the meeting gets no second offer. If
someone else takes the room first, the next best is tried, which may be that room at another time.
Renewals, expired holds, signals and a failing service work as for chains.

## When a closed room reopens
A closed room may have `"reopens": "2027-01-12 09:00"`, written like a meeting's start. Without it,
the room is closed on every date. A malformed `reopens` (even `null`), or one on a room that isn't
closed, is refused. Throughout this page, a room is closed for a meeting that starts before that
moment, and open for one that starts then or later.

- Meetings that start before it need a new place, even if they end after it. The rest don't, and they
  don't count in the summary or toward the exit code. Moving one of those is a swap, and needs a yes.
- From that moment on, the room is given out like any other, in the usual order: as a free room, in a
  chain, or for a new time. Other people can book it too.
- A meeting may be offered a later time in its own room, shown as `Wet -> Wet  at 12:15-13:15`. That
  time can't overlap its old one, since it keeps that booking until the new one is confirmed.
- The report's reasons go by the meeting's own time, so a room that reopens later doesn't count as open.

An *overrunning* meeting starts before its room reopens, and ends after. When it moves, the time that
it leaves is given out too, and meetings that can keep their own time come first.

- When free rooms are shared out and overrunning meetings get some, those move first. Everyone else's
  rooms are then shared out afresh. In the rare case that this would leave out a meeting that had just
  made way for them, those who made way move first too.
- Overrunning meetings get their offers first, one at a time, in the usual order. After each yes, free
  rooms and chains are tried again. Other offers are made only when no overrunning meeting has an offer
  open or can be made one. So each silent organizer among them adds a whole `--wait` to the run.
- An overrunning meeting's offer avoids any room and time that another waiting meeting could have at
  its own time, were it not for an overrunning meeting's booking. If it has only such choices, it goes
  after the other overrunning meetings, and is then offered the best of them.

That leaves three ways in which a new time can keep a meeting out of a room at its own time. In each,
the meeting could have had that room only once an overrunning meeting had left.

- An overrunning meeting has only such choices, as above.
- The meeting needs a swap as well. An overrunning meeting's offer spares the rooms that would be free,
  and not those that a chain would use.
- An overrunning meeting can't be made an offer until another of its organizer's meetings has moved to
  a new time. The offers that were made in the meantime stand.

An overrunning meeting may also agree to a new time, and then see a later one's leaving free a room at
its old time. It isn't moved back.

## The input
```json
{
  "hours": {"start": "09:00", "end": "17:00"},
  "rooms": [
    {"name": "Atlantis", "seats": 20, "closed": true, "reopens": "2027-01-12 09:00"},
    {"name": "Elm", "seats": 8, "equipment": ["video"],
     "outages": [{"equipment": "video",
                  "when": {"start": "2027-01-11 11:30", "end": "2027-01-11 13:00"}}]}
  ],
  "meetings": [
    {"id": "board", "organizer": "ann", "room": "Atlantis", "people": 6, "needs": ["video"],
     "fixed_time": false, "when": {"start": "2027-01-11 09:00", "end": "2027-01-11 10:00"}}
  ],
  "stand_in": {
    "delay_ms": 20,
    "hold_ms": 30000,
    "organizers": {"ann": {"answer": "agree", "after_ms": 200}},
    "others": {"every_ms": 500, "seed": 1}
  }
}
```
`hours`, `closed`, `reopens`, `equipment`, `outages`, `needs`, `fixed_time`, and `stand_in` or any of
its four fields may be left out.
- `hours` must end after they start. Those above are the default.
- `delay_ms` is how long a call to the service takes, and `hold_ms` is how long a hold lasts unless
  it's renewed. The values above are the defaults.
- An `answer` is `agree`, `decline` or `silence`. An organizer who isn't listed stays silent.
- With `others`, someone tries to book a random open room every `every_ms`.

## What's proved, and what's tested
The numbers are those of the rules in NOTES.md. What's proved of the mover holds whatever the service
and the organizers answer. What's proved of the service holds for each call that reaches it, and for
holds it assumes that time never goes backward. No proof covers a whole run. So it's only tested that
the parts are wired together correctly, and that a run finishes and houses those that it can.

1. **No room is given up early.** Proved: the mover never gives up a meeting's room until the service
   has confirmed the new one. A room that's confirmed is booked, and one that's held and empty is
   always confirmed. Giving up a room removes that one booking and nothing else, and no other call
   removes any. After a move, the mover has the service's word that the old room is given up, or else
   hands that move to the report as in doubt.
2. **The new room suits.** Checked on every move, by a test that's proved to match the rule: the room
   is open, seats everyone, and has each needed item working in every minute of the meeting. Proved:
   no move skips that test, the mover goes by the calendar's own rooms and meetings, and the service
   books no move that's unsuitable by its own records. Also proved: no two rooms in an accepted file
   share a name, and the service's rooms never change.
3. **Nobody is moved without a yes.** Proved: the mover confirms no move in a chain until, for each of
   its meetings that isn't in a closed room, the organizer has said yes to that very move. That
   includes a meeting that's already been rehoused. That a late yes counts as silence is only tested.
4. **No double booking.** Proved: the service never has two bookings of one room that overlap.
5. **No room is left on hold.** Proved: however a chain ends, the mover asks the service to release
   its hold, unless the program is killed or crashes. While a hold lasts, no other hold or booking
   gets its rooms. Once it's released or has expired, it's gone from the calendar, stands in nobody's
   way and can't come back. It's only tested that a release arrives or is reported as in doubt, that
   each chain has its own hold, and that holds are renewed in time.
6. **The report is true.** Proved: a chain reports a move as made exactly when it heard the service
   confirm it. If that answer never came, the service may have made the move anyway. It's only tested
   that such a move is listed under "To check by hand". Collecting the moves and writing the report
   are only tested too.
7. **Nobody is passed over.** Proved, for each time that free rooms are shared out: a meeting isn't
   left out while one of its free rooms is unused, or was just chosen for meetings that each have
   another. That doesn't cover a room that comes free later. Finding the waiting meetings and their
   free rooms is only tested, and so is turning the choices into moves.
8. **Making way costs no place.** Proved: a meeting that makes way is given another of the free rooms
   that were found for it, and nobody else is given that room for that time. It's checked as in 2.
   Someone else can still book it before it's held. It's only tested that one which makes way for an
   overrunning meeting still gets a room when they're shared out afresh.
9. **No new time without a yes.** Proved: the mover confirms no move to another time until the
   organizer has said yes to that very time and room. 1, 2 and 5 hold for offers as they do for
   chains. The service books a meeting at a new time only by confirming a move that's on hold, and
   only at the time that the move names.
10. **A new time never puts an organizer in two meetings at once.** Proved: an offer's time overlaps
    none of its organizer's other meetings in the calendar that it's planned from. Nor does it overlap
    the old or new time of another offer to that organizer. It's only tested that this calendar and
    the list of open offers are up to date.
11. **Own times come first.** Proved: an overrunning meeting's offer is planned by itself, and no offer
    is planned while one is among the open offers. Only tested: offers wait until every chain has
    ended, and take no room that a waiting meeting could have had at its own time, free or by a short
    chain. That has the three limits given under "When a closed room reopens".
12. **A reopened room is a place.** Proved: each meeting that the report takes to be without a place is
    in a closed room that hasn't reopened by its start. Writing those rows is only tested, and so is
    that no meeting which needs a place is overlooked.
13. **Nothing changes without `reopens`.** Only tested, by the cases and models from before that field.
14. **A prompt service is never blamed.** Only tested, with up to 100,000 meetings to move and holds of
    a second or more. Holds of a small fraction of a second can still expire on a very large campus,
    since the stand-in service answers no other call while it copies out the calendars.

Also proved of each offer that's planned: its meeting is in a closed room and has no fixed time, keeps
its length and its date, moves by a multiple of 15 minutes within `--max-shift`, and lies within the
hours.

Also only tested:
- Which free room each meeting gets. That's compared with a slow model of the rule.
- That a time is offered whenever one is free, and which time and room it is. That's compared with a
  slow model too.
- That a chain is found whenever a short one exists, and that it's the shortest. The search is
  compared with one that tries everything.
- That a finished run leaves no meeting without a place while a free room or a short chain remains,
  apart from chains that would move someone who refused, and meetings whose holds kept expiring.
- The rest of reading the input, the exit codes, and that the report is printed after a signal.

Whole runs are tested in four ways:
- src/worker.tests draws small campuses, with slow, lost and late calls, rival bookings, expiring
  holds and cancels. The rules are checked after each change to a booking, and the printed report is
  compared with the service's records and the questions that were really asked.
- test/flood.py runs the built program with 80 and 800 meetings to move, and checks its report against
  the input. A report shows neither other people's bookings nor the rooms that a meeting passed
  through. So the script looks for unused chains only in runs where nobody else books, and checks
  consent to a rehoused meeting's second move on a campus that's built to need one.
- test/large.py checks that the time to move 80 meetings grows in step with the calendars, up to
  200,000 bookings, and that a long search for swaps doesn't delay the moves to free rooms, even after
  a lost race or an expired hold. Nor does making way, with 800 meetings to move. It also checks that
  finding times for 800 takes no more than a few seconds.
- test/many_moves.py rehouses thousands of meetings by free rooms, by swaps and by offers, with short
  holds, and once with the program paused for most of the time. Every meeting has to get its place.

## The code
src/sharing.stet shares out the free rooms, src/planner.stet searches for a chain, src/offers.stet
finds other times, src/progress.stet decides which to try next, src/attempt.stet carries one out, and
src/worker.stet runs them all. They reach the outside through two ports, `Booking` and `Organizers`,
which src/stand_in/ provides. NOTES.md has the smaller rules.
