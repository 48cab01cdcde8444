# Closed Floor Meeting Mover

When conference rooms close, this command finds new rooms for their meetings. A meeting is *stranded*
if its room is closed when it starts. Each stranded meeting gets a free room if one suits it. If none
does, the mover looks for the shortest *chain* of other meetings that could change rooms to clear one.
It holds those rooms, and asks the organizers to agree to these *swaps*. If you allow it, a meeting
that's still left out is offered another time. That's all that a stranded meeting's organizer is ever
asked about.

The booking service, the organizers and the other people who keep booking rooms are stand-ins that the
input file describes. So the mover changes no real calendar and saves nothing. It only prints a report.

## Running it
Build it, and give it a file that describes a campus. Here, each organizer has two seconds to answer.

    stet build
    tmp/main examples/small.json --wait 2s

It prints this report, and exits with 1, since three meetings are left without a place.

    New rooms (2)
      board    2027-01-11 09:00-10:00  ann  Atlantis -> Oak
      standup  2027-01-11 14:00-15:00  cy   Lagoon -> Nook

    Moved by agreement (2)
      design   2027-01-11 09:00-10:00  bo  Oak -> Elm
      pairing  2027-01-11 09:00-10:00  cy  Elm -> Nook

    Declined swaps (2)
      hiring  2027-01-11 11:00-12:00  eli  Oak -> Nook  for sales-call  said no
      budget  2027-01-11 13:00-14:00  fay  Oak -> Nook  for retro       didn't answer

    Still without a place (3)
      sales-call  2027-01-11 11:00-12:00  dee  Atlantis  the swaps that would free a room were refused
      retro       2027-01-11 13:00-14:00  ann  Lagoon    the swaps that would free a room were refused
      all-hands   2027-01-11 15:00-16:00  dee  Lagoon    no open room has the seats and equipment

    Rehoused 2 of 5 meetings.

The standup got a free room, and the board got Oak because two other organizers agreed to move. Two
more swaps fell through, since one organizer said no and another didn't answer.

To try eighty stranded meetings on a busy campus, run this:

    python3 examples/flood.py > tmp/flood.json
    tmp/main tmp/flood.json --wait 1s

| Option | What it sets | Default |
|-|-|-|
| `--wait TIME` | How long an organizer has to answer | 30s |
| `--max-swaps N` | How many other meetings one chain may move, from 0 to 3 | 3 |
| `--max-shift TIME` | The most that a stranded meeting's start may move, either way | 0s |

The exit code says how the run ended.

| Exit code | Meaning |
|-|-|
| 0 | No meeting is left in a closed room |
| 1 | Some are still without a place |
| 2 | The input or an option is wrong |
| 3 | The service stopped answering, or the report couldn't be written |
| 129, 130, 143 | It was stopped by SIGHUP, Ctrl-C or SIGTERM |

Ctrl-C finishes the moves that have begun, releases the holds and prints the report, however long
that takes, and so do SIGTERM and SIGHUP. A second Ctrl-C ends the program at once, with no report.

## The input
The file lists the rooms and every meeting that's booked in them, and says how the stand-ins behave.

```json
{
  "hours": {"start": "09:00", "end": "17:00"},
  "rooms": [
    {"name": "Atlantis", "seats": 20, "closed": true, "reopens": "2027-01-12 09:00"},
    {"name": "Elm", "seats": 8, "equipment": ["video"],
     "outages": [{"equipment": "video",
                  "when": {"start": "2027-01-11 11:30", "end": "2027-01-11 13:00"}}]}
  ],
  "meetings": [
    {"id": "board", "organizer": "ann", "room": "Atlantis", "people": 6, "needs": ["video"],
     "fixed_time": false, "when": {"start": "2027-01-11 09:00", "end": "2027-01-11 10:00"}}
  ],
  "stand_in": {
    "delay_ms": 20,
    "hold_ms": 30000,
    "organizers": {"ann": {"answer": "agree", "after_ms": 200}},
    "others": {"every_ms": 500, "seed": 1}
  }
}
```
`hours`, `closed`, `reopens`, `equipment`, `outages`, `needs`, `fixed_time`, and `stand_in` or any of
its four fields may be left out.
- A room that's `closed` stays closed unless it has a `reopens`. An outage is a time when one item of a
  room's equipment doesn't work.
- `hours` are the part of the day that a new time has to lie in, and must end after they start. Those
  above are the default.
- `delay_ms` is how long a call to the service takes, and `hold_ms` is how long a hold lasts unless
  it's renewed. The values above are the defaults.
- An `answer` is `agree`, `decline` or `silence`. An organizer who isn't listed stays silent.
- With `others`, someone tries to book a random open room every `every_ms`.

## What's proved, and what's only tested
What's proved of the mover holds whatever the service and the organizers answer. What's proved of the
stand-in service holds for each call that reaches it, and for holds it assumes that time never goes
backward. No proof covers a whole run. So it's only tested that the parts are wired together
correctly, and that a run finishes and houses those that it can.

**No meeting gives up its room early.** It's proved that the mover never gives up a meeting's room
until the service has confirmed the new one. A room that's confirmed is booked, and one that's held
and empty is always confirmed. Giving up a room removes that one booking and nothing else, and no
other call removes any. After a move, the mover has the service's word that the old room is given up,
or else hands that move to the report as in doubt. All of this goes for new times too.

**The new room suits the meeting.** Every move is checked as it's planned: the room has to be open,
seat everyone, and have each needed item working in every minute of the meeting. It's proved that the
check matches that rule, that no move skips it, and that the mover goes by the calendar's own rooms
and meetings. It's also proved that the service books no move that's unsuitable by its own records,
that its rooms never change, and that no two rooms in an accepted file share a name.

**Nobody is swapped or given a new time without a yes.** It's proved that the mover confirms no move
in a chain until, for each of its meetings that isn't stranded, the organizer has said yes to that very
move. That includes a meeting that's already been rehoused. A move to another time likewise needs a
yes to that very time and room. The service books a meeting at a new time only by confirming a move
that's on hold, and only at the time that the move names. It's only tested that a late yes counts as
silence.

**No room is booked twice.** It's proved that the service never has two bookings of one room that
overlap.

**No room is left on hold.** It's proved that however a chain or an offer ends, the mover asks the
service to release its hold, unless the program is killed or crashes. While a hold lasts, no other
hold or booking gets its rooms. Once it's released or has expired, it's gone from the calendar, stands
in nobody's way and can't come back. It's only tested that a release arrives or is reported as in
doubt, that each chain has its own hold, and that holds are renewed in time.

**The report is true.** It's proved that a chain reports a move as made exactly when it heard the
service confirm it. If that answer never came, the service may have made the move anyway, and it's
only tested that such a move is listed under "To check by hand". It's also proved that each meeting
that the report takes to be without a place is in a closed room that hasn't reopened by its start.
Collecting the moves and writing the report are only tested, and so is that no stranded meeting is
overlooked.

**Nobody is passed over for a free room.** It's proved that each time free rooms are shared out, a
meeting isn't left out while one of its free rooms is unused, or was just chosen for meetings that
each have another. That doesn't cover a room that comes free later. Finding the stranded meetings and
their free rooms is only tested, and so is turning the choices into moves.

**Making way costs no meeting its place.** A meeting *makes way* when it gives up a free room that was
only just chosen for it. It's proved that it's then given another of the free rooms that were found
for it, and that nobody else is given that room for that time. Someone else can still book it before
it's held. It's only tested that a meeting still gets a room if it made way for an *overrunning* one,
which starts before its room reopens and ends after.

**A new time stays within its limits.** It's proved that each offer that's planned is for a stranded
meeting with no fixed time. The meeting keeps its length and its date, moves by a multiple of 15
minutes within `--max-shift`, and lies within the hours.

**A new time never puts an organizer in two meetings at once.** It's proved that an offer's time
overlaps none of its organizer's other meetings in the calendar that it's planned from. Nor does it
overlap the old or new time of another offer to that organizer. It's only tested that this calendar
and the list of open offers are up to date.

**Meetings that can keep their own time come first.** It's proved that an overrunning meeting's offer
is planned by itself, and that no offer is planned while one is among the open offers. It's only
tested that offers wait until every chain has ended, and take no room that a stranded meeting could
have had at its own time, free or by a short chain. That has the three limits given under
[When a closed room reopens](#when-a-closed-room-reopens).

**A service that answers promptly is never blamed.** This is only tested, with up to 100,000 meetings
to move and holds of a second or more.

These are only tested, too:
- Each meeting gets the free room that a slow model of the rule gives it.
- A time is offered whenever one is free, and it's the time and room that a slow model picks.
- A chain is found whenever a short one exists, and it's the shortest. The search is compared with one
  that tries everything.
- A finished run leaves no meeting without a place while a free room or a short chain remains, apart
  from chains that would move someone who refused, and meetings whose holds kept expiring.
- The rest of the input is read correctly, the exit code is right, and the report is printed after a
  signal.

## Known limits
- Chains are planned for one meeting at a time. So one long chain can use up a room that would have
  housed several meetings by one swap each, and a lower `--max-swaps` can then house more.
- On a campus with hundreds of rooms, the search for three swaps can be slow, and it has no time limit.
  Each refusal repeats that search, even for meetings that it has found nothing for. `--max-swaps 2`
  is far quicker.
- Chains and offers run side by side, but no more than 10,000 at once.
- Holds of a small fraction of a second can expire on a very large campus, since the stand-in service
  answers no other call while it copies out the calendars.

## How it decides
### Who gets which free room
Free rooms are handed out before swaps are planned. Meetings with the fewest suitable rooms go first,
and each takes the smallest, least equipped room that it can. Ties go as in the file.

Then, before any of those rooms is held, a meeting that was left out gets a room if everything in its
way there has only just been chosen for it, and each of those meetings has another free room that
suits it. They make way, however many they are. If even one has nowhere else to go, none of them
changes. The same order applies, and after each change the mover starts again from the first meeting
that's still left out.

Making way isn't a swap: nobody is asked, it happens even with `--max-swaps 0`, and the report shows
only the room that each meeting got. Once a meeting's new room is held or confirmed, moving it again
is a swap. A meeting that makes way never displaces a further one, so a cleverer arrangement may
sometimes house more.

### Offering another time
With `--max-shift`, a meeting that can't have a room at its own time is offered another time.

    tmp/main examples/full.json --max-shift 2h

    New times (1)
      board  2027-01-11 10:00-11:00  ann  Atlantis -> Elm  at 08:30-09:30

    Declined times (1)
      retro  2027-01-11 14:00-15:00  bo  Atlantis -> Elm  at 13:00-14:00  said no

    Still without a place (2)
      retro  2027-01-11 14:00-15:00  bo  Atlantis  another time was refused
      exam   2027-01-11 16:00-17:00  di  Atlantis  every room that suits it is taken

    Rehoused 1 of 3 meetings, 1 at a new time.

Offers begin once no chain is running, and no free room or allowed chain can house anyone at their own
time. They go only to meetings that are still stranded, and never to one that has
`"fixed_time": true`, like the exam above, or that was given up when three of its holds expired.

- The meeting keeps its length and its starting date, and its start moves by a multiple of 15 minutes.
  It lies wholly within the file's `hours`, which limit only new times.
- The room is free, and suits the meeting for all of the new time, outages included. Nobody is swapped
  or makes way for a new time.
- The new time overlaps none of the organizer's other meetings, even one without a place. While an
  offer is open, both its times count. Back to back is fine, and so is overlapping its own old time in
  another room.
- The nearest time wins, and later beats earlier. Then comes the smallest, least equipped room, and
  then the file's order.
- Meetings with the fewest rooms that suit them at their own time choose first, and ties go as in the
  file. Offers run at once, each avoiding those that are open, except for overrunning meetings (see
  below). Whenever one ends, the meetings that are still stranded are considered again.

The room is held, and then the organizer is asked, with `--wait` to answer. After a yes, the new
booking is confirmed, and then the old one is given up. That meeting is listed only under "New times",
and counts as rehoused. A no, or silence, releases the hold, and the meeting gets no second offer. If
someone else takes the room first, the next best is tried, which may be that room at another time.
Renewals, expired holds, signals and a failing service work as for chains.

### When a closed room reopens
A closed room may have `"reopens": "2027-01-12 09:00"`, written like a meeting's start. Without it,
the room is closed on every date. A malformed `reopens` (even `null`), or one on a room that isn't
closed, is refused. Throughout this page, a room is closed for a meeting that starts before that
moment, and open for one that starts then or later.

- Meetings that start before it need a new place, even if they end after it. The rest don't, and they
  don't count in the summary or toward the exit code. Moving one of those is a swap, and needs a yes.
- From that moment on, the room is given out like any other, in the usual order: as a free room, in a
  chain, or for a new time. Other people can book it too.
- A meeting may be offered a later time in its own room, shown as `Wet -> Wet  at 12:15-13:15`. That
  time can't overlap its old one, since it keeps that booking until the new one is confirmed.
- The report's reasons go by the meeting's own time, so a room that reopens later doesn't count as open.

An *overrunning* meeting starts before its room reopens, and ends after. When it moves, the time that
it leaves is given out too, and meetings that can keep their own time come first.

- When free rooms are shared out and overrunning meetings get some, those move first. Everyone else's
  rooms are then shared out afresh. In the rare case that this would leave out a meeting that had just
  made way for them, those who made way move first too.
- Overrunning meetings get their offers first, one at a time, in the usual order. After each yes, free
  rooms and chains are tried again. Other offers are made only when no overrunning meeting has an offer
  open or can be made one. So each silent organizer among them adds a whole `--wait` to the run.
- An overrunning meeting's offer avoids any room and time that another stranded meeting could have at
  its own time, were it not for an overrunning meeting's booking. If it has only such choices, it goes
  after the other overrunning meetings, and is then offered the best of them.

That leaves three ways in which a new time can keep a meeting out of a room at its own time. In each,
the meeting could have had that room only once an overrunning meeting had left.

- An overrunning meeting has only such choices, as above.
- The meeting needs a swap as well. An overrunning meeting's offer spares the rooms that would be free,
  and not those that a chain would use.
- An overrunning meeting can't be made an offer until another of its organizer's meetings has moved to
  a new time. The offers that were made in the meantime stand.

An overrunning meeting may also agree to a new time, and then see a later one's leaving free a room at
its old time. It isn't moved back.

## The code and its tests
src/worker.stet runs the whole job in rounds, and src/progress.stet decides what each round tries.
src/sharing.stet shares out the free rooms, and src/hand_out.stet picks which of those moves go first.
src/planner.stet searches for a chain, src/offers.stet finds other times, and src/attempt.stet carries
out one chain or offer. They reach the outside through two ports, `Booking` and `Organizers`, which
src/stand_in/ provides. NOTES.md has the rules that must always hold, and the smaller ones.

`stet prove` proves the claims, and `stet test --scripts` runs all of the tests. Whole runs are tested
in these ways:
- src/main.tests and src/cases/ run the command on a simulated machine, and compare its exact output.
- src/runs/ runs the worker on small campuses, many of them drawn at random, with slow, lost and late
  calls, rival bookings, expiring holds and cancels. src/audit/ checks the rules after each change to
  a booking, and compares the printed report with the service's records and the questions that were
  really asked.
- test/flood.py runs the built program with 80 and 800 meetings to move, and checks its report against
  the input. A report shows neither other people's bookings nor the rooms that a meeting passed
  through. So the script looks for unused chains only in runs where nobody else books, and checks
  consent to a rehoused meeting's second move on a campus that's built to need one.
- test/large.py checks that the time to move 80 meetings grows in step with the calendars, up to
  200,000 bookings, and that a long search for swaps doesn't delay the moves to free rooms, even after
  a lost race or an expired hold. Nor does making way, with 800 meetings to move. It also checks that
  finding times for 800 takes no more than a few seconds.
- test/many_moves.py rehouses thousands of meetings by free rooms, by swaps and by offers, with short
  holds, and once with the program paused for most of the time. Every meeting has to get its place.
