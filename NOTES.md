# Notes

## Rules that must always hold
1. My meeting never gives up its booking until its new room and time are confirmed. So a new time in
   its own room may not overlap its old one.
2. My new room is open, seats everyone, and has the equipment I need from start to finish.
3. My meeting's time never changes without my yes to that very time and room. Nor does its room, unless
   that room is closed. That goes for a new room too, once it's confirmed. Silence is a no.
4. No room is ever booked twice for the same time.
5. A chain that falls through leaves no room on hold.
6. The report tells the truth about where every meeting is. If my room has reopened by the time my
   meeting starts, I'm never reported as without a place.
7. My meeting isn't passed over for a free room just because it was chosen for meetings that each had
   another free room.
8. Making way costs no meeting its place. If sharing out afresh would leave out a meeting that made way
   for an overrunning one, those who made way move first too.
9. A new time never puts me in two meetings at once.
10. Nobody's new time costs my meeting a room that it could have had at its own time, within the
    three limits that README.md gives under "When a closed room reopens". One is that an overrunning
    meeting's offer doesn't spare rooms that only swaps would free.
11. However many meetings need moving, a service that answers promptly is never blamed, and my meeting
    isn't given up for it.

In these rules, a room is closed or open for a meeting according to when that meeting starts.

## Other rules
- In a chain, a meeting keeps its time. It may take the place of several shorter ones, and each counts
  as a swap.
- Two meetings never simply trade rooms, since one would have to give up its room first.
- Free rooms never wait for the search for swaps. If a room is lost, a hold expires or a chain of swaps
  ends during the search, free rooms are handed out again, and the search starts over.
- An overrunning meeting keeps all of its booking until it has moved, even if it ends up without a
  place. While any is on its way to a free room, no other free rooms or swaps are planned.
- An overrunning meeting may be moved, unasked, in another's chain. It counts as a swap there, and is
  reported as rehoused. If that chain is refused, both can have the reason that the swaps were refused.
- If an overrunning meeting's yes frees time that another could use, no more offers are made until the
  free rooms and chains that follow, and the offers that are open, have ended.
- An overrunning meeting's offer spares time for any stranded meeting that hasn't been given up, even
  one that refused another time, and even behind an overrunning meeting that won't leave. Whether it
  has only blocking choices is judged afresh before each offer.
- After a no, or silence, nobody asks about that meeting again, and it stays where it is. But one that
  refused another time still gets a room that comes free at its own, and stays under "Declined times".
- A meeting that has a new time and is then swapped is listed under "New times", with its last room.
- One no ends a chain at once. Organizers who hadn't answered yet aren't listed as refusing. They, and
  those who had agreed, may be asked again for another chain.
- What other people book during the run is never moved.
- A meeting that has lost the race for a room isn't offered it again for that same time.
- A hold is renewed while organizers think and while the moves are made. It expires only if a call
  is lost, or takes about as long as the hold lasts. If it expires partway through a chain, the moves
  that were made stay made, and are reported.
- Chains and offers start 100 at a time, 5 ms apart. Those that can't run yet wait their turn, with no
  room on hold, and nothing more is planned until nearly all have started.
- The three expired holds that give a meeting up may be for chains or for offers. It's given up even if
  others have moved for it, and no room is kept free for it afterward.
- An offer that's open isn't withdrawn when a nearer time comes free.
- "Another time was refused" comes before any other reason, even in a run that ended early. Next comes
  "no open room has the seats and equipment", even if the meeting's offers expired or were cut short.
- A call to the service is tried five times, for 5 s each. Once a chain has ended for want of an
  answer, no more are planned or queued, and whatever is in doubt is listed under "To check by hand".
- Times are the campus's wall-clock times, to the minute. Meetings may be back to back. Today's date
  plays no part, so the file should list only meetings that are still to come.
- Names and equipment are compared exactly, including their case.
- A file is refused if it has an unknown field, a repeated room or meeting, two meetings that overlap
  in one room, or a mention of a room, an outage's equipment or an organizer that it doesn't have.
- `hours` needs both of its times, can't end at "24:00", and is checked even without `--max-shift`. A
  negative `--max-shift` is refused.
