# Notes

## Rules that must always hold
1. My meeting never gives up its room until its new one is confirmed.
2. My new room is open, seats everyone, and has the equipment I need from start to finish.
3. Unless my room is closed, my meeting isn't moved without my yes. That goes for a new room too, once
   it's confirmed. Silence is a no.
4. No room is ever booked twice for the same time.
5. A chain that falls through leaves no room on hold.
6. The report tells the truth about where every meeting is.
7. My meeting isn't passed over for a free room just because it was chosen for meetings that each had
   another free room.
8. Making way costs no meeting its place: each still gets a room with its seats and equipment, from
   start to finish.
9. My meeting's time never changes without my yes to that very time and room, and it keeps its old
   booking until the new one is confirmed.
10. A new time never puts me in two meetings at once.
11. Nobody's new time costs my meeting a room that it could have had at its own time, within the
    three limits that README.md gives under "When a closed room reopens".
12. If my room has reopened by the time my meeting starts, I'm never reported as without a place.
13. A file without `reopens` is handled just as it was before that field existed.
14. However many meetings need moving, a service that answers promptly is never blamed, and my meeting
    isn't given up for it.

In these rules, a room is closed or open for a meeting according to when that meeting starts.

## Other rules
- The booking service, the organizers and the other people who book are stand-ins that run inside the
  command, from its input file. Nothing is saved.
- A chain moves three other meetings at most. The search for one has no time limit.
- In a chain, a meeting keeps its time. It may take the place of several shorter ones, and each counts
  as a swap.
- Two meetings never simply trade rooms, since one would have to give up its room first.
- Free rooms never wait for the search for swaps. If a room is lost, a hold expires or a chain of swaps
  ends during the search, free rooms are handed out again, and the search starts over.
- An overrunning meeting keeps all of its booking until it has moved, even if it ends up without a
  place. While any is on its way to a free room, no other free rooms or swaps are planned.
- Such a meeting may be moved, unasked, in another's chain. It counts as a swap there, and is reported
  as rehoused. If that chain is refused, both can have the reason that the swaps were refused.
- If such a meeting's yes frees time that another could use, no more offers are made until the free
  rooms and chains that follow, and the offers that are open, have ended.
- Its offer spares time for any meeting that has no place yet, even one that refused another time, and
  even behind an overrunning meeting that won't leave. Whether it has only such choices is judged afresh
  before each offer.
- A new time in a meeting's own room may not overlap its old one.
- An overrunning meeting's offer doesn't spare rooms that only swaps would free.
- If sharing out afresh would leave out a meeting that made way for an overrunning one, those who made
  way move first too.
- The organizer of a meeting in a closed room is asked only about a new time. Once it's rehoused, it's
  like any other.
- After a no, or silence, nobody asks about that meeting again, and it stays where it is. But one that
  refused another time still gets a room that comes free at its own, and stays under "Declined times".
- A meeting that has a new time and is then swapped is listed under "New times", with its last room.
- One no ends a chain at once. Organizers who hadn't answered yet aren't listed as refusing. They, and
  those who had agreed, may be asked again for another chain.
- What other people book during the run is never moved.
- A meeting that has lost the race for a room isn't offered it again for that same time.
- A hold is renewed while organizers think and while the moves are made. It expires only if a call
  is lost, or takes about as long as the hold lasts.
- Chains and offers start 100 at a time, 5 ms apart, and at most 10,000 run at once. The rest wait their
  turn, with no room on hold, and nothing more is planned until nearly all have started.
- A meeting is given up when three of its holds have expired, even if others have moved for it. Holds
  for chains and for offers count together. No room is kept free for a meeting that's been given up.
- An offer that's open isn't withdrawn when a nearer time comes free.
- "Another time was refused" comes before any other reason, even in a run that ended early. Next comes
  "no open room has the seats and equipment", even if the meeting's offers expired or were cut short.
- If a hold expires partway through a chain, the moves that were made stay made, and are reported.
- A call to the service is tried five times, for 5 s each. Once a chain has ended for want of an
  answer, no more are planned or queued, and whatever is in doubt is listed under "To check by hand".
- Times are the campus's wall-clock times, to the minute. Meetings may be back to back. Today's date
  plays no part, so the file should list only meetings that are still to come.
- Names and equipment are compared exactly, including their case.
- A file is refused if it has an unknown field, a repeated room or meeting, two meetings that overlap
  in one room, or a mention of a room, an outage's equipment or an organizer that it doesn't have.
- `hours` needs both of its times, can't end at "24:00", and is checked even without `--max-shift`. A
  negative `--max-shift` is refused.
