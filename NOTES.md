# Notes

## Open questions about the spec
- **How short is a short chain?** Taken as at most three other meetings for each one rehoused.
- **Does a refusal cover other rooms too?** Taken as yes. A meeting whose organizer said no, or said
  nothing, stays where it is for the rest of the run, and nobody asks about it again.
- **What are the stand-ins?** The booking service, the organizers and the other people who book all
  run inside the command, from its input file. Nothing is saved.

## Rules that must always hold
1. My meeting never gives up its room until its new one is confirmed.
2. My new room is open, seats everyone, and has the equipment I need from start to finish.
3. Unless my room is closed, my meeting isn't moved without my yes. Silence is a no.
4. No room is ever booked twice for the same time.
5. A chain that falls through leaves no room on hold.
6. The report tells the truth about where every meeting is.
