# Reviews

## 2027-01-07, of 846aed8

### What I tried
- 10,000 random small campuses with reopenings, outages, swaps and offers, each checked by a separate
  script for fit, double bookings, consent, clashing times, and unused rooms, times and chains of up
  to two swaps. It flagged only 17, in which a new time sits where a meeting without a place would
  fit. I didn't trace those one by one. Question 1 shows how it can happen.
- Malformed and extreme `reopens`, dates, options and stand-in settings. Empty, cut and doubled files,
  repeated keys, control characters in names, a pipe for input and a full disk for output.
- Ctrl-C at eight moments of a run, answers on either side of `--wait`, a process paused past
  `--wait`, holds barely longer than a call, and a service too slow to answer.
- Busy campuses of up to 370 rooms, and calendars of up to 200,000 bookings with up to 20,000 to move.

### Bug: with thousands to move, a working service is called dead and free rooms go unused
Seven closed rooms each have an identical empty spare, on a campus with 200,000 bookings:

```python
import datetime, json
names = [f"{kind}{n}" for kind, count in [("wet", 7), ("spare", 7), ("busy", 93)] for n in range(count)]
days = [datetime.date(2027, 1, 11) + datetime.timedelta(n) for n in range(250)]
print(json.dumps({
    "rooms": [{"name": r, "seats": 8, "closed": r.startswith("wet")} for r in names],
    "meetings": [{"id": f"{r}-{d}-{h}", "organizer": "ann", "room": r, "people": 4,
                  "when": {"start": f"{d} {h:02}:00", "end": f"{d} {h + 1}:00"}}
                 for r in names if not r.startswith("spare") for d in days for h in range(9, 17)]}))
```

Save what that prints, and run `tmp/main` on it with no options.

**The right answer** is "Rehoused 14,000 of 14,000 meetings." and exit 0, in seconds. Every meeting has
a free room, nobody else books, and the file has the service answer each call in 20 ms. This is far
more than SPEC.md's eighty, but it's only a year's calendar for seven rooms, and no limit is stated.

**The program** took 108 s, exited with 3, and printed "The booking service stopped answering. Rehoused
6,498 of 14,000 meetings." It left 9,247 rows under "To check by hand". An earlier run took 110 s,
rehoused 3,418 and left 10,023 to check. The counts vary, and will depend on the machine (4 cores here).

Variations on that input:
- With 25 days it succeeds in 1 s, and with 125 days in 15 s.
- With 4 wet, 4 spare and 96 busy rooms it succeeds, but takes 60 s for 8,000 moves.
- With 2 wet, 2 spare and 98 busy rooms, and the `"stand_in": {"hold_ms": 2000}` of examples/flood.py,
  it rehouses 1,120 of 4,000 and exits with 1. The other 2,880 have "its holds kept expiring", though
  a hold lasts as long as 100 calls should.

### For the owner to decide
README.md or NOTES.md allows each of these, but each leaves someone without a place. I ran them all.
Rooms seat 8 and meetings have 4 people unless it says otherwise, and all are on one day.

1. **Should a new time ever take a room from a meeting that's about to have it at its own time?**
   Wet is closed, with board 10:00-11:00 and a fixed-time exam 11:00-12:00. Damp reopens at 11:00, with
   early 10:45-11:30 (2 people). Nook seats 2, and is booked 10:30-11:30. With `--max-shift 2h` and
   everyone agreeing, early goes to Nook at 11:30 and board takes Damp at 11:30, so the exam has no
   place. If board's organizer is silent, the exam gets Damp. So board's new time cost the exam its
   room, which rule 11 reads as forbidding. This is NOTES.md's second open question.
2. **Should a meeting that's without a place still block its room after the reopening?** Damp reopens
   at 09:30, and its 09:00-17:00 workshop has nowhere to go. An 11:00-12:00 exam from Wet is told "every
   room that suits it is taken", though only the workshop, which can't start, is in the way.
3. **Should making way cover a room that's about to be left?** Damp reopens at 10:00, with early
   09:00-10:30. Oak seats 12 and is empty. Two other closed rooms have long 10:00-12:00 and short
   11:00-12:00. Early gets Oak and short gets Damp, so long now needs a swap, and has no place if
   short's organizer is silent. Giving short Oak would have housed all three with nobody asked.
4. **May a later time in a meeting's own room overlap its old one?** Wet reopens at 10:30, with a
   10:00-11:00 meeting. With `--max-shift 30m` it gets no offer, though nobody else wants 10:30-11:30.
   This is NOTES.md's first open question.
5. **Should the file's order decide between one long meeting and several short ones?** With one free
   room, a 09:00-13:00 meeting that's listed first takes it, and three one-hour meetings go without.
