# Reviews

## 2027-01-07, of 846aed8

### What I tried
- 10,000 random small campuses with reopenings, outages, swaps and offers, each checked by a separate
  script for fit, double bookings, consent, clashing times, and unused rooms, times and chains of up
  to two swaps. It flagged only 17, in which a new time sits where a meeting without a place would
  fit. I didn't trace those one by one. Question 1 shows how it can happen.
- Malformed and extreme `reopens`, dates, options and stand-in settings. Empty, cut and doubled files,
  repeated keys, control characters in names, a pipe for input and a full disk for output.
- Ctrl-C at eight moments of a run, answers on either side of `--wait`, a process paused past
  `--wait`, holds barely longer than a call, and a service too slow to answer.
- Busy campuses of up to 370 rooms, and calendars of up to 200,000 bookings with up to 20,000 to move.

### Bug: with thousands to move, a working service is called dead and free rooms go unused
Seven closed rooms each have an identical empty spare, on a campus with 200,000 bookings:

```python
import datetime, json
names = [f"{kind}{n}" for kind, count in [("wet", 7), ("spare", 7), ("busy", 93)] for n in range(count)]
days = [datetime.date(2027, 1, 11) + datetime.timedelta(n) for n in range(250)]
print(json.dumps({
    "rooms": [{"name": r, "seats": 8, "closed": r.startswith("wet")} for r in names],
    "meetings": [{"id": f"{r}-{d}-{h}", "organizer": "ann", "room": r, "people": 4,
                  "when": {"start": f"{d} {h:02}:00", "end": f"{d} {h + 1}:00"}}
                 for r in names if not r.startswith("spare") for d in days for h in range(9, 17)]}))
```

Save what that prints, and run `tmp/main` on it with no options.

**The right answer** is "Rehoused 14,000 of 14,000 meetings." and exit 0, in seconds. Every meeting has
a free room, nobody else books, and the file has the service answer each call in 20 ms. This is far
more than SPEC.md's eighty, but it's only a year's calendar for seven rooms, and no limit is stated.

**The program** took 108 s, exited with 3, and printed "The booking service stopped answering. Rehoused
6,498 of 14,000 meetings." It left 9,247 rows under "To check by hand". An earlier run took 110 s,
rehoused 3,418 and left 10,023 to check. The counts vary, and will depend on the machine (4 cores here).

Variations on that input:
- With 25 days it succeeds in 1 s, and with 125 days in 15 s.
- With 4 wet, 4 spare and 96 busy rooms it succeeds, but takes 60 s for 8,000 moves.
- With 2 wet, 2 spare and 98 busy rooms, and the `"stand_in": {"hold_ms": 2000}` of examples/flood.py,
  it rehouses 1,120 of 4,000 and exits with 1. The other 2,880 have "its holds kept expiring", though
  a hold lasts as long as 100 calls should.

### For the owner to decide
README.md or NOTES.md allows each of these, but each leaves someone without a place. I ran them all.
Rooms seat 8 and meetings have 4 people unless it says otherwise, and all are on one day.

1. **Should a new time ever take a room from a meeting that's about to have it at its own time?**
   Wet is closed, with board 10:00-11:00 and a fixed-time exam 11:00-12:00. Damp reopens at 11:00, with
   early 10:45-11:30 (2 people). Nook seats 2, and is booked 10:30-11:30. With `--max-shift 2h` and
   everyone agreeing, early goes to Nook at 11:30 and board takes Damp at 11:30, so the exam has no
   place. If board's organizer is silent, the exam gets Damp. So board's new time cost the exam its
   room, which rule 11 reads as forbidding. This is NOTES.md's second open question.
2. **Should a meeting that's without a place still block its room after the reopening?** Damp reopens
   at 09:30, and its 09:00-17:00 workshop has nowhere to go. An 11:00-12:00 exam from Wet is told "every
   room that suits it is taken", though only the workshop, which can't start, is in the way.
3. **Should making way cover a room that's about to be left?** Damp reopens at 10:00, with early
   09:00-10:30. Oak seats 12 and is empty. Two other closed rooms have long 10:00-12:00 and short
   11:00-12:00. Early gets Oak and short gets Damp, so long now needs a swap, and has no place if
   short's organizer is silent. Giving short Oak would have housed all three with nobody asked.
4. **May a later time in a meeting's own room overlap its old one?** Wet reopens at 10:30, with a
   10:00-11:00 meeting. With `--max-shift 30m` it gets no offer, though nobody else wants 10:30-11:30.
   This is NOTES.md's first open question.
5. **Should the file's order decide between one long meeting and several short ones?** With one free
   room, a 09:00-13:00 meeting that's listed first takes it, and three one-hour meetings go without.

## 2027-01-07, second review, of 4377810

I found no new bug. The code hasn't changed since the review above, and I didn't run its bug again.

### What I tried
- 4,000 random crowded campuses with reopenings, checked by a separate script. Unlike the last one, it
  tried every chain of up to three swaps, and looked for anyone asked again after a no. It flagged two.
  In both, a meeting's new time in its own room keeps another out, as in question 7.
- The ticket's "a file without `reopens` is handled just as it is today", against a build of 9340183.
  1,000 random campuses gave the same reports and exit codes, and so did nulls and odd numbers in fields.
- Who gets which free room, against a separate model of README.md's rule. All 40 campuses, each with
  300 meetings to move and many ties, matched exactly.
- Eighty meetings that need swaps, on 60 to 400 busy rooms, and with up to 70% of organizers declining
  on up to 99 rooms. The slowest took 11 s, or 42 s with 195,000 bookings in the calendars.
- Files reached through links, odd file names, the report piped back in, a closed or stalled output,
  signals during a long search, `nohup`, and calls that take just under and exactly 5 s.

### For the owner to decide
README.md or NOTES.md allows each of these, and I ran them all. As above, rooms seat 8 and meetings have
4 people unless it says otherwise. The numbers carry on from that list.

6. **Should one long chain use up a room that would house three meetings by one swap each?** Hall (30
   seats) and Oak (12) each have three one-hour meetings from 09:00, and Nook (4) is empty. Two closed
   rooms have a 09:00-12:00 meeting of 30 people, and three one-hour meetings of 12 from 09:00. Everyone
   agrees. The default houses 1 of 4, and `--max-swaps 1` houses 3 of 4. On 100 campuses from
   examples/flood.py, with everyone agreeing and nobody else booking, the default never did worse.
7. **Should a meeting's new time keep clear of the time that its own leaving frees?** Damp reopens at
   10:15, with early 10:00-10:30. Wet is closed, with a fixed-time exam 10:15-10:45. With `--max-shift 1h`,
   early agrees to Damp at 10:30, and the exam has no place. Offering 10:45 would have housed both.
   README.md's gap in rule 11 reads as being about other meetings' offers, but here there's only one.
8. **Should a meeting that can't take place block its organizer's other times?** Ann has sync 09:00-10:00
   and a gala 10:00-17:00 in a closed room, and no open room seats the gala's 30. Elm is free from 10:00.
   With `--max-shift 8h`, sync gets no offer, and is told "every room that suits it is taken".
9. **Should making way go two deep?** Ash (4 seats) has video and a piano, Elm (6) video and a screen, and
   Oak a screen. Three closed rooms have call (video), demo (screen) and choir (piano), in that order, all
   10:00-11:00. All three are housed. Now add Hall (20), with a piano, which is full at that time. Choir
   then chooses last and needs two swaps, so with silent organizers it has no place, while Oak is empty.
10. **Should an open offer stand when the meeting's own time comes free?** Damp reopens at 10:00, with
    early 09:45-11:00. Wet has board 10:00-11:00, and Oak (12 seats) is full until 11:00. With
    `--max-shift 2h`, early agrees at once to 11:00. Board agrees 2 s later and moves to 11:00 too,
    though by then Damp is free at its own time.
11. **Should an easy swap wait for the hopeless searches again after every no?** Take `knot()` from
    test/large.py, with 79 long meetings and 66 rooms of each size. On another day, add a meeting that
    needs one swap, for which 20 organizers decline at once before one agrees (299 rooms in all). That
    took 159 s, against 14 s with no refusals, and 2 s with `--max-swaps 2`. Each housed 1 of 80.
    README.md warns of a slow search, but not that each refusal repeats it. This campus is contrived.
