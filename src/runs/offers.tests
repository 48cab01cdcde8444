// Whole runs that offer other times.
import sim
import ../campus { Calendar, Outage, Slot }
import ../samples { flooded, hours, meeting, minutes, one_busy_room, room, staircase }
import ./helpers { everyone, run_audited }

test "offers are open at the same time" {
  start = Clock.monotonic()
  after = run_audited(one_busy_room(), everyone(one_busy_room()), max_shift: 2h).1
  expect after.meetings.map(it => it.when) == [hours(10, 11), hours(11, 12), hours(9, 10)]
  expect Clock.monotonic() - start < 35s
}

test "a room that someone else takes first is offered at another time" {
  var before = one_busy_room()
  _ = before.meetings.remove(1)
  (run, after) = run_audited(before, everyone(before), max_shift: 2h, races_to_lose: 2)
  expect run.progress.attempts.size == 3
  expect after.meetings[0].slot() == Slot { room: "oak", when: minutes(630, 690) }
}

test "a room that someone else took at the meeting's own time is offered at another" {
  before = Calendar { rooms: [flooded(), room("oak", 4)], meetings: [meeting("a", "flooded", 2)] }
  sim.set_max_delay(0ms)
  rival = Slot { room: "oak", when: hours(9, 10) }
  (run, after) = run_audited(before, everyone(before), [rival], max_shift: 1h)
  expect run.progress.attempts[0].outcome.ending is :taken(_)
  expect after.meetings[0].slot() == Slot { room: "oak", when: hours(10, 11) }
}

test "the time that a meeting leaves is offered to its organizer's other meeting" {
  var before = Calendar {
    rooms: [flooded(), room("oak", 4)],
    meetings: [
      meeting("a", "flooded", 4, 9, 10),
      meeting("z", "flooded", 2, 10, 11),
      meeting("b", "oak", 4, 9, 10),
    ],
  }

  // Only an outage keeps z out of oak at its own time.
  before.rooms[1].equipment.push("video")
  before.rooms[1].outages.push(Outage { equipment: "video", when: hours(10, 11) })
  before.meetings[1].needs.push("video")
  before.meetings[1].organizer = "a"
  after = run_audited(before, everyone(before), max_shift: 1h).1
  expect after.meetings[..2].map(it => it.when) == [hours(10, 11), hours(11, 12)]
}

test "a meeting is given up when three of its holds have expired, for chains or for offers" {
  before = each(staircase(), one_busy_room())
  (run, after) = run_audited(before, everyone(before), hold_time: 5ms, max_shift: 2h)
  expect run.stop is :finished and after == before
  expect run.progress.attempts.size == 3 * before.stranded().size
}
