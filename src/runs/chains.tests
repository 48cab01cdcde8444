// Whole runs with free rooms and swaps.
import sim
import ../campus { Calendar, Slot }
import ../samples { flooded, hours, many_free_rooms, meeting, room, staircase }
import ../stand_in/organizers { Script }
import ../stand_in/service { Books }
import ../worker { Policy }
import ./helpers { everyone, policy, rooms_of, run_audited, run_unaudited }

test "after a refusal, another chain is tried" {
  var before = staircase()
  before.rooms.push(room("hall", 50))
  before.meetings.push(meeting("d", "hall", 2))
  var scripts = everyone(before)
  scripts["d"].answer = each(:decline, :silence)
  (run, after) = run_audited(before, scripts)
  expect run.stop is :finished and run.progress.attempts.size == 2
  expect rooms_of(after) == ["large", "medium", "small", "hall"]
}

test "a free room goes to a stranded meeting before it's used for a swap" {
  var before = staircase()
  before.rooms.push(flooded("damp"))
  before.meetings.push(meeting("z", "damp", 1))
  (run, after) = run_audited(before, everyone(before))
  expect run.progress.attempts.size == 1
  expect rooms_of(after) == ["flooded", "large", "medium", "small"]
}

test "a room that someone else takes first is replaced by another" {
  before = Calendar {
    rooms: [flooded(), room("oak", 4), room("elm", 6)],
    meetings: [meeting("a", "flooded", 2)],
  }

  sim.set_max_delay(0ms)
  (run, after) = run_audited(before, Map(), [Slot { room: "oak", when: hours(9, 10) }])
  expect run.progress.attempts[0].outcome.ending is :taken(_) and rooms_of(after) == ["elm"]
}

test "a room that a failed chain held goes to another meeting" {
  before = Calendar {
    rooms: [flooded(), flooded("damp"), room("large", 12), room("medium", 8), room("small", 4)],
    meetings: [
      meeting("a", "flooded", 12),
      meeting("b", "large", 4),
      meeting("y", "medium", 4),
      meeting("z", "damp", 8),
    ],
  }

  var scripts = everyone(before)
  scripts["b"].answer = :silence
  expect rooms_of(run_audited(before, scripts).1) == ["flooded", "large", "small", "medium"]
}

test "a meeting that has been rehoused moves again only with its organizer's yes" {
  before = Calendar {
    rooms: [flooded(), flooded("damp"), room("oak", 8), room("elm", 9), room("nook", 2)],
    meetings: [
      meeting("a", "flooded", 8, 9, 10),
      meeting("z", "damp", 8, 9, 11),
      meeting("b", "oak", 2, 10, 11),
      meeting("c", "elm", 9, 10, 11),
    ],
  }

  var scripts = everyone(before)
  expect rooms_of(run_audited(before, scripts).1) == ["elm", "oak", "nook", "elm"]

  scripts["a"] = each(
    Script { answer: :decline },
    Script { answer: :silence },
    Script { answer: :agree, after_ms: 2m },
  )
  expect rooms_of(run_audited(before, scripts).1) == ["oak", "damp", "oak", "elm"]
}

test "eighty chains wait for their organizers at the same time" {
  var before = Calendar { rooms: [flooded(), room("large", 12), room("small", 4)], meetings: [] }
  for hour in 0..80 {
    before.meetings.push(meeting("a{hour}", "flooded", 12, hour, hour + 1))
    before.meetings.push(meeting("b{hour}", "large", 4, hour, hour + 1))
  }

  start = Clock.monotonic()
  (run, after) = run_unaudited(before, everyone(before))
  expect run.stop is :finished and after.stranded().is_empty()
  expect Clock.monotonic() - start < 35s
}

test "chains that can't run yet wait their turn, with no room on hold" {
  (run, after) = run_unaudited(many_free_rooms(), Map(), Policy { ..policy, max_running: 10 })
  expect run.stop is :finished and run.progress.attempts.size == 350
  expect after.stranded().is_empty() and Books.hold.calls.size == 350
  for at, hold in Books.hold.calls {
    expect at - Books.release.calls.count(it => it.start_index < hold.start_index) < 10
  }
}

test "holds that never last long enough don't keep the run going" {
  (run, after) = run_audited(staircase(), everyone(staircase()), hold_time: 5ms)
  expect run.stop is :finished and run.progress.attempts.size == 3 and after == staircase()
}

test "a slow service doesn't move three meetings and then give up on the one they made way for" {
  var before = staircase()
  before.rooms.push(room("nook", 2))
  before.meetings.push(meeting("d", "small", 2))
  scripts = Map.of(before.meetings, guest => (guest.organizer, Script { answer: :agree }))
  after = run_audited(before, scripts, hold_time: 1s, delay: 400ms).1
  expect rooms_of(after) == ["large", "medium", "small", "nook"]
}

test "a hold that outlasts a call is kept while organizers think" {
  after = run_audited(staircase(), everyone(staircase()), hold_time: 1s, delay: 700ms).1
  expect rooms_of(after) == ["large", "medium", "small"]
}
