// Whole runs in which the service fails, or its calls are lost, late or out of order.
import tasks
import ../audit/printed { Printed }
import ../booking { Booking, max_calls }
import ../campus { Calendar, Slot }
import ../offers { Leeway }
import ../report
import ../samples {
  flooded, hours, many_free_rooms, meeting, one_busy_room, overhang_with_offer, room, says,
  staircase,
}
import ../stand_in/organizers { Script }
import ../stand_in/service { Books }
import ../worker { NeverStarted, Policy, Stop }
import ./helpers { everyone, policy, run_audited, run_drawn, run_unaudited }

test "most chains that are waiting their turn never start if the service stops or the run is canceled" {
  (stop, deadline) = each((Stop.service_down, forever), (Stop.interrupted, 200ms))
  if stop is :service_down {
    for _ in 0..350 * max_calls { Booking.hold.answer_next(:timed_out) }
  }

  options = Policy { ..policy, max_running: 10 }
  (run, after) = tasks.limit_waits(deadline, () => run_unaudited(many_free_rooms(), Map(), options))
  expect run.stop == stop and run.progress.attempts.size < 150
  expect after.blocked.is_empty()
}

test "a hold that's over before its reply arrives is asked for again" {
  if each(true, false) {
    Booking.hold.answer_next(:expired)
  } else {
    Books.hold.answer_next(:expired)
  }

  (run, _) = run_unaudited(staircase(), everyone(staircase()))
  expect run.progress.attempts.map(it => it.outcome.ending) == [:expired, :completed]
}

test "no new chain is started once the service stops answering" {
  answer: Booking.vacate = each(:timed_out, :expired)
  for _ in 0..max_calls { Booking.vacate.answer_next(answer) }
  (run, _) = run_unaudited(staircase(), everyone(staircase()))
  expect run.stop is :service_down and run.progress.attempts.size == 1
}

test "an old room that the ledger won't give up is listed to check by hand" {
  for _ in 0..max_calls { Books.vacate.answer_next(:expired) }
  (run, _) = run_unaudited(staircase(), everyone(staircase()))
  expect Printed.read(report.of(run).text).rows("To check by hand").map(row => row[3])
    == ["has small, but may still have medium too"]
}

test "no more times are offered once the service stops answering" {
  for _ in 0..max_calls { Booking.confirm.answer_next(:timed_out) }
  options = Policy { ..policy, leeway: Leeway { max_shift: 1h } }
  (run, _) = run_unaudited(one_busy_room(), everyone(one_busy_room()), options)
  expect run.stop is :service_down and run.progress.attempts.size == 1
}

test "the rules hold when calls are lost, late or out of order" {
  _ = run_drawn(:crowded, each(0..4), has_faults: true) catch NeverStarted(_) { return }
}

test "the rules hold when calls are lost while stranded meetings compete" {
  _ = run_drawn(:contested, each(0..3), has_faults: true) catch NeverStarted(_) { return }
}

test "a whole chain survives lost and late calls" {
  _ = run_audited(staircase(), everyone(staircase()), has_faults: true) catch NeverStarted(_) {
    return
  }
}

test "two meetings and someone else race for two rooms" {
  before = Calendar {
    rooms: [flooded(), flooded("damp"), room("oak", 4), room("elm", 6)],
    meetings: [meeting("a", "flooded", 2), meeting("z", "damp", 2)],
  }

  // The second booking arrives at the same time as the holds.
  rivals = [Slot { room: "oak", when: hours(8, 9) }, Slot { room: "oak", when: hours(9, 10) }]
  _ = run_audited(before, Map(), rivals, has_faults: true) catch NeverStarted(_) { return }
}

test "the rules hold when calls are lost while one organizer's offers are open" {
  var before = one_busy_room()
  before.meetings[1].organizer = "a"
  before.rooms.push(room("elm", 4))
  before.meetings.push(meeting("c", "elm", 4))
  _ = run_audited(
    before,
    everyone(before),
    has_faults: true,
    max_shift: 2h,
    races_to_lose: each(0, 1),
  ) catch NeverStarted(_) {
    return
  }
}

// The answers come at once, which keeps the run short enough to try its tasks in many orders.
test "two offers to one organizer race each other" {
  var before = one_busy_room()
  before.meetings[1].organizer = "a"
  scripts: Map<Text, Script> = Map.of_pairs([("a", Script { answer: :agree })])
  _ = run_audited(before, scripts, has_faults: true, max_shift: 2h) catch NeverStarted(_) { return }
}

test "the time that an offer frees in a reopened room goes to a meeting that can keep its own" {
  var before = overhang_with_offer()
  before.meetings[0].fixed_time = true

  // The only time that z could be offered is the hour that s leaves.
  before.meetings.push(meeting("z", "flooded", 12, 10, 11))
  scripts: Map<Text, Script> = Map.of(["s", "z"], name => (name, says(:agree)))
  (run, after) = run_audited(
    before,
    scripts,
    has_faults: true,
    max_shift: 1h,
  ) catch NeverStarted(_) {
    return
  }

  expect after.meetings[3] == before.meetings[3] or run.progress.has_given_up("a")
}
