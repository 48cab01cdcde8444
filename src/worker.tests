import random
import sim
import ./audit/afterward { check_ended_run, max_swaps }
import ./audit/during { Audited, patience }
import ./audit/history { Deadline, History, is_offer }
import ./audit/printed { Printed }
import ./booking { max_calls }
import ./campus { Outage, Slot }
import ./consent { Organizers }
import ./drawn {
  Closure, contested_campus, crowded_campus, drying_campus, gappy_campus, overrun_campus,
  patchy_campus, with_closures,
}
import ./report
import ./rules { is_overrunning }
import ./samples {
  costly_making_way, flooded, hours, meeting, minutes, reopening, room, says, staircase,
}
import ./slow_sharing
import ./stand_in/ledger { Ledger }
import ./stand_in/organizers { Answer, Script, ScriptedOrganizers }
import ./stand_in/service { Books, Service }

const policy = Policy { max_swaps, patience }

// A hold that outlasts a call by this much must never expire. It allows for tasks that resume late.
const slack = 20ms

// Runs the worker, while someone else tries to book each of `rivals`, 15 ms apart. It's canceled at
// `deadline`. Returns the run and the calendar that it leaves, after checking that they agree.
fn run_audited(
  before: Calendar,
  scripts: Map<Text, Script>,
  rivals: [Slot] = [],
  hold_time: Duration = 20s,
  deadline: Duration = forever,
  has_faults: Bool = false,
  delay: Duration = 20ms,
  max_shift: Duration = 0s,
  races_to_lose: Int = 0,
) -> (Run, Calendar) {
  ledger = Ledger(before.rooms, before.meetings, hold_time)
  with Books = (Audited { ledger, before, scripts, history: History(), races_to_lose }) {
    with Booking = (Service { delay }), Organizers = (ScriptedOrganizers { scripts }) {
      run = if has_faults {
        simulate(() => run_beside(rivals, deadline, max_shift))
      } else {
        run_beside(rivals, deadline, max_shift)
      }

      after = Books.calendar(Clock.monotonic())
      printed = check_ended_run(run, before, after, Books.ledger, Books.history, max_shift)
      expect has_faults or printed.rows("To check by hand").is_empty()
      expect has_faults or hold_time < delay + slack or Books.history.expired.is_empty()
      (run, after)
    }
  }
}

fn run_beside(rivals: [Slot], deadline: Duration, max_shift: Duration) -> Run {
  tasks.all(
    () => tasks.limit_waits(deadline, () => rehouse_all(Policy {
      ..policy,
      leeway: Leeway { max_shift },
    })),
    () => {
      for slot in rivals {
        _ = tasks.sleep(15ms)
        _ = Books.book_for_other(slot, Clock.monotonic())
      }
    },
    () => if deadline != forever and tasks.sleep(max(deadline - 1s, 0s)) is :woke {
      Deadline.is_near()
    },
  ).0
}

// Runs the worker by itself and checks nothing. This is for campuses that are too large or too many
// to audit, and for tests that put an answer in the service's mouth.
fn run_unaudited(
  before: Calendar,
  scripts: Map<Text, Script>,
  options: Policy = policy,
) -> (Run, Calendar) {
  with Books = Ledger(before.rooms, before.meetings, 20s) {
    with Booking = (Service { delay: 20ms }), Organizers = (ScriptedOrganizers { scripts }) {
      (rehouse_all(options), Books.calendar(Clock.monotonic()))
    }
  }
}

fn everyone(calendar: Calendar, answer: Answer = :agree) -> Map<Text, Script> {
  Map.of(calendar.meetings, guest => (guest.organizer, Script { answer, after_ms: 30s }))
}

fn rooms_of(calendar: Calendar) -> List<Text> { calendar.meetings.map(guest => guest.room) }

test "after a refusal, another chain is tried" {
  var before = staircase()
  before.rooms.push(room("hall", 50))
  before.meetings.push(meeting("d", "hall", 2))
  var scripts = everyone(before)
  scripts["d"].answer = each(:decline, :silence)
  (run, after) = run_audited(before, scripts)
  expect run.stop is :finished and run.progress.attempts.size == 2
  expect rooms_of(after) == ["large", "medium", "small", "hall"]
}

test "a free room goes to a stranded meeting before it's used for a swap" {
  var before = staircase()
  before.rooms.push(flooded("damp"))
  before.meetings.push(meeting("z", "damp", 1))
  (run, after) = run_audited(before, everyone(before))
  expect run.progress.attempts.size == 1
  expect rooms_of(after) == ["flooded", "large", "medium", "small"]
}

test "a room that someone else takes first is replaced by another" {
  before = Calendar {
    rooms: [flooded(), room("oak", 4), room("elm", 6)],
    meetings: [meeting("a", "flooded", 2)],
  }

  sim.set_max_delay(0ms)
  (run, after) = run_audited(before, Map(), [Slot { room: "oak", when: hours(9, 10) }])
  expect run.progress.attempts[0].outcome.ending is :taken(_) and rooms_of(after) == ["elm"]
}

test "a room that a failed chain held goes to another meeting" {
  before = Calendar {
    rooms: [flooded(), flooded("damp"), room("large", 12), room("medium", 8), room("small", 4)],
    meetings: [
      meeting("a", "flooded", 12),
      meeting("b", "large", 4),
      meeting("y", "medium", 4),
      meeting("z", "damp", 8),
    ],
  }

  var scripts = everyone(before)
  scripts["b"].answer = :silence
  expect rooms_of(run_audited(before, scripts).1) == ["flooded", "large", "small", "medium"]
}

test "a meeting that has been rehoused moves again only with its organizer's yes" {
  before = Calendar {
    rooms: [flooded(), flooded("damp"), room("oak", 8), room("elm", 9), room("nook", 2)],
    meetings: [
      meeting("a", "flooded", 8, 9, 10),
      meeting("z", "damp", 8, 9, 11),
      meeting("b", "oak", 2, 10, 11),
      meeting("c", "elm", 9, 10, 11),
    ],
  }

  var scripts = everyone(before)
  expect rooms_of(run_audited(before, scripts).1) == ["elm", "oak", "nook", "elm"]

  scripts["a"] = each(
    Script { answer: :decline },
    Script { answer: :silence },
    Script { answer: :agree, after_ms: 2m },
  )
  expect rooms_of(run_audited(before, scripts).1) == ["oak", "damp", "oak", "elm"]
}

test "eighty chains wait for their organizers at the same time" {
  var before = Calendar { rooms: [flooded(), room("large", 12), room("small", 4)], meetings: [] }
  for hour in 0..80 {
    before.meetings.push(meeting("a{hour}", "flooded", 12, hour, hour + 1))
    before.meetings.push(meeting("b{hour}", "large", 4, hour, hour + 1))
  }

  start = Clock.monotonic()
  (run, after) = run_unaudited(before, everyone(before))
  expect run.stop is :finished and after.stranded().is_empty()
  expect Clock.monotonic() - start < 35s
}

fn many_free_rooms() -> Calendar {
  meetings = List.filled_by(350, hour => meeting("a{hour}", "flooded", 4, hour, hour + 1))
  Calendar { rooms: [flooded(), room("oak", 4)], meetings }
}

test "chains that can't run yet wait their turn, with no room on hold" {
  (run, after) = run_unaudited(many_free_rooms(), Map(), Policy { ..policy, max_running: 10 })
  expect run.stop is :finished and run.progress.attempts.size == 350
  expect after.stranded().is_empty() and Books.hold.calls.size == 350
  for at, hold in Books.hold.calls {
    expect at - Books.release.calls.count(it => it.start_index < hold.start_index) < 10
  }
}

test "most chains that are waiting their turn never start if the service stops or the run is canceled" {
  (stop, deadline) = each((Stop.service_down, forever), (Stop.interrupted, 200ms))
  if stop is :service_down {
    for _ in 0..350 * max_calls { Booking.hold.answer_next(:timed_out) }
  }

  options = Policy { ..policy, max_running: 10 }
  (run, after) = tasks.limit_waits(deadline, () => run_unaudited(many_free_rooms(), Map(), options))
  expect run.stop == stop and run.progress.attempts.size < 150
  expect after.blocked.is_empty()
}

test "holds that never last long enough don't keep the run going" {
  (run, after) = run_audited(staircase(), everyone(staircase()), hold_time: 5ms)
  expect run.stop is :finished and run.progress.attempts.size == 3 and after == staircase()
}

test "a slow service doesn't move three meetings and then give up on the one they made way for" {
  var before = staircase()
  before.rooms.push(room("nook", 2))
  before.meetings.push(meeting("d", "small", 2))
  scripts = Map.of(before.meetings, guest => (guest.organizer, Script { answer: :agree }))
  after = run_audited(before, scripts, hold_time: 1s, delay: 400ms).1
  expect rooms_of(after) == ["large", "medium", "small", "nook"]
}

test "a hold that outlasts a call is kept while organizers think" {
  after = run_audited(staircase(), everyone(staircase()), hold_time: 1s, delay: 700ms).1
  expect rooms_of(after) == ["large", "medium", "small"]
}

test "a hold that's over before its reply arrives is asked for again" {
  if each(true, false) {
    Booking.hold.answer_next(:expired)
  } else {
    Books.hold.answer_next(:expired)
  }

  (run, _) = run_unaudited(staircase(), everyone(staircase()))
  expect run.progress.attempts.map(it => it.outcome.ending) == [:expired, :completed]
}

test "no new chain is started once the service stops answering" {
  answer: Booking.vacate = each(:timed_out, :expired)
  for _ in 0..max_calls { Booking.vacate.answer_next(answer) }
  (run, _) = run_unaudited(staircase(), everyone(staircase()))
  expect run.stop is :service_down and run.progress.attempts.size == 1
}

test "an old room that the ledger won't give up is listed to check by hand" {
  for _ in 0..max_calls { Books.vacate.answer_next(:expired) }
  (run, _) = run_unaudited(staircase(), everyone(staircase()))
  expect Printed.read(report.of(run).text).rows("To check by hand").map(row => row[3])
    == ["has small, but may still have medium too"]
}

// Only the last three are run with offers of other times.
type Campus = crowded | contested | gappy | drying | overrun

fn run_drawn(
  campus: Campus,
  seed: Int,
  hold_time: Duration = 20s,
  deadline: Duration = forever,
  has_faults: Bool = false,
  delay: Duration = 20ms,
  closure: Closure = :lasting,
) -> Run {
  (drawn, max_shift) = match campus {
    :crowded => (crowded_campus(seed), 0s)
    :contested => (contested_campus(seed), 0s)
    :gappy => (gappy_campus(seed), 4h)
    :drying => (drying_campus(seed), 2h)
    :overrun => (overrun_campus(seed), 90m)
  }

  before = with_closures(drawn, closure, seed)
  var rng = random.stream(seed, 1), scripts = Map<Text, Script>()
  for guest in before.meetings {
    answer = [Answer.agree, :agree, :agree, :decline, :silence][rng.below(5)]
    scripts[guest.organizer] = Script { answer, after_ms: [0s, 1s, 30s, 2m][rng.below(4)] }
  }

  rivals = List.filled_by(4, _ => {
    (hour, rooms) = if campus is :gappy | :drying | :overrun {
      (9 + rng.below(8), 4)
    } else {
      (rng.below(4), 5)
    }

    Slot { room: "room{1 + rng.below(rooms)}", when: hours(hour, hour + 1) }
  })

  run_audited(
    before,
    scripts,
    rivals,
    hold_time,
    deadline,
    has_faults,
    delay,
    max_shift,
    rng.below(3),
  ).0
}

test "the rules hold on a crowded campus where others keep booking" (seed: Int) {
  expect run_drawn(each(Campus.all), seed).stop is :finished
}

test "the rules hold wherever a run is canceled" (seed: Int, ms: u8) {
  _ = run_drawn(each(Campus.all), seed, deadline: 40ms + 1ms * Int(ms))
}

test "the rules hold when a run is canceled after some organizers have answered" (seed: Int) {
  _ = run_drawn(each(Campus.all), seed, deadline: each(15s, 45s, 75s))
}

test "the rules hold when holds barely outlast a call" (seed: Int, ms: u8) {
  hold_time = 15ms + 1ms * Int(ms % 32)
  expect run_drawn(each(Campus.all), seed, hold_time).stop is :finished
}

test "no hold expires if it outlasts a call" (seed: Int, pace: u8, spare: u8) {
  delay = 1s + 15ms * Int(pace)
  hold_time = delay + slack + delay * Int(spare) / 64
  expect run_drawn(each(Campus.all), seed, hold_time, delay: delay).stop is :finished
}

test "the rules hold when calls are lost, late or out of order" {
  _ = run_drawn(:crowded, each(0..4), has_faults: true) catch NeverStarted(_) { return }
}

test "the rules hold when calls are lost while stranded meetings compete" {
  _ = run_drawn(:contested, each(0..3), has_faults: true) catch NeverStarted(_) { return }
}

test "the drawn runs ask rehoused meetings to move again, and get both answers" {
  var moved = 0, refused = 0
  for seed in 0..100 {
    run = run_drawn(:contested, seed)
    stranded = run.before.stranded().map(it => it.id)
    for attempt in run.progress.attempts {
      moved += attempt.outcome.moved.count(it => stranded.has(it.meeting.id) and not it.from.closed)
      :refused(refusals) = attempt.outcome.ending else continue
      refused += refusals.count(it => stranded.has(it.move.meeting.id))
    }
  }

  expect moved >= 5 and refused >= 5
}

test "a whole chain survives lost and late calls" {
  _ = run_audited(staircase(), everyone(staircase()), has_faults: true) catch NeverStarted(_) {
    return
  }
}

test "two meetings and someone else race for two rooms" {
  before = Calendar {
    rooms: [flooded(), flooded("damp"), room("oak", 4), room("elm", 6)],
    meetings: [meeting("a", "flooded", 2), meeting("z", "damp", 2)],
  }

  // The second booking arrives at the same time as the holds.
  rivals = [Slot { room: "oak", when: hours(8, 9) }, Slot { room: "oak", when: hours(9, 10) }]
  _ = run_audited(before, Map(), rivals, has_faults: true) catch NeverStarted(_) { return }
}

// The room is taken from 09:00 to 10:00, so a and z are offered the hours after it.
fn one_busy_room() -> Calendar {
  Calendar {
    rooms: [flooded(), flooded("damp"), room("oak", 4)],
    meetings: [meeting("a", "flooded", 4), meeting("z", "damp", 4), meeting("b", "oak", 4)],
  }
}

test "offers are open at the same time" {
  start = Clock.monotonic()
  after = run_audited(one_busy_room(), everyone(one_busy_room()), max_shift: 2h).1
  expect after.meetings.map(it => it.when) == [hours(10, 11), hours(11, 12), hours(9, 10)]
  expect Clock.monotonic() - start < 35s
}

test "a room that someone else takes first is offered at another time" {
  var before = one_busy_room()
  _ = before.meetings.remove(1)
  (run, after) = run_audited(before, everyone(before), max_shift: 2h, races_to_lose: 2)
  expect run.progress.attempts.size == 3
  expect after.meetings[0].slot() == Slot { room: "oak", when: minutes(630, 690) }
}

test "so is a room that someone else took at the meeting's own time" {
  before = Calendar { rooms: [flooded(), room("oak", 4)], meetings: [meeting("a", "flooded", 2)] }
  sim.set_max_delay(0ms)
  rival = Slot { room: "oak", when: hours(9, 10) }
  (run, after) = run_audited(before, everyone(before), [rival], max_shift: 1h)
  expect run.progress.attempts[0].outcome.ending is :taken(_)
  expect after.meetings[0].slot() == Slot { room: "oak", when: hours(10, 11) }
}

test "the time that a meeting leaves is offered to its organizer's other meeting" {
  var before = Calendar {
    rooms: [flooded(), room("oak", 4)],
    meetings: [
      meeting("a", "flooded", 4, 9, 10),
      meeting("z", "flooded", 2, 10, 11),
      meeting("b", "oak", 4, 9, 10),
    ],
  }

  // Only an outage keeps z out of oak at its own time.
  before.rooms[1].equipment.push("video")
  before.rooms[1].outages.push(Outage { equipment: "video", when: hours(10, 11) })
  before.meetings[1].needs.push("video")
  before.meetings[1].organizer = "a"
  after = run_audited(before, everyone(before), max_shift: 1h).1
  expect after.meetings[..2].map(it => it.when) == [hours(10, 11), hours(11, 12)]
}

test "a meeting is given up when three of its holds have expired, for chains or for offers" {
  before = each(staircase(), one_busy_room())
  (run, after) = run_audited(before, everyone(before), hold_time: 5ms, max_shift: 2h)
  expect run.stop is :finished and after == before
  expect run.progress.attempts.size == 3 * before.stranded().size
}

test "no more times are offered once the service stops answering" {
  for _ in 0..max_calls { Booking.confirm.answer_next(:timed_out) }
  options = Policy { ..policy, leeway: Leeway { max_shift: 1h } }
  (run, _) = run_unaudited(one_busy_room(), everyone(one_busy_room()), options)
  expect run.stop is :service_down and run.progress.attempts.size == 1
}

test "the rules hold when calls are lost while one organizer's offers are open" {
  var before = one_busy_room()
  before.meetings[1].organizer = "a"
  before.rooms.push(room("elm", 4))
  before.meetings.push(meeting("c", "elm", 4))
  _ = run_audited(
    before,
    everyone(before),
    has_faults: true,
    max_shift: 2h,
    races_to_lose: each(0, 1),
  ) catch NeverStarted(_) {
    return
  }
}

// The answers come at once, which keeps the run short enough to try its tasks in many orders.
test "two offers to one organizer race each other" {
  var before = one_busy_room()
  before.meetings[1].organizer = "a"
  scripts: Map<Text, Script> = Map.of_pairs([("a", Script { answer: :agree })])
  _ = run_audited(before, scripts, has_faults: true, max_shift: 2h) catch NeverStarted(_) { return }
}

test "the drawn runs have offers that are made, refused, beaten and cut short" {
  endings = List
    .filled_by(30, seed => run_drawn(:gappy, seed, deadline: 75s))
    .flat_map(run => run.progress.attempts)
    .filter(it => is_offer(it.chain[0]))
    .map(it => it.outcome.ending)
  expect endings.count(it => it is :completed) >= 5 and endings.count(it => it is :refused(_)) >= 5
  expect endings.count(it => it is :taken(_)) >= 5 and endings.count(it => it is :interrupted) >= 5
}

// The meeting s runs an hour past its room's reopening, and a could have that room once it's gone.
fn overhang() -> Calendar {
  Calendar {
    rooms: [flooded(), reopening("damp", 12, 11), room("oak", 4)],
    meetings: [meeting("a", "flooded", 12, 11, 12), meeting("s", "damp", 4, 10, 12)],
  }
}

test "the time that a meeting leaves in a reopened room is handed out before any swap" {
  var before = overhang()
  before.rooms += [room("hall", 12), room("nook", 2)]
  before.meetings.push(meeting("b", "hall", 2, 11, 12))
  expect rooms_of(run_audited(before, everyone(before)).1) == ["damp", "oak", "hall"]
}

test "a meeting without a place keeps its booking after its room has reopened" {
  var before = overhang()
  before.meetings[1].people = 5
  expect run_audited(before, everyone(before)).1 == before
}

test "a stranded meeting that's in another's chain gets no chain of its own meanwhile" {
  var before = overhang()
  before.rooms += [room("elm", 4), room("nook", 2), room("den", 2)]
  before.meetings += [meeting("b", "oak", 2, 10, 11), meeting("c", "elm", 2, 10, 11)]

  // This one's move ends while the chain is running, so there's another round of planning.
  before.meetings.push(meeting("z", "flooded", 2, 15, 16))
  (run, after) =
    run_audited(before, Map.of(["b", "c"], name => (name, Script { answer: :agree, after_ms: 1s })))
  expect rooms_of(after) == ["damp", "oak", "nook", "elm", "nook"]
  expect run.progress.attempts.size == 2
}

test "a refused chain is the reason for both of the meetings that it would have rehoused" {
  var before = overhang()
  before.rooms.push(room("nook", 2))
  before.meetings.push(meeting("b", "oak", 2, 10, 11))
  printed = Printed.read(report.of(run_audited(before, everyone(before, :decline)).0).text)
  for guest in before.meetings[..2] {
    expect printed.has_reason(guest, "the swaps that would free a room were refused")
  }
}

// Now s has no room at its own time, and is offered oak from 11:00.
fn overhang_with_offer() -> Calendar {
  var calendar = overhang()
  calendar.meetings.push(meeting("b", "oak", 4, 9, 11))
  calendar
}

test "the time that an offer frees in a reopened room goes to a meeting that can keep its own" {
  var before = overhang_with_offer()
  before.meetings[0].fixed_time = true

  // The only time that z could be offered is the hour that s leaves.
  before.meetings.push(meeting("z", "flooded", 12, 10, 11))
  scripts: Map<Text, Script> = Map.of(["s", "z"], name => (name, says(:agree)))
  (run, after) = run_audited(
    before,
    scripts,
    has_faults: true,
    max_shift: 1h,
  ) catch NeverStarted(_) {
    return
  }

  expect after.meetings[3] == before.meetings[3] or run.progress.has_given_up("a")
}

test "a meeting that refuses another time still gets a room that has come free at its own" {
  var before = overhang_with_offer()
  before.meetings.push(meeting("z", "flooded", 12, 10, 11))

  // Now a is overrunning too, so it's asked before s.
  before.rooms[0].reopens = minutes(690, 720).start
  var scripts = everyone(before)
  scripts["a"] = each(says(:decline), says(:decline, 40s), says(:silence))
  (run, after) = run_audited(before, scripts, max_shift: 1h)
  expect rooms_of(after) == ["damp", "oak", "oak", "flooded"]
  printed = Printed.read(report.of(run).text)
  for title in ["New rooms", "Declined times"] {
    expect printed.rows(title).map(row => row[0]) == ["a"]
  }
}

test "a freed room doesn't wait for the offers that are still open" {
  var before = overhang_with_offer()
  before.meetings[0].fixed_time = true
  before.meetings += [meeting("z", "flooded", 12, 15, 16), meeting("c", "damp", 12, 15, 16)]

  // s can't be made an offer until its organizer's y has moved. By then, z's offer is open.
  before.rooms.push(reopening("hall", 20, 13))
  before.meetings += [
    Meeting { ..meeting("y", "flooded", 20, 12, 13), organizer: "s" },
    meeting("d", "hall", 20, 15, 16),
  ]

  scripts: Map<Text, Script> = Map.of_pairs([("s", says(:agree))])
  (run, after) = run_audited(before, scripts, deadline: 10s, max_shift: 1h)
  expect run.progress.attempts.map(it => it.chain.rehoused().id) == ["y", "s", "a", "z"]
  expect run.stop is :interrupted and after.meetings[0].room == "damp"
}

test "a meeting that has a new time may then be swapped, and is still listed under new times" {
  var before = Calendar {
    rooms: [flooded(), reopening("damp", 12, 11), reopening("hall", 20, 13)],
    meetings: [meeting("a", "flooded", 12, 11, 14), meeting("s", "damp", 12, 10, 13)],
  }

  // s moves to 13:00 in its own room, where it's still in a's way.
  before.meetings[0].fixed_time = true
  printed = Printed.read(report.of(run_audited(before, everyone(before), max_shift: 3h).0).text)
  expect printed.rows("New rooms").map(row => row[3]) == ["flooded -> damp"]
  expect printed.rows("New times").map(row => row[3..].join(" ")) == ["damp -> hall at 13:00-16:00"]
}

test "the rules hold when rooms reopen" (seed: Int) {
  expect run_drawn(each(Campus.all), seed, closure: :lifting).stop is :finished
}

test "the rules hold when rooms reopen and holds barely outlast a call" (seed: Int, ms: u8) {
  hold_time = 15ms + 1ms * Int(ms % 32)
  expect run_drawn(each(Campus.all), seed, hold_time, closure: :lifting).stop is :finished
}

test "the rules hold when rooms reopen and the run is canceled" (seed: Int) {
  _ = run_drawn(each(Campus.all), seed, deadline: each(150ms, 45s), closure: :lifting)
}

test "the drawn runs free time in reopened rooms in every way, and use it after an offer" {
  set_time_limit(120s)
  var by_free_room = 0, by_others_chain = 0, by_offer = 0, after_offer = 0, in_own_room = 0
  for seed in 0..200 {
    var has_offered = false
    for attempt in run_drawn(:drying, seed).progress.attempts {
      for move in attempt.outcome.moved {
        if is_offer(move) { has_offered = true } else if has_offered { after_offer += 1 }
        if move.to == move.from { in_own_room += 1 }
        if not move.is_for_overrunning() { continue }
        if is_offer(move) { by_offer += 1 } else if attempt.chain.size == 1 { by_free_room += 1 }
        if move.meeting != attempt.chain.rehoused() { by_others_chain += 1 }
      }
    }
  }

  expect [by_free_room, by_others_chain, by_offer, after_offer, in_own_room].all(it => it >= 5)
}

// Only an overrunning meeting's new room may be settled before all of the free time is known.
test "by the end of a run, nobody has been passed over for meetings that each have another room" {
  seed = each(0..1000)  // Few campuses are tight enough to tell.
  before = with_closures(patchy_campus(seed), :lifting, seed)
  (run, calendar) = run_unaudited(before, Map(), Policy { ..policy, max_swaps: 0 })
  expect run.stop is :finished

  others = before.stranded().filter(it => not is_overrunning(before.rooms, it))
  after = slow_sharing.Model { calendar, just_chosen: Set.of(others.map(it => it.id)) }
  for guest in after.left_out() { expect after.room_to_clear(guest) is none }
}

test "the rules hold where overrunning meetings' nearest times are in others' way" {
  set_time_limit(120s)
  for seed in 0..200 { expect run_drawn(:overrun, seed).stop is :finished }
}

test "making way for an overrunning meeting doesn't cost a meeting its place" {
  expect rooms_of(run_audited(costly_making_way(), Map()).1)
    == ["fir", "damp", "w3", "oak", "ash", "elm"]
}
