import random
import sim
import ./audit { Audited, Deadline, History, is_offer, patience }
import ./booking { max_calls }
import ./campus { Meeting, Outage, Slot }
import ./consent { Organizers }
import ./report
import ./report_audit { Printed }
import ./drawn {
  Closure, contested_campus, crowded_campus, drying_campus, gappy_campus, overrun_campus,
  patchy_campus, with_closures,
}
import ./rules { is_overrunning, is_stranded }
import ./samples {
  costly_making_way, flooded, hours, meeting, minutes, reopening, room, says, staircase,
}
import ./slow_offers
import ./slow_search { model_can_rehouse }
import ./slow_sharing
import ./stand_in/ledger { Ledger, all_booked }
import ./stand_in/organizers { Answer, Script, ScriptedOrganizers }
import ./stand_in/reservations { Reservation }
import ./stand_in/service { Books, Service }

const policy = Policy { max_swaps: 3, patience }

// A hold that outlasts a call by this much must never expire. It allows for tasks that resume late.
const slack = 20ms

// Runs the worker, while someone else tries to book each of `rivals`, 15 ms apart. It's canceled at
// `deadline`. Returns the run and the calendar that it leaves, after checking that they agree.
fn run_on(
  before: Calendar,
  scripts: Map<Text, Script>,
  rivals: [Slot] = [],
  hold_time: Duration = 20s,
  deadline: Duration = forever,
  has_faults: Bool = false,
  delay: Duration = 20ms,
  max_shift: Duration = 0s,
  races_to_lose: Int = 0,
) -> (Run, Calendar) {
  ledger = Ledger(before.rooms, before.meetings, hold_time)
  with Books = (Audited { ledger, before, scripts, history: History(), races_to_lose }) {
    with Booking = (Service { delay }), Organizers = (ScriptedOrganizers { scripts }) {
      run = if has_faults {
        simulate(() => run_beside(rivals, deadline, max_shift))
      } else {
        run_beside(rivals, deadline, max_shift)
      }

      after = Books.calendar(Clock.monotonic())
      check_ending(run, after, all_booked(Books.ledger))
      printed = check_report(run, before, Books.ledger, Books.history)
      expect has_faults or printed.rows("To check by hand").is_empty()
      expect has_faults or hold_time < delay + slack or Books.history.expired.is_empty()
      check_refusals_are_final(Books.history)
      check_offers_are_allowed(Books.history, before, max_shift)
      if printed.is_finished() {
        check_overrunning_went_first(Books.history, max_shift)
        check_new_times_cost_nothing(printed, after, Books.history)
        check_freed_time_is_not_blocked(printed, after, Books.history, max_shift)
        check_no_time_is_left(printed, after, Books.history, max_shift)
      }

      (run, after)
    }
  }
}

fn run_beside(rivals: [Slot], deadline: Duration, max_shift: Duration) -> Run {
  tasks.all(
    () => tasks.limit_waits(deadline, () => rehouse_all(Policy {
      ..policy,
      leeway: Leeway { max_shift },
    })),
    () => {
      for slot in rivals {
        _ = tasks.sleep(15ms)
        _ = Books.book_for_other(slot, Clock.monotonic())
      }
    },
    () => if deadline != forever and tasks.sleep(max(deadline - 1s, 0s)) is :woke {
      Deadline.is_near()
    },
  ).0
}

fn check_ending(run: Run, after: Calendar, reservations: [Reservation]) {
  attempts = run.progress.attempts
  for guest in run.before.meetings {
    last_move =
      attempts.flat_map(it => it.outcome.moved).filter(it => it.meeting.id == guest.id).last()
    reported = last_move?.to.name else guest.room
    rooms = reservations.filter(it => it.meeting == guest.id).map(it => it.slot.room)
    is_in_doubt = attempts.any(it => {
      it.outcome.ending is :unconfirmed(move) | :unvacated(move) and move.meeting.id == guest.id
    })

    expect rooms.has(reported) and (rooms.size == 1 or is_in_doubt)
  }

  // Nothing is left on hold, unless the service stopped answering.
  if run.progress.is_service_down {
    expect run.stop is not :finished
  } else {
    expect after.blocked == reservations.filter(it => it.meeting is none).map(it => it.slot)
  }
}

fn check_report(run: Run, before: Calendar, ledger: Ledger, history: History) -> Printed {
  written = report.of(run)
  printed = Printed.read(written.text)
  printed.check_rooms(before, ledger)
  printed.check_declined_swaps(history)
  printed.check_declined_times(before, history)
  printed.check_reasons(before, history)
  printed.check_holds(history)
  expect printed.is_finished() == (run.stop is :finished)
  expect written.still_stranded == printed.rows("Still without a place").size
  printed
}

fn check_refusals_are_final(history: History) {
  var refused = Set<Text>()
  for question in history.questions() {
    expect not refused.has(question.move.meeting.id)
    if question.reply is :no | :silence { _ = refused.add(question.move.meeting.id) }
  }
}

fn has_reason(printed: Printed, guest: Meeting, reason: Str) -> Bool {
  printed.rows("Still without a place").any(row => row[0] == guest.id and row[4] == reason)
}

fn offer_model(calendar: Calendar, max_shift: Duration) -> slow_offers.Model {
  slow_offers.Model { calendar, max_minutes: max_shift.seconds() / 60, opens: 540, closes: 1020 }
}

// Who else is in the way is checked as each booking is made.
fn check_offers_are_allowed(history: History, before: Calendar, max_shift: Duration) {
  model = offer_model(Calendar { rooms: before.rooms, meetings: [] }, max_shift)
  for _, hold in history.holds {
    for move in hold.chain.filter(is_offer) {
      expect hold.chain.size == 1 and before.stranded().has(move.meeting)
      expect model.allows(move.meeting, move.new_slot())
    }
  }
}

fn check_no_time_is_left(printed: Printed, after: Calendar, history: History, max_shift: Duration) {
  model = offer_model(after, max_shift)
  for guest in after.stranded() {
    if has_reason(printed, guest, "another time was refused") { continue }
    expect history.expiries_for(guest.id) >= 3 or model.best_for(guest) is none
  }
}

// When others begin to get offers, no overrunning meeting could be made one.
fn check_overrunning_went_first(history: History, max_shift: Duration) {
  offers = history.offers()
  first = offers.find_where(it => not it.is_for_overrunning()) else return
  calendar = offers[first].calendar
  for guest in calendar.stranded().filter(it => is_overrunning(calendar.rooms, it)) {
    was_offered = offers[..first].any(it => it.chain.rehoused() == guest)
    has_refused = history.questions().any(it => it.move.meeting == guest and it.reply is not :yes)
    expect (was_offered and has_refused)
      or history.expiries_for(guest.id) >= 3
      or offer_model(calendar, max_shift).best_for(guest) is none
  }
}

// Rule 11, within the limits that README.md gives. Taking back a new time houses nobody at their
// own, and that includes the meeting that got it.
fn check_new_times_cost_nothing(printed: Printed, after: Calendar, history: History) {
  offers = history.offers()

  // Others may have used the time that an overrunning meeting left, so it can't be put back. Its
  // offer is judged by the calendar that it was made in, which has all of the earlier new times.
  for offer in offers.filter(it => it.is_for_overrunning()) {
    check_nothing_is_left(printed, offer.calendar, history)
  }

  var calendar = copy after
  for _, offer in reverse offers {
    guest = offer.chain.rehoused()
    at = after.meetings.find_where(it => it.id == guest.id and it.when != guest.when) else continue
    if offer.is_for_overrunning() { break }
    calendar.meetings[at] = guest
  }

  check_nothing_is_left(printed, calendar, history)
}

// With neither its old booking nor its new one, an overrunning meeting leaves no free room for
// anyone who has no place. README.md lets off a meeting that had only such choices, one whose turn
// came late, and a room that it took a swap to clear.
fn check_freed_time_is_not_blocked(
  printed: Printed,
  after: Calendar,
  history: History,
  max_shift: Duration,
) {
  var calendar = copy after
  for offer in history.offers() {
    if not offer.is_for_overrunning() { break }
    move = offer.chain[0]

    // The worker may not have seen the latest of other people's bookings.
    as_seen = offer_model(Calendar { ..offer.calendar, blocked: [] }, max_shift)
    choices = offer_model(offer.calendar, max_shift).choices_for(move.meeting)
    if choices.all(slot => as_seen.is_wanted(move.meeting, slot)) { continue }
    calendar.meetings.retain(it => it != move.arrived())
  }

  var has_offered = false
  for _, hold in history.holds {
    if is_offer(hold.chain[0]) { has_offered = true }
    swapped = hold.chain.filter(it => has_offered and not is_stranded(after.rooms, it.meeting))
    calendar.blocked += swapped.map(it => it.meeting.slot())
  }

  check_nothing_is_left(printed, calendar, history, swaps: 0)
}

// The report shows that it was given up, unless it has a reason that comes first, or has a place.
fn was_given_up(printed: Printed, guest: Meeting, history: History) -> Bool {
  history.expiries_for(guest.id) >= 3
    and not has_reason(printed, guest, "every room that suits it is taken")
    and not has_reason(printed, guest, "the swaps that would free a room were refused")
}

// No meeting without a place could have a free room, or a short chain that leaves alone those who
// refused and what others booked. The report's refusals and reasons have been checked by now.
fn check_nothing_is_left(
  printed: Printed,
  after: Calendar,
  history: History,
  swaps: Swaps = policy.max_swaps,
) {
  var meetings = copy after.meetings, fixed = List<Int>()
  refusals = printed.rows("Declined swaps") + printed.rows("Declined times")
  for at, guest in meetings {
    if refusals.any(row => row[0] == guest.id) { fixed.push(at) }
  }

  for slot in after.blocked {
    fixed.push(meetings.size)
    meetings.push(Meeting { ..meeting("other", slot.room, 1), when: slot.when })
  }

  for guest in after.stranded() {
    if was_given_up(printed, guest, history) { continue }
    expect not model_can_rehouse(after.rooms, edit meetings, guest, fixed, swaps)
  }
}

fn everyone(calendar: Calendar, answer: Answer = :agree) -> Map<Text, Script> {
  Map.of(calendar.meetings, guest => (guest.organizer, Script { answer, after_ms: 30s }))
}

fn rooms_of(calendar: Calendar) -> List<Text> { calendar.meetings.map(guest => guest.room) }

test "after a refusal, another chain is tried" {
  var before = staircase()
  before.rooms.push(room("hall", 50))
  before.meetings.push(meeting("d", "hall", 2))
  var scripts = everyone(before)
  scripts["d"].answer = each(:decline, :silence)
  (run, after) = run_on(before, scripts)
  expect run.stop is :finished and run.progress.attempts.size == 2
  expect rooms_of(after) == ["large", "medium", "small", "hall"]
}

test "a free room goes to a stranded meeting before it's used for a swap" {
  var before = staircase()
  before.rooms.push(flooded("damp"))
  before.meetings.push(meeting("z", "damp", 1))
  (run, after) = run_on(before, everyone(before))
  expect run.progress.attempts.size == 1
  expect rooms_of(after) == ["flooded", "large", "medium", "small"]
}

test "a room that someone else takes first is replaced by another" {
  before = Calendar {
    rooms: [flooded(), room("oak", 4), room("elm", 6)],
    meetings: [meeting("a", "flooded", 2)],
  }

  sim.set_max_delay(0ms)
  (run, after) = run_on(before, Map(), [Slot { room: "oak", when: hours(9, 10) }])
  expect run.progress.attempts[0].outcome.ending is :taken(_) and rooms_of(after) == ["elm"]
}

test "a room that a failed chain held goes to another meeting" {
  before = Calendar {
    rooms: [flooded(), flooded("damp"), room("large", 12), room("medium", 8), room("small", 4)],
    meetings: [
      meeting("a", "flooded", 12),
      meeting("b", "large", 4),
      meeting("y", "medium", 4),
      meeting("z", "damp", 8),
    ],
  }

  var scripts = everyone(before)
  scripts["b"].answer = :silence
  expect rooms_of(run_on(before, scripts).1) == ["flooded", "large", "small", "medium"]
}

test "a meeting that has been rehoused moves again only with its organizer's yes" {
  before = Calendar {
    rooms: [flooded(), flooded("damp"), room("oak", 8), room("elm", 9), room("nook", 2)],
    meetings: [
      meeting("a", "flooded", 8, 9, 10),
      meeting("z", "damp", 8, 9, 11),
      meeting("b", "oak", 2, 10, 11),
      meeting("c", "elm", 9, 10, 11),
    ],
  }

  var scripts = everyone(before)
  expect rooms_of(run_on(before, scripts).1) == ["elm", "oak", "nook", "elm"]

  scripts["a"] = each(
    Script { answer: :decline },
    Script { answer: :silence },
    Script { answer: :agree, after_ms: 2m },
  )
  expect rooms_of(run_on(before, scripts).1) == ["oak", "damp", "oak", "elm"]
}

test "eighty chains wait for their organizers at the same time" {
  var before = Calendar { rooms: [flooded(), room("large", 12), room("small", 4)], meetings: [] }
  for hour in 0..80 {
    before.meetings.push(meeting("a{hour}", "flooded", 12, hour, hour + 1))
    before.meetings.push(meeting("b{hour}", "large", 4, hour, hour + 1))
  }

  start = Clock.monotonic()
  ledger = Ledger(before.rooms, before.meetings, 20s)
  with Books = take ledger, Organizers = (ScriptedOrganizers { scripts: everyone(before) }) {
    with Booking = (Service { delay: 20ms }) { expect rehouse_all(policy).stop is :finished }
    expect Books.calendar(Clock.monotonic()).stranded().is_empty()
  }

  expect Clock.monotonic() - start < 35s
}

fn many_free_rooms() -> Ledger {
  meetings = List.filled_by(350, hour => meeting("a{hour}", "flooded", 4, hour, hour + 1))
  Ledger([flooded(), room("oak", 4)], meetings, 20s)
}

test "chains that can't run yet wait their turn, with no room on hold" {
  with Books = many_free_rooms(), Organizers = (ScriptedOrganizers { scripts: Map() }) {
    with Booking = (Service { delay: 20ms }) {
      run = rehouse_all(Policy { ..policy, max_running: 10 })
      expect run.stop is :finished and run.progress.attempts.size == 350
    }

    expect Books.calendar(Clock.monotonic()).stranded().is_empty()
    for at, hold in Books.hold.calls {
      expect at - Books.release.calls.count(it => it.start_index < hold.start_index) < 10
    }
  }
}

test "most of those are never started if the service stops answering, or the run is canceled" {
  with Books = many_free_rooms(), Organizers = (ScriptedOrganizers { scripts: Map() }) {
    with Booking = (Service { delay: 20ms }) {
      (stop, deadline) = each((Stop.service_down, forever), (Stop.interrupted, 200ms))
      if stop is :service_down {
        for _ in 0..350 * max_calls { Booking.hold.answer_next(:timed_out) }
      }

      run = tasks.limit_waits(deadline, () => rehouse_all(Policy { ..policy, max_running: 10 }))
      expect run.stop == stop and run.progress.attempts.size < 150
      expect Books.calendar(Clock.monotonic()).blocked.is_empty()
    }
  }
}

test "holds that never last long enough don't keep the run going" {
  (run, after) = run_on(staircase(), everyone(staircase()), hold_time: 5ms)
  expect run.stop is :finished and run.progress.attempts.size == 3 and after == staircase()
}

test "a slow service doesn't move three meetings and then give up on the one they made way for" {
  var before = staircase()
  before.rooms.push(room("nook", 2))
  before.meetings.push(meeting("d", "small", 2))
  scripts = Map.of(before.meetings, guest => (guest.organizer, Script { answer: :agree }))
  after = run_on(before, scripts, hold_time: 1s, delay: 400ms).1
  expect rooms_of(after) == ["large", "medium", "small", "nook"]
}

test "a hold that outlasts a call is kept while organizers think" {
  after = run_on(staircase(), everyone(staircase()), hold_time: 1s, delay: 700ms).1
  expect rooms_of(after) == ["large", "medium", "small"]
}

test "a hold that's over before its reply arrives is asked for again" {
  ledger = Ledger(staircase().rooms, staircase().meetings, 20s)
  with Books = take ledger, Organizers = (ScriptedOrganizers { scripts: everyone(staircase()) }) {
    with Booking = (Service { delay: 20ms }) {
      if each(true, false) {
        Booking.hold.answer_next(:expired)
      } else {
        Books.hold.answer_next(:expired)
      }

      expect rehouse_all(policy).progress.attempts.map(it => it.outcome.ending)
        == [:expired, :completed]
    }
  }
}

test "no new chain is started once the service stops answering" {
  ledger = Ledger(staircase().rooms, staircase().meetings, 20s)
  with Books = take ledger, Organizers = (ScriptedOrganizers { scripts: everyone(staircase()) }) {
    with Booking = (Service { delay: 20ms }) {
      answer: Booking.vacate = each(:timed_out, :expired)
      for _ in 0..max_calls { Booking.vacate.answer_next(answer) }
      run = rehouse_all(policy)
      expect run.stop is :service_down and run.progress.attempts.size == 1
    }
  }
}

test "an old room that the ledger won't give up is listed to check by hand" {
  ledger = Ledger(staircase().rooms, staircase().meetings, 20s)
  with Books = take ledger, Organizers = (ScriptedOrganizers { scripts: everyone(staircase()) }) {
    with Booking = (Service { delay: 20ms }) {
      for _ in 0..max_calls { Books.vacate.answer_next(:expired) }
      printed = Printed.read(report.of(rehouse_all(policy)).text)
      expect printed.rows("To check by hand").map(row => row[3])
        == ["has small, but may still have medium too"]
    }
  }
}

// Only the last three are run with offers of other times.
type Campus = crowded | contested | gappy | drying | overrun

fn run_drawn(
  campus: Campus,
  seed: Int,
  hold_time: Duration = 20s,
  deadline: Duration = forever,
  has_faults: Bool = false,
  delay: Duration = 20ms,
  closure: Closure = :lasting,
) -> Run {
  (drawn, max_shift) = match campus {
    :crowded => (crowded_campus(seed), 0s)
    :contested => (contested_campus(seed), 0s)
    :gappy => (gappy_campus(seed), 4h)
    :drying => (drying_campus(seed), 2h)
    :overrun => (overrun_campus(seed), 90m)
  }

  before = with_closures(drawn, closure, seed)
  var rng = random.stream(seed, 1), scripts = Map<Text, Script>()
  for guest in before.meetings {
    answer = [Answer.agree, :agree, :agree, :decline, :silence][rng.below(5)]
    scripts[guest.organizer] = Script { answer, after_ms: [0s, 1s, 30s, 2m][rng.below(4)] }
  }

  rivals = List.filled_by(4, _ => {
    (hour, rooms) = if campus is :gappy | :drying | :overrun {
      (9 + rng.below(8), 4)
    } else {
      (rng.below(4), 5)
    }

    Slot { room: "room{1 + rng.below(rooms)}", when: hours(hour, hour + 1) }
  })

  run_on(before, scripts, rivals, hold_time, deadline, has_faults, delay, max_shift, rng.below(3)).0
}

test "the rules hold on a crowded campus where others keep booking" (seed: Int) {
  expect run_drawn(each(Campus.all), seed).stop is :finished
}

test "the rules hold wherever a run is canceled" (seed: Int, ms: u8) {
  _ = run_drawn(each(Campus.all), seed, deadline: 40ms + 1ms * Int(ms))
}

test "the rules hold when a run is canceled after some organizers have answered" (seed: Int) {
  _ = run_drawn(each(Campus.all), seed, deadline: each(15s, 45s, 75s))
}

test "the rules hold when holds barely outlast a call" (seed: Int, ms: u8) {
  hold_time = 15ms + 1ms * Int(ms % 32)
  expect run_drawn(each(Campus.all), seed, hold_time).stop is :finished
}

test "no hold expires if it outlasts a call" (seed: Int, pace: u8, spare: u8) {
  delay = 1s + 15ms * Int(pace)
  hold_time = delay + slack + delay * Int(spare) / 64
  expect run_drawn(each(Campus.all), seed, hold_time, delay: delay).stop is :finished
}

test "the rules hold when calls are lost, late or out of order" {
  _ = run_drawn(:crowded, each(0..4), has_faults: true) catch NeverStarted(_) { return }
}

test "the rules hold when calls are lost while stranded meetings compete" {
  _ = run_drawn(:contested, each(0..3), has_faults: true) catch NeverStarted(_) { return }
}

test "the drawn runs ask rehoused meetings to move again, and get both answers" {
  var moved = 0, refused = 0
  for seed in 0..100 {
    run = run_drawn(:contested, seed)
    stranded = run.before.stranded().map(it => it.id)
    for attempt in run.progress.attempts {
      moved += attempt.outcome.moved.count(it => stranded.has(it.meeting.id) and not it.from.closed)
      :refused(refusals) = attempt.outcome.ending else continue
      refused += refusals.count(it => stranded.has(it.move.meeting.id))
    }
  }

  expect moved >= 5 and refused >= 5
}

test "a whole chain survives lost and late calls" {
  _ = run_on(staircase(), everyone(staircase()), has_faults: true) catch NeverStarted(_) { return }
}

test "two meetings and someone else race for two rooms" {
  before = Calendar {
    rooms: [flooded(), flooded("damp"), room("oak", 4), room("elm", 6)],
    meetings: [meeting("a", "flooded", 2), meeting("z", "damp", 2)],
  }

  // The second booking arrives at the same time as the holds.
  rivals = [Slot { room: "oak", when: hours(8, 9) }, Slot { room: "oak", when: hours(9, 10) }]
  _ = run_on(before, Map(), rivals, has_faults: true) catch NeverStarted(_) { return }
}

// The room is taken from 09:00 to 10:00, so a and z are offered the hours after it.
fn one_busy_room() -> Calendar {
  Calendar {
    rooms: [flooded(), flooded("damp"), room("oak", 4)],
    meetings: [meeting("a", "flooded", 4), meeting("z", "damp", 4), meeting("b", "oak", 4)],
  }
}

test "offers are open at the same time" {
  start = Clock.monotonic()
  after = run_on(one_busy_room(), everyone(one_busy_room()), max_shift: 2h).1
  expect after.meetings.map(it => it.when) == [hours(10, 11), hours(11, 12), hours(9, 10)]
  expect Clock.monotonic() - start < 35s
}

test "a room that someone else takes first is offered at another time" {
  var before = one_busy_room()
  _ = before.meetings.remove(1)
  (run, after) = run_on(before, everyone(before), max_shift: 2h, races_to_lose: 2)
  expect run.progress.attempts.size == 3
  expect after.meetings[0].slot() == Slot { room: "oak", when: minutes(630, 690) }
}

test "so is a room that someone else took at the meeting's own time" {
  before = Calendar { rooms: [flooded(), room("oak", 4)], meetings: [meeting("a", "flooded", 2)] }
  sim.set_max_delay(0ms)
  rival = Slot { room: "oak", when: hours(9, 10) }
  (run, after) = run_on(before, everyone(before), [rival], max_shift: 1h)
  expect run.progress.attempts[0].outcome.ending is :taken(_)
  expect after.meetings[0].slot() == Slot { room: "oak", when: hours(10, 11) }
}

test "the time that a meeting leaves is offered to its organizer's other meeting" {
  var before = Calendar {
    rooms: [flooded(), room("oak", 4)],
    meetings: [
      meeting("a", "flooded", 4, 9, 10),
      meeting("z", "flooded", 2, 10, 11),
      meeting("b", "oak", 4, 9, 10),
    ],
  }

  // Only an outage keeps z out of oak at its own time.
  before.rooms[1].equipment.push("video")
  before.rooms[1].outages.push(Outage { equipment: "video", when: hours(10, 11) })
  before.meetings[1].needs.push("video")
  before.meetings[1].organizer = "a"
  after = run_on(before, everyone(before), max_shift: 1h).1
  expect after.meetings[..2].map(it => it.when) == [hours(10, 11), hours(11, 12)]
}

test "a meeting is given up when three of its holds have expired, for chains or for offers" {
  before = each(staircase(), one_busy_room())
  (run, after) = run_on(before, everyone(before), hold_time: 5ms, max_shift: 2h)
  expect run.stop is :finished and after == before
  expect run.progress.attempts.size == 3 * before.stranded().size
}

test "no more times are offered once the service stops answering" {
  before = one_busy_room()
  ledger = Ledger(before.rooms, before.meetings, 20s)
  with Books = take ledger, Organizers = (ScriptedOrganizers { scripts: everyone(before) }) {
    with Booking = (Service { delay: 20ms }) {
      for _ in 0..max_calls { Booking.confirm.answer_next(:timed_out) }
      run = rehouse_all(Policy { ..policy, leeway: Leeway { max_shift: 1h } })
      expect run.stop is :service_down and run.progress.attempts.size == 1
    }
  }
}

test "the rules hold when calls are lost while one organizer's offers are open" {
  var before = one_busy_room()
  before.meetings[1].organizer = "a"
  before.rooms.push(room("elm", 4))
  before.meetings.push(meeting("c", "elm", 4))
  _ = run_on(
    before,
    everyone(before),
    has_faults: true,
    max_shift: 2h,
    races_to_lose: each(0, 1),
  ) catch NeverStarted(_) {
    return
  }
}

// The answers come at once, which keeps the run short enough to try its tasks in many orders.
test "two offers to one organizer race each other" {
  var before = one_busy_room()
  before.meetings[1].organizer = "a"
  scripts: Map<Text, Script> = Map.of_pairs([("a", Script { answer: :agree })])
  _ = run_on(before, scripts, has_faults: true, max_shift: 2h) catch NeverStarted(_) { return }
}

test "the drawn runs have offers that are made, refused, beaten and cut short" {
  endings = List
    .filled_by(30, seed => run_drawn(:gappy, seed, deadline: 75s))
    .flat_map(run => run.progress.attempts)
    .filter(it => is_offer(it.chain[0]))
    .map(it => it.outcome.ending)
  expect endings.count(it => it is :completed) >= 5 and endings.count(it => it is :refused(_)) >= 5
  expect endings.count(it => it is :taken(_)) >= 5 and endings.count(it => it is :interrupted) >= 5
}

// The meeting s runs an hour past its room's reopening, and a could have that room once it's gone.
fn overhang() -> Calendar {
  Calendar {
    rooms: [flooded(), reopening("damp", 12, 11), room("oak", 4)],
    meetings: [meeting("a", "flooded", 12, 11, 12), meeting("s", "damp", 4, 10, 12)],
  }
}

test "the time that a meeting leaves in a reopened room is handed out before any swap" {
  var before = overhang()
  before.rooms += [room("hall", 12), room("nook", 2)]
  before.meetings.push(meeting("b", "hall", 2, 11, 12))
  expect rooms_of(run_on(before, everyone(before)).1) == ["damp", "oak", "hall"]
}

test "a meeting without a place keeps its booking after its room has reopened" {
  var before = overhang()
  before.meetings[1].people = 5
  expect run_on(before, everyone(before)).1 == before
}

test "a stranded meeting that's in another's chain gets no chain of its own meanwhile" {
  var before = overhang()
  before.rooms += [room("elm", 4), room("nook", 2), room("den", 2)]
  before.meetings += [meeting("b", "oak", 2, 10, 11), meeting("c", "elm", 2, 10, 11)]

  // This one's move ends while the chain is running, so there's another round of planning.
  before.meetings.push(meeting("z", "flooded", 2, 15, 16))
  (run, after) =
    run_on(before, Map.of(["b", "c"], name => (name, Script { answer: :agree, after_ms: 1s })))
  expect rooms_of(after) == ["damp", "oak", "nook", "elm", "nook"]
  expect run.progress.attempts.size == 2
}

test "a refused chain is the reason for both of the meetings that it would have rehoused" {
  var before = overhang()
  before.rooms.push(room("nook", 2))
  before.meetings.push(meeting("b", "oak", 2, 10, 11))
  printed = Printed.read(report.of(run_on(before, everyone(before, :decline)).0).text)
  for guest in before.meetings[..2] {
    expect has_reason(printed, guest, "the swaps that would free a room were refused")
  }
}

// Now s has no room at its own time, and is offered oak from 11:00.
fn overhang_with_offer() -> Calendar {
  var calendar = overhang()
  calendar.meetings.push(meeting("b", "oak", 4, 9, 11))
  calendar
}

test "the time that an offer frees in a reopened room goes to a meeting that can keep its own" {
  var before = overhang_with_offer()
  before.meetings[0].fixed_time = true

  // The only time that z could be offered is the hour that s leaves.
  before.meetings.push(meeting("z", "flooded", 12, 10, 11))
  scripts: Map<Text, Script> = Map.of(["s", "z"], name => (name, says(:agree)))
  (run, after) = run_on(before, scripts, has_faults: true, max_shift: 1h) catch NeverStarted(_) {
    return
  }

  expect after.meetings[3] == before.meetings[3] or run.progress.has_given_up("a")
}

test "a meeting that refuses another time still gets a room that has come free at its own" {
  var before = overhang_with_offer()
  before.meetings.push(meeting("z", "flooded", 12, 10, 11))

  // Now a is overrunning too, so it's asked before s.
  before.rooms[0].reopens = minutes(690, 720).start
  var scripts = everyone(before)
  scripts["a"] = each(says(:decline), says(:decline, 40s), says(:silence))
  (run, after) = run_on(before, scripts, max_shift: 1h)
  expect rooms_of(after) == ["damp", "oak", "oak", "flooded"]
  printed = Printed.read(report.of(run).text)
  for title in ["New rooms", "Declined times"] {
    expect printed.rows(title).map(row => row[0]) == ["a"]
  }
}

test "a freed room doesn't wait for the offers that are still open" {
  var before = overhang_with_offer()
  before.meetings[0].fixed_time = true
  before.meetings += [meeting("z", "flooded", 12, 15, 16), meeting("c", "damp", 12, 15, 16)]

  // s can't be made an offer until its organizer's y has moved. By then, z's offer is open.
  before.rooms.push(reopening("hall", 20, 13))
  before.meetings += [
    Meeting { ..meeting("y", "flooded", 20, 12, 13), organizer: "s" },
    meeting("d", "hall", 20, 15, 16),
  ]

  scripts: Map<Text, Script> = Map.of_pairs([("s", says(:agree))])
  (run, after) = run_on(before, scripts, deadline: 10s, max_shift: 1h)
  expect run.progress.attempts.map(it => it.chain.rehoused().id) == ["y", "s", "a", "z"]
  expect run.stop is :interrupted and after.meetings[0].room == "damp"
}

test "a meeting that has a new time may then be swapped, and is still listed under new times" {
  var before = Calendar {
    rooms: [flooded(), reopening("damp", 12, 11), reopening("hall", 20, 13)],
    meetings: [meeting("a", "flooded", 12, 11, 14), meeting("s", "damp", 12, 10, 13)],
  }

  // s moves to 13:00 in its own room, where it's still in a's way.
  before.meetings[0].fixed_time = true
  printed = Printed.read(report.of(run_on(before, everyone(before), max_shift: 3h).0).text)
  expect printed.rows("New rooms").map(row => row[3]) == ["flooded -> damp"]
  expect printed.rows("New times").map(row => row[3..].join(" ")) == ["damp -> hall at 13:00-16:00"]
}

test "the rules hold when rooms reopen" (seed: Int) {
  expect run_drawn(each(Campus.all), seed, closure: :lifting).stop is :finished
}

test "the rules hold when rooms reopen and holds barely outlast a call" (seed: Int, ms: u8) {
  hold_time = 15ms + 1ms * Int(ms % 32)
  expect run_drawn(each(Campus.all), seed, hold_time, closure: :lifting).stop is :finished
}

test "the rules hold when rooms reopen and the run is canceled" (seed: Int) {
  _ = run_drawn(each(Campus.all), seed, deadline: each(150ms, 45s), closure: :lifting)
}

test "the drawn runs free time in reopened rooms in every way, and use it after an offer" {
  set_time_limit(120s)
  var by_free_room = 0, by_others_chain = 0, by_offer = 0, after_offer = 0, in_own_room = 0
  for seed in 0..200 {
    var has_offered = false
    for attempt in run_drawn(:drying, seed).progress.attempts {
      for move in attempt.outcome.moved {
        if is_offer(move) { has_offered = true } else if has_offered { after_offer += 1 }
        if move.to == move.from { in_own_room += 1 }
        if not move.is_for_overrunning() { continue }
        if is_offer(move) { by_offer += 1 } else if attempt.chain.size == 1 { by_free_room += 1 }
        if move.meeting != attempt.chain.rehoused() { by_others_chain += 1 }
      }
    }
  }

  expect [by_free_room, by_others_chain, by_offer, after_offer, in_own_room].all(it => it >= 5)
}

// Only an overrunning meeting's new room may be settled before all of the free time is known.
test "by the end of a run, nobody has been passed over for meetings that each have another room" {
  seed = each(0..1000)  // Few campuses are tight enough to tell.
  before = with_closures(patchy_campus(seed), :lifting, seed)
  ledger = Ledger(before.rooms, before.meetings, 20s)
  with Books = take ledger, Organizers = (ScriptedOrganizers { scripts: Map() }) {
    with Booking = (Service { delay: 20ms }) {
      expect rehouse_all(Policy { ..policy, max_swaps: 0 }).stop is :finished
    }

    others = before.stranded().filter(it => not is_overrunning(before.rooms, it))
    after = slow_sharing.Model {
      calendar: Books.calendar(Clock.monotonic()),
      just_chosen: Set.of(others.map(it => it.id)),
    }

    for guest in after.left_out() { expect after.room_to_clear(guest) is none }
  }
}

test "the rules hold where overrunning meetings' nearest times are in others' way" {
  set_time_limit(120s)
  for seed in 0..200 { expect run_drawn(:overrun, seed).stop is :finished }
}

test "making way for an overrunning meeting doesn't cost a meeting its place" {
  expect rooms_of(run_on(costly_making_way(), Map()).1)
    == ["fir", "damp", "w3", "oak", "ash", "elm"]
}
