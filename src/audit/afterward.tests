// Checks what a whole run has left behind, and what it tried on the way, against the slow models.
import ../campus { Calendar, Meeting }
import ../planner { Swaps }
import ../report
import ../rules { is_overrunning, is_stranded }
import ../samples { meeting }
import ../slow_offers
import ../slow_search { model_can_rehouse }
import ../stand_in/ledger { Ledger, all_booked }
import ../stand_in/reservations { Reservation }
import ../worker { Run }
import ./history { History, is_offer }
import ./printed { Printed }

// Every audited run allows chains this long.
pub const max_swaps: Swaps = 3

// `before` is the campus as the test gave it, and `after` is the calendar that the run left.
// Returns the report, which has been checked too.
pub fn check_ended_run(
  run: Run,
  before: Calendar,
  after: Calendar,
  ledger: Ledger,
  history: History,
  max_shift: Duration,
) -> Printed {
  check_ending(run, after, all_booked(ledger))
  printed = check_report(run, before, ledger, history)
  check_refusals_are_final(history)
  check_offers_are_allowed(history, before, max_shift)
  if printed.is_finished() {
    check_overrunning_went_first(history, max_shift)
    check_new_times_cost_nothing(printed, after, history)
    check_freed_time_is_not_blocked(printed, after, history, max_shift)
    check_no_time_is_left(printed, after, history, max_shift)
  }

  printed
}

fn check_ending(run: Run, after: Calendar, reservations: [Reservation]) {
  attempts = run.progress.attempts
  for guest in run.before.meetings {
    last_move =
      attempts.flat_map(it => it.outcome.moved).filter(it => it.meeting.id == guest.id).last()
    reported = last_move?.to.name else guest.room
    rooms = reservations.filter(it => it.meeting == guest.id).map(it => it.slot.room)
    is_in_doubt = attempts.any(it => {
      it.outcome.ending is :unconfirmed(move) | :unvacated(move) and move.meeting.id == guest.id
    })

    expect rooms.has(reported) and (rooms.size == 1 or is_in_doubt)
  }

  // Nothing is left on hold, unless the service stopped answering.
  if run.progress.is_service_down {
    expect run.stop is not :finished
  } else {
    expect after.blocked == reservations.filter(it => it.meeting is none).map(it => it.slot)
  }
}

fn check_report(run: Run, before: Calendar, ledger: Ledger, history: History) -> Printed {
  written = report.of(run)
  printed = Printed.read(written.text)
  printed.check_rooms(before, ledger)
  printed.check_declined_swaps(history)
  printed.check_declined_times(before, history)
  printed.check_reasons(before, history)
  printed.check_holds(history)
  expect printed.is_finished() == (run.stop is :finished)
  expect written.still_stranded == printed.rows("Still without a place").size
  printed
}

fn check_refusals_are_final(history: History) {
  var refused = Set<Text>()
  for question in history.questions() {
    expect not refused.has(question.move.meeting.id)
    if question.reply is :no | :silence { _ = refused.add(question.move.meeting.id) }
  }
}

fn offer_model(calendar: Calendar, max_shift: Duration) -> slow_offers.Model {
  slow_offers.Model { calendar, max_minutes: max_shift.seconds() / 60, opens: 540, closes: 1020 }
}

// Who else is in the way is checked as each booking is made.
fn check_offers_are_allowed(history: History, before: Calendar, max_shift: Duration) {
  model = offer_model(Calendar { rooms: before.rooms, meetings: [] }, max_shift)
  for _, hold in history.holds {
    for move in hold.chain.filter(is_offer) {
      expect hold.chain.size == 1 and before.stranded().has(move.meeting)
      expect model.allows(move.meeting, move.new_slot())
    }
  }
}

fn check_no_time_is_left(printed: Printed, after: Calendar, history: History, max_shift: Duration) {
  model = offer_model(after, max_shift)
  for guest in after.stranded() {
    if printed.has_reason(guest, "another time was refused") { continue }
    expect history.expiries_for(guest.id) >= 3 or model.best_for(guest) is none
  }
}

// When others begin to get offers, no overrunning meeting could be made one.
fn check_overrunning_went_first(history: History, max_shift: Duration) {
  offers = history.offers()
  first = offers.find_where(it => not it.is_for_overrunning()) else return
  calendar = offers[first].calendar
  for guest in calendar.stranded().filter(it => is_overrunning(calendar.rooms, it)) {
    was_offered = offers[..first].any(it => it.chain.rehoused() == guest)
    has_refused = history.questions().any(it => it.move.meeting == guest and it.reply is not :yes)
    expect (was_offered and has_refused)
      or history.expiries_for(guest.id) >= 3
      or offer_model(calendar, max_shift).best_for(guest) is none
  }
}

// No new time costs a meeting a room at its own, within the limits that README.md gives. So taking
// one back houses nobody at their own time, and that includes the meeting that got it.
fn check_new_times_cost_nothing(printed: Printed, after: Calendar, history: History) {
  offers = history.offers()

  // Others may have used the time that an overrunning meeting left, so it can't be put back. Its
  // offer is judged by the calendar that it was made in, which has all of the earlier new times.
  for offer in offers.filter(it => it.is_for_overrunning()) {
    check_nothing_is_left(printed, offer.calendar, history)
  }

  var calendar = copy after
  for _, offer in reverse offers {
    guest = offer.chain.rehoused()
    at = after.meetings.find_where(it => it.id == guest.id and it.when != guest.when) else continue
    if offer.is_for_overrunning() { break }
    calendar.meetings[at] = guest
  }

  check_nothing_is_left(printed, calendar, history)
}

// With neither its old booking nor its new one, an overrunning meeting leaves no free room for
// anyone who has no place. README.md lets off a meeting that had only such choices, one whose turn
// came late, and a room that it took a swap to clear.
fn check_freed_time_is_not_blocked(
  printed: Printed,
  after: Calendar,
  history: History,
  max_shift: Duration,
) {
  var calendar = copy after
  for offer in history.offers() {
    if not offer.is_for_overrunning() { break }
    move = offer.chain[0]

    // The worker may not have seen the latest of other people's bookings.
    as_seen = offer_model(Calendar { ..offer.calendar, blocked: [] }, max_shift)
    choices = offer_model(offer.calendar, max_shift).choices_for(move.meeting)
    if choices.all(slot => as_seen.is_wanted(move.meeting, slot)) { continue }
    calendar.meetings.retain(it => it != move.arrived())
  }

  var has_offered = false
  for _, hold in history.holds {
    if is_offer(hold.chain[0]) { has_offered = true }
    swapped = hold.chain.filter(it => has_offered and not is_stranded(after.rooms, it.meeting))
    calendar.blocked += swapped.map(it => it.meeting.slot())
  }

  check_nothing_is_left(printed, calendar, history, swaps: 0)
}

// The report shows that it was given up, unless it has a reason that comes first, or has a place.
fn was_given_up(printed: Printed, guest: Meeting, history: History) -> Bool {
  history.expiries_for(guest.id) >= 3
    and not printed.has_reason(guest, "every room that suits it is taken")
    and not printed.has_reason(guest, "the swaps that would free a room were refused")
}

// No meeting without a place could have a free room, or a short chain that leaves alone those who
// refused and what others booked. The report's refusals and reasons have been checked by now.
fn check_nothing_is_left(
  printed: Printed,
  after: Calendar,
  history: History,
  swaps: Swaps = max_swaps,
) {
  var meetings = copy after.meetings, fixed = List<Int>()
  refusals = printed.rows("Declined swaps") + printed.rows("Declined times")
  for at, guest in meetings {
    if refusals.any(row => row[0] == guest.id) { fixed.push(at) }
  }

  for slot in after.blocked {
    fixed.push(meetings.size)
    meetings.push(Meeting { ..meeting("other", slot.room, 1), when: slot.when })
  }

  for guest in after.stranded() {
    if was_given_up(printed, guest, history) { continue }
    expect not model_can_rehouse(after.rooms, edit meetings, guest, fixed, swaps)
  }
}
