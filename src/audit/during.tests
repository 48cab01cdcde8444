// Watches a whole run from the side of the service and the organizers, and checks the rules
// whenever a meeting's reservations change. It takes nothing that the worker says on trust.
import ../booking { Booking, HoldId }
import ../campus { Calendar, Meeting, Slot }
import ../consent { Organizers }
import ../moves { Chain, Move }
import ../rules { is_good_enough, is_overrunning, is_stranded, share_a_minute }
import ../samples { minutes }
import ../stand_in/ledger { Ledger, all_booked }
import ../stand_in/organizers { Script }
import ../stand_in/service { Books }
import ./history { GrantedHold, History, Question, is_offer }

pub const patience = 1m

pub shared type Audited {
  pub ledger: Ledger,
  pub before: Calendar,
  pub scripts: Map<Text, Script>,
  pub history: History,
  pub races_to_lose: Int = 0,  // Someone else gets in just ahead of this many offers.
}

fn Audited.as_in_file(self, id: Text) -> Meeting {
  @before.meetings.first_where(it => it.id == id) else panic("unknown meeting")
}

fn Audited.check_reservations(self) {
  all = all_booked(@ledger)
  for guest in @before.meetings { expect all.any(it => it.meeting == guest.id) }
  for at, one in all {
    expect all[..at].all(other => {
      other.slot.room != one.slot.room or not share_a_minute(other.slot.when, one.slot.when)
    })

    id = one.meeting else continue
    guest = @as_in_file(id)
    if one.slot == guest.slot() { continue }
    moved = Meeting { ..guest, when: one.slot.when }
    expect @before.rooms.any(it => it.name == one.slot.room and is_good_enough(it, moved))
    if one.slot.when != guest.when { @check_new_time(guest, one.slot) }
  }
}

// The organizer said yes to this very time and room, and has no other meeting then.
fn Audited.check_new_time(self, guest: Meeting, slot: Slot) {
  expect @history.questions().any(it => {
    it.reply is :yes and it.move.meeting.id == guest.id and it.move.new_slot() == slot
  })

  for other in all_booked(@ledger) {
    id = other.meeting else continue
    if id == guest.id or not share_a_minute(other.slot.when, slot.when) { continue }
    expect @as_in_file(id).organizer != guest.organizer
  }
}

// No offer is made while a chain or an overrunning meeting's offer is on hold. A chain follows an
// offer only if a meeting has left a reopened room for a new time.
fn Audited.check_turn(self, chain: Chain) {
  for id, earlier in @history.holds {
    first = earlier.chain[0]
    if not is_offer(chain[0]) {
      expect not is_offer(first) or @has_offer_freed_a_room()
    } else if not is_offer(first) or is_overrunning(@before.rooms, first.meeting) {
      expect @history.released.has(id)
    }
  }
}

fn Audited.has_offer_freed_a_room(self) -> Bool {
  @history.holds.any((_, hold) => {
    move = hold.chain[0]
    is_offer(move)
      and move.from.reopens is some(moment)
      and move.meeting.when.end.minute > moment.minute
      and not slots_booked_for(@ledger, move.meeting.id).has(move.meeting.slot())
  })
}

// Time that a meeting has left is offered only if nobody could have had it at their own time.
fn Audited.check_own_times_came_first(self, offer: Move, now: MonotonicTime) {
  was_booked =
    @before.meetings.any(it => it.room == offer.to.name and share_a_minute(it.when, offer.when))
  if not was_booked { return }
  for guest in @ledger.calendar(now).meetings {
    wants_room = is_stranded(@before.rooms, guest) and @history.expiries_for(guest.id) < 3
    if wants_room and is_good_enough(offer.to, guest) and share_a_minute(guest.when, offer.when) {
      expect all_booked(@ledger)
        .any(it => it.slot.room == offer.to.name and share_a_minute(it.slot.when, guest.when))
    }
  }
}

// Only the room that the meeting is leaving now can excuse it, and only if it keeps its time. A yes
// counts for one move of one chain.
fn Audited.check_consent(self, hold: HoldId, move: Move, leaving: [Slot]) {
  expect leaving == [Slot { room: move.from.name, when: move.meeting.when }]
  if is_stranded(@before.rooms, move.meeting) and not is_offer(move) { return }
  expect @history.questions().has(Question { hold, move, reply: :yes })

  script = @scripts[@as_in_file(move.meeting.id).organizer]
  expect script.answer is :agree and script.after_ms < patience
}

fn slots_booked_for(ledger: Ledger, id: Text) -> List<Slot> {
  all_booked(ledger).filter(it => it.meeting == id).map(it => it.slot)
}

pub Audited is Books {
  fn calendar(self, now: MonotonicTime) -> Calendar { @ledger.calendar(now) }

  fn hold(edit self, id: HoldId, chain: Chain, now: MonotonicTime) -> Booking.hold {
    if @history.holds.get(id) is some(earlier) { expect earlier.chain == chain }
    if is_offer(chain[0]) and @races_to_lose > 0 {
      @races_to_lose -= 1
      start = chain[0].when.start.minute
      _ = @ledger.book_for_other(
        Slot { room: chain[0].to.name, when: minutes(start, start + 15) },
        now,
      )
    }

    calendar = @ledger.calendar(now)
    answer = @ledger.hold(id, chain, now)
    if answer is :expired { @history.note_expiry(id) }
    if answer is :held(_) and not @history.holds.has(id) {
      @check_turn(chain)
      if is_offer(chain[0]) { @check_own_times_came_first(chain[0], now) }
      @history.holds[id] = GrantedHold {
        chain,
        questions_before: Organizers.ask.calls.size,
        calendar,
      }
    }

    answer
  }

  fn renew(edit self, id: HoldId, now: MonotonicTime) -> Booking.renew {
    answer = @ledger.renew(id, now)
    if answer is :expired { @history.note_expiry(id) }
    answer
  }

  fn confirm(edit self, id: HoldId, move: Move, now: MonotonicTime) -> Booking.confirm {
    leaving = slots_booked_for(@ledger, move.meeting.id)
    answer = @ledger.confirm(id, move, now)
    if answer is :not_held { @history.note_expiry(id) }
    if slots_booked_for(@ledger, move.meeting.id) != leaving { @check_consent(id, move, leaving) }
    @check_reservations()
    answer
  }

  fn vacate(edit self, id: HoldId, move: Move) -> Booking.vacate {
    answer = @ledger.vacate(id, move)
    @check_reservations()
    answer
  }

  fn release(edit self, id: HoldId) -> Booking.release {
    _ = @history.released.add(id)
    @ledger.release(id)
  }

  fn book_for_other(edit self, slot: Slot, now: MonotonicTime) -> Bool {
    @ledger.book_for_other(slot, now)
  }
}
