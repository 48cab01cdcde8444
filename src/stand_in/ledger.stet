// The stand-in booking service's records. src/booking.stet says what each operation does.
import ../booking { Booking, HoldId }
import ../campus { Calendar, Meeting, MeetingId, Room, RoomName, Slot, is_fit_for }
import ../moves { Chain, Move }
import ./hold_index { HoldIndex }
import ./reservations { Reservation, Reservations, reservation_of }

data Hold { chain: Chain, expires: MonotonicTime }

spec fn Hold.covers(self, slot: Slot, now: MonotonicTime) -> Bool {
  now < @expires and any move in @chain { move.new_slot().clashes_with(slot) }
}

pub type Ledger {
  rooms: List<Room>,
  hold_time: Duration,
  meetings: Map<MeetingId, Meeting> = Map(),  // each has the room and time that were confirmed last
  pub readonly reservations: Reservations,
  holds: Map<HoldId, Hold> = Map(),
  index: HoldIndex = HoldIndex(),
  released: Set<HoldId> = Set(),
}
  // No room is booked twice for the same time.
  claim every a: Reservation, b: Reservation {
    if @reservations.has(a) and @reservations.has(b) and a.slot.clashes_with(b.slot) { a == b }
  }

  // The rooms never change, and only moves between them are held.
  claim every method { @rooms == old @rooms }
  claim every _, hold in @holds {
    every move in hold.chain { move.is_between(@rooms) }
  }

  // Nothing about a meeting changes but its room and its time, and only `confirm` changes those.
  claim every method except [confirm] { @meetings == old @meetings }
  claim every method {
    @meetings.size == old @meetings.size and every id, before in old @meetings {
      @meetings.get(id) is some(after)
        and after == Meeting { ..before, room: after.room, when: after.when }
    }
  }

  // A move that's on hold has its meeting's real size and needs. `are_holds_current` covers its
  // time.
  claim every _, hold in @holds {
    every move in hold.chain {
      @meetings.get(move.meeting.id) is some(own)
        and own == Meeting { ..move.meeting, room: own.room, when: own.when }
    }
  }

  claim every id, hold in @holds {
    every move in hold.chain { @index.lists(id, move) }
  }

  // A release is final.
  claim every id, _ in @holds { not @released.has(id) }
  claim every method {
    every id in old @released { @released.has(id) }
  }

  // Only `vacate` gives up a booking.
  claim every method except [vacate] {
    every it: Reservation {
      if (old @reservations).has(it) { @reservations.has(it) }
    }
  }

  // Holds stay exclusive. The methods that book or hold a room claim this for the time of the call.
  claim every pub method except [hold, renew, confirm, book_for_other] {
    every now: MonotonicTime {
      if (old self).are_holds_exclusive(now) { @are_holds_exclusive(now) }
    }
  }

  // They stay current too, in the same way.
  claim every pub method except [hold, renew, confirm] {
    every now: MonotonicTime {
      if (old self).are_holds_current(now) { @are_holds_current(now) }
    }
  }

spec fn Ledger.has_booked(self, meeting: Meeting, room: RoomName) -> Bool {
  @reservations.has(Reservation { slot: Slot { room, when: meeting.when }, meeting: meeting.id })
}

spec fn Ledger.is_booked(self, slot: Slot) -> Bool {
  any it: Reservation { @reservations.has(it) and it.slot.clashes_with(slot) }
}

// Some of the slot is under a hold that has neither expired nor been released.
spec fn Ledger.is_held(self, slot: Slot, now: MonotonicTime) -> Bool {
  any _, hold in @holds { hold.covers(slot, now) }
}

spec fn Ledger.is_held_by_another(self, id: HoldId, slot: Slot, now: MonotonicTime) -> Bool {
  any other, hold in @holds { other != id and hold.covers(slot, now) }
}

spec fn Ledger.is_over(self, id: HoldId, now: MonotonicTime) -> Bool {
  @released.has(id) or (@holds.get(id) is some(hold) and hold.expires <= now)
}

// A room that's held is in no other hold, and is booked by nobody outside its chain.
spec fn Ledger.are_holds_exclusive(self, now: MonotonicTime) -> Bool {
  every id, hold in @holds {
    is_shared = now < hold.expires
      and any move in hold.chain { @is_held_by_another(id, move.new_slot(), now) }

    not is_shared and every reservation: Reservation {
      if @reservations.has(reservation) and hold.covers(reservation.slot, now) {
        any move in hold.chain { reservation.meeting == move.meeting.id }
      }
    }
  }
}

// While a move is on hold, it's the only one for its meeting, and nothing else changes that
// meeting's time.
spec fn Ledger.are_holds_current(self, now: MonotonicTime) -> Bool {
  every id, hold in @holds {
    now >= hold.expires
      or every move in hold.chain { @has_time_of(move) and @is_only_move(id, move, now) }
  }
}

spec fn Ledger.has_time_of(self, move: Move) -> Bool {
  @meetings.get(move.meeting.id) is some(own)
    and (own.when == move.meeting.when or own.when == move.when)
}

spec fn Ledger.is_only_move(self, id: HoldId, move: Move, now: MonotonicTime) -> Bool {
  every other_id, hold in @holds {
    now >= hold.expires or every other in hold.chain {
      other.meeting.id != move.meeting.id or (other_id == id and other == move)
    }
  }
}

// These two carry the rules from one call to the next, since the clock never goes back.
pub proof fn holds_stay_exclusive(ledger: Ledger, now: MonotonicTime, later: MonotonicTime) {
  require now <= later, ledger.are_holds_exclusive(now)

  claim ledger.are_holds_exclusive(later)
}

pub proof fn holds_stay_current(ledger: Ledger, now: MonotonicTime, later: MonotonicTime) {
  require now <= later, ledger.are_holds_current(now)

  claim ledger.are_holds_current(later)
}

pub data DoubleBooked { meeting: Meeting }

pub DoubleBooked is Shown {
  fn text(self) -> LogLine {
    "meeting {@meeting.id} overlaps another in room {@meeting.room}"
  }
}

pub fn Ledger.new(rooms: [Room], meetings: [Meeting], hold_time: Duration) -> Ledger {
  claim if succeeds {
    every meeting in meetings { result.has_booked(meeting, meeting.room) }
  }

  claim if succeeds { result.holds.is_empty() and result.hold_time == hold_time }
  claim if succeeds {
    result.rooms == rooms and every _, meeting in result.meetings { meetings.has(meeting) }
  }

  var ledger = Ledger { rooms: copy rooms, hold_time, reservations: book_all(meetings) }
  for meeting in meetings { ledger.meetings[meeting.id] = meeting }
  ledger
}

// Goes through the meetings in order of time, so each is added at the end of its room's bookings.
fn book_all(meetings: [Meeting]) -> Reservations {
  claim if succeeds {
    every meeting in meetings { result.has(reservation_of(meeting)) }
  }

  var by_start = copy meetings, booked = Reservations()
  by_start.sort_by_int(meeting => meeting.when.start.minute)
  for at, meeting in by_start {
    invariant every i in 0..at { booked.has(reservation_of(by_start[i])) }

    if not booked.add(reservation_of(meeting)) { fail DoubleBooked { meeting } }
  }

  booked
}

fn Ledger.is_live(self, id: HoldId, now: MonotonicTime) -> Bool {
  @holds.get(id) is some(hold) and now < hold.expires
}

fn Ledger.is_any_held(self, ids: [HoldId], now: MonotonicTime, test: fn(Move) -> Bool) -> Bool {
  ids.any(id => @is_live(id, now) and @holds[id].chain.any(test))
}

fn Ledger.has_hold_on(self, slot: Slot, now: MonotonicTime) -> Bool {
  claim result == @is_held(slot, now)

  @is_any_held(
    @index.near(slot) else @holds.keys(),
    now,
    move => move.new_slot().clashes_with(slot),
  )
}

pub fn Ledger.calendar(self, now: MonotonicTime) -> Calendar {
  claim result.rooms == @rooms and result.meetings == @meetings.values()

  // It shows what other people have booked.
  claim every it: Reservation {
    if @reservations.has(it) and it.meeting is none { result.blocked.has(it.slot) }
  }

  // It shows every live hold, and none that has expired or been released.
  claim every _, hold in @holds {
    now >= hold.expires or every move in hold.chain { result.blocked.has(move.new_slot()) }
  }

  claim every slot in result.blocked {
    (any it: Reservation { @reservations.has(it) and it.slot == slot }) or any _, hold in @holds {
      now < hold.expires and any move in hold.chain { move.new_slot() == slot }
    }
  }

  var blocked = @reservations.slots_apart_from(@meetings)
  for id, hold in @holds {
    if @is_live(id, now) { blocked.append(hold.chain.map(move => move.new_slot())) }
  }

  Calendar { rooms: @rooms, meetings: @meetings.values(), blocked }
}

pub fn Ledger.hold(edit self, id: HoldId, chain: Chain, now: MonotonicTime) -> Booking.hold {
  claim if (old self).are_holds_current(now) { @are_holds_current(now) }
  claim if (old self).are_holds_exclusive(now) { @are_holds_exclusive(now) }

  // It holds the whole chain for the time that it says, or else changes nothing.
  claim if result is :held(time) {
    time == @hold_time and @holds.get(id) == Hold { chain, expires: now + time }
  } else {
    identical(self, old self)
  }

  claim every other: HoldId { other == id or @holds.get(other) == (old @holds).get(other) }
  claim identical(self, Ledger { ..old self, holds: @holds, index: @index })

  // A hold that was released or has expired never comes back.
  claim if (old self).is_over(id, now) { result is :expired }

  // A repeat is granted exactly when it's for the same chain, and comes in time.
  claim if (old @holds).get(id) is some(hold) {
    (result is :held(_)) == (hold.chain == chain and now < hold.expires)
  }

  // A new hold is granted exactly when nothing stands in its way.
  claim if not ((old @holds).has(id) or @released.has(id)) {
    (result is :held(_))
      == every at in 0..chain.size { (old self).is_open_to(chain[at], chain[..at], now) }
  }

  if @released.has(id) { return :expired }
  if @holds.get(id) is some(existing) {
    // A repeat mustn't revive a hold that the worker has been told is over, or take other rooms.
    if not (@is_live(id, now) and existing.chain == chain) { return :expired }
  } else {
    for at, move in chain {
      if not @can_hold(move, chain[..at], now) { return :taken(move) }
    }
  }

  @index.add(id, chain)
  @holds[id] = Hold { chain, expires: now + @hold_time }
  :held(@hold_time)
}

// The move is up to date, no other move has its meeting or its new room, and whoever is in that
// room leaves it earlier in the chain.
spec fn Ledger.is_open_to(self, move: Move, earlier: [Move], now: MonotonicTime) -> Bool {
  wanted = move.new_slot()
  is_moving = any _, hold in @holds {
    now < hold.expires and any other in hold.chain { other.meeting.id == move.meeting.id }
  }

  is_repeated = any other in earlier {
    other.meeting.id == move.meeting.id or other.new_slot().clashes_with(wanted)
  }

  will_be_empty = every reservation: Reservation {
    if @reservations.has(reservation) and reservation.slot.clashes_with(wanted) {
      any other in earlier { reservation.is_for(other.meeting, other.from.name) }
    }
  }

  @meetings.get(move.meeting.id) == move.meeting
    and move.is_between(@rooms)
    and will_be_empty
    and not (is_moving or is_repeated or @is_held(wanted, now))
}

fn Ledger.can_hold(self, move: Move, earlier: [Move], now: MonotonicTime) -> Bool {
  claim result == @is_open_to(move, earlier, now)

  id = move.meeting.id
  is_up_to_date = @meetings.get(id) is some(meeting) and meeting == move.meeting
  wanted = move.new_slot()
  is_up_to_date
    and @rooms.has(move.from)
    and @rooms.has(move.to)
    and not earlier.any(other => compete(move, other))
    and not @is_any_held(@index.for_meeting(id), now, other => other.meeting.id == id)
    and not @has_hold_on(wanted, now)
    and @reservations.clashing(wanted)
      .all(it => earlier.any(other => reservation_of(other.meeting) == it))
}

fn compete(a: Move, b: Move) -> Bool {
  a.meeting.id == b.meeting.id or a.new_slot().clashes_with(b.new_slot())
}

pub fn Ledger.renew(edit self, id: HoldId, now: MonotonicTime) -> Booking.renew {
  claim if (old self).are_holds_current(now) { @are_holds_current(now) }
  claim if (old self).are_holds_exclusive(now) { @are_holds_exclusive(now) }
  claim if (old @holds).get(id) is some(hold) and now < hold.expires {
    result is :renewed and @holds.get(id) == Hold { ..hold, expires: now + @hold_time }
  } else {
    result is :expired and identical(self, old self)
  }

  claim every other: HoldId { other == id or @holds.get(other) == (old @holds).get(other) }
  claim identical(self, Ledger { ..old self, holds: @holds })

  if not @is_live(id, now) { return :expired }
  @holds[id].expires = now + @hold_time
  :renewed
}

pub fn Ledger.confirm(edit self, id: HoldId, move: Move, now: MonotonicTime) -> Booking.confirm {
  claim if result is :confirmed { @has_booked(move.arrived(), move.to.name) }

  // A room that's held and empty is never refused.
  claim if (old @holds).get(id) is some(hold) and now < hold.expires and hold.chain.has(move) {
    result is :confirmed or (old self).is_booked(move.new_slot())
  }

  // Nothing else is booked.
  claim if result is not :confirmed { identical(self, old self) }
  claim every it: Reservation {
    if @reservations.has(it) {
      (old @reservations).has(it) or it.is_for(move.arrived(), move.to.name)
    }
  }

  // A new booking is of a move that's on hold, and by the ledger's own records the room suits the
  // meeting. From then on, that's the room whose closure decides whether its organizer is asked.
  claim if @reservations != old @reservations {
    is_on_hold = @holds.get(id) is some(hold) and now < hold.expires and hold.chain.has(move)
    does_suit = any room in @rooms {
      room.name == move.to.name and is_fit_for(room, move.arrived())
    }

    arrived = Meeting { ..move.meeting, room: move.to.name, when: move.when }
    is_on_hold and does_suit and @meetings.get(move.meeting.id) == arrived
  }

  // The move was right about the meeting's time, so one that keeps that time doesn't change it.
  claim if (old self).are_holds_current(now) {
    @are_holds_current(now) and (@reservations == old @reservations or (old self).has_time_of(move))
  }

  claim every other, meeting in old @meetings {
    other == move.meeting.id or @meetings.get(other) == meeting
  }

  claim identical(self, Ledger { ..old self, reservations: @reservations, meetings: @meetings })
  claim if (old self).are_holds_exclusive(now) { @are_holds_exclusive(now) }

  wanted = reservation_of(move.arrived())
  if @reservations.clashing(wanted.slot).has(wanted) { return :confirmed }
  if not (@is_live(id, now) and @holds[id].chain.has(move)) { return :not_held }
  if not @reservations.add(wanted) { return :not_held }
  edit meeting = @meetings[move.meeting.id]
  meeting.room = move.to.name
  meeting.when = move.when
  :confirmed
}

// Like a real service, this doesn't ask whether the meeting has another room. That's up to the
// worker.
pub fn Ledger.vacate(edit self, id: HoldId, move: Move) -> Booking.vacate {
  claim result == if (old @released).has(id) { :expired } else { :vacated }
  claim if result is :expired { identical(self, old self) }

  // The meeting's booking of its old room goes, and nothing else changes.
  claim if result is :vacated { not @has_booked(move.meeting, move.from.name) }
  claim every it: Reservation {
    if (old @reservations).has(it) {
      @reservations.has(it) or it.is_for(move.meeting, move.from.name)
    }
  }

  claim every it: Reservation {
    if @reservations.has(it) { (old @reservations).has(it) }
  }

  claim identical(self, Ledger { ..old self, reservations: @reservations })

  // A meeting whose new room was confirmed isn't left without one.
  claim if (old self).has_booked(move.arrived(), move.to.name) {
    @has_booked(move.arrived(), move.to.name)
  }

  if @released.has(id) { return :expired }
  @reservations.remove(reservation_of(move.meeting))
  :vacated
}

pub fn Ledger.release(edit self, id: HoldId) -> Booking.release {
  claim @released.has(id)
  claim identical(self, Ledger { ..old self, holds: @holds, released: @released })
  claim every other: HoldId { other == id or @holds.get(other) == (old @holds).get(other) }

  // A room stays on hold only if another chain has it.
  claim every slot: Slot, now: MonotonicTime {
    @is_held(slot, now) == (old self).is_held_by_another(id, slot, now)
  }

  _ = @holds.swap_remove(id)
  _ = @released.add(id)
  :released
}

// Books a room for someone else, if it's neither booked nor held.
pub fn Ledger.book_for_other(edit self, slot: Slot, now: MonotonicTime) -> Bool {
  claim result == not ((old self).is_held(slot, now) or (old self).is_booked(slot))
  claim if (old self).are_holds_exclusive(now) { @are_holds_exclusive(now) }
  claim identical(self, Ledger { ..old self, reservations: @reservations })

  claim every it: Reservation {
    @reservations.has(it)
      == ((old @reservations).has(it) or (result and it == Reservation { slot, meeting: none }))
  }

  not @has_hold_on(slot, now) and @reservations.add(Reservation { slot, meeting: none })
}
