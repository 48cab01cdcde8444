// The stand-in booking service's records. src/booking.stet says what each operation does.
import ../booking { Booking, HoldId }
import ../campus { Calendar, Meeting, MeetingId, Room, RoomName, Slot }
import ../moves { Chain, Move }

// It has no meeting if someone else made it during the run.
pub data Reservation { slot: Slot, meeting: MeetingId? }

spec fn Reservation.is_for(self, meeting: Meeting, room: RoomName) -> Bool {
  @meeting == meeting.id and @slot.room == room and @slot.when == meeting.when
}

data Hold { chain: Chain, expires: MonotonicTime }

pub type Ledger {
  rooms: List<Room>,
  hold_time: Duration,
  meetings: Map<MeetingId, Meeting> = Map(),  // each has the room that was confirmed last
  pub readonly reservations: List<Reservation> = [],
  holds: Map<HoldId, Hold> = Map(),
  released: Set<HoldId> = Set(),
}
  // No room is booked twice for the same time.
  claim every i in 0..@reservations.size {
    every j in 0..i {
      not @reservations[j].slot.clashes_with(@reservations[i].slot)
    }
  }

  // Only `vacate` gives up a booking.
  claim every method except [vacate] {
    every reservation in old @reservations { @reservations.has(reservation) }
  }

spec fn Ledger.has_booked(self, meeting: Meeting, room: RoomName) -> Bool {
  any reservation in @reservations { reservation.is_for(meeting, room) }
}

pub data DoubleBooked { meeting: Meeting }

pub DoubleBooked is Shown {
  fn text(self) -> LogLine {
    "meeting {@meeting.id} overlaps another in room {@meeting.room}"
  }
}

pub fn Ledger.new(rooms: [Room], meetings: [Meeting], hold_time: Duration) -> Ledger {
  claim if succeeds {
    every meeting in meetings { result.has_booked(meeting, meeting.room) }
  }

  var ledger = Ledger { rooms: copy rooms, hold_time }
  for meeting in meetings {
    if not ledger.reserve(meeting.slot(), meeting.id) { fail DoubleBooked { meeting } }
    ledger.meetings[meeting.id] = meeting
  }

  ledger
}

fn Ledger.reserve(edit self, slot: Slot, meeting: MeetingId?) -> Bool {
  if @reservations.any(other => other.slot.clashes_with(slot)) { return false }
  @reservations.push(Reservation { slot, meeting })
  true
}

fn Ledger.is_live(self, id: HoldId, now: MonotonicTime) -> Bool {
  @holds.get(id) is some(hold) and now < hold.expires
}

fn Ledger.is_any_held(self, now: MonotonicTime, test: fn(Move) -> Bool) -> Bool {
  @holds.any((id, hold) => @is_live(id, now) and hold.chain.any(test))
}

pub fn Ledger.calendar(self, now: MonotonicTime) -> Calendar {
  var blocked = List<Slot>()
  for reservation in @reservations {
    is_listed = reservation.meeting is some(id) and @meetings[id].room == reservation.slot.room
    if not is_listed { blocked.push(reservation.slot) }
  }

  for id, hold in @holds {
    if @is_live(id, now) { blocked.append(hold.chain.map(move => move.new_slot())) }
  }

  Calendar { rooms: @rooms, meetings: @meetings.values(), blocked }
}

pub fn Ledger.hold(edit self, id: HoldId, chain: Chain, now: MonotonicTime) -> Booking.hold {
  claim @reservations == old @reservations

  if @released.has(id) { return :expired }
  if @holds.get(id) is some(existing) {
    // A repeat mustn't revive a hold that the worker has been told is over, or take other rooms.
    if not (@is_live(id, now) and existing.chain == chain) { return :expired }
  } else {
    for at, move in chain {
      if not @can_hold(move, chain[..at], now) { return :taken(move) }
    }
  }

  @holds[id] = Hold { chain, expires: now + @hold_time }
  :held(@hold_time)
}

fn Ledger.can_hold(self, move: Move, earlier: [Move], now: MonotonicTime) -> Bool {
  is_up_to_date = @meetings.get(move.meeting.id) is some(meeting) and meeting == move.meeting
  wanted = move.new_slot()
  is_up_to_date
    and not earlier.any(other => compete(move, other))
    and not @is_any_held(now, other => compete(move, other))
    and @reservations.all(reservation => {
      not reservation.slot.clashes_with(wanted)
        or earlier.any(other => reservation_of(other.meeting) == reservation)
    })
}

fn compete(a: Move, b: Move) -> Bool {
  a.meeting.id == b.meeting.id or a.new_slot().clashes_with(b.new_slot())
}

fn reservation_of(meeting: Meeting) -> Reservation {
  Reservation { slot: meeting.slot(), meeting: meeting.id }
}

fn new_reservation(move: Move) -> Reservation {
  Reservation { slot: move.new_slot(), meeting: move.meeting.id }
}

pub fn Ledger.renew(edit self, id: HoldId, now: MonotonicTime) -> Booking.renew {
  claim @reservations == old @reservations

  if not @is_live(id, now) { return :expired }
  @holds[id].expires = now + @hold_time
  :renewed
}

pub fn Ledger.confirm(edit self, id: HoldId, move: Move, now: MonotonicTime) -> Booking.confirm {
  claim if result is :confirmed { @reservations.has(new_reservation(move)) }
  claim if result is :confirmed { @has_booked(move.meeting, move.to.name) }
  claim every reservation in old @reservations { @reservations.has(reservation) }

  // Nothing else is booked.
  claim if result is not :confirmed { identical(self, old self) }
  claim every reservation in @reservations {
    (old @reservations).has(reservation) or reservation.is_for(move.meeting, move.to.name)
  }

  wanted = new_reservation(move)
  if @reservations.has(wanted) { return :confirmed }
  if not (@is_live(id, now) and @holds[id].chain.has(move)) { return :not_held }
  if not @reserve(wanted.slot, wanted.meeting) { return :not_held }
  @meetings[move.meeting.id].room = move.to.name
  :confirmed
}

// Like a real service, this doesn't ask whether the meeting has another room. That's up to the
// worker.
pub fn Ledger.vacate(edit self, id: HoldId, move: Move) -> Booking.vacate {
  claim result == if (old @released).has(id) { :expired } else { :vacated }
  claim if result is :expired { identical(self, old self) }

  // The meeting's booking of its old room goes, and nothing else changes.
  claim if result is :vacated { not @has_booked(move.meeting, move.from.name) }
  claim every reservation in old @reservations {
    @reservations.has(reservation) or reservation.is_for(move.meeting, move.from.name)
  }

  claim every reservation in @reservations { (old @reservations).has(reservation) }
  claim identical(self, Ledger { ..old self, reservations: @reservations })

  // A meeting whose new room was confirmed isn't left without one.
  claim if (old self).has_booked(move.meeting, move.to.name) {
    @has_booked(move.meeting, move.to.name)
  }

  if @released.has(id) { return :expired }
  leaving = reservation_of(move.meeting)
  @reservations.retain(reservation => reservation != leaving)
  :vacated
}

pub fn Ledger.release(edit self, id: HoldId) -> Booking.release {
  claim @reservations == old @reservations

  _ = @holds.swap_remove(id)
  _ = @released.add(id)
  :released
}

// Books a room for someone else, if it's neither booked nor held.
pub fn Ledger.book_for_other(edit self, slot: Slot, now: MonotonicTime) -> Bool {
  claim @reservations
    == if result {
      old @reservations + [Reservation { slot, meeting: none }]
    } else {
      old @reservations
    }

  not @is_any_held(now, move => move.new_slot().clashes_with(slot)) and @reserve(slot, none)
}
