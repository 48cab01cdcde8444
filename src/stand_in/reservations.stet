// Who has booked each room, in a form that's quick to search however long the calendars are.
import ../campus { Meeting, MeetingId, RoomName, Slot }

// It has no meeting if someone else made it during the run.
pub data Reservation { slot: Slot, meeting: MeetingId? }

pub spec fn Reservation.is_for(self, meeting: Meeting, room: RoomName) -> Bool {
  @meeting == meeting.id and @slot.room == room and @slot.when == meeting.when
}

pub fn reservation_of(meeting: Meeting) -> Reservation {
  Reservation { slot: meeting.slot(), meeting: meeting.id }
}

pub type Reservations { by_room: Map<RoomName, List<Reservation>> = Map() }
  claim every room, booked in @by_room {
    every reservation in booked { reservation.slot.room == room }
  }

  // No room is booked twice for the same time: each booking ends before the next ones start.
  claim every _, booked in @by_room {
    every i in 0..booked.size {
      every j in 0..i {
        booked[j].slot.when.end.minute <= booked[i].slot.when.start.minute
      }
    }
  }

pub fn Reservations.new() -> Reservations {
  claim every reservation: Reservation { not result.has(reservation) }

  Reservations {}
}

pub spec fn Reservations.has(self, reservation: Reservation) -> Bool {
  @by_room.get(reservation.slot.room) is some(booked) and booked.has(reservation)
}

pub fn Reservations.clashing(self, slot: Slot) -> [Reservation] {
  claim every other: Reservation {
    result.has(other) == (@has(other) and other.slot.clashes_with(slot))
  }

  booked = @by_room.get(slot.room) else return []
  booked[
    first_to_end_after(booked, slot)..booked.partition_point(
      it => it.slot.when.start.minute < slot.when.end.minute
    )
  ]
}

// What's booked besides each meeting's own slot: other people's bookings, and the old room of a
// meeting that has yet to give it up.
pub fn Reservations.slots_apart_from(self, meetings: Map<MeetingId, Meeting>) -> List<Slot> {
  claim every it: Reservation {
    if @has(it) and it.meeting is none { result.has(it.slot) }
  }

  claim every slot in result {
    any it: Reservation { @has(it) and it.slot == slot }
  }

  var slots = List<Slot>()
  for _, booked in @by_room {
    for reservation in booked {
      is_listed = reservation.meeting is some(id) and meetings[id].is_in(reservation.slot)
      if not is_listed { slots.push(reservation.slot) }
    }
  }

  prove every _, booked in @by_room {
    every it in booked { it.meeting is not none or slots.has(it.slot) }
  }

  slots
}

// Returns false, and changes nothing, if some of the slot is booked already.
pub fn Reservations.add(edit self, take reservation: Reservation) -> Bool {
  claim result == every other: Reservation {
    not ((old self).has(other) and other.slot.clashes_with(old reservation.slot))
  }

  claim result or identical(self, old self)
  claim every other: Reservation {
    @has(other) == ((old self).has(other) or (result and other == old reservation))
  }

  if not @clashing(reservation.slot).is_empty() { return false }
  edit booked = @by_room.get_or_insert(reservation.slot.room, [])
  booked.insert(first_to_end_after(booked, reservation.slot), reservation)
  true
}

pub fn Reservations.remove(edit self, reservation: Reservation) {
  claim every other: Reservation {
    @has(other) == ((old self).has(other) and other != reservation)
  }

  edit booked = @by_room.get(reservation.slot.room) else return
  at = first_to_end_after(booked, reservation.slot)
  if booked.get(at) == reservation { booked.remove(at) }
}

// The position of the first booking that isn't over when the slot starts.
fn first_to_end_after(booked: [Reservation], slot: Slot) -> Int {
  booked.partition_point(it => it.slot.when.end.minute <= slot.when.start.minute)
}
