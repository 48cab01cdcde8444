// A move of one meeting, which can only be made to a room that suits it.
import ./campus { Calendar, Meeting, Room, Slot, is_fit_for }

pub type Move { pub readonly meeting: Meeting, pub readonly from: Room, pub readonly to: Room }
  claim is_fit_for(@to, @meeting)
  claim @from.name == @meeting.room and @to.name != @meeting.room

pub fn Move.of(meeting: Meeting, from: Room, to: Room) -> Move? {
  claim if result is some(move) {
    move.meeting == meeting and move.from == from and move.to == to
  }

  claim (result is not none)
    == (is_fit_for(to, meeting) and from.name == meeting.room and to.name != meeting.room)

  if to.suits(meeting) and from.name == meeting.room and to.name != meeting.room {
    Move { meeting, from, to }
  } else {
    none
  }
}

// Both of its rooms are just as the list has them: their seats, equipment, outages and closure.
pub spec fn Move.is_between(self, rooms: [Room]) -> Bool { rooms.has(@from) and rooms.has(@to) }

pub spec fn Move.is_true_to(self, calendar: Calendar) -> Bool {
  calendar.meetings.has(@meeting) and @is_between(calendar.rooms)
}

pub fn Move.new_slot(self) -> Slot { Slot { room: @to.name, when: @meeting.when } }

// Moves in the order to make them in. The first goes to a free room, each may need a room that
// earlier ones leave, and the last takes a meeting out of a closed room.
pub type Chain = List<Move> where it.size > 0

// The meeting that the chain is for.
pub fn Chain.rehoused(self) -> read Meeting { self[@size - 1].meeting }
