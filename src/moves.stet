// A move of one meeting, which can only be made to a room that suits it.
import ./campus { Calendar, Meeting, MeetingId, Room, Slot, is_fit_for }
import ./times { Span }

pub type Move {
  pub readonly meeting: Meeting,  // as it is before the move
  pub readonly from: Room,
  pub readonly to: Room,
  pub readonly when: Span,  // its time in the new room
}
  claim is_fit_for(@to, Meeting { ..@meeting, when: @when })
  claim @from.name == @meeting.room and (@to.name != @meeting.room or @when != @meeting.when)

  // Only a meeting in a closed room gets a new time. It keeps its length, and a fixed time stays.
  claim @when == @meeting.when
    or (not @from.is_open_in(@meeting.when.start.minute)
      and not @meeting.fixed_time
      and @when.is_as_long_as(@meeting.when))

// The meeting keeps its time.
pub fn Move.of(meeting: Meeting, from: Room, to: Room) -> Move? {
  claim if result is some(move) {
    move.meeting == meeting and move.from == from and move.to == to and move.when == meeting.when
  }

  claim (result is not none)
    == (is_fit_for(to, meeting) and from.name == meeting.room and to.name != meeting.room)

  Move.at(meeting, from, to, meeting.when)
}

pub fn Move.at(meeting: Meeting, from: Room, to: Room, when: Span) -> Move? {
  claim if result is some(move) {
    move.meeting == meeting and move.from == from and move.to == to and move.when == when
  }

  may_have_time = when == meeting.when
    or (from.is_closed_for(meeting.when)
      and not meeting.fixed_time
      and when.minutes() == meeting.when.minutes())
  is_change = from.name == meeting.room and (to.name != meeting.room or when != meeting.when)
  if may_have_time and is_change and to.suits_at(meeting, when) {
    Move { meeting, from, to, when }
  } else {
    none
  }
}

pub fn Move.changes_time(self) -> Bool { @when != @meeting.when }

pub fn Move.leaves_closed_room(self) -> Bool { @from.is_closed_for(@meeting.when) }

pub fn Move.is_for_overrunning(self) -> Bool { @from.is_overrun_by(@meeting.when) }

// The meeting as it is after the move.
pub fn Move.arrived(self) -> Meeting { Meeting { ..@meeting, room: @to.name, when: @when } }

// Both of its rooms are just as the list has them: their seats, equipment, outages and closure.
pub spec fn Move.is_between(self, rooms: [Room]) -> Bool { rooms.has(@from) and rooms.has(@to) }

pub spec fn Move.is_true_to(self, calendar: Calendar) -> Bool {
  calendar.meetings.has(@meeting) and @is_between(calendar.rooms)
}

pub fn Move.new_slot(self) -> Slot { Slot { room: @to.name, when: @when } }

// Moves in the order to make them in. The first goes to a free room, each may need a room that
// earlier ones leave, and the last takes a meeting out of a closed room.
pub type Chain = List<Move> where it.size > 0

pub type ChainKind =
  | free_room  // one move, which keeps its time and needs nobody's answer
  | swaps      // other meetings move first, to clear a room
  | offer      // one move, to another time

pub fn Chain.kind(self) -> ChainKind {
  if @size > 1 { return :swaps }
  if @last_move().changes_time() { :offer } else { :free_room }
}

// The move that the chain is for.
pub fn Chain.last_move(self) -> read Move { self[@size - 1] }

pub fn Chain.rehoused(self) -> read Meeting { @last_move().meeting }

pub fn Chain.meeting_ids(self) -> List<MeetingId> { @map(move => move.meeting.id) }
