// Rooms and meetings, and the rule for which rooms a meeting can use.
import json { Json }
import ./times { LocalTime, Span }

pub type RoomName = Text where not it.is_blank(), "can't be blank"
pub type MeetingId = Text where not it.is_blank(), "can't be blank"
pub type Headcount = Int where it >= 1, "must be at least 1"

// A time when one item of a room's equipment can't be used.
pub data Outage { equipment: Text, when: Span }

pub data Room {
  name: RoomName,
  seats: Headcount,
  equipment: List<Text> = [],
  outages: List<Outage> = [],
  closed: Bool = false,
  reopens: LocalTime? = none,  // A closed room is open from this moment on.
}

pub data Meeting {
  id: MeetingId,
  organizer: Text,
  room: RoomName,
  when: Span,
  people: Headcount,
  needs: List<Text> = [],
  fixed_time: Bool = false,  // It's never offered another time.
}

pub Room is Json { null_is_none = false }
pub Meeting is Json

pub spec fn Room.is_open_in(self, minute: Int) -> Bool {
  not @closed or (@reopens is some(moment) and moment.minute <= minute)
}

// Only the start matters, since a room that has reopened stays open.
pub fn Room.is_closed_for(self, when: Span) -> Bool {
  claim result == not @is_open_in(when.start.minute)
  claim result or every minute: Int {
    if when.includes(minute) { @is_open_in(minute) }
  }

  @closed and when.start.minute < (@reopens else return true).minute
}

// A meeting is overrunning if it starts before its room reopens, and ends after. It's stranded,
// but others can use the last part of its booking once it has moved.
pub fn Room.is_overrun_by(self, when: Span) -> Bool {
  claim if @closed {
    result == (not @is_open_in(when.start.minute) and @is_open_in(when.end.minute - 1))
  }

  @reopens is some(moment) and when.start.minute < moment.minute < when.end.minute
}

pub fn Room.is_ever_open(self) -> Bool { not @closed or @reopens is not none }

spec fn Room.has_working(self, item: Text, minute: Int) -> Bool {
  @equipment.has(item) and every outage in @outages {
    not (outage.equipment == item and outage.when.includes(minute))
  }
}

// The room is open, everyone has a seat, and all that they need works in each minute of the
// meeting.
pub spec fn is_fit_for(room: Room, meeting: Meeting) -> Bool {
  room.is_open_in(meeting.when.start.minute)
    and room.seats >= meeting.people
    and every item in meeting.needs {
      every minute: Int {
        if meeting.when.includes(minute) { room.has_working(item, minute) }
      }
    }
}

// Says whether the meeting could be held here if the room were free.
pub fn Room.suits(self, meeting: Meeting) -> Bool {
  claim result == is_fit_for(self, meeting)

  @suits_at(meeting, meeting.when)
}

pub fn Room.suits_at(self, meeting: Meeting, when: Span) -> Bool {
  claim result == is_fit_for(self, Meeting { ..meeting, when })

  not @is_closed_for(when)
    and @seats >= meeting.people
    and meeting.needs.all(item => @has_throughout(item, when))
}

fn Room.has_throughout(self, item: Text, when: Span) -> Bool {
  claim result == every minute: Int {
    if when.includes(minute) { @has_working(item, minute) }
  }

  prove when.includes(when.start.minute)
  @equipment.has(item)
    and not @outages.any(outage => outage.equipment == item and outage.when.overlaps(when))
}

// A room at a certain time.
pub data Slot { room: RoomName, when: Span }

pub fn Slot.clashes_with(self, other: Slot) -> Bool {
  claim result
    == (@room == other.room
      and any minute: Int { @when.includes(minute) and other.when.includes(minute) })

  @room == other.room and @when.overlaps(other.when)
}

pub fn Meeting.slot(self) -> Slot { Slot { room: @room, when: @when } }

pub fn Meeting.is_in(self, slot: Slot) -> Bool { @room == slot.room and @when == slot.when }

// Every room's calendar at one moment.
pub data Calendar {
  rooms: List<Room>,
  meetings: List<Meeting>,
  blocked: List<Slot> = [],  // holds, and bookings that we can't move
}

// A meeting is stranded if its room is closed when it starts, so it needs a new place.
spec fn Calendar.is_stranded(self, meeting: Meeting) -> Bool {
  any room in @rooms {
    room.name == meeting.room and not room.is_open_in(meeting.when.start.minute)
  }
}

pub fn Calendar.stranded(self) -> List<Meeting> {
  claim every meeting in result { @meetings.has(meeting) and @is_stranded(meeting) }

  closed = Map.of(@rooms.filter(room => room.closed), room => (room.name, room))
  @meetings.filter(it => closed.get(it.room) is some(room) and room.is_closed_for(it.when))
}

pub fn positions<T>(items: [T]) -> List<Int> { List.filled_by(items.size, at => at) }

pub fn Calendar.room_positions(self) -> Map<RoomName, Int> {
  Map.of(positions(@rooms), at => (@rooms[at].name, at))
}

// The rooms' positions, in the order that leaves large and well-equipped rooms for the meetings
// that need them.
pub fn Calendar.modest_rooms_first(self) -> List<Int> {
  positions(@rooms).sorted_by(at => (@rooms[at].seats, @rooms[at].equipment.size))
}
