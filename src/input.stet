// The file that describes a campus.
import json { Json }
import ./campus { Meeting, MeetingId, Room, RoomName }
import ./stand_in/world { Setup }
import ./times { Hours, office_hours }

pub data Input {
  rooms: List<Room>,
  meetings: List<Meeting>,
  hours: Hours = office_hours,
  stand_in: Setup = Setup {},
}

Input is Json

// Something in the file that contradicts the rest of it.
pub type Mistake =
  | repeated_room(RoomName)
  | repeated_meeting(MeetingId)
  | unknown_room(MeetingId, RoomName)
  | unknown_equipment(RoomName, Text)
  | unknown_organizer(Text)
  | never_closed(RoomName)

pub Mistake is Shown {
  fn text(self) -> LogLine {
    match self {
      :repeated_room(name) => "two rooms are named {name}"
      :repeated_meeting(id) => "two meetings have the id {id}"
      :unknown_room(id, name) => "meeting {id} is in {name}, which isn't a room"
      :unknown_equipment(name, item) => "room {name} has an outage of {item}, which it doesn't list"
      :unknown_organizer(name) => "there is an answer for {name}, who organizes no meeting"
      :never_closed(name) => "room {name} has a reopens time, but isn't closed"
    }
  }
}

spec fn have_own_names(rooms: [Room]) -> Bool {
  every i in 0..rooms.size {
    every j in 0..i { rooms[j].name != rooms[i].name }
  }
}

spec fn have_own_ids(meetings: [Meeting]) -> Bool {
  every i in 0..meetings.size {
    every j in 0..i { meetings[j].id != meetings[i].id }
  }
}

// Unknown fields are refused, since a misspelled "needs" would let a meeting lose its equipment.
pub fn parse(source: [u8]) -> Input {
  // A name stands for one room, and an id for one meeting.
  claim if succeeds {
    have_own_names(result.rooms) and have_own_ids(result.meetings)
  }

  input = json.decode_strict<Input>(source)
  var names = Set<RoomName>(), ids = Set<MeetingId>()
  for room in input.rooms {
    if not names.add(room.name) { fail Mistake.repeated_room(room.name) }
    if room.reopens is not none and not room.closed { fail Mistake.never_closed(room.name) }
    for outage in room.outages {
      if not room.equipment.has(outage.equipment) {
        fail Mistake.unknown_equipment(room.name, outage.equipment)
      }
    }
  }

  for meeting in input.meetings {
    if not ids.add(meeting.id) { fail Mistake.repeated_meeting(meeting.id) }
    if not names.has(meeting.room) { fail Mistake.unknown_room(meeting.id, meeting.room) }
  }

  organizers = Set.of(input.meetings.map(meeting => meeting.organizer))
  for name, _ in input.stand_in.organizers {
    if not organizers.has(name) { fail Mistake.unknown_organizer(name) }
  }

  input
}
