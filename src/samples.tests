// Short ways to write rooms and meetings in tests.
import ./campus { Meeting, Room }
import ./times { LocalTime, Span }

pub fn hours(start: Int, end: Int) -> Span {
  Span { start: LocalTime { minute: start * 60 }, end: LocalTime { minute: end * 60 } }
}

pub fn room(name: Str, seats: Int) -> Room { Room { name, seats } }

// A closed room that any meeting fits in.
pub fn flooded(name: Str = "flooded") -> Room { Room { name, seats: 100, closed: true } }

// The organizer has the same name as the meeting.
pub fn meeting(id: Str, place: Str, people: Int, start: Int = 9, end: Int = 10) -> Meeting {
  Meeting { id, organizer: id, room: place, when: hours(start, end), people }
}
