// Short ways to write rooms, meetings and answers, and the small campuses that several tests share.
import ./campus { Calendar, Meeting, Room }
import ./moves { Chain, Move }
import ./planner { OffLimits, Planner }
import ./stand_in/ledger { Ledger }
import ./stand_in/organizers { Answer, Script }
import ./times { LocalTime, Span }

pub fn minutes(start: Int, end: Int) -> Span {
  Span { start: LocalTime { minute: start }, end: LocalTime { minute: end } }
}

pub fn hours(start: Int, end: Int) -> Span { minutes(start * 60, end * 60) }

pub fn room(name: Str, seats: Int) -> Room { Room { name, seats } }

// A closed room that any meeting fits in.
pub fn flooded(name: Str = "flooded") -> Room { Room { name, seats: 100, closed: true } }

pub fn reopening(name: Str, seats: Int, hour: Int) -> Room {
  Room { name, seats, closed: true, reopens: LocalTime { minute: hour * 60 } }
}

// The organizer has the same name as the meeting.
pub fn meeting(id: Str, place: Str, people: Int, start: Int = 9, end: Int = 10) -> Meeting {
  Meeting { id, organizer: id, room: place, when: hours(start, end), people }
}

pub fn says(answer: Answer, after_ms: Duration = 0s) -> Script { Script { answer, after_ms } }

// The flooded meeting a only fits in b's room, b only in c's, and c in the one that's free.
pub fn staircase() -> Calendar {
  Calendar {
    rooms: [flooded(), room("large", 12), room("medium", 8), room("small", 4)],
    meetings: [meeting("a", "flooded", 12), meeting("b", "large", 8), meeting("c", "medium", 4)],
  }
}

pub fn staircase_ledger() -> Ledger {
  Ledger(staircase().rooms, staircase().meetings, 10s) catch _ { panic("nothing overlaps") }
}

// Moves c to small, b to medium and a to large.
pub fn staircase_chain() -> Chain {
  calendar = staircase()
  off_limits = OffLimits {}
  var planner = Planner(calendar, off_limits)
  planner.find_chain("a", 3) else panic("the staircase has a chain")
}

// Moves the staircase's meeting a to large, from 09:00 to another hour.
pub fn staircase_offer(hour: Int = 10) -> Move {
  Move.at(meeting("a", "flooded", 12), flooded(), room("large", 12), hours(hour, hour + 1))
    else panic("it fits")
}

// The meeting m makes way in ash for the overrunning s, and is given oak. If rooms were then shared
// out afresh, b would take damp and c oak, and m would have none.
pub fn costly_making_way() -> Calendar {
  Calendar {
    rooms: ["w1", "w2", "w3"].map(name => flooded(name))
      + [room("ash", 4), room("elm", 5), room("fir", 6), reopening("damp", 6, 10), room("oak", 7)],
    meetings: [
      meeting("a", "w1", 6, 9, 11),
      meeting("b", "w2", 6, 10, 12),
      meeting("c", "w3", 5, 9, 12),
      meeting("m", "w2", 4, 9, 10),
      meeting("s", "damp", 4, 9, 13),
      meeting("x", "elm", 5, 9, 10),
    ],
  }
}

// The room is taken from 09:00 to 10:00, so a and z are offered the hours after it.
pub fn one_busy_room() -> Calendar {
  Calendar {
    rooms: [flooded(), flooded("damp"), room("oak", 4)],
    meetings: [meeting("a", "flooded", 4), meeting("z", "damp", 4), meeting("b", "oak", 4)],
  }
}

// The meeting s runs an hour past its room's reopening, and a could have that room once it's gone.
pub fn overhang() -> Calendar {
  Calendar {
    rooms: [flooded(), reopening("damp", 12, 11), room("oak", 4)],
    meetings: [meeting("a", "flooded", 12, 11, 12), meeting("s", "damp", 4, 10, 12)],
  }
}

// As in `overhang`, but s has no room at its own time, and is offered oak from 11:00.
pub fn overhang_with_offer() -> Calendar {
  var calendar = overhang()
  calendar.meetings.push(meeting("b", "oak", 4, 9, 11))
  calendar
}

pub fn many_free_rooms() -> Calendar {
  meetings = List.filled_by(350, hour => meeting("a{hour}", "flooded", 4, hour, hour + 1))
  Calendar { rooms: [flooded(), room("oak", 4)], meetings }
}
