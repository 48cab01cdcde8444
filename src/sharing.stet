// Shares out the free rooms among the meetings that are waiting, before any room is held.
//
// Rooms are known by their positions in the calendar, and meetings by their requests' positions.
import ./times { Span }

// A meeting's time, and the rooms that it could have if it were the only one waiting, best first.
pub data Request { when: Span, rooms: List<Int> }

// Returns the room for each request, if it gets one. Earlier requests are served first.
pub fn share_out(requests: [Request], room_count: Size) -> List<Int?> {
  var draft = Draft {
    requests,
    chosen: List.filled(requests.size, none),
    guests_by_room: List.filled(room_count, List<Int>()),
  }

  for meeting in 0..requests.size {
    if draft.free_room(meeting) is some(room) { draft.choose(meeting, room) }
  }

  // Each change can help a meeting that couldn't be helped before, so the search starts again.
  while draft.first_opening() is some((meeting, room)) { draft.make_way(meeting, room) }
  draft.chosen
}

// The choices so far. Nobody has these rooms yet, so they can change without anyone being asked.
type Draft { requests: [Request], chosen: List<Int?>, guests_by_room: List<List<Int>> }

fn Draft.coincide(self, meeting: Int, other: Int) -> Bool {
  @requests[meeting].when.overlaps(@requests[other].when)
}

// This is never the room that's already chosen for the meeting, since it's in its own way there.
fn Draft.free_room(self, meeting: Int) -> Int? {
  for room in @requests[meeting].rooms {
    if not @guests_by_room[room].any(guest => @coincide(meeting, guest)) { return room }
  }

  none
}

fn Draft.choose(edit self, meeting: Int, room: Int) {
  if @chosen[meeting] is some(earlier) {
    @guests_by_room[earlier].retain(guest => guest != meeting)
  }

  @chosen[meeting] = room
  @guests_by_room[room].push(meeting)
}

// Finds the first meeting that's left out and that others can make way for, and its best such room.
fn Draft.first_opening(self) -> (Int, Int)? {
  var can_leave = Map<Int, Bool>()  // The same guest is often in the way of many meetings.
  for meeting, request in @requests {
    if @chosen[meeting] is not none { continue }
    for room in request.rooms {
      if @can_clear(meeting, room, edit can_leave) { return (meeting, room) }
    }
  }

  none
}

fn Draft.can_clear(self, meeting: Int, room: Int, edit can_leave: Map<Int, Bool>) -> Bool {
  for guest in @guests_by_room[room] {
    if not @coincide(meeting, guest) { continue }
    if not can_leave.get_or_insert_by(guest, () => @free_room(guest) is not none) { return false }
  }

  true
}

fn Draft.make_way(edit self, meeting: Int, room: Int) {
  for guest in @guests_by_room[room].filter(guest => @coincide(meeting, guest)) {
    elsewhere = @free_room(guest) else panic("one room's guests never compete for another")
    @choose(guest, elsewhere)
  }

  @choose(meeting, room)
}
