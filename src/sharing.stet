// Shares out the free rooms among the stranded meetings, before any room is held.
//
// Rooms are known by their positions in the calendar, and meetings by their requests' positions.
import ./times { Span }

// A meeting's time, and the rooms that it could have if it were the only one stranded, best first.
pub data Request { when: Span, rooms: List<Int> }

// The room isn't chosen for anyone at this time.
spec fn is_free(requests: [Request], chosen: [Int?], room: Int, when: Span) -> Bool {
  every other, request in requests {
    not (chosen.get(other) is some(its) and its == room and request.when.overlaps(when))
  }
}

// Everyone that the room is chosen for at this time has another that's free.
spec fn could_be_cleared(requests: [Request], chosen: [Int?], room: Int, when: Span) -> Bool {
  every other, request in requests {
    if chosen.get(other) is some(its) and its == room and request.when.overlaps(when) {
      has_free_room(requests, chosen, request)
    }
  }
}

spec fn has_free_room(requests: [Request], chosen: [Int?], request: Request) -> Bool {
  any room in request.rooms { is_free(requests, chosen, room, request.when) }
}

// Nobody is left out for the sake of meetings that each have another free room.
spec fn passes_nobody_over(requests: [Request], chosen: [Int?]) -> Bool {
  chosen.size == requests.size and every meeting, request in requests {
    chosen[meeting] is not none
      or every room in request.rooms { not could_be_cleared(requests, chosen, room, request.when) }
  }
}

// A room that was chosen for a meeting.
pub data Choice { meeting: Int, room: Int }

pub data Shares {
  chosen: List<Int?>,      // the room for each request, if it gets one
  made_way: List<Choice>,  // the choices that were given up to make way for another meeting
}

// Earlier requests are served first.
pub fn share_out(requests: [Request], room_count: Size) -> Shares {
  claim result.chosen.size == requests.size

  // A meeting gets a room that it asked for, and has it to itself.
  claim every meeting, chosen in result.chosen {
    if chosen is some(room) { requests[meeting].rooms.has(room) }
  }

  claim every a in 0..requests.size {
    every b in 0..a {
      result.chosen[a] is none
        or result.chosen[a] != result.chosen[b]
        or not requests[a].when.overlaps(requests[b].when)
    }
  }

  claim passes_nobody_over(requests, result.chosen)

  var draft = Draft {
    requests,
    chosen: List.filled(requests.size, none),
    guests_by_room: List.filled(room_count, List<Int>()),
  }

  for meeting in 0..requests.size {
    if draft.free_room(meeting) is some(room) { draft.choose(meeting, room) }
  }

  // Each change can help a meeting that couldn't be helped before, so the search starts again.
  var made_way = List<Choice>()
  while draft.first_opening() is some((meeting, room)) {
    for guest in draft.guests_by_room[room] {
      if draft.coincide(meeting, guest) { made_way.push(Choice { meeting: guest, room }) }
    }

    draft.make_way(meeting, room)
  }

  Shares { chosen: draft.chosen, made_way }
}

// The choices so far. Nobody has these rooms yet, so they can change without anyone being asked.
type Draft { requests: [Request], chosen: List<Int?>, guests_by_room: List<List<Int>> }
  claim @chosen.size == @requests.size
  claim every meeting, chosen in @chosen {
    if chosen is some(room) {
      @requests[meeting].rooms.has(room)
        and 0 <= room < @guests_by_room.size
        and @guests_by_room[room].has(meeting)
    }
  }

  claim every room, guests in @guests_by_room {
    every guest in guests { 0 <= guest < @chosen.size and @chosen[guest] == room }
  }

  claim every a in 0..@requests.size {
    every b in 0..a {
      @chosen[a] is none
        or @chosen[a] != @chosen[b]
        or not @requests[a].when.overlaps(@requests[b].when)
    }
  }

  // Once a room is chosen for a meeting, it's never left without one.
  claim every method {
    identical(@requests, old @requests)
      and every meeting, chosen in old @chosen { chosen is none or @chosen[meeting] is not none }
  }

spec fn Draft.can_have(self, meeting: Int, room: Int) -> Bool {
  @requests.get(meeting) is some(request)
    and request.rooms.has(room)
    and is_free(@requests, @chosen, room, request.when)
}

fn Draft.coincide(self, meeting: Int, other: Int) -> Bool {
  @requests[meeting].when.overlaps(@requests[other].when)
}

// This is never the room that's already chosen for the meeting, since it's in its own way there.
fn Draft.free_room(self, meeting: Int) -> Int? {
  proved require 0 <= meeting < @requests.size
  claim (result is not none) == has_free_room(@requests, @chosen, @requests[meeting])
  claim if result is some(room) { @can_have(meeting, room) }

  for room in @requests[meeting].rooms {
    if not @guests_by_room[room].any(guest => @coincide(meeting, guest)) { return room }
  }

  none
}

fn Draft.choose(edit self, meeting: Int, room: Int) {
  proved require @can_have(meeting, room)

  if @chosen[meeting] is some(earlier) {
    @guests_by_room[earlier].retain(guest => guest != meeting)
  }

  @chosen[meeting] = room
  @guests_by_room[room].push(meeting)
}

spec fn Draft.is_opening(self, meeting: Int, room: Int) -> Bool {
  @requests.get(meeting) is some(request)
    and request.rooms.has(room)
    and could_be_cleared(@requests, @chosen, room, request.when)
}

spec fn Draft.agrees_with(self, can_leave: Map<Int, Bool>) -> Bool {
  every guest, answer in can_leave {
    @requests.get(guest) is some(request) and answer == has_free_room(@requests, @chosen, request)
  }
}

// Finds the first meeting that's left out and that others can make way for, and its best such room.
fn Draft.first_opening(self) -> (Int, Int)? {
  claim if result is some((meeting, room)) {
    @is_opening(meeting, room)
  } else {
    passes_nobody_over(@requests, @chosen)
  }

  var can_leave = Map<Int, Bool>()  // The same guest is often in the way of many meetings.
  for meeting, request in @requests {
    if @chosen[meeting] is not none { continue }
    for at, room in request.rooms {
      invariant every i in 0..at {
        not could_be_cleared(@requests, @chosen, request.rooms[i], request.when)
      }

      if @can_clear(meeting, room, edit can_leave) { return (meeting, room) }
    }
  }

  none
}

fn Draft.can_clear(self, meeting: Int, room: Int, edit can_leave: Map<Int, Bool>) -> Bool {
  proved require 0 <= meeting < @requests.size, @agrees_with(can_leave)
  claim result == could_be_cleared(@requests, @chosen, room, @requests[meeting].when)
  claim @agrees_with(can_leave)

  for at, guest in @guests_by_room[room] {
    invariant @agrees_with(can_leave)
    invariant every other in @guests_by_room[room][..at] {
      if @coincide(meeting, other) { has_free_room(@requests, @chosen, @requests[other]) }
    }

    if not @coincide(meeting, guest) { continue }
    if not can_leave.get_or_insert_by(guest, () => @free_room(guest) is not none) { return false }
  }

  true
}

fn Draft.make_way(edit self, meeting: Int, room: Int) {
  proved require @is_opening(meeting, room)

  while @guests_by_room[room].first_where(it => @coincide(meeting, it)) is some(guest) {
    elsewhere = @free_room(guest) else panic("one room's guests never compete for another")
    @choose(guest, elsewhere)
  }

  @choose(meeting, room)
}
