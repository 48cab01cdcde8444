// Searches one calendar for free rooms, or for the shortest chain that rehouses a meeting.
//
// The search for a chain works backward from that meeting. It picks a room, evicts the meetings
// that are in the way, and places each of those in the same manner until nobody is left over.
import ./campus { Calendar, Meeting, MeetingId, RoomName, Slot, positions }
import ./hand_out { HandOut, MadeWay }
import ./moves { Chain, Move }
import ./sharing { Request, share_out }
import ./timeline { Timeline }
import ./times { Span }

// How many other meetings a chain moves. The search grows exponentially with this.
pub type Swaps = Int where 0 <= it <= 3

// What the calendar doesn't show, but no chain may use.
pub data OffLimits {
  meetings: Set<MeetingId> = Set(),       // these stay where they are
  moves: Set<(MeetingId, Slot)> = Set(),  // these meetings don't get these rooms at these times
}

// From here on, rooms and meetings are known by their positions in the calendar's lists.

data Entry { when: Span, meeting: Int }

// One room's bookings. Its meetings are in order of time, and never overlap.
data Schedule { entries: List<Entry>, immovable: Timeline }

// A room that a meeting could have, once the meetings that are in the way have left it.
data Candidate { room: Int, in_the_way: List<Int> }

data Step { meeting: Int, room: Int }

pub type Planner {
  pub readonly calendar: read Calendar,
  off_limits: read OffLimits,
  room_by_name: Map<RoomName, Int>,
  meeting_by_id: Map<MeetingId, Int>,
  modest_rooms_first: List<Int>,
  schedules: List<Schedule>,

  // These two remember answers until the schedules change.
  known_candidates: Map<Int, Frozen<List<Candidate>>> = Map(),
  known_hopes: Map<(Int, Int), Bool> = Map(),
}
  claim every method { identical(@calendar, old @calendar) }

pub fn Planner.new(calendar: Calendar, off_limits: OffLimits) -> Planner {
  claim identical(result.calendar, calendar)

  var planner = Planner {
    calendar,
    off_limits,
    room_by_name: calendar.room_positions(),
    meeting_by_id: Map.of(positions(calendar.meetings), at => (calendar.meetings[at].id, at)),
    modest_rooms_first: calendar.modest_rooms_first(),
    schedules: List.filled(calendar.rooms.size, Schedule { entries: [], immovable: Timeline([]) }),
  }

  for at, meeting in calendar.meetings {
    room = planner.room_named(meeting.room)
    planner.schedules[room].entries.push(Entry { when: meeting.when, meeting: at })
    if off_limits.meetings.has(meeting.id) { planner.block(meeting.room, meeting.when) }
  }

  for edit schedule in planner.schedules {
    schedule.entries.sort_by_int(it => it.when.start.minute)
  }

  for slot in calendar.blocked { planner.block(slot.room, slot.when) }
  planner
}

fn Planner.room_named(self, name: RoomName) -> Int {
  @room_by_name.get(name) else panic("a calendar lists every room that it mentions")
}

fn Planner.meeting_with(self, id: MeetingId) -> Int {
  @meeting_by_id.get(id) else panic("only the calendar's meetings are rehoused")
}

fn Planner.block(edit self, name: RoomName, when: Span) {
  at = @room_named(name)
  @schedules[at].immovable.add(when)
}

// Keeps later chains away from this one's rooms and meetings, however far it has got.
pub fn Planner.pencil_in(edit self, chain: Chain) {
  for move in chain {
    @block(move.from.name, move.meeting.when)
    @block(move.to.name, move.when)
  }

  @known_candidates.clear()
  @known_hopes.clear()
}

// Earlier meetings are served first.
pub fn Planner.hand_out_free_rooms(self, stranded: [Meeting]) -> HandOut {
  claim every move in result.moves { move.is_true_to(@calendar) }

  requests = stranded.map(meeting => Request { when: meeting.when, rooms: @free_rooms(meeting) })
  shares = share_out(requests, @calendar.rooms.size)
  var moves = List<Move>()
  for at, chosen in shares.chosen {
    room = chosen else continue
    moves.push(@move_for(Step { meeting: @meeting_with(stranded[at].id), room }))
  }

  made_way = shares.made_way.map(choice => {
    meeting = stranded[choice.meeting]
    left = Slot { room: @calendar.rooms[choice.room].name, when: meeting.when }
    MadeWay { meeting: meeting.id, left }
  })

  HandOut { moves, made_way }
}

fn Planner.free_rooms(self, meeting: Meeting) -> List<Int> {
  @modest_rooms_first.filter(
    room => @candidate(meeting, room) is some(it) and it.in_the_way.is_empty()
  )
}

// Returns a chain that moves as few other meetings as possible.
pub fn Planner.find_chain(edit self, id: MeetingId, max_swaps: Swaps) -> Chain? {
  claim if result is some(chain) {
    every move in chain { move.is_true_to(@calendar) }
  }

  meeting = @meeting_with(id)
  for swaps in 0..=max_swaps {
    if @place_all([], [meeting], swaps) is some(steps) {
      return steps.reversed().map(step => @move_for(step))
    }
  }

  none
}

fn Planner.move_for(self, step: Step) -> Move {
  meeting = @calendar.meetings[step.meeting]
  from = @calendar.rooms[@room_named(meeting.room)]
  Move.of(meeting, from, @calendar.rooms[step.room]) else panic("a candidate suits its meeting")
}

// Adds steps that place all of `evicted`, and evict at most `spare` more meetings.
fn Planner.place_all(edit self, steps: [Step], evicted: [Int], spare: Int) -> List<Step>? {
  if evicted.is_empty() { return copy steps }
  for meeting in evicted {
    if not @has_hope(meeting, spare + evicted.size - 1) { return none }
  }

  // Each is tried as the next, since one may need the room that another leaves.
  for meeting in evicted {
    others = evicted.filter(other => other != meeting)
    candidates = @candidates(meeting)
    for candidate in candidates {
      newly_evicted = candidate.in_the_way.filter(other => not others.has(other))
      if newly_evicted.size > spare or not @can_precede(steps, meeting, candidate) { continue }
      step = Step { meeting, room: candidate.room }
      still_spare = spare - newly_evicted.size
      found = @place_all(steps + [step], newly_evicted + copy others, still_spare)
      if found is not none { return found }
    }
  }

  none
}

// The steps so far are carried out after this one. So it can't wait for one of their meetings to
// leave, and it can't take a place that one of them needs.
fn Planner.can_precede(self, steps: [Step], meeting: Int, candidate: Candidate) -> Bool {
  when = @calendar.meetings[meeting].when
  not steps.any(step => {
    candidate.in_the_way.has(step.meeting)
      or (step.room == candidate.room and @calendar.meetings[step.meeting].when.overlaps(when))
  })
}

// False means that the meeting can't move unless more than `swaps` others do. This ignores how
// moves get in each other's way, so it's cheap to remember, and it cuts a full campus's search
// short.
fn Planner.has_hope(edit self, meeting: Int, swaps: Int) -> Bool {
  if @known_hopes.get((meeting, swaps)) is some(known) { return known }
  candidates = @candidates(meeting)
  has_hope = candidates.any(candidate => {
    candidate.in_the_way.size <= swaps
      and candidate.in_the_way.all(other => @has_hope(other, swaps - 1))
  })

  @known_hopes[(meeting, swaps)] = has_hope
  has_hope
}

fn Planner.candidates(edit self, meeting: Int) -> Frozen<List<Candidate>> {
  if @known_candidates.get(meeting) is some(known) { return known }
  found =
    Frozen.of(@modest_rooms_first.filter_map(room => @candidate(@calendar.meetings[meeting], room)))
  @known_candidates[meeting] = found
  found
}

fn Planner.candidate(self, meeting: Meeting, at: Int) -> Candidate? {
  room = @calendar.rooms[at]
  if room.name == meeting.room or not room.suits(meeting) { return none }
  if @off_limits.moves.has((meeting.id, Slot { room: room.name, when: meeting.when })) {
    return none
  }

  Schedule { entries, immovable } = @schedules[at]
  if not immovable.is_free(meeting.when) { return none }
  first = entries.partition_point(it => it.when.end.minute <= meeting.when.start.minute)
  last = entries.partition_point(it => it.when.start.minute < meeting.when.end.minute)

  // The search tries them in the file's order.
  var in_the_way = entries[first..last].map(entry => entry.meeting)
  in_the_way.sort()
  Candidate { room: at, in_the_way }
}
