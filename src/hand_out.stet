// One sharing out of the free rooms, and which of its moves are made at once.
import ./campus { Calendar, MeetingId, Slot }
import ./moves { Move }

// A meeting that gave up the room first chosen for it, since it had another.
pub data MadeWay { meeting: MeetingId, left: Slot }

// There's one move for each meeting that gets a free room.
pub data HandOut { moves: List<Move>, made_way: List<MadeWay> }

// Overrunning meetings move first, and the rest wait to be shared out afresh with the time that
// those leave. But if that would cost a meeting that made way for them its place, all who made way
// for them move first too. `hand_out` shares out the free rooms of another calendar.
pub fn HandOut.first_moves(
  take self,
  calendar: Calendar,
  hand_out: fn(Calendar) -> HandOut,
) -> List<Move> {
  claim every move in result { (old @moves).has(move) }

  overrunning = @overrunning_moves()
  if overrunning.is_empty() { return @moves }

  made_way = @who_made_way_for(overrunning)
  if made_way.is_empty() or housed_after(overrunning, calendar, hand_out).has_all(made_way) {
    return overrunning
  }

  @moves.filter(move => move.is_for_overrunning() or made_way.has(move.meeting.id))
}

fn HandOut.overrunning_moves(self) -> List<Move> { @moves.filter(it => it.is_for_overrunning()) }

fn HandOut.who_made_way_for(self, moves: [Move]) -> Set<MeetingId> {
  found = @made_way.filter(it => moves.any(move => move.new_slot().clashes_with(it.left)))
  Set.of(found.map(it => it.meeting))
}

// Who would get a free room in the end, if only these moves were made for now.
fn housed_after(
  moves: [Move],
  take calendar: Calendar,
  hand_out: fn(Calendar) -> HandOut,
) -> Set<MeetingId> {
  arrived = Map.of(moves, move => (move.meeting.id, move.arrived()))
  for edit meeting in calendar.meetings {
    if arrived.get(meeting.id) is some(moved) { meeting = moved }
  }

  afresh = hand_out(calendar)
  overrunning = afresh.overrunning_moves()
  later = if overrunning.is_empty() {
    Set.of(afresh.moves.map(move => move.meeting.id))
  } else {
    housed_after(overrunning, calendar, hand_out)
  }

  later.union(Set.of(arrived.keys()))
}
