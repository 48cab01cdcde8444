// Narrows down which holds could be in a move's way, since thousands may be live at once. It only
// grows, so it also lists holds that have ended.
import ../booking { HoldId }
import ../campus { MeetingId, RoomName, Slot }
import ../moves { Chain, Move }
import ../times { Span, minutes_per_day }

pub type HoldIndex {
  by_meeting: Map<MeetingId, List<HoldId>> = Map(),
  // There's no day for a time that spans midnight.
  by_day: Map<(RoomName, Int?), List<HoldId>> = Map(),
}

pub fn HoldIndex.new() -> HoldIndex { HoldIndex {} }

fn only_day_of(when: Span) -> Int? {
  day = when.start.minute.floor_div(minutes_per_day)
  if (when.end.minute - 1).floor_div(minutes_per_day) == day { day } else { none }
}

pub spec fn HoldIndex.lists(self, id: HoldId, move: Move) -> Bool {
  @by_meeting.get(move.meeting.id) is some(for_meeting)
    and for_meeting.has(id)
    and @by_day.get((move.to.name, only_day_of(move.when))) is some(for_day)
    and for_day.has(id)
}

pub fn HoldIndex.add(edit self, id: HoldId, chain: Chain) {
  claim every move in chain { @lists(id, move) }
  claim every other: HoldId, move: Move {
    if (old self).lists(other, move) { @lists(other, move) }
  }

  for move in chain {
    @by_meeting.get_or_insert(move.meeting.id, []).push(id)
    @by_day.get_or_insert((move.to.name, only_day_of(move.when)), []).push(id)
  }
}

pub fn HoldIndex.for_meeting(self, meeting: MeetingId) -> [HoldId] {
  claim every id: HoldId, move: Move {
    if @lists(id, move) and move.meeting.id == meeting { result.has(id) }
  }

  @by_meeting.get(meeting) else []
}

// Returns none if the slot spans midnight, and so any hold could be in its way.
pub fn HoldIndex.near(self, slot: Slot) -> List<HoldId>? {
  claim if result is some(ids) {
    every id: HoldId, move: Move {
      if @lists(id, move) and move.new_slot().clashes_with(slot) { ids.has(id) }
    }
  }

  day = try only_day_of(slot.when)
  (copy @by_day.get((slot.room, day)) else []) + (copy @by_day.get((slot.room, none)) else [])
}
