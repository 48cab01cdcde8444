// A slow, plain model of the search, with none of the planner's code.
import ./campus { Meeting, Room }
import ./rules { is_good_enough, share_a_minute }

pub fn can_go_now(meetings: [Meeting], guest: Meeting, place: Room) -> Bool {
  is_good_enough(place, guest)
    and meetings.all(
      other => other.room != place.name or not share_a_minute(other.when, guest.when)
    )
}

// The model tries every series of moves into rooms that are free at that point. It leaves
// alone the meetings at the positions in `moved`.
pub fn model_can_rehouse(
  rooms: [Room],
  edit meetings: List<Meeting>,
  guest: Meeting,
  moved: [Int],
  swaps: Int,
) -> Bool {
  if rooms.any(place => can_go_now(meetings, guest, place)) { return true }
  if swaps == 0 { return false }
  for at in 0..meetings.size {
    if moved.has(at) { continue }
    home = copy meetings[at].room
    for place in rooms {
      if not can_go_now(meetings, meetings[at], place) { continue }
      meetings[at].room = place.name
      can_rehouse = model_can_rehouse(rooms, edit meetings, guest, moved + [at], swaps - 1)
      meetings[at].room = home
      if can_rehouse { return true }
    }
  }

  false
}
