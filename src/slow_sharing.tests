// A slow, plain model of how free rooms are handed out, with none of the planner's code.
import ./campus { Calendar, Meeting, MeetingId, RoomName }
import ./samples { is_good_enough, is_overrunning, share_a_minute }

// A room is chosen for a meeting by writing it in `calendar`.
pub data Model {
  calendar: Calendar,
  lost_races: List<(MeetingId, RoomName)> = [],
  just_chosen: Set<MeetingId> = Set(),
}

// The meeting keeps its old booking for now, which matters if that room reopens.
pub fn Model.choose(edit self, id: MeetingId, place: RoomName) {
  at = @calendar.meetings.find_where(guest => guest.id == id) else panic("unknown meeting")
  if @just_chosen.add(id) { @calendar.blocked.push(@calendar.meetings[at].slot()) }
  @calendar.meetings[at].room = place
}

pub fn Model.left_out(self) -> List<Meeting> {
  @calendar.stranded().sorted_by(guest => @calendar.rooms.count(it => is_good_enough(it, guest)))
}

// The rooms that a meeting could have if no other meeting were in them, best first.
fn Model.usable_rooms(self, guest: Meeting) -> List<RoomName> {
  usable = @calendar.rooms.filter(place => {
    is_good_enough(place, guest)
      and not @lost_races.has((guest.id, place.name))
      and not @calendar.blocked.any(
        it => it.room == place.name and share_a_minute(it.when, guest.when)
      )
  })

  usable.sorted_by(place => (place.seats, place.equipment.size)).map(place => place.name)
}

fn Model.in_the_way(self, guest: Meeting, place: RoomName) -> List<Meeting> {
  @calendar.meetings.filter(it => it.room == place and share_a_minute(it.when, guest.when))
}

pub fn Model.free_rooms(self, guest: Meeting) -> List<RoomName> {
  @usable_rooms(guest).filter(place => @in_the_way(guest, place).is_empty())
}

pub fn Model.room_to_clear(self, guest: Meeting) -> RoomName? {
  for place in @usable_rooms(guest) {
    can_clear = @in_the_way(guest, place)
      .all(other => @just_chosen.has(other.id) and not @free_rooms(other).is_empty())
    if can_clear { return place }
  }

  none
}

// Returns how many made way for each meeting that was left out at first and then got a room.
pub fn Model.hand_out(edit self) -> List<Int> {
  var before = copy self
  for guest in @left_out() {
    if @free_rooms(guest).first() is some(place) { @choose(guest.id, place) }
  }

  var counts = List<Int>()
  while @serve_next() is some(count) { counts.push(count) }

  // If overrunning meetings get some, only those move for now.
  for at, guest in copy before.calendar.meetings {
    place = @calendar.meetings[at].room
    if is_overrunning(@calendar.rooms, guest) and place != guest.room {
      before.choose(guest.id, place)
    }
  }

  if not before.just_chosen.is_empty() { self = before }
  counts
}

fn Model.serve_next(edit self) -> Int? {
  for guest in @left_out() {
    place = @room_to_clear(guest) else continue
    others = @in_the_way(guest, place)
    for other in others { @choose(other.id, @free_rooms(other)[0]) }
    @choose(guest.id, place)
    return others.size
  }

  none
}
