// A slow, plain model of how free rooms are handed out, with none of the planner's code.
import ./campus { Calendar, Meeting, MeetingId, RoomName }
import ./rules { is_good_enough, is_overrunning, share_a_minute }

// A room is chosen for a meeting by writing it in `calendar`.
pub data Model {
  calendar: Calendar,
  lost_races: List<(MeetingId, RoomName)> = [],
  just_chosen: Set<MeetingId> = Set(),
  made_way: List<Meeting> = [],  // Each is as it was in the room that it left.
}

// The meeting keeps its old booking for now, which matters if that room reopens.
pub fn Model.choose(edit self, id: MeetingId, place: RoomName) {
  at = @calendar.meetings.find_where(guest => guest.id == id) else panic("unknown meeting")
  if @just_chosen.add(id) { @calendar.blocked.push(@calendar.meetings[at].slot()) }
  @calendar.meetings[at].room = place
}

pub fn Model.left_out(self) -> List<Meeting> {
  @calendar.stranded().sorted_by(guest => @calendar.rooms.count(it => is_good_enough(it, guest)))
}

// The rooms that a meeting could have if no other meeting were in them, best first.
fn Model.usable_rooms(self, guest: Meeting) -> List<RoomName> {
  usable = @calendar.rooms.filter(place => {
    is_good_enough(place, guest)
      and not @lost_races.has((guest.id, place.name))
      and not @calendar.blocked.any(
        it => it.room == place.name and share_a_minute(it.when, guest.when)
      )
  })

  usable.sorted_by(place => (place.seats, place.equipment.size)).map(place => place.name)
}

fn Model.in_the_way(self, guest: Meeting, place: RoomName) -> List<Meeting> {
  @calendar.meetings.filter(it => it.room == place and share_a_minute(it.when, guest.when))
}

pub fn Model.free_rooms(self, guest: Meeting) -> List<RoomName> {
  @usable_rooms(guest).filter(place => @in_the_way(guest, place).is_empty())
}

pub fn Model.room_to_clear(self, guest: Meeting) -> RoomName? {
  for place in @usable_rooms(guest) {
    can_clear = @in_the_way(guest, place)
      .all(other => @just_chosen.has(other.id) and not @free_rooms(other).is_empty())
    if can_clear { return place }
  }

  none
}

// Returns how many made way for each meeting that was left out at first and then got a room.
pub fn Model.hand_out(edit self) -> List<Int> {
  before = copy self
  counts = @share_out()
  first = @overrunning_since(before)
  if first.is_empty() { return counts }

  // Only the overrunning meetings move for now, unless that leaves out one that made way for them.
  var moving = copy first
  displaced = @calendar.meetings.filter(
    guest => @made_way.any(
      it => it.id == guest.id and first.any(other => other.slot().clashes_with(it.slot()))
    )
  )
  if before.left_out_after(first).any(guest => displaced.any(it => it.id == guest.id)) {
    moving += displaced
  }

  self = before
  for guest in moving { @choose(guest.id, guest.room) }
  counts
}

// The overrunning meetings that have been given a room, as they'll be there.
fn Model.overrunning_since(self, before: Model) -> List<Meeting> {
  overrunning = before.calendar.meetings.filter(it => is_overrunning(@calendar.rooms, it))
  @calendar.meetings.filter(guest => overrunning.any(it => it.id == guest.id and it != guest))
}

fn Model.left_out_after(take self, moved: [Meeting]) -> List<Meeting> {
  for edit guest in @calendar.meetings {
    guest.room = moved.first_where(it => it.id == guest.id)?.room else guest.room
  }

  before = copy self
  _ = @share_out()
  next = @overrunning_since(before)
  if next.is_empty() { @left_out() } else { before.left_out_after(next) }
}

fn Model.share_out(edit self) -> List<Int> {
  for guest in @left_out() {
    if @free_rooms(guest).first() is some(place) { @choose(guest.id, place) }
  }

  var counts = List<Int>()
  while @serve_next() is some(count) { counts.push(count) }
  counts
}

fn Model.serve_next(edit self) -> Int? {
  for guest in @left_out() {
    place = @room_to_clear(guest) else continue
    others = @in_the_way(guest, place)
    @made_way.extend(others)
    for other in others { @choose(other.id, @free_rooms(other)[0]) }
    @choose(guest.id, place)
    return others.size
  }

  none
}
