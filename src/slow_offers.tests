// A slow, plain model of which time a meeting is offered, with none of the finder's code.
import ./campus { Calendar, Meeting, MeetingId, Slot }
import ./rules { is_good_enough, is_overrunning, is_stranded, share_a_minute }
import ./times { LocalTime, Span }

pub data Model {
  calendar: Calendar,
  max_minutes: Int,
  opens: Int,  // These two count minutes from midnight.
  closes: Int,
  open_offers: List<(Meeting, Slot)> = [],  // Each meeting is as it was before its offer.
  lost_races: List<(MeetingId, Slot)> = [],
  refused: List<MeetingId> = [],
}

// Whether the meeting may be offered this room and time, best or not.
pub fn Model.allows(self, guest: Meeting, slot: Slot) -> Bool {
  shift = slot.when.start.minute - guest.when.start.minute
  midnight = guest.when.start.minute - guest.when.start.minute.floor_mod(1440)
  is_in_reach = not guest.fixed_time
    and shift != 0
    and shift % 15 == 0
    and shift.abs() <= @max_minutes
    and slot.when.end.minute == guest.when.end.minute + shift
    and slot.when.start.minute >= midnight + @opens
    and slot.when.end.minute <= midnight + @closes
  is_in_reach
    and @calendar.rooms.any(place => {
      place.name == slot.room and is_good_enough(place, Meeting { ..guest, when: slot.when })
    })
    and not @lost_races.has((guest.id, slot))
    and not @calendar.blocked.any(it => it.room == slot.room and share_a_minute(it.when, slot.when))
    and not @calendar.meetings.any(it => stands_in_the_way(it, guest, slot))
    and not @open_offers.any(((other, its)) => {
      stands_in_the_way(other, guest, slot)
        or stands_in_the_way(Meeting { ..other, room: its.room, when: its.when }, guest, slot)
    })
}

// A meeting's own booking is in its way too, since it's kept until the new one is confirmed.
fn stands_in_the_way(other: Meeting, guest: Meeting, slot: Slot) -> Bool {
  (other.room == slot.room or (other.id != guest.id and other.organizer == guest.organizer))
    and share_a_minute(other.when, slot.when)
}

// Another stranded meeting could have some of the slot at its own time, were it not for an
// overrunning meeting's booking.
pub fn Model.is_wanted(self, guest: Meeting, slot: Slot) -> Bool {
  @calendar.meetings.any(other => {
    if other.id == guest.id or not share_a_minute(other.when, slot.when) { return false }
    own = Slot { room: slot.room, when: other.when }
    in_the_way = @calendar.meetings.filter(it => it.slot().clashes_with(own))
    is_stranded(@calendar.rooms, other)
      and @calendar.rooms.any(place => place.name == slot.room and is_good_enough(place, other))
      and in_the_way.size > 0
      and in_the_way.all(it => is_overrunning(@calendar.rooms, it))
      and not @lost_races.has((other.id, own))
      and not @calendar.blocked.any(it => it.clashes_with(own))
      and not @open_offers.any(it => it.1.clashes_with(own))
  })
}

pub fn Model.best_for(self, guest: Meeting) -> Slot? { copy @choices_for(guest).first() }

// The best comes first.
pub fn Model.choices_for(self, guest: Meeting) -> List<Slot> {
  var choices = List<((Int, Int, Int, Int, Int), Slot)>()
  for quarters in -96..=96 {
    when = Span {
      start: LocalTime { minute: guest.when.start.minute + 15 * quarters },
      end: LocalTime { minute: guest.when.end.minute + 15 * quarters },
    }

    for at, place in @calendar.rooms {
      slot = Slot { room: place.name, when }
      if @allows(guest, slot) {
        choices.push(((quarters.abs(), -quarters, place.seats, place.equipment.size, at), slot))
      }
    }
  }

  choices.sorted_by(it => it.0).map(it => it.1)
}

// Returns the offers that it opens.
pub fn Model.make_offers(edit self) -> List<(Meeting, Slot)> {
  if @open_offers.any(it => is_overrunning(@calendar.rooms, it.0)) { return [] }
  already_open = @open_offers.size
  in_order =
    @calendar.stranded().sorted_by(guest => @calendar.rooms.count(it => is_good_enough(it, guest)))
  to_offer = in_order.filter(
    guest => not (@refused.has(guest.id) or @open_offers.any(it => it.0.id == guest.id))
  )
  choices = to_offer
    .filter(it => is_overrunning(@calendar.rooms, it))
    .flat_map(guest => @choices_for(guest).map(slot => (copy guest, copy slot)))
  if (choices.first_where(it => not @is_wanted(it.0, it.1)) else choices.first()) is some(choice) {
    @open_offers.push(choice)
    return [choice]
  }

  for guest in to_offer {
    if @best_for(guest) is some(slot) { @open_offers.push((guest, slot)) }
  }

  copy @open_offers[already_open..]
}
