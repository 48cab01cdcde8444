// The rules about rooms and times, stated again for the slow models and the audits. They use none
// of the program's own code, so that one slip can't change both a rule and its check.
import ./campus { Meeting, Room }
import ./times { Span }

fn starts_while_closed(place: Room, guest: Meeting) -> Bool {
  has_reopened = place.reopens is some(moment) and guest.when.start.minute >= moment.minute
  place.closed and not has_reopened
}

pub fn is_stranded(rooms: [Room], guest: Meeting) -> Bool {
  rooms.any(place => place.name == guest.room and starts_while_closed(place, guest))
}

pub fn is_overrunning(rooms: [Room], guest: Meeting) -> Bool {
  rooms.any(place => {
    place.name == guest.room
      and starts_while_closed(place, guest)
      and place.reopens is some(moment)
      and guest.when.end.minute > moment.minute
  })
}

// A new room is open, seats everyone, and has what they need in every minute.
pub fn is_good_enough(place: Room, guest: Meeting) -> Bool {
  if starts_while_closed(place, guest) or place.seats < guest.people { return false }
  for item in guest.needs {
    if not place.equipment.has(item) { return false }
    for outage in place.outages {
      if outage.equipment == item and share_a_minute(outage.when, guest.when) { return false }
    }
  }

  true
}

pub fn share_a_minute(a: Span, b: Span) -> Bool {
  max(a.start.minute, b.start.minute) < min(a.end.minute, b.end.minute)
}
