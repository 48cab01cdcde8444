import ../rules { share_a_minute }
import ../samples { hours, meeting }

pub fn as_list(reservations: Reservations) -> List<Reservation> {
  reservations.by_room.values().flat_map(booked => booked)
}

type Hour = Int where 0 <= it < 8
type Length = Int where 1 <= it <= 3
type Change = add | remove

test "reservations come and go as they would in a plain list" (
  steps: List<(Change, Bool, Hour, Length, Bool)>,
) {
  var booked = Reservations(), model = List<Reservation>()
  for (change, is_oak, start, length, is_ours) in steps {
    slot = Slot { room: if is_oak { "oak" } else { "elm" }, when: hours(start, start + length) }
    reservation = Reservation { slot, meeting: if is_ours { "a" } else { none } }
    clashing =
      model.filter(it => it.slot.room == slot.room and share_a_minute(it.slot.when, slot.when))
    expect booked.clashing(slot) == clashing.sorted_by(it => it.slot.when.start.minute)
    if change is :add {
      expect booked.add(reservation) == clashing.is_empty()
      if clashing.is_empty() { model.push(reservation) }
    } else {
      booked.remove(reservation)
      model.retain(it => it != reservation)
    }

    expect as_list(booked).size == model.size
  }
}

test "apart from the meetings' own slots, there are others' bookings and rooms not yet given up" {
  (before, after) = (meeting("a", "oak", 2), meeting("a", "elm", 2))
  theirs = Reservation { slot: Slot { room: "oak", when: hours(10, 11) }, meeting: none }
  var booked = Reservations()
  for it in [reservation_of(before), reservation_of(after), theirs] { expect booked.add(it) }
  expect booked.slots_apart_from(Map.of_pairs([("a", after)])) == [before.slot(), theirs.slot]
}
