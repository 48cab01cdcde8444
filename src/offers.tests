import ./samples { flooded, hours, meeting, minutes, reopening, room }

fn times_offered(own: Span, max_shift: Duration) -> List<Int> {
  Leeway { max_shift }.other_times(own).map(when => when.start.minute - own.start.minute)
}

test "a start moves by quarters of an hour, nearest first and then later first" {
  expect times_offered(hours(12, 13), 44m) == [15, -15, 30, -30]
  expect times_offered(hours(12, 13), each(0s, 15m - 1ms)).is_empty()
}

test "a new time lies within the hours of the day that the meeting starts on" {
  midnight = each(0, -1440, 2_900_000 * 1440)
  expect times_offered(minutes(midnight + 550, midnight + 990), forever) == [15, 30]
  expect times_offered(minutes(midnight + 1380, midnight + 1860), forever) == [-840]
  expect times_offered(minutes(midnight + 540, midnight + 1021), forever).is_empty()
}

fn hours_offered(calendar: Calendar, open: [Move] = []) -> List<Span> {
  to_offer = calendar.meetings.filter(it => it.id == "a")
  choose_offers(calendar, OffLimits {}, open, to_offer, [], Leeway { max_shift: 8h })
    .map(it => it.when)
}

test "a new time may overlap the old one, and touch the organizer's other meetings" {
  var calendar = Calendar {
    rooms: [flooded(), flooded("damp"), room("oak", 4)],
    meetings: [meeting("a", "flooded", 4, 11, 13), meeting("b", "oak", 4, 11, 12)],
  }

  expect hours_offered(calendar) == [hours(12, 14)]

  // This one began the day before, and has no place either.
  calendar.meetings.push(Meeting { ..meeting("retreat", "damp", 9, -5, 13), organizer: "a" })
  expect hours_offered(calendar) == [hours(13, 15)]
}

test "both times of an open offer count, whichever the calendar shows" {
  other = Meeting { ..meeting("z", "flooded", 2, 10, 11), organizer: "a" }
  open = Move.at(other, flooded(), room("nook", 2), hours(11, 12)) else panic("it fits")
  calendar = Calendar {
    rooms: [flooded(), room("nook", 2), room("oak", 4)],
    meetings: [meeting("a", "flooded", 4), meeting("b", "oak", 4), each(other, open.arrived())],
  }

  expect hours_offered(calendar, [open]) == [hours(12, 13)]
}

test "in the meeting's own room, a new time doesn't overlap the booking that it still has" {
  calendar = Calendar {
    rooms: [reopening("damp", 4, 10)],
    meetings: [meeting("a", "damp", 4, 9, 11)],
  }

  expect hours_offered(calendar) == [hours(11, 13)]
}

test "nothing is offered while an overrunning meeting's offer is open, whichever time the calendar shows" {
  damp = reopening("damp", 4, 10)
  other = meeting("s", "damp", 2, 9, 11)
  open = Move.at(other, damp, room("nook", 2), hours(12, 14)) else panic("it fits")
  calendar = Calendar {
    rooms: [flooded(), damp, room("nook", 2)],
    meetings: [meeting("a", "flooded", 4), each(other, open.arrived())],
  }

  expect hours_offered(calendar, [open]).is_empty()
}
