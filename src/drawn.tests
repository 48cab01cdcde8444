// Small campuses that are drawn from a seed. Each kind is tight in a different way.
import random
import ./campus { Calendar, Meeting, Outage, Room }
import ./samples { flooded, hours, meeting, minutes, reopening, room }
import ./times { LocalTime }

// A small campus whose meetings of different lengths mostly overlap. Larger rooms are busier, and
// often with meetings that would fit elsewhere, so that many chains are long.
pub fn crowded_campus(seed: Int) -> Calendar {
  var rng = random.new(seed), rooms: List<Room> = [flooded()], meetings = List<Meeting>()
  for seats in 1..=5 {
    var open = room("room{seats}", seats)
    if rng.chance(0.7) { open.equipment.push("video") }
    if open.equipment.has("video") and rng.chance(0.3) {
      hour = rng.below(4)
      open.outages.push(Outage { equipment: "video", when: hours(hour, hour + 1) })
    }

    rooms.push(open)
  }

  for place in rooms {
    var start = 0
    while start < 4 {
      end = start + 1 + rng.below(2)
      if rng.chance(if place.seats == 1 { 0.2 } else { 0.85 }) {
        people = if place.closed {
          2 + rng.below(4)
        } else {
          max(place.seats - 1 - rng.below(2), 1)
        }

        var booked = meeting("m{meetings.size}", place.name, people, start, end)
        if rng.chance(0.15) { booked.needs.push("video") }
        meetings.push(booked)
      }

      start = end
    }
  }

  Calendar { rooms, meetings }
}

// Two closed rooms' meetings compete for three large rooms. The short meetings fill the gaps first,
// and so are often in the long ones' way once they've been rehoused.
pub fn contested_campus(seed: Int) -> Calendar {
  var rng = random.new(seed), meetings = List<Meeting>()
  small = [room("room1", 1), room("room2", 2)]
  large = [room("room3", 4), room("room4", 4), room("room5", 4)]
  for hour in 0..4 {
    is_quiet = hour % 2 == 0
    people = if is_quiet { 4 } else { 1 + rng.below(4) }
    if is_quiet or rng.chance(0.3) {
      meetings.push(meeting("short{hour}", "damp", people, hour, hour + 1))
    }

    if is_quiet {
      meetings.push(meeting("long{hour}", "flooded", 4, hour, hour + 2))
    }

    for place in large {
      if rng.chance(if is_quiet { 0.25 } else { 0.95 }) {
        meetings.push(meeting("m{meetings.size}", place.name, 1 + rng.below(3), hour, hour + 1))
      }
    }
  }

  Calendar { rooms: [flooded(), flooded("damp")] + small + large, meetings }
}

// More meetings are flooded out than the open rooms have gaps for. The long ones fit in few of the
// gaps, which the short ones often get first. Many rooms tie.
pub fn patchy_campus(seed: Int) -> Calendar {
  var rng = random.new(seed), rooms = List<Room>(), meetings = List<Meeting>()
  for number in 1..=5 {
    var open = room("room{number}", 2 + rng.below(2))
    if rng.chance(0.6) { open.equipment.push("video") }
    for hour in [rng.below(5), 5 + rng.below(5)] {
      meetings.push(meeting("m{meetings.size}", open.name, 2, hour, hour + 1))
    }

    rooms.push(open)
  }

  for longest in [3, 2, 3, 2] {
    closed = flooded("flooded{rooms.size}")
    var start = rng.below(2)
    while start < 10 {
      end = start + max(longest - rng.below(2), 1)
      var booked = meeting("m{meetings.size}", closed.name, 1 + rng.below(3), start, end)
      if rng.chance(0.2) { booked.needs.push("video") }
      meetings.push(booked)
      start = end
    }

    rooms.push(closed)
  }

  Calendar { rooms, meetings }
}

// A day with a few gaps, and a few organizers who have most of the flooded meetings. Times are
// often off the quarter hour, and some fall outside office hours.
pub fn gappy_campus(seed: Int) -> Calendar {
  var rng = random.new(seed)
  var rooms: List<Room> = [flooded(), flooded("damp")]
  var meetings = List<Meeting>()
  for number in 1..=4 {
    var open = room("room{number}", 2 + rng.below(2))
    if rng.chance(0.6) {
      start = 540 + rng.below(400)
      open.equipment.push("video")
      open.outages.push(Outage { equipment: "video", when: minutes(start, start + 90) })
    }

    rooms.push(open)
  }

  for place in rooms {
    var start = 480 + 5 * rng.below(6)
    while start < 1050 {
      end = start + [30, 45, 60, 65, 90, 120][rng.below(6)]
      if rng.chance(if place.closed { 0.6 } else { 0.75 }) {
        id = "m{meetings.size}"
        var booked = Meeting {
          ..meeting(id, place.name, 2 + rng.below(2)),
          when: minutes(start, end),
        }

        if rng.chance(if place.closed { 0.8 } else { 0.1 }) {
          booked.organizer = "boss{rng.below(3)}"
        }

        if rng.chance(0.3) { booked.needs.push("video") }
        booked.fixed_time = rng.chance(0.1)
        meetings.push(booked)
      }

      start = end
    }
  }

  Calendar { rooms, meetings }
}

// Three large rooms reopen, each in the middle of a small meeting. The flooded meetings often need
// the time that those would leave, and the open rooms are busiest before then.
pub fn drying_campus(seed: Int) -> Calendar {
  var rng = random.new(seed), rooms = List<Room>(), meetings = List<Meeting>()
  for number in 1..=3 {
    rooms += [flooded("flooded{number}"), reopening("damp{number}", 5 + rng.below(2), 11)]
    start = 11 + rng.below(2)
    var late =
      meeting("late{number}", "flooded{number}", 4 + rng.below(3), start, start + 1 + rng.below(2))
    late.fixed_time = rng.chance(0.4)
    if rng.chance(0.3) { late.organizer = "early1" }
    meetings += [
      late,
      meeting("early{number}", "damp{number}", 2 + rng.below(2), 10, 12 + rng.below(2)),
    ]
  }

  for seats in 1..=4 {
    rooms.push(room("room{seats}", seats))
    for hour in 9..14 {
      if rng.chance(if hour == 10 and seats > 1 { 0.9 } else { 0.15 }) {
        meetings.push(
          meeting("m{meetings.size}", "room{seats}", 1 + rng.below(seats), hour, hour + 1)
        )
      }
    }
  }

  Calendar { rooms, meetings }
}

// Three rooms reopen around 10:00, in the middle of a meeting, and there's little else until noon.
// So an overrunning meeting's nearest time is often in the way of a flooded meeting.
pub fn overrun_campus(seed: Int) -> Calendar {
  var rng = random.new(seed), rooms = List<Room>(), meetings = List<Meeting>()
  for number in 1..=3 {
    reopens = 600 + 15 * rng.below(3)
    start = reopens + 15 * rng.below(3)
    rooms += [
      flooded("flooded{number}"),
      Room {
        ..reopening("room{number}", 3 + rng.below(2), 0),
        reopens: LocalTime { minute: reopens },
      },
    ]

    for (name, place, when) in [
      (
        "early",
        "room",
        minutes(reopens - 15 - 15 * rng.below(2), reopens + 15 + 15 * rng.below(3)),
      ),
      ("late", "flooded", minutes(start, start + 30 + 30 * rng.below(4))),
    ] {
      var booked = Meeting {
        ..meeting("{name}{number}", "{place}{number}", 2 + rng.below(3)),
        when,
      }

      booked.fixed_time = rng.chance(if name == "late" { 0.5 } else { 0.1 })
      if rng.chance(0.3) { booked.organizer = "boss" }
      meetings.push(booked)
    }

    if rng.chance(0.3) {
      meetings.push(meeting("m{number}", "room{number}", 2, 12, 13))
    }
  }

  rooms.push(room("room4", 2 + rng.below(3)))
  meetings.push(meeting("m4", "room4", 2, 9, 11 + rng.below(2)))
  Calendar { rooms, meetings }
}

pub type Closure = lasting | lifting

// Closures that are lifting end as one of the room's meetings starts, or soon after. They affect
// some of the rooms that were open, too.
pub fn with_closures(take calendar: Calendar, closure: Closure, seed: Int) -> Calendar {
  if closure is :lasting { return calendar }
  var rng = random.stream(seed, 2)
  for edit place in calendar.rooms {
    if not rng.chance(if place.closed { 0.7 } else { 0.4 }) { continue }
    starts = calendar.meetings.filter(it => it.room == place.name).map(it => it.when.start.minute)
    start = rng.choice(starts) else continue
    place.closed = true
    place.reopens = LocalTime { minute: start + [0, 1, 15, 60][rng.below(4)] }
  }

  calendar
}
