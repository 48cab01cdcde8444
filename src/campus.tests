import ./samples { flooded, hours, meeting, minutes, reopening, room }

test "a room has to be open and seat everyone" {
  expect room("oak", 6).suits(meeting("a", "flooded", 6))
  expect not room("oak", 5).suits(meeting("a", "flooded", 6))
  expect not flooded().suits(meeting("a", "oak", 6))
}

test "equipment has to work for the entire meeting" {
  talk = Meeting { ..meeting("a", "flooded", 2, 9, 12), needs: ["screen", "video"] }
  studio = Room { ..room("oak", 2), equipment: ["video", "piano", "screen"] }
  expect studio.suits(talk)
  expect not Room { ..studio, equipment: ["video"] }.suits(talk)

  for (equipment, when, is_usable) in [
    ("video", hours(8, 9), true),
    ("video", hours(8, 10), false),
    ("video", hours(10, 11), false),
    ("screen", hours(11, 13), false),
    ("screen", hours(12, 13), true),
    ("piano", hours(9, 12), true),
  ] {
    expect Room { ..studio, outages: [Outage { equipment, when }] }.suits(talk) == is_usable
  }
}

test "a room is closed for a meeting that starts even a minute before it reopens" {
  damp = reopening("damp", 4, 10)
  for (start, is_open) in [(-5000, false), (540, false), (599, false), (600, true), (5000, true)] {
    talk = Meeting { ..meeting("a", "damp", 2), when: minutes(start, start + 60) }
    expect damp.suits(talk) == is_open
    expect Calendar { rooms: [damp], meetings: [talk] }.stranded().is_empty() == is_open
  }
}
