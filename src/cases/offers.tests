// Whole reports that show which other times are offered.
import json
import server/scenarios { CommandResult }
import ../campus { Outage }
import ../input { Input }
import ../samples { room }
import ../times { Hours }
import ./helpers { answer, between, booked, run_on, wet }

with scenarios

test "a meeting gets another time if one is within --max-shift" {
  var file = Input {
    rooms: [wet("Wet", 12), room("Elm", 6)],
    meetings: [
      booked("board", "ann", "Wet", 6, "10:00", "11:00"),
      booked("sales", "cy", "Elm", 6, "09:00", "12:00"),
      booked("retro", "bo", "Wet", 6, "10:00", "11:00", day: 12),
      booked("audit", "cy", "Elm", 6, "09:00", "12:01", day: 12),
      booked("standup", "di", "Wet", 4, "14:00", "14:30"),
    ],
  }

  answer(edit file, :agree, ["ann", "bo", "di"])
  expect run_on(file, "--wait 1s --max-shift 2h") == CommandResult {
    exit_code: 1,
    stdout: """
      New rooms (1)
        standup  2027-01-11 14:00-14:30  di  Wet -> Elm

      New times (1)
        board  2027-01-11 10:00-11:00  ann  Wet -> Elm  at 12:00-13:00

      Still without a place (1)
        retro  2027-01-12 10:00-11:00  bo  Wet  every room that suits it is taken

      Rehoused 2 of 3 meetings, 1 at a new time.

      """,
  }
}

test "the nearest time wins, then the later, and then the smallest room" {
  var file = Input {
    rooms: [wet("Wet", 12), room("Oak", 8), room("Elm", 6)],
    meetings: [
      booked("board", "ann", "Wet", 6, "11:00", "12:00"),
      booked("sales", "cy", "Elm", 6, "11:00", "12:00"),
      booked("audit", "di", "Oak", 8, "11:00", "12:00"),
      booked("retro", "bo", "Wet", 6, "11:05", "12:05", day: 12),
      booked("hiring", "cy", "Elm", 6, "11:00", "12:00", day: 12),
      booked("budget", "di", "Oak", 8, "11:45", "13:00", day: 12),
    ],
  }

  answer(edit file, :agree, ["ann", "bo"])
  expect run_on(file, "--wait 1s --max-shift 1h") == CommandResult {
    stdout: """
      New times (2)
        board  2027-01-11 11:00-12:00  ann  Wet -> Elm  at 12:00-13:00
        retro  2027-01-12 11:05-12:05  bo   Wet -> Oak  at 10:35-11:35

      Rehoused 2 of 2 meetings, 2 at a new time.

      """,
  }
}

test "a no or silence gets no second offer, and a fixed time gets none" {
  var file = Input {
    rooms: [wet("Wet", 12), room("Elm", 6)],
    meetings: [
      booked("board", "ann", "Wet", 6, "09:00", "10:00"),
      booked("retro", "bo", "Wet", 6, "12:00", "13:00"),
      booked("exam", "di", "Wet", 6, "15:00", "16:00"),
      booked("sales", "cy", "Elm", 6, "09:00", "10:00"),
      booked("audit", "cy", "Elm", 6, "12:00", "13:00"),
      booked("budget", "cy", "Elm", 6, "15:00", "16:00"),
    ],
  }

  file.meetings[2].fixed_time = true
  answer(edit file, :decline, ["bo"])
  answer(edit file, :agree, ["di", "cy"])
  expect run_on(file, "--wait 1s --max-shift 1h") == CommandResult {
    exit_code: 1,
    stdout: """
      Declined times (2)
        board  2027-01-11 09:00-10:00  ann  Wet -> Elm  at 10:00-11:00  didn't answer
        retro  2027-01-11 12:00-13:00  bo   Wet -> Elm  at 13:00-14:00  said no

      Still without a place (3)
        board  2027-01-11 09:00-10:00  ann  Wet  another time was refused
        retro  2027-01-11 12:00-13:00  bo   Wet  another time was refused
        exam   2027-01-11 15:00-16:00  di   Wet  every room that suits it is taken

      Rehoused 0 of 3 meetings.

      """,
  }
}

test "no time is offered while a chain could still use its room" {
  var file = Input {
    rooms: [wet("Wet", 12), room("Nook", 2), room("Oak", 6), room("Fir", 8), room("Yew", 10)],
    meetings: [
      booked("retro", "ann", "Wet", 6, "09:00", "10:00"),
      booked("board", "bo", "Wet", 8, "10:00", "11:00"),
      booked("audit", "flo", "Oak", 6, "09:00", "10:00"),
      booked("budget", "gus", "Fir", 8, "09:00", "10:00"),
      booked("launch", "hal", "Yew", 10, "09:00", "10:00"),
      booked("chat", "cy", "Fir", 2, "10:00", "11:00"),
      booked("sales", "di", "Yew", 6, "10:00", "11:00"),
    ],
  }

  answer(edit file, :agree, ["ann", "bo", "di"])
  answer(edit file, :decline, ["cy"], 300ms)
  expect run_on(file, "--wait 1s --max-shift 2h") == CommandResult {
    stdout: """
      New rooms (1)
        board  2027-01-11 10:00-11:00  bo  Wet -> Yew

      New times (1)
        retro  2027-01-11 09:00-10:00  ann  Wet -> Oak  at 11:00-12:00

      Moved by agreement (1)
        sales  2027-01-11 10:00-11:00  di  Yew -> Oak

      Declined swaps (1)
        chat  2027-01-11 10:00-11:00  cy  Fir -> Nook  for board  said no

      Rehoused 2 of 2 meetings, 1 at a new time.

      """,
  }
}

test "a time that one meeting declines is offered to the next" {
  var file = Input {
    rooms: [wet("Wet1", 12), wet("Wet2", 12), room("Elm", 6)],
    meetings: [
      booked("board", "ann", "Wet1", 6, "09:00", "10:00"),
      booked("retro", "bo", "Wet2", 6, "09:00", "10:00"),
      booked("sales", "cy", "Elm", 6, "09:00", "10:00"),
    ],
  }

  answer(edit file, :decline, ["ann"], 200ms)
  answer(edit file, :agree, ["bo"])
  expect run_on(file, "--wait 1s --max-shift 1h") == CommandResult {
    exit_code: 1,
    stdout: """
      New times (1)
        retro  2027-01-11 09:00-10:00  bo  Wet2 -> Elm  at 10:00-11:00

      Declined times (1)
        board  2027-01-11 09:00-10:00  ann  Wet1 -> Elm  at 10:00-11:00  said no

      Still without a place (1)
        board  2027-01-11 09:00-10:00  ann  Wet1  another time was refused

      Rehoused 1 of 2 meetings, 1 at a new time.

      """,
  }
}

test "a new time keeps to the file's hours, and avoids outages" {
  var file = Input {
    rooms: [wet("Wet", 12), room("Elm", 6)],
    meetings: [
      booked("call", "ann", "Wet", 6, "09:00", "10:00"),
      booked("demo", "bo", "Wet", 6, "15:00", "16:00"),
      booked("sales", "cy", "Elm", 6, "15:00", "16:00"),
    ],
  }

  file.hours = json.decode<Hours>(`{"start": "08:00", "end": "16:30"}`)
  file.rooms[1].equipment.push("video")
  file.rooms[1].outages.push(Outage { equipment: "video", when: between("09:00", "10:01") })
  file.rooms[1].outages.push(Outage { equipment: "video", when: between("14:29", "15:00") })
  file.meetings[0].needs.push("video")
  file.meetings[1].needs.push("video")
  answer(edit file, :agree, ["ann", "bo"])
  expect run_on(file, "--wait 1s --max-shift 2h") == CommandResult {
    stdout: """
      New times (2)
        call  2027-01-11 09:00-10:00  ann  Wet -> Elm  at 08:00-09:00
        demo  2027-01-11 15:00-16:00  bo   Wet -> Elm  at 13:15-14:15

      Rehoused 2 of 2 meetings, 2 at a new time.

      """,
  }
}

test "a new time avoids the organizer's other meetings and open offers" {
  var file = Input {
    rooms: [wet("Wet", 12), room("Nook", 2), room("Elm", 6), room("Oak", 8)],
    meetings: [
      booked("board", "ann", "Wet", 6, "09:00", "10:00"),
      booked("retro", "ann", "Wet", 6, "10:00", "11:00"),
      booked("chat", "ann", "Nook", 2, "11:00", "11:30"),
      booked("sales", "cy", "Elm", 6, "09:00", "11:00"),
      booked("audit", "di", "Oak", 8, "09:00", "11:00"),
    ],
  }

  answer(edit file, :agree, ["ann"], 200ms)
  expect run_on(file, "--wait 1s --max-shift 3h") == CommandResult {
    stdout: """
      New times (2)
        board  2027-01-11 09:00-10:00  ann  Wet -> Elm  at 11:30-12:30
        retro  2027-01-11 10:00-11:00  ann  Wet -> Elm  at 12:30-13:30

      Rehoused 2 of 2 meetings, 2 at a new time.

      """,
  }
}
