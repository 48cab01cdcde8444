// Whole reports for campuses where a room reopens.
import server/scenarios { CommandResult }
import ../campus { Meeting, Room }
import ../input { Input }
import ../samples { room }
import ./helpers { answer, booked, run_on, wet, wet_until }

with scenarios

// Damp reopens in the middle of early, and is the only room that board or the exam could have.
fn board_and_exam() -> Input {
  var file = Input {
    rooms: [wet("Wet"), wet_until("Damp", 8, "11:00"), room("Nook", 2)],
    meetings: [
      booked("board", "ann", "Wet", 4, "10:00", "11:00"),
      Meeting { ..booked("exam", "bo", "Wet", 4, "11:00", "12:00"), fixed_time: true },
      booked("early", "cy", "Damp", 2, "10:45", "11:30"),
      booked("chat", "di", "Nook", 2, "10:30", "11:30"),
    ],
  }

  answer(edit file, :agree, ["ann", "cy"])
  file
}

// Board can keep its time in Damp, once early has left.
fn early_and_board(take first: Room) -> Input {
  var file = Input {
    rooms: [first, wet_until("Damp", 8, "10:00"), room("Oak", 12)],
    meetings: [
      booked("early", "ann", "Damp", 4, "09:45", "11:00"),
      booked("board", "bo", "Wet", 4, "10:00", "11:00"),
      booked("talk", "cy", "Oak", 12, "09:00", "11:00"),
    ],
  }

  answer(edit file, :agree, ["ann", "bo"])
  file
}

test "meetings that start once their room has reopened stay, and aren't counted" {
  board = booked("board", "ann", "Wet", 6, "10:00", "11:00")
  file = Input {
    rooms: [wet_until("Wet", 12, "09:00", day: 12), room("Elm", 6)],
    meetings: [
      board,
      booked("retro", "bo", "Wet", 6, "09:00", "10:00", day: 12),
      booked("launch", "cy", "Wet", 12, "14:00", "15:00", day: 12),
    ],
  }

  expect run_on(file, "--wait 1s") == CommandResult {
    stdout: """
      New rooms (1)
        board  2027-01-11 10:00-11:00  ann  Wet -> Elm

      Rehoused 1 of 1 meeting.

      """,
  }

  expect run_on(Input { rooms: [wet_until("Wet", 12, "08:00")], meetings: [board] }, "--wait 1s")
    == CommandResult { stdout: "Rehoused 0 of 0 meetings.\n" }
}

test "a room is free from the moment that it reopens, and takes its usual turn" {
  file = Input {
    rooms: [wet("Wet", 12), room("Oak", 8), wet_until("Damp", 6, "12:00")],
    meetings: [
      booked("board", "ann", "Wet", 6, "09:00", "10:00"),
      booked("retro", "bo", "Wet", 6, "12:00", "13:00"),
    ],
  }

  expect run_on(file, "--wait 1s") == CommandResult {
    stdout: """
      New rooms (2)
        board  2027-01-11 09:00-10:00  ann  Wet -> Oak
        retro  2027-01-11 12:00-13:00  bo   Wet -> Damp

      Rehoused 2 of 2 meetings.

      """,
  }
}

test "a swap into or out of a room that has reopened needs a yes like any other" {
  oak = each(room("Oak", 8), wet_until("Oak", 8, "10:00", day: 12))
  var file = Input {
    rooms: [wet("Wet", 12), oak, wet_until("Damp", 4, "09:00", day: 12)],
    meetings: [
      booked("board", "ann", "Wet", 8, "10:00", "11:00", day: 12),
      booked("chat", "cy", "Oak", 2, "10:00", "11:00", day: 12),
    ],
  }

  answer(edit file, :agree, ["cy"])
  expect run_on(file, "--wait 1s") == CommandResult {
    stdout: """
      New rooms (1)
        board  2027-01-12 10:00-11:00  ann  Wet -> Oak

      Moved by agreement (1)
        chat  2027-01-12 10:00-11:00  cy  Oak -> Damp

      Rehoused 1 of 1 meeting.

      """,
  }

  answer(edit file, :decline, ["cy"])
  expect run_on(file, "--wait 1s") == CommandResult {
    exit_code: 1,
    stdout: """
      Declined swaps (1)
        chat  2027-01-12 10:00-11:00  cy  Oak -> Damp  for board  said no

      Still without a place (1)
        board  2027-01-12 10:00-11:00  ann  Wet  the swaps that would free a room were refused

      Rehoused 0 of 1 meeting.

      """,
  }
}

test "a new time may be in a room that has reopened by then" {
  var file = Input {
    rooms: [wet("Wet", 12), wet_until("Damp", 6, "11:00")],
    meetings: [
      booked("board", "ann", "Wet", 6, "09:00", "10:00"),
      booked("sales", "cy", "Damp", 6, "11:00", "11:30"),
    ],
  }

  answer(edit file, :agree, ["ann"])
  expect run_on(file, "--wait 1s --max-shift 3h") == CommandResult {
    stdout: """
      New times (1)
        board  2027-01-11 09:00-10:00  ann  Wet -> Damp  at 11:30-12:30

      Rehoused 1 of 1 meeting, 1 at a new time.

      """,
  }
}

test "a meeting may get a later time in its own room, and reasons go by its own time" {
  var file = Input {
    rooms: [wet_until("Wet", 12, "12:10"), room("Elm", 6)],
    meetings: [
      booked("exam", "di", "Wet", 12, "09:00", "10:00"),
      booked("board", "ann", "Wet", 10, "10:00", "11:00"),
    ],
  }

  file.meetings[0].fixed_time = true
  answer(edit file, :agree, ["ann"])
  expect run_on(file, "--wait 1s --max-shift 3h") == CommandResult {
    exit_code: 1,
    stdout: """
      New times (1)
        board  2027-01-11 10:00-11:00  ann  Wet -> Wet  at 12:15-13:15

      Still without a place (1)
        exam  2027-01-11 09:00-10:00  di  Wet  no open room has the seats and equipment

      Rehoused 1 of 2 meetings, 1 at a new time.

      """,
  }
}

test "the time that an overrunning meeting leaves is shared out with the other free rooms" {
  file = Input {
    rooms: [wet("Wet"), wet("Gone"), wet_until("Damp", 8, "10:00"), room("Oak", 12)],
    meetings: [
      booked("early", "ann", "Damp", 4, "09:00", "10:30"),
      booked("long", "bo", "Wet", 4, "10:00", "12:00"),
      booked("short", "cy", "Gone", 4, "11:00", "12:00"),
    ],
  }

  expect run_on(file, "--wait 1s") == CommandResult {
    stdout: """
      New rooms (3)
        early  2027-01-11 09:00-10:30  ann  Damp -> Oak
        long   2027-01-11 10:00-12:00  bo   Wet -> Damp
        short  2027-01-11 11:00-12:00  cy   Gone -> Oak

      Rehoused 3 of 3 meetings.

      """,
  }
}

test "no offer takes a room that an overrunning meeting is about to free for another" {
  expect run_on(board_and_exam(), "--wait 1s --max-shift 2h") == CommandResult {
    stdout: """
      New rooms (1)
        exam  2027-01-11 11:00-12:00  bo  Wet -> Damp

      New times (2)
        board  2027-01-11 10:00-11:00  ann  Wet -> Damp   at 12:00-13:00
        early  2027-01-11 10:45-11:30  cy   Damp -> Nook  at 11:30-12:15

      Rehoused 3 of 3 meetings, 2 at a new time.

      """,
  }
}

test "once an overrunning meeting has declined, the time after it is offered to others" {
  var file = board_and_exam()
  answer(edit file, :decline, ["cy"])
  expect run_on(file, "--wait 1s --max-shift 2h") == CommandResult {
    exit_code: 1,
    stdout: """
      New times (1)
        board  2027-01-11 10:00-11:00  ann  Wet -> Damp  at 11:30-12:30

      Declined times (1)
        early  2027-01-11 10:45-11:30  cy  Damp -> Nook  at 11:30-12:15  said no

      Still without a place (2)
        exam   2027-01-11 11:00-12:00  bo  Wet   every room that suits it is taken
        early  2027-01-11 10:45-11:30  cy  Damp  another time was refused

      Rehoused 1 of 3 meetings, 1 at a new time.

      """,
  }
}

test "a meeting keeps its time if an overrunning meeting's yes frees a room for it" {
  var file = early_and_board(wet("Wet"))
  answer(edit file, :agree, ["bo"], 500ms)
  expect run_on(file, "--wait 1s --max-shift 2h") == CommandResult {
    stdout: """
      New rooms (1)
        board  2027-01-11 10:00-11:00  bo  Wet -> Damp

      New times (1)
        early  2027-01-11 09:45-11:00  ann  Damp -> Damp  at 11:00-12:15

      Rehoused 2 of 2 meetings, 1 at a new time.

      """,
  }
}

test "an overrunning meeting keeps its time if an earlier one's yes frees a room for it" {
  file = early_and_board(wet_until("Wet", 8, "10:30"))
  expect run_on(file, "--wait 1s --max-shift 2h") == CommandResult {
    stdout: """
      New rooms (1)
        board  2027-01-11 10:00-11:00  bo  Wet -> Damp

      New times (1)
        early  2027-01-11 09:45-11:00  ann  Damp -> Wet  at 11:00-12:15

      Rehoused 2 of 2 meetings, 1 at a new time.

      """,
  }
}

test "an overrunning meeting's new time keeps clear of the time that it frees, if it can" {
  var file = Input {
    rooms: [wet("Wet"), wet_until("Damp", 8, "10:15")],
    meetings: [
      booked("early", "ann", "Damp", 4, "10:00", "10:30"),
      Meeting { ..booked("exam", "bo", "Wet", 4, "10:15", "10:45"), fixed_time: true },
    ],
  }

  answer(edit file, :agree, ["ann"])
  expect run_on(file, "--wait 1s --max-shift 30m") == CommandResult {
    exit_code: 1,
    stdout: """
      New times (1)
        early  2027-01-11 10:00-10:30  ann  Damp -> Damp  at 10:30-11:00

      Still without a place (1)
        exam  2027-01-11 10:15-10:45  bo  Wet  every room that suits it is taken

      Rehoused 1 of 2 meetings, 1 at a new time.

      """,
  }

  expect run_on(file, "--wait 1s --max-shift 1h") == CommandResult {
    stdout: """
      New rooms (1)
        exam  2027-01-11 10:15-10:45  bo  Wet -> Damp

      New times (1)
        early  2027-01-11 10:00-10:30  ann  Damp -> Damp  at 10:45-11:15

      Rehoused 2 of 2 meetings, 1 at a new time.

      """,
  }
}

test "an overrunning meeting's new time keeps clear of the time that another one may free" {
  damp = Room { ..wet_until("Damp", 6, "10:15"), equipment: ["screen"] }
  exam = booked("exam", "bo", "Gone", 4, "10:15", "10:45")
  var file = Input {
    rooms: [wet("Gone"), wet_until("Wet", 8, "10:15"), damp],
    meetings: [
      booked("sync", "ann", "Wet", 4, "10:00", "10:30"),
      booked("early", "cy", "Damp", 4, "10:00", "10:30"),
      Meeting { ..exam, needs: ["screen"], fixed_time: true },
    ],
  }

  answer(edit file, :agree, ["ann", "cy"])
  expect run_on(file, "--wait 1s --max-shift 1h") == CommandResult {
    stdout: """
      New rooms (1)
        exam  2027-01-11 10:15-10:45  bo  Gone -> Damp

      New times (2)
        sync   2027-01-11 10:00-10:30  ann  Wet -> Wet    at 10:30-11:00
        early  2027-01-11 10:00-10:30  cy   Damp -> Damp  at 10:45-11:15

      Rehoused 3 of 3 meetings, 2 at a new time.

      """,
  }
}

test "the time that a yes frees is used as a free room or in a chain, as --max-swaps allows" {
  var file = early_and_board(wet("Wet"))
  expect run_on(file, "--max-shift 2h --max-swaps 0").stdout
    .ends_with("Rehoused 2 of 2 meetings, 1 at a new time.\n")

  // Now board fits only in Oak, whose talk can make way for it.
  file.meetings[1].people = 12
  file.meetings[2] = booked("talk", "bo", "Oak", 4, "10:00", "11:00")
  expect run_on(file, "--max-shift 2h --max-swaps 1").stdout
    .ends_with("Rehoused 2 of 2 meetings, 1 at a new time.\n")
}

test "a meeting that made way for an overrunning one moves first too, if it would lose its place" {
  file = Input {
    rooms: [
      wet("Wet1"),
      wet("Wet2"),
      wet("Wet3"),
      room("Ash", 4),
      room("Elm", 5),
      room("Fir", 6),
      wet_until("Damp", 6, "10:00"),
      room("Oak", 7),
    ],
    meetings: [
      booked("board", "ann", "Wet1", 6, "09:00", "11:00"),
      booked("retro", "bo", "Wet2", 6, "10:00", "12:00"),
      booked("audit", "cy", "Wet3", 5, "09:00", "12:00"),
      booked("sync", "di", "Wet2", 4, "09:00", "10:00"),
      booked("early", "ed", "Damp", 4, "09:00", "13:00"),
      booked("sales", "flo", "Elm", 5, "09:00", "10:00"),
    ],
  }

  expect run_on(file, "--wait 1s") == CommandResult {
    exit_code: 1,
    stdout: """
      New rooms (4)
        board  2027-01-11 09:00-11:00  ann  Wet1 -> Fir
        retro  2027-01-11 10:00-12:00  bo   Wet2 -> Damp
        sync   2027-01-11 09:00-10:00  di   Wet2 -> Oak
        early  2027-01-11 09:00-13:00  ed   Damp -> Ash

      Still without a place (1)
        audit  2027-01-11 09:00-12:00  cy  Wet3  every room that suits it is taken

      Rehoused 4 of 5 meetings.

      """,
  }
}

test "a refused chain that had an overrunning meeting in it is that meeting's reason too" {
  var file = Input {
    rooms: [wet("Wet", 12), wet_until("Damp", 12, "11:00"), room("Oak", 4), room("Nook", 2)],
    meetings: [
      booked("exam", "ann", "Wet", 12, "11:00", "12:00"),
      booked("early", "bo", "Damp", 4, "10:00", "12:00"),
      booked("chat", "cy", "Oak", 2, "10:00", "11:00"),
    ],
  }

  answer(edit file, :decline, ["cy"])
  expect run_on(file, "--wait 1s") == CommandResult {
    exit_code: 1,
    stdout: """
      Declined swaps (1)
        chat  2027-01-11 10:00-11:00  cy  Oak -> Nook  for exam  said no

      Still without a place (2)
        exam   2027-01-11 11:00-12:00  ann  Wet   the swaps that would free a room were refused
        early  2027-01-11 10:00-12:00  bo   Damp  the swaps that would free a room were refused

      Rehoused 0 of 2 meetings.

      """,
  }
}

test "a meeting that declined another time still gets the room that an overrunning one leaves" {
  var file = Input {
    rooms: [wet_until("Wet", 20, "11:30"), wet_until("Damp", 12, "11:00"), room("Oak", 4)],
    meetings: [
      booked("board", "ann", "Wet", 12, "11:00", "12:00"),
      booked("early", "bo", "Damp", 4, "10:00", "12:00"),
      booked("sales", "cy", "Oak", 4, "09:00", "11:00"),
    ],
  }

  answer(edit file, :decline, ["ann"])
  answer(edit file, :agree, ["bo"])
  expect run_on(file, "--wait 1s --max-shift 1h") == CommandResult {
    stdout: """
      New rooms (1)
        board  2027-01-11 11:00-12:00  ann  Wet -> Damp

      New times (1)
        early  2027-01-11 10:00-12:00  bo  Damp -> Oak  at 11:00-13:00

      Declined times (1)
        board  2027-01-11 11:00-12:00  ann  Wet -> Damp  at 12:00-13:00  said no

      Rehoused 2 of 2 meetings, 1 at a new time.

      """,
  }
}
