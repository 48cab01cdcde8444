// Whole reports that show which chains are tried, and when a meeting is given up.
import server/scenarios { CommandResult }
import ../input { Input }
import ../samples { room }
import ./helpers { answer, booked, run_on, wet }

with scenarios

test "a chain may move three other meetings, but not four" {
  var file = Input {
    rooms: [
      wet("Wet", 20),
      room("Hall", 16),
      room("Oak", 12),
      room("Elm", 8),
      room("Nook", 4),
      room("Den", 2),
    ],
    meetings: [
      booked("board", "ann", "Wet", 16, "10:00", "11:00"),
      booked("sales", "bo", "Hall", 12, "10:00", "11:00"),
      booked("design", "cy", "Oak", 8, "10:00", "11:00"),
      booked("chat", "di", "Elm", 4, "10:00", "11:00"),
      booked("gala", "ann", "Wet", 16, "10:00", "11:00", day: 12),
      booked("audit", "bo", "Hall", 12, "10:00", "11:00", day: 12),
      booked("retro", "cy", "Oak", 8, "10:00", "11:00", day: 12),
      booked("sync", "di", "Elm", 4, "10:00", "11:00", day: 12),
      booked("call", "ed", "Nook", 2, "10:00", "11:00", day: 12),
    ],
  }

  answer(edit file, :agree, ["bo", "cy", "di", "ed"])
  expect run_on(file, "--wait 1s") == CommandResult {
    exit_code: 1,
    stdout: """
      New rooms (1)
        board  2027-01-11 10:00-11:00  ann  Wet -> Hall

      Moved by agreement (3)
        sales   2027-01-11 10:00-11:00  bo  Hall -> Oak
        design  2027-01-11 10:00-11:00  cy  Oak -> Elm
        chat    2027-01-11 10:00-11:00  di  Elm -> Nook

      Still without a place (1)
        gala  2027-01-12 10:00-11:00  ann  Wet  every room that suits it is taken

      Rehoused 1 of 2 meetings.

      """,
  }
}

test "a yes that comes too late is silence, and a longer chain is tried" {
  var file = Input {
    rooms: [wet("Wet"), room("Hall", 12), room("Oak", 8), room("Elm", 6), room("Nook", 2)],
    meetings: [
      booked("board", "ann", "Wet", 8, "10:00", "11:00"),
      booked("chat", "bo", "Oak", 2, "10:00", "11:00"),
      booked("sales", "cy", "Hall", 6, "10:00", "11:00"),
      booked("call", "di", "Elm", 2, "10:00", "11:00"),
    ],
  }

  answer(edit file, :agree, ["bo"], 5s)
  answer(edit file, :agree, ["cy", "di"])
  expect run_on(file, "--wait 1s") == CommandResult {
    stdout: """
      New rooms (1)
        board  2027-01-11 10:00-11:00  ann  Wet -> Hall

      Moved by agreement (2)
        sales  2027-01-11 10:00-11:00  cy  Hall -> Elm
        call   2027-01-11 10:00-11:00  di  Elm -> Nook

      Declined swaps (1)
        chat  2027-01-11 10:00-11:00  bo  Oak -> Nook  for board  didn't answer

      Rehoused 1 of 1 meeting.

      """,
  }
}

test "a meeting is given up if its holds are over before the service replies" {
  var file = Input {
    rooms: [wet("Wet"), room("Elm", 8)],
    meetings: [booked("board", "ann", "Wet", 4, "10:00", "11:00")],
  }

  file.stand_in.delay_ms = 100ms
  file.stand_in.hold_ms = 1ms
  expect run_on(file, "--wait 1s") == CommandResult {
    exit_code: 1,
    stdout: """
      Still without a place (1)
        board  2027-01-11 10:00-11:00  ann  Wet  its holds kept expiring

      Rehoused 0 of 1 meeting.

      """,
  }
}
