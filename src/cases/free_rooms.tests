// Whole reports that show who gets which free room.
import server/scenarios { CommandResult }
import ../campus { Outage }
import ../input { Input }
import ../samples { room }
import ./helpers { answer, between, booked, morning, run_on, wet }

with scenarios

test "a short meeting doesn't take a long one's only free room" {
  expect run_on(morning(), "--wait 1s") == CommandResult {
    stdout: """
      New rooms (2)
        standup   2027-01-11 09:00-09:30  ann  Wet1 -> Oak
        workshop  2027-01-11 09:00-11:00  bo   Wet2 -> Elm

      Rehoused 2 of 2 meetings.

      """,
  }
}

test "several meetings make way unasked, even when swaps are off" {
  var file = morning()
  file.meetings.insert(1, booked("huddle", "di", "Wet1", 4, "09:30", "10:00"))
  answer(edit file, :decline, ["ann", "di"])
  expect run_on(file, "--max-swaps 0") == CommandResult {
    stdout: """
      New rooms (3)
        standup   2027-01-11 09:00-09:30  ann  Wet1 -> Oak
        huddle    2027-01-11 09:30-10:00  di   Wet1 -> Oak
        workshop  2027-01-11 09:00-11:00  bo   Wet2 -> Elm

      Rehoused 3 of 3 meetings.

      """,
  }
}

test "making way comes before a swap that would be agreed to" {
  var file = morning()
  file.rooms.push(room("Nook", 2))
  file.meetings[2].people = 2
  answer(edit file, :agree, ["cy"])
  expect run_on(file, "--wait 1s") == CommandResult {
    stdout: """
      New rooms (2)
        standup   2027-01-11 09:00-09:30  ann  Wet1 -> Oak
        workshop  2027-01-11 09:00-11:00  bo   Wet2 -> Elm

      Rehoused 2 of 2 meetings.

      """,
  }
}

test "meetings that were left out are served in order, and each takes the smallest room it can" {
  var file = morning()
  file.rooms = [room("Yew", 10), room("Fir", 5), wet("Wet3"), wet("Wet4")] + file.rooms
  file.meetings.insert(1, booked("huddle", "di", "Wet3", 4, "09:00", "09:30"))
  file.meetings.insert(3, booked("training", "ed", "Wet4", 4, "09:00", "11:00"))
  file.meetings.push(booked("board", "flo", "Yew", 10, "10:00", "11:00"))
  expect run_on(file, "--wait 1s") == CommandResult {
    stdout: """
      New rooms (4)
        standup   2027-01-11 09:00-09:30  ann  Wet1 -> Oak
        huddle    2027-01-11 09:00-09:30  di   Wet3 -> Yew
        workshop  2027-01-11 09:00-11:00  bo   Wet2 -> Elm
        training  2027-01-11 09:00-11:00  ed   Wet4 -> Fir

      Rehoused 4 of 4 meetings.

      """,
  }
}

test "a meeting doesn't make way if it would lose its equipment for a minute" {
  var file = morning()
  for at in [2, 3] { file.rooms[at].equipment.push("video") }
  file.rooms[3].outages.push(Outage { equipment: "video", when: between("09:29", "09:45") })
  file.meetings[0].needs.push("video")
  expect run_on(file, "--wait 1s") == CommandResult {
    exit_code: 1,
    stdout: """
      New rooms (1)
        standup  2027-01-11 09:00-09:30  ann  Wet1 -> Elm

      Still without a place (1)
        workshop  2027-01-11 09:00-11:00  bo  Wet2  every room that suits it is taken

      Rehoused 1 of 2 meetings.

      """,
  }
}

test "nobody makes way if one of them has nowhere else to go" {
  var file = morning()
  file.meetings.insert(1, booked("huddle", "di", "Wet1", 4, "09:30", "10:01"))
  expect run_on(file, "--wait 1s") == CommandResult {
    exit_code: 1,
    stdout: """
      New rooms (2)
        standup  2027-01-11 09:00-09:30  ann  Wet1 -> Elm
        huddle   2027-01-11 09:30-10:01  di   Wet1 -> Elm

      Still without a place (1)
        workshop  2027-01-11 09:00-11:00  bo  Wet2  every room that suits it is taken

      Rehoused 2 of 3 meetings.

      """,
  }
}

test "once a meeting's new room is confirmed, moving it again is a swap" {
  var file = morning()
  file.rooms.push(room("Nook", 2))
  file.meetings.push(booked("chat", "di", "Elm", 2, "10:00", "10:30"))
  answer(edit file, :decline, ["ann"])
  answer(edit file, :agree, ["di"])
  expect run_on(file, "--wait 1s") == CommandResult {
    exit_code: 1,
    stdout: """
      New rooms (1)
        standup  2027-01-11 09:00-09:30  ann  Wet1 -> Elm

      Declined swaps (1)
        standup  2027-01-11 09:00-09:30  ann  Elm -> Oak  for workshop  said no

      Still without a place (1)
        workshop  2027-01-11 09:00-11:00  bo  Wet2  the swaps that would free a room were refused

      Rehoused 1 of 2 meetings.

      """,
  }
}

test "a meeting that runs past midnight needs its room until its last minute" {
  var file = Input {
    rooms: [wet("Wet"), room("Elm", 6), room("Oak", 8)],
    meetings: [
      booked("launch", "ann", "Wet", 4, "22:00", "23:59"),
      booked("sync", "bo", "Elm", 4, "05:59", "07:00", day: 12),
      booked("call", "cy", "Oak", 4, "06:00", "07:00", day: 12),
    ],
  }

  file.meetings[0].when.end = between("05:00", "06:00", day: 12).end
  expect run_on(file, "--wait 1s") == CommandResult {
    stdout: """
      New rooms (1)
        launch  2027-01-11 22:00 to 2027-01-12 06:00  ann  Wet -> Oak

      Rehoused 1 of 1 meeting.

      """,
  }
}
