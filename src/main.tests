// These tests run the real main on a simulated machine.
import json
import unix
import server/scenarios { CommandResult, run_command, start_command, wait, write_file }
import ./campus { Meeting, Outage, Room }
import ./input { Input }
import ./samples { room }
import ./stand_in/organizers { Answer, Script }
import ./times { Hours, Span }

with scenarios

const example: [u8] = embed "../examples/small.json"

// The machine starts with one file, which is named "in".
fn with_file(contents: [u8], scene: fn()) {
  scenarios.run(main, autostart: false, files: [("in", contents)], scene)
}

fn with_example(scene: fn()) { with_file(example, scene) }

// Runs the example with one piece of it replaced.
fn run_changed(before: Str, after: Str) -> CommandResult {
  expect example.contains(before)
  write_file("changed", example.replace(before, after))
  run_command("changed")
}

test "the example has a free room, a chain, a no, a silence and a meeting that fits nowhere" {
  with_example(() => {
    expect run_command("in --wait 2s") == CommandResult {
      exit_code: 1,
      stdout: """
        New rooms (2)
          board    2027-01-11 09:00-10:00  ann  Atlantis -> Oak
          standup  2027-01-11 14:00-15:00  cy   Lagoon -> Nook

        Moved by agreement (2)
          design   2027-01-11 09:00-10:00  bo  Oak -> Elm
          pairing  2027-01-11 09:00-10:00  cy  Elm -> Nook

        Declined swaps (2)
          hiring  2027-01-11 11:00-12:00  eli  Oak -> Nook  for sales-call  said no
          budget  2027-01-11 13:00-14:00  fay  Oak -> Nook  for retro       didn't answer

        Still without a place (3)
          sales-call  2027-01-11 11:00-12:00  dee  Atlantis  the swaps that would free a room were refused
          retro       2027-01-11 13:00-14:00  ann  Lagoon    the swaps that would free a room were refused
          all-hands   2027-01-11 15:00-16:00  dee  Lagoon    no open room has the seats and equipment

        Rehoused 2 of 5 meetings.

        """,
    }
  })
}

test "a shorter wait or chain leaves the board without a room" {
  with_example(() => {
    for arguments in ["in --wait 1s", "in --max-swaps 1", "in --max-swaps 0"] {
      expect run_command(arguments).stdout.ends_with("Rehoused 1 of 5 meetings.\n")
    }
  })
}

test "it exits with 0 when no meeting is left in a closed room" {
  with_example(() => {
    expect run_changed(`"closed": true`, `"closed": false`)
      == CommandResult { stdout: "Rehoused 0 of 0 meetings.\n" }

    hall = `"rooms": [{"name": "Hall", "seats": 99, "equipment": ["video"]},`
    roomy = run_changed(`"rooms": [`, hall)
    expect roomy.exit_code == 0 and roomy.stdout.ends_with("Rehoused 5 of 5 meetings.\n")
  })
}

test "an organizer who isn't listed stays silent" {
  with_example(() => {
    printed = run_changed(`"cy": {"answer": "agree", "after_ms": 200},`, "").stdout
    expect printed.lines().any(line => line.contains("pairing") and line.ends_with("didn't answer"))
    expect not printed.contains("Moved by agreement")
  })
}

fn refusal(exit_code: u8, message: Str) -> CommandResult {
  CommandResult { exit_code, stderr: "mover: {message}\n" }
}

test "bad input exits with 2" {
  with_example(() => {
    expect run_command("x") == refusal(2, "\"x\": no such file or folder")
    expect run_changed(`"room": "Elm"`, `"room": "Oak"`)
      == refusal(2, "meeting pairing overlaps another in room Oak")
    expect run_changed(`"fay": `, `"faye": `)
      == refusal(2, "there is an answer for faye, who organizes no meeting")
    expect run_changed(`"room": "Elm"`, `"room": "Ash"`)
      == refusal(2, "meeting pairing is in Ash, which isn't a room")
    expect run_changed(`"delay_ms": 20`, `"delay_ms": -1`).exit_code == 2
    expect run_changed(`"hold_ms": 1000`, `"hold_ms": -1`).exit_code == 2
    expect run_changed(`"after_ms": 200`, `"after_ms": -1`).exit_code == 2
    expect run_command("in --wait 0s").exit_code == 2
    expect run_command("in --max-swaps 4").exit_code == 2
    expect run_command("in --max-shift=-1h").exit_code == 2
    expect run_command("in --max-shift soon").exit_code == 2
  })
}

test "a service that never answers in time exits with 3" {
  with_example(() => {
    expect run_changed(`"delay_ms": 20`, `"delay_ms": 6000`)
      == refusal(3, "the calendars couldn't be read, so nothing was moved")
  })
}

test "Ctrl-C stops the waiting, and what was done is still reported" {
  with_example(() => {
    process = start_command("in --wait 1h")
    wait(10s)
    process.signal(:int)
    expect process.wait_for_exit(1s) == 130
    expect process.stdout().ends_with("The run was interrupted. Rehoused 2 of 5 meetings.\n")
    expect not process.stdout().contains("didn't answer")
  })
}

test "the report is printed however long the moves take to finish after a signal" {
  with_example(() => {
    slow = example.replace(`"delay_ms": 20`, `"delay_ms": 2000`)
    write_file("slow", slow.replace(`"hold_ms": 1000`, `"hold_ms": 30000`))
    process = start_command("slow --wait 1h")
    wait(7s)  // The board's chain has just begun to move.
    (signal, exit_code) = each((unix.SignalKind.int, 130), (:term, 143), (:hup, 129))
    process.signal(signal)
    expect process.wait_for_exit(1m) == exit_code
    expect process.stdout().contains("Atlantis -> Oak")
    expect process.stdout().ends_with("The run was interrupted. Rehoused 2 of 5 meetings.\n")
  })
}

fn between(start: Str, end: Str, day: Int = 11) -> Span {
  json.decode<Span>("\{\"start\": \"2027-01-{day} {start}\", \"end\": \"2027-01-{day} {end}\"}")
}

fn booked(
  id: Str,
  organizer: Str,
  place: Str,
  people: Int,
  start: Str,
  end: Str,
  day: Int = 11,
) -> Meeting {
  Meeting { id, organizer, room: place, people, when: between(start, end, day) }
}

fn wet(name: Str, seats: Int = 8) -> Room { Room { name, seats, closed: true } }

// Elm is free all morning, and Oak until 10:00.
fn morning() -> Input {
  Input {
    rooms: [wet("Wet1"), wet("Wet2"), room("Elm", 4), room("Oak", 6)],
    meetings: [
      booked("standup", "ann", "Wet1", 4, "09:00", "09:30"),
      booked("workshop", "bo", "Wet2", 4, "09:00", "11:00"),
      booked("sales", "cy", "Oak", 6, "10:00", "11:00"),
    ],
  }
}

// Each run has a machine of its own.
fn run_on(file: Input, options: Str) -> CommandResult {
  var ran = CommandResult {}
  with_file(json.encode(file), () => { ran = run_command("in {options}") })
  ran
}

test "a short meeting doesn't take a long one's only free room" {
  expect run_on(morning(), "--wait 1s") == CommandResult {
    stdout: """
      New rooms (2)
        standup   2027-01-11 09:00-09:30  ann  Wet1 -> Oak
        workshop  2027-01-11 09:00-11:00  bo   Wet2 -> Elm

      Rehoused 2 of 2 meetings.

      """,
  }
}

test "several meetings make way unasked, even when swaps are off" {
  var file = morning()
  file.meetings.insert(1, booked("huddle", "di", "Wet1", 4, "09:30", "10:00"))
  for name in ["ann", "di"] { file.stand_in.organizers[name] = Script { answer: :decline } }
  expect run_on(file, "--max-swaps 0") == CommandResult {
    stdout: """
      New rooms (3)
        standup   2027-01-11 09:00-09:30  ann  Wet1 -> Oak
        huddle    2027-01-11 09:30-10:00  di   Wet1 -> Oak
        workshop  2027-01-11 09:00-11:00  bo   Wet2 -> Elm

      Rehoused 3 of 3 meetings.

      """,
  }
}

test "making way comes before a swap that would be agreed to" {
  var file = morning()
  file.rooms.push(room("Nook", 2))
  file.meetings[2].people = 2
  file.stand_in.organizers["cy"] = Script { answer: :agree }
  expect run_on(file, "--wait 1s") == CommandResult {
    stdout: """
      New rooms (2)
        standup   2027-01-11 09:00-09:30  ann  Wet1 -> Oak
        workshop  2027-01-11 09:00-11:00  bo   Wet2 -> Elm

      Rehoused 2 of 2 meetings.

      """,
  }
}

test "those left out are served in order, and everyone takes the smallest room they can" {
  var file = morning()
  file.rooms = [room("Yew", 10), room("Fir", 5), wet("Wet3"), wet("Wet4")] + file.rooms
  file.meetings.insert(1, booked("huddle", "di", "Wet3", 4, "09:00", "09:30"))
  file.meetings.insert(3, booked("training", "ed", "Wet4", 4, "09:00", "11:00"))
  file.meetings.push(booked("board", "flo", "Yew", 10, "10:00", "11:00"))
  expect run_on(file, "--wait 1s") == CommandResult {
    stdout: """
      New rooms (4)
        standup   2027-01-11 09:00-09:30  ann  Wet1 -> Oak
        huddle    2027-01-11 09:00-09:30  di   Wet3 -> Yew
        workshop  2027-01-11 09:00-11:00  bo   Wet2 -> Elm
        training  2027-01-11 09:00-11:00  ed   Wet4 -> Fir

      Rehoused 4 of 4 meetings.

      """,
  }
}

test "a meeting doesn't make way if it would lose its equipment for a minute" {
  var file = morning()
  for at in [2, 3] { file.rooms[at].equipment.push("video") }
  file.rooms[3].outages.push(Outage { equipment: "video", when: between("09:29", "09:45") })
  file.meetings[0].needs.push("video")
  expect run_on(file, "--wait 1s") == CommandResult {
    exit_code: 1,
    stdout: """
      New rooms (1)
        standup  2027-01-11 09:00-09:30  ann  Wet1 -> Elm

      Still without a place (1)
        workshop  2027-01-11 09:00-11:00  bo  Wet2  every room that suits it is taken

      Rehoused 1 of 2 meetings.

      """,
  }
}

test "nobody makes way if one of them has nowhere else to go" {
  var file = morning()
  file.meetings.insert(1, booked("huddle", "di", "Wet1", 4, "09:30", "10:01"))
  expect run_on(file, "--wait 1s") == CommandResult {
    exit_code: 1,
    stdout: """
      New rooms (2)
        standup  2027-01-11 09:00-09:30  ann  Wet1 -> Elm
        huddle   2027-01-11 09:30-10:01  di   Wet1 -> Elm

      Still without a place (1)
        workshop  2027-01-11 09:00-11:00  bo  Wet2  every room that suits it is taken

      Rehoused 2 of 3 meetings.

      """,
  }
}

test "once a meeting's new room is confirmed, moving it again is a swap" {
  var file = morning()
  file.rooms.push(room("Nook", 2))
  file.meetings.push(booked("chat", "di", "Elm", 2, "10:00", "10:30"))
  file.stand_in.organizers["ann"] = Script { answer: :decline }
  file.stand_in.organizers["di"] = Script { answer: :agree }
  expect run_on(file, "--wait 1s") == CommandResult {
    exit_code: 1,
    stdout: """
      New rooms (1)
        standup  2027-01-11 09:00-09:30  ann  Wet1 -> Elm

      Declined swaps (1)
        standup  2027-01-11 09:00-09:30  ann  Elm -> Oak  for workshop  said no

      Still without a place (1)
        workshop  2027-01-11 09:00-11:00  bo  Wet2  the swaps that would free a room were refused

      Rehoused 1 of 2 meetings.

      """,
  }
}

fn Input.answer(edit self, answer: Answer, names: [Str], after_ms: Duration = 0s) {
  for name in names { @stand_in.organizers[name] = Script { answer, after_ms } }
}

test "a meeting gets another time if one is within --max-shift" {
  var file = Input {
    rooms: [wet("Wet", 12), room("Elm", 6)],
    meetings: [
      booked("board", "ann", "Wet", 6, "10:00", "11:00"),
      booked("sales", "cy", "Elm", 6, "09:00", "12:00"),
      booked("retro", "bo", "Wet", 6, "10:00", "11:00", day: 12),
      booked("audit", "cy", "Elm", 6, "09:00", "12:01", day: 12),
      booked("standup", "di", "Wet", 4, "14:00", "14:30"),
    ],
  }

  file.answer(:agree, ["ann", "bo", "di"])
  expect run_on(file, "--wait 1s --max-shift 2h") == CommandResult {
    exit_code: 1,
    stdout: """
      New rooms (1)
        standup  2027-01-11 14:00-14:30  di  Wet -> Elm

      New times (1)
        board  2027-01-11 10:00-11:00  ann  Wet -> Elm  at 12:00-13:00

      Still without a place (1)
        retro  2027-01-12 10:00-11:00  bo  Wet  every room that suits it is taken

      Rehoused 2 of 3 meetings, 1 at a new time.

      """,
  }
}

test "the nearest time wins, then the later, and then the smallest room" {
  var file = Input {
    rooms: [wet("Wet", 12), room("Oak", 8), room("Elm", 6)],
    meetings: [
      booked("board", "ann", "Wet", 6, "11:00", "12:00"),
      booked("sales", "cy", "Elm", 6, "11:00", "12:00"),
      booked("audit", "di", "Oak", 8, "11:00", "12:00"),
      booked("retro", "bo", "Wet", 6, "11:05", "12:05", day: 12),
      booked("hiring", "cy", "Elm", 6, "11:00", "12:00", day: 12),
      booked("budget", "di", "Oak", 8, "11:45", "13:00", day: 12),
    ],
  }

  file.answer(:agree, ["ann", "bo"])
  expect run_on(file, "--wait 1s --max-shift 1h") == CommandResult {
    stdout: """
      New times (2)
        board  2027-01-11 11:00-12:00  ann  Wet -> Elm  at 12:00-13:00
        retro  2027-01-12 11:05-12:05  bo   Wet -> Oak  at 10:35-11:35

      Rehoused 2 of 2 meetings, 2 at a new time.

      """,
  }
}

test "a no or silence gets no second offer, and a fixed time gets none" {
  var file = Input {
    rooms: [wet("Wet", 12), room("Elm", 6)],
    meetings: [
      booked("board", "ann", "Wet", 6, "09:00", "10:00"),
      booked("retro", "bo", "Wet", 6, "12:00", "13:00"),
      booked("exam", "di", "Wet", 6, "15:00", "16:00"),
      booked("sales", "cy", "Elm", 6, "09:00", "10:00"),
      booked("audit", "cy", "Elm", 6, "12:00", "13:00"),
      booked("budget", "cy", "Elm", 6, "15:00", "16:00"),
    ],
  }

  file.meetings[2].fixed_time = true
  file.answer(:decline, ["bo"])
  file.answer(:agree, ["di", "cy"])
  expect run_on(file, "--wait 1s --max-shift 1h") == CommandResult {
    exit_code: 1,
    stdout: """
      Declined times (2)
        board  2027-01-11 09:00-10:00  ann  Wet -> Elm  at 10:00-11:00  didn't answer
        retro  2027-01-11 12:00-13:00  bo   Wet -> Elm  at 13:00-14:00  said no

      Still without a place (3)
        board  2027-01-11 09:00-10:00  ann  Wet  another time was refused
        retro  2027-01-11 12:00-13:00  bo   Wet  another time was refused
        exam   2027-01-11 15:00-16:00  di   Wet  every room that suits it is taken

      Rehoused 0 of 3 meetings.

      """,
  }
}

test "no time is offered while a chain could still use its room" {
  var file = Input {
    rooms: [wet("Wet", 12), room("Nook", 2), room("Oak", 6), room("Fir", 8), room("Yew", 10)],
    meetings: [
      booked("retro", "ann", "Wet", 6, "09:00", "10:00"),
      booked("board", "bo", "Wet", 8, "10:00", "11:00"),
      booked("audit", "flo", "Oak", 6, "09:00", "10:00"),
      booked("budget", "gus", "Fir", 8, "09:00", "10:00"),
      booked("launch", "hal", "Yew", 10, "09:00", "10:00"),
      booked("chat", "cy", "Fir", 2, "10:00", "11:00"),
      booked("sales", "di", "Yew", 6, "10:00", "11:00"),
    ],
  }

  file.answer(:agree, ["ann", "bo", "di"])
  file.answer(:decline, ["cy"], 300ms)
  expect run_on(file, "--wait 1s --max-shift 2h") == CommandResult {
    stdout: """
      New rooms (1)
        board  2027-01-11 10:00-11:00  bo  Wet -> Yew

      New times (1)
        retro  2027-01-11 09:00-10:00  ann  Wet -> Oak  at 11:00-12:00

      Moved by agreement (1)
        sales  2027-01-11 10:00-11:00  di  Yew -> Oak

      Declined swaps (1)
        chat  2027-01-11 10:00-11:00  cy  Fir -> Nook  for board  said no

      Rehoused 2 of 2 meetings, 1 at a new time.

      """,
  }
}

test "a time that one meeting declines is offered to the next" {
  var file = Input {
    rooms: [wet("Wet1", 12), wet("Wet2", 12), room("Elm", 6)],
    meetings: [
      booked("board", "ann", "Wet1", 6, "09:00", "10:00"),
      booked("retro", "bo", "Wet2", 6, "09:00", "10:00"),
      booked("sales", "cy", "Elm", 6, "09:00", "10:00"),
    ],
  }

  file.answer(:decline, ["ann"], 200ms)
  file.answer(:agree, ["bo"])
  expect run_on(file, "--wait 1s --max-shift 1h") == CommandResult {
    exit_code: 1,
    stdout: """
      New times (1)
        retro  2027-01-11 09:00-10:00  bo  Wet2 -> Elm  at 10:00-11:00

      Declined times (1)
        board  2027-01-11 09:00-10:00  ann  Wet1 -> Elm  at 10:00-11:00  said no

      Still without a place (1)
        board  2027-01-11 09:00-10:00  ann  Wet1  another time was refused

      Rehoused 1 of 2 meetings, 1 at a new time.

      """,
  }
}

test "a new time keeps to the file's hours, and avoids outages" {
  var file = Input {
    rooms: [wet("Wet", 12), room("Elm", 6)],
    meetings: [
      booked("call", "ann", "Wet", 6, "09:00", "10:00"),
      booked("demo", "bo", "Wet", 6, "15:00", "16:00"),
      booked("sales", "cy", "Elm", 6, "15:00", "16:00"),
    ],
  }

  file.hours = json.decode<Hours>(`{"start": "08:00", "end": "16:30"}`)
  file.rooms[1].equipment.push("video")
  file.rooms[1].outages.push(Outage { equipment: "video", when: between("09:00", "10:01") })
  file.rooms[1].outages.push(Outage { equipment: "video", when: between("14:29", "15:00") })
  file.meetings[0].needs.push("video")
  file.meetings[1].needs.push("video")
  file.answer(:agree, ["ann", "bo"])
  expect run_on(file, "--wait 1s --max-shift 2h") == CommandResult {
    stdout: """
      New times (2)
        call  2027-01-11 09:00-10:00  ann  Wet -> Elm  at 08:00-09:00
        demo  2027-01-11 15:00-16:00  bo   Wet -> Elm  at 13:15-14:15

      Rehoused 2 of 2 meetings, 2 at a new time.

      """,
  }
}

test "a new time avoids the organizer's other meetings and open offers" {
  var file = Input {
    rooms: [wet("Wet", 12), room("Nook", 2), room("Elm", 6), room("Oak", 8)],
    meetings: [
      booked("board", "ann", "Wet", 6, "09:00", "10:00"),
      booked("retro", "ann", "Wet", 6, "10:00", "11:00"),
      booked("chat", "ann", "Nook", 2, "11:00", "11:30"),
      booked("sales", "cy", "Elm", 6, "09:00", "11:00"),
      booked("audit", "di", "Oak", 8, "09:00", "11:00"),
    ],
  }

  file.answer(:agree, ["ann"], 200ms)
  expect run_on(file, "--wait 1s --max-shift 3h") == CommandResult {
    stdout: """
      New times (2)
        board  2027-01-11 09:00-10:00  ann  Wet -> Elm  at 11:30-12:30
        retro  2027-01-11 10:00-11:00  ann  Wet -> Elm  at 12:30-13:30

      Rehoused 2 of 2 meetings, 2 at a new time.

      """,
  }
}

test "hours that don't end after they start exit with 2" {
  with_example(() => {
    backward = `"hours": {"start": "17:00", "end": "09:00"}, "rooms": [`
    write_file("changed", example.replace(`"rooms": [`, backward))
    for arguments in ["changed --max-shift 1h", "changed"] {
      expect run_command(arguments) == refusal(2, "\"hours\": must end after they start")
    }
  })
}

test "Ctrl-C withdraws an offer that's open, and blames nobody" {
  var file = morning()
  file.rooms = [wet("Wet1"), wet("Wet2"), room("Oak", 6)]
  with_file(json.encode(file), () => {
    process = start_command("in --wait 1h --max-shift 2h")
    wait(10m)
    process.signal(:int)
    expect process.wait_for_exit(1s) == 130
    expect process.stdout() == """
      New rooms (1)
        standup  2027-01-11 09:00-09:30  ann  Wet1 -> Oak

      Still without a place (1)
        workshop  2027-01-11 09:00-11:00  bo  Wet2  the run ended early

      The run was interrupted. Rehoused 1 of 2 meetings.

      """
  })
}

const full_example: [u8] = embed "../examples/full.json"

test "the README's example has a new time, a no and a fixed time" {
  with_file(full_example, () => {
    expect run_command("in --max-shift 2h") == CommandResult {
      exit_code: 1,
      stdout: """
        New times (1)
          board  2027-01-11 10:00-11:00  ann  Atlantis -> Elm  at 08:30-09:30

        Declined times (1)
          retro  2027-01-11 14:00-15:00  bo  Atlantis -> Elm  at 13:00-14:00  said no

        Still without a place (2)
          retro  2027-01-11 14:00-15:00  bo  Atlantis  another time was refused
          exam   2027-01-11 16:00-17:00  di  Atlantis  every room that suits it is taken

        Rehoused 1 of 3 meetings, 1 at a new time.

        """,
    }

    expect run_command("in").stdout.ends_with("Rehoused 0 of 3 meetings.\n")
  })
}

fn wet_until(name: Str, seats: Int, clock: Str, day: Int = 11) -> Room {
  Room { ..wet(name, seats), reopens: between(clock, "23:59", day).start }
}

test "meetings that start once their room has reopened stay, and aren't counted" {
  board = booked("board", "ann", "Wet", 6, "10:00", "11:00")
  file = Input {
    rooms: [wet_until("Wet", 12, "09:00", day: 12), room("Elm", 6)],
    meetings: [
      board,
      booked("retro", "bo", "Wet", 6, "09:00", "10:00", day: 12),
      booked("launch", "cy", "Wet", 12, "14:00", "15:00", day: 12),
    ],
  }

  expect run_on(file, "--wait 1s") == CommandResult {
    stdout: """
      New rooms (1)
        board  2027-01-11 10:00-11:00  ann  Wet -> Elm

      Rehoused 1 of 1 meeting.

      """,
  }

  expect run_on(Input { rooms: [wet_until("Wet", 12, "08:00")], meetings: [board] }, "--wait 1s")
    == CommandResult { stdout: "Rehoused 0 of 0 meetings.\n" }
}

test "a room is free from the moment that it reopens, and takes its usual turn" {
  file = Input {
    rooms: [wet("Wet", 12), room("Oak", 8), wet_until("Damp", 6, "12:00")],
    meetings: [
      booked("board", "ann", "Wet", 6, "09:00", "10:00"),
      booked("retro", "bo", "Wet", 6, "12:00", "13:00"),
    ],
  }

  expect run_on(file, "--wait 1s") == CommandResult {
    stdout: """
      New rooms (2)
        board  2027-01-11 09:00-10:00  ann  Wet -> Oak
        retro  2027-01-11 12:00-13:00  bo   Wet -> Damp

      Rehoused 2 of 2 meetings.

      """,
  }
}

test "a swap into or out of a room that has reopened needs a yes like any other" {
  oak = each(room("Oak", 8), wet_until("Oak", 8, "10:00", day: 12))
  var file = Input {
    rooms: [wet("Wet", 12), oak, wet_until("Damp", 4, "09:00", day: 12)],
    meetings: [
      booked("board", "ann", "Wet", 8, "10:00", "11:00", day: 12),
      booked("chat", "cy", "Oak", 2, "10:00", "11:00", day: 12),
    ],
  }

  file.answer(:agree, ["cy"])
  expect run_on(file, "--wait 1s") == CommandResult {
    stdout: """
      New rooms (1)
        board  2027-01-12 10:00-11:00  ann  Wet -> Oak

      Moved by agreement (1)
        chat  2027-01-12 10:00-11:00  cy  Oak -> Damp

      Rehoused 1 of 1 meeting.

      """,
  }

  file.answer(:decline, ["cy"])
  expect run_on(file, "--wait 1s") == CommandResult {
    exit_code: 1,
    stdout: """
      Declined swaps (1)
        chat  2027-01-12 10:00-11:00  cy  Oak -> Damp  for board  said no

      Still without a place (1)
        board  2027-01-12 10:00-11:00  ann  Wet  the swaps that would free a room were refused

      Rehoused 0 of 1 meeting.

      """,
  }
}

test "a reopens that's malformed, or on a room that isn't closed, exits with 2" {
  with_example(() => {
    for value in [`"2027-01-12"`, `"2027-01-12 24:00"`, `"2027-02-30 09:00"`, `""`, `9`, `null`] {
      refused = run_changed(`"closed": true`, "\"closed\": true, \"reopens\": {value}")
      expect refused.exit_code == 2 and refused.stdout == ""
      expect refused.stderr.starts_with(`mover: "rooms[0].reopens": `)
    }

    for open in ["", `"closed": false, `] {
      expect run_changed(`"closed": true`, "{open}\"reopens\": \"2027-01-12 09:00\"")
        == refusal(2, "room Atlantis has a reopens time, but isn't closed")
    }
  })
}

test "a new time may be in a room that has reopened by then" {
  var file = Input {
    rooms: [wet("Wet", 12), wet_until("Damp", 6, "11:00")],
    meetings: [
      booked("board", "ann", "Wet", 6, "09:00", "10:00"),
      booked("sales", "cy", "Damp", 6, "11:00", "11:30"),
    ],
  }

  file.answer(:agree, ["ann"])
  expect run_on(file, "--wait 1s --max-shift 3h") == CommandResult {
    stdout: """
      New times (1)
        board  2027-01-11 09:00-10:00  ann  Wet -> Damp  at 11:30-12:30

      Rehoused 1 of 1 meeting, 1 at a new time.

      """,
  }
}

test "a meeting may get a later time in its own room, and reasons go by its own time" {
  var file = Input {
    rooms: [wet_until("Wet", 12, "12:10"), room("Elm", 6)],
    meetings: [
      booked("exam", "di", "Wet", 12, "09:00", "10:00"),
      booked("board", "ann", "Wet", 10, "10:00", "11:00"),
    ],
  }

  file.meetings[0].fixed_time = true
  file.answer(:agree, ["ann"])
  expect run_on(file, "--wait 1s --max-shift 3h") == CommandResult {
    exit_code: 1,
    stdout: """
      New times (1)
        board  2027-01-11 10:00-11:00  ann  Wet -> Wet  at 12:15-13:15

      Still without a place (1)
        exam  2027-01-11 09:00-10:00  di  Wet  no open room has the seats and equipment

      Rehoused 1 of 2 meetings, 1 at a new time.

      """,
  }
}

test "the time that an overrunning meeting leaves is shared out with the other free rooms" {
  file = Input {
    rooms: [wet("Wet"), wet("Gone"), wet_until("Damp", 8, "10:00"), room("Oak", 12)],
    meetings: [
      booked("early", "ann", "Damp", 4, "09:00", "10:30"),
      booked("long", "bo", "Wet", 4, "10:00", "12:00"),
      booked("short", "cy", "Gone", 4, "11:00", "12:00"),
    ],
  }

  expect run_on(file, "--wait 1s") == CommandResult {
    stdout: """
      New rooms (3)
        early  2027-01-11 09:00-10:30  ann  Damp -> Oak
        long   2027-01-11 10:00-12:00  bo   Wet -> Damp
        short  2027-01-11 11:00-12:00  cy   Gone -> Oak

      Rehoused 3 of 3 meetings.

      """,
  }
}

// Damp reopens in the middle of early, and is the only room that board or the exam could have.
fn board_and_exam() -> Input {
  var file = Input {
    rooms: [wet("Wet"), wet_until("Damp", 8, "11:00"), room("Nook", 2)],
    meetings: [
      booked("board", "ann", "Wet", 4, "10:00", "11:00"),
      Meeting { ..booked("exam", "bo", "Wet", 4, "11:00", "12:00"), fixed_time: true },
      booked("early", "cy", "Damp", 2, "10:45", "11:30"),
      booked("chat", "di", "Nook", 2, "10:30", "11:30"),
    ],
  }

  file.answer(:agree, ["ann", "cy"])
  file
}

test "no offer takes a room that an overrunning meeting is about to free for another" {
  expect run_on(board_and_exam(), "--wait 1s --max-shift 2h") == CommandResult {
    stdout: """
      New rooms (1)
        exam  2027-01-11 11:00-12:00  bo  Wet -> Damp

      New times (2)
        board  2027-01-11 10:00-11:00  ann  Wet -> Damp   at 12:00-13:00
        early  2027-01-11 10:45-11:30  cy   Damp -> Nook  at 11:30-12:15

      Rehoused 3 of 3 meetings, 2 at a new time.

      """,
  }
}

test "once an overrunning meeting has declined, the time after it is offered to others" {
  var file = board_and_exam()
  file.answer(:decline, ["cy"])
  expect run_on(file, "--wait 1s --max-shift 2h") == CommandResult {
    exit_code: 1,
    stdout: """
      New times (1)
        board  2027-01-11 10:00-11:00  ann  Wet -> Damp  at 11:30-12:30

      Declined times (1)
        early  2027-01-11 10:45-11:30  cy  Damp -> Nook  at 11:30-12:15  said no

      Still without a place (2)
        exam   2027-01-11 11:00-12:00  bo  Wet   every room that suits it is taken
        early  2027-01-11 10:45-11:30  cy  Damp  another time was refused

      Rehoused 1 of 3 meetings, 1 at a new time.

      """,
  }
}

// Board can keep its time in Damp, once early has left.
fn early_and_board(take first: Room) -> Input {
  var file = Input {
    rooms: [first, wet_until("Damp", 8, "10:00"), room("Oak", 12)],
    meetings: [
      booked("early", "ann", "Damp", 4, "09:45", "11:00"),
      booked("board", "bo", "Wet", 4, "10:00", "11:00"),
      booked("talk", "cy", "Oak", 12, "09:00", "11:00"),
    ],
  }

  file.answer(:agree, ["ann", "bo"])
  file
}

test "a meeting keeps its time if an overrunning meeting's yes frees a room for it" {
  var file = early_and_board(wet("Wet"))
  file.answer(:agree, ["bo"], 500ms)
  expect run_on(file, "--wait 1s --max-shift 2h") == CommandResult {
    stdout: """
      New rooms (1)
        board  2027-01-11 10:00-11:00  bo  Wet -> Damp

      New times (1)
        early  2027-01-11 09:45-11:00  ann  Damp -> Damp  at 11:00-12:15

      Rehoused 2 of 2 meetings, 1 at a new time.

      """,
  }
}

test "so does one that's overrunning too, and comes later in the order" {
  file = early_and_board(wet_until("Wet", 8, "10:30"))
  expect run_on(file, "--wait 1s --max-shift 2h") == CommandResult {
    stdout: """
      New rooms (1)
        board  2027-01-11 10:00-11:00  bo  Wet -> Damp

      New times (1)
        early  2027-01-11 09:45-11:00  ann  Damp -> Wet  at 11:00-12:15

      Rehoused 2 of 2 meetings, 1 at a new time.

      """,
  }
}

test "an overrunning meeting's new time keeps clear of the time that it frees, if it can" {
  var file = Input {
    rooms: [wet("Wet"), wet_until("Damp", 8, "10:15")],
    meetings: [
      booked("early", "ann", "Damp", 4, "10:00", "10:30"),
      Meeting { ..booked("exam", "bo", "Wet", 4, "10:15", "10:45"), fixed_time: true },
    ],
  }

  file.answer(:agree, ["ann"])
  expect run_on(file, "--wait 1s --max-shift 30m") == CommandResult {
    exit_code: 1,
    stdout: """
      New times (1)
        early  2027-01-11 10:00-10:30  ann  Damp -> Damp  at 10:30-11:00

      Still without a place (1)
        exam  2027-01-11 10:15-10:45  bo  Wet  every room that suits it is taken

      Rehoused 1 of 2 meetings, 1 at a new time.

      """,
  }

  expect run_on(file, "--wait 1s --max-shift 1h") == CommandResult {
    stdout: """
      New rooms (1)
        exam  2027-01-11 10:15-10:45  bo  Wet -> Damp

      New times (1)
        early  2027-01-11 10:00-10:30  ann  Damp -> Damp  at 10:45-11:15

      Rehoused 2 of 2 meetings, 1 at a new time.

      """,
  }
}

test "it keeps clear of the time that another overrunning meeting may free, too" {
  damp = Room { ..wet_until("Damp", 6, "10:15"), equipment: ["screen"] }
  exam = booked("exam", "bo", "Gone", 4, "10:15", "10:45")
  var file = Input {
    rooms: [wet("Gone"), wet_until("Wet", 8, "10:15"), damp],
    meetings: [
      booked("sync", "ann", "Wet", 4, "10:00", "10:30"),
      booked("early", "cy", "Damp", 4, "10:00", "10:30"),
      Meeting { ..exam, needs: ["screen"], fixed_time: true },
    ],
  }

  file.answer(:agree, ["ann", "cy"])
  expect run_on(file, "--wait 1s --max-shift 1h") == CommandResult {
    stdout: """
      New rooms (1)
        exam  2027-01-11 10:15-10:45  bo  Gone -> Damp

      New times (2)
        sync   2027-01-11 10:00-10:30  ann  Wet -> Wet    at 10:30-11:00
        early  2027-01-11 10:00-10:30  cy   Damp -> Damp  at 10:45-11:15

      Rehoused 3 of 3 meetings, 2 at a new time.

      """,
  }
}

test "the time that a yes frees is used as a free room or in a chain, as --max-swaps allows" {
  var file = early_and_board(wet("Wet"))
  expect run_on(file, "--max-shift 2h --max-swaps 0").stdout
    .ends_with("Rehoused 2 of 2 meetings, 1 at a new time.\n")

  // Now board fits only in Oak, whose talk can make way for it.
  file.meetings[1].people = 12
  file.meetings[2] = booked("talk", "bo", "Oak", 4, "10:00", "11:00")
  expect run_on(file, "--max-shift 2h --max-swaps 1").stdout
    .ends_with("Rehoused 2 of 2 meetings, 1 at a new time.\n")
}
