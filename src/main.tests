// These tests run the real main on a simulated machine. They cover the examples, the exit codes and
// signals, and src/cases/ has the reports for other campuses.
import json
import unix
import server/scenarios { CommandResult, run_command, start_command, wait, write_file }
import ./cases/helpers { booked, morning, run_on, wet }
import ./input { Input }
import ./samples { room }

with scenarios

const example: [u8] = embed "../examples/small.json"
const full_example: [u8] = embed "../examples/full.json"

// The machine starts with one file, which is named "in".
pub fn with_file(contents: [u8], scene: fn()) {
  scenarios.run(main, autostart: false, files: [("in", contents)], scene)
}

fn with_example(scene: fn()) { with_file(example, scene) }

// Runs the example with one piece of it replaced.
fn run_changed(before: Str, after: Str) -> CommandResult {
  expect example.contains(before)
  write_file("changed", example.replace(before, after))
  run_command("changed")
}

fn refusal(exit_code: u8, message: Str) -> CommandResult {
  CommandResult { exit_code, stderr: "mover: {message}\n" }
}

test "the example has a free room, a chain, a no, a silence and a meeting that fits nowhere" {
  with_example(() => {
    expect run_command("in --wait 2s") == CommandResult {
      exit_code: 1,
      stdout: """
        New rooms (2)
          board    2027-01-11 09:00-10:00  ann  Atlantis -> Oak
          standup  2027-01-11 14:00-15:00  cy   Lagoon -> Nook

        Moved by agreement (2)
          design   2027-01-11 09:00-10:00  bo  Oak -> Elm
          pairing  2027-01-11 09:00-10:00  cy  Elm -> Nook

        Declined swaps (2)
          hiring  2027-01-11 11:00-12:00  eli  Oak -> Nook  for sales-call  said no
          budget  2027-01-11 13:00-14:00  fay  Oak -> Nook  for retro       didn't answer

        Still without a place (3)
          sales-call  2027-01-11 11:00-12:00  dee  Atlantis  the swaps that would free a room were refused
          retro       2027-01-11 13:00-14:00  ann  Lagoon    the swaps that would free a room were refused
          all-hands   2027-01-11 15:00-16:00  dee  Lagoon    no open room has the seats and equipment

        Rehoused 2 of 5 meetings.

        """,
    }
  })
}

test "the second example has a new time, a no and a fixed time" {
  with_file(full_example, () => {
    expect run_command("in --max-shift 2h") == CommandResult {
      exit_code: 1,
      stdout: """
        New times (1)
          board  2027-01-11 10:00-11:00  ann  Atlantis -> Elm  at 08:30-09:30

        Declined times (1)
          retro  2027-01-11 14:00-15:00  bo  Atlantis -> Elm  at 13:00-14:00  said no

        Still without a place (2)
          retro  2027-01-11 14:00-15:00  bo  Atlantis  another time was refused
          exam   2027-01-11 16:00-17:00  di  Atlantis  every room that suits it is taken

        Rehoused 1 of 3 meetings, 1 at a new time.

        """,
    }

    expect run_command("in").stdout.ends_with("Rehoused 0 of 3 meetings.\n")
  })
}

test "a shorter wait or chain leaves the board without a room" {
  with_example(() => {
    for arguments in ["in --wait 1s", "in --max-swaps 1", "in --max-swaps 0"] {
      expect run_command(arguments).stdout.ends_with("Rehoused 1 of 5 meetings.\n")
    }
  })
}

test "a run that leaves no meeting in a closed room exits with 0" {
  with_example(() => {
    expect run_changed(`"closed": true`, `"closed": false`)
      == CommandResult { stdout: "Rehoused 0 of 0 meetings.\n" }

    hall = `"rooms": [{"name": "Hall", "seats": 99, "equipment": ["video"]},`
    roomy = run_changed(`"rooms": [`, hall)
    expect roomy.exit_code == 0 and roomy.stdout.ends_with("Rehoused 5 of 5 meetings.\n")
  })
}

test "an organizer who isn't listed stays silent" {
  with_example(() => {
    printed = run_changed(`"cy": {"answer": "agree", "after_ms": 200},`, "").stdout
    expect printed.lines().any(line => line.contains("pairing") and line.ends_with("didn't answer"))
    expect not printed.contains("Moved by agreement")
  })
}

test "bad input exits with 2" {
  with_example(() => {
    expect run_command("x") == refusal(2, "\"x\": no such file or folder")
    expect run_changed(`"room": "Elm"`, `"room": "Oak"`)
      == refusal(2, "meeting pairing overlaps another in room Oak")
    expect run_changed(`"fay": `, `"faye": `)
      == refusal(2, "there is an answer for faye, who organizes no meeting")
    expect run_changed(`"room": "Elm"`, `"room": "Ash"`)
      == refusal(2, "meeting pairing is in Ash, which isn't a room")
    expect run_changed(`"delay_ms": 20`, `"delay_ms": -1`).exit_code == 2
    expect run_changed(`"hold_ms": 1000`, `"hold_ms": -1`).exit_code == 2
    expect run_changed(`"after_ms": 200`, `"after_ms": -1`).exit_code == 2
    expect run_command("in --wait 0s").exit_code == 2
    expect run_command("in --max-swaps 4").exit_code == 2
    expect run_command("in --max-shift=-1h").exit_code == 2
    expect run_command("in --max-shift soon").exit_code == 2
  })
}

test "two meetings that share a minute in one room exit with 2, even if the later is listed first" {
  file = Input {
    rooms: [wet("Wet"), room("Elm", 8)],
    meetings: [
      booked("retro", "bo", "Elm", 4, "10:59", "12:00"),
      booked("board", "ann", "Elm", 4, "10:00", "11:00"),
    ],
  }

  expect run_on(file, "--wait 1s") == refusal(2, "meeting retro overlaps another in room Elm")
}

test "hours that don't end after they start exit with 2" {
  with_example(() => {
    backward = `"hours": {"start": "17:00", "end": "09:00"}, "rooms": [`
    write_file("changed", example.replace(`"rooms": [`, backward))
    for arguments in ["changed --max-shift 1h", "changed"] {
      expect run_command(arguments) == refusal(2, "\"hours\": must end after they start")
    }
  })
}

test "a reopens that's malformed, or on a room that isn't closed, exits with 2" {
  with_example(() => {
    for value in [`"2027-01-12"`, `"2027-01-12 24:00"`, `"2027-02-30 09:00"`, `""`, `9`, `null`] {
      refused = run_changed(`"closed": true`, "\"closed\": true, \"reopens\": {value}")
      expect refused.exit_code == 2 and refused.stdout == ""
      expect refused.stderr.starts_with(`mover: "rooms[0].reopens": `)
    }

    for open in ["", `"closed": false, `] {
      expect run_changed(`"closed": true`, "{open}\"reopens\": \"2027-01-12 09:00\"")
        == refusal(2, "room Atlantis has a reopens time, but isn't closed")
    }
  })
}

test "a service that never answers in time exits with 3" {
  with_example(() => {
    expect run_changed(`"delay_ms": 20`, `"delay_ms": 6000`)
      == refusal(3, "the calendars couldn't be read, so nothing was moved")
  })
}

test "Ctrl-C stops the waiting, and what was done is still reported" {
  with_example(() => {
    process = start_command("in --wait 1h")
    wait(10s)
    process.signal(:int)
    expect process.wait_for_exit(1s) == 130
    expect process.stdout().ends_with("The run was interrupted. Rehoused 2 of 5 meetings.\n")
    expect not process.stdout().contains("didn't answer")
  })
}

test "Ctrl-C withdraws an offer that's open, and blames nobody" {
  var file = morning()
  file.rooms = [wet("Wet1"), wet("Wet2"), room("Oak", 6)]
  with_file(json.encode(file), () => {
    process = start_command("in --wait 1h --max-shift 2h")
    wait(10m)
    process.signal(:int)
    expect process.wait_for_exit(1s) == 130
    expect process.stdout() == """
      New rooms (1)
        standup  2027-01-11 09:00-09:30  ann  Wet1 -> Oak

      Still without a place (1)
        workshop  2027-01-11 09:00-11:00  bo  Wet2  the run ended early

      The run was interrupted. Rehoused 1 of 2 meetings.

      """
  })
}

test "the report is printed however long the moves take to finish after a signal" {
  with_example(() => {
    slow = example.replace(`"delay_ms": 20`, `"delay_ms": 2000`)
    write_file("slow", slow.replace(`"hold_ms": 1000`, `"hold_ms": 30000`))
    process = start_command("slow --wait 1h")
    wait(7s)  // The board's chain has just begun to move.
    (signal, exit_code) = each((unix.SignalKind.int, 130), (:term, 143), (:hup, 129))
    process.signal(signal)
    expect process.wait_for_exit(1m) == exit_code
    expect process.stdout().contains("Atlantis -> Oak")
    expect process.stdout().ends_with("The run was interrupted. Rehoused 2 of 5 meetings.\n")
  })
}
