// These tests run the real main on a simulated machine.
import server/scenarios { CommandResult, run_command }

const tiny = """
  \{"rooms": [\{"name": "oak", "seats": 4, "closed": true}],
   "meetings": [\{"id": "a", "organizer": "ann", "room": "oak", "people": 2,
                 "when": \{"start": "2027-01-11 09:00", "end": "2027-01-11 10:00"}}]}
  """

test "the meetings in closed rooms are listed" with scenarios {
  scenarios.run(main, autostart: false, files: [("in", tiny)], () => {
    expect run_command("in") == CommandResult { stdout: "a 2027-01-11 09:00-10:00\n" }
    expect run_command("x")
      == CommandResult { exit_code: 2, stderr: "mover: \"x\": no such file or folder\n" }
  })
}
