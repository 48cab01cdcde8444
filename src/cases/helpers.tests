// Short ways to write an input file, and to run the real main on it.
import json
import server/scenarios { CommandResult, run_command }
import ../campus { Meeting, Room }
import ../input { Input }
import ../main { with_file }
import ../samples { room }
import ../stand_in/organizers { Answer, Script }
import ../times { Span }

pub fn between(start: Str, end: Str, day: Int = 11) -> Span {
  json.decode<Span>("\{\"start\": \"2027-01-{day} {start}\", \"end\": \"2027-01-{day} {end}\"}")
}

pub fn booked(
  id: Str,
  organizer: Str,
  place: Str,
  people: Int,
  start: Str,
  end: Str,
  day: Int = 11,
) -> Meeting {
  Meeting { id, organizer, room: place, people, when: between(start, end, day) }
}

pub fn wet(name: Str, seats: Int = 8) -> Room { Room { name, seats, closed: true } }

pub fn wet_until(name: Str, seats: Int, clock: Str, day: Int = 11) -> Room {
  Room { ..wet(name, seats), reopens: between(clock, "23:59", day).start }
}

// Elm is free all morning, and Oak until 10:00.
pub fn morning() -> Input {
  Input {
    rooms: [wet("Wet1"), wet("Wet2"), room("Elm", 4), room("Oak", 6)],
    meetings: [
      booked("standup", "ann", "Wet1", 4, "09:00", "09:30"),
      booked("workshop", "bo", "Wet2", 4, "09:00", "11:00"),
      booked("sales", "cy", "Oak", 6, "10:00", "11:00"),
    ],
  }
}

pub fn answer(edit file: Input, reply: Answer, names: [Str], after_ms: Duration = 0s) {
  for name in names {
    file.stand_in.organizers[name] = Script { answer: reply, after_ms }
  }
}

// Each run has a machine of its own.
pub fn run_on(file: Input, options: Str) -> CommandResult {
  var ran = CommandResult {}
  with_file(json.encode(file), () => { ran = run_command("in {options}") })
  ran
}
