// mover FILE
//
// Reads a campus, and lists the meetings that are in closed rooms.
import cli
import io
import ./input

// Lists the meetings that are in closed rooms.
data Options { file: cli.File }

Options is cli.Cli { file as "FILE" }

fn main() -> u8 {
  options = cli.read<Options>("mover") catch e { return cli.report(e) }
  campus = input.parse(io.read(options.file.path())) catch e { return io.report(2, "mover: {e}") }
  for meeting in campus.meetings {
    if campus.rooms.any(room => room.name == meeting.room and room.closed) {
      Console.print("{meeting.id} {meeting.when}")
    }
  }

  0
}
