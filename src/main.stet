// mover FILE [--wait TIME] [--max-swaps N] [--max-shift TIME]
//
// Reads a campus, rehouses the meetings in its closed rooms, and prints a report.
import cli
import io
import sockets
import tasks
import ./input
import ./offers { Leeway }
import ./planner { Swaps }
import ./report
import ./stand_in/world
import ./worker { NeverStarted, Policy }

// Rehouses the meetings that are in closed rooms.
data Options {
  file: cli.File,        // the rooms and meetings, as JSON
  wait: Duration = 30s,  // how long an organizer has to answer
  max_swaps: Swaps = 3,  // how many other meetings may move to make room for one
  // how far a meeting that has no room may move in time
  max_shift: Duration = 0s,
} where wait > 0s, "--wait must be more than zero"

Options is cli.Cli {
  file as "FILE",
  wait as "--wait TIME",
  max_swaps as "--max-swaps N",
  max_shift as "--max-shift TIME"
}

table Exit      | code: u8 {
  all_rehoused  | 0
  some_stranded | 1
  bad_input     | 2
  incomplete    | 3
}

fn run(options: Options) -> u8 {
  campus = input.parse(io.read(options.file.path())) catch e {
    return io.report(Exit.bad_input.code, "mover: {e}")
  }

  leeway = Leeway { max_shift: options.max_shift, hours: campus.hours }
  policy = Policy { max_swaps: options.max_swaps, patience: options.wait, leeway }
  finished = world.run(campus.rooms, campus.meetings, campus.stand_in, policy) catch e {
    exit: Exit = if e is NeverStarted(_) { :incomplete } else { :bad_input }
    return io.report(exit.code, "mover: {e}")
  }

  // The report is the only record of the moves, so it's written however long ago a signal came.
  summary = report.of(finished)
  tasks.uncanceled(forever, () => io.write_stdout(summary.text)) catch e {
    return io.report(Exit.incomplete.code, "mover: the report was lost: {e}")
  }

  if finished.stop is not :finished { return Exit.incomplete.code }
  if summary.still_stranded > 0 { Exit.some_stranded.code } else { Exit.all_rehoused.code }
}

fn main() -> u8 {
  options = cli.read<Options>("mover") catch e { return cli.report(e) }

  // After a signal, the run still finishes the moves that it began, releases its holds and reports.
  // Each call to the service has a time limit of its own.
  (exit_code, received) = sockets.until_signal([:int, :term, :hup], forever, () => run(options))
  if received is some(signal) { Signals.exit_with_signal(signal) }
  exit_code
}
