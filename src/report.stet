// Tells the user how a run went.
import unicode
import ./campus { Calendar, Meeting, MeetingId, RoomName }
import ./consent { Refusal, RefusalKind }
import ./moves { Move }
import ./progress { Attempt }
import ./worker { Run, Stop }

pub data Report { text: Text, still_stranded: Int }

type Row = List<Text>

table Reason   | text: Str {
  no_such_room | "no open room has the seats and equipment"
  all_taken    | "every room that suits it is taken"
  refused      | "the swaps that would free a room were refused"
  time_refused | "another time was refused"
  expired      | "its holds kept expiring"
  ended_early  | "the run ended early"
}

table describe(kind: RefusalKind) -> Str {
  :declined => "said no"
  :silent   => "didn't answer"
}

table preface(stop: Stop) -> Str {
  :finished     => ""
  :interrupted  => "The run was interrupted. "
  :service_down => "The booking service stopped answering. "
}

pub fn of(run: Run) -> Report {
  attempts = run.progress.attempts
  last_moves = latest_moves(attempts)
  refused_times = time_refusals(attempts)
  stranded = Set.of(run.before.stranded().map(meeting => meeting.id))
  var rehoused = List<Row>(), swapped = List<Row>()
  var retimed = List<Row>(), declined_times = List<Row>()
  for meeting in run.before.meetings {
    // A room may still have come free at its own time.
    if refused_times.get(meeting.id) is some(refusal) {
      declined_times.push(offer_row(meeting, refusal.move) + ["{describe(refusal.kind)}"])
    }

    if last_moves.get(meeting.id) is some(move) and not meeting.is_in(move.new_slot()) {
      if move.when != meeting.when {
        retimed.push(offer_row(meeting, move))
      } else {
        edit rows = if stranded.has(meeting.id) { rehoused } else { swapped }
        rows.push(move_row(meeting, move.to.name))
      }
    }
  }

  still_stranded = stranded_after(run.before, last_moves).map(meeting => {
    reason: Reason = if refused_times.has(meeting.id) {
      :time_refused
    } else {
      why_still_stranded(run, meeting)
    }

    row(meeting, [meeting.room, reason.text])
  })

  sections = [
    section("New rooms", rehoused),
    section("New times", retimed),
    section("Moved by agreement", swapped),
    section("Declined swaps", attempts.flat_map(declined_swap_rows)),
    section("Declined times", declined_times),
    section("Still without a place", still_stranded),
    section("To check by hand", attempts.flat_map(doubt_rows)),
  ]
  summary = summarize(rehoused.size + retimed.size, stranded.size, retimed.size)
  Report {
    text: "{sections.join("")}{preface(run.stop)}{summary}\n",
    still_stranded: still_stranded.size,
  }
}

fn stranded_after(before: Calendar, last_moves: Map<MeetingId, Move>) -> List<Meeting> {
  // Nobody is listed whose room has reopened by the time that their meeting starts.
  claim every meeting in result {
    before.meetings.has(meeting) and any room in before.rooms {
      has_reopened = room.reopens is some(moment) and moment.minute <= meeting.when.start.minute
      room.name == meeting.room and room.closed and not has_reopened
    }
  }

  before.stranded().filter(meeting => not last_moves.has(meeting.id))
}

fn summarize(rehoused: Int, stranded: Int, retimed: Int) -> Text {
  count = "Rehoused {rehoused.with_commas()} of {stranded.with_noun("meeting", "meetings")}"
  if retimed == 0 { "{count}." } else { "{count}, {retimed.with_commas()} at a new time." }
}

// A meeting may move more than once, but only one chain at a time has it.
fn latest_moves(attempts: [Attempt]) -> Map<MeetingId, Move> {
  Map.of(attempts.flat_map(it => it.outcome.moved), move => (move.meeting.id, move))
}

fn time_refusals(attempts: [Attempt]) -> Map<MeetingId, Refusal> {
  found = attempts.flat_map(refusals_in).filter(it => it.move.changes_time())
  Map.of(found, refusal => (refusal.move.meeting.id, refusal))
}

fn refusals_in(attempt: Attempt) -> List<Refusal> {
  if attempt.outcome.ending is :refused(refusals) { refusals } else { [] }
}

fn why_still_stranded(run: Run, meeting: Meeting) -> Reason {
  if not run.before.rooms.any(room => room.suits(meeting)) { return :no_such_room }
  if run.progress.has_given_up(meeting.id) { return :expired }
  if run.stop is not :finished { return :ended_early }
  was_refused = run.progress.attempts.any(attempt => {
    attempt.outcome.ending is :refused(_) and attempt.chain.any(it => it.meeting.id == meeting.id)
  })

  if was_refused { :refused } else { :all_taken }
}

fn declined_swap_rows(attempt: Attempt) -> List<Row> {
  refusals_in(attempt).filter(it => not it.move.changes_time()).map(refusal => {
    move_row(refusal.move.meeting, refusal.move.to.name)
      + ["for {attempt.chain.rehoused().id}", "{describe(refusal.kind)}"]
  })
}

// What the service may or may not have done before it stopped answering.
fn doubt_rows(attempt: Attempt) -> List<Row> {
  var rows = List<Row>()
  if attempt.outcome.ending is :unconfirmed(move) {
    rows.push(row(move.meeting, ["keeps {move.from.name}, but may have {destination(move)} too"]))
  } else if attempt.outcome.ending is :unvacated(move) {
    rows.push(row(move.meeting, [
      "has {destination(move)}, but may still have {move.from.name} too",
    ]))
  }

  if not attempt.outcome.is_released {
    rooms = attempt.chain.map(destination).join(", ")
    rows.push(row(attempt.chain.rehoused(), ["its hold on {rooms} may last until it expires"]))
  }

  rows
}

fn destination(move: Move) -> Text {
  if move.changes_time() { "{move.to.name} at {move.when.clock_text()}" } else { move.to.name }
}

fn offer_row(meeting: Meeting, move: Move) -> Row {
  move_row(meeting, move.to.name) + ["at {move.when.clock_text()}"]
}

fn move_row(meeting: Meeting, to: RoomName) -> Row { row(meeting, ["{meeting.room} -> {to}"]) }

fn row(meeting: Meeting, details: Row) -> Row {
  cells: Row = [meeting.id, "{meeting.when}", meeting.organizer]
  cells + details
}

// The table replaces control characters, so a name in the file can't forge a line of the report.
fn section(title: Str, rows: [Row]) -> Text {
  if rows.is_empty() { return "" }
  lines = unicode.format_table(rows, []).lines().map(line => "  {line}\n")
  "{title} ({rows.size})\n{lines.join("")}\n"
}
