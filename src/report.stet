// Tells the user how a run went.
import unicode
import ./campus { Meeting, MeetingId, RoomName }
import ./consent { RefusalKind }
import ./progress { Attempt }
import ./worker { Run, Stop }

pub data Report { text: Text, homeless: Int }

type Row = List<Text>

table Reason   | text: Str {
  no_such_room | "no open room has the seats and equipment"
  all_taken    | "every room that suits it is taken"
  refused      | "the swaps that would free a room were refused"
  expired      | "its holds kept expiring"
  ended_early  | "the run ended early"
}

table describe(kind: RefusalKind) -> Str {
  :declined => "said no"
  :silent   => "didn't answer"
}

table preface(stop: Stop) -> Str {
  :finished     => ""
  :interrupted  => "The run was interrupted. "
  :service_down => "The booking service stopped answering. "
}

pub fn of(run: Run) -> Report {
  attempts = run.progress.attempts
  new_rooms = latest_rooms(attempts)
  stranded = Set.of(run.before.stranded().map(meeting => meeting.id))
  var rehoused = List<Row>(), swapped = List<Row>(), homeless = List<Row>()
  for meeting in run.before.meetings {
    room = new_rooms.get(meeting.id) else meeting.room
    if room != meeting.room {
      edit rows = if stranded.has(meeting.id) { rehoused } else { swapped }
      rows.push(move_row(meeting, room))
    } else if stranded.has(meeting.id) {
      homeless.push(row(meeting, [meeting.room, why_homeless(run, meeting).text]))
    }
  }

  sections = [
    section("New rooms", rehoused),
    section("Moved by agreement", swapped),
    section("Declined swaps", attempts.flat_map(refusal_rows)),
    section("Still without a place", homeless),
    section("To check by hand", attempts.flat_map(doubt_rows)),
  ]
  summary =
    "Rehoused {rehoused.size.with_commas()} of {stranded.size.with_noun("meeting", "meetings")}."
  Report { text: "{sections.join("")}{preface(run.stop)}{summary}\n", homeless: homeless.size }
}

// A meeting may move more than once, but only one chain at a time has it.
fn latest_rooms(attempts: [Attempt]) -> Map<MeetingId, RoomName> {
  var rooms = Map<MeetingId, RoomName>()
  for attempt in attempts {
    for move in attempt.outcome.moved { rooms[move.meeting.id] = move.to.name }
  }

  rooms
}

fn why_homeless(run: Run, meeting: Meeting) -> Reason {
  if not run.before.rooms.any(room => room.suits(meeting)) { return :no_such_room }
  if run.progress.has_given_up(meeting.id) { return :expired }
  if run.stop is not :finished { return :ended_early }
  was_refused = run.progress.attempts.any(attempt => {
    attempt.chain.rehoused().id == meeting.id and attempt.outcome.ending is :refused(_)
  })

  if was_refused { :refused } else { :all_taken }
}

fn refusal_rows(attempt: Attempt) -> List<Row> {
  :refused(refusals) = attempt.outcome.ending else return []
  refusals.map(refusal => {
    move_row(refusal.move.meeting, refusal.move.to.name)
      + ["for {attempt.chain.rehoused().id}", "{describe(refusal.kind)}"]
  })
}

// What the service may or may not have done before it stopped answering.
fn doubt_rows(attempt: Attempt) -> List<Row> {
  var rows = List<Row>()
  if attempt.outcome.ending is :unconfirmed(move) {
    rows.push(row(move.meeting, ["keeps {move.from.name}, but may have {move.to.name} too"]))
  } else if attempt.outcome.ending is :unvacated(move) {
    rows.push(row(move.meeting, ["has {move.to.name}, but may still have {move.from.name} too"]))
  }

  if not attempt.outcome.is_released {
    rooms = attempt.chain.map(move => move.to.name).join(", ")
    rows.push(row(attempt.chain.rehoused(), ["its hold on {rooms} may last until it expires"]))
  }

  rows
}

fn move_row(meeting: Meeting, to: RoomName) -> Row { row(meeting, ["{meeting.room} -> {to}"]) }

fn row(meeting: Meeting, details: Row) -> Row {
  cells: Row = [meeting.id, "{meeting.when}", meeting.organizer]
  cells + details
}

// The table replaces control characters, so a name in the file can't forge a line of the report.
fn section(title: Str, rows: [Row]) -> Text {
  if rows.is_empty() { return "" }
  lines = unicode.format_table(rows, []).lines().map(line => "  {line}\n")
  "{title} ({rows.size})\n{lines.join("")}\n"
}
