// Reads a printed report as a user would, and compares it with what the service and the organizers
// saw. It never looks at the worker's own record of its attempts.
import ./audit { History, rooms_booked_for }
import ./campus { Calendar, Meeting }
import ./samples { is_good_enough }
import ./stand_in/ledger { Ledger }

type Row = List<Text>

pub data Printed { sections: Map<Text, List<Row>>, summary: Text }

pub fn Printed.read(text: Str) -> Printed {
  var blocks = text.split_text("\n\n").list(), sections = Map<Text, List<Row>>()
  summary = blocks.pop() else panic("a split has at least one part")
  for block in blocks {
    lines = block.lines()
    (title, count) = lines[0].cut_text(" (")
    expect count == "{lines.size - 1})" and not sections.has(title)
    sections[title] = lines[1..].map(cells)
  }

  Printed { sections, summary }
}

fn cells(line: Str) -> Row {
  var row = Row()
  for cell in line.split_text("  ") {
    if not cell.is_blank() { row.push(cell.trim()) }
  }

  row
}

pub fn Printed.rows(self, title: Str) -> List<Row> { copy @sections.get(title) else [] }

pub fn Printed.is_finished(self) -> Bool { @summary.starts_with("Rehoused") }

fn row_for(guest: Meeting, details: Row) -> Row {
  start: Row = [guest.id, "{guest.when}", guest.organizer]
  start + details
}

// Each meeting is listed under the right title, with the room that the ledger has for it.
pub fn Printed.check_rooms(self, before: Calendar, ledger: Ledger) {
  var rehoused = List<Row>(), swapped = List<Row>(), homeless = List<Row>()
  for guest in before.meetings {
    place = @sure_room(guest, rooms_booked_for(ledger, guest.id))
    was_stranded = before.rooms.any(it => it.name == guest.room and it.closed)
    moved = row_for(guest, ["{guest.room} -> {place}"])
    match (was_stranded, place != guest.room) {
      (true, true) => rehoused.push(moved)
      (false, true) => swapped.push(moved)
      (true, false) => homeless.push(row_for(guest, [place]))
      (false, false) => {}
    }
  }

  expect @rows("New rooms") == rehoused
  expect @rows("Moved by agreement") == swapped
  expect @rows("Still without a place").map(row => copy row[..4]) == homeless
  expect @summary.contains("Rehoused {rehoused.size} of {rehoused.size + homeless.size} meeting")
}

// A meeting has one room, unless the report says which it's sure to have and which it may have too.
fn Printed.sure_room(self, guest: Meeting, booked: [Text]) -> Text {
  for row in @rows("To check by hand").filter(it => it[0] == guest.id) {
    words = row[3].words().list()
    if words[0] is not "keeps" | "has" { continue }
    sure = words[1].trim_suffix(",")
    expect booked.has(sure) and booked.all(it => it == sure or it == words[words.size - 2])
    return sure
  }

  expect booked.size == 1
  booked[0]
}

// Every no and every silence is listed once, and nobody else is blamed.
pub fn Printed.check_declined_swaps(self, history: History) {
  refusals = history.questions().filter(it => it.reply is :no | :silence).map(question => {
    row_for(question.move.meeting, [
      "{question.move.from.name} -> {question.move.to.name}",
      "for {history.beneficiary(question.hold)}",
      if question.reply is :no { "said no" } else { "didn't answer" },
    ])
  })

  expect @rows("Declined swaps").sorted() == refusals.sorted()
}

pub fn Printed.check_reasons(self, before: Calendar, history: History) {
  for row in @rows("Still without a place") {
    guest = before.meetings.first_where(it => it.id == row[0]) else panic("unknown meeting")
    was_refused = history.questions().any(it => {
      it.reply is :no | :silence and history.beneficiary(it.hold) == guest.id
    })

    // The news of an expiry can be lost, so the worker may have counted fewer.
    if row[4] == "its holds kept expiring" {
      expect history.expired.count(hold => history.beneficiary(hold) == guest.id) >= 3
      continue
    }

    expect row[4]
      == if not before.rooms.any(it => is_good_enough(it, guest)) {
        "no open room has the seats and equipment"
      } else if not @is_finished() {
        "the run ended early"
      } else if was_refused {
        "the swaps that would free a room were refused"
      } else {
        "every room that suits it is taken"
      }
  }
}

// A hold that was never released is owned up to.
pub fn Printed.check_holds(self, history: History) {
  for id, hold in history.holds {
    rooms = hold.chain.map(move => move.to.name).join(", ")
    warning = row_for(hold.chain.rehoused(), ["its hold on {rooms} may last until it expires"])
    expect history.released.has(id) or @rows("To check by hand").has(warning)
  }
}
