// Reads a printed report as a user would, and compares it with what the service and the organizers
// saw. It never looks at the worker's own record of its attempts.
import ../campus { Calendar, Meeting, Slot }
import ../rules { is_good_enough, is_stranded }
import ../stand_in/ledger { Ledger, all_booked }
import ../times { Span }
import ./history { History, Question, is_offer }

type Row = List<Text>

pub data Printed { sections: Map<Text, List<Row>>, summary: Text }

pub fn Printed.read(text: Str) -> Printed {
  var blocks = text.split_text("\n\n").list(), sections = Map<Text, List<Row>>()
  summary = blocks.pop() else panic("a split has at least one part")
  for block in blocks {
    lines = block.lines()
    (title, count) = lines[0].cut_text(" (")
    expect count == "{lines.size - 1})" and not sections.has(title)
    sections[title] = lines[1..].map(cells)
  }

  Printed { sections, summary }
}

fn cells(line: Str) -> Row {
  var row = Row()
  for cell in line.split_text("  ") {
    if not cell.is_blank() { row.push(cell.trim()) }
  }

  row
}

pub fn Printed.rows(self, title: Str) -> List<Row> { copy @sections.get(title) else [] }

pub fn Printed.is_finished(self) -> Bool { @summary.starts_with("Rehoused") }

pub fn Printed.has_reason(self, guest: Meeting, reason: Str) -> Bool {
  @rows("Still without a place").any(row => row[0] == guest.id and row[4] == reason)
}

fn row_for(guest: Meeting, details: Row) -> Row {
  start: Row = [guest.id, "{guest.when}", guest.organizer]
  start + details
}

// Both ends are on one day, so this is what follows the date.
fn at_time(when: Span) -> Text { "at {"{when}".last_bytes("09:00-10:00".size)}" }

fn place_text(guest: Meeting, slot: Slot) -> Text {
  if slot.when == guest.when { slot.room } else { "{slot.room} {at_time(slot.when)}" }
}

// Each meeting is listed under the right title, with the room and time that the ledger has for it.
pub fn Printed.check_rooms(self, before: Calendar, ledger: Ledger) {
  var rehoused = List<Row>(), swapped = List<Row>(), still_stranded = List<Row>()
  var retimed = List<Row>()
  for guest in before.meetings {
    slot =
      @sure_slot(guest, all_booked(ledger).filter(it => it.meeting == guest.id).map(it => it.slot))
    place = slot.room
    was_stranded = is_stranded(before.rooms, guest)
    moved = row_for(guest, ["{guest.room} -> {place}"])
    match (was_stranded, slot != guest.slot()) {
      (true, true) if slot.when != guest.when => retimed.push(moved + [at_time(slot.when)])
      (true, true) => rehoused.push(moved)
      (false, true) => swapped.push(moved)
      (true, false) => still_stranded.push(row_for(guest, [place]))
      (false, false) => {}
    }
  }

  expect @rows("New rooms") == rehoused
  expect @rows("New times") == retimed
  expect @rows("Moved by agreement") == swapped
  expect @rows("Still without a place").map(row => copy row[..4]) == still_stranded
  housed = rehoused.size + retimed.size
  expect @summary.contains("Rehoused {housed} of {housed + still_stranded.size} meeting")
  expect if retimed.is_empty() {
    not @summary.contains("new time")
  } else {
    @summary.ends_with(", {retimed.size} at a new time.\n")
  }
}

// A meeting has one room, unless the report says which it's sure to have and which it may have too.
fn Printed.sure_slot(self, guest: Meeting, booked: [Slot]) -> Slot {
  for row in @rows("To check by hand").filter(it => it[0] == guest.id) {
    (verb, some(rest)) = row[3].cut(' ') else continue
    if verb is not "keeps" | "has" { continue }
    sure = booked.first_where(it => rest.starts_with("{place_text(guest, it)}, but "))
      else panic("it doesn't have what it's said to have")
    expect booked.all(it => it == sure or rest.ends_with(" have {place_text(guest, it)} too"))
    return sure
  }

  expect booked.size == 1
  booked[0]
}

fn refusals_in(history: History) -> List<Question> {
  history.questions().filter(it => it.reply is :no | :silence)
}

fn reply_text(question: Question) -> Text {
  if question.reply is :no { "said no" } else { "didn't answer" }
}

// Every no and every silence is listed once, and nobody else is blamed.
pub fn Printed.check_declined_swaps(self, history: History) {
  refusals = refusals_in(history).filter(it => not is_offer(it.move)).map(question => {
    row_for(question.move.meeting, [
      "{question.move.from.name} -> {question.move.to.name}",
      "for {history.beneficiary(question.hold)}",
      reply_text(question),
    ])
  })

  expect @rows("Declined swaps").sorted() == refusals.sorted()
}

pub fn Printed.check_declined_times(self, before: Calendar, history: History) {
  var expected = List<Row>()
  refusals = refusals_in(history).filter(it => is_offer(it.move))
  for guest in before.meetings {
    for question in refusals.filter(it => it.move.meeting.id == guest.id) {
      slot = question.move.new_slot()
      expected.push(row_for(guest, [
        "{guest.room} -> {slot.room}",
        at_time(slot.when),
        reply_text(question),
      ]))
    }
  }

  expect @rows("Declined times") == expected
}

pub fn Printed.check_reasons(self, before: Calendar, history: History) {
  for row in @rows("Still without a place") {
    guest = before.meetings.first_where(it => it.id == row[0]) else panic("unknown meeting")
    refusals = refusals_in(history)
      .filter(it => history.holds[it.hold].chain.any(move => move.meeting == guest))

    // The news of an expiry can be lost, so the worker may have counted fewer.
    if row[4] == "its holds kept expiring" {
      expect history.expiries_for(guest.id) >= 3
      continue
    }

    expect row[4]
      == if refusals.any(it => is_offer(it.move)) {
        "another time was refused"
      } else if not before.rooms.any(it => is_good_enough(it, guest)) {
        "no open room has the seats and equipment"
      } else if not @is_finished() {
        "the run ended early"
      } else if not refusals.is_empty() {
        "the swaps that would free a room were refused"
      } else {
        "every room that suits it is taken"
      }
  }
}

// A hold that was never released is owned up to.
pub fn Printed.check_holds(self, history: History) {
  for id, hold in history.holds {
    rooms = hold.chain.map(move => place_text(move.meeting, move.new_slot())).join(", ")
    warning = row_for(hold.chain.rehoused(), ["its hold on {rooms} may last until it expires"])
    expect history.released.has(id) or @rows("To check by hand").has(warning)
  }
}
