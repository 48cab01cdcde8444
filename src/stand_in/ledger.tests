import ../rules { share_a_minute }
import ../samples {
  flooded, hours, meeting, reopening, room, staircase, staircase_chain, staircase_ledger,
  staircase_offer,
}
import ./reservations { as_list }

const ours = HoldId(1)
const theirs = HoldId(2)

pub fn all_booked(ledger: Ledger) -> List<Reservation> { as_list(ledger.reservations) }

fn small_at(start: Int, end: Int) -> Slot { Slot { room: "small", when: hours(start, end) } }

test "a campus that's double-booked already is refused" {
  late = meeting("b", "oak", 1, 10, 12)
  expect Ledger([room("oak", 4)], [meeting("a", "oak", 1, 9, 10), late], 1s) succeeds
  expect Ledger([room("oak", 4)], [meeting("a", "oak", 1, 9, 11), late], 1s) fails DoubleBooked {
    ..,
  }
}

type Hour = Int where 0 <= it < 24
type Length = Int where 1 <= it <= 3

test "meetings in any order are refused exactly when two overlap in one room" (
  drawn: [(Bool, Hour, Length); 5],
) {
  var meetings = List<Meeting>(), has_overlap = false
  for at, (is_oak, start, length) in drawn {
    guest = meeting("m{at}", if is_oak { "oak" } else { "elm" }, 1, start, start + length)
    if meetings.any(it => it.room == guest.room and share_a_minute(it.when, guest.when)) {
      has_overlap = true
    }

    meetings.push(guest)
  }

  ledger = Ledger([room("oak", 4), room("elm", 4)], meetings, 1s) catch DoubleBooked(_) {
    expect has_overlap
    return
  }

  calendar = ledger.calendar(Clock.monotonic())
  expect not has_overlap and calendar.meetings == meetings and calendar.blocked.is_empty()
  expect all_booked(ledger).size == meetings.size
}

test "a hold keeps others out until it expires" {
  var ledger = staircase_ledger()
  chain = staircase_chain()
  start = Clock.monotonic()
  expect ledger.hold(ours, chain, start) == :held(10s)
  expect ledger.hold(ours, chain, start) == :held(10s)
  expect ledger.hold(theirs, chain, start) == :taken(chain[0])
  expect ledger.calendar(start).blocked.size == 3
  expect ledger.book_for_other(small_at(10, 11), start)

  expect ledger.renew(ours, start + 9s) == :renewed
  expect not ledger.book_for_other(small_at(8, 10), start + 18s)

  expect ledger.renew(ours, start + 19s) == :expired
  expect ledger.hold(ours, chain, start + 19s) == :expired
  expect ledger.confirm(ours, chain[0], start + 19s) == :not_held
  expect ledger.book_for_other(small_at(8, 10), start + 19s)
  expect ledger.hold(theirs, chain, start + 19s) == :taken(chain[0])
  expect ledger.calendar(start + 19s).blocked == [small_at(8, 10), small_at(10, 11)]
}

test "an occupied room is held only behind the move that empties it" {
  var ledger = staircase_ledger()
  chain = staircase_chain()
  now = Clock.monotonic()
  expect ledger.hold(ours, copy chain[1..], now) == :taken(chain[1])
  expect ledger.calendar(now).blocked.is_empty()

  expect ledger.hold(ours, chain, now) is :held(_)
  expect ledger.confirm(ours, chain[0], now) == :confirmed
  expect ledger.confirm(ours, chain[1], now) == :not_held
  expect ledger.vacate(ours, chain[0]) == :vacated
  expect not ledger.book_for_other(chain[1].new_slot(), now)
  expect ledger.confirm(ours, chain[1], now) == :confirmed
  expect ledger.confirm(ours, chain[1], now + 1h) == :confirmed  // The first reply was lost.

  // The meeting b has two rooms for now.
  expect ledger.release(ours) == :released
  expect ledger.calendar(now).meetings.map(it => it.room) == ["flooded", "medium", "small"]
  expect ledger.calendar(now).blocked == [chain[1].meeting.slot()]
}

test "calls that arrive after a release change nothing" {
  var ledger = staircase_ledger()
  chain = staircase_chain()
  now = Clock.monotonic()
  expect ledger.hold(ours, chain, now) is :held(_)
  expect ledger.release(ours) == :released
  expect ledger.hold(ours, chain, now) == :expired and ledger.renew(ours, now) == :expired
  expect ledger.confirm(ours, chain[0], now) == :not_held
  expect ledger.vacate(ours, chain[0]) == :expired
  expect ledger.calendar(now) == staircase() and all_booked(ledger).size == 3
}

test "a live hold's id can't be used to take another chain's rooms" {
  var ledger = staircase_ledger()
  chain = staircase_chain()
  now = Clock.monotonic()
  expect ledger.hold(ours, copy chain[..1], now) is :held(_)
  expect ledger.hold(ours, copy chain[2..], now) == :expired
  expect ledger.calendar(now).blocked == [chain[0].new_slot()]
}

test "a move isn't held if it's wrong about a room or about its meeting" {
  var ledger = staircase_ledger()
  honest = staircase_chain()[0]
  move = each(
    Move.of(honest.meeting, Room { ..honest.from, closed: true }, honest.to),
    Move.of(meeting("b", "large", 8), room("large", 12), room("small", 8)),
    Move.of(meeting("b", "large", 4), room("large", 12), honest.to),
  ) else panic("each suits the room that it names")
  expect ledger.hold(ours, [move], Clock.monotonic()) == :taken(move)
  expect ledger.hold(ours, [honest], Clock.monotonic()) == :held(10s)
}

test "a meeting has both of its times from when the new one is confirmed until it gives up the old" {
  var ledger = staircase_ledger()
  move = staircase_offer()
  now = Clock.monotonic()
  expect ledger.hold(ours, [move], now) is :held(_)
  expect ledger.hold(theirs, [staircase_offer(11)], now) == :taken(staircase_offer(11))
  expect ledger.confirm(ours, staircase_offer(11), now) == :not_held

  expect ledger.confirm(ours, move, now) == :confirmed
  expect all_booked(ledger).filter(it => it.meeting == "a").map(it => it.slot)
    == [move.meeting.slot(), Slot { room: "large", when: hours(10, 11) }]
  expect ledger.vacate(ours, move) == :vacated
  expect all_booked(ledger).filter(it => it.meeting == "a").map(it => it.slot)
    == [Slot { room: "large", when: hours(10, 11) }]
}

test "the calendar shows both times of a meeting that's moving within its own room" {
  damp = reopening("damp", 4, 10)
  talk = meeting("a", "damp", 2, 9, 11)
  var ledger = Ledger([damp], [talk], 10s)
  now = Clock.monotonic()
  overlapping = Move.at(talk, damp, damp, hours(10, 12)) else panic("it fits")
  expect ledger.hold(theirs, [overlapping], now) == :taken(overlapping)

  move = Move.at(talk, damp, damp, hours(11, 13)) else panic("it fits")
  expect ledger.hold(ours, [move], now) is :held(_)
  expect ledger.confirm(ours, move, now) == :confirmed
  expect ledger.calendar(now).meetings == [move.arrived()]
  expect ledger.calendar(now).blocked == [talk.slot(), move.new_slot()]
  expect ledger.vacate(ours, move) == :vacated
  expect all_booked(ledger).map(it => it.slot) == [move.new_slot()]
}

test "a hold keeps others out on each of the days that it touches" {
  (start, end) = each((22, 24), (23, 25), (24, 26), (-30, 50))
  party = meeting("a", "flooded", 2, start, end)
  var ledger = Ledger([flooded(), room("small", 4)], [party], 10s)
  now = Clock.monotonic()
  move = Move.of(party, flooded(), room("small", 4)) else panic("it fits")
  expect ledger.hold(ours, [move], now) is :held(_)

  slot = each(small_at(23, 24), small_at(24, 25), small_at(23, 25), small_at(25, 50))
  expect ledger.book_for_other(slot, now) == not share_a_minute(slot.when, party.when)
}
