import sim
import ./booking { max_calls }
import ./consent { Organizers }
import ./samples { staircase, staircase_chain, staircase_ledger, staircase_offer }
import ./stand_in/ledger { Ledger }
import ./stand_in/organizers { Answer, Script, ScriptedOrganizers }
import ./stand_in/service { Books, Service }

with Books = staircase_ledger(), Booking = Service { delay: 20ms }

// The organizer of c agrees at once, and b's takes longer than a hold lasts.
fn attempt(answer: Answer = :agree) -> Outcome {
  scripts: Map<Text, Script> =
    Map.of_pairs([("b", Script { answer, after_ms: 45s }), ("c", Script { answer: :agree })])
  with Organizers = (ScriptedOrganizers { scripts }) { carry_out(HoldId(1), staircase_chain(), 1m) }
}

fn ended(ending: Ending, moves: Int = 0) -> Outcome {
  Outcome { moved: copy staircase_chain()[..moves], ending, is_released: true }
}

fn rooms_now() -> List<Text> {
  Books.calendar(Clock.monotonic()).meetings.map(it => it.room)
}

fn is_untouched() -> Bool { Books.calendar(Clock.monotonic()) == staircase() }

test "a chain stays on hold while its organizers think, and then everyone moves" {
  (outcome, was_booked) = tasks.all(
    () => attempt(),
    () => {
      _ = tasks.sleep(40s)
      staircase_chain().any(move => Books.book_for_other(move.new_slot(), Clock.monotonic()))
    },
  )

  expect outcome == ended(:completed, 3) and not was_booked
  expect rooms_now() == ["large", "medium", "small"]
  expect Books.calendar(Clock.monotonic()).blocked.is_empty()
}

test "a no or silence moves nobody, and releases the holds" {
  move = staircase_chain()[1]
  is_silent = each(true, false)
  expect attempt(if is_silent { :silence } else { :decline })
    == ended(:refused([Refusal { move, kind: if is_silent { :silent } else { :declined } }]))
  expect is_untouched()
}

test "nobody is asked if a room has been taken" {
  move = staircase_chain()[0]
  expect Books.book_for_other(move.new_slot(), Clock.monotonic())
  start = Clock.monotonic()
  expect attempt() == ended(:taken(move)) and Clock.monotonic() - start < 1s
}

test "a hold that expires withdraws the question" {
  Booking.renew.answer_next(:expired)
  expect attempt() == ended(:expired) and is_untouched()
}

test "a meeting keeps its room if the new one isn't confirmed" {
  Booking.confirm.answer_next(:not_held)
  expect attempt() == ended(:expired) and is_untouched()
}

test "a service that stops answering leaves the move in doubt" {
  move = staircase_chain()[0]
  if each(true, false) {
    for _ in 0..max_calls { Booking.confirm.answer_next(:timed_out) }
    expect attempt() == ended(:unconfirmed(move)) and is_untouched()
  } else {
    for _ in 0..max_calls { Booking.vacate.answer_next(:timed_out) }
    expect attempt() == ended(:unvacated(move), 1)
    expect rooms_now() == ["flooded", "large", "small"]
  }
}

test "a cancel releases the holds, but moves that have begun are finished" {
  sim.set_max_delay(0ms)
  (deadline, outcome) =
    each((15ms, ended(:interrupted)), (30s, ended(:interrupted)), (45_070ms, ended(:completed, 3)))
  expect tasks.limit_waits(deadline, () => attempt()) == outcome
  expect is_untouched() == outcome.moved.is_empty()
  expect Books.calendar(Clock.monotonic()).blocked.is_empty()
}

test "on a slow service, a chain is made whole or not at all, wherever it's canceled" (
  pace: u8,
  answer_time: u8,
  deadline: u8,
) {
  sim.set_max_delay(0ms)
  delay = 1s + 15ms * Int(pace)
  script = Script { answer: :agree, after_ms: 50ms * Int(answer_time) }
  scripts: Map<Text, Script> = Map.of_pairs([("b", script), ("c", script)])
  ledger = Ledger(staircase().rooms, staircase().meetings, delay + 10ms)
  with Books = take ledger, Organizers = (ScriptedOrganizers { scripts }) {
    with Booking = (Service { delay }) {
      cancel_after = 200ms * Int(deadline)
      outcome = tasks.limit_waits(cancel_after, () => carry_out(HoldId(1), staircase_chain(), 1m))
      had_agreed = cancel_after > delay + script.after_ms + 10ms
      expect outcome == ended(:completed, 3) or (not had_agreed and outcome == ended(:interrupted))
      expect Books.calendar(Clock.monotonic()).blocked.is_empty()
    }
  }
}

fn offer(answer: Answer, after_ms: Duration) -> Outcome {
  scripts: Map<Text, Script> = Map.of_pairs([("a", Script { answer, after_ms })])
  with Organizers = (ScriptedOrganizers { scripts }) {
    carry_out(HoldId(1), [staircase_offer()], 1m)
  }
}

test "a new time stays on hold until its organizer agrees, and then replaces the old booking" {
  move = staircase_offer()
  (outcome, was_booked) = tasks.all(
    () => offer(:agree, 45s),
    () => {
      _ = tasks.sleep(40s)
      expect Books.calendar(Clock.monotonic()).meetings == staircase().meetings
      Books.book_for_other(move.new_slot(), Clock.monotonic())
    },
  )

  expect outcome == Outcome { moved: [move], ending: :completed, is_released: true }
  after = Books.calendar(Clock.monotonic())
  expect not was_booked and after.blocked.is_empty()
  expect after.meetings[0] == samples.meeting("a", "large", 12, 10, 11)
}

test "a new time needs a yes in time, although the meeting's room is closed" {
  (answer, after_ms) = each((Answer.decline, 1s), (Answer.silence, 0s), (Answer.agree, 61s))
  refusal = Refusal {
    move: staircase_offer(),
    kind: if answer is :decline { :declined } else { :silent },
  }

  expect offer(answer, after_ms) == ended(:refused([refusal])) and is_untouched()
}
