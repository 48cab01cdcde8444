// Carries out one chain: hold its rooms, ask its organizers, make its moves, and release the hold.
import tasks
import ./booking { Booking, HoldId, until_answered }
import ./consent { Refusal, ask_all, is_permitted }
import ./moves { Chain, Move }

pub type Ending =
  | completed
  | taken(Move)  // someone else got that move's room first
  | refused(List<Refusal>)
  | expired
  | interrupted

  // In the rest, the service stopped answering.
  | unanswered
  | unconfirmed(Move)  // the meeting has its old room, and may have the new one too
  | unvacated(Move)    // the meeting has its new room, and may have the old one too

pub data Outcome {
  moved: List<Move>,  // the moves that were confirmed
  ending: Ending,
  is_released: Bool,
}

pub fn Outcome.is_unanswered(self) -> Bool {
  not @is_released or @ending is :unanswered | :unconfirmed(_) | :unvacated(_)
}

pub fn carry_out(id: HoldId, chain: Chain, patience: Duration) -> Outcome {
  // No meeting gives up its room until its new one is confirmed.
  claim before Booking.vacate(_, move) { Booking.confirm(id, move) returned :confirmed }

  // Nobody is moved until every organizer in the chain has agreed.
  claim before Booking.confirm(_, move) {
    chain.has(move) and every other in chain { is_permitted(other) }
  }

  // The service has checked the chain's rooms and meetings against its own by then.
  claim before Booking.confirm(_, _) { Booking.hold(id, chain) returned :held(_) }

  // However the chain ends, its hold is released.
  claim before Booking.hold(held, _) { held == id and Booking.release never called }
  claim Booking.release(id) called
  claim if result.is_released { Booking.release(id) returned :released }

  // The moves that are reported are exactly those that were confirmed.
  claim every Booking.confirm(_, move) returned answer {
    if answer is :confirmed { result.moved.has(move) }
  }

  claim every move in result.moved { Booking.confirm(id, move) returned :confirmed }
  claim if result.ending is :completed { result.moved == chain }

  // A meeting that has moved doesn't keep its old room too, unless the outcome says that it may.
  claim every move in result.moved {
    result.ending == :unvacated(move) or Booking.vacate(id, move) returned :vacated
  }

  asked_at = Clock.monotonic()
  (moved, ending) = match hold(id, chain) {
    some(:held(time)) => ask_and_move(id, chain, patience, Lease { time, asked_at })
    some(:taken(move)) => (List<Move>(), Ending.taken(move))
    some(_) => (List<Move>(), Ending.expired)
    none => (List<Move>(), without_answer())
  }

  // A cancel mustn't leave a room on hold.
  Outcome { moved, ending, is_released: tasks.uncanceled(forever, () => release(id)) }
}

// How long a hold lasts. That time began no earlier than when the hold was asked for.
data Lease { time: Duration, asked_at: MonotonicTime }

// The answers and the moves can each take longer than a hold lasts, so it's renewed beside both.
fn ask_and_move(
  id: HoldId,
  chain: Chain,
  patience: Duration,
  lease: Lease,
) -> (List<Move>, Ending) {
  (consent, lapse) = tasks.race(() => ask_all(chain, patience), () => keep_held(id, lease))
  match consent {
    :given => {}
    :refused(refusals) => return ([], :refused(refusals))
    :withdrawn => return ([], lapse)
  }

  // Neither a cancel nor a lapsed hold may leave a meeting between two rooms.
  tasks.uncanceled(
    forever,
    () => tasks.cancel_when(
      () => make_moves(id, chain),
      () => {
        _ = keep_held(id, lease)
        _ = tasks.sleep(forever)  // Returning would cancel the moves.
      },
    ),
  )
}

// Renews the hold a third of its time after it was last asked for, or at once if the call took
// longer than that. This only returns when it can't go on.
fn keep_held(id: HoldId, lease: Lease) -> Ending {
  var asked_at = lease.asked_at
  while tasks.sleep(max(asked_at + lease.time / 3 - Clock.monotonic(), 0s)) is :woke {
    asked_at = Clock.monotonic()
    if not (renew(id) else break) { return :expired }
  }

  without_answer()
}

fn without_answer() -> Ending {
  if tasks.is_canceled() { :interrupted } else { :unanswered }
}

// Moves that were made stay made if a later one fails, since their old rooms may be gone by then.
fn make_moves(id: HoldId, chain: Chain) -> (List<Move>, Ending) {
  var moved = List<Move>()
  for move in chain {
    if not (confirm(id, move) else return (moved, :unconfirmed(move))) { return (moved, :expired) }
    moved.push(move)
    if not vacate(id, move) { return (moved, :unvacated(move)) }
  }

  (moved, :completed)
}

// Each of these calls is repeated until the service answers it.

fn hold(id: HoldId, chain: Chain) -> Booking.hold? {
  until_answered(() => {
    answer = Booking.hold(id, chain)
    if answer is :held(_) | :taken(_) | :expired { answer } else { none }
  })
}

// A cancel lets a call finish, since the moves may be about to rely on it.
fn renew(id: HoldId) -> Bool? {
  until_answered(() => match tasks.uncanceled(forever, () => Booking.renew(id)) {
    :renewed => true
    :expired => false
    :timed_out | :canceled | :malformed | :cut_short(_) => none
  })
}

fn confirm(id: HoldId, move: Move) -> Bool? {
  until_answered(() => match Booking.confirm(id, move) {
    :confirmed => true
    :not_held => false
    :timed_out | :canceled | :malformed | :cut_short(_) => none
  })
}

fn vacate(id: HoldId, move: Move) -> Bool {
  until_answered(() => if Booking.vacate(id, move) is :vacated { true } else { none }) is not none
}

fn release(id: HoldId) -> Bool {
  until_answered(() => if Booking.release(id) is :released { true } else { none }) is not none
}
