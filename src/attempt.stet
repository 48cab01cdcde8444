// Carries out one chain: hold its rooms, ask its organizers, make its moves, and release the hold.
import tasks
import ./booking { Booking, HoldId, until_answered }
import ./consent { Refusal, ask_all, is_permitted }
import ./moves { Chain, Move }

pub type Ending =
  | completed
  | taken(Move)  // someone else got that move's room first
  | refused(List<Refusal>)
  | expired
  | interrupted

  // In the rest, the service stopped answering.
  | unanswered
  | unconfirmed(Move)  // the meeting has its old room, and may have the new one too
  | unvacated(Move)    // the meeting has its new room, and may have the old one too

pub data Outcome {
  moved: List<Move>,  // the moves that were confirmed
  ending: Ending,
  is_released: Bool,
}

pub fn carry_out(id: HoldId, chain: Chain, patience: Duration) -> Outcome {
  // No meeting gives up its room until its new one is confirmed.
  claim before Booking.vacate(_, move) { Booking.confirm(id, move) returned :confirmed }

  // Nobody is moved until every organizer in the chain has agreed.
  claim before Booking.confirm(_, move) {
    chain.has(move) and every other in chain { is_permitted(other) }
  }

  // The service has checked the chain's rooms and meetings against its own by then.
  claim before Booking.confirm(_, _) { Booking.hold(id, chain) returned :held(_) }

  // However the chain ends, its hold is released.
  claim before Booking.hold(held, _) { held == id and Booking.release never called }
  claim Booking.release(id) called
  claim if result.is_released { Booking.release(id) returned :released }

  // The moves that are reported are exactly those that were confirmed.
  claim every Booking.confirm(_, move) returned answer {
    if answer is :confirmed { result.moved.has(move) }
  }

  claim every move in result.moved { Booking.confirm(id, move) returned :confirmed }
  claim if result.ending is :completed { result.moved == chain }

  // A cancel mustn't leave a meeting between two rooms, or a room on hold.
  (moved, ending) = match prepare(id, chain, patience) {
    some(obstacle) => (List<Move>(), obstacle)
    none => tasks.uncanceled(forever, () => make_moves(id, chain))
  }

  Outcome { moved, ending, is_released: tasks.uncanceled(forever, () => release(id)) }
}

// Holds the rooms and asks the organizers. Returns none if the moves may go ahead.
fn prepare(id: HoldId, chain: Chain, patience: Duration) -> Ending? {
  hold_time = match hold(id, chain) else return without_answer() {
    :held(time) => time
    :taken(move) => return :taken(move)
    else => return :expired
  }

  (consent, lapse) = tasks.race(() => ask_all(chain, patience), () => keep_held(id, hold_time))
  match consent {
    :given => none
    :refused(refusals) => :refused(refusals)
    :withdrawn => lapse
  }
}

// People may take longer to answer than a hold lasts. This only returns when it can't go on.
fn keep_held(id: HoldId, hold_time: Duration) -> Ending {
  while tasks.sleep(hold_time / 3) is :woke {
    if not (renew(id) else break) { return :expired }
  }

  without_answer()
}

fn without_answer() -> Ending {
  if tasks.is_canceled() { :interrupted } else { :unanswered }
}

// Moves that were made stay made if a later one fails, since their old rooms may be gone by then.
fn make_moves(id: HoldId, chain: Chain) -> (List<Move>, Ending) {
  var moved = List<Move>()
  for move in chain {
    if not (renew(id) else return (moved, :unanswered)) { return (moved, :expired) }
    if not (confirm(id, move) else return (moved, :unconfirmed(move))) { return (moved, :expired) }
    moved.push(move)
    if not vacate(id, move) { return (moved, :unvacated(move)) }
  }

  (moved, :completed)
}

// Each of these calls is repeated until the service answers it.

fn hold(id: HoldId, chain: Chain) -> Booking.hold? {
  until_answered(() => {
    answer = Booking.hold(id, chain)
    if answer is :held(_) | :taken(_) | :expired { answer } else { none }
  })
}

fn renew(id: HoldId) -> Bool? {
  until_answered(() => match Booking.renew(id) {
    :renewed => true
    :expired => false
    :timed_out | :canceled | :malformed | :cut_short(_) => none
  })
}

fn confirm(id: HoldId, move: Move) -> Bool? {
  until_answered(() => match Booking.confirm(id, move) {
    :confirmed => true
    :not_held => false
    :timed_out | :canceled | :malformed | :cut_short(_) => none
  })
}

fn vacate(id: HoldId, move: Move) -> Bool {
  until_answered(() => if Booking.vacate(id, move) is :vacated { true } else { none }) is not none
}

fn release(id: HoldId) -> Bool {
  until_answered(() => if Booking.release(id) is :released { true } else { none }) is not none
}
