// Asks organizers whether their meetings may move.
import tasks
import ./moves { Chain, Move }

pub port Organizers {
  // Asks the organizer of the move's meeting, who may never answer.
  ask(move: Move) within forever -> agreed | declined
}

pub type RefusalKind = declined | silent
pub data Refusal { move: Move, kind: RefusalKind }

// It's withdrawn if the task was canceled before anyone had refused.
pub type Consent = given | refused(List<Refusal>) | withdrawn

type Reply = agreed | refused(RefusalKind) | withdrawn

// A meeting in a closed room has to change rooms anyway. Any other move, and any change of time,
// needs a yes to that very room and time.
pub spec fn is_permitted(move: Move) -> Bool {
  is_stranded = not move.from.is_open_in(move.meeting.when.start.minute)
  (is_stranded and move.when == move.meeting.when) or Organizers.ask(move) returned :agreed
}

// Asks all of a chain's organizers at once, and gives them `patience` to answer.
pub fn ask_all(chain: Chain, patience: Duration) -> Consent {
  claim if result is :given {
    every move in chain { is_permitted(move) }
  }

  replies = tasks.map(chain, move => ask(move, patience))
  if replies.all(reply => reply is :agreed) { return :given }
  var refusals = List<Refusal>()
  for at, reply in replies {
    if reply is :refused(kind) { refusals.push(Refusal { move: chain[at], kind }) }
  }

  if refusals.is_empty() { :withdrawn } else { :refused(refusals) }
}

fn ask(move: Move, patience: Duration) -> Reply {
  claim if result is :agreed { is_permitted(move) }

  if move.leaves_closed_room() and not move.changes_time() { return :agreed }
  match tasks.limit_waits(patience, () => Organizers.ask(move)) {
    :agreed => :agreed
    :declined => {
      tasks.cancel_siblings()  // One no ends the chain, so its rooms needn't stay on hold.
      :refused(:declined)
    }
    :timed_out | :canceled | :malformed => if tasks.is_canceled() {
      :withdrawn
    } else {
      :refused(:silent)
    }
  }
}
