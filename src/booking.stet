// The booking service, as the worker sees it.
import backoff
import ./campus { Calendar }
import ./moves { Chain, Move }

// The worker chooses a new one for each chain, which makes every call safe to repeat.
pub type HoldId = distinct Int

pub port Booking {
  calendar() within 5s -> Calendar

  // Keeps everyone else out of all of the chain's new rooms for the time given, or else names a
  // move that can't be held. A room may be held while an earlier move's meeting is still in it.
  hold(id: HoldId, chain: Chain) within 5s -> held(Duration) | taken(Move) | expired

  // Starts the hold's time again.
  renew(id: HoldId) within 5s -> renewed | expired

  // Books the new room, if it's still held and now empty. The meeting keeps its old room too.
  confirm(id: HoldId, move: Move) within 5s -> confirmed | not_held

  // Gives up the old room.
  vacate(id: HoldId, move: Move) within 5s -> vacated | expired

  // Ends the hold. Calls with this id that arrive later change nothing.
  release(id: HoldId) within 5s -> released
}

pub const max_calls = 5

// Repeats a call until it returns an answer. Gives up after a few tries, or if the task is
// canceled.
pub fn until_answered<T>(call: fn() -> T?) -> T? {
  var pause = backoff.Backoff.new(max_attempts: max_calls)
  loop {
    if call() is some(answer) { return answer }
    if not pause.wait() { return none }
  }
}
