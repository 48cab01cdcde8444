// The stand-in booking service: a ledger that takes a while to reach.
import tasks
import ../booking { Booking, HoldId }
import ../moves { Chain, Move }
import ./ledger { Ledger }

pub shared port Books = Ledger { calendar, hold, renew, confirm, vacate, release, book_for_other }

// Each call takes `delay`, half on its way there and half on its way back. So an answer can be out
// of date when it arrives, and a call that's cut short may have taken effect.
pub data Service { delay: Duration }

fn Service.round_trip<T>(self, call: fn(MonotonicTime) -> T) -> T? {
  if tasks.sleep(@delay / 2) is not :woke { return none }
  answer = call(Clock.monotonic())
  if tasks.sleep(@delay / 2) is :woke { answer } else { none }
}

pub Service is Booking {
  fn calendar(self) -> Booking.calendar {
    claim never uses Books except [Books.calendar]

    :ok(@round_trip(now => Books.calendar(now)) else return :timed_out)
  }

  fn hold(self, id: HoldId, chain: Chain) -> Booking.hold {
    claim never uses Books except [Books.hold]
    claim before Books.hold(sent_id, sent_chain, _) { sent_id == id and sent_chain == chain }
    claim if result is :held(_) { Books.hold(id, chain, _) returned :held(_) }

    @round_trip(now => Books.hold(id, chain, now)) else :timed_out
  }

  fn renew(self, id: HoldId) -> Booking.renew {
    claim never uses Books except [Books.renew]

    @round_trip(now => Books.renew(id, now)) else :timed_out
  }

  fn confirm(self, id: HoldId, move: Move) -> Booking.confirm {
    claim never uses Books except [Books.confirm]
    claim before Books.confirm(sent_id, sent_move, _) { sent_id == id and sent_move == move }
    claim if result is :confirmed { Books.confirm(id, move, _) returned :confirmed }

    @round_trip(now => Books.confirm(id, move, now)) else :timed_out
  }

  fn vacate(self, id: HoldId, move: Move) -> Booking.vacate {
    claim never uses Books except [Books.vacate]
    claim before Books.vacate(sent_id, sent_move) { sent_id == id and sent_move == move }
    claim if result is :vacated { Books.vacate(id, move) returned :vacated }

    @round_trip(_ => Books.vacate(id, move)) else :timed_out
  }

  fn release(self, id: HoldId) -> Booking.release {
    claim never uses Books except [Books.release]
    claim before Books.release(sent_id) { sent_id == id }
    claim if result is :released { Books.release(id) returned :released }

    @round_trip(_ => Books.release(id)) else :timed_out
  }
}
