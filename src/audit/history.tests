// The holds and questions of one run, as the service and the organizers saw them.
import ../booking { HoldId }
import ../campus { Calendar }
import ../consent { Organizers }
import ../moves { Chain, Move }
import ../rules { is_overrunning }

// A test calls this shortly before it cancels a run. A question that times out later was cut off,
// and isn't silence.
pub port Deadline {
  is_near()
}

pub type Reply = yes | no | silence | cut_off

// A question to an organizer, and the hold that it was asked under.
pub data Question { hold: HoldId, move: Move, reply: Reply }

pub fn is_offer(move: Move) -> Bool { move.new_slot().when != move.meeting.when }

// The calendar is as it was just before the hold.
pub data GrantedHold { chain: Chain, questions_before: Int, calendar: Calendar }

pub data History {
  questions_before: Int,                    // A test's earlier runs asked these.
  deadlines_before: Int,                    // And they came near these.
  holds: Map<HoldId, GrantedHold> = Map(),  // oldest first
  expired: Set<HoldId> = Set(),             // A call came too late for these.
  released: Set<HoldId> = Set(),
}

pub fn History.new() -> History {
  History {
    questions_before: Organizers.ask.calls.size,
    deadlines_before: Deadline.is_near.calls.size,
  }
}

// The meeting that a hold's chain was to rehouse.
pub fn History.beneficiary(self, hold: HoldId) -> Text {
  @holds[hold].chain.last()?.meeting.id else panic("a chain has a move")
}

// The offers that were held, oldest first.
pub fn History.offers(self) -> List<GrantedHold> {
  @holds.values().filter(it => is_offer(it.chain[0]))
}

pub fn GrantedHold.is_for_overrunning(self) -> Bool {
  is_overrunning(@calendar.rooms, @chain.rehoused())
}

pub fn History.expiries_for(self, id: Text) -> Int {
  @expired.count(hold => @beneficiary(hold) == id)
}

pub fn History.note_expiry(edit self, id: HoldId) {
  if not @released.has(id) { _ = @expired.add(id) }
}

pub fn History.questions(self) -> List<Question> {
  var questions = List<Question>()
  for at, call in Organizers.ask.calls {
    if at < @questions_before { continue }
    move = call.args.move
    hold = @holds.keys()
        .last_where(id => @holds[id].questions_before <= at and @holds[id].chain.has(move))
      else panic("an organizer was asked about a move that was never held")
    was_running = call.end_index is some(end)
      and Deadline.is_near.calls[@deadlines_before..].all(it => end < it.start_index)
    reply: Reply = match call.result {
      some(:agreed) => :yes
      some(:declined) => :no
      some(:timed_out | :malformed) if was_running => :silence
      else => :cut_off
    }

    questions.push(Question { hold, move, reply })
  }

  questions
}
