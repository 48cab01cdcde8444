// What the worker has tried so far, and so what it should try next.
import ./attempt { Outcome }
import ./booking { HoldId }
import ./campus { Calendar, Meeting, MeetingId }
import ./hand_out { HandOut }
import ./moves { Chain, Move }
import ./offers { Leeway, choose_offers, is_clear_of, is_clear_of_both }
import ./planner { OffLimits, Planner, Swaps }

// A meeting is given up after this many of its holds have expired, or a slow service would have
// its organizers asked forever.
pub const max_expiries = 3

pub data Attempt { id: HoldId, chain: Chain, outcome: Outcome }

// Its move of an overrunning meeting, if it made one.
pub fn Attempt.overrunning_move(self) -> read Move? {
  @outcome.moved.first_where(move => move.is_for_overrunning())
}

// An offer opens up a free room or a chain only if it moved an overrunning meeting, and some
// meeting could go into the time that it left.
pub fn Attempt.may_help_others(self, calendar: Calendar, max_swaps: Swaps) -> Bool {
  move = @overrunning_move() else return false
  movable = if max_swaps == 0 { calendar.stranded() } else { calendar.meetings }
  movable.any(it => it.when.overlaps(move.meeting.when) and move.from.suits(it))
}

pub type Progress {
  running: Map<HoldId, Chain> = Map(),
  pub readonly attempts: List<Attempt> = [],  // in the order that they ended
  pub readonly is_service_down: Bool = false,
  off_limits: OffLimits = OffLimits {},
  expiries: Map<MeetingId, Int> = Map(),
}

pub fn Progress.new() -> Progress { Progress {} }

pub fn Progress.is_idle(self) -> Bool { @running.is_empty() }

pub fn Progress.has_given_up(self, id: MeetingId) -> Bool {
  (@expiries.get(id) else 0) >= max_expiries
}

// An overrunning meeting is on its way to a free room, and needs nobody's answer. Until it has
// gone, nobody should get a second-best room or be asked to move.
fn Progress.is_overrunning_leaving(self) -> Bool {
  @running.any((_, chain) => chain.kind() is :free_room and chain.last_move().is_for_overrunning())
}

// Returns moves to free rooms that don't compete with each other, or with the running chains.
pub fn Progress.plan_free_rooms(self, calendar: Calendar) -> List<Chain> {
  claim every chain in result {
    every move in chain { move.is_true_to(calendar) }
  }

  if @is_overrunning_leaving() { return [] }
  moves = @hand_out(calendar).first_moves(calendar, later => @hand_out(later))
  var chains = List<Chain>()
  for move in take moves { chains.push([move]) }
  chains
}

fn Progress.hand_out(self, calendar: Calendar) -> HandOut {
  @planner(calendar).hand_out_free_rooms(@stranded_in_order(calendar))
}

fn Progress.planner(self, calendar: Calendar) -> Planner {
  claim identical(result.calendar, calendar)

  var planner = Planner(calendar, @off_limits)
  for _, chain in @running { planner.pencil_in(chain) }
  planner
}

// Returns chains that don't compete with each other, or with those that are running. Free rooms
// have been handed out by now.
pub fn Progress.plan_swaps(self, calendar: Calendar, max_swaps: Swaps) -> List<Chain> {
  claim every chain in result {
    every move in chain { move.is_true_to(calendar) }
  }

  if max_swaps == 0 or @is_overrunning_leaving() { return [] }

  // An overrunning meeting may be rehoused by another's chain.
  var planner = @planner(calendar), chains = List<Chain>(), moving = Set<MeetingId>()
  for meeting in @stranded_in_order(calendar) {
    if moving.has(meeting.id) { continue }
    chain = planner.find_chain(meeting.id, max_swaps) else continue
    planner.pencil_in(chain)
    moving.extend(chain.meeting_ids())
    chains.push(chain)
  }

  chains
}

// Returns offers of other times that don't compete with each other, or with those that are open.
// `in_order` is what `stranded_in_order` returned when offers began.
pub fn Progress.plan_offers(
  self,
  calendar: Calendar,
  in_order: [Meeting],
  leeway: Leeway,
) -> List<Chain> {
  claim every chain in result {
    offer = chain.last_move()
    chain.kind() is :offer
      and offer.is_true_to(calendar)
      and leeway.allows(offer.meeting.when, offer.when)
  }

  // The organizer has no other meeting at the new time, however the open offers end.
  claim every chain in result {
    every other in calendar.meetings { is_clear_of(chain.last_move(), other) }
  }

  claim every chain in result {
    every _, under_way in @running {
      every other in under_way { is_clear_of_both(chain.last_move(), other) }
    }
  }

  claim every at, chain in result {
    every earlier in result[..at] {
      is_clear_of(chain.last_move(), earlier.last_move().arrived())
    }
  }

  open = @running.values().flat_map(chain => chain)
  to_spare = @stranded_not_given_up(calendar)
  not_under_way = Set.of(@not_under_way(to_spare))
  to_offer = in_order.filter(it => not_under_way.has(it) and not @off_limits.meetings.has(it.id))
  choose_offers(calendar, @off_limits, open, to_offer, to_spare, leeway).map(offer => [offer])
}

// The meetings to plan for, with those that have the fewest rooms at their own time first.
pub fn Progress.stranded_in_order(self, calendar: Calendar) -> List<Meeting> {
  var stranded = @not_under_way(@stranded_not_given_up(calendar))
  stranded.sort_by_int(meeting => calendar.rooms.count(room => room.suits(meeting)))
  stranded
}

// These would get a room that came free at their own time, even after refusing another time.
fn Progress.stranded_not_given_up(self, calendar: Calendar) -> List<Meeting> {
  calendar.stranded().filter(meeting => not @has_given_up(meeting.id))
}

// Leaves out the meetings that are in a running chain.
fn Progress.not_under_way(self, meetings: [Meeting]) -> List<Meeting> {
  var under_way = Set<MeetingId>()
  for _, chain in @running { under_way.extend(chain.meeting_ids()) }
  meetings.filter(meeting => not under_way.has(meeting.id))
}

pub fn Progress.start(edit self, chain: Chain) -> HoldId {
  id = HoldId(@attempts.size + @running.size)
  @running[id] = chain
  id
}

// A chain that falls through always rules something out, which is why a run ends.
pub fn Progress.finish(edit self, take attempt: Attempt) {
  _ = @running.swap_remove(attempt.id)
  match attempt.outcome.ending {
    :completed | :interrupted | :unanswered | :unconfirmed(_) | :unvacated(_) => {}
    :taken(move) => _ = @off_limits.moves.add((move.meeting.id, move.new_slot()))
    :refused(refusals) => @off_limits.meetings.extend(refusals.map(it => it.move.meeting.id))
    :expired => @expiries.increment(attempt.chain.rehoused().id)
  }

  if attempt.outcome.is_unanswered() { @is_service_down = true }
  @attempts.push(attempt)
}

pub fn Progress.finish_all(edit self, take attempts: List<Attempt>) {
  for attempt in take attempts { @finish(attempt) }
}
