// Finds other times for the meetings that can't have a room at their own.
import ./campus { Calendar, Meeting, RoomName, Slot }
import ./diaries { Diaries }
import ./moves { Move }
import ./planner { OffLimits }
import ./timeline { Timeline }
import ./times { Hours, LocalTime, Span, minutes_per_day, office_hours }

const step_minutes = 15
const long_ago = LocalTime { minute: Int.min_value() }

// How far a meeting's start may move, and the part of its day that it has to end up in.
pub data Leeway { max_shift: Duration = 0s, hours: Hours = office_hours }

// The start moves by quarters of an hour, and the whole meeting is within that same day's hours.
pub spec fn Leeway.allows(self, own: Span, when: Span) -> Bool {
  shift = when.start.minute - own.start.minute
  midnight = own.start.minute.floor_div(24 * 60) * 24 * 60
  0 < shift.abs() * 60_000_000 <= @max_shift.micros()
    and shift % 15 == 0
    and when.is_as_long_as(own)
    and midnight + @hours.start.minute <= when.start.minute
    and when.end.minute <= midnight + @hours.end.minute
}

// The offer doesn't ask its organizer to be in the other meeting too.
pub spec fn is_clear_of(offer: Move, other: Meeting) -> Bool {
  other.id == offer.meeting.id
    or other.organizer != offer.meeting.organizer
    or not other.when.overlaps(offer.when)
}

// It doesn't matter which of its two times the other offer's meeting ends up with.
pub spec fn is_clear_of_both(offer: Move, other: Move) -> Bool {
  is_clear_of(offer, other.meeting) and is_clear_of(offer, other.arrived())
}

// The nearest comes first, and later beats earlier.
fn Leeway.other_times(self, own: Span) -> List<Span> {
  claim every when in result {
    @allows(own, when) and @hours.on_day_of(own.start).contains(when)
  }

  day = @hours.on_day_of(own.start)
  var times = List<Span>()
  for minutes in step_minutes..minutes_per_day by step_minutes {
    if 1m * minutes > @max_shift { break }
    for when in [own.shifted(minutes), own.shifted(-minutes)] {
      if day.contains(when) { times.push(when) }
    }
  }

  times
}

// Returns an offer for each of `to_offer` that can have one. Earlier ones choose first, and each
// avoids the offers before it and those that are `open`. But overrunning meetings go first, and one
// at a time, since the time that each leaves may let one of `to_spare` keep its own.
pub fn choose_offers(
  calendar: Calendar,
  off_limits: OffLimits,
  open: [Move],
  to_offer: [Meeting],
  to_spare: [Meeting],
  leeway: Leeway,
) -> List<Move> {
  claim every offer in result {
    to_offer.has(offer.meeting)
      and offer.is_between(calendar.rooms)
      and leeway.allows(offer.meeting.when, offer.when)
  }

  // A new time never puts an organizer in two meetings at once.
  claim every offer in result {
    every other in calendar.meetings { is_clear_of(offer, other) }
  }

  claim every offer in result {
    every other in open { is_clear_of_both(offer, other) }
  }

  claim every at, offer in result {
    every earlier in result[..at] { is_clear_of(offer, earlier.arrived()) }
  }

  // While an overrunning meeting's offer is open, no other is made.
  claim result.is_empty() or every other in open { not other.is_for_overrunning() }
  claim result.size == 1 or every offer in result { not offer.is_for_overrunning() }

  if open.any(offer => offer.is_for_overrunning()) { return [] }
  var finder = Finder(calendar, off_limits, open, leeway)
  if finder.overrunning_offer(to_offer, to_spare) is some(offer) { return [offer] }
  finder.ordinary_offers(to_offer)
}

// Finds times that are free for both a room and the organizer, given the offers so far.
type Finder { rooms: Rooms, diaries: Diaries, leeway: Leeway }

fn Finder.new(calendar: Calendar, off_limits: OffLimits, open: [Move], leeway: Leeway) -> Finder {
  claim identical(result.rooms.calendar, calendar) and result.leeway == leeway
  claim every other in calendar.meetings { result.diaries.has(other) }
  claim every other in open {
    result.diaries.has(other.meeting) and result.diaries.has(other.arrived())
  }

  var rooms = Rooms(calendar, off_limits), diaries = Diaries(calendar.meetings)
  for offer in open {
    invariant every other in calendar.meetings { diaries.has(other) }

    rooms.pencil_in(offer)

    // The calendar has only one of its times, and which one depends on how far it has got.
    diaries.add(offer.meeting)
    diaries.add(offer.arrived())
  }

  Finder { rooms, diaries, leeway }
}

spec fn Finder.may_offer(self, offer: Move) -> Bool {
  offer.is_between(@rooms.calendar.rooms)
    and @leeway.allows(offer.meeting.when, offer.when)
    and every other: Meeting {
      if @diaries.has(other) { is_clear_of(offer, other) }
    }
}

// An offer for the first overrunning meeting that can keep out of the way of `to_spare`. If none
// can, it's for the first that has any choice at all.
fn Finder.overrunning_offer(self, to_offer: [Meeting], to_spare: [Meeting]) -> Move? {
  claim if result is some(offer) { to_offer.has(offer.meeting) and @may_offer(offer) }

  overrunning = to_offer.filter(meeting => @rooms.is_overrunning(meeting))
  for meeting in overrunning {
    if @best_offer_sparing(meeting, to_spare) is some(offer) { return offer }
  }

  for meeting in overrunning {
    if @best_offer(meeting) is some(offer) { return offer }
  }

  none
}

// Offers for the meetings that aren't overrunning. Each avoids those before it.
fn Finder.ordinary_offers(take self, to_offer: [Meeting]) -> List<Move> {
  claim every offer in result {
    to_offer.has(offer.meeting) and (old self).may_offer(offer) and not offer.is_for_overrunning()
  }

  claim every at, offer in result {
    every earlier in result[..at] { is_clear_of(offer, earlier.arrived()) }
  }

  var offers = List<Move>()
  for meeting in to_offer {
    invariant every other: Meeting {
      if (old @diaries).has(other) { @diaries.has(other) }
    }

    invariant every earlier in offers { @diaries.has(earlier.arrived()) }

    if @rooms.is_overrunning(meeting) { continue }
    offer = @best_offer(meeting) else continue
    @rooms.pencil_in(offer)
    @diaries.add(offer.arrived())
    offers.push(offer)
  }

  offers
}

fn Finder.best_offer(self, meeting: Meeting) -> Move? { @best_offer_where(meeting, (_, _) => true) }

// It takes no time that one of `to_spare` could have as its own, but for an overrunning meeting.
fn Finder.best_offer_sparing(self, meeting: Meeting, to_spare: [Meeting]) -> Move? {
  @best_offer_where(meeting, (room, when) => {
    not to_spare.any(other => {
      other.when.overlaps(when)
        and other.id != meeting.id
        and @rooms.only_overrun_blocks(other, room)
    })
  })
}

// `is_acceptable` is asked about each room and time that's free, best first.
fn Finder.best_offer_where(self, meeting: Meeting, is_acceptable: fn(Int, Span) -> Bool) -> Move? {
  claim if result is some(offer) {
    offer.meeting == meeting
      and offer.is_for_overrunning() == @rooms.is_overrunning(meeting)
      and @may_offer(offer)
  }

  if meeting.fixed_time { return none }
  day = @leeway.hours.on_day_of(meeting.when.start)
  candidates = @rooms.candidates(meeting, day)
  if candidates.is_empty() { return none }

  busy = @diaries.other_meetings(meeting, day)
  times = @leeway.other_times(meeting.when).filter(when => not busy.any(it => it.overlaps(when)))
  @rooms.first_free(meeting, times, candidates, is_acceptable)
}

// When each room is taken, or has yet to reopen. Rooms are known by their positions in the
// calendar.
type Rooms {
  calendar: read Calendar,
  off_limits: read OffLimits,
  by_name: Map<RoomName, Int>,
  modest_first: List<Int>,  // only those that are open at some time
  timelines: List<Timeline>,
  overruns: Map<Int, Span>,  // the booking of each room's overrunning meeting, if it has one
}
  claim every method { identical(@calendar, old @calendar) }

fn Rooms.new(calendar: Calendar, off_limits: OffLimits) -> Rooms {
  by_name = calendar.room_positions()
  var taken = List.filled(calendar.rooms.size, List<Span>())
  var overruns = Map<Int, Span>()
  for meeting in calendar.meetings {
    at = by_name[meeting.room]
    taken[at].push(meeting.when)
    if calendar.rooms[at].is_overrun_by(meeting.when) { overruns[at] = meeting.when }
  }

  for slot in calendar.blocked { taken[by_name[slot.room]].push(slot.when) }
  for at, room in calendar.rooms {
    if room.reopens is some(end) { taken[at].push(Span { start: long_ago, end }) }
  }

  Rooms {
    calendar,
    off_limits,
    by_name,
    modest_first: calendar.modest_rooms_first().filter(at => calendar.rooms[at].is_ever_open()),
    timelines: taken.map(spans => Timeline(spans)),
    overruns,
  }
}

fn Rooms.pencil_in(edit self, offer: Move) { @timelines[@by_name[offer.to.name]].add(offer.when) }

fn Rooms.is_overrunning(self, meeting: Meeting) -> Bool {
  @calendar.rooms[@by_name[meeting.room]].is_overrun_by(meeting.when)
}

// The rooms that might do at some time in the day, best first. A meeting that's still stranded is
// considered again whenever an offer ends, so this saves trying every room at every time.
fn Rooms.candidates(self, meeting: Meeting, day: Span) -> List<Int> {
  @modest_first.filter(at => {
    room = @calendar.rooms[at]
    room.seats >= meeting.people
      and @timelines[at].has_gap(day, meeting.when.minutes())
      and meeting.needs.all(item => room.equipment.has(item))
  })
}

fn Rooms.first_free(
  self,
  meeting: Meeting,
  times: [Span],
  candidates: [Int],
  is_acceptable: fn(Int, Span) -> Bool,
) -> Move? {
  claim if result is some(offer) {
    offer.meeting == meeting
      and offer.is_between(@calendar.rooms)
      and offer.is_for_overrunning() == @is_overrunning(meeting)
      and times.has(offer.when)
  }

  from = @calendar.rooms[@by_name[meeting.room]]
  for when in times {
    for at in candidates {
      to = @calendar.rooms[at]
      if not (@timelines[at].is_free(when) and to.suits_at(meeting, when)) { continue }
      if @off_limits.moves.has((meeting.id, Slot { room: to.name, when })) { continue }
      if not is_acceptable(at, when) { continue }
      return Move.at(meeting, from, to, when) else panic("a stranded meeting may go where it suits")
    }
  }

  none
}

// The meeting could have this room at its own time, were it not for an overrunning meeting's
// booking.
fn Rooms.only_overrun_blocks(self, meeting: Meeting, at: Int) -> Bool {
  overrun = @overruns.get(at) else return false
  room = @calendar.rooms[at]
  (start, end) = (overrun.end, meeting.when.end)
  overrun.overlaps(meeting.when)
    and room.suits(meeting)
    and (end.minute <= start.minute or @timelines[at].is_free(Span { start, end }))
    and not @off_limits.moves.has((meeting.id, Slot { room: room.name, when: meeting.when }))
}
