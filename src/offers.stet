// Finds other times for the meetings that can't have a room at their own.
import ./campus { Calendar, Meeting, RoomName, Slot }
import ./diaries { Diaries }
import ./moves { Move }
import ./planner { OffLimits }
import ./timeline { Timeline }
import ./times { Hours, Span, minutes_per_day, office_hours }

const step_minutes = 15

// How far a meeting's start may move, and the part of its day that it has to end up in.
pub data Leeway { max_shift: Duration = 0s, hours: Hours = office_hours }

// The nearest comes first, and later beats earlier.
fn Leeway.other_times(self, own: Span) -> List<Span> {
  day = @hours.on_day_of(own.start)
  var times = List<Span>()
  for minutes in step_minutes..minutes_per_day by step_minutes {
    if 1m * minutes > @max_shift { break }
    for when in [own.shifted(minutes), own.shifted(-minutes)] {
      if day.contains(when) { times.push(when) }
    }
  }

  times
}

// Returns an offer for each meeting that can have one. Earlier ones choose first, and each avoids
// the offers before it and those that are `open`.
pub fn choose_offers(
  calendar: Calendar,
  off_limits: OffLimits,
  open: [Move],
  waiting: [Meeting],
  leeway: Leeway,
) -> List<Move> {
  var rooms = Rooms(calendar), diaries = Diaries(calendar.meetings)
  for offer in open {
    rooms.pencil_in(offer)

    // The calendar has only one of its times, and which one depends on how far it has got.
    diaries.add(offer.meeting)
    diaries.add(offer.arrived())
  }

  var offers = List<Move>()
  for meeting in waiting {
    if meeting.fixed_time { continue }
    day = leeway.hours.on_day_of(meeting.when.start)
    candidates = rooms.candidates(meeting, day)
    if candidates.is_empty() { continue }

    busy = diaries.other_meetings(meeting, day)
    times = leeway.other_times(meeting.when).filter(when => not busy.any(it => it.overlaps(when)))
    offer = rooms.first_free(meeting, times, candidates, off_limits) else continue
    rooms.pencil_in(offer)
    diaries.add(offer.arrived())
    offers.push(offer)
  }

  offers
}

// When each room is taken. Rooms are known by their positions in the calendar.
type Rooms {
  calendar: read Calendar,
  by_name: Map<RoomName, Int>,
  modest_first: List<Int>,  // only those that are open
  timelines: List<Timeline>,
}

fn Rooms.new(calendar: Calendar) -> Rooms {
  by_name = calendar.room_positions()
  var taken = List.filled(calendar.rooms.size, List<Span>())
  for meeting in calendar.meetings { taken[by_name[meeting.room]].push(meeting.when) }
  for slot in calendar.blocked { taken[by_name[slot.room]].push(slot.when) }
  Rooms {
    calendar,
    by_name,
    modest_first: calendar.modest_rooms_first().filter(at => not calendar.rooms[at].closed),
    timelines: taken.map(spans => Timeline(spans)),
  }
}

fn Rooms.pencil_in(edit self, offer: Move) { @timelines[@by_name[offer.to.name]].add(offer.when) }

// The rooms that might do at some time in the day, best first. A meeting that's still waiting is
// considered again whenever an offer ends, so this saves trying every room at every time.
fn Rooms.candidates(self, meeting: Meeting, day: Span) -> List<Int> {
  @modest_first.filter(at => {
    room = @calendar.rooms[at]
    room.seats >= meeting.people
      and @timelines[at].has_gap(day, meeting.when.minutes())
      and meeting.needs.all(item => room.equipment.has(item))
  })
}

fn Rooms.first_free(
  self,
  meeting: Meeting,
  times: [Span],
  candidates: [Int],
  off_limits: OffLimits,
) -> Move? {
  from = @calendar.rooms[@by_name[meeting.room]]
  for when in times {
    for at in candidates {
      to = @calendar.rooms[at]
      if not (@timelines[at].is_free(when) and to.suits_at(meeting, when)) { continue }
      if off_limits.moves.has((meeting.id, Slot { room: to.name, when })) { continue }
      return Move.at(meeting, from, to, when) else panic("a stranded meeting may go where it suits")
    }
  }

  none
}
