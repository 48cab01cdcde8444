import random
import ./attempt { Ending }
import ./campus { Slot }
import ./consent { Refusal }
import ./drawn { Closure, gappy_campus, overrun_campus, patchy_campus, with_closures }
import ./rules { is_overrunning }
import ./samples {
  costly_making_way, flooded, hours, meeting, minutes, reopening, room, staircase, staircase_chain,
}
import ./slow_offers
import ./slow_sharing { Model }
import ./times { ClockTime, Hours }

fn describe(chains: [Chain]) -> List<Text> {
  chains.map(chain => chain.map(move => "{move.meeting.id}>{move.to.name}").join(" "))
}

fn Progress.next(self, calendar: Calendar) -> List<Text> { describe(@plan_swaps(calendar, 3)) }

fn Progress.fall_through(edit self, ending: Ending, is_released: Bool = true) {
  chain = staircase_chain()
  id = @start(chain)
  @finish(Attempt { id, chain, outcome: Outcome { moved: [], ending, is_released } })
}

test "the meeting with the least choice goes first" {
  var calendar = Calendar {
    rooms: [flooded(), flooded("damp"), room("studio", 4), room("hall", 50)],
    meetings: [meeting("chat", "flooded", 2), meeting("call", "damp", 2)],
  }

  calendar.rooms[2].equipment.push("video")
  calendar.meetings[1].needs.push("video")
  expect Progress().next(calendar) == ["call>studio", "chat>hall"]
  expect describe(Progress().plan_free_rooms(calendar)) == ["call>studio", "chat>hall"]
}

test "a running chain's rooms and meetings are left alone" {
  var calendar = staircase(), progress = Progress()
  calendar.rooms.push(flooded("damp"))
  calendar.meetings.push(meeting("z", "damp", 1))
  _ = progress.start(staircase_chain())
  expect progress.next(calendar).is_empty() and not progress.is_idle()
}

test "a meeting whose organizer refused isn't offered another room, unlike one whose room was taken" {
  var calendar = staircase(), after_refusal = Progress(), after_race = Progress()
  calendar.rooms.push(room("spare", 5))
  move = staircase_chain()[0]
  after_refusal.fall_through(:refused([Refusal { move, kind: each(:declined, :silent) }]))
  expect after_refusal.next(calendar).is_empty() and after_refusal.is_idle()

  after_race.fall_through(:taken(move))
  expect after_race.next(calendar) == ["c>spare b>medium a>large"]
}

test "a meeting is given up when its third hold expires" {
  var progress = Progress()
  for _ in 0..3 {
    expect progress.next(staircase()).size == 1
    progress.fall_through(:expired)
  }

  expect progress.next(staircase()).is_empty()
  expect progress.attempts.map(attempt => Int(attempt.id)) == [0, 1, 2]
}

test "a release that gets no answer means that the service is down" {
  var progress = Progress()
  progress.fall_through(:expired)
  expect not progress.is_service_down
  progress.fall_through(:expired, is_released: false)
  expect progress.is_service_down
}

test "after each change, those who are still left out are tried again from the first" {
  calendar = Calendar {
    rooms: ["w1", "w2", "w3", "w4"].map(name => flooded(name))
      + [room("elm", 4), room("ash", 5), room("oak", 6)],
    meetings: [
      meeting("a", "w1", 4, 9, 11),
      meeting("b", "w2", 4, 10, 12),
      meeting("x", "w3", 4, 10, 13),
      meeting("y", "w4", 4, 8, 10),
    ],
    blocked: [("elm", 12), ("ash", 8), ("oak", 8), ("oak", 11)].map(((name, hour)) => Slot {
      room: name,
      when: hours(hour, hour + 1),
    }),
  }

  // b can't leave ash for x until a has left elm for y.
  expect describe(Progress().plan_free_rooms(calendar)) == ["a>oak", "b>elm", "x>ash", "y>elm"]
}

test "the rest of the time that a meeting leaves when it makes way is handed out too" {
  calendar = Calendar {
    rooms: [flooded(), flooded("damp"), room("elm", 4), room("oak", 6)],
    meetings: [
      meeting("a", "flooded", 4, 9, 11),
      meeting("x", "damp", 4, 8, 10),
      meeting("y", "damp", 4, 10, 12),
      meeting("b", "oak", 6, 8, 9),
      meeting("c", "oak", 6, 11, 12),
    ],
  }

  expect describe(Progress().plan_free_rooms(calendar)) == ["a>oak", "x>elm", "y>elm"]
}

type Round = first | later

// By a later round, one meeting's new room is on hold, another's is confirmed, a third has lost the
// race for a room, and someone else has booked one.
fn drawn_round(round: Round, closure: Closure, seed: Int) -> (Progress, Calendar, Model) {
  var progress = Progress(), calendar = with_closures(patchy_campus(seed), closure, seed)
  var model = Model { calendar }
  if round is :later and progress.hand_out(calendar).moves is [held, confirmed, lost, ..] {
    for (move, ending) in [(confirmed, Ending.completed), (lost, Ending.taken(lost))] {
      id = progress.start([move])
      progress.finish(Attempt {
        id,
        chain: [move],
        outcome: Outcome { moved: [], ending, is_released: true },
      })
    }

    model.lost_races.push((lost.meeting.id, lost.to.name))
    model.choose(confirmed.meeting.id, confirmed.to.name)
    model.calendar.blocked.push(Slot { room: "room1", when: hours(5, 6) })
    calendar = model.calendar

    _ = progress.start([held])
    model.choose(held.meeting.id, held.to.name)
    model.just_chosen.clear()
  }

  (progress, calendar, model)
}

fn has_overrunning(calendar: Calendar, chains: [Chain]) -> Bool {
  chains.any(chain => is_overrunning(calendar.rooms, chain.rehoused()))
}

test "nobody is passed over for meetings that each had another free room" (seed: Int) {
  (progress, calendar, before) = drawn_round(each(Round.all), each(Closure.all), seed)
  var after = copy before
  chains = progress.plan_free_rooms(calendar)
  for chain in chains {
    move = chain[0]
    expect chain.size == 1 and after.left_out().has(move.meeting)
    expect after.free_rooms(move.meeting).has(move.to.name)
    after.choose(move.meeting.id, move.to.name)
  }

  // The rest have their turn in a later round, which worker.tests checks.
  if has_overrunning(calendar, progress.running.values() + chains) { return }
  for guest in after.left_out() { expect after.room_to_clear(guest) is none }
}

// Returns how many made way for each meeting that needed it.
fn check_against_model(round: Round, closure: Closure, seed: Int) -> List<Int> {
  (progress, calendar, before) = drawn_round(round, closure, seed)
  var planned = copy before, model = copy before
  for chain in progress.plan_free_rooms(calendar) {
    planned.choose(chain[0].meeting.id, chain[0].to.name)
  }

  counts = if has_overrunning(calendar, progress.running.values()) {
    List<Int>()
  } else {
    model.hand_out()
  }

  expect planned.calendar.meetings.map(it => it.room) == model.calendar.meetings.map(it => it.room)
  counts
}

test "each meeting gets the free room that the model gives it" (seed: Int) {
  _ = check_against_model(each(Round.all), each(Closure.all), seed)
}

// Each meeting of the sample may be an hour longer, and have one more or one fewer person.
test "only where it would cost one of them its place do those who made way move with the overrunning" {
  var moved_along = 0, left_to_wait = 0
  for seed in 0..2000 {
    var rng = random.new(seed), calendar = costly_making_way()
    for edit guest in calendar.meetings {
      guest.when = minutes(guest.when.start.minute, guest.when.end.minute + 60 * rng.below(2))
      guest.people += rng.below(2) - rng.below(2)
    }

    var planned = Model { calendar }, model = Model { calendar }
    chains = Progress().plan_free_rooms(calendar)
    for chain in chains { planned.choose(chain.rehoused().id, chain[0].to.name) }
    counts = model.hand_out()
    expect planned.calendar.meetings == model.calendar.meetings
    if has_overrunning(calendar, chains) and not counts.is_empty() {
      if chains.size > 1 { moved_along += 1 } else { left_to_wait += 1 }
    }
  }

  expect moved_along >= 20 and left_to_wait >= 20
}

test "the comparison with the model meets rooms that none, one and several meetings must leave" {
  round = each(Round.all)
  counts =
    List.filled_by(500, seed => check_against_model(round, :lasting, seed)).flat_map(it => it)
  expect [0, 1, 2, 3].all(count => counts.has(count))
}

// Compares a few rounds of offers with the model, and returns how far each moved its meeting.
// Between the rounds, the offers take turns to be refused, lose a race, be made, or stay open.
fn check_offers_against_model(
  calendar: Calendar,
  seed: Int,
  max_minutes: Int,
  opens: Int,
  closes: Int,
) -> List<Int> {
  var progress = Progress(), shifts = List<Int>()
  var model = slow_offers.Model { calendar, max_minutes, opens, closes }
  day = Hours { start: ClockTime { minute: opens }, end: ClockTime { minute: closes } }
  in_order = progress.stranded_in_order(model.calendar)
  for round in 0..6 {
    chains = progress.plan_offers(model.calendar, in_order, Leeway {
      max_shift: 1m * max_minutes,
      hours: day,
    })

    expected = model.make_offers()
    expect chains.map(chain => (copy chain.rehoused(), chain[0].new_slot())) == expected
    for at, chain in chains {
      offer = chain[0]
      shifts.push(offer.when.start.minute - offer.meeting.when.start.minute)
      id = progress.start(chain)
      ending: Ending = match (at + round + seed.floor_mod(4)) % 4 {
        0 => {
          model.refused.push(offer.meeting.id)
          :refused([Refusal { move: offer, kind: :declined }])
        }
        1 => {
          model.lost_races.push((offer.meeting.id, offer.new_slot()))
          :taken(offer)
        }
        2 => {
          position = model.calendar.meetings.find(offer.meeting) else panic("unknown meeting")
          model.calendar.meetings[position] = offer.arrived()
          :completed
        }
        else => continue
      }

      model.open_offers.retain(it => it.0 != offer.meeting)
      progress.finish(Attempt {
        id,
        chain,
        outcome: Outcome { moved: [], ending, is_released: true },
      })
    }

    model.calendar.blocked.push(Slot { room: "room1", when: hours(12, 13) })
  }

  shifts
}

test "each meeting is offered the time and room that the model gives it" (
  seed: Int,
  reach: u8,
  early: u8,
  late: u8,
) {
  calendar = with_closures(gappy_campus(seed), each(Closure.all), seed)
  _ = check_offers_against_model(calendar, seed, 2 * Int(reach), 600 - Int(early), 900 + Int(late))
}

test "each overrunning meeting gets the model's offer, whether or not it can keep out of others' way" {
  seed = each(0..500)
  _ = check_offers_against_model(overrun_campus(seed), seed, each(45, 120), 540, 1020)
}

test "the comparison with the model meets near and far times, both earlier and later" {
  shifts = List
    .filled_by(40, seed => check_offers_against_model(gappy_campus(seed), seed, 240, 540, 1020))
    .flat_map(it => it)
  expect [-240, -60, -15, 15, 60, 240].all(shift => shifts.has(shift))
}

test "time is kept clear for a meeting that refused another, but not for one that's been given up" {
  calendar = Calendar {
    rooms: [flooded(), reopening("damp", 4, 10)],
    meetings: [meeting("s", "damp", 4, 9, 11), meeting("a", "flooded", 4, 10, 12)],
  }

  (progress, hour) = each(
    (Progress { off_limits: OffLimits { meetings: Set.of(["a"]) } }, 12),
    (Progress { expiries: Map.of_pairs([("a", max_expiries)]) }, 11),
    (
      Progress {
        off_limits: OffLimits {
          moves: Set.of([("a", Slot { room: "damp", when: hours(10, 12) })]),
        },
      },
      11,
    ),
  )
  offers =
    progress.plan_offers(calendar, progress.stranded_in_order(calendar), Leeway { max_shift: 8h })
  expect offers.map(chain => chain[0].when) == [hours(hour, hour + 2)]
}
