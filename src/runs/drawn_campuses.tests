// Whole runs on drawn campuses, with drawn answers and rival bookings.
import ../audit/history { is_offer }
import ../drawn { patchy_campus, with_closures }
import ../rules { is_overrunning }
import ../slow_sharing
import ../worker { Policy }
import ./helpers { Campus, policy, run_drawn, run_unaudited, slack }

test "the rules hold on a crowded campus where others keep booking" (seed: Int) {
  expect run_drawn(each(Campus.all), seed).stop is :finished
}

test "the rules hold wherever a run is canceled" (seed: Int, ms: u8) {
  _ = run_drawn(each(Campus.all), seed, deadline: 40ms + 1ms * Int(ms))
}

test "the rules hold when a run is canceled after some organizers have answered" (seed: Int) {
  _ = run_drawn(each(Campus.all), seed, deadline: each(15s, 45s, 75s))
}

test "the rules hold when holds barely outlast a call" (seed: Int, ms: u8) {
  hold_time = 15ms + 1ms * Int(ms % 32)
  expect run_drawn(each(Campus.all), seed, hold_time).stop is :finished
}

test "no hold expires if it outlasts a call" (seed: Int, pace: u8, spare: u8) {
  delay = 1s + 15ms * Int(pace)
  hold_time = delay + slack + delay * Int(spare) / 64
  expect run_drawn(each(Campus.all), seed, hold_time, delay: delay).stop is :finished
}

test "the rules hold when rooms reopen" (seed: Int) {
  expect run_drawn(each(Campus.all), seed, closure: :lifting).stop is :finished
}

test "the rules hold when rooms reopen and holds barely outlast a call" (seed: Int, ms: u8) {
  hold_time = 15ms + 1ms * Int(ms % 32)
  expect run_drawn(each(Campus.all), seed, hold_time, closure: :lifting).stop is :finished
}

test "the rules hold when rooms reopen and the run is canceled" (seed: Int) {
  _ = run_drawn(each(Campus.all), seed, deadline: each(150ms, 45s), closure: :lifting)
}

test "the rules hold where overrunning meetings' nearest times are in others' way" {
  set_time_limit(120s)
  for seed in 0..200 { expect run_drawn(:overrun, seed).stop is :finished }
}

// Only an overrunning meeting's new room may be settled before all of the free time is known.
test "by the end of a run, nobody has been passed over for meetings that each have another room" {
  seed = each(0..1000)  // Few campuses are tight enough to tell.
  before = with_closures(patchy_campus(seed), :lifting, seed)
  (run, calendar) = run_unaudited(before, Map(), Policy { ..policy, max_swaps: 0 })
  expect run.stop is :finished

  others = before.stranded().filter(it => not is_overrunning(before.rooms, it))
  after = slow_sharing.Model { calendar, just_chosen: Set.of(others.map(it => it.id)) }
  for guest in after.left_out() { expect after.room_to_clear(guest) is none }
}

test "the drawn runs ask rehoused meetings to move again, and get both answers" {
  var moved = 0, refused = 0
  for seed in 0..100 {
    run = run_drawn(:contested, seed)
    stranded = run.before.stranded().map(it => it.id)
    for attempt in run.progress.attempts {
      moved += attempt.outcome.moved.count(it => stranded.has(it.meeting.id) and not it.from.closed)
      :refused(refusals) = attempt.outcome.ending else continue
      refused += refusals.count(it => stranded.has(it.move.meeting.id))
    }
  }

  expect moved >= 5 and refused >= 5
}

test "the drawn runs have offers that are made, refused, beaten and cut short" {
  endings = List
    .filled_by(30, seed => run_drawn(:gappy, seed, deadline: 75s))
    .flat_map(run => run.progress.attempts)
    .filter(it => is_offer(it.chain[0]))
    .map(it => it.outcome.ending)
  expect endings.count(it => it is :completed) >= 5 and endings.count(it => it is :refused(_)) >= 5
  expect endings.count(it => it is :taken(_)) >= 5 and endings.count(it => it is :interrupted) >= 5
}

test "the drawn runs free time in reopened rooms in every way, and use it after an offer" {
  set_time_limit(120s)
  var by_free_room = 0, by_others_chain = 0, by_offer = 0, after_offer = 0, in_own_room = 0
  for seed in 0..200 {
    var has_offered = false
    for attempt in run_drawn(:drying, seed).progress.attempts {
      for move in attempt.outcome.moved {
        if is_offer(move) { has_offered = true } else if has_offered { after_offer += 1 }
        if move.to == move.from { in_own_room += 1 }
        if not move.is_for_overrunning() { continue }
        if is_offer(move) { by_offer += 1 } else if attempt.chain.size == 1 { by_free_room += 1 }
        if move.meeting != attempt.chain.rehoused() { by_others_chain += 1 }
      }
    }
  }

  expect [by_free_room, by_others_chain, by_offer, after_offer, in_own_room].all(it => it >= 5)
}
