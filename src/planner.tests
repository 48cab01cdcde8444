import ./campus { Room }
import ./drawn { Closure, crowded_campus, with_closures }
import ./samples { flooded, hours, meeting, room, staircase, staircase_offer }
import ./slow_search { can_go_now, model_can_rehouse }

fn describe(chain: Chain?) -> Text {
  (chain else return "none").map(move => "{move.meeting.id} to {move.to.name}").join(", ")
}

fn plan(calendar: Calendar, max_swaps: Swaps = 3, off_limits: OffLimits = OffLimits {}) -> Text {
  var planner = Planner(calendar, off_limits)
  describe(planner.find_chain("a", max_swaps))
}

test "the most modest free room is chosen, and nobody else moves" {
  studio = Room { ..room("studio", 6), equipment: ["video"] }
  calendar = Calendar {
    rooms: [flooded(), room("hall", 50), studio, room("oak", 6), room("busy", 5), room("nook", 4)],
    meetings: [meeting("a", "flooded", 5), meeting("b", "busy", 2)],
  }

  expect plan(calendar) == "a to oak"
}

test "a chain starts at the free room, and keeps to its limit" {
  expect plan(staircase(), 2) == "c to small, b to medium, a to large"
  expect plan(staircase(), 1) == "none"
}

test "a long meeting can take the place of two short ones" {
  calendar = Calendar {
    rooms: [flooded(), room("large", 12), room("small", 4)],
    meetings: [
      meeting("a", "flooded", 12, 9, 11),
      meeting("b", "large", 4, 9, 10),
      meeting("c", "large", 4, 10, 11),
    ],
  }

  expect plan(calendar) == "c to small, b to small, a to large"
  expect plan(calendar, 1) == "none"
}

test "two meetings don't trade rooms, since one would have to give up its room first" {
  calendar = Calendar {
    rooms: [flooded(), room("large", 12), room("small", 4)],
    meetings: [
      meeting("a", "flooded", 12, 9, 10),
      meeting("b", "large", 4, 9, 11),
      meeting("c", "small", 4, 10, 11),
    ],
  }

  expect plan(calendar) == "none"
}

test "a chain avoids what's off limits, blocked or penciled in" {
  expect plan(staircase(), 3, OffLimits { meetings: Set.of(["c"]) }) == "none"
  expect plan(staircase(), 3, OffLimits {
    moves: Set.of([("b", Slot { room: "medium", when: hours(9, 10) })]),
  }) == "none"

  expect plan(Calendar { ..staircase(), blocked: [Slot { room: "small", when: hours(8, 10) }] })
    == "none"

  var calendar = staircase()
  calendar.meetings.push(meeting("z", "flooded", 1))
  off_limits = OffLimits {}
  var planner = Planner(calendar, off_limits)
  expect describe(planner.find_chain("z", 3)) == "z to small"
  planner.pencil_in(planner.find_chain("a", 3) else panic("there's a chain"))
  expect planner.find_chain("z", 3) is none
}

test "an open offer keeps others out of its room at its new time, and not at its old one" {
  var calendar = Calendar { rooms: [flooded(), flooded("damp"), room("large", 12)], meetings: [] }
  calendar.meetings += [meeting("y", "damp", 9, 9, 10), meeting("z", "damp", 9, 10, 11)]
  off_limits = OffLimits {}
  var planner = Planner(calendar, off_limits)
  planner.pencil_in([staircase_offer(10)])
  expect describe(planner.find_chain("y", 3)) == "y to large"
  expect planner.find_chain("z", 3) is none
}

// Compares each stranded meeting's chain with the model, and returns the chains' lengths.
fn check_against_model(calendar: Calendar) -> List<Int> {
  off_limits = OffLimits {}
  var planner = Planner(calendar, off_limits), lengths = List<Int>()
  for guest in calendar.stranded() {
    var meetings = copy calendar.meetings
    fewest_swaps = [0, 1, 2, 3].find_where(
      swaps => model_can_rehouse(calendar.rooms, edit meetings, guest, [], swaps)
    )
    found = planner.find_chain(guest.id, 3)
    expect found.map(chain => chain.size - 1) == fewest_swaps

    chain = found else continue
    expect chain[chain.size - 1].meeting == guest
    for move in chain {
      expect can_go_now(meetings, move.meeting, move.to)
      meetings[meetings.find(move.meeting) else panic("it moves twice")].room = move.to.name
    }

    lengths.push(chain.size)
  }

  lengths
}

test "every chain works move by move, and no shorter one exists" (seed: Int) {
  _ = check_against_model(with_closures(crowded_campus(seed), each(Closure.all), seed))
}

test "the comparison with the model meets chains of every length" {
  lengths = List.filled_by(100, crowded_campus).flat_map(check_against_model)
  expect [1, 2, 3, 4].all(length => lengths.count(found => found == length) >= 5)
}
