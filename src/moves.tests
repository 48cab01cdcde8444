import ./campus { Outage }
import ./samples { flooded, hours, meeting, reopening, room, staircase_chain, staircase_offer }

test "only a meeting in a closed room gets a new time, of the same length, unless its time is fixed" {
  talk = meeting("a", "flooded", 2)
  oak = room("oak", 2)
  expect Move.at(talk, flooded(), oak, hours(11, 12))?.arrived() == meeting("a", "oak", 2, 11, 12)
  expect Move.at(talk, flooded(), oak, hours(11, 13)) is none
  expect Move.at(talk, Room { ..flooded(), closed: false }, oak, hours(11, 12)) is none

  exam = Meeting { ..talk, fixed_time: true }
  expect Move.at(exam, flooded(), oak, hours(11, 12)) is none
  expect Move.of(exam, flooded(), oak)?.changes_time() == false
}

test "the room has to suit the meeting at its new time, and not at its old one" {
  call = Meeting { ..meeting("a", "flooded", 2), needs: ["video"] }
  outages = [9, 11].map(hour => Outage { equipment: "video", when: hours(hour, hour + 1) })
  studio = Room { ..room("oak", 2), equipment: ["video"], outages }
  expect Move.at(call, flooded(), studio, hours(10, 11)) is not none
  expect Move.at(call, flooded(), studio, hours(11, 12)) is none
}

test "a meeting moves within its own room only if it starts before the room reopens" {
  damp = reopening("damp", 2, 10)
  early = meeting("a", "damp", 2, 9, 10)
  expect Move.at(early, damp, damp, hours(10, 11)) is not none
  expect Move.at(early, damp, damp, each(hours(8, 9), early.when)) is none

  late = meeting("b", "damp", 2, 10, 11)
  expect Move.at(late, damp, damp, each(hours(11, 12), late.when)) is none
}

test "a chain is a move to a free room, swaps, or an offer of another time" {
  chains: List<Chain> = [copy staircase_chain()[2..], staircase_chain(), [staircase_offer()]]
  expect chains.map(chain => chain.kind()) == [:free_room, :swaps, :offer]
  expect chains.all(chain => chain.rehoused().id == "a")
}
