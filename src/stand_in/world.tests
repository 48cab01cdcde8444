import ../report
import ../samples { flooded, meeting, staircase }
import ./organizers { Answer }

const policy = Policy { max_swaps: 3, patience: 1m }

fn summary(rooms: [Room], meetings: [Meeting], setup: Setup) -> Text {
  report.of(run(rooms, meetings, setup, policy)).text
}

fn busy(every_ms: Duration, seed: Int) -> Setup {
  agree = Script { answer: Answer.agree, after_ms: 50s }
  Setup {
    organizers: Map.of_pairs([("b", agree), ("c", agree)]),
    others: Others { every_ms, seed },
  }
}

test "others take a free room that the worker is too slow for" {
  setup = Setup { ..busy(10ms, each(0..5)), delay_ms: 4s }
  expect summary(staircase().rooms, staircase().meetings, setup)
    .contains("every room that suits it is taken")
}

test "others can't take a room while it's on hold" {
  expect summary(staircase().rooms, staircase().meetings, busy(200ms, each(0..5)))
    .ends_with("Rehoused 1 of 1 meeting.\n")
}

test "the run goes on if others have nothing to book" {
  setup = Setup { others: Others { every_ms: 1ms } }
  expect run([flooded()], [meeting("a", "flooded", 1)], setup, policy).stop is :finished
  expect run(staircase().rooms, [], setup, policy).stop is :finished
}
