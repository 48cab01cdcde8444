import sim
import ./samples { says, staircase_chain }
import ./stand_in/organizers { Script, ScriptedOrganizers }

// Asks b and c, who have a minute, and returns how that ended and how long it took.
fn ask_with(b: Script, c: Script) -> (Consent, Duration) {
  sim.set_max_delay(0ms)
  start = Clock.monotonic()
  with Organizers = (ScriptedOrganizers { scripts: Map.of_pairs([("b", b), ("c", c)]) }) {
    (ask_all(staircase_chain(), 1m), Clock.monotonic() - start)
  }
}

fn by_b(kind: RefusalKind) -> Refusal { Refusal { move: staircase_chain()[1], kind } }

fn by_c(kind: RefusalKind) -> Refusal { Refusal { move: staircase_chain()[0], kind } }

test "organizers are asked at the same time, and the flooded meeting's isn't needed" {
  expect ask_with(says(:agree, 40s), says(:agree, 50s)) == (:given, 50s)
}

test "one no ends the wait, and whoever hadn't answered yet isn't blamed" {
  expect ask_with(says(:decline, 5s), says(:agree, 50s)) == (:refused([by_b(:declined)]), 5s)
  expect ask_with(says(:silence, 0s), says(:decline, 5s)) == (:refused([by_c(:declined)]), 5s)
}

test "silence is a refusal, and so is a yes that comes too late" {
  expect ask_with(says(:agree, 1s), says(:silence, 0s)) == (:refused([by_c(:silent)]), 1m)
  expect ask_with(says(:agree, 61s), says(:silence, 0s))
    == (:refused([by_c(:silent), by_b(:silent)]), 1m)
}

test "a question that's cut short isn't taken for silence" {
  expect tasks.limit_waits(10s, () => ask_with(says(:agree, 1s), says(:agree, 50s)))
    == (:withdrawn, 10s)
}
