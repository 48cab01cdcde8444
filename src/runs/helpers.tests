// Runs the whole worker against the stand-ins, for the tests in this folder.
import random
import tasks
import ../audit/afterward { check_ended_run, max_swaps }
import ../audit/during { Audited, patience }
import ../audit/history { Deadline, History }
import ../booking { Booking }
import ../campus { Calendar, Slot }
import ../consent { Organizers }
import ../drawn {
  Closure, contested_campus, crowded_campus, drying_campus, gappy_campus, overrun_campus,
  with_closures,
}
import ../offers { Leeway }
import ../samples { hours }
import ../stand_in/ledger { Ledger }
import ../stand_in/organizers { Answer, Script, ScriptedOrganizers }
import ../stand_in/service { Books, Service }
import ../worker { Policy, Run, rehouse_all }

pub const policy = Policy { max_swaps, patience }

// A hold that outlasts a call by this much must never expire. It allows for tasks that resume late.
pub const slack = 20ms

// Runs the worker, while someone else tries to book each of `rivals`, 15 ms apart. It's canceled at
// `deadline`. Returns the run and the calendar that it leaves, after checking that they agree.
pub fn run_audited(
  before: Calendar,
  scripts: Map<Text, Script>,
  rivals: [Slot] = [],
  hold_time: Duration = 20s,
  deadline: Duration = forever,
  has_faults: Bool = false,
  delay: Duration = 20ms,
  max_shift: Duration = 0s,
  races_to_lose: Int = 0,
) -> (Run, Calendar) {
  ledger = Ledger(before.rooms, before.meetings, hold_time)
  with Books = (Audited { ledger, before, scripts, history: History(), races_to_lose }) {
    with Booking = (Service { delay }), Organizers = (ScriptedOrganizers { scripts }) {
      run = if has_faults {
        simulate(() => run_beside(rivals, deadline, max_shift))
      } else {
        run_beside(rivals, deadline, max_shift)
      }

      after = Books.calendar(Clock.monotonic())
      printed = check_ended_run(run, before, after, Books.ledger, Books.history, max_shift)
      expect has_faults or printed.rows("To check by hand").is_empty()
      expect has_faults or hold_time < delay + slack or Books.history.expired.is_empty()
      (run, after)
    }
  }
}

fn run_beside(rivals: [Slot], deadline: Duration, max_shift: Duration) -> Run {
  tasks.all(
    () => tasks.limit_waits(deadline, () => rehouse_all(Policy {
      ..policy,
      leeway: Leeway { max_shift },
    })),
    () => {
      for slot in rivals {
        _ = tasks.sleep(15ms)
        _ = Books.book_for_other(slot, Clock.monotonic())
      }
    },
    () => if deadline != forever and tasks.sleep(max(deadline - 1s, 0s)) is :woke {
      Deadline.is_near()
    },
  ).0
}

// Runs the worker by itself and checks nothing. This is for campuses that are too large or too many
// to audit, and for tests that put an answer in the service's mouth.
pub fn run_unaudited(
  before: Calendar,
  scripts: Map<Text, Script>,
  options: Policy = policy,
) -> (Run, Calendar) {
  with Books = Ledger(before.rooms, before.meetings, 20s) {
    with Booking = (Service { delay: 20ms }), Organizers = (ScriptedOrganizers { scripts }) {
      (rehouse_all(options), Books.calendar(Clock.monotonic()))
    }
  }
}

// Only the last three are run with offers of other times.
pub type Campus = crowded | contested | gappy | drying | overrun

pub fn run_drawn(
  campus: Campus,
  seed: Int,
  hold_time: Duration = 20s,
  deadline: Duration = forever,
  has_faults: Bool = false,
  delay: Duration = 20ms,
  closure: Closure = :lasting,
) -> Run {
  (drawn, max_shift) = match campus {
    :crowded => (crowded_campus(seed), 0s)
    :contested => (contested_campus(seed), 0s)
    :gappy => (gappy_campus(seed), 4h)
    :drying => (drying_campus(seed), 2h)
    :overrun => (overrun_campus(seed), 90m)
  }

  before = with_closures(drawn, closure, seed)
  var rng = random.stream(seed, 1), scripts = Map<Text, Script>()
  for guest in before.meetings {
    answer = [Answer.agree, :agree, :agree, :decline, :silence][rng.below(5)]
    scripts[guest.organizer] = Script { answer, after_ms: [0s, 1s, 30s, 2m][rng.below(4)] }
  }

  rivals = List.filled_by(4, _ => {
    (hour, rooms) = if campus is :gappy | :drying | :overrun {
      (9 + rng.below(8), 4)
    } else {
      (rng.below(4), 5)
    }

    Slot { room: "room{1 + rng.below(rooms)}", when: hours(hour, hour + 1) }
  })

  run_audited(
    before,
    scripts,
    rivals,
    hold_time,
    deadline,
    has_faults,
    delay,
    max_shift,
    rng.below(3),
  ).0
}

pub fn everyone(calendar: Calendar, answer: Answer = :agree) -> Map<Text, Script> {
  Map.of(calendar.meetings, guest => (guest.organizer, Script { answer, after_ms: 30s }))
}

pub fn rooms_of(calendar: Calendar) -> List<Text> { calendar.meetings.map(guest => guest.room) }
