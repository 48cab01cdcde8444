// Runs the worker with stand-ins for everything around it.
import json { Json }
import tasks
import time
import ../booking { Booking }
import ../campus { Meeting, Room }
import ../consent { Organizers }
import ../worker { Policy, Run }
import ./ledger { Ledger }
import ./organizers { Script, ScriptedOrganizers }
import ./others { Others }
import ./service { Books, Service }

pub data Setup {
  delay_ms: time.Milliseconds = 20ms,
  hold_ms: time.Milliseconds = 30s,
  organizers: Map<Text, Script> = Map(),
  others: Others? = none,
} where delay_ms >= 0s, "can't have a negative delay_ms", hold_ms > 0s, "needs a hold_ms above zero"

pub Setup is Json

pub fn run(rooms: [Room], meetings: [Meeting], setup: Setup, policy: Policy) -> Run {
  with Books = Ledger(rooms, meetings, setup.hold_ms) {
    with Booking = (Service { delay: setup.delay_ms }) {
      with Organizers = (ScriptedOrganizers { scripts: setup.organizers }) {
        tasks.cancel_when(
          () => worker.rehouse_all(policy),
          () => {
            if setup.others is some(others) { others.keep_booking(rooms, meetings) }
            _ = tasks.sleep(forever)  // Returning would cancel the worker.
          },
        )
      }
    }
  }
}
