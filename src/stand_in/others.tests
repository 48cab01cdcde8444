import ../samples { flooded, hours, meeting, reopening }
import ./ledger { Ledger }

test "others book a closed room only from when it reopens" {
  rooms = [flooded(), reopening("damp", 4, 10)]
  meetings = [meeting("a", "flooded", 2, 9, 10), meeting("z", "flooded", 2, 10, 11)]
  with Books = Ledger(rooms, meetings, 1s) {
    tasks.limit_waits(1s, () => Others { every_ms: 10ms }.keep_booking(rooms, meetings))
    expect Books.calendar(Clock.monotonic()).blocked == [Slot { room: "damp", when: hours(10, 11) }]
  }
}
