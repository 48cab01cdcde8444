// The other people on campus, who keep booking rooms while the worker runs.
import json { Json }
import random
import tasks
import time
import ../campus { Meeting, Room, Slot }
import ./service { Books }

pub data Others { every_ms: time.Milliseconds, seed: Int = 0 }
  where every_ms > 0s, "needs an every_ms above zero"

pub Others is Json

// Asks for a random open room at the time of a random meeting, again and again until it's canceled.
// What they book can't be moved.
pub fn Others.keep_booking(self, rooms: [Room], meetings: [Meeting]) {
  claim never uses Books except [Books.book_for_other]

  var rng = random.new(@seed)
  open_rooms = rooms.filter(room => room.is_ever_open())
  times = meetings.map(meeting => meeting.when)
  while tasks.sleep(@every_ms) is :woke {
    room = rng.choice(open_rooms) else return
    when = rng.choice(times) else return
    if room.is_closed_for(when) { continue }
    _ = Books.book_for_other(Slot { room: room.name, when }, Clock.monotonic())
  }
}
