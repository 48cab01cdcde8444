import ./attempt { Ending }
import ./consent { Refusal }
import ./samples { flooded, meeting, room, staircase, staircase_chain }

fn Progress.next(self, calendar: Calendar) -> List<Text> {
  @plan(calendar, 3).map(chain => chain.map(move => "{move.meeting.id}>{move.to.name}").join(" "))
}

fn Progress.fall_through(edit self, ending: Ending, is_released: Bool = true) {
  chain = staircase_chain()
  id = @start(chain)
  @finish(Attempt { id, chain, outcome: Outcome { moved: [], ending, is_released } })
}

test "the meeting with the least choice goes first" {
  var calendar = Calendar {
    rooms: [flooded(), flooded("damp"), room("studio", 4), room("hall", 50)],
    meetings: [meeting("chat", "flooded", 2), meeting("call", "damp", 2)],
  }

  calendar.rooms[2].equipment.push("video")
  calendar.meetings[1].needs.push("video")
  expect Progress().next(calendar) == ["call>studio", "chat>hall"]
}

test "a running chain's rooms and meetings are left alone" {
  var calendar = staircase(), progress = Progress()
  calendar.rooms.push(flooded("damp"))
  calendar.meetings.push(meeting("z", "damp", 1))
  _ = progress.start(staircase_chain())
  expect progress.next(calendar).is_empty() and not progress.is_idle()
}

test "a meeting whose organizer refused isn't offered another room, unlike one whose room was taken" {
  var calendar = staircase(), after_refusal = Progress(), after_race = Progress()
  calendar.rooms.push(room("spare", 5))
  move = staircase_chain()[0]
  after_refusal.fall_through(:refused([Refusal { move, kind: each(:declined, :silent) }]))
  expect after_refusal.next(calendar).is_empty() and after_refusal.is_idle()

  after_race.fall_through(:taken(move))
  expect after_race.next(calendar) == ["c>spare b>medium a>large"]
}

test "a meeting is given up when its third hold expires" {
  var progress = Progress()
  for _ in 0..3 {
    expect progress.next(staircase()).size == 1
    progress.fall_through(:expired)
  }

  expect progress.next(staircase()).is_empty()
  expect progress.attempts.map(attempt => Int(attempt.id)) == [0, 1, 2]
}

test "a release that gets no answer means that the service is down" {
  var progress = Progress()
  progress.fall_through(:expired)
  expect not progress.is_service_down
  progress.fall_through(:expired, is_released: false)
  expect progress.is_service_down
}
