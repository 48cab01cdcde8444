import ./campus { Outage }
import ./samples { hours, meeting, room }

fn reread(rooms: List<Room>, meetings: List<Meeting>) -> Input {
  parse(json.encode(Input { rooms, meetings }))
}

test "a file that contradicts itself is refused" {
  oak = room("oak", 4)
  expect reread([oak], [meeting("a", "oak", 2)]).meetings == [meeting("a", "oak", 2)]
  expect reread([oak, oak], []) fails Mistake.repeated_room("oak")
  expect reread([oak], [meeting("a", "elm", 2)]) fails Mistake.unknown_room("a", "elm")
  expect reread(
    [oak],
    [meeting("a", "oak", 2), meeting("a", "oak", 2, 11, 12)],
  ) fails Mistake.repeated_meeting("a")
  expect reread(
    [Room { ..oak, outages: [Outage { equipment: "vidoe", when: hours(1, 2) }] }],
    [],
  ) fails Mistake.unknown_equipment("oak", "vidoe")
}

test "a misspelled field or a room without seats is refused" {
  entry = each(`{"name":"oak","seats":4,"clsoed":true}`, `{"name":"oak","seats":0}`)
  expect parse("\{\"rooms\":[{entry}],\"meetings\":[]}") fails json.Error { .. }
}
