import ./campus { Outage }
import ./samples { hours, meeting, room }

fn reread(rooms: List<Room>, meetings: List<Meeting>) -> Input {
  parse(json.encode(Input { rooms, meetings }))
}

test "a file that contradicts itself is refused" {
  oak = room("oak", 4)
  expect reread([oak], [meeting("a", "oak", 2)]).meetings == [meeting("a", "oak", 2)]
  expect reread([oak, oak], []) fails Mistake.repeated_room("oak")
  expect reread([oak], [meeting("a", "elm", 2)]) fails Mistake.unknown_room("a", "elm")
  expect reread(
    [oak],
    [meeting("a", "oak", 2), meeting("a", "oak", 2, 11, 12)],
  ) fails Mistake.repeated_meeting("a")
  expect reread(
    [Room { ..oak, outages: [Outage { equipment: "vidoe", when: hours(1, 2) }] }],
    [],
  ) fails Mistake.unknown_equipment("oak", "vidoe")
}

test "a misspelled field or a room without seats is refused" {
  entry = each(`{"name":"oak","seats":4,"clsoed":true}`, `{"name":"oak","seats":0}`)
  expect parse("\{\"rooms\":[{entry}],\"meetings\":[]}") fails json.Error { .. }
}

fn with_hours(field: Str) -> Input { parse("\{\"rooms\":[],\"meetings\":[],\"hours\":{field}}") }

test "hours are 09:00 to 17:00 unless the file gives others" {
  usual = parse(`{"rooms":[],"meetings":[]}`).hours
  expect (usual.start.minute, usual.end.minute) == (540, 1020)
  given = with_hours(`{"start":"00:00","end":"23:59"}`).hours
  expect (given.start.minute, given.end.minute) == (0, 1439)
}

test "hours need two real times of day in order" {
  field = each(
    `{"start":"17:00","end":"09:00"}`,
    `{"start":"09:00","end":"09:00"}`,
    `{"start":"9:00","end":"17:00"}`,
    `{"start":"09:00","end":"17:60"}`,
    `{"start":"09:00","end":"24:00"}`,
    `{"start":"09:00:00","end":"17:00"}`,
    `{"start":"09:00","end":"17:00","lunch":"12:00"}`,
    `{"start":"09:00"}`,
    `"09:00-17:00"`,
    `null`,
  )
  expect with_hours(field) fails json.Error { .. }
}
