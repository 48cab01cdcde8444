// Whole runs in which a room reopens.
import ../audit/printed { Printed }
import ../campus { Calendar, Meeting }
import ../report
import ../samples {
  costly_making_way, flooded, meeting, minutes, overhang, overhang_with_offer, reopening, room,
  says,
}
import ../stand_in/organizers { Script }
import ./helpers { everyone, rooms_of, run_audited }

test "the time that a meeting leaves in a reopened room is handed out before any swap" {
  var before = overhang()
  before.rooms += [room("hall", 12), room("nook", 2)]
  before.meetings.push(meeting("b", "hall", 2, 11, 12))
  expect rooms_of(run_audited(before, everyone(before)).1) == ["damp", "oak", "hall"]
}

test "a meeting without a place keeps its booking after its room has reopened" {
  var before = overhang()
  before.meetings[1].people = 5
  expect run_audited(before, everyone(before)).1 == before
}

test "a stranded meeting that's in another's chain gets no chain of its own meanwhile" {
  var before = overhang()
  before.rooms += [room("elm", 4), room("nook", 2), room("den", 2)]
  before.meetings += [meeting("b", "oak", 2, 10, 11), meeting("c", "elm", 2, 10, 11)]

  // This one's move ends while the chain is running, so there's another round of planning.
  before.meetings.push(meeting("z", "flooded", 2, 15, 16))
  (run, after) =
    run_audited(before, Map.of(["b", "c"], name => (name, Script { answer: :agree, after_ms: 1s })))
  expect rooms_of(after) == ["damp", "oak", "nook", "elm", "nook"]
  expect run.progress.attempts.size == 2
}

test "a refused chain is the reason for both of the meetings that it would have rehoused" {
  var before = overhang()
  before.rooms.push(room("nook", 2))
  before.meetings.push(meeting("b", "oak", 2, 10, 11))
  printed = Printed.read(report.of(run_audited(before, everyone(before, :decline)).0).text)
  for guest in before.meetings[..2] {
    expect printed.has_reason(guest, "the swaps that would free a room were refused")
  }
}

test "a meeting that refuses another time still gets a room that has come free at its own" {
  var before = overhang_with_offer()
  before.meetings.push(meeting("z", "flooded", 12, 10, 11))

  // Now a is overrunning too, so it's asked before s.
  before.rooms[0].reopens = minutes(690, 720).start
  var scripts = everyone(before)
  scripts["a"] = each(says(:decline), says(:decline, 40s), says(:silence))
  (run, after) = run_audited(before, scripts, max_shift: 1h)
  expect rooms_of(after) == ["damp", "oak", "oak", "flooded"]
  printed = Printed.read(report.of(run).text)
  for title in ["New rooms", "Declined times"] {
    expect printed.rows(title).map(row => row[0]) == ["a"]
  }
}

test "a freed room doesn't wait for the offers that are still open" {
  var before = overhang_with_offer()
  before.meetings[0].fixed_time = true
  before.meetings += [meeting("z", "flooded", 12, 15, 16), meeting("c", "damp", 12, 15, 16)]

  // s can't be made an offer until its organizer's y has moved. By then, z's offer is open.
  before.rooms.push(reopening("hall", 20, 13))
  before.meetings += [
    Meeting { ..meeting("y", "flooded", 20, 12, 13), organizer: "s" },
    meeting("d", "hall", 20, 15, 16),
  ]

  scripts: Map<Text, Script> = Map.of_pairs([("s", says(:agree))])
  (run, after) = run_audited(before, scripts, deadline: 10s, max_shift: 1h)
  expect run.progress.attempts.map(it => it.chain.rehoused().id) == ["y", "s", "a", "z"]
  expect run.stop is :interrupted and after.meetings[0].room == "damp"
}

test "a meeting that has a new time may then be swapped, and is still listed under new times" {
  var before = Calendar {
    rooms: [flooded(), reopening("damp", 12, 11), reopening("hall", 20, 13)],
    meetings: [meeting("a", "flooded", 12, 11, 14), meeting("s", "damp", 12, 10, 13)],
  }

  // s moves to 13:00 in its own room, where it's still in a's way.
  before.meetings[0].fixed_time = true
  printed = Printed.read(report.of(run_audited(before, everyone(before), max_shift: 3h).0).text)
  expect printed.rows("New rooms").map(row => row[3]) == ["flooded -> damp"]
  expect printed.rows("New times").map(row => row[3..].join(" ")) == ["damp -> hall at 13:00-16:00"]
}

test "making way for an overrunning meeting doesn't cost a meeting its place" {
  expect rooms_of(run_audited(costly_making_way(), Map()).1)
    == ["fir", "damp", "w3", "oak", "ash", "elm"]
}
