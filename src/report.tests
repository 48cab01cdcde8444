import ./attempt { Ending, Outcome }
import ./moves { Chain }
import ./progress { Progress }
import ./samples { flooded, hours, meeting, room, staircase, staircase_chain, staircase_offer }

fn Progress.add(edit self, chain: Chain, ending: Ending, moves: Int = 0, is_released: Bool = true) {
  outcome = Outcome { moved: copy chain[..moves], ending, is_released }
  id = @start(chain)
  @finish(Attempt { id, chain, outcome })
}

fn report_on(progress: Progress, stop: Stop = :finished) -> Report {
  of(Run { before: staircase(), progress, stop })
}

test "a meeting that moved twice is listed once, with its last room" {
  var progress = Progress()
  progress.add(staircase_chain(), :completed, 3)
  again = Move.of(meeting("a", "large", 12), room("large", 12), room("hall", 50))
  progress.add([again else panic("it fits")], :completed, 1)
  expect report_on(progress) == Report {
    still_stranded: 0,
    text: """
      New rooms (1)
        a  1970-01-01 09:00-10:00  a  flooded -> hall

      Moved by agreement (2)
        b  1970-01-01 09:00-10:00  b  large -> medium
        c  1970-01-01 09:00-10:00  c  medium -> small

      Rehoused 1 of 1 meeting.

      """,
  }
}

test "each refusal is listed" {
  var progress = Progress()
  chain = staircase_chain()
  progress.add(chain, :refused([
    Refusal { move: chain[0], kind: :silent },
    Refusal { move: chain[1], kind: :declined },
  ]))
  expect report_on(progress) == Report {
    still_stranded: 1,
    text: """
      Declined swaps (2)
        c  1970-01-01 09:00-10:00  c  medium -> small  for a  didn't answer
        b  1970-01-01 09:00-10:00  b  large -> medium  for a  said no

      Still without a place (1)
        a  1970-01-01 09:00-10:00  a  flooded  the swaps that would free a room were refused

      Rehoused 0 of 1 meeting.

      """,
  }
}

test "half of a chain is reported, along with what's in doubt" {
  var progress = Progress()
  chain = staircase_chain()
  progress.add(chain, :unconfirmed(chain[1]), 1, is_released: false)
  expect report_on(progress, :service_down).text == """
    Moved by agreement (1)
      c  1970-01-01 09:00-10:00  c  medium -> small

    Still without a place (1)
      a  1970-01-01 09:00-10:00  a  flooded  the run ended early

    To check by hand (2)
      b  1970-01-01 09:00-10:00  b  keeps large, but may have medium too
      a  1970-01-01 09:00-10:00  a  its hold on small, medium, large may last until it expires

    The booking service stopped answering. Rehoused 0 of 1 meeting.

    """

  progress.add(chain, :unvacated(chain[0]), 1)
  expect report_on(progress).text.contains("has small, but may still have medium too")
}

test "a meeting without a place is told why" {
  var progress = Progress()
  expect report_on(progress).text.contains("every room that suits it is taken")
  for _ in 0..3 { progress.add(staircase_chain(), :expired) }
  expect report_on(progress).text.contains("its holds kept expiring")

  var before = staircase()
  before.meetings[0].people = 13
  before.meetings[0].id = "two\nlines"
  expect of(Run { before, progress, stop: :finished }).text.lines()[1]
    == "  two\u{FFFD}lines  1970-01-01 09:00-10:00  a  flooded  no open room has the seats and equipment"
}

test "new and declined times are listed as in the file, whatever order they ended in" {
  var before = staircase(), progress = Progress()
  before.meetings = List.filled_by(4, at => meeting("m{at}", "flooded", 2, 9 + at, 10 + at))
  for at, guest in reverse before.meetings {
    move =
      Move.at(guest, flooded(), room("small", 4), hours(13 + at, 14 + at)) else panic("it fits")
    if at % 2 == 0 {
      progress.add([move], :completed, 1)
    } else {
      progress.add([move], :refused([
        Refusal { move, kind: if at == 1 { :silent } else { :declined } },
      ]))
    }
  }

  expect of(Run { before, progress, stop: :interrupted }) == Report {
    still_stranded: 2,
    text: """
      New times (2)
        m0  1970-01-01 09:00-10:00  m0  flooded -> small  at 13:00-14:00
        m2  1970-01-01 11:00-12:00  m2  flooded -> small  at 15:00-16:00

      Declined times (2)
        m1  1970-01-01 10:00-11:00  m1  flooded -> small  at 14:00-15:00  didn't answer
        m3  1970-01-01 12:00-13:00  m3  flooded -> small  at 16:00-17:00  said no

      Still without a place (2)
        m1  1970-01-01 10:00-11:00  m1  flooded  another time was refused
        m3  1970-01-01 12:00-13:00  m3  flooded  another time was refused

      The run was interrupted. Rehoused 2 of 4 meetings, 2 at a new time.

      """,
  }
}

test "whatever is in doubt about an offer names its new time" {
  move = staircase_offer()
  var unconfirmed = Progress(), unvacated = Progress()
  unconfirmed.add([move], :unconfirmed(move), is_released: false)
  expect report_on(unconfirmed, :service_down).text == """
    Still without a place (1)
      a  1970-01-01 09:00-10:00  a  flooded  the run ended early

    To check by hand (2)
      a  1970-01-01 09:00-10:00  a  keeps flooded, but may have large at 10:00-11:00 too
      a  1970-01-01 09:00-10:00  a  its hold on large at 10:00-11:00 may last until it expires

    The booking service stopped answering. Rehoused 0 of 1 meeting.

    """

  unvacated.add([move], :unvacated(move), 1)
  expect report_on(unvacated, :service_down).text == """
    New times (1)
      a  1970-01-01 09:00-10:00  a  flooded -> large  at 10:00-11:00

    To check by hand (1)
      a  1970-01-01 09:00-10:00  a  has large at 10:00-11:00, but may still have flooded too

    The booking service stopped answering. Rehoused 1 of 1 meeting, 1 at a new time.

    """
}
