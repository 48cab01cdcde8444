// When each organizer has meetings, so that a new time doesn't put anyone in two at once.
import ./campus { Meeting, MeetingId }
import ./times { Span }

data Entry { meeting: MeetingId, when: Span }

pub type Diaries { by_organizer: Map<Text, List<Entry>> }

pub spec fn Diaries.has(self, meeting: Meeting) -> Bool {
  @by_organizer.get(meeting.organizer) is some(entries)
    and entries.has(Entry { meeting: meeting.id, when: meeting.when })
}

pub fn Diaries.new(meetings: [Meeting]) -> Diaries {
  claim every meeting in meetings { result.has(meeting) }

  var diaries = Diaries { by_organizer: Map() }
  for meeting in meetings { diaries.add(meeting) }
  diaries
}

// A meeting may be added at more than one time, and then each of them counts.
pub fn Diaries.add(edit self, meeting: Meeting) {
  claim @has(meeting)
  claim every other: Meeting {
    if (old self).has(other) { @has(other) }
  }

  entry = Entry { meeting: meeting.id, when: meeting.when }
  @by_organizer.get_or_insert(meeting.organizer, []).push(entry)
}

// The times of the organizer's other meetings that overlap `within`.
pub fn Diaries.other_meetings(self, meeting: Meeting, within: Span) -> List<Span> {
  claim every other: Meeting {
    if @has(other) and other.organizer == meeting.organizer and other.id != meeting.id {
      result.has(other.when) or not other.when.overlaps(within)
    }
  }

  entries = @by_organizer.get(meeting.organizer) else return []
  entries.filter(it => it.when.overlaps(within) and it.meeting != meeting.id).map(it => it.when)
}
