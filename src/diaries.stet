// When each organizer has meetings, so that a new time doesn't put anyone in two at once.
import ./campus { Meeting, MeetingId }
import ./times { Span }

data Entry { meeting: MeetingId, when: Span }

pub type Diaries { by_organizer: Map<Text, List<Entry>> }

pub fn Diaries.new(meetings: [Meeting]) -> Diaries {
  var diaries = Diaries { by_organizer: Map() }
  for meeting in meetings { diaries.add(meeting) }
  diaries
}

// A meeting may be added at more than one time, and then each of them counts.
pub fn Diaries.add(edit self, meeting: Meeting) {
  entry = Entry { meeting: meeting.id, when: meeting.when }
  @by_organizer.get_or_insert(meeting.organizer, []).push(entry)
}

// The times of the organizer's other meetings that overlap `within`.
pub fn Diaries.other_meetings(self, meeting: Meeting, within: Span) -> List<Span> {
  entries = @by_organizer.get(meeting.organizer) else return []
  entries.filter(it => it.when.overlaps(within) and it.meeting != meeting.id).map(it => it.when)
}
