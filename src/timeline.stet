// When one room is taken, in a form that's quick to search for gaps.
import ./times { LocalTime, Span }

// The spans are in order, with some free time between each and the next.
pub type Timeline { taken: List<Span> }

pub fn Timeline.new(spans: [Span]) -> Timeline {
  var timeline = Timeline { taken: [] }
  for when in spans.sorted_by(it => it.start.minute) { timeline.add(when) }
  timeline
}

// Joins the span to any that it overlaps or touches.
pub fn Timeline.add(edit self, when: Span) {
  first = @taken.partition_point(it => it.end.minute < when.start.minute)
  last = @taken.partition_point(it => it.start.minute <= when.end.minute)
  var start = when.start.minute, end = when.end.minute
  for other in @taken[first..last] {
    start = min(start, other.start.minute)
    end = max(end, other.end.minute)
  }

  @taken.remove_range(first, last)
  @taken.insert(first, Span { start: LocalTime { minute: start }, end: LocalTime { minute: end } })
}

// Says whether some part of `within` is free for this many minutes on end.
pub fn Timeline.has_gap(self, within: Span, minutes: Int) -> Bool {
  var start = within.start.minute
  for next in @taken[@taken.partition_point(it => it.end.minute <= start)..] {
    if start + minutes <= next.start.minute or start >= within.end.minute { break }
    start = next.end.minute
  }

  start + minutes <= within.end.minute
}

pub fn Timeline.is_free(self, when: Span) -> Bool { @has_gap(when, when.minutes()) }
