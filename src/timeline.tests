import ./rules { share_a_minute }
import ./samples { hours }

type Hour = Int where 0 <= it < 16
type Length = Int where 1 <= it <= 3

test "a timeline has just the gaps that its spans leave, in whatever order they come" (
  drawn: [(Hour, Length); 6],
) {
  spans = drawn.map(((start, length)) => hours(start, start + length))
  var timeline = Timeline(spans[..3])
  for when in spans[3..] { timeline.add(when) }

  for start in 0..20 {
    for length in 1..=3 {
      free_starts = List
        .filled_by(4, later => start + later)
        .filter(hour => not spans.any(it => share_a_minute(it, hours(hour, hour + length))))
      expect timeline.is_free(hours(start, start + length)) == free_starts.has(start)
      expect timeline.has_gap(hours(start, start + 3 + length), length * 60)
        == not free_starts.is_empty()
    }
  }
}
