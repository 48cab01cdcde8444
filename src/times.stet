// Times on the campus's wall clocks, which have no time zone.
import json { Json }
import time

const minutes_per_day = 24 * 60

// Written as "2027-01-11 09:30". It counts minutes from the start of 1970.
pub data LocalTime { minute: Int }

pub LocalTime is Shown, FromText {
  misfit = "must be a date and a time, such as 2027-01-11 09:30"

  fn text(self) -> Text { "{@date()} {@clock()}" }

  fn read(text: Str) -> LocalTime? {
    (day, some(clock)) = text.cut(' ') else return none
    if clock.size != "09:30".size { return none }
    date = try time.Date.parse(day)
    at = try time.TimeOfDay.parse(clock)
    LocalTime { minute: date.day_number() * minutes_per_day + at.hour * 60 + at.minute }
  }
}

fn LocalTime.date(self) -> time.Date {
  time.Date.from_day_number(@minute.floor_div(minutes_per_day))
}

fn LocalTime.clock(self) -> Text {
  since_midnight = @minute.floor_mod(minutes_per_day)
  "{(since_midnight / 60).zero_pad(2)}:{(since_midnight % 60).zero_pad(2)}"
}

// A stretch of time that includes its start but not its end, so meetings can be back to back.
pub data Span { start: LocalTime, end: LocalTime }
  where start.minute < end.minute, "must end after it starts"

pub Span is Json

pub Span is Shown {
  fn text(self) -> Text {
    if @start.date() == @end.date() { "{@start}-{@end.clock()}" } else { "{@start} to {@end}" }
  }
}

pub spec fn Span.includes(self, minute: Int) -> Bool { @start.minute <= minute < @end.minute }

pub fn Span.overlaps(self, other: Span) -> Bool {
  claim result == any minute: Int { @includes(minute) and other.includes(minute) }

  spec first = max(@start.minute, other.start.minute)
  prove if @start.minute < other.end.minute and other.start.minute < @end.minute {
    @includes(first) and other.includes(first)
  }

  @start.minute < other.end.minute and other.start.minute < @end.minute
}
