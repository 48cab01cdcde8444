// Times on the campus's wall clocks, which have no time zone.
import json { Json }
import time

pub const minutes_per_day = 24 * 60

// Written as "09:30". It counts minutes from midnight.
pub data ClockTime { minute: Int } where 0 <= minute < minutes_per_day

pub ClockTime is Shown, FromText {
  misfit = "must be a time of day, such as 09:30"

  fn text(self) -> Text { "{(@minute / 60).zero_pad(2)}:{(@minute % 60).zero_pad(2)}" }

  fn read(text: Str) -> ClockTime? {
    if text.size != "09:30".size { return none }
    at = try time.TimeOfDay.parse(text)
    ClockTime { minute: at.hour * 60 + at.minute }
  }
}

// Written as "2027-01-11 09:30". It counts minutes from the start of 1970.
pub data LocalTime { minute: Int }

pub LocalTime is Shown, FromText {
  misfit = "must be a date and a time, such as 2027-01-11 09:30"

  fn text(self) -> Text { "{@date()} {@clock()}" }

  fn read(text: Str) -> LocalTime? {
    (day, some(clock)) = text.cut(' ') else return none
    date = try time.Date.parse(day)
    at = try ClockTime.read(clock)
    LocalTime { minute: date.day_number() * minutes_per_day + at.minute }
  }
}

fn LocalTime.date(self) -> time.Date {
  time.Date.from_day_number(@minute.floor_div(minutes_per_day))
}

fn LocalTime.clock(self) -> ClockTime { ClockTime { minute: @minute.floor_mod(minutes_per_day) } }

// A stretch of time that includes its start but not its end, so meetings can be back to back.
pub data Span { start: LocalTime, end: LocalTime }
  where start.minute < end.minute, "must end after it starts"

pub Span is Json

pub Span is Shown {
  fn text(self) -> Text {
    if @start.date() == @end.date() { "{@start}-{@end.clock()}" } else { "{@start} to {@end}" }
  }
}

// Leaves out the date, as in "09:30-10:00".
pub fn Span.clock_text(self) -> Text { "{@start.clock()}-{@end.clock()}" }

pub spec fn Span.includes(self, minute: Int) -> Bool { @start.minute <= minute < @end.minute }

pub spec fn Span.is_as_long_as(self, other: Span) -> Bool {
  @end.minute - @start.minute == other.end.minute - other.start.minute
}

pub fn Span.minutes(self) -> Int { @end.minute - @start.minute }

pub fn Span.shifted(self, minutes: Int) -> Span {
  Span {
    start: LocalTime { minute: @start.minute + minutes },
    end: LocalTime { minute: @end.minute + minutes },
  }
}

pub fn Span.contains(self, other: Span) -> Bool {
  @start.minute <= other.start.minute and other.end.minute <= @end.minute
}

pub fn Span.overlaps(self, other: Span) -> Bool {
  claim result == any minute: Int { @includes(minute) and other.includes(minute) }

  spec first = max(@start.minute, other.start.minute)
  prove if @start.minute < other.end.minute and other.start.minute < @end.minute {
    @includes(first) and other.includes(first)
  }

  @start.minute < other.end.minute and other.start.minute < @end.minute
}

// The part of each day that a meeting may be moved to.
pub data Hours { start: ClockTime, end: ClockTime }
  where start.minute < end.minute, "must end after they start"

pub Hours is Json

pub const office_hours = Hours {
  start: ClockTime { minute: 9 * 60 },
  end: ClockTime { minute: 17 * 60 },
}

pub fn Hours.on_day_of(self, moment: LocalTime) -> Span {
  midnight = moment.minute - moment.clock().minute
  Span {
    start: LocalTime { minute: midnight + @start.minute },
    end: LocalTime { minute: midnight + @end.minute },
  }
}
