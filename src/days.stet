// Days are numbered from 1 January 1970, which makes them easy to compare and to step through.
import time { Date }

pub type Day = time.DayNumber

pub fn date(day: Day) -> Date { Date.from_day_number(day) }

// The days from `start` up to, but not including, `end`.
pub data Span { start: Int, end: Int }

pub fn Span.has(self, day: Int) -> Bool { @start <= day < @end }

// What a pattern repeats by. A week runs from Monday to Sunday.
pub type Unit = week | month

// Day 0 was a Thursday, which is this many days after a Monday.
const epoch_weekday = 3

// Numbers the week or month that a day is in, so that the next one's number is one higher.
pub fn Unit.number_of(self, day: Day) -> Int {
  match self {
    :week => (day + epoch_weekday).floor_div(7)
    :month => 12 * date(day).year + date(day).month
  }
}

// Returns the week or month that a day is in.
pub fn Unit.around(self, day: Day) -> Span {
  claim result.has(day)

  (offset, size) = match self {
    :week => ((day + epoch_weekday).floor_mod(7), 7)
    :month => (date(day).day - 1, time.days_in_month(date(day).year, date(day).month))
  }

  Span { start: day - offset, end: day - offset + size }
}
