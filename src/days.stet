// Days are numbered from 1 January 1970, which makes them easy to compare and to step through.
import time { Date }

pub type Day = time.DayNumber

pub fn date(day: Day) -> Date { Date.from_day_number(day) }

// The days from `start` up to, but not including, `end`.
pub data Span { start: Int, end: Int }

pub fn Span.has(self, day: Int) -> Bool { @start <= day < @end }

// What a pattern repeats by. A week runs from Monday to Sunday.
pub type Unit = week | month

// How many weeks or months there are from the one that `first` is in to the one that `day` is in.
pub spec fn Unit.between(self, first: Day, day: Day) -> Int {
  match self {
    :week => (monday_of(day) - monday_of(first)) / 7
    :month => date(first).year_month().months_until(date(day).year_month())
  }
}

// Whether the days are in the same week or month.
pub spec fn Unit.holds_both(self, one: Day, other: Day) -> Bool {
  match self {
    :week => monday_of(one) == monday_of(other)
    :month => date(one).year_month() == date(other).year_month()
  }
}

spec fn monday_of(day: Day) -> Int { day + 1 - date(day).weekday() }

pub spec fn is_ascending(days: [Int]) -> Bool {
  every j in 0..days.size {
    every i in 0..j { days[i] < days[j] }
  }
}

// Day 0 was a Thursday, which is this many days after a Monday.
const epoch_weekday = 3

// Numbers the week or month that a day is in, so that the next one's number is one higher.
pub fn Unit.number_of(self, day: Day) -> Int {
  match self {
    :week => (day + epoch_weekday).floor_div(7)
    :month => 12 * date(day).year + date(day).month
  }
}

// Returns the week or month that a day is in.
pub fn Unit.around(self, day: Day) -> Span {
  claim result.has(day)
  claim every other: Day { result.has(other) == @holds_both(day, other) }

  (offset, size) = match self {
    :week => ((day + epoch_weekday).floor_mod(7), 7)
    :month => (date(day).day - 1, time.days_in_month(date(day).year, date(day).month))
  }

  Span { start: day - offset, end: day - offset + size }
}

// A month's days have consecutive numbers.
pub proof fn place_in_month(month: time.YearMonth, day: Day) {
  spec start = month.first_day().day_number()
  claim (date(day).year_month() == month)
    == (start <= day < start + time.days_in_month(month.year, month.month))
  claim if date(day).year_month() == month { date(day).day == day - start + 1 }

  time.epoch_day_is_monotonic(month.last_day(), date(day))
}
