// The series, edits and closed days that generated tests are made of.
import ./closures { IfClosed, Notice }
import ./days { Day, Span }
import ./grid { Nth, Weekday }
import ./pattern { Part, Pattern, Rule }
import ./series { Edit, Series }

// This is Monday 1 March 2027. That month has no fifth Friday, and April has one.
pub const march = 20_878

// A step picks its meeting by position, so that most steps name one that exists.
pub type Step =
  | cancel(u8)
  | move(u8, by: i8)
  | restore(u8)
  | split(u8)
  | change_later(u8, Rhythm)
  | change_all(Rhythm)
  | end_later(u8)
  | extend(by: i8)
  | anything(Edit)

pub type Short = Int where 1 <= it <= 3

pub data Rhythm { rule: Rule, interval: Short }

pub fn Rhythm.pattern(self) -> Pattern { Pattern { rule: @rule, interval: @interval } }

pub fn edit_for(step: Step, series: Series) -> Edit {
  match step {
    :cancel(n) => :cancel(pick(series, n))
    :move(n, by) => :move(pick(series, n), pick(series, n) + by)
    :restore(n) => :restore(pick(series, n))
    :split(n) => :split(pick(series, n))
    :change_later(n, rhythm) => :change(:from(pick(series, n)), rhythm.pattern())
    :change_all(rhythm) => :change(:all, rhythm.pattern())
    :end_later(n) => :end(:from(pick(series, n)))
    :extend(by) => :extend(series.span.end - 1 + by)

    // Thousands of years would be too slow to check after every step.
    :anything(:extend(last)) => :extend(min(last, series.span.end + 127))
    :anything(request) => request
  }
}

pub fn pick(series: Series, n: u8) -> Day {
  usual_days = series.meetings.keys()
  if usual_days.is_empty() { 0 } else { usual_days[Int(n) % usual_days.size] }
}

// Returns five months that start around the end of 2027, so they take in a new year and a leap day.
pub fn new_series(rhythm: Rhythm, offset: u8) -> Series {
  first = 21_100 + Int(offset) % 64
  Series.new(Part { pattern: rhythm.pattern(), first, last: first + 150 })
}

pub fn after_steps(rhythm: Rhythm, offset: u8, steps: [Step]) -> Series {
  var series = new_series(rhythm, offset)
  for step in steps {
    series.apply(edit_for(step, series)) catch _ {}
  }

  series
}

pub fn held_days(series: Series) -> List<Day> {
  series.meetings.values().filter(each => not each.is_canceled()).map(each => each.actual_day())
}

// These name days in and around a generated series, which generated notices would seldom do.
pub type Closing =
  | range(offset: u8, more: Extra)
  | weekly(Weekday)
  | yearly(offset: u8)
  | nth(offset: u8, Nth, Weekday)
  | last(offset: u8, Weekday)
  | open(offset: u8)
  | if_closed(IfClosed)

pub type Extra = Int where 0 <= it <= 20

// Generated numbers lean toward small ones, so this spreads them out.
fn day_at(offset: u8) -> Day { 21_080 + 37 * Int(offset) % 256 }

fn month_at(offset: u8) -> Int { days.date(day_at(offset)).month }

fn Closing.notice(self) -> Notice {
  match self {
    :range(offset, more) => :close(Span { start: day_at(offset), end: day_at(offset) + more + 1 })
    :weekly(weekday) => :close_every(:weekly(weekday))
    :yearly(offset) => :close_every(:day_of_month(month_at(offset), days.date(day_at(offset)).day))
    :nth(offset, n, weekday) => :close_every(:nth_weekday(month_at(offset), n, weekday))
    :last(offset, weekday) => :close_every(:last_weekday(month_at(offset), weekday))
    :open(offset) => :open(day_at(offset))
    :if_closed(choice) => :if_closed(choice)
  }
}

pub fn notices_for(choice: IfClosed, closings: [Closing]) -> List<Notice> {
  [Notice.if_closed(choice)] + closings.map(each => each.notice())
}
