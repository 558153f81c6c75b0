// Reads the lines of a plan, and writes parts in the same words.
import time { Date }
import ./closures { Notice, Recurring }
import ./days { Day, Span }
import ./grid { Nth, Weekday }
import ./pattern { Interval, Part, Pattern, Rule }
import ./series { Edit }

pub table SyntaxError | message: Str {
  not_utf8            | "the line isn't UTF-8"
  bad_series          | "expected the series, as in: from DATE until DATE PATTERN"
  bad_edit            | "expected an edit, such as: cancel DATE, move DATE to DATE or change all to PATTERN"
  backwards           | "the series ends before it starts"
  bad_date            | "expected a date that exists, written as 2027-03-09"
  bad_pattern         | "expected a pattern, as in: every month on the second Tuesday"
  bad_interval        | "expected every week, every month, every N weeks or every N months, for N from 1"
  bad_weekday         | "expected a weekday, such as Tuesday"
  bad_nth             | "expected first, second, third, fourth, fifth or last"
  bad_day             | "expected a day of the month from 1 to 31"
  bad_close           | "expected close DATE, close DATE until DATE, close every WEEKDAY or close every year on DAY"
  backwards_range     | "the closed days end before they start"
  bad_yearly          | "expected a day of the year, such as December 25 or the fourth Thursday of November"
  bad_month           | "expected a month's full name, such as December"
  no_such_day         | "no year has that day"
  bad_open            | "expected a day to keep open, as in: open DATE"
  bad_if_closed       | "expected if closed, and then skip, meet earlier, meet later or meet nearest"
}

const ordinals: [Str; 5] = ["first", "second", "third", "fourth", "fifth"]

// A leap year has every day that any year has.
const leap_year = 2000

// Returns a line's words in lower case, without any comment.
pub fn words_of(line: [u8]) -> List<Text> {
  text = line.utf8() else fail SyntaxError.not_utf8
  text.cut('#').0.words().map(word => word.lower_ascii())
}

pub fn read_series(words: [Text]) -> Part {
  ["from", from, "until", until, ..] = words else fail SyntaxError.bad_series
  first = read_day(from)
  last = read_day(until)
  if last < first { fail SyntaxError.backwards }
  Part { pattern: read_pattern(words[4..]), first, last }
}

pub fn read_edit(words: [Text]) -> Edit {
  match words {
    ["cancel", "all"] => :end(:all)
    ["cancel", day, "and", "later"] => :end(:from(read_day(day)))
    ["cancel", day] => :cancel(read_day(day))
    ["move", day, "to", to] => :move(read_day(day), read_day(to))
    ["restore", day] => :restore(read_day(day))
    ["change", "all", "to", ..] => :change(:all, read_pattern(words[3..]))
    ["change", day, "and", "later", "to", ..] =>
      :change(:from(read_day(day)), read_pattern(words[5..]))
    ["split", "at", day] => :split(read_day(day))
    ["extend", "until", day] => :extend(read_day(day))
    else => fail SyntaxError.bad_edit
  }
}

// Returns none if the line isn't about closed days.
pub fn read_notice(words: [Text]) -> Notice? {
  match words {
    ["close", "every", "year", "on", ..] => :close_every(read_yearly(words[4..]))
    ["close", "every", weekday] => :close_every(:weekly(read_weekday(weekday)))
    ["close", day] => :close(read_span(day, day))
    ["close", from, "until", until] => :close(read_span(from, until))
    ["close", ..] => fail SyntaxError.bad_close
    ["open", day] => :open(read_day(day))
    ["open", ..] => fail SyntaxError.bad_open
    ["if", "closed", "skip"] => :if_closed(:skip)
    ["if", "closed", "meet", "earlier"] => :if_closed(:earlier)
    ["if", "closed", "meet", "later"] => :if_closed(:later)
    ["if", "closed", "meet", "nearest"] => :if_closed(:nearest)
    ["if", "closed", ..] => fail SyntaxError.bad_if_closed
    else => none
  }
}

fn read_span(from: Str, until: Str) -> Span {
  first = read_day(from)
  last = read_day(until)
  if last < first { fail SyntaxError.backwards_range }
  Span { start: first, end: last + 1 }
}

fn read_yearly(words: [Text]) -> Recurring {
  match words {
    ["the", "last", weekday, "of", month] => :last_weekday(read_month(month), read_weekday(weekday))
    ["the", ordinal, weekday, "of", month] =>
      :nth_weekday(read_month(month), read_nth(ordinal), read_weekday(weekday))
    [name, digits] => {
      month = read_month(name)
      day = read_day_of_month(digits)
      if day > time.days_in_month(leap_year, month) { fail SyntaxError.no_such_day }
      :day_of_month(month, day)
    }
    else => fail SyntaxError.bad_yearly
  }
}

fn read_month(word: Str) -> time.Month {
  at = time.month_names.find_where(name => name.equals_no_case_ascii(word))
    else fail SyntaxError.bad_month
  at + 1
}

fn read_day(word: Str) -> Day {
  date = Date.parse(word) else fail SyntaxError.bad_date
  date.day_number()
}

fn read_pattern(words: [Text]) -> Pattern {
  on = words.find_where(word => word == "on") else fail SyntaxError.bad_pattern
  day = words[on + 1..]
  match words[..on] {
    ["every", "week"] => Pattern { rule: read_weekly(day) }
    ["every", "month"] => Pattern { rule: read_monthly(day) }
    ["every", n, "week" | "weeks"] => Pattern { rule: read_weekly(day), interval: read_interval(n) }
    ["every", n, "month" | "months"] => Pattern {
      rule: read_monthly(day),
      interval: read_interval(n),
    }
    else => fail SyntaxError.bad_interval
  }
}

fn read_interval(word: Str) -> Interval {
  number = word.parse_digits(10) else fail SyntaxError.bad_interval
  Interval.of(number) else fail SyntaxError.bad_interval
}

fn read_weekly(words: [Text]) -> Rule {
  [weekday] = words else fail SyntaxError.bad_weekday
  :weekly(read_weekday(weekday))
}

fn read_monthly(words: [Text]) -> Rule {
  match words {
    ["the", "last", "day"] => :last_day
    ["the", "last", weekday] => :last_weekday(read_weekday(weekday))
    ["the", ordinal, weekday] => :nth_weekday(read_nth(ordinal), read_weekday(weekday))
    ["day", digits] => :day_of_month(read_day_of_month(digits))
    else => fail SyntaxError.bad_pattern
  }
}

fn read_nth(word: Str) -> Nth {
  at = ordinals.find_where(each => each == word) else fail SyntaxError.bad_nth
  at + 1
}

fn read_day_of_month(digits: Str) -> time.Day {
  number = digits.parse_digits(10) else fail SyntaxError.bad_day
  time.Day.of(number) else fail SyntaxError.bad_day
}

fn read_weekday(word: Str) -> Weekday { Weekday.from_name(word) else fail SyntaxError.bad_weekday }

// Writes the line that `read_series` reads as this part.
pub fn write_part(part: Part) -> Text {
  Pattern { rule, interval } = part.pattern
  unit = rule.unit().name
  how_often = if interval == 1 { "{unit}" } else { "{interval} {unit}s" }
  day = match rule {
    :weekly(weekday) => "{weekday.title}"
    :nth_weekday(n, weekday) => "the {ordinals[n - 1]} {weekday.title}"
    :last_weekday(weekday) => "the last {weekday.title}"
    :day_of_month(number) => "day {number}"
    :last_day => "the last day"
  }

  "from {days.date(part.first)} until {days.date(part.last)} every {how_often} on {day}"
}
