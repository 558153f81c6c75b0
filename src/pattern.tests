import time { Date }

fn dates(rule: Rule, from: Str, until: Str, interval: Interval = 1) -> Text {
  first = Date.parse(from) else panic("not a date")
  last = Date.parse(until) else panic("not a date")
  pattern = Pattern { rule, interval }
  part = Part { pattern, first: first.day_number(), last: last.day_number() }
  part.days(grid.load(first.year_month(), last.year_month()))
    .map(day => "{days.date(day)}")
    .join(" ")
}

test "both ends of a part are included, and nothing beyond them" {
  expect dates(:nth_weekday(2, :tuesday), "2027-01-12", "2027-03-09")
    == "2027-01-12 2027-02-09 2027-03-09"
  expect dates(:nth_weekday(2, :tuesday), "2027-01-13", "2027-03-08") == "2027-02-09"
}

test "a month without the day is skipped" {
  expect dates(:nth_weekday(5, :tuesday), "2027-01-01", "2027-12-31")
    == "2027-03-30 2027-06-29 2027-08-31 2027-11-30"
  expect dates(:day_of_month(31), "2027-01-01", "2027-04-30") == "2027-01-31 2027-03-31"
}

test "every month has a last weekday and a last day" {
  expect dates(:last_weekday(:thursday), "2027-03-01", "2027-04-30") == "2027-03-25 2027-04-29"
  expect dates(:last_day, "2028-01-01", "2028-02-29") == "2028-01-31 2028-02-29"
}

test "an interval is counted from the first week or month, across a new year" {
  expect dates(:weekly(:tuesday), "2026-12-16", "2027-01-31", interval: 2)
    == "2026-12-29 2027-01-12 2027-01-26"
  expect dates(:day_of_month(1), "2026-11-01", "2027-06-30", interval: 3)
    == "2026-11-01 2027-02-01 2027-05-01"
}

test "the calendar's first and last days can have meetings" {
  expect dates(:weekly(:saturday), "0000-01-01", "0000-01-08") == "0000-01-01 0000-01-08"
  expect dates(:weekly(:friday), "9999-12-24", "9999-12-31") == "9999-12-24 9999-12-31"
}
