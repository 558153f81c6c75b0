// Returns the closed days of 2027 and of 2028, which is a leap year.
fn closed_by(recurring: Recurring) -> Text {
  closures = Closures.new([:close_every(recurring)])
  time.Date { year: 2027, month: 1, day: 1 }.through(time.Date { year: 2028, month: 12, day: 31 })
    .filter(on => not closures.is_open(on.day_number()))
    .map(on => "{on}")
    .join(" ")
}

test "a yearly closure closes one day in each year" {
  expect closed_by(:day_of_month(12, 25)) == "2027-12-25 2028-12-25"
  expect closed_by(:nth_weekday(11, 4, :thursday)) == "2027-11-25 2028-11-23"
  expect closed_by(:last_weekday(11, :thursday)) == "2027-11-25 2028-11-30"
}

test "nothing closes in a year that lacks the day" {
  expect closed_by(:day_of_month(2, 29)) == "2028-02-29"
  expect closed_by(:nth_weekday(2, 5, :tuesday)) == "2028-02-29"
  expect closed_by(:nth_weekday(2, 5, :monday)) == ""
}

test "ranges may overlap, and come in any order" (ranges: List<(u8, u8)>) {
  spans = ranges.map(((start, more)) => Span { start, end: Int(start) + more + 1 })
  closures = Closures.new(spans.map(span => Notice.close(span)))
  for day in -1..=512 {
    expect closures.is_open(day) == not spans.any(span => span.has(day))
  }
}

test "a day is kept open whatever closes it, before or after" {
  // Day 0 is Thursday 1 January 1970.
  closing: List<Notice> = [
    :close(Span { start: 0, end: 1 }),
    :close_every(:weekly(:thursday)),
    :close_every(:day_of_month(1, 1)),
    :close_every(:nth_weekday(1, 1, :thursday)),
  ]

  notice = each(closing)
  expect not Closures.new([notice, :open(1)]).is_open(0)
  expect Closures.new([notice, :open(0)]).is_open(0) and Closures.new([:open(0), notice]).is_open(0)
}

test "days that a plan can't name are closed" {
  closures = Closures.new([])
  first = time.Date { year: 0, month: 1, day: 1 }.day_number()
  last = time.Date { year: 9999, month: 12, day: 31 }.day_number()
  expect closures.is_open(first) and not closures.is_open(first - 1)
  expect closures.is_open(last) and not closures.is_open(last + 1)
}
