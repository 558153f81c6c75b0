test "a week begins on a Monday" (day: Day) {
  week = Unit.week.around(day)
  expect day - week.start == date(day).weekday() - 1 and week.end - week.start == 7
}

test "days have the same number just if they're in the same week or month" (
  day: Day,
  distance: i8,
  unit: Unit,
) {
  other = Day.of(day + distance) else return
  expect (unit.number_of(other) == unit.number_of(day)) == unit.around(day).has(other)
  if other == unit.around(day).end { expect unit.number_of(other) == unit.number_of(day) + 1 }
}
