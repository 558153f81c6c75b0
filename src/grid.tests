fn grid_of(year: time.Year, month: time.Month) -> Grid {
  load(YearMonth { year, month }, YearMonth { year, month })[0]
}

test "padding isn't counted as a weekday" {
  // April 2027 runs from a Thursday to a Friday, so it has padding at both ends.
  april = grid_of(2027, 4)
  expect april.nth(1, :tuesday) == 6 and april.nth(2, :tuesday) == 13
  expect april.nth(1, :thursday) == 1
  expect april.last(:friday) == 30 and april.last(:saturday) == 24
}

test "a month may have no fifth weekday" {
  expect grid_of(2027, 4).nth(5, :thursday) == 29
  expect grid_of(2027, 4).nth(5, :tuesday) is none
  expect grid_of(2027, 2).nth(5, each(Weekday.all)) is none  // This grid has only four rows.
  expect grid_of(2028, 2).nth(5, :tuesday) == 29
}

test "Python's grids pass the check, in any year" (year: time.Year) {
  expect load(YearMonth { year, month: 1 }, YearMonth { year, month: 12 }).size == 12
}

test "a wrong answer from Python is refused" {
  april = grid_of(2027, 4).weeks
  var unpadded = copy april, ragged = copy april
  unpadded[0][2] = 31
  ragged[4].truncate(5)
  from_sunday = grid_of(2026, 4).weeks  // A year earlier, each day was one column to the left.

  wrong: List<List<Weeks>> = [[], [april, april], [[]], [unpadded], [ragged], [from_sunday]]
  for answer in wrong {
    MonthGrids.weeks_of.answer_next(answer)
    expect grid_of(2027, 4) fails WrongGrids {}
  }
}
