// A month as Python's calendar lays it out. Nothing can be proved about the Python, so each grid is
// checked as it arrives, and no Grid can skip that check.
import time { YearMonth }
import ./days { Day, date }
import ./month_grids { Month, MonthGrids, Weeks }

// The cases are in the order of a grid's columns.
pub table Weekday | title: Str {
  monday          | "Monday"
  tuesday         | "Tuesday"
  wednesday       | "Wednesday"
  thursday        | "Thursday"
  friday          | "Friday"
  saturday        | "Saturday"
  sunday          | "Sunday"
}

// The cell for a day that belongs to the month before or after.
const padding = 0

type Column = Int where 0 <= it < 7
type MonthSize = Int where 28 <= it <= 31

pub type Grid {
  pub readonly month: YearMonth,
  pub readonly size: MonthSize,
  first_column: Column,
  weeks: Weeks,
}
  claim @size == time.days_in_month(@month.year, @month.month)
  claim @first_column == @month.first_day().weekday() - 1
  claim is_laid_out(@weeks, @first_column, @size)

// Whether the weeks hold the days from 1 to `size` in order, with only padding around them.
fn is_laid_out(weeks: Weeks, first_column: Column, size: MonthSize) -> Bool {
  weeks.size == (first_column + size + 6) / 7
    and weeks.all(week => week.size == 7)
    and every row in 0..weeks.size {
      every column in 0..7 {
        weeks[row][column] == cell_for(7 * row + column - first_column + 1, size)
      }
    }
}

fn cell_for(day: Int, size: MonthSize) -> Int {
  if 1 <= day <= size { day } else { padding }
}

pub data WrongGrids {}

pub spec fn has_month_of(grids: [Grid], day: Day) -> Bool {
  any grid in grids { grid.month == date(day).year_month() }
}

pub spec fn are_in_order(grids: [Grid]) -> Bool {
  every j in 0..grids.size {
    every i in 0..j { grids[i].month.months_until(grids[j].month) > 0 }
  }
}

spec fn are_from(grids: [Grid], first: YearMonth) -> Bool {
  every grid in grids { first.months_until(grid.month) >= 0 }
}

// Returns a grid for each month from `first` to `last`.
pub fn load(first: YearMonth, last: YearMonth) -> List<Grid> {
  claim if succeeds { are_in_order(result) and are_from(result, first) }
  claim if succeeds {
    every day: Day {
      if first.months_until(date(day).year_month()) >= 0
          and date(day).year_month().months_until(last) >= 0 {
        has_month_of(result, day)
      }
    }
  }

  months = first.through(last)
  prove months.size == max(0, first.months_until(last) + 1)
  prove every at, month in months { first.months_until(month) == at }
  answers = MonthGrids.weeks_of(months.map(each => Month { year: each.year, month: each.month }))
  if answers.size != months.size { fail WrongGrids {} }

  var grids = List<Grid>()
  for at, weeks in take answers {
    invariant grids.size == at and every i in 0..at { grids[i].month == months[i] }

    month = months[at]
    size = time.days_in_month(month.year, month.month)
    first_column = month.first_day().weekday() - 1
    if not is_laid_out(weeks, first_column, size) { fail WrongGrids {} }
    grids.push(Grid { month, size, first_column, weeks })
  }

  prove every day: Day {
    if 0 <= first.months_until(date(day).year_month()) < grids.size {
      grids[first.months_until(date(day).year_month())].month == date(day).year_month()
    }
  }

  grids
}

// Puts `later` in place of any grids from the month `first` on.
pub fn replace_from(edit grids: List<Grid>, first: YearMonth, take later: List<Grid>) {
  proved require are_in_order(grids) and are_in_order(later) and are_from(later, first)
  claim are_in_order(grids)
  claim every day: Day {
    if has_month_of(old later, day)
        or (has_month_of(old grids, day) and first.months_until(date(day).year_month()) < 0) {
      has_month_of(grids, day)
    }
  }

  grids.truncate(grids.partition_point(grid => first.months_until(grid.month) < 0))
  grids.append(later)
}

// Whether the month has this day, and it falls on this weekday.
pub spec fn Grid.falls_on(self, day: Int, weekday: Weekday) -> Bool {
  1 <= day <= @size and (@first_column + day - 1) % 7 == Int(weekday)
}

pub type Nth = Int where 1 <= it <= 5

// Returns the day of the month's nth such weekday, or none if it has no fifth.
pub fn Grid.nth(self, n: Nth, weekday: Weekday) -> Int? {
  claim every day: Int {
    (result == day) == (@falls_on(day, weekday) and 7 * (n - 1) < day <= 7 * n)
  }

  column = Int(weekday)
  row = if @weeks[0][column] == padding { n } else { n - 1 }
  week = try @weeks.get(row)
  if week[column] == padding { none } else { week[column] }
}

// Returns the day of the month's last such weekday, whether that's its fourth or its fifth.
pub fn Grid.last(self, weekday: Weekday) -> Int {
  claim @falls_on(result, weekday) and result + 7 > @size

  column = Int(weekday)
  row = @weeks.size - 1
  if @weeks[row][column] == padding { @weeks[row - 1][column] } else { @weeks[row][column] }
}
