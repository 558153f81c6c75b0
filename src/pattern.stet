// Patterns, such as "every 2 months on the last Thursday", and the days that they give.
import time
import ./days { Day, Unit, date, is_ascending }
import ./grid { Grid, Nth, Weekday, are_in_order, has_month_of }

pub type Rule =
  | weekly(Weekday)
  | nth_weekday(Nth, Weekday)
  | last_weekday(Weekday)
  | day_of_month(time.Day)
  | last_day

pub fn Rule.unit(self) -> Unit {
  if self is :weekly(_) { :week } else { :month }
}

// What a rule means, by the calendar alone.
pub spec fn Rule.names(self, on: time.Date) -> Bool {
  size = time.days_in_month(on.year, on.month)
  match self {
    :weekly(weekday) => on.weekday() == Int(weekday) + 1
    :nth_weekday(n, weekday) => on.weekday() == Int(weekday) + 1 and 7 * (n - 1) < on.day <= 7 * n
    :last_weekday(weekday) => on.weekday() == Int(weekday) + 1 and on.day + 7 > size
    :day_of_month(wanted) => on.day == wanted
    :last_day => on.day == size
  }
}

spec fn Rule.names_in(self, grid: Grid, day: Int) -> Bool {
  match self {
    :weekly(weekday) => grid.falls_on(day, weekday)
    :nth_weekday(n, weekday) => grid.falls_on(day, weekday) and 7 * (n - 1) < day <= 7 * n
    :last_weekday(weekday) => grid.falls_on(day, weekday) and day + 7 > grid.size
    :day_of_month(wanted) => day == wanted and day <= grid.size
    :last_day => day == grid.size
  }
}

// Returns the days of this month that the rule names, in order.
fn Rule.days_in(self, grid: Grid) -> List<Int> {
  claim every day: Int { result.has(day) == @names_in(grid, day) }
  claim is_ascending(result)

  var found = List<Int>()
  match self {
    :weekly(weekday) => for n in 1..=5 {
      if grid.nth(n, weekday) is some(day) { found.push(day) }
    }
    :nth_weekday(n, weekday) => if grid.nth(n, weekday) is some(day) { found.push(day) }
    :last_weekday(weekday) => found.push(grid.last(weekday))
    :day_of_month(day) => if day <= grid.size { found.push(day) }
    :last_day => found.push(grid.size)
  }

  found
}

pub type Interval = Int where it >= 1
pub data Pattern { rule: Rule, interval: Interval = 1 }

// A stretch of a series that follows one pattern, from its `first` day to its `last`. The
// pattern's interval is counted from the week or month that the first day is in.
pub data Part { pattern: Pattern, first: Day, last: Day }

// Whether the part has a meeting on this day, by the calendar alone.
pub spec fn Part.names(self, day: Day) -> Bool {
  unit: Unit = if @pattern.rule is :weekly(_) { :week } else { :month }
  @first <= day <= @last
    and unit.between(@first, day) % @pattern.interval == 0
    and @pattern.rule.names(date(day))
}

// Whether the part would have a meeting on this day, if it ran that far.
pub spec fn Part.leads_to(self, day: Day) -> Bool { Part { ..self, last: day }.names(day) }

// Whether the day is inside this part, in a week or month that its interval doesn't skip.
pub fn Part.covers(self, day: Day) -> Bool {
  unit = @pattern.rule.unit()
  @first <= day <= @last and (unit.number_of(day) - unit.number_of(@first)) % @pattern.interval == 0
}

// Returns the days of this part's meetings in these months, in order.
pub fn Part.days(self, grids: [Grid]) -> List<Day> {
  claim every day: Day {
    result.has(day) == (@names(day) and has_month_of(grids, day))
  }

  claim if are_in_order(grids) { is_ascending(result) }

  var found = List<Day>()
  for grid in grids { found.append(@days_in(grid)) }

  found
}

fn Part.days_in(self, grid: Grid) -> List<Day> {
  claim every day: Day {
    result.has(day) == (@names(day) and date(day).year_month() == grid.month)
  }

  claim is_ascending(result)

  start = grid.month.first_day().day_number()
  prove every day: Day {
    (@names(day) and date(day).year_month() == grid.month)
      == (@covers(day) and @pattern.rule.names_in(grid, day - start + 1))
  } by {
    days.place_in_month(grid.month, day)
  }

  var found = List<Day>()
  named = @pattern.rule.days_in(grid)
  for at, day_of_month in named {
    invariant every day: Day {
      found.has(day) == (@covers(day) and named[..at].has(day - start + 1))
    }

    invariant is_ascending(found)

    day: Day = start + day_of_month - 1
    if @covers(day) { found.push(day) }
  }

  found
}

// Returns the part from `day` on. That counts its interval afresh, which only keeps the rhythm
// because `day` isn't in a week or month that the interval skips.
pub fn Part.rest_from(self, day: Day) -> Part {
  require @covers(day)
  claim every other: Day {
    result.leads_to(other) == (@leads_to(other) and other >= day)
  }

  Part { ..self, first: day }
}

// Splits the part in two, so that the second starts on `day`.
pub fn Part.split(self, day: Day) -> (Part, Part) {
  require @covers(day) and @first < day
  claim result.0.pattern == @pattern and result.1.pattern == @pattern
  claim every other: Day {
    result.0.covers(other) == (@covers(other) and other < day)
      and result.1.covers(other) == (@covers(other) and other >= day)
  }

  claim every other: Day {
    result.0.names(other) == (@names(other) and other < day)
      and result.1.names(other) == (@names(other) and other >= day)
  }

  (Part { ..self, last: day - 1 }, @rest_from(day))
}

// A part has the same meetings if it starts sooner in the week or month of its first one.
pub proof fn may_start_on(first: Day) {
  claim every part: Part, named: Day, day: Day {
    if first <= part.first
        and part.names(named)
        and part.pattern.rule.unit().holds_both(named, first) {
      Part { ..part, first }.leads_to(day) == part.leads_to(day)
    }
  } by {
    days.place_in_month(date(named).year_month(), first)
    days.place_in_month(date(named).year_month(), named)
  }
}
