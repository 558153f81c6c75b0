// A slow, plain version of the editor, written from README.md and NOTES.md. It walks the calendar a
// day at a time, with no grids and no Python, and shares only types with the real one.
import time { Date }
import ./days { Day }
import ./meeting { Exception }
import ./pattern { Pattern, Rule }
import ./series { Edit, Scope }

pub data Entry { day: Day, is_monthly: Bool, exception: Exception? }

pub data Model {
  first: Day,
  last: Day,
  entries: List<Entry>,
  stranded: List<Entry> = [],
  ever_canceled: Set<Day> = Set(),
}

pub data Refused {}

fn date_of(day: Day) -> Date { Date.from_day_number(day) }
fn is_monthly(pattern: Pattern) -> Bool { pattern.rule is not :weekly(_) }
fn Entry.is_canceled(self) -> Bool { @exception?.change == :canceled }

fn Entry.moved_to(self) -> Day? {
  if @exception?.change is some(:moved_to(day)) { day } else { none }
}

fn together(one: Day, other: Day, by_month: Bool) -> Bool {
  (a, b) = (date_of(one), date_of(other))
  if by_month { a.year_month() == b.year_month() } else { a.monday() == b.monday() }
}

fn fits(rule: Rule, day: Day) -> Bool {
  date = date_of(day)
  match rule {
    :weekly(weekday) => date.weekday() == Int(weekday) + 1
    :nth_weekday(n, weekday) => fits(:weekly(weekday), day)
      and together(day, day - 7 * (n - 1), true)
      and not together(day, day - 7 * n, true)
    :last_weekday(weekday) => fits(:weekly(weekday), day) and not together(day, day + 7, true)
    :day_of_month(number) => date.day == number
    :last_day => not together(day, day + 1, true)
  }
}

pub fn entries_of(pattern: Pattern, first: Day, last: Day) -> List<Entry> {
  var entries = List<Entry>(), periods = 0
  for day in first..=last {
    if day > first and not together(day, day - 1, is_monthly(pattern)) { periods += 1 }
    if periods % pattern.interval == 0 and fits(pattern.rule, day) {
      entries.push(Entry { day, is_monthly: is_monthly(pattern), exception: none })
    }
  }

  entries
}

// Returns the model after the edit.
pub fn Model.after(self, request: Edit) -> Model {
  var next = copy self
  match request {
    :cancel(day) => if not @entries[@find(day)].is_canceled() {
      next.entries[@find(day)].exception = Exception { made_for: day, change: :canceled }
    }
    :move(day, to) => {
      if @entries[@find(day)].is_canceled() { fail Refused {} }
      next.entries[@find(day)].exception = Exception { made_for: day, change: :moved_to(to) }
    }
    :restore(day) => {
      if @entries[@find(day)].exception is none { fail Refused {} }
      next.entries[@find(day)].exception = none
    }
    :split(day) => _ = @find(day)
    :change(scope, pattern) => next = @replaced(scope, pattern)
    :end(scope) => next = @replaced(scope, none)
  }

  for entry in copy next.entries {
    if entry.is_canceled() { next.ever_canceled.add(entry.day) }
  }

  next
}

fn Model.find(self, day: Day) -> Int {
  @entries.find_where(entry => entry.day == day) else fail Refused {}
}

// Replaces the meetings in scope with those of the pattern, or with nothing.
fn Model.replaced(self, scope: Scope, pattern: Pattern?) -> Model {
  if @last < @first and pattern is not none { fail Refused {} }
  var start = @first, protected_before = Int.min_value()
  if scope is :from(day) {
    named = @entries[@find(day)]
    by_month = pattern.map(each => is_monthly(each)) else named.is_monthly
    while not together(start, day, by_month) or @entries.any(entry => start <= entry.day < day) {
      start += 1
    }

    protected_before = min(day, named.moved_to() else day)
  }

  var next = Model { ..self, entries: @entries.filter(entry => entry.day < start), stranded: [] }
  if pattern is some(new) {
    next.entries.append(entries_of(new, start, @last))
  } else {
    next.last = start - 1
  }

  for entry in @entries.filter(each => each.day >= start and each.exception is not none) {
    if next.entries.find_where(each => each.day == entry.day) is some(at) {
      next.entries[at].exception = entry.exception
    } else if not next.place(entry, @entries) {
      if entry.moved_to() is some(to) and to < protected_before { fail Refused {} }
      next.stranded.push(entry)
    }
  }

  still = @stranded.filter(entry => not (entry.is_canceled() and next.place(entry, @entries)))
  Model { ..next, stranded: still + next.stranded }
}

// Gives the entry's exception to a new meeting in its month or week, if there's one that's free.
fn Model.place(edit self, loose: Entry, before: [Entry]) -> Bool {
  for edit entry in @entries {
    if entry.exception is none
        and together(entry.day, loose.day, entry.is_monthly and loose.is_monthly)
        and not before.any(each => each.day == entry.day) {
      entry.exception = loose.exception
      return true
    }
  }

  false
}
