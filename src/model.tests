// A slow, plain version of the editor, written from README.md and NOTES.md. It walks the calendar a
// day at a time, with no grids and no Python, and shares only types with the real one.
import time { Date }
import ./carry { Reason }
import ./closures { IfClosed, Notice }
import ./days { Day }
import ./meeting { Exception }
import ./pattern { Pattern, Rule }
import ./series { Edit, Scope }

pub data Entry { day: Day, is_monthly: Bool, exception: Exception? }
pub data Loose { entry: Entry, reason: Reason }

pub data Model {
  first: Day,
  last: Day,
  patterns: List<(Day, Pattern)>,  // Each one that's in force, after the day that it begins.
  entries: List<Entry>,
  stranded: List<Loose> = [],
  furthest: Day,               // The latest last day that it has had.
  last_canceled: Day? = none,  // The last day that an early end has canceled.
  ever_canceled: Set<Day> = Set(),
  cut_off_pattern: Pattern? = none,  // That of the meeting that an early end named, if it's gone.
}

pub data Refused {}

fn date_of(day: Day) -> Date { Date.from_day_number(day) }
fn is_monthly(pattern: Pattern) -> Bool { pattern.rule is not :weekly(_) }
fn Entry.is_canceled(self) -> Bool { @exception?.change == :canceled }

fn Entry.moved_to(self) -> Day? {
  if @exception?.change is some(:moved_to(day)) { day } else { none }
}

fn together(one: Day, other: Day, by_month: Bool) -> Bool {
  (a, b) = (date_of(one), date_of(other))
  if by_month { a.year_month() == b.year_month() } else { a.monday() == b.monday() }
}

fn fits(rule: Rule, day: Day) -> Bool {
  date = date_of(day)
  match rule {
    :weekly(weekday) => date.weekday() == Int(weekday) + 1
    :nth_weekday(n, weekday) => fits(:weekly(weekday), day)
      and together(day, day - 7 * (n - 1), true)
      and not together(day, day - 7 * n, true)
    :last_weekday(weekday) => fits(:weekly(weekday), day) and not together(day, day + 7, true)
    :day_of_month(number) => date.day == number
    :last_day => not together(day, day + 1, true)
  }
}

pub fn entries_of(pattern: Pattern, first: Day, last: Day) -> List<Entry> {
  var entries = List<Entry>(), periods = 0
  for day in first..=last {
    if day > first and not together(day, day - 1, is_monthly(pattern)) { periods += 1 }
    if periods % pattern.interval == 0 and fits(pattern.rule, day) {
      entries.push(Entry { day, is_monthly: is_monthly(pattern), exception: none })
    }
  }

  entries
}

// Returns the model after the edit.
pub fn Model.after(self, request: Edit) -> Model {
  var next = copy self
  match request {
    :cancel(day) => if not @entries[@find(day)].is_canceled() {
      next.entries[@find(day)].exception = Exception { made_for: day, change: :canceled }
    }
    :move(day, to) => {
      if @entries[@find(day)].is_canceled() { fail Refused {} }
      next.entries[@find(day)].exception = Exception { made_for: day, change: :moved_to(to) }
    }
    :restore(day) => {
      if @entries[@find(day)].exception is none { fail Refused {} }
      next.entries[@find(day)].exception = none
    }
    :split(day) => {
      _ = @find(day)
      (begins, pattern) = @pattern_on(day)
      if begins != day { next.patterns.push((day, pattern)) }
      next.patterns.sort_by(each => each.0)
    }
    :change(scope, pattern) => next = @changed(scope, pattern)
    :end(scope) => next = @ended(scope)
    :extend(last) => next = @extended(last)
  }

  for entry in copy next.entries {
    if entry.is_canceled() { next.ever_canceled.add(entry.day) }
  }

  next
}

fn Model.days(self) -> List<Day> { @entries.map(entry => entry.day) }
fn Model.has(self, day: Day) -> Bool { @entries.any(entry => entry.day == day) }

fn Model.find(self, day: Day) -> Int {
  @entries.find_where(entry => entry.day == day) else fail Refused {}
}

fn Model.pattern_on(self, day: Day) -> (Day, Pattern) {
  @patterns.last_where(((begins, _)) => begins <= day) else fail Refused {}
}

fn Model.extended(self, last: Day) -> Model {
  if last < @last or (@patterns.is_empty() and @cut_off_pattern is none) { fail Refused {} }
  if last == @last { return self }

  var next = Model { ..self, last, furthest: max(@furthest, last), cut_off_pattern: none }
  if @cut_off_pattern is some(resumed) { next.patterns.push((@last + 1, resumed)) }
  (begins, pattern) = next.pattern_on(last)
  next.entries.append(entries_of(pattern, begins, last).filter(entry => entry.day > @last))
  next.stranded = next.retry(self, @days(), @last + 1, pattern)
  next
}

// Replaces the meetings in scope with those of the pattern.
fn Model.changed(self, scope: Scope, pattern: Pattern) -> Model {
  if @last < @first { fail Refused {} }
  start = @start_of(scope, is_monthly(pattern))
  var next = @up_to(start), loose = List<Loose>()
  next.patterns.push((start, pattern))
  next.entries.append(entries_of(pattern, start, @last))
  for entry in @exceptions_from(start) {
    if next.entries.find_where(each => each.day == entry.day) is some(at) {
      next.entries[at].exception = entry.exception
    } else if not next.place(entry, @days()) {
      loose.push(Loose { entry, reason: next.why_stranded(entry, start, pattern) })
    }
  }

  @protect_earlier(scope, loose)
  marked = next.marks_passed_from(self)
  next.ever_canceled.extend(marked)
  still = next.retry(self, @days() + marked, start, pattern)
  Model { ..next, stranded: (still + loose).sorted_by(each => each.entry.day) }
}

// Ends the series before the meetings in scope.
fn Model.ended(self, scope: Scope) -> Model {
  start = @start_of(scope, scope is :from(day) and @entries[@find(day)].is_monthly)
  loose = @exceptions_from(start).map(entry => Loose { entry, reason: :series_ended })
  @protect_earlier(scope, loose)

  var next = @up_to(start)
  next.last = start - 1
  next.stranded = (@stranded + loose).sorted_by(each => each.entry.day)
  if scope is :from(day) and not next.patterns.has(@pattern_on(day)) {
    next.cut_off_pattern = @pattern_on(day).1
  }

  next.cancel_from(start, @entries.filter(each => each.day >= start))
  next
}

// Returns the first day that an edit replaces.
fn Model.start_of(self, scope: Scope, by_month: Bool) -> Day {
  :from(day) = scope else return @first
  _ = @find(day)
  var start = @first
  while not together(start, day, by_month) or @entries.any(entry => start <= entry.day < day) {
    start += 1
  }

  start
}

// Returns the model without its meetings and patterns from `start` on.
fn Model.up_to(self, start: Day) -> Model {
  Model {
    ..self,
    patterns: @patterns.filter(((begins, _)) => begins < start),
    entries: @entries.filter(entry => entry.day < start),
    cut_off_pattern: none,
  }
}

fn Model.exceptions_from(self, start: Day) -> List<Entry> {
  @entries.filter(entry => entry.day >= start and entry.exception is not none)
}

// Refuses an edit that strands a meeting which was moved ahead of the named one.
fn Model.protect_earlier(self, scope: Scope, loose: [Loose]) {
  :from(day) = scope else return
  protected_before = min(day, @entries[@find(day)].moved_to() else day)
  if loose.any(each => each.entry.moved_to() is some(to) and to < protected_before) {
    fail Refused {}
  }
}

// Returns the new dates that a change gave to the meetings that were back on.
fn Model.marks_passed_from(self, before: Model) -> List<Day> {
  back_on =
    before.entries.filter(each => before.ever_canceled.has(each.day) and not each.is_canceled())
  var marked = List<Day>()
  for entry in back_on.filter(each => not @has(each.day)) {
    for added in @entries.filter(each => not before.has(each.day)) {
      if together(added.day, entry.day, added.is_monthly and entry.is_monthly) {
        marked.push(added.day)
      }
    }
  }

  marked
}

// Cancels each day from `start` to the end of the latest week or month that was ever cut off.
fn Model.cancel_from(edit self, start: Day, cut_off: [Entry]) {
  for entry in cut_off {
    for day in entry.day..entry.day + 31 {
      if together(entry.day, day, entry.is_monthly) or together(entry.day, day, false) {
        @last_canceled = max(@last_canceled else day, day)
      }
    }
  }

  until = @last_canceled else return
  for day in start..=until { @ever_canceled.add(day) }
}

// Tries what was stranded before an edit on the meetings that it added, and returns what's left.
fn Model.retry(
  edit self,
  before: Model,
  spoken_for: [Day],
  start: Day,
  pattern: Pattern,
) -> List<Loose> {
  var still = before.stranded.filter(
    each => not (each.entry.is_canceled() and @place(each.entry, spoken_for))
  )
  for edit each in still {
    if each.entry.is_canceled() and @why_stranded(each.entry, start, pattern) is :taken {
      each.reason = :taken
    }

    if each.entry.is_canceled() or each.reason is :taken { continue }
    for added in @entries.filter(entry => not before.has(entry.day)) {
      if together(added.day, each.entry.day, added.is_monthly and each.entry.is_monthly) {
        each.reason = :came_back
      }
    }
  }

  still
}

// Gives the entry's exception to a meeting in its month or week, if there's one that's free.
fn Model.place(edit self, loose: Entry, spoken_for: [Day]) -> Bool {
  for edit entry in @entries {
    if entry.exception is none
        and together(entry.day, loose.day, entry.is_monthly and loose.is_monthly)
        and not spoken_for.has(entry.day) {
      entry.exception = loose.exception
      return true
    }
  }

  false
}

fn Model.why_stranded(self, loose: Entry, start: Day, pattern: Pattern) -> Reason {
  by_month = is_monthly(pattern) and loose.is_monthly
  if @entries.any(entry => entry.day >= start and together(entry.day, loose.day, by_month)) {
    return :taken
  }

  :no_counterpart(if by_month { :month } else { :week })
}

fn closes(notice: Notice, day: Day) -> Bool {
  month = date_of(day).month
  match notice {
    :close(span) => span.start <= day < span.end
    :close_every(:weekly(weekday)) => fits(:weekly(weekday), day)
    :close_every(:day_of_month(named, number)) =>
      month == named and fits(:day_of_month(number), day)
    :close_every(:nth_weekday(named, n, weekday)) =>
      month == named and fits(:nth_weekday(n, weekday), day)
    :close_every(:last_weekday(named, weekday)) =>
      month == named and fits(:last_weekday(weekday), day)
    :open(_) | :if_closed(_) => false
  }
}

pub fn is_open(notices: [Notice], day: Day) -> Bool {
  notices.has(:open(day)) or not notices.any(notice => closes(notice, day))
}

// Returns the day that an unmoved meeting is held, or none if it's skipped.
fn Entry.held_on(self, notices: [Notice]) -> Day? {
  var choice = IfClosed.skip, best: Day? = none
  for notice in notices {
    if notice is :if_closed(chosen) { choice = chosen }
  }

  for day in @day - 7..=@day + 7 {
    is_allowed = match choice {
      :skip => day == @day
      :earlier => day <= @day
      :later => day >= @day
      :nearest => true
    }

    if not (is_allowed and is_open(notices, day)) { continue }
    if not (@is_monthly or together(day, @day, false)) { continue }
    if best is some(so_far) and (so_far - @day).abs() < (day - @day).abs() { continue }
    best = day
  }

  best
}

// Returns all that the report should say after the series' parts.
pub fn Model.report(self, notices: [Notice]) -> Text {
  var held = List<(Day, Text)>(), canceled = List<(Day, Text)>(), skipped = List<(Day, Text)>()
  var loose = copy @stranded
  for planned in @entries {
    var entry = planned
    if entry.moved_to() is some(to) and not is_open(notices, to) {
      loose.push(Loose { entry, reason: :closed })
      entry.exception = none
    }

    if entry.is_canceled() {
      canceled.push((entry.day, @line_for(entry, entry.day)))
    } else if (entry.moved_to() else entry.held_on(notices)) is some(day) {
      held.push((day, @line_for(entry, day)))
    } else {
      skipped.push((entry.day, dated(entry.day)))
    }
  }

  if @last < @furthest {
    canceled.push((@last + 1, "all meetings with usual dates from {date_of(@last + 1)} on"))
  }

  var sections: List<Text> = [listing("Meetings", held), listing("Canceled", canceled)]
  if notices.any(notice => notice is :close(_) | :close_every(_)) {
    sections.push(listing("Skipped", skipped))
  }

  sections.push(listing("Stranded", loose.map(each => (each.entry.day, each.line()))))
  sections.join("\n")
}

const weekday_names: [Str; 7] = ["Mon", "Tue", "Wed", "Thu", "Fri", "Sat", "Sun"]

fn dated(day: Day) -> Text { "{date_of(day)} {weekday_names[date_of(day).weekday() - 1]}" }

fn Model.line_for(self, entry: Entry, day: Day) -> Text {
  made_for = entry.exception?.made_for else entry.day
  notes: List<(Bool, Text)> = [
    (@ever_canceled.has(entry.day) and not entry.is_canceled(), "BACK ON after being canceled"),
    (day != entry.day and entry.moved_to() is not none, "moved from {date_of(entry.day)}"),
    (day != entry.day and entry.moved_to() is none, "shifted from {date_of(entry.day)}"),
    (made_for != entry.day, "carried over from {date_of(made_for)}"),
  ]

  shown = notes.filter(((applies, _)) => applies).map(((_, note)) => copy note).join("; ")
  copy "{dated(day)}  {shown}".trim_end()
}

fn Loose.line(self) -> Text {
  made_for = @entry.exception?.made_for else panic("only an exception is stranded")
  var line = "cancel {date_of(made_for)}"
  if @entry.moved_to() is some(to) { line = "move {date_of(made_for)} to {date_of(to)}" }
  if @entry.day != made_for { line.add(" (carried over to {date_of(@entry.day)})") }
  line + match @reason {
    :no_counterpart(:week) => ": the new pattern had no meeting that week"
    :no_counterpart(:month) => ": the new pattern had no meeting that month"
    :taken => ": its counterpart belonged to another meeting"
    :series_ended => ": the series was ended before it"
    :came_back => ": its meeting came back without it"
    :closed => ": that day is closed"
  }
}

fn listing(title: Str, lines: List<(Day, Text)>) -> Text {
  if lines.is_empty() { return "{title}: none\n" }
  "{title}:\n" + lines.sorted_by(((day, _)) => day).map(((_, line)) => "  {line}\n").join("")
}
