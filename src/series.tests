// Makes generated edits to a series, and after each one tries the rules and compares with the
// model.
import time
import ./canceled_days
import ./closures { IfClosed, Notice }
import ./grid { Nth, Weekday }
import ./model { Entry, Loose, Model }
import ./report
import ./schedule { Schedule }
import ./syntax

// This is Monday 1 March 2027. That month has no fifth Friday, and April has one.
const march = 20_878

// A step picks its meeting by position, so that most steps name one that exists.
type Step =
  | cancel(u8)
  | move(u8, by: i8)
  | restore(u8)
  | split(u8)
  | change_later(u8, Rhythm)
  | change_all(Rhythm)
  | end_later(u8)
  | extend(by: i8)
  | anything(Edit)

type Short = Int where 1 <= it <= 3
data Rhythm { rule: Rule, interval: Short }

fn Rhythm.pattern(self) -> Pattern { Pattern { rule: @rule, interval: @interval } }

fn edit_for(step: Step, series: Series) -> Edit {
  match step {
    :cancel(n) => :cancel(pick(series, n))
    :move(n, by) => :move(pick(series, n), pick(series, n) + by)
    :restore(n) => :restore(pick(series, n))
    :split(n) => :split(pick(series, n))
    :change_later(n, rhythm) => :change(:from(pick(series, n)), rhythm.pattern())
    :change_all(rhythm) => :change(:all, rhythm.pattern())
    :end_later(n) => :end(:from(pick(series, n)))
    :extend(by) => :extend(series.span.end - 1 + by)

    // Thousands of years would be too slow to check after every step.
    :anything(:extend(last)) => :extend(min(last, series.span.end + 127))
    :anything(request) => request
  }
}

fn pick(series: Series, n: u8) -> Day {
  usual_days = series.meetings.keys()
  if usual_days.is_empty() { 0 } else { usual_days[Int(n) % usual_days.size] }
}

// Returns five months that start around the end of 2027, so they take in a new year and a leap day.
fn new_series(rhythm: Rhythm, offset: u8) -> Series {
  first = 21_100 + Int(offset) % 64
  Series.new(Part { pattern: rhythm.pattern(), first, last: first + 150 })
}

fn as_model(series: Series) -> Model {
  Model {
    first: series.span.start,
    last: series.span.end - 1,
    patterns: series.parts.map(part => (part.first, part.pattern)),
    entries: series.meetings.values().map(each => Entry {
      day: each.day,
      is_monthly: each.unit is :month,
      exception: each.exception,
    }),
    stranded: series.stranded.map(each => Loose {
      entry: Entry { day: each.day, is_monthly: each.unit is :month, exception: each.exception },
      reason: each.reason,
    }),
    furthest: (series.cutoff?.furthest_end else series.span.end) - 1,
    last_canceled: canceled_days.last_of_stretches(series.ever_canceled),
    ever_canceled: canceled_days.days_of(series.ever_canceled),
    cut_off_pattern: series.cutoff?.resumes_with,
  }
}

// Makes the edits to the series and to the model, and compares both them and their reports.
fn expect_model_agrees(take start: Series, steps: [Step], notices: [Notice] = []) {
  var series = start
  Part { pattern, first, last } = series.parts[0]
  var expected = Model {
    first,
    last,
    furthest: last,
    patterns: [(first, pattern)],
    entries: model.entries_of(pattern, first, last),
  }

  expect as_model(series) == expected

  for step in steps {
    request = edit_for(step, series)
    var should_refuse = false, was_refused = false
    { expected = expected.after(request) } catch _ { should_refuse = true }
    series.apply(request) catch _ { was_refused = true }
    expect was_refused == should_refuse
    expect as_model(series) == expected

    // The parts that are printed describe just the meetings that are printed.
    described = series.parts.flat_map(part => model.entries_of(part.pattern, part.first, part.last))
    expect described.map(entry => entry.day) == series.meetings.keys()

    parts = series.parts.map(part => "\n  {syntax.write_part(part)}").join("")
    heading = if parts.is_empty() { "Series: none" } else { "Series:{parts}" }
    expect report.write(Schedule.new(series, notices)) == "{heading}\n\n{expected.report(notices)}"
  }
}

test "edits and their reports agree with the plain model" (
  rhythm: Rhythm,
  offset: u8,
  steps: List<Step>,
) {
  expect_model_agrees(new_series(rhythm, offset), steps)
}

// Generated edits seldom leave two patterns in one month with an exception under each, which is
// what it takes for two meetings to want one counterpart. So this tries all of a small world.
test "exceptions in a month with two patterns agree with the plain model" {
  rules: List<Rule> = [
    :weekly(:monday),
    :nth_weekday(1, :friday),
    :nth_weekday(5, :friday),
    :last_weekday(:thursday),
  ]

  rhythms = rules.map(rule => Rhythm { rule, interval: 1 })
  series =
    Series.new(Part { pattern: Pattern { rule: :weekly(:monday) }, first: march, last: march + 60 })
  exceptions: List<[Step; 2]> = [
    [:cancel(0), :cancel(1)],
    [:cancel(0), :move(1, 2)],
    [:move(0, 2), :cancel(1)],
    [:move(0, 2), :move(1, -30)],
  ]

  second = each(rhythms)
  for [one, other] in exceptions {
    for third in rhythms {
      for fourth in rhythms {
        edits: List<Step> = [:change_all(third), :change_later(1, third), :end_later(1)]
        for replace in edits {
          expect_model_agrees(series, [
            :change_later(1, second),
            one,
            other,
            replace,
            :change_all(fourth),
            :restore(0),
          ])
        }
      }
    }
  }
}

// Generated edits seldom leave a month with both a stranded exception and a meeting that's back on.
test "a month with a restored meeting and an older exception agrees with the plain model" {
  rhythms: List<Rhythm> = [
    Rhythm { rule: :weekly(:thursday), interval: 2 },
    Rhythm { rule: :nth_weekday(2, :tuesday), interval: 1 },
    Rhythm { rule: :nth_weekday(3, :thursday), interval: 1 },
    Rhythm { rule: :nth_weekday(5, :friday), interval: 1 },
    Rhythm { rule: :last_weekday(:thursday), interval: 1 },
  ]

  series = Series.new(Part { pattern: rhythms[1].pattern(), first: march, last: march + 30 })
  older: Step = each(:cancel(0), :move(0, 2))
  for first in rhythms {
    for second in rhythms {
      for third in rhythms {
        expect_model_agrees(series, [
          older,
          :change_all(first),
          :cancel(1),
          :change_all(second),
          :restore(0),
          :change_all(third),
          :change_later(0, first),
          :change_all(second),
        ])
      }
    }
  }
}

fn after_steps(rhythm: Rhythm, offset: u8, steps: [Step]) -> Series {
  var series = new_series(rhythm, offset)
  for step in steps {
    series.apply(edit_for(step, series)) catch _ {}
  }

  series
}

test "changing later meetings to the pattern that they have changes no date" (
  rhythm: Rhythm,
  offset: u8,
  steps: List<Step>,
) {
  before = after_steps(rhythm, offset, steps)
  part = before.parts.last() else return
  for day in part.days(before.grids) {
    var series = copy before
    series.apply(:change(:from(day), part.pattern))

    // Like any change, it also decides the pattern of the next extension.
    expect Model { ..as_model(series), patterns: [] }
      == Model { ..as_model(before), patterns: [], cut_off_pattern: none }
  }
}

test "an edit to later meetings takes nothing earlier off the calendar" (
  rhythm: Rhythm,
  offset: u8,
  steps: List<Step>,
  new: Rhythm?,
) {
  before = after_steps(rhythm, offset, steps)
  for day, named in before.meetings {
    var series = copy before
    series.apply(
      if new is some(each) { :change(:from(day), each.pattern()) } else { :end(:from(day)) }
    ) catch _ {}
    var calendar = held_days(series)
    for earlier in held_days(before).filter(each => each < min(day, named.actual_day())) {
      _ = calendar.remove(calendar.find(earlier) else panic("a meeting was lost"))
    }
  }
}

test "a series that's only extended prints what it would with the final date in its first line" (
  rhythm: Rhythm,
  offset: u8,
  lengths: List<u8>,
  choice: IfClosed,
  closings: List<Closing>,
) {
  var series = new_series(rhythm, offset), part = copy series.parts[0]
  for length in lengths {
    part.last += length
    series.apply(:extend(part.last))
  }

  notices = notices_for(choice, closings)
  expect report.write(Schedule.new(series, notices))
    == report.write(Schedule.new(Series.new(part), notices))
}

test "a meeting that an early end canceled is announced if it returns, on any date" (
  rhythm: Rhythm,
  offset: u8,
  named: u8,
  new: Rhythm?,
) {
  before = new_series(rhythm, offset)
  ended = after_steps(rhythm, offset, [:end_later(named)])
  var steps: List<Step> = [:end_later(named), :extend(10), :extend(100), :extend(100)]
  if new is some(other) { steps.insert(each(1..=4), :change_all(other)) }
  series = after_steps(rhythm, offset, steps)
  held = sections_of(series, [])[1]

  for was in before.meetings_from(ended.span.end) {
    for now in series.meetings_from(ended.span.end) {
      unit: Unit = if was.unit == now.unit { was.unit } else { :week }
      if unit.around(was.day).has(now.day) {
        expect held.any(
          line => line.starts_with("{days.date(now.day)}") and line.contains("BACK ON")
        )
      }
    }
  }
}

test "extensions after an early end go on as the named meeting's part would have" (
  rhythm: Rhythm,
  offset: u8,
  steps: List<Step>,
  between: List<Step>,
) {
  before = after_steps(rhythm, offset, steps)
  last = before.span.end + 100
  for part in before.parts {
    dates = model.entries_of(part.pattern, part.first, last).map(entry => entry.day)
    for named in dates.filter(day => day <= part.last).first_items(2) {
      var series = copy before
      series.apply(:end(:from(named))) catch Refusal(_) { continue }
      for request in between.first_items(3).map(step => edit_for(step, series)) {
        if request is :change(_, _) | :end(_) { continue }
        series.apply(request) catch _ {}
      }

      series.apply(:extend(max(last, series.span.end)))
      expect series.meetings.keys().filter(day => named <= day <= last)
        == dates.filter(day => day >= named)
      expect series.parts.last()?.pattern == part.pattern
    }
  }
}

fn held_days(series: Series) -> List<Day> {
  series.meetings.values().filter(each => not each.is_canceled()).map(each => each.actual_day())
}

// Returns the lines of each section of the report.
fn sections_of(series: Series, notices: [Notice]) -> List<List<Text>> {
  report.sections_of(Schedule.new(series, notices)).map(each => copy each.lines)
}

test "the report has a line for each meeting and exception, and announces each return" (
  rhythm: Rhythm,
  offset: u8,
  steps: List<Step>,
) {
  series = after_steps(rhythm, offset, steps)
  [_, held, canceled, stranded] = sections_of(series, []) else panic("a report has four sections")
  expect held.size + canceled.size == series.meetings.size + Int(series.is_cut_short())
  expect held.map(line => copy line[..10])
    == held_days(series).sorted().map(day => "{days.date(day)}")
  expect stranded.size == series.stranded.size

  for each in series.stranded {
    expect stranded.any(line => line.contains("{days.date(each.exception.made_for)}"))
  }

  for day, meeting in series.meetings {
    on = "{days.date(meeting.actual_day())}"
    if meeting.is_canceled() {
      expect canceled.any(line => line.starts_with(on))
    } else if series.ever_canceled.has(day) {
      expect held.any(line => line.starts_with(on) and line.contains("BACK ON"))
    }
  }
}

// These name days in and around a generated series, which generated notices would seldom do.
type Closing =
  | range(offset: u8, more: Extra)
  | weekly(Weekday)
  | yearly(offset: u8)
  | nth(offset: u8, Nth, Weekday)
  | last(offset: u8, Weekday)
  | open(offset: u8)
  | if_closed(IfClosed)

type Extra = Int where 0 <= it <= 20

// Generated numbers lean toward small ones, so this spreads them out.
fn day_at(offset: u8) -> Day { 21_080 + 37 * Int(offset) % 256 }
fn month_at(offset: u8) -> Int { days.date(day_at(offset)).month }

fn Closing.notice(self) -> Notice {
  match self {
    :range(offset, more) => :close(Span { start: day_at(offset), end: day_at(offset) + more + 1 })
    :weekly(weekday) => :close_every(:weekly(weekday))
    :yearly(offset) => :close_every(:day_of_month(month_at(offset), days.date(day_at(offset)).day))
    :nth(offset, n, weekday) => :close_every(:nth_weekday(month_at(offset), n, weekday))
    :last(offset, weekday) => :close_every(:last_weekday(month_at(offset), weekday))
    :open(offset) => :open(day_at(offset))
    :if_closed(choice) => :if_closed(choice)
  }
}

fn notices_for(choice: IfClosed, closings: [Closing]) -> List<Notice> {
  [Notice.if_closed(choice)] + closings.map(each => each.notice())
}

test "reports with closed days agree with the plain model" (
  rhythm: Rhythm,
  offset: u8,
  steps: List<Step>,
  choice: IfClosed,
  closings: List<Closing>,
) {
  expect_model_agrees(new_series(rhythm, offset), steps, notices_for(choice, closings))
}

test "each pair of open days around a meeting agrees with the plain model" {
  rules: List<Rule> = [:weekly(:monday), :weekly(:thursday), :weekly(:sunday), :day_of_month(4)]
  series =
    Series.new(Part { pattern: Pattern { rule: each(rules) }, first: march, last: march + 6 })
  usual = pick(series, 0)
  for choice in IfClosed.all {
    for before in 0..=8 {
      for after in 0..=8 {
        closed = Span { start: usual - before, end: usual + after + 1 }
        expect_model_agrees(series, [:split(0), :move(0, 3)], [:close(closed), :if_closed(choice)])
      }
    }
  }
}

test "closing days leaves no meeting on one, and changes no other line of the report" (
  rhythm: Rhythm,
  offset: u8,
  steps: List<Step>,
  choice: IfClosed,
  closings: List<Closing>,
) {
  series = after_steps(rhythm, offset, steps)
  notices = notices_for(choice, closings)
  [_, was_held, was_canceled, was_stranded] =
    sections_of(series, []) else panic("a report has four sections")
  sections = sections_of(series, notices)
  (held, canceled, stranded) = (sections[1], sections[2], sections[sections.size - 1])
  skipped_count = if sections.size == 5 { sections[3].size } else { 0 }

  expect held.all(line => is_on_open_day(line, notices))
  expect was_held.all(line => held.has(line) or not is_on_open_day(line, notices))
  expect held.size + skipped_count == was_held.size
  expect canceled == was_canceled
  expect stranded.filter(line => not line.ends_with("that day is closed")) == was_stranded
}

fn is_on_open_day(line: Str, notices: [Notice]) -> Bool {
  on = time.Date.parse(line[..10]) else panic("a meeting's line starts with its date")
  model.is_open(notices, on.day_number())
}
