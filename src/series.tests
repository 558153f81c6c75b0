// Makes generated edits to a series, and after each one tries the rules and compares with the
// model.
import ./canceled_days
import ./closures { IfClosed, Notice }
import ./generated {
  Closing, Rhythm, Step, after_steps, edit_for, held_days, march, new_series, notices_for,
}
import ./model { Entry, Loose, Model }
import ./report
import ./schedule { Schedule }
import ./syntax

fn as_model(series: Series) -> Model {
  Model {
    first: series.span.start,
    last: series.span.end - 1,
    patterns: series.parts.map(part => (part.first, part.pattern)),
    entries: series.meetings.values().map(each => Entry {
      day: each.day,
      is_monthly: each.unit is :month,
      exception: each.exception,
    }),
    stranded: series.stranded.map(each => Loose {
      entry: Entry { day: each.day, is_monthly: each.unit is :month, exception: each.exception },
      reason: each.reason,
    }),
    furthest: (series.cutoff?.furthest_end else series.span.end) - 1,
    last_canceled: canceled_days.last_of_stretches(series.ever_canceled),
    ever_canceled: canceled_days.days_of(series.ever_canceled),
    cut_off_pattern: series.cutoff?.resumes_with,
  }
}

// Makes the edits to the series and to the model, and compares both them and their reports.
pub fn expect_model_agrees(take start: Series, steps: [Step], notices: [Notice] = []) {
  var series = start
  Part { pattern, first, last } = series.parts[0]
  var expected = Model {
    first,
    last,
    furthest: last,
    patterns: [(first, pattern)],
    entries: model.entries_of(pattern, first, last),
  }

  expect as_model(series) == expected

  for step in steps {
    request = edit_for(step, series)
    var should_refuse = false, was_refused = false
    { expected = expected.after(request) } catch _ { should_refuse = true }
    series.apply(request) catch _ { was_refused = true }
    expect was_refused == should_refuse
    expect as_model(series) == expected

    // The parts that are printed describe just the meetings that are printed.
    described = series.parts.flat_map(part => model.entries_of(part.pattern, part.first, part.last))
    expect described.map(entry => entry.day) == series.meetings.keys()

    parts = series.parts.map(part => "\n  {syntax.write_part(part)}").join("")
    heading = if parts.is_empty() { "Series: none" } else { "Series:{parts}" }
    expect report.write(Schedule.new(series, notices)) == "{heading}\n\n{expected.report(notices)}"
  }
}

test "edits and their reports agree with the plain model" (
  rhythm: Rhythm,
  offset: u8,
  steps: List<Step>,
) {
  expect_model_agrees(new_series(rhythm, offset), steps)
}

// Generated edits seldom leave two patterns in one month with an exception under each, which is
// what it takes for two meetings to want one counterpart. So this tries all of a small world.
test "exceptions in a month with two patterns agree with the plain model" {
  rules: List<Rule> = [
    :weekly(:monday),
    :nth_weekday(1, :friday),
    :nth_weekday(5, :friday),
    :last_weekday(:thursday),
  ]

  rhythms = rules.map(rule => Rhythm { rule, interval: 1 })
  series =
    Series.new(Part { pattern: Pattern { rule: :weekly(:monday) }, first: march, last: march + 60 })
  exceptions: List<[Step; 2]> = [
    [:cancel(0), :cancel(1)],
    [:cancel(0), :move(1, 2)],
    [:move(0, 2), :cancel(1)],
    [:move(0, 2), :move(1, -30)],
  ]

  second = each(rhythms)
  for [one, other] in exceptions {
    for third in rhythms {
      for fourth in rhythms {
        edits: List<Step> = [:change_all(third), :change_later(1, third), :end_later(1)]
        for replace in edits {
          expect_model_agrees(series, [
            :change_later(1, second),
            one,
            other,
            replace,
            :change_all(fourth),
            :restore(0),
          ])
        }
      }
    }
  }
}

// Generated edits seldom leave a month with both a stranded exception and a meeting that's back on.
test "a month with a restored meeting and an older exception agrees with the plain model" {
  rhythms: List<Rhythm> = [
    Rhythm { rule: :weekly(:thursday), interval: 2 },
    Rhythm { rule: :nth_weekday(2, :tuesday), interval: 1 },
    Rhythm { rule: :nth_weekday(3, :thursday), interval: 1 },
    Rhythm { rule: :nth_weekday(5, :friday), interval: 1 },
    Rhythm { rule: :last_weekday(:thursday), interval: 1 },
  ]

  series = Series.new(Part { pattern: rhythms[1].pattern(), first: march, last: march + 30 })
  older: Step = each(:cancel(0), :move(0, 2))
  for first in rhythms {
    for second in rhythms {
      for third in rhythms {
        expect_model_agrees(series, [
          older,
          :change_all(first),
          :cancel(1),
          :change_all(second),
          :restore(0),
          :change_all(third),
          :change_later(0, first),
          :change_all(second),
        ])
      }
    }
  }
}

test "changing later meetings to the pattern that they have changes no date" (
  rhythm: Rhythm,
  offset: u8,
  steps: List<Step>,
) {
  before = after_steps(rhythm, offset, steps)
  part = before.parts.last() else return
  for day in part.days(before.grids) {
    var series = copy before
    series.apply(:change(:from(day), part.pattern))

    // Like any change, it also decides the pattern of the next extension.
    expect Model { ..as_model(series), patterns: [] }
      == Model { ..as_model(before), patterns: [], cut_off_pattern: none }
  }
}

test "an edit to later meetings takes nothing earlier off the calendar" (
  rhythm: Rhythm,
  offset: u8,
  steps: List<Step>,
  new: Rhythm?,
) {
  before = after_steps(rhythm, offset, steps)
  for day, named in before.meetings {
    var series = copy before
    series.apply(
      if new is some(each) { :change(:from(day), each.pattern()) } else { :end(:from(day)) }
    ) catch _ {}
    var calendar = held_days(series)
    for earlier in held_days(before).filter(each => each < min(day, named.actual_day())) {
      _ = calendar.remove(calendar.find(earlier) else panic("a meeting was lost"))
    }
  }
}

test "a series that's only extended prints what it would with the final date in its first line" (
  rhythm: Rhythm,
  offset: u8,
  lengths: List<u8>,
  choice: IfClosed,
  closings: List<Closing>,
) {
  var series = new_series(rhythm, offset), part = copy series.parts[0]
  for length in lengths {
    part.last += length
    series.apply(:extend(part.last))
  }

  notices = notices_for(choice, closings)
  expect report.write(Schedule.new(series, notices))
    == report.write(Schedule.new(Series.new(part), notices))
}

test "a meeting that an early end canceled is announced if it returns, on any date" (
  rhythm: Rhythm,
  offset: u8,
  named: u8,
  new: Rhythm?,
) {
  before = new_series(rhythm, offset)
  ended = after_steps(rhythm, offset, [:end_later(named)])
  var steps: List<Step> = [:end_later(named), :extend(10), :extend(100), :extend(100)]
  if new is some(other) { steps.insert(each(1..=4), :change_all(other)) }
  series = after_steps(rhythm, offset, steps)
  held = report.sections_of(Schedule.new(series, []))[1].lines

  for was in before.meetings_from(ended.span.end) {
    for now in series.meetings_from(ended.span.end) {
      unit: Unit = if was.unit == now.unit { was.unit } else { :week }
      if unit.around(was.day).has(now.day) {
        expect held.any(
          line => line.starts_with("{days.date(now.day)}") and line.contains("BACK ON")
        )
      }
    }
  }
}

test "extensions after an early end go on as the named meeting's part would have" (
  rhythm: Rhythm,
  offset: u8,
  steps: List<Step>,
  between: List<Step>,
) {
  before = after_steps(rhythm, offset, steps)
  last = before.span.end + 100
  for part in before.parts {
    dates = model.entries_of(part.pattern, part.first, last).map(entry => entry.day)
    for named in dates.filter(day => day <= part.last).first_items(2) {
      var series = copy before
      series.apply(:end(:from(named))) catch Refusal(_) { continue }
      for request in between.first_items(3).map(step => edit_for(step, series)) {
        if request is :change(_, _) | :end(_) { continue }
        series.apply(request) catch _ {}
      }

      series.apply(:extend(max(last, series.span.end)))
      expect series.meetings.keys().filter(day => named <= day <= last)
        == dates.filter(day => day >= named)
      expect series.parts.last()?.pattern == part.pattern
    }
  }
}
