// Closes generated days of a generated series, tries the rules and compares with the model.
import time
import ./closures { IfClosed }
import ./generated { Closing, Rhythm, Step, after_steps, march, new_series, notices_for, pick }
import ./model
import ./pattern { Part, Pattern, Rule }
import ./report
import ./series { expect_model_agrees }

test "reports with closed days agree with the plain model" (
  rhythm: Rhythm,
  offset: u8,
  steps: List<Step>,
  choice: IfClosed,
  closings: List<Closing>,
) {
  expect_model_agrees(new_series(rhythm, offset), steps, notices_for(choice, closings))
}

test "each pair of open days around a meeting agrees with the plain model" {
  rules: List<Rule> = [:weekly(:monday), :weekly(:thursday), :weekly(:sunday), :day_of_month(4)]
  series =
    Series.new(Part { pattern: Pattern { rule: each(rules) }, first: march, last: march + 6 })
  usual = pick(series, 0)
  for choice in IfClosed.all {
    for before in 0..=8 {
      for after in 0..=8 {
        closed = Span { start: usual - before, end: usual + after + 1 }
        expect_model_agrees(series, [:split(0), :move(0, 3)], [:close(closed), :if_closed(choice)])
      }
    }
  }
}

test "closing days leaves no meeting on one, and changes no other line of the report" (
  rhythm: Rhythm,
  offset: u8,
  steps: List<Step>,
  choice: IfClosed,
  closings: List<Closing>,
) {
  series = after_steps(rhythm, offset, steps)
  notices = notices_for(choice, closings)
  [_, was_held, was_canceled, was_stranded] =
    report.sections_of(Schedule.new(series, [])) else panic("a report has four sections")
  sections = report.sections_of(Schedule.new(series, notices))
  (held, canceled, stranded) =
    (sections[1].lines, sections[2].lines, sections[sections.size - 1].lines)
  skipped_count = if sections.size == 5 { sections[3].lines.size } else { 0 }

  expect held.all(line => is_on_open_day(line, notices))
  expect was_held.lines.all(line => held.has(line) or not is_on_open_day(line, notices))
  expect held.size + skipped_count == was_held.lines.size
  expect canceled == was_canceled.lines
  expect stranded.filter(line => not line.ends_with("that day is closed")) == was_stranded.lines
}

fn is_on_open_day(line: Str, notices: [Notice]) -> Bool {
  on = time.Date.parse(line[..10]) else panic("a meeting's line starts with its date")
  model.is_open(notices, on.day_number())
}
