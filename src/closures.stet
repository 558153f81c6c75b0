// Which days a plan closes.
import time
import ./days { Day, Span, date }
import ./grid { Nth, Weekday }

// A day that's closed every week or every year.
pub type Recurring =
  | weekly(Weekday)
  | day_of_month(time.Month, time.Day)
  | nth_weekday(time.Month, Nth, Weekday)
  | last_weekday(time.Month, Weekday)

// Which way a meeting on a closed day looks for an open one.
pub table IfClosed | looks_earlier: Bool | looks_later: Bool {
  skip             | false               | false
  earlier          | true                | false
  later            | false               | true
  nearest          | true                | true
}

// A line of a plan that's about closed days, and isn't an edit.
pub type Notice = close(Span) | close_every(Recurring) | open(Day) | if_closed(IfClosed)

// The notices, arranged so that looking up a day doesn't have to go through them all.
pub type Closures {
  spans: List<Span>,
  recurring: Set<Recurring>,
  kept_open: Set<Day>,
  pub readonly if_closed: IfClosed,
}

pub fn Closures.new(notices: [Notice]) -> Closures {
  var spans = List<Span>(), recurring = Set<Recurring>(), kept_open = Set<Day>()
  var if_closed = IfClosed.skip
  for notice in notices {
    match notice {
      :close(span) => spans.push(span)
      :close_every(each) => recurring.add(each)
      :open(day) => kept_open.add(day)
      :if_closed(choice) => if_closed = choice
    }
  }

  Closures { spans: outermost(spans), recurring, kept_open, if_closed }
}

// Sorts the spans, and drops any that's inside an earlier one, so that their ends are in order too.
fn outermost(spans: [Span]) -> List<Span> {
  var kept = List<Span>()
  for span in spans.sorted_by(each => each.start) {
    if kept.last() is some(last) and span.end <= last.end { continue }
    kept.push(span)
  }

  kept
}

// A day that's off either end of the calendar counts as closed.
pub fn Closures.is_open(self, number: Int) -> Bool {
  day = Day.of(number) else return false
  @kept_open.has(day) or not (@has_span_over(day) or @recurs_on(date(day)))
}

fn Closures.has_span_over(self, day: Day) -> Bool {
  started = @spans.partition_point(span => span.start <= day)
  started > 0 and day < @spans[started - 1].end
}

fn Closures.recurs_on(self, on: time.Date) -> Bool {
  weekday = Weekday.all[on.weekday() - 1]
  is_last = on.day + 7 > time.days_in_month(on.year, on.month)
  @recurring.has(:weekly(weekday))
    or @recurring.has(:day_of_month(on.month, on.day))
    or @recurring.has(:nth_weekday(on.month, (on.day + 6) / 7, weekday))
    or (is_last and @recurring.has(:last_weekday(on.month, weekday)))
}
