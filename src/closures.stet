// Which days a plan closes.
import time
import ./days { Day, Span, date }
import ./grid { Nth, Weekday }
import ./pattern { Rule }

// A day that's closed every week or every year.
pub type Recurring =
  | weekly(Weekday)
  | day_of_month(time.Month, time.Day)
  | nth_weekday(time.Month, Nth, Weekday)
  | last_weekday(time.Month, Weekday)

// Which way a meeting on a closed day looks for an open one.
pub table IfClosed | looks_earlier: Bool | looks_later: Bool {
  skip             | false               | false
  earlier          | true                | false
  later            | false               | true
  nearest          | true                | true
}

// A line of a plan that's about closed days, and isn't an edit.
pub type Notice = close(Span) | close_every(Recurring) | open(Day) | if_closed(IfClosed)

// What the notices mean, by the calendar alone. A day that's off either end of it counts as closed.
pub spec fn leave_open(notices: [Notice], number: Int) -> Bool {
  opaque

  day = Day.of(number) else return false
  notices.has(:open(day)) or every notice in notices { not notice.closes(day) }
}

spec fn Notice.closes(self, day: Day) -> Bool {
  match self {
    :close(span) => span.start <= day < span.end
    :close_every(recurring) => recurring.names(date(day))
    :open(_) | :if_closed(_) => false
  }
}

spec fn Recurring.names(self, on: time.Date) -> Bool {
  match self {
    :weekly(weekday) => Rule.weekly(weekday).names(on)
    :day_of_month(month, day) => on.month == month and on.day == day
    :nth_weekday(month, n, weekday) => on.month == month and Rule.nth_weekday(n, weekday).names(on)
    :last_weekday(month, weekday) => on.month == month and Rule.last_weekday(weekday).names(on)
  }
}

pub spec fn last_choice(notices: [Notice]) -> IfClosed {
  last = notices.last() else return :skip
  if last is :if_closed(choice) { choice } else { last_choice(notices[..notices.size - 1]) }
}

// The notices, arranged so that looking up a day doesn't have to go through them all.
pub type Closures {
  pub readonly notices: List<Notice>,
  spans: List<Span>,
  recurring: Set<Recurring>,
  kept_open: Set<Day>,
  pub readonly if_closed: IfClosed,
}
  claim are_staggered(@spans)
  claim every span in @spans { @notices.has(:close(span)) }
  claim every notice in @notices {
    if notice is :close(span) { is_inside_one(span, @spans) }
  }
  claim every each: Recurring { @recurring.has(each) == @notices.has(:close_every(each)) }
  claim every day: Day { @kept_open.has(day) == @notices.has(:open(day)) }
  claim @if_closed == last_choice(@notices)

// Whether both the starts and the ends are in order.
spec fn are_staggered(spans: [Span]) -> Bool {
  every j in 0..spans.size {
    every i in 0..j {
      spans[i].start <= spans[j].start and spans[i].end < spans[j].end
    }
  }
}

spec fn is_inside_one(span: Span, spans: [Span]) -> Bool {
  any outer in spans { outer.start <= span.start and span.end <= outer.end }
}

pub fn Closures.new(take notices: List<Notice>) -> Closures {
  claim result.notices == old notices

  var spans = List<Span>(), recurring = Set<Recurring>(), kept_open = Set<Day>()
  var if_closed = IfClosed.skip
  for notice in notices {
    match notice {
      :close(span) => spans.push(span)
      :close_every(each) => recurring.add(each)
      :open(day) => kept_open.add(day)
      :if_closed(choice) => if_closed = choice
    }
  }

  Closures { notices, spans: outermost(spans), recurring, kept_open, if_closed }
}

// Sorts the spans, and drops any that's inside an earlier one, so that their ends are in order too.
fn outermost(spans: [Span]) -> List<Span> {
  claim are_staggered(result)
  claim every span in result { spans.has(span) }
  claim every span in spans { is_inside_one(span, result) }

  var kept = List<Span>()
  by_start = spans.sorted_by(each => each.start)
  for at, span in by_start {
    invariant every each in kept { by_start[..at].has(each) }
    invariant every i in 0..at { is_inside_one(by_start[i], kept) }

    if kept.last() is some(last) and span.end <= last.end { continue }
    kept.push(span)
  }

  kept
}

pub fn Closures.has_close_line(self) -> Bool {
  @notices.any(notice => notice is :close(_) | :close_every(_))
}

pub fn Closures.is_open(self, number: Int) -> Bool {
  claim result == leave_open(@notices, number)

  day = Day.of(number) else return false
  @kept_open.has(day) or not (@has_span_over(day) or @recurs_on(date(day)))
}

fn Closures.has_span_over(self, day: Day) -> Bool {
  claim result == any span in @spans { span.start <= day < span.end }

  started = @spans.partition_point(span => span.start <= day)
  started > 0 and day < @spans[started - 1].end
}

fn Closures.recurs_on(self, on: time.Date) -> Bool {
  claim result == any each in @recurring { each.names(on) }

  weekday = Weekday.all[on.weekday() - 1]
  is_last = on.day + 7 > time.days_in_month(on.year, on.month)
  @recurring.has(:weekly(weekday))
    or @recurring.has(:day_of_month(on.month, on.day))
    or @recurring.has(:nth_weekday(on.month, (on.day + 6) / 7, weekday))
    or (is_last and @recurring.has(:last_weekday(on.month, weekday)))
}
