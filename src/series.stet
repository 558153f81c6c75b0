// A series of meetings, and the edits that can be made to it.
import ./carry { Meetings, Stranded }
import ./days { Day, Span }
import ./grid { Grid }
import ./meeting { Change, Exception, Meeting }
import ./pattern { Part, Pattern }

pub type Series {
  grids: List<Grid>,
  pub readonly span: Span,
  pub readonly parts: List<Part>,
  pub readonly meetings: Meetings,  // These are added in order of their usual days.
  pub readonly stranded: List<Stranded> = [],

  // Each usual day whose meeting has been canceled at some point. If such a day has a meeting
  // again, by whatever chain of edits, the report announces it.
  pub readonly ever_canceled: Set<Day> = Set(),
}

// An edit names a meeting by its usual day.
pub type Edit = cancel(Day) | move(Day, to: Day) | restore(Day) | change_all(Pattern)

// Why an edit can't be made. Each case holds a meeting's usual day.
pub type Refusal = no_meeting(Day) | is_canceled(Day) | no_exception(Day)

// The grids have to be those of the part's months. No edit reaches outside them.
pub fn Series.new(part: Part, take grids: List<Grid>) -> Series {
  var meetings: Meetings = Map()
  add_meetings(edit meetings, part, grids)
  Series { grids, span: Span { start: part.first, end: part.last + 1 }, parts: [part], meetings }
}

fn add_meetings(edit meetings: Meetings, part: Part, grids: [Grid]) {
  for day in part.days(grids) {
    meetings[day] = Meeting { day, unit: part.pattern.rule.unit() }
  }
}

pub fn Series.apply(edit self, request: Edit) {
  match request {
    :cancel(day) => @cancel(day)
    :move(day, to) => @move(day, to)
    :restore(day) => @restore(day)
    :change_all(pattern) => @change_all(pattern)
  }
}

fn Series.meeting_on(self, day: Day) -> Meeting {
  @meetings.get(day) else fail Refusal.no_meeting(day)
}

fn Series.cancel(edit self, day: Day) {
  meeting = @meeting_on(day)
  if meeting.is_canceled() { return }
  @ever_canceled.add(day)
  @meetings[day] = Meeting { ..meeting, exception: Exception { made_for: day, change: :canceled } }
}

fn Series.move(edit self, day: Day, to: Day) {
  meeting = @meeting_on(day)
  if meeting.is_canceled() { fail Refusal.is_canceled(day) }
  @meetings[day] = Meeting {
    ..meeting,
    exception: Exception { made_for: day, change: :moved_to(to) },
  }
}

fn Series.restore(edit self, day: Day) {
  meeting = @meeting_on(day)
  if meeting.exception is none { fail Refusal.no_exception(day) }
  @meetings[day] = Meeting { ..meeting, exception: none }
}

fn Series.change_all(edit self, pattern: Pattern) {
  part = Part { pattern, first: @span.start, last: @span.end - 1 }
  unit = pattern.rule.unit()
  var after: Meetings = Map()
  add_meetings(edit after, part, @grids)
  newly_stranded = carry.carry_over(@meetings, edit after, part.first, unit)
  @stranded = carry.retry_cancellations(@stranded, @meetings, edit after, unit) + newly_stranded

  for day, meeting in after {
    if meeting.is_canceled() { @ever_canceled.add(day) }
  }

  @meetings = after
  @parts = [part]
}
