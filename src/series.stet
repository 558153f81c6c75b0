// A series of meetings, and the edits that can be made to it.
import ./days { Day }
import ./grid { Grid }
import ./meeting { Change, Exception, Meeting }
import ./pattern { Part }

pub type Series {
  grids: List<Grid>,
  pub readonly parts: List<Part>,
  pub readonly meetings: Map<Day, Meeting>,  // These are added in order of their usual days.

  // Each usual day whose meeting has been canceled at some point. If such a day has a meeting
  // again, by whatever chain of edits, the report announces it.
  pub readonly ever_canceled: Set<Day> = Set(),
}

// An edit names a meeting by its usual day.
pub type Edit = cancel(Day) | move(Day, to: Day) | restore(Day)

// Why an edit can't be made. Each case holds a meeting's usual day.
pub type Refusal = no_meeting(Day) | is_canceled(Day) | no_exception(Day)

// The grids have to be those of the part's months. No edit reaches outside them.
pub fn Series.new(part: Part, take grids: List<Grid>) -> Series {
  var meetings = Map<Day, Meeting>()
  for day in part.days(grids) {
    meetings[day] = Meeting { day, unit: part.pattern.rule.unit() }
  }

  Series { grids, parts: [part], meetings }
}

pub fn Series.apply(edit self, request: Edit) {
  match request {
    :cancel(day) => @cancel(day)
    :move(day, to) => @move(day, to)
    :restore(day) => @restore(day)
  }
}

fn Series.meeting_on(self, day: Day) -> Meeting {
  @meetings.get(day) else fail Refusal.no_meeting(day)
}

fn Series.cancel(edit self, day: Day) {
  meeting = @meeting_on(day)
  if meeting.is_canceled() { return }
  @ever_canceled.add(day)
  @meetings[day] = Meeting { ..meeting, exception: Exception { made_for: day, change: :canceled } }
}

fn Series.move(edit self, day: Day, to: Day) {
  meeting = @meeting_on(day)
  if meeting.is_canceled() { fail Refusal.is_canceled(day) }
  @meetings[day] = Meeting {
    ..meeting,
    exception: Exception { made_for: day, change: :moved_to(to) },
  }
}

fn Series.restore(edit self, day: Day) {
  meeting = @meeting_on(day)
  if meeting.exception is none { fail Refusal.no_exception(day) }
  @meetings[day] = Meeting { ..meeting, exception: none }
}
