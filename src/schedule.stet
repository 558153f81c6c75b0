// What becomes of a series' meetings once its edits are made and the closed days are known.
import ./carry { Stranded }
import ./closures { Closures, Notice }
import ./days { Day }
import ./meeting { Meeting }
import ./series { Series }

pub type Outcome = held(Day) | canceled | skipped

// A meeting, without any move to a closed day, and what becomes of it.
pub data Listing { meeting: Meeting, outcome: Outcome }

// Returns the day that the meeting is held, or else its usual day.
pub fn Listing.day(self) -> Day {
  if @outcome is :held(day) { day } else { @meeting.day }
}

pub type Schedule {
  pub readonly series: Series,
  pub readonly notices: List<Notice>,
  pub readonly listings: List<Listing>,   // One for each meeting, in the order of their usual days.
  pub readonly stranded: List<Stranded>,  // What the edits stranded, and the moves to closed days.
}

pub fn Schedule.new(take series: Series, take notices: List<Notice>) -> Schedule {
  closures = Closures.new(notices)
  meetings = series.meetings.values()
  listings = meetings.map(meeting => settle(meeting, closures))
  blocked = meetings.filter_map(meeting => blocked_move(meeting, closures))
  stranded = carry.merge(series.stranded, blocked)
  Schedule { series, notices, listings, stranded }
}

pub fn Schedule.has_close_line(self) -> Bool {
  @notices.any(notice => notice is :close(_) | :close_every(_))
}

// Returns the meeting's move, stranded, if it's to a closed day.
fn blocked_move(meeting: Meeting, closures: Closures) -> Stranded? {
  exception = try meeting.exception
  :moved_to(to) = exception.change else return none
  if closures.is_open(to) { return none }
  Stranded { exception, day: meeting.day, unit: meeting.unit, reason: :closed }
}

fn settle(meeting: Meeting, closures: Closures) -> Listing {
  if meeting.is_canceled() { return Listing { meeting, outcome: :canceled } }
  planned = meeting.actual_day()
  if closures.is_open(planned) { return Listing { meeting, outcome: :held(planned) } }

  outcome: Outcome = if closures.is_open(meeting.day) { :held(meeting.day) } else { :skipped }
  Listing { meeting: Meeting { ..meeting, exception: none }, outcome }
}
