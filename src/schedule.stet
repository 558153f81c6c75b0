// What becomes of a series' meetings once its edits are made and the closed days are known.
import ./carry { Stranded }
import ./closures { Closures, Notice }
import ./days { Day, Span }
import ./meeting { Meeting }
import ./series { Series }

// How many days a monthly meeting may be shifted by. A weekly one stays within its week.
const max_shift = 7

pub type Outcome = held(Day) | canceled | skipped

// A meeting, without any move to a closed day, and what becomes of it.
pub data Listing { meeting: Meeting, outcome: Outcome }

// Returns the day that the meeting is held, or else its usual day.
pub fn Listing.day(self) -> Day {
  if @outcome is :held(day) { day } else { @meeting.day }
}

pub type Schedule {
  pub readonly series: Series,
  pub readonly closures: Closures,
  pub readonly listings: List<Listing>,   // One for each meeting, in the order of their usual days.
  pub readonly stranded: List<Stranded>,  // What the edits stranded, and the moves to closed days.
}

pub fn Schedule.new(take series: Series, take notices: List<Notice>) -> Schedule {
  closures = Closures.new(notices)
  meetings = series.meetings.values()
  listings = meetings.map(meeting => settle(meeting, closures))
  blocked = meetings.filter_map(meeting => blocked_move(meeting, closures))
  stranded = carry.merge(series.stranded, blocked)
  Schedule { series, closures, listings, stranded }
}

// Returns the meeting's move, stranded, if it's to a closed day.
fn blocked_move(meeting: Meeting, closures: Closures) -> Stranded? {
  exception = try meeting.exception
  :moved_to(to) = exception.change else return none
  if closures.is_open(to) { return none }
  Stranded { exception, day: meeting.day, unit: meeting.unit, reason: :closed }
}

fn settle(meeting: Meeting, closures: Closures) -> Listing {
  if meeting.is_canceled() { return Listing { meeting, outcome: :canceled } }
  planned = meeting.actual_day()
  if closures.is_open(planned) { return Listing { meeting, outcome: :held(planned) } }

  outcome: Outcome = if closest_open_day(meeting, closures) is some(day) {
    :held(day)
  } else {
    :skipped
  }

  Listing { meeting: Meeting { ..meeting, exception: none }, outcome }
}

// Returns the meeting's usual day if that's open, and otherwise any day that it's shifted to.
fn closest_open_day(meeting: Meeting, closures: Closures) -> Day? {
  if closures.is_open(meeting.day) { return meeting.day }

  reach = match meeting.unit {
    :week => meeting.unit.around(meeting.day)
    :month => Span { start: meeting.day - max_shift, end: meeting.day + max_shift + 1 }
  }

  for distance in 1..=max_shift {
    // The later day is tried first, so that it wins a tie.
    (earlier, later) = (meeting.day - distance, meeting.day + distance)
    if closures.if_closed.looks_later and reach.has(later) and closures.is_open(later) {
      return later
    }

    if closures.if_closed.looks_earlier and reach.has(earlier) and closures.is_open(earlier) {
      return earlier
    }
  }

  none
}
