// What becomes of a series' meetings once its edits are made and the closed days are known.
import ./carry { Stranded, times_attached, times_in, times_listed }
import ./closures { Closures, Notice, last_choice, leave_open }
import ./days { Day, Span }
import ./meeting { Exception, Meeting }
import ./series { Series }

// How many days a monthly meeting may be shifted by. A weekly one stays within its week.
const max_shift = 7

pub type Outcome = held(Day) | canceled | skipped

// A meeting, without any move to a closed day, and what becomes of it.
pub data Listing { meeting: Meeting, outcome: Outcome }

// Returns the day that the meeting is held, or else its usual day.
pub fn Listing.day(self) -> Day {
  claim @outcome == :held(result) or (result == @meeting.day and @outcome is not :held(_))

  if @outcome is :held(day) { day } else { @meeting.day }
}

pub type Schedule {
  pub readonly series: Series,
  pub readonly closures: Closures,
  pub readonly listings: List<Listing>,   // One for each meeting, in the order of their usual days.
  pub readonly stranded: List<Stranded>,  // What the edits stranded, and the moves to closed days.
}
  // **No meeting is ever held on a closed day.**
  claim every each in @listings {
    if each.outcome is :held(day) { leave_open(@closures.notices, day) }
  }

  // **Every meeting is listed exactly once,** as the rules for closed days say.
  claim @listings.size == @series.meetings.size
  claim every at, meeting in @series.meetings.values() {
    is_settled(meeting, @closures.notices, @listings[at])
  }

  // **Closing days never changes a meeting on an open day, or brings back a canceled one.**
  claim every at, meeting in @series.meetings.values() {
    is_undisturbed(meeting, @closures.notices, @listings[at])
  }

  // **Every exception is still in effect or listed as stranded,** and none is copied or made up.
  claim every each in @listings { each.obeys_exception() }
  claim every exception: Exception {
    @listings.count(each => each.meeting.exception == exception)
        + times_listed(@stranded, exception)
      == times_attached(@series.meetings, exception) + times_listed(@series.stranded, exception)
  }

  // The stranded list only gains moves to closed days.
  claim every each in @series.stranded { @stranded.has(each) }
  claim every each in @stranded {
    @series.stranded.has(each)
      or (each.came_from(@series.meetings) and is_blocked(each, @closures.notices))
  }

pub fn Schedule.new(take series: Series, take notices: List<Notice>) -> Schedule {
  claim identical(result.series, old series) and result.closures.notices == old notices

  closures = Closures.new(notices)
  meetings = series.meetings.values()
  var listings = List<Listing>(), blocked = List<Stranded>()
  for at, meeting in meetings {
    invariant listings.size == at
      and every i in 0..at { is_settled(meetings[i], closures.notices, listings[i]) }
    invariant every each in blocked {
      each.came_from(series.meetings) and is_blocked(each, closures.notices)
    }

    invariant every exception: Exception {
      listings.count(each => each.meeting.exception == exception) + times_listed(blocked, exception)
        == times_in(meetings[..at], exception)
    }

    listings.push(settle(meeting, closures))
    if blocked_move(meeting, closures) is some(each) { blocked.push(each) }
  }

  stranded = carry.merge(series.stranded, blocked)
  Schedule { series, closures, listings, stranded }
}

// Returns the meeting's move, stranded, if it's to a closed day.
fn blocked_move(meeting: Meeting, closures: Closures) -> Stranded? {
  exception = try meeting.exception
  :moved_to(to) = exception.change else return none
  if closures.is_open(to) { return none }
  Stranded { exception, day: meeting.day, unit: meeting.unit, reason: :closed }
}

fn settle(meeting: Meeting, closures: Closures) -> Listing {
  claim is_settled(meeting, closures.notices, result)

  if meeting.is_canceled() { return Listing { meeting, outcome: :canceled } }
  planned = meeting.actual_day()
  if closures.is_open(planned) { return Listing { meeting, outcome: :held(planned) } }

  outcome: Outcome = if closest_open_day(meeting, closures) is some(day) {
    :held(day)
  } else {
    :skipped
  }

  Listing { meeting: Meeting { ..meeting, exception: none }, outcome }
}

// Returns the meeting's usual day if that's open, and otherwise any day that it's shifted to.
fn closest_open_day(meeting: Meeting, closures: Closures) -> Day? {
  claim is_closest(meeting, closures.notices, result)

  if closures.is_open(meeting.day) { return meeting.day }

  reach = match meeting.unit {
    :week => meeting.unit.around(meeting.day)
    :month => Span { start: meeting.day - max_shift, end: meeting.day + max_shift + 1 }
  }

  for distance in 1..=max_shift {
    // The later day is tried first, so that it wins a tie.
    (earlier, later) = (meeting.day - distance, meeting.day + distance)
    if closures.if_closed.looks_later and reach.has(later) and closures.is_open(later) {
      return later
    }

    if closures.if_closed.looks_earlier and reach.has(earlier) and closures.is_open(earlier) {
      return earlier
    }
  }

  none
}

// The rules for one meeting.
spec fn is_settled(meeting: Meeting, notices: [Notice], listing: Listing) -> Bool {
  match meeting.exception?.change {
    some(:canceled) => listing == Listing { meeting, outcome: :canceled }
    some(:moved_to(to)) if leave_open(notices, to) => listing
      == Listing { meeting, outcome: :held(to) }
    else => listing.meeting == Meeting { ..meeting, exception: none } and match listing.outcome {
      :held(day) => is_closest(meeting, notices, day)
      :skipped => is_closest(meeting, notices, none)
      :canceled => false
    }
  }
}

// Whether it's the closest day that the meeting may take, and the later on a tie, or there's none.
spec fn is_closest(meeting: Meeting, notices: [Notice], found: Day?) -> Bool {
  day = found else return every other: Day { not may_take(meeting, notices, other) }
  may_take(meeting, notices, day) and every other: Day {
    if may_take(meeting, notices, other) {
      (day - meeting.day).abs() < (other - meeting.day).abs()
        or ((day - meeting.day).abs() == (other - meeting.day).abs() and day >= other)
    }
  }
}

// Whether an unmoved meeting could be held on this day.
spec fn may_take(meeting: Meeting, notices: [Notice], day: Day) -> Bool {
  is_right_way = match last_choice(notices) {
    :skip => day == meeting.day
    :earlier => day <= meeting.day
    :later => day >= meeting.day
    :nearest => true
  }

  is_in_reach = match meeting.unit {
    :week => meeting.unit.holds_both(meeting.day, day)
    :month => meeting.day - 7 <= day <= meeting.day + 7
  }

  is_right_way and is_in_reach and leave_open(notices, day)
}

spec fn is_undisturbed(meeting: Meeting, notices: [Notice], listing: Listing) -> Bool {
  (listing.outcome is :canceled) == meeting.is_canceled()
    and if not meeting.is_canceled() and leave_open(notices, meeting.actual_day()) {
      listing == Listing { meeting, outcome: :held(meeting.actual_day()) }
    }
}

spec fn Listing.obeys_exception(self) -> Bool {
  match @meeting.exception?.change {
    some(:canceled) => @outcome is :canceled
    some(:moved_to(to)) => @outcome == :held(to)
    none => true
  }
}

spec fn is_blocked(stranded: Stranded, notices: [Notice]) -> Bool {
  stranded.reason is :closed
    and stranded.exception.change is :moved_to(to)
    and not leave_open(notices, to)
}
