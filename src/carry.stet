// Decides what becomes of exceptions when a pattern changes.
import ./days { Day, Unit }
import ./meeting { Exception, Meeting }
import ./pattern { Part }

pub type Meetings = Map<Day, Meeting>

pub type Reason =
  | no_counterpart(Unit)  // The new pattern has no meeting in the same week or month.
  | taken                 // It has one, but that's the counterpart of another meeting.
  | series_ended

// An exception that's no longer in effect, with the day and unit of the last meeting that had it.
pub data Stranded { exception: Exception, day: Day, unit: Unit, reason: Reason }

// Whether the meeting that it names had this exception.
pub spec fn Stranded.came_from(self, meetings: Meetings) -> Bool {
  meetings.get(@day) == Meeting { day: @day, unit: @unit, exception: @exception }
}

pub spec fn times_in(meetings: [Meeting], exception: Exception) -> Int {
  meetings.count(meeting => meeting.exception == exception)
}

pub spec fn times_attached(meetings: Meetings, exception: Exception) -> Int {
  meetings.values().count(meeting => meeting.exception == exception)
}

pub spec fn times_listed(stranded: [Stranded], exception: Exception) -> Int {
  stranded.count(each => each.exception == exception)
}

// Whether the meetings are the same, except that some which had no exception may now have one.
pub spec fn only_gains_exceptions(before: Meetings, after: Meetings) -> Bool {
  every day: Day {
    match (before.get(day), after.get(day)) {
      (none, none) => true
      (some(was), some(now)) => now == was or was == Meeting { ..now, exception: none }
      else => false
    }
  }
}

// Moves the exceptions of the replaced meetings to their counterparts in `after`, which ends with
// the meetings of the new `part`. Returns those that couldn't be moved.
pub fn carry_over(
  replaced: [Meeting],
  before: Meetings,
  edit after: Meetings,
  part: Part,
) -> List<Stranded> {
  proved require every meeting in replaced {
    before.get(meeting.day) == meeting and after.get(meeting.day)?.exception is none
  }

  claim every each in result { each.came_from(before) and replaced.has(before[each.day]) }

  // A meeting whose day survives the change keeps its own exception.
  claim every meeting in replaced {
    if after.get(meeting.day) is some(now) { now.exception == meeting.exception }
  }

  claim only_gains_exceptions(old after, after) and after.keys() == (old after).keys()
  claim every day: Day {
    if before.has(day) and replaced.all(meeting => meeting.day != day) {
      after.get(day) == (old after).get(day)
    }
  }

  claim every each: Exception {
    times_attached(after, each) + times_listed(result, each)
      == times_attached(old after, each) + times_in(replaced, each)
  }

  var stranded = List<Stranded>()
  for meeting in replaced {
    Meeting { day, unit, .. } = meeting
    exception = meeting.exception else continue

    // A meeting whose day survives is its own counterpart.
    if attach(edit after, day, exception) { continue }
    reason = attach_nearby(before, edit after, part, day, unit, exception) else continue
    stranded.push(Stranded { exception, day, unit, reason })
  }

  stranded
}

// Returns the exceptions of meetings that a series now ends before.
pub fn strand_all(replaced: [Meeting]) -> List<Stranded> {
  claim every each: Exception { times_listed(result, each) == times_in(replaced, each) }
  claim every each in result {
    each.reason is :series_ended
      and replaced.has(Meeting { day: each.day, unit: each.unit, exception: each.exception })
  }

  var stranded = List<Stranded>()
  for meeting in replaced {
    exception = meeting.exception else continue
    stranded.push(Stranded {
      exception,
      day: meeting.day,
      unit: meeting.unit,
      reason: :series_ended,
    })
  }

  stranded
}

// Gives the cancellations that earlier edits stranded another try, so that a month or a week that
// was canceled stays so when it has a meeting again. Returns all that's still stranded.
pub fn retry_cancellations(
  stranded: [Stranded],
  before: Meetings,
  edit after: Meetings,
  part: Part,
) -> List<Stranded> {
  claim only_gains_exceptions(old after, after) and after.keys() == (old after).keys()
  claim every day, _ in before { after.get(day) == (old after).get(day) }
  claim every each: Exception {
    times_attached(after, each) + times_listed(result, each)
      == times_attached(old after, each) + times_listed(stranded, each)
  }

  claim every each: Exception {
    each.change is :canceled or times_attached(after, each) == times_attached(old after, each)
  }

  var left = List<Stranded>()
  for each in stranded {
    Stranded { exception, day, unit, .. } = each
    is_attached = exception.change is :canceled
      and attach_nearby(before, edit after, part, day, unit, exception) is none
    if not is_attached { left.push(each) }
  }

  left
}

// Two monthly meetings correspond if they're in the same month. If either is weekly, it takes the
// same week, since one canceled Tuesday says nothing about the rest of its month.
fn shared_unit(one: Unit, other: Unit) -> Unit {
  if one is :month and other is :month { :month } else { :week }
}

// Attaches the exception to the meeting that the change added in the same week or month as `day`.
// Returns none if it did, and otherwise why it couldn't.
fn attach_nearby(
  before: Meetings,
  edit after: Meetings,
  part: Part,
  day: Day,
  old_unit: Unit,
  exception: Exception,
) -> Reason? {
  claim only_gains_exceptions(old after, after) and after.keys() == (old after).keys()
  claim every other, _ in before { after.get(other) == (old after).get(other) }
  claim every each: Exception {
    times_attached(after, each)
      == times_attached(old after, each) + Int(result is none and each == exception)
  }

  unit = shared_unit(old_unit, part.pattern.rule.unit())
  var reason = Reason.no_counterpart(unit)
  period = unit.around(day)
  for number in period.start..period.end {
    nearby = Day.of(number) else continue  // The calendar's first and last weeks aren't whole.
    if nearby < part.first or not after.has(nearby) { continue }
    if not before.has(nearby) and attach(edit after, nearby, exception) { return none }
    reason = :taken
  }

  reason
}

// Returns false if there's no meeting on that day, or it already has an exception.
fn attach(edit meetings: Meetings, day: Day, exception: Exception) -> Bool {
  meeting = meetings.get(day) else return false
  if meeting.exception is not none { return false }
  meetings[day] = Meeting { ..meeting, exception }
  true
}
