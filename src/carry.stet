// Decides what becomes of exceptions, and of the meetings that are back on, when a series is
// edited. A change carries exceptions over to its new part, and an early end strands those that it
// cuts off. Both a change and an extension give what's stranded another try.
part carry/counterpart, carry/settle, carry/rules, carry/lemmas

import ./canceled_days { CanceledDays }
import ./days { Day, Unit, is_ascending }
import ./meeting { Exception, Meeting }
import ./pattern { Part }

pub type Meetings = Map<Day, Meeting>

pub type Reason =
  | no_counterpart(Unit)  // The new pattern has no meeting in the same week or month.
  | taken                 // It has one, but that's the counterpart of another meeting.
  | series_ended
  | came_back  // It's a move whose meeting was missing, until a later edit added its counterpart.
  | closed     // It moves its meeting to a closed day. No edit gives this reason.

// An exception that's no longer in effect, with the day and unit of the last meeting that had it.
pub data Stranded { exception: Exception, day: Day, unit: Unit, reason: Reason }

// Moves the exceptions of the replaced meetings to their counterparts in `after`, which ends with
// the meetings of the new `part`. Returns those that couldn't be moved.
pub fn carry_over(
  replaced: [Meeting],
  before: Meetings,
  edit after: Meetings,
  part: Part,
) -> List<Stranded> {
  proved require every meeting in replaced {
    before.get(meeting.day) == meeting and after.get(meeting.day)?.exception is none
  }

  proved require are_ascending(replaced) and ends_with_part(after, part)
  proved require every meeting in replaced { meeting.day >= part.first }
  proved require every day, meeting in before {
    if day < part.first {
      after.get(day) == meeting
    } else {
      meeting.day == day and replaced.has(meeting)
    }
  }

  proved require every day, meeting in after { before.has(day) or meeting.exception is none }

  claim is_carried_over(before, after, part, CanceledDays.new(), [], result)
  claim every each in result { each.came_from(before) and each.day >= part.first }

  // A meeting whose day survives the change keeps its own exception.
  claim every meeting in replaced {
    if after.get(meeting.day) is some(now) { now.exception == meeting.exception }
  }

  claim only_gains_exceptions(old after, after) and after.keys() == (old after).keys()
  claim every day: Day {
    if before.has(day) and replaced.all(meeting => meeting.day != day) {
      after.get(day) == (old after).get(day)
    }
  }

  claim every each: Exception {
    times_attached(after, each) + times_listed(result, each)
      == times_attached(old after, each) + times_in(replaced, each)
  }

  var stranded = List<Stranded>()
  for at, meeting in replaced {
    invariant only_gains_exceptions(old after, after) and after.keys() == (old after).keys()
    invariant every kept, was in before { kept >= part.first or after.get(kept) == was }
    invariant every i, each in replaced {
      if after.get(each.day) is some(now) {
        now.exception == if i < at { each.exception } else { none }
      }
    }

    invariant every to, now in after {
      if not before.has(to) and now.exception is not none {
        any i in 0..at { is_handed(before, after, part, replaced[i].day, to) }
      }
    }

    invariant every each in stranded { each.is_justified(before, after, part) }
    invariant every i in 0..at {
      if replaced[i].exception is not none and not after.has(replaced[i].day) {
        (any to: Day { is_handed(before, after, part, replaced[i].day, to) })
          or any each in stranded { each.day == replaced[i].day }
      }
    }

    invariant every each: Exception {
      times_attached(after, each) + times_listed(stranded, each)
        == times_attached(old after, each) + times_in(replaced[..at], each)
    }

    Meeting { day, unit, .. } = meeting
    exception = meeting.exception else continue

    // A meeting whose day survives is its own counterpart.
    spec so_far = after
    if attach(edit after, day, exception) {
      proof gains_undo_nothing(before, so_far, after, part)
      continue
    }

    prove not after.has(day)
    found = attach_nearby(before, edit after, part, day, unit, exception)
    proof gains_undo_nothing(before, so_far, after, part)
    reason = found else continue
    stranded.push(Stranded { exception, day, unit, reason })
  }

  stranded
}

// Attaches the exception to the meeting that the change added in the same week or month as `day`.
// Returns none if it did, and otherwise why it couldn't.
fn attach_nearby(
  before: Meetings,
  edit after: Meetings,
  part: Part,
  day: Day,
  old_unit: Unit,
  exception: Exception,
) -> Reason? {
  proved require ends_with_part(after, part)
  claim only_gains_exceptions(old after, after) and after.keys() == (old after).keys()
  claim every other, _ in before { after.get(other) == (old after).get(other) }
  claim every each: Exception {
    times_attached(after, each)
      == times_attached(old after, each) + Int(result is none and each == exception)
  }

  claim every to, now in after {
    if is_near(day, old_unit, part, to) and not before.has(to) { now.exception is not none }
  }

  claim if result is some(reason) {
    identical(after, old after) and is_right_reason(reason, after, part, day, old_unit)
  } else {
    any to: Day {
      is_near(day, old_unit, part, to)
        and not before.has(to)
        and after.get(to)?.exception == exception
        and every other: Day { other == to or after.get(other) == (old after).get(other) }
    }
  }

  match find_counterpart(:change(before), after, part, day, old_unit) {
    :missing => :no_counterpart(shared_unit(old_unit, part))
    :added(to) if attach(edit after, to, exception) => none
    :added(_) | :kept => :taken
  }
}

// Returns false if there's no meeting on that day, or it already has an exception.
fn attach(edit meetings: Meetings, day: Day, exception: Exception) -> Bool {
  meeting = meetings.get(day) else return false
  if meeting.exception is not none { return false }
  meetings[day] = Meeting { ..meeting, exception }
  true
}

// Finishes a change once `carry_over` has stranded `newly`. Returns the whole stranded list.
pub fn complete_change(
  before: Meetings,
  edit after: Meetings,
  part: Part,
  listed: [Stranded],
  newly: [Stranded],
  edit ever_canceled: CanceledDays,
) -> List<Stranded> {
  proved require Cause.change(before).fits(after, part)
  proved require is_ascending(after.keys()) and are_by_day(listed)
  proved require is_carried_over(before, after, part, CanceledDays.new(), [], newly)
  proved require every day, now in after {
    if day < part.first and now.is_canceled() { ever_canceled.includes(day) }
  }

  claim is_carried_over(before, after, part, old ever_canceled, listed, result)
  claim none_returns_unannounced(before, after, part, listed, result)
  claim none_is_called_missing(before, after, part, result)
  claim spares_back_on(before, after, part, old ever_canceled)
  claim is_recorded(before, after, part, old ever_canceled, ever_canceled)
  claim only_gains_exceptions(old after, after) and after.keys() == (old after).keys()
  claim every day, _ in before { after.get(day) == (old after).get(day) }
  claim are_by_day(result)
  claim every each: Exception {
    times_attached(after, each) + times_listed(result, each)
      == times_attached(old after, each) + times_listed(listed, each) + times_listed(newly, each)
  }

  claim every each: Exception {
    each.change is :canceled or times_attached(after, each) == times_attached(old after, each)
  }

  left = settle(:change(before), edit after, part, listed, edit ever_canceled)
  stranded = merge(left, newly)
  proof {
    retry_spares_back_on(before, old after, after, part, old ever_canceled, newly)
    gains_undo_nothing(before, old after, after, part)
    prove is_carried_over(before, after, part, old ever_canceled, listed, stranded)
    carry_prevents_harm(before, after, part, old ever_canceled, listed, stranded)
  }

  stranded
}

// Returns the exceptions of meetings that a series now ends before.
pub fn strand_all(replaced: [Meeting]) -> List<Stranded> {
  claim every each: Exception { times_listed(result, each) == times_in(replaced, each) }
  claim every meeting in replaced {
    meeting.exception is none or any each in result { each.day == meeting.day }
  }

  claim every each in result {
    each.reason is :series_ended
      and replaced.has(Meeting { day: each.day, unit: each.unit, exception: each.exception })
  }

  var stranded = List<Stranded>()
  for meeting in replaced {
    exception = meeting.exception else continue
    stranded.push(Stranded {
      exception,
      day: meeting.day,
      unit: meeting.unit,
      reason: :series_ended,
    })
  }

  stranded
}

// Returns both lists as one, in the order of their days.
pub fn merge(listed: [Stranded], newly: [Stranded]) -> List<Stranded> {
  claim are_by_day(result)
  claim every each: Stranded { result.has(each) == (listed.has(each) or newly.has(each)) }
  claim every each: Exception {
    times_listed(result, each) == times_listed(listed, each) + times_listed(newly, each)
  }

  (listed + newly).sorted_by(each => each.day)
}
