// Decides what becomes of exceptions, and of the meetings that are back on, when a series is
// edited. A change carries exceptions over to its new part, and an early end strands those that it
// cuts off. Both a change and an extension give what's stranded another try.
part carry/counterpart, carry/rules, carry/lemmas

import ./canceled_days { CanceledDays }
import ./days { Day, Unit, is_ascending }
import ./meeting { Exception, Meeting }
import ./pattern { Part }

pub type Meetings = Map<Day, Meeting>

pub type Reason =
  | no_counterpart(Unit)  // The new pattern has no meeting in the same week or month.
  | taken                 // It has one, but that's the counterpart of another meeting.
  | series_ended
  | came_back  // It's a move whose meeting was missing, until a later edit added its counterpart.
  | closed     // It moves its meeting to a closed day. No edit gives this reason.

// An exception that's no longer in effect, with the day and unit of the last meeting that had it.
pub data Stranded { exception: Exception, day: Day, unit: Unit, reason: Reason }

// Moves the exceptions of the replaced meetings to their counterparts in `after`, which ends with
// the meetings of the new `part`. Returns those that couldn't be moved.
pub fn carry_over(
  replaced: [Meeting],
  before: Meetings,
  edit after: Meetings,
  part: Part,
) -> List<Stranded> {
  proved require every meeting in replaced {
    before.get(meeting.day) == meeting and after.get(meeting.day)?.exception is none
  }

  proved require are_ascending(replaced) and ends_with_part(after, part)
  proved require every meeting in replaced { meeting.day >= part.first }
  proved require every day, meeting in before {
    if day < part.first {
      after.get(day) == meeting
    } else {
      meeting.day == day and replaced.has(meeting)
    }
  }

  proved require every day, meeting in after { before.has(day) or meeting.exception is none }

  claim is_carried_over(before, after, part, CanceledDays.new(), [], result)
  claim every each in result { each.came_from(before) and each.day >= part.first }

  // A meeting whose day survives the change keeps its own exception.
  claim every meeting in replaced {
    if after.get(meeting.day) is some(now) { now.exception == meeting.exception }
  }

  claim only_gains_exceptions(old after, after) and after.keys() == (old after).keys()
  claim every day: Day {
    if before.has(day) and replaced.all(meeting => meeting.day != day) {
      after.get(day) == (old after).get(day)
    }
  }

  claim every each: Exception {
    times_attached(after, each) + times_listed(result, each)
      == times_attached(old after, each) + times_in(replaced, each)
  }

  var stranded = List<Stranded>()
  for at, meeting in replaced {
    invariant only_gains_exceptions(old after, after) and after.keys() == (old after).keys()
    invariant every kept, was in before { kept >= part.first or after.get(kept) == was }
    invariant every i, each in replaced {
      if after.get(each.day) is some(now) {
        now.exception == if i < at { each.exception } else { none }
      }
    }

    invariant every to, now in after {
      if not before.has(to) and now.exception is not none {
        any i in 0..at { is_handed(before, after, part, replaced[i].day, to) }
      }
    }

    invariant every each in stranded { each.is_justified(before, after, part) }
    invariant every i in 0..at {
      if replaced[i].exception is not none and not after.has(replaced[i].day) {
        (any to: Day { is_handed(before, after, part, replaced[i].day, to) })
          or any each in stranded { each.day == replaced[i].day }
      }
    }

    invariant every each: Exception {
      times_attached(after, each) + times_listed(stranded, each)
        == times_attached(old after, each) + times_in(replaced[..at], each)
    }

    Meeting { day, unit, .. } = meeting
    exception = meeting.exception else continue

    // A meeting whose day survives is its own counterpart.
    spec so_far = after
    if attach(edit after, day, exception) {
      proof gains_undo_nothing(before, so_far, after, part)
      continue
    }

    prove not after.has(day)
    found = attach_nearby(before, edit after, part, day, unit, exception)
    proof gains_undo_nothing(before, so_far, after, part)
    reason = found else continue
    stranded.push(Stranded { exception, day, unit, reason })
  }

  stranded
}

// Returns the exceptions of meetings that a series now ends before.
pub fn strand_all(replaced: [Meeting]) -> List<Stranded> {
  claim every each: Exception { times_listed(result, each) == times_in(replaced, each) }
  claim every meeting in replaced {
    meeting.exception is none or any each in result { each.day == meeting.day }
  }

  claim every each in result {
    each.reason is :series_ended
      and replaced.has(Meeting { day: each.day, unit: each.unit, exception: each.exception })
  }

  var stranded = List<Stranded>()
  for meeting in replaced {
    exception = meeting.exception else continue
    stranded.push(Stranded {
      exception,
      day: meeting.day,
      unit: meeting.unit,
      reason: :series_ended,
    })
  }

  stranded
}

// Returns both lists as one, in the order of their days.
pub fn merge(listed: [Stranded], newly: [Stranded]) -> List<Stranded> {
  claim are_by_day(result)
  claim every each: Stranded { result.has(each) == (listed.has(each) or newly.has(each)) }
  claim every each: Exception {
    times_listed(result, each) == times_listed(listed, each) + times_listed(newly, each)
  }

  (listed + newly).sorted_by(each => each.day)
}

// Finishes a change once `carry_over` has stranded `newly`. Returns the whole stranded list.
pub fn complete_change(
  before: Meetings,
  edit after: Meetings,
  part: Part,
  listed: [Stranded],
  newly: [Stranded],
  edit ever_canceled: CanceledDays,
) -> List<Stranded> {
  proved require Cause.change(before).fits(after, part)
  proved require is_ascending(after.keys()) and are_by_day(listed)
  proved require is_carried_over(before, after, part, CanceledDays.new(), [], newly)
  proved require every day, now in after {
    if day < part.first and now.is_canceled() { ever_canceled.includes(day) }
  }

  claim is_carried_over(before, after, part, old ever_canceled, listed, result)
  claim none_returns_unannounced(before, after, part, listed, result)
  claim none_is_called_missing(before, after, part, result)
  claim spares_back_on(before, after, part, old ever_canceled)
  claim is_recorded(before, after, part, old ever_canceled, ever_canceled)
  claim only_gains_exceptions(old after, after) and after.keys() == (old after).keys()
  claim every day, _ in before { after.get(day) == (old after).get(day) }
  claim are_by_day(result)
  claim every each: Exception {
    times_attached(after, each) + times_listed(result, each)
      == times_attached(old after, each) + times_listed(listed, each) + times_listed(newly, each)
  }

  claim every each: Exception {
    each.change is :canceled or times_attached(after, each) == times_attached(old after, each)
  }

  left = settle(:change(before), edit after, part, listed, edit ever_canceled)
  stranded = merge(left, newly)
  proof {
    retry_spares_back_on(before, old after, after, part, old ever_canceled, newly)
    gains_undo_nothing(before, old after, after, part)
    prove is_carried_over(before, after, part, old ever_canceled, listed, stranded)
    carry_prevents_harm(before, after, part, old ever_canceled, listed, stranded)
  }

  stranded
}

// Brings what earlier edits left up to date with a new part. Stranded cancellations get another
// try, and the days that are now canceled or back on go on record. Returns all that's still
// stranded.
pub fn settle(
  cause: Cause,
  edit after: Meetings,
  part: Part,
  listed: [Stranded],
  edit ever_canceled: CanceledDays,
) -> List<Stranded> {
  proved require cause.fits(after, part) and is_ascending(after.keys()) and are_by_day(listed)

  back_on = find_back_on(cause, after, part, ever_canceled)
  left = retry_stranded(cause, edit after, part, listed, back_on, proof_only(ever_canceled))
  ever_canceled.add_all(back_on)
  record_canceled(edit ever_canceled, after, part.first)
  left
}

// Returns the new dates that the edit gives to the meetings that are back on.
fn find_back_on(
  cause: Cause,
  after: Meetings,
  part: Part,
  ever_canceled: CanceledDays,
) -> Set<Day> {
  proved require cause.fits(after, part)
  claim every day: Day {
    result.has(day) == is_back_on(cause.before(), after, part, ever_canceled, day)
  }

  var found = Set<Day>()
  :change(before) = cause else return found  // An extension gives no meeting a new date.
  on_record = ever_canceled.between(part.first, part.last)
  for at, from in on_record {
    invariant every to: Day {
      found.has(to) == any i in 0..at { is_rescheduled(before, after, part, on_record[i], to) }
    }

    was = before.get(from) else continue
    if was.is_canceled() or after.has(from) { continue }
    if find_counterpart(cause, after, part, from, was.unit) is :added(to) { found.add(to) }
  }

  found
}

// Gives the cancellations that earlier edits stranded another try, so that a month or a week that
// was canceled stays so when it has a meeting again. Returns all that's still stranded, with the
// reasons brought up to date.
fn retry_stranded(
  cause: Cause,
  edit after: Meetings,
  part: Part,
  stranded: [Stranded],
  back_on: Set<Day>,
  ever_canceled: ProofOnly<CanceledDays>,
) -> List<Stranded> {
  spec before = cause.before()
  proved require are_by_day(stranded) and cause.fits(after, part)
  proved require every day: Day {
    back_on.has(day) == is_back_on(before, after, part, ever_canceled, day)
  }

  claim only_gains_exceptions(old after, after) and after.keys() == (old after).keys()
  claim every day, _ in before { after.get(day) == (old after).get(day) }
  claim every each: Exception {
    times_attached(after, each) + times_listed(result, each)
      == times_attached(old after, each) + times_listed(stranded, each)
  }

  claim every each: Exception {
    each.change is :canceled or times_attached(after, each) == times_attached(old after, each)
  }

  claim is_retried(before, old after, after, part, ever_canceled, stranded, result)
  claim are_by_day(result) and result.size <= stranded.size

  var left = List<Stranded>()
  for at, each in stranded {
    invariant only_gains_exceptions(old after, after) and after.keys() == (old after).keys()
    invariant every day: Day {
      back_on.has(day) == is_back_on(before, after, part, ever_canceled, day)
    }

    invariant are_by_day(left)
      and every other in left { at > 0 and other.day <= stranded[at - 1].day }
    invariant every other in left {
      any was in stranded {
        other == was.restated(before, old after, part)
          and was.must_wait(before, after, part, ever_canceled)
      }
    }

    invariant every i in 0..at {
      left.has(stranded[i].restated(before, old after, part))
        or any to: Day { stranded[i].is_revived(before, after, part, to) }
    }

    invariant every i in 0..at { stranded[i].must_wait(before, after, part, ever_canceled) }
    invariant every to: Day {
      after.get(to) == (old after).get(to) or any i in 0..at {
        stranded[i].is_revived(before, after, part, to)
          and stranded[i].is_first_for(stranded, part, to)
      }
    }

    spec so_far = after
    outcome = retry(cause, edit after, part, each, back_on, ever_canceled)
    proof gains_undo_nothing(before, old after, so_far, part)
    proof gains_undo_nothing(before, so_far, after, part)
    if outcome is some(still) { left.push(still) }
  }

  proof gains_undo_nothing(before, old after, after, part)
  left
}

// Returns how the exception is listed now, or none if it's in effect again.
fn retry(
  cause: Cause,
  edit after: Meetings,
  part: Part,
  stranded: Stranded,
  back_on: Set<Day>,
  ever_canceled: ProofOnly<CanceledDays>,
) -> Stranded? {
  spec before = cause.before()
  proved require cause.fits(after, part)
  proved require every day: Day {
    back_on.has(day) == is_back_on(before, after, part, ever_canceled, day)
  }

  claim only_gains_exceptions(old after, after) and after.keys() == (old after).keys()
  claim stranded.must_wait(before, after, part, ever_canceled)
  claim every each: Exception {
    times_attached(after, each)
      == times_attached(old after, each) + Int(result is none and each == stranded.exception)
  }

  claim if result is some(still) {
    identical(after, old after) and still == stranded.restated(before, after, part)
  } else {
    any to: Day {
      stranded.is_revived(before, after, part, to)
        and not back_on.has(to)
        and (old after).get(to)?.exception is none
        and every other: Day { other == to or after.get(other) == (old after).get(other) }
    }
  }

  counterpart = find_counterpart(cause, after, part, stranded.day, stranded.unit)
  if revive(edit after, stranded.exception, counterpart, back_on) { return none }
  Stranded { ..stranded, reason: stranded.reason_given(counterpart) }
}

// Puts a stranded exception back in effect, and returns true, if it's a cancellation and its
// counterpart is new and free. A move stays stranded, for a person to decide.
fn revive(
  edit after: Meetings,
  exception: Exception,
  counterpart: Counterpart,
  back_on: Set<Day>,
) -> Bool {
  :added(to) = counterpart else return false
  exception.change is :canceled and not back_on.has(to) and attach(edit after, to, exception)
}

// Returns the reason for one that stays stranded. The list is the only notice that a cancellation's
// week or month meets again, or that there's a meeting to move, so it has to say so.
fn Stranded.reason_given(self, counterpart: Counterpart) -> Reason {
  match (@exception.change, counterpart) {
    (:canceled, :kept | :added(_)) => :taken
    (:moved_to(_), :added(_)) if @reason is :no_counterpart(_) | :series_ended => :came_back
    else => @reason
  }
}

// Records the days of the canceled meetings from `first` on, without going through earlier ones.
fn record_canceled(edit ever_canceled: CanceledDays, meetings: Meetings, first: Day) {
  proved require is_ascending(meetings.keys())
  claim every day: Day {
    ever_canceled.reaches(day) == (old ever_canceled).reaches(day)
      and ever_canceled.includes(day)
        == ((old ever_canceled).includes(day)
          or (day >= first and meetings.get(day) is some(now) and now.is_canceled()))
  }

  for at in reverse 0..meetings.size {
    day = meetings.key_at(at)
    if day < first { return }
    if meetings.value_at(at).is_canceled() { ever_canceled.add(day) }
  }
}

// Attaches the exception to the meeting that the change added in the same week or month as `day`.
// Returns none if it did, and otherwise why it couldn't.
fn attach_nearby(
  before: Meetings,
  edit after: Meetings,
  part: Part,
  day: Day,
  old_unit: Unit,
  exception: Exception,
) -> Reason? {
  proved require ends_with_part(after, part)
  claim only_gains_exceptions(old after, after) and after.keys() == (old after).keys()
  claim every other, _ in before { after.get(other) == (old after).get(other) }
  claim every each: Exception {
    times_attached(after, each)
      == times_attached(old after, each) + Int(result is none and each == exception)
  }

  claim every to, now in after {
    if is_near(day, old_unit, part, to) and not before.has(to) { now.exception is not none }
  }

  claim if result is some(reason) {
    identical(after, old after) and is_right_reason(reason, after, part, day, old_unit)
  } else {
    any to: Day {
      is_near(day, old_unit, part, to)
        and not before.has(to)
        and after.get(to)?.exception == exception
        and every other: Day { other == to or after.get(other) == (old after).get(other) }
    }
  }

  match find_counterpart(:change(before), after, part, day, old_unit) {
    :missing => :no_counterpart(shared_unit(old_unit, part))
    :added(to) if attach(edit after, to, exception) => none
    :added(_) | :kept => :taken
  }
}

// Returns false if there's no meeting on that day, or it already has an exception.
fn attach(edit meetings: Meetings, day: Day, exception: Exception) -> Bool {
  meeting = meetings.get(day) else return false
  if meeting.exception is not none { return false }
  meetings[day] = Meeting { ..meeting, exception }
  true
}
