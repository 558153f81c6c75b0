// What a change and an extension both do with what earlier edits left: the stranded exceptions, and
// the record of canceled days.
part of carry

// Gives what's stranded another try in the new part, and records the days that are now canceled or
// back on. Returns all that's still stranded.
pub fn settle(
  cause: Cause,
  edit after: Meetings,
  part: Part,
  listed: [Stranded],
  edit ever_canceled: CanceledDays,
) -> List<Stranded> {
  proved require cause.fits(after, part) and is_ascending(after.keys()) and are_by_day(listed)

  back_on = find_back_on(cause, after, part, ever_canceled)
  left = retry_stranded(cause, edit after, part, listed, back_on, proof_only(ever_canceled))
  ever_canceled.add_all(back_on)
  record_canceled(edit ever_canceled, after, part.first)
  left
}

// Returns the new dates that the edit gives to the meetings that are back on.
fn find_back_on(
  cause: Cause,
  after: Meetings,
  part: Part,
  ever_canceled: CanceledDays,
) -> Set<Day> {
  proved require cause.fits(after, part)
  claim every day: Day {
    result.has(day) == is_back_on(cause.before(), after, part, ever_canceled, day)
  }

  var found = Set<Day>()
  :change(before) = cause else return found  // An extension gives no meeting a new date.
  on_record = ever_canceled.find_in(before, part.first)
  for done, at in on_record {
    invariant every to: Day {
      found.has(to) == any i in 0..done {
        is_rescheduled(before, after, part, before.key_at(on_record[i]), to)
      }
    }

    (from, was) = (before.key_at(at), before.value_at(at))
    if was.is_canceled() or after.has(from) { continue }
    if find_counterpart(cause, after, part, from, was.unit) is :added(to) { found.add(to) }
  }

  found
}

// Gives the cancellations that earlier edits stranded another try, so that a month or a week that
// was canceled stays so when it has a meeting again. Returns all that's still stranded, with the
// reasons brought up to date.
fn retry_stranded(
  cause: Cause,
  edit after: Meetings,
  part: Part,
  stranded: [Stranded],
  back_on: Set<Day>,
  ever_canceled: ProofOnly<CanceledDays>,
) -> List<Stranded> {
  spec before = cause.before()
  proved require are_by_day(stranded) and cause.fits(after, part)
  proved require every day: Day {
    back_on.has(day) == is_back_on(before, after, part, ever_canceled, day)
  }

  claim only_gains_exceptions(old after, after) and after.keys() == (old after).keys()
  claim every day, _ in before { after.get(day) == (old after).get(day) }
  claim every each: Exception {
    times_attached(after, each) + times_listed(result, each)
      == times_attached(old after, each) + times_listed(stranded, each)
  }

  claim every each: Exception {
    each.change is :canceled or times_attached(after, each) == times_attached(old after, each)
  }

  claim is_retried(before, old after, after, part, ever_canceled, stranded, result)
  claim are_by_day(result) and result.size <= stranded.size

  var left = List<Stranded>()
  for at, each in stranded {
    // The meetings stay the same, so which are back on doesn't change either.
    invariant only_gains_exceptions(old after, after) and after.keys() == (old after).keys()
    invariant every day: Day {
      back_on.has(day) == is_back_on(before, after, part, ever_canceled, day)
    }

    invariant are_by_day(left)
      and every other in left { at > 0 and other.day <= stranded[at - 1].day }
    invariant every other in left {
      any was in stranded {
        other == was.restated(before, old after, part)
          and was.must_wait(before, after, part, ever_canceled)
      }
    }

    invariant every i in 0..at {
      left.has(stranded[i].restated(before, old after, part))
        or any to: Day { stranded[i].is_revived(before, after, part, to) }
    }

    invariant every i in 0..at { stranded[i].must_wait(before, after, part, ever_canceled) }
    invariant every to: Day {
      after.get(to) == (old after).get(to) or any i in 0..at {
        stranded[i].is_revived(before, after, part, to)
          and stranded[i].is_first_for(stranded, part, to)
      }
    }

    spec so_far = after
    outcome = retry(cause, edit after, part, each, back_on, ever_canceled)
    proof gains_undo_nothing(before, old after, so_far, part)
    proof gains_undo_nothing(before, so_far, after, part)
    if outcome is some(still) { left.push(still) }
  }

  proof gains_undo_nothing(before, old after, after, part)
  left
}

// Returns how the exception is listed now, or none if it's in effect again.
fn retry(
  cause: Cause,
  edit after: Meetings,
  part: Part,
  stranded: Stranded,
  back_on: Set<Day>,
  ever_canceled: ProofOnly<CanceledDays>,
) -> Stranded? {
  spec before = cause.before()
  proved require cause.fits(after, part)
  proved require every day: Day {
    back_on.has(day) == is_back_on(before, after, part, ever_canceled, day)
  }

  claim only_gains_exceptions(old after, after) and after.keys() == (old after).keys()
  claim stranded.must_wait(before, after, part, ever_canceled)
  claim every each: Exception {
    times_attached(after, each)
      == times_attached(old after, each) + Int(result is none and each == stranded.exception)
  }

  claim if result is some(still) {
    identical(after, old after) and still == stranded.restated(before, after, part)
  } else {
    any to: Day {
      stranded.is_revived(before, after, part, to)
        and not back_on.has(to)
        and (old after).get(to)?.exception is none
        and every other: Day { other == to or after.get(other) == (old after).get(other) }
    }
  }

  counterpart = find_counterpart(cause, after, part, stranded.day, stranded.unit)
  if revive(edit after, stranded.exception, counterpart, back_on) { return none }
  Stranded { ..stranded, reason: stranded.reason_given(counterpart) }
}

// Puts a stranded exception back in effect, and returns true, if it's a cancellation and its
// counterpart is new and free. A move stays stranded, for a person to decide.
fn revive(
  edit after: Meetings,
  exception: Exception,
  counterpart: Counterpart,
  back_on: Set<Day>,
) -> Bool {
  :added(to) = counterpart else return false
  exception.change is :canceled and not back_on.has(to) and attach(edit after, to, exception)
}

// Returns the reason for one that stays stranded. The list is the only notice that a cancellation's
// week or month meets again, or that there's a meeting to move, so it has to say so.
fn Stranded.reason_given(self, counterpart: Counterpart) -> Reason {
  match (@exception.change, counterpart) {
    (:canceled, :kept | :added(_)) => :taken
    (:moved_to(_), :added(_)) if @reason is :no_counterpart(_) | :series_ended => :came_back
    else => @reason
  }
}

// Records the days of the canceled meetings from `first` on, without going through earlier ones.
fn record_canceled(edit ever_canceled: CanceledDays, meetings: Meetings, first: Day) {
  proved require is_ascending(meetings.keys())
  claim every day: Day {
    ever_canceled.reaches(day) == (old ever_canceled).reaches(day)
      and ever_canceled.includes(day)
        == ((old ever_canceled).includes(day)
          or (day >= first and meetings.get(day) is some(now) and now.is_canceled()))
  }

  for at in reverse 0..meetings.size {
    day = meetings.key_at(at)
    if day < first { return }
    if meetings.value_at(at).is_canceled() { ever_canceled.add(day) }
  }
}
