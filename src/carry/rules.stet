// Says, for the claims, where a change or an extension has to put each exception, and which
// meetings are back on. None of this runs. `before` and `after` are the series' meetings, and
// `part` is the new part, which runs to its end. For an extension, that's the days that it adds.
part of carry

// The whole rule. `ever_canceled` and `listed` are the days on record and what had been stranded
// before the change, and `stranded` is after it.
pub spec fn is_carried_over(
  before: Meetings,
  after: Meetings,
  part: Part,
  ever_canceled: CanceledDays,
  listed: [Stranded],
  stranded: [Stranded],
) -> Bool {
  opaque

  // A meeting that keeps its date keeps its exception. Any other's is handed on, or else listed.
  each_is_placed = every day, was in before {
    if after.get(day) is some(now) {
      now.exception == was.exception
    } else {
      was.exception is none
        or (any to: Day { is_handed(before, after, part, day, to) })
        or any each in stranded { each.day == day and each.is_justified(before, after, part) }
    }
  }

  // A new meeting only gets an exception from its own week or month, and only the earliest of those
  // that were stranded.
  none_is_misplaced = every to, now in after {
    before.has(to)
      or now.exception is none
      or (any from: Day { is_handed(before, after, part, from, to) })
      or any each in listed {
        each.is_revived(before, after, part, to) and each.is_first_for(listed, part, to)
      }
  }

  // Nothing is stranded that could have been carried over.
  none_is_left_out = every each in stranded {
    each.is_justified(before, after, part) or any was in listed {
      each == was.restated(before, after, part)
        and was.must_wait(before, after, part, ever_canceled)
    }
  }

  // Nothing leaves the list, unless it's a cancellation that takes effect again.
  none_is_dropped = every each in listed {
    stranded.has(each.restated(before, after, part))
      or any to: Day { each.is_revived(before, after, part, to) }
  }

  each_is_placed and none_is_misplaced and none_is_left_out and none_is_dropped
}

// The harm that the rule has to prevent. Wherever the new pattern meets in the week or month of a
// cancellation that has lost its date, that meeting is canceled, or the cancellation is listed with
// the reason that says that there is such a meeting.
pub spec fn none_returns_unannounced(
  before: Meetings,
  after: Meetings,
  part: Part,
  listed: [Stranded],
  stranded: [Stranded],
) -> Bool {
  opaque

  every to, now in after {
    now.is_canceled()
      or ((every day, was in before {
        if was.is_canceled() and not after.has(day) and is_near(day, was.unit, part, to) {
          any each in stranded {
            each.day == day and each.exception == was.exception and each.reason is :taken
          }
        }
      })
        and every each in listed {
          if each.exception.change is :canceled and is_near(each.day, each.unit, part, to) {
            stranded.has(Stranded { ..each, reason: :taken })
          }
        })
  }
}

// The opposite harm. If a meeting was back on and a change leaves it canceled, on its old date or a
// new one, that's by a cancellation that was in effect, and never by one that was stranded.
pub spec fn spares_back_on(
  before: Meetings,
  after: Meetings,
  part: Part,
  ever_canceled: CanceledDays,
) -> Bool {
  opaque

  every from: Day {
    every to, now in after {
      keeps_date = from == to and before.get(from) is some(was) and not was.is_canceled()
      if ever_canceled.includes(from)
          and now.is_canceled()
          and (keeps_date or is_rescheduled(before, after, part, from, to)) {
        any other: Day { is_handed(before, after, part, other, to) }
      }
    }
  }
}

// A reader takes the stranded list at its word. So nothing in it, whether a move or a cancellation,
// may say that it has no meeting if the edit has added its counterpart.
pub spec fn none_is_called_missing(
  before: Meetings,
  after: Meetings,
  part: Part,
  stranded: [Stranded],
) -> Bool {
  opaque

  every each in stranded {
    every to, _ in after {
      if not before.has(to) and is_near(each.day, each.unit, part, to) {
        each.reason is not :no_counterpart(_) | :series_ended
      }
    }
  }
}

// An extension keeps those rules, with the days that it adds as the new part. It gives no meeting a
// new date, so it doesn't matter which are back on.
pub spec fn is_extended(
  before: Meetings,
  after: Meetings,
  part: Part,
  listed: [Stranded],
  stranded: [Stranded],
) -> Bool {
  is_carried_over(before, after, part, CanceledDays.new(), listed, stranded)
    and none_returns_unannounced(before, after, part, listed, stranded)
    and none_is_called_missing(before, after, part, stranded)
}

// The period in which a meeting that repeated by `unit` looks for its counterpart in the new part.
spec fn period_for(unit: Unit, part: Part) -> Unit {
  if unit is :week or part.pattern.rule is :weekly(_) { :week } else { :month }
}

// Whether `to` is a day of the new part, in the same period as a meeting that was on `day`.
spec fn is_near(day: Day, unit: Unit, part: Part, to: Day) -> Bool {
  to >= part.first and period_for(unit, part).holds_both(day, to)
}

// Whether the meeting on `from` lost its date, and its exception is now on the new meeting near it.
spec fn is_handed(before: Meetings, after: Meetings, part: Part, from: Day, to: Day) -> Bool {
  was = before.get(from) else return false
  from >= part.first
    and not after.has(from)
    and not before.has(to)
    and is_near(from, was.unit, part, to)
    and was.exception is not none
    and after.get(to)?.exception == was.exception
}

// Whether the meeting on `from` was going ahead, and the change gave it the new date `to`.
pub spec fn is_rescheduled(
  before: Meetings,
  after: Meetings,
  part: Part,
  from: Day,
  to: Day,
) -> Bool {
  was = before.get(from) else return false
  not was.is_canceled()
    and not after.has(from)
    and after.has(to)
    and not before.has(to)
    and is_near(from, was.unit, part, to)
}

// Whether `to` is the new date of a meeting that was back on.
pub spec fn is_back_on(
  before: Meetings,
  after: Meetings,
  part: Part,
  ever_canceled: CanceledDays,
  to: Day,
) -> Bool {
  opaque

  any from: Day {
    ever_canceled.includes(from) and is_rescheduled(before, after, part, from, to)
  }
}

// Whether the days that were ever canceled have gained just those that are canceled now, and the
// new dates of meetings that are back on.
pub spec fn is_recorded(
  before: Meetings,
  after: Meetings,
  part: Part,
  had: CanceledDays,
  recorded: CanceledDays,
) -> Bool {
  every day: Day {
    recorded.reaches(day) == had.reaches(day)
      and recorded.includes(day)
        == (had.includes(day)
          or (after.get(day) is some(now) and now.is_canceled())
          or is_back_on(before, after, part, had, day))
  }
}

// Whether this is a cancellation that's in effect again, on the new meeting near it.
spec fn Stranded.is_revived(self, before: Meetings, after: Meetings, part: Part, to: Day) -> Bool {
  @exception.change is :canceled
    and not before.has(to)
    and is_near(@day, @unit, part, to)
    and after.get(to)?.exception == @exception
}

// Whether a meeting's exception had to be stranded, and for the reason that's given. If it has a
// counterpart, that was there before, or has the exception of an earlier meeting.
spec fn Stranded.is_justified(self, before: Meetings, after: Meetings, part: Part) -> Bool {
  opaque

  @came_from(before)
    and @day >= part.first
    and not after.has(@day)
    and is_right_reason(@reason, after, part, @day, @unit)
    and every to, _ in after {
      if is_near(@day, @unit, part, to) and not before.has(to) {
        any from: Day { from < @day and is_handed(before, after, part, from, to) }
      }
    }
}

spec fn is_right_reason(reason: Reason, after: Meetings, part: Part, day: Day, unit: Unit) -> Bool {
  if any to, _ in after { is_near(day, unit, part, to) } {
    reason is :taken
  } else {
    reason == :no_counterpart(period_for(unit, part))
  }
}

// Whether an exception that was already stranded has to stay so. A cancellation does if each new
// meeting near it has an exception, or is back on.
spec fn Stranded.must_wait(
  self,
  before: Meetings,
  after: Meetings,
  part: Part,
  ever_canceled: CanceledDays,
) -> Bool {
  @exception.change is not :canceled or every to, now in after {
    if is_near(@day, @unit, part, to) and not before.has(to) {
      now.exception is not none or is_back_on(before, after, part, ever_canceled, to)
    }
  }
}

// Whether no earlier meeting's cancellation is waiting for the meeting on `to`.
spec fn Stranded.is_first_for(self, listed: [Stranded], part: Part, to: Day) -> Bool {
  every other in listed {
    if other.exception.change is :canceled and is_near(other.day, other.unit, part, to) {
      @day <= other.day
    }
  }
}

// How one that stays stranded is listed. A cancellation has to say if it now has a counterpart.
// A move that said that its meeting was missing has to say if a counterpart has been added.
spec fn Stranded.restated(self, before: Meetings, after: Meetings, part: Part) -> Stranded {
  has_counterpart = any to, _ in after { is_near(@day, @unit, part, to) }
  gains_counterpart = any to, _ in after { is_near(@day, @unit, part, to) and not before.has(to) }
  if @exception.change is :canceled and has_counterpart {
    Stranded { ..self, reason: :taken }
  } else if @reason is :no_counterpart(_) | :series_ended and gains_counterpart {
    Stranded { ..self, reason: :came_back }
  } else {
    self
  }
}

// What the second try for stranded exceptions does to `carried`, the meetings of the first.
pub spec fn is_retried(
  before: Meetings,
  carried: Meetings,
  after: Meetings,
  part: Part,
  ever_canceled: CanceledDays,
  listed: [Stranded],
  left: [Stranded],
) -> Bool {
  (every each in left {
    any was in listed {
      each == was.restated(before, after, part)
        and was.must_wait(before, after, part, ever_canceled)
    }
  })
    and (every to: Day {
      if is_back_on(before, carried, part, ever_canceled, to) { after.get(to) == carried.get(to) }
    })
    and (every each in listed {
      left.has(each.restated(before, after, part))
        or any to: Day { each.is_revived(before, after, part, to) }
    })
    and every to: Day {
      after.get(to) == carried.get(to) or any each in listed {
        each.is_revived(before, after, part, to) and each.is_first_for(listed, part, to)
      }
    }
}

spec fn Cause.before(self) -> Meetings {
  match self {
    :change(before) => before
    :extension(before) => before
  }
}

// Whether the edit could have left these meetings. Only a change takes any away, and only from the
// days of its part. An extension adds its part after them all.
pub spec fn Cause.fits(self, after: Meetings, part: Part) -> Bool {
  ends_with_part(after, part) and is_ascending(@before().keys()) and every day, _ in @before() {
    if day < part.first { after.has(day) } else { self is :change(_) and day <= part.last }
  }
}

// Whether the part names every meeting from its first day on.
pub spec fn ends_with_part(after: Meetings, part: Part) -> Bool {
  every day, _ in after { day < part.first or part.names(day) }
}

// Whether the meeting that it names had this exception.
pub spec fn Stranded.came_from(self, meetings: Meetings) -> Bool {
  meetings.get(@day) == Meeting { day: @day, unit: @unit, exception: @exception }
}

pub spec fn are_ascending(meetings: [Meeting]) -> Bool {
  every j in 0..meetings.size {
    every i in 0..j { meetings[i].day < meetings[j].day }
  }
}

pub spec fn are_by_day(stranded: [Stranded]) -> Bool {
  every j in 0..stranded.size {
    every i in 0..j { stranded[i].day <= stranded[j].day }
  }
}

pub spec fn times_in(meetings: [Meeting], exception: Exception) -> Int {
  meetings.count(meeting => meeting.exception == exception)
}

pub spec fn times_attached(meetings: Meetings, exception: Exception) -> Int {
  meetings.values().count(meeting => meeting.exception == exception)
}

pub spec fn times_listed(stranded: [Stranded], exception: Exception) -> Int {
  stranded.count(each => each.exception == exception)
}

// Whether the meetings are the same, except that some which had no exception may now have one.
pub spec fn only_gains_exceptions(before: Meetings, after: Meetings) -> Bool {
  every day: Day {
    match (before.get(day), after.get(day)) {
      (none, none) => true
      (some(was), some(now)) => now == was or was == Meeting { ..now, exception: none }
      else => false
    }
  }
}
