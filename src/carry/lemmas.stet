// Steps for the proofs about exceptions. None of this runs, and no claim's meaning depends on it.
part of carry

proof fn retry_spares_back_on(
  before: Meetings,
  carried: Meetings,
  after: Meetings,
  part: Part,
  ever_canceled: CanceledDays,
  newly: [Stranded],
) {
  require is_carried_over(before, carried, part, CanceledDays.new(), [], newly)
  require only_gains_exceptions(carried, after)
  require every day: Day {
    if before.has(day) or is_back_on(before, carried, part, ever_canceled, day) {
      after.get(day) == carried.get(day)
    }
  }

  claim spares_back_on(before, after, part, ever_canceled)

  gains_undo_nothing(before, carried, after, part)
}

// `part` starts at the first meeting that an extension adds, and `start` is its first day.
pub proof fn retry_completes_extension(
  before: Meetings,
  added: Meetings,
  after: Meetings,
  part: Part,
  start: Day,
  ever_canceled: CanceledDays,
  listed: [Stranded],
  left: [Stranded],
) {
  require start <= part.first
  require every day, was in before { day < start and after.get(day) == was }
  require every day, now in added {
    before.has(day) or (day >= part.first and now.exception is none)
  }

  require is_retried(before, added, after, part, ever_canceled, listed, left)
  require only_gains_exceptions(added, after) and ends_with_part(after, part)
  claim is_extended(before, after, Part { ..part, first: start }, listed, left)

  spec extension = Part { ..part, first: start }
  prove every day: Day, unit: Unit, to: Day {
    if after.has(to) {
      is_near(day, unit, part, to) == is_near(day, unit, extension, to)
    }
  }

  prove every each: Stranded {
    each.restated(before, after, part) == each.restated(before, after, extension)
  }

  // No meeting has a new date, so the record doesn't matter.
  prove every each: Stranded {
    if each.must_wait(before, after, part, ever_canceled) {
      each.must_wait(before, after, extension, CanceledDays.new())
    }
  }

  prove is_carried_over(before, after, extension, CanceledDays.new(), listed, left)
  prove is_carried_over(before, after, part, ever_canceled, listed, left)
  carry_prevents_harm(before, after, part, ever_canceled, listed, left)
}

// Attaching more exceptions leaves the reasons for the earlier decisions as they were.
proof fn gains_undo_nothing(before: Meetings, so_far: Meetings, after: Meetings, part: Part) {
  require only_gains_exceptions(so_far, after)
  claim every from: Day, to: Day {
    if is_handed(before, so_far, part, from, to) { is_handed(before, after, part, from, to) }
  }

  claim every from: Day, to: Day {
    is_rescheduled(before, so_far, part, from, to) == is_rescheduled(before, after, part, from, to)
  }

  claim every record: CanceledDays, to: Day {
    is_back_on(before, so_far, part, record, to) == is_back_on(before, after, part, record, to)
  }

  claim every each: Stranded, record: CanceledDays {
    if each.must_wait(before, so_far, part, record) { each.must_wait(before, after, part, record) }
  }

  claim every each: Stranded, to: Day {
    if each.is_revived(before, so_far, part, to) { each.is_revived(before, after, part, to) }
  }

  claim every each: Stranded {
    each.restated(before, so_far, part) == each.restated(before, after, part)
  }

  claim every each: Stranded {
    if each.is_justified(before, so_far, part) { each.is_justified(before, after, part) }
  }
}

proof fn carry_prevents_harm(
  before: Meetings,
  after: Meetings,
  part: Part,
  ever_canceled: CanceledDays,
  listed: [Stranded],
  stranded: [Stranded],
) {
  require is_carried_over(before, after, part, ever_canceled, listed, stranded)
  require ends_with_part(after, part)
  claim none_returns_unannounced(before, after, part, listed, stranded)
  claim none_is_called_missing(before, after, part, stranded)

  has_one_counterpart(after, part)
}

proof fn has_one_counterpart(after: Meetings, part: Part) {
  require ends_with_part(after, part)
  claim every day: Day, unit: Unit, one: Day, other: Day {
    if after.has(one)
        and after.has(other)
        and is_near(day, unit, part, one)
        and is_near(day, unit, part, other) {
      one == other
    }
  } by {
    meets_once(day, unit, part, one, other)
  }
}

// No pattern meets twice in the period where a counterpart is looked for.
proof fn meets_once(day: Day, unit: Unit, part: Part, one: Day, other: Day) {
  require part.names(one) and is_near(day, unit, part, one)
  require part.names(other) and is_near(day, unit, part, other)
  claim one == other

  days.place_in_month(days.date(one).year_month(), other)
  days.place_in_month(days.date(other).year_month(), one)
}
