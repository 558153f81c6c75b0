// The terms that the claims about a series use. None of this runs.
part of series

pub spec fn are_named_by(meetings: Meetings, parts: [Part]) -> Bool {
  (every day, _ in meetings {
    any part in parts { part.names(day) }
  })
    and every part in parts {
      every day: Day {
        if part.names(day) { meetings.get(day)?.unit == part.pattern.rule.unit() }
      }
    }
}

// Whether the parts are inside the span and in order, and don't overlap.
spec fn lie_within(parts: [Part], span: Span) -> Bool {
  (every part in parts { span.start <= part.first <= part.last < span.end })
    and every j in 0..parts.size {
      every i in 0..j { parts[i].last < parts[j].first }
    }
}

// Whether each of the span's days is inside a part.
spec fn fill(parts: [Part], span: Span) -> Bool {
  every day: Int {
    if span.has(day) {
      any part in parts { part.first <= day <= part.last }
    }
  }
}

spec fn has_months_of(grids: [Grid], part: Part) -> Bool {
  every day: Day {
    if part.first <= day <= part.last { has_month_of(grids, day) }
  }
}

// The latest that the span has ever ended.
spec fn Series.furthest_end(self) -> Int { @cutoff?.furthest_end else @span.end }

// The pattern of the new part that the next extension starts, if it starts one.
spec fn Series.resumes_with(self) -> Pattern? { @cutoff?.resumes_with }

// Whether the series is as a plan's first line leaves it, if that describes this part.
spec fn Series.is_unedited(self, part: Part) -> Bool {
  @parts == [part]
    and @span == Span { start: part.first, end: part.last + 1 }
    and (every _, meeting in @meetings { meeting.exception is none })
    and @stranded.is_empty()
    and (every day: Day {
      not @ever_canceled.includes(day) and not @ever_canceled.reaches(day)
    })
    and not @is_cut_short()
    and @resumes_with() is none
}

spec fn Series.is_all_canceled(self) -> Bool {
  @span.start == @span.end and @resumes_with() is none
}

spec fn Series.times_kept(self, exception: Exception) -> Int {
  times_attached(@meetings, exception) + times_listed(@stranded, exception)
}

spec fn stays_canceled(before: Meetings, after: Meetings) -> Bool {
  every day, meeting in before {
    if meeting.is_canceled() and after.get(day) is some(now) { now.is_canceled() }
  }
}

spec fn allows(meeting: Meeting, request: Edit) -> Bool {
  match request {
    :move(_, _) => meeting.exception?.change != :canceled
    :restore(_) => meeting.exception is not none
    else => true
  }
}

// Whether the meeting is now as an edit to it alone should leave it.
spec fn is_edited(was: Meeting, request: Edit, now: Meeting?) -> Bool {
  exception: Exception? = match request {
    :cancel(_) if was.exception?.change == :canceled => was.exception
    :cancel(day) => Exception { made_for: day, change: :canceled }
    :move(day, to) => Exception { made_for: day, change: :moved_to(to) }
    else => none
  }

  now == Meeting { ..was, exception }
}

spec fn follows(parts: [Part], day: Day, rule: Rule) -> Bool {
  any part in parts { part.pattern.rule == rule and part.covers(day) }
}

// All that a change promises about its new part.
spec fn Series.is_change_of(self, before: Series, scope: Scope, pattern: Pattern) -> Bool {
  part = @parts.last() else return false
  (was, listed, on_record) = (before.meetings, before.stranded, before.ever_canceled)

  // The new pattern runs from where the scope begins to the end of the series, and extensions go on
  // with it.
  is_in_force = part.pattern == pattern
    and before.begins(scope, pattern.rule.unit(), part.first)
    and part.last == @span.end - 1
    and @goes_on_as(part)
    and @resumes_with() is none

  // An exception goes to its meeting's counterpart and nowhere else, and is only stranded if that's
  // missing or taken. Once its counterpart is added, the list no longer says that it's missing.
  places_exceptions = is_carried_over(was, @meetings, part, on_record, listed, @stranded)
    and carry.none_is_called_missing(was, @meetings, part, @stranded)

  // A canceled meeting doesn't come back on its counterpart's date, unless its cancellation is
  // listed as stranded.
  announces_returns = none_returns_unannounced(was, @meetings, part, listed, @stranded)

  // A meeting that's back on keeps its mark on a new date, and no stranded cancellation cancels it.
  keeps_back_on = carry.spares_back_on(was, @meetings, part, on_record)
    and every from: Day, to: Day {
      if on_record.includes(from) and is_rescheduled(was, @meetings, part, from, to) {
        @ever_canceled.includes(to)
      }
    }

  is_in_force and places_exceptions and announces_returns and keeps_back_on
}

// Whether `start` is the first day that an edit with this scope replaces. That's as far back in the
// named meeting's week or month as it can be without reaching another meeting.
spec fn Series.begins(self, scope: Scope, unit: Unit, start: Int) -> Bool {
  :from(named) = scope else return start == @span.start
  @span.start <= start <= named and every day: Day {
    if @span.start <= day <= named {
      (start <= day)
        == (unit.holds_both(named, day)
          and every other, _ in @meetings { not (day <= other < named) })
    }
  }
}

// Whether the scope names no meeting, or has one in it that was moved ahead of its first.
spec fn may_refuse(meetings: Meetings, scope: Scope) -> Bool {
  :from(named) = scope else return false
  first = meetings.get(named) else return true
  any day, meeting in meetings {
    day > named and meeting.actual_day() < named and meeting.actual_day() < first.actual_day()
  }
}

// Whether nothing was changed, removed or added, up to the last meeting before the scope.
spec fn keeps_earlier(before: Meetings, after: Meetings, scope: Scope) -> Bool {
  :from(named) = scope else return true
  every earlier, _ in before {
    every day: Day {
      if day <= earlier < named { after.get(day) == before.get(day) }
    }
  }
}

// Whether just the same moves are in effect, of those to a day ahead of the scope's first meeting.
spec fn keeps_moved_ahead(before: Meetings, after: Meetings, scope: Scope) -> Bool {
  :from(named) = scope else return true
  first = before.get(named) else return true
  every each: Exception {
    if each.change is :moved_to(to) and to < named and to < first.actual_day() {
      times_attached(after, each) == times_attached(before, each)
    }
  }
}

spec fn Series.ends(self, scope: Scope, end: Int) -> Bool {
  :from(named) = scope else return end == @span.start
  @meetings.get(named) is some(first) and @begins(scope, first.unit, end)
}

// Whether the stranded list has gained the exceptions of the meetings from `end` on, and no others.
spec fn lists_the_rest(
  before: Meetings,
  end: Int,
  listed: [Stranded],
  stranded: [Stranded],
) -> Bool {
  (every each in listed { stranded.has(each) })
    and (every each in stranded { listed.has(each) or is_cut_off(each, before, end) })
    and every day, was in before {
      day < end
        or was.exception is none
        or any each in stranded { each.day == day and is_cut_off(each, before, end) }
    }
}

spec fn is_cut_off(stranded: Stranded, before: Meetings, end: Int) -> Bool {
  stranded.came_from(before) and stranded.day >= end and stranded.reason is :series_ended
}

// Whether some pattern could give the meeting a counterpart on this day.
spec fn shares_period(meeting: Meeting, day: Day) -> Bool {
  meeting.unit.holds_both(meeting.day, day) or Unit.week.holds_both(meeting.day, day)
}

// Whether the day comes before the meeting's week or month is over.
spec fn is_by_period_end(meeting: Meeting, day: Day) -> Bool {
  day < meeting.unit.around(meeting.day).end or day < Unit.week.around(meeting.day).end
}

// Whether extensions would go on as the part that had this meeting, and in a new part just if that
// one is gone.
spec fn Series.follows_part_of(self, before: Series, named: Day) -> Bool {
  every part in before.parts {
    if part.names(named) {
      @goes_on_as(part)
        and @last_part_until(named)?.pattern == part.pattern
        and (@resumes_with() is none) == (part.first < @span.end)
    }
  }
}

// Whether the series has a meeting on this day, or would if it were extended that far.
spec fn Series.leads_to(self, day: Day) -> Bool {
  if day < @span.end { return @meetings.has(day) }
  @last_part_until(day) is some(part) and part.names(day)
}

// The last part that an extension to this day would leave, or none if there's nothing to extend.
spec fn Series.last_part_until(self, last: Day) -> Part? {
  pattern = @resumes_with() else return Part { ..try @parts.last(), last }
  Part { pattern, first: try Day.of(@span.end), last }
}

// Whether extensions would add just the meetings that this part would have if it ran on.
spec fn Series.goes_on_as(self, part: Part) -> Bool {
  every day: Day {
    if day >= @span.end { @leads_to(day) == part.leads_to(day) }
  }
}

spec fn Series.is_extension_of(self, before: Series, last: Day) -> Bool {
  final = before.last_part_until(last) else return false
  kept = before.parts.size - Int(before.resumes_with() is none)
  @span == Span { start: before.span.start, end: last + 1 }
    and @parts == before.parts[..kept] + [final]
    and @resumes_with() is none
}

spec fn Series.keeps_days_of(self, before: Series) -> Bool {
  every day: Day {
    if day < before.span.end {
      @meetings.get(day) == before.meetings.get(day)
        and @ever_canceled.includes(day) == before.ever_canceled.includes(day)
    }
  }
}

// Whether the rules for a change's new part hold of the days that have been added, if any.
spec fn Series.revives_since(self, before: Series) -> Bool {
  if @span.end == before.span.end { return true }
  first = Day.of(before.span.end) else return false
  final = @parts.last() else return false
  carry.is_extended(before.meetings, @meetings, Part { ..final, first }, before.stranded, @stranded)
}
