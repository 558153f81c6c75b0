// The edits that leave the series' first and last days alone, and the helpers that edits share.
part of series

fn Series.cancel(edit self, day: Day) {
  meeting = @meeting_on(day)
  if meeting.is_canceled() { return }
  @ever_canceled.add(day)
  @meetings[day] = Meeting { ..meeting, exception: Exception { made_for: day, change: :canceled } }
}

fn Series.move(edit self, day: Day, to: Day) {
  meeting = @meeting_on(day)
  if meeting.is_canceled() { fail Refusal.is_canceled(day) }
  @meetings[day] = Meeting {
    ..meeting,
    exception: Exception { made_for: day, change: :moved_to(to) },
  }
}

fn Series.restore(edit self, day: Day) {
  meeting = @meeting_on(day)
  if meeting.exception is none { fail Refusal.no_exception(day) }
  @meetings[day] = Meeting { ..meeting, exception: none }
}

// Makes the meeting the first of its part. It already is if a part starts on its day.
fn Series.split(edit self, day: Day) {
  claim succeeds == (old @meetings).has(day)
  claim if succeeds {
    any part in @parts { part.first == day }
  }

  claim identical(self, Series { ..old self, parts: @parts })
  claim every other: Day { @leads_to(other) == (old self).leads_to(other) }
  claim every other: Day, rule: Rule {
    follows(@parts, other, rule) == follows(old @parts, other, rule)
  }

  _ = @meeting_on(day)
  at = @find_part(day)
  if @parts[at].first == day { return }
  (earlier, later) = @parts[at].split(day)
  @parts[at] = earlier
  @parts.insert(at + 1, later)
}

fn Series.change(edit self, scope: Scope, pattern: Pattern) {
  claim if fails { identical(self, old self) }
  claim if fails { @span.start == @span.end or may_refuse(@meetings, scope) }
  claim if succeeds { @is_change_of(old self, scope, pattern) }
  claim if succeeds and @parts.last() is some(part) {
    carry.is_recorded(old @meetings, @meetings, part, old @ever_canceled, @ever_canceled)
  }

  claim keeps_earlier(old @meetings, @meetings, scope)
  claim keeps_moved_ahead(old @meetings, @meetings, scope)
  claim every each: Exception { @times_kept(each) == (old self).times_kept(each) }
  claim stays_canceled(old @meetings, @meetings)

  if @span.end == @span.start { fail Refusal.no_days_left }
  part = Part { pattern, first: @start_of(scope, pattern.rule.unit()), last: @span.end - 1 }
  var after = @meetings_before(part.first)
  add_meetings(edit after, part, @grids)
  newly_stranded = carry.carry_over(@meetings_from(part.first), @meetings, edit after, part)
  @protect_earlier(scope, newly_stranded)
  @stranded = carry.complete_change(
    @meetings,
    edit after,
    part,
    @stranded,
    newly_stranded,
    edit @ever_canceled,
  )

  proof parts_survive_change(@meetings, @parts, @span, after, part)
  @meetings = after
  @parts = parts_before(@parts, part.first) + [part]
  if edit @cutoff is some(cutoff) { cutoff.resumes_with = none }
}

fn Series.meeting_on(self, day: Day) -> Meeting {
  @meetings.get(day) else fail Refusal.no_meeting(day)
}

// Returns the position of the part that one of the series' days is in.
fn Series.find_part(self, day: Day) -> Int { @parts.partition_point(part => part.first <= day) - 1 }

// Returns the first day that an edit replaces. An edit from a meeting takes in the rest of that
// meeting's week or month, since its counterpart may come sooner, but stops at the meeting before.
fn Series.start_of(self, scope: Scope, unit: Unit) -> Day {
  claim succeeds == (scope is not :from(_) or (scope is :from(named) and @meetings.has(named)))
  claim if succeeds { @begins(scope, unit, result) }
  claim if succeeds { result == @span.start or @span.has(result) }
  claim if succeeds and scope is :from(named) {
    result <= named and every day, _ in @meetings { day < result or day >= named }
  }

  :from(day) = scope else return @span.start
  earliest = max(unit.around(@meeting_on(day).day).start, @span.start)
  var start = day
  while start > earliest and not @meetings.has(start - 1) { start -= 1 }
  start
}

// A meeting that was moved ahead of the one that an edit starts from counts as an earlier one, so
// the edit mustn't take it off the calendar.
fn Series.protect_earlier(self, scope: Scope, stranded: [Stranded]) {
  claim if fails {
    scope is :from(named)
      and if @meetings.get(named) is some(first) {
        any each in stranded {
          each.exception.change is :moved_to(to) and to < named and to < first.actual_day()
        }
      }
  }

  claim if succeeds and scope is :from(named) and @meetings.get(named) is some(first) {
    every each: Exception {
      if each.change is :moved_to(to) and to < named and to < first.actual_day() {
        times_listed(stranded, each) == 0
      }
    }
  }

  :from(day) = scope else return
  first_affected = min(day, @meeting_on(day).actual_day())
  for each in stranded {
    if each.exception.change is :moved_to(to) and to < first_affected {
      fail Refusal.strands_earlier(each.day, to)
    }
  }
}

fn Series.meetings_before(self, start: Day) -> Meetings {
  claim every day: Day {
    result.get(day) == if day < start { @meetings.get(day) } else { none }
  }

  claim is_ascending(result.keys())

  var kept = copy @meetings
  kept.retain((day, _) => day < start)
  kept
}

fn Series.meetings_from(self, start: Day) -> List<Meeting> {
  claim every meeting in result {
    meeting.day >= start and @meetings.get(meeting.day) == meeting
  }

  claim carry.are_ascending(result)
  claim every day, meeting in @meetings { day < start or result.has(meeting) }
  claim every each: Exception {
    times_attached(@meetings_before(start), each) + times_in(result, each)
      == times_attached(@meetings, each)
  }

  @meetings.values().filter(meeting => meeting.day >= start)
}

fn parts_before(parts: [Part], start: Day) -> List<Part> {
  claim every day: Day {
    (any part in result { part.names(day) })
      == (day < start and any part in parts { part.names(day) })
  }

  parts
    .filter(part => part.first < start)
    .map(part => Part { ..part, last: min(part.last, start - 1) })
}

fn load_grids(first: Day, last: Day) -> List<Grid> {
  grid.load(days.date(first).year_month(), days.date(last).year_month())
}

fn add_meetings(edit meetings: Meetings, part: Part, grids: [Grid]) {
  proved require every day, _ in meetings { day < part.first }
  proved require are_in_order(grids) and has_months_of(grids, part)
  claim if is_ascending((old meetings).keys()) { is_ascending(meetings.keys()) }
  claim every each: Exception {
    times_attached(meetings, each) == times_attached(old meetings, each)
  }

  claim every day: Day {
    meetings.get(day)
      == if part.names(day) {
        Meeting { day, unit: part.pattern.rule.unit() }
      } else {
        (old meetings).get(day)
      }
  }

  named = part.days(grids)
  for at, day in named {
    invariant meetings.keys() == (old meetings).keys() + named[..at]
    invariant every other: Day {
      meetings.get(other)
        == if named[..at].has(other) {
          Meeting { day: other, unit: part.pattern.rule.unit() }
        } else {
          (old meetings).get(other)
        }
    }

    invariant every other, meeting in meetings { other < part.first or meeting.exception is none }
    invariant every each: Exception {
      times_attached(meetings, each) == times_attached(old meetings, each)
    }

    meetings[day] = Meeting { day, unit: part.pattern.rule.unit() }
  }
}
