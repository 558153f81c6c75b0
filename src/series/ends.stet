// The edits that move the series' last day, which are early ends and extensions.
part of series

// What a series remembers of the days that early ends took off it. Those days are also on record in
// `ever_canceled`, which keeps them after an extension has brought them back.
type Cutoff {
  furthest_end: Int,  // The latest that the span has ever ended.

  // An early end may cut off the whole part of the meeting that it names. The next extension then
  // starts a new part with this, its pattern, unless a change comes first. The span ends within
  // that meeting's week or month, so an interval keeps its rhythm.
  resumes_with: Pattern? = none,
}

// Cancels meetings by ending the series before them. That takes the rest of the first one's week or
// month too, whichever its own pattern repeats by. Only an extension can bring those days back, and
// they go on record so that it announces their meetings.
fn Series.end(edit self, scope: Scope) {
  claim if fails { identical(self, old self) and may_refuse(@meetings, scope) }
  claim if succeeds { @is_cut_short() and (old self).ends(scope, @span.end) }
  claim if succeeds { @is_all_canceled() == (scope is :all) }
  claim if succeeds and scope is :from(named) { @follows_part_of(old self, named) }
  claim if succeeds {
    lists_the_rest(old @meetings, @span.end, old @stranded, @stranded)
  }

  claim if succeeds {
    every day: Day {
      @ever_canceled.includes(day)
        == ((old @ever_canceled).includes(day)
          or (day >= @span.end and @ever_canceled.reaches(day)))
    }
  }

  claim if succeeds {
    every day: Day {
      @ever_canceled.reaches(day)
        == ((old @ever_canceled).reaches(day)
          or day < @span.end
          or any _, was in old @meetings { was.day >= @span.end and is_by_period_end(was, day) })
    }
  }

  claim keeps_earlier(old @meetings, @meetings, scope)
  claim keeps_moved_ahead(old @meetings, @meetings, scope)
  claim every each: Exception { @times_kept(each) == (old self).times_kept(each) }
  claim stays_canceled(old @meetings, @meetings)

  start = match scope {
    :all => @span.start
    :from(day) => @start_of(scope, @meeting_on(day).unit)
  }

  dropped = @meetings_from(start)
  newly_stranded = carry.strand_all(dropped)
  @protect_earlier(scope, newly_stranded)
  cutoff = Cutoff {
    furthest_end: @cutoff?.furthest_end else @span.end,
    resumes_with: @pattern_cut_off(scope, start),
  }

  @stranded = carry.merge(@stranded, newly_stranded)

  // These keep the proofs quick.
  proof end_lists_the_rest(@meetings, dropped, start, old @stranded, newly_stranded, @stranded)
  proof names_survive_end(@meetings, @parts, @meetings_before(start), start)
  proof order_survives_end(@parts, @span, start)
  proof last_part_survives_end(@parts, @span, start)
  proof pattern.may_start_on(start)
  @meetings = @meetings_before(start)
  @parts = parts_before(@parts, start)
  @span.end = start
  @cutoff = cutoff
  @ever_canceled.add_stretch(Span { start, end: end_of_periods(dropped, at_least: start) })
}

// Returns the pattern of the scope's first meeting, if ending at `end` leaves none of its part.
fn Series.pattern_cut_off(self, scope: Scope, end: Day) -> Pattern? {
  proved require scope is not :from(_) or (scope is :from(named) and @meetings.has(named))
  claim if scope is :from(named) {
    every part in @parts {
      if part.names(named) {
        result == if part.first >= end { part.pattern } else { none }
      }
    }
  } else {
    result is none
  }

  :from(day) = scope else return none
  part = @parts[@find_part(day)]
  if part.first >= end { part.pattern } else { none }
}

// Returns where the meetings' weeks and months are all over, so that no later day could be a
// counterpart of theirs. A monthly meeting's week counts too, as the pattern may become weekly.
fn end_of_periods(meetings: [Meeting], at_least: Int) -> Int {
  claim every day: Day {
    (day < result) == (day < at_least or any meeting in meetings { is_by_period_end(meeting, day) })
  }

  claim every meeting in meetings {
    every day: Day {
      if shares_period(meeting, day) { day < result }
    }
  }

  var end = at_least
  for meeting in meetings {
    end = max(end, meeting.unit.around(meeting.day).end)
    end = max(end, Unit.week.around(meeting.day).end)
  }

  end
}

// Lets the last part run on until `last`, or else resumes the one that an early end cut off.
fn Series.extend(edit self, last: Day) {
  claim if fails or last == old @span.end - 1 { identical(self, old self) }
  claim if fails Refusal.all_canceled { @is_all_canceled() }
  claim (fails Refusal) == ((old self).is_all_canceled() or last < old @span.end - 1)
  claim if succeeds and last >= old @span.end { @is_extension_of(old self, last) }
  claim @furthest_end() == max((old self).furthest_end(), @span.end)
  claim @keeps_days_of(old self)
  claim every day: Day { @leads_to(day) == (old self).leads_to(day) }
  claim @revives_since(old self)
  claim every each: Exception { @times_kept(each) == (old self).times_kept(each) }
  claim if (old @stranded).is_empty() {
    @stranded.is_empty()
      and every day, now in @meetings { day < old @span.end or now.exception is none }
  }

  claim every day: Day {
    @ever_canceled.reaches(day) == (old @ever_canceled).reaches(day)
      and @ever_canceled.includes(day)
        == ((old @ever_canceled).includes(day)
          or (@meetings.get(day) is some(now) and now.is_canceled()))
  }

  if @refusal_to_extend(last) is some(refusal) { fail refusal }
  if last == @span.end - 1 { return }

  start: Day = @span.end
  grids = load_grids(start, last)
  final = lengthen(edit @parts, @cutoff?.resumes_with, start, last)
  @stranded = run_on(edit @meetings, edit @ever_canceled, @stranded, final, start, grids)
  grid.replace_from(edit @grids, days.date(start).year_month(), grids)
  @span.end = last + 1
  @cutoff = @cutoff?.left_by_extension(last)
}

fn Series.refusal_to_extend(self, last: Day) -> Refusal? {
  if @parts.is_empty() and @cutoff?.resumes_with is none { return :all_canceled }
  if last < @span.end - 1 { :runs_longer(@span.end - 1) } else { none }
}

// Gives the days from `start` to `last` to the last part, or to a new one if there's a pattern to
// resume. Returns that part.
fn lengthen(edit parts: List<Part>, resumes_with: Pattern?, start: Day, last: Day) -> Part {
  final = match resumes_with {
    some(pattern) => Part { pattern, first: start, last }
    none => Part { ..parts.remove(parts.size - 1), last }
  }

  parts.push(final)
  final
}

// Returns what's still cut off once the series has been extended until `last`.
fn Cutoff.left_by_extension(self, last: Day) -> Cutoff? {
  if last + 1 < @furthest_end { Cutoff { furthest_end: @furthest_end } } else { none }
}

// Adds the part's meetings from `start` on, and gives them the stranded cancellations of their
// weeks or months. Returns all that's still stranded.
fn run_on(
  edit meetings: Meetings,
  edit ever_canceled: CanceledDays,
  stranded: [Stranded],
  part: Part,
  start: Day,
  grids: [Grid],
) -> List<Stranded> {
  proved require part.first <= start and every day, _ in meetings { day < start }
  proved require are_in_order(grids) and has_months_of(grids, Part { ..part, first: start })
  proved require is_ascending(meetings.keys()) and carry.are_by_day(stranded)
  claim every day: Day {
    if day < start {
      meetings.get(day) == (old meetings).get(day)
    } else if meetings.get(day) is some(now) {
      part.names(day) and now.day == day and now.unit == part.pattern.rule.unit()
    } else {
      not part.names(day)
    }
  }

  claim every day: Day {
    ever_canceled.reaches(day) == (old ever_canceled).reaches(day)
      and ever_canceled.includes(day)
        == ((old ever_canceled).includes(day)
          or (day >= start and meetings.get(day) is some(now) and now.is_canceled()))
  }

  claim is_ascending(meetings.keys()) and carry.are_by_day(result)
  claim carry.is_extended(old meetings, meetings, Part { ..part, first: start }, stranded, result)
  claim every each: Exception {
    times_attached(meetings, each) + times_listed(result, each)
      == times_attached(old meetings, each) + times_listed(stranded, each)
  }

  claim if stranded.is_empty() {
    result.is_empty() and every day, now in meetings { day < start or now.exception is none }
  }

  first = part.days(grids).first_where(day => day >= start) else return stranded
  rest = part.rest_from(first)
  add_meetings(edit meetings, rest, grids)
  spec added = meetings
  left = carry.settle(
    :extension(proof_only(old meetings)),
    edit meetings,
    rest,
    stranded,
    edit ever_canceled,
  )
  proof carry.retry_completes_extension(
    old meetings,
    added,
    meetings,
    rest,
    start,
    old ever_canceled,
    stranded,
    left,
  )
  left
}
