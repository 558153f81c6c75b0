// A series of meetings, and the edits that can be made to it.
import ./carry {
  Meetings, Stranded, is_carried_over, is_rescheduled, none_returns_unannounced, times_attached,
  times_in, times_listed,
}
import ./days { Day, Span, Unit, is_ascending }
import ./grid { Grid, are_in_order, has_month_of }
import ./meeting { Exception, Meeting }
import ./pattern { Part, Pattern, Rule }

pub type Series {
  grids: List<Grid>,
  pub readonly span: Span,
  furthest_end: Int,  // The latest that the span has ever ended.
  pub readonly parts: List<Part>,
  pub readonly meetings: Meetings,
  pub readonly stranded: List<Stranded> = [],

  // Each usual day whose meeting has been canceled at some point, perhaps under an earlier date.
  // If such a day has a meeting again, by whatever chain of edits, the report announces it.
  pub readonly ever_canceled: Set<Day> = Set(),

  // Early ends have canceled the days from the span's end up to this one. Each of them joins
  // `ever_canceled` when an extension takes it in.
  canceled_end: Int,

  // An early end may cut off the whole part of the meeting that it names. The next extension then
  // starts a new part with this, its pattern. The span ends within that meeting's week or month, so
  // an interval keeps its rhythm.
  resumes_with: Pattern? = none,
}
  claim @span.start <= @span.end <= @furthest_end and @span.start < @furthest_end
  claim every day, meeting in @meetings { meeting.day == day and @span.has(day) }
  claim every day, meeting in @meetings {
    if meeting.is_canceled() { @ever_canceled.has(day) }
  }

  // **The meetings are on all the days that the parts name, and on no others.**
  claim are_named_by(@meetings, @parts)
  claim is_ascending(@meetings.keys())
  claim carry.are_by_day(@stranded)
  claim lie_within(@parts, @span)
  claim fill(@parts, @span)
  claim are_in_order(@grids)
  claim every day: Day {
    if @span.has(day) { has_month_of(@grids, day) }
  }

pub spec fn are_named_by(meetings: Meetings, parts: [Part]) -> Bool {
  (every day, _ in meetings {
    any part in parts { part.names(day) }
  })
    and every part in parts {
      every day: Day {
        if part.names(day) { meetings.get(day)?.unit == part.pattern.rule.unit() }
      }
    }
}

// Whether the parts are inside the span and in order, and don't overlap.
spec fn lie_within(parts: [Part], span: Span) -> Bool {
  (every part in parts { span.start <= part.first <= part.last < span.end })
    and every j in 0..parts.size {
      every i in 0..j { parts[i].last < parts[j].first }
    }
}

// Whether each of the span's days is inside a part.
spec fn fill(parts: [Part], span: Span) -> Bool {
  every day: Int {
    if span.has(day) {
      any part in parts { part.first <= day <= part.last }
    }
  }
}

// An edit names a meeting by its usual day.
pub type Edit =
  | cancel(Day)
  | move(Day, to: Day)
  | restore(Day)
  | change(Scope, Pattern)
  | split(Day)
  | end(Scope)
  | extend(until: Day)

// The whole series, or one meeting and those after it.
pub type Scope = all | from(Day)

// Why an edit can't be made. A day with no label is a meeting's usual one.
pub type Refusal =
  | all_canceled
  | no_meeting(Day)
  | is_canceled(Day)
  | no_exception(Day)
  | strands_earlier(Day, moved_to: Day)
  | runs_longer(until: Day)

// The grids have to be those of the part's months. An extension loads any more that it needs.
pub fn Series.new(part: Part, take grids: List<Grid>) -> Series {
  require part.first <= part.last
  proved require are_in_order(grids) and has_months_of(grids, part)
  claim result.parts == [part] and result.span == Span { start: part.first, end: part.last + 1 }
  claim every _, meeting in result.meetings { meeting.exception is none }
  claim result.stranded.is_empty() and result.ever_canceled.is_empty() and not result.is_cut_short()
  claim result.is_unedited(part)

  var meetings: Meetings = Map()
  add_meetings(edit meetings, part, grids)
  span = Span { start: part.first, end: part.last + 1 }
  Series { grids, span, furthest_end: span.end, parts: [part], meetings, canceled_end: span.start }
}

// Whether an edit canceled all that came after the span.
pub fn Series.is_cut_short(self) -> Bool { @span.end < @furthest_end }

// Whether the series is as a plan's first line leaves it, if that describes this part.
spec fn Series.is_unedited(self, part: Part) -> Bool {
  @parts == [part]
    and @span == Span { start: part.first, end: part.last + 1 }
    and (every _, meeting in @meetings { meeting.exception is none })
    and @stranded.is_empty()
    and (every day: Day { not @has_canceled(day) })
    and not @is_cut_short()
    and @resumes_with is none
}

// Whether the day is on record as canceled, or will be as soon as it's inside the series again.
spec fn Series.has_canceled(self, day: Day) -> Bool {
  @ever_canceled.has(day) or @span.end <= day < @canceled_end
}

// Whether the series has a meeting on this day, or would if it were extended that far.
spec fn Series.leads_to(self, day: Day) -> Bool {
  if day < @span.end { return @meetings.has(day) }
  @last_part_until(day) is some(part) and part.names(day)
}

// The last part that an extension to this day would leave, or none if there's nothing to extend.
spec fn Series.last_part_until(self, last: Day) -> Part? {
  pattern = @resumes_with else return Part { ..try @parts.last(), last }
  Part { pattern, first: try Day.of(@span.end), last }
}

spec fn Series.is_all_canceled(self) -> Bool { @span.start == @span.end and @resumes_with is none }

// Whether extensions would add just the meetings that this part would have if it ran on.
spec fn Series.goes_on_as(self, part: Part) -> Bool {
  every day: Day {
    if day >= @span.end { @leads_to(day) == part.leads_to(day) }
  }
}

spec fn has_months_of(grids: [Grid], part: Part) -> Bool {
  every day: Day {
    if part.first <= day <= part.last { has_month_of(grids, day) }
  }
}

fn add_meetings(edit meetings: Meetings, part: Part, grids: [Grid]) {
  proved require every day, _ in meetings { day < part.first }
  proved require are_in_order(grids) and has_months_of(grids, part)
  claim if is_ascending((old meetings).keys()) { is_ascending(meetings.keys()) }
  claim every each: Exception {
    times_attached(meetings, each) == times_attached(old meetings, each)
  }

  claim every day: Day {
    meetings.get(day)
      == if part.names(day) {
        Meeting { day, unit: part.pattern.rule.unit() }
      } else {
        (old meetings).get(day)
      }
  }

  named = part.days(grids)
  for at, day in named {
    invariant meetings.keys() == (old meetings).keys() + named[..at]
    invariant every other: Day {
      meetings.get(other)
        == if named[..at].has(other) {
          Meeting { day: other, unit: part.pattern.rule.unit() }
        } else {
          (old meetings).get(other)
        }
    }

    invariant every other, meeting in meetings { other < part.first or meeting.exception is none }
    invariant every each: Exception {
      times_attached(meetings, each) == times_attached(old meetings, each)
    }

    meetings[day] = Meeting { day, unit: part.pattern.rule.unit() }
  }
}

pub fn Series.apply(edit self, request: Edit) {
  claim if fails { identical(self, old self) }

  // **An edit to later meetings never changes an earlier one.**
  claim if request is :change(scope, _) | :end(scope) {
    keeps_earlier(old @meetings, @meetings, scope)
      and keeps_moved_ahead(old @meetings, @meetings, scope)
  }

  // The new pattern runs from where the scope begins to the end of the series.
  claim if succeeds and request is :change(scope, pattern) {
    @parts.last() is some(part)
      and part.pattern == pattern
      and part.last == @span.end - 1
      and (old self).begins(scope, pattern.rule.unit(), part.first)
  }

  // Canceling later meetings ends the series where the scope begins, and only that or an extension
  // moves its ends.
  claim request is :end(_) | :extend(_)
    or (@span == old @span and @is_cut_short() == (old self).is_cut_short())
  claim if succeeds and request is :end(scope) {
    @is_cut_short() and @span.start == old @span.start and (old self).ends(scope, @span.end)
  }

  // Neither edit is refused without cause.
  claim if fails and request is :change(scope, _) | :end(scope) {
    (request is :change(_, _) and @span.start == @span.end) or may_refuse(@meetings, scope)
  }

  // An extension lets the last part run on to its date, or resumes one that was cut off whole. It's
  // refused just if that would shorten the series, or the series was ended by `cancel all`.
  claim if request is :extend(last) {
    (fails Refusal) == ((old self).is_all_canceled() or last < old @span.end - 1)
      and if succeeds and last >= old @span.end { @is_extension_of(old self, last) }
  }

  claim @is_all_canceled() == ((old self).is_all_canceled() or request is :end(:all))

  claim if request is :extend(last) and last == old @span.end - 1 { identical(self, old self) }
  claim @furthest_end == max(old @furthest_end, @span.end)

  // **An extension that reaches the meeting that an early end named has it again.** The latest
  // change or early end decides what extensions add, and no other edit does.
  claim if succeeds and request is :end(:from(named)) {
    @leads_to(named) and @follows_part_of(old self, named)
  }

  claim if succeeds and request is :change(_, _) and @parts.last() is some(part) {
    @goes_on_as(part) and @resumes_with is none
  }

  claim request is :change(_, _) | :end(_) | :extend(_) or @resumes_with == old @resumes_with
  claim request is :change(_, _) | :end(_)
    or every day: Day { @leads_to(day) == (old self).leads_to(day) }
  claim if (fails Refusal) and request is :extend(last) {
    every day: Day { day < @span.end or day > last or not @leads_to(day) }
  }

  // **Extending never changes or removes a meeting,** or its mark, and adds none among them.
  claim if request is :extend(_) { @keeps_days_of(old self) }

  // **A series that's only extended is as if its first line had the final date.**
  claim if succeeds and request is :extend(last) {
    every part: Part {
      if (old self).is_unedited(part) { @is_unedited(Part { ..part, last }) }
    }
  }

  // **Every exception is carried over or listed as stranded,** and none is copied or made up.
  claim if request is :change(_, _) | :split(_) | :end(_) | :extend(_) {
    every each: Exception { @times_kept(each) == (old self).times_kept(each) }
  }

  // It goes to its meeting's counterpart and nowhere else, and is only stranded if that's missing
  // or taken.
  claim if succeeds and request is :change(_, _) and @parts.last() is some(part) {
    is_carried_over(old @meetings, @meetings, part, old @ever_canceled, old @stranded, @stranded)
  }

  claim if succeeds and request is :end(_) {
    lists_the_rest(old @meetings, @span.end, old @stranded, @stranded)
  }

  // **A canceled meeting never comes back unannounced.** No canceled day is forgotten, one that
  // still has a meeting stays canceled until it's restored, and only an extension adds days.
  claim every day in old @ever_canceled { @ever_canceled.has(day) }
  claim request is :restore(_) or stays_canceled(old @meetings, @meetings)
  claim request is :extend(_) or @span.end <= old @span.end

  // Nor does it come back on its counterpart's date, unless its cancellation is listed as stranded.
  claim if succeeds and request is :change(_, _) and @parts.last() is some(part) {
    none_returns_unannounced(old @meetings, @meetings, part, old @stranded, @stranded)
  }

  // **Once an edit adds an exception's counterpart, the list no longer says that it's missing.**
  claim if succeeds and request is :change(_, _) and @parts.last() is some(part) {
    carry.none_is_called_missing(old @meetings, @meetings, part, @stranded)
  }

  // An extension treats what's stranded as a change does, for the days that it adds.
  claim if request is :extend(_) { @revives_since(old self) }

  // Once an early end has canceled a meeting, its date and any that a counterpart could be given by
  // an extension are announced for good.
  claim if request is :end(_) {
    every _, was in old @meetings {
      every day: Day {
        if was.day >= @span.end and day >= @span.end and shares_period(was, day) {
          @has_canceled(day)
        }
      }
    }
  }

  claim every day: Day {
    if (old self).has_canceled(day) { @has_canceled(day) }
  }

  // A meeting that's back on is still announced when a change gives it another date.
  claim if succeeds and request is :change(_, _) and @parts.last() is some(part) {
    every from: Day, to: Day {
      if (old @ever_canceled).has(from)
          and is_rescheduled(old @meetings, @meetings, part, from, to) {
        @ever_canceled.has(to)
      }
    }
  }

  // **A change never lets a stranded cancellation cancel a meeting that's back on.**
  claim if succeeds and request is :change(_, _) and @parts.last() is some(part) {
    carry.spares_back_on(old @meetings, @meetings, part, old @ever_canceled)
  }

  claim if succeeds and request is :end(:from(named)) { @span.end <= named }
  claim if succeeds and request is :end(:all) { @span.end == @span.start }

  // No day goes on record as canceled unless its meeting is, or was under its last date, or an
  // early end canceled it. That reaches no further than the week or month of a meeting that it cuts
  // off.
  claim @canceled_end == old @canceled_end
    or (request is :end(_) and any _, was in old @meetings {
      was.day >= @span.end and is_period_end(was, @canceled_end)
    })

  claim every day in @ever_canceled {
    (old @ever_canceled).has(day)
      or (request is :extend(_) and (old self).has_canceled(day))
      or (@meetings.get(day) is some(now) and now.is_canceled())
      or (request is :change(_, _)
        and @parts.last() is some(part)
        and any from in old @ever_canceled {
          is_rescheduled(old @meetings, @meetings, part, from, day)
        })
  }

  // **A split changes no date.** Only the parts change, and each day is under the same rule as it
  // was.
  claim if request is :split(named) {
    succeeds == (old @meetings).has(named)
      and identical(self, Series { ..old self, parts: @parts })
      and every day: Day, rule: Rule {
        follows(@parts, day, rule) == follows(old @parts, day, rule)
      }
  }

  claim if succeeds and request is :split(named) {
    any part in @parts { part.first == named }
  }

  // An edit to one meeting is refused just when it makes no sense, and otherwise does as it says.
  claim if request is :cancel(named) | :move(named, _) | :restore(named) {
    succeeds == ((old @meetings).get(named) is some(was) and allows(was, request))
      and if succeeds {
        is_edited((old @meetings)[named], request, @meetings.get(named))
      }
  }

  // It changes no other meeting.
  claim if request is :cancel(named) | :move(named, _) | :restore(named) {
    identical(@stranded, old @stranded) and @parts == old @parts and every day: Day {
      day == named or @meetings.get(day) == (old @meetings).get(day)
    }
  }

  match request {
    :cancel(day) => @cancel(day)
    :move(day, to) => @move(day, to)
    :restore(day) => @restore(day)
    :change(scope, pattern) => @change(scope, pattern)
    :split(day) => @split(day)
    :end(scope) => @end(scope)
    :extend(last) => @extend(last)
  }
}

// Whether `start` is the first day that an edit with this scope replaces. That's as far back in the
// named meeting's week or month as it can be without reaching another meeting.
spec fn Series.begins(self, scope: Scope, unit: Unit, start: Int) -> Bool {
  :from(named) = scope else return start == @span.start
  @span.start <= start <= named and every day: Day {
    if @span.start <= day <= named {
      (start <= day)
        == (unit.holds_both(named, day)
          and every other, _ in @meetings { not (day <= other < named) })
    }
  }
}

spec fn Series.ends(self, scope: Scope, end: Int) -> Bool {
  :from(named) = scope else return end == @span.start
  @meetings.get(named) is some(first) and @begins(scope, first.unit, end)
}

spec fn Series.is_extension_of(self, before: Series, last: Day) -> Bool {
  final = before.last_part_until(last) else return false
  kept = before.parts.size - Int(before.resumes_with is none)
  @span == Span { start: before.span.start, end: last + 1 }
    and @parts == before.parts[..kept] + [final]
    and @resumes_with is none
}

// Whether extensions would go on as the part that had this meeting, and in a new part just if that
// one is gone.
spec fn Series.follows_part_of(self, before: Series, named: Day) -> Bool {
  every part in before.parts {
    if part.names(named) {
      @goes_on_as(part)
        and @last_part_until(named)?.pattern == part.pattern
        and (@resumes_with is none) == (part.first < @span.end)
    }
  }
}

spec fn Series.keeps_days_of(self, before: Series) -> Bool {
  every day: Day {
    if day < before.span.end {
      @meetings.get(day) == before.meetings.get(day)
        and @ever_canceled.has(day) == before.ever_canceled.has(day)
    }
  }
}

// Whether the rules for a change's new part hold of the days that have been added, if any.
spec fn Series.revives_since(self, before: Series) -> Bool {
  if @span.end == before.span.end { return true }
  first = Day.of(before.span.end) else return false
  final = @parts.last() else return false
  carry.is_extended(before.meetings, @meetings, Part { ..final, first }, before.stranded, @stranded)
}

// Whether some pattern could give the meeting a counterpart on this day.
spec fn shares_period(meeting: Meeting, day: Day) -> Bool {
  meeting.unit.holds_both(meeting.day, day) or Unit.week.holds_both(meeting.day, day)
}

spec fn is_period_end(meeting: Meeting, end: Int) -> Bool {
  end == meeting.unit.around(meeting.day).end or end == Unit.week.around(meeting.day).end
}

// Whether the scope names no meeting, or has one in it that was moved ahead of its first.
spec fn may_refuse(meetings: Meetings, scope: Scope) -> Bool {
  :from(named) = scope else return false
  first = meetings.get(named) else return true
  any day, meeting in meetings {
    day > named and meeting.actual_day() < named and meeting.actual_day() < first.actual_day()
  }
}

spec fn allows(meeting: Meeting, request: Edit) -> Bool {
  match request {
    :move(_, _) => meeting.exception?.change != :canceled
    :restore(_) => meeting.exception is not none
    else => true
  }
}

// Whether the meeting is now as an edit to it alone should leave it.
spec fn is_edited(was: Meeting, request: Edit, now: Meeting?) -> Bool {
  exception: Exception? = match request {
    :cancel(_) if was.exception?.change == :canceled => was.exception
    :cancel(day) => Exception { made_for: day, change: :canceled }
    :move(day, to) => Exception { made_for: day, change: :moved_to(to) }
    else => none
  }

  now == Meeting { ..was, exception }
}

// Whether nothing was changed, removed or added, up to the last meeting before the scope.
spec fn keeps_earlier(before: Meetings, after: Meetings, scope: Scope) -> Bool {
  :from(named) = scope else return true
  every earlier, _ in before {
    every day: Day {
      if day <= earlier < named { after.get(day) == before.get(day) }
    }
  }
}

// Whether just the same moves are in effect, of those to a day ahead of the scope's first meeting.
spec fn keeps_moved_ahead(before: Meetings, after: Meetings, scope: Scope) -> Bool {
  :from(named) = scope else return true
  first = before.get(named) else return true
  every each: Exception {
    if each.change is :moved_to(to) and to < named and to < first.actual_day() {
      times_attached(after, each) == times_attached(before, each)
    }
  }
}

// Whether the stranded list has gained the exceptions of the meetings from `end` on, and no others.
spec fn lists_the_rest(
  before: Meetings,
  end: Int,
  listed: [Stranded],
  stranded: [Stranded],
) -> Bool {
  (every each in listed { stranded.has(each) })
    and (every each in stranded { listed.has(each) or is_cut_off(each, before, end) })
    and every day, was in before {
      day < end
        or was.exception is none
        or any each in stranded { each.day == day and is_cut_off(each, before, end) }
    }
}

spec fn is_cut_off(stranded: Stranded, before: Meetings, end: Int) -> Bool {
  stranded.came_from(before) and stranded.day >= end and stranded.reason is :series_ended
}

spec fn stays_canceled(before: Meetings, after: Meetings) -> Bool {
  every day, meeting in before {
    if meeting.is_canceled() and after.get(day) is some(now) { now.is_canceled() }
  }
}

spec fn Series.times_kept(self, exception: Exception) -> Int {
  times_attached(@meetings, exception) + times_listed(@stranded, exception)
}

fn Series.meeting_on(self, day: Day) -> Meeting {
  @meetings.get(day) else fail Refusal.no_meeting(day)
}

fn Series.cancel(edit self, day: Day) {
  meeting = @meeting_on(day)
  if meeting.is_canceled() { return }
  @ever_canceled.add(day)
  @meetings[day] = Meeting { ..meeting, exception: Exception { made_for: day, change: :canceled } }
}

fn Series.move(edit self, day: Day, to: Day) {
  meeting = @meeting_on(day)
  if meeting.is_canceled() { fail Refusal.is_canceled(day) }
  @meetings[day] = Meeting {
    ..meeting,
    exception: Exception { made_for: day, change: :moved_to(to) },
  }
}

fn Series.restore(edit self, day: Day) {
  meeting = @meeting_on(day)
  if meeting.exception is none { fail Refusal.no_exception(day) }
  @meetings[day] = Meeting { ..meeting, exception: none }
}

fn Series.change(edit self, scope: Scope, pattern: Pattern) {
  claim if fails { identical(self, old self) }
  claim if fails { @span.start == @span.end or may_refuse(@meetings, scope) }
  claim if succeeds {
    @parts.last() is some(part)
      and part.pattern == pattern
      and part.last == @span.end - 1
      and @resumes_with is none
      and (old self).begins(scope, pattern.rule.unit(), part.first)
      and is_carried_over(
        old @meetings,
        @meetings,
        part,
        old @ever_canceled,
        old @stranded,
        @stranded,
      )
      and none_returns_unannounced(old @meetings, @meetings, part, old @stranded, @stranded)
      and carry.is_recorded(old @meetings, @meetings, part, old @ever_canceled, @ever_canceled)
  }

  claim if succeeds and @parts.last() is some(part) {
    carry.spares_back_on(old @meetings, @meetings, part, old @ever_canceled)
      and carry.none_is_called_missing(old @meetings, @meetings, part, @stranded)
  }

  claim keeps_earlier(old @meetings, @meetings, scope)
  claim keeps_moved_ahead(old @meetings, @meetings, scope)
  claim every each: Exception { @times_kept(each) == (old self).times_kept(each) }
  claim stays_canceled(old @meetings, @meetings)

  if @span.end == @span.start { fail Refusal.all_canceled }
  part = Part { pattern, first: @start_of(scope, pattern.rule.unit()), last: @span.end - 1 }
  var after = @meetings_before(part.first)
  add_meetings(edit after, part, @grids)
  newly_stranded = carry.carry_over(@meetings_from(part.first), @meetings, edit after, part)
  @protect_earlier(scope, newly_stranded)
  spec carried = after
  back_on = carry.find_back_on(@ever_canceled, @meetings, after, part)
  left = carry.retry_stranded(@stranded, @meetings, edit after, part, back_on)
  stranded = carry.merge(left, newly_stranded)
  proof carry.retry_completes_carry(
    @meetings, carried, after, part, @ever_canceled, back_on, @stranded, left, newly_stranded,
    stranded,
  )
  proof carry.retry_spares_back_on(@meetings, carried, after, part, @ever_canceled, newly_stranded)
  proof carry.carry_prevents_returns(@meetings, after, part, @ever_canceled, @stranded, stranded)
  proof carry.carry_updates_reasons(@meetings, after, part, @ever_canceled, @stranded, stranded)
  @stranded = stranded
  carry.record_canceled(edit @ever_canceled, back_on, after)

  proof names_survive_change(@meetings, @parts, after, part)
  proof order_survives_change(@parts, @span, part)
  @meetings = after
  @parts = parts_before(@parts, part.first) + [part]
  @resumes_with = none
}

// Cancels meetings by ending the series before them, so that no later pattern can use their dates.
// That takes the rest of the first one's week or month too, whichever its own pattern repeats by.
fn Series.end(edit self, scope: Scope) {
  claim if fails { identical(self, old self) and may_refuse(@meetings, scope) }
  claim if succeeds { @is_cut_short() and (old self).ends(scope, @span.end) }
  claim if succeeds { @is_all_canceled() == (scope is :all) }
  claim if succeeds and scope is :from(named) { @follows_part_of(old self, named) }
  claim if succeeds {
    lists_the_rest(old @meetings, @span.end, old @stranded, @stranded)
  }

  claim @canceled_end >= old @canceled_end
  claim @canceled_end == old @canceled_end
    or any _, was in old @meetings { was.day >= @span.end and is_period_end(was, @canceled_end) }

  claim every _, was in old @meetings {
    every day: Day {
      if was.day >= @span.end and shares_period(was, day) { day < @canceled_end }
    }
  }

  claim keeps_earlier(old @meetings, @meetings, scope)
  claim keeps_moved_ahead(old @meetings, @meetings, scope)
  claim every each: Exception { @times_kept(each) == (old self).times_kept(each) }
  claim stays_canceled(old @meetings, @meetings)

  start = match scope {
    :all => @span.start
    :from(day) => @start_of(scope, @meeting_on(day).unit)
  }

  cut_off = @meetings_from(start)
  newly_stranded = carry.strand_all(cut_off)
  @protect_earlier(scope, newly_stranded)
  @resumes_with = @pattern_cut_off(scope, start)
  @stranded = carry.merge(@stranded, newly_stranded)

  // These keep the proofs quick.
  proof end_lists_the_rest(@meetings, cut_off, start, old @stranded, newly_stranded, @stranded)
  proof names_survive_end(@meetings, @parts, @meetings_before(start), start)
  proof order_survives_end(@parts, @span, start)
  proof last_part_survives_end(@parts, @span, start)
  proof pattern.may_start_on(start)
  @meetings = @meetings_before(start)
  @parts = parts_before(@parts, start)
  @span.end = start
  @canceled_end = end_of_periods(cut_off, at_least: @canceled_end)
}

// Returns the pattern of the scope's first meeting, if ending at `end` leaves none of its part.
fn Series.pattern_cut_off(self, scope: Scope, end: Day) -> Pattern? {
  proved require scope is not :from(_) or (scope is :from(named) and @meetings.has(named))
  claim if scope is :from(named) {
    every part in @parts {
      if part.names(named) {
        result == if part.first >= end { part.pattern } else { none }
      }
    }
  } else {
    result is none
  }

  :from(day) = scope else return none
  part = @parts[@find_part(day)]
  if part.first >= end { part.pattern } else { none }
}

// Returns where the meetings' weeks and months are all over, so that no later day could be a
// counterpart of theirs. A monthly meeting's week counts too, as the pattern may become weekly.
fn end_of_periods(meetings: [Meeting], at_least: Int) -> Int {
  claim result >= at_least
  claim result == at_least or any meeting in meetings { is_period_end(meeting, result) }
  claim every meeting in meetings {
    every day: Day {
      if shares_period(meeting, day) { day < result }
    }
  }

  var end = at_least
  for meeting in meetings {
    end = max(end, meeting.unit.around(meeting.day).end)
    end = max(end, Unit.week.around(meeting.day).end)
  }

  end
}

// Lets the last part run on until `last`, or else resumes the one that an early end cut off.
fn Series.extend(edit self, last: Day) {
  claim if fails or last == old @span.end - 1 { identical(self, old self) }
  claim (fails Refusal) == ((old self).is_all_canceled() or last < old @span.end - 1)
  claim if succeeds and last >= old @span.end { @is_extension_of(old self, last) }
  claim @furthest_end == max(old @furthest_end, @span.end)
  claim @keeps_days_of(old self)
  claim every day: Day { @leads_to(day) == (old self).leads_to(day) }
  claim @revives_since(old self)
  claim every each: Exception { @times_kept(each) == (old self).times_kept(each) }
  claim if (old @stranded).is_empty() {
    @stranded.is_empty()
      and every day, now in @meetings { day < old @span.end or now.exception is none }
  }

  claim every day: Day {
    @ever_canceled.has(day)
      == ((old @ever_canceled).has(day)
        or (day < @span.end and (old self).has_canceled(day))
        or (@meetings.get(day) is some(now) and now.is_canceled()))
  }

  if @parts.is_empty() and @resumes_with is none { fail Refusal.all_canceled }
  if last < @span.end - 1 { fail Refusal.runs_longer(@span.end - 1) }
  if last == @span.end - 1 { return }

  start: Day = @span.end
  first_month = days.date(start).year_month()
  grids = grid.load(first_month, days.date(last).year_month())
  final = match @resumes_with.take() {
    some(pattern) => Part { pattern, first: start, last }
    none => Part { ..@parts.remove(@parts.size - 1), last }
  }

  @parts.push(final)
  @stranded = run_on(edit @meetings, @stranded, final, start, grids)
  for day in start..last + 1 {
    invariant every other: Day {
      @ever_canceled.has(other)
        == ((old @ever_canceled).has(other)
          or (start <= other < day
            and (other < @canceled_end or @meetings.get(other)?.exception?.change == :canceled)))
    }

    if day < @canceled_end or (@meetings.get(day) is some(added) and added.is_canceled()) {
      @ever_canceled.add(day)
    }
  }

  grid.replace_from(edit @grids, first_month, grids)
  @span.end = last + 1
  @furthest_end = max(@furthest_end, @span.end)
}

// Adds the part's meetings from `start` on, and gives them the stranded cancellations of their
// weeks or months. Returns all that's still stranded.
fn run_on(
  edit meetings: Meetings,
  stranded: [Stranded],
  part: Part,
  start: Day,
  grids: [Grid],
) -> List<Stranded> {
  proved require part.first <= start and every day, _ in meetings { day < start }
  proved require are_in_order(grids) and has_months_of(grids, Part { ..part, first: start })
  proved require carry.are_by_day(stranded)
  claim every day: Day {
    if day < start {
      meetings.get(day) == (old meetings).get(day)
    } else if meetings.get(day) is some(now) {
      part.names(day) and now.day == day and now.unit == part.pattern.rule.unit()
    } else {
      not part.names(day)
    }
  }

  claim if is_ascending((old meetings).keys()) { is_ascending(meetings.keys()) }
  claim carry.are_by_day(result)
  claim carry.is_extended(old meetings, meetings, Part { ..part, first: start }, stranded, result)
  claim every each: Exception {
    times_attached(meetings, each) + times_listed(result, each)
      == times_attached(old meetings, each) + times_listed(stranded, each)
  }

  claim if stranded.is_empty() {
    result.is_empty() and every day, now in meetings { day < start or now.exception is none }
  }

  first = part.days(grids).first_where(day => day >= start) else return stranded
  rest = part.rest_from(first)
  add_meetings(edit meetings, rest, grids)
  spec added = meetings

  // All of the rest's meetings are new, so there are no old ones to keep cancellations off.
  old_ones: Meetings = Map()
  left = carry.retry_stranded(stranded, old_ones, edit meetings, rest, back_on: Set())
  proof carry.retry_completes_extension(
    old meetings,
    old_ones,
    added,
    meetings,
    rest,
    start,
    stranded,
    left,
  )
  left
}

// Makes the meeting the first of its part. It already is if a part starts on its day.
fn Series.split(edit self, day: Day) {
  claim succeeds == (old @meetings).has(day)
  claim if succeeds {
    any part in @parts { part.first == day }
  }

  claim identical(self, Series { ..old self, parts: @parts })
  claim every other: Day { @leads_to(other) == (old self).leads_to(other) }
  claim every other: Day, rule: Rule {
    follows(@parts, other, rule) == follows(old @parts, other, rule)
  }

  _ = @meeting_on(day)
  at = @find_part(day)
  if @parts[at].first == day { return }
  (earlier, later) = @parts[at].split(day)
  @parts[at] = earlier
  @parts.insert(at + 1, later)
}

// Returns the position of the part that one of the series' days is in.
fn Series.find_part(self, day: Day) -> Int { @parts.partition_point(part => part.first <= day) - 1 }

spec fn follows(parts: [Part], day: Day, rule: Rule) -> Bool {
  any part in parts { part.pattern.rule == rule and part.covers(day) }
}

// Returns the first day that an edit replaces. An edit from a meeting takes in the rest of that
// meeting's week or month, since its counterpart may come sooner, but stops at the meeting before.
fn Series.start_of(self, scope: Scope, unit: Unit) -> Day {
  claim succeeds == (scope is not :from(_) or (scope is :from(named) and @meetings.has(named)))
  claim if succeeds { @begins(scope, unit, result) }
  claim if succeeds { result == @span.start or @span.has(result) }
  claim if succeeds and scope is :from(named) {
    result <= named and every day, _ in @meetings { day < result or day >= named }
  }

  :from(day) = scope else return @span.start
  earliest = max(unit.around(@meeting_on(day).day).start, @span.start)
  var start = day
  while start > earliest and not @meetings.has(start - 1) { start -= 1 }
  start
}

// A meeting that was moved ahead of the one that an edit starts from counts as an earlier one, so
// the edit mustn't take it off the calendar.
fn Series.protect_earlier(self, scope: Scope, stranded: [Stranded]) {
  claim if fails {
    scope is :from(named)
      and if @meetings.get(named) is some(first) {
        any each in stranded {
          each.exception.change is :moved_to(to) and to < named and to < first.actual_day()
        }
      }
  }

  claim if succeeds and scope is :from(named) and @meetings.get(named) is some(first) {
    every each: Exception {
      if each.change is :moved_to(to) and to < named and to < first.actual_day() {
        times_listed(stranded, each) == 0
      }
    }
  }

  :from(day) = scope else return
  first_affected = min(day, @meeting_on(day).actual_day())
  for each in stranded {
    if each.exception.change is :moved_to(to) and to < first_affected {
      fail Refusal.strands_earlier(each.day, to)
    }
  }
}

fn Series.meetings_before(self, start: Day) -> Meetings {
  claim every day: Day {
    result.get(day) == if day < start { @meetings.get(day) } else { none }
  }

  claim is_ascending(result.keys())

  var kept = copy @meetings
  kept.retain((day, _) => day < start)
  kept
}

fn Series.meetings_from(self, start: Day) -> List<Meeting> {
  claim every meeting in result {
    meeting.day >= start and @meetings.get(meeting.day) == meeting
  }

  claim carry.are_ascending(result)
  claim every day, meeting in @meetings { day < start or result.has(meeting) }
  claim every each: Exception {
    times_attached(@meetings_before(start), each) + times_in(result, each)
      == times_attached(@meetings, each)
  }

  @meetings.values().filter(meeting => meeting.day >= start)
}

fn parts_before(parts: [Part], start: Day) -> List<Part> {
  claim every day: Day {
    (any part in result { part.names(day) })
      == (day < start and any part in parts { part.names(day) })
  }

  parts
    .filter(part => part.first < start)
    .map(part => Part { ..part, last: min(part.last, start - 1) })
}

proof fn end_lists_the_rest(
  before: Meetings,
  cut_off: [Meeting],
  end: Day,
  listed: [Stranded],
  newly: [Stranded],
  stranded: [Stranded],
) {
  require every day, was in before { was.day == day and (day < end or cut_off.has(was)) }
  require every was in cut_off {
    was.exception is none or any each in newly { each.day == was.day }
  }

  require every each in newly { is_cut_off(each, before, end) }
  require every each: Stranded { stranded.has(each) == (listed.has(each) or newly.has(each)) }
  claim lists_the_rest(before, end, listed, stranded)
}

proof fn names_survive_end(before: Meetings, parts: [Part], after: Meetings, end: Day) {
  require are_named_by(before, parts)
  require every day: Day {
    after.get(day) == if day < end { before.get(day) } else { none }
  }

  claim if parts_before(parts, end) returns kept { are_named_by(after, kept) }
}

proof fn names_survive_change(before: Meetings, parts: [Part], after: Meetings, part: Part) {
  require are_named_by(before, parts)
  require every day: Day {
    after.get(day)?.unit
      == if part.names(day) {
        part.pattern.rule.unit()
      } else if day < part.first {
        before.get(day)?.unit
      } else {
        none
      }
  }

  claim if parts_before(parts, part.first) returns kept { are_named_by(after, kept + [part]) }
}

proof fn order_survives_end(parts: [Part], span: Span, end: Day) {
  require lie_within(parts, span) and fill(parts, span) and end <= span.end
  claim if parts_before(parts, end) returns kept { fill(kept, Span { ..span, end }) }
  claim if parts_before(parts, end) returns kept { lie_within(kept, Span { ..span, end }) }
}

proof fn last_part_survives_end(parts: [Part], span: Span, end: Day) {
  require lie_within(parts, span)
  claim if parts_before(parts, end) returns kept {
    every part in parts {
      if part.first < end <= part.last { kept.last() == Part { ..part, last: end - 1 } }
    }
  }
}

proof fn order_survives_change(parts: [Part], span: Span, part: Part) {
  require lie_within(parts, span) and span.start <= part.first <= part.last < span.end
  require fill(parts, span) and part.last == span.end - 1
  claim if parts_before(parts, part.first) returns kept { fill(kept + [part], span) }
  claim if parts_before(parts, part.first) returns kept { lie_within(kept + [part], span) }
}
