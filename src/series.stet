// A series of meetings, the edits that can be made to it, and what's claimed of each. The edits'
// code is in series/edits and series/ends. The terms of the claims are defined in series/rules.
part series/edits, series/ends, series/rules, series/lemmas

import ./canceled_days { CanceledDays }
import ./carry {
  Meetings, Stranded, is_carried_over, is_rescheduled, none_returns_unannounced, times_attached,
  times_in, times_listed,
}
import ./days { Day, Span, Unit, is_ascending }
import ./grid { Grid, are_in_order, has_month_of }
import ./meeting { Exception, Meeting }
import ./pattern { Part, Pattern, Rule }

pub type Series {
  grids: List<Grid>,
  pub readonly span: Span,
  cutoff: Cutoff? = none,  // It's there just while early ends leave the span shorter than it was.
  pub readonly parts: List<Part>,
  pub readonly meetings: Meetings,
  pub readonly stranded: List<Stranded> = [],

  // The usual days of the meetings that were canceled, the dates that changes have given to those
  // that were back on, and all the days that early ends canceled, even past the span.
  pub readonly ever_canceled: CanceledDays = CanceledDays.new(),
}
  claim @span.start <= @span.end and @span.start < @furthest_end()
  claim if @cutoff is some(cutoff) { @span.end < cutoff.furthest_end }
  claim every day, meeting in @meetings { meeting.day == day and @span.has(day) }
  claim every day, meeting in @meetings {
    if meeting.is_canceled() { @ever_canceled.includes(day) }
  }

  // **The meetings are on all the days that the parts name, and on no others.**
  claim are_named_by(@meetings, @parts)
  claim is_ascending(@meetings.keys())
  claim carry.are_by_day(@stranded)
  claim lie_within(@parts, @span)
  claim fill(@parts, @span)
  claim are_in_order(@grids)
  claim every day: Day {
    if @span.has(day) { has_month_of(@grids, day) }
  }

// An edit names a meeting by its usual day.
pub type Edit =
  | cancel(Day)
  | move(Day, to: Day)
  | restore(Day)
  | change(Scope, Pattern)
  | split(Day)
  | end(Scope)
  | extend(until: Day)

// The whole series, or one meeting and those after it.
pub type Scope = all | from(Day)

// Why an edit can't be made. A day with no label is a meeting's usual one.
pub type Refusal =
  | all_canceled  // `cancel all` has left nothing to extend.
  | no_days_left  // An early end has left nothing to change, though an extension may add some.
  | no_meeting(Day)
  | is_canceled(Day)
  | no_exception(Day)
  | strands_earlier(Day, moved_to: Day)
  | runs_longer(until: Day)

// Loads the grids of the part's months, and only fails if they're wrong. An extension loads any
// more that it needs.
pub fn Series.new(part: Part) -> Series {
  require part.first <= part.last
  claim if succeeds { result.is_unedited(part) }

  grids = load_grids(part.first, part.last)
  var meetings: Meetings = Map()
  add_meetings(edit meetings, part, grids)
  Series { grids, span: Span { start: part.first, end: part.last + 1 }, parts: [part], meetings }
}

// Whether an edit canceled all that came after the span.
pub fn Series.is_cut_short(self) -> Bool {
  claim result == (@span.end < @furthest_end())

  @cutoff is not none
}

// Makes the edit. The claims about several kinds of edit come first, and then those about each
// kind.
pub fn Series.apply(edit self, request: Edit) {
  // ---- Any edit ----
  claim if fails { identical(self, old self) }

  // Only an early end or an extension moves the series' ends, and only a change or an early end
  // decides what extensions will add.
  claim request is :end(_) | :extend(_)
    or (@span == old @span and @is_cut_short() == (old self).is_cut_short())
  claim @furthest_end() == max((old self).furthest_end(), @span.end)
  claim @is_all_canceled() == ((old self).is_all_canceled() or request is :end(:all))
  claim request is :change(_, _) | :end(_) | :extend(_) or @cutoff == old @cutoff
  claim request is :change(_, _) | :end(_)
    or every day: Day { @leads_to(day) == (old self).leads_to(day) }

  // **Every exception is carried over or listed as stranded,** and none is copied or made up.
  claim if request is :change(_, _) | :split(_) | :end(_) | :extend(_) {
    every each: Exception { @times_kept(each) == (old self).times_kept(each) }
  }

  // **A canceled meeting never comes back unannounced.** No canceled day is forgotten, one that
  // still has a meeting stays canceled until it's restored, and only an extension adds days.
  claim every day: Day {
    if (old @ever_canceled).includes(day) { @ever_canceled.includes(day) }
  }

  claim request is :restore(_) or stays_canceled(old @meetings, @meetings)
  claim request is :extend(_) or @span.end <= old @span.end

  // No day goes on record as canceled unless its meeting is, or was under its last date, or an
  // early end canceled it. That reaches no further than the week or month of a meeting that it cuts
  // off.
  claim every day: Day {
    if @ever_canceled.includes(day) and not (old @ever_canceled).includes(day) {
      (@meetings.get(day) is some(now) and now.is_canceled())
        or (request is :change(_, _)
          and @parts.last() is some(part)
          and carry.is_back_on(old @meetings, @meetings, part, old @ever_canceled, day))
        or (request is :end(_) and day >= @span.end and @ever_canceled.reaches(day))
    }
  }

  claim every day: Day {
    if day >= @span.start and @ever_canceled.reaches(day) != (old @ever_canceled).reaches(day) {
      request is :end(_)
        and @ever_canceled.reaches(day)
        and any _, was in old @meetings { was.day >= @span.end and is_by_period_end(was, day) }
    }
  }

  // ---- An edit to one meeting ----
  // It's refused just when it makes no sense, and otherwise does as it says.
  claim if request is :cancel(named) | :move(named, _) | :restore(named) {
    succeeds == ((old @meetings).get(named) is some(was) and allows(was, request))
      and if succeeds {
        is_edited((old @meetings)[named], request, @meetings.get(named))
      }
  }

  // It changes no other meeting.
  claim if request is :cancel(named) | :move(named, _) | :restore(named) {
    identical(@stranded, old @stranded) and @parts == old @parts and every day: Day {
      day == named or @meetings.get(day) == (old @meetings).get(day)
    }
  }

  // ---- A split ----
  // **A split changes no date.** Only the parts change, and each day is under the same rule as it
  // was.
  claim if request is :split(named) {
    succeeds == (old @meetings).has(named)
      and identical(self, Series { ..old self, parts: @parts })
      and every day: Day, rule: Rule {
        follows(@parts, day, rule) == follows(old @parts, day, rule)
      }
  }

  claim if succeeds and request is :split(named) {
    any part in @parts { part.first == named }
  }

  // ---- A change or an early end ----
  // **An edit to later meetings never changes an earlier one.**
  claim if request is :change(scope, _) | :end(scope) {
    keeps_earlier(old @meetings, @meetings, scope)
      and keeps_moved_ahead(old @meetings, @meetings, scope)
  }

  // Neither edit is refused without cause.
  claim if fails and request is :change(scope, _) | :end(scope) {
    (request is :change(_, _) and @span.start == @span.end) or may_refuse(@meetings, scope)
  }

  // ---- A change ----
  // It puts its pattern in force, and **each exception goes to its meeting's counterpart or is
  // listed.** No canceled meeting returns unannounced, and none that's back on is canceled again.
  claim if succeeds and request is :change(scope, pattern) {
    @is_change_of(old self, scope, pattern)
  }

  // ---- An early end ----
  // It ends the series where the scope begins, and lists the exceptions that it cuts off.
  claim if succeeds and request is :end(scope) {
    @is_cut_short()
      and @span.start == old @span.start
      and (old self).ends(scope, @span.end)
      and lists_the_rest(old @meetings, @span.end, old @stranded, @stranded)
  }

  // Once it has canceled a meeting, its date and any that a counterpart could be given by an
  // extension are announced for good.
  claim if request is :end(_) {
    every _, was in old @meetings {
      every day: Day {
        if was.day >= @span.end and day >= @span.end and shares_period(was, day) {
          @ever_canceled.includes(day)
        }
      }
    }
  }

  // **An extension that reaches the meeting that it named has it again.**
  claim if succeeds and request is :end(:from(named)) {
    @leads_to(named) and @follows_part_of(old self, named)
  }

  // ---- An extension ----
  // It lets the last part run on to its date, or resumes one that was cut off whole. It's refused
  // just if that would shorten the series, or the series was ended by `cancel all`.
  claim if request is :extend(last) {
    (fails Refusal) == ((old self).is_all_canceled() or last < old @span.end - 1)
      and if succeeds and last >= old @span.end { @is_extension_of(old self, last) }
  }

  claim if request is :extend(last) and last == old @span.end - 1 { identical(self, old self) }
  claim if (fails Refusal) and request is :extend(last) {
    every day: Day { day < @span.end or day > last or not @leads_to(day) }
  }

  // **Extending never changes or removes a meeting,** or its mark, and adds none among them. For
  // the days that it adds, it treats what's stranded as a change does.
  claim if request is :extend(_) { @keeps_days_of(old self) and @revives_since(old self) }

  // **A series that's only extended is as if its first line had the final date.**
  claim if succeeds and request is :extend(last) {
    every part: Part {
      if (old self).is_unedited(part) { @is_unedited(Part { ..part, last }) }
    }
  }

  match request {
    :cancel(day) => @cancel(day)
    :move(day, to) => @move(day, to)
    :restore(day) => @restore(day)
    :split(day) => @split(day)
    :change(scope, pattern) => @change(scope, pattern)
    :end(scope) => @end(scope)
    :extend(last) => @extend(last)
  }
}
