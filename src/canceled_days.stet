// The record of the days that were ever canceled. If one of them has a meeting again, by whatever
// chain of edits, the report announces it. A day may be on record and have no meeting.
import ./days { Day, Span, is_ascending }
import ./meeting { Meeting }

pub type CanceledDays {
  singles: Set<Day> = Set(),

  // An early end may cancel thousands of years, so its days aren't stored one by one.
  stretches: List<Span> = [],
}
  claim every j in 0..@stretches.size {
    every i in 0..j {
      @stretches[i].start < @stretches[j].start and @stretches[i].end <= @stretches[j].end
    }
  }

pub spec fn CanceledDays.includes(self, day: Day) -> Bool {
  opaque

  @singles.has(day) or any stretch in @stretches { stretch.start <= day < stretch.end }
}

// Whether a stretch runs as far as this day.
pub spec fn CanceledDays.reaches(self, day: Day) -> Bool {
  opaque

  any stretch in @stretches { day < stretch.end }
}

pub fn CanceledDays.new() -> CanceledDays {
  claim every day: Day { not result.includes(day) and not result.reaches(day) }

  CanceledDays {}
}

pub fn CanceledDays.has(self, day: Day) -> Bool {
  claim result == @includes(day)

  @has_in_stretch(day) or @singles.has(day)
}

fn CanceledDays.has_in_stretch(self, day: Day) -> Bool {
  claim result == any stretch in @stretches { stretch.has(day) }

  started = @stretches.partition_point(stretch => stretch.start <= day)
  started > 0 and day < @stretches[started - 1].end
}

// Returns the positions of the meetings from `first` on whose days are on record, in no order.
pub fn CanceledDays.find_in(self, meetings: Map<Day, Meeting>, first: Day) -> List<Int> {
  spec dates = meetings.keys()
  proved require is_ascending(dates)
  claim every at: Int {
    result.has(at) == (0 <= at < dates.size and dates[at] >= first and @includes(dates[at]))
  }

  var found = @find_in_stretches(meetings, first)
  for day in @singles {
    invariant every at: Int {
      found.has(at)
        == (0 <= at < dates.size
          and dates[at] >= first
          and (@has_in_stretch(dates[at])
            or (@singles.has(dates[at]) and not _rest.has(dates[at]))))
    }

    if day < first or @has_in_stretch(day) { continue }
    if meetings.position(day) is some(at) { found.push(at) }
  }

  found
}

// Most days of a stretch have no meeting, so this goes through the meetings, each at most once.
fn CanceledDays.find_in_stretches(self, meetings: Map<Day, Meeting>, first: Day) -> List<Int> {
  spec dates = meetings.keys()
  proved require is_ascending(dates)
  claim every at: Int {
    result.has(at) == (0 <= at < dates.size and dates[at] >= first and @has_in_stretch(dates[at]))
  }

  var found = List<Int>()
  earliest = @stretches.first() else return found
  var next = meetings.size.partition_point(at => meetings.key_at(at) < max(first, earliest.start))
  for stretch in @stretches {
    invariant every at: Int {
      found.has(at) == (0 <= at < next and dates[at] >= first and @has_in_stretch(dates[at]))
    }

    while next < meetings.size and meetings.key_at(next) < stretch.end {
      invariant every at: Int {
        found.has(at) == (0 <= at < next and dates[at] >= first and @has_in_stretch(dates[at]))
      }

      // Earlier stretches have ended by this meeting's day, and later ones start after this one.
      prove @has_in_stretch(dates[next]) == (dates[next] >= stretch.start)
      if meetings.key_at(next) >= stretch.start { found.push(next) }
      next += 1
    }
  }

  found
}

pub fn CanceledDays.add(edit self, day: Day) {
  claim every other: Day {
    @includes(other) == ((old self).includes(other) or other == day)
      and @reaches(other) == (old self).reaches(other)
  }

  @singles.add(day)
}

pub fn CanceledDays.add_all(edit self, more: Set<Day>) {
  claim every day: Day {
    @includes(day) == ((old self).includes(day) or more.has(day))
      and @reaches(day) == (old self).reaches(day)
  }

  // Each change adds every marked meeting's new date, and most of those are in a stretch already.
  for day in more {
    if not @has_in_stretch(day) { @singles.add(day) }
  }
}

// Adds the span's days, and those after it as far as any earlier stretch ran.
pub fn CanceledDays.add_stretch(edit self, span: Span) {
  claim every day: Day {
    @reaches(day) == ((old self).reaches(day) or day < span.end)
      and @includes(day) == ((old self).includes(day) or (day >= span.start and @reaches(day)))
  }

  end = max(span.end, @stretches.last()?.end else span.end)
  @stretches.truncate(@stretches.partition_point(stretch => stretch.start < span.start))
  @stretches.push(Span { ..span, end })
}
