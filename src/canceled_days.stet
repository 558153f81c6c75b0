// The record of the days that were ever canceled. If one of them has a meeting again, by whatever
// chain of edits, the report announces it. A day may be on record and have no meeting.
import ./days { Day, Span }

pub type CanceledDays {
  singles: Set<Day> = Set(),

  // An early end may cancel thousands of years, so its days aren't stored one by one.
  stretches: List<Span> = [],
}
  claim every j in 0..@stretches.size {
    every i in 0..j {
      @stretches[i].start < @stretches[j].start and @stretches[i].end <= @stretches[j].end
    }
  }

pub spec fn CanceledDays.includes(self, day: Day) -> Bool {
  opaque

  @singles.has(day) or any stretch in @stretches { stretch.start <= day < stretch.end }
}

// Whether a stretch runs as far as this day.
pub spec fn CanceledDays.reaches(self, day: Day) -> Bool {
  opaque

  any stretch in @stretches { day < stretch.end }
}

// A stretch counts as one entry, however many days it has.
pub spec fn CanceledDays.entry_count(self) -> Int { @singles.size + @stretches.size }

pub fn CanceledDays.new() -> CanceledDays {
  claim every day: Day { not result.includes(day) and not result.reaches(day) }

  CanceledDays {}
}

pub fn CanceledDays.has(self, day: Day) -> Bool {
  claim result == @includes(day)

  started = @stretches.partition_point(stretch => stretch.start <= day)
  (started > 0 and day < @stretches[started - 1].end) or @singles.has(day)
}

// Returns the days on record from `first` to `last`, in no order, and perhaps more than once.
pub fn CanceledDays.between(self, first: Day, last: Day) -> List<Day> {
  claim every day: Day { result.has(day) == (first <= day <= last and @includes(day)) }

  var found = @singles.keys().filter(day => first <= day <= last)
  var next: Int = first  // Stretches may overlap, so each goes on from where the last one stopped.
  for at, stretch in @stretches {
    invariant next == if at == 0 { first } else { max(first, @stretches[at - 1].end) }
    invariant every day: Day {
      found.has(day)
        == (first <= day <= last
          and (@singles.has(day) or any i in 0..at { @stretches[i].has(day) }))
    }

    (start, end) = (max(next, stretch.start), min(stretch.end, last + 1))
    spec so_far = found
    for day in start..end {
      invariant every other: Day {
        found.has(other) == (so_far.has(other) or (start <= other < day and other < end))
      }

      found.push(day)
    }

    next = max(next, stretch.end)
  }

  found
}

pub fn CanceledDays.add(edit self, day: Day) {
  claim every other: Day {
    @includes(other) == ((old self).includes(other) or other == day)
      and @reaches(other) == (old self).reaches(other)
  }

  @singles.add(day)
}

pub fn CanceledDays.add_all(edit self, more: Set<Day>) {
  claim every day: Day {
    @includes(day) == ((old self).includes(day) or more.has(day))
      and @reaches(day) == (old self).reaches(day)
  }

  @singles.add_all(more)
}

// Adds the span's days, and those after it as far as any earlier stretch ran.
pub fn CanceledDays.add_stretch(edit self, span: Span) {
  claim every day: Day {
    @reaches(day) == ((old self).reaches(day) or day < span.end)
      and @includes(day) == ((old self).includes(day) or (day >= span.start and @reaches(day)))
  }

  end = max(span.end, @stretches.last()?.end else span.end)
  @stretches.truncate(@stretches.partition_point(stretch => stretch.start < span.start))
  @stretches.push(Span { ..span, end })
}
