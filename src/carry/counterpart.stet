// Finds a meeting's counterpart in the new part that a change or an extension gives a series.
part of carry

const longest_month = 31

// The edit that has brought the new part, with the meetings that the series had before it. An
// extension adds to those in place, so only its proofs see them as they were.
pub type Cause = change(before: read Meetings) | extension(before: ProofOnly<Meetings>)

type Counterpart =
  | missing
  | kept  // It was already a meeting, so it takes nothing from another.
  | added(Day)

// Looks for the counterpart of a meeting that was on `day`.
inline fn find_counterpart(
  cause: Cause,
  after: Meetings,
  part: Part,
  day: Day,
  old_unit: Unit,
) -> Counterpart {
  proved require ends_with_part(after, part)
  proved require cause is :change(_) or every old_day, _ in cause.before() { old_day < part.first }
  claim (result is :missing) == every to, _ in after { not is_near(day, old_unit, part, to) }
  claim every to: Day {
    (result == :added(to))
      == (after.has(to) and is_near(day, old_unit, part, to) and not cause.before().has(to))
  }

  // Each extension asks about all that's stranded, and most of it is nowhere near the days it adds.
  // This function is inline so that those cost no call.
  if day <= part.first - longest_month or day >= part.last + longest_month { return :missing }

  to = find_nearby(after, part, day, old_unit) else return :missing
  if cause is :change(before) and before.has(to) { :kept } else { :added(to) }
}

// Returns the day of the new part's meeting in the same week or month as `day`.
fn find_nearby(after: Meetings, part: Part, day: Day, old_unit: Unit) -> Day? {
  proved require ends_with_part(after, part)
  claim every to: Day {
    (result == to) == (after.has(to) and is_near(day, old_unit, part, to))
  }

  proof has_one_counterpart(after, part)

  period = shared_unit(old_unit, part).around(day)
  for number in period.start..period.end {
    nearby = Day.of(number) else continue  // The calendar's first and last weeks aren't whole.
    if nearby >= part.first and after.has(nearby) { return nearby }
  }

  none
}

// Two monthly meetings correspond if they're in the same month. If either is weekly, it takes the
// same week, since one canceled Tuesday says nothing about the rest of its month.
fn shared_unit(old_unit: Unit, part: Part) -> Unit {
  if old_unit is :month and part.pattern.rule.unit() is :month { :month } else { :week }
}
