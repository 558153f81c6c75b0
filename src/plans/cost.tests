// How much work a change takes. A clock would make these tests unsteady, so they count the memory
// that it asks for.
import sim
import ../days
import ../generated { Rhythm, march }
import ../pattern { Part, Pattern }
import ../plan
import ../series { Series }

// This is room for a list and a set of the marked meetings, as they grow. Listing a month's days
// takes more.
const bytes_per_meeting = 200

fn bytes_for_change(take series: Series, pattern: Pattern) -> Int {
  var changed = series
  sim.bytes_allocated(() => changed.apply(:change(:all, pattern)))
}

test "a change takes no more for meetings that an extension brought back than for restored ones" {
  first_line = "from 2027-01-01 until 2031-12-31 every week on Tuesday"
  extended: List<Text> = [first_line, "cancel 2027-01-05 and later", "extend until 2031-12-31"]
  var restored: List<Text> = [first_line]
  for day, _ in plan.run(first_line).series.meetings {
    restored.extend(["cancel {days.date(day)}", "restore {days.date(day)}"])
  }

  fridays = Pattern { rule: :weekly(:friday) }
  expect bytes_for_change(plan.run(extended.join("\n")).series, fridays)
    <= bytes_for_change(plan.run(restored.join("\n")).series, fridays)
}

test "what early ends add to a change goes by the meetings, and not by the days canceled" (
  rhythm: Rhythm,
  ends: List<u8>,
  new: Rhythm,
) {
  last = march + 1000
  plain = Series.new(Part { pattern: rhythm.pattern(), first: march, last })
  var series = copy plain
  for n in ends {
    series.apply(:end(:from(generated.pick(series, n))))
    series.apply(:extend(last))
  }

  added = bytes_for_change(series, new.pattern()) - bytes_for_change(plain, new.pattern())
  expect added <= bytes_per_meeting * (series.meetings.size + 1)
}
