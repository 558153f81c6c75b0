// How much work a change takes. A clock would make these tests unsteady, so they count the memory
// that it asks for.
import sim
import ../days
import ../pattern { Pattern }
import ../plan

fn bytes_for_change(lines: [Text]) -> Int {
  var series = plan.run(lines.join("\n")).series
  sim.bytes_allocated(() => series.apply(:change(:all, Pattern { rule: :weekly(:friday) })))
}

test "a change takes no more for meetings that an extension brought back than for restored ones" {
  first_line = "from 2027-01-01 until 2031-12-31 every week on Tuesday"
  extended: List<Text> = [first_line, "cancel 2027-01-05 and later", "extend until 2031-12-31"]
  var restored: List<Text> = [first_line]
  for day, _ in plan.run(first_line).series.meetings {
    restored.extend(["cancel {days.date(day)}", "restore {days.date(day)}"])
  }

  expect bytes_for_change(extended) <= bytes_for_change(restored)
}
