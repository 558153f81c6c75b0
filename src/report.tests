import ./generated { Rhythm, Step, after_steps, held_days }

pub data Section { title: Text, lines: List<Text> }

// Writes the schedule's report, and reads its sections back.
pub fn sections_of(schedule: Schedule) -> List<Section> {
  write(schedule).split_text("\n\n").map(text => Section {
    title: text.cut(':').0,
    lines: text.lines()[1..].map(line => copy line.trim()),
  })
}

test "the report has a line for each meeting and exception, and announces each return" (
  rhythm: Rhythm,
  offset: u8,
  steps: List<Step>,
) {
  series = after_steps(rhythm, offset, steps)
  [_, held, canceled, stranded] =
    sections_of(Schedule.new(series, [])) else panic("a report has four sections")
  expect held.lines.size + canceled.lines.size == series.meetings.size + Int(series.is_cut_short())
  expect held.lines.map(line => copy line[..10])
    == held_days(series).sorted().map(day => "{days.date(day)}")
  expect stranded.lines.size == series.stranded.size

  for each in series.stranded {
    expect stranded.lines.any(line => line.contains("{days.date(each.exception.made_for)}"))
  }

  for day, meeting in series.meetings {
    on = "{days.date(meeting.actual_day())}"
    if meeting.is_canceled() {
      expect canceled.lines.any(line => line.starts_with(on))
    } else if series.ever_canceled.has(day) {
      expect held.lines.any(line => line.starts_with(on) and line.contains("BACK ON"))
    }
  }
}
