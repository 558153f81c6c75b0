pub data Section { title: Text, lines: List<Text> }

// Writes the schedule's report, and reads its sections back.
pub fn sections_of(schedule: Schedule) -> List<Section> {
  write(schedule).split_text("\n\n").map(text => Section {
    title: text.cut(':').0,
    lines: text.lines()[1..].map(line => copy line.trim()),
  })
}
