// Writes out a series for people to read.
import ./days { Day }
import ./grid { Weekday }
import ./series { Series }
import ./syntax

pub fn write(series: Series) -> Text {
  sections = [
    section("Series", series.parts.map(part => syntax.write_part(part))),
    section("Meetings", series.meetings.keys().map(day => with_weekday(day))),
  ]

  sections.join("\n")
}

fn section(title: Str, lines: [Text]) -> Text {
  if lines.is_empty() { return "{title}: none\n" }

  var text = "{title}:\n"
  for line in lines { text.add("  {line}\n") }
  text
}

fn with_weekday(day: Day) -> Text {
  date = days.date(day)
  "{date} {Weekday.all[date.weekday() - 1].title[..3]}"
}
