// Writes out a series for people to read.
import ./days { Day, date }
import ./grid { Weekday }
import ./meeting { Meeting }
import ./series { Series }
import ./syntax

pub fn write(series: Series) -> Text {
  meetings = series.meetings.values()
  held =
    meetings.filter(meeting => not meeting.is_canceled()).sorted_by(meeting => meeting.actual_day())
  canceled = meetings.filter(meeting => meeting.is_canceled())
  sections = [
    section("Series", series.parts.map(part => syntax.write_part(part))),
    section("Meetings", held.map(meeting => meeting_line(series, meeting))),
    section("Canceled", canceled.map(meeting => meeting_line(series, meeting))),
  ]

  sections.join("\n")
}

fn meeting_line(series: Series, meeting: Meeting) -> Text {
  var notes = List<Text>()
  if series.ever_canceled.has(meeting.day) and not meeting.is_canceled() {
    notes.push("BACK ON after being canceled")
  }

  if meeting.actual_day() != meeting.day { notes.push("moved from {date(meeting.day)}") }

  day = with_weekday(meeting.actual_day())
  if notes.is_empty() { day } else { "{day}  {notes.join("; ")}" }
}

fn section(title: Str, lines: [Text]) -> Text {
  if lines.is_empty() { return "{title}: none\n" }

  var text = "{title}:\n"
  for line in lines { text.add("  {line}\n") }
  text
}

fn with_weekday(day: Day) -> Text {
  "{date(day)} {Weekday.all[date(day).weekday() - 1].title[..3]}"
}
