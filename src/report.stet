// Writes out a series for people to read.
import ./carry { Stranded }
import ./days { Day, date }
import ./grid { Weekday }
import ./meeting { Exception, Meeting }
import ./series { Series }
import ./syntax

pub fn write(series: Series) -> Text {
  claim result
    == section("Series", part_lines(series))
      + "\n"
      + section("Meetings", held_lines(series))
      + "\n"
      + section("Canceled", canceled_lines(series))
      + "\n"
      + section("Stranded", stranded_lines(series))

  // **No meeting and no stranded exception goes unannounced.**
  claim every _, meeting in series.meetings { shows(result, meeting_line(series, meeting)) }
  claim every each in series.stranded { shows(result, stranded_line(each)) }

  sections = [
    section("Series", part_lines(series)),
    section("Meetings", held_lines(series)),
    section("Canceled", canceled_lines(series)),
    section("Stranded", stranded_lines(series)),
  ]

  // A line that's in its section is in the whole report.
  spec up_to_held = sections[0].bytes + "\n"
  spec up_to_canceled = up_to_held + sections[1].bytes + "\n"
  spec up_to_stranded = up_to_canceled + sections[2].bytes + "\n"
  proof still_shows(up_to_held, sections[1], "\n" + sections[2].bytes + "\n" + sections[3].bytes)

  // That goes for a canceled meeting,
  proof still_shows(up_to_canceled, sections[2], "\n" + sections[3].bytes)

  // and for a stranded exception.
  proof still_shows(up_to_stranded, sections[3], "")
  sections.join("\n")
}

// Whether the text has this line, indented as in a section.
spec fn shows(text: [u8], line: [u8]) -> Bool {
  opaque

  text.contains("  " + line + "\n")
}

// Adding text around a line doesn't hide it.
proof fn still_shows(head: [u8], text: [u8], tail: [u8]) {
  claim every line: Text {
    if shows(text, line) { shows(head + text + tail, line) }
  }
}

fn part_lines(series: Series) -> List<Text> {
  claim result.size == series.parts.size
  claim every at, part in series.parts { result[at] == syntax.write_part(part) }

  series.parts.map(part => syntax.write_part(part))
}

fn held_lines(series: Series) -> List<Text> {
  claim result.size == series.meetings.values().count(meeting => not meeting.is_canceled())
  claim every _, meeting in series.meetings {
    meeting.is_canceled() or result.has(meeting_line(series, meeting))
  }

  claim every line in result {
    any _, meeting in series.meetings {
      not meeting.is_canceled() and line == meeting_line(series, meeting)
    }
  }

  held = series.meetings.values().filter(meeting => not meeting.is_canceled())
  held.sorted_by(meeting => meeting.actual_day()).map(meeting => meeting_line(series, meeting))
}

fn canceled_lines(series: Series) -> List<Text> {
  claim result.size
    == series.meetings.values().count(meeting => meeting.is_canceled()) + Int(series.is_cut_short)
  claim every _, meeting in series.meetings {
    not meeting.is_canceled() or result.has(meeting_line(series, meeting))
  }

  claim if series.is_cut_short {
    result.last() == "all meetings with usual dates from {date(series.span.end)} on"
  }

  canceled = series.meetings.values().filter(meeting => meeting.is_canceled())
  var lines = canceled.map(meeting => meeting_line(series, meeting))
  if series.is_cut_short {
    lines.push("all meetings with usual dates from {date(series.span.end)} on")
  }

  lines
}

fn stranded_lines(series: Series) -> List<Text> {
  claim result.size == series.stranded.size
  claim every at, each in series.stranded { result[at] == stranded_line(each) }

  series.stranded.map(each => stranded_line(each))
}

fn meeting_line(series: Series, meeting: Meeting) -> Text {
  // The mark follows the date and its weekday, just if the meeting's usual day is on record.
  claim result.starts_with("{date(meeting.actual_day())} ") and result.size >= 14
  claim result.bytes[14..].starts_with("  BACK ON")
    == (series.ever_canceled.has(meeting.day) and not meeting.is_canceled())

  var notes = List<Text>()
  if series.ever_canceled.has(meeting.day) and not meeting.is_canceled() {
    notes.push("BACK ON after being canceled")
  }

  if meeting.actual_day() != meeting.day { notes.push("moved from {date(meeting.day)}") }
  if meeting.exception is some(exception) and exception.made_for != meeting.day {
    notes.push("carried over from {date(exception.made_for)}")
  }

  day = with_weekday(meeting.actual_day())
  if notes.is_empty() { day } else { "{day}  {notes.join("; ")}" }
}

fn stranded_line(stranded: Stranded) -> Text {
  claim match stranded.exception.change {
    :canceled => result.starts_with("cancel {date(stranded.exception.made_for)}")
    :moved_to(day) => result.starts_with("move {date(stranded.exception.made_for)} to {date(day)}")
  }

  Exception { made_for, change } = stranded.exception
  what = match change {
    :canceled => "cancel {date(made_for)}"
    :moved_to(day) => "move {date(made_for)} to {date(day)}"
  }

  carried = if stranded.day == made_for { "" } else { " (carried over to {date(stranded.day)})" }
  why = match stranded.reason {
    :no_counterpart(unit) => "the new pattern had no meeting that {unit.name}"
    :taken => "its counterpart belonged to another meeting"
    :series_ended => "the series was ended before it"
  }

  "{what}{carried}: {why}"
}

fn section(title: Str, lines: [Text]) -> Text {
  claim if lines.is_empty() {
    result == "{title}: none\n"
  } else {
    result.bytes == "{title}:\n".bytes + lines.flat_map(line => "  {line}\n".bytes)
  }

  claim every line in lines { shows(result, line) }

  if lines.is_empty() { return "{title}: none\n" }

  var text = "{title}:\n"
  for line in lines { text.add("  {line}\n") }

  text
}

fn with_weekday(day: Day) -> Text {
  claim result.starts_with("{date(day)} ") and result.size == 14

  "{date(day)} {Weekday.all[date(day).weekday() - 1].title[..3]}"
}
