// Writes out a series for people to read.
import ./carry { Stranded }
import ./days { Day, date }
import ./grid { Weekday }
import ./meeting { Exception, Meeting }
import ./series { Series }
import ./syntax

pub fn write(series: Series) -> Text {
  meetings = series.meetings.values()
  held =
    meetings.filter(meeting => not meeting.is_canceled()).sorted_by(meeting => meeting.actual_day())
  var canceled =
    meetings.filter(meeting => meeting.is_canceled()).map(meeting => meeting_line(series, meeting))
  if series.is_cut_short {
    canceled.push("all meetings with usual dates from {date(series.span.end)} on")
  }

  sections = [
    section("Series", series.parts.map(part => syntax.write_part(part))),
    section("Meetings", held.map(meeting => meeting_line(series, meeting))),
    section("Canceled", canceled),
    section(
      "Stranded",
      series.stranded.sorted_by(each => each.day).map(each => stranded_line(each)),
    ),
  ]

  sections.join("\n")
}

fn meeting_line(series: Series, meeting: Meeting) -> Text {
  var notes = List<Text>()
  if series.ever_canceled.has(meeting.day) and not meeting.is_canceled() {
    notes.push("BACK ON after being canceled")
  }

  if meeting.actual_day() != meeting.day { notes.push("moved from {date(meeting.day)}") }
  if meeting.exception is some(exception) and exception.made_for != meeting.day {
    notes.push("carried over from {date(exception.made_for)}")
  }

  day = with_weekday(meeting.actual_day())
  if notes.is_empty() { day } else { "{day}  {notes.join("; ")}" }
}

fn stranded_line(stranded: Stranded) -> Text {
  Exception { made_for, change } = stranded.exception
  what = match change {
    :canceled => "cancel {date(made_for)}"
    :moved_to(day) => "move {date(made_for)} to {date(day)}"
  }

  carried = if stranded.day == made_for { "" } else { " (carried over to {date(stranded.day)})" }
  why = match stranded.reason {
    :no_counterpart(unit) => "the new pattern had no meeting that {unit.name}"
    :taken => "its counterpart belonged to another meeting"
    :series_ended => "the series was ended before it"
  }

  "{what}{carried}: {why}"
}

fn section(title: Str, lines: [Text]) -> Text {
  if lines.is_empty() { return "{title}: none\n" }

  var text = "{title}:\n"
  for line in lines { text.add("  {line}\n") }
  text
}

fn with_weekday(day: Day) -> Text {
  "{date(day)} {Weekday.all[date(day).weekday() - 1].title[..3]}"
}
