// Writes out a schedule for people to read.
import ./carry { Stranded }
import ./days { Day, date }
import ./grid { Weekday }
import ./meeting { Exception }
import ./schedule { Listing, Schedule }
import ./series { Series }
import ./syntax

pub fn write(schedule: Schedule) -> Text {
  claim result
    == section("Series", part_lines(schedule.series))
      + "\n"
      + section("Meetings", held_lines(schedule))
      + "\n"
      + section("Canceled", canceled_lines(schedule))
      + "\n"
      + skipped_section(schedule)
      + section("Stranded", stranded_lines(schedule))

  // **No meeting and no stranded exception goes unannounced.**
  claim every each in schedule.listings { shows(result, meeting_line(schedule.series, each)) }
  claim every each in schedule.stranded { shows(result, stranded_line(each)) }

  parts = section("Series", part_lines(schedule.series))
  held = section("Meetings", held_lines(schedule))
  canceled = section("Canceled", canceled_lines(schedule))
  skipped = skipped_section(schedule)
  stranded = section("Stranded", stranded_lines(schedule))

  // A line that's in its section is in the whole report.
  spec up_to_held = parts.bytes + "\n"
  spec up_to_canceled = up_to_held + held.bytes + "\n"
  spec up_to_skipped = up_to_canceled + canceled.bytes + "\n"

  // That goes for a meeting that's held,
  proof still_shows(up_to_held, held, "\n" + canceled.bytes + "\n" + skipped.bytes + stranded.bytes)

  // for a canceled one,
  proof still_shows(up_to_canceled, canceled, "\n" + skipped.bytes + stranded.bytes)

  // for a skipped one,
  proof still_shows(up_to_skipped, skipped, stranded)

  // and for a stranded exception.
  proof still_shows(up_to_skipped + skipped.bytes, stranded, "")
  "{parts}\n{held}\n{canceled}\n{skipped}{stranded}"
}

// Whether the text has this line, indented as in a section.
spec fn shows(text: [u8], line: [u8]) -> Bool {
  opaque

  text.contains("  " + line + "\n")
}

// Adding text around a line doesn't hide it.
proof fn still_shows(head: [u8], text: [u8], tail: [u8]) {
  claim every line: Text {
    if shows(text, line) { shows(head + text + tail, line) }
  }
}

fn part_lines(series: Series) -> List<Text> {
  claim result.size == series.parts.size
  claim every at, part in series.parts { result[at] == syntax.write_part(part) }

  series.parts.map(part => syntax.write_part(part))
}

fn held_lines(schedule: Schedule) -> List<Text> {
  claim result.size == schedule.listings.count(each => each.outcome is :held(_))
  claim every each in schedule.listings {
    if each.outcome is :held(_) { result.has(meeting_line(schedule.series, each)) }
  }

  claim every line in result {
    any each in schedule.listings {
      each.outcome is :held(_) and line == meeting_line(schedule.series, each)
    }
  }

  held = schedule.listings.filter(each => each.outcome is :held(_))
  held.sorted_by(each => each.day()).map(each => meeting_line(schedule.series, each))
}

fn canceled_lines(schedule: Schedule) -> List<Text> {
  claim result.size
    == schedule.listings.count(each => each.outcome is :canceled)
      + Int(schedule.series.is_cut_short())
  claim every each in schedule.listings {
    if each.outcome is :canceled { result.has(meeting_line(schedule.series, each)) }
  }

  claim if schedule.series.is_cut_short() {
    result.last() == "all meetings with usual dates from {date(schedule.series.span.end)} on"
  }

  canceled = schedule.listings.filter(each => each.outcome is :canceled)
  var lines = canceled.map(each => meeting_line(schedule.series, each))
  if schedule.series.is_cut_short() {
    lines.push("all meetings with usual dates from {date(schedule.series.span.end)} on")
  }

  lines
}

// Returns the section and the blank line after it, or nothing if the plan has no `close` line.
fn skipped_section(schedule: Schedule) -> Text {
  claim if any notice in schedule.closures.notices { notice is :close(_) | :close_every(_) } {
    result == section("Skipped", skipped_lines(schedule)) + "\n"
  } else {
    result == ""
  }

  if schedule.closures.has_close_line() {
    section("Skipped", skipped_lines(schedule)) + "\n"
  } else {
    ""
  }
}

fn skipped_lines(schedule: Schedule) -> List<Text> {
  claim result.size == schedule.listings.count(each => each.outcome is :skipped)
  claim every each in schedule.listings {
    if each.outcome is :skipped { result.has(meeting_line(schedule.series, each)) }
  }

  skipped = schedule.listings.filter(each => each.outcome is :skipped)
  skipped.map(each => meeting_line(schedule.series, each))
}

fn stranded_lines(schedule: Schedule) -> List<Text> {
  claim result.size == schedule.stranded.size
  claim every at, each in schedule.stranded { result[at] == stranded_line(each) }

  schedule.stranded.map(each => stranded_line(each))
}

fn meeting_line(series: Series, listing: Listing) -> Text {
  // The mark follows the date and its weekday, just if the meeting is held and its usual day is on
  // record.
  claim result.starts_with("{date(listing.day())} ") and result.size >= 14
  claim result.bytes[14..].starts_with("  BACK ON")
    == (series.ever_canceled.includes(listing.meeting.day) and listing.outcome is :held(_))

  // A skipped meeting has no notes.
  claim if listing.outcome is :skipped { result.size == 14 }

  Listing { meeting, outcome } = listing
  day = with_weekday(listing.day())
  if outcome is :skipped { return day }

  var notes = List<Text>()
  if series.ever_canceled.has(meeting.day) and outcome is :held(_) {
    notes.push("BACK ON after being canceled")
  }

  if listing.day() != meeting.actual_day() { notes.push("shifted from {date(meeting.day)}") }
  if meeting.actual_day() != meeting.day { notes.push("moved from {date(meeting.day)}") }
  if meeting.exception is some(exception) and exception.made_for != meeting.day {
    notes.push("carried over from {date(exception.made_for)}")
  }

  if notes.is_empty() { day } else { "{day}  {notes.join("; ")}" }
}

fn stranded_line(stranded: Stranded) -> Text {
  claim match stranded.exception.change {
    :canceled => result.starts_with("cancel {date(stranded.exception.made_for)}")
    :moved_to(day) => result.starts_with("move {date(stranded.exception.made_for)} to {date(day)}")
  }

  Exception { made_for, change } = stranded.exception
  what = match change {
    :canceled => "cancel {date(made_for)}"
    :moved_to(day) => "move {date(made_for)} to {date(day)}"
  }

  carried = if stranded.day == made_for { "" } else { " (carried over to {date(stranded.day)})" }
  why = match stranded.reason {
    :no_counterpart(unit) => "the new pattern had no meeting that {unit.name}"
    :taken => "its counterpart belonged to another meeting"
    :series_ended => "the series was ended before it"
    :came_back => "its meeting came back without it"
    :closed => "that day is closed"
  }

  "{what}{carried}: {why}"
}

fn section(title: Str, lines: [Text]) -> Text {
  claim if lines.is_empty() {
    result == "{title}: none\n"
  } else {
    result.bytes == "{title}:\n".bytes + lines.flat_map(line => "  {line}\n".bytes)
  }

  claim every line in lines { shows(result, line) }

  if lines.is_empty() { return "{title}: none\n" }

  var text = "{title}:\n"
  for line in lines { text.add("  {line}\n") }

  text
}

fn with_weekday(day: Day) -> Text {
  claim result.starts_with("{date(day)} ") and result.size == 14

  "{date(day)} {Weekday.all[date(day).weekday() - 1].title[..3]}"
}
