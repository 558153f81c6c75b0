import ./plans/common {
  end_in_april, refusal, report_of, section, spring, to_fifth_tuesday, to_last_thursday, to_may,
  winter,
}
import ./report

test "a weekday's name gives dates on that weekday" {
  names = ["Monday", "Tuesday", "Wednesday", "Thursday", "Friday", "Saturday", "Sunday"]
  for at, name in names {
    expect section("Meetings", ["from 2027-03-01 until 2027-03-07 every week on {name}"])
      == ["2027-03-0{at + 1} {name[..3]}"]
  }
}

test "one meeting is canceled, and another is moved past the next" {
  lines = [spring, "cancel 2027-05-11", "move 2027-03-09 to 2027-04-14"]
  expect section("Meetings", lines) == ["2027-04-13 Tue", "2027-04-14 Wed  moved from 2027-03-09"]
  expect section("Canceled", lines) == ["2027-05-11 Tue"]
}

test "a moved meeting can be canceled, and canceling it twice does no harm" {
  lines = [spring, "move 2027-03-09 to 2027-03-10", "cancel 2027-03-09", "cancel 2027-03-09"]
  expect section("Meetings", lines) == ["2027-04-13 Tue", "2027-05-11 Tue"]
  expect section("Canceled", lines) == ["2027-03-09 Tue"]
}

test "a restored meeting is announced if it had been canceled" {
  lines = [
    spring,
    "cancel 2027-03-09",
    "move 2027-04-13 to 2027-04-14",
    "restore 2027-03-09",
    "restore 2027-04-13",
  ]

  expect section("Meetings", lines)
    == ["2027-03-09 Tue  BACK ON after being canceled", "2027-04-13 Tue", "2027-05-11 Tue"]
}

test "an edit that makes no sense is refused" {
  expect refusal([spring, "move 2027-03-09 to 2027-03-10", "cancel 2027-03-10"])
    == "the pattern has no meeting on 2027-03-10 (a moved meeting goes by its usual date)"
  expect refusal([spring, "cancel 2027-03-09", "move 2027-03-09 to 2027-03-10"])
    == "the meeting of 2027-03-09 is canceled, so restore it before you move it"
  expect refusal([spring, "restore 2027-03-09"])
    == "the meeting of 2027-03-09 is neither moved nor canceled"
  expect refusal([spring, spring]).starts_with("expected an edit")
}

test "exceptions follow their months from the second Tuesday to the last Thursday" {
  lines = [spring, "cancel 2027-03-09", "move 2027-04-13 to 2027-04-15", to_last_thursday]
  expect section("Meetings", lines)
    == ["2027-04-15 Thu  moved from 2027-04-29; carried over from 2027-04-13", "2027-05-27 Thu"]
  expect section("Canceled", lines) == ["2027-03-25 Thu  carried over from 2027-03-09"]
  expect section("Stranded", lines) == []
}

test "a missing fifth weekday strands its month's exception" {
  lines = [spring, "cancel 2027-05-11", "move 2027-04-13 to 2027-04-15", to_fifth_tuesday]
  expect section("Meetings", lines) == ["2027-03-30 Tue"]
  expect section("Stranded", lines) == [
    "move 2027-04-13 to 2027-04-15: the new pattern had no meeting that month",
    "cancel 2027-05-11: the new pattern had no meeting that month",
  ]
}

test "a stranded cancellation takes effect again, and a stranded move doesn't" {
  lines = [
    spring,
    "cancel 2027-05-11",
    "move 2027-04-13 to 2027-04-15",
    to_fifth_tuesday,
    to_last_thursday,
  ]
  expect section("Meetings", lines) == ["2027-03-25 Thu", "2027-04-29 Thu"]
  expect section("Canceled", lines) == ["2027-05-27 Thu  carried over from 2027-05-11"]
  expect section("Stranded", lines).size == 1
}

test "a stranded cancellation doesn't say that there's no meeting when its month has one" {
  // 27 May arrives as a weekly meeting, in another week, and then stays on as May's monthly one.
  lines = [
    spring,
    "cancel 2027-05-11",
    to_fifth_tuesday,
    "change all to every 4 weeks on Thursday",
    to_last_thursday,
  ]

  expect section("Meetings", lines) == ["2027-03-25 Thu", "2027-04-29 Thu", "2027-05-27 Thu"]
  expect section("Stranded", lines)
    == ["cancel 2027-05-11: its counterpart belonged to another meeting"]
}

test "a weekly meeting's counterpart is in the same week, even in another month" {
  lines = [
    "from 2027-03-01 until 2027-04-30 every week on Tuesday",
    "cancel 2027-03-09",
    "cancel 2027-03-30",
    "change all to every month on the first Friday",
  ]

  expect section("Meetings", lines) == ["2027-03-05 Fri"]
  expect section("Canceled", lines) == ["2027-04-02 Fri  carried over from 2027-03-30"]
  expect section("Stranded", lines)
    == ["cancel 2027-03-09: the new pattern had no meeting that week"]
}

test "a canceled date that returns through other patterns is announced" {
  lines = [spring, "cancel 2027-03-09", to_last_thursday, "change all to every week on Tuesday"]
  expect section("Meetings", lines)[1] == "2027-03-09 Tue  BACK ON after being canceled"
  expect section("Canceled", lines) == ["2027-03-23 Tue  carried over from 2027-03-09"]
}

test "a restored meeting is still announced after its pattern changes" {
  lines = [spring, "cancel 2027-03-09", "restore 2027-03-09", to_last_thursday]
  expect section("Meetings", lines)
    == ["2027-03-25 Thu  BACK ON after being canceled", "2027-04-29 Thu", "2027-05-27 Thu"]
}

test "a change to later meetings splits the series, and leaves earlier exceptions alone" {
  lines = [
    spring,
    "move 2027-03-09 to 2027-04-20",
    "cancel 2027-05-11",
    "change 2027-04-13 and later to every month on the last Thursday",
  ]

  expect section("Series", lines) == [
    "from 2027-03-01 until 2027-03-31 every month on the second Tuesday",
    "from 2027-04-01 until 2027-05-31 every month on the last Thursday",
  ]
  expect section("Meetings", lines) == ["2027-04-20 Tue  moved from 2027-03-09", "2027-04-29 Thu"]
  expect section("Canceled", lines) == ["2027-05-27 Thu  carried over from 2027-05-11"]
}

test "the named meeting may move back in its month, but not as far as the one before" {
  to_first_monday = "and later to every month on the first Monday"
  expect section("Meetings", [spring, "change 2027-04-13 {to_first_monday}"])
    == ["2027-03-09 Tue", "2027-04-05 Mon", "2027-05-03 Mon"]

  weekly = "from 2027-04-01 until 2027-05-31 every week on Tuesday"
  expect section("Meetings", [weekly, "change 2027-04-13 {to_first_monday}"])
    == ["2027-04-06 Tue", "2027-05-03 Mon"]
}

test "a weekly pattern begins in the named meeting's week" {
  expect section("Meetings", [spring, "change 2027-05-11 and later to every 2 weeks on Monday"])
    == ["2027-03-09 Tue", "2027-04-13 Tue", "2027-05-10 Mon", "2027-05-24 Mon"]
}

test "an edit to later meetings can't strand one that was moved ahead of it" {
  moved = "move 2027-05-11 to 2027-03-20"
  expect refusal([spring, moved, "change 2027-04-13 and later to every month on the fifth Tuesday"])
    == "this would strand the meeting of 2027-05-11, which was moved ahead to 2027-03-20"

  // The named meeting itself is never an earlier one.
  lines = [spring, moved, "change 2027-05-11 and later to every month on the fifth Tuesday"]
  expect section("Stranded", lines).size == 1
}

test "when two meetings have one counterpart, the earlier one's exception gets it" {
  // The week of 1 March has a weekly meeting, and the rest of the month has a monthly one.
  mixed: List<Str> = [
    "from 2027-03-01 until 2027-03-31 every week on Monday",
    "change 2027-03-08 and later to every month on the last Thursday",
    "cancel 2027-03-25",
  ]

  lines = mixed + ["move 2027-03-01 to 2027-03-02", "change all to every month on the first Friday"]
  expect section("Meetings", lines)
    == ["2027-03-02 Tue  moved from 2027-03-05; carried over from 2027-03-01"]
  expect section("Stranded", lines)
    == ["cancel 2027-03-25: its counterpart belonged to another meeting"]

  // A meeting that keeps its date doesn't pick up another's cancellation.
  expect section("Meetings", mixed + ["change all to every month on the first Monday"])
    == ["2027-03-01 Mon"]
}

test "of two stranded cancellations, the earlier meeting's takes effect again" {
  lines = [
    "from 2027-03-01 until 2027-03-31 every week on Monday",
    "change 2027-03-08 and later to every month on the last Thursday",
    "cancel 2027-03-25",
    "change all to every month on the first Monday",
    "cancel 2027-03-01",
    "change all to every month on the fifth Friday",
    "change all to every month on the first Monday",
  ]

  expect section("Canceled", lines) == ["2027-03-01 Mon"]
  expect section("Stranded", lines)
    == ["cancel 2027-03-25: its counterpart belonged to another meeting"]
}

test "an earlier part's meeting isn't mistaken for a counterpart" {
  // March keeps its weekly meeting of the 1st, but has no fifth Friday.
  lines = [
    "from 2027-03-01 until 2027-04-30 every week on Monday",
    "change 2027-03-08 and later to every month on the last Thursday",
    "cancel 2027-03-25",
    "change 2027-03-25 and later to every month on the fifth Friday",
  ]

  expect section("Stranded", lines)
    == ["cancel 2027-03-25: the new pattern had no meeting that month"]
}

test "a split keeps the rhythm of an interval, and the exceptions on both sides" {
  lines: List<Str> = [
    "from 2027-01-01 until 2027-12-31 every 3 months on the second Tuesday",
    "cancel 2027-01-12",
    "move 2027-04-13 to 2027-04-01",
  ]

  split = lines + ["split at 2027-04-13", "split at 2027-04-13"]
  expect section("Series", split) == [
    "from 2027-01-01 until 2027-04-12 every 3 months on the second Tuesday",
    "from 2027-04-13 until 2027-12-31 every 3 months on the second Tuesday",
  ]

  for title in ["Meetings", "Canceled", "Stranded"] {
    expect section(title, split) == section(title, lines)
  }
}

test "canceling later meetings ends the series, and strands their exceptions" {
  lines = [spring, "move 2027-05-11 to 2027-05-12", end_in_april]
  expect section("Meetings", lines) == ["2027-03-09 Tue"]
  expect section("Canceled", lines) == ["all meetings with usual dates from 2027-04-01 on"]
  expect section("Stranded", lines)
    == ["move 2027-05-11 to 2027-05-12: the series was ended before it"]

  expect refusal([spring, "move 2027-05-11 to 2027-03-20", end_in_april])
    .starts_with("this would strand the meeting of 2027-05-11")
}

test "a meeting that was canceled with the later ones doesn't return sooner in its month" {
  lines = [spring, end_in_april, "change all to every month on the first Monday"]
  expect section("Meetings", lines) == ["2027-03-01 Mon"]
}

test "a series that's wholly canceled stays so" {
  expect section("Meetings", [spring, "cancel all"]) == []
  expect section("Canceled", [spring, "cancel all"])
    == ["all meetings with usual dates from 2027-03-01 on"]
  expect refusal([spring, "cancel all", to_last_thursday]) == "the whole series has been canceled"
}

test "edits work in the calendar's first and last weeks, which aren't whole" {
  first = [
    "from 0000-01-01 until 0000-01-07 every week on Saturday",
    "cancel 0000-01-01",
    "change 0000-01-01 and later to every 9223372036854775807 weeks on Sunday",
  ]

  expect section("Canceled", first) == ["0000-01-02 Sun  carried over from 0000-01-01"]

  last = [
    "from 9999-12-27 until 9999-12-31 every week on Friday",
    "cancel 9999-12-31",
    "change all to every week on Sunday",
  ]

  expect section("Stranded", last)
    == ["cancel 9999-12-31: the new pattern had no meeting that week"]
}

test "a comment ends at a carriage return" {
  expect section("Canceled", ["{spring} # Board\rcancel 2027-03-09\r"]) == ["2027-03-09 Tue"]
}

test "every line is read and counted, however it ends" {
  endings: List<Str> = ["\n", "\r\n", "\r"]
  lines: List<Str> = [spring, "cancel 2027-03-09", to_last_thursday]
  var plan = ""
  for line in lines { plan.add("{line}{each("", " # a note")}{each(endings)}") }

  expect report_of([plan]) == report_of(lines)
  expect run("{plan}nonsense") fails Mistake { line_number: 4, .. }
}

test "a damaged edit is either made or refused" (position: u8, new_byte: u8?) {
  lines = [
    "move 2027-03-09 to 2027-03-10",
    "split at 2027-04-13",
    "change 2027-04-13 and later to every 2 weeks on Friday",
    "cancel 2027-05-14 and later",
    "change all to every month on day 31",
  ]

  var edits = lines.join("\n").into_bytes()
  at = Int(position) % edits.size
  if new_byte is some(byte) { edits[at] = byte } else { edits.truncate(at) }
  series = run(concat([spring, "\n", edits])) catch Mistake(_) { return }
  expect report.write(series).starts_with("Series")
}

test "meetings on closed days are skipped, and a canceled one stays canceled" {
  lines = [
    "from 2027-11-15 until 2028-01-09 every week on Thursday",
    "close every year on the fourth Thursday of November",
    "close 2027-12-23 until 2027-12-30",
    "close every year on February 29",
    "cancel 2027-12-30",
  ]

  expect report_of(lines) == """
    Series:
      from 2027-11-15 until 2028-01-09 every week on Thursday

    Meetings:
      2027-11-18 Thu
      2027-12-02 Thu
      2027-12-09 Thu
      2027-12-16 Thu
      2028-01-06 Thu

    Canceled:
      2027-12-30 Thu

    Skipped:
      2027-11-25 Thu
      2027-12-23 Thu

    Stranded: none

    """
}

test "closed days stay on their dates when the pattern changes, and strand moves to them" {
  lines = [
    to_may,
    "close 2027-02-09",
    "move 2027-03-09 to 2027-03-11",
    "move 2027-04-13 to 2027-04-15",
    "move 2027-05-11 to 2027-05-13",
    "close 2027-03-11",
    "close 2027-04-29",
    "close 2027-05-13 until 2027-05-27",
    to_last_thursday,
  ]

  expect report_of(lines) == """
    Series:
      from 2027-01-01 until 2027-05-31 every month on the last Thursday

    Meetings:
      2027-01-28 Thu
      2027-02-25 Thu
      2027-03-25 Thu
      2027-04-15 Thu  moved from 2027-04-29; carried over from 2027-04-13

    Canceled: none

    Skipped:
      2027-05-27 Thu

    Stranded:
      move 2027-03-09 to 2027-03-11 (carried over to 2027-03-25): that day is closed
      move 2027-05-11 to 2027-05-13 (carried over to 2027-05-27): that day is closed

    """
}

test "only a meeting's last move counts, and its day may be opened afterward" {
  lines = [
    winter,
    "close every Saturday",
    "move 2027-02-09 to 2027-02-13",
    "open 2027-02-13",
    "move 2027-03-09 to 2027-03-13",
    "move 2027-03-09 to 2027-03-12",
  ]

  expect report_of(lines) == """
    Series:
      from 2027-01-01 until 2027-03-31 every month on the second Tuesday

    Meetings:
      2027-01-12 Tue
      2027-02-13 Sat  moved from 2027-02-09
      2027-03-12 Fri  moved from 2027-03-09

    Canceled: none

    Skipped: none

    Stranded: none

    """
}

test "a day that no year has, or a range that runs backward, is a mistake on its line" {
  expect refusal([winter, "close every Sunday", "close every year on April 31"])
    == "no year has that day"
  expect refusal([winter, "close 2027-02-10 until 2027-02-09"])
    == "the closed days end before they start"
}

test "days can be closed anywhere after the series' line, and not before it" {
  expect refusal(["close every Sunday"]).starts_with("expected the series")
  expect section("Skipped", [spring, "cancel all", "close every Tuesday"]) == []
}

test "only a close line brings the Skipped section, even if it closes no meeting's day" {
  expect section("Skipped", [spring, "close 1999-01-01", "open 1999-01-01"]) == []
  expect report_of([spring, "open 2027-03-09", "if closed meet later"]) == report_of([spring])
}

test "a skipped meeting has no notes, even if it was back on" {
  lines = [spring, "close 2027-03-09", "cancel 2027-03-09", "restore 2027-03-09"]
  expect section("Skipped", lines) == ["2027-03-09 Tue"]
}

test "a move to a closed day is listed after what edits stranded from the same date" {
  lines = [
    spring,
    "move 2027-04-13 to 2027-04-20",
    "move 2027-05-11 to 2027-05-12",
    to_fifth_tuesday,
    "change all to every month on the second Tuesday",
    "move 2027-04-13 to 2027-04-14",
    "close every Wednesday",
  ]

  expect section("Meetings", lines) == ["2027-03-09 Tue", "2027-04-13 Tue", "2027-05-11 Tue"]
  expect section("Stranded", lines) == [
    "move 2027-04-13 to 2027-04-20: its meeting came back without it",
    "move 2027-04-13 to 2027-04-14: that day is closed",
    "move 2027-05-11 to 2027-05-12: its meeting came back without it",
  ]
}

test "edits are accepted and refused as if no day were closed" {
  ahead: List<Str> = [spring, "move 2027-05-11 to 2027-03-20"]
  expect refusal(ahead + ["close 2027-03-20", end_in_april]).starts_with("this would strand")

  lines = ahead + ["move 2027-04-13 to 2027-03-15", "close 2027-03-15", end_in_april]
  expect section("Stranded", lines) == [
    "move 2027-04-13 to 2027-03-15: the series was ended before it",
    "move 2027-05-11 to 2027-03-20: the series was ended before it",
  ]
}

test "the last choice counts, and a monthly meeting is shifted by up to seven days" {
  lines = [
    "from 2027-05-01 until 2027-10-31 every month on the last day",
    "if closed meet earlier",
    "close every Saturday",
    "close every Sunday",
    "close every year on the last Monday of May",
    "close 2027-06-30 until 2027-07-06",
    "close 2027-08-31 until 2027-09-07",
    "cancel 2027-07-31",
    "restore 2027-07-31",
    "if closed meet later",
  ]

  expect report_of(lines) == """
    Series:
      from 2027-05-01 until 2027-10-31 every month on the last day

    Meetings:
      2027-06-01 Tue  shifted from 2027-05-31
      2027-07-07 Wed  shifted from 2027-06-30
      2027-08-02 Mon  BACK ON after being canceled; shifted from 2027-07-31
      2027-09-30 Thu
      2027-11-01 Mon  shifted from 2027-10-31

    Canceled: none

    Skipped:
      2027-08-31 Tue

    Stranded: none

    """
}

test "a weekly meeting takes the nearest open day in its week, and the later on a tie" {
  lines = [
    "from 2027-03-01 until 2027-04-04 every week on Friday",
    "open 2027-03-13",
    "close every Saturday",
    "close every Sunday",
    "close 2027-03-05",
    "close 2027-03-12",
    "close 2027-03-16 until 2027-03-26",
    "if closed meet nearest",
  ]

  expect report_of(lines) == """
    Series:
      from 2027-03-01 until 2027-04-04 every week on Friday

    Meetings:
      2027-03-04 Thu  shifted from 2027-03-05
      2027-03-13 Sat  shifted from 2027-03-12
      2027-03-15 Mon  shifted from 2027-03-19
      2027-04-02 Fri

    Canceled: none

    Skipped:
      2027-03-26 Fri

    Stranded: none

    """
}

test "a shift may leave the series' dates, or land on another meeting's" {
  lines = [
    "from 2027-01-01 until 2027-06-30 every month on day 1",
    "Close Every Year On January 1  # New Year's Day",
    "close every Saturday",
    "if closed meet earlier",
    "move 2027-04-01 to 2027-04-30",
    "split at 2027-05-01",
    "cancel 2027-06-01 and later",
  ]

  expect report_of(lines) == """
    Series:
      from 2027-01-01 until 2027-04-30 every month on day 1
      from 2027-05-01 until 2027-05-31 every month on day 1

    Meetings:
      2026-12-31 Thu  shifted from 2027-01-01
      2027-02-01 Mon
      2027-03-01 Mon
      2027-04-30 Fri  moved from 2027-04-01
      2027-04-30 Fri  shifted from 2027-05-01

    Canceled:
      all meetings with usual dates from 2027-06-01 on

    Skipped: none

    Stranded: none

    """
}

test "a meeting whose move is stranded is shifted from its usual date" {
  to = each("2027-03-09", "2027-03-23")
  lines = [spring, "move 2027-03-09 to {to}", "close every Tuesday", "if closed meet later"]
  expect section("Meetings", lines)[0] == "2027-03-10 Wed  shifted from 2027-03-09"
  expect section("Stranded", lines) == ["move 2027-03-09 to {to}: that day is closed"]
}

test "a shift onto a canceled meeting's date doesn't bring that one back" {
  lines = [
    "from 2027-03-01 until 2027-04-30 every month on the last day",
    "change 2027-04-30 and later to every month on day 1",
    "cancel 2027-04-01",
    "close 2027-03-31",
    "if closed meet later",
  ]

  expect section("Meetings", lines) == ["2027-04-01 Thu  shifted from 2027-03-31"]
  expect section("Canceled", lines) == ["2027-04-01 Thu"]
}

test "no meeting is shifted off either end of the calendar" {
  first: List<Str> = ["from 0000-01-01 until 0000-01-01 every week on Saturday", "close 0000-01-01"]
  expect section("Skipped", first + ["if closed meet earlier"]) == ["0000-01-01 Sat"]

  last: List<Str> = ["from 9999-12-01 until 9999-12-31 every month on day 31", "close 9999-12-31"]
  expect section("Skipped", last + ["if closed meet later"]) == ["9999-12-31 Fri"]
  expect section("Meetings", last + ["if closed meet nearest"])
    == ["9999-12-30 Thu  shifted from 9999-12-31"]
}

test "an extension keeps the exceptions, and later edits can name its meetings" {
  lines = [
    winter,
    "cancel 2027-02-09",
    "move 2027-03-09 to 2027-04-15",
    "extend until 2027-06-08",
    "move 2027-05-11 to 2027-05-12",
  ]

  expect report_of(lines) == """
    Series:
      from 2027-01-01 until 2027-06-08 every month on the second Tuesday

    Meetings:
      2027-01-12 Tue
      2027-04-13 Tue
      2027-04-15 Thu  moved from 2027-03-09
      2027-05-12 Wed  moved from 2027-05-11
      2027-06-08 Tue

    Canceled:
      2027-02-09 Tue

    Stranded: none

    """
}

test "extensions lengthen the last part, and keep its rhythm" {
  lines = [
    "from 2027-03-01 until 2027-03-23 every 2 weeks on Friday",
    "split at 2027-03-19",
    "Extend Until 2027-04-01  # adds no meeting",
    "extend until 2027-04-29",
    "extend until 2027-04-29",
  ]

  expect report_of(lines) == """
    Series:
      from 2027-03-01 until 2027-03-18 every 2 weeks on Friday
      from 2027-03-19 until 2027-04-29 every 2 weeks on Friday

    Meetings:
      2027-03-05 Fri
      2027-03-19 Fri
      2027-04-02 Fri
      2027-04-16 Fri

    Canceled: none

    Stranded: none

    """
}

test "an extension follows the last part's pattern, even in the rest of the old last month" {
  lines = [
    "from 2027-09-01 until 2027-12-14 every month on the second Tuesday",
    "change 2027-10-12 and later to every month on day 31",
    "extend until 2028-04-30",
  ]

  expect report_of(lines) == """
    Series:
      from 2027-09-01 until 2027-09-30 every month on the second Tuesday
      from 2027-10-01 until 2028-04-30 every month on day 31

    Meetings:
      2027-09-14 Tue
      2027-10-31 Sun
      2027-12-31 Fri
      2028-01-31 Mon
      2028-03-31 Fri

    Canceled: none

    Stranded: none

    """
}

test "closed days apply to the meetings that an extension adds" {
  lines = [
    "from 2027-11-08 until 2027-11-21 every week on Thursday",
    "close every year on the fourth Thursday of November",
    "if closed meet earlier",
    "extend until 2027-12-12",
    "close 2027-12-06 until 2027-12-10",
  ]

  expect report_of(lines) == """
    Series:
      from 2027-11-08 until 2027-12-12 every week on Thursday

    Meetings:
      2027-11-11 Thu
      2027-11-18 Thu
      2027-11-24 Wed  shifted from 2027-11-25
      2027-12-02 Thu

    Canceled: none

    Skipped:
      2027-12-09 Thu

    Stranded: none

    """
}

test "a change below an extension reaches to the new last day" {
  lines = [
    "from 2027-01-01 until 2027-02-28 every month on the second Tuesday",
    "extend until 2027-04-30",
    "cancel 2027-03-09",
    "change 2027-02-09 and later to every month on the last Thursday",
  ]

  expect report_of(lines) == """
    Series:
      from 2027-01-01 until 2027-01-31 every month on the second Tuesday
      from 2027-02-01 until 2027-04-30 every month on the last Thursday

    Meetings:
      2027-01-12 Tue
      2027-02-25 Thu
      2027-04-29 Thu

    Canceled:
      2027-03-25 Thu  carried over from 2027-03-09

    Stranded: none

    """
}

test "an extension can't shorten the series, and edits above it can't name its meetings" {
  expect refusal([winter, "extend until 2027-06-30", "extend until 2027-06-29"])
    == "the series already runs until 2027-06-30"

  lines = [
    winter,
    "extend until 2027-04-30",
    "move 2027-05-11 to 2027-05-12",
    "extend until 2027-05-31",
  ]
  expect report_of(lines) fails Mistake { line_number: 3, .. }
}

test "an extension needs a date, and is refused after cancel all" {
  expect refusal([spring, each("extend until", "extend 2027-06-30")])
    .starts_with("expected an edit")
  expect refusal([spring, "extend until 2027-06-31"]).starts_with("expected a date")
  expect refusal([spring, "cancel all", "extend until 2027-06-30"])
    == "the whole series has been canceled"
}

test "a series can be extended to the calendar's last day, and again" {
  extend = "extend until 9999-12-31"
  lines = ["from 9999-12-20 until 9999-12-30 every week on Friday", extend, extend]
  expect section("Meetings", lines) == ["9999-12-24 Fri", "9999-12-31 Fri"]
}

test "a change reaches the end of an extension of thousands of years" {
  lines = [
    "from 2027-10-09 until 2028-03-07 every month on the last day",
    "extend until 9999-12-29",
    "change all to every 2 months on the last Monday",
  ]

  meetings = section("Meetings", lines)
  expect meetings.size == 2 + 6 * (9999 - 2027) and meetings.last() == "9999-12-27 Mon"
}

test "an extension puts a stranded cancellation back in effect, but not a stranded move" {
  // The last Thursday of May falls after the series' end, until it's extended.
  short = "from 2027-05-01 until 2027-05-15 every month on the second Tuesday"
  canceled = [short, "cancel 2027-05-11", to_last_thursday, "extend until 2027-06-30"]
  expect section("Meetings", canceled) == ["2027-06-24 Thu"]
  expect section("Canceled", canceled) == ["2027-05-27 Thu  carried over from 2027-05-11"]
  expect section("Stranded", canceled) == []

  moved = [short, "move 2027-05-11 to 2027-05-12", to_last_thursday, "extend until 2027-06-30"]
  expect section("Meetings", moved) == ["2027-05-27 Thu", "2027-06-24 Thu"]
  expect section("Stranded", moved)
    == ["move 2027-05-11 to 2027-05-12: its meeting came back without it"]
}

test "an extension announces the meetings that an early end canceled, and no others" {
  lines = [spring, end_in_april, "extend until 2027-06-30"]
  expect section("Canceled", lines) == []
  expect section("Meetings", lines) == [
    "2027-03-09 Tue",
    "2027-04-13 Tue  BACK ON after being canceled",
    "2027-05-11 Tue  BACK ON after being canceled",
    "2027-06-08 Tue",
  ]
}

test "an extension counts from an early end, and what it doesn't reach stays canceled" {
  expect refusal([spring, end_in_april, "extend until 2027-03-30"])
    == "the series already runs until 2027-03-31"
  expect report_of([spring, end_in_april, "extend until 2027-03-31"])
    == report_of([spring, end_in_april])
  expect section("Canceled", [spring, end_in_april, "extend until 2027-04-30"])
    == ["all meetings with usual dates from 2027-05-01 on"]
}

test "a meeting that was canceled by itself stays so through an early end and an extension" {
  lines = [
    spring,
    "move 2027-04-13 to 2027-04-14",
    "cancel 2027-05-11",
    end_in_april,
    "extend until 2027-05-31",
  ]

  expect section("Meetings", lines)
    == ["2027-03-09 Tue", "2027-04-13 Tue  BACK ON after being canceled"]
  expect section("Canceled", lines) == ["2027-05-11 Tue"]
  expect section("Stranded", lines)
    == ["move 2027-04-13 to 2027-04-14: its meeting came back without it"]
}

test "a returning meeting is announced even on a date that the series never reached" {
  lines = [
    "from 2027-04-01 until 2027-05-11 every month on the second Tuesday",
    "cancel 2027-05-11 and later",
    to_last_thursday,
    "extend until 2027-06-30",
  ]

  expect section("Meetings", lines)
    == ["2027-04-29 Thu", "2027-05-27 Thu  BACK ON after being canceled", "2027-06-24 Thu"]
}

const thursdays_from_april = "change 2027-04-13 and later to every month on the last Thursday"

test "an extension goes on with the pattern of the meeting that an early end named" {
  lines = [to_may, thursdays_from_april, "cancel 2027-04-29 and later", "extend until 2027-06-30"]
  expect report_of(lines) == """
    Series:
      from 2027-01-01 until 2027-03-31 every month on the second Tuesday
      from 2027-04-01 until 2027-06-30 every month on the last Thursday

    Meetings:
      2027-01-12 Tue
      2027-02-09 Tue
      2027-03-09 Tue
      2027-04-29 Thu  BACK ON after being canceled
      2027-05-27 Thu  BACK ON after being canceled
      2027-06-24 Thu

    Canceled: none

    Stranded: none

    """
}

test "a part that was cut off whole returns with its rhythm, and later parts stay dropped" {
  lines = [
    "from 2027-03-01 until 2027-04-30 every week on Monday",
    "change 2027-03-15 and later to every 2 weeks on Friday",
    "cancel 2027-04-02",
    "change 2027-04-16 and later to every week on Tuesday",
    "cancel 2027-03-19 and later",
    "extend until 2027-03-14",
    "extend until 2027-03-16",
    "extend until 2027-05-16",
  ]

  expect report_of(lines) == """
    Series:
      from 2027-03-01 until 2027-03-14 every week on Monday
      from 2027-03-15 until 2027-05-16 every 2 weeks on Friday

    Meetings:
      2027-03-01 Mon
      2027-03-08 Mon
      2027-03-19 Fri  BACK ON after being canceled
      2027-04-16 Fri  BACK ON after being canceled
      2027-04-30 Fri  BACK ON after being canceled
      2027-05-14 Fri

    Canceled:
      2027-04-02 Fri

    Stranded: none

    """
}

test "the latest change or early end decides the pattern of an extension" {
  ended: List<Str> = [to_may, thursdays_from_april, "cancel 2027-04-29 and later"]
  extend = "extend until 2027-04-30"
  changed = ended + ["change 2027-03-09 and later to every month on the first Monday", extend]
  expect report_of(changed) == """
    Series:
      from 2027-01-01 until 2027-02-28 every month on the second Tuesday
      from 2027-03-01 until 2027-04-30 every month on the first Monday

    Meetings:
      2027-01-12 Tue
      2027-02-09 Tue
      2027-03-01 Mon
      2027-04-05 Mon  BACK ON after being canceled

    Canceled:
      all meetings with usual dates from 2027-05-01 on

    Stranded: none

    """

  expect section("Series", ended + ["cancel 2027-03-09 and later", extend])
    == ["from 2027-01-01 until 2027-04-30 every month on the second Tuesday"]
  unchanged = "change 2027-03-09 and later to every month on the second Tuesday"
  expect section("Series", ended + [unchanged, extend]).last()
    == "from 2027-03-01 until 2027-04-30 every month on the second Tuesday"
  expect section("Series", ended + ["split at 2027-03-09", extend]).last()
    == "from 2027-04-01 until 2027-04-30 every month on the last Thursday"
}

test "a series that's canceled from its first meeting can be extended, until it's all canceled" {
  ended: List<Str> = [to_may, "cancel 2027-01-12 and later"]
  expect report_of(ended + ["extend until 2027-02-28"]) == """
    Series:
      from 2027-01-01 until 2027-02-28 every month on the second Tuesday

    Meetings:
      2027-01-12 Tue  BACK ON after being canceled
      2027-02-09 Tue  BACK ON after being canceled

    Canceled:
      all meetings with usual dates from 2027-03-01 on

    Stranded: none

    """

  expect section("Series", ended + ["extend until 2026-12-31"]) == []
  expect refusal(ended + ["extend until 2026-12-30"]) == "the series already runs until 2026-12-31"
  expect refusal(ended + [to_last_thursday]) == "the whole series has been canceled"
  expect refusal(ended + ["cancel all", "extend until 2027-06-30"])
    == "the whole series has been canceled"
}

test "a meeting on the calendar's first day returns after an early end" {
  lines = [
    "from 0000-01-01 until 0000-01-31 every week on Saturday",
    "cancel 0000-01-01 and later",
    "extend until 0000-01-01",
  ]

  expect section("Meetings", lines) == ["0000-01-01 Sat  BACK ON after being canceled"]
}

// This leaves the cancellation of 9 March stranded, and 18 March back on.
const restored_in_march: List<Str> = [
  "from 2027-03-01 until 2027-03-31 every month on the second Tuesday",
  "cancel 2027-03-09",
  "change all to every 2 weeks on Thursday",
  "cancel 2027-03-18",
  "change all to every month on the third Thursday",
  "restore 2027-03-18",
]

test "an old cancellation doesn't overrule a later restore" {
  expect report_of(restored_in_march + [to_last_thursday]) == """
    Series:
      from 2027-03-01 until 2027-03-31 every month on the last Thursday

    Meetings:
      2027-03-25 Thu  BACK ON after being canceled

    Canceled: none

    Stranded:
      cancel 2027-03-09: its counterpart belonged to another meeting

    """
}

test "a meeting that's back on stays so through more changes, even onto the canceled date" {
  back = "change all to every month on the second Tuesday"
  lines = restored_in_march + [to_last_thursday, back]
  expect section("Meetings", lines) == ["2027-03-09 Tue  BACK ON after being canceled"]
  expect section("Stranded", lines)
    == ["cancel 2027-03-09: its counterpart belonged to another meeting"]
}

test "a cancellation that's in effect still carries over to a meeting that's back on" {
  lines = [
    "from 2027-03-01 until 2027-03-31 every week on Monday",
    "change 2027-03-08 and later to every month on the last Thursday",
    "cancel 2027-03-01",
    "restore 2027-03-01",
    "cancel 2027-03-25",
    "change all to every month on the first Friday",
  ]

  expect section("Canceled", lines) == ["2027-03-05 Fri  carried over from 2027-03-25"]
}

test "a stranded move doesn't say that its meeting is missing once an extension adds it" {
  lines = [
    "from 2027-04-01 until 2027-05-15 every month on the second Tuesday",
    "move 2027-05-11 to 2027-05-13",
    to_last_thursday,
    "extend until 2027-05-31",
  ]

  expect report_of(lines) == """
    Series:
      from 2027-04-01 until 2027-05-31 every month on the last Thursday

    Meetings:
      2027-04-29 Thu
      2027-05-27 Thu

    Canceled: none

    Stranded:
      move 2027-05-11 to 2027-05-13: its meeting came back without it

    """
}

test "only the moves whose meetings have come back say so" {
  lines = [
    to_may,
    "move 2027-02-09 to 2027-02-11",
    "change all to every 2 months on the second Tuesday",
    "change all to every month on the second Tuesday",
    "move 2027-04-13 to 2027-04-15",
    "move 2027-05-11 to 2027-05-13",
    end_in_april,
    "extend until 2027-05-10",
  ]

  expect report_of(lines) == """
    Series:
      from 2027-01-01 until 2027-05-10 every month on the second Tuesday

    Meetings:
      2027-01-12 Tue
      2027-02-09 Tue
      2027-03-09 Tue
      2027-04-13 Tue  BACK ON after being canceled

    Canceled:
      all meetings with usual dates from 2027-05-11 on

    Stranded:
      move 2027-02-09 to 2027-02-11: its meeting came back without it
      move 2027-04-13 to 2027-04-15: its meeting came back without it
      move 2027-05-11 to 2027-05-13: the series was ended before it

    """
}

test "a move's meeting comes back in its week, and the reason then stays" {
  lines: List<Str> = [
    "from 2027-03-01 until 2027-03-14 every week on Monday",
    "move 2027-03-08 to 2027-03-09",
    "change all to every 2 weeks on Monday",
    "change all to every week on Friday",
  ]

  came_back: List<Text> = ["move 2027-03-08 to 2027-03-09: its meeting came back without it"]
  expect section("Stranded", lines) == came_back
  expect section("Stranded", lines + ["change all to every 2 weeks on Monday"]) == came_back
}

test "a move whose counterpart belonged to another meeting keeps that reason" {
  lines = [
    "from 2027-03-01 until 2027-03-31 every week on Monday",
    "change 2027-03-08 and later to every month on the last Thursday",
    "move 2027-03-25 to 2027-03-26",
    "change all to every month on the first Monday",
    to_last_thursday,
  ]

  expect section("Stranded", lines)
    == ["move 2027-03-25 to 2027-03-26: its counterpart belonged to another meeting"]
}

test "a meeting that was already there hasn't come back" {
  // 27 May arrives as a weekly meeting, in another week, and then stays on as May's monthly one.
  lines = [
    spring,
    "move 2027-05-11 to 2027-05-13",
    to_fifth_tuesday,
    "change all to every 4 weeks on Thursday",
    to_last_thursday,
  ]

  expect report_of(lines) == """
    Series:
      from 2027-03-01 until 2027-05-31 every month on the last Thursday

    Meetings:
      2027-03-25 Thu
      2027-04-29 Thu
      2027-05-27 Thu

    Canceled: none

    Stranded:
      move 2027-05-11 to 2027-05-13: the new pattern had no meeting that month

    """
}

test "an interval counts from the week that the series starts in" {
  lines = [
    "# The team's meetings",
    "from 2027-01-01 until 2027-02-10 every 2 weeks on Tuesday",
    "",
    "move 2027-01-26 to 2027-01-27",
    "restore 2027-01-26",
  ]

  expect report_of(lines) == """
    Series:
      from 2027-01-01 until 2027-02-10 every 2 weeks on Tuesday

    Meetings:
      2027-01-12 Tue
      2027-01-26 Tue
      2027-02-09 Tue

    Canceled: none

    Stranded: none

    """
}

test "a month that lacks the day strands its exceptions, and only the cancellation returns" {
  lines = [
    "from 2028-01-01 until 2028-04-30 every month on the first Monday",
    "cancel 2028-02-07",
    "move 2028-03-06 to 2028-03-08",
    "move 2028-04-03 to 2028-04-04",
    "change all to every month on day 31",
    "change all to every month on the last day",
  ]

  expect report_of(lines) == """
    Series:
      from 2028-01-01 until 2028-04-30 every month on the last day

    Meetings:
      2028-01-31 Mon
      2028-03-08 Wed  moved from 2028-03-31; carried over from 2028-03-06
      2028-04-30 Sun

    Canceled:
      2028-02-29 Tue  carried over from 2028-02-07

    Stranded:
      move 2028-04-03 to 2028-04-04: its meeting came back without it

    """
}

test "a weekly meeting's exception finds a monthly counterpart only in its own week" {
  lines = [
    "from 2028-02-21 until 2028-03-12 every week on Tuesday",
    "cancel 2028-02-29",
    "move 2028-03-07 to 2028-03-08",
    "change all to every month on the first Friday",
  ]

  expect report_of(lines) == """
    Series:
      from 2028-02-21 until 2028-03-12 every month on the first Friday

    Meetings: none

    Canceled:
      2028-03-03 Fri  carried over from 2028-02-29

    Stranded:
      move 2028-03-07 to 2028-03-08: the new pattern had no meeting that week

    """
}

test "a weekly meeting's move gets the counterpart before a later monthly one's cancellation" {
  lines = [
    "from 2028-05-01 until 2028-05-31 every week on Monday",
    "change 2028-05-08 and later to every month on the last Thursday",
    "cancel 2028-05-25",
    "move 2028-05-01 to 2028-05-02",
    "change all to every month on the first Friday",
  ]

  expect report_of(lines) == """
    Series:
      from 2028-05-01 until 2028-05-31 every month on the first Friday

    Meetings:
      2028-05-02 Tue  moved from 2028-05-05; carried over from 2028-05-01

    Canceled: none

    Stranded:
      cancel 2028-05-25: its counterpart belonged to another meeting

    """
}

test "an early end can't strand a meeting that was moved ahead of it" {
  lines = [
    "from 2028-04-01 until 2028-06-30 every month on the second Tuesday",
    "move 2028-06-13 to 2028-04-20",
    "cancel 2028-05-09 and later",
  ]

  expect refusal(lines)
    == "this would strand the meeting of 2028-06-13, which was moved ahead to 2028-04-20"
}

test "canceling all strands the exceptions of every part" {
  lines = [
    "from 2028-04-01 until 2028-06-30 every month on the second Tuesday",
    "cancel 2028-04-11",
    "move 2028-05-09 to 2028-05-10",
    "change 2028-05-09 and later to every month on the last Thursday",
    "cancel all",
  ]

  expect report_of(lines) == """
    Series: none

    Meetings: none

    Canceled:
      all meetings with usual dates from 2028-04-01 on

    Stranded:
      cancel 2028-04-11: the series was ended before it
      move 2028-05-09 to 2028-05-10 (carried over to 2028-05-25): the series was ended before it

    """
}

test "an extension after an early end also revives what an earlier change stranded" {
  lines = [
    "from 2028-04-01 until 2028-06-15 every month on the second Tuesday",
    "cancel 2028-06-13",
    to_last_thursday,
    "cancel 2028-05-25 and later",
    "extend until 2028-07-31",
  ]

  expect report_of(lines) == """
    Series:
      from 2028-04-01 until 2028-07-31 every month on the last Thursday

    Meetings:
      2028-04-27 Thu
      2028-05-25 Thu  BACK ON after being canceled
      2028-07-27 Thu

    Canceled:
      2028-06-29 Thu  carried over from 2028-06-13

    Stranded: none

    """
}
