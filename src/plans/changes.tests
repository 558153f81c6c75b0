// Changes of pattern and splits, and where they put the exceptions that are in effect.
import ./common { refusal, report_of, section, spring, to_fifth_tuesday, to_last_thursday }

test "exceptions follow their months from the second Tuesday to the last Thursday" {
  lines = [spring, "cancel 2027-03-09", "move 2027-04-13 to 2027-04-15", to_last_thursday]
  expect section("Meetings", lines)
    == ["2027-04-15 Thu  moved from 2027-04-29; carried over from 2027-04-13", "2027-05-27 Thu"]
  expect section("Canceled", lines) == ["2027-03-25 Thu  carried over from 2027-03-09"]
  expect section("Stranded", lines) == []
}

test "a missing fifth weekday strands its month's exception" {
  lines = [spring, "cancel 2027-05-11", "move 2027-04-13 to 2027-04-15", to_fifth_tuesday]
  expect section("Meetings", lines) == ["2027-03-30 Tue"]
  expect section("Stranded", lines) == [
    "move 2027-04-13 to 2027-04-15: the new pattern had no meeting that month",
    "cancel 2027-05-11: the new pattern had no meeting that month",
  ]
}

test "a weekly meeting's counterpart is in the same week, even in another month" {
  lines = [
    "from 2027-03-01 until 2027-04-30 every week on Tuesday",
    "cancel 2027-03-09",
    "cancel 2027-03-30",
    "change all to every month on the first Friday",
  ]

  expect section("Meetings", lines) == ["2027-03-05 Fri"]
  expect section("Canceled", lines) == ["2027-04-02 Fri  carried over from 2027-03-30"]
  expect section("Stranded", lines)
    == ["cancel 2027-03-09: the new pattern had no meeting that week"]
}

test "a weekly meeting's exception finds a monthly counterpart only in its own week" {
  lines = [
    "from 2028-02-21 until 2028-03-12 every week on Tuesday",
    "cancel 2028-02-29",
    "move 2028-03-07 to 2028-03-08",
    "change all to every month on the first Friday",
  ]

  expect report_of(lines) == """
    Series:
      from 2028-02-21 until 2028-03-12 every month on the first Friday

    Meetings: none

    Canceled:
      2028-03-03 Fri  carried over from 2028-02-29

    Stranded:
      move 2028-03-07 to 2028-03-08: the new pattern had no meeting that week

    """
}

test "when two meetings have one counterpart, the earlier one's exception gets it" {
  // The week of 1 March has a weekly meeting, and the rest of the month has a monthly one.
  mixed: List<Str> = [
    "from 2027-03-01 until 2027-03-31 every week on Monday",
    "change 2027-03-08 and later to every month on the last Thursday",
    "cancel 2027-03-25",
  ]

  lines = mixed + ["move 2027-03-01 to 2027-03-02", "change all to every month on the first Friday"]
  expect section("Meetings", lines)
    == ["2027-03-02 Tue  moved from 2027-03-05; carried over from 2027-03-01"]
  expect section("Stranded", lines)
    == ["cancel 2027-03-25: its counterpart belonged to another meeting"]

  // A meeting that keeps its date doesn't pick up another's cancellation.
  expect section("Meetings", mixed + ["change all to every month on the first Monday"])
    == ["2027-03-01 Mon"]
}

test "a weekly meeting's move gets the counterpart before a later monthly one's cancellation" {
  lines = [
    "from 2028-05-01 until 2028-05-31 every week on Monday",
    "change 2028-05-08 and later to every month on the last Thursday",
    "cancel 2028-05-25",
    "move 2028-05-01 to 2028-05-02",
    "change all to every month on the first Friday",
  ]

  expect report_of(lines) == """
    Series:
      from 2028-05-01 until 2028-05-31 every month on the first Friday

    Meetings:
      2028-05-02 Tue  moved from 2028-05-05; carried over from 2028-05-01

    Canceled: none

    Stranded:
      cancel 2028-05-25: its counterpart belonged to another meeting

    """
}

test "an earlier part's meeting isn't mistaken for a counterpart" {
  // March keeps its weekly meeting of the 1st, but has no fifth Friday.
  lines = [
    "from 2027-03-01 until 2027-04-30 every week on Monday",
    "change 2027-03-08 and later to every month on the last Thursday",
    "cancel 2027-03-25",
    "change 2027-03-25 and later to every month on the fifth Friday",
  ]

  expect section("Stranded", lines)
    == ["cancel 2027-03-25: the new pattern had no meeting that month"]
}

test "a change to later meetings splits the series, and leaves earlier exceptions alone" {
  lines = [
    spring,
    "move 2027-03-09 to 2027-04-20",
    "cancel 2027-05-11",
    "change 2027-04-13 and later to every month on the last Thursday",
  ]

  expect section("Series", lines) == [
    "from 2027-03-01 until 2027-03-31 every month on the second Tuesday",
    "from 2027-04-01 until 2027-05-31 every month on the last Thursday",
  ]
  expect section("Meetings", lines) == ["2027-04-20 Tue  moved from 2027-03-09", "2027-04-29 Thu"]
  expect section("Canceled", lines) == ["2027-05-27 Thu  carried over from 2027-05-11"]
}

test "the named meeting may move back in its month, but not as far as the one before" {
  to_first_monday = "and later to every month on the first Monday"
  expect section("Meetings", [spring, "change 2027-04-13 {to_first_monday}"])
    == ["2027-03-09 Tue", "2027-04-05 Mon", "2027-05-03 Mon"]

  weekly = "from 2027-04-01 until 2027-05-31 every week on Tuesday"
  expect section("Meetings", [weekly, "change 2027-04-13 {to_first_monday}"])
    == ["2027-04-06 Tue", "2027-05-03 Mon"]
}

test "a weekly pattern begins in the named meeting's week" {
  expect section("Meetings", [spring, "change 2027-05-11 and later to every 2 weeks on Monday"])
    == ["2027-03-09 Tue", "2027-04-13 Tue", "2027-05-10 Mon", "2027-05-24 Mon"]
}

test "an edit to later meetings can't strand one that was moved ahead of it" {
  moved = "move 2027-05-11 to 2027-03-20"
  expect refusal([spring, moved, "change 2027-04-13 and later to every month on the fifth Tuesday"])
    == "this would strand the meeting of 2027-05-11, which was moved ahead to 2027-03-20"

  // The named meeting itself is never an earlier one.
  lines = [spring, moved, "change 2027-05-11 and later to every month on the fifth Tuesday"]
  expect section("Stranded", lines).size == 1
}

test "edits work in the calendar's first and last weeks, which aren't whole" {
  first = [
    "from 0000-01-01 until 0000-01-07 every week on Saturday",
    "cancel 0000-01-01",
    "change 0000-01-01 and later to every 9223372036854775807 weeks on Sunday",
  ]

  expect section("Canceled", first) == ["0000-01-02 Sun  carried over from 0000-01-01"]

  last = [
    "from 9999-12-27 until 9999-12-31 every week on Friday",
    "cancel 9999-12-31",
    "change all to every week on Sunday",
  ]

  expect section("Stranded", last)
    == ["cancel 9999-12-31: the new pattern had no meeting that week"]
}

test "a split keeps the rhythm of an interval, and the exceptions on both sides" {
  lines: List<Str> = [
    "from 2027-01-01 until 2027-12-31 every 3 months on the second Tuesday",
    "cancel 2027-01-12",
    "move 2027-04-13 to 2027-04-01",
  ]

  split = lines + ["split at 2027-04-13", "split at 2027-04-13"]
  expect section("Series", split) == [
    "from 2027-01-01 until 2027-04-12 every 3 months on the second Tuesday",
    "from 2027-04-13 until 2027-12-31 every 3 months on the second Tuesday",
  ]

  for title in ["Meetings", "Canceled", "Stranded"] {
    expect section(title, split) == section(title, lines)
  }
}
