// The meetings that are marked BACK ON, and what protects them.
import ./common { end_in_april, report_of, section, spring, to_last_thursday }

// This leaves the cancellation of 9 March stranded, and 18 March back on.
const restored_in_march: List<Str> = [
  "from 2027-03-01 until 2027-03-31 every month on the second Tuesday",
  "cancel 2027-03-09",
  "change all to every 2 weeks on Thursday",
  "cancel 2027-03-18",
  "change all to every month on the third Thursday",
  "restore 2027-03-18",
]

test "a restored meeting is announced if it had been canceled" {
  lines = [
    spring,
    "cancel 2027-03-09",
    "move 2027-04-13 to 2027-04-14",
    "restore 2027-03-09",
    "restore 2027-04-13",
  ]

  expect section("Meetings", lines)
    == ["2027-03-09 Tue  BACK ON after being canceled", "2027-04-13 Tue", "2027-05-11 Tue"]
}

test "a restored meeting is still announced after its pattern changes" {
  lines = [spring, "cancel 2027-03-09", "restore 2027-03-09", to_last_thursday]
  expect section("Meetings", lines)
    == ["2027-03-25 Thu  BACK ON after being canceled", "2027-04-29 Thu", "2027-05-27 Thu"]
}

test "a canceled date that returns through other patterns is announced" {
  lines = [spring, "cancel 2027-03-09", to_last_thursday, "change all to every week on Tuesday"]
  expect section("Meetings", lines)[1] == "2027-03-09 Tue  BACK ON after being canceled"
  expect section("Canceled", lines) == ["2027-03-23 Tue  carried over from 2027-03-09"]
}

test "an extension announces the meetings that an early end canceled, and no others" {
  lines = [spring, end_in_april, "extend until 2027-06-30"]
  expect section("Canceled", lines) == []
  expect section("Meetings", lines) == [
    "2027-03-09 Tue",
    "2027-04-13 Tue  BACK ON after being canceled",
    "2027-05-11 Tue  BACK ON after being canceled",
    "2027-06-08 Tue",
  ]
}

test "a returning meeting is announced even on a date that the series never reached" {
  lines = [
    "from 2027-04-01 until 2027-05-11 every month on the second Tuesday",
    "cancel 2027-05-11 and later",
    to_last_thursday,
    "extend until 2027-06-30",
  ]

  expect section("Meetings", lines)
    == ["2027-04-29 Thu", "2027-05-27 Thu  BACK ON after being canceled", "2027-06-24 Thu"]
}

test "a meeting on the calendar's first day returns after an early end" {
  lines = [
    "from 0000-01-01 until 0000-01-31 every week on Saturday",
    "cancel 0000-01-01 and later",
    "extend until 0000-01-01",
  ]

  expect section("Meetings", lines) == ["0000-01-01 Sat  BACK ON after being canceled"]
}

test "an old cancellation doesn't overrule a later restore" {
  expect report_of(restored_in_march + [to_last_thursday]) == """
    Series:
      from 2027-03-01 until 2027-03-31 every month on the last Thursday

    Meetings:
      2027-03-25 Thu  BACK ON after being canceled

    Canceled: none

    Stranded:
      cancel 2027-03-09: its counterpart belonged to another meeting

    """
}

test "a meeting that's back on stays so through more changes, even onto the canceled date" {
  back = "change all to every month on the second Tuesday"
  lines = restored_in_march + [to_last_thursday, back]
  expect section("Meetings", lines) == ["2027-03-09 Tue  BACK ON after being canceled"]
  expect section("Stranded", lines)
    == ["cancel 2027-03-09: its counterpart belonged to another meeting"]
}

test "a cancellation that's in effect still carries over to a meeting that's back on" {
  lines = [
    "from 2027-03-01 until 2027-03-31 every week on Monday",
    "change 2027-03-08 and later to every month on the last Thursday",
    "cancel 2027-03-01",
    "restore 2027-03-01",
    "cancel 2027-03-25",
    "change all to every month on the first Friday",
  ]

  expect section("Canceled", lines) == ["2027-03-05 Fri  carried over from 2027-03-25"]
}

test "meetings that an extension brought back stay marked through two changes of weekday" {
  lines = [
    "from 2027-01-01 until 2027-01-31 every week on Tuesday",
    "cancel 2027-01-12 and later",
    "extend until 2027-02-09",
    "change all to every week on Friday",
    "change all to every week on Tuesday",
  ]

  expect report_of(lines) == """
    Series:
      from 2027-01-01 until 2027-02-09 every week on Tuesday

    Meetings:
      2027-01-05 Tue
      2027-01-12 Tue  BACK ON after being canceled
      2027-01-19 Tue  BACK ON after being canceled
      2027-01-26 Tue  BACK ON after being canceled
      2027-02-02 Tue
      2027-02-09 Tue

    Canceled: none

    Stranded: none

    """
}

test "a monthly meeting that an extension brought back stays marked on its new date" {
  lines = [
    "from 2027-01-01 until 2027-04-30 every month on the second Tuesday",
    "cancel 2027-03-09 and later",
    "extend until 2027-06-30",
    "change all to every month on the last Thursday",
  ]

  expect report_of(lines) == """
    Series:
      from 2027-01-01 until 2027-06-30 every month on the last Thursday

    Meetings:
      2027-01-28 Thu
      2027-02-25 Thu
      2027-03-25 Thu  BACK ON after being canceled
      2027-04-29 Thu  BACK ON after being canceled
      2027-05-27 Thu
      2027-06-24 Thu

    Canceled: none

    Stranded: none

    """
}

test "a mark follows its meeting to a date ahead of the days that an early end canceled" {
  lines = [
    "from 2027-03-01 until 2027-04-11 every month on day 1",
    "cancel 2027-04-01 and later",
    "extend until 2027-04-11",
    "change all to every week on Monday",
    "change all to every week on Tuesday",
  ]

  expect report_of(lines) == """
    Series:
      from 2027-03-01 until 2027-04-11 every week on Tuesday

    Meetings:
      2027-03-02 Tue
      2027-03-09 Tue
      2027-03-16 Tue
      2027-03-23 Tue
      2027-03-30 Tue  BACK ON after being canceled
      2027-04-06 Tue  BACK ON after being canceled

    Canceled: none

    Stranded: none

    """
}

test "a change passes on the marks of restored and extended meetings, and carries a cancellation" {
  lines = [
    "from 2027-01-01 until 2027-01-31 every week on Tuesday",
    "cancel 2027-01-05",
    "restore 2027-01-05",
    "cancel 2027-01-19 and later",
    "extend until 2027-01-31",
    "cancel 2027-01-26",
    "change all to every week on Friday",
  ]

  expect report_of(lines) == """
    Series:
      from 2027-01-01 until 2027-01-31 every week on Friday

    Meetings:
      2027-01-01 Fri
      2027-01-08 Fri  BACK ON after being canceled
      2027-01-15 Fri
      2027-01-22 Fri  BACK ON after being canceled

    Canceled:
      2027-01-29 Fri  carried over from 2027-01-26

    Stranded: none

    """
}

test "a change to later meetings passes on the marks of two early ends, and none between them" {
  lines = [
    "from 2027-01-01 until 2027-01-17 every week on Tuesday",
    "cancel 2027-01-12 and later",
    "extend until 2027-02-07",
    "cancel 2027-02-02 and later",
    "extend until 2027-02-14",
    "change 2027-01-12 and later to every week on Thursday",
  ]

  expect report_of(lines) == """
    Series:
      from 2027-01-01 until 2027-01-10 every week on Tuesday
      from 2027-01-11 until 2027-02-14 every week on Thursday

    Meetings:
      2027-01-05 Tue
      2027-01-14 Thu  BACK ON after being canceled
      2027-01-21 Thu
      2027-01-28 Thu
      2027-02-04 Thu  BACK ON after being canceled
      2027-02-11 Thu

    Canceled: none

    Stranded: none

    """
}
