// Closing days, and the meetings that are skipped or shifted.
import ./common {
  end_in_april, refusal, report_of, section, spring, to_fifth_tuesday, to_last_thursday, to_may,
  winter,
}

test "meetings on closed days are skipped, and a canceled one stays canceled" {
  lines = [
    "from 2027-11-15 until 2028-01-09 every week on Thursday",
    "close every year on the fourth Thursday of November",
    "close 2027-12-23 until 2027-12-30",
    "close every year on February 29",
    "cancel 2027-12-30",
  ]

  expect report_of(lines) == """
    Series:
      from 2027-11-15 until 2028-01-09 every week on Thursday

    Meetings:
      2027-11-18 Thu
      2027-12-02 Thu
      2027-12-09 Thu
      2027-12-16 Thu
      2028-01-06 Thu

    Canceled:
      2027-12-30 Thu

    Skipped:
      2027-11-25 Thu
      2027-12-23 Thu

    Stranded: none

    """
}

test "closed days stay on their dates when the pattern changes, and strand moves to them" {
  lines = [
    to_may,
    "close 2027-02-09",
    "move 2027-03-09 to 2027-03-11",
    "move 2027-04-13 to 2027-04-15",
    "move 2027-05-11 to 2027-05-13",
    "close 2027-03-11",
    "close 2027-04-29",
    "close 2027-05-13 until 2027-05-27",
    to_last_thursday,
  ]

  expect report_of(lines) == """
    Series:
      from 2027-01-01 until 2027-05-31 every month on the last Thursday

    Meetings:
      2027-01-28 Thu
      2027-02-25 Thu
      2027-03-25 Thu
      2027-04-15 Thu  moved from 2027-04-29; carried over from 2027-04-13

    Canceled: none

    Skipped:
      2027-05-27 Thu

    Stranded:
      move 2027-03-09 to 2027-03-11 (carried over to 2027-03-25): that day is closed
      move 2027-05-11 to 2027-05-13 (carried over to 2027-05-27): that day is closed

    """
}

test "closed days apply to the meetings that an extension adds" {
  lines = [
    "from 2027-11-08 until 2027-11-21 every week on Thursday",
    "close every year on the fourth Thursday of November",
    "if closed meet earlier",
    "extend until 2027-12-12",
    "close 2027-12-06 until 2027-12-10",
  ]

  expect report_of(lines) == """
    Series:
      from 2027-11-08 until 2027-12-12 every week on Thursday

    Meetings:
      2027-11-11 Thu
      2027-11-18 Thu
      2027-11-24 Wed  shifted from 2027-11-25
      2027-12-02 Thu

    Canceled: none

    Skipped:
      2027-12-09 Thu

    Stranded: none

    """
}

test "only a meeting's last move counts, and its day may be opened afterward" {
  lines = [
    winter,
    "close every Saturday",
    "move 2027-02-09 to 2027-02-13",
    "open 2027-02-13",
    "move 2027-03-09 to 2027-03-13",
    "move 2027-03-09 to 2027-03-12",
  ]

  expect report_of(lines) == """
    Series:
      from 2027-01-01 until 2027-03-31 every month on the second Tuesday

    Meetings:
      2027-01-12 Tue
      2027-02-13 Sat  moved from 2027-02-09
      2027-03-12 Fri  moved from 2027-03-09

    Canceled: none

    Skipped: none

    Stranded: none

    """
}

test "a day that no year has, or a range that runs backward, is a mistake on its line" {
  expect refusal([winter, "close every Sunday", "close every year on April 31"])
    == "no year has that day"
  expect refusal([winter, "close 2027-02-10 until 2027-02-09"])
    == "the closed days end before they start"
}

test "days can be closed anywhere after the series' line, and not before it" {
  expect refusal(["close every Sunday"]).starts_with("expected the series")
  expect section("Skipped", [spring, "cancel all", "close every Tuesday"]) == []
}

test "only a close line brings the Skipped section, even if it closes no meeting's day" {
  expect section("Skipped", [spring, "close 1999-01-01", "open 1999-01-01"]) == []
  expect report_of([spring, "open 2027-03-09", "if closed meet later"]) == report_of([spring])
}

test "a skipped meeting has no notes, even if it was back on" {
  lines = [spring, "close 2027-03-09", "cancel 2027-03-09", "restore 2027-03-09"]
  expect section("Skipped", lines) == ["2027-03-09 Tue"]
}

test "a move to a closed day is listed after what edits stranded from the same date" {
  lines = [
    spring,
    "move 2027-04-13 to 2027-04-20",
    "move 2027-05-11 to 2027-05-12",
    to_fifth_tuesday,
    "change all to every month on the second Tuesday",
    "move 2027-04-13 to 2027-04-14",
    "close every Wednesday",
  ]

  expect section("Meetings", lines) == ["2027-03-09 Tue", "2027-04-13 Tue", "2027-05-11 Tue"]
  expect section("Stranded", lines) == [
    "move 2027-04-13 to 2027-04-20: its meeting came back without it",
    "move 2027-04-13 to 2027-04-14: that day is closed",
    "move 2027-05-11 to 2027-05-12: its meeting came back without it",
  ]
}

test "edits are accepted and refused as if no day were closed" {
  ahead: List<Str> = [spring, "move 2027-05-11 to 2027-03-20"]
  expect refusal(ahead + ["close 2027-03-20", end_in_april]).starts_with("this would strand")

  lines = ahead + ["move 2027-04-13 to 2027-03-15", "close 2027-03-15", end_in_april]
  expect section("Stranded", lines) == [
    "move 2027-04-13 to 2027-03-15: the series was ended before it",
    "move 2027-05-11 to 2027-03-20: the series was ended before it",
  ]
}

test "the last choice counts, and a monthly meeting is shifted by up to seven days" {
  lines = [
    "from 2027-05-01 until 2027-10-31 every month on the last day",
    "if closed meet earlier",
    "close every Saturday",
    "close every Sunday",
    "close every year on the last Monday of May",
    "close 2027-06-30 until 2027-07-06",
    "close 2027-08-31 until 2027-09-07",
    "cancel 2027-07-31",
    "restore 2027-07-31",
    "if closed meet later",
  ]

  expect report_of(lines) == """
    Series:
      from 2027-05-01 until 2027-10-31 every month on the last day

    Meetings:
      2027-06-01 Tue  shifted from 2027-05-31
      2027-07-07 Wed  shifted from 2027-06-30
      2027-08-02 Mon  BACK ON after being canceled; shifted from 2027-07-31
      2027-09-30 Thu
      2027-11-01 Mon  shifted from 2027-10-31

    Canceled: none

    Skipped:
      2027-08-31 Tue

    Stranded: none

    """
}

test "a weekly meeting takes the nearest open day in its week, and the later on a tie" {
  lines = [
    "from 2027-03-01 until 2027-04-04 every week on Friday",
    "open 2027-03-13",
    "close every Saturday",
    "close every Sunday",
    "close 2027-03-05",
    "close 2027-03-12",
    "close 2027-03-16 until 2027-03-26",
    "if closed meet nearest",
  ]

  expect report_of(lines) == """
    Series:
      from 2027-03-01 until 2027-04-04 every week on Friday

    Meetings:
      2027-03-04 Thu  shifted from 2027-03-05
      2027-03-13 Sat  shifted from 2027-03-12
      2027-03-15 Mon  shifted from 2027-03-19
      2027-04-02 Fri

    Canceled: none

    Skipped:
      2027-03-26 Fri

    Stranded: none

    """
}

test "a shift may leave the series' dates, or land on another meeting's" {
  lines = [
    "from 2027-01-01 until 2027-06-30 every month on day 1",
    "Close Every Year On January 1  # New Year's Day",
    "close every Saturday",
    "if closed meet earlier",
    "move 2027-04-01 to 2027-04-30",
    "split at 2027-05-01",
    "cancel 2027-06-01 and later",
  ]

  expect report_of(lines) == """
    Series:
      from 2027-01-01 until 2027-04-30 every month on day 1
      from 2027-05-01 until 2027-05-31 every month on day 1

    Meetings:
      2026-12-31 Thu  shifted from 2027-01-01
      2027-02-01 Mon
      2027-03-01 Mon
      2027-04-30 Fri  moved from 2027-04-01
      2027-04-30 Fri  shifted from 2027-05-01

    Canceled:
      all meetings with usual dates from 2027-06-01 on

    Skipped: none

    Stranded: none

    """
}

test "a meeting whose move is stranded is shifted from its usual date" {
  to = each("2027-03-09", "2027-03-23")
  lines = [spring, "move 2027-03-09 to {to}", "close every Tuesday", "if closed meet later"]
  expect section("Meetings", lines)[0] == "2027-03-10 Wed  shifted from 2027-03-09"
  expect section("Stranded", lines) == ["move 2027-03-09 to {to}: that day is closed"]
}

test "a shift onto a canceled meeting's date doesn't bring that one back" {
  lines = [
    "from 2027-03-01 until 2027-04-30 every month on the last day",
    "change 2027-04-30 and later to every month on day 1",
    "cancel 2027-04-01",
    "close 2027-03-31",
    "if closed meet later",
  ]

  expect section("Meetings", lines) == ["2027-04-01 Thu  shifted from 2027-03-31"]
  expect section("Canceled", lines) == ["2027-04-01 Thu"]
}

test "no meeting is shifted off either end of the calendar" {
  first: List<Str> = ["from 0000-01-01 until 0000-01-01 every week on Saturday", "close 0000-01-01"]
  expect section("Skipped", first + ["if closed meet earlier"]) == ["0000-01-01 Sat"]

  last: List<Str> = ["from 9999-12-01 until 9999-12-31 every month on day 31", "close 9999-12-31"]
  expect section("Skipped", last + ["if closed meet later"]) == ["9999-12-31 Fri"]
  expect section("Meetings", last + ["if closed meet nearest"])
    == ["9999-12-30 Thu  shifted from 9999-12-31"]
}
