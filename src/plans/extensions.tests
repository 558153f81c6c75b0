// Letting a series run longer.
import ./common { refusal, report_of, section, spring, winter }
import ../plan { Mistake }

test "an extension keeps the exceptions, and later edits can name its meetings" {
  lines = [
    winter,
    "cancel 2027-02-09",
    "move 2027-03-09 to 2027-04-15",
    "extend until 2027-06-08",
    "move 2027-05-11 to 2027-05-12",
  ]

  expect report_of(lines) == """
    Series:
      from 2027-01-01 until 2027-06-08 every month on the second Tuesday

    Meetings:
      2027-01-12 Tue
      2027-04-13 Tue
      2027-04-15 Thu  moved from 2027-03-09
      2027-05-12 Wed  moved from 2027-05-11
      2027-06-08 Tue

    Canceled:
      2027-02-09 Tue

    Stranded: none

    """
}

test "extensions lengthen the last part, and keep its rhythm" {
  lines = [
    "from 2027-03-01 until 2027-03-23 every 2 weeks on Friday",
    "split at 2027-03-19",
    "Extend Until 2027-04-01  # adds no meeting",
    "extend until 2027-04-29",
    "extend until 2027-04-29",
  ]

  expect report_of(lines) == """
    Series:
      from 2027-03-01 until 2027-03-18 every 2 weeks on Friday
      from 2027-03-19 until 2027-04-29 every 2 weeks on Friday

    Meetings:
      2027-03-05 Fri
      2027-03-19 Fri
      2027-04-02 Fri
      2027-04-16 Fri

    Canceled: none

    Stranded: none

    """
}

test "an extension follows the last part's pattern, even in the rest of the old last month" {
  lines = [
    "from 2027-09-01 until 2027-12-14 every month on the second Tuesday",
    "change 2027-10-12 and later to every month on day 31",
    "extend until 2028-04-30",
  ]

  expect report_of(lines) == """
    Series:
      from 2027-09-01 until 2027-09-30 every month on the second Tuesday
      from 2027-10-01 until 2028-04-30 every month on day 31

    Meetings:
      2027-09-14 Tue
      2027-10-31 Sun
      2027-12-31 Fri
      2028-01-31 Mon
      2028-03-31 Fri

    Canceled: none

    Stranded: none

    """
}

test "a change below an extension reaches to the new last day" {
  lines = [
    "from 2027-01-01 until 2027-02-28 every month on the second Tuesday",
    "extend until 2027-04-30",
    "cancel 2027-03-09",
    "change 2027-02-09 and later to every month on the last Thursday",
  ]

  expect report_of(lines) == """
    Series:
      from 2027-01-01 until 2027-01-31 every month on the second Tuesday
      from 2027-02-01 until 2027-04-30 every month on the last Thursday

    Meetings:
      2027-01-12 Tue
      2027-02-25 Thu
      2027-04-29 Thu

    Canceled:
      2027-03-25 Thu  carried over from 2027-03-09

    Stranded: none

    """
}

test "an extension can't shorten the series, and edits above it can't name its meetings" {
  expect refusal([winter, "extend until 2027-06-30", "extend until 2027-06-29"])
    == "the series already runs until 2027-06-30"

  lines = [
    winter,
    "extend until 2027-04-30",
    "move 2027-05-11 to 2027-05-12",
    "extend until 2027-05-31",
  ]
  expect report_of(lines) fails Mistake { line_number: 3, .. }
}

test "an extension needs a date, and is refused after cancel all" {
  expect refusal([spring, each("extend until", "extend 2027-06-30")])
    .starts_with("expected an edit")
  expect refusal([spring, "extend until 2027-06-31"]).starts_with("expected a date")
  expect refusal([spring, "cancel all", "extend until 2027-06-30"])
    == "the whole series has been canceled"
}

test "a series can be extended to the calendar's last day, and again" {
  extend = "extend until 9999-12-31"
  lines = ["from 9999-12-20 until 9999-12-30 every week on Friday", extend, extend]
  expect section("Meetings", lines) == ["9999-12-24 Fri", "9999-12-31 Fri"]
}

test "a change reaches the end of an extension of thousands of years" {
  lines = [
    "from 2027-10-09 until 2028-03-07 every month on the last day",
    "extend until 9999-12-29",
    "change all to every 2 months on the last Monday",
  ]

  meetings = section("Meetings", lines)
  expect meetings.size == 2 + 6 * (9999 - 2027) and meetings.last() == "9999-12-27 Mon"
}
