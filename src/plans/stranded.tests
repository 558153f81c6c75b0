// What later changes and extensions do with the exceptions that are stranded.
import ./common {
  end_in_april, report_of, section, spring, to_fifth_tuesday, to_last_thursday, to_may,
}

test "a stranded cancellation takes effect again, and a stranded move doesn't" {
  lines = [
    spring,
    "cancel 2027-05-11",
    "move 2027-04-13 to 2027-04-15",
    to_fifth_tuesday,
    to_last_thursday,
  ]
  expect section("Meetings", lines) == ["2027-03-25 Thu", "2027-04-29 Thu"]
  expect section("Canceled", lines) == ["2027-05-27 Thu  carried over from 2027-05-11"]
  expect section("Stranded", lines).size == 1
}

test "a month that lacks the day strands its exceptions, and only the cancellation returns" {
  lines = [
    "from 2028-01-01 until 2028-04-30 every month on the first Monday",
    "cancel 2028-02-07",
    "move 2028-03-06 to 2028-03-08",
    "move 2028-04-03 to 2028-04-04",
    "change all to every month on day 31",
    "change all to every month on the last day",
  ]

  expect report_of(lines) == """
    Series:
      from 2028-01-01 until 2028-04-30 every month on the last day

    Meetings:
      2028-01-31 Mon
      2028-03-08 Wed  moved from 2028-03-31; carried over from 2028-03-06
      2028-04-30 Sun

    Canceled:
      2028-02-29 Tue  carried over from 2028-02-07

    Stranded:
      move 2028-04-03 to 2028-04-04: its meeting came back without it

    """
}

test "of two stranded cancellations, the earlier meeting's takes effect again" {
  lines = [
    "from 2027-03-01 until 2027-03-31 every week on Monday",
    "change 2027-03-08 and later to every month on the last Thursday",
    "cancel 2027-03-25",
    "change all to every month on the first Monday",
    "cancel 2027-03-01",
    "change all to every month on the fifth Friday",
    "change all to every month on the first Monday",
  ]

  expect section("Canceled", lines) == ["2027-03-01 Mon"]
  expect section("Stranded", lines)
    == ["cancel 2027-03-25: its counterpart belonged to another meeting"]
}

test "a stranded cancellation doesn't say that there's no meeting when its month has one" {
  // 27 May arrives as a weekly meeting, in another week, and then stays on as May's monthly one.
  lines = [
    spring,
    "cancel 2027-05-11",
    to_fifth_tuesday,
    "change all to every 4 weeks on Thursday",
    to_last_thursday,
  ]

  expect section("Meetings", lines) == ["2027-03-25 Thu", "2027-04-29 Thu", "2027-05-27 Thu"]
  expect section("Stranded", lines)
    == ["cancel 2027-05-11: its counterpart belonged to another meeting"]
}

test "an extension puts a stranded cancellation back in effect, but not a stranded move" {
  // The last Thursday of May falls after the series' end, until it's extended.
  short = "from 2027-05-01 until 2027-05-15 every month on the second Tuesday"
  canceled = [short, "cancel 2027-05-11", to_last_thursday, "extend until 2027-06-30"]
  expect section("Meetings", canceled) == ["2027-06-24 Thu"]
  expect section("Canceled", canceled) == ["2027-05-27 Thu  carried over from 2027-05-11"]
  expect section("Stranded", canceled) == []

  moved = [short, "move 2027-05-11 to 2027-05-12", to_last_thursday, "extend until 2027-06-30"]
  expect section("Meetings", moved) == ["2027-05-27 Thu", "2027-06-24 Thu"]
  expect section("Stranded", moved)
    == ["move 2027-05-11 to 2027-05-12: its meeting came back without it"]
}

test "an extension after an early end also revives what an earlier change stranded" {
  lines = [
    "from 2028-04-01 until 2028-06-15 every month on the second Tuesday",
    "cancel 2028-06-13",
    to_last_thursday,
    "cancel 2028-05-25 and later",
    "extend until 2028-07-31",
  ]

  expect report_of(lines) == """
    Series:
      from 2028-04-01 until 2028-07-31 every month on the last Thursday

    Meetings:
      2028-04-27 Thu
      2028-05-25 Thu  BACK ON after being canceled
      2028-07-27 Thu

    Canceled:
      2028-06-29 Thu  carried over from 2028-06-13

    Stranded: none

    """
}

test "a meeting that was canceled by itself stays so through an early end and an extension" {
  lines = [
    spring,
    "move 2027-04-13 to 2027-04-14",
    "cancel 2027-05-11",
    end_in_april,
    "extend until 2027-05-31",
  ]

  expect section("Meetings", lines)
    == ["2027-03-09 Tue", "2027-04-13 Tue  BACK ON after being canceled"]
  expect section("Canceled", lines) == ["2027-05-11 Tue"]
  expect section("Stranded", lines)
    == ["move 2027-04-13 to 2027-04-14: its meeting came back without it"]
}

test "a stranded move doesn't say that its meeting is missing once an extension adds it" {
  lines = [
    "from 2027-04-01 until 2027-05-15 every month on the second Tuesday",
    "move 2027-05-11 to 2027-05-13",
    to_last_thursday,
    "extend until 2027-05-31",
  ]

  expect report_of(lines) == """
    Series:
      from 2027-04-01 until 2027-05-31 every month on the last Thursday

    Meetings:
      2027-04-29 Thu
      2027-05-27 Thu

    Canceled: none

    Stranded:
      move 2027-05-11 to 2027-05-13: its meeting came back without it

    """
}

test "only the moves whose meetings have come back say so" {
  lines = [
    to_may,
    "move 2027-02-09 to 2027-02-11",
    "change all to every 2 months on the second Tuesday",
    "change all to every month on the second Tuesday",
    "move 2027-04-13 to 2027-04-15",
    "move 2027-05-11 to 2027-05-13",
    end_in_april,
    "extend until 2027-05-10",
  ]

  expect report_of(lines) == """
    Series:
      from 2027-01-01 until 2027-05-10 every month on the second Tuesday

    Meetings:
      2027-01-12 Tue
      2027-02-09 Tue
      2027-03-09 Tue
      2027-04-13 Tue  BACK ON after being canceled

    Canceled:
      all meetings with usual dates from 2027-05-11 on

    Stranded:
      move 2027-02-09 to 2027-02-11: its meeting came back without it
      move 2027-04-13 to 2027-04-15: its meeting came back without it
      move 2027-05-11 to 2027-05-13: the series was ended before it

    """
}

test "a move's meeting comes back in its week, and the reason then stays" {
  lines: List<Str> = [
    "from 2027-03-01 until 2027-03-14 every week on Monday",
    "move 2027-03-08 to 2027-03-09",
    "change all to every 2 weeks on Monday",
    "change all to every week on Friday",
  ]

  came_back: List<Text> = ["move 2027-03-08 to 2027-03-09: its meeting came back without it"]
  expect section("Stranded", lines) == came_back
  expect section("Stranded", lines + ["change all to every 2 weeks on Monday"]) == came_back
}

test "a move whose counterpart belonged to another meeting keeps that reason" {
  lines = [
    "from 2027-03-01 until 2027-03-31 every week on Monday",
    "change 2027-03-08 and later to every month on the last Thursday",
    "move 2027-03-25 to 2027-03-26",
    "change all to every month on the first Monday",
    to_last_thursday,
  ]

  expect section("Stranded", lines)
    == ["move 2027-03-25 to 2027-03-26: its counterpart belonged to another meeting"]
}

test "a meeting that was already there hasn't come back" {
  // 27 May arrives as a weekly meeting, in another week, and then stays on as May's monthly one.
  lines = [
    spring,
    "move 2027-05-11 to 2027-05-13",
    to_fifth_tuesday,
    "change all to every 4 weeks on Thursday",
    to_last_thursday,
  ]

  expect report_of(lines) == """
    Series:
      from 2027-03-01 until 2027-05-31 every month on the last Thursday

    Meetings:
      2027-03-25 Thu
      2027-04-29 Thu
      2027-05-27 Thu

    Canceled: none

    Stranded:
      move 2027-05-11 to 2027-05-13: the new pattern had no meeting that month

    """
}
