// Canceling later meetings or all of them, and how an extension goes on from there.
import ./common { end_in_april, refusal, report_of, section, spring, to_last_thursday, to_may }

const thursdays_from_april = "change 2027-04-13 and later to every month on the last Thursday"

test "canceling later meetings ends the series, and strands their exceptions" {
  lines = [spring, "move 2027-05-11 to 2027-05-12", end_in_april]
  expect section("Meetings", lines) == ["2027-03-09 Tue"]
  expect section("Canceled", lines) == ["all meetings with usual dates from 2027-04-01 on"]
  expect section("Stranded", lines)
    == ["move 2027-05-11 to 2027-05-12: the series was ended before it"]

  expect refusal([spring, "move 2027-05-11 to 2027-03-20", end_in_april])
    .starts_with("this would strand the meeting of 2027-05-11")
}

test "an early end can't strand a meeting that was moved ahead of it" {
  lines = [
    "from 2028-04-01 until 2028-06-30 every month on the second Tuesday",
    "move 2028-06-13 to 2028-04-20",
    "cancel 2028-05-09 and later",
  ]

  expect refusal(lines)
    == "this would strand the meeting of 2028-06-13, which was moved ahead to 2028-04-20"
}

test "a meeting that was canceled with the later ones doesn't return sooner in its month" {
  lines = [spring, end_in_april, "change all to every month on the first Monday"]
  expect section("Meetings", lines) == ["2027-03-01 Mon"]
}

test "a series that's wholly canceled stays so" {
  expect section("Meetings", [spring, "cancel all"]) == []
  expect section("Canceled", [spring, "cancel all"])
    == ["all meetings with usual dates from 2027-03-01 on"]
  expect refusal([spring, "cancel all", to_last_thursday]) == "the whole series has been canceled"
}

test "canceling all strands the exceptions of every part" {
  lines = [
    "from 2028-04-01 until 2028-06-30 every month on the second Tuesday",
    "cancel 2028-04-11",
    "move 2028-05-09 to 2028-05-10",
    "change 2028-05-09 and later to every month on the last Thursday",
    "cancel all",
  ]

  expect report_of(lines) == """
    Series: none

    Meetings: none

    Canceled:
      all meetings with usual dates from 2028-04-01 on

    Stranded:
      cancel 2028-04-11: the series was ended before it
      move 2028-05-09 to 2028-05-10 (carried over to 2028-05-25): the series was ended before it

    """
}

test "an extension counts from an early end, and what it doesn't reach stays canceled" {
  expect refusal([spring, end_in_april, "extend until 2027-03-30"])
    == "the series already runs until 2027-03-31"
  expect report_of([spring, end_in_april, "extend until 2027-03-31"])
    == report_of([spring, end_in_april])
  expect section("Canceled", [spring, end_in_april, "extend until 2027-04-30"])
    == ["all meetings with usual dates from 2027-05-01 on"]
}

test "an extension goes on with the pattern of the meeting that an early end named" {
  lines = [to_may, thursdays_from_april, "cancel 2027-04-29 and later", "extend until 2027-06-30"]
  expect report_of(lines) == """
    Series:
      from 2027-01-01 until 2027-03-31 every month on the second Tuesday
      from 2027-04-01 until 2027-06-30 every month on the last Thursday

    Meetings:
      2027-01-12 Tue
      2027-02-09 Tue
      2027-03-09 Tue
      2027-04-29 Thu  BACK ON after being canceled
      2027-05-27 Thu  BACK ON after being canceled
      2027-06-24 Thu

    Canceled: none

    Stranded: none

    """
}

test "a part that was cut off whole returns with its rhythm, and later parts stay dropped" {
  lines = [
    "from 2027-03-01 until 2027-04-30 every week on Monday",
    "change 2027-03-15 and later to every 2 weeks on Friday",
    "cancel 2027-04-02",
    "change 2027-04-16 and later to every week on Tuesday",
    "cancel 2027-03-19 and later",
    "extend until 2027-03-14",
    "extend until 2027-03-16",
    "extend until 2027-05-16",
  ]

  expect report_of(lines) == """
    Series:
      from 2027-03-01 until 2027-03-14 every week on Monday
      from 2027-03-15 until 2027-05-16 every 2 weeks on Friday

    Meetings:
      2027-03-01 Mon
      2027-03-08 Mon
      2027-03-19 Fri  BACK ON after being canceled
      2027-04-16 Fri  BACK ON after being canceled
      2027-04-30 Fri  BACK ON after being canceled
      2027-05-14 Fri

    Canceled:
      2027-04-02 Fri

    Stranded: none

    """
}

test "the latest change or early end decides the pattern of an extension" {
  ended: List<Str> = [to_may, thursdays_from_april, "cancel 2027-04-29 and later"]
  extend = "extend until 2027-04-30"
  changed = ended + ["change 2027-03-09 and later to every month on the first Monday", extend]
  expect report_of(changed) == """
    Series:
      from 2027-01-01 until 2027-02-28 every month on the second Tuesday
      from 2027-03-01 until 2027-04-30 every month on the first Monday

    Meetings:
      2027-01-12 Tue
      2027-02-09 Tue
      2027-03-01 Mon
      2027-04-05 Mon  BACK ON after being canceled

    Canceled:
      all meetings with usual dates from 2027-05-01 on

    Stranded: none

    """

  expect section("Series", ended + ["cancel 2027-03-09 and later", extend])
    == ["from 2027-01-01 until 2027-04-30 every month on the second Tuesday"]
  unchanged = "change 2027-03-09 and later to every month on the second Tuesday"
  expect section("Series", ended + [unchanged, extend]).last()
    == "from 2027-03-01 until 2027-04-30 every month on the second Tuesday"
  expect section("Series", ended + ["split at 2027-03-09", extend]).last()
    == "from 2027-04-01 until 2027-04-30 every month on the last Thursday"
}

test "a series that's canceled from its first meeting can be extended, until it's all canceled" {
  ended: List<Str> = [to_may, "cancel 2027-01-12 and later"]
  expect report_of(ended + ["extend until 2027-02-28"]) == """
    Series:
      from 2027-01-01 until 2027-02-28 every month on the second Tuesday

    Meetings:
      2027-01-12 Tue  BACK ON after being canceled
      2027-02-09 Tue  BACK ON after being canceled

    Canceled:
      all meetings with usual dates from 2027-03-01 on

    Stranded: none

    """

  expect section("Series", ended + ["extend until 2026-12-31"]) == []
  expect refusal(ended + ["extend until 2026-12-30"]) == "the series already runs until 2026-12-31"
  expect refusal(ended + [to_last_thursday]) == "the whole series has been canceled"
  expect refusal(ended + ["cancel all", "extend until 2027-06-30"])
    == "the whole series has been canceled"
}
