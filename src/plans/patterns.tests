// The dates that a plan's first line gives.
import ./common { report_of, section }

test "a weekday's name gives dates on that weekday" {
  names = ["Monday", "Tuesday", "Wednesday", "Thursday", "Friday", "Saturday", "Sunday"]
  for at, name in names {
    expect section("Meetings", ["from 2027-03-01 until 2027-03-07 every week on {name}"])
      == ["2027-03-0{at + 1} {name[..3]}"]
  }
}

test "an interval counts from the week that the series starts in" {
  lines = [
    "# The team's meetings",
    "from 2027-01-01 until 2027-02-10 every 2 weeks on Tuesday",
    "",
    "move 2027-01-26 to 2027-01-27",
    "restore 2027-01-26",
  ]

  expect report_of(lines) == """
    Series:
      from 2027-01-01 until 2027-02-10 every 2 weeks on Tuesday

    Meetings:
      2027-01-12 Tue
      2027-01-26 Tue
      2027-02-09 Tue

    Canceled: none

    Stranded: none

    """
}
