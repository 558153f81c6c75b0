import ./report

// Its meetings are on 9 March, 13 April and 11 May.
const spring = "from 2027-03-01 until 2027-05-31 every month on the second Tuesday"

// Runs the lines, and returns the lines of one section of the report.
fn section(title: Str, lines: [Str]) -> List<Text> {
  text = report.write(run(lines.join("\n")))
  found =
    text.split_text("\n\n").first_where(each => each.starts_with(title)) else panic("no section")
  found.lines()[1..].map(line => copy line.trim())
}

// Returns the message with which the last line is refused.
fn refusal(lines: [Str]) -> Text {
  _ = run(lines.join("\n")) catch Mistake(mistake) {
    expect mistake.line_number == lines.size
    return mistake.message
  }

  "it wasn't refused"
}

test "one meeting is canceled, and another is moved past the next" {
  lines = [spring, "cancel 2027-05-11", "move 2027-03-09 to 2027-04-14"]
  expect section("Meetings", lines) == ["2027-04-13 Tue", "2027-04-14 Wed  moved from 2027-03-09"]
  expect section("Canceled", lines) == ["2027-05-11 Tue"]
}

test "a moved meeting can be canceled, and canceling it twice does no harm" {
  lines = [spring, "move 2027-03-09 to 2027-03-10", "cancel 2027-03-09", "cancel 2027-03-09"]
  expect section("Meetings", lines) == ["2027-04-13 Tue", "2027-05-11 Tue"]
  expect section("Canceled", lines) == ["2027-03-09 Tue"]
}

test "a restored meeting is announced if it had been canceled" {
  lines = [
    spring,
    "cancel 2027-03-09",
    "move 2027-04-13 to 2027-04-14",
    "restore 2027-03-09",
    "restore 2027-04-13",
  ]

  expect section("Meetings", lines)
    == ["2027-03-09 Tue  BACK ON after being canceled", "2027-04-13 Tue", "2027-05-11 Tue"]
}

test "an edit that makes no sense is refused" {
  expect refusal([spring, "move 2027-03-09 to 2027-03-10", "cancel 2027-03-10"])
    == "the pattern has no meeting on 2027-03-10 (a moved meeting goes by its usual date)"
  expect refusal([spring, "cancel 2027-03-09", "move 2027-03-09 to 2027-03-10"])
    == "the meeting of 2027-03-09 is canceled, so restore it before you move it"
  expect refusal([spring, "restore 2027-03-09"])
    == "the meeting of 2027-03-09 is neither moved nor canceled"
  expect refusal([spring, spring]).starts_with("expected an edit")
}
