// Canceling, moving and restoring one meeting.
import ./common { refusal, section, spring }

test "one meeting is canceled, and another is moved past the next" {
  lines = [spring, "cancel 2027-05-11", "move 2027-03-09 to 2027-04-14"]
  expect section("Meetings", lines) == ["2027-04-13 Tue", "2027-04-14 Wed  moved from 2027-03-09"]
  expect section("Canceled", lines) == ["2027-05-11 Tue"]
}

test "a moved meeting can be canceled, and canceling it twice does no harm" {
  lines = [spring, "move 2027-03-09 to 2027-03-10", "cancel 2027-03-09", "cancel 2027-03-09"]
  expect section("Meetings", lines) == ["2027-04-13 Tue", "2027-05-11 Tue"]
  expect section("Canceled", lines) == ["2027-03-09 Tue"]
}

test "an edit that makes no sense is refused" {
  expect refusal([spring, "move 2027-03-09 to 2027-03-10", "cancel 2027-03-10"])
    == "the pattern has no meeting on 2027-03-10 (a moved meeting goes by its usual date)"
  expect refusal([spring, "cancel 2027-03-09", "move 2027-03-09 to 2027-03-10"])
    == "the meeting of 2027-03-09 is canceled, so restore it before you move it"
  expect refusal([spring, "restore 2027-03-09"])
    == "the meeting of 2027-03-09 is neither moved nor canceled"
  expect refusal([spring, spring]).starts_with("expected an edit")
}
