// Reading a plan's lines. The tests of what its edits do are in plans/, by subject.
import ./plans/common { report_of, section, spring, to_last_thursday }
import ./report

test "a comment ends at a carriage return" {
  expect section("Canceled", ["{spring} # Board\rcancel 2027-03-09\r"]) == ["2027-03-09 Tue"]
}

test "every line is read and counted, however it ends" {
  endings: List<Str> = ["\n", "\r\n", "\r"]
  lines: List<Str> = [spring, "cancel 2027-03-09", to_last_thursday]
  var plan = ""
  for line in lines { plan.add("{line}{each("", " # a note")}{each(endings)}") }

  expect report_of([plan]) == report_of(lines)
  expect run("{plan}nonsense") fails Mistake { line_number: 4, .. }
}

test "a damaged edit is either made or refused" (position: u8, new_byte: u8?) {
  lines = [
    "move 2027-03-09 to 2027-03-10",
    "split at 2027-04-13",
    "change 2027-04-13 and later to every 2 weeks on Friday",
    "cancel 2027-05-14 and later",
    "change all to every month on day 31",
  ]

  var edits = lines.join("\n").into_bytes()
  at = Int(position) % edits.size
  if new_byte is some(byte) { edits[at] = byte } else { edits.truncate(at) }
  series = run(concat([spring, "\n", edits])) catch Mistake(_) { return }
  expect report.write(series).starts_with("Series")
}
