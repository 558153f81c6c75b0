fn series(line: Str) -> Part { read_series(words_of(line)) }
fn pattern_of(text: Str) -> Pattern { read_pattern(words_of(text)) }

test "a part that's written reads back the same" (pattern: Pattern, one: Day, other: Day) {
  part = Part { pattern, first: min(one, other), last: max(one, other) }
  expect series(write_part(part)) == part
}

// The reader and the writer share their words, so a round trip wouldn't notice two being swapped.
test "each ordinal means its own number" {
  for at, word in ["first", "second", "third", "fourth", "fifth"] {
    expect pattern_of("every month on the {word} Monday").rule == :nth_weekday(at + 1, :monday)
  }
}

test "capitals, spacing and comments don't matter" {
  expect pattern_of("  Every 2\tMONTHS on the Fifth friday # payday")
    == Pattern { rule: :nth_weekday(5, :friday), interval: 2 }
}

test "each mistake in a series is named" {
  expect words_of([0xff]) fails :not_utf8
  expect series("cancel 2027-01-12") fails :bad_series
  expect series("from 2027-01-02 until 2027-01-01 every week on Monday") fails :backwards
  expect series("from 2027-02-29 until 2027-03-01 every week on Monday") fails :bad_date
  expect pattern_of(each("", "every week", "every month on Tuesday")) fails :bad_pattern
  expect pattern_of("every {each("0 weeks", "-1 weeks", "year")} on Monday") fails :bad_interval
  expect pattern_of("every week on {each("Tues", "Monday Friday")}") fails :bad_weekday
  expect pattern_of("every month on the sixth Monday") fails :bad_nth
  expect pattern_of("every month on day {each("0", "32", "x")}") fails :bad_day
}
