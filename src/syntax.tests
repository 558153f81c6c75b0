fn series(line: Str) -> Part { read_series(words_of(line)) }
fn pattern_of(text: Str) -> Pattern { read_pattern(words_of(text)) }
fn notice(line: Str) -> Notice? { read_notice(words_of(line)) }

test "a part that's written reads back the same" (pattern: Pattern, one: Day, other: Day) {
  part = Part { pattern, first: min(one, other), last: max(one, other) }
  expect series(write_part(part)) == part
}

// The reader and the writer share their words, so a round trip wouldn't notice two being swapped.
test "each ordinal means its own number" {
  for at, word in ["first", "second", "third", "fourth", "fifth"] {
    expect pattern_of("every month on the {word} Monday").rule == :nth_weekday(at + 1, :monday)
  }
}

test "capitals, spacing and comments don't matter" {
  expect pattern_of("  Every 2\tMONTHS on the Fifth friday # payday")
    == Pattern { rule: :nth_weekday(5, :friday), interval: 2 }
}

test "each mistake in a series is named" {
  expect words_of([0xff]) fails :not_utf8
  expect series("cancel 2027-01-12") fails :bad_series
  expect series("from 2027-01-02 until 2027-01-01 every week on Monday") fails :backwards
  expect series("from 2027-02-29 until 2027-03-01 every week on Monday") fails :bad_date
  expect pattern_of(each("", "every week", "every month on Tuesday")) fails :bad_pattern
  expect pattern_of("every {each("0 weeks", "-1 weeks", "year")} on Monday") fails :bad_interval
  expect pattern_of("every week on {each("Tues", "Monday Friday")}") fails :bad_weekday
  expect pattern_of("every month on the sixth Monday") fails :bad_nth
  expect pattern_of("every month on day {each("0", "32", "x")}") fails :bad_day
}

test "each way to close or open a day is read" {
  expect notice("close 1970-01-03") == :close(Span { start: 2, end: 3 })
  expect notice("close 1970-01-03 until 1970-01-03") == :close(Span { start: 2, end: 3 })
  expect notice("close 1970-01-03 until 1970-01-05") == :close(Span { start: 2, end: 5 })
  expect notice("Close every Saturday") == :close_every(:weekly(:saturday))
  expect notice("close every year on December 25") == :close_every(:day_of_month(12, 25))
  expect notice("close every year on February 29") == :close_every(:day_of_month(2, 29))
  expect notice("close every year on the fourth Thursday of November")
    == :close_every(:nth_weekday(11, 4, :thursday))
  expect notice("close every year on the last Monday of May")
    == :close_every(:last_weekday(5, :monday))
  expect notice("open 1970-01-03") == :open(2)
  expect notice("cancel 1970-01-03") is none
}

test "each mistake in a closed day is named" {
  yearly = "close every year on"
  expect notice(
    each("close", "close 2027-02-09 until", "close every Saturday Sunday")
  ) fails :bad_close
  expect notice("close 2027-02-10 until 2027-02-09") fails :backwards_range
  expect notice("{each("close", "open", "close 2027-02-01 until")} 2027-02-29") fails :bad_date
  expect notice("close every Sat") fails :bad_weekday
  expect notice("{yearly} {each("", "December", "the last Monday")}") fails :bad_yearly
  expect notice("{yearly} {each("Dec 25", "25 December", "the last Monday of 5")}") fails :bad_month
  expect notice("{yearly} {each("April 31", "February 30")}") fails :no_such_day
  expect notice("{yearly} May {each("0", "32", "1st")}") fails :bad_day
  expect notice("{yearly} the sixth Monday of May") fails :bad_nth
  expect notice(
    each("open", "open every Monday", "open 2027-02-09 until 2027-02-10")
  ) fails :bad_open
}

test "each choice for a closed day is read, and no other" {
  expect notice("If closed skip") == :if_closed(:skip)
  expect notice("if closed meet earlier") == :if_closed(:earlier)
  expect notice("if closed meet later") == :if_closed(:later)
  expect notice("if closed meet nearest") == :if_closed(:nearest)
  expect notice(
    "if closed {each("", "meet", "meet skip", "later", "skip it")}"
  ) fails :bad_if_closed
}
