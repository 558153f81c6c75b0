#!/bin/sh
# Runs the built program, $PROGRAM, with its real Python, on the example in README.md.
set -eu

"$PROGRAM" "$(dirname "$0")/../examples/board.txt" > out
diff - out <<'END'
Series:
  from 2027-01-01 until 2027-03-31 every month on the second Tuesday
  from 2027-04-01 until 2027-06-30 every month on the last Thursday
  from 2027-07-01 until 2027-08-31 every month on the fifth Thursday

Meetings:
  2027-01-12 Tue
  2027-03-09 Tue
  2027-04-29 Thu
  2027-05-13 Thu  moved from 2027-05-27; carried over from 2027-05-11
  2027-07-29 Thu

Canceled:
  2027-02-09 Tue
  2027-06-24 Thu  carried over from 2027-06-08

Stranded:
  move 2027-08-10 to 2027-08-12 (carried over to 2027-08-26): the new pattern had no meeting that month
END

code=0
"$PROGRAM" missing 2> err || code=$?
test "$code" = 2
grep -q 'no such file or folder' err

# A report that couldn't be written isn't a success. Only some systems have /dev/full.
if [ -c /dev/full ]; then
  code=0
  "$PROGRAM" "$(dirname "$0")/../examples/board.txt" > /dev/full 2> err || code=$?
  test "$code" = 3
  grep -q 'the output is incomplete' err
fi
