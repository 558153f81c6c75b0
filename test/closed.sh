#!/bin/sh
# Runs the longest series that dates allow, with thousands of close lines, and with every day closed.
# Each run takes a few seconds. Going through the lines for each meeting would take minutes.
set -eu

meetings=521775

# Prints how many lines the section has that match.
count() { sed -n "/^$1/,/^\$/p" out | grep -c "$2"; }

python3 - > plan <<'END'
from datetime import date, timedelta

print("from 0000-01-01 until 9999-12-31 every week on Tuesday")
print("if closed meet nearest")
for week in reversed(range(0, 500_000, 10)):
    day = date(1, 1, 2) + timedelta(weeks=week)
    print(f"close {day} until {day + timedelta(days=1)}")
    print("close every year on the last Friday of May")
END

"$PROGRAM" plan > out
test "$(count Meetings '^  ')" = $meetings
test "$(count Meetings 'Mon  shifted from')" = 50000

# Each of these overlaps all the others, for thousands of years.
python3 - >> plan <<'END'
for year in range(5000):
    print(f"close {year:04}-01-01 until {year + 5000}-12-31")
END

"$PROGRAM" plan > out
grep -q '^Meetings: none' out
test "$(count Skipped 'Tue$')" = $meetings

# With no range to settle it, each day of each week has to be looked up by its date.
python3 - > plan <<'END'
from datetime import date, timedelta

print("from 0000-01-01 until 9999-12-31 every week on Tuesday")
print("if closed meet nearest")
for number in range(366):
    day = date(2028, 1, 1) + timedelta(days=number)
    print(f"close every year on {day:%B} {day.day}")
for week in range(100_000):
    day = date(1, 1, 2) + timedelta(weeks=week)
    print(f"move {day} to {day + timedelta(days=1)}")
END

"$PROGRAM" plan > out
grep -q '^Meetings: none' out
test "$(count Skipped 'Tue$')" = $meetings
test "$(count Stranded 'that day is closed')" = 100000
