#!/bin/sh
# Runs the longest series that dates allow, with an exception on almost every meeting, and counts
# that each one is still there after two changes of pattern and many splits.
set -eu

python3 - > plan <<'END'
from datetime import date, timedelta

print("from 0000-01-01 until 9999-12-31 every week on Tuesday")
for week in range(520_000):
    day = date(1, 1, 2) + timedelta(weeks=week)
    print(f"cancel {day}" if week % 2 else f"move {day} to {day + timedelta(days=1)}")
print("change all to every month on the fifth Friday")
print("change all to every week on Monday")
for week in range(100_000):
    print(f"split at {date(1, 1, 1) + timedelta(weeks=week)}")
END

"$PROGRAM" plan > out
test "$(grep -c '^  from ' out)" = 100001
test "$(grep -cE 'moved from|^  move ' out)" = 260000

# Each cancellation has found a Monday again, including those that the fifth Fridays stranded.
test "$(sed -n '/^Canceled/,/^Stranded/p' out | grep -c 'Mon  carried over')" = 260000
