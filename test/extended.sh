#!/bin/sh
# Builds the longest series that dates allow out of 104,000 extensions, and brings it back after an
# early end. Each run takes a few seconds. Going through every month for each line would take hours.
set -eu

longest='from 0000-01-01 until 9999-12-31 every week on Tuesday'

python3 - > plan <<'END'
from datetime import date, timedelta

print("from 0000-01-01 until 0000-01-01 every week on Tuesday")
for week in range(0, 520_000, 5):
    print(f"extend until {date(1, 1, 2) + timedelta(weeks=week, days=week % 7)}")
print("extend until 9999-12-31")
END

"$PROGRAM" plan > out
echo "$longest" | "$PROGRAM" > expected
cmp expected out

# Only the first of its 521,775 meetings was never canceled.
"$PROGRAM" > out <<END
$longest
cancel 0000-01-11 and later
extend until 9999-12-31
END

test "$(grep -c 'BACK ON' out)" = 521774
grep -q '^Canceled: none' out

# Each of those marks follows its meeting to another weekday, and on to a third.
"$PROGRAM" > out <<END
$longest
cancel 0000-01-11 and later
extend until 9999-12-31
change all to every week on Friday
change all to every week on Monday
END

test "$(grep -c 'Mon  BACK ON' out)" = 521774

# The whole series is cut off with a move on almost every meeting, and then resumed in steps.
python3 - > plan <<'END'
from datetime import date, timedelta

print("from 0000-01-01 until 9999-12-31 every week on Tuesday")
for week in range(520_000):
    day = date(1, 1, 2) + timedelta(weeks=week)
    print(f"move {day} to {day + timedelta(days=1)}")
print("cancel 0000-01-04 and later")
for year in range(99, 10_000, 100):
    print(f"extend until {year:04}-12-31")
END

"$PROGRAM" plan > out
test "$(grep -c 'BACK ON' out)" = 521775
test "$(grep -c 'its meeting came back without it' out)" = 520000
