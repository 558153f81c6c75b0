#!/bin/sh
# Runs the built program, $PROGRAM, with its real Python.
set -eu

echo 'from 2027-01-01 until 2027-06-30 every month on the fifth Tuesday' > plan
"$PROGRAM" plan > out
grep -q '2027-03-30 Tue' out

code=0
"$PROGRAM" missing 2> err || code=$?
test "$code" = 2
grep -q 'no such file or folder' err
