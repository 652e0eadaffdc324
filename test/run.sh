#!/bin/sh
# Tests the built program, $PROGRAM, on the example. It runs in an empty folder.
set -eu
example="$(dirname "$0")/../examples/club.txt"

"$PROGRAM" "$example" > first
test "$(grep -c ' v ' first)" = 46

# Only the seed decides which draw is printed.
"$PROGRAM" - < "$example" > again
cmp first again
"$PROGRAM" "$example" --seed 2 > other
if cmp -s first other; then exit 1; fi

# The dated example has its 21 games, and none is in the holidays.
"$PROGRAM" "$(dirname "$0")/../examples/dated.txt" > dated
test "$(grep -c '202[78]-.* v ' dated)" = 21
if grep -q '2027-12-2' dated; then exit 1; fi

# With one start on Tuesdays, the two leagues don't fit.
code=0
grep -v late "$example" | "$PROGRAM" - > out 2> err || code=$?
test "$code" = 1
test ! -s out
grep -q 'every sheet is taken, by Mixed and Open' err

# A draw that couldn't be written in full isn't a success.
if test -w /dev/full; then
  code=0
  "$PROGRAM" "$example" > /dev/full 2> err || code=$?
  test "$code" = 3
fi
