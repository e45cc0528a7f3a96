#!/bin/sh
# Runs the built program, $PROGRAM, on the demo's files.
set -eu
demo=$(dirname "$0")/../demo

test "$("$PROGRAM" check "$demo/league.json" "$demo/moves.csv")" = "18 moves, 0 refused"

# The year's round in README.md ends with the table that the whole record gives.
"$PROGRAM" balances "$demo/league.json" "$demo/moves-2026.csv" --balances "$demo/balances-2026.csv" \
  --before 2027-01-01 > carried.csv
"$PROGRAM" balances "$demo/league.json" "$demo/moves.csv" --before 2027-01-01 > whole.csv
cmp carried.csv whole.csv

# Output that can't be written is an error.
code=0
"$PROGRAM" check "$demo/league.json" "$demo/moves.csv" > /dev/full 2> err || code=$?
test "$code" = 3
grep -q "the output is incomplete" err
