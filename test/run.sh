#!/bin/sh
# Runs the built program, $PROGRAM, on the demo's files.
set -eu
demo=$(dirname "$0")/../demo

test "$("$PROGRAM" check "$demo/league.json" "$demo/moves.csv")" = "18 moves, 0 refused"

# Output that can't be written is an error.
code=0
"$PROGRAM" check "$demo/league.json" "$demo/moves.csv" > /dev/full 2> err || code=$?
test "$code" = 3
grep -q "the output is incomplete" err
