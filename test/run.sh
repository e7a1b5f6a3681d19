#!/bin/sh
# Runs the built program, $PROGRAM, on the example. It starts in an empty folder.
set -eu

example=$(dirname "$0")/../example
"$PROGRAM" "$example/portfolio.json" "$example/demand.csv" > plan.txt
diff "$example/plan.txt" plan.txt

"$PROGRAM" --help | grep -q usage

code=0
"$PROGRAM" missing.json "$example/demand.csv" 2> error.txt || code=$?
test "$code" = 2
grep -q 'no such file or folder' error.txt

code=0
"$PROGRAM" "$example/portfolio.json" "$example/demand.csv" > /dev/full 2> error.txt || code=$?
test "$code" = 3
grep -q 'the output is incomplete' error.txt
