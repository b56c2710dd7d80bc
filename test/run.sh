#!/bin/sh
# Runs the built program, $PROGRAM, on the example files, and with nowhere to write its output.
set -eu

example=$(dirname "$0")/../example

plan() {
  "$PROGRAM" "$example/jars.csv" --table "$example/tables.csv" --altitude 2500ft \
    --holds quart=7 --holds pint=9
}

code=0
plan > out || code=$?
[ "$code" = 1 ]
diff "$example/plan.txt" out

code=0
"$PROGRAM" "$example/jars.csv" --table "$example/tables.csv" --altitude 2500ft \
  --canners "$example/canners.csv" > out || code=$?
[ "$code" = 1 ]
diff "$example/canners_plan.txt" out

if [ -w /dev/full ]; then
  code=0
  plan > /dev/full 2> err || code=$?
  [ "$code" = 3 ]
  grep -q 'the plan is incomplete' err
fi
