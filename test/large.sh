#!/bin/sh
# Plans a million jars of 10,000 kinds from 30,000 table rows, and checks the printed plan: each
# jar's time, each load's fit, and that every jar is there once.
set -eu

awk 'BEGIN {
  print "fruit,pack,size,method,altitude,minutes,add_minutes" > "tables.csv"
  print "fruit,pack,size,count" > "jars.csv"
  for (fruit = 0; fruit < 5000; fruit++) for (big = 0; big < 2; big++) {
    kind = "f" fruit ",hot," (big ? "quart" : "pint")
    minutes = 10 + fruit % 7 + big
    print kind ",water-bath,0-1000 ft," minutes ",0" > "tables.csv"
    print kind ",water-bath," (fruit % 10 ? "1001" : "2501") "-3000 ft," minutes ",5" > "tables.csv"
    print kind ",water-bath,above 3000 ft," minutes ",10" > "tables.csv"
    print kind ",100" > "jars.csv"
  }
}'

code=0
"$PROGRAM" jars.csv --table tables.csv --altitude 2500ft --holds quart=7 --holds pint=9 > out ||
  code=$?
[ "$code" = 1 ]

awk '
  function fail(why) { print "line " NR ": " why; failed = 1; exit }
  /^Load/ { minutes = $5; used = 0 }
  /^Refused/ { refusing = 1 }
  /^  / {
    fruit = substr($4, 2) + 0
    big = ($3 == "quart,")
    seen[$3 $4] += $1
    if (refusing + 0 != (fruit % 10 == 0)) fail("wrongly loaded or refused")
    if (refusing) next
    if (minutes != 15 + fruit % 7 + big) fail("wrong time")
    used += $1 * (big ? 9 : 7)
    if (used > 63) fail("too full")
  }
  END {
    for (kind in seen) whole += (seen[kind] == 100)
    if (!failed && whole != 10000) { print "jars were lost or repeated"; failed = 1 }
    exit failed
  }
' out

# The same day across canners. A thousand of them suit nothing, pints go to the small pot, and only
# quarts are left for the big one.
awk 'BEGIN {
  print "canner,method,size,count"
  for (idle = 0; idle < 1000; idle++) print "steamer " idle ",steam,pint,8"
  print "small,water-bath,pint,4\nbig,water-bath,pint,9\nbig,water-bath,quart,7"
}' > canners.csv

code=0
"$PROGRAM" jars.csv --table tables.csv --altitude 2500ft --canners canners.csv > out || code=$?
[ "$code" = 1 ]

awk '
  function fail(why) { print "line " NR ": " why; failed = 1; exit }
  /of processing/ { gsub(",", ""); printed[$1] = $2 " " $5 " " $7 }
  /^Load/ { pot = $4; minutes = $7; used = 0; loads[pot]++; time[pot] += minutes }
  /^Refused/ { exit }
  /^  / {
    big = ($3 == "quart,")
    if (pot != (big ? "big:" : "small:")) fail("wrong canner")
    if (minutes != 15 + (substr($4, 2) + 0) % 7 + big) fail("wrong time")
    if ((used += $1) > (big ? 7 : 4)) fail("too full")
    jars[pot] += $1
  }
  END {
    for (pot in loads) {
      right += (jars[pot] == 450000 && printed[pot] == jars[pot] " " loads[pot] " " time[pot])
    }
    if (!failed && right != 2) { print "wrong totals"; failed = 1 }
    exit failed
  }
' out

# A million lines of one kind. Every other one names one of a thousand pots, and the rest are left to
# the planner, which adds them to the first pot's.
awk 'BEGIN {
  print "canner,method,size,count" > "pots.csv"
  for (pot = 0; pot < 1000; pot++) print "p" pot ",water-bath,pint,10" > "pots.csv"
  print "fruit,pack,size,count,canner" > "picked.csv"
  for (pair = 0; pair < 500000; pair++) {
    print "f1,hot,pint,1,p" (999 - pair % 1000) "\nf1,hot,pint,1," > "picked.csv"
  }
}'

"$PROGRAM" picked.csv --table tables.csv --altitude 2500ft --canners pots.csv > out

awk '
  /^Load/ { pot = $4 }
  /^  / { jars[pot] += $1; if ($1 != 10) partial++ }
  END {
    for (pot in jars) right += (jars[pot] == (pot == "p0:" ? 500500 : 500))
    if (right != 1000) { print "jars went to the wrong pot"; exit 1 }
    if (partial) { print "lines were not added together"; exit 1 }
  }
' out

# The same lines with a blank one after each, and every band and method pasted, give the same plan.
awk '{ print; print " \t\302\240" }' picked.csv > spaced.csv
awk '{
  gsub("-", "\342\200\223"); gsub(" ", "\302\240"); sub("water", "wa\302\255ter"); print
}' tables.csv > pasted.csv
"$PROGRAM" spaced.csv --table pasted.csv --altitude 2500ft --canners pots.csv > again
cmp out again

# The first file was at the limit, so one jar more is a mistake.
echo "f1,hot,pint,1" >> jars.csv
code=0
"$PROGRAM" jars.csv --table tables.csv --altitude 2500ft --holds pint=9 > out 2> err || code=$?
[ "$code" = 2 ]
[ ! -s out ]
grep -qx "canplan: jars.csv:10002: a file can't list more than 1,000,000 jars in all" err
