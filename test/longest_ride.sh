#!/bin/sh
# Runs a ride of a million cycles, which is the most that the language allows.
set -eu

sed 's/^cycles .*/cycles 1000000/' "$(dirname "$0")/../controllers/overspeed.cable" > long.cable
"$PROGRAM" run long.cable > ride
grep -q '^1000000 ' ride
grep -q '^Both builds agree' ride
"$PROGRAM" inject long.cable --trials 2 > report
[ "$(grep -c 'all faults  *2 ' report)" = 2 ]

# A log's ride may be as long, whatever `cycles` says, and no longer.
cp "$(dirname "$0")/../controllers/overspeed.cable" .
awk 'BEGIN { print "speed,wind" } $1 ~ /^[0-9]+$/ { print $2 "," $3 }' ride > long.csv
"$PROGRAM" run overspeed.cable --rides long.csv | tail -n +3 | cmp - ride
timeout 30 "$PROGRAM" inject overspeed.cable --rides long.csv --trials 20000 > report
grep -q '^  1  *1,000,000  20,000 ' report

echo 0,0 >> long.csv
code=0
"$PROGRAM" run overspeed.cable --rides long.csv > ride 2> err || code=$?
[ "$code" = 2 ]
[ ! -s ride ]
grep -q 'long.csv:1000002: ride `1` has more than 1,000,000 cycles' err
