#!/bin/sh
# Runs a ride of a million cycles, which is the most that the language allows.
set -eu

sed 's/^cycles .*/cycles 1000000/' "$(dirname "$0")/../controllers/overspeed.cable" > long.cable
"$PROGRAM" run long.cable > ride
grep -q '^1000000 ' ride
grep -q '^Both builds agree' ride
"$PROGRAM" inject long.cable --trials 2 > report
[ "$(grep -c 'all faults  *2 ' report)" = 2 ]
