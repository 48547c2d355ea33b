#!/bin/sh
# Runs campaigns on both sides of the lanes' limit on loop passes, and of the language's.
set -eu
. "$(dirname "$0")/loops.inc"

# The lanes take a million sweeps, of which 250 are cycles.
for passes in 999750 999751 1000000; do
  looping "$passes"
  same_as_replays loop.cable
done

looping 1000001
code=0
"$PROGRAM" inject loop.cable --trials 8 > report 2> err || code=$?
[ "$code" = 1 ]
[ ! -s report ]
grep -q 'more than 1,000,000 passes in one cycle, in cycle 1 of seed 1' err
