#!/bin/sh
# Runs campaigns on both sides of the lanes' limit on steps, at the real size. It takes over a
# minute. Run it in an empty folder, with the built program's path in PROGRAM.
set -eu
. "$(dirname "$0")/../test/loops.inc"

# The coded rides take just under 2^30 steps, and then just over.
divisions=$(for _ in $(seq 100); do printf 'x = n / 3 '; done)
looping 440000 "$divisions"
same_as_replays loop.cable
[ "$(tail -n 1 counted)" -lt 1073741824 ]

looping 446000 "$divisions"
same_as_replays loop.cable
[ "$(tail -n 1 counted)" -gt 1073741824 ]

# A log's rides are traced up to the same limit.
{ echo time; seq 250; } > loop.csv
for passes in 440000 446000; do
  looping "$passes" "$divisions"
  same_as_replays loop.cable --rides loop.csv
done
