#!/bin/sh
# Runs each sample controller through the built program, $PROGRAM.
set -eu

for controller in "$(dirname "$0")"/../controllers/*.cable; do
  "$PROGRAM" run "$controller" > ride
  # The ride has to both apply the brake and release it, or it's a dull sample.
  awk 'NR == 1 { for (i = 1; i <= NF; i++) if ($i == "brake") column = i }
       $column == "0" { released = 1 } $column == "1" { applied = 1 }
       END { exit !(released && applied) }' ride
done
