#!/bin/sh
# Runs a campaign of the size that the spec speaks of on each sample, and replays what escaped.
set -eu
. "$(dirname "$0")/reports.inc"

for controller in "$(dirname "$0")"/../controllers/*.cable; do
  timeout 30 "$PROGRAM" inject "$controller" --trials 50000 --all > report
  "$PROGRAM" inject "$controller" --trials 50000 --all | cmp - report

  # Each build's outcomes add up, and the code stops at least 49 of every 50 wrong outputs.
  tr -d , < report | awk '
    /all faults/ { builds++; wrong[builds] = $7; if ($3 != 50000 || $4 + $5 + $6 + $7 != $3) bad = 1 }
    END { exit bad || builds != 2 || wrong[2] == 0 || wrong[2] * 50 > wrong[1] }'

  # The report lists every escape from the coded build, and each one replays as an escape.
  sed -n '/^Coded build/,$p' report > coded
  coded_escapes report > seeds
  for seed in $(cat seeds); do "$PROGRAM" replay "$controller" "$seed"; done > stories
  [ "$(grep -c 'coded build: silently wrong' stories)" = "$(awk '/all faults/ { print $7 }' coded)" ]
  [ "$(awk '/^Seed/ { build = $3 } build == "coded" && /danger/ { n++ } END { print n + 0 }' stories)" \
    = "$(awk '/all faults/ { print $8 }' coded)" ]
done
