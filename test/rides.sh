#!/bin/sh
# Runs campaigns on the sample log, on a hundred rides of 2,000 to 4,000 cycles, and on one ride of
# many.
set -eu
. "$(dirname "$0")/reports.inc"

cp "$(dirname "$0")/../controllers/overspeed.cable" "$(dirname "$0")/../logs/overspeed.csv" .

# Expects the rides' rows to add up to the totals, and the coded build's escapes to replay on their
# own rides. It takes the log, and then any more options.
check() {
  timeout 10 "$PROGRAM" inject overspeed.cable --rides "$@" --trials 50000 --all > printed
  tr -d , < printed > report
  sed -n '/^Ride/,/^$/p' report | grep '^ ' > rides
  awk '/all faults/ { print $3, $7, $8 }' report > totals
  awk '{ for (i = 3; i <= 7; i++) sum[i] += $i }
       END { print sum[3], sum[4], sum[5]; print sum[3], sum[6], sum[7] }' rides | diff totals -

  coded_escapes printed > seeds
  [ -s seeds ]
  for seed in $(cat seeds); do "$PROGRAM" replay overspeed.cable "$seed" --rides "$1"; done |
    awk '/^Ride/ { ride = $2 } /coded build: silently wrong/ { n[ride]++ }
         END { for (ride in n) print ride, n[ride] }' | sort > replayed
  awk '$6 > 0 { print $1, $6 }' rides | sort | diff replayed -
}

check overspeed.csv

# A third of these rides are calm, a third run away, and the rest read noise.
awk 'BEGIN {
  print "ride,speed,wind"
  for (ride = 0; ride < 100; ride++) for (cycle = 0; cycle < 2000 + 20 * ride; cycle++) {
    noise = (noise * 75 + 74) % 65537
    if (ride % 3 == 2) print ride "," noise % 701 "," noise % 26
    else print ride "," 500 + 150 * (ride % 3) + noise % 20 "," noise % 9
  }
}' > hundred.csv
check hundred.csv

check hundred.csv --only 41
[ "$(awk '{ print $1, $2, $3 }' rides)" = '41 2820 50000' ]

# There's no time to try the seeds of these other rides, nor to try this one's in the slow way.
awk 'BEGIN { for (ride = 100; ride < 131072; ride++) print ride ",1,1" }' | cat hundred.csv - > many.csv
check many.csv --only 41
[ "$(awk '{ print $1, $2, $3 }' rides)" = '41 2820 50000' ]
