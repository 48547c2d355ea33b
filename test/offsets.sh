#!/bin/sh
# Runs large campaigns on expressions that take off a large offset. There's no time to run their
# seeds one by one, and the reports are pinned to what that gave.
set -eu
. "$(dirname "$0")/reports.inc"

cat > load.cable <<'END'
cycles 80
sensor raw in 8388608..8500000
var kg = 0
output brake = 1
kg = (raw - 8388608) * 1000 / 16384
if kg > 4800 { brake = 1 } else { brake = 0 }
END
expect_checksum '1436990422 2650' timeout 10 "$PROGRAM" inject load.cable --trials 2500000

cat > scales.cable <<'END'
cycles 80
sensor p in 90000..110000
sensor time in 1700000000..1700086400
sensor a in 1024..3072
output drag = 0
output ticks = 0
output sag = 0
drag = (p - 100000) * (p - 100000) / 1000
ticks = (time - 1700000000) * 10
sag = (a - 2048) * (a - 2048) * (a - 2048)
END
expect_checksum '4065796240 2434' timeout 10 "$PROGRAM" inject scales.cable --trials 1500000

awk 'BEGIN { print "raw"; for (c = 0; c < 100000; c++) print 8388608 + c * 31 % 100000 }' > one.csv
expect_checksum '1100478468 2557' timeout 10 "$PROGRAM" inject load.cable --rides one.csv --trials 5000
