#!/bin/sh
# A controller that never finishes its cycle is refused at once, and not after thousands of tries.
set -eu

printf 'cycles 5 output x = 0\nwhile 1 < 2 { x = 1 + x %% 5 }\n' > endless.cable
code=0
timeout 10 "$PROGRAM" inject endless.cable 2> err || code=$?
[ "$code" = 1 ]
grep -q 'endless.cable:2: loops made more than 1,000,000 passes in one cycle' err
