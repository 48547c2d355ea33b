#!/bin/sh
# Runs a full campaign on common ways to limit an output. Only a flipped address bit may get past
# their coded builds.
set -eu

check() {
  echo "cycles 20 $*" > limit.cable
  "$PROGRAM" inject limit.cable --trials 50000 > report

  # The numbers in a row are its trials, and then harmless, detected, hung and silently wrong.
  sed -n '/^Coded build/,/all faults/p' report | awk -F '  +' '
    /register bit|operand|skipped/ { rows++; if ($7 != "0") bad = 1 }
    END { exit bad || rows != 4 }' || { cat limit.cable report; exit 1; }
}

brake='sensor speed in 0..700 output brake = 1 brake = speed / 6'
check "$brake" 'if brake > 100 { brake = 100 }'
check "$brake" 'if brake >= 101 { brake = 100 }'

motor='sensor demand in 0..120 output motor = 0'
check "$motor" 'if demand > 100 { motor = 100 } else { motor = demand }'
check "$motor" 'if demand < 20 { motor = 0 } else { motor = 120 - demand }'
check "$motor" 'motor = demand while motor > 100 { motor = motor - 10 }'
check "$motor" 'motor = demand if motor == 13 { motor = 0 }'
check "$motor" 'motor = demand - demand % 10'
