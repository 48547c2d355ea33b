#!/bin/sh
# Planning a campaign mustn't take time that grows with the square of a controller's size.
set -eu

# Prints a text so many times, with its number in place of any %d.
repeat() {
  awk -v count="$1" -v text="$2" 'BEGIN { for (i = 1; i <= count; i++) printf text, i }'
}

# No ride takes this branch, so nearly all the time goes on planning.
check() {
  echo "$1"
  echo "cycles 1 sensor s in 0..9 sensor t in 1..9 output x = 0 ${3-} if s > 9 { $2 }" > large.cable
  timeout 10 "$PROGRAM" inject large.cable --trials 2000 > report
  [ "$(grep -c 'all faults  *2,000 ' report)" = 2 ]
}

check remainders "x = s $(repeat 12000 ' %% 7')"
check quotients "x = s $(repeat 20000 ' + s / %d')"
check products "x = s $(repeat 80000 ' + t') $(repeat 80000 ' + s * t')"
check conditions "if s > 0 $(repeat 20000 ' and s != t') { }"
check arms "if s > 0 { } $(repeat 20000 ' else if s == %d { x = 1 }')"
check loops "$(repeat 20000 ' while s < t { x = 1 }')"
check variables "$(repeat 32000 ' v%d = s / 3')" "$(repeat 32000 ' var v%d = 0')"
