#!/bin/sh
# Checks the closing lines for a year's rides, and for one long ride among short ones.
set -eu

cp "$(dirname "$0")/../controllers/overspeed.cable" .

# Expects a campaign with these options to end with the lines on standard input.
ends() {
  cat > expected
  timeout 10 "$PROGRAM" inject overspeed.cable "$@" > report
  tail -n "$(wc -l < expected)" report | diff expected -
}

# The rope runs away in the last third of these rides.
awk 'BEGIN {
  print "ride,speed,wind"
  for (ride = 1; ride <= 30000; ride++) for (cycle = 0; cycle < 50; cycle++)
    print ride "," (ride <= 20000 ? 400 : 650) ",5"
}' > year.csv

ends --rides year.csv <<'END'
The brake was released unnoticed
  plain: in 0 of 20,000 trials
  coded: in 0 of 20,000 trials
No rates are given: 10,000 of the log's 30,000 rides had no trial. Use --trials 30000 or more.
END

# The runaway rides get one trial each, and the calm ones two.
"$PROGRAM" inject overspeed.cable --rides year.csv --trials 50000 | tail -n 2 > report
grep -q 'plain: in 749 of 50,000 trials, or 2.50% by running time$' report

awk 'BEGIN {
  print "ride,speed,wind"
  for (cycle = 0; cycle < 9000; cycle++) print "0,650,5"
  for (ride = 1; ride <= 9; ride++) for (cycle = 0; cycle < 10; cycle++) print ride ",400,5"
}' > uneven.csv

ends --rides uneven.csv --trials 50000 <<'END'
  plain: in 329 of 50,000 trials, or 6.51% by running time
  coded: in 0 of 50,000 trials, so under 0.0594% by running time, with 95% confidence
END
