# Helpers for the scripts that read a campaign's report.

# Takes a checksum and a command, and expects the command to succeed and print a report with that sum.
expect_checksum() {
  expected=$1
  shift
  "$@" > report
  actual=$(cksum < report)
  [ "$actual" = "$expected" ] || { head -n 100 report; echo "$*: $actual, not $expected"; exit 1; }
}

# Prints the seeds that a report lists as having escaped the coded build. It finds them by their
# column, so the report has to be as it was printed.
coded_escapes() {
  sed -n '/^Coded build/,$p' "$1" |
    awk '/^$/ { column = 0 } column { print substr($0, column) }
         /seeds to replay/ { column = index($0, "seeds to replay") }'
}
