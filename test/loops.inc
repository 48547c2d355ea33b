# Helpers for the scripts that run long loops.

# Expects a campaign of 8 seeds, which is enough to be planned, to count what their replays give.
# Any options after the controller go to both commands.
same_as_replays() {
  "$PROGRAM" inject "$@" --trials 8 | tr -d , |
    awk '/all faults/ { print $4, $5, $6, $7 } / steps$/ { print $2 }' > counted
  for seed in 1 2 3 4 5 6 7 8; do "$PROGRAM" replay "$@" "$seed" > "story$seed" & done
  wait
  awk '/^Seed/ { build = $3; n[build, $5]++ } $1 == "when" { steps[build] += $5 }
       function row(b) { print n[b, "harmless"] + 0, n[b, "detected"] + 0, n[b, "hung"] + 0, n[b, "silently"] + 0 }
       END { row("plain"); row("coded"); printf "%d\n%d\n", steps["plain"] / 8, steps["coded"] / 8 }' \
    story? | diff counted -
}

# All of the passes are in the first cycle.
looping() {
  echo "cycles 250 output n = 0 output x = 7 while n < $1 { n = n + 1 ${2-} }" > loop.cable
}
