# Reviews

## 2027-01-07, at 7ded8eb

I found one bug, which is a slow campaign. I saw no wrong count and no panic. Times are on four cores.

### Bug: one ordinary line makes `inject` take ten minutes instead of under a second

This controller turns a 24-bit load cell's reading into kilograms:

    cycles 80
    sensor raw in 8388608..8500000
    var kg = 0
    output brake = 1
    kg = (raw - 8388608) * 1000 / 16384
    if kg > 4800 { brake = 1 } else { brake = 0 }

Save it as load.cable, and give it one ride of 100,000 cycles:

    awk 'BEGIN { print "raw"; for (c = 0; c < 100000; c++) print 8388608 + c * 31 % 100000 }' > one.csv
    cablecar inject load.cable --rides one.csv --trials 50000

- **Right answer:** the report within seconds. No value comes near 32 bits, there's no loop, and the
  ride is far inside every limit in README.md. With the same arithmetic in two statements,
  `kg = raw - 8388608` and `kg = kg * 1000 / 16384`, the campaign takes 0.3 s.
- **What it did:** it printed nothing for 10 min 35 s, and then a report. That's some 2,000 times as
  long. On a hundred rides of 3,000 cycles, it took 20 s against 0.2 s.
- README.md does allow a slow way when the audit can't follow the arithmetic. But it says "some 50
  times slower" and "many hundreds of operators", and this line has three. Nothing tells the user
  that the slow way was taken, or which line to rewrite.
- These lose the fast way too: `(p - 100000) * (p - 100000) / 1000`, `(time - 1700000000) * 10` and
  `(a - 2048) * (a - 2048) * (a - 2048)`. So did about 1 in 170 random short expressions, though
  some of those could never fit in 32 bits.

### For the owner to decide

README.md or NOTES.md gives each of these as a rule or a limit, so I don't count them as bugs.

1. **Should a log that looks damaged get a warning?** Each of these is measured as if it were sound:
   - One cut short in its last field. With `speed` last, a final `650` cut to `65` reads as 65.
   - One whose ride column is headed `Ride` or `"ride"`. All its rides run together as the one ride
     `1`, and each starts from the state that the one before left.
2. **Should `inject` say when it's about to be slow?** It's silent at each of these limits:
   - 50,000 trials of overspeed take 0.9 s with `cycles 8191`, and 71 s with `cycles 8192`.
   - On a ride of a million cycles, 200 trials of overspeed take 0.8 s. With 130 more variables that
     it never uses, the traces pass 1 GiB, and they take 39 s. At that rate, 50,000 would take hours.
   - 50,000 trials on a million cycles of runaway take 67 s.

You've already settled these four, and they're still so:
- A hang with the brake off isn't a brake release. Seed 1301 hangs boarding's plain build with the
  brake released, a cycle before it should be applied.
- A flipped address bit can jump over an assignment. On `brake = 0  if s > 300 { brake = 1 }`, with
  `s` in 0..700, the coded build releases the brake in 0.41% of trials.
- A product doesn't check its operands. Braking on `s * 46309 > 13892700` is released in 1.66% of
  trials, and on `s * 46308 > 13892400` in 0.20%.
- A small campaign may get no spot check.

### What I tried

- About 4,400 random controllers, with nested loops and values at the ends of the range, each with a
  random log. `run --only` gave the outputs and the exit codes of an interpreter that I wrote from
  README.md.
- About 10,000 campaigns of 2,500 seeds on those: on noise, on the log, and with `--only`. I used a
  scratch build that spot-checks every seed, and the two ways never disagreed. On noise, a fault other
  than a flipped address bit got past the coded build of 22 controllers. 21 of them have a constant
  that's a multiple of 46309, and the other matches by chance in a product. README.md describes both.
- `inject --only` on each ride of the sample log, against 600 replays of each. The counts matched.
- `--only` with `7` and `07`, names that look like options, control characters, seeds 0 and 2^56, and
  a controller's mistake on that ride or on another.
- Logs with mixed line ends, a byte-order mark, huge numbers, a repeated heading, a split ride, a
  sensor named `ride`, and 1,000,001 rows. Logs through a pipe and a link, and a full disk for output.
- Each sample on a million cycles and on two million rides, ten million trials with `--all`, nesting
  99 and 100 deep, and 100,000 `else if` arms.
