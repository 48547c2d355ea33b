# Reviews

## 2027-01-07, at 7ded8eb

I found one bug, which is a slow campaign. I saw no wrong count and no panic. Times are on four cores.

### Bug: one ordinary line makes `inject` take ten minutes instead of under a second

This controller turns a 24-bit load cell's reading into kilograms:

    cycles 80
    sensor raw in 8388608..8500000
    var kg = 0
    output brake = 1
    kg = (raw - 8388608) * 1000 / 16384
    if kg > 4800 { brake = 1 } else { brake = 0 }

Save it as load.cable, and give it one ride of 100,000 cycles:

    awk 'BEGIN { print "raw"; for (c = 0; c < 100000; c++) print 8388608 + c * 31 % 100000 }' > one.csv
    cablecar inject load.cable --rides one.csv --trials 50000

- **Right answer:** the report within seconds. No value comes near 32 bits, there's no loop, and the
  ride is far inside every limit in README.md. With the same arithmetic in two statements,
  `kg = raw - 8388608` and `kg = kg * 1000 / 16384`, the campaign takes 0.3 s.
- **What it did:** it printed nothing for 10 min 35 s, and then a report. That's some 2,000 times as
  long. On a hundred rides of 3,000 cycles, it took 20 s against 0.2 s.
- README.md does allow a slow way when the audit can't follow the arithmetic. But it says "some 50
  times slower" and "many hundreds of operators", and this line has three. Nothing tells the user
  that the slow way was taken, or which line to rewrite.
- These lose the fast way too: `(p - 100000) * (p - 100000) / 1000`, `(time - 1700000000) * 10` and
  `(a - 2048) * (a - 2048) * (a - 2048)`. So did about 1 in 170 random short expressions, though
  some of those could never fit in 32 bits.

### For the owner to decide

README.md or NOTES.md gives each of these as a rule or a limit, so I don't count them as bugs.

1. **Should a log that looks damaged get a warning?** Each of these is measured as if it were sound:
   - One cut short in its last field. With `speed` last, a final `650` cut to `65` reads as 65.
   - One whose ride column is headed `Ride` or `"ride"`. All its rides run together as the one ride
     `1`, and each starts from the state that the one before left.
2. **Should `inject` say when it's about to be slow?** It's silent at each of these limits:
   - 50,000 trials of overspeed take 0.9 s with `cycles 8191`, and 71 s with `cycles 8192`.
   - On a ride of a million cycles, 200 trials of overspeed take 0.8 s. With 130 more variables that
     it never uses, the traces pass 1 GiB, and they take 39 s. At that rate, 50,000 would take hours.
   - 50,000 trials on a million cycles of runaway take 67 s.

You've already settled these four, and they're still so:
- A hang with the brake off isn't a brake release. Seed 1301 hangs boarding's plain build with the
  brake released, a cycle before it should be applied.
- A flipped address bit can jump over an assignment. On `brake = 0  if s > 300 { brake = 1 }`, with
  `s` in 0..700, the coded build releases the brake in 0.41% of trials.
- A product doesn't check its operands. Braking on `s * 46309 > 13892700` is released in 1.66% of
  trials, and on `s * 46308 > 13892400` in 0.20%.
- A small campaign may get no spot check.

### What I tried

- About 4,400 random controllers, with nested loops and values at the ends of the range, each with a
  random log. `run --only` gave the outputs and the exit codes of an interpreter that I wrote from
  README.md.
- About 10,000 campaigns of 2,500 seeds on those: on noise, on the log, and with `--only`. I used a
  scratch build that spot-checks every seed, and the two ways never disagreed. On noise, a fault other
  than a flipped address bit got past the coded build of 22 controllers. 21 of them have a constant
  that's a multiple of 46309, and the other matches by chance in a product. README.md describes both.
- `inject --only` on each ride of the sample log, against 600 replays of each. The counts matched.
- `--only` with `7` and `07`, names that look like options, control characters, seeds 0 and 2^56, and
  a controller's mistake on that ride or on another.
- Logs with mixed line ends, a byte-order mark, huge numbers, a repeated heading, a split ride, a
  sensor named `ride`, and 1,000,001 rows. Logs through a pipe and a link, and a full disk for output.
- Each sample on a million cycles and on two million rides, ten million trials with `--all`, nesting
  99 and 100 deep, and 100,000 `else if` arms.

## 2027-01-07, a second review, at e4f9785

I found one more bug, which is a false bound on the risk. I saw no wrong count and no panic. The code
hasn't changed since the review above, so its bug is still open too.

### Bug: the report gives a bound "with 95% confidence" for a log whose later rides it never tried

This log has 30,000 rides, or about a year's. The rope runs away in the last third of them:

    awk 'BEGIN { print "ride,speed,wind"; for (r = 1; r <= 30000; r++) for (c = 0; c < 50; c++) print r "," (r <= 20000 ? 400 : 650) ",5" }' > year.csv
    cablecar inject controllers/overspeed.cable --rides year.csv

- **Right answer:** no such bound for this log, or one that says which rides it's about. The plain
  build releases the brake in about 2.5% of its trials: `--trials 30000` gives 2.50%, and
  `--trials 600000` gives 2.48%. The default 20,000 seeds take only the first 20,000 rides, which
  aren't a random sample of the log.
- **What it did:** it began `controllers/overspeed.cable on year.csv`, exited with 0, and ended:

      The brake was released unnoticed
        plain: in 0 of 20,000 trials, so under 0.0150% with 95% confidence
        coded: in 0 of 20,000 trials, so under 0.0150% with 95% confidence

  The true rate is some 165 times that bound, and the unprotected build looks as safe as the coded
  one. The only sign is a 0 under `trials` in the last 10,000 rows of a 30,000-row table.
- The owner asked for seeds to take the rides in turn, and the counts are right. It's the conclusion
  that's false, and neither README.md nor NOTES.md mentions that sentence.
- The percentage is skewed too, with no warning, when the trials don't go round the log evenly. The
  same log gives 1.50% with `--trials 50000`, and 3.75% with `--seed 10001`.

### For the owner to decide

1. **Should a long ride count for more in the totals?** Each ride gets the same number of trials, but
   README.md calls the totals "rates per fault", and a long ride would meet more faults. Take one
   ride of 9,000 cycles at speed 650, and nine of 10 cycles at 400, all with a wind of 5. Overspeed's
   plain build releases the brake in 0.658% of 50,000 trials. But the long ride is 99% of the running
   time, and its own row comes to 6.58%.
2. **Should README.md warn that hangs can make a campaign slow?** A hung trial may have to be run for
   ten times its whole ride. On one ride of 100,000 cycles, with `speed` at `c * 31 % 701` in cycle c,
   50,000 trials of this take 81 s, and 2,715 of the plain ones hang. With `n < 4`, they take 0.5 s.
   That follows from the rule for hanging, so I don't count it as a bug.

       cycles 80
       sensor speed in 0..700
       var n = 0
       output brake = 1
       n = 0  brake = 0
       while n != 4 { if (speed + n) % 7 == 0 { brake = 1 }  n = n + 1 }

3. **Should a repeated option be refused?** `--rides a.csv --rides b.csv` measures only b.csv, and
   `--only gale --only calm` only calm. The report's first line does name the one that was used.
4. **Should a slip in a declaration get a better message?** With `const limit = 600 - 50` or
   `Var x = 0` above the outputs, it's "expected at least one `output`", though there is one. The line
   and column are right.

### What I tried

- I wrote my own processor, checker and judge in Python, and ran `compile`'s listings with the faults
  that `replay` describes. On about 45,000 trials of 879 random controllers, they agreed with
  `replay` on the steps, the line, the outcome, the first wrong output, the brake and the ending.
- 795 campaigns with `--all`, against a scratch build that only uses the plain way. The reports were
  identical. They had up to 140 variables, nested loops, rarely taken branches, and logs of up to 70
  rides of 1 to 700 cycles with empty fields. A third were on noise, and a third had `--only`.
- 100,000 trials on each of 3,224 more controllers. Apart from flipped address bits, one got past a
  coded build: a wrong operand, which README.md allows for.
- The samples on one core, and under valgrind, which hides AVX-512. The reports were identical.
- README.md's figures for overspeed on noise, its two replays, and a million trials of each sample.
- The time that 13 everyday controllers take on long logs, such as a PID loop, an odometer and a
  checksum. Only those whose faults often hang were slow.
- A log of 16 million cycles, which takes 4 s and 1.3 GB, one with 20,000 columns, a controller with
  100 sensors and 101 outputs, and 100 million trials.
- Syntax from other languages, names that begin with a keyword, odd numbers in options and logs,
  `-` or a folder as a file, a controller or `run`'s output given as the log, and a closed output.
