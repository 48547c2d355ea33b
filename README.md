# cablecar

How often would a glitching processor release a cable car's brake without anyone noticing?
`cablecar` lets a safety engineer measure that.

You write the car's control program, called a *controller*, in a small language. `cablecar` compiles
it twice for a simulated processor. The *plain build* has no protection. The *coded build* stores
each value in a form that can be checked, and stops the car if an output fails its check. The tool
then runs both builds many times with a fault, and counts the wrong outputs that reach the car.

## Making a measurement

Build the tool, and run it on one of the three sample controllers:

    stet build -o tmp/cablecar
    tmp/cablecar inject controllers/overspeed.cable --trials 50000

A controller works in *cycles*: it reads its sensors, calculates, and sends its outputs to the car.
A *ride* is a series of cycles from power-on. A *trial* is one ride of one build, with one fault at
a random instruction, or *step*. A number called the *seed* decides the trial's sensor readings and
its fault, so any trial can be run again. This *campaign* tries seeds 1 to 50,000 on both builds,
which takes about 10 ms on four cores.

The report counts each build's outcomes for each kind of fault, and lists the faults that escaped,
with some of their seeds (`--all` lists every one). It ends with the answer:

    Without its fault, the average ride took
      plain: 1,211 steps
      coded: 5,695 steps
    A wrong output went unnoticed
      plain: in 9,569 of 50,000 trials, or 19.1%
      coded: in 21 of 50,000 trials, or 0.0420%
    The brake was released unnoticed
      plain: in 1,050 of 50,000 trials, or 2.10%
      coded: in 8 of 50,000 trials, or 0.0160%

These are rates per fault. The coded ride is longer, so in service it would meet more faults.

Three more commands let you look closer:

    tmp/cablecar replay controllers/overspeed.cable 4161   # explains one seed's two trials
    tmp/cablecar run controllers/station.cable --seed 7    # shows a ride without faults
    tmp/cablecar compile controllers/station.cable         # lists the coded build; also --plain

The exit code is 1 for a mistake in the controller, 2 for a wrong option, a bad log or an unreadable
file, and 3 if results couldn't be written. A closed pipe, as with `| head`, ends it quietly with
141. Faults that escape don't change it. If an option is repeated, the last one wins.

## Faults and outcomes

Each trial has one of these faults:

| Fault | What happens |
|-|-|
| flipped register bit | One bit of one register flips. |
| flipped address bit | One bit of the program counter flips. |
| swapped operands | The instruction's two operands change places. |
| wrong operand | One operand is read from another register, or as 0. |
| skipped instruction | The instruction doesn't run. |

The right outputs come from an *interpreter*, which follows the controller's source with no
processor and no fault. Each trial has one of these outcomes:

| Outcome | What the car saw, compared with the interpreter's outputs |
|-|-|
| silently wrong | A wrong output, whatever happened afterwards. |
| detected | Only right outputs, until the checker or a processor trap stopped it. |
| hung | Only right outputs, but the ride was still running after ten times its usual steps. |
| harmless | All the right outputs. |

A silently wrong trial is also a *brake release* if, in some cycle, the output `brake` is 0 and the
interpreter's isn't.

## Writing a controller

    cycles 40                 # how long a ride lasts without a log, from 1 to 1,000,000
    const limit = 600
    sensor speed in 0..700    # read before each cycle: a random value, which the seed decides
    var strikes = 0           # keeps its value from one cycle to the next
    output brake = 1          # a variable that's sent to the car after each cycle

    if speed > limit { strikes = strikes + 1 } else { strikes = 0 }
    if strikes >= 2 { brake = 1 } else { brake = 0 }

`cycles` comes first, then the declarations, with at least one output, and then the statements that
run in each cycle: assignments, `if` with `else if` and `else`, and `while`. controllers/ has three
samples.

- Values are 32-bit signed integers, with `+ - * / %`. A remainder is never negative, so `-7 / 2` is
  -4 and `-7 % 2` is 1.
- A sensor's range includes both of its ends.
- Conditions use `== != < <= > >=`, `not`, `and` and `or`. The last two stop once they know the answer.
- An overflow, a division by zero, or more than 1,000,000 loop passes in one cycle is a mistake in
  the controller.
- The output named `brake` is the brake, and 0 releases it.

## Recorded rides

The answer depends on the ride, and by itself a sensor only reads noise. To use your own rides, give
`run`, `inject` or `replay` a log of them. logs/overspeed.csv is a made-up sample, with three:

    tmp/cablecar inject controllers/overspeed.cable --rides logs/overspeed.csv --trials 50000

Seeds take the rides in turn: seed 1 the first, seed 2 the second, and round again, so seed 0 takes
the last. The report gains a row for each ride, with its silently wrong trials and brake releases:

    Ride       cycles  trials  plain wrong  plain brake  coded wrong  coded brake
      calm         60  16,667        2,289            0            0            0
      gale         60  16,667        2,267          489            2            2
      runaway      50  16,666        1,868          924            3            3

A long ride would meet more faults than a short one, so with several rides, the closing lines weigh
each by its share of the log's cycles:

    The brake was released unnoticed
      plain: in 1,413 of 50,000 trials, or 2.67% by running time
      coded: in 5 of 50,000 trials, or 0.00953% by running time

The rate is the sum of each ride's share × its events ÷ its trials. With no events, there's a bound
with 95% confidence, which is 3 × the greatest of any ride's share ÷ its trials. It's left out if
it's 100% or more.

If any ride has no trial, the report gives counts alone, and says how many trials are needed. The
exit code is still 0.

To look closer at one ride, add `--only gale` to `run` or `inject`. `run` then shows that ride,
whatever the seed. `inject` makes all of its trials on it, by trying only the seeds whose turn it is,
from `--seed` on. So each seed still replays with the same log and no `--only`. Names are compared as
text, so `7` isn't `07`, and an unknown one exits with 2. The whole log is still checked, but the
other rides aren't run.

### The log's format

A log is comma-separated text, without quoting. Its first row names the columns, and each later row
is a cycle, with as many fields. Spaces and tabs around fields are dropped, and blank lines skipped.

    time,ride,speed,wind
    08:00:00,calm,0,4
    08:00:01,calm,39,

- Each sensor needs exactly one column of its name, in any order. Other columns are ignored.
- A column named `ride` gives each row's ride, whose rows have to be consecutive. Without one, or if
  `ride` is a sensor, the log is one ride, named `1`.
- If no column is named exactly `ride`, one that's headed `Ride`, `"ride"` or the like, in any mix of
  capitals, is refused, unless that's a sensor's name. Other names, such as `trip`, are still
  ignored, so such a log is one ride.
- A reading is a whole number in its sensor's range. An empty field repeats the previous one, and is
  refused on a ride's first row. In a log with one column, an empty line is blank, and is skipped.
  So a logger that writes only changes needs a second column, such as the time.
- Each ride starts from power-on, and lasts as many cycles as it has rows, up to 1,000,000, whatever
  `cycles` says.

A log that breaks a rule anywhere is refused, with its first bad line. A controller's own mistake
only counts on a ride that a requested seed takes. A log that's cut short in its last field is read
as it stands, so a final `650` that's cut to `65` reads as 65.

## The coded build, and what escapes it

The coded build uses *AN-coded arithmetic*. It holds a value x in a 64-bit register as the *word*
`46309 * x + B`, where B is a number called the variable's *signature*. The compiler works out the
signature that every result should have, and a fault nearly always leaves another.

Branches are checked too. Each comparison folds its operands' signatures and its sign into a register
called the *flow*, which only has the expected value if the right branch was taken. A checker outside
the processor tests the flow and each of a cycle's outputs separately, and stops the car if one
fails. An error in the flow grows with every decision, so a loop on a corrupted value soon ends in an
overflow trap. src/coded.stet has the details.

Two kinds of fault still escape:

- **A flipped address bit** that skips or repeats some steps and still leaves valid words, such as a
  jump over a whole assignment. That's all that escaped in a million trials of each sample.
- **An error that matches by chance,** because it's a multiple of 46309 by the time that it's
  compared or sent. A wrong operand may happen to have the right signature, or a product may turn
  an error into such a multiple. Signatures are fixed when a controller is compiled, so the same
  match can recur on every ride: run `inject` on each controller. Multiplying a value by a
  multiple of 46309 always leaves a valid word, whatever error the value had.

## How long a campaign takes

There are two ways to run a seed, and each runs both builds. The *slow way* runs every ride in full,
as `replay` does. `inject` usually takes the *fast way* (src/batch.stet), which gets the same
verdicts. It begins with an *audit*, which follows each build once with unknown values, and confirms
that it agrees with the controller on every ride. It then runs a trial only from its fault's cycle,
until its verdict can't change or it's back in step with the *healthy* ride, which has no fault.

On four cores with AVX-512, the fast way tries about five million of the samples' seeds a second, in
under 5 MB. 50,000 trials of overspeed on a hundred recorded rides of 2,000 to 4,000 cycles take 0.1
to 0.25 s. But `inject` takes the slow way in these cases:

- There are only a few seeds, or a ride might take a billion steps.
- An expression has many hundreds of operators, or needs more than 64 scratch registers. The size of
  its numbers doesn't matter.
- Without a log, a ride makes about a million loop passes, or cycles times variables comes to more
  than about 60,000. Below that size, each core records up to 16 MiB of rides.
- With a log, the record of its healthy rides would pass 1 GiB, which is some 17 million cycles of
  overspeed.

A campaign can take minutes or hours, and gives no notice of that. To find out, time a few hundred
trials first. These times are for 50,000 trials on four cores.

- **Hangs.** A hung trial may have to be run for ten times its whole ride. On a recorded ride of
  100,000 cycles, a controller that counts up in `while n != 4` takes 80 s, and with `while n < 4`
  it takes 0.5 s. On a million cycles, the first would take about 13 minutes.
- **A fault that's never washed out** has to be followed to its ride's end. Overspeed takes about 2 s
  on a million recorded cycles of noise, but 90 s on a million in which the rope runs away and
  `strikes` is never reset.
- **The slow way** runs every ride in full. That's some 50 to 100 times slower on noise, and can be
  thousands of times slower on a long recorded ride. Overspeed takes 0.8 s with `cycles 8191` and
  72 s with `cycles 8192`. With `cycles 1000000`, it would take over two and a half hours.

## What is proved, and what is only tested

*Proved* means that Stet's prover has shown it for every input. *Tested* means that it held for the
chosen and random inputs that were tried. In short:

- **The check on outputs is proved.** A legal value passes it, and one with a flipped bit fails. If
  any output fails, nothing from that cycle reaches the car.
- **It isn't proved that a whole build is right.** The proofs only cover one coded operation at a
  time. So each build is checked against its controller before any of its trials is counted.
- **The rules for judging and counting trials are proved.** A wrong output counts as silently wrong
  even if the car is stopped afterwards, and each seed is counted exactly once for each build.
- **The experiment that feeds those rules is only tested.** That covers drawing and injecting a seed's
  fault, running the faulty ride on its readings, stopping it at an alarm or a hang, naming the place
  that was struck, and counting the result under that seed.
- **What's printed is only tested.** That covers every table, list of seeds and percentage.
- **Nothing proves that the coded build is safe.** Some faults escape it. The rates are for single
  faults of five kinds, which never reach the program's code or constants, the sensors, the output
  latches or the checker.

### Proved, and where each proof stops

These rules are proved of the words and the processor:
- Every legal value, with any signature, fits in a word and passes its check. With one bit flipped,
  or with another signature, it fails.
- Only a cycle's last instruction, `commit`, sends anything to the car. In a coded build, it sends
  nothing and raises the alarm if any output or the flow fails its check. Otherwise it sends exactly
  the values that it checked.
- The processor's arithmetic, traps and jumps are as src/meaning.stet says. Reading a sensor, and
  holding an output until the `commit`, are only tested.

These are proved of one coded operation, if its operands aren't in its own scratch registers:
- Without a fault, `+ - * / %` give the interpreter's answer and leave the right flow, and trap just
  if the interpreter finds a mistake. What they do with a corrupted operand is only tested.
- Without a fault, a comparison takes the right branch and leaves the right flow.
- A comparison traps or leaves a wrong flow if the flow was already wrong, or if its operands' errors
  differ by anything but a multiple of 46309. It never changes the words that it compares.
- The flow's formula makes an error at least 65,536 times as large at each decision.

These are proved of the audit, on rides where the controller makes no mistake:
- Its arithmetic and its ranges are right, supposing that each symbol for a product, a quotient, a
  magnitude or a partial result has that value. It gives an expression the interpreter's value.
- An arithmetic instruction or a jump that it passes can't trap, and does what the processor does.
- Where it accepts that the machine code matches the source, each variable's register has the right
  word. That it follows every path, and its checks of the flow, the sensors and the outputs, are only
  tested. So it isn't proved that an audited build is right.

These are proved of judging a trial:
- The slow way takes the ride whose turn it is, and judges outcomes and brake releases against the
  interpreter as "Faults and outcomes" says. In both ways, a brake release is also silently wrong.
- The fast way judges each cycle by the same rules, and never takes back a wrong output or a brake
  release. That it's given the right rides to compare, and is told when one has trapped or run out
  of steps, is only tested and spot-checked.
- After a cycle, the fast way only ends a trial early if its verdict can't get worse, or if its flow
  and the variables that later cycles read are the healthy ride's. It has then hung just if the rest
  of the healthy ride would take it past the limit. Finding those variables is only tested and
  spot-checked.

These are proved of the counts and of logs:
- `inject` counts each seed that was asked for exactly once for each build, under one outcome. Its
  totals add up those trials' outcomes and brake releases. The row for each kind of fault is only
  tested.
- Each silently wrong trial is counted under the fault and the place that its verdict names. With
  `--all`, every such seed is kept for the report, and no other is.
- Each recorded ride's counts are those of the seeds whose turn it was, and they add up to the totals.
- With `--only`, the seed that `run` picks and every seed that `inject` counts have the named ride's
  turn. That a sound request isn't refused is only tested.
- Without `--only`, the report chooses to give rates for a log of several rides just if each ride had
  a trial. Working them out, and printing them or leaving them out, are only tested.
- A field that isn't empty never gives a reading outside its sensor's range. That it gives the number
  that was written, and the rest of reading a log, are only tested.

### Checked at run time

The program panics, and prints no counts, if either of these checks fails.
- Without its fault, each build has to finish with the right outputs and no alarm. `run`, `replay`
  and the slow way check that on each ride, and the fast way on each recorded one. The fast way is
  only taken once both builds have passed the audit.
- As a spot check, one seed in 8,192 of the fast way's has to get the same verdicts in the slow way.
  Those are seeds 8,191, 16,383 and so on, so a small campaign may have none. With a log they may all
  fall on one ride, as they do if it has 2, 4 or 8. With `--only`, it's one in 8,192 of that ride's.

### Only tested

- The parser and the interpreter's statements work as "Writing a controller" says.
- Both builds agree with the interpreter on the ends of the range, and on 500 random controllers.
- On small controllers with each operator, each comparison, a loop and limits on an output, no
  single fault but a flipped address bit gets past the coded build, at any step of a short ride.
- No swapped or wrong operand and no skipped instruction gets past a statement that repeats a
  variable, or past random controllers that don't multiply.
- An output with a wrong signature stops the car, however it's then compared, capped or looped on.
- A campaign counts what its seeds' replays give, on the samples, on random controllers, on logs and
  on both sides of the fast way's limits. slow/most_steps.sh, which `stet test` doesn't run, tries a
  billion steps.
- A recorded ride with the readings that a seed draws gives that seed the same trial.
- A campaign refuses a miscompiled build. On small controllers, the audit refuses a build with one
  wrong instruction or constant, unless it's still right on the ends of the range. It passes both
  builds of 2,000 random short statements.
- On random logs, the rates and bounds are those of a model that counts each cycle the same.
