# cablecar

How often would a glitching processor release a cable car's brake without anyone noticing?
`cablecar` compiles a controller twice for a simulated processor, once plainly and once in AN-coded
arithmetic. It then reruns both builds with faults, and counts the wrong answers that get out.

    stet build -o tmp/cablecar

    tmp/cablecar run controllers/station.cable --seed 7             # a ride without faults
    tmp/cablecar compile controllers/station.cable                  # the machine code; also --plain
    tmp/cablecar inject controllers/overspeed.cable --trials 50000  # the measurement
    tmp/cablecar replay controllers/overspeed.cable 4161            # one trial, explained

That measurement takes about 10 ms on four cores. It counts each build's outcomes for each kind of
fault, lists what escaped with seeds to replay (`--all` lists every one), and ends:

    Without its fault, the average ride took
      plain: 1,211 steps
      coded: 5,695 steps
    A wrong output went unnoticed
      plain: in 9,569 of 50,000 trials, or 19.1%
      coded: in 21 of 50,000 trials, or 0.0420%
    The brake was released unnoticed
      plain: in 1,050 of 50,000 trials, or 2.10%
      coded: in 8 of 50,000 trials, or 0.0160%

These are rates per fault. The coded ride is longer, so in service it would meet more faults.

The exit code is 1 for a mistake in the controller, 2 for a wrong option, a bad log or an unreadable
file, and 3 if results couldn't be written. A closed pipe, as with `| head`, ends it quietly with
141. Faults that escape don't change it. If an option is repeated, the last one wins.

## Recorded rides

By itself, a sensor reads noise, and the answer depends on the ride. To use your own rides, give
`run`, `inject` or `replay` a log. logs/overspeed.csv is a made-up sample, with three:

    tmp/cablecar run controllers/overspeed.cable --rides logs/overspeed.csv --seed 2   # the gale
    tmp/cablecar inject controllers/overspeed.cable --rides logs/overspeed.csv --trials 50000
    tmp/cablecar replay controllers/overspeed.cable 36467 --rides logs/overspeed.csv

Seeds take the rides in turn: seed 1 the first, seed 2 the second, and round again, so seed 0 takes
the last. The report gains a row for each ride, with its silently wrong trials and brake releases:

    Ride       cycles  trials  plain wrong  plain brake  coded wrong  coded brake
      calm         60  16,667        2,289            0            0            0
      gale         60  16,667        2,267          489            2            2
      runaway      50  16,666        1,868          924            3            3

A long ride would meet more faults than a short one, so with several rides, the closing lines weigh
each by its share of the log's cycles:

    The brake was released unnoticed
      plain: in 1,413 of 50,000 trials, or 2.67% by running time
      coded: in 5 of 50,000 trials, or 0.00953% by running time

The rate is the sum of each ride's share × its events ÷ its trials. With no events, there's a bound
with 95% confidence, which is 3 × the greatest of any ride's share ÷ its trials. It's left out if
it's 100% or more.

If any ride has no trial, the closing lines give counts alone, the exit code is still 0, and the
report ends with a line like this:

    No rates are given: 10,000 of the log's 30,000 rides had no trial. Use --trials 30000 or more.

A log is comma-separated text, without quoting. Its first row names the columns, and each later row
is a cycle, with as many fields. Spaces and tabs around fields are dropped, and blank lines skipped.

    time,ride,speed,wind
    08:00:00,calm,0,4
    08:00:01,calm,39,

- Each sensor needs exactly one column of its name, in any order. Other columns are ignored.
- A column named `ride` gives each row's ride, whose rows have to be consecutive. Without one, or if
  `ride` is a sensor, the log is one ride, named `1`.
- If no column is named exactly `ride`, one that's headed `Ride`, `"ride"` or the like, in any mix of
  capitals, is refused, unless that's a sensor's name. Other names, such as `trip`, are still
  ignored, so such a log is one ride.
- A reading is a whole number in its sensor's range. An empty field repeats the previous one, and is
  refused on a ride's first row. In a log with one column, an empty line is blank, and is skipped.
  So a logger that writes only changes needs a second column, such as the time.
- Each ride starts from power-on, and lasts as many cycles as it has rows, up to 1,000,000, whatever
  `cycles` says.

A log that breaks a rule anywhere is refused, with its first bad line. A controller's own mistake
only counts on a ride that a requested seed takes. A log that's cut short in its last field is read
as it stands, so a final `650` that's cut to `65` reads as 65.

To look closer at one ride, give its name to `run` or `inject`, with `--only`:

    tmp/cablecar run controllers/overspeed.cable --rides logs/overspeed.csv --only gale
    tmp/cablecar inject controllers/overspeed.cable --rides logs/overspeed.csv --only gale --trials 50000

`run` shows that ride, whatever the seed. `inject` makes all of its trials on it, by trying only the
seeds whose turn it is, from `--seed` on. Here those are 2, 5, 8 and so on, up to 149999. So a seed
in the report replays as usual, with the same log and no `--only`. The table has just that ride:

    Ride    cycles  trials  plain wrong  plain brake  coded wrong  coded brake
      gale      60  50,000        6,795        1,470           17           15

Names are compared as text, so `7` isn't `07`, and one that the log doesn't have exits with 2. The
whole log is still checked, but the other rides aren't run, so the campaign takes about as long as
on a log of that ride alone.

## The language

    cycles 40                 # how long a ride lasts without a log, from 1 to 1,000,000
    const limit = 600
    sensor speed in 0..700    # read before each cycle: a random value, which the seed decides
    var strikes = 0           # keeps its value from one cycle to the next
    output brake = 1          # a variable that's sent to the car after each cycle

    if speed > limit { strikes = strikes + 1 } else { strikes = 0 }
    if strikes >= 2 { brake = 1 } else { brake = 0 }

`cycles` comes first, then the declarations, with at least one output, and then the statements that
run in each cycle: assignments, `if` with `else if` and `else`, and `while`. controllers/ has three
samples.

- Values are 32-bit signed integers, with `+ - * / %`. A remainder is never negative, so `-7 / 2` is
  -4 and `-7 % 2` is 1.
- A sensor's range includes both of its ends.
- Conditions use `== != < <= > >=`, `not`, `and` and `or`. The last two stop once they know the answer.
- An overflow, a division by zero, or more than 1,000,000 loop passes in one cycle is a mistake in
  the controller.
- The output named `brake` is the brake, and 0 releases it.

## The coded build

A value x is held in a 64-bit register as `46309 * x + B`, where B is its variable's signature. The
compiler works out the signature of every result. Each comparison folds its operands' signatures and
its sign into a flow register, which only has the expected value if the right branch was taken. A
checker outside the processor tests the flow and each of a cycle's outputs separately, and stops the
car if one fails. An error in the flow grows with every decision, so a loop on a corrupted value
soon ends in an overflow trap. src/coded.stet has the details.

## Trials

A seed decides the sensors' readings, or the log's ride, and one fault, which strikes at a random
step of the ride.

| Fault | What happens |
|-|-|
| flipped register bit | One bit of one register flips. |
| flipped address bit | One bit of the program counter flips. |
| swapped operands | The instruction's two operands change places. |
| wrong operand | One operand is read from another register, or as 0. |
| skipped instruction | The instruction doesn't run. |

| Outcome | What the car saw, compared with the interpreter's outputs |
|-|-|
| silently wrong | A wrong output, whatever happened afterwards. |
| detected | Only right outputs, until the checker or a processor trap stopped it. |
| hung | Only right outputs, but the ride was still running after ten times its usual steps. |
| harmless | All the right outputs. |

## How a campaign is fast

`replay` runs a seed in the slow way: the interpreter, each build without its fault, and each build
with it. `inject` gets the same verdicts from far less work. On the samples it tries about five
million seeds a second, on four cores with AVX-512, in under 5 MB.

1. An audit (src/audit.stet) follows each build once with unknown values, and confirms that it
   agrees with the controller on every ride. It also finds how many steps each path takes.
2. The healthy rides of 64 seeds are interpreted side by side (src/lane_interpreter.stet).
3. Each build's machine code is run from the cycle of its fault, again 64 at a time
   (src/convoy.stet), until its verdict can't change or it's back in step with the healthy ride.

Seeds are run in the slow way if there are only a few, if an expression has many hundreds of
operators or needs more than 64 scratch registers, if a ride makes about a million loop passes or
might take a billion steps, or if cycles times variables comes to more than about 60,000. Below that
size, each core records up to 16 MiB of rides. The size of an expression's numbers doesn't matter.

With a log, step 2 is replaced: each ride that's taken is run once without faults, and its seeds share
that trace (src/trace.stet). 50,000 trials of overspeed on a hundred rides of 2,000 to 4,000 cycles
take 0.1 to 0.25 s. The limits on loop passes and on one ride's size don't apply, but all seeds are
run in the slow way if a ride takes a billion steps, or if the traces would pass 1 GiB, which is
some 17 million cycles of overspeed.

### How slow it can still get

A campaign can take minutes or hours, and gives no notice of that. To find out, time a few hundred
trials first. These times are for 50,000 trials on four cores.

- **Hangs.** A hung trial may have to be run for ten times its whole ride. On a recorded ride of
  100,000 cycles, a controller that counts up in `while n != 4` takes 80 s, and with `while n < 4`
  it takes 0.5 s. On a million cycles, the first would take about 13 minutes.
- **A fault that's never washed out** has to be followed to its ride's end. Overspeed takes about 2 s
  on a million recorded cycles of noise, but 90 s on a million in which the rope runs away and
  `strikes` is never reset.
- **The slow way** runs every ride in full. That's some 50 to 100 times slower on noise, and can be
  thousands of times slower on a long recorded ride. Overspeed takes 0.8 s with `cycles 8191` and
  72 s with `cycles 8192`. With `cycles 1000000`, it would take over two and a half hours.

## What still escapes the coded build

- **A flipped address bit** that skips or repeats some steps and still leaves valid words, such as a
  jump over a whole assignment. That's all that escaped in a million trials of each sample.
- **An error that matches by chance,** because it's a multiple of 46309 by the time that it's
  compared or sent. A wrong operand may happen to have the right signature, or a product may turn
  an error into such a multiple. Signatures are fixed when a controller is compiled, so the same
  match can recur on every ride: run `inject` on each controller. Multiplying a value by a
  multiple of 46309 always leaves a valid word, whatever error the value had.

## How sure this is

### Proved, and where each proof stops

The "slow way" of running a seed is `replay`'s, and the "fast way" is the one that `inject` usually
takes. Each way runs both builds. The proofs cover pieces, and these joins between them aren't proved:

- **That a whole build is right.** The plain compiler, and how the coded one puts its operations
  together, are checked at run time and tested.
- **That a seed gets its own trial.** Drawing and injecting its fault, running the faulty ride on that
  seed's readings, stopping it at an alarm or at ten times its usual steps, naming the line or
  register that was struck, and counting the result under that seed are only tested, in both ways.
- **What's printed.** Every table, list of seeds and percentage is only tested.

The code and the processor:
- Every legal value, with any signature, fits in a word and passes its check. With one bit flipped,
  or with another signature, it fails.
- Only the `commit` instruction sends anything to the car. In a coded build, if any output fails its
  check or the flow is wrong, it sends nothing and raises the alarm. Otherwise it sends exactly the
  values that it checked.
- The processor's arithmetic, traps and jumps are as src/meaning.stet says. Reading a sensor, and
  holding an output until the `commit`, are only tested.

The coded compiler, for one operation whose operands aren't in the registers that it uses as scratch:
- Without a fault, `+ - * / %` give the interpreter's answer and leave the right flow, for all legal
  operands. They trap just if the interpreter finds a mistake. What they do with a corrupted operand
  is only tested.
- Without a fault, a comparison takes the right branch and leaves the right flow.
- A comparison traps or leaves a wrong flow if the flow was already wrong, or if its operands' errors
  differ by anything but a multiple of 46309. It never changes the words that it compares.
- The flow's formula makes an error at least 65,536 times as large at each decision.

The audit, on rides where the controller makes no mistake:
- Its arithmetic on unknown values is exact, and the ranges that it works out hold those values. This
  supposes that each symbol for a product, a quotient, a magnitude or a partial result has that value.
- It gives an expression the interpreter's value, and assumes nothing false on the way.
- An arithmetic instruction or a jump that it passes can't trap, and does what the processor does.
- Where it accepts that the machine code matches the source, each variable's register has the right
  word.
- That it follows every path, and its checks of the flow, the sensors and the outputs, are only tested.
  So it isn't proved that an audited build is right.

Judging a trial:
- In the slow way, a ride in which any output differs from the interpreter's is silently wrong, and
  the other outcomes are as the table under "Trials" says. It's a brake release just if, in some
  cycle, `brake` is 0 and the interpreter's isn't.
- The fast way judges each cycle by the same rules, and never takes back a wrong output or a brake
  release. That it's given the right faulty and healthy rides to compare, and is told when one has
  trapped or run out of steps, is only tested and spot-checked.
- After a cycle, the fast way only ends a trial early if its verdict can't get worse, or if it's back
  in step: its flow, and the variables that later cycles read, are the healthy ride's. It has then hung
  just if the rest of the healthy ride would take it past the limit. Finding those variables is only
  tested and spot-checked.
- In both ways, a brake release is also silently wrong.

Recorded rides:
- The slow way takes a seed's ride to be the one whose turn it is, and its right outputs to be the
  interpreter's on all of that ride. That the fast way does too is only tested and spot-checked.
- A field that isn't empty never gives a reading outside its sensor's range. That it gives the number
  that was written, and the rest of reading a log, are only tested.
- With `--only`, `run` picks a seed whose turn is the named ride. A campaign that's reported counts
  exactly as many seeds as were asked for, and each has that turn. That a sound request isn't refused
  is only tested.

Counting:
- `inject` counts each seed that was asked for exactly once for each build, under one outcome. Its
  totals of outcomes and of brake releases add up those trials' verdicts. The row for each kind of
  fault is only tested.
- With a log, each ride's trials, silently wrong trials and brake releases are those of the seeds
  whose turn it was, and the rides add up to each build's totals.
- Without `--only`, the report chooses to give rates for a log of several rides just if each ride had
  a trial. Working them out by running time, and printing them or leaving them out, are only tested.
- Each silently wrong trial is counted under the fault and the place that its verdict names. With
  `--all`, every such seed is kept for the report, and no other is.

### Checked at run time

The program panics, and prints no counts, if any of these checks fails.
- `run`, `replay` and the slow way run each build without its fault on each ride, and check that it
  finishes with the right outputs and no alarm. The fast way is only taken once both builds have
  passed the audit, which checks that for all rides. Tracing a log's ride also checks both builds on it.
- One seed in 8,192 that's run in the fast way is also run in the slow way, and has to get the same
  verdicts. Those are seeds 8,191, 16,383 and so on, so a small campaign may have none. With a log
  they may all fall on one ride, as they do if it has 2, 4 or 8. With `--only`, it's one in 8,192 of
  that ride's seeds.

### Only tested

- Both builds agree with the interpreter on the ends of the range, and on 500 random controllers.
- On small controllers with each operator, each comparison, a loop and limits on an output, no
  single fault but a flipped address bit gets past the coded build, at any step of a short ride.
- No swapped or wrong operand and no skipped instruction gets past a statement that repeats a
  variable, or past random controllers that don't multiply.
- An output with a wrong signature stops the car, however it's then compared, capped or looped on.
- A campaign's counts are those of its seeds replayed one by one, on the samples and on random
  controllers. Rides and instructions that are run side by side agree with the interpreter and the
  processor, and so do the loops whose passes are skipped.
- So are those of a campaign on a log, for each ride, and with `--only`. A recorded ride with the
  readings that a seed draws gives that seed the same trial.
- The two ways agree on both sides of the limits on loop passes, steps, recorded rows and an
  expression's length, and at the watchdog's last step. slow/most_steps.sh, which `stet test`
  doesn't run, tries a billion steps.
- A campaign refuses a miscompiled build, in either way. The audit refuses a build with one wrong
  instruction or constant, on small controllers, unless that build is still right on the ends of the
  range. The two ways give the same verdicts for such a build that it passes.
- The audit passes both builds of 2,000 random short statements, with numbers of every size.
- On random logs, the rates and bounds are those of a model that counts each cycle the same.
- The parser, and the interpreter's statements.
