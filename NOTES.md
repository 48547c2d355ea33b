# Notes

## Open questions
None.

## Rules that must always hold
1. Without faults, the plain and coded builds give the same outputs as the interpreter.
2. Without faults, a coded build never raises an alarm: every legal value has room in the encoding.
3. An output that fails its check never reaches the car, and the car is stopped.
4. Each trial is counted exactly once, as harmless, detected, hung or silently wrong. With a log, the
   rides' rows add up to the campaign's totals.
5. A wrong output that reached the car is always counted as silently wrong, even if the car is
   stopped afterwards, and the report shows it.
6. Replaying a trial's seed, with the same log if there was one, gives the fault and the outcome that
   the report counted.
7. A corrupted value is no less likely to stop the car because the controller also compared it.
8. No trial is counted unless its build has been checked against the controller, on that ride or by
   the audit.
9. With a log, a trial sees exactly its own ride's readings. If they're the ones that its seed draws
   without a log, it's the same trial.
10. With `--only`, every trial is on the named ride, and there are exactly as many as were asked for.
11. A rate or a bound is only given when every ride that it speaks for was tried.

## Other rules
- A controller with no `brake` has no count of brake releases.
- A hang isn't a brake release, even if the brake was off and a later cycle would have applied it.
- Assignments aren't folded into the flow, and a product doesn't check its operands.
- `--trials N` tries N seeds, and each seed is one trial of each build. The two share their
  readings and their kind of fault. The five kinds are equally likely, and so are a ride's steps.
- Without `--only`, those seeds are in a row. With it, the table of rides has just the named one,
  and if fewer than N of its seeds are left up to 2^56, `inject` exits with 2, and tries none.
- A bound is compared with 100% before it's rounded, so one just below can print as `100.0%`.
- The average ride's steps are averaged over the trials, and not by running time.
- A mistake in `run --only` names the first seed from `--seed` on that takes the ride, or the last
  that does if there's none.
- `--only` without `--rides` is refused like any wrong option, before the controller is read.
- A seed only names the same trial for the same controller, the same log if there is one, and the
  same version of the compiler.
- An operand that an instruction doesn't use is 0. So a swap makes `move` read 0, and neither a swap
  nor a wrong operand affects `jump` or `commit`.
- A wrong flow fails the check of all of that cycle's outputs. If a few more decisions come first,
  it stops the car sooner, and `replay` calls that an overflow trap.
- Both builds trap on an overflow, a division by zero or a bad address, so the plain one detects some
  faults too.
- If the controller makes a mistake of its own on any seed's ride, `inject` prints no counts, and
  names the lowest such seed.
- A flipped register bit is reported under its register, and any other fault under the source line
  of the instruction that it struck.
- A line, and so a comment, ends at an LF, a CR LF or a lone CR.
- If the declarations stop before any output, the message is "expected a declaration" when the
  keyword `output` comes later, outside a comment, and otherwise "expected at least one `output`".
  After the first output, whatever isn't a declaration is read as a statement.
- Blocks, and expressions, nest up to 99 deep.
- Each variable has its own signature, unless there are more than 46,308 of them.
- A log's column names are compared exactly, so `Speed` isn't the sensor `speed`, and a sensor `Ride`
  only excuses the heading `Ride`, and not `"Ride"` or `RIDE`.
- A line of a log is blank if it has only spaces and tabs. One with a comma is a row.
- A reading may have leading zeros, and `-0` is 0. A plus sign is refused.
- An ignored column may hold any bytes, but a ride's name has to be UTF-8. A control character in a
  name is printed as U+FFFD, or as an escape in a message.
- If several headings, sensors' columns or readings are wrong on a log's first bad line, the message
  names each.
- A ride with too many rows is refused at its 1,000,001st, and one that's split at the row where it
  comes back.
