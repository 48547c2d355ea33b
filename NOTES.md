# Notes

## Open questions
1. Should a hang count as a brake release, if the brake was off and a later cycle would have applied
   it? Today it's only counted as hung, though the watchdog waits for ten times the whole ride. A
   deadline for each cycle would also turn some late rides from harmless into hung.
2. Should assignments be folded into the flow, as decisions are? Today a flipped address bit can jump
   over one unnoticed. On `brake = 0 if s > 300 { brake = 1 }`, address faults release the coded
   build's brake in 0.36% of all trials. Folding would lengthen the coded ride.
3. Should a product check its operands? Today a factor that's a multiple of 46309 hides any error in
   the other. Braking on `s * 46309` is released in 0.78% of trials, and on `s * 46308` in 0.18%. A
   check would about double a product's steps. This change or the last would alter every seed's trial.
4. Is a tested audit enough for `inject`? Today only one seed in 8,192 is also run plainly, so a small
   campaign may have none. An option to run every seed plainly would be some 50 times slower.

## Rules that must always hold
1. Without faults, the plain and coded builds give the same outputs as the interpreter.
2. Without faults, a coded build never raises an alarm: every legal value has room in the encoding.
3. An output that fails its check never reaches the car, and the car is stopped.
4. Each trial is counted exactly once, as harmless, detected, hung or silently wrong.
5. A wrong output that reached the car is always counted as silently wrong, even if the car is
   stopped afterwards, and the report shows it.
6. Replaying a trial's seed gives the same fault and the same outcome as the report counted.
7. A corrupted value is no less likely to stop the car because the controller also compared it.
8. No trial is counted unless its build has been checked against the controller, on that ride or by
   the audit.

## Other rules
- A fault that swaps an instruction's two operands is reported apart from one that reads an operand
  from another register.
- A brake release is counted when `brake` is 0 in a cycle in which the interpreter's isn't. Such a
  trial is also counted as silently wrong. A controller with no `brake` has no such count.
- `--trials N` tries N seeds in a row, and each seed is one trial of each build. The two share their
  readings and their kind of fault. The five kinds are equally likely, and so are a ride's steps.
- A seed only names the same trial for the same controller and the same version of the compiler.
- Faults don't reach the program's code or constants, the sensors, the latches or the checker.
- An operand that an instruction doesn't use is 0. So a swap makes `move` read 0, and neither a swap
  nor a wrong operand affects `jump` or `commit`.
- A wrong flow fails the check of all of that cycle's outputs. If a few more decisions come first,
  it stops the car sooner, and `replay` calls that an overflow trap.
- Both builds trap on an overflow, a division by zero or a bad address, so the plain one detects some
  faults too.
- If the controller makes a mistake of its own on any seed's ride, `inject` prints no counts, and
  names the lowest such seed.
- A flipped register bit is reported under its register, and any other fault under the source line
  of the instruction that it struck.
- A line, and so a comment, ends at an LF, a CR LF or a lone CR.
- Blocks, and expressions, nest up to 99 deep.
- Each variable has its own signature, unless there are more than 46,308 of them.
