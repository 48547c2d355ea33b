# Notes

## Open questions
- The spec doesn't say what a trial is when a wrong output gets out and the car is stopped
  afterwards. Here it's silently wrong, because the car has already acted on that output.
- "Swapped operands" can mean that an instruction's two operands change places, or that one is
  swapped for another register. Both are injected, and they're reported apart.

## Rules that must always hold
1. Without faults, the plain and coded builds give the same outputs as the interpreter.
2. Without faults, a coded build never raises an alarm: every legal value has room in the encoding.
3. An output that fails its check never reaches the car, and the car is stopped.
4. Each trial is counted exactly once, as harmless, detected, hung or silently wrong.
5. A wrong output that reached the car is always counted as silently wrong, and the report shows it.
6. Replaying a trial's seed gives the same fault and the same outcome as the report counted.
