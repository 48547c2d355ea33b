// Skips ahead in a loop that a fault has left counting for a long time.
//
// One pass shows how much each register changes. The next is followed with that change as a slope
// beside each word, to see whether every pass is the same but for the slopes, and for how long.
import ./encoding { Value }
import ./machine_code { Instruction, Program }
import ./processor { Ending, Processor }

// Most cycles have ended within this many steps.
const patience = 256

// Does just what `Processor.run` does.
pub fn run(edit cpu: Processor, program: Program, readings: [Value], step_limit: Int) -> Ending? {
  var stretch = patience
  while cpu.steps < step_limit {
    if cpu.run(program, readings, min(cpu.steps + stretch, step_limit)) is some(ending) {
      return ending
    }

    if skip_passes(edit cpu, program, readings, min(cpu.steps + stretch, step_limit), step_limit)
        is some(ending) {
      return ending
    }

    stretch *= 2
  }

  none
}

// Looks for a steady loop until `trial_limit`, and skips as many of its passes as it can.
fn skip_passes(
  edit cpu: Processor,
  program: Program,
  readings: [Value],
  trial_limit: Int,
  step_limit: Int,
) -> Ending? {
  (start, first) = (cpu.address, copy cpu.cells)
  loop {
    if cpu.steps >= trial_limit { return none }
    if cpu.run(program, readings, cpu.steps + 1) is some(ending) { return ending }
    if cpu.address == start { break }
  }

  (second, steps_before) = (copy cpu.cells, cpu.steps)
  changes = try differences(second, first)
  var pass = Pass { slopes: changes, repeats: Int.max_value() }
  loop {
    if cpu.steps >= trial_limit { return none }
    next = program.code.get(cpu.address) else return none
    (left, right) = (cpu.cells[next.left], cpu.cells[next.right])
    if cpu.run(program, readings, cpu.steps + 1) is some(ending) { return ending }
    if not pass.follow(next, left, right, cpu.cells) { return none }
    if cpu.address == start { break }
  }

  if pass.slopes != changes or differences(cpu.cells, second) != changes { return none }
  length = cpu.steps - steps_before
  skipped = min(pass.repeats, (step_limit - cpu.steps) / length)
  for cell, change in changes {
    cpu.cells[cell] = Int(i128(change) * skipped + cpu.cells[cell])
  }

  cpu.steps += skipped * length
  none
}

fn differences(after: [Int], before: [Int]) -> List<Int>? {
  var changes = List.filled(after.size, 0)
  for cell, word in after { changes[cell] = try word.checked_sub(before[cell]) }
  changes
}

// In the nth pass after this one, each word would be larger by n times its slope. `repeats` is how
// many of those passes would take the same path, without a trap.
type Pass { slopes: List<Int>, repeats: Int }

// Takes account of an instruction that has just run. Returns false if it isn't steady.
fn Pass.follow(edit self, ran: Instruction, left: Int, right: Int, cells: [Int]) -> Bool {
  (left_slope, right_slope) = (@slopes[ran.left], @slopes[ran.right])
  var slope: Int? = none
  match ran.opcode {
    :move => slope = left_slope
    :add => slope = left_slope.checked_add(right_slope)
    :sub => slope = left_slope.checked_sub(right_slope)
    :mul if left_slope == 0 => slope = left.checked_mul(right_slope)
    :mul => if right_slope == 0 { slope = right.checked_mul(left_slope) }
    :abs | :div | :rem | :remu => if left_slope == 0 and right_slope == 0 { slope = 0 }
    :bound => {
      @keep_within(left, left_slope, -i128(right), i128(right) - 1)
      return right_slope == 0
    }
    :jump | :jeq | :jne | :jlt | :jge => {
      gap = i128(left) - right
      (low, high) =
        (if gap < 0 { -far } else { gap.sign() }, if gap > 0 { far } else { gap.sign() })
      @keep_within(gap, i128(left_slope) - right_slope, low, high)
      return true
    }
    :sense | :send | :send_flow | :commit => {}
  }

  some(steady) = slope else return false
  @slopes[ran.target] = steady
  @keep_within(cells[ran.target], steady, Int.min_value(), Int.max_value())
  true
}

// No two words are this far apart.
const far: i128 = 1 << 64

// Limits the repeats to those in which a number, that's in this range now, is still in it.
fn Pass.keep_within(edit self, number: i128, slope: i128, low: i128, high: i128) {
  if slope == 0 { return }
  room = if slope > 0 { high - number } else { number - low }
  @repeats = Int(min(room / slope.abs(), @repeats))
}
