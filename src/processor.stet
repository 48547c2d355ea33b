// Runs machine code.
import ./checker
import ./encoding { Value }
import ./machine_code { Instruction, Program }
import ./meaning
import ./syntax { Cycles }

pub table Ending   | description: Str {
  finished         | "the ride finished"
  alarm            | "an output failed its check, and the car was stopped"
  overflow         | "the processor trapped on an overflow, and the car was stopped"
  division_by_zero | "the processor trapped on a division by zero, and the car was stopped"
  bad_address      | "the processor trapped on a bad address, and the car was stopped"
}

pub data Processor {
  cycles: Cycles,  // how long the ride lasts
  cells: List<Int>,
  latches: List<Int>,
  flow_latch: Int? = none,
  address: Int = 0,  // of the next instruction
  steps: Int = 0,    // instructions since power-on
  cycle: Int = 0,
  released: List<Int> = [],  // every output that has reached the car, cycle by cycle
}

pub fn Processor.new(program: Program, cycles: Cycles) -> Processor {
  latches: List<Int> = match program.wiring {
    :plain(initial_outputs) => initial_outputs.map(value => Int(value))
    :coded(_, outputs, _) => List.filled(outputs.size, 0)
  }

  Processor { cycles, cells: program.cells, latches }
}

// Runs until the ride ends. Returns none if it's still going when `steps` reaches the limit.
pub fn Processor.run(edit self, program: Program, readings: [Value], step_limit: Int) -> Ending? {
  while @steps < step_limit {
    instruction = program.code.get(@address) else return :bad_address
    if @execute(program, readings, instruction) is some(ending) { return ending }
  }

  none
}

// Takes one step, as if this were the next instruction. Returns none if the ride goes on.
pub inline fn Processor.execute(
  edit self,
  program: Program,
  readings: [Value],
  instruction: Instruction,
) -> Ending? {
  spec opcode = instruction.opcode
  spec a = (old @cells).get(instruction.left) else 0
  spec b = (old @cells).get(instruction.right) else 0
  claim if meaning.is_internal(opcode) { (result is not none) == meaning.traps(opcode, a, b) }
  claim if meaning.is_internal(opcode) and result is none {
    @address == (if meaning.jumps(opcode, a, b) { instruction.target } else { old @address + 1 })
      and @cells.size == (old @cells).size
      and every cell in 0..@cells.size {
        is_target = opcode.target is :register and cell == instruction.target
        @cells[cell] == if is_target { meaning.word(opcode, a, b) } else { (old @cells)[cell] }
      }
  }

  // Only a `commit` reaches the car. In a coded build it raises the alarm just if a check fails,
  // and then sends nothing. Otherwise the car gets the values in the latches.
  claim if opcode is not :commit or result == :alarm { @released == old @released }
  claim if opcode is :commit and program.wiring is :coded(_, signatures, flow) {
    (sent, start) = (old @latches, (old @released).size)
    if old @flow_latch == flow
        and every i in 0..sent.size { encoding.decode(sent[i], signatures[i]) is not none } {
      result != :alarm
        and (old @released).is_prefix_of(@released)
        and @released.size == start + sent.size
        and every i in 0..sent.size {
          encoding.multiplier * @released[start + i] + signatures[i] == sent[i]
        }
    } else {
      result == :alarm
    }
  }

  target = instruction.target
  left = @cells[instruction.left]
  right = @cells[instruction.right]
  @steps += 1
  @address += 1
  match instruction.opcode {
    :move => @cells[target] = left
    :abs => @cells[target] = magnitude(left) else return :overflow
    :add => @cells[target] = left.checked_add(right) else return :overflow
    :sub => @cells[target] = left.checked_sub(right) else return :overflow
    :mul => @cells[target] = left.checked_mul(right) else return :overflow
    :div | :rem | :remu if right == 0 => return :division_by_zero
    :div => @cells[target] = quotient(left, right) else return :overflow
    :rem => @cells[target] = remainder(left, right)
    :remu => @cells[target] = unsigned_remainder(left, right)
    :bound => if left >= right or left < -i128(right) { return :overflow }
    :jump => @address = target
    :jeq => if left == right { @address = target }
    :jne => if left != right { @address = target }
    :jlt => if left < right { @address = target }
    :jge => if left >= right { @address = target }
    :sense => {
      if not (0 <= left < program.sensor_count) { return :bad_address }
      reading = readings[@cycle * program.sensor_count + left]
      @cells[target] = match program.wiring {
        :plain(_) => reading
        :coded(sensors, _, _) => encoding.encode(reading, sensors[left])
      }
    }
    :send => @latches[target] = left
    :send_flow => @flow_latch = left
    :commit => return @commit(program)
  }

  none
}

fn Processor.commit(edit self, program: Program) -> Ending? {
  match program.wiring {
    :plain(_) => @released.extend(@latches)
    :coded(_, outputs, flow) => {
      if not checker.release(@latches, outputs, @flow_latch, flow, edit @released) { return :alarm }

      // A word that isn't sent again fails the next check.
      @latches.fill(0)
      @flow_latch = none
    }
  }

  @address = 0
  @cycle += 1
  if @cycle == @cycles { :finished } else { none }
}

fn magnitude(word: Int) -> Int? {
  if word < 0 { Int(0).checked_sub(word) } else { word }
}

// Returns none for the one quotient that doesn't fit.
pub fn quotient(left: Int, right: Int) -> Int? {
  require right != 0
  claim (result is none) == (left == Int.min_value() and right == -1)
  claim if result is some(whole) { 0 <= left - whole * right < max(right, -right) }
  claim if result is some(whole) { whole == meaning.quotient(left, right) }

  whole = try left.checked_div(right)
  if left % right >= 0 { whole } else { whole - right.sign() }
}

pub fn remainder(left: Int, right: Int) -> Int {
  require right != 0
  claim 0 <= result < max(right, -right)
  claim result == meaning.word(:rem, left, right)

  if right == -1 { return 0 }
  rest = left % right
  if rest >= 0 { rest } else if right > 0 { rest + right } else { rest - right }
}

pub fn unsigned_remainder(left: Int, right: Int) -> Int {
  require right != 0
  claim result == meaning.word(:remu, left, right)

  Int.wrap(u64.wrap(left) % u64.wrap(right))
}
