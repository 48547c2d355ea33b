// Decodes a build into operations on rows of words, for the lanes' processor.
//
// The first rows are the registers, in order. Then come the output latches, the flow's latch, the
// readings, and the constants that aren't part of an operation.
import ./machine_code { CellId, Instruction, Program }
import ./processor

pub type RowId = u32

// `word` is the constant that some of these take, in place of the right row.
pub type Task =
  | add_word
  | multiply_by_word
  | divide_by_word
  // what a negative word's remainder gains, if it's read as unsigned
  | remainder_by_word(wrap: F64)
  | bound
  | abs
  | add
  | subtract
  | multiply
  | divide
  | remainder
  | jump
  | jump_if_equal(Bool)
  | jump_if_less(Bool)
  | commit
  | alone  // Each lane takes this step on an ordinary processor.

pub data Operation {
  task: Task,
  target: u32,  // a row, or an address
  left: RowId = 0,
  right: RowId = 0,
  word: Int = 0,
  reciprocal: F64 = 0.0,
  correction: Int = 0,  // what the next instruction adds to the target, if that's all that it does
  block_end: u32 = 0,   // If lanes may jump to here, this is where they may next part or meet.
}

// Where the lanes find a cell's word.
pub type Place = row(RowId) | constant(Int)

pub data Code {
  operations: List<Operation>,  // one for each instruction
  places: List<Place>,          // for each cell
  initial: List<Int>,           // for each row
  latches: RowId,
  flow_latch: RowId,
  readings: RowId,
}

// A float divides exactly if both words are smaller than this.
pub const easy_limit = 1 << 50

pub fn decode(program: Program, output_count: Size) -> Code {
  latches = program.registers.size
  var code = Code {
    operations: [],
    places: program.cells.map(word => Place.constant(word)),
    initial: program.registers.map(register => program.cells[register.cell]),
    latches: u32(latches),
    flow_latch: u32(latches + output_count),
    readings: u32(latches + output_count + 1),
  }

  code.initial.grow_by(output_count + 1 + program.sensor_count, 0)
  for row, register in program.registers { code.places[register.cell] = :row(u32(row)) }
  for instruction in program.code {
    operation = code.decode(program, instruction)
    code.operations.push(operation)
  }

  mark_blocks(edit code.operations, program)
  mark_corrections(edit code.operations, program)
  code
}

fn Code.decode(edit self, program: Program, instruction: Instruction) -> Operation {
  opcode = instruction.opcode
  target: u32 = match opcode {
    :send => @latches + instruction.target
    :send_flow => @flow_latch
    else => if opcode.target is :register {
      @row(program, instruction.target)
    } else {
      instruction.target
    }
  }

  // A move adds its right operand, which is 0, and a constant is moved by adding it to that.
  var (left, right) = (instruction.left, instruction.right)
  if opcode is :move | :add | :mul and @constant(program, left) is not none {
    (left, right) = (right, left)
  }

  if opcode is :sense and @constant(program, left) is some(sensor) {
    return Operation { task: :add_word, target, left: @readings + u32(sensor) }
  }

  if @constant(program, right) is some(word) and with_word(instruction, word) is some(operation) {
    return Operation { ..operation, target, left: @row(program, left) }
  }

  task: Task = match opcode {
    :move | :add => :add
    :abs => :abs
    :sub => :subtract
    :mul => :multiply
    :div => :divide
    :rem => :remainder
    :jump => :jump
    :jeq | :jne => :jump_if_equal(opcode is :jeq)
    :jlt | :jge => :jump_if_less(opcode is :jlt)
    :commit => :commit
    :remu | :bound | :sense | :send | :send_flow => :alone
  }

  Operation { task, target, left: @row(program, left), right: @row(program, right) }
}

// Returns a quicker operation for an instruction with a constant operand, if there is one.
fn with_word(instruction: Instruction, word: Int) -> Operation? {
  if word <= -easy_limit or word >= easy_limit { return none }
  task: Task = match instruction.opcode {
    :move | :add | :send | :send_flow => :add_word
    :sub => return Operation { task: :add_word, target: 0, word: -word }
    :mul => :multiply_by_word
    :div if word > 0 => :divide_by_word
    :rem if word > 0 => :remainder_by_word(0.0)
    :remu if word > 0 => :remainder_by_word(F64(processor.unsigned_remainder(-word, word)))
    :bound if word > 0 => :bound
    else => return none
  }

  Operation { task, target: 0, word, reciprocal: 1.0 / F64(word) }
}

pub inline fn Code.register_row(self, cell: CellId) -> RowId {
  :row(row) = @places[cell] else panic("a register has a row")
  row
}

fn Code.constant(self, program: Program, cell: CellId) -> Int? {
  if @places[cell] is :row(row) and row < @latches { none } else { program.cells[cell] }
}

fn Code.row(edit self, program: Program, cell: CellId) -> RowId {
  if @places[cell] is :row(row) { return row }
  row = u32(@initial.size)
  @initial.push(program.cells[cell])
  @places[cell] = :row(row)
  row
}

fn mark_blocks(edit operations: [Operation], program: Program) {
  var is_start = List.filled(program.code.size + 1, false)
  is_start[0] = true
  for address, instruction in program.code {
    if instruction.opcode.target is :address {
      is_start[instruction.target] = true
      is_start[address + 1] = true
    }
  }

  var end = program.code.size
  for address in reverse 0..program.code.size {
    if is_start[address] {
      operations[address].block_end = u32(end)
      end = address
    }
  }
}

// Over a third of a coded build's instructions correct the one before, and can be done with it.
fn mark_corrections(edit operations: [Operation], program: Program) {
  for address in 1..operations.size {
    (before, next) = (operations[address - 1], operations[address])
    is_in_place = next.task is :add_word and next.left == next.target and next.block_end == 0
    if is_in_place
        and program.code[address - 1].opcode.target is :register
        and before.target == next.target {
      operations[address - 1].correction = next.word
    }
  }
}
