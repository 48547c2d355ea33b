// Collects a program's instructions and cells, and fills in its jumps.
import ./encoding { Signature }
import ./machine_code {
  CellId, Instruction, Layout, Opcode, Origin, Program, Register, Wiring, zero,
}
import ./syntax { Controller }

// Labels are numbered from 0, in the order that they're made.
pub type Label = u32

pub type Assembler {
  pub line: Int = 0,  // where the next instructions come from
  code: List<Instruction> = [],
  origins: List<Origin> = [],
  cells: List<Int> = [0],
  constants: Map<Int, CellId>,
  registers: List<Register> = [],
  temporaries: Map<Size, CellId> = Map(),
  addresses: List<u32?> = [],  // for each label that has been placed
  starts: List<u32> = [],
}

pub fn Assembler.new() -> Assembler { Assembler { constants: Map.of_pairs([(0, zero)]) } }

pub fn Assembler.constant(edit self, word: Int) -> CellId {
  if @constants.get(word) is some(cell) { return cell }
  cell = @new_cell(word)
  @constants[word] = cell
  cell
}

pub fn Assembler.new_register(edit self, name: Str, initial: Int = 0) -> CellId {
  cell = @new_cell(initial)
  @registers.push(Register { cell, name })
  cell
}

// Returns the register for partial results at one depth of an expression. Its name can't be a
// variable's.
pub fn Assembler.temporary(edit self, depth: Size) -> CellId {
  if @temporaries.get(depth) is some(cell) { return cell }
  cell = @new_register("$t{depth}")
  @temporaries[depth] = cell
  cell
}

fn Assembler.new_cell(edit self, word: Int) -> CellId {
  @cells.push(word)
  u32(@cells.size - 1)
}

pub fn Assembler.new_label(edit self) -> Label {
  @addresses.push(none)
  u32(@addresses.size - 1)
}

pub fn Assembler.place(edit self, label: Label) { @addresses[label] = u32(@code.size) }

// The next instructions are those of the flowchart's next node.
pub fn Assembler.start_node(edit self) { @starts.push(u32(@code.size)) }

// A jump's target is a label.
pub fn Assembler.emit(
  edit self,
  opcode: Opcode,
  target: u32 = 0,
  left: CellId = zero,
  right: CellId = zero,
  result_signature: Signature? = none,
) {
  @code.push(Instruction { opcode, target, left, right })
  @origins.push(Origin { line: @line, result_signature })
}

// Emits an instruction whose right operand is a constant.
pub fn Assembler.emit_with(edit self, opcode: Opcode, target: u32, left: CellId, word: Int) {
  @emit(opcode, target, left, @constant(word))
}

pub fn Assembler.finish(
  self,
  controller: Controller,
  take wiring: Wiring,
  take variables: List<CellId>,
  flow: CellId? = none,
) -> Program {
  code = @code.map(instruction => {
    if instruction.opcode.target is not :address { return instruction }
    address = @addresses[instruction.target] else panic("every label is placed")
    Instruction { ..instruction, target: address }
  })

  Program {
    code,
    cells: @cells,
    wiring,
    sensor_count: controller.sensors.size,
    cycles: controller.cycles,
    registers: @registers,
    origins: @origins,
    layout: Layout { variables, flow, starts: @starts },
  }
}
