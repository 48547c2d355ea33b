// Collects a program's instructions and cells, and fills in its jumps.
import ./encoding { Signature }
import ./machine_code {
  CellId, Instruction, Layout, Opcode, Origin, Program, Register, Wiring, zero,
}
import ./meaning
import ./syntax { Controller }

// Labels are numbered from 0, in the order that they're made.
pub type Label = u32

// For the proofs, each instruction is rehearsed as it's emitted. A function's claims have to hold
// wherever the rehearsal has got to, so they say what its instructions do to any registers.
pub type Progress = running | jumping_to(Label) | trapped | unknown

pub type Assembler {
  pub line: Int = 0,  // where the next instructions come from
  code: List<Instruction> = [],
  origins: List<Origin> = [],
  cells: List<Int> = [0],
  constants: Map<Int, CellId>,
  registers: List<Register> = [],
  temporaries: Map<Size, CellId> = Map(),
  addresses: List<u32?> = [],  // for each label that has been placed
  starts: List<u32> = [],
  results: List<Size> = [],  // the addresses that `end_operation` found
  words: ProofOnly<SpecMap<CellId, Int>> = proof_only(SpecMap<CellId, Int>()),
  pub readonly progress: ProofOnly<Progress> = proof_only(Progress.running),
}
  claim every word, cell in @constants { @cells.get(cell) == word }
  claim @constants.get(0) == zero

  // No instruction gets round the rehearsal.
  claim every method except [emit, emit_with] { @code == old @code }
  claim every pub method {
    if old @progress == :trapped { @progress == :trapped }
  }

pub spec fn Assembler.has_cell(self, cell: CellId) -> Bool { cell < @cells.size }

pub spec fn Assembler.has_label(self, label: Label) -> Bool { label < @addresses.size }

pub spec fn Assembler.is_register(self, cell: CellId) -> Bool {
  opaque

  claim if result { @has_cell(cell) }

  @cells.get(cell) is some(word) and @constants.get(word) != cell
}

// What a cell holds in the rehearsal.
pub spec fn Assembler.word(self, cell: CellId) -> Int {
  opaque

  claim meaning.fits(result) and (cell != zero or result == 0)

  initial = @cells.get(cell) else 0
  if @is_register(cell) { @words.get(cell) else initial } else { initial }
}

// Whether the earlier cells are as they were, but for the words in `changed`.
pub spec fn Assembler.keeps(self, earlier: Assembler, changed: [CellId]) -> Bool {
  every cell: CellId {
    if earlier.has_cell(cell) {
      @has_cell(cell)
        and @is_register(cell) == earlier.is_register(cell)
        and (changed.has(cell) or @word(cell) == earlier.word(cell))
    }
  }
}

// Whether the rehearsal has gone on by one instruction, whose operands held these words.
spec fn Assembler.follows(
  self,
  earlier: Assembler,
  opcode: Opcode,
  target: u32,
  left: Int,
  right: Int,
) -> Bool {
  @progress == earlier.progress_after(opcode, target, left, right)
    and if @progress == :running and opcode.target is :register {
      @word(target) == meaning.word(opcode, left, right) and @keeps(earlier, [target])
    } else {
      @keeps(earlier, [])
    }
}

spec fn Assembler.progress_after(
  self,
  opcode: Opcode,
  target: u32,
  left: Int,
  right: Int,
) -> Progress {
  if @progress != :running { return @progress }
  if not meaning.is_internal(opcode) { return :unknown }
  if opcode.target is :register and not @is_register(target) { return :unknown }
  if meaning.traps(opcode, left, right) { return :trapped }
  if meaning.jumps(opcode, left, right) { :jumping_to(target) } else { :running }
}

pub fn Assembler.new() -> Assembler { Assembler { constants: Map.of_pairs([(0, zero)]) } }

pub fn Assembler.constant(edit self, word: Int) -> CellId {
  claim @has_cell(result) and not @is_register(result) and @word(result) == word
  claim @keeps(old self, [])

  if @constants.get(word) is some(cell) { return cell }
  cell = @new_cell(word)
  @constants[word] = cell
  cell
}

pub fn Assembler.new_register(edit self, name: Str, initial: Int = 0) -> CellId {
  cell = @new_cell(initial)
  @registers.push(Register { cell, name })
  cell
}

// Returns the register for partial results at one depth of an expression. Its name can't be a
// variable's.
pub fn Assembler.temporary(edit self, depth: Size) -> CellId {
  if @temporaries.get(depth) is some(cell) { return cell }
  cell = @new_register("$t{depth}")
  @temporaries[depth] = cell
  cell
}

fn Assembler.new_cell(edit self, word: Int) -> CellId {
  @cells.push(word)
  u32(@cells.size - 1)
}

pub fn Assembler.new_label(edit self) -> Label {
  claim @has_label(result) and not (old self).has_label(result) and @keeps(old self, [])

  @addresses.push(none)
  u32(@addresses.size - 1)
}

pub fn Assembler.place(edit self, label: Label) {
  claim @keeps(old self, [])

  @addresses[label] = u32(@code.size)
  @progress = proof_only(if @progress == :jumping_to(label) { Progress.running } else { @progress })
}

// The next instructions are those of the flowchart's next node.
pub fn Assembler.start_node(edit self) { @starts.push(u32(@code.size)) }

// One of the source's operations has just been emitted, and leaves its result in this register.
pub fn Assembler.end_operation(edit self, register: CellId) {
  address = @code.find_last_where(
    each => each.opcode.target is :register and each.target == register
  ) else panic("an operation writes its result")
  @results.push(address)
}

// A jump's target is a label.
pub fn Assembler.emit(
  edit self,
  opcode: Opcode,
  target: u32 = 0,
  left: CellId = zero,
  right: CellId = zero,
  result_signature: Signature? = none,
) {
  claim @code == old @code + [Instruction { opcode, target, left, right }]
  claim @follows(old self, opcode, target, (old self).word(left), (old self).word(right))

  spec a = @word(left)
  spec b = @word(right)
  @progress = proof_only(@progress_after(opcode, target, a, b))
  @words = proof_only(
    if @progress == :running and opcode.target is :register {
      @words.with_entry(target, meaning.word(opcode, a, b))
    } else {
      @words
    }
  )

  @code.push(Instruction { opcode, target, left, right })
  @origins.push(Origin { line: @line, result_signature })
}

// Emits an instruction whose right operand is a constant.
pub fn Assembler.emit_with(edit self, opcode: Opcode, target: u32, left: CellId, word: Int) {
  claim if (old self).has_cell(left) {
    @follows(old self, opcode, target, (old self).word(left), word)
  }

  @emit(opcode, target, left, @constant(word))
}

pub fn Assembler.finish(
  self,
  controller: Controller,
  take wiring: Wiring,
  take variables: List<CellId>,
  flow: CellId? = none,
) -> Program {
  code = @code.map(instruction => {
    if instruction.opcode.target is not :address { return instruction }
    address = @addresses[instruction.target] else panic("every label is placed")
    Instruction { ..instruction, target: address }
  })

  var leaves_result = List.filled(code.size, false)
  for address in @results { leaves_result[address] = true }

  Program {
    code,
    cells: @cells,
    wiring,
    sensor_count: controller.sensors.size,
    registers: @registers,
    origins: @origins,
    layout: Layout { variables, flow, starts: @starts, leaves_result },
  }
}
