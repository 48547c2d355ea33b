// The glitches that a trial can inject. Each strikes once, at one instruction.
import random { Rng }
import ./encoding { Value, flip_bit }
import ./machine_code { CellId, Instruction, Program, zero }
import ./processor { Ending, Processor }

pub table Kind  | label: Str {
  flip_register | "flipped register bit"
  flip_address  | "flipped address bit"
  swap          | "swapped operands"
  misread       | "wrong operand"
  skip          | "skipped instruction"
}

pub type Fault =
  | flip_register(cell: CellId, bit: Int)
  | flip_address(bit: Int)  // in the program counter
  | swap
  | misread_left(CellId)
  | misread_right(CellId)
  | skip

// Chooses a fault of one kind, for the instruction that's about to run.
pub inline fn draw(kind: Kind, program: Program, instruction: Instruction, edit rng: Rng) -> Fault {
  match kind {
    :flip_register => :flip_register(any_register(program, edit rng), rng.below(64))
    :flip_address => :flip_address(rng.below(address_bits(program)))
    :swap => :swap
    :misread => {
      // An operand that draws its own register reads 0, so that it always reads the wrong cell.
      cell = any_register(program, edit rng)
      if instruction.opcode.operands == 2 and rng.below(2) == 1 {
        :misread_right(if cell == instruction.right { zero } else { cell })
      } else {
        :misread_left(if cell == instruction.left { zero } else { cell })
      }
    }
    :skip => :skip
  }
}

inline fn any_register(program: Program, edit rng: Rng) -> CellId {
  program.registers[rng.below(program.registers.size)].cell
}

// The program counter is just wide enough for the program.
pub fn address_bits(program: Program) -> Int { (program.code.size - 1).bit_width() }

// Strikes the instruction that's about to run. Returns none if the ride goes on.
pub fn inject(fault: Fault, edit cpu: Processor, program: Program, readings: [Value]) -> Ending? {
  next = program.code[cpu.address]
  match fault {
    :flip_register(cell, bit) => cpu.cells[cell] = flip_bit(cpu.cells[cell], bit)
    :flip_address(bit) => cpu.address = flip_bit(cpu.address, bit)
    :skip => cpu.address += 1
    :swap | :misread_left(_) | :misread_right(_) =>
      return cpu.execute(program, readings, garble(fault, next))
  }

  none
}

// Returns the instruction as a fault in its operands leaves it.
pub inline fn garble(fault: Fault, next: Instruction) -> Instruction {
  match fault {
    :swap => Instruction { ..next, left: next.right, right: next.left }
    :misread_left(left) => Instruction { ..next, left }
    :misread_right(right) => Instruction { ..next, right }
    :flip_register(_, _) | :flip_address(_) | :skip => next
  }
}
