// Builds that a faulty compiler might make.
import ./encoding { multiplier }
import ./machine_code { Instruction, Opcode, Program }

// Programs that differ from this one in one instruction or one constant.
pub fn mutants(program: Program) -> List<Program> {
  // These are the registers, the first and last constants, and a cell that isn't there.
  var cells = program.registers.map(register => register.cell)
  constants =
    List.filled_by(program.cells.size, cell => u32(cell)).filter(cell => not cells.has(cell))
  cells.extend([constants[0], constants[constants.size - 1], u32(program.cells.size)])

  var found = List<Program>()
  for address, right in program.code {
    var wrong: List<Instruction> = [
      Instruction { opcode: :jump, target: u32(address + 1) },
      Instruction { ..right, left: right.right, right: right.left },
    ]

    for opcode in Opcode.all {
      if opcode.target == right.opcode.target { wrong.push(Instruction { ..right, opcode }) }
    }

    for cell in cells {
      wrong.push(Instruction { ..right, left: cell })
      wrong.push(Instruction { ..right, right: cell })
      if right.opcode.target is :register { wrong.push(Instruction { ..right, target: cell }) }
    }

    // The last of these latches isn't there.
    for latch in 0..=program.code.count(each => each.opcode is :send) {
      wrong.push(Instruction { opcode: :send, target: u32(latch), left: right.left })
    }

    if right.opcode.target is :address {
      wrong.push(Instruction { ..right, target: right.target + 1 })
    }

    for instruction in wrong {
      found.push(program)
      found[found.size - 1].code[address] = instruction
    }
  }

  for cell in 0..program.cells.size {
    for change in [-1, 1, -multiplier, multiplier] {
      found.push(program)
      found[found.size - 1].cells[cell] += change
    }
  }

  found
}
