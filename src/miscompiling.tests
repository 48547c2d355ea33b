// Builds that a faulty compiler might make.
import ./encoding { multiplier }
import ./machine_code { Instruction, Opcode, Program }

// Every program that differs from this one in one instruction or one constant.
pub fn mutants(program: Program) -> List<Program> {
  var found = List<Program>()
  for address, right in program.code {
    var wrong: List<Instruction> = [
      Instruction { opcode: :jump, target: u32(address + 1) },
      Instruction { ..right, left: right.right, right: right.left },
    ]

    for opcode in Opcode.all {
      if opcode.target == right.opcode.target { wrong.push(Instruction { ..right, opcode }) }
    }

    for register in program.registers {
      wrong.push(Instruction { ..right, left: register.cell })
      wrong.push(Instruction { ..right, right: register.cell })
      if right.opcode.target is :register {
        wrong.push(Instruction { ..right, target: register.cell })
      }
    }

    if right.opcode.target is :address {
      wrong.push(Instruction { ..right, target: right.target + 1 })
    }

    for instruction in wrong {
      found.push(program)
      found[found.size - 1].code[address] = instruction
    }
  }

  for cell in 0..program.cells.size {
    for change in [-1, 1, -multiplier, multiplier] {
      found.push(program)
      found[found.size - 1].cells[cell] += change
    }
  }

  found
}
