// Prints machine code for people to read.
import unicode
import ./encoding
import ./machine_code { CellId, Instruction, Program }

pub fn text(program: Program) -> Text {
  var out = ""
  if program.wiring is :coded(sensors, outputs, flow) {
    out.add("A word is {encoding.multiplier} * value + signature.\n")
    out.add("The sensors deliver signatures {sensors}, and the checker expects {outputs}.\n")
    out.add("It also expects a flow of {flow}.\n\n")
  }

  var registers: List<List<Text>> = [["register", "at power-on"]]
  for register in program.registers {
    registers.push([register.name, "{program.cells[register.cell]}"])
  }

  var code: List<List<Text>> = [["address", "line", "instruction"]]
  if program.wiring is :coded(_, _, _) { code[0].push("signature") }
  for address, origin in program.origins {
    line: Text = if origin.line == 0 { "" } else { "{origin.line}" }
    var row: List<Text> = ["{address}", line, instruction_text(program, program.code[address])]
    if origin.result_signature is some(signature) { row.push("{signature}") }
    code.push(row)
  }

  out.add(unicode.format_table(registers, [:left, :right]))
  out.add("\n")
  out.add(unicode.format_table(code, [:right, :right, :left, :right]))
  out
}

pub fn instruction_text(program: Program, instruction: Instruction) -> Text {
  opcode = instruction.opcode
  var parts: List<Text> = match opcode.target {
    :register => [cell_text(program, instruction.target)]
    :address => ["@{instruction.target}"]
    :output => ["out{instruction.target}"]
    :unused => []
  }

  if opcode.operands >= 1 { parts.push(cell_text(program, instruction.left)) }
  if opcode.operands >= 2 { parts.push(cell_text(program, instruction.right)) }
  if parts.is_empty() { opcode.name } else { "{opcode.name} {parts.join(", ")}" }
}

// Returns a register's name, or a constant's value.
pub fn cell_text(program: Program, cell: CellId) -> Text {
  index = program.registers.partition_point(register => register.cell < cell)
  if program.registers.get(index) is some(register) and register.cell == cell {
    return register.name
  }

  "{program.cells[cell]}"
}

// Says which part of the source an origin's line stands for.
pub fn source_text(line: Int) -> Text {
  if line == 0 { "sensors and outputs" } else { "line {line}" }
}
