import ./machine_code { Opcode, Wiring }

fn program_of(
  take code: List<Instruction>,
  take cells: List<Int>,
  take wiring: Wiring = :plain([0]),
) -> Program {
  Program { code, cells, wiring, sensor_count: 1, registers: [], origins: [] }
}

fn ride(program: Program) -> (Ending?, List<Int>) {
  var processor = Processor(program, 2)
  ending = processor.run(program, [5, -6], 100)
  (ending, processor.released)
}

// Returns the result of one instruction, or the name of its trap.
fn result_of(opcode: Opcode, left: Int, right: Int) -> Text {
  program = program_of([Instruction { opcode, target: 3, left: 1, right: 2 }], [0, left, right, 0])
  var processor = Processor(program, 2)
  if processor.run(program, [], 1) is some(trap) { trap.name } else { "{processor.cells[3]}" }
}

test "arithmetic is exact, or traps" {
  expect result_of(:sub, 3, 5) == "-2"
  expect result_of(:abs, -3, 0) == "3"
  expect result_of(:div, -7, 2) == "-4"
  expect result_of(:rem, -7, -2) == "1"
  expect result_of(:remu, -1, 10) == "5"
  expect result_of(:add, Int.max_value(), 1) == "overflow"
  expect result_of(:mul, 1 << 32, 1 << 31) == "overflow"
  expect result_of(:abs, Int.min_value(), 0) == "overflow"
  expect result_of(:div, Int.min_value(), -1) == "overflow"
  expect result_of(each(:div, :rem, :remu), 1, 0) == "division_by_zero"
  expect result_of(:bound, each(-8, 7), 8) == "0"
  expect result_of(:bound, each(-9, 8), 8) == "overflow"
}

// A fault can put any word in a register, and that mustn't crash the simulator.
test "every instruction takes the most extreme words" {
  words = [Int.min_value(), Int.min_value() + 1, -2, -1, 0, 1, 2, Int.max_value()]
  for opcode in Opcode.all {
    for left in words {
      for right in words {
        program = program_of([Instruction { opcode, left: 1, right: 2 }], [0, left, right])
        var processor = Processor(program, 2)
        _ = processor.run(program, [5, -6], 1)
        expect processor.steps == 1
      }
    }
  }
}

test "a quotient and a remainder make up the dividend" (left: Int, right: Int) {
  if right != 0 and quotient(left, right) is some(whole) {
    expect i128(whole) * right + remainder(left, right) == left
  }
}

const echo: List<Instruction> = [
  Instruction { opcode: :sense, target: 1 },
  Instruction { opcode: :send, left: 1 },
  Instruction { opcode: :send_flow },
  Instruction { opcode: :commit },
]

test "each cycle has its own readings, and ends with a commit" {
  expect ride(program_of(echo, [0, 0])) == (:finished, [5, -6])
  expect ride(program_of(echo, [0, 0], :coded([7], [7], 0))) == (:finished, [5, -6])
}

test "the checker stops the car for a wrong signature, or an output that isn't sent" {
  expect ride(program_of(echo, [0, 0], :coded([7], [8], 0))) == (:alarm, [])
  expect ride(program_of(echo, [0, 0], :coded([7], [7, 7], 0))) == (:alarm, [])

  // This sends nothing once the sensor reads below 0.
  var code = copy echo
  code.insert(1, Instruction { opcode: :jlt, target: 3, left: 1 })
  expect ride(program_of(code, [0, 0], :coded([7], [7], 0))) == (:alarm, [5])
  expect ride(program_of(code, [0, 0])) == (:finished, [5, 5])
}

test "the checker stops the car for a wrong flow, or one that isn't sent" {
  expect ride(program_of(echo, [0, 0], :coded([7], [7], each(1, encoding.multiplier))))
    == (:alarm, [])

  // This sends its output but no flow once the sensor reads below 0.
  var code = copy echo
  code.insert(2, Instruction { opcode: :jlt, target: 4, left: 1 })
  expect ride(program_of(code, [0, 0], :coded([7], [7], 0))) == (:alarm, [5])
}

test "a program may run off its end, or never end" {
  expect ride(program_of([Instruction { opcode: :jump, target: 1 }], [0])) == (:bad_address, [])
  expect ride(program_of([Instruction { opcode: :jump, target: 0 }], [0])) == (none, [])
}
