import ./machine_code { Instruction, Opcode, Program, Register }
import ./processor { Processor }

// The ends of the range, and the words on each side of every limit that the lanes have.
fn edge_words() -> List<Int> {
  limits = [0, 7, 46_309, 1 << 17, 1 << 32, 3_037_000_500, easy_limit, 1 << 53, 1 << 62]
  limits.flat_map(n => [n - 1, n, n + 1, -n - 1, -n, 1 - n]) + [Int.min_value(), Int.max_value()]
}

// Expects each of the lanes in `active` to do what the processor does, unless it's hard, and the
// others to be left alone. Returns how many were hard.
fn expect_same_step(
  opcode: Opcode,
  lefts: [Int],
  right: Int,
  is_constant: Bool,
  active: Mask,
) -> Int {
  target: u32 = if opcode.target is :address { 2 } else { 2 * u32(opcode.target is :register) }
  instruction = Instruction {
    opcode,
    target,
    left: 1,
    right: if opcode.operands == 2 { 3 } else { 0 },
  }

  cells: List<u32> = if is_constant { [1, 2] } else { [1, 2, 3] }
  program = Program {
    code: [
      instruction,
      Instruction { opcode: :move, target: 2, left: 1 },
      Instruction { opcode: :commit },
    ],
    cells: [0, 0, 5, right],
    wiring: :plain([]),
    sensor_count: 0,
    registers: cells.map(cell => Register { cell, name: "r" }),
    origins: [],
  }

  code = lane_machine_code.decode(program, 0)
  var machine = LaneProcessor(code)
  for lane in 0..lanes.count { machine.rows[0][lane] = lefts[lane % lefts.size] }
  machine.waiting[0] = active

  // Faults at both of the next addresses stop the sweep there.
  (machine.strikes[1], machine.strikes[2]) = (active, active)
  var hard: Mask = 0
  match machine.sweep(code.operations) {
    :hard(mask) => hard = mask
    else => {}
  }

  for lane in 0..lanes.count {
    var cpu = Processor(program, 1)
    if has(active & ~hard, lane) {
      cpu.cells[1] = lefts[lane % lefts.size]
      expect cpu.run(program, [], 1) is none
      expect opcode.target is not :address
        or has(machine.waiting[2], lane) == (cpu.address == 2)
        or machine.address == 2
    }

    expect machine.rows[1][lane] == cpu.cells[2]
  }

  hard.count_ones()
}

const opcodes: List<Opcode> = [
  :move,
  :abs,
  :add,
  :sub,
  :mul,
  :div,
  :rem,
  :remu,
  :bound,
  :jeq,
  :jne,
  :jlt,
  :jge,
]

test "each instruction agrees with the processor on the edge words" {
  (opcode, is_constant) = (each(opcodes), each(false, true))
  for right in edge_words() {
    _ = expect_same_step(opcode, edge_words(), right, is_constant, u64.max_value())
  }
}

test "each instruction agrees with the processor" (left: Int, right: Int, shift: u8, active: Mask) {
  lefts = List.filled_by(lanes.count, lane => left >> lane)
  _ = expect_same_step(each(opcodes), lefts, right >> (shift % 64), each(false, true), active)
}

test "division is exact next to the largest easy multiples of the divisor" {
  divisor = each(1, 3, 49, 46_309, 46_309 * 600, (1 << 49) + 1)
  multiple = (easy_limit - 2) / divisor * divisor
  lefts = [multiple - 1, multiple, multiple + 1, -multiple - 1, -multiple, 1 - multiple]
  (opcode, is_constant) = each(
    (Opcode.div, false),
    (Opcode.div, true),
    (Opcode.rem, false),
    (Opcode.rem, true),
    (Opcode.remu, true),
  )
  expect expect_same_step(opcode, lefts, divisor, is_constant, u64.max_value()) == 0
}
