import ./coded
import ./drawn_ride
import ./interpreter
import ./outcome { Outcome }
import ./parser
import ./plain
import ./samples
import ./syntax { Controller, Cycles, Operator, Relation }

// Every fault of one kind that could strike an instruction.
fn every_fault(kind: Kind, program: Program) -> List<Fault> {
  cells = program.registers.map(register => register.cell)
  match kind {
    :flip_register =>
      cells.flat_map(cell => List.filled_by(64, bit => Fault.flip_register(cell, bit)))
    :flip_address => List.filled_by(address_bits(program), bit => Fault.flip_address(bit))
    :swap => [:swap]
    :misread =>
      (cells + [zero]).flat_map(cell => [Fault.misread_left(cell), Fault.misread_right(cell)])
    :skip => [:skip]
  }
}

fn escapes(body: Str, kind: Kind, is_coded: Bool = true) -> List<Text> {
  controller = parser.parse("cycles 3 sensor a in 0..0 sensor b in 0..0 output x = 0 {body}")
  program = if is_coded { coded.compile(controller) } else { plain.compile(controller) }
  readings: List<Value> = [100, 10, -7, 3, -5, -5]
  expected = interpreter.run(controller, controller.cycles, readings).outputs
  escapes_on_ride(program, controller.cycles, readings, expected, kind)
}

// Tries every fault of one kind at each step, and describes the ones that let a wrong output out.
fn escapes_on_ride(
  program: Program,
  cycles: Cycles,
  readings: [Value],
  expected: [Value],
  kind: Kind,
) -> List<Text> {
  var found = List<Text>(), healthy = Processor(program, cycles)
  loop {
    for fault in every_fault(kind, program) {
      var cpu = copy healthy
      ending = inject(fault, edit cpu, program, readings) else cpu.run(program, readings, 20_000)
      if outcome.judge(expected, cpu.released, ending) is :wrong {
        found.push("{fault} at address {healthy.address} in cycle {healthy.cycle}")
      }
    }

    if healthy.run(program, readings, healthy.steps + 1) is not none { return found }
  }
}

const data_faults: List<Kind> = [:flip_register, :swap, :misread, :skip]

test "no data fault or skip gets past coded arithmetic" {
  expect escapes("x = a {each(Operator.all).symbol} b", each(data_faults)) == []
}

test "no data fault or skip gets past a coded branch" {
  body = "if a {each(Relation.all).symbol} b \{ x = 1 } else \{ x = 2 }"
  expect escapes(body, each(data_faults)) == []
}

test "no data fault or skip gets past a coded loop" {
  expect escapes("x = 0 while x < 3 and x < a \{ x = x + 1 }", each(data_faults)) == []
}

test "no data fault or skip gets past a limit on an output" {
  body = each(
    "x = a / 6 if x > 10 \{ x = 10 }",
    "if a > 50 \{ x = 50 } else \{ x = a }",
    "if a < 20 \{ x = 0 } else \{ x = 120 - a }",
    "x = a while x > 80 \{ x = x - 10 }",
    "x = a if x == 13 \{ x = 0 }",
    "x = a - a % 10",
  )

  expect escapes(body, each(data_faults)) == []
}

test "a second comparison doesn't hide what the first one saw" {
  body = "if a > 50 \{ x = 1 } else \{ x = 2 } if a * 17688 > 0 \{ }"
  expect escapes(body, each(data_faults)) == []
}

test "no wrong operand gets past a statement that names a variable twice" {
  body = each("x = x - b", "x = a * b x = x", "x = a * b x = a - a")
  expect escapes(body, :misread) == []
}

const instruction_faults: List<Kind> = [:swap, :misread, :skip]

test "no faulty instruction gets past a statement, whichever of its variables are the same" {
  (left, right) = (each("x", "a", "7"), each("x", "a", "b", "7"))
  statements = Operator.all.map(operator => "x = {left} {operator.symbol} {right}")
    + Relation.all.map(relation => "if {left} {relation.symbol} {right} \{ x = 1 }")
    + ["x = {left}"]

  // Multiplying and dividing leave different words in the scratch registers.
  before = each("x = a * b", "x = a / b")
  for statement in statements {
    for kind in instruction_faults { expect escapes("{before} {statement}", kind) == [] }
  }
}

// These don't multiply, since a product can make any error a multiple of A.
test "no faulty instruction gets past random controllers" {
  source = samples.random_source(each(0..300), [:add, :subtract, :divide, :remainder])
  controller = Controller { ..parser.parse(source), cycles: 2 }
  program = coded.compile(controller)
  readings = drawn_ride.readings(controller, 1)
  reference = interpreter.run(controller, controller.cycles, readings)
  if reference.mistake is none {
    for kind in instruction_faults {
      expect escapes_on_ride(program, controller.cycles, readings, reference.outputs, kind) == []
    }
  }
}

test "every kind of fault gets past a plain build" {
  expect escapes("x = a - b", each(Kind.all), is_coded: false) != []
}

test "a jump over a whole assignment gets past a coded build" {
  expect escapes("x = a x = b x = x + a", :flip_address) != []
}

test "a flipped bit gets past a coded build if it's then multiplied by A" {
  expect escapes("x = 46309 * a", :flip_register) != []
}

test "each fault does what its name says" {
  program = plain.compile(parser.parse("cycles 1 var a = 9 var b = 2 output x = 5 x = a - b"))
  (fault, expected) = each(
    (Fault.flip_register(1, 2), 11),
    (Fault.flip_address(1), 5),
    (Fault.swap, -7),
    (Fault.misread_left(3), 3),
    (Fault.misread_right(3), 4),
    (Fault.skip, 5),
  )

  var cpu = Processor(program, 1)
  expect inject(fault, edit cpu, program, []) is none
  expect cpu.run(program, [], 9) == :finished
  expect cpu.released == [expected]
}

test "a wrong operand is never the right one" (seed: u16) {
  program = plain.compile(parser.parse("cycles 1 var a = 9 output x = 5 x = a - x"))
  var rng = random.new(seed)
  fault = draw(:misread, program, program.code[0], edit rng)
  expect fault is :misread_left(0 | 2) | :misread_right(0 | 1)
}
