import ./drawn_ride
import ./parser
import ./processor { Processor }
import ./samples { expect_agreement, expect_agreement_on_edges }

test "every operator agrees with the interpreter on the edge values" {
  expect_agreement_on_edges("x = a {each(Operator.all).symbol} b", compile)
}

test "an operation may write to one of its operands" {
  symbol = each(Operator.all).symbol
  body = each("x = a x = x {symbol} b", "x = b x = a {symbol} x", "x = a x = x {symbol} x")
  expect_agreement_on_edges(body, compile)
}

test "every relation agrees with the interpreter on the edge values" {
  comparison = "{each("", "not")} a {each(Relation.all).symbol} b"
  expect_agreement_on_edges("if {comparison} \{ x = 1 } else \{ x = 2 }", compile)
}

test "every operator agrees with the interpreter" (a: encoding.Value, b: encoding.Value) {
  source = "cycles 1 output x = {a} x = x {each(Operator.all).symbol} {b}"
  controller = parser.parse(source)
  expect_agreement(controller, compile(controller), [])
}

test "the samples agree with the interpreter" (seed: u16) {
  controller = parser.parse(each(samples.overspeed, samples.station, samples.boarding))
  expect_agreement(controller, compile(controller), drawn_ride.readings(controller, seed))
}

test "random controllers agree with the interpreter" {
  for seed in 0..500 {
    controller = parser.parse(samples.random_source(seed))
    expect_agreement(controller, compile(controller), drawn_ride.readings(controller, seed))
  }
}

test "a controller that uses up the signatures still agrees with the interpreter" {
  body = "if x % 7 != 3 \{ x = x * 3 / 2 - s } else \{ x = 5 }\nx = x % 1000\n".repeat(3000)
  controller = parser.parse("cycles 2 sensor s in 0..9 output x = 1 {body}")
  expect_agreement(controller, compile(controller), [4, 9])
}

test "every result carries the signature that the compiler worked out" {
  controller = parser.parse(each(samples.overspeed, samples.station, samples.boarding))
  program = compile(controller)
  readings = drawn_ride.readings(controller, 1)
  var cpu = Processor(program, controller.cycles)
  loop {
    address = cpu.address
    if cpu.run(program, readings, cpu.steps + 1) is not none { break }
    if program.origins[address].result_signature is some(signature) {
      expect cpu.cells[program.code[address].target].floor_mod(multiplier) == signature
    }
  }
}

test "tests that jump to the same label still leave different flows" {
  controller = parser.parse("cycles 1 output x = 0 if x == 0 and x < 1 and x < 2 \{ x = 1 }")
  program = compile(controller)
  flow_cell =
    program.registers.first_where(each => each.name == "$flow")?.cell else panic("no flow")
  var cpu = Processor(program, controller.cycles), flows = List<Int>()
  while cpu.run(program, [], cpu.steps + 1) is none {
    if program.code[cpu.address].opcode is :jlt | :jge { flows.push(cpu.cells[flow_cell]) }
  }

  expect flows.size == 4 and Set.of(flows).size == 4
}
