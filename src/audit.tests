import random { Rng }
import ./coded
import ./drawn_ride
import ./encoding { Value }
import ./interpreter
import ./miscompiling { mutants }
import ./outcome
import ./parser
import ./plain
import ./processor { Processor }
import ./samples
import ./syntax { Relation }

// Audits a build against its controller's flowchart.
pub fn findings_of(controller: Controller, program: Program) -> Findings? {
  check(controller, flowchart.draw(controller.body), program)
}

fn expect_both_pass(source: Str) {
  controller = parser.parse(source)
  expect findings_of(controller, plain.compile(controller)) is not none
  expect findings_of(controller, coded.compile(controller)) is not none
}

const header = "cycles 1 sensor a in 0..0 sensor b in 0..0 output x = 3"

test "the samples' builds pass" {
  expect_both_pass(each(samples.overspeed, samples.station, samples.boarding))
}

test "every shape of statement passes" {
  operands = ["x", "a", "0", "-7", "2147483647", "-2147483648", "(a - b)", "(a * b)", "(a % b)"]
  (left, right) = (each(operands), each(operands))
  for operator in Operator.all {
    expect_both_pass("{header} if b > 0 \{ x = {left} {operator.symbol} {right} }")
  }

  for relation in Relation.all {
    expect_both_pass("{header} if b > 0 and {left} {relation.symbol} {right} \{ x = 1 }")
  }
}

test "random controllers pass, if they can finish a ride" {
  var doubted = List<Int>()
  for seed in 0..200 {
    controller = parser.parse(samples.random_source(seed))
    if interpreter.run(controller, controller.cycles, drawn_ride.readings(controller, 1)).mistake
        is not none {
      continue
    }

    programs = [plain.compile(controller), coded.compile(controller)]
    if programs.any(program => findings_of(controller, program) is none) { doubted.push(seed) }
  }

  expect doubted == []
}

// Its numbers are of every size, and its parts often repeat or cancel.
fn short_expression(edit rng: Rng, operators: Size) -> Text {
  if operators == 0 {
    if rng.chance(0.5) { return ["a", "b", "x"][rng.below(3)] }
    if rng.chance(0.3) {
      return "{samples.edge_values[rng.below(samples.edge_values.size)]}"
    }

    size = 1 << rng.below(32)
    return "{rng.between(-size, size - 1)}"
  }

  on_left = rng.below(operators)
  left = short_expression(edit rng, on_left)
  right = if rng.chance(0.2) { left } else { short_expression(edit rng, operators - 1 - on_left) }
  "({left} {Operator.all[rng.below(Operator.all.size)].symbol} {right})"
}

test "any short expression passes, whether it's assigned or compared" {
  var rng = random.new(each(0..20)), doubted = List<Text>()
  for _ in 0..50 {
    left = short_expression(edit rng, rng.between(1, 8))
    right = short_expression(edit rng, rng.between(0, 3))
    relation = Relation.all[rng.below(Relation.all.size)].symbol
    for body in ["x = {left}", "if {left} {relation} {right} \{ x = 1 }"] {
      controller = parser.parse("{header} if b > 0 \{ {body} }")
      programs = [plain.compile(controller), coded.compile(controller)]
      if programs.any(program => findings_of(controller, program) is none) { doubted.push(body) }
    }
  }

  expect doubted == []
}

test "an expression passes even if its factors wouldn't fit in a word when multiplied out" {
  expect_both_pass("{header} x = 5 * a * 1073741824")
  expect_both_pass("{header} x = 1{" * (a - 1700000000)".repeat(each(2, 4, 50))}")
}

test "a sum that's too long for aliases passes" {
  expect_both_pass("{header} x = a{" + 100000".repeat(5000)}")
}

test "a layout that doesn't say where the results are only leaves the audit unclear" {
  controller = parser.parse("{header} x = (a - 1700000000) * 10 * (b - 1700000000)")
  var program = each(plain.compile(controller), coded.compile(controller))
  expect program.layout.leaves_result.count(each => each) == 4
  expect findings_of(controller, program) is not none

  program.layout.leaves_result = []
  expect findings_of(controller, program) is none
}

test "the steps are those that the build takes" {
  controller = parser.parse("{header} if a == b \{ x = a / 3 }")
  program = each(plain.compile(controller), coded.compile(controller))
  found = findings_of(controller, program) else panic("the build is right")
  for order in Order.all {
    var cpu = Processor(program, controller.cycles)
    expect cpu.run(program, [Int(order), 1], 1000) == :finished
    body = if order is :equal { found.assignment_steps[1] } else { 0 }
    expect cpu.steps == found.fixed_steps + found.test_steps[0][Int(order)] + body
  }
}

test "a miscompiled build doesn't pass, unless it's still right on the edge values" {
  body = each(
    "x = x + a - b",
    "x = a * b",
    "x = a / b",
    "x = a % 7",
    "x = (a - 2147483647) * 10 + b",
    "output y = 0 output z = 1 x = a y = b z = z + 1",
    "if a == b \{ x = 1 } else if a < b \{ x = 2 }",
    "x = 0 while x < 2 and x <= a \{ x = x + 1 }",
  )

  controller = Controller { ..parser.parse("{header} {body}"), cycles: 2 }
  program = each(plain.compile(controller), coded.compile(controller))
  edges: List<Value> = [-2_147_483_648, -46_341, -1, 0, 1, 2, 46_340, 2_147_483_647]
  for mutant in mutants(program) {
    if findings_of(controller, mutant) is none { continue }
    for a in edges {
      for b in edges {
        readings = [a, b, b, a]
        reference = interpreter.run(controller, controller.cycles, readings)
        var cpu = Processor(mutant, controller.cycles)
        ending = cpu.run(mutant, readings, 1000)
        expect reference.mistake is not none
          or outcome.judge(reference.outputs, cpu.released, ending) is :harmless
      }
    }
  }
}
