// Controllers for the tests, and the comparison of a build with the interpreter.
import random { Rng }
import ./drawn_ride
import ./encoding { Value }
import ./interpreter
import ./machine_code { Program }
import ./parser
import ./processor { Ending, Processor }
import ./ride_log { Log }
import ./seeds { Seeds, max_seed }
import ./selection { Selection }
import ./syntax { Controller, Cycles, Operator, Relation }
import ./trial { Bench }

pub const overspeed: Str = embed "../controllers/overspeed.cable"
pub const station: Str = embed "../controllers/station.cable"
pub const boarding: Str = embed "../controllers/boarding.cable"

// A plan for these seeds serves for any.
pub const every_seed = Seeds { first: 0, count: max_seed }

// The ends of the range, pairs whose product just fits or just doesn't, and the multiplier.
pub const edge_values: List<Value> = [
  -2_147_483_648, -2_147_483_647, -1_073_741_824, -65_536, -46_341, -46_309, -3, -2, -1, 0, 1, 2, 7,
  32_768, 46_308, 46_309, 46_340, 46_341, 65_536, 1_073_741_823, 1_073_741_824, 2_147_483_646,
  2_147_483_647,
]

// Expects the same outputs as the interpreter's, and a trap just where it finds a mistake.
pub fn expect_agreement(controller: Controller, program: Program, readings: [Value]) {
  reference = interpreter.run(controller, controller.cycles, readings)
  expected: Ending = match reference.mistake?.problem {
    none => :finished
    some(:overflow) => :overflow
    some(:division_by_zero) => :division_by_zero
    some(:endless_loop) => panic("the tests' loops are short")
  }

  var processor = Processor(program, controller.cycles)
  expect processor.run(program, readings, 10_000_000) == expected
  expect processor.released == reference.outputs.map(value => Int(value))
}

// Expects agreement on a body that reads the sensors a and b, for every pair of edge values.
pub fn expect_agreement_on_edges(body: Str, compile: fn(Controller) -> Program) {
  controller = parser.parse("cycles 1 sensor a in 0..0 sensor b in 0..0 output x = 0 {body}")
  program = compile(controller)
  for a in edge_values {
    for b in edge_values { expect_agreement(controller, program, [a, b]) }
  }
}

// Returns a log with a ride of each of these lengths. The nth has the readings that seed n would
// draw, if that were the controller's `cycles`.
fn drawn_log(controller: Controller, lengths: [Cycles]) -> Log {
  names = controller.sensors.map(sensor => ",{controller.variables[sensor.variable].name}")
  var text = "ride{names.join("")}\n"
  for index, cycles in lengths {
    readings = drawn_ride.readings(Controller { ..controller, cycles }, index + 1)
    for cycle in 0..cycles {
      fields = readings[cycle * names.size..][..names.size].map(reading => ",{reading}")
      text.add("r{index + 1}{fields.join("")}\n")
    }
  }

  ride_log.parse(controller, "drawn.csv", text)
}

// Returns a bench whose log is `drawn_log`'s, so that its rides are named r1, r2 and so on.
pub fn on_a_log(source: Str, lengths: [Cycles], only: Text? = none) -> Bench {
  controller = parser.parse(source)
  Bench(controller, Selection.of(drawn_log(controller, lengths), only))
}

// Writes a controller that uses all of the language, with these operators. Its loops always end.
pub fn random_source(seed: Size, operators: [Operator] = Operator.all) -> Text {
  var writer = Writer { rng: random.new(seed), operators }
  """
    cycles 4
    sensor a in -9..9
    sensor b in -2147483648..2147483647
    var passes = 0
    var u = 3
    output x = 1
    output brake = -2
    passes = 0
    {writer.block(3)}
    """
}

type Writer { rng: Rng, operators: List<Operator> }

fn Writer.pick(edit self, choices: [Str]) -> Text { choices[@rng.below(choices.size)] }

fn Writer.block(edit self, depth: Int) -> Text {
  List.filled_by(@rng.between(0, depth + 2), _ => @statement(depth)).join("\n")
}

fn Writer.statement(edit self, depth: Int) -> Text {
  if depth == 0 or @rng.chance(0.5) { return "{@pick(["u", "x", "brake"])} = {@expression(2)}" }
  condition = @condition(2)
  body = @block(depth - 1)
  match @rng.below(4) {
    0 => "while passes < 5 and ({condition}) \{ passes = passes + 1\n{body} }"
    1 => "if {condition} \{ {body} }"
    2 => "if {condition} \{ {body} } else \{ {@block(depth - 1)} }"
    else => "if {condition} \{ {body} } else if {@condition(1)} \{ {@block(depth - 1)} }"
  }
}

fn Writer.condition(edit self, depth: Int) -> Text {
  match if depth == 0 { 0 } else { @rng.below(5) } {
    0 | 1 => "{@expression(1)} {Relation.all[@rng.below(6)].symbol} {@expression(1)}"
    2 => "not {@condition(depth - 1)}"
    3 => "{@condition(depth - 1)} {@pick(["and", "or"])} {@condition(depth - 1)}"
    else => "({@condition(depth - 1)} {@pick(["and", "or"])} {@condition(depth - 1)})"
  }
}

fn Writer.expression(edit self, depth: Int) -> Text {
  var text = @operand(depth)
  for _ in 0..@rng.below(3) {
    text.add(" {@operators[@rng.below(@operators.size)].symbol} {@operand(depth)}")
  }

  text
}

// Large values are rare, so that most rides get to their end.
fn Writer.operand(edit self, depth: Int) -> Text {
  if depth > 0 and @rng.chance(0.2) { return "{@pick(["", "-"])}({@expression(depth - 1)})" }
  if @rng.chance(0.02) { return "b" }
  if @rng.chance(0.02) { return "{edge_values[@rng.below(edge_values.size)]}" }
  @pick(["a", "u", "x", "brake", "-3", "1", "2", "5", "11"])
}
