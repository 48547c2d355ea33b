import ./audit { findings_of }
import ./flowchart
import ./parser
import ./samples { edge_values }
import ./syntax { Operator, Relation }
import ./trial { Bench }

// Returns none unless both builds pass the audit.
fn code_for(bench: Bench) -> Code? {
  controller = bench.controller
  plain = try findings_of(controller, bench.plain)
  coded = try findings_of(controller, bench.coded)
  lane_code.compile(controller, flowchart.draw(controller.body), plain, coded)
}

// Expects the lanes to give up just if a ride has a mistake, and otherwise to have the
// interpreter's outputs and the builds' steps, in the first `compared` lanes.
fn expect_same_rides(source: Str, first_seed: Seed = 0, compared: Size = lanes.count) {
  bench = Bench(parser.parse(source))
  controller = bench.controller
  var seeds: [Seed; lanes.count] = [0; lanes.count]
  for lane in 0..lanes.count { seeds[lane] = first_seed + lane % compared }
  scenarios = seeds[..compared].filter_map(seed => bench.scenario(seed) catch _ { none })
  is_sound = scenarios.size == compared

  code = code_for(bench) else {
    expect not is_sound
    return
  }

  var rides = DrawnRides(controller, code)
  expect rides.run(controller, code, seeds) == is_sound
  if not is_sound { return }
  for lane, scenario in scenarios {
    for at, expected in scenario.expected {
      width = controller.outputs.size
      expect rides.values(at / width + 1, controller.outputs[at % width])[lane] == expected
    }

    for build in Build.all {
      expect rides.steps(controller.cycles, build)[lane]
        == trial.ride_without_faults(bench.program(build), scenario)
    }
  }
}

test "the samples' rides are the interpreter's" {
  expect_same_rides(each(samples.overspeed, samples.station, samples.boarding))
}

test "random controllers' rides are the interpreter's" {
  expect_same_rides(samples.random_source(each(0..200)), compared: 8)
}

test "each operator agrees with the interpreter on the edge values" {
  (symbol, a) = (each(Operator.all).symbol, each(edge_values))
  for b in edge_values {
    for right in ["b", "{b}"] {
      expect_same_rides(
        "cycles 1 var a = {a} var b = {b} output x = 0 x = a {symbol} {right}",
        compared: 1,
      )
    }
  }
}

test "division agrees with the interpreter" (a: i32, b: i32, seed: u16) {
  range = "{max(Int(a) - 99, i32.min_value())}..{a}"
  body = "x = a {each("/", "%")} {each("b", "{b}")}"
  expect_same_rides("cycles 1 sensor a in {range} var b = {b} output x = 0 {body}", seed)
}

test "division is exact on both sides of the largest small dividend" {
  (low, b) = (each(small - 64, small - 32, -small, -small - 32), each(3, 7, small - 1, small + 1))
  expect_same_rides("cycles 4 sensor a in {low}..{low + 63} var b = {b} output x = 0 x = a / b")
}

test "lanes part at each relation, and meet again after nested loops" {
  expect_same_rides("""
    cycles 3 sensor a in 0..4 sensor b in 0..4 var i = 0 var j = 0 output x = 0
    i = 0
    if a {each(Relation.all).symbol} b \{ x = x + 1 }
    while i < a \{ i = i + 1 j = 0 while j < b \{ j = j + 1 x = x + i * j } }
    """)
}

test "lanes skip a long branch that none of them takes" {
  long = "x = x + a ".repeat(100)
  expect_same_rides("cycles 9 sensor a in 0..99 output x = 0 if a == 0 \{ {long} } x = x % 50")
}

// Returns whether the lanes take a ride whose loops make this many passes in its one cycle, and
// expects the interpreter's output if so.
fn takes_passes(passes: Int, body: Str) -> Bool {
  bench = Bench(parser.parse("cycles 1 const passes = {passes} output n = 0 {body}"))
  controller = bench.controller
  code = code_for(bench) else panic("the builds are right")
  var rides = DrawnRides(controller, code)
  if not rides.run(controller, code, [0; lanes.count]) { return false }
  expect bench.scenario(0).expected == [rides.values(1, 0)[0]]
  true
}

test "the lanes hand over just before a cycle's passes could be a mistake" {
  set_time_limit(120s)
  body = each(
    "while n < passes \{ n = n + 1 }",
    "while n < passes \{ n = n + 1 while n % 2 == 1 and n < passes \{ n = n + 1 } }",
  )

  (passes, is_taken) = each((999_999, true), (1_000_000, false), (1_000_001, false))
  expect takes_passes(passes, body) == is_taken
}
