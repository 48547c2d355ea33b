import ./miscompiling { mutants }
import ./outcome { Outcome }
import ./parser
import ./processor { Processor }
import ./samples { every_seed, on_a_log }
import ./seeds { max_seed }

// Expects the verdicts of running each seed alone, and returns them.
fn expect_same_verdicts(
  source: Str,
  first_seed: Seed,
  batches: Size,
  count: Size = lanes.count,
) -> List<Verdict> {
  bench = Bench(parser.parse(source))
  plan = Plan.of(bench, every_seed) else panic("the controller passes its audit")
  expect_same_under(bench, plan, first_seed, batches, count)
}

fn expect_same_under(
  bench: Bench,
  plan: Plan,
  first_seed: Seed,
  batches: Size,
  count: Size = lanes.count,
) -> List<Verdict> {
  var batch = Batch(bench, plan), verdicts = List<Verdict>()
  for start in first_seed..first_seed + batches * count by count {
    expect batch.run(bench, plan, Seeds { first: start, count })
    for lane in 0..count {
      scenario = bench.scenario(start + lane)
      for build in Build.all {
        verdict = bench.verdict(build, scenario)
        expect (start + lane, build, batch.verdict(build, lane)) == (start + lane, build, verdict)
        verdicts.push(verdict)
      }
    }
  }

  verdicts
}

fn expect_same_on(bench: Bench, first_seed: Seed, batches: Size) -> List<Verdict> {
  plan = Plan.of(bench, Seeds { first: first_seed, count: max_seed })
    else panic("the controller passes its audit")
  expect_same_under(bench, plan, first_seed, batches)
}

// Ordinary batches.

test "the samples' verdicts are those of their seeds run alone" (seed: u32) {
  _ = expect_same_verdicts(each(samples.overspeed, samples.station, samples.boarding), seed, 1)
}

test "random controllers' verdicts are those of their seeds run alone" {
  source = samples.random_source(each(0..150))
  bench = Bench(parser.parse(source))
  is_sound = lanes.count.all_below(
    seed => {
      _ = bench.scenario(seed)
      true
    } catch _ {
      false
    }
  )
  if is_sound {
    _ = expect_same_verdicts(source, 0, 1)
  } else if Plan.of(bench, every_seed) is some(plan) {
    var batch = Batch(bench, plan)
    expect not batch.run(bench, plan, Seeds { first: 0, count: lanes.count })
  }
}

test "on a log, the samples' verdicts are those of their seeds run alone" (seed: u32) {
  // Some of these rides are shorter than the controller's `cycles`, and some are longer.
  source = each(samples.overspeed, samples.station, samples.boarding)
  _ = expect_same_on(on_a_log(source, [1, 70, 2, 33, 5]), seed, 1)
}

test "on a log, random controllers' verdicts are those of their seeds run alone" {
  bench = on_a_log(samples.random_source(each(0..150)), [1, 9, 2])
  plan = Plan.of(bench, every_seed) catch bad {
    expect bench.scenario(bad.seed) fails trial.BadRide { .. }
    return
  }

  if plan is some(planned) { _ = expect_same_under(bench, planned, 0, 1) }
}

test "a batch needn't be full" {
  _ = expect_same_verdicts(samples.station, (1 << 56) - 200, 2, each(1, 2, 63))
}

// Faults that read what an earlier cycle left in a scratch register.

test "a fault can expose scratch from many cycles before" {
  rare = "if s == 0 \{ x = (s + 1) * (s + 2) - 1 }"
  _ = expect_same_verdicts("cycles 30 sensor s in 0..9 output brake = 1 output x = 1 {rare}", 0, 20)
}

test "a fault can expose scratch in a loop that too few rides take for the lanes" {
  rare = "if s == 1 \{ x = (s + 1) * (s + 2) } n = 0 while s == 0 and n < 9 \{ n = n + 1 }"
  _ = expect_same_verdicts("cycles 9 sensor s in 0..99 var n = 0 output x = 1 {rare}", 0, 40)
}

test "on a log, a fault can expose scratch from either side of a snapshot" {
  rare = "if s == 0 \{ n = n + 1 x = (n + 1) * (n + 2) - 1 }"
  source = "cycles 1 sensor s in 0..{each(3, 40)} var n = 0 output brake = 1 output x = 1 {rare}"
  _ = expect_same_on(on_a_log(source, [31, 32, 33, 64, 65, 150]), 0, 20)
}

// Hangs.

test "a ride can hang in a loop" {
  countdown = "cycles 3 var n = 0 output x = 0 n = 1 while n > 0 \{ n = n - 1 }"
  expect expect_same_verdicts(countdown, 0, 150).any(verdict => verdict.outcome is :hung)
}

test "on a log, each ride has its own limit for hanging" {
  declarations = "cycles 2 var n = 0 var m = {each(20, 38, 90)} output x = 0"
  bench = on_a_log("{declarations} n = 1 while n > 0 \{ n = n - 1 }", [1, 2, 3, 8])
  expect expect_same_on(bench, 0, 20).any(verdict => verdict.outcome is :hung)
}

// Reading m for n makes this ride end `late_by` steps after the watchdog's limit. No variable that
// the controller reads is carried on, so a ride has rejoined the healthy one once a cycle ends.
fn near_the_watchdog(late_by: Int) -> Text {
  (m, padding) = if late_by == 0 { (37, 1) } else { (48, 4) }
  body = "n = 1 while n > 0 \{ n = n - 1 n = n }" + " x = 0".repeat(padding)
  "cycles 2 var n = 0 var m = {m} output x = 0 {body}"
}

// Returns a seed whose fault is in this cycle, and whose plain build would then end with the right
// outputs, exactly `late_by` steps after the limit.
fn close_call(bench: Bench, cycle: Int, late_by: Int) -> Seed {
  for seed in 0..5000 {
    result = bench.run(:plain, bench.scenario(seed)).0
    end = 10 * result.healthy_steps + late_by
    var cpu = Processor(bench.plain, bench.controller.cycles)
    ending = cpu.run(bench.plain, [], result.strike.step)
      else fault.inject(result.fault, edit cpu, bench.plain, [])
      else cpu.run(bench.plain, [], end)
    is_right = ending == :finished and cpu.released == [0, 0]
    if is_right and cpu.steps == end and result.strike.cycle == cycle { return seed }
  }

  panic("some seed reads m for n")
}

// Runs copies of one seed's plain trial in the first `count` lanes.
fn pursue_copies(bench: Bench, seed: Seed, count: Size) -> pursuits.Pursuits {
  plan = Plan.of(bench, every_seed) else panic("the controller passes its audit")
  var batch = Batch(bench, plan)
  expect batch.run(bench, plan, Seeds { first: seed, count: 1 })
  course = Course {
    bench,
    build: :plain,
    checkpoints: plan.plain.checkpoints,
    rides: :drawn(batch.rides else panic("there's no log")),
  }

  batch.plain.pursuits.start(course, batch.streams)
  batch.plain.run(course, plan.plain.code, lanes.all >> (lanes.count - count))
  batch.plain.pursuits
}

// Fewer than five rides are run one at a time, and more are handed over as the limit nears.
const convoy_sizes: List<Size> = [1, 4, 5, 64]

test "a ride can hang after it has rejoined the healthy one" {
  (late_by, expected) = each((0, Outcome.harmless), (1, Outcome.hung))
  bench = Bench(parser.parse(near_the_watchdog(late_by)))
  seed = close_call(bench, 0, late_by)
  expect bench.verdict(:plain, bench.scenario(seed)).outcome == expected

  count = each(convoy_sizes)
  pursued = pursue_copies(bench, seed, count)
  for lane in 0..count {
    expect pursued.verdict(lane).outcome == expected
    expect pursued.cycles[lane] == 1  // It ended its fault's cycle, and not the next.
  }
}

test "a ride may end on the watchdog's last step, and no later" {
  (late_by, expected) = each((0, Outcome.harmless), (1, Outcome.hung))
  bench = Bench(parser.parse(near_the_watchdog(late_by)))
  seed = close_call(bench, 1, late_by)
  expect bench.verdict(:plain, bench.scenario(seed)).outcome == expected

  count = each(convoy_sizes)
  pursued = pursue_copies(bench, seed, count)
  for lane in 0..count { expect pursued.verdict(lane).outcome == expected }
}

test "whole batches near the watchdog's limit have the verdicts of their seeds run alone" {
  declarations = "cycles 2 var n = 0 var m = {each(35..40)} output x = 0"
  _ = expect_same_verdicts("{declarations} n = 1 while n > 0 \{ n = n - 1 }", 0, 20)
}

// What's too large for the fast way.

test "a very long ride has no plan" {
  expect Plan.of(Bench(parser.parse("cycles 1000000 output x = 0")), every_seed) is none
}

test "a controller with more scratch registers than a mask has bits has no plan" {
  nested = "(x + 1) + (".repeat(70) + "1" + ")".repeat(70)
  expect Plan.of(Bench(parser.parse("cycles 1 output x = 0 x = {nested}")), every_seed) is none
}

test "the last scratch register that fits in the mask is followed" {
  (depth, fits) = each((64, true), (65, false))
  nested = "(x + 1) - (".repeat(depth) + "1" + ")".repeat(depth)
  source = "cycles 3 output x = 0 x = {nested}"
  bench = Bench(parser.parse(source))
  expect (Plan.of(bench, every_seed) is not none) == fits
  if fits { _ = expect_same_verdicts(source, 0, 20) }
}

test "a log's rides get a plan, however long they are and whatever `cycles` says" {
  (cycles, length) = each((1_000_000, 3), (1, 30_000))
  bench = on_a_log("cycles {cycles} output x = 0 x = 1 - x", [length, 2])
  plan = Plan.of(bench, every_seed) else panic("the controller passes its audit")
  _ = expect_same_under(bench, plan, 0, 1, 8)
}

test "a log gets no plan if there's no room for the traces of the rides that are taken" {
  variables = List.filled_by(2000, index => "var v{index} = 0").join(" ")
  source = "cycles 1 {variables} output x = 0"
  bench = on_a_log(source, [2, 70_000])
  expect Plan.of(bench, Seeds { first: 1, count: 1 }) is not none
    and Plan.of(bench, Seeds { first: 1, count: 2 }) is none

  on_short_ride = on_a_log(source, [2, 70_000], only: "r1")
  expect Plan.of(on_short_ride, Seeds { first: 1, count: 1000, step: 2 }) is not none
}

test "the lanes give up on an endless loop" {
  set_time_limit(120s)
  bench = Bench(parser.parse("cycles 1 output x = 0 while x == 0 \{ }"))
  plan = Plan.of(bench, every_seed) else panic("the controller passes its audit")
  var batch = Batch(bench, plan)
  expect not batch.run(bench, plan, Seeds { first: 0, count: 1 })
}

// Miscompiled builds.

// A build can be right without a fault, and still break something that the lanes take for granted.
test "a miscompiled build that gets a plan has the verdicts of its seeds run alone" {
  body = each(
    "x = s * x % 7",
    "if s == 1 \{ x = s } else \{ x = 2 }",
    "x = 0 while x < s \{ x = x + 1 }",
    "if 1 > 2 \{ x = s }",
    "if 1 > 2 \{ x = 1 x = -1 x = x * 7 }",
  )
  var bench = Bench(parser.parse("cycles 3 sensor s in 0..2 output x = 3 {body}"))
  build = each(Build.all)
  for mutant in mutants(bench.program(build)) {
    if build is :plain { bench.plain = mutant } else { bench.coded = mutant }
    if Plan.of(bench, every_seed) is some(plan) { _ = expect_same_under(bench, plan, 0, 1) }
  }
}

test "a build that reads a missing sensor gets no plan, even if only a fault can lead there" {
  var bench = Bench(parser.parse("cycles 3 sensor s in 0..2 output x = 3 if 1 > 2 \{ x = 1 }"))
  address = bench.plain.code.find_where(each => each.opcode is :move) else panic("x is assigned")
  bench.plain.code[address].opcode = :sense
  expect Plan.of(bench, every_seed) is none
}
