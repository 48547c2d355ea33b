import ./parser
import ./samples

fn trials_of(source: Str, build: Build, count: Size) -> List<Trial> {
  bench = Bench(parser.parse(source))
  List.filled_by(count, seed => bench.run(build, bench.scenario(seed)).0)
}

test "a seed always gives the same trial" (seed: Seed, build: Build) {
  (first, second) = (Bench(parser.parse(samples.station)), Bench(parser.parse(samples.station)))
  expect first.run(build, first.scenario(seed)) == second.run(build, second.scenario(seed))
}

test "every outcome happens, and only a silently wrong trial releases the brake" {
  trials = trials_of(samples.boarding, :plain, 600)
  for expected in Outcome.all { expect trials.any(each => each.outcome == expected) }
  expect trials.any(each => each.brake_release is not none)
  expect trials.all(each => each.brake_release is none or each.outcome is :wrong)
}

test "every kind of fault can strike at every step" {
  trials = trials_of("cycles 2 output x = 0 x = 1", :plain, 500)
  expect Set.of(trials.map(each => (each.kind, each.strike.step))).size == 5 * 6
}

test "a mistake of the controller's own isn't a trial" {
  bench = Bench(parser.parse("cycles 1 output x = 0 x = 1 / x"))
  expect bench.scenario(4) fails BadRide { seed: 4, .. }
}

test "faults in random controllers never crash the simulator" {
  for seed in 0..200 {
    bench = Bench(parser.parse(samples.random_source(seed)))
    scenario = bench.scenario(seed) catch BadRide(_) { continue }
    for build in Build.all {
      (result, released) = bench.run(build, scenario)
      is_prefix = released == scenario.expected[..released.size].map(value => Int(value))
      expect (result.outcome is :wrong) == not is_prefix
    }
  }
}

test "a ride lasts as long as its scenario says, whatever the controller's `cycles`" {
  bench = Bench(parser.parse("cycles 3 output x = 0 x = x + 1"))
  (cycles, build) = (each(1, 5), each(Build.all))
  expected = interpreter.run(bench.controller, cycles, []).outputs
  expect expected == List.filled_by(cycles, cycle => cycle + 1)

  steps =
    ride_without_faults(bench.program(build), Scenario { seed: 0, cycles, readings: [], expected })
  expect 3 * steps == cycles * ride_without_faults(bench.program(build), bench.scenario(0))
}

test "a recorded ride with a seed's own readings is the same trial, whatever `cycles` says" {
  lengths = List<Cycles>.filled_by(30, index => 1 + index * 7 % 100)
  recorded = samples.on_a_log(each(samples.overspeed, samples.station, samples.boarding), lengths)
  for index, cycles in lengths {
    drawn = Bench(Controller { ..recorded.controller, cycles })
    for build in Build.all {
      expect recorded.run(build, recorded.scenario(index + 1))
        == drawn.run(build, drawn.scenario(index + 1))
    }
  }
}
