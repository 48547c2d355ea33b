import runtime
import sim
import tasks
import ./audit { findings_of }
import ./drawn_ride
import ./fault { Kind }
import ./outcome { Outcome }
import ./parser
import ./ride_log
import ./samples { every_seed, on_a_log }
import ./seeds { Seed, SeedStep }
import ./syntax { Cycles }

// No ride runs this expression, which is too long for the audit.
const unauditable = "if n > 0 \{ n = n{" % 7".repeat(2000)} }"

// Expects the summary to be what running each seed alone gives.
fn expect_same_as_replays(bench: Bench, first_seed: Seed, count: Size, step: SeedStep = 1) {
  whole = run(bench, Seeds { first: first_seed, count, step }, count)
  for build in Build.all {
    summary = if build is :plain { whole.plain } else { whole.coded }
    replays =
      List.filled_by(count, index => bench.run(build, bench.scenario(first_seed + index * step)).0)
    expect summary.total.brake_releases == replays.count(each => each.brake_release is not none)
    expect summary.healthy_steps == replays.sum(each => each.healthy_steps)
    for outcome in Outcome.all {
      expect summary.total.count(outcome) == replays.count(each => each.outcome == outcome)
      for kind in Kind.all {
        expect summary.by_kind[Int(kind)].count(outcome)
          == replays.count(each => each.kind == kind and each.outcome == outcome)
      }
    }

    expect summary.escapes.values().flat_map(each => each.releasing + each.others).sorted()
      == replays.filter(each => each.outcome is :wrong).map(each => each.seed)

    rides = bench.selection.log_size() else continue
    for ride in 0..rides {
      own = replays.filter(each => each.seed % rides == (ride + 1) % rides)
      counts = summary.of_ride(ride)
      expect counts.brake_releases == own.count(each => each.brake_release is not none)
      for outcome in Outcome.all {
        expect counts.count(outcome) == own.count(each => each.outcome == outcome)
      }
    }
  }
}

// What a campaign counts.

test "a campaign counts what replaying each seed gives" {
  expect_same_as_replays(Bench(parser.parse(samples.boarding)), 1000, 300)
}

test "a campaign whose seeds have to be run one by one counts what their replays give" {
  unaudited =
    Bench(parser.parse("cycles 12 var n = 0 output brake = 1 brake = 5 * n {unauditable}"))
  expect Plan.of(unaudited, every_seed) is none
  expect_same_as_replays(unaudited, 0, 200)

  // One of these seeds has to draw a reading again.
  redrawn = "cycles 12 sensor s in 0..5000 output brake = 1 brake = s % 2"
  expect_same_as_replays(Bench(parser.parse(redrawn)), 28_740_371_084_739_700, 200)
}

test "a campaign on a log counts what replays give, with more rides than seeds or fewer" {
  lengths = List<Cycles>.filled_by(each(1, 3, 64, 100, 400), index => 1 + index * 7 % 30)
  expect_same_as_replays(on_a_log(samples.overspeed, lengths), each(0, (1 << 56) - 299), 300)
}

test "a campaign whose seeds are some way apart counts what their replays give, in either way" {
  (count, is_planned) = each((7, false), (300, true))

  // These keep to one ride, take three, and take all six from the last to the first.
  step = each(6, 4, 5)
  first = each(0, 3, (1 << 56) - (count - 1) * step)
  only: Text? = if step == 6 { "r{ride_log.turn_of(first, 6) + 1}" } else { none }
  bench = on_a_log(samples.overspeed, [9, 30, 7, 12, 41, 8], only)
  expect is_worth_planning(bench, Seeds { first, count, step }) == is_planned
  expect_same_as_replays(bench, first, count, step)
}

test "a campaign with a limit keeps each site's lowest seeds" {
  bench = Bench(parser.parse("cycles 2 sensor s in 0..1 output brake = 1 brake = s"))
  (all, few) = (
    run(bench, Seeds { first: 7, count: 900 }, 900).plain,
    run(bench, Seeds { first: 7, count: 900 }, 3).plain,
  )
  expect few.escapes.keys() == all.escapes.keys()
  for site, escapes in all.escapes {
    kept = few.escapes.get(site) else panic("both have the same sites")
    expect kept.count == escapes.releasing.size + escapes.others.size
    expect kept.brake_releases == escapes.releasing.size
    expect kept.releasing[..] == escapes.releasing.sorted().first_items(3)
    expect kept.others[..] == escapes.others.sorted().first_items(3)
  }

  expect all.escapes.values().map(each => (each.releasing + each.others).min() else 0).is_sorted()
}

test "no seed is lost or repeated at the end of a part" {
  bench = Bench(parser.parse("cycles 1 output brake = 0 brake = 1"))
  expect_same_as_replays(bench, 5, each(1, 2, 3, 4, 3 * max_part_size))
}

// The controller's own mistakes.

test "a campaign stops at the first ride on which the controller itself fails" {
  bench = Bench(parser.parse("cycles 1 sensor s in 0..50 output x = 0 x = 1 / s"))
  var first_bad: Seed = 0
  while drawn_ride.readings(bench.controller, first_bad) != [0] { first_bad += 1 }
  _ = run(bench, Seeds { first: 0, count: 1000 }, 3) catch bad {
    expect bad.seed == first_bad
    return
  }

  panic("the campaign should have failed")
}

test "a campaign on a log names the lowest seed whose ride has a mistake, in either way" {
  // The audit can't follow the second of these.
  body = each("x = 1 / s", "x = 1 / s {unauditable}")
  controller = parser.parse("cycles 1 sensor s in 0..9 var n = 0 output x = 0 {body}")
  rows = List.filled_by(3000, index => "{index + 1},{Int(index + 1 != 40 and index + 1 != 2500)}")
  log = ride_log.parse(controller, "log.csv", "ride,s\n{rows.join("\n")}")
  bench = Bench(controller, :whole_log(log))
  expect is_worth_planning(bench, Seeds { first: 41, count: 2459 })
  expect run(bench, Seeds { first: 41, count: 2459 }, 3).plain.total.trials == 2459
  expect run(bench, Seeds { first: 41, count: 2460 }, 3) fails BadRide { seed: 2500, .. }
  expect run(bench, Seeds { first: 41, count: 9000 }, 3) fails BadRide { seed: 2500, .. }
  expect run(bench, Seeds { first: 2501, count: 9000 }, 3) fails BadRide { seed: 3040, .. }
}

// Which way a campaign takes.

fn takes_the_fast_way(bench: Bench, trials: Size) -> Bool {
  plan = Plan.of(bench, every_seed) else return false
  var batch = Batch(bench, plan)
  is_worth_planning(bench, Seeds { first: 0, count: trials })
    and batch.run(bench, plan, Seeds { first: 0, count: trials })
}

// Expects a campaign of 8 seeds to go the given way, and to count what their replays give.
fn expect_way(source: Str, is_fast: Bool) {
  bench = Bench(parser.parse(source))
  expect takes_the_fast_way(bench, 8) == is_fast
  expect_same_as_replays(bench, 0, 8)
}

test "seeds that keep to one ride are planned by that ride's length" {
  long = on_a_log(samples.overspeed, [1, 1, 250], only: "r3")
  short = on_a_log(samples.overspeed, [1, 1, 250], only: "r2")
  expect is_worth_planning(long, Seeds { first: 3, count: 8, step: 3 })
  expect not is_worth_planning(short, Seeds { first: 2, count: 1000, step: 3 })
}

// With two variables a frame has four rows, and there's one more frame than there are cycles.
test "a campaign is right on both sides of the limit on recorded rows" {
  (cycles, is_fast) = each((16_383, true), (16_384, false))
  expect_way("cycles {cycles} sensor s in 0..9 output brake = 1 brake = (brake + s) % 3", is_fast)
}

test "a campaign is right on both sides of the limit on an expression's length" {
  (terms, is_fast) = each((650, true), (700, false))
  sum = List.filled_by(terms, index => "s / {index + 2}").join(" + ")
  expect_way("cycles 250 sensor s in 0..99 output x = 1 if s == 99 \{ x = {sum} }", is_fast)
}

test "an expression that takes off a large offset goes the fast way" {
  (range, value) = each(
    ("8388608..8500000", "(s - 8388608) * 1000 / 16384"),
    ("90000..110000", "(s - 100000) * (s - 100000) / 1000"),
    ("1700000000..1700086400", "(s - 1700000000) * 10"),
    ("1024..3072", "(s - 2048) * (s - 2048) * (s - 2048)"),
  )

  expect_way("cycles 250 sensor s in {range} output x = 0 x = {value}", true)
}

// The lanes allow for 2^30 steps, as if each cycle and each pass ran the whole controller.
test "a campaign is right on both sides of the limit on steps" {
  (cycles, passes, is_fast) = each(
    (250, sweeps_allowed() - 250, true),
    (250, sweeps_allowed() - 249, false),
    (sweeps_allowed(), 0, true),
    (sweeps_allowed() + 1, 0, false),
  )

  expect_way(long_but_quick(cycles, passes), is_fast)
}

fn long_but_quick(cycles: Int, passes: Int) -> Text {
  unused = "if n < 0 \{ {"n = n / 3 ".repeat(3000)} }"
  "cycles {cycles} output n = 0 while n < {passes} \{ n = n + 1 } {unused}"
}

fn sweeps_allowed() -> Int {
  bench = Bench(parser.parse(long_but_quick(1, 1)))
  found = findings_of(bench.controller, bench.coded) else panic("the build is right")
  longest_tests = found.test_steps.values().sum(steps => steps.max() else 0)
  (1 << 30) / (found.fixed_steps + found.assignment_steps.values().sum() + longest_tests)
}

// The checks at run time.

// Returns the message, if the work panics.
fn panic_in(work: fn() -> Campaign fails BadRide) -> Text? {
  sim.allow_panics(1)
  _ = tasks.isolated(() => work()) catch tasks.StopReport(_) {
    return runtime.last_stop()?.message else panic("a stop has a message")
  }

  none
}

fn braking_above(limit: Int, applied: Int = 1) -> Bench {
  body = "if s > {limit} \{ brake = {applied} } else \{ brake = 0 }"
  Bench(parser.parse("cycles 40 sensor s in 0..999 output brake = 1 {body}"))
}

// What a faulty compiler might do.
type Slip = wrong_value | wrong_limit | extra_output | no_sensors

fn miscompiled(build: Build, slip: Slip) -> Bench {
  var bench = braking_above(600)
  edit program = if build is :plain { bench.plain } else { bench.coded }
  match slip {
    :wrong_value => program = braking_above(600, applied: 2).program(build)
    :wrong_limit => program = braking_above(601).program(build)
    :extra_output => program.wiring = match program.wiring {
      :plain(outputs) => :plain(outputs + [0])
      :coded(sensors, outputs, flow) => :coded(sensors, outputs + [7], flow)
    }
    :no_sensors => program.sensor_count = 0
  }

  bench
}

// Returns whether the campaign panics because a build is wrong. It mustn't for any other reason.
fn is_refused(bench: Bench, first_seed: Seed, trials: Size) -> Bool {
  message =
    panic_in(() => run(bench, Seeds { first: first_seed, count: trials }, 3)) else return false
  expect message == "a build disagrees with the interpreter, without any fault"
  true
}

test "a campaign refuses a miscompiled build, whether or not it's large enough to be planned" {
  (trials, is_planned) = each((7, false), (200, true))
  sound = braking_above(600)
  expect is_worth_planning(sound, Seeds { first: 0, count: trials }) == is_planned
    and Plan.of(sound, every_seed) is not none
  expect not is_refused(sound, 0, trials)
  expect is_refused(miscompiled(each(Build.all), each(Slip.all)), 0, trials)
}

test "a campaign on a log refuses a miscompiled build" {
  var bench = miscompiled(each(Build.all), each(Slip.all))
  rows = "0\n601\n999\n".repeat(10)
  bench.selection = :whole_log(ride_log.parse(bench.controller, "log.csv", "s\n{rows}"))
  expect is_refused(bench, 0, each(7, 200))
}

test "a build that fails its audit is counted only on the rides that it gets right" {
  bench = miscompiled(each(Build.all), :wrong_limit)
  var first_seed: Seed = 0, right = 0
  while right < 64 or not drawn_ride.readings(bench.controller, first_seed + right).has(601) {
    is_wrong = drawn_ride.readings(bench.controller, first_seed + right).has(601)
    (first_seed, right) = if is_wrong {
      (first_seed + right + 1, 0)
    } else {
      (first_seed, right + 1)
    }
  }

  expect is_worth_planning(bench, Seeds { first: first_seed, count: right })
  expect not is_refused(bench, first_seed, right)
  expect is_refused(bench, first_seed, right + 1)
}

// Returns the message if these seeds panic under a plan that was made for another bench.
fn panic_under(plan: Plan, bench: Bench, first: Seed, count: Size, step: SeedStep = 1) -> Text? {
  panic_in(() => run_part(bench, plan, Seeds { first, count, step }, 3))
}

test "a spot check stops a fast way that has gone wrong, on one seed in 8,192" {
  plan = Plan.of(braking_above(100), every_seed) else panic("the controller passes its audit")
  (seed, before) = (each(8191, 16_383), each(0, 1, 63, 64))
  expect panic_under(plan, braking_above(100), seed - before, before + 1) is none
  expect panic_under(plan, braking_above(900), seed - 64, 64) is none
  expect panic_under(plan, braking_above(900), seed - before, before + 1)
    == "the fast way disagrees with replay"
}

test "one seed in 8,192 is spot-checked, even if the seeds are some way apart" {
  plan = Plan.of(braking_above(100), every_seed) else panic("the controller passes its audit")

  // No multiple of 100 is the last of 8,192 seeds in a row, and all of the others are.
  (step, offset) = each((100, 0), (8192, 8191))
  checked = 8191 * step + offset
  expect panic_under(plan, braking_above(900), checked - 64 * step, 64, step) is none
  expect panic_under(plan, braking_above(900), checked - 64 * step, 65, step)
    == "the fast way disagrees with replay"
}
