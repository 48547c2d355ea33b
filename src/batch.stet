// Runs the trials of a row of seeds together. They get the verdicts that `Bench.verdict` gives.
//
// The healthy rides are interpreted side by side. A build then only runs from the cycle of its
// fault until it stops or rejoins the healthy ride, since the audit vouches for all the other
// cycles.
import ./audit
import ./checkpoint { Checkpoints }
import ./flowchart
import ./lane_code { Code }
import ./lane_interpreter { Rides }
import ./lanes { Lane }
import ./pursuit { Course, Pursuit }
import ./ride { Seed }
import ./solo { Solo }
import ./trial { Bench, Build, Site, Verdict }

// What all of a controller's batches have in common.
pub type Plan { code: Code, plain: Checkpoints, coded: Checkpoints }

// Each core records this many rows at most, which is 4 MiB.
const max_recorded_rows = 1 << 14

// Returns none if the controller's trials have to be run one by one.
pub fn Plan.of(bench: Bench) -> Plan? {
  controller = bench.controller
  if (controller.cycles + 1) * lane_interpreter.stride_for(controller) > max_recorded_rows {
    return none
  }

  nodes = flowchart.draw(controller.body)
  plain = try audit.check(controller, nodes, bench.plain)
  coded = try audit.check(controller, nodes, bench.coded)
  Plan {
    code: lane_code.compile(controller, nodes, plain, coded),
    plain: try Checkpoints.of(bench.plain, plain),
    coded: try Checkpoints.of(bench.coded, coded),
  }
}

// This is used again for one row of seeds after another.
pub type Batch { rides: Rides, plain: Runner, coded: Runner }

type Runner { solo: Solo, pursuits: List<Pursuit> = [] }

pub fn Batch.new(bench: Bench, plan: Plan) -> Batch {
  Batch {
    rides: Rides(bench.controller, plan.code),
    plain: Runner { solo: Solo(plan.plain) },
    coded: Runner { solo: Solo(plan.coded) },
  }
}

// Returns false if these seeds have to be run one by one, as when one of their rides has a mistake.
pub fn Batch.run(edit self, bench: Bench, plan: Plan, first_seed: Seed, count: Size) -> Bool {
  require 1 <= count <= lanes.count

  // Spare lanes repeat the last seed.
  var seeds: [Seed; lanes.count] = [first_seed; lanes.count]
  for lane in 0..lanes.count { seeds[lane] = first_seed + min(lane, count - 1) }
  if not @rides.run(bench.controller, plan.code, seeds) { return false }
  @plain.run(Course { bench, build: :plain, checkpoints: plan.plain, rides: @rides }, seeds)
  @coded.run(Course { bench, build: :coded, checkpoints: plan.coded, rides: @rides }, seeds)
  true
}

pub fn Batch.verdict(self, build: Build, lane: Lane) -> Verdict {
  runner = if build is :plain { @plain } else { @coded }
  runner.pursuits[lane].verdict()
}

fn Runner.run(edit self, course: Course, seeds: [Seed; lanes.count]) {
  @aim(course, seeds)
  for edit each in @pursuits { @solo.run(course, edit each, 0) }
}

// Chooses each trial's kind of fault, and finds the cycle that it strikes in.
fn Runner.aim(edit self, course: Course, seeds: [Seed; lanes.count]) {
  var strike_steps = [i32(0); lanes.count]
  @pursuits.clear()
  for lane, seed in seeds {
    healthy_steps = course.rides.steps(course.bench.controller.cycles, course.build)[lane]
    (kind, strike_step, rng) = trial.aim(seed, healthy_steps)
    strike_steps[lane] = i32(strike_step)
    site = Site { kind, place: :line(0) }
    @pursuits.push(Pursuit { lane, rng, strike_step, healthy_steps, cycle: 0, site })
  }

  for lane, cycle in course.rides.cycles_at(course.build, strike_steps) {
    @pursuits[lane].cycle = cycle
  }
}
