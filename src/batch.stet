// Runs the trials of a row of seeds together. They get the verdicts that `Bench.verdict` gives.
//
// The healthy rides are interpreted side by side, or traced beforehand if they come from a log. A
// build then only runs from the cycle of its fault until it stops or rejoins the healthy ride,
// since the audit vouches for all the other cycles.
import random { Rng }
import ./audit { Findings }
import ./checkpoint { Checkpoints }
import ./convoy { Convoy }
import ./fault { Kind }
import ./flowchart
import ./healthy { Healthy }
import ./lane_code { Code }
import ./lane_interpreter { DrawnRides }
import ./lane_machine_code
import ./lanes { Lane }
import ./machine_code { Program }
import ./pursuits { Course }
import ./seeds { Seed, Seeds }
import ./syntax { Controller }
import ./trace { Trace, Traces }
import ./trial { Bench, Build, Verdict }

// What all of a controller's batches have in common.
pub type Plan { source: Source, plain: BuildPlan, coded: BuildPlan }

// Where the healthy rides come from.
type Source = drawn(Code) | recorded(Traces)

type BuildPlan { checkpoints: Checkpoints, code: lane_machine_code.Code }

// Each core records this many rows at most, which is 16 MiB.
const max_recorded_rows = 1 << 16

// Returns none if the controller's trials have to be run one by one. With a log, the plan is only
// for these seeds, and it may fail with the BadRide of the lowest.
pub fn Plan.of(bench: Bench, seeds: Seeds) -> Plan? {
  // There's no other way to get a Plan, and no batch runs without one.
  claim if succeeds and result is not none {
    passes_audit(bench, :plain) and passes_audit(bench, :coded)
  }

  controller = bench.controller
  rows = (controller.cycles + 1) * lane_interpreter.stride_for(controller)
  if bench.selection is :drawn and rows > max_recorded_rows { return none }

  nodes = flowchart.draw(controller.body)
  plain_findings = try audit.check(controller, nodes, bench.plain)
  coded_findings = try audit.check(controller, nodes, bench.coded)
  plain = try BuildPlan.of(controller, bench.plain, plain_findings)
  coded = try BuildPlan.of(controller, bench.coded, coded_findings)
  source: Source = if bench.selection.recorded_rides() is some(rides) {
    scratch = [plain.checkpoints.scratch, coded.checkpoints.scratch]
    :recorded(try Traces.of(bench, rides, scratch, seeds))
  } else {
    :drawn(lane_code.compile(controller, nodes, plain_findings, coded_findings))
  }

  Plan { source, plain, coded }
}

fn passes_audit(bench: Bench, build: Build) -> Bool {
  nodes = flowchart.draw(bench.controller.body)
  audit.check(bench.controller, nodes, bench.program(build)) is not none
}

fn BuildPlan.of(controller: Controller, program: Program, findings: Findings) -> BuildPlan? {
  BuildPlan {
    checkpoints: try Checkpoints.of(program, findings),
    code: lane_machine_code.decode(program, controller.outputs.size),
  }
}

// This is used again for one row of seeds after another.
pub type Batch {
  rides: DrawnRides?,  // if they're drawn
  plain: Convoy,
  coded: Convoy,
  streams: List<(Kind, Rng)> = [],
}

pub fn Batch.new(bench: Bench, plan: Plan) -> Batch {
  Batch {
    rides: if plan.source is :drawn(code) { DrawnRides(bench.controller, code) } else { none },
    plain: Convoy(plan.plain.checkpoints, plan.plain.code),
    coded: Convoy(plan.coded.checkpoints, plan.coded.code),
  }
}

// Returns false if these seeds have to be run one by one, as when one of their rides has a mistake.
pub fn Batch.run(edit self, bench: Bench, plan: Plan, row: Seeds) -> Bool {
  require 1 <= row.count <= lanes.count

  // Spare lanes repeat the last seed's healthy ride, and have no faulty one.
  var seeds: [Seed; lanes.count] = [row.first; lanes.count]
  for lane in 0..lanes.count { seeds[lane] = row.at(min(lane, row.count - 1)) }
  var traces = List<read Trace>()
  rides: Healthy = match plan.source {
    :drawn(code) => {
      edit drawn = @rides else panic("a batch is made for its plan")
      if not drawn.run(bench.controller, code, seeds) { return false }
      :drawn(drawn)
    }
    :recorded(traced) => {
      for seed in seeds { traces.push(traced.of_seed(seed)) }
      :recorded(traces)
    }
  }

  @streams.clear()
  for seed in seeds { @streams.push(trial.fault_stream(seed)) }
  for build in Build.all {
    planned = if build is :plain { plan.plain } else { plan.coded }
    edit convoy = if build is :plain { @plain } else { @coded }
    course = Course { bench, build, checkpoints: planned.checkpoints, rides }
    convoy.pursuits.start(course, @streams)
    convoy.run(course, planned.code, lanes.all >> (lanes.count - row.count))
  }

  true
}

pub inline fn Batch.verdict(self, build: Build, lane: Lane) -> Verdict {
  convoy = if build is :plain { @plain } else { @coded }
  convoy.pursuits.verdict(lane)
}
