// Runs each of a log's rides once without faults, so that all the seeds that take it can share
// that.
import parallel
import ./encoding { Value }
import ./interpreter
import ./lanes
import ./machine_code { CellId }
import ./processor { Processor }
import ./ride_log { RecordedRide, turn_of }
import ./seeds { Seed, Seeds }
import ./syntax { Controller, Cycles }
import ./trial { BadRide, Bench, Build }

// A campaign keeps this many values at most, which is 1 GiB.
const max_traced_values = 1 << 27

// A real ride may not take a branch for thousands of cycles, and so leave a scratch register alone.
// A snapshot of them every so many cycles ends the search for what one holds.
const snapshot_interval = 32

// Frame n is the state after n cycles.
pub type Trace {
  pub readonly cycles: Cycles,
  width: Size,
  values: List<Value>,  // each frame's variables
  builds: List<BuildTrace>,
}

type BuildTrace {
  steps: List<i32> = [0],     // for each frame
  snapshots: List<Int> = [],  // the words in each snapshot's scratch registers
}

pub inline fn Trace.value(self, frame: Int, variable: Size) -> i32 {
  i32(@values[frame * @width + variable])
}

pub inline fn Trace.steps(self, frame: Int, build: Build) -> i32 {
  @builds[Int(build)].steps[frame]
}

// Returns the cycle in which a build takes the given step.
pub fn Trace.cycle_at(self, build: Build, step: Int) -> Int {
  @builds[Int(build)].steps.partition_point(taken => taken <= step) - 1
}

// Returns the last frame, up to this one, that has a snapshot, and a scratch register's word there.
pub fn Trace.snapshot(
  self,
  frame: Int,
  build: Build,
  scratch: [CellId],
  cell: CellId,
) -> (Int, Int) {
  number = frame / snapshot_interval
  index = scratch.find(cell) else panic("only a scratch register is unknown")
  (number * snapshot_interval, @builds[Int(build)].snapshots[number * scratch.size + index])
}

// The rides that a row of seeds takes, in the order that it first takes them.
pub type Traces { seeds: Seeds, in_turn: List<Trace> }

// Returns none if the rides are too large for the lanes, and otherwise fails with the BadRide of
// the lowest seed, if there is one. Both builds have to have passed the audit. `rides` are the
// bench's selected ones, which the seeds take in turn, and `scratch` has each build's scratch
// registers.
pub fn Traces.of(
  bench: Bench,
  rides: [RecordedRide],
  scratch: [List<CellId>],
  seeds: Seeds,
) -> Traces? {
  count = min(seeds.count, rides.size)
  var frames = 0
  for index in 0..count {
    frames += rides[turn_of(seeds.at(index), rides.size)].cycles + 1
  }

  if frames > max_traced_values / (bench.controller.variables.size + Build.all.size) { return none }

  // The interpreter only reports outputs, so this makes an output of every variable.
  outputs = List<Size>.filled_by(bench.controller.variables.size, variable => variable)
  watched = Controller { ..bench.controller, outputs }
  traces = parallel.filled_by(count, index => Trace.of(bench, scratch, watched, seeds.at(index)))
  var in_turn = List<Trace>()
  for each in take traces { in_turn.push(try each) }
  Traces { seeds, in_turn }
}

pub fn Traces.of_seed(self, seed: Seed) -> read Trace {
  @in_turn[(seed - @seeds.first) / @seeds.step % @in_turn.size]
}

fn Trace.of(bench: Bench, scratch: [List<CellId>], watched: Controller, seed: Seed) -> Trace? {
  (cycles, readings) = bench.ride_of(seed)
  reference = interpreter.run(watched, cycles, readings)
  if reference.mistake is some(mistake) { fail BadRide { seed, mistake } }

  values = watched.variables.map(variable => variable.initial) + reference.outputs
  var traced = Trace { cycles, width: watched.variables.size, values, builds: [] }
  for build in Build.all {
    counted = try traced.run_build(bench, build, scratch[Int(build)], readings)
    traced.builds.push(counted)
  }

  traced
}

// Returns none if the ride takes too many steps.
fn Trace.run_build(
  self,
  bench: Bench,
  build: Build,
  scratch: [CellId],
  readings: [Value],
) -> BuildTrace? {
  program = bench.program(build)
  var cpu = Processor(program, 1), found = BuildTrace {}
  for cycle in 0..@cycles {
    if cycle % snapshot_interval == 0 {
      for cell in scratch { found.snapshots.push(cpu.cells[cell]) }
    }

    cpu.cycle = 0
    cpu.released.clear()
    ending = try cpu.run(program, readings[cycle * program.sensor_count..], lanes.max_steps)
    var is_right = ending is :finished
    for index, variable in bench.controller.outputs {
      is_right = is_right and cpu.released[index] == @value(cycle + 1, variable)
    }

    if not is_right { panic("a build disagrees with its audit") }
    found.steps.push(i32(cpu.steps))
  }

  found
}
