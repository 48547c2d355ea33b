// A trial is one ride of one build, with one fault. Its seed decides all of that.
import random { Rng }
import ./coded
import ./drawn_ride
import ./encoding { Value }
import ./fault { Fault, Kind }
import ./interpreter
import ./machine_code { CellId, Program }
import ./outcome { Outcome }
import ./plain
import ./processor { Ending, Processor }
import ./ride_log
import ./seeds { Seed }
import ./selection { Selection }
import ./syntax { Controller, Cycles }

// A ride has hung once it has taken this many times as many steps as it does without the fault.
pub const watchdog_factor = 10

pub type Build = plain | coded

pub data Bench {
  controller: Controller,
  plain: Program,
  coded: Program,
  brake: Size?,  // which output is the brake
  selection: Selection,
}

pub fn Bench.new(controller: Controller, take selection: Selection = :drawn) -> Bench {
  claim if result.brake is some(index) {
    controller.variables[controller.outputs[index]].name == "brake"
  } else {
    every each in controller.outputs { controller.variables[each].name != "brake" }
  }

  Bench {
    controller,
    plain: plain.compile(controller),
    coded: coded.compile(controller),
    brake: controller.outputs.find_where(each => controller.variables[each].name == "brake"),
    selection,
  }
}

pub fn Bench.program(self, build: Build) -> read Program {
  if build is :plain { @plain } else { @coded }
}

// Returns the length of a seed's ride, and its readings.
pub fn Bench.ride_of(self, seed: Seed) -> (Cycles, List<Value>) {
  some(log) =
    @selection.log() else return (@controller.cycles, drawn_ride.readings(@controller, seed))
  recorded = log.ride_of(seed)
  (recorded.cycles, recorded.readings)
}

// What both builds' trials of a seed have in common.
pub data Scenario { seed: Seed, cycles: Cycles, readings: List<Value>, expected: List<Value> }

// The controller makes a mistake of its own on this seed's ride, so there's no right answer.
pub data BadRide { seed: Seed, mistake: interpreter.Mistake }

pub fn Bench.scenario(self, seed: Seed) -> Scenario {
  // Trials are judged against the whole of the interpreter's ride, on their own readings.
  claim if succeeds {
    interpreter.run(@controller, result.cycles, result.readings)
      == interpreter.Run { outputs: result.expected, mistake: none }
  }

  // Those are the recorded ride's whose turn it is, or else the ones that the seed draws.
  claim if succeeds {
    result.seed == seed
      and if @selection.log() is some(log) {
        every index, recorded in log.rides {
          if ride_log.is_turn_of(seed, index, log.rides.size) {
            result.cycles == recorded.cycles and result.readings == recorded.readings
          }
        }
      } else {
        result.cycles == @controller.cycles
          and result.readings == drawn_ride.readings(@controller, seed)
      }
  }

  (cycles, readings) = @ride_of(seed)
  reference = interpreter.run(@controller, cycles, readings)
  if reference.mistake is some(mistake) { fail BadRide { seed, mistake } }
  Scenario { seed, cycles, readings, expected: reference.outputs }
}

// When and where a fault struck. Steps and cycles count from 0.
pub data Strike { step: Int, cycle: Int, address: Int }

pub data Trial {
  seed: Seed,
  kind: Kind,
  fault: Fault,
  strike: Strike,
  healthy_steps: Int,  // the ride's length without the fault
  ending: Ending?,     // none if it hung
  outcome: Outcome,
  brake_release: Size?,  // the first cycle in which the brake was wrongly released
}

// Returns a seed's kind of fault, and the generator that goes on to draw its step and then the
// fault. Both builds start from the same stream, so a seed gives them the same kind.
pub inline fn fault_stream(seed: Seed) -> (Kind, Rng) {
  var rng = random.stream(seed, 1)
  kind = Kind.all[rng.below(Kind.all.size)]
  (kind, rng)
}

// Returns the trial, and the outputs that reached the car.
pub fn Bench.run(self, build: Build, scenario: Scenario) -> (Trial, List<Int>) {
  claim result.0.healthy_steps == ride_without_faults(@program(build), scenario)
  claim result.0.outcome == outcome.judge(scenario.expected, result.1, result.0.ending)
  claim (result.0.brake_release is not none) == @releases_brake(scenario, result.1)
  claim if result.0.brake_release is not none { result.0.outcome is :wrong }

  program = @program(build)
  healthy_steps = ride_without_faults(program, scenario)
  (kind, stream) = fault_stream(scenario.seed)
  var cpu = Processor(program, scenario.cycles), rng = copy stream
  if cpu.run(program, scenario.readings, rng.below(healthy_steps)) is not none {
    panic("a fault strikes before the ride ends")
  }

  strike = Strike { step: cpu.steps, cycle: cpu.cycle, address: cpu.address }
  glitch = fault.draw(kind, program, program.code[cpu.address], edit rng)
  ending = fault.inject(glitch, edit cpu, program, scenario.readings)
    else cpu.run(program, scenario.readings, watchdog_factor * healthy_steps)
  trial = Trial {
    seed: scenario.seed,
    kind,
    fault: glitch,
    strike,
    healthy_steps,
    ending,
    outcome: outcome.judge(scenario.expected, cpu.released, ending),
    brake_release: @brake_release(scenario, cpu.released),
  }

  (trial, take cpu.released)
}

// A kind of fault, and the register or the source line that it struck.
pub data Site { kind: Kind, place: Place }
pub type Place = register(CellId) | line(Int)

pub inline fn place_of(program: Program, glitch: Fault, address: Int) -> Place {
  if glitch is :flip_register(cell, _) {
    :register(cell)
  } else {
    :line(program.origins[address].line)
  }
}

// All that a campaign needs to know about a trial.
pub type Verdict {
  pub readonly site: Site,
  pub readonly outcome: Outcome,
  pub readonly released_brake: Bool,
  pub readonly healthy_steps: Int,
}
  // A brake release is also counted as silently wrong.
  claim not @released_brake or @outcome is :wrong

pub inline fn Verdict.new(
  site: Site,
  outcome: Outcome,
  released_brake: Bool,
  healthy_steps: Int,
) -> Verdict {
  proved require not released_brake or outcome is :wrong

  Verdict { site, outcome, released_brake, healthy_steps }
}

pub fn Bench.verdict(self, build: Build, scenario: Scenario) -> Verdict {
  // It's the trial that `replay` explains.
  claim result.outcome == @run(build, scenario).0.outcome
  claim result.released_brake == @releases_brake(scenario, @run(build, scenario).1)

  result = @run(build, scenario).0
  place = place_of(@program(build), result.fault, result.strike.address)
  Verdict(
    site: Site { kind: result.kind, place },
    outcome: result.outcome,
    released_brake: result.brake_release is not none,
    healthy_steps: result.healthy_steps,
  )
}

// Returns the number of steps. No trial counts unless its build is right without the fault.
pub fn ride_without_faults(program: Program, scenario: Scenario) -> Int {
  var cpu = Processor(program, scenario.cycles)
  ending = cpu.run(program, scenario.readings, Int.max_value())
  if outcome.judge(scenario.expected, cpu.released, ending) is not :harmless {
    panic("a build disagrees with the interpreter, without any fault")
  }

  cpu.steps
}

spec fn Bench.releases_brake(self, scenario: Scenario, released: [Int]) -> Bool {
  width = @controller.outputs.size
  @brake is some(brake) and brake < width and any cycle in 0..released.size / width {
    outcome.releases_brake_in(scenario.expected, released, width, brake, cycle)
  }
}

fn Bench.brake_release(self, scenario: Scenario, released: [Int]) -> Size? {
  outcome.first_brake_release(scenario.expected, released, @controller.outputs.size, try @brake)
}
