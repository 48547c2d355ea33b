// Follows a faulty ride from the cycle of its fault, until its verdict can no longer change.
import random { Rng }
import ./checkpoint { Checkpoints }
import ./fault { Fault }
import ./lane_interpreter { Rides }
import ./lanes { Lane }
import ./machine_code { CellId, Program }
import ./outcome { Outcome }
import ./processor { Ending }
import ./trial { Bench, Build, Site, Verdict, watchdog_factor }

// One build, and the healthy rides that its faulty ones are judged against.
pub data Course {
  bench: read Bench,
  build: Build,
  checkpoints: read Checkpoints,
  rides: read Rides,
}

// The trial in one lane.
pub data Pursuit {
  lane: Lane,
  rng: Rng,  // ready to draw the fault
  strike_step: Int,
  healthy_steps: Int,
  cycle: Int,  // the one that's running, which at first is the fault's
  site: Site,  // Only its kind is known until the fault strikes.
  is_wrong: Bool = false,
  released_brake: Bool = false,
  outcome: Outcome? = none,
}

pub fn Pursuit.step_limit(self) -> Int { watchdog_factor * @healthy_steps }

// Returns the fault, given the address that it strikes at, and notes its site.
pub inline fn Pursuit.draw_fault(edit self, program: Program, address: Int) -> Fault {
  glitch = fault.draw(@site.kind, program, program.code[address], edit @rng)
  @site = trial.site_of(program, @site.kind, glitch, address)
  glitch
}

// Judges a cycle's outputs, which have reached the car after `steps` steps in all. Returns whether
// the ride has to go on.
pub inline fn Pursuit.end_cycle(
  edit self,
  course: Course,
  steps: Int,
  output: fn(Size) -> Int,
  word_in: fn(CellId) -> Int,
) -> Bool {
  controller = course.bench.controller
  @cycle += 1
  for index, variable in controller.outputs {
    value = output(index)
    differs = value != course.rides.values(@cycle, variable)[@lane]
    @is_wrong |= differs
    @released_brake |= differs & (value == 0) & (course.bench.brake == index)
  }

  can_get_worse = not @is_wrong or (course.bench.brake is not none and not @released_brake)
  if @cycle == controller.cycles or not can_get_worse {
    @end(:finished)
  } else if @has_rejoined(course, word_in) {
    steps_left = @healthy_steps - course.rides.steps(@cycle, course.build)[@lane]
    @end(if steps + steps_left <= @step_limit() { :finished } else { none })
  }

  @outcome is none
}

// If so, the rest of the ride is the healthy one.
inline fn Pursuit.has_rejoined(self, course: Course, word_in: fn(CellId) -> Int) -> Bool {
  checkpoints = course.checkpoints
  var is_same = true
  if checkpoints.program.layout.flow is some(cell) {
    is_same = word_in(cell) == checkpoints.program.cells[cell]
  }

  for holder in checkpoints.carried {
    value = course.rides.values(@cycle, holder.variable)[@lane]
    is_same &= word_in(holder.cell) == checkpoints.scale * value + holder.offset
  }

  is_same
}

// `ending` is none if the watchdog ended the ride.
pub fn Pursuit.end(edit self, ending: Ending?) {
  @outcome = if @is_wrong { :wrong } else { outcome.judge([], [], ending) }
}

pub fn Pursuit.verdict(self) -> Verdict {
  Verdict {
    site: @site,
    outcome: @outcome else panic("every trial is followed to its end"),
    released_brake: @released_brake,
    healthy_steps: @healthy_steps,
  }
}
