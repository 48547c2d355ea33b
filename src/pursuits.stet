// Follows a row of faulty rides from the cycles of their faults, until their verdicts can't change.
import random { Rng }
import ./checkpoint { Checkpoints }
import ./fault { Fault, Kind }
import ./lane_interpreter { Rides }
import ./lanes { Lane, Mask, Row, each_lane, has, only, select }
import ./machine_code { CellId, Program }
import ./outcome { Outcome }
import ./trial { Bench, Build, Place, Site, Verdict, watchdog_factor }

// One build, and the healthy rides that its faulty ones are judged against.
pub data Course {
  bench: read Bench,
  build: Build,
  checkpoints: read Checkpoints,
  rides: read Rides,
}

pub type Pursuits {
  pub readonly strike_steps: Row = [0; lanes.count],
  // the ones that are running, which at first are the faults'
  pub readonly cycles: Row = [0; lanes.count],
  healthy_steps: Row = [0; lanes.count],
  kinds: [Kind; lanes.count] = [:skip; lanes.count],
  rngs: List<Rng>,                                         // ready to draw the faults
  places: [Place; lanes.count] = [:line(0); lanes.count],  // once the faults have struck
  ended: Mask = 0,
  stopped: Mask = 0,
  hung: Mask = 0,
  wrong: Mask = 0,
  released_brake: Mask = 0,
}

pub fn Pursuits.new() -> Pursuits { Pursuits { rngs: List.filled(lanes.count, random.new(0)) } }

// Starts again, with each lane's `trial.fault_stream`.
pub fn Pursuits.start(edit self, course: Course, streams: [(Kind, Rng)]) {
  require streams.size == lanes.count

  @healthy_steps = course.rides.steps(course.bench.controller.cycles, course.build)
  for lane, (kind, stream) in streams {
    var rng = copy stream
    @strike_steps[lane] = i32(rng.below(@healthy_steps[lane]))
    @kinds[lane] = kind
    @rngs[lane] = rng
  }

  @cycles = course.rides.cycles_at(course.build, @strike_steps)
  (@ended, @stopped, @hung, @wrong, @released_brake) = (0, 0, 0, 0, 0)
}

pub inline fn Pursuits.step_limit(self, lane: Lane) -> Int {
  watchdog_factor * Int(@healthy_steps[lane])
}

// Returns a lane's fault, given the address that it strikes at, and notes its place.
pub inline fn Pursuits.draw_fault(edit self, lane: Lane, program: Program, address: Int) -> Fault {
  var rng = copy @rngs[lane]
  glitch = fault.draw(@kinds[lane], program, program.code[address], edit rng)
  @places[lane] = trial.place_of(program, glitch, address)
  glitch
}

// Judges the outputs that have just reached these lanes' cars, and returns the lanes that have to
// go on. `steps` counts the `commit`.
pub inline fn Pursuits.end_cycle(
  edit self,
  course: Course,
  arrived: Mask,
  output: fn(Size, Lane) -> Int,
  word_in: fn(CellId, Lane) -> Int,
  steps: fn(Lane) -> Int,
) -> Mask {
  (controller, rides) = (course.bench.controller, course.rides)
  each_lane(arrived, lane => { @cycles[lane] += 1 })
  for index, variable in controller.outputs {
    differing =
      select(arrived, lane => output(index, lane) != rides.values(@cycles[lane], variable)[lane])
    @wrong |= differing
    if course.bench.brake == index {
      @released_brake |= select(differing, lane => output(index, lane) == 0)
    }
  }

  at_worst = if course.bench.brake is none { @wrong } else { @released_brake }
  open = select(arrived & ~at_worst, lane => @cycles[lane] < controller.cycles)
  rejoined = @rejoined(course, open, word_in)

  // The rest of a ride that has rejoined the healthy one takes the same steps, but may be too late.
  @hung |= select(rejoined, lane => {
    latest_end = steps(lane) + @healthy_steps[lane]
    limit = @step_limit(lane)
    latest_end > limit and latest_end - rides.steps(@cycles[lane], course.build)[lane] > limit
  })

  going_on = open & ~rejoined
  @ended |= arrived & ~going_on
  going_on
}

// Returns those of the lanes whose next cycle starts from all that the healthy one does.
inline fn Pursuits.rejoined(
  self,
  course: Course,
  open: Mask,
  word_in: fn(CellId, Lane) -> Int,
) -> Mask {
  checkpoints = course.checkpoints
  var same = open
  if checkpoints.program.layout.flow is some(cell) {
    same = select(same, lane => word_in(cell, lane) == checkpoints.program.cells[cell])
  }

  for holder in checkpoints.carried {
    same = select(same, lane => {
      value = course.rides.values(@cycles[lane], holder.variable)[lane]
      word_in(holder.cell, lane) == checkpoints.scale * value + holder.offset
    })
  }

  same
}

// The checker or a trap has stopped the car.
pub inline fn Pursuits.stop(edit self, lane: Lane) {
  @stopped |= only(lane)
  @ended |= only(lane)
}

// The watchdog has ended the ride.
pub fn Pursuits.hang(edit self, lane: Lane) {
  @hung |= only(lane)
  @ended |= only(lane)
}

pub inline fn Pursuits.verdict(self, lane: Lane) -> Verdict {
  if not has(@ended, lane) { panic("every trial is followed to its end") }
  Verdict {
    site: Site { kind: @kinds[lane], place: @places[lane] },
    outcome: outcome_of(has(@wrong, lane), has(@stopped, lane), has(@hung, lane)),
    released_brake: has(@released_brake, lane),
    healthy_steps: @healthy_steps[lane],
  }
}

// This looks the answer up, since branches on it would be hard to predict.
inline fn outcome_of(is_wrong: Bool, is_stopped: Bool, is_hung: Bool) -> Outcome {
  outcomes[4 * Int(is_wrong) + 2 * Int(is_stopped) + Int(is_hung)]
}

const outcomes: [Outcome; 8] = [
  :harmless,
  :hung,
  :detected,
  :detected,
  :wrong,
  :wrong,
  :wrong,
  :wrong,
]
