// Follows a row of faulty rides from the cycles of their faults, until their verdicts can't change.
import random { Rng }
import ./checkpoint { Checkpoints, Holder }
import ./fault { Fault, Kind }
import ./healthy { Healthy }
import ./lanes { Lane, Mask, Row, each_lane, has, only, select }
import ./machine_code { CellId, Program }
import ./outcome { Outcome }
import ./trial { Bench, Build, Place, Site, Verdict, watchdog_factor }

// One build, and the healthy rides that its faulty ones are judged against.
pub data Course { bench: read Bench, build: Build, checkpoints: read Checkpoints, rides: Healthy }

// What the healthy ride sent to the car as its nth cycle ended.
spec fn Course.expected(self, index: Size, n: Int, lane: Lane) -> Int {
  @rides.value(n, @bench.controller.outputs[index], lane)
}

spec fn Course.releases_brake(self, n: Int, lane: Lane, output: fn(Size, Lane) -> Int) -> Bool {
  @bench.brake is some(index)
    and index < @bench.controller.outputs.size
    and outcome.is_brake_release(@expected(index, n, lane), output(index, lane))
}

// Whether a ride's registers hold all that the healthy one carries on from its nth cycle.
spec fn Course.is_rejoined(self, n: Int, lane: Lane, word_in: fn(CellId, Lane) -> Int) -> Bool {
  program = @checkpoints.program
  if program.layout.flow is some(cell) and program.cells.get(cell) != word_in(cell, lane) {
    return false
  }

  every holder in @checkpoints.carried { @is_healthy(holder, n, lane, word_in) }
}

spec fn Course.is_healthy(
  self,
  holder: Holder,
  n: Int,
  lane: Lane,
  word_in: fn(CellId, Lane) -> Int,
) -> Bool {
  value = @rides.value(n, holder.variable, lane)
  word_in(holder.cell, lane) == @checkpoints.scale * value + holder.offset
}

pub type Pursuits {
  pub readonly strike_steps: Row = [0; lanes.count],
  // the ones that are running, which at first are the faults'
  pub readonly cycles: Row = [0; lanes.count],
  healthy_steps: Row = [0; lanes.count],
  kinds: [Kind; lanes.count] = [:skip; lanes.count],
  rngs: List<Rng>,                                         // ready to draw the faults
  places: [Place; lanes.count] = [:line(0); lanes.count],  // once the faults have struck
  ended: Mask = 0,
  stopped: Mask = 0,
  hung: Mask = 0,
  wrong: Mask = 0,
  released_brake: Mask = 0,
}
  // A brake release is also counted as silently wrong.
  claim every lane in 0..lanes.count { has(@wrong, lane) or not has(@released_brake, lane) }

  // Neither is ever excused by what happens later.
  claim every method except [start] {
    every lane in 0..lanes.count {
      (has(@wrong, lane) or not has(old @wrong, lane))
        and (has(@released_brake, lane) or not has(old @released_brake, lane))
    }
  }

  // And only an output can bring either about.
  claim every pub method except [start, end_cycle] {
    @wrong == old @wrong and @released_brake == old @released_brake and @cycles == old @cycles
  }

pub fn Pursuits.new() -> Pursuits { Pursuits { rngs: List.filled(lanes.count, random.new(0)) } }

// Starts again, with each lane's `trial.fault_stream`.
pub fn Pursuits.start(edit self, course: Course, streams: [(Kind, Rng)]) {
  require streams.size == lanes.count
  claim @ended == 0 and @stopped == 0 and @hung == 0 and @wrong == 0 and @released_brake == 0

  @healthy_steps = course.rides.all_steps(course.build)
  for lane, (kind, stream) in streams {
    var rng = copy stream
    @strike_steps[lane] = i32(rng.below(@healthy_steps[lane]))
    @kinds[lane] = kind
    @rngs[lane] = rng
  }

  @cycles = course.rides.cycles_at(course.build, @strike_steps)
  (@ended, @stopped, @hung, @wrong, @released_brake) = (0, 0, 0, 0, 0)
}

pub inline fn Pursuits.step_limit(self, lane: Lane) -> Int {
  watchdog_factor * Int(@healthy_steps[lane])
}

// Returns a lane's fault, given the address that it strikes at, and notes its place.
pub inline fn Pursuits.draw_fault(edit self, lane: Lane, program: Program, address: Int) -> Fault {
  var rng = copy @rngs[lane]
  glitch = fault.draw(@kinds[lane], program, program.code[address], edit rng)
  @places[lane] = trial.place_of(program, glitch, address)
  glitch
}

// Judges the outputs that have just reached these lanes' cars, and returns the lanes that have to
// go on. `steps` counts the `commit`.
pub inline fn Pursuits.end_cycle(
  edit self,
  course: Course,
  arrived: Mask,
  output: fn(Size, Lane) -> Int,
  word_in: fn(CellId, Lane) -> Int,
  steps: fn(Lane) -> Int,
) -> Mask {
  claim every lane in 0..lanes.count {
    @cycles[lane] == (old @cycles)[lane] + Int(has(arrived, lane))
  }

  // Any wrong output is noted, and nothing else is.
  claim every lane in 0..lanes.count {
    has(@wrong, lane)
      == (has(old @wrong, lane)
        or (has(arrived, lane) and any index in 0..course.bench.controller.outputs.size {
          output(index, lane) != course.expected(index, @cycles[lane], lane)
        }))
  }

  // The same goes for a release of the brake.
  claim every lane in 0..lanes.count {
    has(@released_brake, lane)
      == (has(old @released_brake, lane)
        or (has(arrived, lane) and course.releases_brake(@cycles[lane], lane, output)))
  }

  // A ride is only cut short once it has rejoined the healthy one, or can't get any worse.
  claim every lane in 0..lanes.count {
    has(result, lane)
      == (has(arrived, lane)
        and @is_open(course, lane)
        and not course.is_rejoined(@cycles[lane], lane, word_in))
  }

  claim @ended == old @ended | (arrived & ~result) and @stopped == old @stopped

  // One that has rejoined hangs just if the healthy ride's other steps take it past the limit.
  claim every lane in 0..lanes.count {
    has(@hung, lane)
      == (has(old @hung, lane)
        or (has(arrived, lane)
          and @is_open(course, lane)
          and not has(result, lane)
          and steps(lane) + @steps_left(course, lane) > watchdog_factor * @healthy_steps[lane]))
  }

  rides = course.rides
  lanes.count_up(edit @cycles, arrived)
  @judge_outputs(course, arrived, output)

  at_worst = if course.bench.brake is none { @wrong } else { @released_brake }
  open = select(arrived & ~at_worst, lane => @cycles[lane] < rides.cycles(lane))
  rejoined = @rejoined(course, open, word_in)

  // The rest of a ride that has rejoined the healthy one takes the same steps, but may be too late.
  @hung |= select(rejoined, lane => {
    latest_end = steps(lane) + @healthy_steps[lane]
    limit = @step_limit(lane)
    latest_end > limit and latest_end - rides.steps(@cycles[lane], course.build, lane) > limit
  })

  going_on = open & ~rejoined
  @ended |= arrived & ~going_on
  going_on
}

// Whether more cycles could change a lane's verdict.
spec fn Pursuits.is_open(self, course: Course, lane: Lane) -> Bool {
  is_at_worst = has(@wrong, lane) and (course.bench.brake is none or has(@released_brake, lane))
  not is_at_worst and @cycles[lane] < course.rides.cycles(lane)
}

spec fn Pursuits.steps_left(self, course: Course, lane: Lane) -> Int {
  @healthy_steps[lane] - max(course.rides.steps(@cycles[lane], course.build, lane), 0)
}

inline fn Pursuits.judge_outputs(
  edit self,
  course: Course,
  arrived: Mask,
  output: fn(Size, Lane) -> Int,
) {
  claim every lane in 0..lanes.count {
    has(@wrong, lane)
      == (has(old @wrong, lane)
        or (has(arrived, lane) and any index in 0..course.bench.controller.outputs.size {
          output(index, lane) != course.expected(index, @cycles[lane], lane)
        }))
  }

  claim every lane in 0..lanes.count {
    has(@released_brake, lane)
      == (has(old @released_brake, lane)
        or (has(arrived, lane) and course.releases_brake(@cycles[lane], lane, output)))
  }

  rides = course.rides
  for index, variable in course.bench.controller.outputs {
    invariant every lane in 0..lanes.count {
      has(@wrong, lane)
        == (has(old @wrong, lane)
          or (has(arrived, lane) and any earlier in 0..index {
            output(earlier, lane) != course.expected(earlier, @cycles[lane], lane)
          }))
    }

    invariant every lane in 0..lanes.count {
      has(@released_brake, lane)
        == (has(old @released_brake, lane)
          or (has(arrived, lane)
            and (course.bench.brake else index) < index
            and course.releases_brake(@cycles[lane], lane, output)))
    }

    differing =
      select(arrived, lane => output(index, lane) != rides.value(@cycles[lane], variable, lane))
    @wrong |= differing
    if course.bench.brake == index {
      @released_brake |= select(differing, lane => output(index, lane) == 0)
    }
  }
}

// Returns those of the lanes whose next cycle starts from all that the healthy one does.
inline fn Pursuits.rejoined(
  self,
  course: Course,
  open: Mask,
  word_in: fn(CellId, Lane) -> Int,
) -> Mask {
  claim every lane in 0..lanes.count {
    has(result, lane) == (has(open, lane) and course.is_rejoined(@cycles[lane], lane, word_in))
  }

  checkpoints = course.checkpoints
  var same = open
  if checkpoints.program.layout.flow is some(cell) {
    same = select(same, lane => word_in(cell, lane) == checkpoints.program.cells[cell])
  }

  spec same_flow = same
  for at, holder in checkpoints.carried {
    invariant every lane in 0..lanes.count {
      has(same, lane)
        == (has(same_flow, lane) and every earlier in 0..at {
          course.is_healthy(checkpoints.carried[earlier], @cycles[lane], lane, word_in)
        })
    }

    same = select(same, lane => {
      value = course.rides.value(@cycles[lane], holder.variable, lane)
      word_in(holder.cell, lane) == checkpoints.scale * value + holder.offset
    })
  }

  same
}

// The checker or a trap has stopped the car.
pub inline fn Pursuits.stop(edit self, lane: Lane) {
  claim @stopped == old @stopped | only(lane) and @hung == old @hung

  @stopped |= only(lane)
  @ended |= only(lane)
}

// The watchdog has ended the ride.
pub fn Pursuits.hang(edit self, lane: Lane) {
  claim @hung == old @hung | only(lane) and @stopped == old @stopped

  @hung |= only(lane)
  @ended |= only(lane)
}

pub inline fn Pursuits.verdict(self, lane: Lane) -> Verdict {
  // This is README.md's table.
  claim (result.outcome is :wrong) == has(@wrong, lane)
  claim if not has(@wrong, lane) {
    (result.outcome is :detected) == has(@stopped, lane)
      and (result.outcome is :hung) == (has(@hung, lane) and not has(@stopped, lane))
  }

  claim result.released_brake == has(@released_brake, lane)

  if not has(@ended, lane) { panic("every trial is followed to its end") }
  Verdict(
    site: Site { kind: @kinds[lane], place: @places[lane] },
    outcome: outcome_of(has(@wrong, lane), has(@stopped, lane), has(@hung, lane)),
    released_brake: has(@released_brake, lane),
    healthy_steps: @healthy_steps[lane],
  )
}

// This looks the answer up, since branches on it would be hard to predict.
inline fn outcome_of(is_wrong: Bool, is_stopped: Bool, is_hung: Bool) -> Outcome {
  outcomes[4 * Int(is_wrong) + 2 * Int(is_stopped) + Int(is_hung)]
}

const outcomes: [Outcome; 8] = [
  :harmless,
  :hung,
  :detected,
  :detected,
  :wrong,
  :wrong,
  :wrong,
  :wrong,
]
