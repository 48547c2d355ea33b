// Runs one faulty ride on the ordinary processor, a cycle at a time, for what the lanes leave to
// it.
import ./checkpoint { Checkpoints }
import ./encoding { Value }
import ./fault
import ./lanes { Lane }
import ./machine_code { CellId }
import ./processor { Ending, Processor }
import ./pursuits { Course, Pursuits }
import ./runaway

// The processor stops after each cycle, and the readings are those of the one that's running.
pub type Solo { pub cpu: Processor, pub readonly readings: List<Value> }

pub fn Solo.new(checkpoints: Checkpoints) -> Solo {
  program = checkpoints.program
  Solo { cpu: Processor(program, 1), readings: List<Value>.filled(program.sensor_count, 0) }
}

// Returns what a scratch register holds at the start of a healthy cycle, by running the cycles
// before it, from the last to the first, until one of them writes to it or its word is known.
pub fn Solo.leftover(edit self, course: Course, lane: Lane, cycle: Int, cell: CellId) -> Int {
  program = course.checkpoints.program
  (known_at, known_word) = match course.rides {
    :drawn(_) => (0, program.cells[cell])
    :recorded(traces) =>
      traces[lane].snapshot(cycle, course.build, course.checkpoints.scratch, cell)
  }

  for earlier in reverse known_at..cycle {
    @restore(course, lane, earlier)
    if @cpu.run(program, @readings, Int.max_value()) != :finished {
      panic("a build disagrees with its audit")
    }

    if @cpu.cells[cell] != checkpoint.unknown { return @cpu.cells[cell] }
  }

  known_word
}

// Runs the rest of a trial, from a healthy state in its fault's cycle.
pub fn Solo.strike(edit self, course: Course, edit pursuits: Pursuits, lane: Lane) {
  program = course.checkpoints.program
  if @cpu.run(program, @readings, pursuits.strike_steps[lane]) is not none {
    panic("a build disagrees with its audit")
  }

  address = @cpu.address
  glitch = pursuits.draw_fault(lane, program, address)
  while course.checkpoints.exposed_unknown(glitch, address, cell => @cpu.cells[cell])
      is some(cell) {
    var other = Solo(course.checkpoints)
    @cpu.cells[cell] = other.leftover(course, lane, pursuits.cycles[lane], cell)
  }

  ending = fault.inject(glitch, edit @cpu, program, @readings)
  @follow(course, edit pursuits, lane, ending)
}

// `ending` is none if the cycle is still running.
pub fn Solo.follow(
  edit self,
  course: Course,
  edit pursuits: Pursuits,
  lane: Lane,
  take ending: Ending?,
) {
  loop {
    if ending is none {
      ending =
        runaway.run(edit @cpu, course.checkpoints.program, @readings, pursuits.step_limit(lane))
    }

    if ending is none { return pursuits.hang(lane) }
    if ending != :finished { return pursuits.stop(lane) }
    going_on = pursuits.end_cycle(
      course,
      lanes.only(lane),
      (index, _) => @cpu.released[index],
      (cell, _) => @cpu.cells[cell],
      _ => @cpu.steps,
    )
    if going_on == 0 { return }
    @start_cycle(course, lane, pursuits.cycles[lane])
    ending = none
  }
}

// Puts the registers in the state that they have at the start of a healthy cycle.
fn Solo.restore(edit self, course: Course, lane: Lane, cycle: Int) {
  checkpoints = course.checkpoints
  program = checkpoints.program
  if program.layout.flow is some(cell) { @cpu.cells[cell] = program.cells[cell] }
  for cell in checkpoints.scratch { @cpu.cells[cell] = checkpoint.unknown }
  for holder in checkpoints.holders {
    value = course.rides.value(cycle, holder.variable, lane)
    @cpu.cells[holder.cell] = checkpoints.scale * value + holder.offset
  }

  @cpu.address = 0
  @start_cycle(course, lane, cycle)
}

pub fn Solo.start_cycle(edit self, course: Course, lane: Lane, cycle: Int) {
  for index, sensor in course.bench.controller.sensors {
    @readings[index] = course.rides.value(cycle + 1, sensor.variable, lane)
  }

  @cpu.cycle = 0
  @cpu.released.clear()
}
