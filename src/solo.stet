// Runs one faulty ride on the ordinary processor, a cycle at a time, from a checkpoint.
import ./checkpoint { Checkpoints }
import ./encoding { Value }
import ./fault
import ./lanes { Lane }
import ./processor { Ending, Processor }
import ./pursuit { Course, Pursuit }
import ./trial

// The readings are those of the cycle that's running.
pub type Solo { pub cpu: Processor, pub readonly readings: List<Value> }

pub fn Solo.new(checkpoints: Checkpoints) -> Solo {
  program = checkpoints.program
  Solo { cpu: Processor(program), readings: List<Value>.filled(program.sensor_count, 0) }
}

// Runs a whole trial, from `lead` cycles before its fault's, or from earlier if it has to.
pub fn Solo.run(edit self, course: Course, edit pursuit: Pursuit, lead: Size) {
  program = course.checkpoints.program
  first = max(pursuit.cycle - lead, 0)
  @restore(course, pursuit.lane, first)
  for cycle in first..pursuit.cycle {
    @start_cycle(course, pursuit.lane, cycle)
    if @cpu.run(program, @readings, pursuit.strike_step) != :finished {
      panic("a build disagrees with its audit")
    }
  }

  @start_cycle(course, pursuit.lane, pursuit.cycle)
  @strike(course, edit pursuit, lead)
}

// Runs the rest of a trial, from a healthy state in its fault's cycle. That state was reached from
// `lead` cycles before.
pub fn Solo.strike(edit self, course: Course, edit pursuit: Pursuit, lead: Size) {
  program = course.checkpoints.program
  if @cpu.run(program, @readings, pursuit.strike_step) is not none {
    panic("a build disagrees with its audit")
  }

  var rng = copy pursuit.rng
  address = @cpu.address
  glitch = fault.draw(pursuit.site.kind, program, program.code[address], edit rng)
  if lead < pursuit.cycle
      and course.checkpoints.exposes_unknown(glitch, address, cell => @cpu.cells[cell]) {
    return @run(course, edit pursuit, 2 * lead + 1)
  }

  pursuit.site = trial.site_of(program, pursuit.site.kind, glitch, address)
  ending = fault.inject(glitch, edit @cpu, program, @readings)
  @follow(course, edit pursuit, ending)
}

// `ending` is none if the cycle is still running.
pub fn Solo.follow(edit self, course: Course, edit pursuit: Pursuit, take ending: Ending?) {
  loop {
    if ending is none {
      ending = @cpu.run(course.checkpoints.program, @readings, pursuit.step_limit())
    }

    if ending is not some(:finished) { return pursuit.end(ending) }
    if not pursuit.end_cycle(
      course,
      @cpu.steps,
      index => @cpu.released[index],
      cell => @cpu.cells[cell],
    ) {
      return
    }

    @start_cycle(course, pursuit.lane, pursuit.cycle)
    ending = none
  }
}

// Puts the processor in the state that it has after this many healthy cycles.
fn Solo.restore(edit self, course: Course, lane: Lane, cycles: Int) {
  checkpoints = course.checkpoints
  program = checkpoints.program
  for register in program.registers { @cpu.cells[register.cell] = program.cells[register.cell] }
  if cycles > 0 {
    for cell in checkpoints.scratch { @cpu.cells[cell] = checkpoint.unknown }
  }

  for holder in checkpoints.holders {
    value = course.rides.values(cycles, holder.variable)[lane]
    @cpu.cells[holder.cell] = checkpoints.scale * value + holder.offset
  }

  // Only the plain build's latches keep their words.
  for index, variable in course.bench.controller.outputs {
    @cpu.latches[index] = if course.build is :plain {
      course.rides.values(cycles, variable)[lane]
    } else {
      0
    }
  }

  @cpu.flow_latch = none
  @cpu.address = 0
  @cpu.steps = course.rides.steps(cycles, course.build)[lane]
}

pub fn Solo.start_cycle(edit self, course: Course, lane: Lane, cycle: Int) {
  for index, sensor in course.bench.controller.sensors {
    @readings[index] = course.rides.values(cycle + 1, sensor.variable)[lane]
  }

  @cpu.cycle = 0
  @cpu.released.clear()
}
