// Runs a batch's faulty rides side by side, each from the cycle of its own fault. This injects the
// faults, takes the steps that are too hard for the lanes, and hands the last few rides to a Solo.
import ./checker
import ./checkpoint
import ./encoding { flip_bit }
import ./fault
import ./lane_machine_code { Code }
import ./lane_processor { LaneProcessor, encode, fill }
import ./lanes { Lane, Mask, each_lane, only }
import ./machine_code { CellId, Instruction }
import ./pursuits { Course, Pursuits }
import ./solo { Solo }

// With fewer lanes than this, a pass through the code is quicker one ride at a time.
const min_lanes = 5

pub type Convoy {
  pub pursuits: Pursuits = Pursuits(),
  machine: LaneProcessor,
  solo: Solo,
  steps_to_spare: Int = 0,  // before the watchdog could end any lane's ride
}

pub fn Convoy.new(checkpoints: checkpoint.Checkpoints, code: Code) -> Convoy {
  Convoy { machine: LaneProcessor(code), solo: Solo(checkpoints) }
}

// Follows the pursuits in these lanes to their ends.
pub fn Convoy.run(edit self, course: Course, code: Code, used: Mask) {
  @restore(course, code)
  @start_cycle(course, code, used)
  var running = used
  while running.count_ones() >= min_lanes and @spend(code.operations.size) {
    @sweep(course, code)
    running = 0
    for mask in @machine.waiting { running |= mask }
  }

  for address in 0..code.operations.size {
    left_over = replace(edit @machine.waiting[address], 0)
    if left_over != 0 { @hand_over(course, code, left_over, address) }
  }
}

// Returns false if the lanes might reach the watchdog's limit in this many more steps.
fn Convoy.spend(edit self, steps: Int) -> Bool {
  @steps_to_spare -= steps
  @steps_to_spare > 0
}

// Gives each lane the registers that it has at the start of its fault's cycle.
fn Convoy.restore(edit self, course: Course, code: Code) {
  checkpoints = course.checkpoints
  edit rows = @machine.rows
  for row in 0..code.latches { rows[row] = [code.initial[row]; lanes.count] }
  (cycles, strike_steps) = (@pursuits.cycles, @pursuits.strike_steps)
  steps = course.rides.steps_in(cycles, course.build)
  var to_spare = 1 << 29  // This keeps `due` within its type.
  for lane in 0..lanes.count {
    @machine.due[lane] = strike_steps[lane] - steps[lane]
    to_spare = min(to_spare, @pursuits.step_limit(lane) - strike_steps[lane])
  }

  @steps_to_spare = to_spare
  for cell in checkpoints.scratch {
    rows[code.register_row(cell)] = [checkpoint.unknown; lanes.count]
  }

  for holder in checkpoints.holders {
    values = course.rides.values_in(cycles, holder.variable)
    encode(
      edit rows[code.register_row(holder.cell)],
      values,
      i32(checkpoints.scale),
      i32(holder.offset),
    )
  }

  // Only the plain build's latches keep their words.
  for index, variable in course.bench.controller.outputs {
    if course.build is :plain {
      rows[code.latches + index] = rows[code.register_row(checkpoints.holders[variable].cell)]
    }
  }

  @machine.unaimed = lanes.all
}

inline fn Convoy.start_cycle(edit self, course: Course, code: Code, starting: Mask) {
  wiring = course.checkpoints.program.wiring
  cycles = @pursuits.cycles
  for index, sensor in course.bench.controller.sensors {
    signature = if wiring is :coded(signatures, _, _) { signatures[index] } else { 0 }
    edit row = @machine.rows[code.readings + index]
    each_lane(starting, lane => {
      row[lane] = course.checkpoints.scale * course.rides.value(
        cycles[lane] + 1,
        sensor.variable,
        lane,
      ) + signature
    })
  }

  // These words fail their checks, as an empty latch does.
  if wiring is :coded(_, _, flow) {
    for row in code.latches..code.flow_latch { fill(edit @machine.rows[row], starting, 0) }
    fill(edit @machine.rows[code.flow_latch], starting, ~flow)
  }

  @machine.waiting[0] |= starting
}

fn Convoy.sweep(edit self, course: Course, code: Code) {
  @machine.address = 0
  loop {
    stop = @machine.sweep(code.operations)
    address = @machine.address
    match stop {
      :strike(struck) => each_lane(struck, lane => @strike(course, code, lane, address))
      :hard(hard) => each_lane(hard, lane => {
        @step(course, code, lane, address, course.checkpoints.program.code[address])
      })
      :jumped_back(looping) => {
        start = code.operations[address].target
        if looping.count_ones() >= min_lanes and @spend(address + 1 - start) {
          @machine.waiting[start] |= looping
          @machine.address = start
        } else {
          @hand_over(course, code, looping, start)
        }
      }
      :commit(arrived) => return @commit(course, code, arrived)
    }
  }
}

inline fn Convoy.word(self, code: Code, lane: Lane, cell: CellId) -> Int {
  match code.places[cell] {
    :row(row) => @machine.rows[row][lane]
    :constant(word) => word
  }
}

inline fn Convoy.steps(self, lane: Lane, address: Int) -> Int {
  @pursuits.strike_steps[lane] + address - @machine.due[lane]
}

// Has a lane go on from an address, once the sweep gets there.
inline fn Convoy.place(edit self, lane: Lane, address: Int, steps: Int) {
  if address >= @machine.waiting.size { return @pursuits.stop(lane) }
  @machine.waiting[address] |= only(lane)
  @machine.due[lane] = i32(@pursuits.strike_steps[lane] + address - steps)
}

inline fn Convoy.strike(edit self, course: Course, code: Code, lane: Lane, address: Int) {
  program = course.checkpoints.program
  next = program.code[address]
  steps = @pursuits.strike_steps[lane]
  glitch = @pursuits.draw_fault(lane, program, address)
  while course.checkpoints.exposed_unknown(glitch, address, cell => @word(code, lane, cell))
      is some(cell) {
    @machine.rows[code.register_row(cell)][lane] =
      @solo.leftover(course, lane, @pursuits.cycles[lane], cell)
  }

  match glitch {
    :flip_register(cell, bit) => {
      edit word = @machine.rows[code.register_row(cell)][lane]
      word = flip_bit(word, bit)
      @place(lane, address, steps)
    }
    :flip_address(bit) => @place(lane, flip_bit(address, bit), steps)
    :skip => @place(lane, address + 1, steps)
    :swap | :misread_left(_) | :misread_right(_) => if next.opcode is :commit {
      @place(lane, address, steps)
    } else {
      @step(course, code, lane, address, fault.garble(glitch, next))
    }
  }
}

// Has one lane take a step on the ordinary processor. The instruction isn't a `commit`.
fn Convoy.step(edit self, course: Course, code: Code, lane: Lane, address: Int, next: Instruction) {
  if next.opcode is :sense { @solo.start_cycle(course, lane, @pursuits.cycles[lane]) }
  (left, right) = (@word(code, lane, next.left), @word(code, lane, next.right))
  steps = @steps(lane, address)
  edit cpu = @solo.cpu
  (cpu.cells[next.left], cpu.cells[next.right], cpu.address) = (left, right, address)
  if cpu.execute(course.checkpoints.program, @solo.readings, next) is not none {
    return @pursuits.stop(lane)
  }

  row = code.operations[address].target
  match next.opcode {
    :send | :send_flow => @machine.rows[row][lane] = left
    else => if next.opcode.target is :register { @machine.rows[row][lane] = cpu.cells[next.target] }
  }

  @place(lane, cpu.address, steps + 1)
}

fn Convoy.commit(edit self, course: Course, code: Code, arrived: Mask) {
  var passed = arrived
  if course.checkpoints.program.wiring is :coded(_, signatures, flow) {
    each_lane(arrived, lane => {
      passed ^= u64(not @check(code, lane, signatures, flow)) << lane
    })
  }

  (rows, due, strike_steps) = (@machine.rows[..], @machine.due, @pursuits.strike_steps)
  length = code.operations.size
  going_on = @pursuits.end_cycle(
    course,
    passed,
    (index, lane) => rows[code.latches + index][lane],
    (cell, lane) => rows[code.register_row(cell)][lane],
    lane => strike_steps[lane] + length - due[lane],
  )

  each_lane(going_on, lane => { @machine.due[lane] -= i32(length) })
  @start_cycle(course, code, going_on)
}

// Leaves the values that reach the car in a lane's latches, or returns false if it's stopped.
inline fn Convoy.check(
  edit self,
  code: Code,
  lane: Lane,
  signatures: [encoding.Signature],
  flow: Int,
) -> Bool {
  edit cpu = @solo.cpu
  edit rows = @machine.rows
  for index in 0..signatures.size { cpu.latches[index] = rows[code.latches + index][lane] }
  cpu.released.clear()
  if not checker.release(
    cpu.latches,
    signatures,
    rows[code.flow_latch][lane],
    flow,
    edit cpu.released,
  ) {
    @pursuits.stop(lane)
    return false
  }

  for index, value in cpu.released { rows[code.latches + index][lane] = value }
  true
}

// Finishes these lanes' rides one at a time.
fn Convoy.hand_over(edit self, course: Course, code: Code, leaving: Mask, address: Int) {
  each_lane(leaving, lane => {
    @solo.start_cycle(course, lane, @pursuits.cycles[lane])
    steps = @steps(lane, address)
    rows = @machine.rows[..]
    edit cpu = @solo.cpu
    for row, register in course.checkpoints.program.registers {
      cpu.cells[register.cell] = rows[row][lane]
    }

    for index in 0..cpu.latches.size { cpu.latches[index] = rows[code.latches + index][lane] }
    (cpu.flow_latch, cpu.address, cpu.steps) = (rows[code.flow_latch][lane], address, steps)
    if lanes.has(@machine.unaimed, lane) {
      @solo.strike(course, edit @pursuits, lane)
    } else {
      @solo.follow(course, edit @pursuits, lane, none)
    }
  })
}
