// Runs a batch's faulty rides side by side, each from the cycle of its own fault. This injects the
// faults, takes the steps that are too hard for the lanes, and hands the last few rides to a Solo.
import ./checker
import ./checkpoint
import ./encoding { flip_bit }
import ./fault
import ./lane_machine_code { Code }
import ./lane_processor { LaneProcessor, Mask, each_lane }
import ./lanes { Lane }
import ./machine_code { CellId, Instruction }
import ./processor { Processor }
import ./pursuit { Course, Pursuit }
import ./solo { Solo }

// With fewer lanes than this, a pass through the code is quicker one ride at a time.
const min_lanes = 5

pub type Convoy {
  pub pursuits: List<Pursuit> = [],  // one for each lane
  machine: LaneProcessor,
  solo: Solo,
  steps_to_spare: Int = 0,  // before the watchdog could end any lane's ride
}

pub fn Convoy.new(checkpoints: checkpoint.Checkpoints, code: Code) -> Convoy {
  Convoy { machine: LaneProcessor(code), solo: Solo(checkpoints) }
}

// Follows each of the pursuits to its end.
pub fn Convoy.run(edit self, course: Course, code: Code) {
  @restore(course, code)
  var running = u64.max_value()
  while running.count_ones() >= min_lanes and @spend(code.operations.size) {
    @sweep(course, code)
    running = 0
    for mask in @machine.waiting { running |= mask }
  }

  for address in 0..code.operations.size {
    left_over = replace(edit @machine.waiting[address], 0)
    if left_over != 0 { @hand_over(course, code, left_over, address) }
  }
}

// Returns false if the lanes might reach the watchdog's limit in this many more steps.
fn Convoy.spend(edit self, steps: Int) -> Bool {
  @steps_to_spare -= steps
  @steps_to_spare > 0
}

// Puts each lane at the start of its fault's cycle.
fn Convoy.restore(edit self, course: Course, code: Code) {
  checkpoints = course.checkpoints
  edit rows = @machine.rows
  for row in 0..code.latches { rows[row] = [code.initial[row]; lanes.count] }
  var cycles = [0; lanes.count]
  @steps_to_spare = 1 << 29  // This keeps `due` within its type.
  for lane, each in @pursuits {
    cycles[lane] = each.cycle
    @machine.due[lane] = i32(each.strike_step - course.rides.steps(each.cycle, course.build)[lane])
    @steps_to_spare = min(@steps_to_spare, each.step_limit() - each.strike_step)
  }

  for cell in checkpoints.scratch {
    rows[code.register_row(cell)] = [checkpoint.unknown; lanes.count]
  }

  for holder in checkpoints.holders {
    edit row = rows[code.register_row(holder.cell)]
    for lane in 0..lanes.count {
      row[lane] =
        checkpoints.scale * course.rides.values(cycles[lane], holder.variable)[lane] + holder.offset
    }
  }

  // Only the plain build's latches keep their words.
  for index, variable in course.bench.controller.outputs {
    if course.build is :plain {
      rows[code.latches + index] = rows[code.register_row(checkpoints.holders[variable].cell)]
    }
  }

  for lane in 0..lanes.count { @start_cycle(course, code, lane, cycles[lane]) }
  @machine.unaimed = u64.max_value()
  @machine.waiting[0] = u64.max_value()
}

inline fn Convoy.start_cycle(edit self, course: Course, code: Code, lane: Lane, cycle: Int) {
  wiring = course.checkpoints.program.wiring
  for index, sensor in course.bench.controller.sensors {
    reading = course.rides.values(cycle + 1, sensor.variable)[lane]
    @machine.rows[code.readings + index][lane] = match wiring {
      :plain(_) => reading
      :coded(signatures, _, _) => encoding.encode(reading, signatures[index])
    }
  }

  if wiring is :coded(_, _, flow) {
    for row in code.latches..code.flow_latch { @machine.rows[row][lane] = 0 }
    @machine.rows[code.flow_latch][lane] = ~flow  // This fails its check, as an empty latch does.
  }
}

fn Convoy.sweep(edit self, course: Course, code: Code) {
  @machine.address = 0
  loop {
    stop = @machine.sweep(code.operations)
    address = @machine.address
    match stop {
      :strike(struck) => each_lane(struck, lane => @strike(course, code, lane, address))
      :hard(hard) => each_lane(hard, lane => {
        @step(course, code, lane, address, course.checkpoints.program.code[address])
      })
      :jumped_back(looping) => {
        start = code.operations[address].target
        if looping.count_ones() >= min_lanes and @spend(address + 1 - start) {
          @machine.waiting[start] |= looping
          @machine.address = start
        } else {
          @hand_over(course, code, looping, start)
        }
      }
      :commit(arrived) => return each_lane(arrived, lane => @commit(course, code, lane, address))
    }
  }
}

inline fn Convoy.word(self, code: Code, lane: Lane, cell: CellId) -> Int {
  match code.places[cell] {
    :row(row) => @machine.rows[row][lane]
    :constant(word) => word
  }
}

inline fn Convoy.steps(self, lane: Lane, address: Int) -> Int {
  @pursuits[lane].strike_step + address - @machine.due[lane]
}

// Has a lane go on from an address, once the sweep gets there.
inline fn Convoy.place(edit self, lane: Lane, address: Int, steps: Int) {
  if address >= @machine.waiting.size { return @pursuits[lane].end(:bad_address) }
  @machine.waiting[address] |= u64(1) << lane
  @machine.due[lane] = i32(@pursuits[lane].strike_step + address - steps)
}

inline fn Convoy.strike(edit self, course: Course, code: Code, lane: Lane, address: Int) {
  program = course.checkpoints.program
  next = program.code[address]
  steps = @pursuits[lane].strike_step
  glitch = @pursuits[lane].draw_fault(program, address)
  while course.checkpoints.exposed_unknown(glitch, address, cell => @word(code, lane, cell))
      is some(cell) {
    @machine.rows[code.register_row(cell)][lane] =
      @solo.leftover(course, lane, @pursuits[lane].cycle, cell)
  }

  match glitch {
    :flip_register(cell, bit) => {
      edit word = @machine.rows[code.register_row(cell)][lane]
      word = flip_bit(word, bit)
      @place(lane, address, steps)
    }
    :flip_address(bit) => @place(lane, flip_bit(address, bit), steps)
    :skip => @place(lane, address + 1, steps)
    :swap | :misread_left(_) | :misread_right(_) => if next.opcode is :commit {
      @place(lane, address, steps)
    } else {
      @step(course, code, lane, address, fault.garble(glitch, next))
    }
  }
}

// Has one lane take a step on the ordinary processor. The instruction isn't a `commit`.
fn Convoy.step(edit self, course: Course, code: Code, lane: Lane, address: Int, next: Instruction) {
  if next.opcode is :sense { @solo.start_cycle(course, lane, @pursuits[lane].cycle) }
  (left, right) = (@word(code, lane, next.left), @word(code, lane, next.right))
  steps = @steps(lane, address)
  edit cpu = @solo.cpu
  (cpu.cells[next.left], cpu.cells[next.right], cpu.address) = (left, right, address)
  if cpu.execute(course.checkpoints.program, @solo.readings, next) is some(trap) {
    return @pursuits[lane].end(trap)
  }

  row = code.operations[address].target
  match next.opcode {
    :send | :send_flow => @machine.rows[row][lane] = left
    else => if next.opcode.target is :register { @machine.rows[row][lane] = cpu.cells[next.target] }
  }

  @place(lane, cpu.address, steps + 1)
}

inline fn Convoy.commit(edit self, course: Course, code: Code, lane: Lane, address: Int) {
  edit cpu = @solo.cpu
  for index in 0..cpu.latches.size {
    cpu.latches[index] = @machine.rows[code.latches + index][lane]
  }

  if course.checkpoints.program.wiring is :coded(_, signatures, flow) {
    cpu.released.clear()
    sent_flow = @machine.rows[code.flow_latch][lane]
    if not checker.release(cpu.latches, signatures, sent_flow, flow, edit cpu.released) {
      return @pursuits[lane].end(:alarm)
    }
  }

  outputs = if course.build is :plain { @solo.cpu.latches[..] } else { @solo.cpu.released[..] }
  steps = @steps(lane, address) + 1
  rows = @machine.rows[..]
  if @pursuits[lane].end_cycle(
    course,
    steps,
    index => outputs[index],
    cell => rows[code.register_row(cell)][lane],
  ) {
    @start_cycle(course, code, lane, @pursuits[lane].cycle)
    @place(lane, 0, steps)
  }
}

// Finishes these lanes' rides one at a time.
fn Convoy.hand_over(edit self, course: Course, code: Code, leaving: Mask, address: Int) {
  each_lane(leaving, lane => {
    @solo.start_cycle(course, lane, @pursuits[lane].cycle)
    steps = @steps(lane, address)
    rows = @machine.rows[..]
    edit cpu = @solo.cpu
    for row, register in course.checkpoints.program.registers {
      cpu.cells[register.cell] = rows[row][lane]
    }

    for index in 0..cpu.latches.size { cpu.latches[index] = rows[code.latches + index][lane] }
    (cpu.flow_latch, cpu.address, cpu.steps) = (rows[code.flow_latch][lane], address, steps)
    if (@machine.unaimed >> lane) & 1 == 1 {
      @solo.strike(course, edit @pursuits[lane])
    } else {
      @solo.follow(course, edit @pursuits[lane], none)
    }
  })
}
