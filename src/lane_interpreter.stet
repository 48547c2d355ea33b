// Interprets a controller on many healthy rides at once, and records the start of each cycle.
import ./interpreter
import ./lane_code { Code, Exit, Operation }
import ./lane_readings
import ./lanes { Row }
import ./seeds { Seed }
import ./syntax { Controller, Cycles }
import ./trial { Build }

// Frame n is the state after n cycles. It has a row for each variable, and then one for the steps
// that each build has taken. So a cycle's readings and outputs are in the frame after it.
pub type DrawnRides {
  pub readonly cycles: Cycles,
  pub readonly frames: List<Row>,
  pub readonly stride: Size,
  rows: List<Row>,
}

pub fn DrawnRides.new(controller: Controller, code: Code) -> DrawnRides {
  rows = code.initial.map(value => [i32(value); lanes.count])
  stride = stride_for(controller)
  var frames = List.filled((controller.cycles + 1) * stride, [i32(0); lanes.count])
  frames[..controller.variables.size].copy_from(rows[..controller.variables.size])
  DrawnRides { cycles: controller.cycles, frames, stride, rows }
}

pub fn stride_for(controller: Controller) -> Size { controller.variables.size + Build.all.size }

pub inline fn DrawnRides.values(self, frame: Int, variable: Size) -> read Row {
  @frames[frame * @stride + variable]
}

pub inline fn DrawnRides.steps(self, frame: Int, build: Build) -> read Row {
  @frames[(frame + 1) * @stride - Build.all.size + Int(build)]
}

// Returns false if a ride has a mistake, and also for the rare ones that the lanes can't take.
pub fn DrawnRides.run(
  edit self,
  controller: Controller,
  code: Code,
  seeds: [Seed; lanes.count],
) -> Bool {
  lane_readings.draw(controller.sensors, seeds, edit @frames[@stride..], @stride)
    and run_cycles(controller, code, edit @frames, edit @rows)
}

// Returns a variable's value in each lane's own frame.
pub simd fn DrawnRides.values_in(self, frames: Row, variable: Size) -> Row {
  (rows, stride) = (@frames[variable..], i32(@stride))
  var starts = [i32(0); lanes.count], values = [i32(0); lanes.count]
  for k in 0..lanes.count { starts[k] = frames[k] * stride }
  for k in 0..lanes.count { values[k] = rows[starts[k]][k] }
  values
}

pub fn DrawnRides.steps_in(self, frames: Row, build: Build) -> Row {
  @values_in(frames, @stride - Build.all.size + Int(build))
}

// Returns the cycle in which each lane's build takes the given step.
pub simd fn DrawnRides.cycles_at(self, build: Build, steps: Row) -> Row {
  var cycles = [i32(0); lanes.count]
  for frame in 1..@frames.size / @stride {
    taken = @steps(frame, build)
    for k in 0..lanes.count { cycles[k] +%= i32(taken[k] <= steps[k]) }
  }

  cycles
}

// The most lanes that fit in a vector.
const group = 16
const groups = lanes.count / group

type Vector = [i32; group]

// Each lane's node and steps. A lane's `trouble` is negative once it has made a mistake.
data Progress {
  node: [Vector; groups],
  plain: [Vector; groups],
  coded: [Vector; groups],
  trouble: Vector,
}

simd fn run_cycles(
  controller: Controller,
  code: Code,
  edit frames: [Row],
  edit rows: [Row],
) -> Bool {
  variables = controller.variables.size
  stride = stride_for(controller)
  (operations, starts) = (code.operations[..], code.starts[..])

  // Within this many sweeps, no cycle has too many passes, and the steps fit in their rows.
  var sweeps_left =
    min(interpreter.max_passes, lanes.max_steps / code.max_sweep_steps) - controller.cycles
  if sweeps_left < 0 { return false }

  zeros = [[i32(0); group]; groups]
  var at = Progress { node: zeros, plain: zeros, coded: zeros, trouble: [0; group] }
  for variable in 0..variables { rows[variable] = frames[variable] }
  for frame in stride..frames.size by stride {
    for sensor in controller.sensors { rows[sensor.variable] = frames[frame + sensor.variable] }
    at.start_cycle(code.entry)
    var index = 0
    while index < operations.size {
      operation = operations[index]
      index += 1
      if operation.task is :regroup {
        if at.has_trouble() { return false }
        earliest = at.earliest_node()
        if earliest <= operation.node { sweeps_left -= 1 }
        if sweeps_left < 0 { return false }
        index = starts[earliest]
      } else {
        at.perform(operation, edit rows)
      }
    }

    for variable in 0..variables { frames[frame + variable] = rows[variable] }
    store(edit frames[frame + variables], at.plain)
    store(edit frames[frame + variables + 1], at.coded)
  }

  not at.has_trouble()
}

inline fn store(edit row: Row, vectors: [Vector; groups]) {
  for g in 0..groups {
    for k in 0..group { row[g * group + k] = vectors[g][k] }
  }
}

inline fn load(row: Row, g: Int) -> Vector {
  require 0 <= g < groups

  var vector = [i32(0); group]
  for k in 0..group { vector[k] = row[g * group + k] }
  vector
}

inline fn Progress.start_cycle(edit self, entry: Exit) {
  for g in 0..groups {
    for k in 0..group {
      @node[g][k] = entry.node
      @plain[g][k] +%= entry.plain_steps
      @coded[g][k] +%= entry.coded_steps
    }
  }
}

inline fn Progress.has_trouble(self) -> Bool {
  var all: i32 = 0
  for k in 0..group { all |= @trouble[k] }
  all < 0
}

inline fn Progress.earliest_node(self) -> i32 {
  var least = @node[0], earliest = i32.max_value()
  for g in 1..groups {
    for k in 0..group { least[k] = min(least[k], @node[g][k]) }
  }

  for k in 0..group { earliest = min(earliest, least[k]) }
  earliest
}

// Arithmetic wraps here, and each operation works out separately whether it overflowed.
inline fn Progress.perform(edit self, operation: Operation, edit rows: [Row]) {
  match operation.task {
    :move => @calculate(operation, edit rows, (a, _) => (a, 0))
    :add => @calculate(operation, edit rows, (a, b) => (a +% b, (a ^ (a +% b)) & (b ^ (a +% b))))
    :subtract => @calculate(operation, edit rows, (a, b) => (a -% b, (a ^ b) & (a ^ (a -% b))))
    :multiply => @calculate(operation, edit rows, (a, b) => (a *% b, product_trouble(a, b)))
    :shift_right(bits) => @calculate(operation, edit rows, (a, _) => (a >> Int(bits & 31), 0))
    :keep_bits(mask) => @calculate(operation, edit rows, (a, _) => (a & mask, 0))
    :divide_by(divisor) => @calculate(operation, edit rows, (a, _) => (divisor.quotient(a), 0))
    :remainder_by(divisor) =>
      @calculate(operation, edit rows, (a, _) => (a -% divisor.quotient(a) *% divisor.value, 0))
    :divide => if is_small(rows[operation.left]) {
      @calculate(operation, edit rows, (a, b) => (small_quotient(a, b), trouble_if(b == 0)))
    } else {
      @calculate(operation, edit rows, (a, b) => {
        (quotient(a, b), trouble_if(b == 0) | trouble_if((a == i32.min_value()) & (b == -1)))
      })
    }
    :remainder =>
      @calculate(operation, edit rows, (a, b) => (a -% quotient(a, b) *% b, trouble_if(b == 0)))
    :two_way(less, otherwise) => @branch(operation, rows, less, otherwise, otherwise, false)
    :three_way(less, equal, greater) => @branch(operation, rows, less, equal, greater, true)
    :regroup => {}
  }
}

// `result` gives a lane's value and its trouble.
inline fn Progress.calculate(
  edit self,
  operation: Operation,
  edit rows: [Row],
  result: fn(i32, i32) -> (i32, i32),
) {
  for g in 0..groups {
    (left, right) = (load(rows[operation.left], g), load(rows[operation.right], g))
    edit target = rows[operation.target]
    var values = load(target, g)
    for k in 0..group {
      (value, trouble) = result(left[k], right[k])
      is_here = @node[g][k] == operation.node
      values[k] = if is_here { value } else { values[k] }
      @trouble[k] = if is_here { @trouble[k] | trouble } else { @trouble[k] }
      @node[g][k] = if is_here { operation.next } else { @node[g][k] }
    }

    for k in 0..group { target[g * group + k] = values[k] }
  }
}

inline fn Progress.branch(
  edit self,
  operation: Operation,
  rows: [Row],
  less: Exit,
  equal: Exit,
  greater: Exit,
  is_three_way: Bool,
) {
  for g in 0..groups {
    (left, right) = (load(rows[operation.left], g), load(rows[operation.right], g))
    for k in 0..group {
      is_here = @node[g][k] == operation.node
      (is_less, is_greater) = (left[k] < right[k], is_three_way and left[k] > right[k])
      node = if is_less { less.node } else if is_greater { greater.node } else { equal.node }
      plain = if is_less {
        less.plain_steps
      } else if is_greater {
        greater.plain_steps
      } else {
        equal.plain_steps
      }

      coded = if is_less {
        less.coded_steps
      } else if is_greater {
        greater.coded_steps
      } else {
        equal.coded_steps
      }

      @node[g][k] = if is_here { node } else { @node[g][k] }
      @plain[g][k] = if is_here { @plain[g][k] +% plain } else { @plain[g][k] }
      @coded[g][k] = if is_here { @coded[g][k] +% coded } else { @coded[g][k] }
    }
  }
}

inline fn trouble_if(is_so: Bool) -> i32 {
  if is_so { -1 } else { 0 }
}

// A product that wrapped is at least 2^32 from the true one, which is far more than any rounding.
inline fn product_trouble(a: i32, b: i32) -> i32 {
  trouble_if((F32(a) * F32(b) - F32(a *% b)).abs() > 1e9)
}

// A float's quotient never rounds up to a whole number, if it has bits to spare for the dividend.
// The limits only matter when b is 0. The one quotient that doesn't fit wraps.
inline fn quotient(a: i32, b: i32) -> i32 {
  whole = i32((F64(a) / F64(b).abs()).floor().to_int_clamped(-2_147_483_648, 2_147_483_647))
  if b < 0 { 0 -% whole } else { whole }
}

const small = 1 << 22

inline fn small_quotient(a: i32, b: i32) -> i32 {
  whole = i32((F32(a) / F32(b).abs()).floor().to_int_clamped(-small, small))
  if b < 0 { 0 -% whole } else { whole }
}

inline fn is_small(row: Row) -> Bool {
  var bits: i32 = 0
  for k in 0..lanes.count { bits |= row[k] ^ (row[k] >> 31) }
  bits < small
}
