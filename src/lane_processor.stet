// Runs a build in many lanes at once, by sweeping through its code from the first address to the
// last.
//
// A lane that jumps ahead waits for the sweep to reach it. Only easy arithmetic is done here. A
// lane whose words are too large, or that might trap, is left as it was, for the caller to step.
import masks
import ./lane_machine_code { Code, Operation, easy_limit }
import ./lanes { Lane, Mask, each_lane, has }

pub type Words = [Int; lanes.count]

pub data LaneProcessor {
  rows: List<Words>,
  address: Int = 0,
  active: Mask = 0,     // the lanes at `address`
  waiting: List<Mask>,  // for each address

  // Where a lane would be at the step of its fault, if it went straight on. That also counts its
  // steps.
  due: lanes.Row = [0; lanes.count],
  unaimed: Mask = 0,    // the lanes whose fault is in a block that they haven't reached
  strikes: List<Mask>,  // for each address, the lanes whose fault is there
}

// Why a sweep stopped. These lanes are no longer active, and haven't run the instruction at
// `address`, unless it's a jump.
pub type Stop =
  | strike(Mask)
  | hard(Mask)  // The others have run it, and are waiting further on.
  | jumped_back(Mask)
  | commit(Mask)  // This ends the sweep.

pub fn LaneProcessor.new(code: Code) -> LaneProcessor {
  LaneProcessor {
    rows: code.initial.map(word => [word; lanes.count]),
    waiting: List.filled(code.operations.size, u64(0)),
    strikes: List.filled(code.operations.size, u64(0)),
  }
}

pub simd fn LaneProcessor.sweep(edit self, operations: [Operation]) -> Stop {
  require @waiting.size == operations.size, @strikes.size == operations.size

  var address = @address, active = replace(edit @active, 0)
  loop {
    operation = operations[address]
    active |= replace(edit @waiting[address], 0)
    if active == 0 and operation.task is not :commit {
      address += 1
      continue
    }

    if operation.block_end != 0 and active & @unaimed != 0 { @aim(active, operation.block_end) }
    if @strikes[address] != 0 {
      struck = replace(edit @strikes[address], 0)
      (@address, @active) = (address, active & ~struck)
      return :strike(struck)
    }

    var jumping: Mask = 0
    match operation.task {
      :jump => jumping = active
      :jump_if_equal(answer) =>
        jumping = compare(@rows, operation, active, answer, (a, b) => a == b)
      :jump_if_less(answer) => jumping = compare(@rows, operation, active, answer, (a, b) => a < b)
      :commit => {
        @address = address
        return :commit(active)
      }
      else => {
        // These lanes skip the next instruction if they can do its correction now.
        is_corrected =
          (operation.correction != 0) & (@waiting[address + 1] | @strikes[address + 1] == 0)
        correction = if is_corrected { operation.correction } else { 0 }
        done = calculate(edit @rows, operation, active, correction)
        if active & ~done != 0 {
          @address = address
          @waiting[address + 1 + Int(is_corrected)] |= active & done
          return :hard(active & ~done)
        }

        address += Int(is_corrected)
      }
    }

    if jumping != 0 {
      active &= ~jumping
      distance = i32(operation.target - address - 1)
      for k in 0..lanes.count {
        @due[k] = if has(jumping, k) { @due[k] +% distance } else { @due[k] }
      }

      if operation.target <= address {
        @address = address
        @waiting[address + 1] |= active
        return :jumped_back(jumping)
      }

      @waiting[operation.target] |= jumping
    }

    address += 1
  }
}

pub simd fn fill(edit words: Words, mask: Mask, word: Int) {
  for k in 0..lanes.count {
    words[k] = if has(mask, k) { word } else { words[k] }
  }
}

pub simd fn encode(edit words: Words, values: lanes.Row, scale: i32, offset: i32) {
  for k in 0..lanes.count { words[k] = Int(values[k]) * Int(scale) + offset }
}

// Notes the faults that strike in the block that's starting.
inline fn LaneProcessor.aim(edit self, active: Mask, block_end: u32) {
  end = i32(block_end)
  var reached: Mask = 0
  for part in 0..lanes.count / 16 {
    reached |= u64(masks.bitmask_x16(k => @due[part * 16 + k] < end)) << (part * 16)
  }

  reached &= active & @unaimed
  @unaimed &= ~reached
  each_lane(reached, lane => { @strikes[@due[lane]] |= u64(1) << lane })
}

// The most words that fit in a vector.
const group = 8
const groups = lanes.count / group

type Vector = [Int; group]

inline fn load(words: Words, g: Int) -> Vector {
  require 0 <= g < groups

  var vector = [0; group]
  for k in 0..group { vector[k] = words[g * group + k] }
  vector
}

// Returns the active lanes in which the relation has this answer.
inline fn compare(
  rows: [Words],
  operation: Operation,
  active: Mask,
  answer: Bool,
  holds: fn(Int, Int) -> Bool,
) -> Mask {
  (left, right) = (rows[operation.left], rows[operation.right])
  holding = lanes_where(k => holds(left[k], right[k]))
  active & if answer { holding } else { ~holding }
}

// For words, this is quicker than `masks.bitmask_x64`.
inline fn lanes_where(holds: fn(Lane) -> Bool) -> Mask {
  var found = [u64(0); group]
  for g in 0..groups {
    for k in 0..group {
      found[k] = if holds(g * group + k) {
        found[k] | (u64(1) << (g * group + k))
      } else {
        found[k]
      }
    }
  }

  union(found)
}

inline fn union(parts: [Mask; group]) -> Mask {
  var whole: Mask = 0
  for k in 0..group { whole |= parts[k] }
  whole
}

// Words this small can be added to each other, and to a correction, without overflow.
const roomy = 1 << 61

// Returns the lanes that it has been done in. Arithmetic wraps here, so it's only done where it
// can't.
inline fn calculate(
  edit rows: [Words],
  operation: Operation,
  active: Mask,
  correction: Int,
) -> Mask {
  (word, reciprocal) = (operation.word, operation.reciprocal)
  match operation.task {
    :add_word => apply(
      edit rows,
      operation,
      active,
      (a, _) => (a +% (word +% correction), is_within(a, 2 * roomy)),
    )
    :add => apply(edit rows, operation, active, (a, b) => (a +% b +% correction, are_roomy(a, b)))
    :subtract =>
      apply(edit rows, operation, active, (a, b) => (a -% b +% correction, are_roomy(a, b)))
    :abs => apply(
      edit rows,
      operation,
      active,
      (a, _) => (max(a, 0 -% a) +% correction, is_within(a, 2 * roomy)),
    )
    :multiply => apply(
      edit rows,
      operation,
      active,
      (a, b) => (a *% b +% correction, (F64(a) * F64(b)).abs() < 9e18),
    )
    :multiply_by_word => {
      limit = (reciprocal.abs() * 9e18).to_int_clamped(0, roomy)
      apply(edit rows, operation, active, (a, _) => (a *% word +% correction, is_within(a, limit)))
    }
    :divide => apply(
      edit rows,
      operation,
      active,
      (a, b) => (quotient(a, b) +% correction, is_easy_division(a, b)),
    )
    :remainder => apply(
      edit rows,
      operation,
      active,
      (a, b) => (a -% quotient(a, b) *% b +% correction, is_easy_division(a, b)),
    )
    :divide_by_word => apply(edit rows, operation, active, (a, _) => {
      (whole(floor_times(F64(a), reciprocal)) +% correction, is_within(a, easy_limit))
    })
    :remainder_by_word(wrap) => apply(edit rows, operation, active, (a, _) => {
      dividend = if a < 0 { F64(a) + wrap } else { F64(a) }
      rest = floor_times(dividend, reciprocal).mul_add(-F64(word), dividend)
      (whole(rest) +% correction, is_within(a, easy_limit))
    })
    :bound => {
      left = rows[operation.left]
      lanes_where(k => is_within(left[k], word))
    }
    else => 0
  }
}

// `result` gives a lane's word, and whether that's sure to be right.
inline fn apply(
  edit rows: [Words],
  operation: Operation,
  active: Mask,
  result: fn(Int, Int) -> (Int, Bool),
) -> Mask {
  var done = [u64(0); group]
  for g in 0..groups {
    (left, right) = (load(rows[operation.left], g), load(rows[operation.right], g))
    edit target = rows[operation.target]
    var words = load(target, g)
    for k in 0..group {
      (word, is_sure) = result(left[k], right[k])
      is_done = has(active, g * group + k) & is_sure
      words[k] = if is_done { word } else { words[k] }
      done[k] = if is_done { done[k] | (u64(1) << (g * group + k)) } else { done[k] }
    }

    for k in 0..group { target[g * group + k] = words[k] }
  }

  union(done)
}

inline fn are_roomy(a: Int, b: Int) -> Bool { u64.wrap((a +% roomy) | (b +% roomy)) < 2 * roomy }

// Returns whether -limit <= word < limit.
inline fn is_within(word: Int, limit: Int) -> Bool {
  u64.wrap(word +% limit) < u64.wrap(limit +% limit)
}

inline fn is_easy_division(a: Int, b: Int) -> Bool { is_within(a, easy_limit) & (b > 0) }

inline fn quotient(a: Int, b: Int) -> Int { whole((F64(a) / F64(b)).floor()) }

// Adding a half keeps the exact product further from a whole number than any rounding.
inline fn floor_times(dividend: F64, reciprocal: F64) -> F64 {
  ((dividend + 0.5) * reciprocal).floor()
}

// From 2^52 up to 2^53, a float's bits count in whole numbers.
const whole_offset = 6_755_399_441_055_744.0

// This is right for a whole number that's smaller than 2^51.
inline fn whole(number: F64) -> Int {
  Int.wrap((number + whole_offset).bits() -% whole_offset.bits())
}
