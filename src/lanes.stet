// Rides run side by side, one in each lane of a row.

pub const count = 64

// The lanes count steps in 32 bits, so they only take a healthy ride of up to this many.
pub const max_steps = 1 << 30

pub type Lane = Int where 0 <= it < count

// A value for each lane.
pub type Row = [i32; count]

// A set of lanes.
pub type Mask = u64

pub const all: Mask = u64.max_value()

pub inline fn has(mask: Mask, lane: Lane) -> Bool { (mask >> lane) & 1 == 1 }

pub inline fn only(lane: Lane) -> Mask { u64(1) << lane }

pub inline fn each_lane(mask: Mask, visit: fn(Lane)) {
  var left = mask
  while left != 0 {
    visit(left.trailing_zeros())
    left &= left - 1
  }
}

// Returns those of the lanes that pass the test.
pub inline fn select(mask: Mask, passes: fn(Lane) -> Bool) -> Mask {
  claim every lane in 0..count { has(result, lane) == (has(mask, lane) and passes(lane)) }

  var found: Mask = 0, left = mask
  while left != 0 {
    invariant every lane in 0..count { has(mask, lane) or not has(left, lane) }
    invariant every lane in 0..count {
      has(found, lane) == (has(mask, lane) and not has(left, lane) and passes(lane))
    }

    first = left.trailing_zeros()
    proof clearing_the_first(left)
    found |= u64(passes(first)) << first
    left &= left - 1
  }

  found
}

// Adds 1 in each of the lanes.
pub inline fn count_up(edit row: Row, mask: Mask) {
  claim every lane in 0..count { row[lane] == (old row)[lane] + Int(has(mask, lane)) }

  var left = mask
  while left != 0 {
    row[left.trailing_zeros()] += 1
    left &= left - 1
  }
}

proof fn clearing_the_first(mask: Mask) {
  require mask != 0

  claim mask.trailing_zeros() < count and has(mask, mask.trailing_zeros())
  claim every lane in 0..count {
    has(mask & (mask - 1), lane) == (has(mask, lane) and lane != mask.trailing_zeros())
  }
}
