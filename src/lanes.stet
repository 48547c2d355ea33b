// Rides run side by side, one in each lane of a row.

pub const count = 64

pub type Lane = Int where 0 <= it < count

// A value for each lane.
pub type Row = [i32; count]

// A set of lanes.
pub type Mask = u64

pub const all: Mask = u64.max_value()

pub inline fn has(mask: Mask, lane: Lane) -> Bool { (mask >> lane) & 1 == 1 }

pub inline fn only(lane: Lane) -> Mask { u64(1) << lane }

pub inline fn each_lane(mask: Mask, visit: fn(Lane)) {
  var left = mask
  while left != 0 {
    visit(left.trailing_zeros())
    left &= left - 1
  }
}

// Returns those of the lanes that pass the test.
pub inline fn select(mask: Mask, passes: fn(Lane) -> Bool) -> Mask {
  var found: Mask = 0
  each_lane(mask, lane => { found |= u64(passes(lane)) << lane })
  found
}
