// Rides run side by side, one in each lane of a row.

pub const count = 64

pub type Lane = Int where 0 <= it < count

// A value for each lane.
pub type Row = [i32; count]
