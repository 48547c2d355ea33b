// A seed names a trial: it decides the ride, and the fault that strikes it.

pub type Seed = Size

pub const max_seed = 1 << 56

// `count` seeds, each of which comes `step` after the one before.
pub data Seeds { first: Seed, count: Size, step: SeedStep = 1 }
pub type SeedStep = Int where 1 <= it <= max_seed

pub inline fn Seeds.at(self, index: Size) -> Seed { @first + index * @step }

pub fn Seeds.last(self) -> Seed { @at(@count - 1) }

pub inline fn Seeds.part(self, start: Size, count: Size) -> Seeds {
  Seeds { first: @at(start), count, step: @step }
}
