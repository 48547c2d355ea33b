// A ride is what the sensors read in each cycle.
import random
import ./encoding { Value }
import ./syntax { Controller }

pub type Seed = Size

pub const max_seed = 1 << 56

// `count` seeds, each of which comes `step` after the one before.
pub data Seeds { first: Seed, count: Size, step: SeedStep = 1 }
pub type SeedStep = Int where 1 <= it <= max_seed

pub inline fn Seeds.at(self, index: Size) -> Seed { @first + index * @step }

pub fn Seeds.last(self) -> Seed { @at(@count - 1) }

pub inline fn Seeds.part(self, start: Size, count: Size) -> Seeds {
  Seeds { first: @at(start), count, step: @step }
}

// Returns a reading for each sensor in the first cycle, then for each in the second, and so on.
pub fn draw(controller: Controller, seed: Seed) -> List<Value> {
  var rng = random.stream(seed, 0), readings = List<Value>()
  readings.reserve(controller.cycles * controller.sensors.size)
  for _ in 0..controller.cycles {
    for sensor in controller.sensors { readings.push(rng.between(sensor.low, sensor.high)) }
  }

  readings
}
