// A ride is what the sensors read in each cycle.
import random
import ./encoding { Value }
import ./syntax { Controller }

pub type Seed = Size

pub const max_seed = 1 << 56

// Returns a reading for each sensor in the first cycle, then for each in the second, and so on.
pub fn draw(controller: Controller, seed: Seed) -> List<Value> {
  var rng = random.stream(seed, 0), readings = List<Value>()
  readings.reserve(controller.cycles * controller.sensors.size)
  for _ in 0..controller.cycles {
    for sensor in controller.sensors { readings.push(rng.between(sensor.low, sensor.high)) }
  }

  readings
}
