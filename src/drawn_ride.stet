// Without a log, each seed draws a ride of its own, on which every sensor reads noise.
import random
import ./encoding { Value }
import ./seeds { Seed }
import ./syntax { Controller }

// Returns a reading for each sensor in the first cycle, then for each in the second, and so on.
pub fn readings(controller: Controller, seed: Seed) -> List<Value> {
  var rng = random.stream(seed, 0), drawn = List<Value>()
  drawn.reserve(controller.cycles * controller.sensors.size)
  for _ in 0..controller.cycles {
    for sensor in controller.sensors { drawn.push(rng.between(sensor.low, sensor.high)) }
  }

  drawn
}
