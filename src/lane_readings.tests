import ./drawn_ride
import ./encoding { Value }
import ./parser

// Returns whether the lanes could draw the rides, and expects them to be right if so.
fn is_drawn(declarations: Str, first_seed: Seed) -> Bool {
  controller = parser.parse("cycles 3 {declarations} output x = 0")
  stride = controller.variables.size
  var seeds: [Seed; lanes.count] = [first_seed; lanes.count]
  for lane in 0..lanes.count { seeds[lane] = min(first_seed + lane, 1 << 56) }
  var frames = List.filled(3 * stride, [i32(0); lanes.count])
  if not draw(controller.sensors, seeds, edit frames, stride) { return false }
  for lane, seed in seeds {
    drawn = frames.chunks(stride).list().flat_map(frame => {
      controller.sensors.map(sensor => Int(frame[sensor.variable][lane]))
    })

    expect drawn == drawn_ride.readings(controller, seed).map(value => Int(value))
  }

  true
}

test "each lane has its seed's readings" (a: Value, b: Value, seed: Seed) {
  _ = is_drawn("sensor a in {min(a, b)}..{max(a, b)} var v = 0 sensor b in -45..45", seed)
}

test "the narrowest and the widest ranges are drawn" {
  expect is_drawn("sensor a in 7..7 sensor b in -2147483648..2147483647 sensor c in 0..1", 1)
}

test "a draw that's rejected is noticed" {
  // This seed was found by running the generator backwards.
  expect not is_drawn("sensor a in 0..5000", 28_740_371_084_739_797 - each(0, 63))
}
