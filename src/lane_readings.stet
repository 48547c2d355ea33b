// Draws the readings of many rides at once, just as `drawn_ride.readings` does for one.
//
// This repeats the random package's generator, xoshiro256** seeded by SplitMix64, whose results
// that package promises to keep.
import ./lanes { Row }
import ./seeds { Seed }
import ./syntax { Sensor }

// This many generators stay in the processor's registers.
const group = 16

// `frames` has `stride` rows for each cycle, and each reading goes in the row of its variable.
// Returns false, about once in 2^32 readings, if a ride might have needed to draw one again.
pub simd fn draw(
  sensors: [Sensor],
  seeds: [Seed; lanes.count],
  edit frames: [Row],
  stride: Size,
) -> Bool {
  require stride > 0

  var least_fraction = [u32.max_value(); group]
  for part in 0..lanes.count / group {
    var a = [u64(0); group], b = [u64(0); group], c = [u64(0); group], d = [u64(0); group]
    for k in 0..group {
      seed = u64(seeds[part * group + k])
      (a[k], b[k]) = (split_mix(seed, 1), split_mix(seed, 2))
      (c[k], d[k]) = (split_mix(seed, 3), split_mix(seed, 4))
    }

    for frame in 0..frames.size by stride {
      for sensor in sensors {
        choices = u32.wrap(sensor.high - sensor.low + 1)  // This is 0 for all 2^32 values.
        low = i32(sensor.low)
        var scaled = [u64(0); group]
        for k in 0..group {
          scaled[k] = (b[k] *% 5).rotate_left(7) *% 9
          shifted = b[k] <<% 17
          c[k] ^= a[k]
          d[k] ^= b[k]
          b[k] ^= c[k]
          a[k] ^= d[k]
          c[k] ^= shifted
          d[k] = d[k].rotate_left(45)
        }

        // This makes it bits * choices / 2^32, whose top half is the reading.
        if choices != 0 {
          for k in 0..group {
            (top, bottom) = (u32(scaled[k] >> 32), u32.wrap(scaled[k]))
            scaled[k] = u64(top) * u64(choices) +% ((u64(bottom) * u64(choices)) >> 32)
          }
        }

        edit row = frames[frame + sensor.variable]
        for k in 0..group {
          row[part * group + k] = i32.wrap(scaled[k] >> 32) +% low
          least_fraction[k] = min(least_fraction[k], u32.wrap(scaled[k]))
        }
      }
    }
  }

  // A draw is only ever rejected if its fraction is 0.
  least_fraction.all(fraction => fraction != 0)
}

inline fn split_mix(seed: u64, index: u64) -> u64 {
  var z = seed +% index *% 0x9e37_79b9_7f4a_7c15
  z = (z ^ (z >> 30)) *% 0xbf58_476d_1ce4_e5b9
  z = (z ^ (z >> 27)) *% 0x94d0_49bb_1331_11eb
  z ^ (z >> 31)
}
