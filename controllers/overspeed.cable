# Brakes when the rope has run too fast for two cycles in a row, and holds the brake for five.
# A gale lowers the speed limit.
cycles 80

const calm_limit = 600  # cm/s
const gale = 18         # m/s

sensor speed in 0..700  # cm/s
sensor wind in 0..25    # m/s

var limit = 0
var strikes = 0
var hold = 0

output brake = 1  # 0 releases it

limit = calm_limit
if wind > gale { limit = calm_limit - 30 * (wind - gale) }

if speed > limit { strikes = strikes + 1 } else { strikes = 0 }

if strikes >= 2 {
  hold = 5
} else if hold > 0 {
  hold = hold - 1
}

if hold == 0 { brake = 0 } else { brake = 1 }
