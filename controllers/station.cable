# Brings the car into a station. It may go no faster than it can stop from, which is the square
# root of 2 * deceleration * distance.
cycles 16

const deceleration = 50  # cm/s per second
const top_speed = 600    # cm/s
const platform = 100     # cm

sensor distance in 0..5000  # cm to the buffer
sensor speed in 0..650      # cm/s

var square = 0
var allowed = 0
var better = 0

output brake = 1  # 0 releases it
output motor = 0  # percent of full power

# Newton's method, from above. Starting at the top speed also caps the answer there.
square = 2 * deceleration * distance
allowed = top_speed
better = (allowed + square / allowed) / 2
while better < allowed and better > 0 {
  allowed = better
  better = (allowed + square / allowed) / 2
}

if distance < platform or speed > allowed {
  brake = 1
  motor = 0
} else {
  brake = 0
  motor = (allowed - speed) * 100 / top_speed
}
