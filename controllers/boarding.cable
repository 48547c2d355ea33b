# Lets the car leave once its four doors have been locked, and its load has been within bounds,
# for two cycles in a row.
cycles 24

const all_locked = 15
const max_load = 4800  # kg
const max_tilt = 40    # tenths of a degree

sensor locks in 13..15       # a bit for each door
sensor load in 2000..5600    # kg
sensor tilt in -45..45

var average_load = 3500
var bits = 0
var doors_left = 0
var open_doors = 0
var ready_for = 0

output brake = 1  # 0 releases it
output warning = 0  # the number of open doors, or 9 for a bad load

average_load = average_load + (load - average_load) / 4

bits = locks
doors_left = 4
open_doors = 0
while doors_left > 0 {
  if bits % 2 == 0 { open_doors = open_doors + 1 }
  bits = bits / 2
  doors_left = doors_left - 1
}

warning = open_doors
if average_load > max_load or not (tilt >= -max_tilt and tilt <= max_tilt) { warning = 9 }

if warning != 0 { ready_for = 0 } else { ready_for = ready_for + 1 }
if ready_for >= 2 and locks == all_locked { brake = 0 } else { brake = 1 }
