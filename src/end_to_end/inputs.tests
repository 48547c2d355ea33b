// The controllers and the logs that the end-to-end tests read.

// Controllers with a mistake.

pub const countdown = "cycles 3 var n = 2 output x = 0\nn = n - 1\nx = 6 / n"
pub const typo = "cycles 1\noutput x == 0"

pub const slipped_limit = """
  cycles 4
  const limit = 600 - 50
  sensor speed in 0..700
  output brake = 1
  if speed > limit \{ brake = 1 } else \{ brake = 0 }
  """

pub const ramp = """
  cycles 5
  var speed = 588
  var left = 5
  var pace = 0
  output brake = 1
  left = left - 1
  pace = 100 / left
  speed = speed + 6
  brake = speed / 6
  if brake > 100 \{ brake = 100 }
  """

// Sound controllers.

pub const counter = """
  cycles 3
  sensor step in 2..2
  output total = 0
  output brake = 1
  total = total + step
  if total > 4 \{ brake = 1 } else \{ brake = 0 }
  """

pub const capped_brake = """
  cycles 20
  sensor speed in 0..700
  output brake = 1
  brake = speed / 6
  if brake > 100 \{ brake = 100 }
  """

pub const slowed_motor = """
  cycles 20
  sensor demand in 0..120
  output motor = 0
  motor = demand
  while motor > 100 \{ motor = motor - 10 }
  """

pub const count_up = """
  cycles 3
  sensor doors in 0..4
  var n = 0
  output brake = 1
  n = 0
  while n != doors \{ n = n + 1 }
  brake = n
  """

pub const tilt = """
  cycles 6
  const limit = 9
  sensor tilt in -limit..limit
  output half = 0
  output rest = 0
  output brake = 1
  half = tilt / 2
  rest = tilt % -4
  if tilt < -5 or tilt > 5 \{ brake = 2 }
  else if not (rest == 0) and half < 0 \{ brake = 1 } else \{ brake = 0 }
  """

pub const over = """
  cycles 5
  sensor speed in 0..700
  output brake = 1
  if speed > 600 \{ brake = 1 } else \{ brake = 0 }
  """

// The brake isn't the first output, and a wrong total may only release it some cycles later.
pub const late_release = """
  cycles 20
  sensor step in 0..3
  output total = 0
  output brake = 5
  total = total + step
  if total > 25 \{ brake = 0 } else \{ brake = 5 }
  """

pub const guard = """
  cycles 4
  sensor speed in -50..700
  sensor wind in 0..25
  var strikes = 0
  output brake = 1
  if speed > 600 or wind > 18 \{ strikes = strikes + 1 } else \{ strikes = 0 }
  if strikes >= 2 \{ brake = 1 } else \{ brake = 0 }
  """

// This one only makes a mistake on a ride that reads 0.
pub const doors = """
  cycles 50
  sensor doors in 0..4
  var left = 0
  output share = 0
  left = doors
  while left != 0 \{ left = left - 1 }
  share = 100 / doors
  """

// Logs.

// These two are for `guard`.
pub const day = """
  time,wind,ride,speed
  08:00:00,5,calm,-50
  08:00:01,,calm,300
  08:00:02,,calm,610
  09:30:00,12,gale,620
  09:30:01,,gale,500
  09:30:02,25,gale,480
  09:30:03,,gale,
  09:30:04,,gale,200
  09:30:05,18,gale,0
  11:10:00,3,runaway,650
  11:10:01,,runaway,700
  """

pub const mixed_rides = "ride,speed,wind\n"
  + "short,400,5\n".repeat(2)
  + "long,650,5\n".repeat(45)
  + "test,400,5\n".repeat(3)

// This is for `doors`, whose ride `shut` has the mistake.
pub const doors_log = "ride,doors\n7,4\n7,3\n07,1\nshut,2\nshut,0\nshut,1\n"

// This is for `over`.
pub const even_rides = "ride,speed\na,650\na,600\nb,0\nb,700\nc,601\nc,\n"
