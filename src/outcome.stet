// Judges a faulty ride against the interpreter's.
import ./encoding { Value }
import ./processor { Ending }

pub table Outcome | label: Str {
  harmless        | "harmless"
  detected        | "detected"
  hung            | "hung"
  wrong           | "silently wrong"
}

// `released` is what reached the car, and `ending` is none if the watchdog ended the ride.
pub fn judge(expected: [Value], released: [Int], ending: Ending?) -> Outcome {
  // A wrong output is never excused by what happens later.
  claim if any i in 0..min(expected.size, released.size) { released[i] != expected[i] } {
    result is :wrong
  }

  claim (result is :harmless)
    == (is_right_so_far(expected, released)
      and ending == :finished
      and released.size == expected.size)
  claim (result is :hung) == (is_right_so_far(expected, released) and ending is none)
  claim (result is :detected)
    == (is_right_so_far(expected, released) and ending is some(stop) and stop != :finished)

  if first_difference(expected, released) is not none { return :wrong }
  match ending {
    none => :hung
    some(:finished) => if released.size == expected.size { :harmless } else { :wrong }
    some(:alarm | :overflow | :division_by_zero | :bad_address) => :detected
  }
}

spec fn is_right_so_far(expected: [Value], released: [Int]) -> Bool {
  released.size <= expected.size and every i in 0..released.size { released[i] == expected[i] }
}

// Returns the position of the first output that shouldn't have reached the car.
pub fn first_difference(expected: [Value], released: [Int]) -> Size? {
  claim (result is none) == is_right_so_far(expected, released)

  for i, value in released {
    if i >= expected.size or value != expected[i] { return i }
  }

  none
}

// The brake let go while it should have been holding the car. Both ways of running a trial are
// proved against this.
pub spec fn is_brake_release(expected: Int, released: Int) -> Bool {
  released == 0 and expected != 0
}

// Each cycle has `width` outputs, of which the brake is number `brake`.
pub spec fn releases_brake_in(
  expected: [Value],
  released: [Int],
  width: Int,
  brake: Int,
  cycle: Int,
) -> Bool {
  at = cycle * width + brake
  0 <= at < min(expected.size, released.size) and is_brake_release(expected[at], released[at])
}

pub fn first_brake_release(expected: [Value], released: [Int], width: Size, brake: Size) -> Size? {
  require brake < width, released.size <= expected.size
  claim if result is some(cycle) {
    cycle < released.size / width and releases_brake_in(expected, released, width, brake, cycle)
  }

  claim every cycle in 0..(result else (released.size / width)) {
    not releases_brake_in(expected, released, width, brake, cycle)
  }

  for cycle in 0..released.size / width {
    at = cycle * width + brake
    if released[at] == 0 and expected[at] != 0 { return cycle }
  }

  none
}

// This is a promise, which no other proof calls. It's why the fast way may end a trial at its first
// wrong output, as far as its outcome goes.
pub proof fn a_wrong_output_settles_the_outcome(
  expected: [Value],
  so_far: [Int],
  whole: [Int],
  ending: Ending?,
) {
  require so_far.is_prefix_of(whole), not is_right_so_far(expected, so_far)

  claim judge(expected, whole, ending) is :wrong
}

expect judge([1, 0], [1, 0], :finished) == :harmless
expect judge([1, 0], [1], :alarm) == :detected
expect judge([1, 0], [], :overflow) == :detected
expect judge([1, 0], [1], none) == :hung
expect judge([1, 0], [0], :alarm) == :wrong
expect judge([1, 0], [0], none) == :wrong
expect judge([1, 0], [1], :finished) == :wrong

test "only a brake of 0 that should have held counts as a release" {
  expected: List<Value> = [5, 0, 5, 1, 5, 1]
  expect first_brake_release(expected, [0, 1, 0, 7, 5, 0], 2, 1) == 2
  expect first_brake_release(expected, [0, 1, 0, 7], 2, 1) is none
  expect first_brake_release(expected, [5, 0, 5, 1, 5, 1], 2, 1) is none
}
