// The fail-safe hardware between a coded build's output latches and the car.
import ./encoding { Signature, decode }

// Adds the values in the latches to `released`, or returns false if any fails its check. The flow
// is none if it wasn't sent.
pub fn release(
  latches: [Int],
  signatures: [Signature],
  flow: Int?,
  expected_flow: Int,
  edit released: List<Int>,
) -> Bool {
  require latches.size == signatures.size

  // Each word is judged alone, so an error in one can't make up for an error in another.
  claim result
    == (flow == expected_flow
      and every i in 0..latches.size { decode(latches[i], signatures[i]) is not none })

  // After an alarm, nothing reaches the car, not even the outputs that passed.
  claim if not result { released == old released }

  // Otherwise it gets exactly the values that the words stand for.
  claim if result {
    released.size == (old released).size + latches.size
      and released[..(old released).size] == old released
      and every i in 0..latches.size {
        encoding.multiplier * released[(old released).size + i] + signatures[i] == latches[i]
      }
  }

  if flow != expected_flow { return false }

  start = released.size
  for i, word in latches {
    value = decode(word, signatures[i]) else {
      released.truncate(start)
      return false
    }

    released.push(value)
  }

  true
}
