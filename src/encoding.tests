expect encode(2, 7) == 92_625
expect decode(92_625, 7) == 2
expect decode(-46_302, 7) == -1
expect decode(0, 7) is none
expect flip_bit(5, 0) == 4
expect flip_bit(0, 63) == Int.min_value()

test "a word past the legal values fails its check, though its signature is right" {
  expect decode(word_limit + 7, 7) is none
  expect decode(-word_limit - multiplier + 7, 7) is none
}

test "every signature is handed out before one repeats" {
  var seen = Set<Int>(), signature: Signature = 1
  for _ in 1..multiplier {
    seen.add(signature)
    signature = next_signature(signature)
  }

  expect seen.size == multiplier - 1
}

// Flipping a bit adds or subtracts a power of two, so this covers every word.
test "no flip of two or three bits keeps a word's signature" {
  changes = List.filled_by(64, bit => Int((u64(1) << bit) % multiplier))
  for i in 0..64 {
    for j in 0..i {
      for pair in [changes[i] + changes[j], changes[i] - changes[j]] {
        expect pair % multiplier != 0
        expect changes[..j].all(third => {
          (pair + third) % multiplier != 0 and (pair - third) % multiplier != 0
        })
      }
    }
  }
}
