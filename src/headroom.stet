// Shows that the words which coded.stet's arithmetic passes through fit in 64 bits, so that the
// processor never traps on a legal result. These follow its instructions by hand.
import ./encoding { Signature, Value, encode, multiplier, value_limit, word_limit }

spec fn fits(word: Int) -> Bool { -(1 << 63) <= word < 1 << 63 }
spec fn is_legal(value: Int) -> Bool { -value_limit <= value < value_limit }

pub proof fn sums_fit(x: Value, bx: Signature, y: Value, by: Signature) {
  claim fits(encode(x, bx) + encode(y, by)) and fits(encode(x, bx) - encode(y, by))
}

// This is the rule that limits A. An A of 46,342 or more would break it.
pub proof fn legal_products_fit(x: Value, bx: Signature, y: Value, signature: Signature) {
  require is_legal(x * y)

  claim fits((multiplier * x + bx) * (multiplier * y))
  claim fits(multiplier * y * -bx) and fits(multiplier * y * -bx + multiplier * signature)
  claim fits(multiplier * multiplier * x * y + multiplier * signature)
}

pub proof fn divisions_fit(x: Value, y: Value, quotient: Int, signature: Signature) {
  require 0 <= x - quotient * y < max(y, -y)

  claim fits(multiplier * quotient + signature) and fits(quotient * (multiplier * y))
}

// The `bound` instruction after each operation traps just when the interpreter finds an overflow.
pub proof fn the_bound_is_exact(value: Int, signature: Signature) {
  claim (-word_limit <= multiplier * value + signature < word_limit) == is_legal(value)
}
