// Shows that the words which coded.stet's arithmetic passes through fit in 64 bits, so that the
// processor never traps on a legal result. The claims in coded.stet tie these formulas to the
// instructions that it emits.
import ./encoding { Signature, Value, encode, is_legal, multiplier, word_limit }
import ./meaning { fits }

pub proof fn sums_fit(x: Value, bx: Signature, y: Value, by: Signature) {
  claim fits(encode(x, bx) + encode(y, by)) and fits(encode(x, bx) - encode(y, by))
}

// This is the rule that limits A. An A of 46,342 or more would break it.
pub proof fn legal_products_fit(x: Value, bx: Signature, y: Value, signature: Signature) {
  require is_legal(x * y)

  claim fits((multiplier * x + bx) * (multiplier * y))
  claim fits(multiplier * y * -bx) and fits(multiplier * y * -bx + multiplier * signature)
  claim fits(multiplier * multiplier * x * y + multiplier * signature)
}

// This puts the last lemma as the multiplying instructions need it.
pub proof fn a_product_fits_or_is_illegal(x: Int, bx: Signature, y: Int, signature: Signature) {
  spec first = (multiplier * x + bx) * (multiplier * y)
  spec share = multiplier * y * -bx
  spec sum = first + share + multiplier * signature
  claim sum == multiplier * (multiplier * (x * y) + signature)
  claim meaning.quotient(sum, multiplier) == multiplier * (x * y) + signature
  claim if is_legal(x) and is_legal(y) and is_legal(x * y) {
    fits(first) and fits(share) and fits(sum - first) and fits(sum)
  }
}

pub proof fn a_quotient_is_nearly_legal(x: Int, y: Int) {
  spec whole = meaning.quotient(x, y)
  claim if y != 0 { meaning.quotient(multiplier * x, multiplier * y) == whole }
  claim if y != 0 and is_legal(x) { meaning.magnitude(whole) <= encoding.value_limit }
}

pub proof fn divisions_fit(x: Value, y: Value, quotient: Int, signature: Signature) {
  require 0 <= x - quotient * y < max(y, -y)

  claim fits(multiplier * quotient + signature) and fits(quotient * (multiplier * y))
}

// The `bound` instruction after each operation traps just when the interpreter finds an overflow.
pub proof fn the_bound_is_exact(value: Int, signature: Signature) {
  claim (-word_limit <= multiplier * value + signature < word_limit) == is_legal(value)
}
