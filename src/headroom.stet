// Lemmas for the proofs about a product and a quotient. coded.stet uses them to show that its
// instructions never trap on a legal result, and audit.stet uses the second for a quotient's range.
import ./encoding { Signature, is_legal, multiplier }
import ./meaning { fits }

// The words that a multiplication passes through fit in 64 bits. This is the rule that limits A,
// and an A of 46,342 or more would break it.
pub proof fn a_product_fits_or_is_illegal(x: Int, bx: Signature, y: Int, signature: Signature) {
  spec first = (multiplier * x + bx) * (multiplier * y)
  spec share = multiplier * y * -bx
  spec sum = first + share + multiplier * signature
  claim sum == multiplier * (multiplier * (x * y) + signature)
  claim meaning.quotient(sum, multiplier) == multiplier * (x * y) + signature
  claim if is_legal(x) and is_legal(y) and is_legal(x * y) {
    fits(first) and fits(share) and fits(sum - first) and fits(sum)
  }
}

pub proof fn a_quotient_is_nearly_legal(x: Int, y: Int) {
  spec whole = meaning.quotient(x, y)
  claim if y != 0 { meaning.quotient(multiplier * x, multiplier * y) == whole }
  claim if y != 0 and is_legal(x) { meaning.magnitude(whole) <= encoding.value_limit }
}
