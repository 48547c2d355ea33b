// The flow signature, which is a running digest of a cycle's branch decisions.
//
// A comparison subtracts two code words. Read as unsigned, a negative word is 2^64 larger, so the
// difference's remainder modulo A shows both its signature and its sign. The coded build folds that
// remainder into its flow register, and the compiler works out here what each path should hold.
import ./encoding { Signature, multiplier }
import ./meaning

pub type Residue = Int where 0 <= it < multiplier

// The flow is multiplied by this at each decision, and is never reduced modulo A. The factor is
// over twice any remainder, so an error in the flow can only grow. Within a few decisions it
// overflows, which stops the car even if a corrupted value is keeping a loop going.
pub const factor = 1 << 17

const sign_residue = 1_899  // 2^64 modulo A

pub fn after_decision(flow: Signature, signature: Signature, is_negative: Bool) -> Int {
  claim never panics  // So a right flow never overflows.

  Int(fold(flow, residue(signature, is_negative)))
}

// What the coded build does to its flow at each decision, whatever the remainder is.
fn fold(flow: Int, remainder: Residue) -> i128 { i128(flow) * factor + remainder }

pub fn residue(signature: Signature, is_negative: Bool) -> Residue {
  if is_negative { (signature + sign_residue) % multiplier } else { signature }
}

// These two are lemmas for coded.stet's proofs about a comparison and a division.

pub proof fn any_remainder_shows_the_sign(value: Int, signature: Signature) {
  spec word = multiplier * value + signature
  claim if meaning.fits(word) {
    meaning.word(:remu, word, multiplier) == residue(signature, value < 0)
  }
}

pub proof fn a_corrupted_word_has_another_remainder(word: Int, signature: Signature) {
  claim if meaning.fits(word) and (word - signature) % multiplier != 0 {
    meaning.word(:remu, word, multiplier) != residue(signature, word < 0)
  }
}

// These two are promises about the flow. They stand by themselves, so no other proof calls them.

// coded.stet's claims suppose that a jump goes where its operand says. This is for one that
// doesn't.
pub proof fn the_wrong_branch_changes_the_flow(flow: Signature, signature: Signature) {
  claim after_decision(flow, signature, true) != after_decision(flow, signature, false)
}

// No later decision can put a wrong flow right, even one on a corrupted word, and the error grows.
pub proof fn a_wrong_flow_stays_wrong(
  expected: Signature,
  actual: Int,
  expected_remainder: Residue,
  actual_remainder: Residue,
) {
  require expected != actual

  claim fold(expected, expected_remainder) != fold(actual, actual_remainder)
  claim distance(fold(expected, expected_remainder), fold(actual, actual_remainder))
    >= (1 << 16) * distance(expected, actual)
}

spec fn distance(a: Int, b: Int) -> Int { max(a - b, b - a) }
