// The flow signature, which is a running digest of a cycle's branch decisions.
//
// A comparison subtracts two code words. Read as unsigned, a negative word is 2^64 larger, so the
// difference's remainder modulo A shows both its signature and its sign. The coded build folds that
// remainder into its flow register, and the compiler works out here what each path should hold.
import ./encoding { Signature, Value, multiplier }
import ./processor

pub type Residue = Int where 0 <= it < multiplier

// The flow is multiplied by this at each decision, so that equal and opposite errors don't cancel.
pub const factor = 28_621

const sign_residue = 1_899  // 2^64 modulo A

pub fn after_decision(flow: Residue, signature: Signature, is_negative: Bool) -> Residue {
  fold(flow, residue(signature, is_negative))
}

// What the coded build does to its flow at each decision, whatever the remainder is.
fn fold(flow: Residue, remainder: Residue) -> Residue { (flow * factor + remainder) % multiplier }

fn residue(signature: Signature, is_negative: Bool) -> Residue {
  if is_negative { (signature + sign_residue) % multiplier } else { signature }
}

pub proof fn the_remainder_shows_the_sign(left: Value, right: Value, signature: Signature) {
  claim processor.unsigned_remainder(multiplier * (left - right) + signature, multiplier)
    == residue(signature, left < right)
}

pub proof fn the_wrong_branch_changes_the_flow(flow: Residue, signature: Signature) {
  claim after_decision(flow, signature, true) != after_decision(flow, signature, false)
}

// A corrupted word shows in the flow, whichever branch it leads to.
pub proof fn a_corrupted_word_changes_the_flow(flow: Residue, signature: Signature, word: Int) {
  require word.floor_mod(multiplier) != signature

  claim fold(flow, processor.unsigned_remainder(word, multiplier))
    != after_decision(flow, signature, word < 0)
}

// No later decision can put a wrong flow right, even one on a corrupted word.
pub proof fn a_wrong_flow_stays_wrong(
  expected: Residue,
  actual: Residue,
  expected_remainder: Residue,
  actual_remainder: Residue,
) {
  require expected != actual

  claim fold(expected, expected_remainder) != fold(actual, actual_remainder)
}
