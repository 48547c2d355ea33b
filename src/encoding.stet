// The AN code. A value x with signature B is held in a 64-bit word as A * x + B.

pub const value_limit = 1 << 31

// The legal values of the control language.
pub type Value = Int where -value_limit <= it < value_limit

pub spec fn is_legal(value: Int) -> Bool { -value_limit <= value < value_limit }

// This is A. It's prime, so multiplying by a smaller number can't hide an error. No flip of up to
// three bits changes a word by a multiple of it. And it's just small enough that the product of two
// code words fits in a word whenever the product of their values is legal.
pub const multiplier = 46_309

// A signature is never 0, so a word of zeros is never valid. It's less than A, so a code word has
// the same sign as its value, and lies in `-word_limit..word_limit` only if its value is legal.
pub type Signature = Int where 0 < it < multiplier

pub const word_limit = multiplier * value_limit

// The powers of this number, modulo A, go through all 46,308 signatures before they repeat.
const signature_generator = 12_347

pub fn encode(value: Value, signature: Signature) -> Int {
  claim never panics
  claim -word_limit <= result < word_limit
  claim (result < 0) == (value < 0)

  multiplier * value + signature
}

// Returns the value in a word, or none if the word fails its check.
pub fn decode(word: Int, signature: Signature) -> Value? {
  claim never panics
  claim if result is some(value) { word == encode(value, signature) }

  if word.floor_mod(multiplier) != signature { return none }
  Value.of(word.floor_div(multiplier))
}

// Returns the signature to hand out after this one. Counting up wouldn't do, because sums of
// different signatures would often be equal.
pub fn next_signature(signature: Signature) -> Signature {
  signature * signature_generator % multiplier
}

pub fn flip_bit(word: Int, bit: Int) -> Int {
  require 0 <= bit < 64
  claim result == word + (1 << bit) or result == word - (1 << bit)

  word ^ Int.wrap(u64(1) << bit)
}

// The rest are promises about the code. They stand by themselves, so no other proof calls them.

// The `bound` instruction passes a valid word just if its value is legal. coded.stet's claims only
// cover the results of legal operands, and this is for any value that a fault may leave.
pub proof fn the_bound_is_exact(value: Int, signature: Signature) {
  claim (-word_limit <= multiplier * value + signature < word_limit) == is_legal(value)
}

pub proof fn every_legal_value_passes_its_check(value: Value, signature: Signature) {
  claim decode(encode(value, signature), signature) == value
}

pub proof fn another_signature_fails_the_check(
  value: Value,
  actual: Signature,
  expected: Signature,
) {
  require actual != expected

  claim decode(encode(value, actual), expected) is none
}

pub proof fn a_flipped_bit_fails_the_check(value: Value, signature: Signature, bit: Int) {
  require 0 <= bit < 64

  claim decode(flip_bit(encode(value, signature), bit), signature) is none
}
