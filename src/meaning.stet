// What each instruction does, in exact arithmetic. The processor is proved to do just this, and the
// proofs about the compiler and the audit start from it.
import ./machine_code { Opcode }

pub spec fn fits(word: Int) -> Bool { -(1 << 63) <= word < 1 << 63 }

pub spec fn magnitude(word: Int) -> Int { max(word, -word) }

// Division is Euclidean.
pub spec fn quotient(left: Int, right: Int) -> Int {
  opaque

  claim if right != 0 { 0 <= left - result * right < magnitude(right) }

  if right == 0 { return 0 }
  if left % right >= 0 {
    left / right
  } else if right > 0 {
    left / right - 1
  } else {
    left / right + 1
  }
}

// This is a promise, which no other proof calls. A coded division takes its quotient as a guess,
// and only checks the remainder's range. `quotient` claims that the right guess passes, and this
// says that no other does.
pub proof fn only_one_quotient(left: Int, right: Int, whole: Int) {
  require 0 <= left - whole * right < magnitude(right)

  claim quotient(left, right) == whole
}

spec fn unsigned(word: Int) -> Int {
  if word < 0 { word + (1 << 64) } else { word }
}

spec fn signed(bits: Int) -> Int {
  if bits >= 1 << 63 { bits - (1 << 64) } else { bits }
}

// Whether an instruction leaves the sensors and the latches alone. The rest is about those that do.
pub spec fn is_internal(opcode: Opcode) -> Bool {
  opcode is not :sense | :send | :send_flow | :commit
}

// The word that's left in the target register, if there is one.
pub spec fn word(opcode: Opcode, left: Int, right: Int) -> Int {
  match opcode {
    :move => left
    :abs => magnitude(left)
    :add => left + right
    :sub => left - right
    :mul => left * right
    :div => quotient(left, right)
    :rem => left - quotient(left, right) * right
    :remu if unsigned(right) != 0 => signed(unsigned(left) % unsigned(right))
    else => 0
  }
}

pub spec fn traps(opcode: Opcode, left: Int, right: Int) -> Bool {
  match opcode {
    :div | :rem | :remu if right == 0 => true
    :bound => left >= right or left < -right
    else => not fits(word(opcode, left, right))
  }
}

pub spec fn jumps(opcode: Opcode, left: Int, right: Int) -> Bool {
  match opcode {
    :jump => true
    :jeq => left == right
    :jne => left != right
    :jlt => left < right
    :jge => left >= right
    else => false
  }
}
