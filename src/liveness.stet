// Works out where a register's word may still be read.
import ./machine_code { CellId, Instruction }

// Returns a mask for each address. Bit n is set if some path from there, in this cycle or a later
// one, reads `cells[n]` before it writes to it.
pub fn live_masks(code: [Instruction], cells: [CellId]) -> List<u64> {
  require cells.size <= 64

  bits = Map.of_pairs(List.filled_by(cells.size, n => (cells[n], u64(1) << n)))
  var masks = List.filled(code.size, u64(0))
  loop {
    var has_changed = false
    for address, instruction in reverse code {
      var live = live_after(masks, address, instruction)
      if instruction.opcode.target is :register { live &= ~(bits.get(instruction.target) else 0) }
      live |= (bits.get(instruction.left) else 0) | (bits.get(instruction.right) else 0)
      has_changed = has_changed or live != masks[address]
      masks[address] = live
    }

    if not has_changed { return masks }
  }
}

// A build ends with its `commit`, so every other instruction has a next one.
fn live_after(masks: [u64], address: Int, instruction: Instruction) -> u64 {
  match instruction.opcode {
    :commit => masks[0]
    :jump => masks[instruction.target]
    :jeq | :jne | :jlt | :jge => masks[instruction.target] | masks[address + 1]
    else => masks[address + 1]
  }
}
