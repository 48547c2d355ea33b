// Starts a build at any cycle of a healthy ride, and tells when a faulty ride has rejoined that
// one.
//
// The audit says what the variables and the flow hold at the start of a cycle. The other registers
// are scratch. They hold leftovers, which only a fault can bring to light, so they start as
// `unknown`, and the few trials that would read one look for it in the earlier cycles.
import ./audit { Findings }
import ./fault { Fault }
import ./liveness
import ./machine_code { CellId, Program }

// The audit shows that a healthy ride never has this word.
pub const unknown = Int.min_value()

// Searching for the reads of each 64 variables takes a walk over the whole build. Any after this
// many are taken to be carried, which can only make a ride rejoin later.
const max_searched_variables = 1024

// A variable's register holds its value times the build's scale, plus the offset.
pub data Holder { variable: Size, cell: CellId, offset: Int }

pub data Checkpoints {
  program: Program,
  scale: Int,
  holders: List<Holder>,
  carried: List<Holder>,  // the variables that a cycle may read before it writes to them
  scratch: List<CellId>,
  live_scratch: List<u64>,  // for each address
}

// Returns none if there are more scratch registers than a mask has bits, or if a cycle might read
// one before writing to it.
pub fn Checkpoints.of(program: Program, findings: Findings) -> Checkpoints? {
  cells = program.layout.variables
  holders = List.filled_by(cells.size, variable => {
    Holder { variable, cell: cells[variable], offset: findings.offsets[variable] }
  })

  searched = holders.first_items(max_searched_variables)
  var carried = copy holders[searched.size..]
  for some_holders in searched.chunks(64) {
    live = liveness.live_masks(program.code, some_holders.map(holder => holder.cell))[0]
    for bit, holder in some_holders {
      if (live >> bit) & 1 == 1 { carried.push(holder) }
    }
  }

  // A register that's never written keeps its word from power-on.
  written = program.code.filter(each => each.opcode.target is :register).map(each => each.target)
  unnamed = Set.of(written).difference(Set.of(cells))
  scratch = unnamed.keys().filter(cell => cell != program.layout.flow)
  if scratch.size > 64 { return none }
  live_scratch = liveness.live_masks(program.code, scratch)
  if live_scratch[0] != 0 { return none }
  Checkpoints { program, scale: findings.scale, holders, carried, scratch, live_scratch }
}

// Returns a register whose unknown word a ride might read, after a fault at this address.
pub inline fn Checkpoints.exposed_unknown(
  self,
  glitch: Fault,
  address: Int,
  word_in: fn(CellId) -> Int,
) -> CellId? {
  var resumed = address
  match glitch {
    :misread_left(cell) | :misread_right(cell) => if word_in(cell) == unknown { return cell }
    :flip_address(bit) => resumed = address ^ (1 << bit)
    :skip => resumed = address + 1
    :flip_register(_, _) | :swap => {}
  }

  // A bad address reads nothing.
  needed = try @live_scratch.get(resumed)

  // No scratch is live when a cycle starts, so what's live here has been written since.
  var live = needed & ~@live_scratch[address]
  while live != 0 {
    cell = @scratch[live.trailing_zeros()]
    if word_in(cell) == unknown { return cell }
    live &= live - 1
  }

  none
}
