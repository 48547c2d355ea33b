// The simulated processor's programs. It has 64-bit cells, some of which are registers and the rest
// read-only constants, and every instruction has the form `opcode target, left, right`.
import ./encoding { Signature, Value }

// A position in a program's cells.
pub type CellId = u32

// Every program starts with a constant 0, which also fills the operands that an opcode doesn't
// read.
pub const zero: CellId = 0

pub type Target = register | address | output | unused

// Arithmetic is signed, and traps if its result doesn't fit in 64 bits.
pub table Opcode | target: Target | operands: Int {
  move           | :register      | 1
  abs            | :register      | 1
  add            | :register      | 2
  sub            | :register      | 2
  mul            | :register      | 2
  div            | :register      | 2  // Euclidean, as in the language
  rem            | :register      | 2
  remu           | :register      | 2  // reads both operands as unsigned
  bound          | :unused        | 2  // traps unless -right <= left < right
  jump           | :address       | 0
  jeq            | :address       | 2
  jne            | :address       | 2
  jlt            | :address       | 2
  jge            | :address       | 2
  sense          | :register      | 1  // reads sensor number `left`
  send           | :output        | 1  // puts `left` in an output's latch
  send_flow      | :unused        | 1  // puts `left` in the flow's latch
  commit         | :unused        | 0  // passes the latches to the car, and starts the next cycle
}

pub data Instruction { opcode: Opcode, target: u32 = 0, left: CellId = zero, right: CellId = zero }

// The hardware around the processor, which faults don't reach.
pub type Wiring =
  // Nothing is checked, and a latch keeps its value until the next `send`.
  | plain(initial_outputs: List<Value>)
  // Sensors deliver code words, and a checker stands between the latches and the car. It knows each
  // output's signature, and the flow that every cycle has to end with.
  | coded(sensors: List<Signature>, outputs: List<Signature>, flow: Int)

pub data Register { cell: CellId, name: Text }

// What the compiler knew about an instruction. Line 0 is the start or the end of the cycle.
pub data Origin { line: Int, result_signature: Signature? = none }

// Where the compiler says that things are. The audit takes none of it on trust.
pub data Layout {
  variables: List<CellId> = [],
  flow: CellId? = none,
  starts: List<u32> = [],  // the address of each of the flowchart's nodes, and then of its end

  // For each address, whether it leaves the result of one of the source's operations.
  leaves_result: List<Bool> = [],
}

pub data Program {
  code: List<Instruction>,
  cells: List<Int>,  // as they are at power-on
  wiring: Wiring,
  sensor_count: Size,
  registers: List<Register>,  // in the order of their cells
  origins: List<Origin>,      // one for each instruction
  layout: Layout = Layout {},
}
