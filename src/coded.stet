// Compiles a controller to AN-coded arithmetic.
//
// An error leaves a wrong signature in a variable, which spreads to an output, or a wrong number in
// the flow register. The checker finds either at the end of the cycle, unless the wrong flow has
// overflowed by then. The flow is never mixed into an output: a value that's both compared and sent
// puts its error in both, and the two could cancel.
//
// Each result is written in two steps: first with whatever offset the operation leaves, and then
// corrected in place. If one instruction did both, skipping it would leave the register's old code
// word, which is valid.
import ./assembler { Assembler, Label }
import ./encoding { Signature, encode, multiplier, word_limit }
import ./flow
import ./headroom
import ./lowering { Backend, Place }
import ./machine_code { CellId, Opcode, Program }
import ./syntax { Controller, Operator, Relation }

// A cell that holds A * value + signature.
data Word { cell: CellId, signature: Signature }

type Compiler {
  out: Assembler,
  last_signature: Signature,
  variables: List<Word> = [],
  temporaries: Map<Size, Word> = Map(),
  flow: CellId,
  expected_flow: Int?,                // none after a jump, until the next label
  label_flows: List<Signature> = [],  // what every path brings to each label
  a: CellId,                          // These three are scratch, within one operation.
  b: CellId,
  c: CellId,
}

const starting_flow: Signature = 20_011

pub fn compile(controller: Controller) -> Program {
  var compiler = Compiler.new(controller)
  var sensors = List<Signature>(), outputs = List<Signature>()
  for index, sensor in controller.sensors {
    sensors.push(compiler.sense(index, compiler.variables[sensor.variable]))
  }

  lowering.lower(edit compiler, controller.body)

  compiler.start_line(0)
  compiler.start_node()
  final_flow = compiler.current_flow()
  compiler.out.emit(:send_flow, 0, compiler.flow)
  for index, variable in controller.outputs {
    compiler.out.emit(:send, u32(index), compiler.variables[variable].cell)
    outputs.push(compiler.variables[variable].signature)
  }

  compiler.steer_flow(starting_flow)
  compiler.out.emit(:commit)
  cells = compiler.variables.map(word => word.cell)
  compiler.out.finish(controller, :coded(sensors, outputs, final_flow), cells, compiler.flow)
}

fn Compiler.new(controller: Controller) -> Compiler {
  var out = Assembler()
  flow_cell = out.new_register("$flow", starting_flow)
  (a, b, c) = (out.new_register("$a"), out.new_register("$b"), out.new_register("$c"))
  var compiler = Compiler {
    out,
    last_signature: starting_flow,
    flow: flow_cell,
    expected_flow: starting_flow,
    a,
    b,
    c,
  }

  for variable in controller.variables {
    signature = compiler.new_signature()
    cell = compiler.out.new_register(variable.name, encode(variable.initial, signature))
    compiler.variables.push(Word { cell, signature })
  }

  compiler
}

fn Compiler.new_signature(edit self) -> Signature {
  @last_signature = encoding.next_signature(@last_signature)
  @last_signature
}

// Returns the signature that the sensor has to deliver.
fn Compiler.sense(edit self, index: Int, to: Word) -> Signature {
  signature = @new_signature()
  @out.emit(:sense, to.cell, @out.constant(index))
  @correct(to, signature)
  signature
}

Compiler is Backend {
  fn start_line(edit self, line: Int) { @out.line = line }
  fn start_node(edit self) { @out.start_node() }

  fn assign(edit self, to: Place, from: Place) {
    // The correction would be 0, and any bare multiple of A could stand in for that.
    if to == from { return }

    source = @operand(from)
    @copy_word(@destination(to), source)
  }

  fn calculate(edit self, to: Place, operator: Operator, left: Place, right: Place) {
    (x, y) = (@operand(left), @operand(right))
    result = @destination(to)
    match operator {
      :add => {
        @out.emit(:add, result.cell, x.cell, y.cell)
        @correct(result, x.signature + y.signature)
      }
      :subtract => @subtract(result, x, y)
      :multiply => @multiply(result, x, y)
      :divide | :remainder => @divide(result, x, y, wants_remainder: operator is :remainder)
    }

    if operator is not :remainder { @out.emit_with(:bound, 0, result.cell, word_limit) }
  }

  fn new_label(edit self) -> Label {
    @label_flows.push(@new_signature())
    @out.new_label()
  }

  // There's no correction after a jump. It would make the flow right if that jump were skipped.
  fn place(edit self, label: Label) {
    if @expected_flow is not none { @steer_flow(@label_flows[label]) }
    @out.place(label)
    @expected_flow = @label_flows[label]
  }

  fn jump(edit self, label: Label) {
    @steer_flow(@label_flows[label])
    @out.emit(:jump, label)
    @expected_flow = none
  }

  fn jump_if(edit self, relation: Relation, left: Place, right: Place, label: Label) {
    (x, y) = (@operand(left), @operand(right))
    match relation {
      :less => @jump_on_order(x, y, true, label)
      :at_least => @jump_on_order(x, y, false, label)
      :greater => @jump_on_order(y, x, true, label)
      :at_most => @jump_on_order(y, x, false, label)
      :not_equal => {
        @jump_on_order(x, y, true, label)
        @jump_on_order(y, x, true, label)
      }
      :equal => {
        unequal = @new_label()
        @jump_on_order(x, y, true, unequal)
        @jump_on_order(y, x, false, label)
        @place(unequal)
      }
    }
  }
}

fn Compiler.operand(edit self, place: Place) -> Word {
  match place {
    :number(value) => {
      signature = @new_signature()
      Word { cell: @out.constant(encode(value, signature)), signature }
    }
    :variable(variable) => @variables[variable]
    :temporary(depth) =>
      @temporaries.get(depth) else panic("a temporary is written before it's read")
  }
}

// A temporary gets a new signature for each result, so look up the operands first.
fn Compiler.destination(edit self, place: Place) -> Word {
  if place is :temporary(depth) {
    @temporaries[depth] = Word { cell: @out.temporary(depth), signature: @new_signature() }
  }

  @operand(place)
}

// Gives a word its signature, when its cell holds A * value + offset.
fn Compiler.correct(edit self, word: Word, offset: Int) {
  @out.emit(:add, word.cell, word.cell, @out.constant(word.signature - offset), word.signature)
}

fn Compiler.copy_word(edit self, to: Word, from: Word) {
  @out.emit(:move, to.cell, from.cell)
  @correct(to, from.signature)
}

// Leaves A * value in the register. It adds, because a swapped `sub` would leave -A * value, which
// looks just as valid.
fn Compiler.strip(edit self, register: CellId, word: Word) {
  @out.emit(:move, register, word.cell)
  @out.emit_with(:add, register, register, -word.signature)
}

// x is first copied to a, with a new signature, in two cases. If it has the result's signature, the
// correction would be y's signature, and y could stand in for that. If it has y's, the difference
// would be a bare 0, and any bare multiple of A could stand in for that.
fn Compiler.subtract(edit self, result: Word, x: Word, y: Word) {
  var left = x
  if x.signature == result.signature or x.signature == y.signature {
    left = Word { cell: @a, signature: @new_signature() }
    @copy_word(left, x)
  }

  @out.emit(:sub, result.cell, left.cell, y.cell)
  @correct(result, left.signature - y.signature)
}

// The bare product AAxy is never in a register, because a 0 or any other bare word could stand in
// for it. So x keeps its signature, and one addition both takes out that signature's share and puts
// in a new one.
fn Compiler.multiply(edit self, result: Word, x: Word, y: Word) {
  signature = @new_signature()
  @strip(@b, y)                    // Ay
  @out.emit(:mul, @a, x.cell, @b)  // (Ax + Bx)Ay
  @out.emit_with(:mul, @b, @b, -x.signature)
  @out.emit_with(:add, @b, @b, multiplier * signature)  // AB - BxAy
  @out.emit(:add, @a, @a, @b)                           // AAxy + AB
  @out.emit_with(:div, result.cell, @a, multiplier)     // Axy + B
  @correct(result, signature)
}

// Division doesn't preserve the code, so the processor's quotient is only taken as a guess. It's
// encoded, the remainder is worked out from that word, and the flow records that
// 0 <= remainder < |y|. No other quotient passes.
fn Compiler.divide(edit self, result: Word, x: Word, y: Word, wants_remainder: Bool) {
  quotient = Word { cell: @a, signature: @new_signature() }
  remainder = Word { cell: @c, signature: @new_signature() }
  margin = Word { cell: @b, signature: @new_signature() }
  @strip(@b, y)                                  // Ay
  @out.emit_with(:sub, @a, x.cell, x.signature)  // Ax
  @out.emit(:div, @a, @a, @b)                    // q
  @out.emit_with(:mul, @a, @a, multiplier)
  @correct(quotient, 0)                     // Aq + B
  @out.emit_with(:div, @c, @a, multiplier)  // q again
  @out.emit(:mul, @c, @c, @b)
  @out.emit(:sub, @c, x.cell, @c)
  @correct(remainder, x.signature)  // Ar + B
  @out.emit(:abs, @b, @b)
  @out.emit(:sub, @b, @c, @b)
  @correct(margin, remainder.signature)  // A(r - |y|) + B

  // This comes first, because a fold leaves the remainder's signature in b, where it reads as a 0.
  @copy_word(result, if wants_remainder { remainder } else { quotient })
  _ = @fold(margin, is_negative: true)
  _ = @fold(remainder, is_negative: false)
}

// Jumps if `x < y` has the given answer.
//
// Each way out expects its own flow, and only the one that jumps is steered to the label's. If that
// were done before the branch, all the tests that share a label would leave the same flow, and a
// wild jump could pass over one of them unnoticed.
fn Compiler.jump_on_order(edit self, x: Word, y: Word, is_less: Bool, label: Label) {
  difference = Word { cell: @a, signature: @new_signature() }
  stay = @new_label()
  @subtract(difference, x, y)
  flow_if_staying = @fold(difference, is_negative: is_less)
  @out.emit(if is_less { :jge } else { :jlt }, stay, difference.cell)
  @jump(label)
  @out.place(stay)
  @expected_flow = flow_if_staying
}

// Folds a word's signature and sign into the flow, and expects the given sign. Returns the flow
// that the other sign would leave. This overwrites b.
fn Compiler.fold(edit self, word: Word, is_negative: Bool) -> Int {
  before = @new_signature()
  @steer_flow(before)  // This keeps a right flow small.
  @out.emit_with(:remu, @b, word.cell, multiplier)
  @out.emit_with(:mul, @flow, @flow, flow.factor)
  @out.emit(:add, @flow, @flow, @b)
  @expected_flow = flow.after_decision(before, word.signature, is_negative)
  flow.after_decision(before, word.signature, not is_negative)
}

// Brings the flow to a signature. It adds and never sets, so a wrong flow stays wrong.
fn Compiler.steer_flow(edit self, signature: Signature) {
  @correct(Word { cell: @flow, signature }, @current_flow())
  @expected_flow = signature
}

fn Compiler.current_flow(self) -> Int {
  @expected_flow else panic("every jump is followed by a label")
}
