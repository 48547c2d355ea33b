// Compiles a controller to AN-coded arithmetic.
//
// An error leaves a wrong signature in a variable, which spreads to an output, or a wrong number in
// the flow register. The checker finds either at the end of the cycle, unless the wrong flow has
// overflowed by then. The flow is never mixed into an output: a value that's both compared and sent
// puts its error in both, and the two could cancel.
//
// Each result is written in two steps: first with whatever offset the operation leaves, and then
// corrected in place. If one instruction did both, skipping it would leave the register's old code
// word, which is valid.
part coded_terms

import ./assembler { Assembler, Label }
import ./encoding { Signature, encode, is_legal, multiplier, word_limit }
import ./flow
import ./headroom
import ./interpreter
import ./meaning { fits }
import ./lowering { Backend, Place }
import ./machine_code { CellId, Opcode, Program }
import ./syntax { Controller, Operator, Relation }

// A cell that holds A * value + signature.
data Word { cell: CellId, signature: Signature }

type Compiler {
  out: Assembler,
  last_signature: Signature,
  variables: List<Word> = [],
  temporaries: Map<Size, Word> = Map(),
  flow: CellId,
  expected_flow: Int?,                // none after a jump, until the next label
  label_flows: List<Signature> = [],  // what every path brings to each label
  a: CellId,                          // These three are scratch, within one operation.
  b: CellId,
  c: CellId,
}

const starting_flow: Signature = 20_011

pub fn compile(controller: Controller) -> Program {
  var compiler = Compiler.new(controller)
  var sensors = List<Signature>(), outputs = List<Signature>()
  for index, sensor in controller.sensors {
    sensors.push(compiler.sense(index, compiler.variables[sensor.variable]))
  }

  lowering.lower(edit compiler, controller.body)

  compiler.start_line(0)
  compiler.start_node()
  final_flow = compiler.current_flow()
  compiler.out.emit(:send_flow, 0, compiler.flow)
  for index, variable in controller.outputs {
    compiler.out.emit(:send, u32(index), compiler.variables[variable].cell)
    outputs.push(compiler.variables[variable].signature)
  }

  compiler.steer_flow(starting_flow)
  compiler.out.emit(:commit)
  cells = compiler.variables.map(word => word.cell)
  compiler.out.finish(controller, :coded(sensors, outputs, final_flow), cells, compiler.flow)
}

fn Compiler.new(controller: Controller) -> Compiler {
  var out = Assembler()
  flow_cell = out.new_register("$flow", starting_flow)
  (a, b, c) = (out.new_register("$a"), out.new_register("$b"), out.new_register("$c"))
  var compiler = Compiler {
    out,
    last_signature: starting_flow,
    flow: flow_cell,
    expected_flow: starting_flow,
    a,
    b,
    c,
  }

  for variable in controller.variables {
    signature = compiler.new_signature()
    cell = compiler.out.new_register(variable.name, encode(variable.initial, signature))
    compiler.variables.push(Word { cell, signature })
  }

  compiler
}

fn Compiler.new_signature(edit self) -> Signature {
  @last_signature = encoding.next_signature(@last_signature)
  @last_signature
}

// Returns the signature that the sensor has to deliver.
fn Compiler.sense(edit self, index: Int, to: Word) -> Signature {
  signature = @new_signature()
  @out.emit(:sense, to.cell, @out.constant(index))
  @correct(to, signature)
  signature
}

Compiler is Backend {
  fn start_line(edit self, line: Int) { @out.line = line }
  fn start_node(edit self) { @out.start_node() }

  fn assign(edit self, to: Place, from: Place) {
    // The correction would be 0, and any bare multiple of A could stand in for that.
    if to == from { return }

    source = @operand(from)
    @copy_word(@destination(to), source)
  }

  fn calculate(edit self, to: Place, operator: Operator, left: Place, right: Place) {
    (x, y) = (@operand(left), @operand(right))
    target = @destination(to)
    @operate(target, operator, x, y)
    @out.end_operation(target.cell)
  }

  fn new_label(edit self) -> Label {
    @label_flows.push(@new_signature())
    @out.new_label()
  }

  // There's no correction after a jump. It would make the flow right if that jump were skipped.
  fn place(edit self, label: Label) {
    spec was = old self
    claim @out.keeps(was.out, [@flow]) and @expected_flow == @label_flows.get(label)
    claim if was.is_running() and was.expected_flow is not none {
      @carries_error_from(was, label) and @out.progress is not :jumping_to(_)
    }

    claim if was.out.progress != :running {
      @out.keeps(was.out, [])
        and @out.progress
          == if was.out.progress == :jumping_to(label) { :running } else { was.out.progress }
    }

    if @expected_flow is not none { @steer_flow(@label_flows[label]) }
    @out.place(label)
    @expected_flow = @label_flows[label]
  }

  fn jump(edit self, label: Label) {
    spec was = old self
    claim @out.keeps(was.out, [@flow])
    claim if was.is_running() {
      @carries_error_from(was, label) and @out.progress != :running
    }

    claim if was.out.progress != :running { @has_passed_over(was) }

    @steer_flow(@label_flows[label])
    @out.emit(:jump, label)
    @expected_flow = none
  }

  fn jump_if(edit self, relation: Relation, left: Place, right: Place, label: Label) {
    (x, y) = (@operand(left), @operand(right))
    @decide(relation, x, y, label)
  }
}

fn Compiler.operand(edit self, place: Place) -> Word {
  match place {
    :number(value) => {
      signature = @new_signature()
      Word { cell: @out.constant(encode(value, signature)), signature }
    }
    :variable(variable) => @variables[variable]
    :temporary(depth) =>
      @temporaries.get(depth) else panic("a temporary is written before it's read")
  }
}

// A temporary gets a new signature for each result, so look up the operands first.
fn Compiler.destination(edit self, place: Place) -> Word {
  if place is :temporary(depth) {
    @temporaries[depth] = Word { cell: @out.temporary(depth), signature: @new_signature() }
  }

  @operand(place)
}

fn Compiler.operate(edit self, to: Word, operator: Operator, x: Word, y: Word) {
  // The instructions leave the interpreter's answer and the right flow, and trap just if it finds a
  // mistake.
  claim if (old self).can_operate(to, x, y) {
    if interpreter.answer(operator, (old self).value(x), (old self).value(y)) is some(value) {
      @is_on_track() and @holds(to, value) and @out.keeps(old @out, [to.cell, @flow, @a, @b, @c])
    } else {
      @out.progress == :trapped
    }
  }

  match operator {
    :add => {
      @out.emit(:add, to.cell, x.cell, y.cell)
      @correct(to, x.signature + y.signature)
    }
    :subtract => @subtract(to, x, y)
    :multiply => @multiply(to, x, y)
    :divide | :remainder => @divide(to, x, y, wants_remainder: operator is :remainder)
  }

  if operator is not :remainder { @out.emit_with(:bound, 0, to.cell, word_limit) }
}

// Gives a word its signature, when its cell holds A * value + offset.
fn Compiler.correct(edit self, word: Word, offset: Int) {
  claim @has_written(old self, word.cell, (old @out).word(word.cell) + word.signature - offset)

  @out.emit(:add, word.cell, word.cell, @out.constant(word.signature - offset), word.signature)
}

fn Compiler.copy_word(edit self, to: Word, from: Word) {
  claim if (old @out).has_cell(from.cell) {
    @has_written(old self, to.cell, (old @out).word(from.cell) + to.signature - from.signature)
  }

  @out.emit(:move, to.cell, from.cell)
  @correct(to, from.signature)
}

// Leaves A * value in the register. It adds, because a swapped `sub` would leave -A * value, which
// looks just as valid.
fn Compiler.strip(edit self, register: CellId, word: Word) {
  claim if (old @out).has_cell(word.cell) {
    @has_written(old self, register, (old @out).word(word.cell) - word.signature)
  }

  @out.emit(:move, register, word.cell)
  @out.emit_with(:add, register, register, -word.signature)
}

// x is first copied to a, with a new signature, in two cases. If it has the result's signature, the
// correction would be y's signature, and y could stand in for that. If it has y's, the difference
// would be a bare 0, and any bare multiple of A could stand in for that.
fn Compiler.subtract(edit self, to: Word, x: Word, y: Word) {
  spec was = old self
  claim if was.out.progress != :running { @has_passed_over(was) }
  claim if was.is_running()
      and was.is_operand(x)
      and was.is_operand(y)
      and was.out.is_register(to.cell) {
    difference = (was.out.word(x.cell) - x.signature) - (was.out.word(y.cell) - y.signature)
    @out.keeps(was.out, [to.cell, @a])
      and if @out.progress == :trapped {
        not (was.is_sound(x) and was.is_sound(y))
      } else {
        @is_running() and @out.word(to.cell) == difference + to.signature
      }
  }

  var left = x
  if x.signature == to.signature or x.signature == y.signature {
    left = Word { cell: @a, signature: @new_signature() }
    @copy_word(left, x)
  }

  @out.emit(:sub, to.cell, left.cell, y.cell)
  @correct(to, left.signature - y.signature)
}

// The bare product AAxy is never in a register, because a 0 or any other bare word could stand in
// for it. So x keeps its signature, and one addition both takes out that signature's share and puts
// in a new one.
fn Compiler.multiply(edit self, to: Word, x: Word, y: Word) {
  spec was = old self
  spec is_ready = was.can_operate(to, x, y)
  spec product = was.value(x) * was.value(y)
  claim if is_ready and @out.progress == :trapped { not is_legal(product) }
  claim if is_ready and @out.progress != :trapped {
    @has_run_from(was, [to.cell, @a, @b]) and @holds(to, product)
  }

  signature = @new_signature()
  proof headroom.a_product_fits_or_is_illegal(was.value(x), x.signature, was.value(y), signature)
  @strip(@b, y)  // Ay
  @scale_product(x, signature)
  @out.emit_with(:div, to.cell, @a, multiplier)  // Axy + B
  @correct(to, signature)
}

// Leaves AAxy + AB in a, given Ay in b.
fn Compiler.scale_product(edit self, x: Word, signature: Signature) {
  spec was = old self
  spec first = was.out.word(x.cell) * was.out.word(was.b)
  spec share = was.out.word(was.b) * -x.signature
  spec sum = first + share + multiplier * signature
  claim if was.is_running() and was.is_operand(x) {
    if fits(first) and fits(share) and fits(sum - first) and fits(sum) {
      @has_run_from(was, [@a, @b]) and @out.word(@a) == sum
    } else {
      @out.progress == :trapped
    }
  }

  @out.emit(:mul, @a, x.cell, @b)  // (Ax + Bx)Ay
  @out.emit_with(:mul, @b, @b, -x.signature)
  @out.emit_with(:add, @b, @b, multiplier * signature)  // AB - BxAy
  @out.emit(:add, @a, @a, @b)
}

// Division doesn't preserve the code, so the processor's quotient is only taken as a guess. It's
// encoded, the remainder is worked out from that word, and the flow records that
// 0 <= remainder < |y|. No other quotient passes.
fn Compiler.divide(edit self, to: Word, x: Word, y: Word, wants_remainder: Bool) {
  spec was = old self
  spec whole = meaning.quotient(was.value(x), was.value(y))
  spec rest = was.value(x) - whole * was.value(y)
  claim if was.can_operate(to, x, y) and was.value(y) == 0 { @out.progress == :trapped }
  claim if was.can_operate(to, x, y) and was.value(y) != 0 {
    @is_on_track()
      and @holds(to, if wants_remainder { rest } else { whole })
      and @out.keeps(was.out, [to.cell, @flow, @a, @b, @c])
  }

  quotient = Word { cell: @a, signature: @new_signature() }
  remainder = Word { cell: @c, signature: @new_signature() }
  margin = Word { cell: @b, signature: @new_signature() }
  @guess_quotient(quotient, x, y)
  @find_remainder(remainder, x, quotient)
  @find_margin(margin, remainder)

  // This comes first, because a fold leaves the remainder's signature in b, where it reads as a 0.
  @copy_word(to, if wants_remainder { remainder } else { quotient })
  proof flow.any_remainder_shows_the_sign(rest - meaning.magnitude(was.value(y)), margin.signature)
  proof flow.any_remainder_shows_the_sign(rest, remainder.signature)
  _ = @fold(margin, is_negative: true)
  _ = @fold(remainder, is_negative: false)
}

// This leaves Ay in b, for the next two.
fn Compiler.guess_quotient(edit self, quotient: Word, x: Word, y: Word) {
  proved require quotient.cell == @a
  spec was = old self
  spec is_ready = was.is_running() and was.is_sound(x) and was.is_sound(y)
  spec whole = meaning.quotient(was.value(x), was.value(y))
  claim if is_ready and was.value(y) == 0 { @out.progress == :trapped }
  claim if is_ready and was.value(y) != 0 {
    @has_run_from(was, [@a, @b])
      and @holds(quotient, whole)
      and @out.word(@b) == multiplier * was.value(y)
  }

  proof headroom.a_quotient_is_nearly_legal(was.value(x), was.value(y))
  @strip(@b, y)                                  // Ay
  @out.emit_with(:sub, @a, x.cell, x.signature)  // Ax
  @out.emit(:div, @a, @a, @b)                    // q
  @out.emit_with(:mul, @a, @a, multiplier)
  @correct(quotient, 0)  // Aq + B
}

fn Compiler.find_remainder(edit self, remainder: Word, x: Word, quotient: Word) {
  proved require remainder.cell == @c, quotient.cell == @a
  spec was = old self
  spec rest = multiplier * was.value(x)
    - meaning.quotient(was.out.word(was.a), multiplier) * was.out.word(was.b)
  claim if was.is_running() and was.is_sound(x) and 0 <= rest < word_limit {
    @has_run_from(was, [@c]) and @out.word(@c) == rest + remainder.signature
  }

  @out.emit_with(:div, @c, quotient.cell, multiplier)  // q again
  @out.emit(:mul, @c, @c, @b)
  @out.emit(:sub, @c, x.cell, @c)
  @correct(remainder, x.signature)  // Ar + B
}

fn Compiler.find_margin(edit self, margin: Word, remainder: Word) {
  proved require margin.cell == @b, remainder.cell == @c
  spec was = old self
  spec size = meaning.magnitude(was.out.word(was.b))
  claim if was.is_running() and size <= word_limit and 0 <= was.out.word(@c) < word_limit {
    @has_run_from(was, [@b])
      and @out.word(@b) == was.out.word(@c) - remainder.signature - size + margin.signature
  }

  @out.emit(:abs, @b, @b)
  @out.emit(:sub, @b, @c, @b)
  @correct(margin, remainder.signature)  // A(r - |y|) + B
}

fn Compiler.decide(edit self, relation: Relation, x: Word, y: Word, label: Label) {
  spec was = old self

  // Without a fault, the instructions jump just if the relation holds, and leave the right flow.
  claim if was.can_compare(x, y, label)
      and was.is_on_track()
      and was.is_sound(x)
      and was.is_sound(y) {
    @has_decided(interpreter.compare(relation, was.value(x), was.value(y)), label)
  }

  // Comparing a corrupted word leaves it as it was, and spoils the flow too, whichever way that
  // goes.
  claim if was.can_compare(x, y, label) { @out.keeps(was.out, [@flow, @a, @b]) }
  claim if was.can_compare(x, y, label) and was.is_damaged(x, y) { @shows_damage(label) }

  match relation {
    :less => @jump_on_order(x, y, true, label)
    :at_least => @jump_on_order(x, y, false, label)
    :greater => @jump_on_order(y, x, true, label)
    :at_most => @jump_on_order(y, x, false, label)
    :not_equal => {
      @jump_on_order(x, y, true, label)
      @jump_on_order(y, x, true, label)
    }
    :equal => {
      unequal = @new_label()
      @jump_on_order(x, y, true, unequal)
      @jump_on_order(y, x, false, label)
      @place(unequal)
    }
  }
}

// Jumps if `x < y` has the given answer.
//
// Each way out expects its own flow, and only the one that jumps is steered to the label's. If that
// were done before the branch, all the tests that share a label would leave the same flow, and a
// wild jump could pass over one of them unnoticed.
fn Compiler.jump_on_order(edit self, x: Word, y: Word, is_less: Bool, label: Label) {
  spec was = old self
  claim if was.can_compare(x, y, label) { @out.keeps(was.out, [@flow, @a, @b]) }
  claim if was.can_compare(x, y, label)
      and was.is_on_track()
      and was.is_sound(x)
      and was.is_sound(y) {
    @has_decided((was.value(x) < was.value(y)) == is_less, label)
  }

  claim if was.can_compare(x, y, label) and was.is_damaged(x, y) { @shows_damage(label) }
  claim if was.out.progress == :trapped
      or (was.out.progress is :jumping_to(other) and was.out.has_label(other)) {
    @has_passed_over(was)
  }

  claim was.label_flows.is_prefix_of(@label_flows) and @expected_flow is not none
  claim every other: Label { @out.has_label(other) or not was.out.has_label(other) }

  difference = Word { cell: @a, signature: @new_signature() }
  stay = @new_label()
  @subtract(difference, x, y)
  proof flow.any_remainder_shows_the_sign(was.value(x) - was.value(y), difference.signature)
  proof flow.a_corrupted_word_has_another_remainder(@out.word(@a), difference.signature)
  flow_if_staying = @fold(difference, is_negative: is_less)
  @branch(difference, is_less, label, stay, flow_if_staying)
}

fn Compiler.branch(
  edit self,
  difference: Word,
  is_less: Bool,
  label: Label,
  stay: Label,
  flow_if_staying: Int,
) {
  spec was = old self
  claim @out.keeps(was.out, [@flow]) and @expected_flow == flow_if_staying
  claim if was.out.progress != :running and was.out.progress != :jumping_to(stay) {
    @has_passed_over(was)
  }

  claim if was.is_running() and label != stay {
    if (was.out.word(difference.cell) < 0) == is_less {
      @carries_error_from(was, label) and @out.progress != :running
    } else {
      @has_passed_over(was)
    }
  }

  @out.emit(if is_less { :jge } else { :jlt }, stay, difference.cell)
  @jump(label)
  @out.place(stay)
  @expected_flow = flow_if_staying
}

// Folds a word's signature and sign into the flow, and expects the given sign. Returns the flow
// that the other sign would leave. This overwrites b.
fn Compiler.fold(edit self, word: Word, is_negative: Bool) -> Int {
  spec was = old self
  claim if was.out.progress != :running { @has_passed_over(was) }

  claim if was.is_running() and was.out.has_cell(word.cell) and word.cell != @flow {
    folded =
      flow.factor * was.flow_error() + meaning.word(:remu, was.out.word(word.cell), multiplier)
    @out.keeps(was.out, [@flow, @b])
      and if @out.progress == :trapped {
        was.flow_error() != 0
      } else {
        @is_running()
          and @flow_error() == folded - flow.residue(word.signature, is_negative)
          and @out.word(@flow) - result == folded - flow.residue(word.signature, not is_negative)
      }
  }

  before = @new_signature()
  @steer_flow(before)  // This keeps a right flow small.
  @out.emit_with(:remu, @b, word.cell, multiplier)
  @out.emit_with(:mul, @flow, @flow, flow.factor)
  @out.emit(:add, @flow, @flow, @b)
  @expected_flow = flow.after_decision(before, word.signature, is_negative)
  flow.after_decision(before, word.signature, not is_negative)
}

// Brings the flow to a signature. It adds and never sets, so a wrong flow stays wrong.
fn Compiler.steer_flow(edit self, signature: Signature) {
  claim @expected_flow == signature
  claim @has_written(old self, @flow, signature + (old self).flow_error())

  @correct(Word { cell: @flow, signature }, @current_flow())
  @expected_flow = signature
}

fn Compiler.current_flow(self) -> Int {
  @expected_flow else panic("every jump is followed by a label")
}
