// Checks a build against its controller once, for every ride at the same time.
//
// Each node of the flowchart is run with unknown values in the variables, both as source and as
// machine code. If they always agree, then on any ride where the controller makes no mistake, the
// build finishes with the right outputs and no alarm. It then takes a known number of steps at each
// node, and has known words in its variables, so a campaign needn't run it up to the fault.
//
// Each side's values are sums of multiples of the unknowns. Where those multiples grow too large
// for a word, the node is run again with an alias for each operation's result (audit_aliases.stet).
part audit_aliases, audit_terms

import ./algebra { Algebra, Doubt, Form, number }
import ./encoding { is_legal, multiplier, value_limit }
import ./flowchart { Node, NodeId, Order, Test }
import ./machine_code { CellId, Instruction, Opcode, Program, zero }
import ./headroom
import ./interpreter
import ./meaning
import ./processor
import ./syntax { Controller, Expression, Operator, VariableId }

// What holds on every healthy ride. Between nodes, a variable's register holds its value times
// `scale`, plus its offset. A cycle starts with the flow as it is at power-on, and needs nothing
// from any other register.
pub data Findings {
  scale: Int,
  offsets: List<Int>,
  fixed_steps: Int,  // for each cycle's sensors and outputs
  assignment_steps: Map<NodeId, Int>,
  test_steps: Map<NodeId, [Int; Order.all.size]>,
}

// The most steps that a cycle can take, if it passes through each node once at most.
pub fn Findings.max_sweep_steps(self) -> Int {
  @fixed_steps
    + @assignment_steps.values().sum()
    + @test_steps.values().sum(steps => steps.max() else panic("there's a count for each Order"))
}

// Returns none if the build is wrong, or if the audit can't tell.
pub fn check(controller: Controller, nodes: [Node], program: Program) -> Findings? {
  if not is_wired_for(controller, program) or not is_well_formed(controller, program) {
    return none
  }

  walk(Auditor(controller, program), nodes) catch _ { none }
}

// The walk only looks at one cycle's instructions, and not at the hardware around them.
fn is_wired_for(controller: Controller, program: Program) -> Bool {
  if program.sensor_count != controller.sensors.size { return false }
  match program.wiring {
    :plain(latches) => latches == controller.outputs.map(each => controller.variables[each].initial)
    :coded(sensors, outputs, _) =>
      sensors.size == controller.sensors.size and outputs.size == controller.outputs.size
  }
}

// The lanes rely on all of this, even in code that only a fault can reach.
fn is_well_formed(controller: Controller, program: Program) -> Bool {
  registers = registers_of(program)
  for address, instruction in program.code {
    opcode = instruction.opcode
    if opcode.operands < 1 and instruction.left != zero { return false }
    if opcode.operands < 2 and instruction.right != zero { return false }
    if max(instruction.left, instruction.right) >= program.cells.size { return false }
    if (opcode is :commit) != (address == program.code.size - 1) { return false }
    if opcode is :sense and not (0 <= program.cells[instruction.left] < program.sensor_count) {
      return false
    }

    has_target = match opcode.target {
      :register => registers.has(instruction.target)
      :address => instruction.target < program.code.size
      :output => instruction.target < controller.outputs.size
      :unused => true
    }

    if not has_target { return false }
  }

  program.cells.get(zero) == 0
}

fn registers_of(program: Program) -> Set<CellId> {
  Set.of(program.registers.map(register => register.cell))
}

type Auditor {
  controller: read Controller,
  program: read Program,
  scale: Int,
  offsets: List<Int>,
  variable_in: Map<CellId, Size>,
  registers: Set<CellId>,
  flows: List<Int?>,  // what every path brings to each node, once one has
}

// One way through a node. An assignment has one, and a test has one for each Order.
type Route =
  | assignment(variable: VariableId, value: read Expression, next: NodeId)
  | test(read Test, Order)

// Both sides' state, within one node.
type Stretch {
  algebra: Algebra = Algebra(),
  assigned: Map<Size, Form> = Map(),   // the variables that the source has changed
  written: Map<CellId, Form> = Map(),  // the registers that the machine code has
  sent: Map<u32, Form> = Map(),
  sent_flow: Form? = none,
  notation: Notation = :multiplied_out,
  flow: Int,  // at the start
  address: Int,
  steps: Int = 0,
}
  claim every method {
    @algebra.world == old @algebra.world
      and if @algebra.atoms_hold() { (old @algebra).atoms_hold() }
  }

fn Auditor.new(controller: Controller, program: Program) -> Auditor {
  scale = if program.wiring is :plain(_) { 1 } else { multiplier }
  var offsets = List<Int>(), variable_in = Map<CellId, Size>()
  for variable, cell in program.layout.variables {
    offsets.push(program.cells[cell] - scale * controller.variables[variable].initial)
    variable_in[cell] = variable
  }

  registers = registers_of(program)
  flows = List<Int?>.filled(program.layout.starts.size, none)
  Auditor { controller, program, scale, offsets, variable_in, registers, flows }
}

fn confirm(is_so: Bool) {
  if not is_so { fail Doubt.unclear }
}

fn walk(take auditor: Auditor, nodes: [Node]) -> Findings {
  confirm(auditor.flows.size == nodes.size + 1)
  confirm(auditor.variable_in.size == auditor.controller.variables.size)
  var fixed_steps = auditor.check_sensing()
  var assignment_steps = Map<NodeId, Int>(), test_steps = Map<NodeId, [Int; Order.all.size]>()
  for id, node in nodes {
    match node.action {
      :assign(variable, value, next) =>
        assignment_steps[id] = auditor.check_route(id, :assignment(variable, value, next))
      :test(asked) => {
        var steps = [0; Order.all.size]
        for order in Order.all {
          steps[Int(order)] = auditor.check_route(id, :test(asked, order))
        }

        test_steps[id] = steps
      }
    }
  }

  fixed_steps += auditor.check_sending()
  Findings {
    scale: auditor.scale,
    offsets: auditor.offsets,
    fixed_steps,
    assignment_steps,
    test_steps,
  }
}

fn Auditor.starting_flow(self) -> Int {
  if @program.layout.flow is some(cell) { @program.cells[cell] } else { 0 }
}

// This and the next two return the steps that the build takes.
fn Auditor.check_sensing(edit self) -> Int {
  var stretch = Stretch { flow: @starting_flow(), address: 0 }
  for index, sensor in @controller.sensors {
    stretch.assigned[sensor.variable] = @reading(edit stretch, index)
  }

  @arrive(edit stretch, none, 0)
}

// No healthy ride takes a route that's impossible, so its steps don't matter.
fn Auditor.check_route(edit self, id: NodeId, route: Route) -> Int {
  flow = @flows[id] else return 0
  start = Stretch { flow, address: @program.layout.starts[id] }
  @follow_in_either_notation(start, id, route) catch :impossible { 0 }
}

fn Auditor.follow(edit self, take stretch: Stretch, id: NodeId, route: Route) -> Int {
  match route {
    :assignment(variable, value, next) => {
      result = stretch.evaluate(value)
      stretch.assigned[variable] = result
      @arrive(edit stretch, id, next)
    }
    :test(asked, order) => {
      left = stretch.evaluate(asked.left)
      difference = left.minus(stretch.evaluate(asked.right))
      match order {
        :less => stretch.algebra.assume(difference, -2 * value_limit, -1)
        :equal => stretch.algebra.assume(difference, 0, 0)
        :greater => stretch.algebra.assume(difference, 1, 2 * value_limit)
      }

      @step(edit stretch)  // A test may lead back to itself.
      @arrive(edit stretch, id, asked.next(order))
    }
  }
}

fn Auditor.check_sending(edit self) -> Int {
  end = @flows.size - 1
  flow = @flows[end] else fail Doubt.unclear
  var stretch = Stretch { flow, address: @program.layout.starts[end] }
  while @next_instruction(stretch).opcode is not :commit { @step(edit stretch) }
  confirm(@check_registers(edit stretch) == @starting_flow())
  for index, variable in @controller.outputs {
    var expected = stretch.legal_input(variable)
    if @program.wiring is :coded(_, signatures, final_flow) {
      expected = number(signatures[index]).plus(expected, multiplier)
      confirm(stretch.sent_flow == number(final_flow))
    }

    confirm(stretch.sent.get(u32(index)) == expected)
  }

  stretch.steps + 1
}

// Runs the machine code up to the node that the source goes to, and compares the two there.
fn Auditor.arrive(edit self, edit stretch: Stretch, from: NodeId?, to: NodeId) -> Int {
  while stretch.address != @program.layout.starts[to] { @step(edit stretch) }
  confirm(stretch.sent.is_empty() and stretch.sent_flow is none)
  flow = @check_registers(edit stretch)

  // It would be too late to check a node that's first reached from a later one.
  if @flows[to] is none and to > (from else -1) { @flows[to] = flow }
  confirm(@flows[to] == flow)
  stretch.steps
}

// Confirms that each variable that either side has changed is right, and returns the flow.
fn Auditor.check_registers(self, edit stretch: Stretch) -> Int {
  claim if succeeds and stretch.is_real_since(old stretch) {
    every variable, cell in @program.layout.variables {
      @variable_in.get(cell) != variable or @agrees_on(old stretch, variable)
    }
  }

  changed =
    stretch.assigned.keys() + stretch.written.filter_map((cell, _) => @variable_in.get(cell))
  prove every variable, cell in @program.layout.variables {
    @variable_in.get(cell) != variable or changed.has(variable) or @agrees_on(stretch, variable)
  }

  for done, variable in changed {
    invariant if stretch.is_real_since(old stretch) {
      stretch.algebra.facts_hold() and every i in 0..done { @agrees_on(old stretch, changed[i]) }
    }

    value: Form = stretch.assigned.get(variable) else stretch.legal_input(variable)
    word = @read(edit stretch, @program.layout.variables[variable])
    confirm(word == number(@offsets[variable]).plus(value, @scale))
  }

  cell = @program.layout.flow else return 0
  @read(edit stretch, cell).as_number() else fail Doubt.unclear
}

// The source's side. It assumes that the controller makes no mistake.

fn Stretch.evaluate(edit self, expression: Expression) -> Form {
  // Unless the interpreter finds a mistake, this has its answer, and assumes nothing that's false.
  spec inputs = (old @algebra).world.inputs
  claim if @is_real_since(old self) and interpreter.worth(expression, inputs) is some(answer) {
    if succeeds { @algebra.facts_hold() and @value(result) == answer } else { fails :unclear }
  }

  match expression {
    :number(value) => number(value)
    :variable(variable) => @legal_input(variable)
    :chain(first, steps) => {
      var value = @evaluate(first)
      for done, step in steps {
        invariant if @is_real_since(old self)
            and interpreter.worth(expression, inputs) is some(answer) {
          @algebra.facts_hold()
            and is_legal(@value(value))
            and interpreter.worth_after(@value(value), steps[done..], inputs) == answer
        }

        operand = @evaluate(step.operand)
        value = @calculate(step.operator, value, operand)
      }

      value
    }
  }
}

fn Stretch.legal_input(edit self, id: Size) -> Form {
  claim if @is_real_since(old self) {
    if succeeds {
      @algebra.facts_hold() and @value(result) == @algebra.world.input(id)
    } else {
      fails :unclear
    }
  }

  value = @algebra.input(id)
  @algebra.assume(value, -value_limit, value_limit - 1)
  value
}

fn Stretch.calculate(edit self, operator: Operator, left: Form, right: Form) -> Form {
  claim if @is_real_since(old self)
      and is_legal(@value(left))
      and is_legal(@value(right))
      and interpreter.answer(operator, @value(left), @value(right)) is some(answer) {
    if succeeds { @algebra.facts_hold() and @value(result) == answer } else { fails :unclear }
  }

  value = match operator {
    :add => left.plus(right)
    :subtract => left.minus(right)
    :multiply => @algebra.product(left, right)
    :divide => @divide(left, right).0
    :remainder => @divide(left, right).1
  }

  @algebra.assume(value, -value_limit, value_limit - 1)
  alias = @aliased(value, 1) else return value
  @algebra.assume(alias, -value_limit, value_limit - 1)
  alias
}

// Returns the quotient and the remainder, and notes what's true of any division of legal values.
fn Stretch.divide(edit self, left: Form, right: Form) -> (Form, Form) {
  spec x = (old self).value(left)
  spec y = (old self).value(right)
  claim if @is_real_since(old self) and is_legal(x) and is_legal(y) and y != 0 {
    if succeeds {
      @algebra.facts_hold()
        and @value(result.0) == meaning.quotient(x, y)
        and @value(result.1) == x - meaning.quotient(x, y) * y
    } else {
      fails :unclear
    }
  }

  proof headroom.a_quotient_is_nearly_legal(x, y)
  size = @algebra.magnitude(right)
  @algebra.assume(size, 1, value_limit)
  quotient = @algebra.quotient(left, right)
  whole = @algebra.product(quotient, right)
  remainder = left.minus(whole)
  @algebra.assume(quotient, -value_limit, value_limit)
  @algebra.assume(whole, -2 * value_limit, value_limit)
  @algebra.assume(remainder, 0, value_limit - 1)
  @algebra.assume(remainder.minus(size), -value_limit, -1)
  (quotient, remainder)
}

// The machine's side. It assumes nothing, so an instruction that might trap is unclear.

fn Auditor.next_instruction(self, stretch: Stretch) -> Instruction {
  confirm(stretch.steps <= @program.code.size)
  @program.code.get(stretch.address) else fail Doubt.unclear
}

fn Auditor.step(self, edit stretch: Stretch) {
  // An instruction that passes does what the processor would, and can't trap.
  claim if succeeds
      and stretch.is_real_since(old stretch)
      and @program.code.get(old stretch.address) is some(ran)
      and meaning.is_internal(ran.opcode) {
    (a, b) = (@word(old stretch, ran.left), @word(old stretch, ran.right))
    stretch.algebra.facts_hold()
      and not meaning.traps(ran.opcode, a, b)
      and stretch.address
        == (if meaning.jumps(ran.opcode, a, b) { ran.target } else { old stretch.address + 1 })
      and every cell: CellId {
        is_target = ran.opcode.target is :register and cell == ran.target
        @word(stretch, cell)
          == if is_target { meaning.word(ran.opcode, a, b) } else { @word(old stretch, cell) }
      }
  }

  claim if fails :impossible { not stretch.is_real_since(old stretch) }
  claim if succeeds { stretch.steps == old stretch.steps + 1 }

  next = @next_instruction(stretch)
  left = @read(edit stretch, next.left)
  right = @read(edit stretch, next.right)
  leaves_result = @program.layout.leaves_result.get(stretch.address) == true
  stretch.steps += 1
  stretch.address += 1
  match next.opcode {
    :jump | :jeq | :jne | :jlt | :jge => if stretch.jumps(next, left.minus(right)) {
      stretch.address = next.target
    }
    :bound => {
      range = stretch.algebra.range(left)
      confirm(right.as_number() is some(limit) and -limit <= range.low and range.high < limit)
    }
    :send => stretch.sent[next.target] = left
    :send_flow => stretch.sent_flow = left
    else => {
      word = if next.opcode is :sense {
        @sensed(edit stretch, left)
      } else {
        stretch.compute(next.opcode, left, right)
      }

      _ = stretch.algebra.range(word)  // This fails unless it fits.
      alias = if leaves_result { stretch.aliased(word, @scale) } else { none }
      stretch.written[next.target] = alias else word
    }
  }
}

fn Auditor.read(self, edit stretch: Stretch, cell: CellId) -> Form {
  claim if succeeds and stretch.is_real_since(old stretch) {
    stretch.algebra.facts_hold() and stretch.value(result) == @word(old stretch, cell)
  }

  if stretch.written.get(cell) is some(word) { return word }
  if @variable_in.get(cell) is some(variable) {
    return number(@offsets[variable]).plus(stretch.legal_input(variable), @scale)
  }

  if cell == @program.layout.flow { return number(stretch.flow) }
  confirm(not @registers.has(cell))
  number(@program.cells[cell])
}

fn Auditor.reading(self, edit stretch: Stretch, sensor: Size) -> Form {
  stretch.legal_input(@offsets.size + sensor)
}

fn Auditor.sensed(self, edit stretch: Stretch, operand: Form) -> Form {
  sensor = operand.as_number() else fail Doubt.unclear
  confirm(0 <= sensor < @program.sensor_count)
  value = @reading(edit stretch, sensor)
  if @program.wiring is :coded(signatures, _, _) {
    number(signatures[sensor]).plus(value, multiplier)
  } else {
    value
  }
}

fn Stretch.compute(edit self, opcode: Opcode, left: Form, right: Form) -> Form {
  claim if succeeds and @is_real_since(old self) {
    @algebra.facts_hold()
      and @value(result) == meaning.word(opcode, @value(left), @value(right))
      and (opcode is not :div | :rem | :remu or @value(right) != 0)
  }

  match opcode {
    :move => left
    :abs => @algebra.magnitude(left)
    :add => left.plus(right)
    :sub => left.minus(right)
    :mul => @algebra.product(left, right)
    :div | :rem => {
      size = @algebra.magnitude(right)
      confirm(@algebra.range(size).low > 0)
      quotient = @algebra.quotient(left, right)
      if opcode is :div { quotient } else { left.minus(@algebra.product(quotient, right)) }
    }
    :remu => number(@unsigned_remainder(left, right))
    else => fail Doubt.unclear
  }
}

fn Stretch.unsigned_remainder(self, left: Form, right: Form) -> Int {
  claim if succeeds and @algebra.facts_hold() {
    @value(right) != 0 and result == meaning.word(:remu, @value(left), @value(right))
  }

  divisor = right.as_number() else fail Doubt.unclear
  range = @algebra.range(left)
  confirm(divisor > 0 and (range.low >= 0 or range.high < 0))

  // Words of one sign that differ by multiples of the divisor have the same remainder.
  rest = left.fixed_remainder(divisor) else fail Doubt.unclear
  nearest = if range.low < 0 { rest - divisor } else { rest }

  processor.unsigned_remainder(nearest, divisor)
}

fn Stretch.jumps(self, next: Instruction, difference: Form) -> Bool {
  claim if succeeds and @algebra.facts_hold() and next.opcode.target is :address {
    result == meaning.jumps(next.opcode, @value(difference), 0)
  }

  if next.opcode is :jump { return true }
  range = @algebra.range(difference)
  if next.opcode is :jlt | :jge {
    confirm(range.high < 0 or range.low >= 0)
    return (range.high < 0) == (next.opcode is :jlt)
  }

  is_equal = range.low == 0 and range.high == 0
  confirm(is_equal or range.high < 0 or range.low > 0)
  is_equal == (next.opcode is :jeq)
}
