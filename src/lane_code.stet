// Turns a flowchart into operations on rows, for the lanes' interpreter.
//
// Each lane is at some node, and an operation only changes the lanes that are at its own. So one
// sweep through the operations takes every lane along its own path, except where a loop goes back.
import ./audit { Findings }
import ./encoding { Value }
import ./flowchart { Node, NodeId, Order, Test }
import ./syntax { Controller, Expression, Operator }

// The first rows are the variables', in order.
pub type RowId = u32

// Where a lane goes after a test, and the steps that each build takes from this test to the next.
pub data Exit { node: i32, plain_steps: i32, coded_steps: i32 }

pub type Task =
  | move
  | add
  | subtract
  | multiply
  | divide
  | remainder
  | shift_right(bits: u8)
  | keep_bits(mask: i32)
  | divide_by(Divisor)
  | remainder_by(Divisor)
  | two_way(less: Exit, otherwise: Exit)
  | three_way(less: Exit, equal: Exit, greater: Exit)
  | regroup  // Goes on from the earliest node that any lane is at.

// For any n below 2^31, n / value is n * reciprocal >> (32 + shift).
pub data Divisor { value: i32, reciprocal: u32, shift: u8 }

// Unless it's a test, this leaves its lanes at `next`.
pub data Operation {
  task: Task,
  node: i32,
  next: i32,
  target: RowId = 0,
  left: RowId = 0,
  right: RowId = 0,
}

pub data Code {
  operations: List<Operation>,
  starts: List<u32>,     // each node's first operation
  initial: List<Value>,  // for each row
  entry: Exit,           // from the start of a cycle
  max_sweep_steps: Int,
}

// Rarely taken branches are skipped, if they're longer than this.
const regroup_interval = 32

type Writer {
  operations: List<Operation> = [],
  initial: List<Value>,
  constants: Map<Int, RowId> = Map(),
  temporaries: Map<Int, RowId> = Map(),
  node: i32 = 0,
}

pub fn compile(controller: Controller, nodes: [Node], plain: Findings, coded: Findings) -> Code {
  var writer = Writer { initial: controller.variables.map(variable => variable.initial) }
  var starts = List<u32>(), last_regroup = 0
  costs = Costs { plain: steps_to_a_test(nodes, plain), coded: steps_to_a_test(nodes, coded) }
  for id, node in nodes {
    starts.push(u32(writer.operations.size))
    writer.node = i32(id)
    match node.action {
      :assign(variable, value, next) => {
        writer.evaluate_into(u32(variable), value, 0)
        writer.operations[writer.operations.size - 1].next = i32(next)
      }
      :test(asked) => writer.branch(asked, Order.all.map(order => {
        costs.exit(
          asked.next(order),
          plain.test_steps[id][Int(order)],
          coded.test_steps[id][Int(order)],
        )
      }))
    }

    if node.ends_loop or writer.operations.size - last_regroup > regroup_interval {
      writer.emit(:regroup, 0, 0, 0)
      last_regroup = writer.operations.size
    }
  }

  starts.push(u32(writer.operations.size))
  Code {
    operations: writer.operations,
    starts,
    initial: writer.initial,
    entry: costs.exit(0, plain.fixed_steps, coded.fixed_steps),
    max_sweep_steps: max(plain.max_sweep_steps(), coded.max_sweep_steps()),
  }
}

// Only tests count steps, so each pays for the assignments that come after it.
data Costs { plain: List<Int>, coded: List<Int> }

fn Costs.exit(self, node: NodeId, plain_steps: Int, coded_steps: Int) -> Exit {
  Exit {
    node: i32(node),
    plain_steps: i32(plain_steps + @plain[node]),
    coded_steps: i32(coded_steps + @coded[node]),
  }
}

// An assignment only leads backwards to a test, so the later nodes are all that it needs.
fn steps_to_a_test(nodes: [Node], build: Findings) -> List<Int> {
  var steps = List.filled(nodes.size + 1, 0)
  for id, node in reverse nodes {
    if node.action is :assign(_, _, next) { steps[id] = build.assignment_steps[id] + steps[next] }
  }

  steps
}

fn Writer.emit(edit self, task: Task, target: RowId, left: RowId, right: RowId) {
  @operations.push(Operation { task, node: @node, next: @node, target, left, right })
}

fn Writer.branch(edit self, asked: Test, exits: [Exit]) {
  left = @evaluate(asked.left, 0)
  right = @evaluate(asked.right, 1)
  [less, equal, greater] = exits else panic("there's an exit for each Order")
  if equal == greater {
    @emit(:two_way(less, equal), 0, left, right)
  } else if equal == less {
    @emit(:two_way(greater, equal), 0, right, left)
  } else {
    @emit(:three_way(less, equal, greater), 0, left, right)
  }
}

// Returns the row that has the value. This only changes the temporaries from `depth` up.
fn Writer.evaluate(edit self, expression: Expression, depth: Size) -> RowId {
  match expression {
    :number(value) => row_for(edit @constants, value, edit @initial, value)
    :variable(variable) => u32(variable)
    :chain(_, _) => {
      row = @temporary(depth)
      @evaluate_into(row, expression, depth)
      row
    }
  }
}

// Only the last operation writes to `to`, since the expression may read it.
fn Writer.evaluate_into(edit self, to: RowId, expression: Expression, depth: Size) {
  :chain(first, steps) = expression else {
    from = @evaluate(expression, depth)
    return @emit(:move, to, from, from)
  }

  var left = @evaluate(first, depth)
  for index, step in steps {
    right = @evaluate(step.operand, depth + 1)
    target = if index == steps.size - 1 { to } else { @temporary(depth) }
    @emit(task_for(step.operator, step.operand), target, left, right)
    left = target
  }
}

fn Writer.temporary(edit self, depth: Size) -> RowId {
  row_for(edit @temporaries, depth, edit @initial, 0)
}

fn row_for(edit rows: Map<Int, RowId>, key: Int, edit initial: List<Value>, value: Value) -> RowId {
  row = rows.get_or_insert(key, u32(initial.size))
  if row == initial.size { initial.push(value) }
  row
}

fn task_for(operator: Operator, right: Expression) -> Task {
  match operator {
    :add => :add
    :subtract => :subtract
    :multiply => :multiply
    :divide => match right {
      :number(value) if value.is_power_of_two() => :shift_right(u8(value.trailing_zeros()))
      :number(value) if value > 0 => :divide_by(Divisor(value))
      else => :divide
    }
    :remainder => match right {
      :number(value) if value.is_power_of_two() => :keep_bits(i32(value - 1))
      :number(value) if value > 0 => :remainder_by(Divisor(value))
      else => :remainder
    }
  }
}

// This is Granlund and Montgomery's method.
fn Divisor.new(value: Value) -> Divisor {
  require value >= 2

  bits = (value - 1).bit_width()
  Divisor {
    value: i32(value),
    reciprocal: u32((1 << (31 + bits)).ceil_div(value)),
    shift: u8(bits - 1),
  }
}

// For a negative n, the quotient is ~(~n / value).
pub inline fn Divisor.quotient(self, n: i32) -> i32 {
  sign = n >> 31
  high = i32.wrap((u64(u32.wrap(n ^ sign)) * u64(@reciprocal)) >> 32)
  (high >> Int(@shift & 31)) ^ sign
}
