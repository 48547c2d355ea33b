// A controller's body as a graph, with a node for each assignment and each comparison.
//
// This doesn't use lowering.stet, since the builds are audited against it.
import ./syntax { Condition, Expression, Guarded, Relation, Statement, VariableId }

// Nodes are numbered in the order of the source. The number after the last is the cycle's end.
pub type NodeId = Size

pub data Test {
  relation: Relation,
  left: Expression,
  right: Expression,
  if_true: NodeId,
  if_false: NodeId,
}

pub type Action = assign(variable: VariableId, value: Expression, next: NodeId) | test(Test)

// Only the nodes of a loop lead backwards, and `ends_loop` marks the last of them.
pub data Node { action: Action, ends_loop: Bool = false }

// How a test's left side compares with its right.
pub type Order = less | equal | greater

pub fn Test.next(self, order: Order) -> NodeId {
  if holds(@relation, order) { @if_true } else { @if_false }
}

table holds(relation: Relation, order: Order) -> Bool {
  :less or :at_most or :not_equal     | :less    => true
  :equal or :at_most or :at_least     | :equal   => true
  :greater or :at_least or :not_equal | :greater => true
  _                                   | _        => false
}

pub fn draw(body: [Statement]) -> List<Node> {
  var nodes = List<Node>()
  add_block(edit nodes, body, block_size(body))
  nodes
}

fn add_block(edit nodes: List<Node>, body: [Statement], then: NodeId) {
  for index, statement in body {
    next = if index == body.size - 1 { then } else { nodes.size + statement_size(statement) }
    add_statement(edit nodes, statement, next)
  }
}

fn add_statement(edit nodes: List<Node>, statement: Statement, next: NodeId) {
  match statement {
    :assign(assignment) =>
      nodes.push(Node { action: :assign(assignment.variable, assignment.value, next) })
    :choose(arms, otherwise) => {
      for index, arm in arms {
        is_last = index == arms.size - 1 and otherwise.is_empty()
        skipped = if is_last { next } else { nodes.size + guarded_size(arm) }
        add_guarded(edit nodes, arm, next, skipped)
      }

      add_block(edit nodes, otherwise, next)
    }
    :repeat(repeated) => {
      start = nodes.size
      add_guarded(edit nodes, repeated, start, next)
      nodes[nodes.size - 1].ends_loop = true
    }
  }
}

fn add_guarded(edit nodes: List<Node>, guarded: Guarded, then: NodeId, skipped: NodeId) {
  body = if guarded.body.is_empty() { then } else { nodes.size + condition_size(guarded.condition) }
  add_condition(edit nodes, guarded.condition, body, skipped)
  add_block(edit nodes, guarded.body, then)
}

fn add_condition(edit nodes: List<Node>, condition: Condition, if_true: NodeId, if_false: NodeId) {
  match condition {
    :compare(relation, left, right) =>
      nodes.push(Node { action: :test(Test { relation, left, right, if_true, if_false }) })
    :negation(inner) => add_condition(edit nodes, inner, if_false, if_true)
    :all_of(parts) => for index, part in parts {
      rest = if index == parts.size - 1 { if_true } else { nodes.size + condition_size(part) }
      add_condition(edit nodes, part, rest, if_false)
    }
    :any_of(parts) => for index, part in parts {
      rest = if index == parts.size - 1 { if_false } else { nodes.size + condition_size(part) }
      add_condition(edit nodes, part, if_true, rest)
    }
  }
}

fn block_size(body: [Statement]) -> Size { body.sum(statement => statement_size(statement)) }

fn statement_size(statement: Statement) -> Size {
  match statement {
    :assign(_) => 1
    :choose(arms, otherwise) => arms.sum(arm => guarded_size(arm)) + block_size(otherwise)
    :repeat(repeated) => guarded_size(repeated)
  }
}

fn guarded_size(guarded: Guarded) -> Size {
  condition_size(guarded.condition) + block_size(guarded.body)
}

fn condition_size(condition: Condition) -> Size {
  match condition {
    :compare(_, _, _) => 1
    :negation(inner) => condition_size(inner)
    :all_of(parts) | :any_of(parts) => parts.sum(part => condition_size(part))
  }
}
