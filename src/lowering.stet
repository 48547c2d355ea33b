// Breaks statements into single operations and jumps, in the same way for both builds.
import ./assembler { Label }
import ./encoding { Value }
import ./syntax { Condition, Expression, Guarded, Operator, Relation, Statement, VariableId }

// Where an operation finds an operand, or leaves its result.
pub type Place = number(Value) | variable(VariableId) | temporary(depth: Size)

// Turns single operations into instructions. A result's place may be one of its operands'.
pub trait Backend {
  start_line(edit self, line: Int)
  start_node(edit self)
  assign(edit self, to: Place, from: Place)
  calculate(edit self, to: Place, operator: Operator, left: Place, right: Place)
  new_label(edit self) -> Label
  place(edit self, label: Label)
  jump(edit self, label: Label)
  jump_if(edit self, relation: Relation, left: Place, right: Place, label: Label)
}

pub fn lower<B: Backend>(edit backend: B, body: [Statement]) {
  for statement in body {
    match statement {
      :assign(assignment) => {
        backend.start_line(assignment.line)
        backend.start_node()
        evaluate_into(edit backend, :variable(assignment.variable), assignment.value, 0)
      }
      :choose(arms, otherwise) => {
        end = backend.new_label()
        for arm in arms[..arms.size - 1] { lower_guarded(edit backend, arm, then: end) }
        last = arms[arms.size - 1]
        if otherwise.is_empty() {
          lower_or_skip(edit backend, last, end)
        } else {
          lower_guarded(edit backend, last, then: end)
          lower(edit backend, otherwise)
        }

        backend.place(end)
      }
      :repeat(repeated) => {
        start = backend.new_label()
        backend.start_line(repeated.line)
        backend.place(start)
        lower_guarded(edit backend, repeated, then: start)
      }
    }
  }
}

// If the condition holds, runs the body and jumps to `then`. Otherwise carries on.
fn lower_guarded<B: Backend>(edit backend: B, guarded: Guarded, then: Label) {
  skipped = backend.new_label()
  lower_or_skip(edit backend, guarded, skipped)
  backend.jump(then)
  backend.place(skipped)
}

fn lower_or_skip<B: Backend>(edit backend: B, guarded: Guarded, skipped: Label) {
  backend.start_line(guarded.line)
  jump_when(edit backend, guarded.condition, false, skipped)
  lower(edit backend, guarded.body)
  backend.start_line(guarded.line)
}

// Jumps to the label if the condition's answer is the given one.
fn jump_when<B: Backend>(edit backend: B, condition: Condition, answer: Bool, label: Label) {
  match condition {
    :compare(relation, left, right) => {
      backend.start_node()
      left_place = evaluate(edit backend, left, 0)
      right_place = evaluate(edit backend, right, 1)
      backend.jump_if(
        if answer { relation } else { opposite(relation) },
        left_place,
        right_place,
        label,
      )
    }
    :negation(inner) => jump_when(edit backend, inner, not answer, label)
    :all_of(parts) => jump_on_parts(edit backend, parts, false, answer, label)
    :any_of(parts) => jump_on_parts(edit backend, parts, true, answer, label)
  }
}

// The first part whose answer is `decisive` settles the whole. If none is, the last part does.
fn jump_on_parts<B: Backend>(
  edit backend: B,
  parts: [Condition],
  decisive: Bool,
  answer: Bool,
  label: Label,
) {
  if decisive == answer {
    for part in parts { jump_when(edit backend, part, answer, label) }
    return
  }

  settled = backend.new_label()
  for part in parts[..parts.size - 1] { jump_when(edit backend, part, decisive, settled) }
  jump_when(edit backend, parts[parts.size - 1], answer, label)
  backend.place(settled)
}

table opposite(relation: Relation) -> Relation {
  :equal     => :not_equal
  :not_equal => :equal
  :less      => :at_least
  :at_least  => :less
  :greater   => :at_most
  :at_most   => :greater
}

// Returns where the value is. This only changes the temporaries from `depth` up.
fn evaluate<B: Backend>(edit backend: B, expression: Expression, depth: Size) -> Place {
  match expression {
    :number(value) => :number(value)
    :variable(variable) => :variable(variable)
    :chain(_, _) => {
      evaluate_into(edit backend, :temporary(depth), expression, depth)
      :temporary(depth)
    }
  }
}

// Only the last operation writes to `to`, since the expression may read it.
fn evaluate_into<B: Backend>(edit backend: B, to: Place, expression: Expression, depth: Size) {
  :chain(first, steps) = expression else {
    from = evaluate(edit backend, expression, depth)
    return backend.assign(to, from)
  }

  var left = evaluate(edit backend, first, depth)
  for index, step in steps {
    right = evaluate(edit backend, step.operand, depth + 1)
    place: Place = if index == steps.size - 1 { to } else { :temporary(depth) }
    backend.calculate(place, step.operator, left, right)
    left = place
  }
}
