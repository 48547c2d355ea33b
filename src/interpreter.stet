// Says what a controller means, by walking its tree. The builds are judged against this.
import ./encoding { Value, is_legal }
import ./meaning
import ./syntax { Condition, Controller, Cycles, Expression, Operator, Relation, Statement, Step }

pub const max_passes = 1_000_000

pub table Problem  | message: Str {
  overflow         | "a result doesn't fit in 32 bits"
  division_by_zero | "division by zero"
  endless_loop     | "loops made more than 1,000,000 passes in one cycle"
}

// A bug in the controller itself. Cycles count from 0.
pub data Mistake { problem: Problem, line: Int, cycle: Int }

// `outputs` has every output of each cycle that was finished, cycle by cycle.
pub data Run { outputs: List<Value>, mistake: Mistake? }

type State { values: List<Value>, line: Int = 0, passes: Int = 0 }

pub fn run(controller: Controller, cycles: Cycles, readings: [Value]) -> Run {
  require readings.size == cycles * controller.sensors.size

  var state = State { values: controller.variables.map(variable => variable.initial) }
  var outputs = List<Value>()
  for cycle in 0..cycles {
    for index, sensor in controller.sensors {
      state.values[sensor.variable] = readings[cycle * controller.sensors.size + index]
    }

    state.passes = 0
    state.execute(controller.body) catch problem {
      return Run { outputs, mistake: Mistake { problem, line: state.line, cycle } }
    }

    for variable in controller.outputs { outputs.push(state.values[variable]) }
  }

  Run { outputs, mistake: none }
}

fn State.execute(edit self, body: [Statement]) {
  for statement in body {
    match statement {
      :assign(assignment) => {
        @line = assignment.line
        @values[assignment.variable] = @evaluate(assignment.value)
      }
      :choose(arms, otherwise) => {
        chosen = arms.find_where(arm => @holds_at(arm.line, arm.condition))
        if chosen is some(index) { @execute(arms[index].body) } else { @execute(otherwise) }
      }
      :repeat(repeated) => while @holds_at(repeated.line, repeated.condition) {
        @passes += 1
        if @passes > max_passes { fail Problem.endless_loop }
        @execute(repeated.body)
      }
    }
  }
}

fn State.holds_at(edit self, line: Int, condition: Condition) -> Bool {
  @line = line
  @holds(condition)
}

fn State.holds(self, condition: Condition) -> Bool {
  match condition {
    :compare(relation, left, right) => compare(relation, @evaluate(left), @evaluate(right))
    :negation(inner) => not @holds(inner)
    :all_of(parts) => parts.all(part => @holds(part))
    :any_of(parts) => parts.any(part => @holds(part))
  }
}

// What an expression comes to when the variables have these values, or none if it makes a mistake.
pub spec fn worth(expression: Expression, values: [Int]) -> Int? {
  claim if result is some(value) and every each in values { is_legal(each) } { is_legal(value) }

  match expression {
    :number(value) => value
    :variable(variable) => values.get(variable) else 0
    :chain(first, steps) => worth_after(worth(first, values), steps, values)
  }
}

pub spec fn worth_after(so_far: Int?, steps: [Step], values: [Int]) -> Int? {
  claim if result is some(value) {
    so_far is some(start) and (is_legal(value) or value == start)
  }

  if steps.size == 0 { return so_far }
  left = so_far else return none
  right = worth(steps[0].operand, values) else return none
  worth_after(answer(steps[0].operator, left, right), steps[1..], values)
}

fn State.evaluate(self, expression: Expression) -> Value {
  claim if succeeds {
    worth(expression, @values) == result
  } else {
    worth(expression, @values) is none
  }

  match expression {
    :number(value) => value
    :variable(variable) => @values[variable]
    :chain(first, steps) => {
      var value = @evaluate(first)
      for done, step in steps {
        invariant worth(expression, @values) == worth_after(value, steps[done..], @values)

        value = calculate(step.operator, value, @evaluate(step.operand))
      }

      value
    }
  }
}

pub fn compare(relation: Relation, left: Value, right: Value) -> Bool {
  match relation {
    :equal => left == right
    :not_equal => left != right
    :at_most => left <= right
    :at_least => left >= right
    :less => left < right
    :greater => left > right
  }
}

// What an operator gives, or none if that's a mistake.
pub spec fn answer(operator: Operator, left: Int, right: Int) -> Int? {
  if operator is :divide | :remainder and right == 0 { return none }
  exact = match operator {
    :add => left + right
    :subtract => left - right
    :multiply => left * right
    :divide => meaning.quotient(left, right)
    :remainder => left - meaning.quotient(left, right) * right
  }

  if is_legal(exact) { exact } else { none }
}

// Division is Euclidean: the remainder is never negative.
fn calculate(operator: Operator, left: Value, right: Value) -> Value {
  claim if succeeds {
    answer(operator, left, right) == result
  } else {
    answer(operator, left, right) is none
  }

  if operator is :divide | :remainder and right == 0 { fail Problem.division_by_zero }
  exact = match operator {
    :add => left + right
    :subtract => left - right
    :multiply => left * right
    :divide => left.floor_div(right.abs()) * right.sign()
    :remainder => left.floor_mod(right.abs())
  }

  Value.of(exact) else fail Problem.overflow
}
