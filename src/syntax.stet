// A parsed controller. Its body runs once in each cycle: the sensors are read before it, and the
// outputs are sent to the car after it.
import ./encoding { Value }

pub type Cycles = Int where 1 <= it <= 1_000_000

// A position in a controller's list of variables.
pub type VariableId = Size

pub data Controller {
  cycles: Cycles,             // how long a ride lasts
  variables: List<Variable>,  // including those of the sensors and outputs
  sensors: List<Sensor>,
  outputs: List<VariableId>,
  body: List<Statement>,
}

pub data Variable { name: Text, initial: Value }
pub data Sensor { variable: VariableId, low: Value, high: Value } where low <= high

pub type Statement =
  | assign(Assignment)
  | choose(arms: List<Guarded>, otherwise: List<Statement>)
  | repeat(Guarded)

pub data Assignment { line: Int, variable: VariableId, value: Expression }

// An arm of an `if`, or a `while` loop.
pub data Guarded { line: Int, condition: Condition, body: List<Statement> }

// Runs of operators are lists, so a tree is only as deep as its source is nested.
pub type Condition =
  | compare(Relation, Expression, Expression)
  | negation(Condition)
  | all_of(List<Condition>)
  | any_of(List<Condition>)

pub type Expression =
  | number(Value)
  | variable(VariableId)
  | chain(first: Expression, steps: List<Step>)  // worked out from left to right

pub data Step { operator: Operator, operand: Expression }

pub table Operator | symbol: Str {
  add              | "+"
  subtract         | "-"
  multiply         | "*"
  divide           | "/"
  remainder        | "%"
}

// The parser tries these in order, so "<=" has to come before "<".
pub table Relation | symbol: Str {
  equal            | "=="
  not_equal        | "!="
  at_most          | "<="
  at_least         | ">="
  less             | "<"
  greater          | ">"
}
