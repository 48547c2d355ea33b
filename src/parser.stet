// Parses the control language, which README.md describes.
import scan
import ./encoding { Value }
import ./syntax {
  Assignment, Condition, Controller, Cycles, Expression, Guarded, Operator, Relation, Sensor,
  Statement, Step, Variable, VariableId,
}

const digits = ascii_set("0123456789")
const name_bytes = ascii_set_where(c => c is 'a'..='z' | 'A'..='Z' | '0'..='9' | '_')

const keywords: List<Text> = [
  "cycles", "const", "sensor", "in", "var", "output", "if", "else", "while", "and", "or", "not",
]

type Meaning = constant(Value) | sensor(VariableId) | variable(VariableId)

// A parenthesis can open a number or a condition, so one grammar reads both.
type Term = number(Expression) | condition(Condition)

type Parser { input: scan.Scanner, lines: scan.LineIndex, names: Map<Text, Meaning> = Map() }

// Fails with a scan.ParseError.
pub fn parse(source: Str) -> Controller {
  // The scanner only ends a line, and so a comment, at an LF.
  text = source.replace("\r\n", "\n").replace("\r", "\n")
  var parser = Parser {
    input: scan.new(text, scan.Comments { line: "#" }),
    lines: scan.LineIndex.new(text),
  }

  parser.controller() catch TooDeep(_) { fail parser.input.error("this is nested too deeply") }
}

fn Parser.controller(edit self) -> Controller {
  if not @keyword("cycles") {
    fail @input.error("expected `cycles` and the length of a ride")
  }

  at = @next_offset()
  cycles = Cycles.of(@constant()) else fail @input.error_at(at, "a ride has 1 to 1,000,000 cycles")
  var controller = Controller { cycles, variables: [], sensors: [], outputs: [], body: [] }
  while @declaration(edit controller) {}
  if controller.outputs.is_empty() {
    if not has_keyword(@input, "output") { fail @input.error("expected at least one `output`") }
    fail @input.error("expected a declaration: `const`, `sensor`, `var` or `output`")
  }

  while @input.skip_to_token() is not none { controller.body.push(@statement()) }
  controller
}

// Looks through all that's left, apart from its comments.
fn has_keyword(take input: scan.Scanner, keyword: Str) -> Bool {
  while input.skip_to_token() is not none {
    word = input.eat_word(name_bytes)
    if word == keyword { return true }
    if word.is_empty() { _ = input.next() }
  }

  false
}

// Returns false if no declaration comes next.
fn Parser.declaration(edit self, edit controller: Controller) -> Bool {
  variable = controller.variables.size
  if @keyword("const") {
    name = @new_name()
    value = @initial_value()
    @names[name] = :constant(value)
  } else if @keyword("sensor") {
    name = @new_name()
    controller.sensors.push(@sensor_range(variable))
    controller.variables.push(Variable { name, initial: 0 })
    @names[name] = :sensor(variable)
  } else {
    is_output = @keyword("output")
    if not is_output and not @keyword("var") { return false }
    name = @new_name()
    controller.variables.push(Variable { name, initial: @initial_value() })
    if is_output { controller.outputs.push(variable) }
    @names[name] = :variable(variable)
  }

  true
}

fn Parser.new_name(edit self) -> Text {
  at = @next_offset()
  name = @name("a name")
  if @names.has(name) { fail @input.error_at(at, "`{name}` is already declared") }
  name
}

fn Parser.initial_value(edit self) -> Value {
  @input.expect_token("=")
  @constant()
}

fn Parser.sensor_range(edit self, variable: VariableId) -> Sensor {
  if not @keyword("in") {
    fail @input.error("expected `in` and a range, such as 0..100")
  }

  at = @next_offset()
  low = @constant()
  @input.expect_token("..")
  high = @constant()
  if low > high { fail @input.error_at(at, "this range is empty") }
  Sensor { variable, low, high }
}

fn Parser.constant(edit self) -> Value {
  at = @next_offset()
  :number(:number(value)) = @factor() else fail @input.error_at(at, "expected a constant")
  value
}

fn Parser.statement(edit self) -> Statement {
  max_depth 100

  if @keyword("while") { return :repeat(@guarded()) }
  if not @keyword("if") { return :assign(@assignment()) }

  var arms: List<Guarded> = [@guarded()]
  while @keyword("else") {
    if not @keyword("if") { return :choose(arms, @block()) }
    arms.push(@guarded())
  }

  :choose(arms, [])
}

fn Parser.assignment(edit self) -> Assignment {
  at = @next_offset()
  :variable(variable) = @meaning("a statement")
    else fail @input.error_at(at, "only a `var` or an `output` can be assigned to")
  @input.expect_token("=")
  value_at = @next_offset()
  term = @disjunction()
  Assignment { line: @lines.line_at(at), variable, value: @as_number(term, value_at) }
}

fn Parser.guarded(edit self) -> Guarded {
  at = @next_offset()
  term = @disjunction()
  condition = @as_condition(term, at)
  Guarded { line: @lines.line_at(at), condition, body: @block() }
}

fn Parser.block(edit self) -> List<Statement> {
  @input.expect_token("\{")
  var body = List<Statement>()
  while not @input.eat_token("}") { body.push(@statement()) }
  body
}

fn Parser.disjunction(edit self) -> Term {
  at = @next_offset()
  first = @conjunction()
  if not @keyword("or") { return first }
  var parts: List<Condition> = [@as_condition(first, at)]
  loop {
    part_at = @next_offset()
    part = @conjunction()
    parts.push(@as_condition(part, part_at))
    if not @keyword("or") { return :condition(:any_of(parts)) }
  }
}

fn Parser.conjunction(edit self) -> Term {
  at = @next_offset()
  first = @comparison()
  if not @keyword("and") { return first }
  var parts: List<Condition> = [@as_condition(first, at)]
  loop {
    part_at = @next_offset()
    part = @comparison()
    parts.push(@as_condition(part, part_at))
    if not @keyword("and") { return :condition(:all_of(parts)) }
  }
}

fn Parser.comparison(edit self) -> Term {
  max_depth 100

  is_negated = @keyword("not")
  at = @next_offset()
  if is_negated {
    inner = @comparison()
    return :condition(:negation(@as_condition(inner, at)))
  }

  left = @chain(:sum)
  relation = Relation.all.first_where(each => @input.eat_token(each.symbol)) else return left
  right_at = @next_offset()
  right = @chain(:sum)
  :condition(:compare(relation, @as_number(left, at), @as_number(right, right_at)))
}

type Level = sum | product

table level_of(operator: Operator) -> Level {
  :add or :subtract                  => :sum
  :multiply or :divide or :remainder => :product
}

// Reads a run of the operators of one level.
fn Parser.chain(edit self, level: Level) -> Term {
  at = @next_offset()
  first = @operand(level)
  var steps = List<Step>()
  while @operator(level) is some(operator) {
    operand_at = @next_offset()
    operand = @operand(level)
    steps.push(Step { operator, operand: @as_number(operand, operand_at) })
  }

  if steps.is_empty() { first } else { :number(:chain(@as_number(first, at), steps)) }
}

fn Parser.operand(edit self, level: Level) -> Term {
  if level is :sum { @chain(:product) } else { @factor() }
}

fn Parser.operator(edit self, level: Level) -> Operator? {
  Operator.all.first_where(each => level_of(each) == level and @input.eat_token(each.symbol))
}

fn Parser.factor(edit self) -> Term {
  max_depth 100

  if @input.eat_token("(") {
    inner = @disjunction()
    @input.expect_token(")")
    return inner
  }

  is_negative = @input.eat_token("-")
  at = @next_offset()
  if @input.peek_byte() is some(byte) and digits.has(byte) {
    return :number(:number(@literal(is_negative)))
  }

  if is_negative {
    inner = @factor()
    return :number(negated(@as_number(inner, at)))
  }

  match @meaning("a value") {
    :constant(value) => :number(:number(value))
    :sensor(variable) | :variable(variable) => :number(:variable(variable))
  }
}

// A negated constant is still a constant, as in `sensor tilt in -limit..limit`.
fn negated(take operand: Expression) -> Expression {
  if operand is :number(value) and Value.of(-value) is some(opposite) { return :number(opposite) }
  :chain(:number(0), [Step { operator: :subtract, operand }])
}

fn Parser.literal(edit self, is_negative: Bool) -> Value {
  at = @next_offset()
  word = @input.eat_word(name_bytes)
  if word.parse_digits(10) is some(size)
      and Value.of(if is_negative { -size } else { size }) is some(value) {
    return value
  }

  fail @input.error_at(at, "expected a number from -2147483648 to 2147483647")
}

// Reads a name that has been declared. `wanted` is for the message if no name comes next.
fn Parser.meaning(edit self, wanted: Str) -> Meaning {
  at = @next_offset()
  name = @name(wanted)
  @names.get(name) else fail @input.error_at(at, "`{name}` isn't declared")
}

fn Parser.name(edit self, wanted: Str) -> Text {
  at = @next_offset()
  word: Text = @input.eat_word(name_bytes)
  if word.is_empty() or digits.has(word[0]) { fail @input.error_at(at, "expected {wanted}") }
  if keywords.has(word) { fail @input.error_at(at, "expected {wanted}, not `{word}`") }
  word
}

fn Parser.as_number(self, take term: Term, at: Size) -> Expression {
  :number(expression) =
    take term else fail @input.error_at(at, "expected a number, not a condition")
  expression
}

fn Parser.as_condition(self, take term: Term, at: Size) -> Condition {
  :condition(condition) =
    take term else fail @input.error_at(at, "expected a condition, such as `speed > 0`")
  condition
}

fn Parser.keyword(edit self, keyword: Str) -> Bool { @input.eat_keyword(keyword, name_bytes) }

// Skips spaces and comments, and returns where the next token starts.
fn Parser.next_offset(edit self) -> Size {
  _ = @input.skip_to_token()
  @input.offset()
}
