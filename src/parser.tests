import ./samples

const header = "cycles 3 const limit = 9 sensor speed in -limit..limit output brake = 1\n"

fn complaint(source: Str) -> Text {
  _ = parse(source) catch e { return "{e.line}:{e.column}: {e.message}" }
  "accepted"
}

test "declarations become variables, sensors and outputs" {
  expect parse(header + "var count = -2147483648  # the least value") == Controller {
    cycles: 3,
    variables: [
      Variable { name: "speed", initial: 0 },
      Variable { name: "brake", initial: 1 },
      Variable { name: "count", initial: -2_147_483_648 },
    ],
    sensors: [Sensor { variable: 0, low: -9, high: 9 }],
    outputs: [1],
    body: [],
  }
}

test "products bind more tightly than sums" {
  product: Expression = :chain(:variable(0), [Step { operator: :multiply, operand: :number(9) }])
  sum: Expression = :chain(:number(1), [Step { operator: :subtract, operand: product }])
  expect parse(header + "brake = 1 - speed * limit").body
    == [:assign(Assignment { line: 2, variable: 1, value: sum })]
}

test "`not` binds more tightly than `and`, and `and` than `or`" {
  moving: Condition = :compare(:greater, :variable(0), :number(0))
  condition: Condition = :any_of([moving, :all_of([:negation(moving), moving])])
  expect parse(header + "while speed > 0 or not (speed > 0) and (speed) > 0 \{}").body
    == [:repeat(Guarded { line: 2, condition, body: [] })]
}

test "a mistake is reported where it is" {
  expect complaint("") == "1:1: expected `cycles` and the length of a ride"
  expect complaint("cycles 0") == "1:8: a ride has 1 to 1,000,000 cycles"
  expect complaint("cycles 1 var x = 0") == "1:19: expected at least one `output`"
  expect complaint(header + "var speed = 0") == "2:5: `speed` is already declared"
  expect complaint(header + "var if = 0") == "2:5: expected a name, not `if`"
  expect complaint(header + "var x = speed") == "2:9: expected a constant"
  expect complaint(header + "sensor x in 2..1") == "2:13: this range is empty"
  expect complaint(header + "brake = wind") == "2:9: `wind` isn't declared"
  expect complaint(header + "speed = 0") == "2:1: only a `var` or an `output` can be assigned to"
  expect complaint(header + "brake = 1 < 2") == "2:9: expected a number, not a condition"
  expect complaint(header + "if speed \{}") == "2:4: expected a condition, such as `speed > 0`"
  expect complaint(header + "if 1 < 2 \{") == "2:11: expected a statement"
  expect complaint(header + "brake = 2147483648")
    == "2:9: expected a number from -2147483648 to 2147483647"
}

test "deep nesting is refused, and a long run of operators isn't" {
  opening =
    each("brake = " + "(".repeat(999), "brake = " + "-".repeat(999), "if " + "not ".repeat(999))
  expect complaint(header + opening).ends_with("this is nested too deeply")
  expect complaint(header + "if 1 < 2 \{".repeat(999)).ends_with("this is nested too deeply")
  expect complaint(header + "brake = 1" + " + 1".repeat(999)) == "accepted"
}

test "damaged source is parsed or refused" (position: u8, new_byte: u8?) {
  body = "while not (speed < -1 or 2 % speed != 0) \{ if 1 >= 2 \{} else \{ brake = -(3) } }"
  var source = concat([header, body])
  at = Int(position) % source.size
  if new_byte is some(byte) { source[at] = byte } else { source.truncate(at) }
  _ = complaint(source.utf8_lossy())
}

table LineEnd | text: Str {
  lf          | "\n"
  cr_lf       | "\r\n"
  cr          | "\r"
}

type LineStyle { has_comment: Bool, end: LineEnd }
type LineStyles = List<LineStyle> where it.size > 0

test "comments and line ends change neither a controller nor its line numbers" (
  seed: u16,
  styles: LineStyles,
) {
  source = samples.random_source(seed)
  var restyled = ""
  for index, line in source.lines() {
    style = styles[index % styles.size]
    restyled.add("{line} {if style.has_comment { "# x = 0" } else { "" }}{style.end.text}")
  }

  expect parse(restyled) == parse(source)
}

// What may come after a slip. None of it runs on into the next piece.
table Piece    | text: Str                    | has_output: Bool {
  declaration  | "output y = 0 "              | true
  bare         | "output\n"                   | true
  after_symbol | "1+output("                  | true
  after_accent | "é output#\n"                | true
  commented    | "# output y = 0\n"           | false
  ended_by_cr  | "#output\r"                  | false
  longer_names | "outputs no_output output2 " | false
  capitals     | "Output y = 0 "              | false
  symbols      | "\{ é \" 5 } "               | false
}

test "an output is only said to be missing if there's none" (pieces: List<Piece>) {
  slip = each("- 50", "Var x = 0", "limit = 1", "if", "; ", "é", "outputs")
  rest = pieces.map(piece => piece.text).join("")
  wanted = if pieces.any(piece => piece.has_output) {
    "a declaration: `const`, `sensor`, `var` or `output`"
  } else {
    "at least one `output`"
  }

  expect complaint("cycles 1 const limit = 600 # output\n  {slip} {rest}")
    == "2:3: expected {wanted}"
}
