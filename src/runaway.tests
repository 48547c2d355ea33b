import ./coded
import ./encoding { flip_bit }
import ./parser
import ./plain
import ./syntax { Operator, Relation }

// Expects the same ending, and the same state there, as the processor's.
fn expect_same_run(program: Program, take slow: Processor, step_limit: Int) {
  var fast = copy slow
  expect run(edit fast, program, [], step_limit) == slow.run(program, [], step_limit)
  expect fast == slow
}

fn source(start: Int, body: Str) -> Text {
  "cycles 2 var n = {start} var m = 3 output x = 0 {body}"
}

type Name = n | m | x | number(i8) | large(i32)
type Line = set(Name, Operator, Name) | set_m(Name, Operator, Name) | count_if(Name, Relation, Name)
type Lines = List<Line> where it.size <= 4

fn Name.source(self) -> Text {
  match self {
    :n | :m | :x => "{self}"
    :number(value) => "{value}"
    :large(value) => "{value}"
  }
}

fn Line.source(self) -> Text {
  match self {
    :set(a, operator, b) => "x = {a.source()} {operator.symbol} {b.source()}"
    :set_m(a, operator, b) => "m = {a.source()} {operator.symbol} {b.source()}"
    :count_if(a, relation, b) => "if {a.source()} {relation.symbol} {b.source()} \{ x = x + 1 }"
  }
}

test "a generated loop ends as it does on the processor" (start: i16, lines: Lines, limit: u16) {
  body = lines.map(line => line.source()).join("\n")
  controller = parser.parse(source(start, "while n != 0 \{ n = n - 1\n{body} }"))
  program = plain.compile(controller)
  expect_same_run(program, Processor(program, 2), limit)
}

test "a loop stops just where its path changes or it overflows" {
  body = each(
    "x = x + 1",
    "x = x + 3000000",
    "x = x - 3000000",
    "x = n * m",
    "x = n * n",
    "x = x + n",
    "x = n / 100",
    "if n == 400 \{ m = m + 1 }",
    "if n < 400 \{ x = x + m }",
    "if 400 >= n \{ x = 1 / (n - 7) }",
    "m = 0 while m < 2 \{ m = m + 1 x = x + 1 }",
  )

  controller = parser.parse(source(900, "while n > 0 \{ n = n - 1 {body} }"))
  program = each(plain.compile(controller), coded.compile(controller))
  expect_same_run(program, Processor(program, 2), each(0, 257, 2001, 2002, 2003, 100_000))
}

test "a loop on a flipped bit ends as it does on the processor" {
  program = plain.compile(parser.parse(source(9, "while n > m \{ x = n n = n - 1 }")))
  var cpu = Processor(program, 2)
  cell = program.layout.variables[each(0, 1)]
  cpu.cells[cell] = flip_bit(cpu.cells[cell], each(0..64))
  expect_same_run(program, cpu, 5000)
}

test "a steady loop's passes are skipped" {
  program =
    plain.compile(parser.parse(source(2_000_000_000, "while n > 0 \{ n = n - 1 x = x + 1 }")))
  var cpu = Processor(program, 2)
  expect run(edit cpu, program, [], 1 << 50) == :finished
  expect cpu.released == [2_000_000_000, 2_000_000_000]
}
