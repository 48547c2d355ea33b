// Whatever a controller does with a corrupted value on its way to an output, the car has to stop.
import ./coded
import ./encoding { multiplier }
import ./parser
import ./processor { Processor }
import ./syntax { Relation }

data Comparison { relation: Relation, limit: i8, is_limit_first: Bool }

// Something that a controller does with its output, x.
type Use = count_if(Comparison) | cap_if(Comparison) | subtract_from(i8) | round_down | lower_to(i8)

// Any change to a word that its signature can show.
type Damage = Int where -(1 << 62) < it < 1 << 62 and it % multiplier != 0

fn Comparison.source(self) -> Text {
  if @is_limit_first { "{@limit} {@relation.symbol} x" } else { "x {@relation.symbol} {@limit}" }
}

fn Use.source(self) -> Text {
  match self {
    :count_if(comparison) => "if {comparison.source()} \{ count = count + 1 }"
    :cap_if(comparison) => "if {comparison.source()} \{ x = {comparison.limit} }"
    :subtract_from(number) => "x = {number} - x"
    :round_down => "x = x - x % 10"
    :lower_to(limit) => "while x > {limit} \{ x = x - 10 }"
  }
}

// Damages x at power-on, and expects the car to be stopped before it gets any output.
fn expect_stop(initial: Int, damage: Damage, body: Str) {
  program = coded.compile(parser.parse("cycles 1 var count = 0 output x = {initial}\n{body}"))
  x = program.registers.first_where(each => each.name == "x")?.cell else panic("no x")
  var cpu = Processor(program, 1)
  cpu.cells[x] += damage
  expect cpu.run(program, [], 100_000) is some(:alarm | :overflow)
  expect cpu.released == []
}

test "a corrupted value stops the car, however it's used" (
  initial: i8,
  damage: Damage,
  uses: List<Use>,
) {
  expect_stop(initial, damage, uses.map(each => each.source()).join("\n"))
}

test "a corrupted value stops the car, though it would keep a loop going" {
  expect_stop(7, 1 << 30, "while x > 100 \{ x = x - 1 }")
}
