import ./coded
import ./parser
import ./plain
import ./samples

// Describes where each node leads.
fn edges(body: Str) -> List<Text> {
  draw(parser.parse("cycles 1 output x = 0 {body}").body).map(node => {
    targets: Text = match node.action {
      :assign(_, _, next) => "{next}"
      :test(asked) => "{asked.if_true} else {asked.if_false}"
    }

    if node.ends_loop { "{targets}, ends a loop" } else { targets }
  })
}

test "each arm leads past the others" {
  expect edges("if x < 1 \{ x = 1 } else if x < 2 \{ } else \{ x = 3 } x = 4")
    == ["1 else 2", "4", "4 else 3", "4", "5"]
}

test "`and`, `or` and `not` only change where tests lead" {
  expect edges("if x < 1 and not (x < 2 or x < 3) \{ x = 1 }")
    == ["1 else 4", "4 else 2", "4 else 3", "4"]
}

test "a loop leads back to its test" {
  expect edges("while x < 1 \{ }") == ["0 else 1, ends a loop"]
  expect edges("while x < 1 \{ while x < 2 \{ x = 1 } }")
    == ["1 else 3", "2 else 0", "1, ends a loop"]
}

test "both builds say where each node starts, and where the last one ends" {
  controller = parser.parse(samples.random_source(each(0..50)))
  for program in [plain.compile(controller), coded.compile(controller)] {
    expect program.layout.starts.size == draw(controller.body).size + 1
    expect program.layout.starts.is_sorted()
  }
}
