import ./audit { findings_of }
import ./coded
import ./listing
import ./parser

fn checkpoints_of(source: Str) -> Checkpoints {
  controller = parser.parse("cycles 9 sensor s in 0..9 var a = 0 var b = 0 output x = 0 {source}")
  program = coded.compile(controller)
  findings = findings_of(controller, program) else panic("unclear")
  Checkpoints.of(program, findings) else panic("too much scratch")
}

fn carried_by(source: Str) -> List<Text> {
  found = checkpoints_of(source)
  found.carried.map(holder => listing.cell_text(found.program, holder.cell))
}

test "a variable is carried if any path reads it first" {
  expect carried_by("a = s x = a") == []
  expect carried_by("if s > 4 \{ a = s } x = a") == ["a"]
  expect carried_by("while s > b \{ b = b + 1 x = 1 }") == ["b", "x"]
}

test "no carried variable is missed, however many there are" {
  count = each(
    60,
    61,
    max_searched_variables - 4,
    max_searched_variables - 3,
    max_searched_variables + 70,
  )
  declarations = List.filled_by(count, index => "output v{index} = 0").join(" ")
  resets = List.filled_by(count / 2, index => "v{2 * index + 1} = 1").join(" ")
  carried = Set.of(checkpoints_of("{declarations} {resets}").carried.map(each => each.variable))

  // The first four variables are those that `checkpoints_of` declares.
  for index in 0..count by 2 { expect carried.has(4 + index) }
}

test "only the registers that are written are scratch" {
  found = checkpoints_of("x = a * b + 1")
  expect found.scratch.map(cell => listing.cell_text(found.program, cell)) == ["$b", "$a", "$t0"]
}

test "a fault exposes the scratch that's read before it's written" {
  found = checkpoints_of("x = a * b")
  first_write = Int(found.program.layout.starts[0])
  (b, a) = (found.scratch[0], found.scratch[1])
  expect found.exposed_unknown(:skip, first_write, _ => unknown) == b
  expect found.exposed_unknown(:misread_left(a), first_write, _ => unknown) == a
  expect found.exposed_unknown(:skip, first_write, _ => 0) is none
  expect found.exposed_unknown(:flip_register(b, 3), first_write, _ => unknown) is none
  expect found.exposed_unknown(:skip, found.program.code.size - 1, _ => unknown) is none
}
