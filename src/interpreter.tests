import ./parser

fn run_source(source: Str, readings: [Value] = []) -> Run {
  controller = parser.parse(source)
  run(controller, controller.cycles, readings)
}

fn value_of(expression: Str) -> Value {
  run_source("cycles 1 output x = 0 x = {expression}").outputs[0]
}

fn problem_in(body: Str) -> Problem? { run_source("cycles 1 output x = 0 {body}").mistake?.problem }

expect value_of("2 + 3 * 4 - (5 - 1)") == 10
expect value_of("20 / 3 * 3 - 1 - 1") == 16
expect value_of("-(2 - 5)") == 3

test "a remainder is never negative" {
  expect [value_of("7 / 2"), value_of("7 % 2")] == [3, 1]
  expect [value_of("-7 / 2"), value_of("-7 % 2")] == [-4, 1]
  expect [value_of("7 / -2"), value_of("7 % -2")] == [-3, 1]
  expect [value_of("-7 / -2"), value_of("-7 % -2")] == [4, 1]
}

test "each relation holds just where it should" {
  source = """
    cycles 3 sensor s in 0..2 output x = 0
    x = 0
    if s == 1 \{ x = x + 100000 }
    if s != 1 \{ x = x + 10000 }
    if s <= 1 \{ x = x + 1000 }
    if s >= 1 \{ x = x + 100 }
    if s < 1 \{ x = x + 10 }
    if s > 1 \{ x = x + 1 }
    """
  expect run_source(source, [0, 1, 2]).outputs == [11_010, 101_100, 10_101]
}

test "variables last from one cycle to the next, and only the first arm that holds runs" {
  source = """
    cycles 3 sensor a in 0..9 sensor b in 0..9 output total = 100 output arm = 0
    total = total + a - b
    if a > 5 \{ arm = 1 } else if a > 2 \{ arm = 2 } else \{ arm = 3 }
    """
  expect run_source(source, [9, 1, 3, 0, 0, 4]).outputs == [108, 1, 111, 2, 107, 3]
}

test "a mistake ends the ride, and says where it was" {
  expect run_source("cycles 3 sensor s in 0..9 output x = 0\n\nx = 6 / s", [2, 0, 1])
    == Run { outputs: [3], mistake: Mistake { problem: :division_by_zero, line: 3, cycle: 1 } }
  expect problem_in("x = 2147483647 + 1 - 1") == :overflow
  expect problem_in("x = -2147483648 / -1") == :overflow
  expect problem_in("x = -2147483648 % -1") is none
}

test "a cycle's loops may make a million passes, and no more" {
  expect problem_in("while x < 1000000 \{ x = x + 1 }") is none
  expect problem_in("while x <= 1000000 \{ x = x + 1 }") == :endless_loop
}

test "`and` and `or` stop as soon as they know the answer" {
  expect problem_in("if x != 0 and 1 / x > 0 or x == 0 or 1 / x > 0 \{}") is none
}
