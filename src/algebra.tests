import ./processor

fn Algebra.evaluate(self, form: Form, inputs: [Int]) -> Int {
  form.constant + form.terms.sum(term => term.factor * @atom_value(term.atom, inputs))
}

fn Algebra.atom_value(self, atom: Size, inputs: [Int]) -> Int {
  match @atoms.keys()[atom] {
    :input(id) => inputs[id]
    :product(x, y) => @evaluate(Form { terms: x }, inputs) * @evaluate(Form { terms: y }, inputs)
    :quotient(x, y) => processor.quotient(@evaluate(x, inputs), @evaluate(y, inputs))
      else panic("the numbers are small")
    :magnitude(x) => @evaluate(x, inputs).abs()
    :alias(x) => @evaluate(x, inputs)
  }
}

type Small = Int where -6 <= it <= 6
data Sum { x: Small, y: Small, constant: Small }

fn Algebra.sum(edit self, sum: Sum) -> Form {
  number(sum.constant).plus(@input(0), sum.x).plus(@input(1), sum.y)
}

test "a form has the value of the arithmetic that made it" (a: Sum, b: Sum, x: i8, y: i8) {
  var algebra = Algebra()
  (left, right) = (algebra.sum(a), algebra.sum(b))
  (p, q) = (a.x * x + a.y * y + a.constant, b.x * x + b.y * y + b.constant)
  var cases: List<(Form, Int)> = [(left.minus(right), p - q)]
  cases.push((algebra.product(left, right), p * q))
  cases.push((algebra.magnitude(left), p.abs()))
  cases.push((algebra.alias(left), p))
  if q != 0 and processor.quotient(p, q) is some(whole) {
    cases.push((algebra.quotient(left, right), whole))
  }

  for (form, expected) in cases { expect algebra.evaluate(form, [x, y]) == expected }
}

test "a range holds every value that meets the assumptions" (a: Sum, b: Sum, times: Small) {
  var algebra = Algebra()
  (first, second) = (algebra.sum(a), algebra.sum(Sum { ..b, y: 0 }))
  asked = second.plus(first, times)
  range: Range? = {
    algebra.assume(first, -7, 3)
    algebra.assume(second, -2, 9)
    algebra.range(asked)
  } catch doubt {
    if doubt is :unclear { return }
    none
  }

  for x in -12..=12 {
    for y in -12..=12 {
      if -7 <= algebra.evaluate(first, [x, y]) <= 3
          and -2 <= algebra.evaluate(second, [x, y]) <= 9 {
        expect range is some(found) and found.low <= algebra.evaluate(asked, [x, y]) <= found.high
      }
    }
  }
}

test "a common factor cancels in a quotient" {
  var algebra = Algebra()
  (x, y) = (algebra.input(0), algebra.input(1))
  (scaled_x, scaled_y) = (Form {}.plus(x, 9), Form {}.plus(y, 9))
  expect algebra.quotient(scaled_x, scaled_y) == algebra.quotient(x, y)
  expect algebra.quotient(scaled_x.plus(number(4)), number(9)) == x
}

test "a range needs an assumption, and has to fit in a word" {
  var algebra = Algebra()
  x = algebra.input(0)
  expect algebra.range(x) fails :unclear
  algebra.assume(number(1).plus(x, -2), -10, 10)
  expect algebra.range(x) == Range { low: -4, high: 5 }
  expect algebra.range(Form {}.plus(x, 1 << 61)) fails :unclear
  expect algebra.assume(x, 6, 7) fails :impossible
}
