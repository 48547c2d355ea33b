// Exact arithmetic on numbers that aren't known, for the audit.
//
// A number is a sum of multiples of atoms. An atom is an input, or a product, quotient or magnitude
// that can't be written as such a sum. Equal forms are always equal numbers.

pub type Doubt =
  | unclear     // This algebra can't follow the arithmetic.
  | impossible  // No inputs meet all the assumptions.

data Term { atom: Size, factor: Int }

// The terms are in the order of their atoms, and none has a factor of 0.
pub type Form { terms: List<Term> = [], constant: Int = 0 }

type Atom = input(Size) | product(List<Term>, List<Term>) | quotient(Form, Form) | magnitude(Form)

// This includes both of its ends.
pub data Range { low: Int, high: Int }

pub type Algebra {
  atoms: Map<Atom, Size> = Map(),
  facts: Map<List<Term>, Range> = Map(),  // about sums in their lowest terms
}

pub fn Algebra.new() -> Algebra { Algebra {} }

pub fn number(value: Int) -> Form { Form { constant: exact(value) } }

pub fn Form.as_number(self) -> Int? {
  if @terms.is_empty() { @constant } else { none }
}

// Returns self + times * other.
pub fn Form.plus(self, other: Form, times: Int = 1) -> Form {
  var terms = copy @terms
  for term in other.terms {
    at = terms.partition_point(each => each.atom < term.atom)
    if at == terms.size or terms[at].atom != term.atom {
      terms.insert(at, Term { atom: term.atom, factor: 0 })
    }

    terms[at].factor = exact(i128(term.factor) * times + terms[at].factor)
  }

  terms.retain(term => term.factor != 0)
  Form { terms, constant: exact(i128(other.constant) * times + @constant) }
}

pub fn Form.minus(self, other: Form) -> Form { @plus(other, -1) }

// Returns the remainder, which is never negative, if it's the same for all inputs.
pub fn Form.fixed_remainder(self, divisor: Int) -> Int? {
  require divisor > 0

  if @terms.all(term => term.factor % divisor == 0) { @constant.floor_mod(divisor) } else { none }
}

pub fn Algebra.input(edit self, id: Size) -> Form { @atom(:input(id)) }

pub fn Algebra.product(edit self, left: Form, right: Form) -> Form {
  linear = Form {}.plus(left, right.constant).plus(Form { terms: right.terms }, left.constant)
  if left.terms.is_empty() or right.terms.is_empty() { return linear }
  (left_factor, x) = lowest_terms(left.terms)
  (right_factor, y) = lowest_terms(right.terms)
  linear.plus(@atom(:product(x, y)), exact(i128(left_factor) * right_factor))
}

// Division is Euclidean. If the divisor might be 0, the result is an atom with no range.
pub fn Algebra.quotient(edit self, left: Form, right: Form) -> Form {
  if right.as_number() is some(divisor) {
    if divisor == 0 { fail Doubt.unclear }
    if left.fixed_remainder(divisor.abs()) is not none {
      constant = left.constant.floor_div(divisor.abs()) * divisor.sign()
      return Form { terms: divided(left.terms, divisor), constant }
    }
  }

  common = left.common_factor().gcd(right.common_factor())
  @atom(:quotient(left.divided(common), right.divided(common)))
}

pub fn Algebra.magnitude(edit self, form: Form) -> Form {
  if form.as_number() is some(value) { return number(value.abs()) }
  common = form.common_factor()
  Form {}.plus(@atom(:magnitude(form.divided(common))), common)
}

pub fn Algebra.assume(edit self, form: Form, low: Int, high: Int) {
  if form.as_number() is some(value) {
    if value < low or value > high { fail Doubt.impossible }
    return
  }

  (factor, sum) = lowest_terms(form.terms)
  (below, above) = (i128(low) - form.constant, i128(high) - form.constant)
  (least, most) = if factor > 0 { (below, above) } else { (-above, -below) }
  step = factor.abs()
  range = Range { low: exact(-(-least).floor_div(step)), high: exact(most.floor_div(step)) }
  edit known = @facts.get_or_insert(sum, range)
  known = Range { low: max(known.low, range.low), high: min(known.high, range.high) }
  if known.low > known.high { fail Doubt.impossible }
}

// Returns a range that the form is sure to lie in, from one assumption or else from two. It never
// reaches the lowest Int.
pub fn Algebra.range(self, form: Form) -> Range {
  if @direct_range(form) is some(range) { return range }
  newest = form.terms[form.terms.size - 1]
  for sum, known in @facts {
    last = sum[sum.size - 1]
    if last.atom != newest.atom or newest.factor % last.factor != 0 { continue }
    times = newest.factor / last.factor
    if @direct_range(form.plus(Form { terms: sum }, -times)) is some(rest) {
      return known.times_plus(times, rest)
    }
  }

  fail Doubt.unclear
}

fn Algebra.direct_range(self, form: Form) -> Range? {
  constant = Range { low: form.constant, high: form.constant }
  if form.terms.is_empty() { return constant }
  (factor, sum) = lowest_terms(form.terms)
  known = try @facts.get(sum)
  known.times_plus(factor, constant)
}

fn Range.times_plus(self, times: Int, other: Range) -> Range {
  (a, b) = (i128(@low) * times, i128(@high) * times)
  Range { low: exact(min(a, b) + other.low), high: exact(max(a, b) + other.high) }
}

fn Algebra.atom(edit self, take meaning: Atom) -> Form {
  next = @atoms.size
  Form { terms: [Term { atom: @atoms.get_or_insert(meaning, next), factor: 1 }] }
}

// Takes out the factor that leaves the terms with no common one, and the last of them positive.
fn lowest_terms(terms: [Term]) -> (Int, List<Term>) {
  factor = Form { terms }.common_factor() * terms[terms.size - 1].factor.sign()
  (factor, divided(terms, factor))
}

fn Form.common_factor(self) -> Int {
  var common = @constant.abs()
  for term in @terms { common = common.gcd(term.factor) }
  common
}

fn Form.divided(self, factor: Int) -> Form {
  Form { terms: divided(@terms, factor), constant: @constant / factor }
}

fn divided(terms: [Term], factor: Int) -> List<Term> {
  terms.map(term => Term { atom: term.atom, factor: term.factor / factor })
}

fn exact(wide: i128) -> Int {
  if wide <= Int.min_value() or wide > Int.max_value() { fail Doubt.unclear }
  Int(wide)
}
