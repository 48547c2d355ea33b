// Exact arithmetic on numbers that aren't known, for the audit.
//
// A number is a sum of multiples of atoms. An atom is an input, a product, quotient or magnitude
// that can't be written as such a sum, or an alias for one. Equal forms are always equal numbers.
part algebra_terms

import ./meaning

pub type Doubt =
  | unclear     // This algebra can't follow the arithmetic.
  | impossible  // No inputs meet all the assumptions.

data Term { atom: Size, factor: Int }

// The terms are in the order of their atoms, and none has a factor of 0.
pub type Form { terms: List<Term> = [], constant: Int = 0 }
  claim @constant > Int.min_value()

type Atom =
  | input(Size)
  | product(List<Term>, List<Term>)
  | quotient(Form, Form)
  | magnitude(Form)
  | alias(Form)

// This includes both of its ends.
pub data Range { low: Int, high: Int }

// Each partial result of an expression leaves a fact, which may have a term for each earlier one.
// So the cost grows with the square of their number. This is enough for some hundreds of operators.
const max_facts = 2048

pub type Algebra {
  atoms: Map<Atom, Size> = Map(),
  facts: Map<List<Term>, Range> = Map(),  // about sums in their lowest terms
  pub readonly world: ProofOnly<World> = proof_only(World {}),
}
  claim @facts.size <= max_facts
  claim every method {
    @world == old @world and if @atoms_hold() { (old self).atoms_hold() }
  }
  claim every method except [assume] { identical(@facts, old @facts) }

pub fn Algebra.new() -> Algebra { Algebra {} }

pub fn number(value: Int) -> Form {
  claim if succeeds {
    every world: World { world.value(result) == value }
  } else {
    fails :unclear
  }

  Form { constant: exact(value) }
}

pub fn Form.as_number(self) -> Int? {
  claim if result is some(value) {
    every world: World { world.value(self) == value }
  }

  if @terms.is_empty() { @constant } else { none }
}

// Returns self + times * other.
pub fn Form.plus(self, other: Form, times: Int = 1) -> Form {
  claim if succeeds {
    every world: World {
      world.value(result) == world.value(self) + times * world.value(other)
    }
  } else {
    fails :unclear
  }

  var terms = copy @terms
  for done, term in other.terms {
    invariant every world: World {
      world.sum(terms) == world.sum(@terms) + times * world.sum(other.terms[..done])
    }

    at = terms.partition_point(each => each.atom < term.atom)
    if at == terms.size or terms[at].atom != term.atom {
      terms.insert(at, Term { atom: term.atom, factor: 0 })
    }

    terms[at].factor = exact(i128(term.factor) * times + terms[at].factor)
  }

  terms.retain(term => term.factor != 0)
  Form { terms, constant: exact(i128(other.constant) * times + @constant) }
}

pub fn Form.minus(self, other: Form) -> Form { @plus(other, -1) }

// Returns the remainder, which is never negative, if it's the same for all inputs.
pub fn Form.fixed_remainder(self, divisor: Int) -> Int? {
  require divisor > 0
  claim if result is some(rest) {
    0 <= rest < divisor and every world: World { (world.value(self) - rest) % divisor == 0 }
  }

  if @terms.all(term => term.factor % divisor == 0) { @constant.floor_mod(divisor) } else { none }
}

pub fn Algebra.input(edit self, id: Size) -> Form {
  claim if @atoms_hold() { @value(result) == @world.input(id) }

  @atom(:input(id))
}

pub fn Algebra.product(edit self, left: Form, right: Form) -> Form {
  claim if succeeds and @atoms_hold() { @value(result) == @value(left) * @value(right) }

  linear = Form {}.plus(left, right.constant).plus(Form { terms: right.terms }, left.constant)
  if left.terms.is_empty() or right.terms.is_empty() { return linear }
  (left_factor, x) = lowest_terms(left.terms)
  (right_factor, y) = lowest_terms(right.terms)
  linear.plus(@atom(:product(x, y)), exact(i128(left_factor) * right_factor))
}

// Division is Euclidean. If the divisor might be 0, the result is an atom with no range.
pub fn Algebra.quotient(edit self, left: Form, right: Form) -> Form {
  claim if succeeds and @atoms_hold() {
    @value(result) == meaning.quotient(@value(left), @value(right))
  }

  if right.as_number() is some(divisor) {
    if divisor == 0 { fail Doubt.unclear }
    if left.fixed_remainder(divisor.abs()) is not none {
      constant = left.constant.floor_div(divisor.abs()) * divisor.sign()
      return Form { terms: divided(left.terms, divisor), constant }
    }
  }

  common = left.common_factor().gcd(right.common_factor())
  (x, y) = (left.divided(common), right.divided(common))
  proof a_common_factor_cancels(@value(x), @value(y), common)
  @atom(:quotient(x, y))
}

pub fn Algebra.magnitude(edit self, form: Form) -> Form {
  claim if succeeds and @atoms_hold() { @value(result) == meaning.magnitude(@value(form)) }

  if form.as_number() is some(value) { return number(value.abs()) }
  common = form.common_factor()
  Form {}.plus(@atom(:magnitude(form.divided(common))), common)
}

// Returns the same number as a constant or a lone atom, so that a product won't multiply it out. A
// new alias has no range, whatever is known of the form.
pub fn Algebra.alias(edit self, form: Form) -> Form {
  claim if @atoms_hold() { @value(result) == @value(form) }

  is_atom = form.terms.size == 1 and form.terms[0].factor == 1 and form.constant == 0
  if is_atom or form.terms.is_empty() { form } else { @atom(:alias(form)) }
}

pub fn Algebra.assume(edit self, form: Form, low: Int, high: Int) {
  // A true assumption is never called impossible, and leads to no false fact.
  claim if (old self).facts_hold() and low <= @value(form) <= high {
    @facts_hold() and (succeeds or fails :unclear)
  }

  if form.as_number() is some(value) {
    if value < low or value > high { fail Doubt.impossible }
    return
  }

  if @facts.size == max_facts { fail Doubt.unclear }
  (factor, sum) = lowest_terms(form.terms)
  (below, above) = (i128(low) - form.constant, i128(high) - form.constant)
  range = Range.dividing(below, above, factor)
  proof a_multiple_is_in_range(@world.sum(sum), below, above, factor, range)
  edit known = @facts.get_or_insert(sum, range)
  known = Range { low: max(known.low, range.low), high: min(known.high, range.high) }
  if known.low > known.high { fail Doubt.impossible }
}

// Returns a range that the form is sure to lie in, from one assumption or else from two. It never
// reaches the lowest Int.
pub fn Algebra.range(self, form: Form) -> Range {
  claim if succeeds { result.low > Int.min_value() } else { fails :unclear }
  claim if succeeds and @facts_hold() { result.has(@value(form)) }

  if @direct_range(form) is some(range) { return range }
  newest = form.terms[form.terms.size - 1]
  for sum, known in @facts {
    last = sum[sum.size - 1]
    if last.atom != newest.atom or newest.factor % last.factor != 0 { continue }
    times = newest.factor / last.factor
    if @direct_range(form.plus(Form { terms: sum }, -times)) is some(rest) {
      return known.times_plus(times, rest)
    }
  }

  fail Doubt.unclear
}

fn Algebra.direct_range(self, form: Form) -> Range? {
  claim if succeeds and result is some(range) {
    range.low > Int.min_value() and if @facts_hold() { range.has(@value(form)) }
  }

  constant = Range { low: form.constant, high: form.constant }
  if form.terms.is_empty() { return constant }
  (factor, sum) = lowest_terms(form.terms)
  known = try @facts.get(sum)
  known.times_plus(factor, constant)
}

// Returns the numbers that lie from `below` to `above` once they're multiplied by the factor.
fn Range.dividing(below: i128, above: i128, factor: Int) -> Range {
  claim if succeeds { result.encloses(below, above, factor) } else { fails :unclear }

  (least, most) = if factor > 0 { (below, above) } else { (-above, -below) }
  step = factor.abs()
  Range { low: exact(-(-least).floor_div(step)), high: exact(most.floor_div(step)) }
}

fn Range.times_plus(self, times: Int, other: Range) -> Range {
  (a, b) = (i128(@low) * times, i128(@high) * times)
  Range { low: exact(min(a, b) + other.low), high: exact(max(a, b) + other.high) }
}

fn Algebra.atom(edit self, take definition: Atom) -> Form {
  claim if @atoms_hold() { @value(result) == @world.worked_out(definition) }

  next = @atoms.size
  Form { terms: [Term { atom: @atoms.get_or_insert(definition, next), factor: 1 }] }
}

// Takes out the factor that leaves the terms with no common one, and the last of them positive.
fn lowest_terms(terms: [Term]) -> (Int, List<Term>) {
  claim result.0 != 0 and every world: World { world.sum(terms) == result.0 * world.sum(result.1) }

  factor = Form { terms }.common_factor() * terms[terms.size - 1].factor.sign()
  (factor, divided(terms, factor))
}

fn Form.common_factor(self) -> Int {
  claim result >= 0
    and divides(result, @constant)
    and every term in @terms { divides(result, term.factor) }

  var common = @constant.abs()
  for term in @terms {
    next = common.gcd(term.factor)
    proof divisors_of_a_divisor(next, common, @constant)

    common = next
  }

  common
}

fn Form.divided(self, factor: Int) -> Form {
  proved require divides(factor, @constant), every term in @terms { divides(factor, term.factor) }
  claim factor != 0 and every world: World { world.value(self) == factor * world.value(result) }

  Form { terms: divided(@terms, factor), constant: @constant / factor }
}

fn divided(terms: [Term], factor: Int) -> List<Term> {
  proved require factor == 0 or every term in terms { divides(factor, term.factor) }
  claim every world: World { world.sum(terms) == factor * world.sum(result) }

  smaller = terms.map(term => Term { atom: term.atom, factor: term.factor / factor })
  prove every world: World { world.sum(terms) == factor * world.sum(smaller) } by {
    a_common_factor_comes_out(world, terms, factor, smaller)
  }

  smaller
}

fn exact(wide: i128) -> Int {
  if wide <= Int.min_value() or wide > Int.max_value() { fail Doubt.unclear }
  Int(wide)
}
