// What an algebra's forms and facts mean, for its claims.
part of algebra

// The numbers that the inputs and the atoms stand for, on one ride. The claims hold for any.
pub spec data World { inputs: List<Int> = [], atoms: List<Int> = [] }

pub spec fn World.input(self, id: Int) -> Int { @inputs.get(id) else 0 }

spec fn World.atom(self, id: Int) -> Int { @atoms.get(id) else 0 }

spec fn World.sum(self, terms: [Term]) -> Int { terms.sum(term => term.factor * @atom(term.atom)) }

pub spec fn World.value(self, form: Form) -> Int { @sum(form.terms) + form.constant }

spec fn World.worked_out(self, atom: Atom) -> Int {
  match atom {
    :input(id) => @input(id)
    :product(x, y) => @sum(x) * @sum(y)
    :quotient(x, y) => meaning.quotient(@value(x), @value(y))
    :magnitude(x) => meaning.magnitude(@value(x))
    :alias(x) => @value(x)
  }
}

pub spec fn Algebra.value(self, form: Form) -> Int { @world.value(form) }

// Each atom stands for the number that it's defined as.
pub spec fn Algebra.atoms_hold(self) -> Bool {
  every atom, id in @atoms { @world.atom(id) == @world.worked_out(atom) }
}

pub spec fn Algebra.facts_hold(self) -> Bool {
  every terms, range in @facts { range.has(@world.sum(terms)) }
}

pub spec fn Range.has(self, number: Int) -> Bool { @low <= number <= @high }

proof fn a_common_factor_comes_out(world: World, terms: [Term], factor: Int, smaller: [Term]) {
  require smaller.size == terms.size
  require every i in 0..terms.size {
    smaller[i].atom == terms[i].atom and smaller[i].factor * factor == terms[i].factor
  }

  claim world.sum(terms) == factor * world.sum(smaller)

  if terms.size > 0 {
    last = terms.size - 1
    a_common_factor_comes_out(world, terms[..last], factor, smaller[..last])
  }
}

proof fn a_common_factor_cancels(left: Int, right: Int, common: Int) {
  require common > 0

  claim meaning.quotient(common * left, common * right) == meaning.quotient(left, right)
}

spec fn divides(factor: Int, number: Int) -> Bool {
  if factor == 0 { number == 0 } else { number % factor == 0 }
}

proof fn divisors_of_a_divisor(small: Int, large: Int, number: Int) {
  require divides(small, large), divides(large, number)

  claim divides(small, number)
}

// The numbers next to the range are outside the limits, once they're multiplied by the factor.
spec fn Range.encloses(self, below: Int, above: Int, factor: Int) -> Bool {
  (first, last) = (factor * (@low - 1), factor * (@high + 1))
  if factor > 0 { first < below and last > above } else { first > above and last < below }
}

proof fn a_multiple_is_in_range(number: Int, below: Int, above: Int, factor: Int, range: Range) {
  require range.encloses(below, above, factor)

  claim if below <= factor * number <= above { range.has(number) }
}
