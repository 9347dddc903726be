// What terms and plans come to in exact whole numbers, in the words that the claims use. Two
// polynomials that agree at every point have the same coefficients. None of this is built.

import ./coefficient { Coefficient, Ring, is_same }
import ./terms { Term }

// Whether the type's values are whole numbers, as those of Int and big.Integer are.
pub spec fn is_whole<T: Coefficient>() -> Bool {
  (every a: T { a.number() is :whole(_) }) and every a: T, b: T {
    if is_same(a, b) { whole(a) == whole(b) }
  }
}

pub spec fn whole<T: Ring>(value: T) -> Int { value.number().as_whole() }

// A whole number of any size for each variable.
pub spec data Point { values: List<Int> }

pub spec fn Point.power(self, variable: Int, exponent: Int) -> Int {
  decreases exponent

  if exponent <= 0 {
    1
  } else {
    @power(variable, exponent - 1) * (@values.get(variable) else 0)
  }
}

pub spec fn Point.monomial(self, exponents: [u32]) -> Int {
  opaque

  exponent = exponents.last() else return 1
  @monomial(exponents[..exponents.size - 1]) * @power(exponents.size - 1, exponent)
}

pub spec fn Point.polynomial<T: Ring>(self, terms: [Term<T>]) -> Int {
  terms.sum(term => whole(term.coefficient) * @monomial(term.exponents))
}
