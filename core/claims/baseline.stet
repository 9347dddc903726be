// What evaluating terms one by one costs, in the words that the claims use. None of this is built.

import big
import ../coefficient { Coefficient, is_one, is_zero, split_sign }
import ../terms { Term }

// Squaring takes one multiplication for each binary digit after the first, and another if it's 1.
pub spec fn of_power(exponent: Int) -> Int {
  claim result >= 0

  if exponent <= 1 { 0 } else { of_power(exponent / 2) + 1 + exponent % 2 }
}

// A term's factors are its powers, and its coefficient unless that's 1 or -1. Each has to be worked
// out, and each after the first has to be multiplied in.
pub spec fn of_term<T: Coefficient>(term: Term<T>) -> Int {
  powers = term.exponents.count(exponent => exponent > 0)
  factors = if is_one(split_sign(term.coefficient).1) { powers } else { powers + 1 }
  if is_zero(term.coefficient) { return 0 }
  term.exponents.sum(exponent => of_power(exponent)) + max(factors - 1, 0)
}

pub spec fn of_terms<T: Coefficient>(terms: [Term<T>]) -> Int { terms.sum(term => of_term(term)) }

pub spec fn of_all<T: Coefficient>(polynomials: [List<Term<T>>]) -> Int {
  polynomials.sum(terms => of_terms(terms))
}

// Each term after the first has to be added in, unless its coefficient is 0.
pub spec fn additions_of_terms<T: Coefficient>(terms: [Term<T>]) -> Int {
  max(terms.count(term => not is_zero(term.coefficient)) - 1, 0)
}

pub spec fn additions_of_all<T: Coefficient>(polynomials: [List<Term<T>>]) -> Int {
  polynomials.sum(terms => additions_of_terms(terms))
}

// The code and `of_term` use the same tests of a coefficient, so these say what those tests mean.
pub proof fn free_coefficients(number: Int) {
  claim is_zero(number) == (number == 0)
  claim is_one(split_sign(number).1) == (number == 1 or number == -1)
}

pub proof fn free_floats(double: F64, single: F32) {
  claim is_zero(double) == (double == 0.0) and is_zero(single) == (single == 0.0)
  claim is_one(split_sign(double).1) == (double == 1.0 or double == -1.0)
  claim is_one(split_sign(single).1) == (single == 1.0 or single == -1.0)
}

pub proof fn free_big_integers(number: big.Integer) {
  claim is_zero(number) == (number.value() == 0)
  claim is_one(split_sign(number).1) == (number.value() == 1 or number.value() == -1)

  number.equals_by_value(big.Integer.from_int(0))
  split_sign(number).1.equals_by_value(big.Integer.from_int(1))
}
