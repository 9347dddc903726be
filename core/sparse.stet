// Polynomials as they're held while sums are looked for in them. A term lists only the variables
// that it has, so a sum can become one more variable without changing the other terms.

import ./coefficient { Coefficient }
import ./monomial { Monomial }
import ./terms { Term }

pub data SparseTerm<T: Owned> { coefficient: T, powers: Monomial }

pub type Polynomial<T: Owned> = List<SparseTerm<T>>

pub fn collect<T: Coefficient>(listed: [Term<T>]) -> Polynomial<T> {
  terms.collected(listed).map(term => {
    SparseTerm { coefficient: term.coefficient, powers: monomial.from_exponents(term.exponents) }
  })
}
