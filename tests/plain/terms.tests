// Sorts and collects terms.

import horner { Term }
import /core/coefficient { Coefficient, is_zero }

// Sorts terms by their exponents, and then by their coefficients. Only equal terms tie, so the
// result keeps no trace of the order that they came in.
pub fn in_standard_order<T: Coefficient>(terms: [Term<T>]) -> List<Term<T>> {
  terms.sorted_by(term => (term.exponents, term.coefficient.identity()))
}

// Returns the terms in standard order, with like terms added up and zeros left out. Like terms
// stay apart if their total would round or overflow.
pub fn collect<T: Coefficient>(terms: [Term<T>]) -> List<Term<T>> {
  sorted = in_standard_order(terms.filter(term => not is_zero(term.coefficient)))
  var collected = List<Term<T>>()
  for alike in sorted.chunks_by(term => term.exponents[..]) {
    numbers = alike.map(term => term.coefficient)
    match if numbers.size == 1 { numbers[0] } else { T.exact_total(numbers) } {
      some(total) => if not is_zero(total) { collected.push(Term(total, alike[0].exponents)) }
      none => collected.extend(alike)
    }
  }

  collected
}
