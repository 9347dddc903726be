// Plans polynomials as they're given, without looking for powers or using offered sums.
//
// They come in two shapes, and speed needs both. A caller's terms have an exponent for every
// variable, which makes planning about a quarter quicker. A form's terms are sparse, since each sum
// is one more variable there, and 20,000 squares would otherwise take 20,000 exponents for each
// term.

import ../claims/baseline
import ../coefficient { Coefficient }
import ../sparse { Polynomial }
import ../steps { Counts, Draft, additions_in, multiplications_in }
import ../terms { Term }
import ./input
import ./nested
import ./one_by_one

// Plans a caller's terms, which are in standard order. `before` is what they take one by one.
pub fn plan<T: Coefficient>(polynomials: [List<Term<T>>], before: Counts) -> Draft<T> {
  proved require before.multiplications == baseline.of_all(polynomials)
  claim multiplications_in(result.steps) <= baseline.of_all(polynomials)
  claim if multiplications_in(result.steps) == baseline.of_all(polynomials) {
    additions_in(result.steps) <= baseline.additions_of_all(polynomials)
  }

  factored = nested.plan(input.of_terms(polynomials))

  // This only saves the time to write a plan that couldn't win.
  multiplications = steps.count(factored.steps).multiplications
  clearly_wins = multiplications < before.multiplications
    and polynomials.any(each => multiplications < one_by_one.least_multiplications(each))

  if clearly_wins { factored } else { unless_it_loses(factored, one_by_one.plan(polynomials)) }
}

// Plans forms, which are collected and in standard order. Putting in their sums can merge steps, so
// plans are compared after `put_in_sums` has done that.
pub fn plan_sparse<T: Coefficient>(
  polynomials: [Polynomial<T>],
  put_in_sums: fn(Draft<T>) -> Draft<T>,
) -> Draft<T> {
  factored = put_in_sums(nested.plan(input.of_sparse(polynomials)))
  unless_it_loses(factored, put_in_sums(one_by_one.plan_sparse(polynomials)))
}

// Factoring can lose. x + x collects to 2x, which takes a multiplication, and x(x¹⁵ + 1) takes 6
// where x¹⁶ + x takes 4. Then the terms are left as they stand.
fn unless_it_loses<T: Owned>(take factored: Draft<T>, take as_they_stand: Draft<T>) -> Draft<T> {
  steps.cheaper(factored, as_they_stand)
}
