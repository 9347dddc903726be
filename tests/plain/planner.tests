// The planner as it was before it was tuned. This folder says which plan is the right one, in code
// that's easier to follow than core/'s, so a change to the plans has to be made in both.

import horner { Term }
import /core/coefficient { Coefficient, is_one, is_zero, split_sign }
import /core/steps { Draft, Slot }
import ./nested
import ./nesting
import ./terms
import ./writer { Signed, Writer }

pub fn plan<T: Coefficient>(polynomials: [List<Term<T>>]) -> Draft<T> {
  sorted = polynomials.map(polynomial => terms.in_standard_order(polynomial))
  var found = one_by_one(sorted)
  for method in nesting.Method.all {
    factored = nested.plan(sorted, method)
    if steps.count(factored.steps) <= steps.count(found.steps) { found = factored }
  }

  found
}

fn one_by_one<T: Coefficient>(polynomials: [List<Term<T>>]) -> Draft<T> {
  var writer = Writer<T>.new(), results = List<Signed>()
  for polynomial in polynomials {
    nonzero = polynomial.filter(term => not is_zero(term.coefficient))
    addends = nonzero.map(term => write_term(edit writer, term))
    results.push(writer.sum(addends))
  }

  writer.finish(results)
}

fn write_term<T: Coefficient>(edit writer: Writer<T>, term: Term<T>) -> Signed {
  var factors = List<Slot>()
  for variable, exponent in term.exponents {
    if exponent > 0 { factors.push(writer.power(variable, exponent)) }
  }

  (is_negative, magnitude) = split_sign(term.coefficient)
  if not is_one(magnitude) { factors.push(writer.constant(magnitude)) }
  Signed { slot: writer.product(factors), is_negative }
}
