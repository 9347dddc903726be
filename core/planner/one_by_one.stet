// Evaluating the terms one by one: what that costs, and a plan that costs no more.

import ../claims/baseline
import ../coefficient { Coefficient, is_one, is_zero, split_sign }
import ../sparse { Polynomial }
import ../steps { Counts, Draft, Slot, additions_in, multiplications_in }
import ../terms { Term }
import ./writer { Signed, Writer }

// Counts the work if each term is evaluated by itself. Powers come from repeated squaring, a
// coefficient of 1 or -1 is free, and a term whose coefficient is 0 is skipped.
pub fn count<T: Coefficient>(polynomials: [List<Term<T>>]) -> Counts {
  claim result.multiplications == baseline.of_all(polynomials)
  claim result.additions == baseline.additions_of_all(polynomials)

  var multiplications = 0, additions = 0
  for polynomial in polynomials {
    for term in polynomial { multiplications += term_multiplications(term) }
    additions += max(polynomial.count(term => not is_zero(term.coefficient)) - 1, 0)
  }

  Counts { multiplications, additions }
}

// The same for a list that gives the polynomials by their positions, and may repeat them.
pub fn count_listed<T: Coefficient>(polynomials: [List<Term<T>>], listed: [Size]) -> Counts {
  require every at in listed { at < polynomials.size }
  claim result.multiplications == baseline.of_all(listed.map(at => polynomials[at]))
  claim result.additions == baseline.additions_of_all(listed.map(at => polynomials[at]))
  claim if (every at in 0..polynomials.size { listed.has(at) }) {
    result.multiplications >= baseline.of_all(polynomials)
      and result.additions >= baseline.additions_of_all(polynomials)
  }

  costs = polynomials.map(polynomial => count([polynomial]))
  spec (multiplications, additions) =
    (costs.map(cost => cost.multiplications), costs.map(cost => cost.additions))
  prove multiplications.sum() == baseline.of_all(polynomials)
  prove additions.sum() == baseline.additions_of_all(polynomials)
  proof if (every at in 0..polynomials.size { listed.has(at) }) {
    repeats_only_add(multiplications, listed)
    repeats_only_add(additions, listed)
    sum_same(listed, at => multiplications.get(at) else 0, at => costs[at].multiplications)
    sum_same(listed, at => additions.get(at) else 0, at => costs[at].additions)
  }

  Counts {
    multiplications: listed.sum(at => costs[at].multiplications),
    additions: listed.sum(at => costs[at].additions),
  }
}

// The last cost is listed somewhere, so it can be taken off both sides.
proof fn repeats_only_add(costs: [Int], listed: [Size]) {
  require every at, cost in costs { cost >= 0 and listed.has(at) }
  decreases costs.size
  claim costs.sum() <= listed.sum(at => costs.get(at) else 0)

  last = costs.size - 1
  if last >= 0 and listed.find(last) is some(found) {
    repeats_only_add(costs[..last], listed.without(found))
  }
}

fn term_multiplications<T: Coefficient>(term: Term<T>) -> Int {
  claim result == baseline.of_term(term)

  if is_zero(term.coefficient) { return 0 }

  var factors = if is_one(split_sign(term.coefficient).1) { 0 } else { 1 }, for_powers = 0
  for exponent in term.exponents {
    if exponent == 0 { continue }
    factors += 1
    for_powers += squaring_multiplications(exponent)
  }

  for_powers + max(factors - 1, 0)
}

fn squaring_multiplications(exponent: u32) -> Int {
  claim result == baseline.of_power(exponent)

  var rest = exponent, multiplications = 0
  while rest > 1 {
    multiplications += 1 + Int(rest % 2)
    rest /= 2
  }

  multiplications
}

// Returns a number of multiplications that `plan` can't do without, for terms in standard order.
// Each different monomial of degree 2 or more ends with one of its own, and so does each product
// of a coefficient and a different monomial.
pub fn least_multiplications<T: Coefficient>(polynomial: [Term<T>]) -> Int {
  var least = 0
  for at, term in polynomial {
    if is_zero(term.coefficient) or at > 0 and polynomial[at - 1].exponents == term.exponents {
      continue
    }

    degree = term.exponents.sum(exponent => Int(min(exponent, 2)))
    least += Int(degree > 1) + Int(degree > 0 and not is_one(split_sign(term.coefficient).1))
  }

  least
}

// Returns a plan that follows the terms as they stand, and only skips work that repeats.
pub fn plan<T: Coefficient>(polynomials: [List<Term<T>>]) -> Draft<T> {
  claim multiplications_in(result.steps) <= baseline.of_all(polynomials)
  claim additions_in(result.steps) <= baseline.additions_of_all(polynomials)

  var writer = Writer<T>.new(), results = List<Signed>()
  for done, polynomial in polynomials {
    invariant writer.multiplications() <= baseline.of_all(polynomials[..done])
    invariant writer.additions() <= baseline.additions_of_all(polynomials[..done])

    results.push(write_polynomial(edit writer, polynomial))
  }

  writer.finish(results)
}

fn write_polynomial<T: Coefficient>(edit writer: Writer<T>, polynomial: [Term<T>]) -> Signed {
  claim writer.multiplications() <= (old writer).multiplications() + baseline.of_terms(polynomial)
  claim writer.additions() <= (old writer).additions() + baseline.additions_of_terms(polynomial)

  var addends = List<Signed>()
  for done, term in polynomial {
    invariant writer.multiplications()
      <= (old writer).multiplications() + baseline.of_terms(polynomial[..done])
    invariant writer.additions() == (old writer).additions()
    invariant addends.size == polynomial[..done].count(each => not is_zero(each.coefficient))

    if not is_zero(term.coefficient) { addends.push(write_term(edit writer, term)) }
  }

  writer.sum(addends)
}

fn write_term<T: Coefficient>(edit writer: Writer<T>, term: Term<T>) -> Signed {
  require not is_zero(term.coefficient)
  claim writer.multiplications() <= (old writer).multiplications() + baseline.of_term(term)
  claim writer.additions() == (old writer).additions()

  var factors = List<Slot>()
  for variable, exponent in term.exponents {
    spec done = term.exponents[..variable]

    invariant factors.size == done.count(each => each > 0)
    invariant writer.additions() == (old writer).additions()
    invariant writer.multiplications()
      <= (old writer).multiplications() + done.sum(each => baseline.of_power(each))

    if exponent > 0 { factors.push(writer.power(variable, exponent)) }
  }

  write_product(edit writer, factors, term.coefficient)
}

fn write_product<T: Coefficient>(
  edit writer: Writer<T>,
  take powers: List<Slot>,
  number: T,
) -> Signed {
  var factors = take powers
  (is_negative, magnitude) = split_sign(number)
  if not is_one(magnitude) { factors.push(writer.constant(magnitude)) }
  Signed { slot: writer.product(factors), is_negative }
}

// This is `plan` for sparse terms, none of which is 0. The proofs need the two apart, since
// `plan`'s bound is stated in a caller's own terms. Converting those first would copy every one.
pub fn plan_sparse<T: Coefficient>(polynomials: [Polynomial<T>]) -> Draft<T> {
  var writer = Writer<T>.new()
  results = polynomials.map(polynomial => {
    addends = polynomial.map(term => {
      powers = term.powers.map(power => writer.power(power.variable, power.exponent))
      write_product(edit writer, powers, term.coefficient)
    })

    writer.sum(addends)
  })

  writer.finish(results)
}
