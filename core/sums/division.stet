// Writes a polynomial in terms of a sum, by long division. Every operation on a coefficient is
// exact, and terms that it wouldn't be exact for are left as they are.

import graph { UnionFind }
import ../coefficient {
  Coefficient, checked_opposite, checked_product, is_one, is_zero, split_sign,
}
import ../monomial { Monomial, Power, divides, height }
import ../sparse { Polynomial, SparseTerm }

// Dividing xⁿ by x + y takes n steps. One term of a polynomial may lead to about this many.
const steps_per_term = 64

// A sum, and the variable that stands for it. Dividing replaces multiples of its leading term.
pub data Divisor<T: Owned> { variable: u32, lead: SparseTerm<T>, others: Polynomial<T> }

// A polynomial falls into parts whose divisions have no monomial in common. This says which of them
// to divide.
pub type Method = without_remainder | where_smaller | everywhere

// The terms are the quotient times the divisor, plus the remainder.
data Part<T: Owned> {
  terms: Polynomial<T> = [],
  quotient: Polynomial<T> = [],
  remainder: Polynomial<T> = [],
}

// What's left of one monomial, and how many more steps it may lead to.
data Cell<T: Owned> { coefficient: T, steps_left: Int }

// A cell goes by its position, and the first are those of the polynomial's terms.
type LongDivision<T: Coefficient> {
  divisor: read Divisor<T>,
  cells: Map<Monomial, Cell<T>> = Map(),
  waiting: Heap<(i128, Size)> = Heap(),
  parts: UnionFind = UnionFind(),
  quotient: List<(Size, SparseTerm<T>)> = [],
  failed: List<Size> = [],
}

// Returns the sum with each term that can lead it. That's one that's higher than all the others in
// its own direction, so that a division goes down and ends.
pub fn divisors<T: Coefficient>(sum: Polynomial<T>, variable: u32) -> List<Divisor<T>> {
  sum.filter_map(lead => {
    top = height(lead.powers, lead.powers)
    if sum.count(term => height(term.powers, lead.powers) >= top) > 1 { return none }
    Divisor { variable, lead, others: sum.filter(term => term.powers != lead.powers) }
  })
}

// Divides as many times as the method allows. The polynomial mustn't have like terms. Each term
// that's handled is taken from the budget, and the result is none if that runs out.
// allow(may-not-terminate): it ends with the budget, and n levels take about n² of that.
pub fn rewrite<T: Coefficient>(
  polynomial: Polynomial<T>,
  divisor: Divisor<T>,
  method: Method,
  edit budget: Int,
) -> Polynomial<T>? {
  if not polynomial.any(term => divides(divisor.lead.powers, term.powers)) { return polynomial }

  var rewritten = Polynomial<T>()
  for (_, part) in take (try divide(polynomial, divisor, edit budget)) {
    if not part.is_worth_dividing(method) {
      rewritten.append(take part.terms)
      continue
    }

    var divided = try rewrite(part.quotient, divisor, method, edit budget)
    for edit term in divided {
      term.powers =
        monomial.product(term.powers, [Power { variable: divisor.variable, exponent: 1 }])
    }

    divided.append(take part.remainder)
    is_kept = method != :where_smaller or sparse.bulk(divided) <= sparse.bulk(part.terms)
    rewritten.append(if is_kept { divided } else { take part.terms })
  }

  rewritten
}

fn Part.is_worth_dividing(self, method: Method) -> Bool {
  not @quotient.is_empty() and match method {
    :without_remainder => @remainder.is_empty()
    :where_smaller => @terms.size > 1
    :everywhere => true
  }
}

// A part in which a step failed gets no quotient, and its remainder means nothing.
fn divide<T: Coefficient>(
  polynomial: Polynomial<T>,
  divisor: Divisor<T>,
  edit budget: Int,
) -> List<(Size, Part<T>)>? {
  var work = LongDivision { divisor }
  for term in polynomial { _ = work.add(term, steps_per_term) }

  budget -= polynomial.sum(term => sparse.effort(term.powers))
  while work.waiting.pop((a, b) => a > b) is some((_, at)) {
    budget -= (1 + divisor.others.size) * sparse.effort(work.cells.key_at(at))
    if budget < 0 { return none }
    if not work.cancel(at) { work.failed.push(at) }
  }

  var parts = Map<Size, Part<T>>()
  for at in 0..work.cells.size {
    edit part = parts.get_or_insert(work.parts.find(at), Part {})
    if polynomial.get(at) is some(term) { part.terms.push(term) }

    left = work.cells.value_at(at).coefficient
    if not is_zero(left) {
      part.remainder.push(SparseTerm { coefficient: left, powers: work.cells.key_at(at) })
    }
  }

  for (at, term) in take work.quotient { parts[work.parts.find(at)].quotient.push(term) }
  for at in work.failed { parts[work.parts.find(at)].quotient.clear() }
  parts.into_list()
}

// Takes away the multiple of the divisor that cancels a cell. It returns false if it can't.
fn LongDivision.cancel(edit self, at: Size) -> Bool {
  Cell { coefficient: number, steps_left } = copy @cells.value_at(at)
  if is_zero(number) { return true }
  if steps_left == 0 { return false }

  factor = signed_quotient(number, @divisor.lead.coefficient) else return false
  powers = monomial.quotient(@cells.key_at(at), @divisor.lead.powers)
  @cells.value_at(at).coefficient = T.zero()
  divisor = @divisor
  for other in divisor.others {
    term = opposite_product(factor, powers, other) else return false
    if not @add(term, (steps_left - 1) / divisor.others.size, at) { return false }
  }

  @quotient.push((at, SparseTerm { coefficient: factor, powers }))
  true
}

// Adds a term to its cell, which joins the part that it came from. It returns whether that's exact.
fn LongDivision.add(edit self, term: SparseTerm<T>, steps_left: Int, source: Size? = none) -> Bool {
  end = @cells.size
  at = @cells.position_or_insert(term.powers, Cell { coefficient: term.coefficient, steps_left })
  if source is some(earlier) { _ = @parts.union(earlier, at) }
  if at == end {
    if divides(@divisor.lead.powers, term.powers) {
      @waiting.push((height(term.powers, @divisor.lead.powers), at), (a, b) => a > b)
    }

    return true
  }

  edit cell = @cells.value_at(at)
  cell.coefficient = cell.coefficient.exact_sum(term.coefficient) else return false
  cell.steps_left = max(cell.steps_left, steps_left)
  true
}

fn signed_quotient<T: Coefficient>(number: T, divisor: T) -> T? {
  ((is_negative, top), (is_divisor_negative, bottom)) = (split_sign(number), split_sign(divisor))
  magnitude = if is_one(bottom) {
    top
  } else if coefficient.is_same(top, bottom) {
    T.one()
  } else {
    try top.exact_quotient(bottom)
  }

  if is_negative == is_divisor_negative { magnitude } else { checked_opposite(magnitude) }
}

fn opposite_product<T: Coefficient>(
  number: T,
  powers: [Power],
  term: SparseTerm<T>,
) -> SparseTerm<T>? {
  for power in term.powers {
    _ = try power.exponent.checked_add(monomial.exponent_of(powers, power.variable))
  }

  (is_negative, magnitude) = split_sign(term.coefficient)
  product = try checked_product(number, magnitude)
  SparseTerm {
    coefficient: if is_negative { product } else { try checked_opposite(product) },
    powers: monomial.product(powers, term.powers),
  }
}
