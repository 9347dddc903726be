// Looks for short ways to write a polynomial with the sums that the user offered.

import ../coefficient { Coefficient, has_checked_products, is_one, is_zero, split_sign }
import ../monomial
import ../sparse { Polynomial }
import ./division { Divisor, Method }

// A search may handle this many terms for each that a polynomial has. A limit on time would give
// different plans in each run.
const budget_per_term = 600

// Among more sums than this, a search can run out before it reaches the largest.
const few_sums = 12

// So those are tried first, on a small budget, for a form that has this many times fewer terms.
const shortcut_budget_per_term = 50
const shortcut_gain = 16

// A search is repeated with more care, for as long as its budget lasts. Each pass has a number of
// forms that it keeps at each level. The first takes the sums in turn, without comparing them.
table Pass | width: Size | tries_every_lead: Bool {
  in_turn  | 1           | false
  greedy   | 1           | false
  narrow   | 3           | true
  broad    | 16          | true
}

// A form, and the variables of the sums that this search has divided it by.
data Attempt<T: Owned> { form: Polynomial<T>, bulk: Int, used: List<u32> }

type Search<T: Coefficient> { divisors: [read RankedDivisor<T>], sum_count: Size, budget: Int }

// Each sum has one leading term that's the likeliest to help.
pub data RankedDivisor<T: Owned> { divisor: Divisor<T>, is_likeliest: Bool }

// Each sum's divisors, and the positions of the sums that have each variable.
pub type DivisorIndex<T: Owned> {
  by_sum: List<List<RankedDivisor<T>>>,
  positions: Map<u32, List<Size>>,
}

// Dividing by x - a gets rid of x or of a. It had better be one that the other sums don't have, or
// they'd no longer be recognized. The sums' variables are numbered from the given one.
pub fn index_divisors<T: Coefficient>(
  sums: [Polynomial<T>],
  first_variable: Size,
) -> DivisorIndex<T> {
  var uses = Map<u32, Int>(), found = DivisorIndex<T> { by_sum: [], positions: Map() }
  for term in sums.flatten() {
    for power in term.powers { uses.increment(power.variable) }
  }

  for index, sum in sums {
    divisors = division.divisors(sum, u32(first_variable + index))
    likeliest =
      divisors.find_min_by(divisor => divisor.lead.powers.sum(power => uses[power.variable]))
    found.by_sum.push([])
    for at, divisor in take divisors {
      found.by_sum[index].push(RankedDivisor { divisor, is_likeliest: likeliest == at })
    }

    for variable in sparse.variables(sum) {
      found.positions.get_or_insert(variable, []).push(index)
    }
  }

  found
}

// Returns the divisors whose sums have a variable in common with a polynomial. The others would
// only take a share of its budget.
pub fn DivisorIndex.related_to(self, polynomial: Polynomial<T>) -> List<read RankedDivisor<T>> {
  var related = List<Size>()
  for variable in sparse.variables(polynomial) {
    if @positions.get(variable) is some(positions) { related.extend(positions) }
  }

  related.sort()
  related.dedup()

  var found = List<read RankedDivisor<T>>()
  for index in related {
    for each in @by_sum[index] { found.push(each) }
  }

  found
}

pub fn is_usable<T: Coefficient>(sum: Polynomial<T>) -> Bool {
  can_be_checked(sum) and sum.size.all_below(at => is_ordinary(sum, at))
}

// Dividing or multiplying by a sum takes products, unless its coefficients are all 1 or -1.
pub fn can_be_checked<T: Coefficient>(sum: Polynomial<T>) -> Bool {
  sum.all(term => is_one(split_sign(term.coefficient).1) or has_checked_products(term.coefficient))
}

// Like terms that stayed apart can't be divided, and nor can infinities and NaNs.
fn is_ordinary<T: Coefficient>(collected: Polynomial<T>, at: Size) -> Bool {
  number = collected[at].coefficient
  is_zero(number.minus(number)) and not sparse.has_like_term(collected, at)
}

// Returns a form for each method, which is the polynomial as it stands if nothing shorter is found.
// A budget is the number of terms that each method may handle.
pub fn forms_of<T: Coefficient>(
  collected: Polynomial<T>,
  all: [read RankedDivisor<T>],
  least_budget: Int,
) -> List<(Method, Polynomial<T>)> {
  var ordinary = Polynomial<T>(), others = Polynomial<T>()
  for at, term in collected {
    if is_ordinary(collected, at) { ordinary.push(term) } else { others.push(term) }
  }

  sum_count = all.count(each => each.is_likeliest)
  short = if sum_count > few_sums { shortcut(ordinary, all) } else { none }
  budget = max(least_budget, budget_per_term * (short?.size else collected.size))
  Method.all.map(method => {
    var search = Search { divisors: all, sum_count, budget: budget - budget / 4 }
    var rough = search.shortest(ordinary, method)
    if short is some(form) and sparse.bulk(form) < sparse.bulk(rough) { rough = form }

    search.budget = budget / 4
    found = search.shortest(rough, :where_smaller)
    (method, if sparse.are_same(found, ordinary) { collected } else { found + others })
  })
}

// A step of a recurrence is made of the steps just before it, which are the largest sums that go
// in. This returns none unless that leaves so few terms that little more could be saved.
fn shortcut<T: Coefficient>(start: Polynomial<T>, all: [read RankedDivisor<T>]) -> Polynomial<T>? {
  var form = copy start, budget = shortcut_budget_per_term * start.size
  for RankedDivisor { divisor, is_likeliest } in reverse all {
    if budget <= 0 { break }
    if not is_likeliest { continue }

    budget -= 1
    divided = division.rewrite(form, divisor, :everywhere, edit budget) else break
    if sparse.add_like_terms(divided) is some(found) and found.size <= form.size { form = found }
  }

  if shortcut_gain * form.size <= start.size { form } else { none }
}

// Divides by one sum after another. That goes on even where it makes the form longer, since the
// terms of a formula in differences only cancel once most of the differences are in.
fn Search.shortest(edit self, start: Polynomial<T>, method: Method) -> Polynomial<T> {
  first = Attempt { form: start, bulk: sparse.bulk(start), used: [] }
  var best = first
  for pass in Pass.all {
    var level: List<Attempt<T>> = [first]
    var is_complete = pass.tries_every_lead
    while not level.is_empty() {
      if @rank(level[0]) < @rank(best) { best = level[0] }
      level = @next_level(level, method, pass)
      if level.size > pass.width { is_complete = false }
      level.truncate(pass.width)
    }

    if is_complete { break }
  }

  best.form
}

// A form with sums wins a tie, since the polynomial as it stands is planned anyway.
fn Search.rank(self, attempt: Attempt<T>) -> (Int, Bool) {
  (attempt.bulk, @divisors.all(each => uses_of(attempt.form, each.divisor) == 0))
}

// Returns the different forms that one more sum gives, shortest first.
fn Search.next_level(
  edit self,
  level: [Attempt<T>],
  method: Method,
  pass: Pass,
) -> List<Attempt<T>> {
  var found = List<Attempt<T>>()
  for attempt in level {
    for RankedDivisor { divisor, is_likeliest } in @divisors {
      if @budget <= 0 or pass == :in_turn and not found.is_empty() { break }
      if not is_likeliest and not pass.tries_every_lead { continue }
      if attempt.used.has(divisor.variable) { continue }

      // No division gets the whole budget, since a sum that's no use can take any amount.
      share = @budget / (@sum_count + 1)
      var left = share
      divided = division.rewrite(attempt.form, divisor, method, edit left)
      @budget -= 1 + share - left

      form = sparse.add_like_terms(divided else continue) else continue
      if uses_of(form, divisor) == uses_of(attempt.form, divisor) { continue }

      bulk = sparse.bulk(form)
      if found.any(other => other.bulk == bulk and sparse.are_same(other.form, form)) { continue }
      found.push(Attempt { form, bulk, used: attempt.used + [divisor.variable] })
    }
  }

  found.sort_by(attempt => attempt.bulk)
  found
}

fn uses_of<T: Coefficient>(form: Polynomial<T>, divisor: Divisor<T>) -> Int {
  form.sum(term => Int(monomial.exponent_of(term.powers, divisor.variable)))
}
