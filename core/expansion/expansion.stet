// Multiplies a plan back out into terms. It works out every value from the steps, and trusts
// nothing about how they were chosen, so it can serve as the check on the planner.
//
// It works down from an output, carrying the terms that everything below is multiplied by. So a
// term isn't written again for each bracket that it's in. A product of brackets is multiplied by
// one at a time, and its like terms are added up as they come, so (x + y)⁶⁰ doesn't make 2⁶⁰ of
// them.
//
// Where sums are built from one another, there can be exponentially many ways down to each. So
// those are multiplied out first, once each. The plan says which they are, since the steps can't
// tell a sum, whose like terms may be added up, from the user's own terms, which may have to stay
// apart.

part proofs/expansion

import ../claims/algebra { Point, is_plan_of, is_whole, whole }
import ../coefficient { Coefficient, is_one, is_same, is_zero }
import ../monomial { Monomial, Power }
import ../steps { Plan, Slot, Step }
import ../terms { Term, value_of_views }
import ./wide { Arithmetic, Wide }

pub fn expand<T: Coefficient>(plan: Plan<T>) -> List<List<Term<T>>> {
  claim if is_whole<T>() { is_plan_of(plan, result) }
  claim result.size == plan.outputs.size
  claim every at, slot in plan.outputs { identical(result[at], Expander(plan).polynomial_of(slot)) }
  claim terminates

  expand_slots(plan, plan.outputs)
}

// Returns the polynomial that each of these steps works out.
pub fn expand_slots<T: Coefficient>(plan: Plan<T>, slots: [Slot]) -> List<List<Term<T>>> {
  require every slot in slots { slot < plan.steps.size }
  claim result.size == slots.size
  claim every at, slot in slots { identical(result[at], Expander(plan).polynomial_of(slot)) }
  claim if is_whole<T>() {
    every at, slot in slots {
      every point: Point { point.polynomial(result[at]) == value_in(plan, point, slot) }
    }
  }

  expander = Expander(plan)
  slots.map(slot => expander.polynomial_of(slot))
}

// Whether the plan expands to exactly these polynomials, once their like terms are collected.
pub fn expands_to<T: Coefficient>(plan: Plan<T>, polynomials: [List<Term<T>>]) -> Bool {
  claim if result and is_whole<T>() { is_plan_of(plan, polynomials) }

  if plan.outputs.size != polynomials.size { return false }

  expander = Expander(plan)
  for done, slot in plan.outputs {
    expanded = expander.terms_of(slot, :exact) else return false
    if not collect_alike(expanded, polynomials[done]) { return false }
  }

  true
}

fn collect_alike<T: Coefficient>(a: [Term<T>], b: [Term<T>]) -> Bool {
  claim if result and is_whole<T>() {
    every point: Point { point.polynomial(a) == point.polynomial(b) }
  }

  (left, right) = (terms.collected(a), terms.collected(b))
  if left.size != right.size { return false }
  for at, term in left {
    invariant if is_whole<T>() {
      every point: Point {
        value_of_views(left[..at], point) == value_of_views(right[..at], point)
      }
    }

    if term.exponents != right[at].exponents
        or not is_same(term.coefficient, right[at].coefficient) {
      return false
    }
  }

  true
}

// A step has a monomial if it's a product of variables alone.
type Expander<T: Coefficient> {
  plan: read Plan<T>,
  monomials: List<Monomial?>,
  has_constants: List<Bool>,
  inner_sums: Set<Slot>,
} where monomials.size == plan.steps.size, has_constants.size == plan.steps.size

// Some terms, times a step that's still to be multiplied out.
data Piece<T: Owned> { carried: List<Term<Wide<T>>>, slot: Slot }

// The inner sums that have been multiplied out, by their slots.
type Known<T: Owned> = Map<Slot, List<Term<T>>>

// The terms that are finished. Like terms are only added up inside a product of brackets or an
// inner sum, since elsewhere they may be the user's own, which have to stay apart unless their
// whole total is exact.
data Total<T: Owned> {
  adds_like_terms: Bool,
  finished: List<Term<Wide<T>>> = [],
  positions: Map<List<u32>, Size> = Map(),
}

fn Expander.new(plan: read Plan<T>) -> Expander<T> {
  claim result.plan.steps.size == plan.steps.size
  claim identical(result.plan, plan) and are_monomials_of(plan, result.monomials)

  var monomials = List<Monomial?>()
  monomials.reserve_exact(plan.steps.size)
  for slot, step in plan.steps {
    invariant monomials.size == slot and are_monomials_of(plan, monomials)

    var found: Monomial? = none
    if step is :variable(variable) {
      found = [Power { variable: u32(variable), exponent: 1 }]
    } else if step is :multiply(a, b)
        and monomials[a] is some(left)
        and monomials[b] is some(right) {
      found = monomial.product(left, right)
    }

    monomials.push(found)
  }

  Expander {
    plan,
    monomials,
    has_constants: find_constants(plan),
    inner_sums: Set.of(plan.inner_sums),
  }
}

// Returns whether each step is a constant other than 1, or is worked out from one.
fn find_constants<T: Coefficient>(plan: Plan<T>) -> List<Bool> {
  claim result.size == plan.steps.size

  var found = List.filled(plan.steps.size, false)
  for slot, step in plan.steps {
    found[slot] = step is :constant(index) and not is_one(plan.constants[index])
    step.each_operand(operand => found[slot] = found[slot] or found[operand])
  }

  found
}

fn Expander.polynomial_of(self, slot: Slot) -> List<Term<T>> {
  require slot < @plan.steps.size
  claim if @is_exact() {
    every point: Point { point.polynomial(result) == value_in(@plan, point, slot) }
  }

  // A plan is exact as it's made, but may not be in a type that `map` has converted it to.
  expanded = @terms_of(slot, :exact)
    else @terms_of(slot, :ordinary)
    else panic("ordinary arithmetic always has an answer")
  terms.collect(expanded)
}

fn Expander.terms_of(self, output: Slot, arithmetic: Arithmetic) -> List<Term<T>>? {
  require output < @plan.steps.size
  claim if result is some(expanded) and @is_exact() {
    every point: Point { point.polynomial(expanded) == value_in(@plan, point, output) }
  }

  // A plan with no terms can have more variables than there's room to list exponents for.
  if @plan.steps[output] is :constant(index) and is_zero(@plan.constants[index]) { return [] }

  var known = Known<T>()
  for slot in @inner_sums_of(output) {
    known[slot] = terms.collect(try @terms_given(known, slot, true, arithmetic))
  }

  @terms_given(known, output, false, arithmetic)
}

// Returns the inner sums that a step is worked out from, earliest first.
fn Expander.inner_sums_of(self, output: Slot) -> List<Slot> {
  if @inner_sums.is_empty() { return [] }

  var seen = Set.of([output])
  for next in 0..@plan.steps.size {
    if next == seen.size { break }

    slot = seen.key_at(next)
    if not @is_term(slot) {
      @plan.steps[slot].each_operand(operand => _ = seen.add(operand))
    }
  }

  seen.keys().filter(slot => @inner_sums.has(slot)).sorted()
}

fn Expander.terms_given(
  self,
  known: Known<T>,
  slot: Slot,
  adds_like_terms: Bool,
  arithmetic: Arithmetic,
) -> List<Term<T>>? {
  require slot < @plan.steps.size
  claim if result is some(expanded) and @is_exact() and are_polynomials_of(@plan, known) {
    every point: Point { point.polynomial(expanded) == value_in(@plan, point, slot) }
  }

  one = Term<Wide<T>>(:own(T.one()), List.filled(@plan.variable_count, u32(0)))
  prove if @is_exact() {
    every point: Point { point.monomial(one.exponents) == 1 }
  } by {
    prove every point: Point { point.monomial(one.exponents) == 1 } by {
      point.monomial_is_one(one.exponents)
    }
  }

  top = Piece { carried: [one], slot }
  narrowed(try @multiply_out(known, top, adds_like_terms, arithmetic), arithmetic)
}

// allow(deep-input): n levels make about n² terms, and the planner has had to go through those.
fn Expander.multiply_out(
  self,
  known: Known<T>,
  take top: Piece<T>,
  adds_like_terms: Bool,
  arithmetic: Arithmetic,
) -> List<Term<Wide<T>>>? {
  decreases top.slot
  claim if result is some(expanded) and @is_exact() and are_polynomials_of(@plan, known) {
    every point: Point { sum_of(expanded, point) == (old top).value(@plan, point) }
  }

  // A list of pieces stands in for most recursion, since the depth can be as great as the degree.
  var pieces: List<Piece<T>> = [top]
  var total = Total<T> { adds_like_terms }
  while not pieces.is_empty() {
    invariant every piece in pieces { piece.slot <= (old top).slot }
    invariant if @is_exact() and are_polynomials_of(@plan, known) {
      every point: Point {
        sum_of(total.finished, point) + total_of(pieces, @plan, point)
          == (old top).value(@plan, point)
      }
    }

    decreases work_in(pieces, @plan.steps)

    Piece { carried, slot } = pieces.pop() else break
    if @is_term(slot) {
      if not total.add(try @scaled(carried, slot, arithmetic), arithmetic) { return none }
    } else if known.get(slot) is some(sum) {
      if not total.add(try times_sum(carried, sum, arithmetic), arithmetic) { return none }
    } else if @brackets_of(slot) is some((first, second)) {
      half = try @multiply_out(known, Piece { carried, slot: first }, true, arithmetic)
      product = try @multiply_out(known, Piece { carried: half, slot: second }, true, arithmetic)
      if not total.add(product, arithmetic) { return none }
    } else {
      pieces.append(try @split(carried, slot, arithmetic))
    }
  }

  total.finished
}

// A monomial or a constant can go straight into the terms.
fn Expander.is_term(self, slot: Slot) -> Bool {
  @monomials[slot] is not none or @plan.steps[slot] is :constant(_)
}

// If a step is a product of two brackets, this returns them in the order to multiply by. Constants
// go first, so that a power such as (x + y)² only takes additions, which any type can check.
fn Expander.brackets_of(self, slot: Slot) -> (Slot, Slot)? {
  claim if result is some((first, second)) {
    first < slot and second < slot and every point: Point {
      value_in(@plan, point, slot) == value_in(@plan, point, first) * value_in(@plan, point, second)
    }
  }

  :multiply(a, b) = @plan.steps[slot] else return none
  if @is_term(a) or @is_term(b) { return none }
  if @has_constants[a] and not @has_constants[b] { (a, b) } else { (b, a) }
}

// Returns pieces that come to the terms times a step, which isn't a term or a product of brackets.
fn Expander.split(
  self,
  take carried: List<Term<Wide<T>>>,
  slot: Slot,
  arithmetic: Arithmetic,
) -> List<Piece<T>>? {
  claim if result is some(pieces) and @is_exact() {
    every point: Point {
      total_of(pieces, @plan, point) == sum_of(old carried, point) * value_in(@plan, point, slot)
    }
  }

  claim if result is some(pieces) {
    work_in(pieces, @plan.steps) < work_of(slot, @plan.steps)
      and every piece in pieces { piece.slot < slot }
  }

  match @plan.steps[slot] {
    :variable(_) | :constant(_) => panic("an input is a term")
    :add(a, b) => [Piece { carried, slot: a }, Piece { carried, slot: b }]
    :subtract(a, b) => [Piece { carried, slot: a }, Piece { carried: negated(carried), slot: b }]
    :multiply(a, b) => {
      (term, other) = if @is_term(a) { (a, b) } else { (b, a) }
      [Piece { carried: try @scaled(carried, term, arithmetic), slot: other }]
    }
    :negate(a) => [Piece { carried: negated(carried), slot: a }]
  }
}

// Multiplies each term by a step that's a monomial or a constant.
fn Expander.scaled(
  self,
  take carried: List<Term<Wide<T>>>,
  slot: Slot,
  arithmetic: Arithmetic,
) -> List<Term<Wide<T>>>? {
  claim if result is some(products) and @is_exact() {
    every point: Point {
      sum_of(products, point) == sum_of(old carried, point) * value_in(@plan, point, slot)
    }
  }

  if @monomials[slot] is some(powers) { return times_powers(carried, powers) }

  :constant(index) = @plan.steps[slot] else panic("the step is a term")
  times_number(carried, @plan.constants[index], arithmetic)
}

// Multiplies each term by each of a sum's.
fn times_sum<T: Coefficient>(
  carried: [Term<Wide<T>>],
  sum: [Term<T>],
  arithmetic: Arithmetic,
) -> List<Term<Wide<T>>>? {
  claim if result is some(products) and is_whole<T>() {
    every point: Point {
      sum_of(products, point) == sum_of(carried, point) * point.polynomial(sum)
    }
  }

  var products = List<Term<Wide<T>>>()
  for factor in sum {
    raised = try times_powers(copy carried, monomial.from_exponents(factor.exponents))

    // In a user's type, multiplying the least number by -1 could overflow.
    multiple = if is_same(factor.coefficient, T.zero().minus(T.one())) {
      negated(raised)
    } else {
      try times_number(raised, factor.coefficient, arithmetic)
    }

    products.append(multiple)
  }

  products
}

fn times_powers<T: Coefficient>(
  take carried: List<Term<Wide<T>>>,
  powers: [Power],
) -> List<Term<Wide<T>>>? {
  claim if result is some(products) {
    every point: Point {
      sum_of(products, point) == sum_of(old carried, point) * point.powers(powers)
    }
  }

  var products = take carried
  for done, edit term in products {
    invariant identical(products[done..], (old carried)[done..])
    invariant every point: Point {
      sum_of(products[..done], point) == sum_of((old carried)[..done], point) * point.powers(powers)
    }

    if not can_raise(term.exponents, powers) { return none }
    raise(edit term.exponents, powers)
  }

  products
}

fn times_number<T: Coefficient>(
  take carried: List<Term<Wide<T>>>,
  number: T,
  arithmetic: Arithmetic,
) -> List<Term<Wide<T>>>? {
  claim if result is some(products) and is_whole<T>() {
    every point: Point {
      sum_of(products, point) == sum_of(old carried, point) * whole(number)
    }
  }

  var products = take carried
  for done, edit term in products {
    invariant identical(products[done..], (old carried)[done..])
    invariant if is_whole<T>() {
      every point: Point {
        sum_of(products[..done], point) == sum_of((old carried)[..done], point) * whole(number)
      }
    }

    term.coefficient = try term.coefficient.times(number, arithmetic)
  }

  products
}

fn can_raise(exponents: [u32], powers: [Power]) -> Bool {
  powers.all(power => exponents[power.variable].checked_add(power.exponent) is not none)
}

fn raise(edit exponents: [u32], powers: [Power]) {
  claim every point: Point {
    point.monomial(exponents) == point.monomial(old exponents) * point.powers(powers)
  }

  for done, power in powers {
    spec before = exponents
    exponents[power.variable] += power.exponent
    prove every point: Point {
      point.monomial(exponents) == point.monomial(old exponents) * point.powers(powers[..done + 1])
    } by {
      point.monomial_is_raised(before, exponents, power)
    }
  }
}

fn negated<T: Coefficient>(take carried: List<Term<Wide<T>>>) -> List<Term<Wide<T>>> {
  claim every point: Point { sum_of(result, point) == -sum_of(old carried, point) }

  var opposites = take carried
  for edit term in opposites { term.coefficient = term.coefficient.negated() }
  opposites
}

// Returns false if the arithmetic gives up.
fn Total.add<T: Coefficient>(
  edit self,
  take added: List<Term<Wide<T>>>,
  arithmetic: Arithmetic,
) -> Bool {
  claim if result and is_whole<T>() {
    every point: Point {
      sum_of(@finished, point) == sum_of(old @finished, point) + sum_of(old added, point)
    }
  }

  for done, term in take added {
    invariant if is_whole<T>() {
      every point: Point {
        sum_of(@finished, point)
          == sum_of(old @finished, point) + sum_of((old added)[..done], point)
      }
    }

    if term.coefficient.is_zero() { continue }

    end = @finished.size
    at = if @adds_like_terms { @positions.get_or_insert(term.exponents, end) } else { end }
    if at == end {
      @finished.push(term)
    } else {
      if @finished[at].exponents != term.exponents { panic("a term stays in its position") }
      @finished[at].coefficient =
        @finished[at].coefficient.plus(term.coefficient, arithmetic) else return false
    }
  }

  true
}

fn narrowed<T: Coefficient>(
  take finished: List<Term<Wide<T>>>,
  arithmetic: Arithmetic,
) -> List<Term<T>>? {
  claim if result is some(own) and is_whole<T>() {
    every point: Point { point.polynomial(own) == sum_of(old finished, point) }
  }

  var own = List<Term<T>>()
  for term in take finished {
    own.push(Term(try term.coefficient.narrowed(arithmetic), take term.exponents))
  }

  own
}
