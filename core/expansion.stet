// Multiplies a plan back out into terms. It reads only the steps, and knows nothing of how they
// were chosen, so it can serve as the check on the planner.
//
// It works down from an output, carrying the term that everything below is multiplied by. So each
// term is only written once, however deeply it's nested.

part proofs/expansion

import ./algebra { Point, is_plan_of, is_whole, whole }
import ./coefficient { Coefficient, is_same, is_zero }
import ./monomial { Monomial, Power }
import ./steps { Plan, Slot, Step }
import ./terms { Term, value_of_views }

pub fn expand<T: Coefficient>(plan: Plan<T>) -> List<List<Term<T>>> {
  claim if is_whole<T>() { is_plan_of(plan, result) }
  claim terminates

  expander = Expander(plan)
  var polynomials = List<List<Term<T>>>()
  for done, slot in plan.outputs {
    invariant polynomials.size == done
    invariant if is_whole<T>() {
      every at in 0..done {
        every point: Point {
          point.polynomial(polynomials[at]) == value_in(plan, point, plan.outputs[at])
        }
      }
    }

    polynomials.push(terms.collect(expander.terms_of(slot)))
  }

  polynomials
}

// Whether the plan expands to exactly these polynomials, once their like terms are collected.
pub fn expands_to<T: Coefficient>(plan: Plan<T>, polynomials: [List<Term<T>>]) -> Bool {
  claim if result and is_whole<T>() { is_plan_of(plan, polynomials) }

  if plan.outputs.size != polynomials.size { return false }

  expander = Expander(plan)
  for done, slot in plan.outputs {
    if not collect_alike(expander.terms_of(slot), polynomials[done]) { return false }
  }

  true
}

fn collect_alike<T: Coefficient>(a: [Term<T>], b: [Term<T>]) -> Bool {
  claim if result and is_whole<T>() {
    every point: Point { point.polynomial(a) == point.polynomial(b) }
  }

  (left, right) = (terms.collected(a), terms.collected(b))
  if left.size != right.size { return false }
  for at, term in left {
    invariant if is_whole<T>() {
      every point: Point {
        value_of_views(left[..at], point) == value_of_views(right[..at], point)
      }
    }

    if term.exponents != right[at].exponents
        or not is_same(term.coefficient, right[at].coefficient) {
      return false
    }
  }

  true
}

// A step has a monomial if it's a product of variables alone.
type Expander<T: Coefficient> { plan: read Plan<T>, monomials: List<Monomial?> }
  where monomials.size == plan.steps.size

// A term, times some steps that are still to be multiplied out. The sign is kept apart until the
// end, since the least Int can't be negated even for a moment.
data Piece<T: Owned> { is_negative: Bool, term: Term<T>, factors: List<Slot> }

fn Expander.new(plan: read Plan<T>) -> Expander<T> {
  claim result.plan.steps.size == plan.steps.size
  claim identical(result.plan, plan) and are_monomials_of(plan, result.monomials)

  var monomials = List<Monomial?>()
  monomials.reserve_exact(plan.steps.size)
  for slot, step in plan.steps {
    invariant monomials.size == slot and are_monomials_of(plan, monomials)

    var found: Monomial? = none
    if step is :variable(variable) {
      found = [Power { variable: u32(variable), exponent: 1 }]
    } else if step is :multiply(a, b)
        and monomials[a] is some(left)
        and monomials[b] is some(right) {
      found = monomial.product(left, right)
    }

    monomials.push(found)
  }

  Expander { plan, monomials }
}

fn Expander.terms_of(self, output: Slot) -> List<Term<T>> {
  require output < @plan.steps.size
  claim if @is_exact() {
    every point: Point { point.polynomial(result) == value_in(@plan, point, output) }
  }

  // A plan with no terms can have more variables than there's room to list exponents for.
  if @plan.steps[output] is :constant(index) and is_zero(@plan.constants[index]) { return [] }

  one = Term(T.one(), List.filled(@plan.variable_count, u32(0)))
  prove if @is_exact() {
    every point: Point { point.monomial(one.exponents) == 1 }
  } by {
    prove every point: Point { point.monomial(one.exponents) == 1 } by {
      point.monomial_is_one(one.exponents)
    }
  }

  // A list of pieces stands in for recursion, since the depth can be as great as the degree.
  var pieces = [@times(Piece { is_negative: false, term: one, factors: [] }, output)].list()
  var expanded = List<Term<T>>()
  while not pieces.is_empty() {
    invariant if @is_exact() {
      every point: Point {
        point.polynomial(expanded) + total_of(pieces, @plan, point)
          == value_in(@plan, point, output)
      }
    }

    decreases work_in(pieces, @plan.steps)

    var piece = pieces.pop() else break
    spec popped = piece
    if piece.factors.pop() is some(slot) {
      prove every point: Point {
        popped.value(@plan, point) == piece.value(@plan, point) * value_in(@plan, point, slot)
      }

      @multiply_out(piece, slot, edit pieces)
    } else {
      term = piece.into_term()
      prove if @is_exact() {
        every point: Point {
          whole(term.coefficient) * point.monomial(term.exponents) == popped.value(@plan, point)
        }
      }

      expanded.push(term)
    }
  }

  expanded
}

// Adds pieces that come to this one times a step.
fn Expander.multiply_out(self, take piece: Piece<T>, slot: Slot, edit pieces: List<Piece<T>>) {
  claim if @is_exact() {
    every point: Point {
      total_of(pieces, @plan, point)
        == total_of(old pieces, @plan, point)
          + piece.value(@plan, point) * value_in(@plan, point, slot)
    }
  }

  claim work_in(pieces, @plan.steps)
    < work_in(old pieces, @plan.steps)
      + work_of_all(piece.factors, @plan.steps) * work_of(slot, @plan.steps)

  match @plan.steps[slot] {
    :variable(_) | :constant(_) => panic("an input is multiplied in at once")
    :add(a, b) => {
      pieces.push(@times(piece, a))
      pieces.push(@times(piece, b))
    }
    :subtract(a, b) => {
      pieces.push(@times(piece, a))
      pieces.push(@times(piece.negated(), b))
    }
    :multiply(a, b) => pieces.push(@times(@times(piece, a), b))
    :negate(a) => pieces.push(@times(piece.negated(), a))
  }
}

// A monomial or a constant goes straight into the term, and any other step is left for later.
fn Expander.times(self, take piece: Piece<T>, slot: Slot) -> Piece<T> {
  require slot < @plan.steps.size
  claim if @is_exact() {
    every point: Point {
      result.value(@plan, point) == piece.value(@plan, point) * value_in(@plan, point, slot)
    }
  }

  claim work_of_all(result.factors, @plan.steps)
    <= work_of_all(piece.factors, @plan.steps) * work_of(slot, @plan.steps)

  var product = take piece
  if @monomials[slot] is some(powers) {
    raise(edit product.term.exponents, powers)
  } else if @plan.steps[slot] is :constant(index) {
    product.term.coefficient = product.term.coefficient.times(@plan.constants[index])
  } else {
    product.factors.push(slot)
  }

  product
}

fn raise(edit exponents: [u32], powers: [Power]) {
  claim every point: Point {
    point.monomial(exponents) == point.monomial(old exponents) * point.powers(powers)
  }

  for done, power in powers {
    spec before = exponents
    exponents[power.variable] += power.exponent
    prove every point: Point {
      point.monomial(exponents) == point.monomial(old exponents) * point.powers(powers[..done + 1])
    } by {
      point.monomial_is_raised(before, exponents, power)
    }
  }
}

fn Piece.negated(take self) -> Piece<T> { Piece { ..self, is_negative: not @is_negative } }

fn Piece.into_term<T: Coefficient>(take self) -> Term<T> {
  claim result.exponents == @term.exponents
  claim if is_whole<T>() {
    whole(result.coefficient)
      == if @is_negative { -whole(@term.coefficient) } else { whole(@term.coefficient) }
  }

  Piece { is_negative, term, .. } = take self
  if is_negative {
    Term { ..term, coefficient: T.zero().minus(term.coefficient) }
  } else {
    term
  }
}
