// Multiplies out one output of a plan. It works out every value from the steps, and trusts nothing
// about how they were chosen, so it can serve as the check on the planner.
//
// It works down from the output, carrying the terms that everything below is multiplied by. So a
// term isn't written again for each bracket that it's in. A product of brackets is multiplied by
// one at a time, and its like terms are added up as they come, so (x + y)⁶⁰ doesn't make 2⁶⁰ of
// them.
//
// Where sums are built from one another, there can be exponentially many ways down to each. So
// those inner sums are multiplied out first, once each. The plan says which they are, since the
// steps can't tell a sum, whose like terms may be added up, from the user's own terms, which may
// have to stay apart.

part proofs/walk

import ../claims/algebra { Point, value_in }
import ../coefficient { Coefficient, is_zero }
import ../steps { Plan, Slot, Step }
import ../terms { Term }
import ./survey { Survey }
import ./wide { Arithmetic, Wide }
import ./wide_terms { LikeTerms, Total, negated, sum_of, times_number, times_powers, times_sum }

type Walk<T: Coefficient> {
  survey: read Survey<T>,
  arithmetic: Arithmetic,
  inner_sums: Map<Slot, List<Term<T>>> = Map(),  // These have been multiplied out already.
}

// Some terms, times a step that's still to be multiplied out.
data Piece<T: Owned> { carried: List<Term<Wide<T>>>, slot: Slot }

// Returns terms that add up to the output, in no order, or none if the arithmetic gives up.
pub fn uncollected_terms<T: Coefficient>(
  survey: Survey<T>,
  output: Slot,
  arithmetic: Arithmetic,
) -> List<Term<T>>? {
  require output < survey.plan.steps.size
  claim if result is some(expanded) and survey.is_exact() {
    every point: Point {
      point.polynomial(expanded) == value_in(survey.plan, point, output)
    }
  }

  // A plan with no terms can have more variables than there's room to list exponents for.
  if survey.plan.steps[output] is :constant(index) and is_zero(survey.plan.constants[index]) {
    return []
  }

  var walk = Walk { survey, arithmetic }
  for slot in survey.inner_sums_of(output) {
    walk.inner_sums[slot] = terms.collect(try walk.expand_step(slot, :added_up))
  }

  walk.expand_step(output, :kept_apart)
}

fn Walk.expand_step(self, slot: Slot, like_terms: LikeTerms) -> List<Term<T>>? {
  require slot < @survey.plan.steps.size
  claim if result is some(expanded) and @is_exact() {
    every point: Point {
      point.polynomial(expanded) == value_in(@survey.plan, point, slot)
    }
  }

  top = Piece { carried: wide_terms.one<T>(@survey.plan.variable_count), slot }
  wide_terms.narrowed(try @expand_piece(top, like_terms), @arithmetic)
}

// allow(deep-input): n levels make about n² terms, and the planner has had to go through those.
fn Walk.expand_piece(self, take top: Piece<T>, like_terms: LikeTerms) -> List<Term<Wide<T>>>? {
  decreases top.slot
  claim if result is some(expanded) and @is_exact() {
    every point: Point {
      sum_of(expanded, point) == (old top).value(@survey.plan, point)
    }
  }

  // A list of pieces stands in for most recursion, since the depth can be as great as the degree.
  var pieces: List<Piece<T>> = [top]
  var total = Total<T> { like_terms }
  while not pieces.is_empty() {
    invariant every piece in pieces { piece.slot <= (old top).slot }
    invariant if @is_exact() {
      every point: Point {
        sum_of(total.finished, point) + total_of(pieces, @survey.plan, point)
          == (old top).value(@survey.plan, point)
      }
    }

    decreases work_in(pieces, @survey.plan.steps)

    Piece { carried, slot } = pieces.pop() else break
    if @survey.is_term(slot) {
      if not total.add(try @scaled(carried, slot), @arithmetic) { return none }
    } else if @inner_sums.get(slot) is some(sum) {
      if not total.add(try times_sum(carried, sum, @arithmetic), @arithmetic) { return none }
    } else if @survey.brackets_of(slot) is some((first, second)) {
      half = try @expand_piece(Piece { carried, slot: first }, :added_up)
      product = try @expand_piece(Piece { carried: half, slot: second }, :added_up)
      if not total.add(product, @arithmetic) { return none }
    } else {
      pieces.append(try @split(carried, slot))
    }
  }

  total.finished
}

// Returns pieces that come to the terms times a step, which isn't a term or a product of brackets.
fn Walk.split(self, take carried: List<Term<Wide<T>>>, slot: Slot) -> List<Piece<T>>? {
  claim if result is some(pieces) and @survey.is_exact() {
    every point: Point {
      total_of(pieces, @survey.plan, point)
        == sum_of(old carried, point) * value_in(@survey.plan, point, slot)
    }
  }

  claim if result is some(pieces) {
    work_in(pieces, @survey.plan.steps) < work_of(slot, @survey.plan.steps)
      and every piece in pieces { piece.slot < slot }
  }

  match @survey.plan.steps[slot] {
    :variable(_) | :constant(_) => panic("an input is a term")
    :add(a, b) => [Piece { carried, slot: a }, Piece { carried, slot: b }]
    :subtract(a, b) => [Piece { carried, slot: a }, Piece { carried: negated(carried), slot: b }]
    :multiply(a, b) => {
      (term, other) = if @survey.is_term(a) { (a, b) } else { (b, a) }
      [Piece { carried: try @scaled(carried, term), slot: other }]
    }
    :negate(a) => [Piece { carried: negated(carried), slot: a }]
  }
}

// Multiplies each term by a step that's a monomial or a constant.
fn Walk.scaled(self, take carried: List<Term<Wide<T>>>, slot: Slot) -> List<Term<Wide<T>>>? {
  claim if result is some(products) and @survey.is_exact() {
    every point: Point {
      sum_of(products, point) == sum_of(old carried, point) * value_in(@survey.plan, point, slot)
    }
  }

  if @survey.monomials[slot] is some(powers) { return times_powers(carried, powers) }

  :constant(index) = @survey.plan.steps[slot] else panic("the step is a term")
  times_number(carried, @survey.plan.constants[index], @arithmetic)
}
