// The check that every plan has to pass: multiplied out, it gives back its polynomials.

import ../claims/algebra { Point, is_plan_of, is_whole }
import ../coefficient { Coefficient, is_same }
import ../steps { Plan }
import ../terms { Term, value_of_views }
import ./survey { Survey }
import ./walk

// Whether the plan expands to exactly these polynomials, once their like terms are collected.
pub fn expands_to<T: Coefficient>(plan: Plan<T>, polynomials: [List<Term<T>>]) -> Bool {
  claim if result and is_whole<T>() { is_plan_of(plan, polynomials) }

  if plan.outputs.size != polynomials.size { return false }

  survey = Survey(plan)
  for done, slot in plan.outputs {
    expanded = walk.uncollected_terms(survey, slot, :exact) else return false
    if not collect_alike(expanded, polynomials[done]) { return false }
  }

  true
}

fn collect_alike<T: Coefficient>(a: [Term<T>], b: [Term<T>]) -> Bool {
  claim if result and is_whole<T>() {
    every point: Point { point.polynomial(a) == point.polynomial(b) }
  }

  (left, right) = (terms.collected(a), terms.collected(b))
  if left.size != right.size { return false }
  for at, term in left {
    invariant if is_whole<T>() {
      every point: Point {
        value_of_views(left[..at], point) == value_of_views(right[..at], point)
      }
    }

    if term.exponents != right[at].exponents
        or not is_same(term.coefficient, right[at].coefficient) {
      return false
    }
  }

  true
}
