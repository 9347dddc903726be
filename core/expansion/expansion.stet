// Multiplies a plan back out into collected terms. walk.stet does the multiplying, and
// comparison.stet uses that to check a plan.

import ../claims/algebra { Point, is_plan_of, is_whole, value_in }
import ../coefficient { Coefficient }
import ../steps { Plan, Slot }
import ../terms { Term }
import ./survey { Survey }
import ./walk

pub fn expand<T: Coefficient>(plan: Plan<T>) -> List<List<Term<T>>> {
  claim if is_whole<T>() { is_plan_of(plan, result) }
  claim result.size == plan.outputs.size
  claim every at, slot in plan.outputs {
    identical(result[at], collected_polynomial(Survey(plan), slot))
  }

  claim terminates

  expand_slots(plan, plan.outputs)
}

// Returns the polynomial that each of these steps works out.
pub fn expand_slots<T: Coefficient>(plan: Plan<T>, slots: [Slot]) -> List<List<Term<T>>> {
  require every slot in slots { slot < plan.steps.size }
  claim result.size == slots.size
  claim every at, slot in slots {
    identical(result[at], collected_polynomial(Survey(plan), slot))
  }

  claim if is_whole<T>() {
    every at, slot in slots {
      every point: Point { point.polynomial(result[at]) == value_in(plan, point, slot) }
    }
  }

  survey = Survey(plan)
  slots.map(slot => collected_polynomial(survey, slot))
}

fn collected_polynomial<T: Coefficient>(survey: Survey<T>, slot: Slot) -> List<Term<T>> {
  require slot < survey.plan.steps.size
  claim if survey.is_exact() {
    every point: Point {
      point.polynomial(result) == value_in(survey.plan, point, slot)
    }
  }

  // A plan is exact as it's made, but may not be in a type that `map` has converted it to.
  expanded = walk.uncollected_terms(survey, slot, :exact)
    else walk.uncollected_terms(survey, slot, :ordinary)
    else panic("ordinary arithmetic always has an answer")
  terms.collect(expanded)
}
