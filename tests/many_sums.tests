// Formulas that are offered hundreds of sums.

import horner
import ../bench/formulas

test "each of many outputs uses its own sum" {
  count = each(80, 300)
  (formula, sums) = formulas.fourth_powers(count)
  plan = horner.plan_with_sums(formula.variable_count, formula.outputs, sums)
  expect plan.after().multiplications <= 2 * count
  expect plan.evaluate(List.filled_by(2 * count, at => [5, 2][at % 2])) == List.filled(count, 82)
}

test "each force in a chain of springs uses its two differences" {
  (formula, sums) = formulas.springs(200)
  plan = horner.plan_with_sums(202, formula.outputs, sums)
  expect plan.after().multiplications <= 402

  forces = plan.evaluate(List.filled_by(202, at => at * at))
  expect (forces[0], forces[199]) == (28, 960_004)
}
