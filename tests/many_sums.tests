// Formulas that are offered hundreds of sums.

import horner { Term }
import /fixtures/formulas
import /fixtures/arithmetic

test "each of many outputs uses its own sum" {
  count = each(80, 300)
  (formula, sums) = formulas.fourth_powers(count)
  plan = horner.plan_with_sums(formula.variable_count, formula.outputs, sums)
  expect plan.after().multiplications <= 2 * count
  expect plan.evaluate(List.filled_by(2 * count, at => [5, 2][at % 2])) == List.filled(count, 82)
}

test "each force in a chain of springs uses its two differences" {
  (formula, sums) = formulas.springs(200)
  plan = horner.plan_with_sums(202, formula.outputs, sums)
  expect plan.after().multiplications <= 402

  forces = plan.evaluate(List.filled_by(202, at => at * at))
  expect (forces[0], forces[199]) == (28, 960_004)
}

// README.md gives these limits.
test "dozens of sums can all have the same variable" {
  (count, exponent, squarings) = each((75, 4, 2), (40, 8, 3))
  variables = formulas.sum_of_variables(count + 1)
  sums = variables[1..].map(term => [variables[0], Term(-1, term.exponents)].list())
  one = Term(1, List.filled(count + 1, u32(0)))
  outputs = sums.map(sum => arithmetic.power(sum, exponent) + [one])
  expect horner.plan_with_sums(count + 1, outputs, sums).after().multiplications
    == count * squarings
}
