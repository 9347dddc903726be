import horner
import /fixtures/formulas

test "a step only fits after the steps that it uses, and with inputs that exist" {
  expect Step.add(0, 2).fits(3, 0, 0) and Step.negate(2).fits(3, 0, 0)
  expect Step.variable(1).fits(0, 2, 0) and Step.constant(1).fits(0, 0, 2)

  misfits: List<Step> = [
    :add(3, 0),
    :subtract(0, 3),
    :multiply(4, 4),
    :negate(3),
    :variable(2),
    :constant(1),
  ]
  expect not misfits.any(step => step.fits(3, 2, 1))
}

// Leaving every plan to the plain evaluator would meet the claims too.
test "a typical plan is arranged in lanes" {
  formula = formulas.robot_arm_and_jacobian(6)
  expect horner.plan(formula.variable_count, formula.outputs).in_lanes is not none
}

test "plans with the same steps are unequal if only one has an inner sum" {
  draft = Draft<Int> { constants: [], steps: [:variable(0), :add(0, 0), :add(0, 1)], outputs: [2] }
  before = count(draft.steps)
  expect new_plan(1, draft, before) == new_plan(1, draft, before)
  expect new_plan(1, draft, before) != new_plan(1, Draft { ..draft, inner_sums: [1] }, before)
}
