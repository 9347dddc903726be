// Sums that are built from one another, as the steps of a recurrence are.

import horner { Coefficient, Counts, Term }
import /fixtures/formulas
import /fixtures/arithmetic { each_converted }
import ./models { mod7 }

// Each of fifty steps is an output, and is offered too.
fn fifty_steps<T: Coefficient>(weights: [Int], convert: fn(Int) -> T) -> List<List<Term<T>>> {
  each_converted(formulas.linear_recurrence(weights, 50), convert)
}

fn expect_fifty_positions<T: Coefficient + Equal>(convert: fn(Int) -> T) {
  (positions, ones) = (fifty_steps([2, -1], convert), List.filled(50, convert(1)))
  plan = horner.plan_with_sums(50, positions, positions)
  expect plan.before.multiplications == 1225
  expect plan.after().multiplications <= 49
  expect plan.evaluate(ones) == List.filled_by(50, at => convert((at + 1) * (at + 2) / 2))
  expect horner.expand(plan) == positions
  expect positions.flatten().size == 1275

  last = horner.keep_outputs(plan, [49])
  expect last.after().multiplications <= 49
  expect last.evaluate(ones) == [convert(1275)]
}

test "fifty positions are planned, expanded and kept" {
  if each(false, true) {
    expect_fifty_positions(number => F64(number))
  } else {
    expect_fifty_positions(number => number)
  }
}

test "fifty steps that each add up the two before are planned" {
  steps = fifty_steps([1, 1], number => number)
  plan = horner.plan_with_sums(50, steps, steps)
  expect plan.before.multiplications == 1176
  expect plan.after().multiplications <= 100
  expect plan.evaluate(List.filled(50, 1))[49] == 32_951_280_098
}

test "some of fifty steps are kept, and then some of those" {
  steps = fifty_steps([1, 1], number => number)
  once = horner.keep_outputs(horner.plan_with_sums(50, steps, steps), [49, 39, 4])
  twice = horner.keep_outputs(once, [1, 2])
  expect horner.expand(twice) == [steps[39], steps[4]]
  expect steps[39].size + steps[4].size == 45
  expect twice.before == Counts { multiplications: 41, additions: 43 }
  expect twice.after() == Counts { multiplications: 31, additions: 106 }
  expect twice.evaluate(List.filled(50, 1)) == [267_914_295, 12]
}

// With these weights, every coefficient is 1 or -1.
test "fifty steps are planned in a user's type" {
  steps = fifty_steps([1, -1], mod7)
  plan = horner.plan_with_sums(50, steps, steps)
  expect plan.after() < horner.plan(50, steps).after()
  expect horner.expand(plan) == steps
}

// A search that misses this spends its whole budget on each step, and then has long forms to plan.
test "a step of hundreds of terms is found to be made of the two before it" {
  set_time_limit(120s)
  variables = formulas.sum_of_variables(52).map(term => List.filled(1, term))
  steps = formulas.recurrence(variables[50..], variables[..50])
  expect steps[49].size == 650
  expect horner.plan_with_sums(52, steps, steps).after().multiplications <= 2 * 50
}
