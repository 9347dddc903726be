// The evaluators rearrange a plan's steps, but have to give the same bits as taking them in order.

import horner { Plan }
import random
import ./models { stepwise }
import ./samples

const odd_floats = [0.0, -0.0, 1.0, -1.0, 5e-324, -1e308, 1.0 / 0.0, 0.0 / 0.0]

// A point has only ordinary numbers, or only zeros and ones, which cancel often, or any of the odd.
fn any_point(edit rng: random.Rng, size: Size) -> List<F64> {
  kinds = [0, 2, 4, odd_floats.size][rng.below(4)]
  List.filled_by(size, _ => if kinds == 0 { rng.normal() } else { odd_floats[rng.below(kinds)] })
}

fn in_bits(numbers: [F64]) -> List<u64> { numbers.map(number => number.bits()) }

fn expect_same_bits(plan: Plan<F64>, seed: Int) {
  var rng = random.new(seed)
  for _ in 0..12 {
    point = any_point(edit rng, plan.variable_count)
    expect in_bits(plan.evaluate(point)) == in_bits(stepwise(plan, point))
  }
}

test "typical formulas evaluate to the same bits as their steps" {
  formula = samples.typical(each(0..samples.typical_count))
  expect_same_bits(horner.plan(formula.variable_count, formula.in_floats(0.3)), 1)
}

test "generated formulas evaluate to the same bits as their steps" (seed: Int) {
  formula = samples.any_formula(seed)
  plan = horner.plan(formula.variable_count, formula.outputs)
  expect_same_bits(plan.map(number => F64(number) / 7.0), seed)
  expect_same_bits(plan.map(number => odd_floats[number.floor_mod(odd_floats.size)]), seed)
}

test "plans are equal if their steps and constants are, however they were made" {
  formula = samples.typical(1)
  plan = horner.plan(formula.variable_count, formula.outputs)
  expect plan.map(number => F64(number))
    == horner.plan(formula.variable_count, formula.in_floats(1.0))
  expect Set.of([plan, plan.map(number => number), plan.map(number => number + 1)]).size == 2
}
