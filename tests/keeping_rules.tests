// Tries the rules for keeping outputs on generated plans.

import horner { Coefficient, Plan, Ring, Term }
import random
import /fixtures/formulas
import ./models { exact_residue, is_tidy, mod7, residue, stepwise }
import ./samples

// `exact` goes to a type that doesn't round, so that values can be compared without the package's
// expander.
pub fn expect_kept<T: Coefficient + Equal, U: Ring + Equal>(
  plan: Plan<T>,
  point: [U],
  seed: Int,
  exact: fn(T) -> U,
) {
  var rng = random.new(seed)
  positions = List.filled_by(rng.below(5), _ => rng.below(plan.outputs.size))
  kept = checked_keep(plan, positions)
  values = stepwise(plan.map(exact), point)
  expect kept.map(exact).evaluate(point) == positions.map(position => values[position])
}

// Keeps these outputs, and checks the rules that any kept plan has to follow.
pub fn checked_keep<T: Coefficient + Equal>(plan: Plan<T>, positions: [Int]) -> Plan<T> {
  kept = horner.keep_outputs(plan, positions)
  whole = horner.expand(plan)
  polynomials = positions.map(position => whole[position])
  expect horner.expand(kept) == polynomials
  expect kept.variable_count == plan.variable_count

  expect kept.before == horner.plan(plan.variable_count, polynomials).before
  expect kept.after() <= kept.before and kept.after() <= plan.after()
  expect is_tidy(kept.map(_ => 0))
  expect kept.constants.size == kept.steps.count(step => step is :constant(_))

  distinct = Set.of(positions).keys().sorted()
  expect kept.after()
    <= horner.plan(plan.variable_count, distinct.map(position => whole[position])).after()

  once = horner.keep_outputs(plan, distinct)
  expect (once.steps, once.constants) == (kept.steps, kept.constants)
  expect horner.keep_outputs(once, List.filled_by(distinct.size, at => at)) == once
  kept
}

// Short outputs lean on one another's powers, so these are often better planned again.
fn short_outputs(edit rng: random.Rng) -> List<List<Term<Int>>> {
  List.filled_by(rng.between(1, 12), _ => formulas.random_terms(edit rng, 2, rng.below(4), 30))
}

test "the rules hold for many short outputs" (seed: Int) {
  var rng = random.new(seed)
  point = List.filled_by(2, _ => residue(rng.below(1 << 30)))
  outputs = short_outputs(edit rng)
  expect_kept(horner.plan(2, outputs), point, seed, residue)

  floats = formulas.Formula { name: "short", variable_count: 2, outputs }.in_floats(0.1)
  expect_kept(horner.plan(2, floats), point, seed, exact_residue)
}

test "the rules hold for any coefficients and exponents" (drawn: [(Int, u32, u32)], seed: Int) {
  terms = drawn.map(((number, x, y)) => Term(number, [x, y]))
  plan = horner.plan(2, terms.map(term => List.filled(2, term)) + [terms])
  expect_kept(plan, [residue(3), residue(seed)], seed, residue)
}

// Converting can turn constants into 0 or 1, or make the plan round as it's expanded.
test "the rules hold for a plan that `map` has converted" (seed: Int) {
  var rng = random.new(seed)
  formula = samples.any_formula(seed)
  plan = horner.plan(formula.variable_count, formula.outputs)
  point = List.filled_by(plan.variable_count, _ => mod7(rng.below(7)))
  expect_kept(plan.map(mod7), point, seed, number => number)
  _ = checked_keep(plan.map(number => F32(number) / 7.0), [rng.below(plan.outputs.size)])
}

test "a typical plan's kept outputs follow their steps, one point at a time and in a batch" {
  formula = samples.typical(each(0..4))
  plan = horner.plan(formula.variable_count, formula.in_floats(1.0))
  kept = horner.keep_outputs(plan, [2, 0])

  var rng = random.new(1)
  points = List.filled_by(100, _ => List.filled_by(plan.variable_count, _ => rng.normal()))
  expected = points.flat_map(point => stepwise(kept, point))
  expect points.flat_map(point => kept.evaluate(point)) == expected
  expect kept.evaluate_many(100, points.flatten()) == expected
}
