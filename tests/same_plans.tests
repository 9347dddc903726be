// The planner has to give exactly the plans that the plain one does, unless it does better with a
// polynomial that's a power of a sum.

import big
import horner { Coefficient, Term }
import random
import /core/steps
import /fixtures/formulas { Formula }
import /fixtures/arithmetic { each_converted }
import ./models { fraction, residue }
import ./plain/monomial
import ./plain/planner
import ./plain/powers { is_power }
import ./samples
import ./written

fn expect_same_plan<T: Coefficient>(formula: Formula, convert: fn(Int) -> T) {
  polynomials = each_converted(formula.outputs, convert)
  fast = horner.plan(formula.variable_count, polynomials)
  plain = planner.plan(polynomials)
  if fast.after() < steps.count(plain.steps) and polynomials.any(terms => is_power(terms)) {
    return
  }

  expect (fast.steps, fast.outputs) == (plain.steps, plain.outputs)
  expect fast.constants.map(each => each.identity()) == plain.constants.map(each => each.identity())
}

test "a formula that's nearly a power gets the plain planner's plan" {
  power = each("(x + y)^2", "-5z(2x - 3y)^4", "(1 + xy - z)^3")
  expect is_power(written.expand("xyz", power))

  terms = written.expand("xyz", power + each(" + 1", " + xyz", "(x + 2)"))
  expect not is_power(terms)
  expect_same_plan(Formula { name: "near", variable_count: 3, outputs: [terms] }, number => number)
}

test "typical formulas get the plain planner's plans" {
  set_time_limit(120s)
  expect_same_plan(samples.typical(each(0..samples.typical_count)), number => F64(number) / 4.0)
}

// This has enough terms and brackets that some are taken without being judged.
test "a long sum of products gets the plain planner's plan" {
  set_time_limit(120s)
  expect_same_plan(formulas.hidden_products(60, 28), number => number)
}

test "generated formulas get the plain planner's plans" (seed: Int) {
  expect_same_plan(samples.any_formula(seed), number => number)
}

// Tenths can't be split into factors, and leave like terms that can't be added.
test "generated formulas get the plain planner's plans in floats" (seed: Int, period: u8) {
  expect_same_plan(samples.any_formula(seed), number => {
    F64(number) / (if number % (period % 4 + 1) == 0 { 10.0 } else { 1.0 })
  })
}

test "generated formulas get the plain planner's plans in other types" (seed: Int) {
  formula = samples.any_formula(seed)
  match seed.floor_mod(4) {
    0 => expect_same_plan(formula, big.Integer.from_int)
    1 => expect_same_plan(formula, residue)
    2 => expect_same_plan(formula, fraction)
    else => expect_same_plan(formula, number => F32(number) / 8.0)
  }
}

// With so few monomials, equal and nearly equal brackets abound, as do like terms that stay apart.
fn expect_same_crowded_plan(seed: Int) {
  var rng = random.new(seed)
  numbers = [1, -1, 1, 2, 1 << 60, -2, Int.min_value()].first_items(rng.between(1, 7)).list()
  (variable_count, exponent_count) = (rng.between(1, 4), rng.between(2, 4))
  outputs = List.filled_by(rng.between(1, 3), _ => List.filled_by(rng.below(40), _ => {
    exponents = List.filled_by(variable_count, _ => u32(rng.below(exponent_count)))
    Term(numbers[rng.below(numbers.size)], exponents)
  }))

  formula = Formula { name: "crowded", variable_count, outputs }
  expect_same_plan(formula, number => F64(number))
  expect_same_plan(formula, number => number)
}

test "crowded formulas get the plain planner's plans" (seed: Int) { expect_same_crowded_plan(seed) }

test "sums that start with several constants collide as they do in the plain planner" {
  expect_same_crowded_plan(-134)
}

test "series with repeating coefficients get the plain planner's plans" (seed: Int) {
  var rng = random.new(seed)
  cycle = List.filled_by(rng.between(1, 4), _ => rng.between(-3, 3))
  outputs = List.filled_by(rng.between(1, 2), _ => {
    List.filled_by(rng.below(70), at => Term(cycle[at % cycle.size], [u32(at)]))
  })

  expect_same_plan(Formula { name: "series", variable_count: 1, outputs }, number => number)
}

test "long sums in which no variable repeats get the plain planner's plans" (seed: Int) {
  var rng = random.new(seed)
  variable_count = rng.between(25, 70)
  terms = formulas.random_terms(edit rng, variable_count, 2 * variable_count, 1)
  expect_same_plan(Formula { name: "linear", variable_count, outputs: [terms] }, number => number)
}

test "monomials that have the same hash aren't taken to be equal" (seed: Int) {
  twins: List<List<u32>> = [[2_125_330, 0, 231_230, 0, 0], [0, 508_876, 0, 0, 0]]
  expect Set.of(twins.map(exponents => monomial.hash(monomial.from_exponents(exponents)))).size == 1

  var rng = random.new(seed)
  cofactor = formulas.random_terms(edit rng, 5, 3, 2)
  products =
    twins.map(twin => arithmetic.product([Term(1, twin), Term(3, [0, 0, 0, 1, 0])], cofactor))
  mixed = products.flatten().filter(_ => rng.below(2) == 0)
  formula = Formula { name: "twins", variable_count: 5, outputs: products + [mixed] }
  expect_same_plan(formula, number => number)
}
