// Tries the rules in NOTES.md on generated polynomials.

import big
import horner { Coefficient, Term }
import random
import /fixtures/formulas
import /fixtures/arithmetic { converted }
import ./models { coefficients_of, fraction, is_tidy, one_by_one_cost, residue, value_at }

fn expect_rules(variable_count: Size, polynomials: [List<Term<Int>>], seed: Int) {
  var rng = random.new(seed)
  plan = horner.plan(variable_count, polynomials)
  expect horner.expand(plan).map(coefficients_of) == polynomials.map(coefficients_of)
  expect is_tidy(plan)

  expect plan.before.multiplications == polynomials.sum(terms => terms.sum(one_by_one_cost))
  expect plan.after().multiplications <= plan.before.multiplications
  expect plan.before.additions
    == polynomials.sum(terms => max(terms.count(term => term.coefficient != 0) - 1, 0))
  expect plan.after() <= plan.before

  point = List.filled_by(variable_count, _ => residue(rng.below(1 << 40)))
  expect plan.map(residue).evaluate(point) == polynomials.map(terms => value_at(terms, point))

  var shuffled = copy polynomials
  for edit terms in shuffled { rng.shuffle(edit terms) }
  again = horner.plan(variable_count, shuffled)
  expect (again.steps, again.constants, again.outputs) == (plan.steps, plan.constants, plan.outputs)
  expect again.before == plan.before
}

type Small = Int where -6 <= it <= 6
type Low = u32 where it <= 3

test "the rules hold when terms have much in common" (drawn: [List<(Small, [Low; 3])>], seed: Int) {
  polynomials = drawn.map(terms => terms.map(((number, exponents)) => {
    Term<Int>(number, exponents.map(exponent => u32(exponent)))
  }))

  expect_rules(3, polynomials, seed)
}

test "the rules hold for any coefficients and exponents" (drawn: [(Int, u32, u32)], seed: Int) {
  expect_rules(2, [drawn.map(((number, x, y)) => Term(number, [x, y]))], seed)
}

test "the rules hold at the ends of the ranges" {
  numbers = [Int.min_value(), Int.min_value() + 1, -1, 2, Int.max_value()]
  (a, b) = (numbers[each(0..5)], numbers[each(0..5)])
  top: u32 = 0xffff_ffff
  terms: List<Term<Int>> = [Term(a, [top, 1]), Term(b, [top, 0]), Term(a, [1, 1]), Term(b, [1, 0])]
  expect_rules(2, [terms, terms + terms[..1], terms[1..3].list()], 1)
}

test "floats come back bit for bit" (drawn: [(F64, [Low; 3])]) {
  terms = drawn.map(((number, exponents)) => Term(number, exponents.map(exponent => u32(exponent))))
  expect converted(horner.expand(horner.plan(3, [terms]))[0], number => number.bits())
    == converted(horner.collect(terms), number => number.bits())
}

test "a user's own type comes back exactly" (drawn: [(Small, [Low; 3])]) {
  terms = drawn.map(((number, exponents)) => {
    Term(residue(number), exponents.map(exponent => u32(exponent)))
  })

  expect horner.expand(horner.plan(3, [terms])) == [horner.collect(terms)]
}

// Random terms seldom have brackets in them, so these are made by multiplying some out.
fn hidden_products(seed: Int) -> List<Term<Int>> {
  var rng = random.new(seed), terms = List<Term<Int>>()
  for _ in 0..rng.between(1, 3) {
    var product = formulas.random_terms(edit rng, 6, 1, 2)
    for _ in 0..rng.between(1, 3) {
      product =
        arithmetic.product(product, formulas.random_terms(edit rng, 6, rng.between(2, 3), 3))
    }

    terms += product
  }

  terms
}

test "the rules hold for sums of products" (seed: Int, other: Int) {
  expect_rules(6, [hidden_products(seed), hidden_products(other)], seed)
}

test "sums of products come back exactly in every type" (seed: Int) {
  terms = hidden_products(seed)
  expect_exact(terms, big.Integer.from_int(3).pow(50), number => big.Integer.from_int(number))
  expect_exact(terms, residue(5), residue)
  expect_exact(terms, fraction(5), fraction)
  for scale in [1.0, 0.125, 0.1, 1e300, 5e-324] {
    expect_exact(terms, scale, number => F64(number))
  }

  expect_exact(terms, F32(0.375), number => F32(number))
  expect_exact(terms, 1.0, number => if number % 3 == 0 {
    F64(number) / 10.0
  } else {
    F64(number) / 4.0
  })
}

fn expect_exact<T: Coefficient + Equal>(terms: [Term<Int>], scale: T, convert: fn(Int) -> T) {
  scaled = converted(terms, number => convert(number).times(scale))
  expect horner.expand(horner.plan(6, [scaled])) == [horner.collect(scaled)]
}

test "evaluating many points gives what evaluating each does" (seed: Int, point_count: u8) {
  var rng = random.new(seed)
  exact = horner.plan(6, [hidden_products(seed), [], [Term(-1, [0, 0, 0, 0, 0, 1])]])
  plan = exact.map(number => F64(number))
  points = List.filled_by(6 * Int(point_count), _ => rng.normal())
  expect plan.evaluate_many(point_count, points)
    == points.chunks(6).list().flat_map(point => plan.evaluate(point))
}

// These are large enough that the planner limits its search.
test "the rules hold for formulas with hundreds of terms" {
  set_time_limit(120s)
  formula = match each(0..6) {
    0 => formulas.robot_arm(8)
    1 => formulas.bezier_patch()
    2 => formulas.fitted(4, 7)
    3 => formulas.hidden_products(20, 8)
    4 => formulas.scattered(12, 500, 8)
    else => formulas.scattered(2, 300, 200)
  }

  expect_rules(formula.variable_count, formula.outputs, 1)
}
