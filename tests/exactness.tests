// That a plan keeps the coefficients is only proved for whole numbers. These try the other types
// without the package's expanding or collecting, by working out each side's value exactly.

import horner { Coefficient, Ring, Term }
import random
import /fixtures/arithmetic { converted, each_converted }
import ./models { divisible, exact_residue, residue, stepwise, value_in }
import ./samples

// A finite float is a fraction, so it has an exact residue, and any rounding would change that.
fn expect_exact_floats<T: Coefficient>(
  variable_count: Size,
  polynomials: [List<Term<T>>],
  seed: Int,
  widen: fn(T) -> F64,
) {
  var rng = random.new(seed)
  point = List.filled_by(variable_count, _ => residue(rng.below(1 << 30)))
  plan = horner.plan(variable_count, polynomials).map(number => exact_residue(widen(number)))
  expect stepwise(plan, point) == polynomials.map(terms => {
    value_in(converted(terms, number => exact_residue(widen(number))), point)
  })
}

expect exact_residue(0.375).times(residue(-8)) == residue(-3)
expect exact_residue(0.1).plus(exact_residue(0.2)) != exact_residue(0.1 + 0.2)
expect exact_residue(5e-324).times(exact_residue(2.0.powi(1000))) == exact_residue(0.5.powi(74))

// The scales are on both sides of the limits within which a float is split into factors.
test "factoring floats never rounds them" (seed: Int, choice: u8) {
  formula = samples.any_formula(seed)
  scale = [1.0, 0.1, 1.0 / 256.0, 3.0 / 512.0, 4097.0, 16_777_215.0, 1e9 + 1.0, 1e-40][choice % 8]
  doubles = each_converted(formula.outputs, number => F64(number) * scale)
  expect_exact_floats(formula.variable_count, doubles, seed, number => number)

  singles = each_converted(formula.outputs, number => F32(F64(number) * scale))
  expect_exact_floats(formula.variable_count, singles, seed, number => F64(number))
}

test "collecting floats never rounds them" (seed: Int) {
  var rng = random.new(seed)
  numbers = [1.0, 3.0, 0.1, 0.2, 0.3, 1e16, 2.0.powi(53), 2.0.powi(24), 1e-45, 5e-324, 3e38, 1e308]
  terms = List.filled_by(rng.below(16), _ => {
    number = numbers[rng.below(numbers.size)] * [1.0, -1.0][rng.below(2)]
    Term(number, [u32(rng.below(2)), u32(rng.below(3))])
  })

  expect_exact_floats(2, [terms], seed, number => number)
  singles = converted(terms, number => F32(number))
  expect_exact_floats(2, [singles.filter(term => term.coefficient.is_finite())], seed, x => F64(x))
}

test "infinities and NaNs keep their terms" {
  (infinity, nan) = (1.0 / 0.0, 0.0 / 0.0)
  plan = horner.plan(1, [
    [Term(infinity, [1]), Term(1.0, [1])],
    [Term(-infinity, [1]), Term(-infinity, [2])],
    [Term(infinity, [1]), Term(-infinity, [1])],
    [Term(nan, [1]), Term(-nan, [1])],
    [Term(0.0, [1]), Term(-0.0, [2]), Term(2.0, [0])],
  ])

  expect "{plan.evaluate([2.0])}" == "{[infinity, -infinity, nan, nan, 2.0]}"
  expect plan.evaluate([infinity])[4] == 2.0
}

// Modulo 2, 1 is -1. Modulo 4 or 6, two numbers that aren't 0 can multiply to 0.
fn expect_exact_modulo<modulus>(seed: Int) {
  formula = samples.any_formula(seed)
  polynomials = each_converted(formula.outputs, divisible<modulus>)
  plan = horner.plan(formula.variable_count, polynomials)
  expect plan.after() <= plan.before

  var rng = random.new(seed)
  for _ in 0..4 {
    point = List.filled_by(formula.variable_count, _ => divisible<modulus>(rng.below(modulus)))
    expect plan.evaluate(point) == polynomials.map(terms => value_in(terms, point))
  }
}

test "a user's type can be unlike the integers" (seed: Int) {
  expect_exact_modulo<2>(seed)
  expect_exact_modulo<4>(seed)
  expect_exact_modulo<6>(seed)
  expect_exact_modulo<256>(seed)
}

test "like terms that cancel don't swamp a small one" {
  terms = [1e16, -1e16, 1.0].map(number => Term(number, [1]))
  expect horner.plan(1, [terms]).evaluate([1.0]) == [1.0]
}
