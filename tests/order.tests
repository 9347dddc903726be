// The order of the terms mustn't matter in any type. These have few monomials and few numbers, so
// that there are many like terms and many ties.

import big
import horner { Coefficient, Plan, Term }
import random
import ./models { fraction, residue }

fn expect_order_is_ignored<T: Coefficient>(numbers: [T], seed: Int, same: fn(T, T) -> Bool) {
  var rng = random.new(seed)
  (variable_count, exponent_count) = (rng.between(1, 3), rng.between(2, 4))
  var polynomials = List.filled_by(rng.between(1, 2), _ => List.filled_by(rng.below(30), _ => {
    exponents = List.filled_by(variable_count, _ => u32(rng.below(exponent_count)))
    Term(numbers[rng.below(numbers.size)], exponents)
  }))

  first = horner.plan(variable_count, polynomials)
  for edit terms in polynomials { rng.shuffle(edit terms) }
  expect_same_plan(first, horner.plan(variable_count, polynomials), same)
}

fn expect_same_plan<T: Coefficient>(a: Plan<T>, b: Plan<T>, same: fn(T, T) -> Bool) {
  expect (a.steps, a.outputs, a.before) == (b.steps, b.outputs, b.before)
  expect a.constants.size == b.constants.size
  for at, constant in a.constants { expect same(constant, b.constants[at]) }
}

fn same_bits(a: F64, b: F64) -> Bool { a.bits() == b.bits() }

const nan = 0.0 / 0.0
const infinity = 1.0 / 0.0

// The last is a NaN with another sign and payload.
fn odd_floats() -> List<F64> {
  [0.0, -0.0, 1.0, -1.0, 0.1, 0.2, -0.3, 1e16, -1e16, 1e308, 5e-324, infinity, -infinity, nan]
    + [F64.from_bits(0xfff8_0000_0000_0123)]
}

test "the order of float terms is ignored" (seed: Int) {
  expect_order_is_ignored(odd_floats(), seed, same_bits)
  expect_order_is_ignored(odd_floats().map(x => F32(x)), seed, (a, b) => a.bits() == b.bits())
}

test "like terms give one plan, though only some orders would add them exactly" {
  (a, b, c) = each((1e16, 1.0, -1e16), (0.1, 0.2, -0.1), (infinity, nan, nan), (0.0, -0.0, 2.0))
  for order in [[a, c, b], [b, a, c], [b, c, a], [c, a, b], [c, b, a]] {
    expect_same_plan(plan_of_like_terms([a, b, c]), plan_of_like_terms(order), same_bits)
  }
}

fn plan_of_like_terms(numbers: [F64]) -> Plan<F64> {
  horner.plan(1, [numbers.map(number => Term(number, [2]))])
}

test "the order of big integers' terms is ignored" (seed: Int) {
  large = big.Integer.from_int(3).pow(50)
  numbers = [0, 1, -1, 6, -6].map(big.Integer.from_int) + [large, large.neg(), large.mul_int(2)]
  expect_order_is_ignored(numbers, seed, (a, b) => a == b)
}

test "the order of terms in a user's type is ignored" (seed: Int) {
  numbers = [0, 1, -1, 2, -2, 6, 500_000_004]
  expect_order_is_ignored(numbers.map(residue), seed, (a, b) => a == b)
  expect_order_is_ignored(numbers.map(fraction), seed, (a, b) => a == b)
}
