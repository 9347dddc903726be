// Powers of sums, which the planner has to find with no help.

import big
import horner { Coefficient, Counts, Term }
import random
import sim
import /fixtures/formulas { Polynomial }
import /fixtures/arithmetic { converted, times_power }
import ./models { is_tidy, one_by_one_cost, residue, value_at }
import ./plain/planner
import ./plain/powers { is_power }
import ./written { expand, expand_big, expand_each }

fn cost_in<T: Coefficient + Equal>(outputs: [Text], convert: fn(Int) -> T) -> Counts {
  polynomials = expand_each("xyzw", outputs, convert)
  plan = horner.plan(4, polynomials)
  expect horner.expand(plan) == polynomials
  plan.after()
}

fn multiplications(outputs: [Text]) -> Int { cost_in(outputs, number => number).multiplications }

test "an eighth power takes three squarings in every built-in type" {
  best = Counts { multiplications: 3, additions: 3 }
  expect cost_in(["(x + y + z + w)^8"], number => number) == best
  expect cost_in(["(x + y + z + w)^8"], big.Integer.from_int) == best
  expect cost_in(["(x + y + z + w)^8"], number => F64(number)) == best
  expect cost_in(["(x + y + z + w)^8"], number => F32(number)) == best
}

test "a power can have a factor, and coefficients in its sum" {
  expect multiplications(["5z(2x - 3y)^4"]) <= 6
  expect multiplications(["-(x - 1)^2"]) == 1
}

test "a factor goes inside the sum if that's cheaper" {
  expect multiplications(["(4x + 6y)^2"]) == 3
  expect multiplications(["(xx + xy)^2"]) == 2
}

fn expect_in_each_type(power: Text, most: Int) {
  expect cost_in([power], number => number).multiplications <= most
  expect cost_in([power], big.Integer.from_int).multiplications <= most
  expect cost_in([power], number => F64(number)).multiplications <= most
  expect cost_in([power], number => F32(number)).multiplications <= most
}

test "a sum whose terms share a variable needn't have it pulled out" {
  (power, most, x, value) = each(
    ("(x^4 + x)^2", 3, 2, 324),
    ("(x^16 + x)^2", 5, 2, 4_295_229_444),
    ("(x^16 + x)^3", 6, 2, 281_500_747_300_872),
    ("(x + 5x^4)^8", 6, 1, 1_679_616),
  )

  expect_in_each_type(power, most)
  expect horner.plan(1, [expand("x", power)]).evaluate([x]) == [value]
}

test "nor need one in two variables" {
  plan = horner.plan(2, [expand("xy", "(x^64y + x)^2")])
  expect plan.after().multiplications <= 8
  expect plan.evaluate([1, 2]) == [9]
}

test "high powers are found" {
  expect multiplications(["(x + y)^60"]) <= 8
  expect horner.plan(2, [expand_big("xy", "(x - y)^128")]).after().multiplications == 7
}

test "powers are found at the ends of a type's range" {
  expect multiplications(["-{1 << 62}(x + y)^2"]) == 2
  expect multiplications(["{(1 << 60) + 1}(1 + 3x - xx)^2"]) == 3
  expect cost_in(["(100 + 4097x - 100xx)^2"], number => F32(number)).multiplications <= 4
  expect cost_in(["{1 << 31}(x + y)^2"], number => F32(number)).multiplications == 2
}

test "like terms that an Int can't add up stay apart, though their total is a power" {
  half = expand("xy", "{1 << 60}(x + y)^4")
  expect horner.expand(horner.plan(2, [half + half])) == [horner.collect(half + half)]
}

test "outputs share a sum and its powers" {
  expect multiplications(["(x + y)^2", "z(x + y)^4", "(x + y)^5", "(z - w)^2", "xy + 1"]) == 6
}

test "each of 20,000 squares takes one multiplication" {
  set_time_limit(120s)
  plan = horner.plan(1, formulas.squares(20_000).outputs)
  expect plan.after() == Counts { multiplications: 20_000, additions: 20_000 }
  expect plan.evaluate([3]) == List.filled_by(20_000, at => (2 - at) * (2 - at))
}

test "each output is only planned as a power if that helps" {
  expect multiplications(["(x + y)^2", "xx + 2xy", "yy", "(z + w)^8"]) == 3 + 3

  polynomials = expand_each("xy", ["(x + y)^2", "xx + 2xy", "yy"], number => number)
  expect horner.plan(2, polynomials).steps == planner.plan(polynomials).steps
}

test "floats that were rounded aren't taken for the power that they came from" {
  polynomials = expand_each("xy", ["(x + y)^60"], number => F64(number))
  expect horner.plan(2, polynomials).steps == planner.plan(polynomials).steps
}

test "a power's plan can be converted to a type in which expanding it rounds" {
  plan = horner.plan(2, [expand("xy", "(x + y)^60")]).map(number => F32(number))
  expect plan.evaluate([0.5, 1.5]) == [F32(1 << 60)]
  expect horner.expand(plan)[0].size == 61
}

test "a drawn power takes no more multiplications than it does as it's written" (seed: Int) {
  var rng = random.new(seed)
  factor = formulas.random_terms(edit rng, 4, 1, 3)
  sum = formulas.random_terms(edit rng, 4, rng.between(2, 4), 2)
  exponent = rng.between(2, 6)
  var power = times_power(factor, sum, exponent)

  plan = horner.plan(4, [power])
  outside = Term(factor[0].coefficient, factor[0].exponents + [u32(exponent)])
  as_written = sum.sum(one_by_one_cost) + one_by_one_cost(outside)
  if sum.size > 1 { expect plan.after().multiplications <= as_written }
  expect is_tidy(plan)

  point = List.filled_by(4, _ => residue(rng.below(1 << 40)))
  expect plan.map(residue).evaluate(point) == [value_at(power, point)]

  rng.shuffle(edit power)
  expect horner.plan(4, [power]) == plan
}

fn expect_sum_then_squaring<T: Coefficient>(sum: Polynomial, exponent: Int, convert: fn(Int) -> T) {
  costs = [sum, arithmetic.power(sum, exponent)].map(terms => {
    horner.plan(3, [converted(terms, convert)]).after().multiplications
  })

  expect costs[1] <= costs[0] + one_by_one_cost(Term(1, [u32(exponent)]))
}

// Some sums are cheapest as they stand and some factored, with or without their common factor.
test "a drawn power takes no more than its sum's own plan and repeated squaring" (seed: Int) {
  var rng = random.new(seed)
  (degree, variable_count) = ([2, 5, 20, 70][rng.below(4)], rng.between(1, 3))
  common = Term([1, 1, -1, 2][rng.below(4)], List.filled_by(3, _ => u32(rng.below(3))))
  sum = arithmetic.product([common], List.filled_by(rng.between(2, 4), _ => {
    exponents =
      List.filled_by(3, at => u32(if at < variable_count { rng.below(degree) } else { 0 }))
    Term([1, 1, -1, 3, -6][rng.below(5)], exponents)
  }))

  if sum.size < 2 or is_power(sum) { return }

  exponent = rng.between(2, 8)
  expect_sum_then_squaring(sum, exponent, number => number)
  expect_sum_then_squaring(sum, exponent, big.Integer.from_int)

  // A float has to hold the coefficients, and is only promised powers up to 2³².
  numbers = arithmetic.power(sum, exponent).map(term => term.coefficient.abs())
  if numbers.all(number => number <= 1 << 32) {
    expect_sum_then_squaring(sum, exponent, n => F64(n))
  }

  if numbers.all(number => number <= 1 << 24) {
    expect_sum_then_squaring(sum, exponent, n => F32(n))
  }
}

// Each output is a term times a power, and no two have the same sum.
fn bytes_to_plan(output_count: Size, seed: Int, are_sums_offered: Bool) -> Int {
  var rng = random.new(seed)
  sums = List.filled_by(output_count, at => {
    formulas.random_terms(edit rng, 3, rng.between(1, 2), 2) + [Term(at + 1, [0, 0, 0])]
  })

  outputs = sums.map(sum => {
    factor = formulas.random_terms(edit rng, 3, 1, 3)
    arithmetic.product(factor, arithmetic.power(sum, rng.between(2, 3)))
  })

  offered = sums.first_items(if are_sums_offered { 1 } else { 0 })
  sim.bytes_allocated(() => _ = horner.plan_with_sums(3, outputs, offered))
}

// This counts memory that's freed again too, so it also catches time that grows with the square.
test "the memory to plan powers grows in step with their number" {
  set_time_limit(120s)
  (seed, are_sums_offered) = each((1, false), (2, true))
  expect bytes_to_plan(2000, seed, are_sums_offered)
    < 5 * bytes_to_plan(500, seed, are_sums_offered)
}
