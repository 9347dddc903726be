// Examples of planning with offered sums.

import horner { Coefficient, Counts, Plan, Term, WrongExponentCount, WrongSumExponentCount }
import /fixtures/formulas
import ./models { mod7 }
import ./samples { lens_distortion, lens_variables }
import ./written { expand, expand_each }

const r = samples.squared_radius

fn exact_plan<T: Coefficient + Equal>(
  variable_count: Size,
  polynomials: [List<Term<T>>],
  sums: [List<Term<T>>],
) -> Plan<T> {
  plan = horner.plan_with_sums(variable_count, polynomials, sums)
  expect horner.expand(plan) == polynomials.map(terms => horner.collect(terms))
  plan
}

fn plan_in<T: Coefficient + Equal>(
  variables: Str,
  outputs: [Text],
  sums: [Text],
  convert: fn(Int) -> T,
) -> Plan<T> {
  polynomials = expand_each(variables, outputs, convert)
  exact_plan(variables.size, polynomials, expand_each(variables, sums, convert))
}

fn multiplications(variables: Str, outputs: [Text], sums: [Text]) -> Int {
  plan_in(variables, outputs, sums, number => number).after().multiplications
}

fn expect_lens_distortion<T: Coefficient + Equal>(sums: [Text], convert: fn(Int) -> T) {
  plan = exact_plan(7, lens_distortion(convert), expand_each(lens_variables, sums, convert))
  expect plan.after().multiplications <= 16
  expect plan.before == Counts { multiplications: 104, additions: 24 }
  expect plan.evaluate([1, 2, 3, -1, 2, 5, -4].map(convert)) == [233, 531].map(convert)
}

test "lens distortion uses the squared radius, whatever else is offered" {
  sums: List<Text> = if each(false, true) { ["x + y", r, "x - 1"] } else { [r] }
  expect_lens_distortion(sums, number => number)
  expect_lens_distortion(sums, number => F64(number))
}

test "an aspheric lens is a series in the squared radius, even in a user's type" {
  lens = "a{r} + b{r}^2 + c{r}^3 + d{r}^4 + e{r}^5 + f{r}^6 + g{r}^7 + h{r}^8"
  expect multiplications("xyabcdefgh", [lens], [r]) <= 10
  expect plan_in("xyabcdefgh", [lens], [r], mod7).after().multiplications <= 10
}

test "the in-circle test uses its differences, however they're listed" {
  (outputs, differences) = (formulas.in_sphere(2).outputs, formulas.differences(2))
  expect outputs[0].size == 48

  plan = exact_plan(8, outputs, differences)
  expect plan.after().multiplications <= 15
  expect plan.evaluate([0, 0, 4, 0, 0, 4, 1, 1]) == [96]

  reordered = differences.reversed().map(sum => sum.reversed()) + differences[2..3]
  expect exact_plan(8, outputs, reordered) == plan
}

// With no sums, this takes 82.
test "the in-sphere test uses its dozen differences" {
  plan = exact_plan(15, formulas.in_sphere(3).outputs, formulas.differences(3))
  expect plan.after().multiplications <= 48
}

// README.md warns of these. A better search may lower the counts, but must never raise them.
test "a wrong guess can lose what the right ones saved, but no more" {
  (sums, most) = each((["y - x"].list(), 3), (["y - x", "x + 1"].list(), 4))
  plan = plan_in("xy", ["2xxyy - 2xxy + 2xyy"], sums.map(sum => Text(sum)), number => number)
  expect plan.after().multiplications <= most
  expect plan.evaluate([2, 3]) == [84]
}

test "the in-sphere test is no worse with every difference of its variables than with none" {
  (outputs, variables) = (formulas.in_sphere(3).outputs, formulas.sum_of_variables(15))
  var differences = List<List<Term<Int>>>()
  for at, first in variables {
    for second in variables[..at] { differences.push([first, Term(-1, second.exponents)]) }
  }

  expect differences.size == 105
  expect exact_plan(15, outputs, differences).after().multiplications <= 82
}

test "products are found though their terms canceled" {
  expect multiplications("xy", ["xx - yy"], ["x + y", "x - y"]) == 1
  expect multiplications("xy", ["x^4 - y^4"], [r]) == 3
  expect multiplications("xyz", ["(x + y)^3(x - y)^4 + z + 7"], ["x + y", "y - x"]) == 5
  expect multiplications("xyz", ["(2x - 3y)^4 + z"], ["2x - 3y"]) == 4
}

test "an offered sum is left as it stands if factoring it would cost more" {
  expect multiplications("x", ["(x^16 + x)^2 + 1"], ["x^16 + x"]) == 5
}

test "a sum can be worked out from others, and so can a power's" {
  distance = "((x - a)^2 + (y - b)^2)"
  expect multiplications("xyab", ["{distance}^4 + 1"], [distance, "x - a", "y - b"]) == 4
  expect multiplications("xyab", ["(1 + a{r} + b{r}^2)^2"], [r]) == 5
}

test "sums that don't help leave the plan as it is" {
  outputs: List<Text> = [each("xy + z", "(x + z)^4")]
  expect plan_in("xyz", outputs, [r, "", "5", "3x", "x + y - y"], number => number)
    == horner.plan(3, expand_each("xyz", outputs, number => number))
}

test "a sum can be offered in pieces" {
  pieces: List<Term<Int>> = [Term(1, [1, 0]), Term(1, [0, 1]), Term(0, [2, 2]), Term(1, [1, 0])]
  plan = exact_plan(2, [expand("xy", "(2x + y)^4 + 1")], [pieces])
  expect plan == plan_in("xy", ["(2x + y)^4 + 1"], ["2x + y"], number => number)
  expect plan.after() == Counts { multiplications: 3, additions: 2 }
  expect plan.evaluate([1, 3]) == [626]
}

test "a type with only the required functions just uses sums whose coefficients are 1 or -1" {
  point = [1, 2].map(mod7)
  used = plan_in("xy", ["(x + y)^4"], ["x + y"], mod7)
  expect used.after() == Counts { multiplications: 2, additions: 1 }
  expect used.evaluate(point) == [mod7(4)]

  unused = plan_in("xy", ["(x + 2y)^4"], ["x + 2y"], mod7)
  expect unused == horner.plan(2, expand_each("xy", ["(x + 2y)^4"], mod7))
  expect unused.evaluate(point) == [mod7(2)]
}

fn float_plan(numbers: [F64], sum: [F64] = [1.0, 1.0]) -> Plan<F64> {
  exact_plan(2, [of_one_degree(numbers)], [of_one_degree(sum)])
}

fn of_one_degree(numbers: [F64]) -> List<Term<F64>> {
  List.filled_by(numbers.size, at => Term(numbers[at], [u32(numbers.size - 1 - at), u32(at)]))
}

test "a sum is only used for floats where nothing rounds" {
  expect float_plan([0.1, 0.2, 0.1]).after().multiplications == 2
  expect float_plan([0.1, 0.4, 0.4], [1.0, 2.0]).after().multiplications == 3

  // As powers, these would take 3 and 2.
  h = 0.30000000000000004
  expect 3 < float_plan([0.1, h, h, 0.1]).after().multiplications <= 8
  expect float_plan([1.0, 0.2, 0.1 * 0.1], [1.0, 0.1]).after().multiplications > 2
}

const overflowing: List<Term<Int>> = [Term(1 << 62, [3, 0]), Term(1 << 62, [0, 3])]
const endless: List<Term<Int>> = [Term(1, [4_000_000_000, 0]), Term(1, [0, 4_000_000_000])]

test "a sum is left unused if it would overflow or take too long" {
  sum = expand("xy", "x + y")
  expect exact_plan(2, [overflowing], [sum]).after().multiplications <= 5
  expect exact_plan(2, [endless], [sum]).after().multiplications <= 86
}

test "it's still used for other outputs, and other terms" {
  (sum, power) = (expand("xy", "x + y"), expand("xy", "(x + y)^8 + 1"))
  for (hard, cost) in [(overflowing, 5), (endless, 86)] {
    expect exact_plan(2, [hard, power], [sum]).after().multiplications <= cost + 3
    expect exact_plan(2, [hard + power], [sum]).after().multiplications <= cost + 3
  }
}

test "infinities, and like terms that stay apart, don't keep a sum from the other terms" {
  [power, sum] = expand_each("xy", ["(x + y)^8", "x + y"], number => F64(number)) else panic("two")
  odd: List<Term<F64>> = [Term(0.1, [1, 0]), Term(0.2, [1, 0]), Term(F64.infinity(), [0, 1])]
  expect exact_plan(2, [power + odd], [sum, odd]).after().multiplications == 3 + 2
}

test "a sum's term of the wrong size is refused, after any in a polynomial" {
  (good, bad) = (Term(1, [1, 1]), Term(1, [1, 1, 0]))
  sums: List<List<Term<Int>>> = [expand("xy", "x + y"), [bad]]
  expect horner.plan_with_sums(2, [[good]], sums) fails WrongSumExponentCount { sum: 1, term: 0 }
  expect horner.plan_with_sums(2, [[bad]], sums) fails WrongExponentCount { polynomial: 0, term: 0 }
  expect horner.plan_with_sums(2, [], [[], [], [good, Term(0, [])]]) fails WrongSumExponentCount {
    sum: 2,
    term: 1,
  }

  expect "{WrongSumExponentCount { sum: 1, term: 0 }}".starts_with("term 0 of sum 1 ")
}
