// Examples of keeping some of a plan's outputs.

import horner { Coefficient, Counts, NoSuchOutput, Plan, Term, WrongValueCount }
import ./keeping_rules { checked_keep }
import ./models { Mod7, mod7 }
import ./samples { lens_distortion, lens_variables, squared_radius }
import ./written { expand_big, expand_each }

fn plan_of(variables: Str, outputs: [Text]) -> Plan<Int> {
  horner.plan(variables.size, expand_each(variables, outputs, number => number))
}

fn rotation() -> Plan<Int> {
  plan_of("wxyz", [
    "1 - 2yy - 2zz", "2xy - 2wz", "2xz + 2wy",
    "2xy + 2wz", "1 - 2xx - 2zz", "2yz - 2wx",
    "2xz - 2wy", "2yz + 2wx", "1 - 2xx - 2yy",
  ])
}

test "one column of a rotation is kept, and the whole plan stays as it was" {
  whole = rotation()
  column = checked_keep(whole, [2, 5, 8])
  expect column.after().multiplications <= 12
  expect column.before == Counts { multiplications: 12, additions: 4 }
  expect column.evaluate([1, 2, 3, 4]) == [22, 20, -25]

  expect whole.after().multiplications == 18
  expect whole.evaluate([1, 2, 3, 4]) == [-49, 4, 22, 20, -39, 20, 10, 28, -25]
}

test "outputs come in the order listed, and can be repeated and kept again" {
  kept = checked_keep(rotation(), [8, 2, 8])
  expect kept.evaluate([1, 2, 3, 4]) == [-25, 22, -25]
  expect kept.after().multiplications <= 8
  expect kept.before == Counts { multiplications: 12, additions: 5 }
  expect kept.steps == checked_keep(rotation(), [2, 8]).steps
  expect checked_keep(kept, [1]).evaluate([1, 2, 3, 4]) == [22]
}

fn expect_half_of_lens<T: Coefficient + Equal>(convert: fn(Int) -> T) {
  sums = expand_each(lens_variables, [squared_radius], convert)
  kept = checked_keep(horner.plan_with_sums(7, lens_distortion(convert), sums), [1])
  expect kept.after().multiplications <= 10
  expect kept.before == Counts { multiplications: 52, additions: 12 }

  point = [1, 2, 3, -1, 2, 5, -4].map(convert)
  expect kept.evaluate(point) == [convert(531)]
  expect kept.evaluate_many(100, List.filled(100, point).flatten())
    == List.filled(100, convert(531))
}

test "a kept output still uses the sum that was offered" {
  expect_half_of_lens(number => number)
  expect_half_of_lens(number => F64(number))
}

fn assorted() -> Plan<Int> { plan_of("xyz", ["xy + z", "7xz", "5", "", "(x + y)^8"]) }

const free = Counts { multiplications: 0, additions: 0 }

test "nothing is left over from the other outputs" {
  first = checked_keep(assorted(), [0])
  expect first.after() == Counts { multiplications: 1, additions: 1 }
  expect first.constants.is_empty()

  numbers = checked_keep(assorted(), [2, 3])
  expect numbers.after() == free
  expect numbers.evaluate([2, 3, 4]) == [5, 0]
}

test "a point still has a value for a variable that's no longer used" {
  power = checked_keep(assorted(), [4])
  expect power.after() == Counts { multiplications: 3, additions: 1 }
  expect power.evaluate([2, 3, 4]) == [390_625]
  expect power.evaluate([2, 3]) fails WrongValueCount { expected: 3, given: 2 }
}

test "keeping no outputs leaves no steps" {
  empty = checked_keep(assorted(), [])
  expect empty.steps.is_empty() and empty.constants.is_empty()
  expect empty.evaluate([2, 3, 4]).is_empty()
  expect empty.before == free and empty.after() == free
}

test "like terms are collected for the count before, even in a user's type" {
  like_terms: List<Term<Mod7>> = [
    Term(mod7(2), [1, 1, 0]),
    Term(mod7(3), [1, 1, 0]),
    Term(mod7(1), [0, 0, 1]),
  ]
  kept = checked_keep(horner.plan(3, [[Term(mod7(1), [1, 0, 1])], like_terms]), [1])
  expect horner.expand(kept) == expand_each("xyz", ["5xy + z"], mod7)
  expect kept.before == Counts { multiplications: 2, additions: 1 }
  expect kept.evaluate([2, 3, 4].map(mod7)) == [mod7(6)]
}

// The whole plan takes x⁸ as x³ times x⁵, which by itself would be 4 multiplications.
test "a kept output never costs more than its terms, however often it's listed" {
  kept = checked_keep(plan_of("x", ["x^3", "x^5", "x^8"]), List.filled(each(1..4), 2))
  expect kept.after().multiplications == 3
}

// The whole plan adds xy to the sum, which by itself would be 3 multiplications.
test "a sum that only paid while it was shared is dropped" {
  polynomials = expand_each("xy", ["xx + xy + yy", "xx + yy"], number => number)
  expect checked_keep(horner.plan_with_sums(2, polynomials, polynomials[1..]), [0])
      .after().multiplications
    == 2
}

test "the whole plan's own steps are used unless others are cheaper" {
  expect checked_keep(plan_of("x", ["x^3", "x^6"]), [1]).listing(["x"]) == """
    t0 = x * x
    t1 = x * t0
    t2 = t1 * t1
    out0 = t2
    """
}

// The whole plan leaves the terms as they stand, since 2x would take a multiplication.
test "a kept output only takes more additions than its terms if that saves multiplications" {
  plan = horner.plan(1, [[Term(1, [1]), Term(1, [1])], [Term(1, [2]), Term(-1, [2]), Term(1, [2])]])
  expect plan.after() == Counts { multiplications: 1, additions: 3 }
  expect checked_keep(plan, [0]).after() == Counts { multiplications: 0, additions: 1 }
  expect checked_keep(plan, [1]).after() == Counts { multiplications: 1, additions: 0 }
}

test "a kept plan counts its terms collected, though that takes a multiplication" {
  plan = horner.plan(1, [[Term(1, [1]), Term(1, [1])], [Term(2, [2]), Term(2, [1])]])
  kept = checked_keep(plan, [0])
  expect kept.before == Counts { multiplications: 1, additions: 0 }
  expect kept.after() == kept.before
  expect horner.expand(kept) == [[Term(2, [1])]]
  expect kept.evaluate([3]) == [6]
}

test "the kept outputs are planned again even to save just an addition" {
  outputs = expand_each("xy", ["xy - yy - 2x", "xxy - 2xyy + yyy"], number => number)
  whole = horner.plan_with_sums(2, outputs, expand_each("xy", ["x - y"], number => number))
  expect whole.after() == Counts { multiplications: 3, additions: 3 }
  expect whole.evaluate([5, 3]) == [-4, 12]

  kept = checked_keep(whole, [0])
  expect kept == horner.plan(2, outputs[..1])
  expect kept.after() == Counts { multiplications: 2, additions: 2 }
}

test "after `map`, the terms are those of the new type" {
  kept = checked_keep(plan_of("xy", ["(x + y)^7", "7xy"]).map(mod7), [1, 0])
  expect kept.before == Counts { multiplications: 8, additions: 1 }
  expect checked_keep(kept, [0]).after() == free
}

test "an output that's left out needn't fit the type" {
  plan = horner.plan(2, [expand_big("xy", "(x + y)^70"), expand_big("xy", "xy")])
  in_ints = plan.map(number => number.to_int() else panic("a power has no large constants"))
  expect horner.keep_outputs(in_ints, [1]).evaluate([2, 3]) == [6]
}

test "the first position that the plan doesn't have is refused" {
  plan = assorted()
  expect horner.keep_outputs(plan, [0, 9, 5]) fails NoSuchOutput { position: 9, output_count: 5 }
  expect horner.keep_outputs(plan, [5]) fails NoSuchOutput { position: 5, output_count: 5 }
  expect horner.keep_outputs(plan, [4, -1]) fails NoSuchOutput { position: -1, output_count: 5 }
  expect horner.keep_outputs(checked_keep(plan, []), [0]) fails NoSuchOutput {
    position: 0,
    output_count: 0,
  }

  expect "{NoSuchOutput { position: 9, output_count: 5 }}"
    == "there's no output at position 9, as the plan has 5 outputs"
}
