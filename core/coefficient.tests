import /tests/models { in_least_units }

fn expect_exact_product(a: F64, b: F64) {
  is_exact = (a * b).is_finite()
    and in_least_units(a).mul(in_least_units(b)) == in_least_units(a * b).shl(1074)
  expect a.exact_product(b) == if is_exact { a * b } else { none }
}

test "a product of floats is given just when it's exact" (a: F64, b: F64, short: F32) {
  expect_exact_product(a, b)
  expect_exact_product(a, F64(short))
}

test "a product of floats isn't exact if it rounds, overflows or underflows" {
  numbers = [0.0, 0.1, 0.5, -1.5, 3.0, 94_906_267.0, 1e308, 1e-308, 5e-324, 1e-323, 1.0 / 0.0]
  for a in numbers {
    for b in numbers { expect_exact_product(a, b) }
  }

  expect F32(4095).exact_product(4097.0) == F32(16_777_215)
  expect F32(4097).exact_product(4097.0) is none
}

test "only what's known to round or overflow is refused" {
  expect checked_product(1 << 62, 2) is none
  expect checked_product(1 << 62, -2) == Int.min_value()
  expect checked_opposite(Int.min_value()) is none
  expect checked_product(0.1, 3.0) is none
  expect checked_product(F64.infinity(), 3.0) == F64.infinity()
  expect checked_opposite(F64.infinity()) == -F64.infinity()
}

test "big integers are only converted exactly" {
  expect [0.5, 1.0 / 0.0, 0.0 / 0.0].all(number => number.to_big_integer() is none)
  expect F32(-6).to_big_integer() == big.Integer.from_int(-6)

  odd = big.Integer.from_int((1 << 24) + 1)
  expect F64.from_big_integer(odd) == 16_777_217.0
  expect F32.from_big_integer(odd) is none
  expect F64.from_big_integer(odd.pow(3)) is none
  expect Int.from_big_integer(odd.pow(3)) is none
}
