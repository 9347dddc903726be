// Like terms have to become one just when their type can hold the total. These work that total out
// in big integers.

import big
import horner { Coefficient, Term }
import random
import ./models { in_least_units }

// `exact` gives a number's value in some small unit, and `holds` says if the type has a value.
fn expect_collected<T: Coefficient>(
  numbers: [T],
  seed: Int,
  exact: fn(T) -> big.Integer,
  holds: fn(big.Integer) -> Bool,
) {
  var rng = random.new(seed), drawn = List<T>(), total = big.Integer.from_int(0)
  for _ in 0..rng.below(5) {
    number = numbers[rng.below(numbers.size)]
    opposite = numbers.first_where(other => exact(other) == exact(number).neg())
    drawn.push(number)
    if rng.below(2) == 0 and opposite is some(other) { drawn.push(other) }
  }

  for number in drawn { total = total.add(exact(number)) }

  collected = horner.collect(drawn.map(number => Term(number, [1])))
  values = collected.map(term => exact(term.coefficient))
  if total.is_zero() {
    expect values.is_empty()
  } else if holds(total) {
    expect values == [total]
  } else {
    expect values.map(value => value.decimal()).sorted()
      == drawn.map(number => exact(number).decimal()).sorted()
  }
}

test "like Ints are added up just when their total fits" (seed: Int) {
  sizes = [1, 5, 1 << 62, 3 << 61, Int.max_value()]
  numbers = sizes + sizes.map(size => -size) + [Int.min_value()]
  expect_collected(numbers, seed, big.Integer.from_int, total => total.to_int() is not none)
}

// Whether a total in least units has few enough significant bits, and is below 2 to a power.
fn is_float(total: big.Integer, significant_bits: Int, max_exponent: Int) -> Bool {
  length = total.magnitude.bit_length()
  zeros = total.magnitude.trailing_zeros() else return true
  length - zeros <= significant_bits and length <= 1074 + max_exponent
}

test "like floats are added up just when their total is a float" (seed: Int) {
  sizes = [1.0, 3.0, 0.1, 0.2, 0.3, 0.7, 2.0.powi(24), 2.0.powi(53), 1e16, 1e-45, 3e38]
  numbers = sizes + sizes.map(size => -size)
  doubles = numbers + [5e-324, -5e-324, F64.max_value(), -F64.max_value()]
  expect_collected(doubles, seed, in_least_units, total => is_float(total, 53, 1024))

  singles = numbers.map(number => F32(number))
  expect_collected(singles, seed, x => in_least_units(F64(x)), total => is_float(total, 24, 128))
}
