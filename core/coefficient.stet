// What the package needs of a number type, and the types that work out of the box.

import big
import math
import ./claims/meaning { Number, inputs_of }
import ./evaluators/blocks { Batch }
import ./evaluators/lanes
import ./evaluators/tiles

// The arithmetic that a plan is evaluated in. It should follow the usual laws, including
// a * b == b * a, since a plan reorders and regroups its operations.
pub trait Ring: Copy + Owned {
  // This is what the claims take a value to be. A user's type leaves it out, and then the claims
  // about values hold trivially.
  spec number(self) -> Number { :unknown }

  zero() -> Self
    claim if result.number() is :whole(value) { value == 0 }
    claim every x: Self {
      identical(result.number().minus(x.number()), x.number().negated())
    }

  plus(self, other: Self) -> Self
    claim identical(result.number(), @number().plus(other.number()))

  minus(self, other: Self) -> Self
    claim identical(result.number(), @number().minus(other.number()))

  times(self, other: Self) -> Self
    claim identical(result.number(), @number().times(other.number()))

  // These two are how floats get their own evaluators, which use vectors and threads. A user's type
  // leaves them out, and so its arithmetic is only ever called on the caller's thread.
  evaluate_in_lanes(program: lanes.Program, constants: [Self], point: [Self]) -> List<Self>? {
    spec given = inputs_of(constants, point)

    claim if result is some(values) { values.size == program.outputs.size }
    claim if result is some(values) {
      given.are_doubles()
        and values.size == program.outputs.size
        and every at, position in program.outputs {
          identical(values[at].number(), :double(program.value_at(given, position)))
        }
    }

    none
  }

  evaluate_in_tiles(batch: Batch<Self>) -> List<Self>? {
    claim if result is some(values) {
      values.size == batch.point_count * batch.program.outputs.size and batch.has_results(0, values)
    }

    none
  }
}

// A type that a polynomial's coefficients can have.
pub trait Coefficient: Ring {
  type Identity: Key + Ordered + Copy + Owned

  one() -> Self
    claim if result.number() is :whole(value) { value == 1 }

  // Two coefficients have the same identity exactly when they're the same number. Identities are
  // used for sorting and hashing, so their order needn't be that of the numbers.
  identity(self) -> Self.Identity

  // Returns the sum, or none if it would be rounded or wouldn't fit.
  exact_sum(self, other: Self) -> Self? {
    claim if result is some(sum) and (@number(), other.number()) is (:whole(a), :whole(b)) {
      sum.number() is :whole(total) and total == a + b
    }

    sum = @plus(other)
    if is_same(sum.minus(self), other) and is_same(sum.minus(other), self) { sum } else { none }
  }

  // Returns the total of like terms' coefficients, or none if it would be rounded or wouldn't fit.
  // The default gives up as soon as a partial sum does, which only matters if some sums aren't
  // exact.
  exact_total(numbers: [Self]) -> Self? {
    claim if are_whole(numbers) and result is some(total) and total.number() is :whole(value) {
      value == numbers.sum(each => each.number().as_whole())
    }

    var total = numbers.first() else return Self.zero()
    for number in numbers[1..] { total = try total.exact_sum(number) }
    total
  }

  // Returns the product, or none if it would be rounded or wouldn't fit. The default can't tell,
  // which limits the type to offered sums whose coefficients are all 1 or -1.
  exact_product(self, other: Self) -> Self? {
    claim if result is some(product) and (@number(), other.number()) is (:whole(a), :whole(b)) {
      product.number() is :whole(value) and value == a * b
    }

    none
  }

  // Returns minus this number if it's negative, and otherwise none. A plan then subtracts where it
  // would have added, so 3 and -3 share their work. The default only knows about -1.
  opposite_if_negative(self) -> Self? {
    is_minus_one = not is_one(self) and is_same(self, Self.zero().minus(Self.one()))
    if is_minus_one { Self.one() } else { none }
  }

  // The next two let a plan see that 2a + 4b and 3a + 6b are multiples of one bracket. They're
  // given numbers whose sign has been taken off, and never 0.

  // Returns a number that goes into both exactly, ideally their greatest common divisor. Where
  // every division is exact, as with fractions, it can be `self`.
  common_factor(self, _other: Self) -> Self { Self.one() }

  // Returns the number that gives exactly this one when multiplied by the divisor, if there is one.
  exact_quotient(self, _divisor: Self) -> Self? { none }

  // These two are how the built-in types get their powers found, and multiplied out with room to
  // spare. Each returns none unless it's exact. A user's type leaves them out.
  to_big_integer(self) -> big.Integer? {
    claim if result is some(integer) and @number() is :whole(value) { integer.value() == value }

    none
  }

  from_big_integer(integer: big.Integer) -> Self? {
    claim if result is some(own) and own.number() is :whole(value) { value == integer.value() }

    none
  }
}

spec fn are_whole<T: Ring>(numbers: [T]) -> Bool {
  every each in numbers { each.number() is :whole(_) }
}

pub fn is_same<T: Coefficient>(a: T, b: T) -> Bool { a.identity() == b.identity() }

pub fn is_zero<T: Coefficient>(number: T) -> Bool { is_same(number, T.zero()) }

pub fn is_one<T: Coefficient>(number: T) -> Bool { is_same(number, T.one()) }

// Whether only zeros share an identity with a value that differs from them in any way.
pub spec fn has_distinct_identities<T: Coefficient>() -> Bool {
  every a: T, b: T {
    if is_same(a, b) and not is_zero(a) { identical(a, b) }
  }
}

// Returns whether the number is negative, and the number without its sign.
pub fn split_sign<T: Coefficient>(number: T) -> (Bool, T) {
  if number.opposite_if_negative() is some(opposite) { (true, opposite) } else { (false, number) }
}

// Whether `exact_product` knows about this number. It doesn't about an infinity or a NaN, or any
// number of a type that leaves it out.
pub fn has_checked_products<T: Coefficient>(number: T) -> Bool {
  number.exact_product(T.one()) is not none
}

// Returns the product, unless it's known to round or overflow.
pub fn checked_product<T: Coefficient>(a: T, b: T) -> T? {
  if a.exact_product(b) is some(product) { return product }
  if has_checked_products(a) and has_checked_products(b) { none } else { a.times(b) }
}

// Returns minus the number, unless that's known to overflow, as it does for the least Int.
pub fn checked_opposite<T: Coefficient>(number: T) -> T? {
  minus_one = T.zero().minus(T.one())
  if has_checked_products(number) { return number.exact_product(minus_one) }

  // A type's least number can be told from one that merely rounds, since that can be doubled.
  is_least = number.exact_sum(minus_one) is none
    and number.exact_sum(number) is none
    and number.exact_sum(T.one()) is not none
  if is_least { none } else { T.zero().minus(number) }
}

pub Int is Ring, Coefficient {
  spec fn number(self) -> Number { :whole(self) }
  fn zero() -> Int { 0 }
  fn one() -> Int { 1 }
  fn plus(self, other: Int) -> Int { self + other }
  fn minus(self, other: Int) -> Int { self - other }
  fn times(self, other: Int) -> Int { self * other }
  fn identity(self) -> Int { self }
  fn exact_sum(self, other: Int) -> Int? { @checked_add(other) }
  fn exact_total(numbers: [Int]) -> Int? { Int.of(numbers.sum(number => i128(number))) }
  fn exact_product(self, other: Int) -> Int? { @checked_mul(other) }
  fn to_big_integer(self) -> big.Integer? { big.Integer.from_int(self) }
  fn from_big_integer(integer: big.Integer) -> Int? { integer.to_int() }

  // The least Int has no opposite, so it keeps its sign.
  fn opposite_if_negative(self) -> Int? {
    if Int.min_value() < self < 0 { -self } else { none }
  }

  fn common_factor(self, other: Int) -> Int {
    if self > 0 and other > 0 { @gcd(other) } else { 1 }
  }

  fn exact_quotient(self, divisor: Int) -> Int? {
    if self > 0 and divisor > 0 and self % divisor == 0 { self / divisor } else { none }
  }
}

pub big.Integer is Ring, Coefficient {
  spec fn number(self) -> Number { :whole(@value()) }
  fn zero() -> big.Integer { big.Integer.from_int(0) }
  fn one() -> big.Integer { big.Integer.from_int(1) }
  fn plus(self, other: big.Integer) -> big.Integer { @add(other) }
  fn minus(self, other: big.Integer) -> big.Integer { @sub(other) }
  fn times(self, other: big.Integer) -> big.Integer { @mul(other) }
  fn identity(self) -> (Bool, List<u64>) { (@negative, @magnitude.limbs) }
  fn exact_sum(self, other: big.Integer) -> big.Integer? { @add(other) }
  fn exact_product(self, other: big.Integer) -> big.Integer? { @mul(other) }
  fn to_big_integer(self) -> big.Integer? { self }
  fn from_big_integer(integer: big.Integer) -> big.Integer? { integer }

  fn opposite_if_negative(self) -> big.Integer? {
    if @negative { @neg() } else { none }
  }

  fn common_factor(self, other: big.Integer) -> big.Integer {
    big.Integer.from_sign_and_magnitude(false, @magnitude.gcd(other.magnitude))
  }

  fn exact_quotient(self, divisor: big.Integer) -> big.Integer? {
    division = try @div_rem_truncated(divisor)
    if division.remainder.is_zero() { division.quotient } else { none }
  }
}

pub F64 is Ring, Coefficient {
  spec fn number(self) -> Number { :double(self) }
  fn zero() -> F64 { 0.0 }
  fn one() -> F64 { 1.0 }
  fn plus(self, other: F64) -> F64 { self + other }
  fn minus(self, other: F64) -> F64 { self - other }
  fn times(self, other: F64) -> F64 { self * other }

  fn evaluate_in_lanes(program: lanes.Program, constants: [F64], point: [F64]) -> List<F64>? {
    program.evaluate(constants, point)
  }

  fn evaluate_in_tiles(batch: Batch<F64>) -> List<F64>? { tiles.evaluate(batch) }

  fn opposite_if_negative(self) -> F64? {
    if self < 0.0 { -self } else { none }
  }

  // The two zeros are one number, though their bits differ.
  fn identity(self) -> u64 {
    if self == 0.0 { 0 } else { @bits() }
  }

  fn exact_total(numbers: [F64]) -> F64? {
    var sum = math.ExactSum.new()
    sum.add_all(numbers)
    total = sum.value()
    if numbers.all(number => number.is_nan()) { return total }

    // This leaves what was rounded off, or NaN if the total isn't finite.
    sum.add(-total)
    if sum.value() == 0.0 { total } else { none }
  }

  // Rounding a product, even to a subnormal, changes its odd part.
  fn exact_product(self, other: F64) -> F64? {
    product = self * other
    if not product.is_finite() { return none }
    if odd_part(product) == i128(odd_part(self)) * i128(odd_part(other)) { product } else { none }
  }

  fn to_big_integer(self) -> big.Integer? {
    if self == @floor() { big.Integer.from_float(self) } else { none }
  }

  fn from_big_integer(integer: big.Integer) -> F64? {
    nearest = try integer.to_float()
    if big.Integer.from_float(nearest) == integer { nearest } else { none }
  }

  fn common_factor(self, other: F64) -> F64 {
    (some(a), some(b)) = (in_units(self), in_units(other)) else return 1.0
    F64(a.gcd(b)) / F64(units_in_one)
  }

  fn exact_quotient(self, divisor: F64) -> F64? {
    quotient = self / divisor
    product = i128(try in_units(quotient)) * i128(try in_units(divisor))
    if product == i128(try in_units(self)) * units_in_one { quotient } else { none }
  }
}

pub F32 is Ring, Coefficient {
  spec fn number(self) -> Number { :single(self) }
  fn zero() -> F32 { 0.0 }
  fn one() -> F32 { 1.0 }
  fn plus(self, other: F32) -> F32 { self + other }
  fn minus(self, other: F32) -> F32 { self - other }
  fn times(self, other: F32) -> F32 { self * other }
  fn evaluate_in_tiles(batch: Batch<F32>) -> List<F32>? { tiles.evaluate(batch) }

  fn opposite_if_negative(self) -> F32? {
    if self < 0.0 { -self } else { none }
  }

  fn identity(self) -> u32 {
    if self == 0.0 { 0 } else { @bits() }
  }

  fn exact_total(numbers: [F32]) -> F32? {
    as_single(try F64.exact_total(numbers.map(number => F64(number))))
  }

  fn exact_product(self, other: F32) -> F32? { as_single(try F64(self).exact_product(F64(other))) }
  fn to_big_integer(self) -> big.Integer? { F64(self).to_big_integer() }
  fn from_big_integer(integer: big.Integer) -> F32? { as_single(try F64.from_big_integer(integer)) }

  // An exact factor has no more significant bits than the number does, so these lose nothing.
  fn common_factor(self, other: F32) -> F32 { F32(F64(self).common_factor(F64(other))) }
  fn exact_quotient(self, divisor: F32) -> F32? { F32(try F64(self).exact_quotient(F64(divisor))) }
}

fn as_single(number: F64) -> F32? {
  if is_same(F64(F32(number)), number) { F32(number) } else { none }
}

// A finite float is 0, or an odd number times a power of 2.
fn odd_part(number: F64) -> u64 {
  bits = number.abs().bits()
  significand = if bits < 1 << 52 { bits } else { bits % (1 << 52) + (1 << 52) }
  if significand == 0 { 0 } else { significand >> significand.trailing_zeros() }
}

// A float is only split into factors if it's a modest multiple of 1/256, such as 6 or 0.375. Every
// float has exact factors, but those of 0.1 are useless, and extreme ones could overflow.
const units_in_one = 256

fn in_units(number: F64) -> Int? {
  claim if result is some(units) { units > 0 }

  scaled = number * F64(units_in_one)
  units = try scaled.to_int(1, 1 << 40)
  if F64(units) == scaled { units } else { none }
}
