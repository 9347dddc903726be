// Slow and obvious versions of the rules, which share no code with the package.

import big
import horner { Coefficient, Plan, Ring, Step, Term }
import /fixtures/arithmetic { converted }

// A user's own type: the integers modulo some number. It gives only the members that it has to.
pub data Modulo<modulus> { value: Int }

pub fn modulo<modulus>(number: Int) -> Modulo<modulus> {
  Modulo { value: number.floor_mod(modulus) }
}

pub Modulo<modulus> is Ring, Coefficient {
  fn zero() -> Modulo<modulus> { modulo(0) }
  fn one() -> Modulo<modulus> { modulo(1) }
  fn plus(self, other: Modulo<modulus>) -> Modulo<modulus> { modulo(@value + other.value) }
  fn minus(self, other: Modulo<modulus>) -> Modulo<modulus> { modulo(@value - other.value) }
  fn times(self, other: Modulo<modulus>) -> Modulo<modulus> { modulo(@value * other.value) }
  fn identity(self) -> Int { @value }
}

// The README's type. In it, (x + y)⁷ is x⁷ + y⁷.
pub type Mod7 = Modulo<7>

pub fn mod7(number: Int) -> Mod7 { modulo(number) }

// This prime is so large that different polynomials almost never agree at a drawn point.
const prime = 1_000_000_007

pub type Residue = Modulo<prime>

pub fn residue(number: Int) -> Residue { modulo(number) }

// Returns a whole number, and the power of 2 that it's multiplied by to make the float.
fn float_parts(number: F64) -> (Int, Int) {
  require number.is_finite()

  (exponent, fraction_bits) = (Int((number.bits() >> 52) % 2048), Int(number.bits() % (1 << 52)))
  significand = if exponent == 0 { fraction_bits } else { fraction_bits + (1 << 52) }
  (if number < 0.0 { -significand } else { significand }, max(exponent, 1) - 1075)
}

// Every finite float is a whole multiple of 2⁻¹⁰⁷⁴.
pub fn in_least_units(number: F64) -> big.Integer {
  (significand, power) = float_parts(number)
  big.Integer.from_int(significand).shl(power + 1074)
}

// A finite float has an exact residue, since 2 has an inverse.
pub fn exact_residue(number: F64) -> Residue {
  (significand, power) = float_parts(number)
  var value = residue(significand)
  for _ in 0..power.abs() {
    value = value.times(residue(if power > 0 { 2 } else { (prime + 1) / 2 }))
  }

  value
}

pub fn value_at(terms: [Term<Int>], point: [Residue]) -> Residue {
  value_in(converted(terms, residue), point)
}

pub fn value_in<T: Ring>(terms: [Term<T>], point: [T]) -> T {
  var total = T.zero()
  for term in terms {
    var product = term.coefficient
    for variable, exponent in term.exponents {
      for bit in 0..32 {
        if (exponent >> bit) & 1 == 0 { continue }
        var square = point[variable]
        for _ in 0..bit { square = square.times(square) }
        product = product.times(square)
      }
    }

    total = total.plus(product)
  }

  total
}

// The total coefficient of each monomial, in a type that can't overflow here.
pub fn coefficients_of(terms: [Term<Int>]) -> Map<List<u32>, i128> {
  var totals = Map<List<u32>, i128>()
  for term in terms {
    totals.get_or_insert(term.exponents, 0) += i128(term.coefficient)
  }

  totals.retain((_, total) => total != 0)
  totals
}

// Each factor of a term after its first takes a multiplication.
pub fn one_by_one_cost(term: Term<Int>) -> Int {
  if term.coefficient == 0 { return 0 }

  var factors = if term.coefficient is 1 | -1 { 0 } else { 1 }
  for exponent in term.exponents {
    if exponent > 0 { factors += exponent.bit_width() + exponent.count_ones() - 1 }
  }

  max(factors - 1, 0)
}

// Takes a plan's steps one by one.
pub fn stepwise<T: Ring>(plan: Plan<T>, point: [T]) -> List<T> {
  var values = List<T>()
  for step in plan.steps {
    values.push(match step {
      :variable(index) => point[index]
      :constant(index) => plan.constants[index]
      :add(a, b) => values[a].plus(values[b])
      :subtract(a, b) => values[a].minus(values[b])
      :multiply(a, b) => values[a].times(values[b])
      :negate(a) => T.zero().minus(values[a])
    })
  }

  plan.outputs.map(slot => values[slot])
}

fn operands(step: Step) -> List<Int> {
  match step {
    :variable(_) | :constant(_) => []
    :add(a, b) | :subtract(a, b) | :multiply(a, b) => [a, b]
    :negate(a) => [a]
  }
}

// Whether each step uses only earlier ones, is needed, and is there just once.
pub fn is_tidy(plan: Plan<Int>) -> Bool {
  var used = Set<Int>()
  for slot in plan.outputs { used.add(slot) }
  for slot, step in plan.steps {
    if operands(step).any(operand => operand >= slot) { return false }
    used.extend(operands(step))
  }

  used.size == plan.steps.size and Set.of(plan.steps).size == plan.steps.size
}

// The same numbers as Modulo, in a type that tells the planner how to divide them.
pub data Divisible<modulus> { number: Modulo<modulus> }

pub fn divisible<modulus>(number: Int) -> Divisible<modulus> {
  Divisible { number: modulo(number) }
}

pub Divisible<modulus> is Ring, Coefficient {
  fn zero() -> Self { divisible(0) }
  fn one() -> Self { divisible(1) }
  fn plus(self, other: Self) -> Self { Divisible { number: @number.plus(other.number) } }
  fn minus(self, other: Self) -> Self { Divisible { number: @number.minus(other.number) } }
  fn times(self, other: Self) -> Self { Divisible { number: @number.times(other.number) } }
  fn identity(self) -> Int { @number.identity() }

  fn common_factor(self, other: Self) -> Self {
    if modulus == prime { self } else { divisible(@number.value.gcd(other.number.value)) }
  }

  fn exact_quotient(self, divisor: Self) -> Self? {
    // With a small modulus there may be several, and this is the largest.
    if modulus != prime {
      return List.filled_by(modulus, divisible<modulus>)
        .last_where(each => each.times(divisor) == self)
    }

    // By Fermat's little theorem, the inverse of x is x^(prime - 2).
    var quotient = self, square = divisor
    for bit in 0..30 {
      if ((prime - 2) >> bit) & 1 == 1 { quotient = quotient.times(square) }
      square = square.times(square)
    }

    quotient
  }
}

// Modulo the prime, every division is exact, as it is with fractions.
pub fn fraction(number: Int) -> Divisible<prime> { divisible(number) }
