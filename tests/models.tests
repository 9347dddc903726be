// Slow and obvious versions of the rules, which share no code with the package.

import horner { Coefficient, Plan, Ring, Step, Term }
import /fixtures/arithmetic { converted }

// A user's own type: the integers modulo a prime. It gives only the members that it has to.
pub data Residue { value: Int }

const prime = 1_000_000_007

pub fn residue(number: Int) -> Residue { Residue { value: number.floor_mod(prime) } }

pub Residue is Ring, Coefficient {
  fn zero() -> Residue { residue(0) }
  fn one() -> Residue { residue(1) }
  fn plus(self, other: Residue) -> Residue { residue(@value + other.value) }
  fn minus(self, other: Residue) -> Residue { residue(@value - other.value) }
  fn times(self, other: Residue) -> Residue { residue(@value * other.value) }
  fn identity(self) -> Int { @value }
}

// A finite float is its significand times a power of 2, and 2 has an inverse.
pub fn exact_residue(number: F64) -> Residue {
  require number.is_finite()

  (exponent, fraction_bits) = (Int((number.bits() >> 52) % 2048), Int(number.bits() % (1 << 52)))
  significand = if exponent == 0 { fraction_bits } else { fraction_bits + (1 << 52) }
  power = max(exponent, 1) - 1075
  var value = residue(if number < 0.0 { -significand } else { significand })
  for _ in 0..power.abs() {
    value = value.times(residue(if power > 0 { 2 } else { (prime + 1) / 2 }))
  }

  value
}

pub fn value_at(terms: [Term<Int>], point: [Residue]) -> Residue {
  value_in(converted(terms, residue), point)
}

pub fn value_in<T: Ring>(terms: [Term<T>], point: [T]) -> T {
  var total = T.zero()
  for term in terms {
    var product = term.coefficient
    for variable, exponent in term.exponents {
      for bit in 0..32 {
        if (exponent >> bit) & 1 == 0 { continue }
        var square = point[variable]
        for _ in 0..bit { square = square.times(square) }
        product = product.times(square)
      }
    }

    total = total.plus(product)
  }

  total
}

// The total coefficient of each monomial, in a type that can't overflow here.
pub fn coefficients_of(terms: [Term<Int>]) -> Map<List<u32>, i128> {
  var totals = Map<List<u32>, i128>()
  for term in terms {
    totals.get_or_insert(term.exponents, 0) += i128(term.coefficient)
  }

  totals.retain((_, total) => total != 0)
  totals
}

// Each factor of a term after its first takes a multiplication.
pub fn one_by_one_cost(term: Term<Int>) -> Int {
  if term.coefficient == 0 { return 0 }

  var factors = if term.coefficient is 1 | -1 { 0 } else { 1 }
  for exponent in term.exponents {
    if exponent > 0 { factors += exponent.bit_width() + exponent.count_ones() - 1 }
  }

  max(factors - 1, 0)
}

// Takes a plan's steps one by one.
pub fn stepwise<T: Ring>(plan: Plan<T>, point: [T]) -> List<T> {
  var values = List<T>()
  for step in plan.steps {
    values.push(match step {
      :variable(index) => point[index]
      :constant(index) => plan.constants[index]
      :add(a, b) => values[a].plus(values[b])
      :subtract(a, b) => values[a].minus(values[b])
      :multiply(a, b) => values[a].times(values[b])
      :negate(a) => T.zero().minus(values[a])
    })
  }

  plan.outputs.map(slot => values[slot])
}

fn operands(step: Step) -> List<Int> {
  match step {
    :variable(_) | :constant(_) => []
    :add(a, b) | :subtract(a, b) | :multiply(a, b) => [a, b]
    :negate(a) => [a]
  }
}

// Whether each step uses only earlier ones, is needed, and is there just once.
pub fn is_tidy(plan: Plan<Int>) -> Bool {
  var used = Set<Int>()
  for slot in plan.outputs { used.add(slot) }
  for slot, step in plan.steps {
    if operands(step).any(operand => operand >= slot) { return false }
    used.extend(operands(step))
  }

  used.size == plan.steps.size and Set.of(plan.steps).size == plan.steps.size
}

// The same numbers, as a type that tells the planner that every division is exact.
pub data Fraction { residue: Residue }

pub fn fraction(number: Int) -> Fraction { Fraction { residue: residue(number) } }

pub Fraction is Ring, Coefficient {
  fn zero() -> Fraction { fraction(0) }
  fn one() -> Fraction { fraction(1) }
  fn plus(self, other: Fraction) -> Fraction { Fraction { residue: @residue.plus(other.residue) } }

  fn minus(self, other: Fraction) -> Fraction {
    Fraction { residue: @residue.minus(other.residue) }
  }

  fn times(self, other: Fraction) -> Fraction {
    Fraction { residue: @residue.times(other.residue) }
  }

  fn identity(self) -> Int { @residue.value }
  fn common_factor(self, _other: Fraction) -> Fraction { self }

  // By Fermat's little theorem, the inverse of x is x^(prime - 2).
  fn exact_quotient(self, divisor: Fraction) -> Fraction? {
    var quotient = self, square = divisor
    for bit in 0..30 {
      if ((prime - 2) >> bit) & 1 == 1 { quotient = quotient.times(square) }
      square = square.times(square)
    }

    quotient
  }
}

// The README's type. In it, (x + y)⁷ is x⁷ + y⁷.
pub data Mod7 { value: Int }

pub fn mod7(number: Int) -> Mod7 { Mod7 { value: number.floor_mod(7) } }

pub Mod7 is Ring, Coefficient {
  fn zero() -> Mod7 { mod7(0) }
  fn one() -> Mod7 { mod7(1) }
  fn plus(self, other: Mod7) -> Mod7 { mod7(@value + other.value) }
  fn minus(self, other: Mod7) -> Mod7 { mod7(@value - other.value) }
  fn times(self, other: Mod7) -> Mod7 { mod7(@value * other.value) }
  fn identity(self) -> Int { @value }
}
