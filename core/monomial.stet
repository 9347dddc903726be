// Products of powers, such as x²z. They're sparse, since most terms use few of the variables.

import ./claims/algebra { Point }
import ./planner/digits { Digits }
import ./planner/span { Span }

pub data Power { variable: u32, exponent: u32 }

Power is Ordered

// The variables ascend, and each exponent is positive. The empty list is 1.
pub type Monomial = List<Power>

pub fn to_exponents(powers: [Power], variable_count: Size) -> List<u32> {
  var exponents = List.filled(variable_count, u32(0))
  for power in powers { exponents[power.variable] = power.exponent }
  exponents
}

pub fn from_exponents(exponents: [u32]) -> Monomial {
  claim every point: Point { point.powers(result) == point.monomial(exponents) }

  var powers = Monomial()
  for variable, exponent in exponents {
    if exponent > 0 { powers.push(Power { variable: u32(variable), exponent }) }
  }

  powers
}

pub fn exponent_of(powers: [Power], variable: u32) -> u32 {
  found = powers.get(powers.partition_point(power => power.variable < variable)) else return 0
  if found.variable == variable { found.exponent } else { 0 }
}

pub fn divides(divisor: [Power], powers: [Power]) -> Bool {
  divisor.all(power => exponent_of(powers, power.variable) >= power.exponent)
}

pub fn common_factor(a: [Power], b: [Power]) -> Monomial {
  a
    .map(power => Power { ..power, exponent: min(power.exponent, exponent_of(b, power.variable)) })
    .into_filtered(power => power.exponent > 0)
}

// Says how far a monomial goes in the direction of another, by the dot product of their exponents.
// A product's height is the sum of its factors' heights, so long division can work down by it.
pub fn height(powers: [Power], direction: [Power]) -> i128 {
  direction.sum(power => i128(power.exponent) * i128(exponent_of(powers, power.variable)))
}

pub fn product(a: [Power], b: [Power]) -> Monomial {
  claim every point: Point { point.powers(result) == point.powers(a) * point.powers(b) }

  var powers = Monomial(), from_a = 0, from_b = 0
  while from_a < a.size or from_b < b.size {
    invariant 0 <= from_a <= a.size and 0 <= from_b <= b.size
    invariant every point: Point {
      point.powers(powers) == point.powers(a[..from_a]) * point.powers(b[..from_b])
    }

    decreases a.size - from_a + b.size - from_b

    spec (before, a_done, b_done) = (powers, from_a, from_b)
    var next = if from_b == b.size or from_a < a.size and a[from_a].variable <= b[from_b].variable {
      from_a += 1
      a[from_a - 1]
    } else {
      Power { variable: b[from_b].variable, exponent: 0 }
    }

    spec exponent = next.exponent
    if from_b < b.size and b[from_b].variable == next.variable {
      next.exponent += b[from_b].exponent
      from_b += 1
    }

    powers.push(next)
    prove every point: Point {
      point.powers(powers) == point.powers(a[..from_a]) * point.powers(b[..from_b])
    } by {
      point.powers_grow(before, next)
      point.powers_add(next.variable, exponent, next.exponent - exponent)
      if from_a > a_done { point.powers_up_to(a, a_done) }
      if from_b > b_done { point.powers_up_to(b, b_done) }
    }
  }

  powers
}

// The divisor has to divide `powers`.
pub fn quotient(powers: [Power], divisor: [Power]) -> Monomial {
  var left = copy powers, next = 0
  for edit power in left {
    if next < divisor.size and divisor[next].variable == power.variable {
      power.exponent -= divisor[next].exponent
      next += 1
    }
  }

  left.into_filtered(power => power.exponent > 0)
}

// The monomials of all the terms that are being planned, which the planner refers to by number.
pub type Table {
  pub readonly variable_count: Size = 0,  // This goes up to the last one that any term has.
  rows: List<Row> = [],
  powers: List<Power> = [],
  digits: List<Digits> = [],  // It has only those that fit.
}

// A row has an exponent for every variable, which is the quickest to read, or for none.
data Row { exponents: [u32], powers: Span, hash: u64 }

pub type TermId = u32

pub fn Table.new() -> Table { Table {} }

// The table borrows the exponents, so that `exponent` needn't search for one.
pub fn Table.add(edit self, exponents: [u32]) -> TermId {
  from exponents

  start = @powers.size
  for variable, exponent in exponents {
    if exponent > 0 { @powers.push(Power { variable: u32(variable), exponent }) }
  }

  @add_row(exponents, start)
}

// This takes no room for the variables that the term doesn't have.
pub fn Table.add_sparse(edit self, powers: [Power]) -> TermId {
  start = @powers.size
  @powers.extend(powers)
  @add_row([], start)
}

// The row's powers are those from `start` on.
fn Table.add_row(edit self, exponents: [u32], start: Size) -> TermId {
  from exponents

  if @powers[start..].last() is some(last) {
    @variable_count = max(@variable_count, Int(last.variable) + 1)
  }

  if Digits.of(@powers[start..]) is some(packed) { @digits.push(packed) }
  @rows.push(Row { exponents, powers: Span(start, @powers.size), hash: hash(@powers[start..]) })
  u32(@rows.size - 1)
}

pub fn Table.powers_of(self, term: TermId) -> [Power] { @rows[term].powers.of(@powers) }

pub fn Table.exponent(self, term: TermId, variable: u32) -> u32 {
  @rows[term].exponents.get(variable) else exponent_of(@powers_of(term), variable)
}

pub fn Table.hash_of(self, term: TermId) -> u64 { @rows[term].hash }

pub fn Table.fits_in_digits(self) -> Bool { @digits.size == @rows.size }

// This is only for a table that `fits_in_digits`.
pub fn Table.digits_of(self, term: TermId) -> Digits { @digits[term] }

pub fn Table.is_divisible(self, term: TermId, divisor: [Power]) -> Bool {
  divisor.all(power => @exponent(term, power.variable) >= power.exponent)
}

// Whether a / b is c / d.
pub fn Table.are_in_proportion(self, a: TermId, b: TermId, c: TermId, d: TermId) -> Bool {
  [a, b, c, d].all(term => @powers_of(term).all(Power { variable, .. } => {
    Int(@exponent(a, variable)) - @exponent(b, variable)
      == Int(@exponent(c, variable)) - @exponent(d, variable)
  }))
}

// A hash that's only used to guide the search, so a collision can't make a plan wrong. A product's
// hash is the sum of its factors' hashes.
pub fn hash(powers: [Power]) -> u64 {
  var total: u64 = 0
  for power in powers { total = total +% power.hash() }
  total
}

pub fn Power.hash(self) -> u64 { u64(@exponent) *% scramble(u64(@variable) + 1) }

// This is the SplitMix64 finalizer.
pub fn scramble(seed: u64) -> u64 {
  var bits = seed *% 0x9e37_79b9_7f4a_7c15
  bits = (bits ^ (bits >> 30)) *% 0xbf58_476d_1ce4_e5b9
  bits = (bits ^ (bits >> 27)) *% 0x94d0_49bb_1331_11eb
  bits ^ (bits >> 31)
}
