// Products of powers, such as x²z. They're sparse, since most terms use few of the variables.

import ./claims/algebra { Point }

pub data Power { variable: u32, exponent: u32 }

Power is Ordered

// The variables ascend, and each exponent is positive. The empty list is 1.
pub type Monomial = List<Power>

pub fn from_exponents(exponents: [u32]) -> Monomial {
  claim every point: Point { point.powers(result) == point.monomial(exponents) }

  var powers = Monomial()
  for variable, exponent in exponents {
    if exponent > 0 { powers.push(Power { variable: u32(variable), exponent }) }
  }

  powers
}

pub fn exponent_of(powers: [Power], variable: u32) -> u32 {
  found = powers.get(powers.partition_point(power => power.variable < variable)) else return 0
  if found.variable == variable { found.exponent } else { 0 }
}

pub fn divides(divisor: [Power], powers: [Power]) -> Bool {
  divisor.all(power => exponent_of(powers, power.variable) >= power.exponent)
}

pub fn common_factor(a: [Power], b: [Power]) -> Monomial {
  a
    .map(power => Power { ..power, exponent: min(power.exponent, exponent_of(b, power.variable)) })
    .into_filtered(power => power.exponent > 0)
}

// Says how far a monomial goes in the direction of another, by the dot product of their exponents.
// A product's height is the sum of its factors' heights, so long division can work down by it.
pub fn height(powers: [Power], direction: [Power]) -> i128 {
  direction.sum(power => i128(power.exponent) * i128(exponent_of(powers, power.variable)))
}

pub fn product(a: [Power], b: [Power]) -> Monomial {
  claim every point: Point { point.powers(result) == point.powers(a) * point.powers(b) }

  var powers = Monomial(), from_a = 0, from_b = 0
  while from_a < a.size or from_b < b.size {
    invariant 0 <= from_a <= a.size and 0 <= from_b <= b.size
    invariant every point: Point {
      point.powers(powers) == point.powers(a[..from_a]) * point.powers(b[..from_b])
    }

    decreases a.size - from_a + b.size - from_b

    spec (before, a_done, b_done) = (powers, from_a, from_b)
    var next = if from_b == b.size or from_a < a.size and a[from_a].variable <= b[from_b].variable {
      from_a += 1
      a[from_a - 1]
    } else {
      Power { variable: b[from_b].variable, exponent: 0 }
    }

    spec exponent = next.exponent
    if from_b < b.size and b[from_b].variable == next.variable {
      next.exponent += b[from_b].exponent
      from_b += 1
    }

    powers.push(next)
    prove every point: Point {
      point.powers(powers) == point.powers(a[..from_a]) * point.powers(b[..from_b])
    } by {
      point.powers_grow(before, next)
      point.powers_add(next.variable, exponent, next.exponent - exponent)
      if from_a > a_done { point.powers_up_to(a, a_done) }
      if from_b > b_done { point.powers_up_to(b, b_done) }
    }
  }

  powers
}

// The divisor has to divide `powers`.
pub fn quotient(powers: [Power], divisor: [Power]) -> Monomial {
  var left = copy powers, next = 0
  for edit power in left {
    if next < divisor.size and divisor[next].variable == power.variable {
      power.exponent -= divisor[next].exponent
      next += 1
    }
  }

  left.into_filtered(power => power.exponent > 0)
}
