// Products of powers, such as x²z. They're sparse, since most terms use few of the variables.

pub data Power { variable: Size, exponent: Int }

// The variables ascend, and each exponent is positive. The empty list is 1.
pub type Monomial = List<Power>

pub fn from_exponents(exponents: [u32]) -> Monomial {
  var powers = Monomial()
  for variable, exponent in exponents {
    if exponent > 0 { powers.push(Power { variable, exponent }) }
  }

  powers
}

pub fn to_exponents(powers: [Power], variable_count: Size) -> List<u32> {
  var exponents = List.filled(variable_count, u32(0))
  for power in powers { exponents[power.variable] = u32(power.exponent) }
  exponents
}

pub fn product(a: [Power], b: [Power]) -> Monomial {
  var powers = Monomial(), next = 0
  for power in a {
    while next < b.size and b[next].variable < power.variable {
      powers.push(b[next])
      next += 1
    }

    powers.push(power)
    if next < b.size and b[next].variable == power.variable {
      powers[powers.size - 1].exponent += b[next].exponent
      next += 1
    }
  }

  powers.extend(b[next..])
  powers
}

pub fn has_variable(powers: [Power], variable: Size) -> Bool {
  powers.any(power => power.variable == variable)
}

// Reads a monomial's exponents for ascending variables, in one pass.
type Reader { rest: [Power] }

fn Reader.exponent_of(edit self, variable: Size) -> Int {
  while @rest.first() is some(power) and power.variable <= variable {
    @rest = @rest[1..]
    if power.variable == variable { return power.exponent }
  }

  0
}

// Reduces `powers` to the greatest monomial that divides both.
pub fn keep_common(edit powers: Monomial, other: [Power]) {
  var reader = Reader { rest: other }
  for edit power in powers {
    power.exponent = min(power.exponent, reader.exponent_of(power.variable))
  }

  powers.retain(power => power.exponent > 0)
}

pub fn is_divisible(powers: [Power], divisor: [Power]) -> Bool {
  var reader = Reader { rest: powers }
  divisor.all(power => reader.exponent_of(power.variable) >= power.exponent)
}

// The divisor has to divide `powers`.
pub fn divide(edit powers: Monomial, divisor: [Power]) {
  var reader = Reader { rest: divisor }
  for edit power in powers { power.exponent -= reader.exponent_of(power.variable) }
  powers.retain(power => power.exponent > 0)
}

// A hash that's only used to guide the search, so a collision can't make a plan wrong. A product's
// hash is the sum of its factors' hashes.
pub fn hash(powers: [Power]) -> u64 {
  var total: u64 = 0
  for power in powers {
    total = total +% u64(power.exponent) *% scramble(u64(power.variable) + 1)
  }

  total
}

// This is the SplitMix64 finalizer.
pub fn scramble(seed: u64) -> u64 {
  var bits = seed *% 0x9e37_79b9_7f4a_7c15
  bits = (bits ^ (bits >> 30)) *% 0xbf58_476d_1ce4_e5b9
  bits = (bits ^ (bits >> 27)) *% 0x94d0_49bb_1331_11eb
  bits ^ (bits >> 31)
}
