// Products of powers, such as x²z. They're sparse, since most terms use few of the variables.

pub data Power { variable: Size, exponent: Int }

// The variables ascend, and each exponent is positive. The empty list is 1.
pub type Monomial = List<Power>

pub fn from_exponents(exponents: [u32]) -> Monomial {
  var powers = Monomial()
  for variable, exponent in exponents {
    if exponent > 0 { powers.push(Power { variable, exponent }) }
  }

  powers
}

pub fn to_exponents(powers: [Power], variable_count: Size) -> List<u32> {
  var exponents = List.filled(variable_count, u32(0))
  for power in powers { exponents[power.variable] = u32(power.exponent) }
  exponents
}

pub fn product(a: [Power], b: [Power]) -> Monomial {
  var powers = Monomial(), next = 0
  for power in a {
    while next < b.size and b[next].variable < power.variable {
      powers.push(b[next])
      next += 1
    }

    powers.push(power)
    if next < b.size and b[next].variable == power.variable {
      powers[powers.size - 1].exponent += b[next].exponent
      next += 1
    }
  }

  powers.extend(b[next..])
  powers
}
