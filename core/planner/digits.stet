// Monomials in up to 32 variables, with exponents below 16, as most formulas have. There's a word
// for each binary digit of the exponents, with a bit for each variable, so all are handled at once.

import ../monomial { Power }

pub const max_variables = 32
const digit_count = 4
pub const max_exponent = (1 << digit_count) - 1

// This has a bit for each variable.
pub type Variables = u32

pub data Digits { words: [Variables; digit_count] = [0; digit_count] }

// Returns none if the monomial doesn't fit.
pub fn Digits.of(powers: [Power]) -> Digits? {
  var words = [u32(0); digit_count]
  for Power { variable, exponent } in powers {
    if variable >= max_variables or exponent > max_exponent { return none }
    for digit in 0..digit_count { words[digit] |= ((exponent >> digit) & 1) << variable }
  }

  Digits { words }
}

pub inline fn Digits.variables(self) -> Variables { @words[0] | @raised_variables() }

// These are the ones whose exponent is more than 1.
pub inline fn Digits.raised_variables(self) -> Variables { @words[1] | @words[2] | @words[3] }

pub inline fn Digits.exponent(self, variable: Int) -> u32 {
  require 0 <= variable < max_variables

  var exponent: u32 = 0
  for digit in 0..digit_count { exponent |= ((@words[digit] >> variable) & 1) << digit }
  exponent
}

// The product has to fit.
pub inline fn Digits.multiply(edit self, variables: Variables) {
  var carry = variables
  for digit in 0..digit_count {
    (@words[digit], carry) = (@words[digit] ^ carry, @words[digit] & carry)
  }
}

// The divisor has to go into it.
pub inline fn Digits.divide(edit self, divisor: Digits) {
  var borrow: Variables = 0
  for digit in 0..digit_count {
    (a, b) = (@words[digit], divisor.words[digit])
    (@words[digit], borrow) = (a ^ b ^ borrow, (~a & (b | borrow)) | (b & borrow))
  }
}

pub inline fn each_variable(variables: Variables, visit: fn(Int)) {
  var rest = variables
  while rest != 0 {
    visit(rest.trailing_zeros())
    rest &= rest - 1
  }
}
