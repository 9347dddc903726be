// The monomials of all the terms that are being planned, which the planner refers to by number.

import ../monomial { Power }
import ./digits { Digits }
import ./hashes
import ./span { Span }

pub type Table {
  pub readonly variable_count: Size = 0,  // This goes up to the last one that any term has.
  rows: List<Row> = [],
  powers: List<Power> = [],
  digits: List<Digits> = [],  // It has only those that fit.
}

// A row has an exponent for every variable, which is the quickest to read, or for none.
data Row { exponents: [u32], powers: Span, hash: u64 }

pub type TermId = u32

pub fn Table.new() -> Table { Table {} }

// The table borrows the exponents, so that `exponent` needn't search for one.
pub fn Table.add(edit self, exponents: [u32]) -> TermId {
  from exponents

  start = @powers.size
  for variable, exponent in exponents {
    if exponent > 0 { @powers.push(Power { variable: u32(variable), exponent }) }
  }

  @add_row(exponents, start)
}

// This takes no room for the variables that the term doesn't have.
pub fn Table.add_sparse(edit self, powers: [Power]) -> TermId {
  start = @powers.size
  @powers.extend(powers)
  @add_row([], start)
}

// The row's powers are those from `start` on.
fn Table.add_row(edit self, exponents: [u32], start: Size) -> TermId {
  from exponents

  if @powers[start..].last() is some(last) {
    @variable_count = max(@variable_count, Int(last.variable) + 1)
  }

  if Digits.of(@powers[start..]) is some(packed) { @digits.push(packed) }
  @rows.push(Row {
    exponents,
    powers: Span(start, @powers.size),
    hash: hashes.of_monomial(@powers[start..]),
  })

  u32(@rows.size - 1)
}

pub fn Table.powers_of(self, term: TermId) -> [Power] { @rows[term].powers.of(@powers) }

pub fn Table.exponent(self, term: TermId, variable: u32) -> u32 {
  @rows[term].exponents.get(variable) else monomial.exponent_of(@powers_of(term), variable)
}

pub fn Table.hash_of(self, term: TermId) -> u64 { @rows[term].hash }

pub fn Table.fits_in_digits(self) -> Bool { @digits.size == @rows.size }

// This is only for a table that `fits_in_digits`.
pub fn Table.digits_of(self, term: TermId) -> Digits { @digits[term] }

pub fn Table.is_divisible(self, term: TermId, divisor: [Power]) -> Bool {
  divisor.all(power => @exponent(term, power.variable) >= power.exponent)
}

// Whether a / b is c / d.
pub fn Table.are_in_proportion(self, a: TermId, b: TermId, c: TermId, d: TermId) -> Bool {
  [a, b, c, d].all(term => @powers_of(term).all(Power { variable, .. } => {
    Int(@exponent(a, variable)) - @exponent(b, variable)
      == Int(@exponent(c, variable)) - @exponent(d, variable)
  }))
}
