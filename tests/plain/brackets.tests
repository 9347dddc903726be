// Finds sums that can be pulled out of a larger sum, as a + b can from ax + ay + bx + by + z.
//
// If a bracket has the terms a and b, then the sum has several pairs of terms in the ratio a : b,
// such as ax : bx and ay : by. So the commonest ratios each give a first guess, a + b. Dividing by
// that gives the other bracket, and dividing by the other gives all of the first.
//
// Each term of a product has to be a term of the sum, so x² - y² isn't seen as (x + y)(x - y).

import /core/coefficient { Coefficient }
import ./monomial
import ./numbers { Numbers, Scalar }
import ./sums { Addend, Sum }

// How many of the commonest ratios are followed up.
const guess_count = 6

// In a large sum, each term is only paired with those near it, so as to stay within about this many
// pairs. Terms are sorted, so the terms of a product tend to be near some of their fellows.
const pair_budget = 40_000
const min_neighbors = 8

// The sum is divisor * quotient + remainder. The divisor and the quotient each have several
// addends, and the divisor's have nothing in common.
pub data Division { divisor: Sum, quotient: Sum, remainder: Sum }

// A sum, with an index of its monomials' hashes. If several addends share a hash, as like terms
// that couldn't be added do, only the first is listed, and the others stay out of any bracket.
type Dividend { addends: [Addend], hashes: List<u64>, positions: Map<u64, Size> }

data Ratio<Identity> { monomials: u64, magnitudes: (Identity, Identity), signs_differ: Bool }
data Pairs { count: Int, first: Size, second: Size }

pub fn find<T: Coefficient>(sum: [Addend], edit pool: Numbers<T>) -> List<Division> {
  var found = List<Division>(), tried = Set<u64>()
  if sum.size < 4 { return found }

  dividend = Dividend(sum)
  for pairs in dividend.repeated_ratios(pool).first_items(guess_count) {
    var guess: Sum = [sum[pairs.first], sum[pairs.second]]

    // The third pass is for the first bracket again, since only the quotient keeps a common factor.
    for _ in 0..3 {
      if in_lowest_terms(guess, edit pool) is some(lowest) { guess = lowest }
      _ = sums.pull_common_factor(edit guess)
      if not tried.add(sums.hash(guess)) { break }
      division = dividend.divide(guess, edit pool) else break
      guess = copy division.quotient
      found.push(division)
    }
  }

  found
}

// Divides a sum by its coefficients' common factor, or returns none if that can't be done exactly.
// A coefficient of 1 is free, so a sum that has one is best left as it is.
fn in_lowest_terms<T: Coefficient>(sum: [Addend], edit pool: Numbers<T>) -> Sum? {
  if sum.any(addend => addend.scalar.magnitude == numbers.one) { return none }

  var magnitude = sum[0].scalar.magnitude, lowest = Sum()
  for addend in sum[1..] {
    magnitude = pool.common_factor(magnitude, addend.scalar.magnitude)
  }

  for addend in sum {
    scalar = try pool.quotient(addend.scalar, Scalar { is_negative: false, magnitude })
    lowest.push(Addend { scalar, powers: addend.powers })
  }

  lowest
}

fn Dividend.new(addends: [Addend]) -> Dividend {
  hashes = addends.map(addend => monomial.hash(addend.powers))
  var positions = Map<u64, Size>()
  for position, hash in hashes { _ = positions.get_or_insert(hash, position) }
  Dividend { addends, hashes, positions }
}

// Returns the ratios that several pairs are in, commonest first, each with one such pair.
fn Dividend.repeated_ratios<T: Coefficient>(self, pool: Numbers<T>) -> List<Pairs> {
  listed = @positions.values()
  neighbors = max(pair_budget / listed.size, min_neighbors)
  var ratios = Map<Ratio<T.Identity>, Pairs>()
  for at, first in listed {
    for second in listed[at + 1..].first_items(neighbors) {
      (a, b) = (@addends[first].scalar, @addends[second].scalar)
      ratio = Ratio {
        monomials: @hashes[second] -% @hashes[first],
        magnitudes: pool.ratio(a.magnitude, b.magnitude),
        signs_differ: a.is_negative != b.is_negative,
      }

      ratios.get_or_insert(ratio, Pairs { count: 0, first, second }).count += 1
    }
  }

  ratios.retain((_, pairs) => pairs.count > 1)
  ratios.values().sorted_by(pairs => -pairs.count)
}

// Returns none unless the divisor goes in at least twice. No addend is used more than once.
fn Dividend.divide<T: Coefficient>(self, divisor: Sum, edit pool: Numbers<T>) -> Division? {
  offsets = divisor.map(addend => monomial.hash(addend.powers) -% monomial.hash(divisor[0].powers))
  var is_used = List.filled(@addends.size, false), quotient = Sum(), multiples = List<Size>()
  for hash, _ in @positions {
    multiples.clear()
    for offset in offsets {
      position = @positions.get(hash +% offset) else break
      if is_used[position] { break }
      multiples.push(position)
    }

    if multiples.size < divisor.size { continue }
    quotient.push(@common_quotient(multiples, divisor, edit pool) else continue)
    for position in multiples { is_used[position] = true }
  }

  if quotient.size < 2 { return none }

  var remainder = Sum()
  for position, addend in @addends {
    if not is_used[position] { remainder.push(addend) }
  }

  Division { divisor, quotient, remainder }
}

// Returns what the divisor has to be multiplied by to give exactly the addends at these positions.
// The hashes only suggested them, so this is what decides.
fn Dividend.common_quotient<T: Coefficient>(
  self,
  multiples: [Size],
  divisor: [Addend],
  edit pool: Numbers<T>,
) -> Addend? {
  factor = try quotient_of(@addends[multiples[0]], divisor[0], edit pool)
  for at in 1..divisor.size {
    if quotient_of(@addends[multiples[at]], divisor[at], edit pool) != factor { return none }
  }

  factor
}

fn quotient_of<T: Coefficient>(addend: Addend, divisor: Addend, edit pool: Numbers<T>) -> Addend? {
  if not monomial.is_divisible(addend.powers, divisor.powers) { return none }

  scalar = try pool.quotient(addend.scalar, divisor.scalar)
  var powers = copy addend.powers
  monomial.divide(edit powers, divisor.powers)
  Addend { scalar, powers }
}
