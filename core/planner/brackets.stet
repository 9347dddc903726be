// Finds sums that can be pulled out of a larger sum, as a + b can from ax + ay + bx + by + z.
//
// If a bracket has the terms a and b, then the sum has several pairs of terms in the ratio a : b,
// such as ax : bx and ay : by. So the commonest ratios each give a first guess, a + b. Dividing by
// that gives the other bracket, and dividing by the other gives all of the first.
//
// Each term of a product has to be a term of the sum, so x² - y² isn't seen as (x + y)(x - y).

import ../coefficient { Coefficient }
import ../monomial { Power }
import ./numbers { NumberId, Numbers, Scalar }
import ./table { Table }
import ./workspace { Addend, Sum, Workspace }

// How many of the commonest ratios are followed up.
const guess_count = 6

// In a large sum, each term is only paired with those near it, so as to stay within about this many
// pairs. Terms are sorted, so the terms of a product tend to be near some of their fellows.
const pair_budget = 40_000
const min_neighbors = 8

// The sum is divisor * quotient, plus its addends that aren't used. The divisor and the quotient
// each have several addends, and the divisor's have nothing in common.
pub data BracketPair { divisor: Sum, quotient: Sum, is_used: List<Bool> }

// A sum, with an index of its monomials' hashes. If several addends share a hash, as like terms
// that couldn't be added do, only the first is listed, and the others stay out of any bracket.
type Dividend { addends: List<Addend>, divisor: List<Power>, positions: Map<u64, u32> }

data Pairs { count: u32, first: u32, second: u32 }

// `magnitudes` says how many of the addends have each magnitude.
pub fn find<T: Coefficient>(
  edit work: Workspace,
  sum: Sum,
  magnitudes: Map<NumberId, Int>,
  edit pool: Numbers<T>,
) -> List<BracketPair> {
  var found = List<BracketPair>(), tried = List<u64>()
  if sum.size() < 4 { return found }

  // Numbers that are all different and have no factors, as measurements are, are never in the same
  // ratio twice.
  if magnitudes.size == sum.size() and not magnitudes.any((id, _) => pool.has_factors(id)) {
    return found
  }

  dividend = Dividend(work, sum)
  for pairs in dividend.commonest_ratios(magnitudes, edit pool) {
    var guess: List<Addend> = [dividend.addends[pairs.first], dividend.addends[pairs.second]]

    // The third pass is for the first bracket again, since only the quotient keeps a common factor.
    for _ in 0..3 {
      if in_lowest_terms(guess, edit pool) is some(lowest) { guess = lowest }
      var divisor = work.add(guess, [])
      _ = work.pull_common_factor(edit divisor)
      hash = work.hash(edit divisor)
      if tried.has(hash) { break }

      tried.push(hash)
      pair = dividend.divide(edit work, divisor, edit pool) else break
      guess = copy work.addends_of(pair.quotient)
      found.push(pair)
    }
  }

  found
}

// Divides a sum by its coefficients' common factor, or returns none if that can't be done exactly.
// A coefficient of 1 is free, so a sum that has one is best left as it is.
fn in_lowest_terms<T: Coefficient>(sum: [Addend], edit pool: Numbers<T>) -> List<Addend>? {
  if sum.any(addend => addend.scalar.magnitude == numbers.one) { return none }

  var magnitude = sum[0].scalar.magnitude, lowest = List<Addend>()
  for addend in sum[1..] {
    magnitude = pool.common_factor(magnitude, addend.scalar.magnitude)
  }

  for addend in sum {
    scalar = try pool.quotient(addend.scalar, Scalar { is_negative: false, magnitude })
    lowest.push(Addend { term: addend.term, scalar })
  }

  lowest
}

fn with_divided_scalars(work: Workspace, sum: Sum) -> List<Addend> {
  work.addends_of(sum).map(addend => Addend { term: addend.term, scalar: sum.scalar_of(addend) })
}

fn Dividend.new(work: Workspace, sum: Sum) -> Dividend {
  addends = with_divided_scalars(work, sum)
  var positions = Map<u64, u32>()
  positions.reserve(addends.size)
  for position, addend in addends {
    _ = positions.get_or_insert(work.table.hash_of(addend.term), u32(position))
  }

  Dividend { addends, divisor: work.divisor_of(sum), positions }
}

// A listed addend whose coefficient could be in a ratio that repeats.
data Pairable { hash: u64, rank: Size, position: u32, scalar: Scalar }

// Returns the ratios that most pairs are in, commonest first, each with one such pair.
fn Dividend.commonest_ratios<T: Coefficient>(
  self,
  magnitudes: Map<NumberId, Int>,
  edit pool: Numbers<T>,
) -> List<Pairs> {
  var pairable = List<Pairable>(), rank = 0
  for hash, position in @positions {
    scalar = @addends[position].scalar
    if magnitudes[scalar.magnitude] > 1 or pool.has_factors(scalar.magnitude) {
      pairable.push(Pairable { hash, rank, position, scalar })
    }

    rank += 1
  }

  neighbors = max(pair_budget / @positions.size, min_neighbors)
  var ratios = Map<u64, Pairs>()
  ratios.reserve(pairable.size * min(neighbors, pairable.size / 2))
  pool.start_ratios()
  for at, a in pairable {
    for b in pairable[at + 1..] {
      if b.rank - a.rank > neighbors { break }

      numbers_ratio = 2 * u64(pool.ratio(a.scalar.magnitude, b.scalar.magnitude))
        + u64(a.scalar.is_negative != b.scalar.is_negative)
      first_pair = Pairs { count: 0, first: a.position, second: b.position }
      ratios.get_or_insert((b.hash -% a.hash) +% numbers_ratio, first_pair).count += 1
    }
  }

  var commonest = List<Pairs>(), count_to_beat: u32 = 1
  for _, pairs in ratios {
    if pairs.count <= count_to_beat { continue }
    commonest.insert(commonest.partition_point(other => other.count >= pairs.count), pairs)
    commonest.truncate(guess_count)
    if commonest.size == guess_count { count_to_beat = commonest[guess_count - 1].count }
  }

  commonest
}

// Returns none unless the divisor goes in at least twice. No addend is used more than once.
fn Dividend.divide<T: Coefficient>(
  self,
  edit work: Workspace,
  divisor: Sum,
  edit pool: Numbers<T>,
) -> BracketPair? {
  table = work.table
  parts = with_divided_scalars(work, divisor)
  offsets = parts.map(part => table.hash_of(part.term) -% table.hash_of(parts[0].term))

  // Each addend of the quotient is a multiple of the divisor's first, divided by these powers.
  first_powers = monomial.quotient(table.powers_of(parts[0].term), work.divisor_of(divisor))
  powers = monomial.product(@divisor, first_powers)

  var is_used = List.filled(@addends.size, false)
  var quotient = List<Addend>()
  var multiples = List<u32>()
  for hash, first in @positions {
    if is_used[first] { continue }

    multiples.clear()
    multiples.push(first)
    for offset in offsets[1..] {
      position = @positions.get(hash +% offset) else break
      if is_used[position] { break }
      multiples.push(position)
    }

    term = @addends[first].term
    if multiples.size < parts.size or not table.is_divisible(term, powers) { continue }

    scalar = @common_quotient(table, multiples, parts, edit pool) else continue
    quotient.push(Addend { term, scalar })
    for position in multiples { is_used[position] = true }
  }

  if quotient.size < 2 { return none }
  BracketPair { divisor, quotient: work.add(quotient, powers), is_used }
}

// Returns the number that the divisor has to be multiplied by, along with one monomial, to give
// exactly the addends at these positions. The hashes only suggested them, so this is what decides.
fn Dividend.common_quotient<T: Coefficient>(
  self,
  table: Table,
  multiples: [u32],
  divisor: [Addend],
  edit pool: Numbers<T>,
) -> Scalar? {
  first = @addends[multiples[0]]
  factor = try pool.quotient(first.scalar, divisor[0].scalar)
  for at in 1..divisor.size {
    multiple = @addends[multiples[at]]
    if not table.are_in_proportion(multiple.term, divisor[at].term, first.term, divisor[0].term) {
      return none
    }

    if pool.quotient(multiple.scalar, divisor[at].scalar) != factor { return none }
  }

  factor
}
