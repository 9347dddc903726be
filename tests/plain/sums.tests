// Polynomials as the planner holds them, and the greedy Horner rule for grouping their terms.

import horner { Term }
import /core/coefficient { Coefficient }
import ./monomial { Monomial }
import ./numbers { NumberId, Numbers, Scalar }

pub data Addend { scalar: Scalar, powers: Monomial }

// The addends are in the terms' standard order. Leaving some out keeps that order, and so does
// dividing them all by one monomial, so equal sums are equal lists with no further sorting.
pub type Sum = List<Addend>

pub fn from_terms<T: Coefficient>(terms: [Term<T>], edit pool: Numbers<T>) -> Sum {
  terms.map(term => Addend {
    scalar: pool.scalar(term.coefficient),
    powers: monomial.from_exponents(term.exponents),
  })
}

// Divides the sum by what all of its addends have in common, and returns that. The sign goes with
// it, so that x - y and y - x leave the same sum behind.
pub fn pull_common_factor(edit sum: Sum) -> Addend {
  require sum.size > 0

  var common = copy sum[0]
  for addend in sum[1..] {
    monomial.keep_common(edit common.powers, addend.powers)
    if addend.scalar.magnitude != common.scalar.magnitude { common.scalar.magnitude = numbers.one }
  }

  for edit addend in sum {
    monomial.divide(edit addend.powers, common.powers)
    if common.scalar.magnitude != numbers.one { addend.scalar.magnitude = numbers.one }
    addend.scalar.is_negative = addend.scalar.is_negative != common.scalar.is_negative
  }

  common
}

// Removes the addends that match, and returns them.
pub fn take_where(edit sum: Sum, matches: fn(Addend) -> Bool) -> Sum {
  var taken = Sum()
  for addend in replace(edit sum, []) {
    if matches(addend) { taken.push(addend) } else { sum.push(addend) }
  }

  taken
}

// For each variable up to the last that's used, how many addends have it.
pub fn variable_counts(sum: [Addend]) -> List<Int> {
  var counts = List<Int>()
  for addend in sum {
    for power in addend.powers {
      counts.grow_to(power.variable + 1, 0)
      counts[power.variable] += 1
    }
  }

  counts
}

// Splits a sum into groups that each have a common factor. The first has every addend with the
// commonest variable, and so on. Once no variable repeats, equal coefficients go together.
pub fn horner_groups(take sum: Sum) -> List<Sum> {
  var rest = take sum, groups = List<Sum>(), counts = variable_counts(rest)
  while counts.find_min_by(count => -count) is some(variable) and counts[variable] > 1 {
    group = take_where(edit rest, addend => monomial.has_variable(addend.powers, variable))
    for addend in group {
      for power in addend.powers { counts[power.variable] -= 1 }
    }

    groups.push(group)
  }

  var positions = Map<NumberId, Size>()
  for addend in take rest {
    magnitude = addend.scalar.magnitude
    position = if magnitude == numbers.one {
      groups.size
    } else {
      positions.get_or_insert(magnitude, groups.size)
    }

    if position == groups.size { groups.push([addend]) } else { groups[position].push(addend) }
  }

  groups
}

// Like a monomial's hash, this only guides the search.
pub fn hash(sum: [Addend]) -> u64 {
  var total: u64 = 0
  for addend in sum {
    scalar = 2 * u64(addend.scalar.magnitude) + u64(addend.scalar.is_negative)
    total = monomial.scramble(total +% monomial.hash(addend.powers)) +% scalar
  }

  total
}
