// Chooses what to pull out of a sum next. Each candidate is judged by finishing the job with the
// plain Horner rule, and counting the operations that result. Counting only what a candidate saves
// at once would favor those that spoil larger savings later.

import ./brackets
import /core/coefficient { Coefficient }
import ./monomial
import ./numbers { NumberId, Numbers }
import /core/steps { Counts }
import ./sums { Addend, Sum }

// How many candidates of each kind are judged. More than this seldom finds a better plan.
const variable_candidates = 4
const coefficient_candidates = 2

// A sum, written as bracket * group + rest. With no bracket, it's group + rest, and the group's
// addends have a common factor.
pub data Split { bracket: Sum? = none, group: Sum, rest: Sum }

// `planned` has the hashes of the brackets that the plan already has, which cost nothing more.
pub fn best<T: Coefficient>(sum: Sum, planned: Set<u64>, edit pool: Numbers<T>) -> Split {
  var candidates = List<Split>()
  for variable in repeated_variables(sum).first_items(variable_candidates) {
    candidates.push(by_variable(sum, variable))
  }

  for magnitude in repeated_magnitudes(sum).first_items(coefficient_candidates) {
    candidates.push(split_where(sum, addend => addend.scalar.magnitude == magnitude))
  }

  for division in take brackets.find(sum, edit pool) {
    brackets.Division { divisor, quotient, remainder } = take division
    candidates.push(Split { bracket: divisor, group: quotient, rest: remainder })
  }

  if candidates.size == 1 { return candidates.remove(0) }
  costs = candidates.map(split => estimate(split, planned))
  candidates.remove(costs.find_min_by(cost => cost) else panic("the sum repeats a variable"))
}

// Returns the product of brackets that has the most addends, if there's any.
pub fn largest_product<T: Coefficient>(sum: Sum, edit pool: Numbers<T>) -> Split? {
  divisions = brackets.find(sum, edit pool)
  largest = try divisions.min_by(division => division.remainder.size)
  Split { bracket: largest.divisor, group: largest.quotient, rest: largest.remainder }
}

pub fn by_variable(take sum: Sum, variable: Size) -> Split {
  split_where(sum, addend => monomial.has_variable(addend.powers, variable))
}

fn split_where(take sum: Sum, matches: fn(Addend) -> Bool) -> Split {
  var rest = take sum
  group = sums.take_where(edit rest, matches)
  Split { group, rest }
}

// Returns the variables that several addends have, commonest first.
pub fn repeated_variables(sum: [Addend]) -> List<Size> {
  counts = sums.variable_counts(sum)
  var variables = List<Size>()
  for variable, count in counts {
    if count > 1 { variables.push(variable) }
  }

  variables.sorted_by(variable => -counts[variable])
}

fn repeated_magnitudes(sum: [Addend]) -> List<NumberId> {
  var counts = Map<NumberId, Int>()
  for addend in sum { counts.increment(addend.scalar.magnitude) }
  counts.retain((magnitude, count) => magnitude != numbers.one and count > 1)
  counts.entry_list().sorted_by(entry => -entry.value).map(entry => entry.key)
}

// The running cost of one candidate. Brackets and monomials are only charged for once.
type Estimate {
  planned: read Set<u64>,
  sums: Set<u64> = Set(),
  monomials: Set<u64> = Set(),
  waiting: List<Sum> = [],
  cost: Counts = Counts { multiplications: 0, additions: 0 },
}

fn estimate(split: Split, planned: Set<u64>) -> Counts {
  var total = Estimate { planned }
  total.charge_product(split.group)
  if split.bracket is some(bracket) {
    total.cost.multiplications += 1
    total.charge_bracket(bracket)
  }

  total.charge_groups(split.rest)
  while total.waiting.pop() is some(sum) {
    total.charge_groups(sum)
    total.cost.additions -= 1  // A sum's first group isn't added to anything.
  }

  total.cost
}

fn Estimate.charge_groups(edit self, take sum: Sum) {
  for group in sums.horner_groups(sum) {
    @charge_product(group)
    @cost.additions += 1
  }
}

fn Estimate.charge_product(edit self, take group: Sum) {
  var inside = take group
  common = sums.pull_common_factor(edit inside)
  factors =
    Int(common.scalar.magnitude != numbers.one) + Int(common.powers.size > 0) + Int(inside.size > 1)

  @cost.multiplications += max(factors - 1, 0)
  @charge_monomial(common.powers)
  if inside.size > 1 { @charge_bracket(inside) }
}

// A power is taken to be one multiplication away from the others in its chain.
fn Estimate.charge_monomial(edit self, powers: [monomial.Power]) {
  if powers.size > 1 and @monomials.add(monomial.hash(powers)) {
    @cost.multiplications += powers.size - 1
  }

  for power in powers {
    if power.exponent > 1 and @monomials.add(monomial.hash([power])) { @cost.multiplications += 1 }
  }
}

fn Estimate.charge_bracket(edit self, take sum: Sum) {
  hash = sums.hash(sum)
  if not @planned.has(hash) and @sums.add(hash) { @waiting.push(sum) }
}
