// Estimates what a split sum will cost, by finishing the job with the plain Horner rule.

import ../monomial
import ../steps { Counts }
import ./hashes
import ./numbers
import ./splits { Split }
import ./workspace { Sum, Workspace }

// The running cost of one candidate. Brackets and monomials are only charged for once.
pub type Estimate {
  sums: Set<u64> = Set(),
  monomials: Set<u64> = Set(),
  waiting: List<Sum> = [],
  groups: List<Sum> = [],
  cost: Counts = Counts { multiplications: 0, additions: 0 },
}

pub fn Estimate.new() -> Estimate { Estimate {} }

pub fn Estimate.cost_of(
  edit self,
  edit work: Workspace,
  split: Split,
  rest: Sum,
  planned: Set<u64>,
) -> Counts {
  @sums.clear()
  @monomials.clear()
  @cost = Counts { multiplications: 0, additions: 0 }

  @charge_product(edit work, split.group, planned)
  if split.bracket is some(bracket) {
    @cost.multiplications += 1
    @charge_bracket(work, bracket, planned)
  }

  @charge_groups(edit work, rest, planned)
  while @waiting.pop() is some(sum) {
    @charge_groups(edit work, sum, planned)
    @cost.additions -= 1  // A sum's first group isn't added to anything.
  }

  @cost
}

fn Estimate.charge_groups(edit self, edit work: Workspace, sum: Sum, planned: Set<u64>) {
  work.horner_groups(sum, edit @groups)
  @cost.additions += @groups.size
  for at in 0..@groups.size { @charge_product(edit work, @groups[at], planned) }
}

fn Estimate.charge_product(edit self, edit work: Workspace, group: Sum, planned: Set<u64>) {
  var inside = group
  scalar = work.pull_common_factor(edit inside)
  factors = Int(scalar.magnitude != numbers.one) + Int(work.common.size > 0) + Int(group.size() > 1)

  @cost.multiplications += max(factors - 1, 0)
  @charge_monomial(work.common)
  if group.size() > 1 { @charge_bracket(work, inside, planned) }
}

// A power is taken to be one multiplication away from the others in its chain.
fn Estimate.charge_monomial(edit self, powers: [monomial.Power]) {
  if powers.size > 1 and @monomials.add(hashes.of_monomial(powers)) {
    @cost.multiplications += powers.size - 1
  }

  for power in powers {
    if power.exponent > 1 and @monomials.add(hashes.of_power(power)) { @cost.multiplications += 1 }
  }
}

fn Estimate.charge_bracket(edit self, work: Workspace, bracket: Sum, planned: Set<u64>) {
  var sum = bracket
  hash = work.hash(edit sum)
  if not planned.has(hash) and @sums.add(hash) { @waiting.push(sum) }
}
