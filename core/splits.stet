// Chooses what to pull out of a sum next. Each candidate is judged by finishing the job with the
// plain Horner rule, and counting the operations that result. Counting only what a candidate saves
// at once would favor those that spoil larger savings later.

import parallel
import ./brackets { Division }
import ./coefficient { Coefficient }
import ./monomial { Table }
import ./numbers { NumberId, Numbers }
import ./steps { Counts }
import ./sums { Sum, Workspace }

// How many candidates of each kind are judged. More than this seldom finds a better plan.
const variable_candidates = 4
const coefficient_candidates = 2

// Candidates are judged on several cores if they have this many addends in all.
const min_shared_addends = 200

type Candidate = variable(u32) | magnitude(NumberId) | division(Division)

// What's been taken out of a sum, which is bracket * group. With no bracket, the group's addends
// have a common factor.
pub data Split { group: Sum, bracket: Sum? = none }

// Its parts are only kept from one search to the next for their memory.
pub type Searcher { work: Workspace, magnitudes: Map<NumberId, Int> = Map(), estimate: Estimate }

pub fn Searcher.new(table: read Table) -> Searcher {
  Searcher { work: Workspace(table), estimate: Estimate(table) }
}

// Takes the best split out of a sum, whose variables have just been counted. `planned` has the
// hashes of the brackets that the plan already has, which cost nothing more.
pub fn Searcher.take_best<T: Coefficient>(
  edit self,
  edit work: Workspace,
  edit sum: Sum,
  planned: Set<u64>,
  edit pool: Numbers<T>,
) -> Split {
  @work.clear()
  whole = @work.add_copy(work, sum)

  var candidates = List<Candidate>()
  for variable in work.repeated_variables().first_items(variable_candidates) {
    candidates.push(:variable(variable))
  }

  @magnitudes.clear()
  for addend in work.addends_of(sum) { @magnitudes.increment(sum.scalar_of(addend).magnitude) }
  for magnitude in repeated(@magnitudes).first_items(coefficient_candidates) {
    candidates.push(:magnitude(magnitude))
  }

  for division in take brackets.find(edit @work, whole, @magnitudes, edit pool) {
    candidates.push(:division(division))
  }

  best = if candidates.size == 1 { 0 } else { @find_cheapest(whole, candidates, planned) }
  candidates[best].take_from(edit work, edit sum, @work)
}

fn repeated(magnitudes: Map<NumberId, Int>) -> List<NumberId> {
  ids = magnitudes.filter_map((id, count) => if id != numbers.one and count > 1 {
    id
  } else {
    none
  })

  ids.sorted_by(id => -magnitudes[id])
}

fn Searcher.find_cheapest(edit self, sum: Sum, candidates: [Candidate], planned: Set<u64>) -> Size {
  costs = if sum.size() * candidates.size >= min_shared_addends {
    parallel.map(candidates, candidate => {
      var estimate = Estimate(@work.table)
      estimate.cost_of(candidate, @work, sum, planned)
    })
  } else {
    candidates.map(candidate => @estimate.cost_of(candidate, @work, sum, planned))
  }

  costs.find_min_by(cost => cost) else panic("the sum repeats a variable")
}

// `searched` is the workspace that the candidate was found in.
fn Candidate.take_from(self, edit work: Workspace, edit sum: Sum, searched: Workspace) -> Split {
  match self {
    :variable(variable) => Split { group: work.take_variable(edit sum, variable) }
    :magnitude(magnitude) => Split { group: work.take_magnitude(edit sum, magnitude) }
    :division(Division { divisor, quotient, is_used }) => {
      _ = work.take_where(edit sum, (at, _) => is_used[at])
      Split { group: work.add_copy(searched, quotient), bracket: work.add_copy(searched, divisor) }
    }
  }
}

// The running cost of one candidate. Brackets and monomials are only charged for once.
type Estimate {
  work: Workspace,
  sums: Set<u64> = Set(),
  monomials: Set<u64> = Set(),
  waiting: List<Sum> = [],
  groups: List<Sum> = [],
  cost: Counts = Counts { multiplications: 0, additions: 0 },
}

fn Estimate.new(table: read Table) -> Estimate { Estimate { work: Workspace(table) } }

fn Estimate.cost_of(
  edit self,
  candidate: Candidate,
  searched: Workspace,
  whole: Sum,
  planned: Set<u64>,
) -> Counts {
  @work.clear()
  @sums.clear()
  @monomials.clear()
  @sums.reserve(whole.size())
  @monomials.reserve(whole.size())
  @cost = Counts { multiplications: 0, additions: 0 }

  var rest = @work.add_copy(searched, whole)
  split = candidate.take_from(edit @work, edit rest, searched)
  @charge_product(split.group, planned)
  if split.bracket is some(bracket) {
    @cost.multiplications += 1
    @charge_bracket(bracket, planned)
  }

  @charge_groups(rest, planned)
  while @waiting.pop() is some(sum) {
    @charge_groups(sum, planned)
    @cost.additions -= 1  // A sum's first group isn't added to anything.
  }

  @cost
}

fn Estimate.charge_groups(edit self, sum: Sum, planned: Set<u64>) {
  @work.horner_groups(sum, edit @groups)
  @cost.additions += @groups.size
  for at in 0..@groups.size { @charge_product(@groups[at], planned) }
}

fn Estimate.charge_product(edit self, group: Sum, planned: Set<u64>) {
  var inside = group
  scalar = @work.pull_common_factor(edit inside)
  factors =
    Int(scalar.magnitude != numbers.one) + Int(@work.common.size > 0) + Int(group.size() > 1)

  @cost.multiplications += max(factors - 1, 0)
  @charge_common_powers()
  if group.size() > 1 { @charge_bracket(inside, planned) }
}

// A power is taken to be one multiplication away from the others in its chain.
fn Estimate.charge_common_powers(edit self) {
  powers = @work.common
  if powers.size > 1 and @monomials.add(monomial.hash(powers)) {
    @cost.multiplications += powers.size - 1
  }

  for power in powers {
    if power.exponent > 1 and @monomials.add(power.hash()) { @cost.multiplications += 1 }
  }
}

fn Estimate.charge_bracket(edit self, bracket: Sum, planned: Set<u64>) {
  var sum = bracket
  hash = @work.hash(edit sum)
  if not planned.has(hash) and @sums.add(hash) { @waiting.push(sum) }
}
