// Chooses what to pull out of a sum next. Each candidate is judged by finishing the job with the
// plain Horner rule, and counting the operations that result. Counting only what a candidate saves
// at once would favor those that spoil larger savings later.

import parallel
import ../coefficient { Coefficient }
import ../steps { Counts }
import ./brackets { BracketPair }
import ./estimates
import ./numbers { NumberId, Numbers }
import ./packed_estimates
import ./table { Table }
import ./workspace { Sum, Workspace }

// How many candidates of each kind are judged. More than this seldom finds a better plan.
const variable_candidates = 4
const coefficient_candidates = 2

// Candidates are judged on several cores if they have this many addends in all.
const min_shared_addends = 200

type Candidate = variable(u32) | magnitude(NumberId) | brackets(BracketPair)

// What's been taken out of a sum, which is bracket * group. With no bracket, the group's addends
// have a common factor.
pub data Split { group: Sum, bracket: Sum? = none }

// Its parts are only kept from one search to the next for their memory.
pub type Searcher { work: Workspace, magnitudes: Map<NumberId, Int> = Map(), judge: Judge }

pub fn Searcher.new(table: read Table) -> Searcher {
  Searcher { work: Workspace(table), judge: Judge(table) }
}

// Takes the best split out of a sum, whose variables have just been counted. `planned` has the
// hashes of the brackets that the plan already has, which cost nothing more.
pub fn Searcher.take_best<T: Coefficient>(
  edit self,
  edit work: Workspace,
  edit sum: Sum,
  planned: Set<u64>,
  edit pool: Numbers<T>,
) -> Split {
  whole = @start(work, sum)

  var candidates = List<Candidate>()
  for variable in work.repeated_variables().first_items(variable_candidates) {
    candidates.push(:variable(variable))
  }

  for magnitude in repeated(@magnitudes).first_items(coefficient_candidates) {
    candidates.push(:magnitude(magnitude))
  }

  for pair in take brackets.find(edit @work, whole, @magnitudes, edit pool) {
    candidates.push(:brackets(pair))
  }

  best = if candidates.size == 1 { 0 } else { @find_cheapest(whole, candidates, planned) }
  candidates[best].take_from(edit work, edit sum, @work)
}

// Takes out the product of brackets that has the most addends, if there's any, without judging it.
pub fn Searcher.take_largest_product<T: Coefficient>(
  edit self,
  edit work: Workspace,
  edit sum: Sum,
  edit pool: Numbers<T>,
) -> Split? {
  whole = @start(work, sum)
  pairs = brackets.find(edit @work, whole, @magnitudes, edit pool)
  largest = try pairs.max_by(pair => pair.divisor.size() * pair.quotient.size())
  Candidate.brackets(largest).take_from(edit work, edit sum, @work)
}

// Returns the searcher's own copy of the sum, and counts its magnitudes.
fn Searcher.start(edit self, work: Workspace, sum: Sum) -> Sum {
  @magnitudes.clear()
  for addend in work.addends_of(sum) { @magnitudes.increment(sum.scalar_of(addend).magnitude) }

  @work.clear()
  @work.add_copy(work, sum)
}

fn repeated(magnitudes: Map<NumberId, Int>) -> List<NumberId> {
  ids = magnitudes.filter_map((id, count) => if id != numbers.one and count > 1 {
    id
  } else {
    none
  })

  ids.sorted_by(id => -magnitudes[id])
}

fn Searcher.find_cheapest(edit self, sum: Sum, candidates: [Candidate], planned: Set<u64>) -> Size {
  costs = if sum.size() * candidates.size >= min_shared_addends {
    parallel.map(candidates, candidate => {
      var judge = Judge(@work.table)
      judge.cost_of(candidate, @work, sum, planned)
    })
  } else {
    candidates.map(candidate => @judge.cost_of(candidate, @work, sum, planned))
  }

  costs.find_min_by(cost => cost) else panic("the sum repeats a variable")
}

// `searched` is the workspace that the candidate was found in.
fn Candidate.take_from(self, edit work: Workspace, edit sum: Sum, searched: Workspace) -> Split {
  match self {
    :variable(variable) => Split { group: work.take_variable(edit sum, variable) }
    :magnitude(magnitude) => Split { group: work.take_magnitude(edit sum, magnitude) }
    :brackets(BracketPair { divisor, quotient, is_used }) => {
      _ = work.take_where(edit sum, (at, _) => is_used[at])
      Split { group: work.add_copy(searched, quotient), bracket: work.add_copy(searched, divisor) }
    }
  }
}

// Estimates what candidates cost, each in a copy of the sum.
type Judge {
  work: Workspace,
  general: estimates.Estimate = estimates.Estimate(),
  packed: packed_estimates.Estimate = packed_estimates.Estimate(),
}

fn Judge.new(table: read Table) -> Judge { Judge { work: Workspace(table) } }

fn Judge.cost_of(
  edit self,
  candidate: Candidate,
  searched: Workspace,
  whole: Sum,
  planned: Set<u64>,
) -> Counts {
  @work.clear()
  var rest = @work.add_copy(searched, whole)
  split = candidate.take_from(edit @work, edit rest, searched)
  if @work.table.fits_in_digits() { return @packed.cost_of(@work, split, rest, planned) }
  @general.cost_of(edit @work, split, rest, planned)
}
