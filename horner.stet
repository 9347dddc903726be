// Turns expanded polynomials in many variables into plans that evaluate them with fewer
// multiplications.

pub module

import ./core/claims/algebra { Point, is_plan_of, is_whole }
import ./core/claims/baseline
import ./core/coefficient
import ./core/expansion/comparison
import ./core/expansion/expansion
import ./core/planner/one_by_one
import ./core/planner/planner
import ./core/pruning
import ./core/steps
import ./core/sums/search
import ./core/terms

pub trait Ring = coefficient.Ring
pub trait Coefficient = coefficient.Coefficient
pub type Term<T: Owned> = terms.Term<T>
pub type Plan<T: Owned> = steps.Plan<T>
pub type Step = steps.Step
pub type Counts = steps.Counts
pub type WrongValueCount = steps.WrongValueCount

// A term doesn't have one exponent for each variable. Both positions count from 0.
pub data WrongExponentCount { polynomial: Size, term: Size }

WrongExponentCount is Shown {
  fn text(self) -> Text {
    "term {@term} of polynomial {@polynomial} doesn't have one exponent for each variable"
  }
}

// The same, for a term of an offered sum.
pub data WrongSumExponentCount { sum: Size, term: Size }

WrongSumExponentCount is Shown {
  fn text(self) -> Text {
    "term {@term} of sum {@sum} doesn't have one exponent for each variable"
  }
}

// A plan has no output at a position, which counts from 0.
pub data NoSuchOutput { position: Int, output_count: Size }

NoSuchOutput is Shown {
  fn text(self) -> Text {
    "there's no output at position {@position}, as the plan has {@output_count.with_noun("output")}"
  }
}

// Returns one plan that evaluates all of the polynomials.
pub fn plan<T: Coefficient>(variable_count: Size, polynomials: [List<Term<T>>]) -> Plan<T>
    fails WrongExponentCount {
  claim fails == polynomials.any(each => each.any(term => term.exponents.size != variable_count))
  claim if succeeds {
    result.variable_count == variable_count and result.is_sound()
  }

  claim if succeeds { comparison.expands_to(result, polynomials) }
  claim if succeeds and is_whole<T>() { is_plan_of(result, polynomials) }
  claim if succeeds {
    identical(result, cheapest_plan(variable_count, each_in_standard_order(polynomials)))
  }

  claim if succeeds {
    steps.multiplications_in(result.steps) <= baseline.of_all(polynomials)
  }

  claim if succeeds {
    result.before.multiplications == baseline.of_all(polynomials)
      and result.before.additions == baseline.additions_of_all(polynomials)
  }

  // A plan only takes more additions if that saves multiplications.
  claim if succeeds and steps.multiplications_in(result.steps) == result.before.multiplications {
    steps.additions_in(result.steps) <= result.before.additions
  }

  if first_bad_term(variable_count, polynomials) is some((polynomial, term)) {
    fail WrongExponentCount { polynomial, term }
  }

  checked(cheapest_plan(variable_count, each_in_standard_order(polynomials)), polynomials)
}

// The same, with some sums that are expected to help, such as x² + y². The plan may work out any of
// them once and use it like a variable. Unless that's cheaper, it's just the one that `plan` gives.
pub fn plan_with_sums<T: Coefficient>(
  variable_count: Size,
  polynomials: [List<Term<T>>],
  sums: [List<Term<T>>],
) -> Plan<T> fails WrongExponentCount | WrongSumExponentCount {
  claim fails == (has_bad_term(variable_count, polynomials) or has_bad_term(variable_count, sums))
  claim if has_bad_term(variable_count, polynomials) {
    fails WrongExponentCount
  } else {
    succeeds or fails WrongSumExponentCount
  }

  claim if succeeds {
    result.variable_count == variable_count and result.is_sound()
  }

  claim if succeeds { comparison.expands_to(result, polynomials) }
  claim if succeeds and is_whole<T>() { is_plan_of(result, polynomials) }
  claim if succeeds {
    identical(
      result,
      cheapest_with_sums(
        variable_count,
        each_in_standard_order(polynomials),
        terms.sums_in_standard_order(sums),
      ),
    )
  }

  claim if succeeds and plan(variable_count, polynomials) returns without {
    is_same_or_cheaper(result, without)
  }

  if first_bad_term(variable_count, polynomials) is some((polynomial, term)) {
    fail WrongExponentCount { polynomial, term }
  }

  if first_bad_term(variable_count, sums) is some((sum, term)) {
    fail WrongSumExponentCount { sum, term }
  }

  sorted = each_in_standard_order(polynomials)
  checked(
    cheapest_with_sums(variable_count, sorted, terms.sums_in_standard_order(sums)),
    polynomials,
  )
}

spec fn has_bad_term<T: Coefficient>(variable_count: Size, lists: [List<Term<T>>]) -> Bool {
  lists.any(each => each.any(term => term.exponents.size != variable_count))
}

spec fn is_same_or_cheaper<T: Coefficient>(found: Plan<T>, other: Plan<T>) -> Bool {
  saved = steps.multiplications_in(other.steps) - steps.multiplications_in(found.steps)
  has_fewer_additions = steps.additions_in(found.steps) < steps.additions_in(other.steps)
  found.before == other.before
    and (identical(found, other) or saved > 0 or saved == 0 and has_fewer_additions)
}

// Returns the positions of a list and of its term that has the wrong number of exponents.
fn first_bad_term<T: Coefficient>(variable_count: Size, lists: [List<Term<T>>]) -> (Size, Size)? {
  claim (result is not none) == has_bad_term(variable_count, lists)

  for index, listed in lists {
    if listed.find_where(term => term.exponents.size != variable_count) is some(term) {
      return (index, term)
    }
  }

  none
}

fn checked<T: Coefficient>(take found: Plan<T>, polynomials: [List<Term<T>>]) -> Plan<T> {
  if not comparison.expands_to(found, polynomials) {
    panic("the plan doesn't expand to its terms: is the coefficient type's arithmetic exact?")
  }

  found
}

fn each_in_standard_order<T: Coefficient>(polynomials: [List<Term<T>>]) -> List<List<Term<T>>> {
  claim baseline.of_all(result) == baseline.of_all(polynomials)
  claim baseline.additions_of_all(result) == baseline.additions_of_all(polynomials)
  claim result.size == polynomials.size
  claim every at, each in polynomials { identical(result[at], terms.in_standard_order(each)) }

  var sorted = List<List<Term<T>>>()
  for polynomial in polynomials { sorted.push(terms.in_standard_order(polynomial)) }

  sorted
}

fn cheapest_plan<T: Coefficient>(variable_count: Size, polynomials: [List<Term<T>>]) -> Plan<T> {
  claim result.variable_count == variable_count and result.is_sound()
  claim steps.multiplications_in(result.steps) <= baseline.of_all(polynomials)
  claim result.before.multiplications == baseline.of_all(polynomials)
  claim result.before.additions == baseline.additions_of_all(polynomials)
  claim if steps.multiplications_in(result.steps) == result.before.multiplications {
    steps.additions_in(result.steps) <= result.before.additions
  }

  before = one_by_one.count(polynomials)
  var found = planner.plan(polynomials, before)
  if search.plan_with_powers(variable_count, polynomials, steps.count(found.steps))
      is some(with_powers) {
    found = steps.cheaper(found, with_powers)
  }

  steps.new_plan(variable_count, found, before)
}

fn cheapest_with_sums<T: Coefficient>(
  variable_count: Size,
  polynomials: [List<Term<T>>],
  sums: [List<Term<T>>],
) -> Plan<T> {
  claim result.variable_count == variable_count and result.is_sound()
  claim is_same_or_cheaper(result, cheapest_plan(variable_count, polynomials))

  without = cheapest_plan(variable_count, polynomials)
  if not sums.is_empty()
      and search.plan_with_offered_sums(variable_count, polynomials, sums, without.after())
        is some(found)
      and steps.count(found.steps) < without.after() {
    return steps.new_plan(variable_count, found, without.before)
  }

  without
}

// Returns a plan with just the outputs at these positions, in the order listed, and with only the
// steps that they need. It has the same variables.
pub fn keep_outputs<T: Coefficient>(planned: Plan<T>, positions: [Int]) -> Plan<T>
    fails NoSuchOutput {
  claim if positions.first_where(each => not 0 <= each < planned.outputs.size) is some(first) {
    fails NoSuchOutput(refusal)
      and refusal.position == first
      and refusal.output_count == planned.outputs.size
  } else {
    succeeds
  }

  claim if succeeds {
    result.variable_count == planned.variable_count and result.is_sound()
  }

  claim if succeeds and is_whole<T>() { has_outputs_of(result, planned, positions) }
  claim if succeeds { result.outputs.size == positions.size }
  claim if succeeds {
    result.after() <= planned.after() and result.after() <= result.before
  }

  claim if succeeds and expand(planned) returns whole {
    listed = positions.map(position => whole[position])
    result.before.multiplications == baseline.of_all(listed)
      and result.before.additions == baseline.additions_of_all(listed)
  }

  claim if succeeds
      and expand(planned) returns whole
      and plan(
        planned.variable_count,
        ranked(positions).0.map(position => whole[position]),
      ) returns again {
    result.after() <= again.after()
  }

  output_count = planned.outputs.size
  if positions.first_where(position => not 0 <= position < output_count) is some(position) {
    fail NoSuchOutput { position, output_count }
  }

  // Each output is only planned once, in the whole plan's order, so that repeating or reordering
  // the positions can't change the steps.
  (distinct, ranks) = ranked(positions)
  polynomials = expansion.expand_slots(planned, distinct.map(position => planned.outputs[position]))
  again = cheapest_plan(planned.variable_count, each_in_standard_order(polynomials))

  // Powers and sums that paid while other outputs shared them may now cost more than they save.
  var kept = pruning.prune(planned, positions.map(position => planned.outputs[position]))
  if again.after() < steps.count(kept.steps) {
    kept = pruning.prune(checked(again, polynomials), ranks.map(rank => again.outputs[rank]))
  }

  steps.new_plan(planned.variable_count, kept, one_by_one.count_listed(polynomials, ranks))
}

// Returns the different positions in ascending order, and where each listed one is among them.
fn ranked(positions: [Int]) -> (List<Int>, List<Size>) {
  claim every at in 1..result.0.size { result.0[at - 1] < result.0[at] }
  claim result.1.size == positions.size
  claim every at, rank in result.1 { result.0.get(rank) == positions[at] }
  claim every rank in 0..result.0.size { result.1.has(rank) }

  var distinct = positions.sorted()
  distinct.dedup()
  ranks = positions.map(position => Size(distinct.partition_point(other => other < position)))
  (distinct, ranks)
}

// Whether each kept output is the same polynomial as the whole plan's output at its position.
spec fn has_outputs_of<T: Coefficient>(kept: Plan<T>, whole: Plan<T>, positions: [Int]) -> Bool {
  kept.outputs.size == positions.size and every at, position in positions {
    0 <= position < whole.outputs.size and every point: Point {
      point.step(kept.steps, kept.constants, kept.outputs[at])
        == point.step(whole.steps, whole.constants, whole.outputs[position])
    }
  }
}

// Multiplies a plan back out. Each polynomial comes back as `collect` would return it.
pub fn expand<T: Coefficient>(planned: Plan<T>) -> List<List<Term<T>>> {
  claim if is_whole<T>() { is_plan_of(planned, result) }

  expansion.expand(planned)
}

// Returns the terms sorted by their exponents, with like terms added up and zeros left out. Like
// terms stay apart if their total would round or overflow.
pub fn collect<T: Coefficient>(polynomial: [Term<T>]) -> List<Term<T>> {
  claim every term in result { not coefficient.is_zero(term.coefficient) }
  claim if is_whole<T>() {
    every point: Point { point.polynomial(result) == point.polynomial(polynomial) }
  }

  terms.collect(polynomial)
}
