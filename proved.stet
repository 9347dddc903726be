// The rules that take several calls to state, and the types that they hold for.

import big
import ./core/claims/algebra { Point, is_plan_of, is_whole, steps_are_exact, whole }
import ./core/claims/meaning { nth }
import ./core/coefficient { has_distinct_identities }
import ./core/terms
import ./horner { Coefficient, Plan, Ring, Term, plan, plan_with_sums }

// Listing the same terms in a different order produces the same plan.
pub proof fn order_is_ignored<T: Coefficient>(
  variable_count: Size,
  a: [List<Term<T>>],
  b: [List<Term<T>>],
) {
  require has_distinct_identities<T>()
  require a.size == b.size, every at in 0..a.size { is_permutation(a[at], b[at]) }
  claim if plan(variable_count, a) returns first and plan(variable_count, b) returns second {
    identical(first, second)
  }

  have_one_order(a, b)
}

// So does listing the sums in another order, or their terms. `moved` has the first list's sums, in
// the second list's order.
pub proof fn order_of_sums_is_ignored<T: Coefficient>(
  variable_count: Size,
  a: [List<Term<T>>],
  b: [List<Term<T>>],
  a_sums: [List<Term<T>>],
  moved: [List<Term<T>>],
  b_sums: [List<Term<T>>],
) {
  require has_distinct_identities<T>()
  require a.size == b.size, every at in 0..a.size { is_permutation(a[at], b[at]) }
  require is_permutation(a_sums, moved), moved.size == b_sums.size
  require every at in 0..moved.size { is_permutation(moved[at], b_sums[at]) }
  claim if plan_with_sums(variable_count, a, a_sums) returns first
      and plan_with_sums(variable_count, b, b_sums) returns second {
    identical(first, second)
  }

  have_one_order(a, b)
  have_one_order(moved, b_sums)
  permutation_map(a_sums, moved, sum => terms.in_standard_order(sum))
  terms.sums_have_one_order(a_sums, b_sums)
}

proof fn have_one_order<T: Coefficient>(a: [List<Term<T>>], b: [List<Term<T>>]) {
  require has_distinct_identities<T>()
  require a.size == b.size, every at in 0..a.size { is_permutation(a[at], b[at]) }
  claim every at in 0..a.size {
    identical(terms.in_standard_order(a[at]), terms.in_standard_order(b[at]))
  } by {
    terms.has_one_order(a[at], b[at])
  }
}

pub proof fn each_type_has_distinct_identities() {
  claim has_distinct_identities<Int>() and has_distinct_identities<big.Integer>()
  claim has_distinct_identities<F64>() and has_distinct_identities<F32>()
}

pub proof fn integers_are_whole() { claim is_whole<Int>() and is_whole<big.Integer>() }

// Whether these are the polynomials' exact values at the point.
spec fn are_values<T: Coefficient>(polynomials: [List<Term<T>>], point: [T], values: [T]) -> Bool {
  values.size == polynomials.size
    and every at, each in polynomials { whole(values[at]) == Point.of(point).polynomial(each) }
}

// Planning and then evaluating gives the polynomials' values.
fn values_at<T: Coefficient>(
  variable_count: Size,
  polynomials: [List<Term<T>>],
  point: [T],
) -> List<T> {
  claim if succeeds and is_whole<T>() { are_values(polynomials, point, result) }

  planned = plan(variable_count, polynomials)
  values = planned.evaluate(point)
  proof if is_whole<T>() { gives_values(planned, polynomials, point, values) }
  values
}

// So does evaluating many points, for each of them.
fn values_at_each<T: Coefficient>(
  variable_count: Size,
  polynomials: [List<Term<T>>],
  point_count: Size,
  points: [T],
) -> List<T> {
  claim if succeeds and is_whole<T>() {
    every at in 0..point_count {
      are_values(polynomials, nth(points, variable_count, at), nth(result, polynomials.size, at))
    }
  }

  planned = plan(variable_count, polynomials)
  values = planned.evaluate_many(point_count, points)
  prove every at in 0..point_count {
    if is_whole<T>() {
      are_values(polynomials, nth(points, variable_count, at), nth(values, polynomials.size, at))
    }
  } by {
    gives_values(
      planned,
      polynomials,
      nth(points, variable_count, at),
      nth(values, polynomials.size, at),
    )
  }

  values
}

proof fn gives_values<T: Coefficient>(
  planned: Plan<T>,
  polynomials: [List<Term<T>>],
  point: [T],
  values: [T],
) {
  require is_whole<T>(), is_plan_of(planned, polynomials)
  require point.size == planned.variable_count, planned.gives(point, values)
  claim are_values(polynomials, point, values)

  prove every at, each in polynomials { whole(values[at]) == Point.of(point).polynomial(each) } by {
    steps_are_exact(planned, point, planned.outputs[at])
  }
}

// A generic function is proved for the types that it's used with, so this uses each call with
// every type that works out of the box.
pub fn use_each_type(variable_count: Size) {
  use_each_call<Int>(variable_count, [], 0, [], [])
  use_each_call<big.Integer>(variable_count, [], 0, [], [])
  use_each_call<F64>(variable_count, [], 0, [], [])
  use_each_call<F32>(variable_count, [], 0, [], [])
}

fn use_each_call<T: Coefficient>(
  variable_count: Size,
  polynomials: [List<Term<T>>],
  point_count: Size,
  points: [T],
  positions: [Int],
) {
  _ = values_at(variable_count, polynomials, points)
  _ = values_at_each(variable_count, polynomials, point_count, points)
  planned = plan(variable_count, polynomials)
  _ = plan_with_sums(variable_count, polynomials, polynomials)
  _ = planned.map(constant => constant)
  _ = horner.keep_outputs(planned, positions)
  _ = (planned.after(), horner.expand(planned).map(each => horner.collect(each)))
}

// With floats, evaluating always finishes and can't panic, if the results could fit in memory.
fn evaluates_safely<T: Ring>(planned: Plan<T>, point_count: Size, points: [T]) {
  require point_count * planned.outputs.size <= 1 << 48
  claim never panics
  claim terminates

  _ = planned.evaluate(points) catch _ { [] }
  _ = planned.evaluate_many(point_count, points) catch _ { [] }
}

pub fn floats_evaluate_safely(doubles: Plan<F64>, singles: Plan<F32>) {
  evaluates_safely(doubles, 0, [])
  evaluates_safely(singles, 0, [])
}
