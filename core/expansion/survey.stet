// What's worth knowing about a plan's steps before any output is multiplied out.

import ../claims/algebra { Point, is_whole, value_in }
import ../coefficient { Coefficient, is_one }
import ../monomial { Monomial, Power }
import ../steps { Plan, Slot }

pub type Survey<T: Coefficient> {
  pub readonly plan: read Plan<T>,
  pub readonly monomials: List<Monomial?>,  // A step has one if it's a product of variables alone.
  has_constants: List<Bool>,
  inner_sums: Set<Slot>,
} where monomials.size == plan.steps.size, has_constants.size == plan.steps.size

pub spec fn Survey.is_exact(self) -> Bool { is_whole<T>() and are_monomials_of(@plan, @monomials) }

spec fn are_monomials_of<T: Coefficient>(plan: Plan<T>, monomials: [Monomial?]) -> Bool {
  every slot, found in monomials {
    if found is some(powers) {
      every point: Point { point.powers(powers) == value_in(plan, point, slot) }
    }
  }
}

pub fn Survey.new(plan: read Plan<T>) -> Survey<T> {
  claim result.plan.steps.size == plan.steps.size
  claim identical(result.plan, plan) and are_monomials_of(plan, result.monomials)

  var monomials = List<Monomial?>()
  monomials.reserve_exact(plan.steps.size)
  for slot, step in plan.steps {
    invariant monomials.size == slot and are_monomials_of(plan, monomials)

    var found: Monomial? = none
    if step is :variable(variable) {
      found = [Power { variable: u32(variable), exponent: 1 }]
    } else if step is :multiply(a, b)
        and monomials[a] is some(left)
        and monomials[b] is some(right) {
      found = monomial.product(left, right)
    }

    monomials.push(found)
  }

  Survey {
    plan,
    monomials,
    has_constants: find_constants(plan),
    inner_sums: Set.of(plan.inner_sums),
  }
}

// Returns whether each step is a constant other than 1, or is worked out from one.
fn find_constants<T: Coefficient>(plan: Plan<T>) -> List<Bool> {
  claim result.size == plan.steps.size

  var found = List.filled(plan.steps.size, false)
  for slot, step in plan.steps {
    found[slot] = step is :constant(index) and not is_one(plan.constants[index])
    step.each_operand(operand => found[slot] = found[slot] or found[operand])
  }

  found
}

// Returns the inner sums that a step is worked out from, earliest first.
pub fn Survey.inner_sums_of(self, output: Slot) -> List<Slot> {
  if @inner_sums.is_empty() { return [] }

  var seen = Set.of([output])
  for next in 0..@plan.steps.size {
    if next == seen.size { break }

    slot = seen.key_at(next)
    if not @is_term(slot) {
      @plan.steps[slot].each_operand(operand => _ = seen.add(operand))
    }
  }

  seen.keys().filter(slot => @inner_sums.has(slot)).sorted()
}

// A monomial or a constant can go straight into the terms.
pub fn Survey.is_term(self, slot: Slot) -> Bool {
  @monomials[slot] is not none or @plan.steps[slot] is :constant(_)
}

// If a step is a product of two brackets, this returns them in the order to multiply by. Constants
// go first, so that a power such as (x + y)² only takes additions, which any type can check.
pub fn Survey.brackets_of(self, slot: Slot) -> (Slot, Slot)? {
  claim if result is some((first, second)) {
    first < slot and second < slot and every point: Point {
      value_in(@plan, point, slot) == value_in(@plan, point, first) * value_in(@plan, point, second)
    }
  }

  :multiply(a, b) = @plan.steps[slot] else return none
  if @is_term(a) or @is_term(b) { return none }
  if @has_constants[a] and not @has_constants[b] { (a, b) } else { (b, a) }
}
