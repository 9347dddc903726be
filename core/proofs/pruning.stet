part of pruning

spec fn has_operands_of(step: Step, is_needed: [Bool]) -> Bool {
  match step {
    :variable(_) | :constant(_) => true
    :add(a, b) | :subtract(a, b) | :multiply(a, b) =>
      is_needed.get(a) == true and is_needed.get(b) == true
    :negate(a) => is_needed.get(a) == true
  }
}

// Whether a step was moved to one that does the same, to where its operands were moved.
spec fn is_copy<T: Ring>(
  plan: Plan<T>,
  slot: Int,
  kept: [Step],
  constants: [T],
  moved_to: [Slot],
) -> Bool {
  at = moved_to.get(slot) else return false
  (some(original), some(moved)) = (plan.steps.get(slot), kept.get(at)) else return false
  match (original, moved) {
    (:variable(a), :variable(b)) => a == b
    (:constant(a), :constant(b)) =>
      b < constants.size and identical(plan.constants.get(a), constants.get(b))
    (:add(a, b), :add(c, d))
      | (:subtract(a, b), :subtract(c, d))
      | (:multiply(a, b), :multiply(c, d)) =>
        moved_to.get(a) == c and moved_to.get(b) == d and c < at and d < at
    (:negate(a), :negate(b)) => moved_to.get(a) == b and b < at
    else => false
  }
}

proof fn copies_agree<T: Ring>(
  plan: Plan<T>,
  slot: Int,
  kept: [Step],
  constants: [T],
  moved_to: [Slot],
  is_needed: [Bool],
) {
  require moved_to.size == plan.steps.size, is_needed.size == plan.steps.size
  require 0 <= slot < plan.steps.size, is_needed[slot]
  require every at, step in plan.steps {
    if is_needed[at] {
      has_operands_of(step, is_needed) and is_copy(plan, at, kept, constants, moved_to)
    }
  }

  decreases slot
  claim every point: Point {
    point.step(kept, constants, moved_to[slot]) == point.step(plan.steps, plan.constants, slot)
  }

  if plan.steps[slot] is :negate(a) { copies_agree(plan, a, kept, constants, moved_to, is_needed) }
  if plan.steps[slot] is :add(a, b) | :subtract(a, b) | :multiply(a, b) {
    copies_agree(plan, a, kept, constants, moved_to, is_needed)
    copies_agree(plan, b, kept, constants, moved_to, is_needed)
  }
}
