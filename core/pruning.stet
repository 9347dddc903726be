// Cuts a plan down to the steps and constants that some of its values need.

part proofs/pruning

import ./claims/algebra { Point }
import ./coefficient { Ring }
import ./steps { Draft, Plan, Slot, Step, additions_in, multiplications_in }

// Returns a draft whose outputs are these slots' values. Steps and their operands keep their order,
// so each value is worked out, and expanded, just as it was.
pub fn prune<T: Ring>(plan: Plan<T>, slots: [Slot]) -> Draft<T> {
  require every slot in slots { slot < plan.steps.size }
  claim multiplications_in(result.steps) <= multiplications_in(plan.steps)
  claim additions_in(result.steps) <= additions_in(plan.steps)
  claim result.outputs.size == slots.size
  claim every at, slot in slots {
    every point: Point {
      point.step(result.steps, result.constants, result.outputs[at])
        == point.step(plan.steps, plan.constants, slot)
    }
  }

  is_needed = find_needed(plan, slots)
  var constants = List<T>(), kept = List<Step>(), moved_to = List<Slot>.filled(plan.steps.size, 0)
  for slot, step in plan.steps {
    invariant moved_to.size == plan.steps.size
    invariant multiplications_in(kept) <= multiplications_in(plan.steps[..slot])
    invariant additions_in(kept) <= additions_in(plan.steps[..slot])
    invariant every done in 0..slot {
      if is_needed[done] { is_copy(plan, done, kept, constants, moved_to) }
    }

    if not is_needed[slot] { continue }

    moved_to[slot] = kept.size
    kept.push(match step {
      :variable(index) => :variable(index)
      :constant(_) => :constant(constants.size)
      :add(a, b) => :add(moved_to[a], moved_to[b])
      :subtract(a, b) => :subtract(moved_to[a], moved_to[b])
      :multiply(a, b) => :multiply(moved_to[a], moved_to[b])
      :negate(a) => :negate(moved_to[a])
    })

    // A constant has only one step, so none is copied twice.
    if step is :constant(index) { constants.push(plan.constants[index]) }
  }

  prove every slot in slots {
    every point: Point {
      point.step(kept, constants, moved_to[slot]) == point.step(plan.steps, plan.constants, slot)
    }
  } by {
    copies_agree(plan, slot, kept, constants, moved_to, is_needed)
  }

  inner_sums = plan.inner_sums.filter(slot => is_needed[slot]).map(slot => moved_to[slot])
  outputs = slots.map(slot => moved_to[slot])
  Draft { constants, steps: kept, outputs, inner_sums }
}

fn find_needed<T: Ring>(plan: Plan<T>, slots: [Slot]) -> List<Bool> {
  claim result.size == plan.steps.size and every slot in slots { result[slot] }
  claim every slot, step in plan.steps {
    if result[slot] { has_operands_of(step, result) }
  }

  var is_needed = List.filled(plan.steps.size, false)
  for slot in slots { is_needed[slot] = true }
  for slot, step in reverse plan.steps {
    invariant is_needed.size == plan.steps.size and every output in slots { is_needed[output] }
    invariant every done in slot..plan.steps.size {
      if is_needed[done] { has_operands_of(plan.steps[done], is_needed) }
    }

    if is_needed[slot] { step.each_operand(operand => is_needed[operand] = true) }
  }

  is_needed
}
