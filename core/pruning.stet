// Cuts a plan down to the steps and constants that some of its values need.

import ./coefficient { Ring }
import ./steps { Draft, Plan, Slot, Step }

// Returns a draft whose outputs are these slots' values. Steps and their operands keep their order,
// so each value is worked out, and expanded, just as it was.
pub fn prune<T: Ring>(plan: Plan<T>, slots: [Slot]) -> Draft<T> {
  require every slot in slots { slot < plan.steps.size }

  is_needed = find_needed(plan, slots)
  var constants = List<T>(), kept = List<Step>(), moved_to = List<Slot>.filled(plan.steps.size, 0)
  for slot, step in plan.steps {
    if not is_needed[slot] { continue }

    moved_to[slot] = kept.size
    kept.push(match step {
      :variable(index) => :variable(index)
      :constant(_) => :constant(constants.size)
      :add(a, b) => :add(moved_to[a], moved_to[b])
      :subtract(a, b) => :subtract(moved_to[a], moved_to[b])
      :multiply(a, b) => :multiply(moved_to[a], moved_to[b])
      :negate(a) => :negate(moved_to[a])
    })

    // A constant has only one step, so none is copied twice.
    if step is :constant(index) { constants.push(plan.constants[index]) }
  }

  Draft { constants, steps: kept, outputs: slots.map(slot => moved_to[slot]) }
}

fn find_needed<T: Ring>(plan: Plan<T>, slots: [Slot]) -> List<Bool> {
  var is_needed = List.filled(plan.steps.size, false)
  for slot in slots { is_needed[slot] = true }
  for slot, step in reverse plan.steps {
    if is_needed[slot] { step.each_operand(operand => is_needed[operand] = true) }
  }

  is_needed
}
