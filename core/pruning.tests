import ./steps { Counts, new_plan }

// The outputs are 7x and -(y - 3)(y + 3), written by hand.
fn two_outputs() -> Plan<Int> {
  all: List<Step> = [
    :variable(0),
    :constant(0),
    :variable(1),
    :multiply(0, 1),
    :constant(1),
    :subtract(2, 4),
    :add(2, 4),
    :multiply(6, 5),
    :negate(7),
  ]

  draft = Draft { constants: [7, 3], steps: all, outputs: [3, 8] }
  new_plan(2, draft, Counts { multiplications: 2, additions: 1 })
}

test "the steps and constants that are left are numbered again, and the variables aren't" {
  expect prune(two_outputs(), [8]) == Draft {
    constants: [3],
    steps: [:variable(1), :constant(0), :subtract(0, 1), :add(0, 1), :multiply(3, 2), :negate(4)],
    outputs: [5],
  }
}

test "slots can repeat, and come in any order" {
  plan = two_outputs()
  expect prune(plan, [8, 3, 8])
    == Draft { constants: [7, 3], steps: plan.steps, outputs: [8, 3, 8] }
}

test "no slots need nothing" {
  expect prune(two_outputs(), []) == Draft { constants: [], steps: [], outputs: [] }
}
