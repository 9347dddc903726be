import ./steps { Counts, Draft, new_plan }

// This is -(x - 3)(x + 3), written by hand.
fn difference_of_squares() -> Plan<Int> {
  steps: List<Step> = [
    :variable(0),
    :constant(0),
    :subtract(0, 1),
    :add(0, 1),
    :multiply(2, 3),
    :negate(4),
  ]

  new_plan(
    1,
    Draft { constants: [3], steps, outputs: [5] },
    Counts { multiplications: 1, additions: 1 },
  )
}

test "brackets are multiplied out, and terms that cancel are dropped" {
  expect expand(difference_of_squares()) == [[Term(9, [0]), Term(-1, [2])]]
}

test "the check refuses any other polynomial" {
  plan = difference_of_squares()
  expect expands_to(plan, [[Term(-1, [2]), Term(9, [0])]])
  expect not expands_to(plan, [[Term(1, [2]), Term(9, [0])]])
  expect not expands_to(plan, [[Term(-1, [3]), Term(9, [0])]])
  expect not expands_to(plan, [[Term(9, [0])]])
  expect not expands_to(plan, [[Term(-1, [2]), Term(9, [0]), Term(1, [3])]])
  expect not expands_to(plan, [[Term(-1, [2]), Term(9, [0])], []])
  expect not expands_to(plan, [])
}
